// Decides who speaks each passage, in order. The conversations module settles those where an editor
// has said who is talking.
part proofs/speakers

import ./cast { Cast, Id, Pronoun }
import ./clues { Passage, Speech }
import ./conversations
import ./evidence
import ./exchange { Exchange, RecentTurn }
import ./guesses
import ./judging
import ./nearby
import ./rules
import ./tokens { Company }
import ./verdicts { Verdict, unknown }

// Returns a verdict for each passage.
pub fn assign(passages: [Passage], people: Cast) -> List<Verdict> {
  proved require every at in 0..passages.size { clues.is_well_linked(passages, at) }
  proved require every at in 0..passages.size { clues.knows_who_is_talking(passages, at) }
  claim result.size == passages.size
  claim every at in 0..passages.size { rules.is_sound(passages, result[..at], result[at], people) }
  claim every at in 0..passages.size { evidence.follows_tag(passages[at], result[at]) }
  claim every at in 0..passages.size {
    rules.follows_clues(passages, result[..at], result[at], people)
  }

  claim every at in 0..passages.size { rules.shares_voice(passages, result, at) }
  claim if conversations.settle(passages, people) returns settled {
    every at in 0..passages.size { settled[at] is not some(own) or result[at] == own }
  }

  in_conversation = conversations.settle(passages, people)
  var verdicts = List<Verdict>(), talk = Exchange()
  for at in 0..passages.size {
    // This is what lets a clue that's read from `talk` be claimed of the passages themselves.
    invariant remembers(talk.turns, passages, verdicts)
    invariant every done in 0..at {
      in_conversation[done] is not some(own) or verdicts[done] == own
    }

    verdict = in_conversation[at] else decide(passages, verdicts, talk, people)
    remember(edit talk, passages, verdicts, verdict)
    verdicts.push(verdict)
  }

  verdicts
}

// Returns the verdict on the passage that comes after `before`.
fn decide(passages: [Passage], before: [Verdict], talk: Exchange, people: Cast) -> Verdict {
  proved require before.size < passages.size and clues.is_well_linked(passages, before.size)
  proved require passages[before.size] is not :speech(speech) or speech.talkers is none
  proved require remembers(talk.turns, passages, before)
  claim rules.is_sound(passages, before, result, people)
  claim evidence.follows_tag(passages[before.size], result)
  claim rules.follows_clues(passages, before, result, people)

  proof if passages[before.size] is :speech(speech) {
    here = speech.everyone()
    pair_has_turn(talk, passages, before, here)
    pair_is_last_two_turns(talk, passages, before)
    awaited_was_called(talk, passages, before, here)
    everyone_is_nearby(talk, passages, before, here)
    if speech.addressed.called is some(hearer) {
      partner_is_only_other(talk, passages, before, here, hearer)
    }

    // Each pronoun is named, so that the proof doesn't have to search for the other.
    pronoun_fits_only_one(talk.everyone(here), passages, before, :she, people)
    pronoun_fits_only_one(talk.everyone(here), passages, before, :he, people)
  }

  match passages[before.size] {
    :speech(speech) => judging.stated(speech)
      else by_paragraph(speech, before, people)
      else guesses.inferred(speech, talk, people)
    :continuation(start) => Verdict { voice: before[start].voice, reason: :continues(start) }
    :interlude(_) | :talking(_) | :scene_break | :aside => Verdict {
      voice: :narrator,
      reason: :narration,
    }
  }
}

// Adds the passage that comes after `before` to the conversation.
fn remember(edit talk: Exchange, passages: [Passage], before: [Verdict], verdict: Verdict) {
  proved require before.size < passages.size and clues.is_well_linked(passages, before.size)
  proved require passages[before.size] is :speech(_) or not nearby.is_outsiders(verdict)
  proved require passages[before.size] is not :interlude(_) or verdict.voice is :narrator
  proved require remembers(talk.turns, passages, before)
  claim remembers(talk.turns, passages, before + [verdict])

  at = before.size
  match passages[at] {
    :speech(speech) => {
      turn = turn_of(speech, at, verdict)

      // A label that doesn't name a character doesn't say that the speaker is the same.
      is_same_turn = speech.follows is some(link)
        and before[link.at].voice == verdict.voice
        and speech.label is not some(:unknown | :narrator)
      if is_same_turn { talk.extend(turn) } else { talk.add(turn) }
    }
    :interlude(company) => talk.add(RecentTurn { at, speaker: none, company })
    :talking(_) | :scene_break => talk = Exchange()
    :continuation(_) | :aside => {}
  }
}

fn turn_of(speech: Speech, at: Int, verdict: Verdict) -> RecentTurn {
  RecentTurn {
    at,
    speaker: if verdict.voice is :member(id) { id } else { none },
    company: speech.everyone(),
    called: speech.addressed.called,
    is_outsider: verdict.reason is :unclear_tag(_)
      or verdict == Verdict { voice: :unknown, reason: :editor },
    follows_silence: speech.follows_silence,
  }
}

// Returns the verdict if what comes before a speech in its paragraph settles it.
fn by_paragraph(speech: Speech, before: [Verdict], people: Cast) -> Verdict? {
  earlier = speech.follows.map(link => before[link.at])
  if judging.clash(speech, earlier, people) is not none { return unknown(:clues_disagree) }

  link = try speech.follows
  voice = before[link.at].voice
  if judging.keeps(speech, voice, people) {
    Verdict { voice, reason: :same_paragraph(link.at) }
  } else {
    none
  }
}
