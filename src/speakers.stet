// Weighs the clues, and decides who speaks.
part proofs/speakers

import ./cast { Cast, Id, Pronoun, Voice }
import ./clues { Link, Passage, Speech }
import ./conversations
import ./evidence
import ./exchange { Exchange, Pair, Turn }
import ./nearby
import ./rules
import ./tags { Tag }
import ./tokens { Company, Subject }
import ./verdicts { Verdict, unknown }

// Returns a verdict for each passage.
pub fn assign(passages: [Passage], people: Cast) -> List<Verdict> {
  proved require every at in 0..passages.size { clues.is_well_linked(passages, at) }
  proved require every at in 0..passages.size { clues.knows_who_is_talking(passages, at) }
  claim result.size == passages.size
  claim every at in 0..passages.size { rules.is_sound(passages, result[..at], result[at], people) }
  claim every at in 0..passages.size { evidence.follows_tag(passages[at], result[at]) }
  claim every at in 0..passages.size {
    rules.follows_clues(passages, result[..at], result[at], people)
  }

  claim every at in 0..passages.size { rules.shares_voice(passages, result, at) }
  claim if conversations.settle(passages, people) returns settled {
    every at in 0..passages.size { settled[at] is not some(own) or result[at] == own }
  }

  in_conversation = conversations.settle(passages, people)
  var verdicts = List<Verdict>(), talk = Exchange()
  for at in 0..passages.size {
    // This is what lets a clue that's read from `talk` be claimed of the passages themselves.
    invariant remembers(talk.turns, passages, verdicts)
    invariant every done in 0..at {
      in_conversation[done] is not some(own) or verdicts[done] == own
    }

    verdict = in_conversation[at] else decide(passages, verdicts, talk, people)
    remember(edit talk, passages, verdicts, verdict)
    verdicts.push(verdict)
  }

  verdicts
}

// Returns the verdict on the passage that comes after `before`.
fn decide(passages: [Passage], before: [Verdict], talk: Exchange, people: Cast) -> Verdict {
  proved require before.size < passages.size and clues.is_well_linked(passages, before.size)
  proved require passages[before.size] is not :speech(speech) or speech.talkers is none
  proved require remembers(talk.turns, passages, before)
  claim rules.is_sound(passages, before, result, people)
  claim evidence.follows_tag(passages[before.size], result)
  claim rules.follows_clues(passages, before, result, people)

  proof if passages[before.size] is :speech(speech) {
    here = speech.everyone()
    pair_has_turn(talk, passages, before, here)
    pair_is_last_two_turns(talk, passages, before)
    awaited_was_called(talk, passages, before, here)
    everyone_is_nearby(talk, passages, before, here)
    if speech.addressed.called is some(hearer) {
      partner_is_only_other(talk, passages, before, here, hearer)
    }

    // Each pronoun is named, so that the proof doesn't have to search for the other.
    pronoun_fits_only_one(talk.everyone(here), passages, before, :she, people)
    pronoun_fits_only_one(talk.everyone(here), passages, before, :he, people)
  }

  match passages[before.size] {
    :speech(speech) =>
      stated(speech) else carried(speech, before, people) else inferred(speech, talk, people)
    :continuation(start) => Verdict { voice: before[start].voice, reason: :continues(start) }
    :interlude(_) | :talking(_) | :scene_break | :aside => Verdict {
      voice: :narrator,
      reason: :narration,
    }
  }
}

// Adds the passage that comes after `before` to the conversation.
fn remember(edit talk: Exchange, passages: [Passage], before: [Verdict], verdict: Verdict) {
  proved require before.size < passages.size and clues.is_well_linked(passages, before.size)
  proved require passages[before.size] is :speech(_) or not nearby.is_outsiders(verdict)
  proved require passages[before.size] is not :interlude(_) or verdict.voice is :narrator
  proved require remembers(talk.turns, passages, before)
  claim remembers(talk.turns, passages, before + [verdict])

  at = before.size
  match passages[at] {
    :speech(speech) => {
      turn = turn_of(speech, at, verdict)

      // A label that doesn't name a character doesn't say that the speaker is the same.
      is_same_turn = speech.follows is some(link)
        and before[link.at].voice == verdict.voice
        and speech.label is not some(:unknown | :narrator)
      if is_same_turn { talk.extend(turn) } else { talk.add(turn) }
    }
    :interlude(company) => talk.add(Turn { at, speaker: none, company })
    :talking(_) | :scene_break => talk = Exchange()
    :continuation(_) | :aside => {}
  }
}

fn turn_of(speech: Speech, at: Int, verdict: Verdict) -> Turn {
  Turn {
    at,
    speaker: if verdict.voice is :member(id) { id } else { none },
    company: speech.everyone(),
    called: speech.addressed.called,
    is_outsider: verdict.reason is :unclear_tag(_)
      or verdict == Verdict { voice: :unknown, reason: :editor },
    follows_silence: speech.follows_silence,
  }
}

// Returns the verdict if the editor or the text has settled it, with no need to look back.
pub fn stated(speech: Speech) -> Verdict? {
  claim (result is none) == evidence.is_unstated(speech)

  if speech.label is some(voice) { return Verdict { voice, reason: :editor } }

  // With a mark missing, the quotation may have narration or a second speaker in it.
  if speech.flaw is some(flaw) and flaw is not :mid_sentence { return unknown(:flawed(flaw)) }

  if speech.tag is some(tag) {
    match tag.subject {
      :member(id) => return Verdict { voice: :member(id), reason: :tag(tag.words) }
      :other => return unknown(:unclear_tag(tag.words))
      :pronoun(_) => {}
    }
  }

  if speech.flaw is some(flaw) { return unknown(:flawed(flaw)) }
  if speech.is_disputed { unknown(:clues_disagree) } else { none }
}

fn carried(speech: Speech, verdicts: [Verdict], people: Cast) -> Verdict? {
  link = try speech.follows
  if is_contested(speech, verdicts[link.at], people) { return unknown(:clues_disagree) }
  voice = verdicts[link.at].voice
  if keeps(speech, voice, people) {
    Verdict { voice, reason: :same_paragraph(link.at) }
  } else {
    none
  }
}

// Whether a speech's rival is somebody other than the speaker whom its paragraph would keep.
pub fn is_contested(speech: Speech, earlier: Verdict, people: Cast) -> Bool {
  rival = speech.rival else return false
  link = speech.follows else return false
  is_kept_across(link, earlier.voice, people)
    and if earlier.voice is :member(id) {
      not fits(rival, id, people)
    } else {
      earlier.reason is :unclear_tag(_) and rival.subject is :member(_)
    }
}

// A paragraph keeps its speaker until somebody else does something in it.
pub fn keeps(speech: Speech, voice: Voice, people: Cast) -> Bool {
  claim if result {
    evidence.carries_on(speech, voice, people) and evidence.may_have(speech, voice, people)
  }

  link = speech.follows else return false
  if not is_kept_across(link, voice, people) { return false }
  :member(id) = voice else return true
  tag_allows(speech, id, people)
    and fits(speech.rival, id, people)
    and not speech.addresses(id)
    and not is_named_beside_pronoun(speech, id)
}

// Whether nobody else does anything between two speeches.
pub fn is_kept_across(link: Link, voice: Voice, people: Cast) -> Bool {
  match voice {
    :member(id) => link.doers.all(doer => may_be(doer, id, people))
    :unknown => link.doers.all(doer => doer is :pronoun(_))
    :narrator => false
  }
}

// Works the speaker out from the narration and the conversation so far.
fn inferred(speech: Speech, talk: Exchange, people: Cast) -> Verdict {
  verdict = best_guess(speech, talk, people)
  :member(id) = verdict.voice else return verdict
  if speech.addresses(id) { return unknown(:rules_out(id)) }

  // An action by the last speaker may only be their reaction to the other's reply.
  is_out_of_turn = pair_before(speech, talk) is some(pair)
    and id == pair.last
    and not talk.is_crowded(pair, speech.everyone())
  fits_pronouns = pronouns_of(speech).all(pronoun => people.may_be(id, pronoun))
    and not is_named_beside_pronoun(speech, id)
  if is_out_of_turn or not fits_pronouns or not fits(speech.rival, id, people) {
    unknown(:clues_disagree)
  } else {
    verdict
  }
}

// Follows the strongest clue.
fn best_guess(speech: Speech, talk: Exchange, people: Cast) -> Verdict {
  if speech.action is some(action) {
    match action.subject {
      :member(_) if speech.company.has_outsider => return unknown(:crowded)
      :member(id) => return Verdict { voice: :member(id), reason: :action(action.words) }
      :other => return unknown(:no_clue)
      :pronoun(_) => {}
    }
  }

  if pair_before(speech, talk) is some(pair) and not talk.is_crowded(pair, speech.everyone()) {
    return Verdict {
      voice: :member(pair.next),
      reason: :turn_taking(pair.next_spoke_at, pair.last_spoke_at),
    }
  }

  if not speech.follows_silence and talk.awaited(speech.everyone()) is some((id, at)) {
    return Verdict { voice: :member(id), reason: :answers(at) }
  }

  if speech.addressed.called is some(hearer)
      and talk.partner_of(hearer, speech.everyone()) is some(id) {
    return Verdict { voice: :member(id), reason: :speaks_to(hearer) }
  }

  if pronouns_of(speech).first() is some(pronoun)
      and only_one(pronoun, talk.everyone(speech.everyone()), people) is some(id) {
    return Verdict { voice: :member(id), reason: :pronoun(pronoun) }
  }

  unknown(if pair_before(speech, talk) is none { :no_clue } else { :crowded })
}

// Returns the two who are taking turns when a speech begins. A silence ends that.
fn pair_before(speech: Speech, talk: Exchange) -> Pair? {
  if speech.follows_silence { none } else { talk.pair() }
}

fn pronouns_of(speech: Speech) -> List<Pronoun> {
  [speech.tag?.subject, speech.action?.subject].filter_map(
    subject => if subject is some(:pronoun(pronoun)) { pronoun } else { none }
  )
}

// In "she said to Ada" and "She turned to Ada", she isn't Ada.
fn is_named_beside_pronoun(speech: Speech, id: Id) -> Bool {
  [speech.tag, speech.action].any(
    clue => clue is some(found) and found.subject is :pronoun(_) and found.named.has(id)
  )
}

// Returns the member who is listed with a pronoun, if it can't mean anybody else who is nearby.
fn only_one(pronoun: Pronoun, all: Company, people: Cast) -> Id? {
  // A first-person narrator is a rival too, as another chapter may be told by somebody else.
  [id] = all.members.filter(member => people.shares_pronoun(member, pronoun))[..] else return none
  if not all.has_outsider and people.members[id].pronoun == pronoun { id } else { none }
}

fn tag_allows(speech: Speech, id: Id, people: Cast) -> Bool {
  tag = speech.tag else return true
  may_be(tag.subject, id, people)
}

// Whether the subject of a tag or an action can be this member. In "she said to Ada", it isn't Ada.
pub fn fits(clue: Tag?, id: Id, people: Cast) -> Bool {
  found = clue else return true
  may_be(found.subject, id, people) and not (found.subject is :pronoun(_) and found.named.has(id))
}

pub fn may_be(subject: Subject, id: Id, people: Cast) -> Bool {
  match subject {
    :member(named) => named == id
    :pronoun(pronoun) => people.may_be(id, pronoun)
    :other => false
  }
}
