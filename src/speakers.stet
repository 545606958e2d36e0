// Weighs the clues, and decides who speaks.
import ./cast { Cast, Id, Voice }
import ./clues { Flaw, Passage, Speech }
import ./exchange { Exchange, Turn }
import ./tokens { Subject }

// Each Text is the author's words, and each Int is the position of an earlier speech.
pub type Reason =
  | narration
  | editor
  | tag(Text)
  | continues(Int)
  | same_paragraph(Int)
  | turn_taking(earlier: Int, latest: Int)
  | crowded
  | unclear_tag(Text)
  | flawed(Flaw)
  | no_clue

pub data Verdict { voice: Voice, reason: Reason }

// Returns a verdict for each passage.
pub fn assign(passages: [Passage], people: Cast) -> List<Verdict> {
  var verdicts = List<Verdict>(), talk = Exchange()
  for at, passage in passages {
    verdict = match passage {
      :speech(speech) =>
        stated(speech) else carried(speech, verdicts, people) else inferred(speech, talk, people)
      :continuation(start) => Verdict { voice: verdicts[start].voice, reason: :continues(start) }
      :interlude(_) | :scene_break | :aside => Verdict { voice: :narrator, reason: :narration }
    }

    match passage {
      :speech(speech) => {
        turn = turn_of(speech, at, verdict)
        is_same_turn = speech.follows is some(link) and verdicts[link.at].voice == verdict.voice
        if is_same_turn { talk.extend(turn) } else { talk.add(turn) }
      }
      :interlude(company) => talk.add(Turn { at, speaker: none, company })
      :scene_break => talk = Exchange()
      :continuation(_) | :aside => {}
    }

    verdicts.push(verdict)
  }

  verdicts
}

fn turn_of(speech: Speech, at: Int, verdict: Verdict) -> Turn {
  Turn {
    at,
    speaker: if verdict.voice is :member(id) { id } else { none },
    company: speech.company,
    is_outsider: verdict.reason is :unclear_tag(_)
      or verdict == Verdict { voice: :unknown, reason: :editor },
  }
}

// Returns the verdict if the editor or the author has settled it, with no need to look back.
fn stated(speech: Speech) -> Verdict? {
  if speech.label is some(voice) { return Verdict { voice, reason: :editor } }

  // With a mark missing, the quotation may have narration or a second speaker in it.
  if speech.flaw is some(flaw) and flaw is not :mid_sentence { return unknown(:flawed(flaw)) }

  if speech.tag is some(tag) {
    match tag.subject {
      :member(id) => return Verdict { voice: :member(id), reason: :tag(tag.words) }
      :other => return unknown(:unclear_tag(tag.words))
      :pronoun(_) => {}
    }
  }

  unknown(:flawed(try speech.flaw))
}

// A paragraph keeps its speaker until somebody else does something in it.
fn carried(speech: Speech, verdicts: [Verdict], people: Cast) -> Verdict? {
  link = try speech.follows
  voice = verdicts[link.at].voice
  is_same = match voice {
    :member(id) =>
      link.doers.all(doer => may_be(doer, id, people)) and tag_allows(speech, id, people)
    :unknown => link.doers.all(doer => doer is :pronoun(_))
    :narrator => false
  }

  if is_same { Verdict { voice, reason: :same_paragraph(link.at) } } else { none }
}

// Works the speaker out from the conversation so far.
fn inferred(speech: Speech, talk: Exchange, people: Cast) -> Verdict {
  pair = talk.pair() else return unknown(:no_clue)
  if talk.is_crowded(pair, speech.company) { return unknown(:crowded) }
  if speech.has_narration_before or not tag_allows(speech, pair.next, people) {
    return unknown(:no_clue)
  }

  Verdict {
    voice: :member(pair.next),
    reason: :turn_taking(pair.next_spoke_at, pair.last_spoke_at),
  }
}

fn tag_allows(speech: Speech, id: Id, people: Cast) -> Bool {
  tag = speech.tag else return true
  may_be(tag.subject, id, people)
}

fn may_be(subject: Subject, id: Id, people: Cast) -> Bool {
  match subject {
    :member(named) => named == id
    :pronoun(pronoun) => people.may_be(id, pronoun)
    :other => false
  }
}

fn unknown(take reason: Reason) -> Verdict { Verdict { voice: :unknown, reason } }
