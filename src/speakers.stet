// Weighs the clues, and decides who speaks.
import ./cast { Cast, Id, Voice }
import ./clues { Flaw, Passage, Speech }
import ./tokens { Subject }

// Each Text is the author's words, and each Int is the position of an earlier speech.
pub type Reason =
  | narration
  | editor
  | tag(Text)
  | continues(Int)
  | same_paragraph(Int)
  | unclear_tag(Text)
  | flawed(Flaw)
  | no_clue

pub data Verdict { voice: Voice, reason: Reason }

// Returns a verdict for each passage.
pub fn assign(passages: [Passage], people: Cast) -> List<Verdict> {
  var verdicts = List<Verdict>()
  for passage in passages {
    verdict = match passage {
      :speech(speech) =>
        stated(speech) else carried(speech, verdicts, people) else unknown(:no_clue)
      :continuation(start) => Verdict { voice: verdicts[start].voice, reason: :continues(start) }
      :scene_break | :aside => Verdict { voice: :narrator, reason: :narration }
    }

    verdicts.push(verdict)
  }

  verdicts
}

// Returns the verdict if the editor or the author has settled it, with no need to look back.
fn stated(speech: Speech) -> Verdict? {
  if speech.label is some(voice) { return Verdict { voice, reason: :editor } }

  // With a mark missing, the quotation may have narration or a second speaker in it.
  if speech.flaw is some(flaw) and flaw is not :mid_sentence { return unknown(:flawed(flaw)) }

  if speech.tag is some(tag) {
    match tag.subject {
      :member(id) => return Verdict { voice: :member(id), reason: :tag(tag.words) }
      :other => return unknown(:unclear_tag(tag.words))
      :pronoun(_) => {}
    }
  }

  unknown(:flawed(try speech.flaw))
}

// A paragraph keeps its speaker until somebody else does something in it.
fn carried(speech: Speech, verdicts: [Verdict], people: Cast) -> Verdict? {
  link = try speech.follows
  voice = verdicts[link.at].voice
  is_same = match voice {
    :member(id) =>
      link.doers.all(doer => may_be(doer, id, people)) and tag_allows(speech, id, people)
    :unknown => link.doers.all(doer => doer is :pronoun(_))
    :narrator => false
  }

  if is_same { Verdict { voice, reason: :same_paragraph(link.at) } } else { none }
}

fn tag_allows(speech: Speech, id: Id, people: Cast) -> Bool {
  tag = speech.tag else return true
  may_be(tag.subject, id, people)
}

fn may_be(subject: Subject, id: Id, people: Cast) -> Bool {
  match subject {
    :member(named) => named == id
    :pronoun(pronoun) => people.may_be(id, pronoun)
    :other => false
  }
}

fn unknown(take reason: Reason) -> Verdict { Verdict { voice: :unknown, reason } }
