// Weighs the clues, and decides who speaks.
import ./cast { Voice }
import ./clues { Passage, Speech }

// Each Text is the author's words.
pub type Reason = narration | editor | tag(Text) | unclear_tag(Text) | no_clue

pub data Verdict { voice: Voice, reason: Reason }

// Returns a verdict for each passage.
pub fn assign(passages: [Passage]) -> List<Verdict> {
  passages.map(passage => match passage {
    :speech(speech) => decide(speech)
    :scene_break | :aside => Verdict { voice: :narrator, reason: :narration }
  })
}

fn decide(speech: Speech) -> Verdict {
  if speech.label is some(voice) { return Verdict { voice, reason: :editor } }
  tag = speech.tag else return unknown(:no_clue)
  match tag.subject {
    :member(id) => Verdict { voice: :member(id), reason: :tag(tag.words) }
    :pronoun(_) => unknown(:no_clue)
    :other => unknown(:unclear_tag(tag.words))
  }
}

fn unknown(take reason: Reason) -> Verdict { Verdict { voice: :unknown, reason } }
