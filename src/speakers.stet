// Weighs the clues, and decides who speaks.
import ./cast { Voice }
import ./clues { Passage, Speech }

pub type Reason = narration | editor | no_clue

pub data Verdict { voice: Voice, reason: Reason }

// Returns a verdict for each passage.
pub fn assign(passages: [Passage]) -> List<Verdict> {
  passages.map(passage => match passage {
    :speech(speech) => decide(speech)
    :scene_break | :aside => Verdict { voice: :narrator, reason: :narration }
  })
}

fn decide(speech: Speech) -> Verdict {
  if speech.label is some(voice) { return Verdict { voice, reason: :editor } }
  Verdict { voice: :unknown, reason: :no_clue }
}
