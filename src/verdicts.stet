// What's decided about a passage: who reads it, and why.
import ./cast { Id, Pronoun, Voice }
import ./clues { Flaw }

// Each Text is the author's words, and each Int is the position of another speech.
pub type Reason =
  | narration
  | editor
  | tag(Text)
  | continues(Int)
  | same_paragraph(Int)
  | turn_taking(earlier: Int, latest: Int)
  | action(Text)
  | pronoun(Pronoun)
  | answers(Int)
  | speaks_to(Id)
  | pronoun_of_two(Pronoun)
  | speaks_to_other(Id)
  | counted_between(Int, Int)
  | counted_from(Int)
  | only_talker
  | miscounted(Int, Int)
  | rules_out(Id)
  | crowded
  | clues_disagree
  | unclear_tag(Text)
  | flawed(Flaw)
  | no_clue

pub data Verdict { voice: Voice, reason: Reason }

pub fn unknown(take reason: Reason) -> Verdict { Verdict { voice: :unknown, reason } }
