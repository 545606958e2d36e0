// The sentence after a speech can have a person and a verb of speaking, and still not be its tag:
// Emeka came in. “I am tired.” Ada offered him a chair. The words don't say whether Ada spoke, so
// the speech is unknown if its paragraph had pointed to somebody else.
import ./actions { Action }
import ./cast { Cast }
import ./sentences { Clue }
import ./tokens { Subject }

pub data PossibleTag { clue: Clue, clashes_with_action: Bool }

// What earlier in the paragraph points to somebody else.
pub type Clash =
  | with_action   // The words alone show this.
  | with_speaker  // This depends on whom the speech before was given to.

// Returns none if the paragraph has no earlier action or speech, since the sentence is then only an
// ordinary action.
pub fn in_paragraph(
  clue: Clue,
  earlier_action: Action?,
  follows_speech: Bool,
  people: Cast,
) -> PossibleTag? {
  if earlier_action is none and not follows_speech { return none }
  PossibleTag {
    clue,
    clashes_with_action: earlier_action?.has_other_than(clue.subject, people) == true,
  }
}

// `speaker` is whom the paragraph would keep, which is `other` for a stranger.
pub fn PossibleTag.clash(self, speaker: Subject?, people: Cast) -> Clash? {
  if @clashes_with_action { return :with_action }
  is_somebody_else = match try speaker {
    :member(id) => not @clue.allows(id, people)
    :pronoun(_) | :other => @clue.subject is :member(_)
  }

  if is_somebody_else { :with_speaker } else { none }
}
