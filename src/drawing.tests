// Helpers for the tests that draw their scenes at random.
import sim

pub fn one_of(choices: [Str]) -> Text { copy choices[Sim.below(choices.size)] }

// Returns the words of a silence, in any case.
pub fn any_silence() -> Text {
  one_of([silent_or_silence(), two_word_silence(), two_word_silence()])
}

pub fn silent_or_silence() -> Text { in_any_case(one_of(["silent", "silence"])) }

pub fn two_word_silence() -> Text {
  denial = one_of(["no", "not", "didn’t", "won't", "hadn’t"])
  in_any_case(one_of([
    one_of(["said nothing", "says nothing", "kept quiet", "keeps quiet"]),
    "{denial} {one_of(["answer", "reply", "respond", "response", "say", "speak"])}",
  ]))
}

fn in_any_case(text: Str) -> Text { one_of([text, text, text.upper_ascii()]) }

pub table Marks   | open: Str | close: Str {
  double          | "“"       | "”"
  straight_double | "\""      | "\""
  single          | "‘"       | "’"
  straight_single | "'"       | "'"
  angle           | "«"       | "»"
  emphasized      | "*“"      | "”*"
}

// Puts quotation marks in place of < and >.
pub fn in_marks(scene: Str, marks: Marks) -> Text {
  scene.replace("<", marks.open).replace(">", marks.close)
}
