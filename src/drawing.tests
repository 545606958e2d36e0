// Helpers for the tests that draw their scenes at random.
import sim

pub fn one_of(choices: [Str]) -> Text { copy choices[Sim.below(choices.size)] }

// Returns the words of a silence, in any case.
pub fn any_silence() -> Text {
  denial = one_of(["no", "not", "didn’t", "won't", "hadn’t"])
  silence = one_of([
    one_of(["silent", "silence", "said nothing", "says nothing", "kept quiet", "keeps quiet"]),
    "{denial} {one_of(["answer", "reply", "respond", "response", "say", "speak"])}",
  ])
  one_of([silence, silence, silence.upper_ascii()])
}

pub table Marks   | open: Str | close: Str {
  double          | "“"       | "”"
  straight_double | "\""      | "\""
  single          | "‘"       | "’"
  straight_single | "'"       | "'"
  angle           | "«"       | "»"
  emphasized      | "*“"      | "”*"
}

// Puts quotation marks in place of < and >.
pub fn in_marks(scene: Str, marks: Marks) -> Text {
  scene.replace("<", marks.open).replace(">", marks.close)
}
