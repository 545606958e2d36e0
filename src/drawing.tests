// Helpers for the tests that draw their scenes at random.
import sim

pub fn one_of(choices: [Str]) -> Text { copy choices[Sim.below(choices.size)] }

pub table Marks   | open: Str | close: Str {
  double          | "“"       | "”"
  straight_double | "\""      | "\""
  single          | "‘"       | "’"
  straight_single | "'"       | "'"
  angle           | "«"       | "»"
  emphasized      | "*“"      | "”*"
}

// Puts quotation marks in place of < and >.
pub fn in_marks(scene: Str, marks: Marks) -> Text {
  scene.replace("<", marks.open).replace(">", marks.close)
}
