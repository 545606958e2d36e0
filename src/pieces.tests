// The chapter with each speech in angle brackets. A + marks one that's continued from above, a ?
// one that opens oddly, and a ~ one that isn't closed.
pub fn marked(chapter: Str) -> Text {
  split(layout.blocks(chapter), cast.parse("Ada"))
    .map(piece => {
      :speech(quotation) = piece.kind else return copy piece.text
      head = match quotation.opening {
        :normal => ""
        :continued => "+"
        :mid_sentence | :missing => "?"
      }

      "{head}<{piece.text}>{if quotation.ending is :closed { "" } else { "~" }}"
    })
    .join("")
}

test "a piece knows its line in a wrapped paragraph" {
  found = split(
    layout.blocks("\nShe came in and\nsaid, “Sit\ndown,” and then, “Eat.”"),
    cast.parse("Ada"),
  )
  expect found.filter(piece => piece.kind is :speech(_)).map(piece => piece.line) == [3, 4]
}
