// The chapter with each speech in angle brackets. A + marks one that's continued from above, a ?
// one that opens oddly, and a ~ one that isn't closed.
pub fn marked(chapter: Str) -> Text {
  split(layout.blocks(chapter), cast.parse("Ada"))
    .map(piece => {
      :speech(quotation) = piece.kind else return copy piece.text
      head = match quotation.opening {
        :normal => ""
        :continued => "+"
        :mid_sentence | :missing => "?"
      }

      "{head}<{piece.text}>{if quotation.ending is :closed { "" } else { "~" }}"
    })
    .join("")
}

test "finds speech in every style of mark" {
  (a, z) = each(("\"", "\""), ("“", "”"), ("‘", "’"), ("'", "'"), ("«", "»"), ("“", "\""))
  expect marked("{a}Come,{z} said Ada, {a}and eat.{z}")
    == "<{a}Come,{z}> said Ada, <{a}and eat.{z}>"
  expect marked("{a}Yes{z} said Ada. {a}Go{z}, she said.")
    == "<{a}Yes{z}> said Ada. <{a}Go{z},> she said."
  expect marked("{a}Wait{z}—she rose—{a}for me.{z}") == "<{a}Wait{z}>—she rose—<{a}for me.{z}>"
  expect marked("{a}I was—{z} Ada said,{a}Go.{z}") == "<{a}I was—{z}> Ada said,<{a}Go.{z}>"
}

test "a quotation inside a speech is part of it" {
  speech =
    each("“He said, ‘Go.’”", "‘He said, “Go.”’", "“He said “go” to me.”", "\"'Go,' he said.\"")
  expect marked("{speech} Ada sat.") == "<{speech}> Ada sat."
}

test "a speech that's left open is continued by the next paragraph" {
  expect marked("“One.\n\n“Two.\n\n“Three.”") == "<“One.\n\n>~+<“Two.\n\n>~+<“Three.”>"
  expect marked("‘The boys’ ball.\n\n‘Two.’") == "<‘The boys’ ball.\n\n>~+<‘Two.’>"
  expect marked("“One.\n\nTwo,” said Ada.") == "<“One.\n\n>~+<Two,”> said Ada."
}

test "nothing is continued over narration, a scene break or a missing mark" {
  expect marked("“One.\n\nIt rained.\n\n“Two.”") == "<“One.\n\n>~It rained.\n\n<“Two.”>"
  expect marked("“One.\n\n***\n\n“Two.”") == "<“One.\n\n>~***\n\n<“Two.”>"
  expect marked("“One, she said. “Two.”\n\n“Three.”") == "<“One, she said. “Two.”\n\n>~<“Three.”>"
}

expect marked("Come here,” said Ada.") == "?<Come here,”> said Ada."
expect marked("“I was—“ Ada stopped.") == "<“I was—“> Ada stopped."

test "a piece knows its line in a wrapped paragraph" {
  found = split(
    layout.blocks("\nShe came in and\nsaid, “Sit\ndown,” and then, “Eat.”"),
    cast.parse("Ada"),
  )
  expect found.filter(piece => piece.kind is :speech(_)).map(piece => piece.line) == [3, 4]
}

expect marked("*“Go,”* she said. She said “Go”.") == "<*“Go,”*> she said. She said <“Go”.>"
expect marked("Ada sat. \" Yes \" said Emeka.") == "Ada sat. <\" Yes \"> said Emeka."

test "a speech can begin with a word like till, and can have inches in it" {
  expect marked("‘Wait,’ said Ada, ‘till I call.’") == "<‘Wait,’> said Ada, <‘till I call.’>"
  expect marked("“Get the 32\" screen,” said Ada.") == "<“Get the 32\" screen,”> said Ada."
  expect marked("[[Ada]] \"He is 6'2\" tall.\"") == "[[Ada]] <\"He is 6'2\" tall.\">"
}
