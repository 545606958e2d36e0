import ./drawing { any_silence, one_of }
import ./reading { last, no_clue, two_turns, voices }

test "not replying isn't a tag" {
  expect last([two_turns, "“Three.” Emeka did not reply."]).starts_with("Ada: taking turns")
}

test "a tag is still a tag with a silence in its sentence" {
  paragraph = each(
    "“Go!” Ada said after a silence.",
    "“Go!” Ada asked, but got no reply.",
    "“Go,” said Ada, but he kept quiet.",
    "Ada kept quiet, then said, “Go.”",
    "When he made no reply, Ada said, “Go.”",
  )
  expect last([paragraph]).starts_with("Ada: speech tag")
}

test "any silence between two turns ends turn-taking and the guess at who answers" {
  for _ in 0..300 {
    silence = any_silence()
    between = one_of([
      " It was late. There was {silence}. It rained.\n\n",
      "\n\nThere was {silence}. He rose. ",
      "\n\nThere was {silence}. He said, ",
    ])

    // "He" could be Emeka or Moses, so no other clue settles the last speech.
    above = one_of([
      "“One,” said Emeka.\n\n“Two,” said Moses.",
      "“One,” said Emeka.\n\n“Two,” said Moses. “More.\n\n“More.”",
      "“Emeka, come,” said Moses.",
    ])
    chapter = "{above}{between}“Three.”\n\nIt rained."
    expect (chapter, last([chapter])) == (chapter, copy no_clue)
    expect last([chapter.replace(silence, "thunder")]).starts_with("Emeka")
  }
}

test "after a silence, two people have to speak in turn again" {
  paragraphs = each(
    "“One,” said Ada. He said nothing.\n\n“Two,” said Emeka.",
    "“One,” said Ada, but he didn’t answer.\n\n[[Emeka]] “Two.”",
    "“One,” said Ada.\n\nSilence. “Two,” said Emeka.",
    "“One,” said Ada. Silence. “Two,” said Emeka.",
  )
  expect last([paragraphs, "“Three.”"]) == no_clue
  expect voices([paragraphs, "“Three,” said Ada.", "“Four.”"]) == "Ada Emeka Ada Emeka"
}

test "a silence inside a turn or a speech ends nothing" {
  turn = each(
    "“Two,” said Emeka. Silence. “Well?”",
    "“Two,” said Emeka. Ada said nothing. “Well?” Emeka asked.",
    "“He said nothing,” said Emeka.",
  )
  expect last(["“One,” said Ada.", turn, "“Three.”"]) == "Ada: taking turns, after lines 1 and 3"
  expect voices(["“Emeka!” said Ada. Silence. “Open up.”", "“Coming.”"]) == "Ada Ada Emeka"
}

test "a call that comes after a silence is still answered" {
  expect voices(["“Hello?” said Ada. Silence.", "“Emeka!” said Ada.", "“Yes?”"]) == "Ada Ada Emeka"
}

test "the other clues are still followed after a silence" {
  (paragraph, verdict) = each(
    ("Emeka rose. “Well?”", "Emeka: action beside it, \"Emeka rose\""),
    ("“Well, Ada?”", "Emeka: addresses Ada, and nobody else is nearby"),
    ("“Well?” he said.", "Emeka: the only \"he\" nearby"),
  )
  expect last(["{two_turns} Ada said nothing.", paragraph]) == verdict
}

test "a silence doesn't count as a turn in saying who is nearby" {
  emeka = "“More,” said Emeka. Silence."
  expect last(["“One,” said Ada.", emeka, emeka, emeka, "“Go,” she said."])
    == "Ada: the only \"she\" nearby"
}
