import ./reading { ada_and_emeka, crowded, explained, last, no_clue, talking, voices }

test "labels, tags, continued speeches and flaws work as ever, even for a third person" {
  expect explained([
    ada_and_emeka,
    "[[Tunde]] “One, Tunde,” she said.",
    "“Two,” said Amaka. “Three.",
    "“Four.”",
    "“Five,” said Bola. He sat. “Six.”",
    "Ada called him “Professor.”",
    "Ada said, “Seven.",
  ])
    == [
      "Tunde: editor's label",
      "Amaka: speech tag \"said Amaka\"",
      "Amaka: same paragraph as the speech on line 5",
      "Amaka: continues the speech on line 5",
      "unknown: \"said Bola\" doesn't name one member of the cast",
      "unknown: same paragraph as the speech on line 9",
      "unknown: quoted in mid-sentence, so it may not be speech",
      "unknown: a closing quotation mark is missing",
    ]
}

test "a clue settles a turn whoever spoke last, and the first gives the reason" {
  (paragraph, reason) = each(
    ("Ada sat. “Go, Emeka,” she said.", "action beside it, \"Ada sat\""),
    ("The fan turned. “Go.” Ada sat.", "action beside it, \"Ada sat\""),
    ("A man came in. Ada sat. “Go.”", "action beside it, \"Ada sat\""),
    ("“Go, Emeka,” she said.", "the only \"she\" of the two"),
    ("She thought of Amaka. “Go.”", "the only \"she\" of the two"),
    ("“Go, Chief.”", "addresses Emeka, the other of the two"),
    ("“Sit, Emeka. Tunde, come!”", "addresses Emeka, the other of the two"),
  )
  above = each("It rained.", "“One,” said Emeka.\n\n“Two,” said Ada.", "“One,” said Amaka.")
  expect last([ada_and_emeka, above, paragraph]) == "Ada: {reason}"
}

test "a pronoun settles a turn just when it can mean one of the two" {
  expect last([talking(each("Ada, Amaka", "Ada, Chidi")), "“Go,” she said."]) == no_clue
  expect last([talking("I, Ada"), "“Go,” she said."]) == "Ada: the only \"she\" of the two"
  expect last([talking("Amaka, Ada"), "“Go,” she said to Amaka."])
    == "Ada: the only \"she\" of the two"
  expect last([talking("Ada, Chidi"), "“Go,” he said."]) == "Chidi: the only \"he\" of the two"
  expect last([talking(each("I, Emeka", "Tunde, Emeka")), "“Go,” she said."]) == crowded
}

test "clues that point to both people give unknown" {
  paragraph = each(
    "Ada sat. “Go,” he said.",
    "She sat. “Go,” he said.",
    "Ada sat. “Go, Ada.”",
    "“Go, Ada,” she said.",
    "“Sit, Ada. Go, Emeka.”",
  )
  expect last([ada_and_emeka, paragraph]) == "unknown: the clues disagree"
}

test "anybody else's action outranks the other clues" {
  action = each("Tunde sat.", "Bola frowned.", "The nurse sat.", "Ada rose as Tunde came in.")
  speech = each("“Go.”", "“Go, Ada.”", "“Sit, Ada. Go, Emeka.”")
  expect last([
    ada_and_emeka,
    each("{action} {speech}", "{speech} {action}", "It rained. {speech} {action}"),
  ]) == crowded
}

test "a turn is unknown straight after one that addresses a third person" {
  call = each(
    "“Tunde, come!”",
    "“Sit, Ada. Tunde, come!”",
    "“Come, Bola.”",
    "“Tunde!” said Amaka.",
    "“Tunde!” said Ada. “Now,” Ada added.",
    "“One.\n\n“Tunde, come!”",
  )
  expect last([ada_and_emeka, call, each("“Yes.”", "Ada sat. “Yes.”", "“Yes, Ada,” he said.")])
    == crowded
  expect last([ada_and_emeka, call, "“Yes,” said Emeka."]).starts_with("Emeka")
  expect last([ada_and_emeka, call, each("It rained.", "“Yes.”"), "“Go,” he said."])
    .starts_with("Emeka")
}

test "a name that may not be an address settles nothing" {
  expect last([ada_and_emeka, each("“Ada.”", "“It’s me, Ada.”", "“Ada is late.”")]) == no_clue
}

test "a paragraph keeps the speaker whom a clue gives it" {
  expect explained([ada_and_emeka, "“Go,” she said. “Now.” Emeka rose. “No.”"]) == [
    "Ada: the only \"she\" of the two",
    "Ada: same paragraph as the speech on line 3",
    "Emeka: action beside it, \"Emeka rose\"",
  ]
}

test "a conversation lasts through narration, and until a scene break or another label" {
  (between, voice) = each(
    ("It rained.", "Emeka"),
    ("[[talking: Ada, Tunde]]", "Tunde"),
    ("[[talking: anyone]]", "unknown"),
    ("* * *", "unknown"),
  )
  expect voices([ada_and_emeka, "“One,” she said.", between, "“Two,” he said."]) == "Ada {voice}"
}

test "a paragraph keeps its speaker backward" {
  start = each(
    "“Go.” The fan turned.",
    "“Go.” It rained. “Sit.” The fan turned.",
    "“Go.\n\n“Sit.” It rained.",
  )
  (end, voice) = each(
    ("“Now,” said Ada.", "Ada"),
    ("“Now,” said Tunde.", "Tunde"),
    ("[[Amaka]] “Now.”", "Amaka"),
    ("Ada turned and said, “Now.”", "Ada"),
    ("Emeka rose. “Now.”", "Emeka"),
    ("“Now,” she said.", "Ada"),
    ("“Now, Ada.”", "Emeka"),
    ("“Now,” said the nurse.", "unknown"),
  )
  line = if start.has('\n') { 5 } else { 3 }
  expect explained([ada_and_emeka, "{start} {end}"])[0]
    == "{voice}: same paragraph as the speech on line {line}"
}

test "a later tag outranks the weaker clues that fit it" {
  expect voices([ada_and_emeka, "“Go,” he said. The fan turned. “Now,” said Tunde."])
    == "Tunde Tunde"
  expect voices([ada_and_emeka, "“Go.” Tunde rose. “Now,” said Tunde."]) == "Tunde Tunde"
  expect voices([ada_and_emeka, "“Go,” she said. “Now,” said the nurse."]) == "unknown unknown"
  expect voices([ada_and_emeka, "“Tunde!”", "“Coming.” The door opened. “Yes?” said Tunde."])
    == "unknown Tunde Tunde"
}

test "a speaker isn't carried back to what may be somebody else's" {
  start = each(
    "Emeka rose. “Go.” The fan turned.",
    "“Go.” Emeka rose.",
    "Bola rose. “Go.” The fan turned.",
    "“Go,” he said.",
    "“Go, Ada.” The fan turned.",
    "“Go.”",
    "“Go,” said Emeka. “Sit.” The fan turned.",
    "Emeka rose. “Go.” It rained. “Sit.” The fan turned.",
  )
  expect voices([ada_and_emeka, "{start} “Now,” said Ada."]).count("Ada") == 1
  expect voices([ada_and_emeka, "“Go!” Ada replied, “Never.”"]).count("Ada") == 1
}

test "a flaw or a label that names no character doesn't reach back" {
  end = each("“Now.", "It said [[narrator]] “Exit.”", "[[unknown]] “Now.”")
  expect voices([ada_and_emeka, "“Go,” she said. The fan turned. {end}"]).starts_with("Ada")
}
