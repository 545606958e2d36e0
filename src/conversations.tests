// The clues that settle a turn where two people are talking.
import server/scenarios
import ./main { expect_script }
import ./reading { ada_and_emeka, crowded, explained, last, no_clue, talking, voices }

test "labels, tags, continued speeches and flaws work as ever, even for a third person" {
  expect explained([
    ada_and_emeka,
    "[[Tunde]] “One, Tunde,” she said.",
    "“Two,” said Amaka. “Three.",
    "“Four.”",
    "“Five,” said Bola. He sat. “Six.”",
    "Ada called him “Professor.”",
    "Ada said, “Seven.",
  ])
    == [
      "Tunde: editor's label",
      "Amaka: speech tag \"said Amaka\"",
      "Amaka: same paragraph as the speech on line 5",
      "Amaka: continues the speech on line 5",
      "unknown: \"said Bola\" doesn't name one member of the cast",
      "unknown: same paragraph as the speech on line 9",
      "unknown: quoted in mid-sentence, so it may not be speech",
      "unknown: a closing quotation mark is missing",
    ]
}

test "a clue settles a turn whoever spoke last, and the first gives the reason" {
  (paragraph, reason) = each(
    ("Ada sat. “Go, Emeka,” she said.", "action beside it, \"Ada sat\""),
    ("The fan turned. “Go.” Ada sat.", "action beside it, \"Ada sat\""),
    ("A man came in. Ada sat. “Go.”", "action beside it, \"Ada sat\""),
    ("“Go, Emeka,” she said.", "the only \"she\" of the two"),
    ("She thought of Amaka. “Go.”", "the only \"she\" of the two"),
    ("“Go, Chief.”", "addresses Emeka, the other of the two"),
    ("“Sit, Emeka. Tunde, come!”", "addresses Emeka, the other of the two"),
  )
  above = each("It rained.", "“One,” said Emeka.\n\n“Two,” said Ada.", "“One,” said Amaka.")
  expect last([ada_and_emeka, above, paragraph]) == "Ada: {reason}"
}

test "a pronoun settles a turn just when it can mean one of the two" {
  expect last([talking(each("Ada, Amaka", "Ada, Chidi")), "“Go,” she said."]) == no_clue
  expect last([talking("I, Ada"), "“Go,” she said."]) == "Ada: the only \"she\" of the two"
  expect last([talking("Amaka, Ada"), "“Go,” she said to Amaka."])
    == "Ada: the only \"she\" of the two"
  expect last([talking("Ada, Chidi"), "“Go,” he said."]) == "Chidi: the only \"he\" of the two"
  expect last([talking(each("I, Emeka", "Tunde, Emeka")), "“Go,” she said."]) == crowded
}

test "clues that point to both people give unknown" {
  paragraph = each(
    "Ada sat. “Go,” he said.",
    "She sat. “Go,” he said.",
    "Ada sat. “Go, Ada.”",
    "“Go, Ada,” she said.",
    "“Sit, Ada. Go, Emeka.”",
  )
  expect last([ada_and_emeka, paragraph]) == "unknown: the clues disagree"
}

test "anybody else's action outranks the other clues" {
  action = each("Tunde sat.", "Bola frowned.", "The nurse sat.", "Ada rose as Tunde came in.")
  speech = each("“Go.”", "“Go, Ada.”", "“Sit, Ada. Go, Emeka.”")
  expect last([
    ada_and_emeka,
    each("{action} {speech}", "{speech} {action}", "It rained. {speech} {action}"),
  ]) == crowded
}

test "a turn is unknown straight after one that addresses a third person" {
  call = each(
    "“Tunde, come!”",
    "“Sit, Ada. Tunde, come!”",
    "“Come, Bola.”",
    "“Tunde!” said Amaka.",
    "“Tunde!” said Ada. “Now,” Ada added.",
    "“One.\n\n“Tunde, come!”",
  )
  expect last([ada_and_emeka, call, each("“Yes.”", "Ada sat. “Yes.”", "“Yes, Ada,” he said.")])
    == crowded
  expect last([ada_and_emeka, call, "“Yes,” said Emeka."]).starts_with("Emeka")
  expect last([ada_and_emeka, call, each("It rained.", "“Yes.”"), "“Go,” he said."])
    .starts_with("Emeka")
}

test "a name that may not be an address settles nothing" {
  expect last([ada_and_emeka, each("“Ada.”", "“It’s me, Ada.”", "“Ada is late.”")]) == no_clue
}

test "a paragraph keeps the speaker whom a clue gives it" {
  expect explained([ada_and_emeka, "“Go,” she said. “Now.” Emeka rose. “No.”"]) == [
    "Ada: the only \"she\" of the two",
    "Ada: same paragraph as the speech on line 3",
    "Emeka: action beside it, \"Emeka rose\"",
  ]
}

test "a conversation lasts through narration, and until a scene break or another label" {
  (between, voice) = each(
    ("It rained.", "Emeka"),
    ("[[talking: Ada, Tunde]]", "Tunde"),
    ("[[talking: anyone]]", "unknown"),
    ("* * *", "unknown"),
  )
  expect voices([ada_and_emeka, "“One,” she said.", between, "“Two,” he said."]) == "Ada {voice}"
}

test "a paragraph keeps its speaker backward" {
  start = each(
    "“Go.” The fan turned.",
    "“Go.” It rained. “Sit.” The fan turned.",
    "“Go.\n\n“Sit.” It rained.",
  )
  (end, voice) = each(
    ("“Now,” said Ada.", "Ada"),
    ("“Now,” said Tunde.", "Tunde"),
    ("[[Amaka]] “Now.”", "Amaka"),
    ("Ada turned and said, “Now.”", "Ada"),
    ("Emeka rose. “Now.”", "Emeka"),
    ("“Now,” she said.", "Ada"),
    ("“Now, Ada.”", "Emeka"),
    ("“Now,” said the nurse.", "unknown"),
  )
  line = if start.has('\n') { 5 } else { 3 }
  expect explained([ada_and_emeka, "{start} {end}"])[0]
    == "{voice}: same paragraph as the speech on line {line}"
}

test "a later tag outranks the weaker clues that fit it" {
  expect voices([ada_and_emeka, "“Go,” he said. The fan turned. “Now,” said Tunde."])
    == "Tunde Tunde"
  expect voices([ada_and_emeka, "“Go.” Tunde rose. “Now,” said Tunde."]) == "Tunde Tunde"
  expect voices([ada_and_emeka, "“Go,” she said. “Now,” said the nurse."]) == "unknown unknown"
  expect voices([ada_and_emeka, "“Tunde!”", "“Coming.” The door opened. “Yes?” said Tunde."])
    == "unknown Tunde Tunde"
}

test "a speaker isn't carried back to what may be somebody else's" {
  start = each(
    "Emeka rose. “Go.” The fan turned.",
    "“Go.” Emeka rose.",
    "Bola rose. “Go.” The fan turned.",
    "“Go,” he said.",
    "“Go, Ada.” The fan turned.",
    "“Go.”",
    "“Go,” said Emeka. “Sit.” The fan turned.",
    "Emeka rose. “Go.” It rained. “Sit.” The fan turned.",
  )
  expect voices([ada_and_emeka, "{start} “Now,” said Ada."]).count("Ada") == 1
  expect voices([ada_and_emeka, "“Go!” Ada replied, “Never.”"]).count("Ada") == 1
}

test "a flaw or a label that names no character doesn't reach back" {
  end = each("“Now.", "It said [[narrator]] “Exit.”", "[[unknown]] “Now.”")
  expect voices([ada_and_emeka, "“Go,” she said. The fan turned. {end}"]).starts_with("Ada")
}

test "an address settles a continued speech, and a tag reaches back" with scenarios {
  chapter = """
    [[talking: chief, Tunde]]

    “There is no diesel.”

    “I gave you money, Tunde.

    “I gave it to you twice.”

    “The price went up,” he said.

    “Go.” The fan turned. “Now,” said Emeka.
    """
  script = """
    TUNDE  (line 3: taking turns, counted from line 5)
        “There is no diesel.”

    EMEKA  (line 5: addresses Tunde, the other of the two)
        “I gave you money, Tunde.

    EMEKA  (line 7: continues the speech on line 5)
        “I gave it to you twice.”

    TUNDE  (line 9: taking turns, between lines 5 and 11)
        “The price went up,”
    NARRATOR
        he said.

    EMEKA  (line 11: same paragraph as the speech on line 11)
        “Go.”
    NARRATOR
        The fan turned.
    EMEKA  (line 11: speech tag "said Emeka")
        “Now,”
    NARRATOR
        said Emeka.

    """
  expect_script(chapter, script)
}

test "a third person is only in doubt when addressed or acting" with scenarios {
  chapter = """
    [[talking: Ada, Emeka]]

    Ada thought of Tunde. “He is late.”

    “Tunde, come here!”

    “Coming.”

    “Good evening,” said Tunde.

    “At last.”

    “Leave him, Ada.”

    Tunde sat down. “Who sent for water?”
    """
  script = """
    NARRATOR
        Ada thought of Tunde.
    ADA  (line 3: action beside it, "Ada thought of Tunde")
        “He is late.”

    EMEKA  (line 5: taking turns, counted from line 3)
        “Tunde, come here!”

    UNKNOWN  (line 7: more than two people could be speaking)
        “Coming.”

    TUNDE  (line 9: speech tag "said Tunde")
        “Good evening,”
    NARRATOR
        said Tunde.

    ADA  (line 11: taking turns, counted from line 13)
        “At last.”

    EMEKA  (line 13: addresses Ada, the other of the two)
        “Leave him, Ada.”

    NARRATOR
        Tunde sat down.
    UNKNOWN  (line 15: more than two people could be speaking)
        “Who sent for water?”

    """
  expect_script(chapter, script, unknown: "lines 7, 15")
}

test "she is never the first-person narrator, and clues can disagree" with scenarios {
  chapter = """
    [[talking: I, Amaka]]

    “You never laugh,” she said.

    “I do.”

    Amaka sighed. “Believe me, Amaka.”

    “When?”

    “Supper is ready,” he said.
    """
  script = """
    AMAKA  (line 3: the only "she" of the two)
        “You never laugh,”
    NARRATOR
        she said.

    KAMBILI  (line 5: taking turns, counted from line 3)
        “I do.”

    NARRATOR
        Amaka sighed.
    UNKNOWN  (line 7: the clues disagree)
        “Believe me, Amaka.”

    UNKNOWN  (line 9: nothing says who speaks)
        “When?”

    UNKNOWN  (line 11: more than two people could be speaking)
        “Supper is ready,”
    NARRATOR
        he said.

    """
  expect_script(
    chapter,
    script,
    unknown: "lines 7, 9, 11",
    cast_list: "Kambili (she): I\nAmaka (she)\nJaja (he)\n",
  )
}
