// Counting the turns of two people who are talking. model.tests compares that with a slow model.
import server/scenarios
import ./main { expect_script }
import ./reading { ada_and_emeka, explained, last, no_clue, voices }

test "turns are counted backward and forward from one that's settled" with scenarios {
  chapter = """
    [[talking: Ada, Emeka]]

    “Where were you?”

    “At the shop.”

    “It closes at six,” said Ada.

    “There was stock to count.”

    “In the dark?”
    """
  script = """
    ADA  (line 3: taking turns, counted from line 7)
        “Where were you?”

    EMEKA  (line 5: taking turns, counted from line 7)
        “At the shop.”

    ADA  (line 7: speech tag "said Ada")
        “It closes at six,”
    NARRATOR
        said Ada.

    EMEKA  (line 9: taking turns, counted from line 7)
        “There was stock to count.”

    ADA  (line 11: taking turns, counted from line 7)
        “In the dark?”

    """
  expect_script(chapter, script)
}

test "turns are counted between two pronouns, and not past narration" with scenarios {
  chapter = """
    [[talking: Ada, Emeka]]

    “A policeman came,” she said.

    “When?”

    “At noon.”

    He sat down. “What did he want?”

    The yam had gone soft.

    “Well?”

    “Eat first.”
    """
  script = """
    ADA  (line 3: the only "she" of the two)
        “A policeman came,”
    NARRATOR
        she said.

    EMEKA  (line 5: taking turns, between lines 3 and 9)
        “When?”

    ADA  (line 7: taking turns, between lines 3 and 9)
        “At noon.”

    NARRATOR
        He sat down.
    EMEKA  (line 9: the only "he" of the two)
        “What did he want?”

    NARRATOR
        The yam had gone soft.

    UNKNOWN  (line 13: nothing says who speaks)
        “Well?”

    UNKNOWN  (line 15: nothing says who speaks)
        “Eat first.”

    """
  expect_script(chapter, script, unknown: "lines 13, 15")
}

test "turns are counted from a tag with an unfamiliar verb" with scenarios {
  chapter = """
    [[talking: Ada, Emeka]]

    Ada opened the door. “You are late,” Emeka pointed out.

    “There was no bus.”

    “There is always a bus.”
    """
  script = """
    NARRATOR
        Ada opened the door.
    EMEKA  (line 3: speech tag "Emeka pointed out")
        “You are late,”
    NARRATOR
        Emeka pointed out.

    ADA  (line 5: taking turns, counted from line 3)
        “There was no bus.”

    EMEKA  (line 7: taking turns, counted from line 3)
        “There is always a bus.”

    """
  expect_script(chapter, script)
}

test "turns that don't add up are unknown" with scenarios {
  chapter = """
    [[talking: Ada, Emeka]]

    “Sit,” said Ada.

    “No.”

    “Why not?”

    [[Ada]] “Then stand.”

    “I will.”

    Ada frowned. “Suit yourself.”

    Ada sighed. “Have you eaten?”
    """
  script = """
    ADA  (line 3: speech tag "said Ada")
        “Sit,”
    NARRATOR
        said Ada.

    UNKNOWN  (line 5: the turns don't add up between lines 3 and 9)
        “No.”

    UNKNOWN  (line 7: the turns don't add up between lines 3 and 9)
        “Why not?”

    ADA  (line 9: editor's label)
        “Then stand.”

    EMEKA  (line 11: taking turns, between lines 9 and 13)
        “I will.”

    NARRATOR
        Ada frowned.
    ADA  (line 13: action beside it, "Ada frowned")
        “Suit yourself.”

    NARRATOR
        Ada sighed.
    ADA  (line 15: action beside it, "Ada sighed")
        “Have you eaten?”

    """
  expect_script(chapter, script, unknown: "lines 5, 7")
}

test "whatever ends a run stops the count, in both directions" {
  between = each(
    "It rained.",
    "“Hello,” said Tunde.",
    "“Hello,” said Bola.",
    "[[narrator]] “Exit.”",
    "[[unknown]] “Hello.”",
    "Tunde sat. “Hello.”",
    "Ada sat. “Hello,” he said.",
    "Ada called him “Professor.”",
    "[[talking: Ada, Emeka]]",
    "* * *",
  )
  expect last([ada_and_emeka, "“One,” said Ada.", between, "“Two.”"]) == no_clue
  expect explained([ada_and_emeka, "“One.”", between, "“Two,” said Ada."])[0] == no_clue
}

test "a split or continued speech is counted once, and two with no narration between are two" {
  expect voices([
    ada_and_emeka,
    "“One,” said Ada.",
    "“Two.” It rained. “More.",
    "“More.”",
    "“Three.” “Four.”",
  ]) == "Ada Emeka Emeka Emeka Ada Emeka"
  expect voices([ada_and_emeka, "“Go!” Emeka replied, “Never.”"]) == "Ada Emeka"
}

test "a turn's line is its first speech's" {
  rest = each("“Two.”", "“Two,” Ada added.")
  expect last([ada_and_emeka, "Ada said, “One.\n\n“More.” It rained. {rest}", "“Three.”"])
    == "Emeka: taking turns, counted from line 3"
  expect explained([ada_and_emeka, "“One.”", "“Two.\n\n“More.” It rained. “Three,” said Ada."])[0]
    == "Emeka: taking turns, counted from line 5"
}

test "somebody who is only mentioned changes nothing" {
  paragraph =
    each("“Tunde is late.”", "The letter was from Tunde. “Go.”", "“Go.” Tunde’s bag fell.")
  expect voices([ada_and_emeka, "“One,” said Ada, thinking of Amaka.", paragraph, "“Three.”"])
    == "Ada Emeka Ada"
}

test "no count gives a line to somebody whom it may address, or past the other's doings" {
  expect explained([ada_and_emeka, "“Who is it?” asked Emeka.", "“Ada.”", "“Come in.”"])[1..] == [
    "unknown: the clues point to Ada, whom it addresses",
    "Emeka: taking turns, counted from line 3",
  ]
  expect voices([ada_and_emeka, "“One,” said Ada.", "“Two.” Ada said nothing. “Well?”", "“Three.”"])
    == "Ada unknown unknown Ada"
}
