// A silence stops the count where two people are talking. one_talker.tests has those for one.
import server/scenarios
import ./drawing { any_scene, any_silence, one_of, without_label }
import ./main { expect_script }
import ./reading { ada_and_emeka, crowded, explained, last, no_clue, talking, voice_list, voices }

test "a silence anywhere between two turns stops the count, in both directions" {
  for _ in 0..300 {
    silence = any_silence()
    between = one_of([
      " It was late. There was {silence}. It rained.\n\n",
      "\n\nIt was late. There was {silence}. It rained. ",
      "\n\nIt was *{silence.replace(" ", "*\n*")}*, in the end. ",
      " he said, to {silence}.\n\n",
      "\n\nThere was {silence}, so he said, ",
    ])
    label = one_of(["", "[[Emeka]] "])
    first = one_of(["“One.”", "“One.\n\n“More.”", "“One.” It rained. “More.”"])
    names = "Emeka, Tunde"
    forward = "“Go,” said Emeka.\n\n{first}{between}“Two.”\n\nIt rained."
    expect (forward, last([talking(names), forward])) == (forward, copy no_clue)
    backward = "{first}{between}{label}“Two.”\n\n“Go,” said Tunde.\n\nIt rained."
    expect (backward, explained([talking(names), backward])[0]) == (backward, copy no_clue)
  }
}

test "a silence beside a speech parts the turns as a paragraph of narration does" {
  talkers = each(1, 2)
  for _ in 0..300 {
    above = "{any_scene(talkers)}\n\n“Well?”"
    below = without_label(any_scene(talkers))
    silence = "There was {any_silence()}."
    chapter = above + one_of([" {silence}\n\n", "\n\n{silence} "]) + below
    expect (chapter, voice_list([chapter]))
      == (chapter, voice_list(["{above}\n\n{silence}\n\n{below}"]))
  }
}

test "turns aren't counted past a silence after a speech" with scenarios {
  chapter = """
    [[talking: Ada, Emeka]]

    “Did they beat you?” she asked. He said nothing.

    “I am asking you a question.”

    “No.”
    """
  script = """
    ADA  (line 3: the only "she" of the two)
        “Did they beat you?”
    NARRATOR
        she asked. He said nothing.

    UNKNOWN  (line 5: nothing says who speaks)
        “I am asking you a question.”

    UNKNOWN  (line 7: nothing says who speaks)
        “No.”

    """
  expect_script(chapter, script, unknown: "lines 5, 7")
}

test "turns aren't counted past a silence before a speech" with scenarios {
  chapter = """
    [[talking: Ada, Emeka]]

    “You signed my name,” said Ada.

    When he made no reply, she stopped the car. “Get down.”

    “Here?”
    """
  script = """
    ADA  (line 3: speech tag "said Ada")
        “You signed my name,”
    NARRATOR
        said Ada.

    NARRATOR
        When he made no reply, she stopped the car.
    UNKNOWN  (line 5: nothing says who speaks)
        “Get down.”

    UNKNOWN  (line 7: nothing says who speaks)
        “Here?”

    """
  expect_script(chapter, script, unknown: "lines 5, 7")
}

test "turns aren't counted backward past a silence" with scenarios {
  chapter = """
    [[talking: Ada, Emeka]]

    “Where were you?”

    There was no answer. “Tell me,” said Ada.

    “At the shop.”
    """
  script = """
    UNKNOWN  (line 3: nothing says who speaks)
        “Where were you?”

    NARRATOR
        There was no answer.
    ADA  (line 5: speech tag "said Ada")
        “Tell me,”
    NARRATOR
        said Ada.

    EMEKA  (line 7: taking turns, counted from line 5)
        “At the shop.”

    """
  expect_script(chapter, script, unknown: "line 3")
}

test "each side of a silence in a tag is counted by itself" with scenarios {
  chapter = """
    [[talking: Ada, Emeka]]

    “Is it you?”

    “Open the door,” said Emeka, but Ada didn’t answer.

    “I can see your light.”

    “Go away.”

    Emeka knocked again. “Please.”
    """
  script = """
    ADA  (line 3: taking turns, counted from line 5)
        “Is it you?”

    EMEKA  (line 5: speech tag "said Emeka")
        “Open the door,”
    NARRATOR
        said Emeka, but Ada didn’t answer.

    EMEKA  (line 7: taking turns, counted from line 11)
        “I can see your light.”

    ADA  (line 9: taking turns, counted from line 11)
        “Go away.”

    NARRATOR
        Emeka knocked again.
    EMEKA  (line 11: action beside it, "Emeka knocked again")
        “Please.”

    """
  expect_script(chapter, script)
}

test "a silence can part two turns in one paragraph" with scenarios {
  chapter = """
    [[talking: Ada, Emeka]]

    “Well?” said Emeka. Ada said nothing. “Answer me.”

    “I can’t.”

    “Try,” he said.
    """
  script = """
    EMEKA  (line 3: speech tag "said Emeka")
        “Well?”
    NARRATOR
        said Emeka. Ada said nothing.
    EMEKA  (line 3: taking turns, counted from line 7)
        “Answer me.”

    ADA  (line 5: taking turns, counted from line 7)
        “I can’t.”

    EMEKA  (line 7: the only "he" of the two)
        “Try,”
    NARRATOR
        he said.

    """
  expect_script(chapter, script)
}

test "a silence inside a turn ends nothing" {
  turn = each(
    "“Two.” Silence. “More.”",
    "“Two,” said Emeka. Silence. “More.”",
    "“Two.” Silence. “More,” said Emeka.",
    "“Two,” said Emeka. Ada said nothing. “More,” he added.",
  )
  expect voices([ada_and_emeka, "“One,” said Ada.", turn, "“Three.”"]) == "Ada Emeka Emeka Ada"
  expect voices([ada_and_emeka, "“One.”", turn, "“Three,” said Ada."]) == "Ada Emeka Emeka Ada"
}

test "a silence inside a turn or a speech ends nothing" with scenarios {
  chapter = """
    [[talking: Ada, Emeka]]

    “Well?” said Emeka. Silence. “Answer me.”

    “He said nothing.”

    “Nothing at all?”
    """
  script = """
    EMEKA  (line 3: speech tag "said Emeka")
        “Well?”
    NARRATOR
        said Emeka. Silence.
    EMEKA  (line 3: same paragraph as the speech on line 3)
        “Answer me.”

    ADA  (line 5: taking turns, counted from line 3)
        “He said nothing.”

    EMEKA  (line 7: taking turns, counted from line 3)
        “Nothing at all?”

    """
  expect_script(chapter, script)
}

test "a sentence that begins with a silence brings in no stranger" {
  start = each("Silence", "No reply", "No answer", "No response")
  silence = "{start}{each("", " followed", " came", " stretched between them")}."
  expect voices([ada_and_emeka, "“One,” said Ada.", "“Two.” {silence}", "“Three.”"])
    == "Ada Emeka unknown"
  expect voices([ada_and_emeka, "“One,” said Ada. {silence} “Well?”", "“Two.”"]) == "Ada Ada Emeka"
  expect last([ada_and_emeka, "{start} came from the door, and Bola frowned. “Go, Ada.”"])
    == crowded
}
