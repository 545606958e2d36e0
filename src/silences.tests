// What a silence is, and what it does outside a conversation. conversation_silences.tests has the
// rest.
import sim
import server/scenarios
import ./drawing { any_scene, any_silence, one_of, two_word_silence }
import ./main { expect_script }
import ./reading { ada_and_emeka, explained, last, no_clue, two_turns, voices }

test "other words aren't a silence" {
  narration = each(
    "It rained silently.",
    "It was silenced.",
    "It was quiet.",
    "There was nothing.",
    "It was no. Answer enough.",
    "It was no, say what you like.",
    "It was not an answer.",
    "It was a piano response.",
    "It was an urgent reply.",
    "There were no answers.",
  )
  expect voices([ada_and_emeka, "“One,” said Ada. {narration}", "“Two.”"]) == "Ada Emeka"
}

test "not replying isn't a tag" {
  expect last([two_turns, "“Three.” Emeka did not reply."]).starts_with("Ada: taking turns")
}

test "a tag is still a tag with a silence in its sentence" {
  paragraph = each(
    "“Go!” Ada said after a silence.",
    "“Go!” Ada asked, but got no reply.",
    "“Go,” said Ada, but he kept quiet.",
    "Ada kept quiet, then said, “Go.”",
    "When he made no reply, Ada said, “Go.”",
  )
  expect last([paragraph]).starts_with("Ada: speech tag")
}

test "a sentence with any silence is read as said nothing is, in a conversation or outside one" {
  talkers = each(1, 2)
  for _ in 0..500 {
    // A % stands for the silence, in place of most people's actions.
    var scene = any_scene(talkers)
    for verb in ["sat.", "rose.", "frowned.", "came in."] { scene = scene.replace(verb, "%") }
    has_label = Sim.below(2) == 0
    if not has_label {
      scene = "It rained.{scene.cut_text("]]").1 else panic("no label")}"
    }

    // Where one person is talking, "was silent" can be somebody else's action.
    silence = if has_label and talkers == 1 { two_word_silence() } else { any_silence() }
    chapter = scene.replace("%", "was {silence}{one_of(["", " to that", " for long"])}.")
    expect (chapter, explained([chapter]))
      == (chapter, explained([scene.replace("%", "said nothing.")]))
  }
}

test "keeping quiet isn't an action, in a conversation or outside one" with scenarios {
  chapter = """
    “It is late,” said Ada.

    “Is he coming?” said Emeka.

    Ada kept quiet. “His bag is here.”

    * * *

    [[talking: Ada, Emeka]]

    “Is he coming?” said Emeka.

    Ada kept quiet. “His bag is here.”

    “You ask too much,” she said.
    """
  script = """
    ADA  (line 1: speech tag "said Ada")
        “It is late,”
    NARRATOR
        said Ada.

    EMEKA  (line 3: speech tag "said Emeka")
        “Is he coming?”
    NARRATOR
        said Emeka.

    NARRATOR
        Ada kept quiet.
    UNKNOWN  (line 5: nothing says who speaks)
        “His bag is here.”

    SCENE BREAK
        * * *

    EMEKA  (line 11: speech tag "said Emeka")
        “Is he coming?”
    NARRATOR
        said Emeka.

    NARRATOR
        Ada kept quiet.
    EMEKA  (line 13: taking turns, counted from line 15)
        “His bag is here.”

    ADA  (line 15: the only "she" of the two)
        “You ask too much,”
    NARRATOR
        she said.

    """
  expect_script(chapter, script, unknown: "line 5")
}

test "any silence between two turns ends turn-taking and the guess at who answers" {
  for _ in 0..300 {
    silence = any_silence()
    between = one_of([
      " It was late. There was {silence}. It rained.\n\n",
      "\n\nThere was {silence}. He rose. ",
      "\n\nThere was {silence}. He said, ",
    ])

    // "He" could be Emeka or Moses, so no other clue settles the last speech.
    above = one_of([
      "“One,” said Emeka.\n\n“Two,” said Moses.",
      "“One,” said Emeka.\n\n“Two,” said Moses. “More.\n\n“More.”",
      "“Emeka, come,” said Moses.",
    ])
    chapter = "{above}{between}“Three.”\n\nIt rained."
    expect (chapter, last([chapter])) == (chapter, copy no_clue)
    expect last([chapter.replace(silence, "thunder")]).starts_with("Emeka")
  }
}

test "a silence ends turn-taking outside a conversation" with scenarios {
  chapter = """
    “Did they beat you?” said Ada.

    “No,” said Emeka.

    “Tell me the truth,” said Ada. He said nothing.

    “I am asking you a question.”

    “No.”
    """
  script = """
    ADA  (line 1: speech tag "said Ada")
        “Did they beat you?”
    NARRATOR
        said Ada.

    EMEKA  (line 3: speech tag "said Emeka")
        “No,”
    NARRATOR
        said Emeka.

    ADA  (line 5: speech tag "said Ada")
        “Tell me the truth,”
    NARRATOR
        said Ada. He said nothing.

    UNKNOWN  (line 7: nothing says who speaks)
        “I am asking you a question.”

    UNKNOWN  (line 9: nothing says who speaks)
        “No.”

    """
  expect_script(chapter, script, unknown: "lines 7, 9")
}

test "whoever is called isn't guessed to speak after a silence" with scenarios {
  chapter = """
    “Emeka, open this door,” said Ada. There was no answer.

    “I know you are there.”
    """
  script = """
    ADA  (line 1: speech tag "said Ada")
        “Emeka, open this door,”
    NARRATOR
        said Ada. There was no answer.

    UNKNOWN  (line 3: nothing says who speaks)
        “I know you are there.”

    """
  expect_script(chapter, script, unknown: "line 3")
}

test "after a silence, two people have to speak in turn again" {
  paragraphs = each(
    "“One,” said Ada. He said nothing.\n\n“Two,” said Emeka.",
    "“One,” said Ada, but he didn’t answer.\n\n[[Emeka]] “Two.”",
    "“One,” said Ada.\n\nSilence. “Two,” said Emeka.",
    "“One,” said Ada. Silence. “Two,” said Emeka.",
  )
  expect last([paragraphs, "“Three.”"]) == no_clue
  expect voices([paragraphs, "“Three,” said Ada.", "“Four.”"]) == "Ada Emeka Ada Emeka"
}

test "a silence inside a turn or a speech ends nothing" {
  turn = each(
    "“Two,” said Emeka. Silence. “Well?”",
    "“Two,” said Emeka. Ada said nothing. “Well?” Emeka asked.",
    "“He said nothing,” said Emeka.",
  )
  expect last(["“One,” said Ada.", turn, "“Three.”"]) == "Ada: taking turns, after lines 1 and 3"
  expect voices(["“Emeka!” said Ada. Silence. “Open up.”", "“Coming.”"]) == "Ada Ada Emeka"
}

test "a call that comes after a silence is still answered" {
  expect voices(["“Hello?” said Ada. Silence.", "“Emeka!” said Ada.", "“Yes?”"]) == "Ada Ada Emeka"
}

test "the other clues are still followed after a silence" {
  (paragraph, verdict) = each(
    ("Emeka rose. “Well?”", "Emeka: action beside it, \"Emeka rose\""),
    ("“Well, Ada?”", "Emeka: addresses Ada, and nobody else is nearby"),
    ("“Well?” he said.", "Emeka: the only \"he\" nearby"),
  )
  expect last(["{two_turns} Ada said nothing.", paragraph]) == verdict
}

test "a silence doesn't count as a turn in saying who is nearby" {
  emeka = "“More,” said Emeka. Silence."
  expect last(["“One,” said Ada.", emeka, emeka, emeka, "“Go,” she said."])
    == "Ada: the only \"she\" nearby"
}

test "breaking a silence isn't a tag, though cutting in after one is" {
  expect last(["Ada sat. “Amen,” Tunde broke the silence."]) == "Ada: action beside it, \"Ada sat\""
  expect voices(["Ada sat. “Amen,” Tunde cut in after a silence."]) == "Tunde"
}
