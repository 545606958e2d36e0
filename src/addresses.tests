// A name that addresses somebody, outside a conversation.
import server/scenarios
import ./drawing { one_of }
import ./main { expect_script }
import ./reading { adas_turn, last, last_voice, two_turns, voices }
import ./script

test "whoever is addressed gives the answer" {
  call = each(
    "Emeka, come.",
    "Where were you, Chief?",
    "Emeka!",
    "Abeg Emeka, come.",
    "Emeka o!",
    "Good morning Obi.",
  )
  expect last(["“{call}” said Ada.", "“Yes?”"]) == "Emeka: addressed by name in the turn on line 1"
  expect voices(["“{call}”", "“Yes?”"]) == "unknown Emeka"
  expect voices(["“{call}”", each("***", "It rained."), "“Yes?”"]) == "unknown unknown"
}

expect voices(["*“Emeka, come,”* Ada smiled.", "_“No.”_"]) == "Ada Emeka"

test "a name that's only talked about isn't addressed" {
  speech = each(
    "Emeka is late.",
    "Have you seen Emeka?",
    "Emeka.",
    "It’s me, Emeka.",
    "This is my brother, Emeka.",
    "Emeka, who is late, has the key.",
    "I saw Chidi, Emeka, and Ngozi.",
    "She said, ‘Emeka, go.’",
    "Mama, come.",
  )
  expect voices(["“{speech}” said Ada.", "“Yes?”"]) == "Ada unknown"
}

test "a name is an address after me, you or but" {
  speech = each("Listen to me, Ada.", "Nor do I, Ada.", "Thank you Ada.", "But Ada, why?")
  expect last([two_turns, "“{speech}”"]) == "unknown: the clues point to Ada, whom it addresses"
  expect voices([two_turns, "“Tell me, Chidi,” said Ada.", "“No.”"]) == "Ada Emeka Ada Chidi"
}

test "a name is an address after any ordinary sentence, or the words that lead up to one" {
  var speeches: List<Text> = ["But Ada, why?", "Now Ada, sit.", "Listen Ada.", "How are you Ada?"]
  for verb in ["Tell", "Believe", "Look at", "Is it for", "They saw"] {
    for object in ["me", "us", "him", "her", "them", "it", "you", "him and I", "this", "the goat"] {
      speeches.push("{verb} {object}, Ada{one_of([".", "?", ", and go.", " dear."])}")
    }
  }

  for speech in speeches {
    expect (speech, last_voice("{adas_turn}“{speech}”")) == (speech, "unknown")

    // Before "and", the name could be one of a list, so she isn't sure to answer.
    answerer = if speech.contains("Ada, and") { "unknown" } else { "Ada" }
    expect (speech, last_voice("“{speech}” said Tunde.\n\n“Yes?”")) == (speech, answerer)
  }
}

test "a speaker can give their own name, and can ask about somebody" {
  speech =
    each("It’s me, Ada.", "It is I, Ada.", "It’s only me, Ada.", "I, Ada, swear.", "And Ada?")
  expect last_voice("{adas_turn}“{speech}”") == "Ada"
}

test "a first-person narrator isn't addressed by the word I" {
  own_cast = cast.parse("Kambili: I")
  expect script.make("I sat. “Not you. I, and nobody else.”", own_cast)[1].verdict.reason
    == :action("I sat")
}

test "a speech addresses someone in any of its paragraphs" {
  expect voices([two_turns, "“Three.", "“Listen, Ada.”"]) == "Ada Emeka unknown unknown"
  expect voices(["Ada sat. “One.", "“Two.", "“Listen, Ada.”"]) == "unknown unknown unknown"
}

test "nobody is guessed to be addressing themselves" {
  expect last([two_turns, "“Listen, Ada.”"]) == "unknown: the clues point to Ada, whom it addresses"
  expect voices(["“Ada, sit down.” Ada looked up."]) == "unknown"
  expect voices(["“One,” said Ada. “Ada, sit down.”"]) == "Ada unknown"
  expect voices(["“Ada, you fool,” said Ada."]) == "Ada"
}

test "addressing a third person takes the turn away from the second" {
  expect voices([two_turns, "“And you, Chidi?” said Ada.", "“No.”"]) == "Ada Emeka Ada Chidi"
  expect voices([two_turns, "“And you, Bola?” said Ada.", "“No.”"]) == "Ada Emeka Ada unknown"
  expect voices([two_turns, "“Yes, Sir.”", "“Sit, Ada.”", "“Oh, God.”"])
    == "Ada Emeka Ada Emeka Ada"
}

test "when two are talking, a speech to one is the other's" {
  expect last([two_turns, "It rained.", "“Listen, Ada.”"])
    == "Emeka: addresses Ada, and nobody else is nearby"
  expect voices([two_turns, each("Chidi came in.", "***"), "“Listen, Ada.”"]) == "Ada Emeka unknown"
}

test "an answer to someone by name is from the only other person there" {
  expect voices(["Ada came home.", "“Late,” said Emeka.", "“Sorry, Chief.”"]) == "Emeka Ada"
  expect voices(["Emeka thought of Ada.", "“Sorry, Chief.”"]) == "unknown"
}

test "an address points to the only other person nearby, and a pronoun only within its scene"
    with scenarios {
  chapter = """
    “Go,” said Ada.

    “No,” said Emeka.

    It rained.

    “Listen, Ada.”

    The lamp went out.

    * * *

    Ada came home.

    “At last,” she said.
    """
  script = """
    ADA  (line 1: speech tag "said Ada")
        “Go,”
    NARRATOR
        said Ada.

    EMEKA  (line 3: speech tag "said Emeka")
        “No,”
    NARRATOR
        said Emeka.

    NARRATOR
        It rained.

    EMEKA  (line 7: addresses Ada, and nobody else is nearby)
        “Listen, Ada.”

    NARRATOR
        The lamp went out.

    SCENE BREAK
        * * *

    NARRATOR
        Ada came home.

    ADA  (line 15: the only "she" nearby)
        “At last,”
    NARRATOR
        she said.

    """
  expect_script(chapter, script)
}
