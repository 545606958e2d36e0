// No clue crosses a scene break or a heading.
import server/scenarios
import ./drawing { any_scene, any_talkers, one_of, without_label }
import ./input
import ./main { expect_script }
import ./reading { adas_turn, explained, last_voice, no_clue, two_turns, voice_list, voices }

test "turns aren't taken across a scene break or a paragraph of narration" {
  between = each("***", "Chapter Two", "", "It rained for an hour.")
  expect voices([two_turns, between, "“Three.”", "“Four.”"]) == "Ada Emeka unknown unknown"
  expect voices(["“One,” said Ada.", between, "“Two,” said Emeka.", "“Three.”"])
    == "Ada Emeka unknown"
}

test "no clue crosses a heading that has no colon before its title" {
  expect explained([
    "“Go,” said Ada.",
    "Chapter 2 “Home”",
    "“Who is there?” she asked.",
    "“Me,” said Emeka.",
    "Chapter 3 Who Is There?",
    "“Open,” he said.",
  ]) == ["Ada: speech tag \"said Ada\"", no_clue, "Emeka: speech tag \"said Emeka\"", no_clue]
}

test "no clue that ends a scene reaches the first speech of the next" {
  ending = each(
    "“One,” said Ada.\n\n“Two,” said Emeka.",
    "“Emeka, come,” said Ada.",
    "Ada said, “One.",
    "Ada said:",
    "Ada sat down.",
    "[[Ada]] “One.",
  )
  between = each("***", "# The Market", "Chapter Two", "3", "AT DAWN", "")
  opening = each("“Go.”", "“Go,” she said.", "She sat. “Go.”", "“Go, Emeka.”", "Go.”")
  expect voice_list(["It began.\n\n{ending}\n\n{between}\n\n{opening}"]).last() == "unknown"
}

fn any_division() -> Text { one_of(["Chapter", "CHAPTER", "Part", "Book", "Scene"]) }

fn any_number() -> Text {
  one_of(["2", "14", "IV", "V", "Two", "Twenty-One", "Thirty Six"])
}

fn any_heading() -> Text {
  title = one_of([
    "The Market",
    "The end.",
    "Who Is There?",
    "“Home”",
    "Call Me “Chief”",
    "‘Going home’",
    "\"Why?\"",
    "“Home, Sweet Home”",
    "“Ada, Who Is There?”",
    "“I am here”",
    "I am here!",
    "Who is there?",
    "And Then…",
    "Ada Goes Home.",
    "The Boys’",
  ])
  separator = one_of([" ", " ", ": ", ". ", " — ", " - "])
  numbered = if title.ends_with(".") {
    "2. Home"
  } else {
    "{any_number()}{one_of([". ", ": "])}{title}"
  }

  words = one_of([
    numbered,
    "{any_division()} {any_number()}",
    "{any_division()} {any_number().lower_ascii()}",
    "{any_division()} {any_number()}{separator}{title}",
    "Epilogue{separator}{title}",
    "{any_number()}",
    "{one_of(["3", "IX", "V"])}.",
  ])
  emphasis = one_of(["", "*", "**", "_"])
  ornament = one_of(["", "", "", "- ", "-", "~ ", "* * ", "— ", "❦ ", "oOo "])
  "{ornament}{emphasis}{words}{emphasis}{ornament.char_list().reversed().map(c => "{c}").join("")}"
}

test "nobody from before a heading gets the line after it, however lines end" {
  for _ in 0..600 {
    ending = one_of(["\n", "\r\n", "\r", "\u{b}", "\u{85}", "\u{2028}", "\u{2029}"])
    speech = one_of(["“Go.”", "“Go,” she said.", "“Go, Ada.”"])
    chapter = "{any_talkers()}{adas_turn}{any_heading()}\n\n{speech}".replace("\n", ending)
    expect (chapter, last_voice(input.decode(chapter))) == (chapter, "unknown")
  }
}

test "a tagged speech keeps its voice, even if its paragraph begins like a heading" {
  for _ in 0..200 {
    start = one_of(["{any_division()} {one_of([any_number(), "Club", "of it"])}", "2", "Two"])
    rest = one_of([" was over. ", ": it was over. ", ". ", " began at 5:30. "])
    speech = one_of([
      "“Go,” said Ada.", "Ada said: “Go.”", "‘Go,’ Ada said", "Ada said, 'Go.'", "Ada said “Go.”",
      "Ada asked, “Why?”",
    ])
    chapter = start + rest + speech

    // An initial makes her somebody else.
    voice = if chapter.contains(" V. Ada") { "unknown" } else { "Ada" }
    expect (chapter, last_voice(chapter)) == (chapter, voice)
  }
}

test "nothing on one side of a scene break or a new conversation changes a voice on the other" {
  (above, below) = each((2, 2), (1, 2), (2, 1))
  for _ in 0..300 {
    (first, second) = (any_scene(above), any_scene(below))
    end = one_of(["* * *", "Chapter Two", "[[talking: anyone]]"])
    after = one_of([second, without_label(second)])
    for (between, rest) in [("\n\n{end}\n\n", copy after), ("\n\n", copy second)] {
      chapter = first + between + rest
      expect (chapter, voice_list([chapter])) == (chapter, voice_list([first]) + voice_list([rest]))
    }
  }
}

test "a numbered title or a heading between ornaments is a scene break" with scenarios {
  chapter = """
    “Go,” said Ada.

    2. The Market

    “Fish!” she said.

    [[talking: Ada]]

    “Goodbye.”

    III: Who Is There?

    “Open up.”

    [[talking: Emeka]]

    “One.”

    Two. That was all he had.

    “Three.”

    - 4 -

    “Wait.”
    """
  script = """
    ADA  (line 1: speech tag "said Ada")
        “Go,”
    NARRATOR
        said Ada.

    SCENE BREAK
        2. The Market

    UNKNOWN  (line 5: nothing says who speaks)
        “Fish!”
    NARRATOR
        she said.

    ADA  (line 9: the only one talking)
        “Goodbye.”

    SCENE BREAK
        III: Who Is There?

    UNKNOWN  (line 13: nothing says who speaks)
        “Open up.”

    EMEKA  (line 17: the only one talking)
        “One.”

    NARRATOR
        Two. That was all he had.

    EMEKA  (line 21: the only one talking)
        “Three.”

    SCENE BREAK
        - 4 -

    UNKNOWN  (line 25: nothing says who speaks)
        “Wait.”

    """
  expect_script(chapter, script, unknown: "lines 5, 13, 25")
}

test "a wider gap ends turn-taking" with scenarios {
  chapter = """
    “Go,” said Ada.

    “No,” said Emeka.

    “Why not?”


    “Fresh fish!”
    """
  script = """
    ADA  (line 1: speech tag "said Ada")
        “Go,”
    NARRATOR
        said Ada.

    EMEKA  (line 3: speech tag "said Emeka")
        “No,”
    NARRATOR
        said Emeka.

    ADA  (line 5: taking turns, after lines 1 and 3)
        “Why not?”

    SCENE BREAK

    UNKNOWN  (line 8: nothing says who speaks)
        “Fresh fish!”

    """
  expect_script(chapter, script, unknown: "line 8")
}
