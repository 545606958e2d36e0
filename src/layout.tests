// Where paragraphs begin, and which gaps are scene breaks.
import sim
import server/scenarios
import ./drawing { one_of }
import ./main { expect_script }

// Each paragraph's words, with "/" before a scene break's.
pub fn outline(chapter: Str, style: Style? = none) -> List<Text> {
  blocks(chapter, style).map(block => {
    (if block.kind is :scene_break { "/" } else { "" }) + unicode.words(block.text).join(" ")
  })
}

test "wrapped paragraphs end at a blank line or an indent" {
  expect outline("It was\nlate.\n\nShe left.\n") == ["It was late.", "She left."]
  expect outline("  It was\nlate.\n  She\nleft.") == ["It was late.", "She left."]
  expect outline("It was\nlate.\n\u{a0}\nShe left.") == ["It was late.", "She left."]
}

test "wrapped text with no blank lines or indents has paragraphs too" {
  expect outline(
    "It was late, and the\nrain had not stopped.\nAda came in and sat\ndown.\nHe rose and then he\nturned from the door.\n“Go.”"
  )
    == [
      "It was late, and the rain had not stopped. Ada came in and sat down.",
      "He rose and then he turned from the door.",
      "“Go.”",
    ]
  expect outline("It was late, and the\nrain fell.\n“Go.”\n\nHe rose.")
    == ["It was late, and the rain fell. “Go.”", "He rose."]
}

test "lines that are whole sentences are paragraphs" {
  expect outline("It was late.\nShe left.") == ["It was late.", "She left."]
  expect outline("Chapter One\nIt was late.\nShe left.")
    == ["/Chapter One", "It was late.", "She left."]
}

test "a given style outranks the guess" {
  expect outline("It was late.\nShe left.", :wrapped) == ["It was late. She left."]
  expect outline("It was\nlate.", :lines) == ["It was", "late."]
}

test "a gap that's wider than usual is a scene break" {
  expect outline("One.\n\nTwo.\n\n\nThree.") == ["One.", "Two.", "/", "Three."]
  expect outline("One.\nTwo.\n\nThree.") == ["One.", "Two.", "/", "Three."]
  expect outline("One.\n\n\nTwo.\n\n\nThree.") == ["One.", "Two.", "Three."]
}

test "blocks know their lines" {
  expect blocks("One.\n\n***\n\nTwo\nmore.\n\nThree.").map(block => block.line) == [1, 3, 5, 8]
}

expect outline("") == [""]

// A paragraph of wrapped text, with a % at each line's end but the last.
fn any_paragraph() -> Text {
  one_of([
    "“No,” said Emeka.",
    "“Why not?”",
    "“But I only meant—”",
    "*‘Go,’*",
    "[[Ada]] “Go.",
    "She waited… (It was late.)",
    "“Come inside and eat something before the rain begins%again,” said Ada.",
    "Emeka stood up and walked slowly over to the window.%“I will not.”",
    "It was late, and the lamps had been lit for an hour.%Ada sat down.",
  ])
}

test "where indents mark the paragraphs, they're just those that the author wrote" {
  for _ in 0..500 {
    margin = one_of(["", "", "  ", "\t"])
    indent = margin + one_of(["  ", "    ", "\t", "\u{2003}"])
    var paragraphs: List<Text> = ["Ada came home late that evening, long after the lamps%were lit."]
    for _ in 0..=Sim.below(8) { paragraphs.push(any_paragraph()) }

    // Many books don't indent a chapter's first paragraph.
    chapter = one_of([margin, indent]) + paragraphs.join("\n{indent}").replace("%", "\n{margin}")
    expect (chapter, outline(chapter, :wrapped))
      == (chapter, paragraphs.map(paragraph => paragraph.replace("%", " ")))
  }
}

test "a margin on every line moves no paragraph" {
  for _ in 0..300 {
    var paragraphs: List<Text> = ["Ada came home late that evening, long after the lamps%were lit."]
    for _ in 0..=Sim.below(5) { paragraphs.push(any_paragraph()) }
    plain = paragraphs.join(one_of(["\n", "\n\n"])).replace("%", "\n")
    margin = one_of(["  ", "\t"])
    heading = one_of(["", "Chapter Two\n\n"])
    chapter = heading + margin + plain.replace("\n", "\n{margin}")
    style: Style? = sim.one_of([none, some(Style.wrapped)])
    expect (chapter, outline(chapter, style)) == (chapter, outline(heading + plain, style))
  }
}

test "an indented passage is one paragraph where blank lines mark them" {
  expect outline("Ada read the\nletter.\n\n  “I am well.\n  Come and see\n  me.”\n\nShe sat.")
    == ["Ada read the letter.", "“I am well. Come and see me.”", "She sat."]
}

test "an indented line in mid-sentence doesn't begin a paragraph under another" {
  expect outline("  It was\nlate.\n  She sat\n  down.") == ["It was late.", "She sat down."]
}

test "an indented line begins a paragraph, even under another" with scenarios {
  chapter = """
        Ada came home late that evening, long after the lamps
    had been lit, and found her brother on the step.
        “Come inside and eat something before the rain begins
    again,” said Ada.
        “No,” said Emeka.
        “But I only meant—”
        Emeka stood up. “I will not eat anything that was
    cooked in that house.”
    """
  script = """
    NARRATOR
        Ada came home late that evening, long after the lamps had been lit, and
        found her brother on the step.

    ADA  (line 3: speech tag "said Ada")
        “Come inside and eat something before the rain begins again,”
    NARRATOR
        said Ada.

    EMEKA  (line 5: speech tag "said Emeka")
        “No,”
    NARRATOR
        said Emeka.

    ADA  (line 6: taking turns, after lines 3 and 5)
        “But I only meant—”

    NARRATOR
        Emeka stood up.
    EMEKA  (line 7: action beside it, "Emeka stood up")
        “I will not eat anything that was cooked in that house.”

    """
  expect_script(chapter, script)
}
