import sim
import ./drawing { one_of }

// Each paragraph's words, with "/" before a scene break's.
pub fn outline(chapter: Str, style: Style? = none) -> List<Text> {
  blocks(chapter, style).map(block => {
    (if block.kind is :scene_break { "/" } else { "" }) + unicode.words(block.text).join(" ")
  })
}

test "wrapped paragraphs end at a blank line or an indent" {
  expect outline("It was\nlate.\n\nShe left.\n") == ["It was late.", "She left."]
  expect outline("  It was\nlate.\n  She\nleft.") == ["It was late.", "She left."]
  expect outline("It was\nlate.\n\u{a0}\nShe left.") == ["It was late.", "She left."]
}

test "wrapped text with no blank lines or indents has paragraphs too" {
  expect outline(
    "It was late, and the\nrain had not stopped.\nAda came in and sat\ndown.\nHe rose and then he\nturned from the door.\n“Go.”"
  )
    == [
      "It was late, and the rain had not stopped. Ada came in and sat down.",
      "He rose and then he turned from the door.",
      "“Go.”",
    ]
  expect outline("It was late, and the\nrain fell.\n“Go.”\n\nHe rose.")
    == ["It was late, and the rain fell. “Go.”", "He rose."]
}

test "lines that are whole sentences are paragraphs" {
  expect outline("It was late.\nShe left.") == ["It was late.", "She left."]
  expect outline("Chapter One\nIt was late.\nShe left.")
    == ["/Chapter One", "It was late.", "She left."]
}

test "a given style outranks the guess" {
  expect outline("It was late.\nShe left.", :wrapped) == ["It was late. She left."]
  expect outline("It was\nlate.", :lines) == ["It was", "late."]
}

test "an ornament is a scene break, even with no blank line around it" {
  mark = each("***", "* * *", "---", "#", "⁂", "~", "oOo", "x x x")
  expect outline("It was\nlate.\n{mark}\nShe left.") == ["It was late.", "/{mark}", "She left."]
}

test "a heading is a scene break" {
  heading =
    each("## The Market", "Chapter two", "Part 2: “Home”", "Epilogue", "IV", "3.", "AT DAWN")
  expect outline("One.\n\n{heading}\n\nTwo.") == ["One.", "/{heading}", "Two."]
}

test "prose isn't taken for a heading" {
  line = each("Part of her stayed.", "“…”", "“NO!”", "BANG!", "#Lagos was trending.", "Oo.", "Lil")
  expect outline("One.\n\n{line}\n\nTwo.") == ["One.", line, "Two."]
  expect outline("She was born in\n1960\nin Aba.") == ["She was born in 1960 in Aba."]
}

test "a gap that's wider than usual is a scene break" {
  expect outline("One.\n\nTwo.\n\n\nThree.") == ["One.", "Two.", "/", "Three."]
  expect outline("One.\nTwo.\n\nThree.") == ["One.", "Two.", "/", "Three."]
  expect outline("One.\n\n\nTwo.\n\n\nThree.") == ["One.", "Two.", "Three."]
}

test "blocks know their lines" {
  expect blocks("One.\n\n***\n\nTwo\nmore.\n\nThree.").map(block => block.line) == [1, 3, 5, 8]
}

expect outline("") == [""]

test "a heading is a scene break in emphasis, with a full stop, or with its number in words" {
  heading = each("**Chapter Two**", "IV.", "Chapter 2. The Market.", "Chapter twenty one", "Two")
  expect outline("One.\n\n{heading}\n\nTwo.") == ["One.", "/{heading}", "Two."]
}

test "a paragraph with speech in it isn't a heading" {
  line = each("Book Club was at six. “Come at 5:30,” said Ada.", "Scene One ended. Ada said: “Go.”")
  expect outline("One.\n\n{line}\n\nTwo.") == ["One.", line, "Two."]
}

test "a sentence that begins with a chapter's number isn't a heading" {
  line = each("Chapter 2", "Book Two", "Part Twenty One", "Prologue") + each(
    " was long.",
    " of what?",
    " Ada had read twice.",
    ", Ada thought, was dull!",
    " was called “Home”",
    " “Home” was her favourite.",
    " “Go,” said Ada.",
    " Ada hissed “Go!”",
    " Ada said,",
  )
  expect outline("One.\n\n{line}\n\nTwo.") == ["One.", line, "Two."]
}

// A paragraph of wrapped text, with a % at each line's end but the last.
fn any_paragraph() -> Text {
  one_of([
    "“No,” said Emeka.",
    "“Why not?”",
    "“But I only meant—”",
    "*‘Go,’*",
    "[[Ada]] “Go.",
    "She waited… (It was late.)",
    "“Come inside and eat something before the rain begins%again,” said Ada.",
    "Emeka stood up and walked slowly over to the window.%“I will not.”",
    "It was late, and the lamps had been lit for an hour.%Ada sat down.",
  ])
}

test "where indents mark the paragraphs, they're just those that the author wrote" {
  for _ in 0..500 {
    margin = one_of(["", "", "  ", "\t"])
    indent = margin + one_of(["  ", "    ", "\t", "\u{2003}"])
    var paragraphs: List<Text> = ["Ada came home late that evening, long after the lamps%were lit."]
    for _ in 0..=Sim.below(8) { paragraphs.push(any_paragraph()) }

    // Many books don't indent a chapter's first paragraph.
    chapter = one_of([margin, indent]) + paragraphs.join("\n{indent}").replace("%", "\n{margin}")
    expect (chapter, outline(chapter, :wrapped))
      == (chapter, paragraphs.map(paragraph => paragraph.replace("%", " ")))
  }
}

test "a margin on every line moves no paragraph" {
  for _ in 0..300 {
    var paragraphs: List<Text> = ["Ada came home late that evening, long after the lamps%were lit."]
    for _ in 0..=Sim.below(5) { paragraphs.push(any_paragraph()) }
    plain = paragraphs.join(one_of(["\n", "\n\n"])).replace("%", "\n")
    margin = one_of(["  ", "\t"])
    heading = one_of(["", "Chapter Two\n\n"])
    chapter = heading + margin + plain.replace("\n", "\n{margin}")
    style: Style? = sim.one_of([none, some(Style.wrapped)])
    expect (chapter, outline(chapter, style)) == (chapter, outline(heading + plain, style))
  }
}

test "an indented passage is one paragraph where blank lines mark them" {
  expect outline("Ada read the\nletter.\n\n  “I am well.\n  Come and see\n  me.”\n\nShe sat.")
    == ["Ada read the letter.", "“I am well. Come and see me.”", "She sat."]
}

test "an indented line in mid-sentence doesn't begin a paragraph under another" {
  expect outline("  It was\nlate.\n  She sat\n  down.") == ["It was late.", "She sat down."]
}

test "a heading needs no indent or blank line among indented paragraphs" {
  expect outline("  It was late and the rain\nfell.\n  “Go.”\nChapter Two\n  “No.”", :wrapped)
    == ["It was late and the rain fell.", "“Go.”", "/Chapter Two", "“No.”"]
}

test "a number and a title are a heading when they're a paragraph of one line" {
  heading = each("2. The Market", "II: The market", "**Two.** Home", "1. rice", "3.And Then...")
  chapter = each(
    "It was late.\n\n%\n\nShe left.",
    "It was late.\n%\nShe left.",
    "It was late, and all the lamps\nwere out.\n\n%\nShe left the house and went\ndown.",
    "  It was late, and all the lamps\nwere out.\n  %\n  She left the house and went\ndown.",
  )
  found = outline(chapter.replace("%", heading))
  expect (found.size, found[1]) == (3, "/{heading}")
}

test "other paragraphs that begin with a number aren't" {
  paragraph = each(
    "Two. That was all he had.",
    "2. *The Market.*",
    "Two. That was all that he had left when\nEmeka came.",
    "1960. That year\nwas long!",
    "Two... three!",
    "2. Beans!” said Ada",
    "2.5 million naira!",
    "10:30 already?",
    "Two men came in: who?",
    "- The Market -",
    "(Chapter 2 was long.)",
    "- 2 eggs",
  )
  expect outline("One.\n\n{paragraph}\n\nTwo.") == ["One.", paragraph.replace("\n", " "), "Two."]
}
