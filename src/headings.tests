// Which lines are scene breaks.
import ./layout { outline }

test "an ornament is a scene break, even with no blank line around it" {
  mark = each("***", "* * *", "---", "#", "⁂", "~", "oOo", "x x x")
  expect outline("It was\nlate.\n{mark}\nShe left.") == ["It was late.", "/{mark}", "She left."]
}

test "a heading is a scene break" {
  heading =
    each("## The Market", "Chapter two", "Part 2: “Home”", "Epilogue", "IV", "3.", "AT DAWN")
  expect outline("One.\n\n{heading}\n\nTwo.") == ["One.", "/{heading}", "Two."]
}

test "a heading is a scene break in emphasis, with a full stop, or with its number in words" {
  heading = each("**Chapter Two**", "IV.", "Chapter 2. The Market.", "Chapter twenty one", "Two")
  expect outline("One.\n\n{heading}\n\nTwo.") == ["One.", "/{heading}", "Two."]
}

test "a number and a title are a heading when they're a paragraph of one line" {
  heading = each("2. The Market", "II: The market", "**Two.** Home", "1. rice", "3.And Then...")
  chapter = each(
    "It was late.\n\n%\n\nShe left.",
    "It was late.\n%\nShe left.",
    "It was late, and all the lamps\nwere out.\n\n%\nShe left the house and went\ndown.",
    "  It was late, and all the lamps\nwere out.\n  %\n  She left the house and went\ndown.",
  )
  found = outline(chapter.replace("%", heading))
  expect (found.size, found[1]) == (3, "/{heading}")
}

test "a heading needs no indent or blank line among indented paragraphs" {
  expect outline("  It was late and the rain\nfell.\n  “Go.”\nChapter Two\n  “No.”", :wrapped)
    == ["It was late and the rain fell.", "“Go.”", "/Chapter Two", "“No.”"]
}

test "prose isn't taken for a heading" {
  line = each("Part of her stayed.", "“…”", "“NO!”", "BANG!", "#Lagos was trending.", "Oo.", "Lil")
  expect outline("One.\n\n{line}\n\nTwo.") == ["One.", line, "Two."]
  expect outline("She was born in\n1960\nin Aba.") == ["She was born in 1960 in Aba."]
}

test "a paragraph with speech in it isn't a heading" {
  line = each("Book Club was at six. “Come at 5:30,” said Ada.", "Scene One ended. Ada said: “Go.”")
  expect outline("One.\n\n{line}\n\nTwo.") == ["One.", line, "Two."]
}

test "a sentence that begins with a chapter's number isn't a heading" {
  line = each("Chapter 2", "Book Two", "Part Twenty One", "Prologue") + each(
    " was long.",
    " of what?",
    " Ada had read twice.",
    ", Ada thought, was dull!",
    " was called “Home”",
    " “Home” was her favourite.",
    " “Go,” said Ada.",
    " Ada hissed “Go!”",
    " Ada said,",
  )
  expect outline("One.\n\n{line}\n\nTwo.") == ["One.", line, "Two."]
}

test "other paragraphs that begin with a number aren't" {
  paragraph = each(
    "Two. That was all he had.",
    "2. *The Market.*",
    "Two. That was all that he had left when\nEmeka came.",
    "1960. That year\nwas long!",
    "Two... three!",
    "2. Beans!” said Ada",
    "2.5 million naira!",
    "10:30 already?",
    "Two men came in: who?",
    "- The Market -",
    "(Chapter 2 was long.)",
    "- 2 eggs",
  )
  expect outline("One.\n\n{paragraph}\n\nTwo.") == ["One.", paragraph.replace("\n", " "), "Two."]
}

test "a number with only a quotation after it is a heading, unless that has a label" {
  expect outline("One.\n\nThree. “Go!”\n\nTwo.") == ["One.", "/Three. “Go!”", "Two."]
  expect outline("One.\n\nThree. [[Ada]] “Go!”\n\nTwo.") == ["One.", "Three. [[Ada]] “Go!”", "Two."]
}
