// The rules in NOTES.md, tried on the printed script of generated chapters.
import ./input { Mistake }
import ./reading { people, voice_list }

// Chapters are made of these, so that marks, names and breaks meet in every order.
table Scrap | text: Str {
  space     | " "
  line      | "\n"
  paragraph | "\n\n"
  stars     | "*"
  straight  | "\""
  open      | "“"
  close     | "”"
  single    | "‘"
  tick      | "’"
  angle     | "«"
  comma     | ","
  stop      | "."
  colon     | ":"
  dash      | "—"
  ada       | " Ada"
  emeka     | " Chief Emeka"
  accented  | "Ọ\u{300}ṣun"
  said      | " said"
  she       | " she"
  her_voice | " Her voice"
  joiner    | " and"
  by_ada    | "\n\n“One,” said Ada."
  by_emeka  | "\n\n“Two, Ada,” said Emeka."
  untagged  | "\n\n“Three.”"
  left_open | "\n\n“Four."
  labeled   | "[[Chidi]] “Five"
}

fn joined(scraps: [Scrap]) -> Text { scraps.map(scrap => scrap.text).join("") }

fn printed(chapter: Str) -> Text { text(script.make(chapter, people), people) }

fn spoken(page: Str) -> Text {
  page.lines().filter(line => line.starts_with(" ")).join("\n")
}

fn without_spaces(prose: Str) -> Text { unicode.words(prose).join("") }

fn letter_runs(prose: Str) -> List<Text> {
  unicode
    .split_where(prose, c => not unicode.is_letter(c))
    .filter(run => not run.is_empty())
    .map(run => copy run)
}

test "every word is printed once and in order, and every label is followed" (scraps: List<Scrap>) {
  chapter = joined(scraps)
  page = printed(chapter) catch Mistake(mistake) {
    expect mistake.message.starts_with("a label is inside a quotation")
    return
  }

  unlabeled = chapter.replace("[[Chidi]]", " ")
  expect without_spaces(spoken(page)) == without_spaces(unlabeled)
  expect letter_runs(spoken(page)) == letter_runs(unlabeled)
  expect page.lines().count(line => line.starts_with("CHIDI") and line.ends_with("editor's label)"))
    == scraps.count(scrap => scrap is :labeled)
}

// Each heading of a page as far as its reason, and then the words under it.
fn passages(page: Str) -> List<Text> {
  var found = List<Text>()
  for line in page.lines() {
    if line.starts_with(" ") {
      found[found.size - 1].add(" {line.trim()}")
    } else if not line.is_empty() {
      found.push("{line.cut(':').0}:")
    }
  }

  found
}

test "each piece is under its own voice, and each unknown line is listed" (scraps: List<Scrap>) {
  // The start has every kind of clue that the scraps seldom make.
  chapter = "Ada sat. “Well,” she said. “Go.”\n\nIt rained.\n\n“Emeka!” she said.\n\n“Yes?”\n\n"
    + "It rained.\n\n“No, Ada.”\n\n"
    + joined(scraps.filter(scrap => scrap is not :labeled))
  cues = script.make(chapter, people)
  var expected = List<Text>(), unknown = List<Text>(), line = 1
  for cue in cues {
    said = unicode.words(cue.piece.text).map(word => " {word}").join("")
    match cue.piece.kind {
      :speech(_) => {
        name = people.name_of(cue.verdict.voice).upper_ascii()
        expected.push("{name}  (line {line}:{said}")
        if name == "UNKNOWN" { unknown.push_unique("{line}") }
      }
      :scene_break => expected.push("SCENE BREAK:{said}")
      :narration | :label(_) | :talking(_) => if not said.is_empty() {
        expected.push("NARRATOR:{said}")
      }
    }

    line += cue.piece.text.count("\n")
  }

  expect passages(text(cues, people)) == expected
  listed = (summary(cues) else "").words().map(word => copy word.trim_suffix(","))
  expect listed.filter(word => word.to_int() is not none) == unknown
}

test "a name in the cast list can't pass for the chapter's words" (name: Text) {
  list = cast.parse("{name}: Ada") catch Mistake(_) { return }
  expect spoken(text(script.make("“Go,” said Ada.", list), list)) == "    “Go,”\n    said Ada."
}

test "any text at all is printed whole" (chapter: Text) {
  page = printed(chapter) catch Mistake(_) {
    expect chapter.contains("[[")
    return
  }

  expect without_spaces(spoken(page)) == without_spaces(chapter)
}

// Line breaks are left out, since how the whole chapter is spaced decides what they mean.
fn scene(scraps: [Scrap]) -> Text {
  "It began." + joined(scraps.filter(scrap => scrap is not :line | :paragraph | :labeled))
}

test "nothing before a scene break changes who speaks after it" (
  first: List<Scrap>,
  second: List<Scrap>,
) {
  after = "“Six.”\n\n{scene(second)}"
  expect voice_list(["{scene(first)}\n\n***\n\n{after}"])
    == voice_list([scene(first)]) + voice_list([after])
}

test "long passages are wrapped, and each stays under its heading" {
  expect printed("Ada said, “{"Go away. ".repeat(9)}Now.”") == """
    NARRATOR
        Ada said,
    ADA  (line 1: speech tag "Ada said")
        “Go away. Go away. Go away. Go away. Go away. Go away. Go away. Go away. Go
        away. Now.”

    """
}
