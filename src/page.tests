// The rules in NOTES.md, tried on the printed script of generated chapters.
import ./input { Mistake }

// Chapters are made of these, so that marks, names and breaks meet in every order.
table Scrap | text: Str {
  space     | " "
  line      | "\n"
  paragraph | "\n\n"
  stars     | "*"
  straight  | "\""
  open      | "“"
  close     | "”"
  single    | "‘"
  tick      | "’"
  angle     | "«"
  comma     | ","
  stop      | "."
  colon     | ":"
  dash      | "—"
  ada       | " Ada"
  emeka     | " Chief Emeka"
  accented  | "Ọ\u{300}ṣun"
  said      | " said"
  she       | " she"
  her_voice | " Her voice"
  joiner    | " and"
  by_ada    | "\n\n“One,” said Ada."
  by_emeka  | "\n\n“Two, Ada,” said Emeka."
  untagged  | "\n\n“Three.”"
  left_open | "\n\n“Four."
  labeled   | "[[Chidi]] “Five"
}

const people = cast.parse("Ada (she)\nEmeka (he): Chief\nChidi")

fn joined(scraps: [Scrap]) -> Text { scraps.map(scrap => scrap.text).join("") }

fn printed(chapter: Str) -> Text { text(script.make(chapter, people), people) }

fn spoken(page: Str) -> Text {
  page.lines().filter(line => line.starts_with(" ")).join("\n")
}

fn without_spaces(prose: Str) -> Text { unicode.words(prose).join("") }

fn letter_runs(prose: Str) -> List<Text> {
  unicode
    .split_where(prose, c => not unicode.is_letter(c))
    .filter(run => not run.is_empty())
    .map(run => copy run)
}

test "every word is printed once and in order, and every label is followed" (scraps: List<Scrap>) {
  chapter = joined(scraps)
  page = printed(chapter) catch Mistake(mistake) {
    expect mistake.message.starts_with("a label is inside a quotation")
    return
  }

  unlabeled = chapter.replace("[[Chidi]]", " ")
  expect without_spaces(spoken(page)) == without_spaces(unlabeled)
  expect letter_runs(spoken(page)) == letter_runs(unlabeled)
  expect page.lines().count(line => line.starts_with("CHIDI") and line.ends_with("editor's label)"))
    == scraps.count(scrap => scrap is :labeled)
}

test "any text at all is printed whole" (chapter: Text) {
  page = printed(chapter) catch Mistake(_) {
    expect chapter.contains("[[")
    return
  }

  expect without_spaces(spoken(page)) == without_spaces(chapter)
}

// Line breaks are left out, since how the whole chapter is spaced decides what they mean.
fn scene(scraps: [Scrap]) -> Text {
  "It began." + joined(scraps.filter(scrap => scrap is not :line | :paragraph | :labeled))
}

fn voices(chapter: Str) -> List<cast.Voice> {
  script.make(chapter, people)
    .filter(cue => cue.piece.kind is :speech(_))
    .map(cue => cue.verdict.voice)
}

test "nothing before a scene break changes who speaks after it" (
  first: List<Scrap>,
  second: List<Scrap>,
) {
  after = "“Six.”\n\n{scene(second)}"
  expect voices("{scene(first)}\n\n***\n\n{after}") == voices(scene(first)) + voices(after)
}

test "long passages are wrapped, and each stays under its heading" {
  expect printed("Ada said, “{"Go away. ".repeat(9)}Now.”") == """
    NARRATOR
        Ada said,
    ADA  (line 1: speech tag "Ada said")
        “Go away. Go away. Go away. Go away. Go away. Go away. Go away. Go away. Go
        away. Now.”

    """
}
