import ./input { Mistake }
import ./page

const cast_list = """
  Ada (she): Adaeze, Dr. Okafor, the doctor
  Emeka (he): Chief, Obi
  Ngozi (she): Mama, Mama Ada
  Patience (she): Mama
  Chidi
  """

// Each argument is a paragraph.
fn speeches(paragraphs: [Str], show: fn(Text, Text) -> Text) -> List<Text> {
  people = cast.parse(cast_list)
  chapter = paragraphs.join("\n\n")
  cues = make(chapter, people)
  cues
    .filter(cue => cue.piece.kind is :speech(_))
    .map(cue => show(people.name_of(cue.verdict.voice), page.explain(cue.verdict.reason)))
}

fn voices(paragraphs: [Str]) -> Text { speeches(paragraphs, (voice, _) => voice).join(" ") }

// The verdict on the last speech.
fn last(paragraphs: [Str]) -> Text {
  speeches(paragraphs, (voice, reason) => "{voice}: {reason}").last()
    else panic("there's no speech")
}

expect last(["“Who is there?”"]) == "unknown: nothing says who speaks"

test "a label names a voice by any of its names" {
  label = each("[[Ada]] ", "[[ dr okafor ]]", "[[THE DOCTOR]]\u{a0}")
  expect last(["{label}“Come in.”"]) == "Ada: editor's label"
  expect voices(["[[Narrator]] “No entry.”", "[[unknown]] 'Go.'"]) == "narrator unknown"
}

test "a label makes speech of what looked like a phrase or a heading" {
  expect voices(["The so-called [[Emeka]] “big men” ate."]) == "Emeka"
  expect voices(["# [[Emeka]] “ONE”"]) == "Emeka"
}

test "a label that can't be followed is refused" {
  paragraph = each(
    "[[Bola]] “Go.”",
    "[[Mama]] “Go.”",
    "[[]] “Go.”",
    "[[Ada] “Go.”",
    "[[ADA]]",
    "[[Ada]] She rose. “Go.”",
    "[[Ada]] [[Emeka]] “Go.”",
    "“Go.” [[Ada]]",
    "“[[Ada]] Go.”",
    "The “big [[Ada]] men” ate.",
    "“Go, she said. [[Ada]] “Now.”",
  )
  expect voices(["It rained.", paragraph]) fails Mistake { line: 3, .. }
}

expect voices(["It was\nlate and [[Bola]] “Go.”"]) fails Mistake { line: 2, .. }
