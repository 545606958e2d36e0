// A quoted title or phrase in the narrator's sentence isn't speech.
import ./drawing { Marks, in_marks, one_of }
import ./pieces { marked }
import ./reading { explained, last, people, voices }
import ./script

test "a quoted phrase is narration" {
  narration = each(
    "The so-called “big men” ate first.",
    "She read ‘Things Fall Apart’ twice.",
    "They called it \"home,\" and stayed.",
    "“Home” was a strange word.",
  )
  expect marked(narration) == narration
  expect marked("Ada said \"no\" and left.") == "Ada said <\"no\"> and left."
  expect marked("They called him “Professor.”") == "They called him ?<“Professor.”>"
}

test "a quoted phrase that ends in s is narration" {
  narration = each(
    "Emeka called them ‘big boys’ and left.",
    "The ‘Lagos boys’ club met.",
    "She read ‘Great Expectations’ twice.",
    "She read ‘Emma’, ‘Great Expectations’ and more.",
    "They (‘big boys’ to their friends) left.",
    "Ada sat. ‘Success’ was a strange word.",
  )
  expect marked("{narration}\n\n‘Go.’") == "{narration}\n\n<‘Go.’>"
}

expect last(["Ada called him “Professor.”"])
  == "unknown: quoted in mid-sentence, so it may not be speech"

test "a title after a verb of speaking isn't what was said" {
  (a, z) = each(("“", "”"), ("‘", "’"))
  lead = each("Ada told him about", "Ada asked for", "Ada thought of", "Ada ordered the")
  expect voices(["{lead} {a}Great Expectations{z} and left."]) == ""
  expect voices(["Ada said to him {a}Go{z} and left."]) == "Ada"
}

test "a title that could be a short speech is unknown, and not the sentence's subject's" {
  (a, z) = each(("“", "”"), ("‘", "’"))
  title = each("Great Expectations", "Emma", "wahala")
  sentence = "Ada lent him her favourite, {a}{title}{z}"
  expect explained(["{sentence}."]) == ["unknown: quoted in mid-sentence, so it may not be speech"]
  expect voices(["{sentence}, and a Bible."]) == "unknown"
}

test "a short speech after a comma needs only a tag or its own punctuation" {
  speech = each("“Go.”", "“Go away”.", "“Go”, she said.", "“Go” she said.")
  expect voices(["Ada turned, {speech}"]) == "Ada"
}

test "a title that ends like a possessive doesn't run on into the next speech" {
  (title, reply) = ("‘Great Expectations’ and a Bible.", "‘Read one,’ said Emeka.")
  expect explained(["She had two books, {title}", reply]) == ["Emeka: speech tag \"said Emeka\""]
  expect explained(["She had two books, [[narrator]] {title}", reply])
    == ["narrator: editor's label", "Emeka: speech tag \"said Emeka\""]
}

test "a possible apostrophe closes a quotation on any two signs of a title" {
  narration = each(
    "Of her books, ‘Great Expectations’ weighs most.",
    "She had two books, ‘Great expectations’ and a Bible.",
    "‘Great Expectations’ lay on the table.",
  )
  expect marked("{narration}\n\n‘Go.’") == "{narration}\n\n<‘Go.’>"
}

test "one sign of a title doesn't end a speech" {
  (before, speech) = each(
    ("Ada turned, ", "‘Take it to the boys’ quarters."),
    ("Ada turned, ", "‘I am goin’ to town."),
    ("Ada turned, [[Ada]] ", "‘Take James’ bag."),
    ("Ada said to the man at the gate, ", "‘Take James’ bag."),
    ("Ada sat. ", "‘James’ and Obi’s bags are here."),
    ("Ada sat. ", "‘James’ bed is here."),
    ("Ada sat. ", "‘Goin’ to town."),
    ("Ada sat. ", "‘It is the boys’ by right."),
  )
  expect marked("{before}{speech}\n\n‘Go.’") == "{before}<{speech}\n\n>~+<‘Go.’>"
}

// A narrator's sentence with a title or a phrase in it, whose marks are written as < and >.
fn with_title(label: Str) -> Text {
  title = one_of([
    "Great Expectations",
    "Purple Hibiscus",
    "Sons and Lovers",
    "Uncle Tom’s Cabin",
    "The 39 Steps",
    "Ulysses",
    "Emma",
    "big boys",
  ])
  lead = one_of([
    "",
    "It rained. ",
    "Ada read ",
    "Ada had two books, ",
    "Ada had two books: ",
    "Ada had two books; ",
    "Ada had two books—",
    "Ada had two books (",
    "Ada had <Emma>, ",
    "Ada said that she had two books, ",
  ])
  rest = one_of([
    "and a Bible",
    "and <Kim>",
    "or nothing",
    "by her bed",
    "lay on top",
    "seemed long",
    "is the other",
    "among the boys’ things",
  ])
  "{lead}{label}<{title}> {rest}."
}

test "a title stays narration in any marks, and the next speech keeps its tag" (marks: Marks) {
  if marks is :emphasized { return }
  for _ in 0..40 {
    label = one_of(["", "[[narrator]] "])
    gap = one_of([" ", "\n\n"])
    chapter = in_marks("{with_title(label)}{gap}<Read one,> said Emeka.", marks)
    cast_lines = script.make(chapter, people)
      .filter(cue => cue.verdict.voice is not :narrator)
      .map(cue => "{people.name_of(cue.verdict.voice)}: {cue.piece.text}")
    expect (chapter, cast_lines) == (chapter, [in_marks("Emeka: <Read one,>", marks)])
  }
}
