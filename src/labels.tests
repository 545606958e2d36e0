// An editor's labels on speeches. talking.tests has the label that says who is talking.
import sim
import ./drawing { Marks, any_scene, in_marks, one_of, opening_turns, without_label }
import ./reading { crowded, explained, last, people, two_turns, voice_list, voices }
import ./script

test "a label names a voice by any of its names" {
  label = each("[[Ada]] ", "[[ dr okafor ]]", "[[THE DOCTOR]]\u{a0}")
  expect last(["{label}“Come in.”"]) == "Ada: editor's label"
  expect voices(["[[Narrator]] “No entry.”", "[[unknown]] 'Go.'"]) == "narrator unknown"
}

test "a label makes speech of what looked like a phrase or a heading" {
  expect voices(["The so-called [[Emeka]] “big men” ate."]) == "Emeka"
  expect voices(["# [[Emeka]] “ONE”"]) == "Emeka"
}

test "a label that can't be followed is refused" {
  paragraph = each(
    "[[Bola]] “Go.”",
    "[[Mama]] “Go.”",
    "[[]] “Go.”",
    "[[Ada] “Go.”",
    "[[ADA]]",
    "[[Ada]] She rose. “Go.”",
    "[[Ada]] [[Emeka]] “Go.”",
    "“Go.” [[Ada]]",
    "“[[Ada]] Go.”",
    "The “big [[Ada]] men” ate.",
    "“Go, she said. [[Ada]] “Now.”",
  )
  expect voices(["It rained.", paragraph]) fails Mistake { line: 3, .. }
}

expect voices(["It was\nlate and [[Bola]] “Go.”"]) fails Mistake { line: 2, .. }
expect voices(["It was\nlate. “Go and\ntell [[Ada]] now.”"]) fails Mistake { line: 3, .. }

test "a label outranks a tag" {
  expect last(["[[Emeka]] “Go,” said Ada."]) == "Emeka: editor's label"
  expect last(["Ada said, [[unknown]] “Go.”"]) == "unknown: editor's label"
}

test "a label covers the paragraphs that continue its speech, up to the next label" {
  expect voices(["[[Chidi]] “One.", "“Two,” said Emeka."]) == "Chidi Chidi"
  expect voices(["Ada said, “One.", "[[Emeka]] “Two.", "“Three.”"]) == "Ada Emeka Emeka"
}

test "a label covers a later paragraph that begins like a year or a clipped word" {
  middle = "‘{each("25", "am", "90s", "till")} is all."
  expect voices(["[[Ada]] ‘One.", middle, "‘Three.’"]) == "Ada Ada Ada"
}

test "a label covers its speech to the end, whatever the clues say" (marks: Marks) {
  if marks is :emphasized { return }
  for _ in 0..20 {
    (label, voice) = sim.one_of([
      ("Tunde", "Tunde"),
      ("dr okafor", "Ada"),
      ("narrator", "narrator"),
      ("unknown", "unknown"),
    ])
    lead = opening_turns() + one_of(["", "Emeka said, ", "Emeka sat. ", "Emeka said:\n\n"])
    var parts = List<Text>()
    for _ in 0..=Sim.below(4) {
      parts.push("<" + one_of(["Go.", "Tunde, Ada, come.", "I’m late.", "Go to the boys’ room."]))
    }

    // After this label, the apostrophe would close a first paragraph in single marks.
    if voice == "narrator" and parts.size > 1 and marks is :single | :straight_single {
      parts[0] = parts[0].replace("boys’", "boy’s")
    }

    speech = in_marks(parts.join(one_of(["\n\n", "\n\n    "])) + " Now,>", marks)
    chapter = "{lead}[[{label}]] {speech} said Emeka."
    cues = script.make(chapter, people)
    start = cues.find_where(cue => cue.piece.kind is :label(_)) else panic("the label was found")
    read = cues[start + 1..cues.size - 1].filter(cue => not cue.piece.text.is_blank())
    expect (chapter, read.map(cue => copy people.name_of(cue.verdict.voice)))
      == (chapter, List.filled(parts.size, copy voice))
    expect cues[cues.size - 1].piece.text == " said Emeka."
  }
}

test "a label on half of a speech corrects the tag that the halves share" {
  middle = each("said Ada,", "Ada said,", "Ada said, then added,", "said Ada.")
  expect voices(["[[Emeka]] “Come,” {middle} “and eat.”"]) == "Emeka Emeka"
}

test "turns follow on from an editor's labels" {
  expect voices(["[[Ada]] “One,” said the nurse.", "[[Chidi]] “Two,” said Emeka.", "“Three.”"])
    == "Ada Chidi Ada"
  expect voices([two_turns, "[[Emeka]] “Three.”", "“Four.”"]) == "Ada Emeka Emeka unknown"
}

test "a label that corrects a tag doesn't leave the tag's subject as a third person" {
  tag = each("The nurse said,", "A tall woman said:\n\n", "Chidi said,")
  expect voices(["{tag} [[Ada]] “One.”", "“Two,” said Emeka.", "“Three.”"]) == "Ada Emeka Ada"
}

test "an unknown label brings in a third person, even partway through a paragraph" {
  expect last(["“Well.” It rained. [[unknown]] “Hello.”", two_turns, "“Three.”"]) == crowded
}

test "a quotation that's labeled as narration doesn't take the next speech with it" {
  expect voices(["She read [[narrator]] “Emma” twice. “Go.”"]) == "narrator unknown"
}

test "a label that confirms a speaker leaves the next line as it was" {
  question = "“Who left the gate open?” asked Ada."
  label = each("", "[[Emeka]] ")
  expect last([question, "Emeka turned to Chidi. {label}“Answer her.”", "“It was me.”"]) == crowded
  expect last([question, "Emeka turned to her. {label}“I did.”", "“Then shut it.”"])
    == "Ada: taking turns, after lines 1 and 3"
  expect last([question, "“One,” said Emeka. {label}“Two.”", "“Go on.”"])
    == "Ada: taking turns, after lines 1 and 3"
}

// Scenes are made of these, so that a speech meets every kind of clue on either side.
table Scrap  | text: Str {
  paragraph  | "\n\n"
  line       | "\n"
  by_ada     | "\n\n“One,” said Ada. "
  by_emeka   | "\n\n“Two,” said Emeka. "
  reply      | "\n\n“Three.” "
  plain      | "“Four.” "
  calling    | "“Tell me, Tunde.” "
  emphasized | "*“Five.”* "
  left_open  | "“Six.\n\n"
  no_comma   | "“Seven” Ada hissed. "
  possessive | "‘The boys’ ball.\n\n‘Eight.’ "
  phrase     | "“Home” and then "
  title      | "‘Roots’ and more. "
  short      | "“Emma”. "
  paused     | "Ada turned, "
  asked_for  | "Ada asked for "
  labeled    | "[[Tunde]] “Nine.” "
  said_ada   | "said Ada. "
  she_said   | "she said, "
  emeka_said | "Emeka said, "
  nurse_said | "The nurse said, "
  colon      | "Ada told Tunde:\n\n"
  turned     | "Emeka turned to Tunde. "
  sat        | "Ada sat. "
  stranger   | "A tall man came in. "
  rain       | "It rained. "
}

// Labels each speech in turn with the character whom it already has.
fn expect_labels_change_nothing(chapter: Str) {
  cues = script.make(chapter, people) catch Mistake(mistake) {
    expect mistake.message.starts_with("a label is inside a quotation")
    return
  }

  unlabeled = explained([chapter])
  var offset = 0, count = 0
  for cue in cues {
    text = cue.piece.text
    at = offset + text.bytes.skip(0, letters.emphasis)
    offset += text.size
    if cue.piece.kind is not :speech(_) { continue }
    count += 1

    // A label partway through a continued speech begins a new one.
    if cue.verdict.voice is not :member(_) or cue.verdict.reason is :continues(_) | :editor {
      continue
    }

    name = people.name_of(cue.verdict.voice)
    labeled = "{chapter[..at]}[[{name}]] {chapter[at..]}"
    var expected = copy unlabeled
    expected[count - 1] = "{name}: editor's label"
    expect (labeled, explained([labeled])) == (labeled, expected)
  }
}

test "a label that confirms a speaker changes no other voice or reason" (scraps: List<Scrap>) {
  for scene in scraps.chunks(12) {
    expect_labels_change_nothing(scene.map(scrap => scrap.text).join("") + "\n\n“Why?”")
  }
}

test "a label that confirms a speaker changes no other speech's voice" {
  talkers = each(0, 1, 2)
  for _ in 0..500 {
    chapter = if talkers == 0 { without_label(any_scene(2)) } else { any_scene(talkers) }
    unlabeled = voice_list([chapter])
    var at = 0
    for cue in script.make(chapter, people) {
      if cue.verdict.voice is :member(_) and cue.verdict.reason is not :continues(_) | :editor {
        labeled = "{chapter[..at]}[[{people.name_of(cue.verdict.voice)}]] {chapter[at..]}"
        expect (labeled, voice_list([labeled])) == (labeled, unlabeled)
      }

      at += cue.piece.text.size
    }
  }
}

test "a label doesn't move the paragraphs of wrapped text" (widths: [u8; 3]) {
  (first, second, third) =
    ("o".repeat(widths[0] % 32), "o".repeat(widths[1] % 32), "o".repeat(widths[2] % 32))
  expect_labels_change_nothing("""
    “We waited for a l{first}ng, long
    time,” said Emeka, and he
    sat down.
    “N{second},” said Ada.
    Then she took off her sh{third}es.
    She sat. “Go on and
    tell me.”
    “Why?”
    """)
}
