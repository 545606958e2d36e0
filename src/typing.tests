// How a chapter is typed doesn't change who speaks. Each test writes one scene in two ways, and
// compares the scripts.
import sim
import unicode
import ./drawing { Marks, in_marks, one_of, opening_turns }
import ./english
import ./reading { explained, people, read_by, spoken, voices }
import ./script

fn any_tag() -> Text {
  verbs = sim.one_of([english.speech_verbs.keys(), english.gesture_verbs.keys()])
  verb = sim.one_of(verbs.filter(verb => not verb.ends_with("ing")))
  person = one_of([
    "Ada",
    "Dr. Okafor",
    "the tortoise",
    "I",
    "she",
    "he",
    "they",
    "her voice",
    "Bola",
    "Mrs. Obi",
    "the tall driver",
    "Ada’s mother",
    "Ada and Emeka",
  ])
  one_of(["{verb} {person}", "{person} {verb}", "{person} then softly {verb}"])
}

test "a tag counts the same with or without the comma before it" (marks: Marks) {
  for _ in 0..20 {
    lead = one_of(["", "It rained. ", "Tunde sat! ", "“Wait.” ", "[[Tunde]] ", "“Wait.\n\n"])
    words = one_of(["Come here", "Come in", "Yes", "Sit, boys", "Emeka", "Stop. Go, Ada"])
    head = "{opening_turns()}{lead}{marks.open}{words}"
    rest = one_of([".", " at Tunde.", ", “and sit.”", ". “Now.”"])
    tail = "{marks.close} {any_tag()}{rest}\n\n“Why?”"

    // Emphasis can't come between a label and its mark.
    if lead.starts_with("[[") and marks is :emphasized { continue }
    expect (head + tail, explained([head + tail])) == (head + tail, explained(["{head},{tail}"]))
  }
}

// A paragraph in which `person` is the subject of a tag or an action, or is addressed.
fn with_person(person: Str) -> Text {
  one_of([
    "“Go,” said {person}.",
    "“Go,” {person} whispered.",
    "Then {person} turned and said, “Go.”",
    "Then {person} sat down. “Go.”",
    "“Go,” said Ada. Then {person} frowned. “No.”",
    "“Go, {person}.”",
  ])
}

test "a possessive is read the same with or without its last s" {
  owner = each("Moses", "Felix", "Aziz", "the boss", "James")
  owned = each("mother", "aunt", "voice", "*own* son", "goat")
  apostrophe = each("’", "'")
  for _ in 0..10 {
    scene = "{opening_turns()}{with_person("{owner}{apostrophe}# {owned}")}\n\n“Why?”"
    short = scene.replace("#", "")
    expect (short, voices([short])) == (short, voices([scene.replace("#", "s")]))
  }
}

test "soft hyphens inside words change nobody's voice" {
  person = each("Ada", "Adaobi", "Dr. Okafor", "the tortoise", "Moses’ mother", "she")
  for _ in 0..20 {
    plain = "{opening_turns()}{with_person(person)}\n\n“Why?”"
    var hyphenated = "", is_in_word = false
    for c in plain.chars {
      is_letter = unicode.is_letter(c)
      if is_in_word and is_letter and Sim.below(3) == 0 { hyphenated.add("\u{ad}") }
      hyphenated.push_char(c)
      is_in_word = is_letter
    }

    expect (hyphenated, voices([hyphenated])) == (hyphenated, voices([plain]))
  }
}

test "a speech is read whole in any marks, whatever it begins with or measures" (marks: Marks) {
  if marks is :emphasized { return }
  for _ in 0..40 {
    lead = one_of(["", "Ada said, ", "Ada sat. ", "<Wait,> said Ada, ", "<Wait>—Ada rose—"])
    first = one_of(["till", "til", "round", "cause", "cos", "bout", "em", "tis", "90s", "and"])
    rest = one_of(["I call", "the 32\" screen", "he is 6'2\" tall", "a 5” nail", "we get ’em"])
    end = one_of([".>", ",> Ada said.", ".> Ada sat. <Go.>", " at 5> said Ada. <Go.>"])
    scene = "{lead}<{first} {rest}{end}"
    expected = scene.split('<').list()[1..].map(part => "<{part.cut('>').0}>")
    chapter = in_marks(scene, marks)
    read = script.make(chapter, people)
      .filter(cue => cue.piece.kind is :speech(_))
      .map(cue => copy cue.piece.text)
    expect (chapter, read) == (chapter, expected.map(speech => in_marks(speech, marks)))
  }
}

test "a speech is read the same with no space before it, whatever it begins with" (marks: Marks) {
  if marks is :emphasized { return }
  for _ in 0..40 {
    ellipsis = one_of(["...", "…", "... "])
    (lead, first) = sim.one_of([
      (one_of(["Tunde turned,", "Tunde sighed.", "Tunde said:"]), copy ellipsis),
      (
        one_of(["Tunde said,", "<Well,> Tunde added,"]),
        one_of([ellipsis, "", "—", "*so* ", "₦500 ", "500 ", "(so) "]),
      ),
    ])
    scene = in_marks("{opening_turns()}{lead}%<{first}and then he left.> <Why?>", marks)
    (tight, spaced) = (scene.replace("%", ""), scene.replace("%", " "))
    expect (tight, spoken(tight), explained([tight]))
      == (tight, spoken(spaced), explained([spaced]))
  }
}

test "a mark before an ellipsis still closes a speech that's open" (marks: Marks) {
  if marks is :emphasized { return }
  speech = in_marks(each("<So he said,>", "<Wait!>", "<Abide,\n\nwith me,\n\nLord,>"), marks)
  chapter = "[[Ada]] {speech}{each("...", "…")}and she sat. {in_marks("<Go,>", marks)} said Emeka."
  expect read_by("Ada", chapter).trim_suffix("...") == unicode.words(speech).join(" ")
}
