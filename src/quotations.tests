// Speeches that run over several paragraphs, or that lack a mark or a comma.
import sim
import ./drawing { Marks, one_of, opening_turns }
import ./pieces { marked }
import ./reading { adas_turn, explained, last, last_voice, voices }

test "a speech that's left open is continued by the next paragraph" {
  expect marked("“One.\n\n“Two.\n\n“Three.”") == "<“One.\n\n>~+<“Two.\n\n>~+<“Three.”>"
  expect marked("‘The boys’ ball.\n\n‘Two.’") == "<‘The boys’ ball.\n\n>~+<‘Two.’>"
  expect marked("“One.\n\nTwo,” said Ada.") == "<“One.\n\n>~+<Two,”> said Ada."
}

test "nothing is continued over narration, a scene break or a missing mark" {
  expect marked("“One.\n\nIt rained.\n\n“Two.”") == "<“One.\n\n>~It rained.\n\n<“Two.”>"
  expect marked("“One.\n\n***\n\n“Two.”") == "<“One.\n\n>~***\n\n<“Two.”>"
  expect marked("“One, she said. “Two.”\n\n“Three.”") == "<“One, she said. “Two.”\n\n>~<“Three.”>"
}

test "only a mark of the same kind continues a speech" {
  expect voices(["[[Ada]] “One.", "‘Two,’ said Emeka."]) == "Ada Emeka"
}

test "a speaker is carried over continued paragraphs, from a tag at either end" {
  expect voices(["Ada said, “One.", "“Two.", "  “Three.”", "“Four.”"]) == "Ada Ada Ada unknown"
  expect voices(["“One.", "“Two.", "“Three,” said Emeka."]) == "Emeka Emeka Emeka"
  expect last(["“Listen,” said Ada. “One.", "“Two.”"]) == "Ada: continues the speech on line 1"
}

test "a speech with a mark missing is unknown" {
  expect last(["Ada said, “Go. Emeka said, “No.”"])
    == "unknown: a closing quotation mark is missing"
  expect last(["She rose. Go,” said Ada."]) == "unknown: an opening quotation mark is missing"
  expect voices(["Ada said, “Go.", "“No,” said Emeka."]) == "unknown unknown"
  expect voices(["Ada said, “One.", "***", "“Two.”"]) == "unknown unknown"
}

test "a dropped closing mark doesn't hand a speech to the next paragraph's speaker" {
  reply = "“No,” said Emeka."
  expect voices(["“Go away,” said Ada. “Now.", reply]) == "Ada unknown unknown"
  expect voices(["Ada sighed. “Go away.", reply]) == "unknown unknown"
}

test "a speech that's left open never goes to anybody but the person whom its paragraph gives it" {
  lead = adas_turn + each(
    "Ada said, ",
    "Ada sighed. ",
    "Emeka sat. Ada sighed. ",
    "“Go,” said Ada. ",
    "“Go,” Ada said, ",
    "“Go!” cried Ada. She sat. ",
    "“Go,” said Ada. The door banged. ",
    "“Go,” said Emeka. Ada frowned. ",
  )
  speech = each("“Now.\n\n“No,”", "“Now.\n\n“Well.\n\n“No,”")
  expect last_voice("{lead}{speech} {each("said Emeka", "Tunde replied")}.") == "unknown"
  expect last_voice("{lead}{speech} said Ada.") == "Ada"
}

test "speech with no comma before its tag is still speech" {
  expect explained([
    "“Come here” hissed Ada.",
    "“I am coming” said Emeka.",
    "“Then hurry” she sighed.",
  ])
    == [
      "Ada: speech tag \"hissed Ada\"",
      "Emeka: speech tag \"said Emeka\"",
      "Ada: taking turns, after lines 1 and 3",
    ]
}

test "a quotation with no comma needs to begin a sentence, and to have a person and a verb" {
  narration = each(
    "“Professor” laughed and sat down.",
    "“Professor” smiled at Ada.",
    "“Professor” returned the book.",
    "“Professor” returned Ada’s book.",
    "“Home” she had never seen.",
    "The word “sorry” she sighed twice.",
    "Of all words, “sorry” she sighed most.",
    "To Mr. “Big” she nodded.",
  )
  expect voices([narration]) == ""

  paragraph = each("“Go” Then Ada sighed.", "“Go” Ada rose.", "“*Go!*” Ada sighed.")
  expect last([paragraph]).starts_with("Ada: action")
}

fn any_tag() -> Text {
  verbs = sim.one_of([english.speech_verbs.keys(), english.gesture_verbs.keys()])
  verb = sim.one_of(verbs.filter(verb => not verb.ends_with("ing")))
  person = one_of([
    "Ada",
    "Dr. Okafor",
    "the tortoise",
    "I",
    "she",
    "he",
    "they",
    "her voice",
    "Bola",
    "Mrs. Obi",
    "the tall driver",
    "Ada’s mother",
    "Ada and Emeka",
  ])
  one_of(["{verb} {person}", "{person} {verb}", "{person} then softly {verb}"])
}

test "a tag counts the same with or without the comma before it" (marks: Marks) {
  for _ in 0..20 {
    lead = one_of(["", "It rained. ", "Tunde sat! ", "“Wait.” ", "[[Tunde]] ", "“Wait.\n\n"])
    words = one_of(["Come here", "Come in", "Yes", "Sit, boys", "Emeka", "Stop. Go, Ada"])
    head = "{opening_turns()}{lead}{marks.open}{words}"
    rest = one_of([".", " at Tunde.", ", “and sit.”", ". “Now.”"])
    tail = "{marks.close} {any_tag()}{rest}\n\n“Why?”"

    // Emphasis can't come between a label and its mark.
    if lead.starts_with("[[") and marks is :emphasized { continue }
    expect (head + tail, explained([head + tail])) == (head + tail, explained(["{head},{tail}"]))
  }
}

test "a speech with no comma and a rare verb is listed, and not left to the narrator" {
  paragraph = each("“Come here” bleated Ada.", "“Are you well” he wanted to know.")
  expect voices([paragraph]) == "unknown"
}

test "a quotation before a person and any regular verb is never narration" {
  verb = each("bleated", "beckoned", "rasped", "intoned", "quipped")
  person = each("Ada", "she", "he", "the tortoise", "the nurse", "Bola", "I")
  for tag in ["{verb} {person}", "{person} {verb}", "{person} softly {verb}"] {
    speech = one_of(["“Come here”", "‘Come here’", "“Wait. Do not be afraid”"])
    chapter = "{one_of(["", "It rained. "])}{speech} {tag}{one_of([".", " at the door."])}"
    expect (chapter, last_voice(chapter)) != (chapter, "nobody")
  }
}
