// Each test draws scenes whose speaker is known from how they were made. The script may give up on
// a speech, unless the author has tagged it, but it mustn't give it to anybody else.
import ./drawing { one_of }
import ./reading { adas_turn, last_voice }

// A sentence in which somebody other than Ada does something. It has no full stop.
fn somebody_elses_action() -> Text {
  listed = one_of(["Emeka", "Tunde", "Kambili"])
  unlisted = one_of(["Bola", "Blessing", "Emily", "Bola Ade", "Mrs. Obi", "Sunny Kelly"])
  deed = one_of(["", "slowly ", "just "]) + one_of(["frowned", "stood up", "had come in"])
  opening = one_of([
    "At the door",
    "A moment later",
    "Behind her",
    "Old",
    "When Ada sat down",
    "As Ada left",
    "Ada had barely sat down before",
  ])
  one_of([
    "{one_of([listed, unlisted])} {deed}",
    "{opening} {listed} {deed}",
    "Ada greeted {listed}{one_of(["", ","])} who {deed}",
    "{listed}’s {one_of(["hand", "head", "shoulders", "eyes"])} moved",
  ])
}

test "a speech isn't Ada's when it follows what somebody else does" {
  for _ in 0..400 {
    lead = one_of(["", adas_turn, "“Come,” said Ada. "])
    ending = one_of([". “No.”", " and said, “No.”", ", saying, “No.”"])
    chapter = lead + somebody_elses_action() + ending
    expect (chapter, last_voice(chapter)) != (chapter, "Ada")
  }
}

test "a speech stays Ada's when she only mentions or meets somebody" {
  action = each(
    "Ada looked at Emeka",
    "Ada knew Emeka was lying",
    "Then Ada knew Emeka was lying",
    "Looking worried, Ada sat down",
    "Ada, who loved Emeka, sat down",
    "Ada stood before Emeka",
    "Ada took the cup and the plate",
  )
  expect last_voice(action + each(". “No.”", " and said, “No.”")) == "Ada"
}

test "she or he is never somebody whom the same clause names, or the narrator" {
  (pronoun, name, voice) = each(("she", "Ada", "Ada"), ("he", "Emeka", "Emeka"))
  lead = each(
    "",
    "{name} came home.\n\n",
    "“One,” said {name}.\n\n“Two,” said Tunde.\n\n",
    "“{name}, come,” said Tunde.\n\n",
    "“One,” said {name}. ",
  )
  paragraph = each(
    "“Go,” {pronoun} said to {name}.",
    "“Go!” {pronoun} told {name}.",
    "Then {pronoun} asked {name}, “Why?”",
    "Then {pronoun} turned to {name} and said, “Go.”",
    "Then {pronoun} looked hard at {name}. “Go.”",
  )
  expect last_voice(lead + paragraph) != voice
  expect last_voice(lead.replace(name, "I") + paragraph.replace(name, "Bola")) != "Kambili"
}

test "an action isn't one person's when a pronoun in it must be another's" {
  (name, pronoun) = each(("Ada", "he"), ("Emeka", "she"), ("I", "she"), ("I", "he"))
  action = each(
    "{name} came in and {pronoun} stood up",
    "{name} looked up as {pronoun} came in",
    "When {name} left {pronoun} sighed",
  )
  expect last_voice(each("{action}. “Go.”", "“Go.” {action}.")) == "unknown"
}

test "a name is an address after any ordinary sentence, or the words that lead up to one" {
  var speeches: List<Text> = ["But Ada, why?", "Now Ada, sit.", "Listen Ada.", "How are you Ada?"]
  for verb in ["Tell", "Believe", "Look at", "Is it for", "They saw"] {
    for object in ["me", "us", "him", "her", "them", "it", "you", "him and I", "this", "the goat"] {
      speeches.push("{verb} {object}, Ada{one_of([".", "?", ", and go.", " dear."])}")
    }
  }

  for speech in speeches {
    expect (speech, last_voice("{adas_turn}“{speech}”")) == (speech, "unknown")

    // Before "and", the name could be one of a list, so she isn't sure to answer.
    answerer = if speech.contains("Ada, and") { "unknown" } else { "Ada" }
    expect (speech, last_voice("“{speech}” said Tunde.\n\n“Yes?”")) == (speech, answerer)
  }
}

test "a speaker can give their own name, and can ask about somebody" {
  speech =
    each("It’s me, Ada.", "It is I, Ada.", "It’s only me, Ada.", "I, Ada, swear.", "And Ada?")
  expect last_voice("{adas_turn}“{speech}”") == "Ada"
}

test "an irregular verb shows who acts as well as a regular one does" {
  deeds = """
    hit the table, read the note, burst out laughing, spread her hands, beat the drum, quit the room,
    cast a look, split the kola, thrust it back, shed a tear, broke in, fell back, drank, ate, spun round,
    strode in, leapt up, sprang up, sank down, wept, spat, hung up, blew her nose, caught her breath,
    tore it up, flung it down, struck a match, swept the floor, wrote it down, paid, hid, froze, leant in
    """
  for deed in deeds.split(',') {
    action = one_of(["Bola", "Emily", "Bola Ade", "Blessing just", "At the door Tunde"])
    for scene in ["{adas_turn}“Three?” {action} #.", "“Come,” said Ada. {action} #. “No.”"] {
      chapter = scene.replace("#", deed.trim())
      expect (chapter, last_voice(chapter)) == (chapter, "unknown")
    }
  }
}

test "a thing isn't taken for a stranger because of such a verb" {
  chapter = each(
    "“Come,” said Ada. Rain fell. “Now.”",
    "“Come,” said Ada. The door shut. “Now.”",
    "“Come,” said Ada. Eyes shut, she waited. “Now.”",
    "Ada took the cup and the tea set and said, “Now.”",
    "Ada said, ‘James’ set is here.\n\n‘Take it.’",
  )
  expect last_voice(chapter) == "Ada"
}

test "a pronoun is its sentence's subject just when it fits nobody else there" {
  (subject, other, pronoun, voice) = each(
    ("Ada", "Emeka", "she", "Ada"),
    ("Ada", "the door", "she", "Ada"),
    ("Ada", "her brother Emeka", "she", "Ada"),
    ("Emeka", "Ada", "he", "Emeka"),
    ("Ada", "Emeka", "he", "unknown"),
    ("Ada", "Kambili", "she", "unknown"),
    ("Emeka", "the tortoise", "he", "unknown"),
    ("Ada", "Emeka with Bola", "she", "unknown"),
    ("Ada", "Emeka with the nurse", "she", "unknown"),
    ("Ada", "Emeka with her", "she", "unknown"),
    ("Emeka", "Ada with him", "he", "unknown"),
    ("I", "Emeka", "she", "unknown"),
  )
  own = if pronoun == "she" { "her" } else { "his" }
  sentence = "{subject} looked at {other}" + each(
    ", {own} hands shaking",
    ", {own} eyes wide",
    " before {pronoun} turned",
    " after {pronoun} shut the door",
    " as {pronoun} rose",
  )
  expect last_voice(
    each(
      "{sentence}. “Go.”",
      "“Go.” {sentence}.",
      "{sentence} and said, “Go.”",
      "{sentence}, and said, “Go.”",
    )
  ) == voice
}
