// Each test draws scenes whose speaker is known from how they were made. The script may give up on
// a speech, unless the author has tagged it, but it mustn't give it to anybody else.
import ./drawing { any_talkers, one_of }
import ./reading { adas_turn, last_voice }

// A sentence in which somebody other than Ada does something. It has no full stop.
fn somebody_elses_action() -> Text {
  listed = one_of(["Emeka", "Tunde", "Kambili"])
  unlisted = one_of(["Bola", "Blessing", "Emily", "Bola Ade", "Mrs. Obi", "Sunny Kelly"])
  deed = one_of(["", "slowly ", "just "]) + one_of(["frowned", "stood up", "had come in"])
  opening = one_of([
    "At the door",
    "A moment later",
    "Behind her",
    "Old",
    "When Ada sat down",
    "As Ada left",
    "Ada had barely sat down before",
  ])
  one_of([
    "{one_of([listed, unlisted])} {deed}",
    "{opening} {listed} {deed}",
    "Ada greeted {listed}{one_of(["", ","])} who {deed}",
    "{listed}’s {one_of(["hand", "head", "shoulders", "eyes"])} moved",
  ])
}

test "a speech isn't Ada's when it follows what somebody else does" {
  for _ in 0..400 {
    lead = one_of(["", adas_turn, "“Come,” said Ada. "])
    ending = one_of([". “No.”", " and said, “No.”", ", saying, “No.”"])
    chapter = lead + somebody_elses_action() + ending
    expect (chapter, last_voice(chapter)) != (chapter, "Ada")
  }
}

test "a speech stays Ada's when she only mentions or meets somebody" {
  action = each(
    "Ada looked at Emeka",
    "Ada knew Emeka was lying",
    "Then Ada knew Emeka was lying",
    "Looking worried, Ada sat down",
    "Ada, who loved Emeka, sat down",
    "Ada stood before Emeka",
    "Ada took the cup and the plate",
  )
  expect last_voice(action + each(". “No.”", " and said, “No.”")) == "Ada"
}

test "she or he is never somebody whom the same clause names, or the narrator" {
  (pronoun, name, voice) = each(("she", "Ada", "Ada"), ("he", "Emeka", "Emeka"))
  lead = each(
    "",
    "{name} came home.\n\n",
    "“One,” said {name}.\n\n“Two,” said Tunde.\n\n",
    "“{name}, come,” said Tunde.\n\n",
    "“One,” said {name}. ",
  )
  paragraph = each(
    "“Go,” {pronoun} said to {name}.",
    "“Go!” {pronoun} told {name}.",
    "Then {pronoun} asked {name}, “Why?”",
    "Then {pronoun} turned to {name} and said, “Go.”",
    "Then {pronoun} looked hard at {name}. “Go.”",
  )
  expect last_voice(lead + paragraph) != voice
  expect last_voice(lead.replace(name, "I") + paragraph.replace(name, "Bola")) != "Kambili"
}

test "an action isn't one person's when a pronoun in it must be another's" {
  (name, pronoun) = each(("Ada", "he"), ("Emeka", "she"), ("I", "she"), ("I", "he"))
  action = each(
    "{name} came in and {pronoun} stood up",
    "{name} looked up as {pronoun} came in",
    "When {name} left {pronoun} sighed",
  )
  expect last_voice(each("{action}. “Go.”", "“Go.” {action}.")) == "unknown"
}

test "a name is an address after any ordinary sentence, or the words that lead up to one" {
  var speeches: List<Text> = ["But Ada, why?", "Now Ada, sit.", "Listen Ada.", "How are you Ada?"]
  for verb in ["Tell", "Believe", "Look at", "Is it for", "They saw"] {
    for object in ["me", "us", "him", "her", "them", "it", "you", "him and I", "this", "the goat"] {
      speeches.push("{verb} {object}, Ada{one_of([".", "?", ", and go.", " dear."])}")
    }
  }

  for speech in speeches {
    expect (speech, last_voice("{adas_turn}“{speech}”")) == (speech, "unknown")

    // Before "and", the name could be one of a list, so she isn't sure to answer.
    answerer = if speech.contains("Ada, and") { "unknown" } else { "Ada" }
    expect (speech, last_voice("“{speech}” said Tunde.\n\n“Yes?”")) == (speech, answerer)
  }
}

test "a speaker can give their own name, and can ask about somebody" {
  speech =
    each("It’s me, Ada.", "It is I, Ada.", "It’s only me, Ada.", "I, Ada, swear.", "And Ada?")
  expect last_voice("{adas_turn}“{speech}”") == "Ada"
}

test "an irregular verb shows who acts as well as a regular one does" {
  deeds = """
    hit the table, read the note, burst out laughing, spread her hands, beat the drum, quit the room,
    cast a look, split the kola, thrust it back, shed a tear, broke in, fell back, drank, ate, spun round,
    strode in, leapt up, sprang up, sank down, wept, spat, hung up, blew her nose, caught her breath,
    tore it up, flung it down, struck a match, swept the floor, wrote it down, paid, hid, froze, leant in
    """
  for deed in deeds.split(',') {
    action = one_of(["Bola", "Emily", "Bola Ade", "Blessing just", "At the door Tunde"])
    for scene in ["{adas_turn}“Three?” {action} #.", "“Come,” said Ada. {action} #. “No.”"] {
      chapter = scene.replace("#", deed.trim())
      expect (chapter, last_voice(chapter)) == (chapter, "unknown")
    }
  }
}

test "a thing isn't taken for a stranger because of such a verb" {
  chapter = each(
    "“Come,” said Ada. Rain fell. “Now.”",
    "“Come,” said Ada. The door shut. “Now.”",
    "“Come,” said Ada. Eyes shut, she waited. “Now.”",
    "Ada took the cup and the tea set and said, “Now.”",
    "Ada said, ‘James’ set is here.\n\n‘Take it.’",
  )
  expect last_voice(chapter) == "Ada"
}

test "a pronoun is its sentence's subject just when it fits nobody else there" {
  (subject, other, pronoun, voice) = each(
    ("Ada", "Emeka", "she", "Ada"),
    ("Ada", "the door", "she", "Ada"),
    ("Ada", "her brother Emeka", "she", "Ada"),
    ("Emeka", "Ada", "he", "Emeka"),
    ("Ada", "Emeka", "he", "unknown"),
    ("Ada", "Kambili", "she", "unknown"),
    ("Emeka", "the tortoise", "he", "unknown"),
    ("Ada", "Emeka with Bola", "she", "unknown"),
    ("Ada", "Emeka with the nurse", "she", "unknown"),
    ("Ada", "Emeka with her", "she", "unknown"),
    ("Emeka", "Ada with him", "he", "unknown"),
    ("I", "Emeka", "she", "unknown"),
  )
  own = if pronoun == "she" { "her" } else { "his" }
  sentence = "{subject} looked at {other}" + each(
    ", {own} hands shaking",
    ", {own} eyes wide",
    " before {pronoun} turned",
    " after {pronoun} shut the door",
    " as {pronoun} rose",
  )
  expect last_voice(
    each(
      "{sentence}. “Go.”",
      "“Go.” {sentence}.",
      "{sentence} and said, “Go.”",
      "{sentence}, and said, “Go.”",
    )
  ) == voice
}

fn anybody_else() -> Text {
  one_of([
    "Emeka",
    "the tortoise",
    "I",
    "he",
    "Bola",
    "Mrs. Obi",
    "her mother",
    "Emeka’s mother",
    "her aged father",
    "her brother Emeka",
    "the mechanic",
    "the children",
    "her two sisters",
    "all the others",
    "the whole congregation",
    "the rest of the family",
    "the man at the gate",
    "everyone else",
    "two men",
  ])
}

test "a tag's list of people is unknown if it ends the sentence, and not if a verb does" {
  for _ in 0..200 {
    start = one_of(["“Amen,” said Ada", "“Amen!” cried Ada", "“Amen” sang Ada"])
    middle = one_of(["", ", {anybody_else()}", ", {anybody_else()}, {anybody_else()}"])
    end = one_of([".", "", ". It rained."])
    chorus = "{start}{middle}{one_of(["", ","])} and {anybody_else()}{end}"
    expect (chorus, last_voice(adas_turn + chorus)) == (chorus, "unknown")

    deed = one_of(["sat", "nodded", "drank", "called the nurse", "hit Emeka", "swam after them"])
    alone = "{start}{middle}, and {anybody_else()} {deed}."
    expect (alone, last_voice(alone)) == (alone, "Ada")
  }
}

test "a tag keeps its one speaker when what follows isn't a list of people" {
  rest = each(
    " and left",
    " and hugged her mother",
    " and that helped",
    " and her heart sank",
    " and the door shut",
    " and the dogs bit children",
    ", and left",
    ", his mother",
    ", Emeka’s sister",
    ", pale and tired",
    ", hugging Tunde and Emeka",
    ", her back to Tunde and Emeka",
    ", the mother of Tunde and Emeka",
    ", her eyes on Tunde and Emeka",
    " to Tunde and Emeka",
  )
  expect last_voice("“Go,” said Ada{rest}.") == "Ada"
}

test "a tag doesn't hide somebody else's, later in its sentence" {
  for _ in 0..200 {
    tag = one_of(["Ada said", "said Ada", "Ada pointed out", "Ada rose"])
    link = one_of([", and", ", but", ", to which", ", and this time", ", and from the kitchen"])
    start = "{any_talkers()}“Go,” {tag}{link}"
    chapter = "{start} {one_of(["Emeka", "he"])} {one_of(["replied", "softly said"])}, “No.”"
    expect (chapter, last_voice(chapter)) != (chapter, "Ada")
    stranger = "{any_talkers()}“Go,” {tag}, and the mechanic replied, “No.”"
    expect (stranger, last_voice(stranger)) == (stranger, "unknown")
    again = "{start} Ada shouted, “No.”"
    expect (again, last_voice(again)) == (again, "Ada")
  }
}

// Somebody whom Ada can meet or see.
fn any_object() -> Text {
  one_of([
    "Emeka",
    "the tortoise",
    "Bola",
    "Mrs. Obi",
    "the nurse",
    "a tall man",
    "her mother",
    "Emeka’s mother",
    "two men",
    "the children",
    "somebody",
    "him",
    "her",
  ])
}

// Ada as the subject of a sentence that leads into a speech, whose verb comes next.
fn ada_leads() -> Text {
  any_talkers() + one_of(["Ada", "Ada sat. She", "“Go,” said Ada, and", "Ada smiled and"])
}

test "a verb after another person and who is never Ada's" {
  for _ in 0..400 {
    person = one_of([any_object(), "the mechanic", "the tall mechanic"])
    deed =
      one_of(["smiled and said", "smiles and says", "was at the gate, shouting", "softly said"])
    chapter = "{ada_leads()} greeted {person}{one_of(["", ","])} who {deed}, “No.”"
    expect (chapter, last_voice(chapter)) == (chapter, "unknown")
  }
}

test "nor is what she hears, sees, watches or finds somebody say" {
  for _ in 0..600 {
    notices =
      one_of(["heard", "hears", "overheard", "saw", "could see", "watched", "found", "finds"])
    deed = one_of([
      "{one_of(["", "turn and ", "laugh and then "])}{one_of(["say", "ask", "shout", "cry", "beg"])}",
      "{one_of(["", "at the gate, ", "standing there, "])}{one_of(["shouting", "saying", "screaming"])}",
    ])
    person = one_of([any_object(), "Emeka and Tunde"])
    chapter = "{ada_leads()} {notices} {person} {deed}, “No.”"
    expect (chapter, last_voice(chapter)) == (chapter, "unknown")
  }

  expect last_voice("Ada heard the mechanic laugh and say, “No.”") == "unknown"
  expect last_voice("“No,” Ada {each("saw Emeka shout", "met a man who smiled and said")}.")
    == "unknown"
}

test "her own verb stays hers, whoever or whatever else is in its sentence" {
  tag = each(
    "Ada saw {any_object()} and said",
    "Ada saw Emeka smiling and said",
    "Ada saw Emeka and said, smiling",
    "Ada saw Emeka and gave the order",
    "Ada said, seeing Emeka frown",
    "Ada turned to {any_object()}, saying",
    "Ada found the key, shouting",
    "Ada found her keys, shouting",
    "Ada found Emeka’s key, shouting",
    "Ada found it for Emeka, saying",
    "Ada, who had been quiet, said",
    "Ada wondered who had come and said",
    "Ada asked the man who sold yams",
    "“Go,” said Ada, who smiled and added",
    "When Emeka saw Tunde, Ada said",
  )
  expect last_voice("{tag}, “No.”") == "Ada"
}
