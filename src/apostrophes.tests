// A single mark can be an apostrophe, as in boys’ and 'em.
import sim
import ./drawing { Marks, in_marks, one_of }
import ./pieces { marked }
import ./reading { explained, last, read_by, spoken, voices }

test "an apostrophe neither opens nor closes a speech" {
  expect marked("‘Don’t take the boys’ ball, or ’em,’ said Ada.")
    == "<‘Don’t take the boys’ ball, or ’em,’> said Ada."
  expect marked("'Get 'em, I'm goin' home.'") == "<'Get 'em, I'm goin' home.'>"
  narration = "In the '90s the boys' father was 6' 2\" and didn't mind 'em."
  expect marked(narration) == narration
}

test "a possessive doesn't end a speech that runs on" {
  (speech, more) = ("‘Take it to the boys’ quarters.", "‘And come back.’")
  expect explained(["Ada sighed. {speech}", more])
    == ["Ada: action beside it, \"Ada sighed\"", "Ada: continues the speech on line 1"]
  expect explained(["[[Ada]] {speech}", more])
    == ["Ada: editor's label", "Ada: continues the speech on line 1"]
  expect explained([
    "‘Listen,’ Ada said. ‘Take it to the boys’ quarters and wait there.",
    "‘Then come back.’",
    "‘Yes, ma,’ said Emeka.",
    "‘Go.’",
  ])
    == [
      "Ada: speech tag \"Ada said\"",
      "Ada: same paragraph as the speech on line 1",
      "Ada: continues the speech on line 1",
      "Emeka: speech tag \"said Emeka\"",
      "Ada: taking turns, after lines 1 and 5",
    ]
  expect last(["Ada sighed. {speech}"]) == "unknown: a closing quotation mark is missing"
}

test "a short speech that ends in s still closes" {
  (before, speech, after) = each(
    ("Ada said ", "‘yes’", " and left."),
    ("Ada said, ", "‘Yes’", " quietly."),
    ("Ada said, ", "‘Come in’", " and sat."),
    ("Ada said ", "‘good night, boys’", " and left."),
    ("[[Ada]] ", "‘Yes’", " bleated Ada."),
    ("Ada rose. ", "‘Sit, boys’", " said the parrot."),
    ("Ada rose. ", "‘Sit, boys’", " the parrot shouted."),
    ("Ada rose. ", "‘Sit, boys’", " came the reply."),
    ("Ada rose. ", "‘Sit, boys’", " Bola turned away."),
    ("Ada rose. ", "‘Sit, boys’", " The door banged."),
    ("Ada rose. ", "‘Sit, boys’", ""),
  )
  expect marked("{before}{speech}{after}\n\n‘Go.’") == "{before}<{speech}>{after}\n\n<‘Go.’>"
}

expect marked("The [[Ada]] ‘big boys’ ate.") == "The [[Ada]] ?<‘big boys’> ate."

// A sentence with an apostrophe at the end of a word.
fn with_apostrophe() -> Text {
  word = one_of(["the boys’", "James’", "the boys’ and girls’", "our BOYS’", "the boss’"])
  rest = one_of([
    "quarters",
    "quarters and tell them",
    "quarters. Ask there",
    "mother, said the note",
    "teacher called Bola",
    "answers",
    "Sunday school",
    "2nd room",
    "*own* room",
    "“den”",
  ])
  one_of(["Go to {word} {rest}.", "{word} {rest}.", "It is {word} and so.", "I am goin’ to ask."])
}

test "a speech in single marks is read as it is in double ones" (is_straight: Bool) {
  for _ in 0..20 {
    // The speech's own marks are written as < and >.
    lead = one_of([
      "",
      "Ada sighed. ",
      "Ada said, ",
      "Ada put down her cup: ",
      "Ada said <Well. ",
      "Ada said:\n\n",
      "<Listen,> Ada said. ",
      "<Listen,> Ada sighed, ",
      "<Listen>—she rose—",
      "They were <big men>. ",
      "[[Ada]] ",
      "[[narrator]] ",
      "It rained. [[Tunde]]",
      "She turned and [[Ada]] <Well. ",
    ])
    rest = one_of([
      "",
      ">",
      "> said Tunde.",
      " Go> hissed Tunde.",
      "\n\n<Come back.>",
      "\n\n<{with_apostrophe()}\n\n<Come back,> said Ada.",
    ])

    // After this label, an apostrophe closes what nothing else in its paragraph does.
    if lead == "[[narrator]] " and not rest.cut('\n').0.has('>') { continue }

    opener = if lead.ends_with("<Well. ") { "" } else { "<" }
    scene = "<One,> said Emeka.\n\n{lead}{opener}{with_apostrophe()}{rest}\n\n<Why?>"

    double = scene.replace("“den”", "‘den’").replace("<", "“").replace(">", "”")
    curly = scene.replace("<", "‘").replace(">", "’")
    single = if is_straight { curly.replace("‘", "'").replace("’", "'") } else { curly }
    expect (single, spoken(single), explained([single]))
      == (single, spoken(double), explained([double]))
  }
}

test "an apostrophe closes a quotation that's labeled as narration" {
  expect explained(["[[narrator]] ‘Big boys’ never paid.", "‘Read one,’ said Emeka."])
    == ["narrator: editor's label", "Emeka: speech tag \"said Emeka\""]
}

test "a phrase that's labeled as narration never takes the next speech" (marks: Marks) {
  if marks is :emphasized { return }
  for _ in 0..40 {
    lead = one_of(["", "It rained. ", "Ada said, ", "Ada turned, "])
    phrase = in_marks("<{one_of(["Big boys", "Old James", "Original sin", "The club"])}>", marks)
    rest = one_of(["never paid.", "money ran out.", "never paid the girls’ fees."])
    reply = in_marks("<{one_of(["Read one", "90s music", "The boys’ turn"])},>", marks)
    gap = one_of([" ", "\n\n"]) + one_of(["", "[[Emeka]] "])
    end = one_of(["", " It was the girls’."])
    chapter = "{lead}[[narrator]] {phrase} {rest}{gap}{reply} said Emeka.{end}"
    expect (chapter, read_by("narrator", chapter), read_by("Emeka", chapter))
      == (chapter, phrase, reply)
  }
}

test "a later mark in its paragraph closes what's labeled as narration" {
  quotation = each("‘The boys’ club’", "‘The boys’ club is shut.’", "‘The boys’ song ‘Go’ is out.’")
  expect read_by("narrator", "[[narrator]] {quotation} hung there.\n\n‘Go.’") == quotation
}

test "the mark in '99 or 'am opens no speech" {
  expect explained([
    "He left in '99 and never wrote.",
    "'Why?' asked Ada.",
    "‘Give ‘am the money,’ said Chidi.",
    "‘25 naira,’ said Emeka.",
  ])
    == [
      "Ada: speech tag \"asked Ada\"",
      "Chidi: speech tag \"said Chidi\"",
      "Emeka: speech tag \"said Emeka\"",
    ]
}

test "an apostrophe after a comma opens nothing unless a mark closes it" {
  narration = "Ada said nothing, 'cause it was late."
  expect marked("{narration} 'Go.'\n\n'No.'") == "{narration} <'Go.'>\n\n<'No.'>"
  expect marked("{narration}\n\n'No.'") == "{narration}\n\n<'No.'>"
  twice = "{narration} She sat, 'cause it was dark."
  expect marked(twice) == twice
}

test "a clipped word or a year changes nobody's voice, whichever way its mark curls" (
  marks: Marks,
) {
  if marks is :emphasized { return }
  for _ in 0..20 {
    word = one_of(["am", "em", "90s", Sim.below(100).zero_pad(2)])
    paragraph = one_of([
      "He left # and never wrote.",
      "He left #, and the boys’ father wept.",
      "He left, # or not.",
      "# was the end.",
      "Ada knew #. <Go.>",
      "<Give # the money,> said Tunde.",
      "Tunde said, <Leave #.>",
      "Tunde said, <Leave #.",
      "[[Tunde]] <Sing,\n\nMake we carry # go,\n\nSing.>",
    ])
    scene = in_marks("{paragraph}\n\n<Why?> asked Ada.", marks)
    chapter = scene.replace("#", one_of(["'", "‘", "’"]) + word)
    expect (chapter, voices([chapter])) == (chapter, voices([scene.replace("#", word)]))
  }
}

test "a longer number can begin a speech in mid-sentence" {
  number = each("250", "25,000", "10.30", "10:30", "25th", "5")
  expect voices(["Ada said ‘{number} will do.’"]) == "Ada"
}
