import ./drawing { any_silence, one_of }
import ./reading { crowded, disagree, last, no_clue, two_turns, voices }

expect last(["“Who is there?”"]) == no_clue

test "not replying isn't a tag" {
  expect last([two_turns, "“Three.” Emeka did not reply."]).starts_with("Ada: taking turns")
}

test "a tag is still a tag with a silence in its sentence" {
  paragraph = each(
    "“Go!” Ada said after a silence.",
    "“Go!” Ada asked, but got no reply.",
    "“Go,” said Ada, but he kept quiet.",
    "Ada kept quiet, then said, “Go.”",
    "When he made no reply, Ada said, “Go.”",
  )
  expect last([paragraph]).starts_with("Ada: speech tag")
}

test "a paragraph keeps its speaker" {
  middle = each(
    "said Ada,",
    "Ada said, then added,",
    "said Ada. The door banged.",
    "said Ada. Her voice shook. She sat.",
  )
  expect last(["“Come,” {middle} “Eat.”"]) == "Ada: same paragraph as the speech on line 1"
}

test "a paragraph loses its speaker when somebody else comes in" {
  rest = each(
    "Emeka frowned. “No.”",
    "Bola frowned. “No.”",
    "The driver sat up. “No.”",
    "He sat up. “No.”",
    "“No,” he said.",
  )
  expect not last(["“Come,” said Ada. {rest}"]).starts_with("Ada")
  expect voices(["Ada said, “Come.” “No.”"]) == "Ada unknown"
}

test "two people take turns" {
  expect voices([two_turns, "“Three.”", "“Four,” he said.", "“Five.”"]) == "Ada Emeka Ada Emeka Ada"
  expect last([two_turns, "“Three.”"]) == "Ada: taking turns, after lines 1 and 3"
  expect voices([two_turns, "“Three.” “Four.”"]) == "Ada Emeka Ada Emeka"
}

test "a split or continued speech is one turn" {
  expect voices([
    "“One,” said Ada.",
    "“Two,” said Emeka. “Yes,” Emeka added. “More.",
    "“More.”",
    "“Three.”",
  ]) == "Ada Emeka Emeka Emeka Emeka Ada"
}

test "turns need two known speakers" {
  expect voices(["“One,” said Ada.", "“Two.”", "“Three.”"]) == "Ada unknown unknown"
  expect voices([two_turns, "“Three,” said Bola.", "“Four.”"]) == "Ada Emeka unknown unknown"
}

test "turns aren't taken while a third person is about" {
  third = each("“Hello,” said Chidi.", "“Hello,” said Bola.")
  expect last([third, two_turns, "“Three.”"]) == crowded
  expect last([third, two_turns, two_turns, "“Five.”"]).starts_with("Ada: taking turns")
  expect last(["{two_turns} {each("Chidi came in.", "A tall man came in.")}", "“Three.”"])
    == crowded
}

test "clues that disagree give unknown" {
  paragraph = each("“Three.” Emeka flinched.", "“Three,” he said.", "Ada rose. “Three,” he said.")
  expect last([two_turns, paragraph]) == disagree
}

test "whoever is addressed gives the answer" {
  call = each(
    "Emeka, come.",
    "Where were you, Chief?",
    "Emeka!",
    "Abeg Emeka, come.",
    "Emeka o!",
    "Good morning Obi.",
  )
  expect last(["“{call}” said Ada.", "“Yes?”"]) == "Emeka: addressed by name in the turn on line 1"
  expect voices(["“{call}”", "“Yes?”"]) == "unknown Emeka"
  expect voices(["“{call}”", each("***", "It rained."), "“Yes?”"]) == "unknown unknown"
}

test "a name that's only talked about isn't addressed" {
  speech = each(
    "Emeka is late.",
    "Have you seen Emeka?",
    "Emeka.",
    "It’s me, Emeka.",
    "This is my brother, Emeka.",
    "Emeka, who is late, has the key.",
    "I saw Chidi, Emeka, and Ngozi.",
    "She said, ‘Emeka, go.’",
    "Mama, come.",
  )
  expect voices(["“{speech}” said Ada.", "“Yes?”"]) == "Ada unknown"
}

test "addressing a third person takes the turn away from the second" {
  expect voices([two_turns, "“And you, Chidi?” said Ada.", "“No.”"]) == "Ada Emeka Ada Chidi"
  expect voices([two_turns, "“And you, Bola?” said Ada.", "“No.”"]) == "Ada Emeka Ada unknown"
  expect voices([two_turns, "“Yes, Sir.”", "“Sit, Ada.”", "“Oh, God.”"])
    == "Ada Emeka Ada Emeka Ada"
}

test "nobody is guessed to be addressing themselves" {
  expect last([two_turns, "“Listen, Ada.”"]) == "unknown: the clues point to Ada, whom it addresses"
  expect voices(["“Ada, sit down.” Ada looked up."]) == "unknown"
  expect voices(["“One,” said Ada. “Ada, sit down.”"]) == "Ada unknown"
  expect voices(["“Ada, you fool,” said Ada."]) == "Ada"
}

test "when two are talking, a speech to one is the other's" {
  expect last([two_turns, "It rained.", "“Listen, Ada.”"])
    == "Emeka: addresses Ada, and nobody else is nearby"
  expect voices([two_turns, each("Chidi came in.", "***"), "“Listen, Ada.”"]) == "Ada Emeka unknown"
}

expect voices(["*“Emeka, come,”* Ada smiled.", "_“No.”_"]) == "Ada Emeka"

test "an answer to someone by name is from the only other person there" {
  expect voices(["Ada came home.", "“Late,” said Emeka.", "“Sorry, Chief.”"]) == "Emeka Ada"
  expect voices(["Emeka thought of Ada.", "“Sorry, Chief.”"]) == "unknown"
}

test "a stranger's tag brings in a third person, even partway through a paragraph" {
  stranger = "“Well.” It rained. “Hello,” said Bola."
  expect last([stranger, two_turns, "“Three.”"]) == crowded
  expect voices(["“One,” said Ada.", stranger, "“Two,” she said."]) == "Ada unknown unknown unknown"
}

test "a speech addresses someone in any of its paragraphs" {
  expect voices([two_turns, "“Three.", "“Listen, Ada.”"]) == "Ada Emeka unknown unknown"
  expect voices(["Ada sat. “One.", "“Two.", "“Listen, Ada.”"]) == "unknown unknown unknown"
}

test "a first-person narrator isn't addressed by the word I" {
  own_cast = cast.parse("Kambili: I")
  expect make("I sat. “Not you. I, and nobody else.”", own_cast)[1].verdict.reason
    == :action("I sat")
}

test "a name is an address after me, you or but" {
  speech = each("Listen to me, Ada.", "Nor do I, Ada.", "Thank you Ada.", "But Ada, why?")
  expect last([two_turns, "“{speech}”"]) == "unknown: the clues point to Ada, whom it addresses"
  expect voices([two_turns, "“Tell me, Chidi,” said Ada.", "“No.”"]) == "Ada Emeka Ada Chidi"
}

test "any silence between two turns ends turn-taking and the guess at who answers" {
  for _ in 0..300 {
    silence = any_silence()
    between = one_of([
      " It was late. There was {silence}. It rained.\n\n",
      "\n\nThere was {silence}. He rose. ",
      "\n\nThere was {silence}. He said, ",
    ])

    // "He" could be Emeka or Moses, so no other clue settles the last speech.
    above = one_of([
      "“One,” said Emeka.\n\n“Two,” said Moses.",
      "“One,” said Emeka.\n\n“Two,” said Moses. “More.\n\n“More.”",
      "“Emeka, come,” said Moses.",
    ])
    chapter = "{above}{between}“Three.”\n\nIt rained."
    expect (chapter, last([chapter])) == (chapter, copy no_clue)
    expect last([chapter.replace(silence, "thunder")]).starts_with("Emeka")
  }
}

test "after a silence, two people have to speak in turn again" {
  paragraphs = each(
    "“One,” said Ada. He said nothing.\n\n“Two,” said Emeka.",
    "“One,” said Ada, but he didn’t answer.\n\n[[Emeka]] “Two.”",
    "“One,” said Ada.\n\nSilence. “Two,” said Emeka.",
    "“One,” said Ada. Silence. “Two,” said Emeka.",
  )
  expect last([paragraphs, "“Three.”"]) == no_clue
  expect voices([paragraphs, "“Three,” said Ada.", "“Four.”"]) == "Ada Emeka Ada Emeka"
}

test "a silence inside a turn or a speech ends nothing" {
  turn = each(
    "“Two,” said Emeka. Silence. “Well?”",
    "“Two,” said Emeka. Ada said nothing. “Well?” Emeka asked.",
    "“He said nothing,” said Emeka.",
  )
  expect last(["“One,” said Ada.", turn, "“Three.”"]) == "Ada: taking turns, after lines 1 and 3"
  expect voices(["“Emeka!” said Ada. Silence. “Open up.”", "“Coming.”"]) == "Ada Ada Emeka"
}

test "a call that comes after a silence is still answered" {
  expect voices(["“Hello?” said Ada. Silence.", "“Emeka!” said Ada.", "“Yes?”"]) == "Ada Ada Emeka"
}

test "the other clues are still followed after a silence" {
  (paragraph, verdict) = each(
    ("Emeka rose. “Well?”", "Emeka: action beside it, \"Emeka rose\""),
    ("“Well, Ada?”", "Emeka: addresses Ada, and nobody else is nearby"),
    ("“Well?” he said.", "Emeka: the only \"he\" nearby"),
  )
  expect last(["{two_turns} Ada said nothing.", paragraph]) == verdict
}

test "a silence doesn't count as a turn in saying who is nearby" {
  emeka = "“More,” said Emeka. Silence."
  expect last(["“One,” said Ada.", emeka, emeka, emeka, "“Go,” she said."])
    == "Ada: the only \"she\" nearby"
}
