// A paragraph's speaker and turn-taking, outside a conversation.
import ./reading { crowded, disagree, last, no_clue, two_turns, voices }

expect last(["“Who is there?”"]) == no_clue

test "a paragraph keeps its speaker" {
  middle = each(
    "said Ada,",
    "Ada said, then added,",
    "said Ada. The door banged.",
    "said Ada. Her voice shook. She sat.",
  )
  expect last(["“Come,” {middle} “Eat.”"]) == "Ada: same paragraph as the speech on line 1"
}

test "a paragraph loses its speaker when somebody else comes in" {
  rest = each(
    "Emeka frowned. “No.”",
    "Bola frowned. “No.”",
    "The driver sat up. “No.”",
    "He sat up. “No.”",
    "“No,” he said.",
  )
  expect not last(["“Come,” said Ada. {rest}"]).starts_with("Ada")
  expect voices(["Ada said, “Come.” “No.”"]) == "Ada unknown"
}

test "two people take turns" {
  expect voices([two_turns, "“Three.”", "“Four,” he said.", "“Five.”"]) == "Ada Emeka Ada Emeka Ada"
  expect last([two_turns, "“Three.”"]) == "Ada: taking turns, after lines 1 and 3"
  expect voices([two_turns, "“Three.” “Four.”"]) == "Ada Emeka Ada Emeka"
}

test "a split or continued speech is one turn" {
  expect voices([
    "“One,” said Ada.",
    "“Two,” said Emeka. “Yes,” Emeka added. “More.",
    "“More.”",
    "“Three.”",
  ]) == "Ada Emeka Emeka Emeka Emeka Ada"
}

test "turns need two known speakers" {
  expect voices(["“One,” said Ada.", "“Two.”", "“Three.”"]) == "Ada unknown unknown"
  expect voices([two_turns, "“Three,” said Bola.", "“Four.”"]) == "Ada Emeka unknown unknown"
}

test "turns aren't taken while a third person is about" {
  third = each("“Hello,” said Chidi.", "“Hello,” said Bola.")
  expect last([third, two_turns, "“Three.”"]) == crowded
  expect last([third, two_turns, two_turns, "“Five.”"]).starts_with("Ada: taking turns")
  expect last(["{two_turns} {each("Chidi came in.", "A tall man came in.")}", "“Three.”"])
    == crowded
}

test "a stranger's tag brings in a third person, even partway through a paragraph" {
  stranger = "“Well.” It rained. “Hello,” said Bola."
  expect last([stranger, two_turns, "“Three.”"]) == crowded
  expect voices(["“One,” said Ada.", stranger, "“Two,” she said."]) == "Ada unknown unknown unknown"
}

test "clues that disagree give unknown" {
  paragraph = each("“Three.” Emeka flinched.", "“Three,” he said.", "Ada rose. “Three,” he said.")
  expect last([two_turns, paragraph]) == disagree
}
