// An action beside a speech, outside a conversation.
import ./drawing { one_of }
import ./reading { adas_turn, crowded, last, last_voice, two_turns, voices }

test "an action in the same paragraph stands in for a tag" {
  expect last(["Ada put down her cup. “No.”"]) == "Ada: action beside it, \"Ada put down her cup\""
  paragraph = each(
    "“No.” Ada shook her head.",
    "Emeka sat. Then Ada looked at Emeka. “No,” she said.",
    "“Come,” said Emeka. Ada frowned as she rose. “No.”",
  )
  expect last([paragraph]).starts_with("Ada: action")
  expect voices([two_turns, "Chidi came in. “Three.”"]) == "Ada Emeka Chidi"
}

test "an action isn't evidence unless it's one person's, who could be speaking" {
  narration = each(
    "Ada and Emeka came in.",
    "Ada looked at Emeka and he smiled.",
    "Ada opened the door to a woman.",
    "Ada turned. The radio was on.",
    "Ada said nothing.",
    "Ada did not answer.",
    "Ada’s mother sat down.",
  )
  expect voices(["{narration} “No.”"]) == "unknown"
}

expect voices([two_turns, "The door opened. “Three.”"]) == "Ada Emeka unknown"

test "a voice or a face stands for its owner" {
  expect voices([two_turns, "“Three.” Chidi’s voice was flat."]) == "Ada Emeka Chidi"
  expect voices([two_turns, "Her eyes narrowed. “Three.”"]) == "Ada Emeka Ada"
  expect voices([two_turns, "“Three.” Ada’s mother looked up."]) == "Ada Emeka unknown"
}

test "somebody who acts isn't overlooked for the way that their sentence begins" {
  action = each(
    "At the door Emeka shook his head.",
    "Emeka’s hand shook.",
    "Blessing frowned.",
    "Emily frowned.",
    "Bola Ade slowly shook her head.",
  )
  expect not last(["“Come,” said Ada. {action} “No.”"]).starts_with("Ada")
}

// A sentence in which somebody other than Ada does something. It has no full stop.
fn somebody_elses_action() -> Text {
  listed = one_of(["Emeka", "Tunde", "Kambili"])
  unlisted = one_of(["Bola", "Blessing", "Emily", "Bola Ade", "Mrs. Obi", "Sunny Kelly"])
  deed = one_of(["", "slowly ", "just "]) + one_of(["frowned", "stood up", "had come in"])
  opening = one_of([
    "At the door",
    "A moment later",
    "Behind her",
    "Old",
    "When Ada sat down",
    "As Ada left",
    "Ada had barely sat down before",
  ])
  one_of([
    "{one_of([listed, unlisted])} {deed}",
    "{opening} {listed} {deed}",
    "Ada greeted {listed}{one_of(["", ","])} who {deed}",
    "{listed}’s {one_of(["hand", "head", "shoulders", "eyes"])} moved",
  ])
}

test "a speech isn't Ada's when it follows what somebody else does" {
  for _ in 0..400 {
    lead = one_of(["", adas_turn, "“Come,” said Ada. "])
    ending = one_of([". “No.”", " and said, “No.”", ", saying, “No.”"])
    chapter = lead + somebody_elses_action() + ending
    expect (chapter, last_voice(chapter)) != (chapter, "Ada")
  }
}

test "a speech stays Ada's when she only mentions or meets somebody" {
  action = each(
    "Ada looked at Emeka",
    "Ada knew Emeka was lying",
    "Then Ada knew Emeka was lying",
    "Looking worried, Ada sat down",
    "Ada, who loved Emeka, sat down",
    "Ada stood before Emeka",
    "Ada took the cup and the plate",
  )
  expect last_voice(action + each(". “No.”", " and said, “No.”")) == "Ada"
}

test "a stranger is noticed by a verb whose past tense is its present" {
  deed = each("frowned", "cut in", "shut the door", "set down her cup", "let out a sigh")
  expect last([two_turns, "“Three?” Bola {deed}."]) == crowded
}

test "an irregular verb shows who acts as well as a regular one does" {
  deeds = """
    hit the table, read the note, burst out laughing, spread her hands, beat the drum, quit the room,
    cast a look, split the kola, thrust it back, shed a tear, broke in, fell back, drank, ate, spun round,
    strode in, leapt up, sprang up, sank down, wept, spat, hung up, blew her nose, caught her breath,
    tore it up, flung it down, struck a match, swept the floor, wrote it down, paid, hid, froze, leant in
    """
  for deed in deeds.split(',') {
    action = one_of(["Bola", "Emily", "Bola Ade", "Blessing just", "At the door Tunde"])
    for scene in ["{adas_turn}“Three?” {action} #.", "“Come,” said Ada. {action} #. “No.”"] {
      chapter = scene.replace("#", deed.trim())
      expect (chapter, last_voice(chapter)) == (chapter, "unknown")
    }
  }
}

test "a thing isn't taken for a stranger because of such a verb" {
  chapter = each(
    "“Come,” said Ada. Rain fell. “Now.”",
    "“Come,” said Ada. The door shut. “Now.”",
    "“Come,” said Ada. Eyes shut, she waited. “Now.”",
    "Ada took the cup and the tea set and said, “Now.”",
    "Ada said, ‘James’ set is here.\n\n‘Take it.’",
  )
  expect last_voice(chapter) == "Ada"
}
