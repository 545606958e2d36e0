// Whom she or he can mean, outside a conversation.
import ./cast
import ./reading { last, last_voice, no_clue, two_turns, voices }
import ./script

test "a pronoun picks the one person nearby whom it fits" {
  expect last([two_turns, "It rained.", "“Three,” he said."]) == "Emeka: the only \"he\" nearby"
  expect voices(["Ada came home. She sat down. “At last.”"]) == "Ada"
}

test "a pronoun that could be two people, or nobody, is unknown" {
  between = each("Ngozi came in.", "Chidi came in.", "Bola came in.", "There stood a woman.", "***")
  expect voices([two_turns, between, "“Three,” she said."]) == "Ada Emeka unknown"
  expect voices(["Chidi came home.", "“At last,” he said."]) == "unknown"
}

test "a pronoun's voice or face stands for that person" {
  expect last([two_turns, "It rained.", "His eyes narrowed. “Three.”"])
    == "Emeka: the only \"he\" nearby"
  expect script.make("My voice shook. “Go.”", cast.parse("Kambili: I"))[1].verdict.reason
    == :action("My voice shook")
}

test "she or he isn't taken for somebody whom it can't mean" {
  own_cast = cast.parse("Kambili (she): I\nAda (she)\nEmeka (he)")
  chapter = each(
    "“One,” I said. She frowned. “Go away.”",
    "I sat.\n\n“Go,” she said.",
    "Emeka came in and she stood up. “Go.”",
    "Ada came home.\n\n“Hello,” she said to Ada.",
    "Ada came home.\n\nShe turned to Ada. “Hello.”",
  )
  speech = script.make(chapter, own_cast).last_where(cue => cue.piece.kind is :speech(_))
  expect speech?.verdict.voice == :unknown
}

test "she or he is never somebody whom the same clause names, or the narrator" {
  (pronoun, name, voice) = each(("she", "Ada", "Ada"), ("he", "Emeka", "Emeka"))
  lead = each(
    "",
    "{name} came home.\n\n",
    "“One,” said {name}.\n\n“Two,” said Tunde.\n\n",
    "“{name}, come,” said Tunde.\n\n",
    "“One,” said {name}. ",
  )
  paragraph = each(
    "“Go,” {pronoun} said to {name}.",
    "“Go!” {pronoun} told {name}.",
    "Then {pronoun} asked {name}, “Why?”",
    "Then {pronoun} turned to {name} and said, “Go.”",
    "Then {pronoun} looked hard at {name}. “Go.”",
  )
  expect last_voice(lead + paragraph) != voice
  expect last_voice(lead.replace(name, "I") + paragraph.replace(name, "Bola")) != "Kambili"
}

test "an action isn't one person's when a pronoun in it must be another's" {
  (name, pronoun) = each(("Ada", "he"), ("Emeka", "she"), ("I", "she"), ("I", "he"))
  action = each(
    "{name} came in and {pronoun} stood up",
    "{name} looked up as {pronoun} came in",
    "When {name} left {pronoun} sighed",
  )
  expect last_voice(each("{action}. “Go.”", "“Go.” {action}.")) == "unknown"
}

test "a pronoun that only fits the sentence's subject doesn't make a line unknown" {
  expect last(["Ada looked at Emeka, her hands shaking. “Go.”"])
    == "Ada: action beside it, \"Ada looked at … hands shaking\""
  expect last(["Ada looked at Emeka, his hands shaking. “Stay.”"]) == no_clue
  expect last(["Ada waited before she turned and said, “Now.”"])
    == "Ada: speech tag \"Ada waited before … and said\""
}

test "a pronoun is its sentence's subject just when it fits nobody else there" {
  (subject, other, pronoun, voice) = each(
    ("Ada", "Emeka", "she", "Ada"),
    ("Ada", "the door", "she", "Ada"),
    ("Ada", "her brother Emeka", "she", "Ada"),
    ("Emeka", "Ada", "he", "Emeka"),
    ("Ada", "Emeka", "he", "unknown"),
    ("Ada", "Kambili", "she", "unknown"),
    ("Emeka", "the tortoise", "he", "unknown"),
    ("Ada", "Emeka with Bola", "she", "unknown"),
    ("Ada", "Emeka with the nurse", "she", "unknown"),
    ("Ada", "Emeka with her", "she", "unknown"),
    ("Emeka", "Ada with him", "he", "unknown"),
    ("I", "Emeka", "she", "unknown"),
  )
  own = if pronoun == "she" { "her" } else { "his" }
  sentence = "{subject} looked at {other}" + each(
    ", {own} hands shaking",
    ", {own} eyes wide",
    " before {pronoun} turned",
    " after {pronoun} shut the door",
    " as {pronoun} rose",
  )
  expect last_voice(
    each(
      "{sentence}. “Go.”",
      "“Go.” {sentence}.",
      "{sentence} and said, “Go.”",
      "{sentence}, and said, “Go.”",
    )
  ) == voice
}
