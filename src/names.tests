// Which words name a character.
import sim
import unicode
import ./cast
import ./drawing { one_of, opening_turns }
import ./reading { voices }
import ./script

test "a first-person narrator is listed as I" {
  own_cast = cast.parse("Kambili: I")
  expect script.make("“Go,” I said.", own_cast)[0].verdict.reason == :tag("I said")
}

test "a title in brackets is part of a name" {
  own_cast = cast.parse("Chief (Mrs.) Obi (she)\nChief (Dr.) Obi: Chief")
  speaker = script.make("“Go,” said Chief (Mrs) Obi.", own_cast)[0].verdict.voice
  expect own_cast.name_of(speaker) == "Chief (Mrs.) Obi"
  expect voices(["“Go,” said Chief (Mrs.) Obi."]) == "unknown"
}

test "a name isn't found at the start of a longer word or a possessive" {
  paragraph = each(
    "“Go,” said Moses’ mother.",
    "Moses' mother turned and said, “Go.”",
    "Moses’ mother sat down. “Go.”",
    "“Go,” said Ada\u{ad}obi.",
  )
  expect voices([paragraph]) == "unknown"
}

// A paragraph in which `person` is the subject of a tag or an action, or is addressed.
fn with_person(person: Str) -> Text {
  one_of([
    "“Go,” said {person}.",
    "“Go,” {person} whispered.",
    "Then {person} turned and said, “Go.”",
    "Then {person} sat down. “Go.”",
    "“Go,” said Ada. Then {person} frowned. “No.”",
    "“Go, {person}.”",
  ])
}

test "a possessive is read the same with or without its last s" {
  owner = each("Moses", "Felix", "Aziz", "the boss", "James")
  owned = each("mother", "aunt", "voice", "*own* son", "goat")
  apostrophe = each("’", "'")
  for _ in 0..10 {
    scene = "{opening_turns()}{with_person("{owner}{apostrophe}# {owned}")}\n\n“Why?”"
    short = scene.replace("#", "")
    expect (short, voices([short])) == (short, voices([scene.replace("#", "s")]))
  }
}

test "soft hyphens inside words change nobody's voice" {
  person = each("Ada", "Adaobi", "Dr. Okafor", "the tortoise", "Moses’ mother", "she")
  for _ in 0..20 {
    plain = "{opening_turns()}{with_person(person)}\n\n“Why?”"
    var hyphenated = "", is_in_word = false
    for c in plain.chars {
      is_letter = unicode.is_letter(c)
      if is_in_word and is_letter and Sim.below(3) == 0 { hyphenated.add("\u{ad}") }
      hyphenated.push_char(c)
      is_in_word = is_letter
    }

    expect (hyphenated, voices([hyphenated])) == (hyphenated, voices([plain]))
  }
}
