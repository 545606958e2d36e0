// How a chapter is typed doesn't change who speaks. Each test writes one scene in two ways, and
// compares the scripts.
import sim
import unicode
import ./drawing { one_of, opening_turns }
import ./reading { voices }

// A paragraph in which `person` is the subject of a tag or an action, or is addressed.
fn with_person(person: Str) -> Text {
  one_of([
    "“Go,” said {person}.",
    "“Go,” {person} whispered.",
    "Then {person} turned and said, “Go.”",
    "Then {person} sat down. “Go.”",
    "“Go,” said Ada. Then {person} frowned. “No.”",
    "“Go, {person}.”",
  ])
}

test "a possessive is read the same with or without its last s" {
  owner = each("Moses", "Felix", "Aziz", "the boss", "James")
  owned = each("mother", "aunt", "voice", "*own* son", "goat")
  apostrophe = each("’", "'")
  for _ in 0..10 {
    scene = "{opening_turns()}{with_person("{owner}{apostrophe}# {owned}")}\n\n“Why?”"
    short = scene.replace("#", "")
    expect (short, voices([short])) == (short, voices([scene.replace("#", "s")]))
  }
}

test "soft hyphens inside words change nobody's voice" {
  person = each("Ada", "Adaobi", "Dr. Okafor", "the tortoise", "Moses’ mother", "she")
  for _ in 0..20 {
    plain = "{opening_turns()}{with_person(person)}\n\n“Why?”"
    var hyphenated = "", is_in_word = false
    for c in plain.chars {
      is_letter = unicode.is_letter(c)
      if is_in_word and is_letter and Sim.below(3) == 0 { hyphenated.add("\u{ad}") }
      hyphenated.push_char(c)
      is_in_word = is_letter
    }

    expect (hyphenated, voices([hyphenated])) == (hyphenated, voices([plain]))
  }
}
