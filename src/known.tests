// Each test draws scenes whose speaker is known from how they were made. The script may give up on
// a speech, unless the author has tagged it, but it mustn't give it to anybody else.
import ./cast
import ./drawing { one_of }
import ./english
import ./script

const people = cast.parse("Ada (she)\nEmeka (he)\nTunde (he): the tortoise\nNgozi (she)")

// Whoever would get a speech after this by taking turns is Ada.
const adas_turn = "“One,” said Ada.\n\n“Two,” said Emeka.\n\n"

fn last_voice(chapter: Str) -> Text {
  last = script.make(chapter, people).last_where(cue => cue.piece.kind is :speech(_))
    else return "nobody"
  copy people.name_of(last.verdict.voice)
}

test "a tag is followed wherever it stands, with any verb of speaking" {
  (person, voice) = each(
    ("Emeka", "Emeka"),
    ("the tortoise", "Tunde"),
    ("Bola", "unknown"),
    ("the nurse", "unknown"),
  )
  for verb in english.speech_verbs {
    if verb.ends_with("ing") or verb == "told" { continue }
    capitalized = verb[..1].upper_ascii() + verb[1..]
    first = one_of(["Ada said, “Come,”", "“Come,” said Ada,", "“Come,” Ada said"])
    link = one_of(["and", "but", "and then", "while"])
    for paragraph in [
      "“Go{one_of(["?", "!", ","])}” {one_of([verb, capitalized])} {person}.",
      "“Go,” {person} {verb}.",
      "{first} {link} {person} {verb}, “Go.”",
    ] {
      expect (paragraph, last_voice(adas_turn + paragraph)) == (paragraph, copy voice)
    }
  }
}
