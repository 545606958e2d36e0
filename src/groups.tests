// A line that several people say is unknown.
import ./drawing { one_of }
import ./reading { adas_turn, last, last_voice }

test "a line that several people say isn't the first one's" {
  tag = each("said Ada and her mother", "said Ada, Chidi and Emeka")
  expect last(["“Amen,” {tag}."]) == "unknown: \"{tag}\" doesn't name one member of the cast"
  expect last(["“Sit,” said Ada and her mother sat."]) == "Ada: speech tag \"said Ada\""
}

fn anybody_else() -> Text {
  one_of([
    "Emeka",
    "the tortoise",
    "I",
    "he",
    "Bola",
    "Mrs. Obi",
    "her mother",
    "Emeka’s mother",
    "her aged father",
    "her brother Emeka",
    "the mechanic",
    "the children",
    "her two sisters",
    "all the others",
    "the whole congregation",
    "the rest of the family",
    "the man at the gate",
    "everyone else",
    "two men",
  ])
}

test "a tag's list of people is unknown if it ends the sentence, and not if a verb does" {
  for _ in 0..200 {
    start = one_of(["“Amen,” said Ada", "“Amen!” cried Ada", "“Amen” sang Ada"])
    middle = one_of(["", ", {anybody_else()}", ", {anybody_else()}, {anybody_else()}"])
    end = one_of([".", "", ". It rained."])
    chorus = "{start}{middle}{one_of(["", ","])} and {anybody_else()}{end}"
    expect (chorus, last_voice(adas_turn + chorus)) == (chorus, "unknown")

    deed = one_of(["sat", "nodded", "drank", "called the nurse", "hit Emeka", "swam after them"])
    alone = "{start}{middle}, and {anybody_else()} {deed}."
    expect (alone, last_voice(alone)) == (alone, "Ada")
  }
}

test "a tag keeps its one speaker when what follows isn't a list of people" {
  rest = each(
    " and left",
    " and hugged her mother",
    " and that helped",
    " and her heart sank",
    " and the door shut",
    " and the dogs bit children",
    ", and left",
    ", his mother",
    ", Emeka’s sister",
    ", pale and tired",
    ", hugging Tunde and Emeka",
    ", her back to Tunde and Emeka",
    ", the mother of Tunde and Emeka",
    ", her eyes on Tunde and Emeka",
    " to Tunde and Emeka",
  )
  expect last_voice("“Go,” said Ada{rest}.") == "Ada"
}
