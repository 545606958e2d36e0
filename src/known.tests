// Each test draws scenes whose speaker is known from how they were made. The script may give up on
// a speech, unless the author has tagged it, but it mustn't give it to anybody else.
import ./drawing { one_of }
import ./reading { adas_turn, last_voice }

test "a name is an address after any ordinary sentence, or the words that lead up to one" {
  var speeches: List<Text> = ["But Ada, why?", "Now Ada, sit.", "Listen Ada.", "How are you Ada?"]
  for verb in ["Tell", "Believe", "Look at", "Is it for", "They saw"] {
    for object in ["me", "us", "him", "her", "them", "it", "you", "him and I", "this", "the goat"] {
      speeches.push("{verb} {object}, Ada{one_of([".", "?", ", and go.", " dear."])}")
    }
  }

  for speech in speeches {
    expect (speech, last_voice("{adas_turn}“{speech}”")) == (speech, "unknown")

    // Before "and", the name could be one of a list, so she isn't sure to answer.
    answerer = if speech.contains("Ada, and") { "unknown" } else { "Ada" }
    expect (speech, last_voice("“{speech}” said Tunde.\n\n“Yes?”")) == (speech, answerer)
  }
}

test "a speaker can give their own name, and can ask about somebody" {
  speech =
    each("It’s me, Ada.", "It is I, Ada.", "It’s only me, Ada.", "I, Ada, swear.", "And Ada?")
  expect last_voice("{adas_turn}“{speech}”") == "Ada"
}
