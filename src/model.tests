// Compares whole conversations with a slow model of the rules, in which each paragraph is one turn.
import sim
import ./reading { explained }

// What the rules say of a paragraph by itself. `clue` is empty if it has none.
table Paragraph | text: Str                        | voice: Str | clue: Str                                | is_stated: Bool | calls_third: Bool {
  plain         | "“Go.”"                          | ""         | ""                                       | false           | false
  mention       | "“Tunde is late.”"               | ""         | ""                                       | false           | false
  told_silence  | "“He said nothing.”"             | ""         | ""                                       | false           | false
  beside_thing  | "The fan turned. “Go.”"          | ""         | ""                                       | false           | false
  call          | "“Tunde, come!”"                 | ""         | ""                                       | false           | true
  ada_tag       | "“Go,” said Ada."                | "Ada"      | "speech tag \"said Ada\""                | true            | false
  ada_call      | "“Go, Tunde,” said Ada."         | "Ada"      | "speech tag \"said Ada\""                | true            | true
  emeka_label   | "[[Emeka]] “Go.”"                | "Emeka"    | "editor's label"                         | true            | false
  tunde_tag     | "“Go,” said Tunde."              | "Tunde"    | "speech tag \"said Tunde\""              | true            | false
  sign          | "[[narrator]] “Exit.”"           | "narrator" | "editor's label"                         | true            | false
  action        | "Emeka sat. “Go.”"               | "Emeka"    | "action beside it, \"Emeka sat\""        | false           | false
  pronoun       | "“Go,” she said."                | "Ada"      | "the only \"she\" of the two"            | false           | false
  address       | "“Go, Ada.”"                     | "Emeka"    | "addresses Ada, the other of the two"    | false           | false
  torn          | "“Go, Ada,” she said."           | "unknown"  | "the clues disagree"                     | false           | false
  thirds_action | "“Go.” Tunde sat."               | "unknown"  | "more than two people could be speaking" | false           | false
  rare_tag      | "Ada sat. “Go,” Emeka cut in."   | "Emeka"    | "speech tag \"Emeka cut in\""            | true            | false
  offer         | "“Go.” Ada offered him tea."     | "Ada"      | "action beside it, \"Ada offered him tea\"" | false        | false
  disputed      | "He sat. “Go.” Ada offered tea." | "unknown"  | "the clues disagree"                     | true            | false
  narration     | "It rained."                     | "narrator" | "narration"                              | true            | false
}

// Returns a paragraph's voice and reason, unless it's left to be counted.
fn settled(all: [Paragraph], at: Int) -> (Text, Text)? {
  if not all[at].is_stated and at > 0 and all[at - 1].calls_third {
    return ("unknown", "more than two people could be speaking")
  }

  if all[at].clue.is_empty() { none } else { (all[at].voice, all[at].clue) }
}

// Walks to the nearest settled turn in the run, changing speaker at each step. Returns who that
// makes the speaker at `from`, and the settled turn's line. `silences` has the position of each
// paragraph that a silence parts from the one above.
fn walked(all: [Paragraph], silences: [Int], from: Int, step: Int) -> (Text, Int)? {
  var at = from + step, is_same = false
  while 0 <= at < all.size and not silences.has(max(at, at - step)) {
    if settled(all, at) is some((voice, _)) {
      if voice != "Ada" and voice != "Emeka" { return none }
      return (if (voice == "Ada") == is_same { "Ada" } else { "Emeka" }, 3 + 2 * at)
    }

    at += step
    is_same = not is_same
  }

  none
}

fn modeled(all: [Paragraph], silences: [Int], at: Int) -> Text {
  if settled(all, at) is some((voice, reason)) { return "{voice}: {reason}" }
  match (walked(all, silences, at, -1), walked(all, silences, at, 1)) {
    (some((voice, above)), some((other, below))) => if voice == other {
      "{voice}: taking turns, between lines {above} and {below}"
    } else {
      "unknown: the turns don't add up between lines {above} and {below}"
    }
    (some((voice, line)), none) | (none, some((voice, line))) =>
      "{voice}: taking turns, counted from line {line}"
    (none, none) => "unknown: nothing says who speaks"
  }
}

test "a conversation is read as the model reads it" {
  for _ in 0..1000 {
    var all: List<Paragraph> = [:plain]
    for _ in 0..Sim.below(12) {
      paragraph: Paragraph = if Sim.below(3) == 0 { :plain } else { sim.one_of(Paragraph.all) }
      all.insert(Sim.below(all.size + 1), paragraph)
    }

    var texts = all.map(paragraph => copy paragraph.text), silences = List<Int>()
    for _ in 0..sim.one_of([0, 0, 1, 3]) {
      at = Sim.below(all.size)
      silence = sim.one_of(["There was silence.", "There was no answer."])
      is_before = Sim.below(2) == 0
      texts[at] = if is_before { "{silence} {texts[at]}" } else { "{texts[at]} {silence}" }
      silences.push(if is_before { at } else { at + 1 })
    }

    var expected = List<Text>()
    for at, paragraph in all {
      if paragraph is not :narration { expected.push(modeled(all, silences, at)) }
    }

    names = sim.one_of(["Ada, Emeka", "Emeka, Ada"])
    chapter = "[[talking: {names}]]\n\n" + texts.join("\n\n")
    expect (chapter, explained([chapter])) == (chapter, expected)
  }
}

// With only Ada talking, no other paragraph has any bearing on this one.
fn modeled_for_ada(paragraph: Paragraph) -> Text {
  if paragraph.is_stated { return "{paragraph.voice}: {paragraph.clue}" }
  match paragraph {
    :action | :thirds_action => "unknown: the clues disagree"
    :address | :torn => "unknown: the clues point to Ada, whom it addresses"
    else => "Ada: the only one talking"
  }
}

test "one person's talk is read as the model reads it" {
  for _ in 0..500 {
    var chapter = "[[talking: Ada]]\n\n“Hello?”", expected: List<Text> = [modeled_for_ada(:plain)]
    for _ in 0..Sim.below(12) {
      paragraph = sim.one_of(Paragraph.all)
      silence = sim.one_of(["", "", "There was no answer.", "Emeka said nothing."])
      text = sim.one_of(["{silence} {paragraph.text}", "{paragraph.text} {silence}"])
      chapter.add("\n\n{text.trim()}")
      if paragraph is not :narration { expected.push(modeled_for_ada(paragraph)) }
    }

    expect (chapter, explained([chapter])) == (chapter, expected)
  }
}
