// Where [[talking: …]] can stand, what it can say, and how long it lasts.
import sim
import server/scenarios
import ./cast
import ./drawing { one_of }
import ./input { Mistake }
import ./layout
import ./main { expect_script }
import ./page
import ./script

const people = cast.parse("Ada (she): Dr. Okafor\nEmeka (he): Chief\nTunde (he): Chief")
const labels: List<Text> = ["[[talking: Ada, Emeka]]", "[[talking: Ada]]"]

fn printed(chapter: Str, style: layout.Style? = none) -> Text {
  page.text(script.make(chapter, people, style), people)
}

// The page without its line numbers and reasons.
fn outline(chapter: Str) -> List<Text> {
  printed(chapter).lines().map(line => copy line.cut('(').0)
}

test "the label takes any names in any case, and isn't printed" {
  label = each(labels)
  line = each(
    label,
    "  [[ Talking : dr okafor,EMEKA ]]\u{a0}",
    "[[TALKING:Tunde , Ada]]",
    "[[Talking:dr okafor ]]",
  )
  expect outline("{each("", "\n\n")}{line}\n\n“Go,” said Ada.\n\n[[talking: Anyone]]")
    == outline("“Go,” said Ada.")
}

test "a label that doesn't name one character or two different ones is refused" {
  names = each(
    "",
    " ",
    "Bola",
    "Chief",
    "narrator",
    "unknown",
    "Ada,",
    ", Ada",
    "Ada, Ada",
    "Ada, Dr. Okafor",
    "Ada and Emeka",
    "Ada, Emeka, Tunde",
    "Ada, Bola",
    "Ada, Chief",
    "Ada, narrator",
    "unknown, Ada",
    "Ada, anyone",
  )
  above = each("\n\n", "It rained.\n\n")
  expect printed("{above}[[talking: {names}]]\n\n“Go.”") fails Mistake { line: 3, .. }
}

test "a label that shares its line is refused" {
  label = each(labels)
  line = each(
    "{label} “Go.”",
    "“Go.” {label}",
    "“Go {label} now.”",
    "{label} It rained.",
    "{label} {label}",
    "{label}.",
    "* * * {label}",
    "# Two {label}",
    "[[talking: Ada,\nEmeka]]",
  )
  _ = printed("It rained.\n\n{line}\n\n“Go.”") catch mistake {
    expect mistake.line == 3 and mistake.message.contains("a line of its own")
    return
  }

  expect false
}

test "a label inside a paragraph is refused" {
  label = each(labels)
  chapter =
    each("It was late\nand the\n{label}\nrain fell.", "“It is late\nand the\n{label}\nrain falls.”")
  expect printed("{chapter}\n\n“Go.”") fails Mistake { line: 3, .. }
}

test "the style decides whether a label between two lines is inside a paragraph" {
  label = each(labels)
  chapter = "“Go,” said Ada.\n{label}\n“No,” said Emeka.\n\nIt rained."
  expect printed(chapter, :wrapped) fails Mistake { line: 2, .. }
  expect printed(chapter, :lines).contains("EMEKA  (line 3:")
}

test "a label inside a continued speech or a song is refused" {
  label = each(labels)
  (start, end) = each(
    ("It rained.\n\nAda said, “One.", "“Two.”"),
    ("“One.\n\n“Two.", "  Three.”"),
    ("It rained.\n\n[[Ada]] “Abide,", "Fast falls,\n\nAmen.”"),
    ("[[Ada]] “Abide,\n\nFast falls,", "The darkness,\n\nAmen.”"),
    ("[[Ada]] “Abide,\n\nFast falls,", "Amen.”"),
  )
  expect printed("{start}\n\n{label}\n\n{end}\n\n“Go.”") fails Mistake { line: 5, .. }
}

test "a label can follow an open speech that nothing continues, or a colon" {
  label = each(labels)
  (start, end) = each(
    ("Ada said, “One.", "[[Emeka]] “Two.”"),
    ("[[Ada]] “One.", "It rained.\n\n“Two,” said Emeka."),
    ("Ada said:", "“Go.”"),
  )
  expect outline("{start}\n\n{label}\n\n{end}") == outline("{start}\n\n{end}")
}

test "a scene break that's only a gap stays on its side of a label" {
  label = each(labels)
  (above, below, is_break_first) =
    each(("\n\n\n", "\n\n", true), ("\n\n\n", "\n\n\n", true), ("\n\n", "\n\n\n", false))
  kinds = layout.blocks("One.\n\nTwo.{above}{label}{below}Three.").map(block => block.kind)
  expect (kinds[2], kinds[3])
    == if is_break_first { (:scene_break, :talking) } else { (:talking, :scene_break) }
}

test "labels never make or hide a scene break, or move a paragraph" {
  for _ in 0..300 {
    label = sim.one_of(labels)
    usual = 1 + Sim.below(3)
    is_wrapped = usual > 1 and Sim.below(2) == 0
    var plain = "It began.", labeled = "It began."
    for _ in 0..=Sim.below(6) {
      gap = "\n".repeat(usual + sim.one_of([0, 0, 0, 1, 2]))
      other = one_of(["", "It rained.", "* * *", "Chapter Two"])
      speech = if is_wrapped { "“Go to the\nmarket,” said Ada." } else { "“Go,” said Ada." }
      before = if other.is_empty() { "" } else { "{gap}{other}" }
      plain.add("{before}{gap}{speech}")

      // The editor may put blank lines under the label, as far as the usual gap.
      line = one_of(["", label + "\n".repeat(1 + Sim.below(usual))])
      labeled.add("{before}{gap}{line}{speech}")
    }

    expect (labeled, outline(labeled)) == (labeled, outline(plain))
  }
}

test "turns start afresh after a conversation" {
  label = each(labels)
  chapter = "{label}\n\n“One,” said Ada.\n\n“Two, Ada,” said Emeka.\n\n[[talking: anyone]]\n\n"
  expect printed(chapter + each("“Go.”", "“Go,” she said.", "“Go, Ada.”"))
    .contains("UNKNOWN  (line 9: nothing says who speaks)")
}

test "a conversation with no speech in it is refused" {
  label = each(labels)
  inside = each("", "It rained.\n\n", "She read [[narrator]] “Emma” twice.\n\n")
  end = each("* * *\n\n", "Chapter Two\n\n", "\n", "{label}\n\n", "[[talking: anyone]]\n\n")
  rest = each("", "{end}“No,” said Emeka.\n\nOne.\n\nTwo.")
  expect printed("“Go,” said Ada.\n\n{label}\n\n{inside}{rest}") fails Mistake { line: 3, .. }
}

test "anyone is refused with no conversation to end" {
  label = each(labels)
  above = each(
    "One.\n\nTwo.\n\nThree.\n\n",
    "{label}\n\n“Go.”\n\n* * *\n\n",
    "{label}\n\n“Go.”\n\n[[talking: anyone]]\n\n",
  )
  expect printed("{above}[[talking: anyone]]\n\n“Go.”") fails Mistake { line: 7, .. }
}

test "a conversation ends at a scene break or the next label" with scenarios {
  chapter = """
    [[talking: Ada, Emeka]]

    “Good night.”

    * * *

    “Morning,” said Ada.

    “Is it?”

    [[talking: Ada, Tunde]]

    “Any bread?”

    “None,” he said.

    [[talking: anyone]]

    “Then buy some.”
    """
  script = """
    UNKNOWN  (line 3: nothing says who speaks)
        “Good night.”

    SCENE BREAK
        * * *

    ADA  (line 7: speech tag "said Ada")
        “Morning,”
    NARRATOR
        said Ada.

    UNKNOWN  (line 9: nothing says who speaks)
        “Is it?”

    ADA  (line 13: taking turns, counted from line 15)
        “Any bread?”

    TUNDE  (line 15: the only "he" of the two)
        “None,”
    NARRATOR
        he said.

    UNKNOWN  (line 19: nothing says who speaks)
        “Then buy some.”

    """
  expect_script(chapter, script, unknown: "lines 3, 9, 19")
}

test "a label with one name and a label with two end each other" with scenarios {
  chapter = """
    [[talking: Ada, Emeka]]

    “Call him,” said Ada.

    “I will.”

    [[talking: Emeka]]

    “Good evening.”

    “Yes, I can hold.”

    [[talking: Ada, Emeka]]

    “Well?”

    “He is out,” he said.

    [[talking: Tunde]]

    “Food don ready.”

    [[talking: anyone]]

    “Later.”
    """
  script = """
    ADA  (line 3: speech tag "said Ada")
        “Call him,”
    NARRATOR
        said Ada.

    EMEKA  (line 5: taking turns, counted from line 3)
        “I will.”

    EMEKA  (line 9: the only one talking)
        “Good evening.”

    EMEKA  (line 11: the only one talking)
        “Yes, I can hold.”

    ADA  (line 15: taking turns, counted from line 17)
        “Well?”

    EMEKA  (line 17: the only "he" of the two)
        “He is out,”
    NARRATOR
        he said.

    TUNDE  (line 21: the only one talking)
        “Food don ready.”

    UNKNOWN  (line 25: nothing says who speaks)
        “Later.”

    """
  expect_script(chapter, script, unknown: "line 25")
}
