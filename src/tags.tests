// Which narration is a speech's tag, and whom it names.
import sim
import server/scenarios
import ./drawing { any_talkers, one_of }
import ./main { expect_script }
import ./reading { adas_turn, last, last_voice, two_turns, voices }

test "a tag names the speaker" {
  paragraph = each(
    "“Go,” said Ada.",
    "“Go,” Ada said to Emeka.",
    "“Go”, said Dr. Okafor, and left.",
    "“Go!” the doctor quickly added.",
    "“Why?” Adaeze asked Emeka.",
    "“Go.” Ada said softly.",
    "“Go,” Ada smiled.",
    "“Go,” said *Ada* and left.",
    "Ada told Emeka, “Go.”",
    "Emeka sat. Then Ada said: “Go.”",
    "Turning to Emeka, Ada said, “Go.”",
    "Ada turned to Emeka and said, “Go.”",
    "When Emeka came in, Ada said “go” and left.",
    "Ada said:\n\n“Go.”",
  )
  expect last([paragraph]).starts_with("Ada: speech tag")
}

expect last(["“Go,” said\nDr. Okafor crossly."]) == "Ada: speech tag \"said Dr. Okafor\""
expect last(["“No,” Ada turned away, sighing."]) == "Ada: speech tag \"Ada turned away\""
expect last(["“Go,” said Chief Obi."]) == "Emeka: speech tag \"said Chief Obi\""
expect voices(["“Go,” said Mama Ada."]) == "Ngozi"

test "a tag is followed wherever it stands, with any verb of speaking" {
  (person, voice) = each(
    ("Emeka", "Emeka"),
    ("the tortoise", "Tunde"),
    ("Bola", "unknown"),
    ("the nurse", "unknown"),
  )
  for verb in english.speech_verbs {
    if verb.ends_with("ing") or verb == "told" { continue }
    capitalized = verb[..1].upper_ascii() + verb[1..]
    first = one_of(["Ada said, “Come,”", "“Come,” said Ada,", "“Come,” Ada said"])
    link = one_of(["and", "but", "and then", "while"])
    for paragraph in [
      "“Go{one_of(["?", "!", ","])}” {one_of([verb, capitalized])} {person}.",
      "“Go,” {person} {verb}.",
      "{first} {link} {person} {verb}, “Go.”",
    ] {
      expect (paragraph, last_voice(adas_turn + paragraph)) == (paragraph, copy voice)
    }
  }
}

test "a tag isn't missed because it has a capital, or shares a sentence with another speech" {
  expect voices([two_turns, "“Three?” Shouted Emeka."]) == "Ada Emeka Emeka"
  expect voices([two_turns, "“Three!” Cried the nurse."]) == "Ada Emeka unknown"
  expect voices(["Ada said “Hello,” and Emeka said “Bye.”"]) == "Ada Emeka"
  expect voices(["Ada said “Hello,” and then added “Bye.”"]) == "Ada Ada"
}

expect last(["“Go!” {each("Said", "Asked")} Ada."]).starts_with("Ada: speech tag")

test "narration between two speeches tags the right one" {
  expect voices(["“Go!” Emeka replied, “Never.”"]) == "unknown Emeka"
  expect voices(["“Go!” Emeka replied:", "“Never.”"]) == "unknown Emeka"
  expect voices(["“Go,” said Ada, and Emeka replied, “Never.”"]) == "Ada Emeka"
}

test "the halves of a speech share their tag past its subject's own pronoun" {
  tag = each("said Ada", "Ada said")
  expect last_voice("“Go,” {tag}, her hands shaking, and added, “now.”") == "Ada"
}

test "a tag that's about somebody else doesn't give a line to a name in it" {
  paragraph = each(
    "“Go,” said Bola.",
    "“Go!” Bola shouted at Ada.",
    "“Go!” The driver shouted.",
    "“Go,” said Mama.",
    "“Go,” said Mama Emeka.",
    "“Go,” Mrs. Obi said.",
    "“Go,” said Obi Nwosu.",
    "“Go,” said Ada’s mother.",
    "“Go,” said Ada and Emeka.",
    "“Go,” Ada and Emeka said.",
    "“Go,” Ada was told.",
    "“Go,” Ada heard him say.",
    "Emeka and Ada said, “Go.”",
    "The man beside Ada said, “Go.”",
    "Ada looked at Emeka, who said, “Go.”",
    "Ada knocked, and a woman came out and said, “Go.”",
    "Ada said, “Go,” said Emeka.",
  )
  expect last([paragraph]).ends_with("doesn't name one member of the cast")
}

// The start of a paragraph whose next speech would be Ada's, if nothing else were said of it.
fn ada_goes_on() -> Text {
  one_of([
    "Ada opened the door. ",
    "“Come,” said Ada. ",
    "“Come,” said Ada. It rained. ",
    "[[Ada]] “Come.” She sat. ",
  ])
}

fn with_comma() -> Text { one_of(["“No,”", "“No”,", "‘No,’", "“*No,*”", "_“No,”_"]) }

test "a speech's own sentence outranks whatever came before it, whichever verb it has" {
  for _ in 0..600 {
    lead = any_talkers() + one_of(["", adas_turn]) + ada_goes_on()
    verb = one_of(["pointed out", "cut in", "noted", "went on", "put in", "rasped"])
    deed = one_of([
      "{one_of(["", "quickly ", "had "])}{verb}",
      one_of(["points out", "wanted to know", "managed to say", "was saying", "turned and said"]),
    ])
    rest = one_of([
      "",
      " to Ada",
      ", and sat",
      " after a silence",
      " before Ada could reply",
      " when he heard her",
    ])
    (person, voice) = sim.one_of([
      ("Emeka", "Emeka"),
      ("the tortoise", "Tunde"),
      ("I", "Kambili"),
      ("Bola", "unknown"),
      ("Emeka and Tunde", "unknown"),
      ("Emeka, Tunde and I", "unknown"),
    ])
    tag = one_of(["{person} {deed}{rest}", "{person}, smiling, {deed}{rest}", "{verb} {person}"])
    chapter = "{lead}{with_comma()} {tag}."
    expect (chapter, last_voice(chapter)) == (chapter, copy voice)

    by_pronoun = "{lead}{one_of([with_comma(), "“No!”"])} he {deed}{rest}."
    expect (by_pronoun, last_voice(by_pronoun)) != (by_pronoun, "Ada")
  }
}

test "a silence or a verb of hearing after a comma gives its subject no line" {
  deed = each(
    "said nothing",
    "kept quiet",
    "was silent",
    "stood as silent as a stone",
    "turned away and kept quiet",
    "heard",
    "could hear",
    "was listening",
  )
  expect last_voice("{ada_goes_on()}“No,” Emeka {deed}.") == "Ada"
}

test "a verb of speaking after a comma isn't given to somebody who is only spoken to" {
  deed = each("was told", "was gently reminded", "heard her say", "let Tunde say", "did not reply")
  expect last_voice("{ada_goes_on()}“No,” Emeka {deed}.") == "unknown"
}

test "a name or pronoun with any verb is a tag after a comma" with scenarios {
  chapter = """
    Ada opened the door. “You are late,” Emeka pointed out.

    * * *

    “Go,” said Ada. “No,” Emeka cut in.

    * * *

    Ada opened the door. “You are late,” he noted.

    * * *

    “Go,” Emeka heard her say.
    """
  script = """
    NARRATOR
        Ada opened the door.
    EMEKA  (line 1: speech tag "Emeka pointed out")
        “You are late,”
    NARRATOR
        Emeka pointed out.

    SCENE BREAK
        * * *

    ADA  (line 5: speech tag "said Ada")
        “Go,”
    NARRATOR
        said Ada.
    EMEKA  (line 5: speech tag "Emeka cut in")
        “No,”
    NARRATOR
        Emeka cut in.

    SCENE BREAK
        * * *

    NARRATOR
        Ada opened the door.
    UNKNOWN  (line 9: the clues disagree)
        “You are late,”
    NARRATOR
        he noted.

    SCENE BREAK
        * * *

    UNKNOWN  (line 13: "Emeka heard her say" doesn't name one member of the cast)
        “Go,”
    NARRATOR
        Emeka heard her say.

    """
  expect_script(chapter, script, unknown: "lines 9, 13")
}

test "a tag reaches past a colon and through emphasis, and called is none for a nickname"
    with scenarios {
  chapter = """
    Ada said:

    “Sit down.”

    “*No,*” cut in Emeka.

    Tunde called him “Professor.”
    """
  script = """
    NARRATOR
        Ada said:

    ADA  (line 3: speech tag "Ada said")
        “Sit down.”

    EMEKA  (line 5: speech tag "cut in Emeka")
        “*No,*”
    NARRATOR
        cut in Emeka.

    NARRATOR
        Tunde called him
    UNKNOWN  (line 7: quoted in mid-sentence, so it may not be speech)
        “Professor.”

    """
  expect_script(chapter, script, unknown: "line 7")
}
