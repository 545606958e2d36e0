// A new sentence with a verb of speaking is the tag of the speech before it, or only a possible
// one.
import sim
import server/scenarios
import ./drawing { one_of }
import ./english
import ./main { expect_script }
import ./reading { disagree, last, voices }

const talkers: List<Text> = [
  "",
  "[[talking: Ada]]\n\n",
  "[[talking: Emeka]]\n\n",
  "[[talking: Ada, Emeka]]\n\n",
  "[[talking: Ada, Tunde]]\n\n",
]

fn any_verb() -> Text {
  sim.one_of(english.speech_verbs.keys().filter(verb => not verb.ends_with("ing")))
}

// A verb, with any adverb and listener.
fn speaking(verb: Str) -> Text {
  listener = one_of(["", " him", " her", " them", " Tunde", " Bola", " Mrs. Obi"])
  one_of(["", "then "]) + verb + one_of([listener, "{listener} softly", " softly{listener}"])
}

// The same, with words after it that make it no tag.
fn more_than_speaking(verb: Str) -> Text {
  speaking(verb)
    + one_of([" a chair", " his sister", " the news", " across the room", " her own cup"])
}

test "it's a tag if punctuation or a word such as with comes after the listener" {
  for _ in 0..500 {
    lead = sim.one_of(talkers) + one_of(["", "Emeka came in. ", "“Go,” said Emeka. "])
    end = one_of([".", ", and sat.", " with a smile.", " from the step."])
    chapter = "{lead}“No{one_of([".", "?", "!"])}” Ada {speaking(any_verb())}{end}"
    expect (chapter, last([chapter]).starts_with("Ada: speech tag")) == (chapter, true)
  }
}

test "otherwise nobody gets a speech that the paragraph had given to somebody else" {
  for _ in 0..500 {
    lead = sim.one_of(talkers) + one_of([
      "Emeka came in. ",
      "Emeka came in. It was late. ",
      "He came in. ",
      "The nurse came in. ",
      "Ada sat. Emeka came in. ",
      "“Go,” said Ada. Emeka rose. ",
      "“Go,” said Emeka. ",
      "“Go,” said Tunde. It rained. ",
      "“Go,” said the nurse. ",
      "[[Emeka]] “Go,” Ada said. ",
      "He asked, ",
    ])
    chapter = "{lead}“No.” Ada {more_than_speaking(any_verb())}."
    expect (chapter, last([chapter])) == (chapter, copy disagree)
  }
}

test "and where the paragraph hadn't, it counts as any other action does" {
  for _ in 0..500 {
    lead = sim.one_of(talkers)
      + one_of(["", "“One,” said Ada.\n\n“Two,” said Emeka.\n\n"])
      + one_of([
        "",
        "It rained. ",
        "Ada came in. ",
        "Emeka sat. Ada came in. ",
        "Emeka said nothing. ",
        "“Go,” said Ada. ",
        "“Go,” said Emeka. Ada rose. ",
        "[[Ada]] “Go,” Emeka said. ",
        "Emeka said, ",
      ])
    scene = "{lead}“No.” Ada {more_than_speaking("%")}.\n\n“Why?”"
    chapter = scene.replace("%", any_verb())
    expect (chapter, voices([chapter])) == (chapter, voices([scene.replace("%", "handed")]))
  }
}

test "a pronoun or a stranger can be the one who may have spoken" {
  lead = each(talkers) + each("Ada froze. ", "“Go,” said Ada. ")
  next = each(
    "He asked the caller",
    "She offered Ada a chair",
    "Bola told him the news",
    "The nurse asked his name",
    "Emeka pressed Ada’s hand",
    "Emeka began to cry",
    "Emeka asked his sister, but she said nothing",
  )
  expect last(["{lead}“Who?” {next}."]) == disagree
}

test "a silence, a thing or the same person's pronoun leaves the speech where it was" {
  next = each(
    "Emeka said nothing",
    "Emeka offered no reply",
    "Emeka offered her no answer",
    "Silence greeted the question",
    "She asked the caller",
  )
  expect voices(["{each("", "[[talking: Ada]]\n\n")}Ada froze. “Who?” {next}."]) == "Ada"
}

test "a pronoun before the speech is somebody else if the turns say so" {
  turns = "“One,” said Amaka.\n\n“Two,” said Ada.\n\n"
  expect last([
    "{each("", "[[talking: Ada, Amaka]]\n\n")}{turns}She rose. “No.” Ada offered him a chair.",
  ]) == disagree
}

test "a speech in doubt stops the count, and no later tag is carried back to it" {
  start = "[[talking: Ada, Emeka]]\n\n“Go,” said Emeka. “Now.” Ada continued her work."
  expect voices(["{start}\n\n“Why?”"]) == "Emeka unknown unknown"
  expect voices(["{start} “Sit,” said Ada."]) == "Emeka unknown Ada"
}

test "a tag after a speech doesn't outrank somebody else's before it" {
  person = each("Emeka", "The nurse", "Bola", "Ada’s mother", "He")
  tag = each("Ada told her", "Ada answered", "Ada said with a smile")
  expect voices(["{each(talkers)}{person} asked, “What is your name?” {tag}."]) == "unknown"
  expect voices(["Ada asked, “Why?” {each("The nurse", "He")} told her."]) == "Ada"
  expect voices(["“Go,” said the nurse. “Now.\n\n“No,” said Emeka."]) == "unknown unknown unknown"
}

test "a sentence that isn't about the speech isn't its tag" {
  narration = each(
    "Ada said nothing.",
    "Ada was calling.",
    "Ada thought about it.",
    "Ada began to cry.",
    "Ada laughed.",
  )
  expect not last(["“Go!” {narration}"]).contains("speech tag")
}

test "the sentence after a speech is a tag, or else only an action" with scenarios {
  chapter = """
    Emeka came in. “I am tired.” Ada offered him a chair.

    * * *

    Ada opened the door. “Where were you?” Emeka asked his sister.

    * * *

    Ada opened the door. “Where were you?” Emeka asked her from the step.

    * * *

    The nurse asked, “What is your name?” Ada told her.

    * * *

    “Sit down.” Ada offered him a chair.

    * * *

    Ada opened the door. “Where were you?” Emeka said nothing.
    """
  script = """
    NARRATOR
        Emeka came in.
    UNKNOWN  (line 1: the clues disagree)
        “I am tired.”
    NARRATOR
        Ada offered him a chair.

    SCENE BREAK
        * * *

    NARRATOR
        Ada opened the door.
    UNKNOWN  (line 5: the clues disagree)
        “Where were you?”
    NARRATOR
        Emeka asked his sister.

    SCENE BREAK
        * * *

    NARRATOR
        Ada opened the door.
    EMEKA  (line 9: speech tag "Emeka asked")
        “Where were you?”
    NARRATOR
        Emeka asked her from the step.

    SCENE BREAK
        * * *

    NARRATOR
        The nurse asked,
    UNKNOWN  (line 13: "The nurse asked … Ada told" doesn't name one member of the cast)
        “What is your name?”
    NARRATOR
        Ada told her.

    SCENE BREAK
        * * *

    ADA  (line 17: action beside it, "Ada offered him a chair")
        “Sit down.”
    NARRATOR
        Ada offered him a chair.

    SCENE BREAK
        * * *

    NARRATOR
        Ada opened the door.
    ADA  (line 21: action beside it, "Ada opened the door")
        “Where were you?”
    NARRATOR
        Emeka said nothing.

    """
  expect_script(chapter, script, unknown: "lines 1, 5, 13")
}

test "a possible tag that clashes with the paragraph's speaker leaves nothing to count from"
    with scenarios {
  chapter = """
    [[talking: Ada, Emeka]]

    “Go,” said Emeka. “Now.” Ada continued her work.

    “Why?”
    """
  script = """
    EMEKA  (line 3: speech tag "said Emeka")
        “Go,”
    NARRATOR
        said Emeka.
    UNKNOWN  (line 3: the clues disagree)
        “Now.”
    NARRATOR
        Ada continued her work.

    UNKNOWN  (line 5: nothing says who speaks)
        “Why?”

    """
  expect_script(chapter, script, unknown: "lines 3, 5")
}
