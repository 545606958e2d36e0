// Helpers for the tests that draw their scenes at random.
import sim

pub fn one_of(choices: [Str]) -> Text { copy choices[Sim.below(choices.size)] }

// Returns the words of a silence, in any case.
pub fn any_silence() -> Text {
  one_of([silent_or_silence(), two_word_silence(), two_word_silence()])
}

pub fn silent_or_silence() -> Text { in_any_case(one_of(["silent", "silence"])) }

pub fn two_word_silence() -> Text {
  denial = one_of(["no", "not", "didn’t", "won't", "hadn’t"])
  in_any_case(one_of([
    one_of(["said nothing", "says nothing", "kept quiet", "keeps quiet"]),
    "{denial} {one_of(["answer", "reply", "respond", "response", "say", "speak"])}",
  ]))
}

fn in_any_case(text: Str) -> Text { one_of([text, text, text.upper_ascii()]) }

pub table Marks   | open: Str | close: Str {
  double          | "“"       | "”"
  straight_double | "\""      | "\""
  single          | "‘"       | "’"
  straight_single | "'"       | "'"
  angle           | "«"       | "»"
  emphasized      | "*“"      | "”*"
}

// Puts quotation marks in place of < and >.
pub fn in_marks(scene: Str, marks: Marks) -> Text {
  scene.replace("<", marks.open).replace(">", marks.close)
}

// Up to two turns, for the speech that's being tried to follow on from.
pub fn opening_turns() -> Text {
  one_of(["", "“One,” said Emeka.\n\n", "“One,” said Ada.\n\n“Two,” said Emeka.\n\n"])
}

pub fn any_talkers() -> Text {
  one_of(["", "[[talking: Ada]]\n\n", "[[talking: Ada, Emeka]]\n\n", "[[talking: Ada, Tunde]]\n\n"])
}

fn any_narration() -> Text {
  one_of([
    "",
    "",
    "The fan turned. ",
    "The fan turned. ",
    one_of(["Ada sat. ", "Emeka rose. ", "Tunde came in. ", "Bola frowned. ", "I sat. "]),
    one_of(["She sat. ", "He rose. ", "She turned to Ada. ", "It was late and he was tired. "]),
    one_of(["Ada said nothing. ", "At the door Emeka turned. ", "Ada and Emeka laughed. "]),
    one_of(["Ada", "Emeka", "Tunde", "She", "He", "Bola"])
      + one_of([" offered him a chair. ", " asked the caller. ", " cut in. "]),
    one_of(["Silence. ", "There was no answer. ", "He kept quiet. ", "Emeka did not reply. "]),
    one_of(["Tunde broke the silence. ", "Ada was silent. ", "He was silent. "]),
  ])
}

fn any_speech() -> Text {
  person = one_of(["Ada", "Emeka", "Tunde", "Amaka", "she", "he", "she", "he", "the nurse"])
  words =
    one_of(["Go", "Go", "Go", one_of(["Go, Ada", "Go, Emeka", "Go, Tunde", "Ada", "Go.\n\n“Go"])])
  one_of([
    "“{words}.” ",
    "“{words}.” ",
    "“{words}.” ",
    "“{words},” {person} {one_of(["said", "said", "pointed out"])}. ",
    "Then {person} {one_of(["said", "replied", "said to Ada"])}, “{words}.” ",
    one_of(["[[Ada]] ", "[[Tunde]] ", "[[unknown]] ", "[[narrator]] ", "It was marked "])
      + "“{words}.” ",
  ])
}

// A conversation whose paragraphs have several speeches, with every kind of clue between them.
pub fn any_scene(talkers: Int) -> Text {
  names = if talkers == 1 {
    one_of(["Ada", "Ada", "Emeka", "I", "Chidi"])
  } else {
    one_of(["Ada, Emeka", "Ada, Amaka", "Emeka, Tunde", "I, Ada", "Chidi, Ada"])
  }

  var scene = "[[talking: {names}]]\n\n“Well.”"
  for _ in 0..=Sim.below(4) {
    scene.add("\n\n{any_narration()}")
    for _ in 0..=Sim.below(4) {
      scene.add(any_speech() + any_narration() + one_of(["", "", any_narration()]))
    }
  }

  scene
}

pub fn without_label(scene: Str) -> Text {
  copy (scene.cut_text("\n\n").1 else panic("the label has a paragraph after it"))
}
