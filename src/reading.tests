// Helpers that read a chapter and say who gets each speech, with the cast that most tests share.
import unicode
import ./cast
import ./letters
import ./page
import ./script

// Bola isn't in it, two people are called Mama, and Chidi has no pronoun.
pub const people = cast.parse("""
  Ada (she): Adaeze, Dr. Okafor, the doctor
  Emeka (he): Chief, Obi
  Tunde (he): the tortoise
  Amaka (she)
  Ngozi (she): Mama, Mama Ada, Felix’s aunt
  Patience (she): Mama
  Kambili (she): I
  Moses (he): Felix, Aziz, the boss
  Chidi
  """)

// Whoever would get a speech after this by taking turns is Ada.
pub const two_turns = "“One,” said Ada.\n\n“Two,” said Emeka."

pub const ada_and_emeka = "[[talking: Ada, Emeka]]"
pub const only_ada = "[[talking: Ada]]"

pub const crowded = "unknown: more than two people could be speaking"
pub const disagree = "unknown: the clues disagree"
pub const no_clue = "unknown: nothing says who speaks"

pub fn talking(names: Str) -> Text { "[[talking: {names}]]" }

// Returns each speech's voice and reason. Paragraphs of one line are on lines 1, 3, 5 and so on.
pub fn explained(paragraphs: [Str]) -> List<Text> {
  chapter = paragraphs.join("\n\n")
  cues = script.make(chapter, people)
  cues
    .filter(cue => cue.piece.kind is :speech(_))
    .map(
      cue => "{people.name_of(cue.verdict.voice)}: {page.explain(cue.verdict.reason, cues, people)}"
    )
}

// Returns the last speech's voice and reason.
pub fn last(paragraphs: [Str]) -> Text {
  explained(paragraphs).last() else panic("there's no speech")
}

pub fn voice_list(paragraphs: [Str]) -> List<Text> {
  explained(paragraphs).map(verdict => copy verdict.cut(':').0)
}

pub fn voices(paragraphs: [Str]) -> Text { voice_list(paragraphs).join(" ") }

pub fn last_voice(chapter: Str) -> Text { voice_list([chapter]).last() else "nobody" }

pub const adas_turn = "{two_turns}\n\n"

// The text of each speech, without quotation marks or apostrophes.
pub fn spoken(chapter: Str) -> List<Text> {
  script.make(chapter, people)
    .filter(cue => cue.piece.kind is :speech(_))
    .map(cue => unicode.split_where(cue.piece.text, c => letters.is_quotation_mark(c)).join(""))
}

// The words that a voice reads, with a space between each two.
pub fn read_by(voice: Str, chapter: Str) -> Text {
  script.make(chapter, people)
    .filter(cue => cue.piece.kind is :speech(_) and people.name_of(cue.verdict.voice) == voice)
    .map(cue => unicode.words(cue.piece.text).join(" "))
    .join(" ")
}
