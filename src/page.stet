// Lays a script out for the cast to read.
import unicode
import ./cast { Cast }
import ./script { Cue }
import ./speakers { Reason }

const indent = "    "
const page_width = 80

// Only the chapter's own words are indented.
pub fn text(cues: [Cue], cast: Cast) -> Text {
  var page = "", paragraph: Int? = none
  for cue in cues {
    piece = cue.piece
    words = unicode.words(piece.text)
    heading: Text = match piece.kind {
      :label(_) => continue
      :narration if words.is_empty() => continue
      :narration => "NARRATOR"
      :scene_break => "SCENE BREAK"
      :speech(_) => {
        name = unicode.upper(cast.name_of(cue.verdict.voice))
        "{name}  (line {piece.line}: {explain(cue.verdict.reason, cues, cast)})"
      }
    }

    if paragraph is some(last) and last != piece.paragraph { page.add("\n") }
    paragraph = piece.paragraph
    page.add("{heading}\n")
    add_wrapped(edit page, words)
  }

  page
}

pub fn explain(reason: Reason, cues: [Cue], cast: Cast) -> Text {
  match reason {
    :narration => "narration"
    :editor => "editor's label"
    :tag(words) => "speech tag \"{words}\""
    :continues(at) => "continues the speech on line {cues[at].piece.line}"
    :same_paragraph(at) => "same paragraph as the speech on line {cues[at].piece.line}"
    :turn_taking(earlier, latest) =>
      "taking turns, after lines {cues[earlier].piece.line} and {cues[latest].piece.line}"
    :action(words) => "action beside it, \"{words}\""
    :pronoun(pronoun) => "the only \"{pronoun.name}\" nearby"
    :clues_disagree => "the clues disagree"
    :answers(at) => "addressed by name in the turn on line {cues[at].piece.line}"
    :speaks_to(id) => "addresses {cast.members[id].name}, and nobody else is nearby"
    :rules_out(id) => "the clues point to {cast.members[id].name}, whom it addresses"
    :crowded => "more than two people could be speaking"
    :flawed(:no_opening_mark) => "an opening quotation mark is missing"
    :flawed(:no_closing_mark) => "a closing quotation mark is missing"
    :flawed(:mid_sentence) => "quoted in mid-sentence, so it may not be speech"
    :unclear_tag(words) => "\"{words}\" doesn't name one member of the cast"
    :no_clue => "nothing says who speaks"
  }
}

// Tells the editor where a label is needed. Returns none if nothing is unknown.
pub fn summary(cues: [Cue]) -> Text? {
  var lines = cues.filter(cue => cue.verdict.voice is :unknown).map(cue => "{cue.piece.line}")
  lines.dedup()
  if lines.is_empty() { return none }
  "the speaker is unknown on {if lines.size == 1 { "line" } else { "lines" }} {lines.join(", ")}"
}

fn add_wrapped(edit page: Text, words: [Str]) {
  var column = 0
  for word in words {
    width = unicode.display_width(word)
    if column > 0 and column + 1 + width > page_width {
      page.add("\n")
      column = 0
    }

    space = if column == 0 { indent } else { " " }
    page.add(space)
    page.add(word)
    column += space.size + width
  }

  if column > 0 { page.add("\n") }
}
