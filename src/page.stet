// Lays a script out for the cast to read.
part proofs/page

import unicode
import ./cast { Cast }
import ./script { Cue }
import ./verdicts { Reason }

const indent = "    "
const page_width = 80

// The words on a page's indented lines, which are the ones that the cast reads out.
pub spec fn read_out(page: [u8]) -> [[u8]] {
  page.parts('\n').flat_map(line => indented_words(line))
}

spec fn indented_words(line: [u8]) -> [[u8]] {
  if line.size > 0 and line[0] == ' ' { line.word_list() } else { [] }
}

// The words of the cues, leaving out the labels.
pub spec fn words_of(cues: [Cue]) -> [[u8]] {
  cues.flat_map(cue => if cue.piece.kind is :label(_) | :talking(_) {
    []
  } else {
    spaced(cue.piece.text).word_list()
  })
}

// The same text, with an ordinary space for any kind of whitespace.
spec fn spaced(prose: Str) -> [u8] {
  prose.chars.remaining().flat_map(c => if c.is_space() { " ".bytes } else { "{c}".bytes })
}

// Only the chapter's own words are indented.
pub fn text(cues: [Cue], cast: Cast) -> Text {
  claim read_out(result) == words_of(cues)

  var page = "", paragraph: Int? = none
  for at, cue in cues {
    invariant is_whole_lines(page) and read_out(page) == words_of(cues[..at])

    piece = cue.piece
    prose = with_plain_spaces(piece.text)
    heading: Text = match piece.kind {
      :label(_) | :talking(_) => continue
      :narration if prose.words().count() == 0 => continue
      :narration => "NARRATOR"
      :scene_break => "SCENE BREAK"
      :speech(_) => {
        name = unicode.upper(cast.name_of(cue.verdict.voice))
        "{name}  (line {piece.line}: {explain(cue.verdict.reason, cues, cast)})"
      }
    }

    if paragraph is some(last) and last != piece.paragraph { add_heading(edit page, "") }
    paragraph = piece.paragraph
    add_heading(edit page, heading)
    add_wrapped(edit page, prose.words().list())
  }

  page
}

// This is used in place of unicode.words, about which nothing can be proved.
fn with_plain_spaces(prose: Str) -> Text {
  claim result == spaced(prose)

  var plain = ""
  for c in prose.chars {
    if c.is_space() { plain.push(' ') } else { plain.push_char(c) }
  }

  plain
}

fn add_heading(edit page: Text, heading: Str) {
  require not heading.has('\n') and not heading.starts_with(" ")
  proved require is_whole_lines(page)
  claim is_whole_lines(page) and read_out(page) == read_out(old page)

  proof reads_one_more_line(page, heading)
  page.add(heading)
  page.push('\n')
}

pub fn explain(reason: Reason, cues: [Cue], cast: Cast) -> Text {
  match reason {
    :narration => "narration"
    :editor => "editor's label"
    :tag(words) => "speech tag \"{words}\""
    :continues(at) => "continues the speech on line {cues[at].piece.line}"
    :same_paragraph(at) => "same paragraph as the speech on line {cues[at].piece.line}"
    :turn_taking(earlier, latest) =>
      "taking turns, after lines {cues[earlier].piece.line} and {cues[latest].piece.line}"
    :action(words) => "action beside it, \"{words}\""
    :pronoun(pronoun) => "the only \"{pronoun.name}\" nearby"
    :clues_disagree => "the clues disagree"
    :answers(at) => "addressed by name in the turn on line {cues[at].piece.line}"
    :speaks_to(id) => "addresses {cast.members[id].name}, and nobody else is nearby"
    :pronoun_of_two(pronoun) => "the only \"{pronoun.name}\" of the two"
    :speaks_to_other(id) => "addresses {cast.members[id].name}, the other of the two"
    :counted_between(before, after) =>
      "taking turns, between lines {cues[before].piece.line} and {cues[after].piece.line}"
    :counted_from(at) => "taking turns, counted from line {cues[at].piece.line}"
    :only_talker => "the only one talking"
    :miscounted(before, after) =>
      "the turns don't add up between lines {cues[before].piece.line} and {cues[after].piece.line}"
    :rules_out(id) => "the clues point to {cast.members[id].name}, whom it addresses"
    :crowded => "more than two people could be speaking"
    :flawed(:no_opening_mark) => "an opening quotation mark is missing"
    :flawed(:no_closing_mark) => "a closing quotation mark is missing"
    :flawed(:mid_sentence) => "quoted in mid-sentence, so it may not be speech"
    :unclear_tag(words) => "\"{words}\" doesn't name one member of the cast"
    :no_clue => "nothing says who speaks"
  }
}

// Tells the editor where a label is needed. Returns none if nothing is unknown.
pub fn summary(cues: [Cue]) -> Text? {
  var lines = cues.filter(cue => cue.verdict.voice is :unknown).map(cue => cue.piece.line)
  lines.dedup()
  "the speaker is unknown on {try line_list(lines)}"
}

// Tells the editor where only an apostrophe carries a speech with no label into the next paragraph.
pub fn apostrophe_warning(cues: [Cue]) -> Text? {
  var lines = List<Int>(), is_labeled = false, doubtful_line: Int? = none
  for cue in cues {
    :speech(quotation) = cue.piece.kind else continue
    if quotation.opening is :continued and doubtful_line is some(line) { lines.push(line) }
    if cue.verdict.reason is not :continues(_) { is_labeled = cue.verdict.reason is :editor }
    doubtful_line = if quotation.may_have_closed and not is_labeled { cue.piece.line } else { none }
  }

  "check the apostrophe on {try line_list(lines)}"
}

fn line_list(lines: [Int]) -> Text? {
  if lines.is_empty() { return none }
  numbers = lines.map(line => "{line}").join(", ")
  "{if lines.size == 1 { "line" } else { "lines" }} {numbers}"
}

fn add_wrapped(edit page: Text, words: [Str]) {
  proved require is_whole_lines(page) and every word in words { is_word(word) }
  claim is_whole_lines(page)
    and read_out(page) == read_out(old page) + words.map(word => word.bytes)

  var line = "", column = 0
  for at, word in words {
    invariant is_whole_lines(page) and not line.has('\n') and (line.size == 0 or line[0] == ' ')
    invariant read_out(page) + line.bytes.word_list()
      == read_out(old page) + words[..at].map(done => done.bytes)

    width = unicode.display_width(word)
    if not line.is_empty() and column + 1 + width > page_width {
      proof reads_one_more_line(page, line)
      page.add(line)
      page.push('\n')
      line = ""
      column = 0
    }

    proof has_one_more_word(line, word)
    space = if line.is_empty() { indent } else { " " }
    line.add(space)
    line.add(word)
    column += space.size + width
  }

  if not line.is_empty() {
    proof reads_one_more_line(page, line)
    page.add(line)
    page.push('\n')
  }
}
