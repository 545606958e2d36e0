// Divides a chapter into paragraphs and scene breaks.
import unicode
import ./headings
import ./labels
import ./letters

// What ends a paragraph: every line break, or in wrapped text a blank line, an indent or a short
// line.
pub type Style = lines | wrapped

pub type Kind =
  | paragraph
  | scene_break
  | talking  // a line such as [[talking: Ada, Emeka]]

// `text` includes the whitespace that follows. It's empty for a scene break that's only a gap.
pub data Block { kind: Kind, text: Str, line: Int }

// A line that isn't blank. `width` leaves out any labels, and `gap` counts the blank lines above
// it.
data Line { number: Int, start: Int, text: Str, width: Int, indent: Int, gap: Int }

// `width` is the longest line's.
fn Line.is_short(self, width: Int) -> Bool { @width * 4 < width * 3 }

// Whether a line is too short to have been wrapped, so that its paragraph must end there.
fn Line.stands_apart(self, width: Int) -> Bool { @is_short(max(width, narrowest_page)) }

data BlockStart { kind: Kind, at: Int, line: Int, gap: Int }

// A chapter whose lines are all shorter than this says nothing about where it would be wrapped.
const narrowest_page = 40

const after_sentence = ascii_set("*_)")

// Guesses the style if it's none.
pub fn blocks(chapter: Str, style: Style? = none) -> List<Block> {
  // The blocks hold the whole chapter, in order.
  claim result.flat_map(block => block.text.bytes) == chapter.bytes

  lines = filled_lines(chapter)
  prose = without_talking(lines)
  width = prose.map(line => line.width).max() else 0
  prose_starts =
    with_gaps_as_breaks(block_starts(prose, style else guess_style(prose, width), width))
  starts = with_talking(prose_starts, lines)
  first = starts.first() else return [Block { kind: :paragraph, text: chapter, line: 1 }]

  var found = List<Block>(), open = BlockStart { ..first, at: 0, line: 1 }
  for next in starts[1..] {
    found.push(Block { kind: open.kind, text: chapter[open.at..next.at], line: open.line })
    open = next
  }

  found.push(Block { kind: open.kind, text: chapter[open.at..], line: open.line })
  found
}

fn filled_lines(chapter: Str) -> List<Line> {
  var lines = List<Line>(), start = 0, gap = 0
  for index, whole in chapter.split_inclusive('\n') {
    text = unicode.trim(whole)
    if text.is_empty() {
      gap += 1
    } else {
      indent = unicode.split_prefix_where(whole, c => c.is_space()).0.size
      width = labels.removed(text).size
      lines.push(Line { number: index + 1, start, text, width, indent, gap })
      gap = 0
    }

    start += whole.size
  }

  lines
}

// Returns the lines as they were before an editor said who is talking. The editor may have added
// blank lines on one side of the label, so the gap that was there is the widest and not their sum.
fn without_talking(lines: [Line]) -> List<Line> {
  var prose = List<Line>(), gap = 0
  for line in lines {
    gap = max(gap, line.gap)
    if labels.is_talking_line(line.text) { continue }
    prose.push(Line { ..line, gap })
    gap = 0
  }

  prose
}

// Adds a start for each of those labels. One that's inside a paragraph stays there, to be refused.
fn with_talking(starts: [BlockStart], lines: [Line]) -> List<BlockStart> {
  var all = List<BlockStart>(), above = List<BlockStart>(), rest = starts
  for line in lines {
    if labels.is_talking_line(line.text) {
      above.push(BlockStart { kind: :talking, at: line.start, line: line.number, gap: line.gap })
      continue
    }

    // A scene break that's only a gap stays on its own side of a label.
    if rest is [wide, next, ..] and next.at == line.start {
      side = above.find_where(label => label.gap == wide.gap) else above.size
      above.insert(side, BlockStart { ..(above.get(side) else wide), kind: :scene_break })
      rest = rest[1..]
    }

    if rest is [start, ..] and start.at == line.start {
      all.extend(above)
      all.push(start)
      rest = rest[1..]
    }

    above.clear()
  }

  all + above
}

// Most of wrapped text's lines break in the middle of a sentence. In other text, only verse does.
fn guess_style(lines: [Line], width: Int) -> Style {
  var breaks = 0, mid_sentence = 0
  for at, below in lines {
    if at == 0 or below.gap > 0 { continue }
    above = lines[at - 1]
    if headings.is_ornament(above.text) or headings.is_ornament(below.text) { continue }
    runs_on = letters.starts_in_lower_case(below.text)
    if not runs_on
        and (headings.is_heading(above.text, above.stands_apart(width))
          or headings.is_sure_heading(below.text)) {
      continue
    }

    breaks += 1
    is_unfinished =
      letters.last_char(above.text) is some(c) and (c == ',' or letters.is_word_char(c))
    if is_unfinished or runs_on { mid_sentence += 1 }
  }

  if mid_sentence * 3 > breaks { :wrapped } else { :lines }
}

fn block_starts(lines: [Line], style: Style, width: Int) -> List<BlockStart> {
  var firsts = indented_starts(lines, width)
  firsts.add_all(unmarked_starts(lines, firsts, width))
  var starts = List<BlockStart>()
  for at, line in lines {
    follows_break = starts.last()?.kind != :paragraph
    is_new = follows_break or begins_paragraph(lines, at, style, firsts)
    runs_on = style is :wrapped
      and lines.get(at + 1) is some(below)
      and below.gap == 0
      and letters.starts_in_lower_case(below.text)
    is_alone = lines.get(at + 1) is not some(next)
      or begins_paragraph(lines, at + 1, style, firsts)
      or headings.is_ornament(next.text)
    is_title = is_new
      and not runs_on
      and headings.is_heading(line.text, is_alone or line.stands_apart(width))
    is_break =
      (is_title or headings.is_ornament(line.text)) and not line.text.contains(labels.opener)
    if is_new or is_break {
      kind: Kind = if is_break { :scene_break } else { :paragraph }
      starts.push(BlockStart { kind, at: line.start, line: line.number, gap: line.gap })
    }
  }

  starts
}

fn begins_paragraph(lines: [Line], at: Int, style: Style, firsts: Set<Int>) -> Bool {
  style is :lines or lines[at].gap > 0 or lines[at].indent > lines[at - 1].indent or firsts.has(at)
}

// Where indents mark the paragraphs, an indented line begins one if the line above has ended.
fn indented_starts(lines: [Line], width: Int) -> Set<Int> {
  // A line that carries on a sentence shows where the margin is, even if a heading stands outside
  // it.
  margin = lines
      .filter_map(line => if letters.starts_in_lower_case(line.text) { line.indent } else { none })
      .min()
    else lines.map(line => line.indent).min()
    else return Set()

  if lines.all(line => line.indent <= margin) { return Set() }

  var found = Set<Int>(), by_indent = 0, by_gap = 0
  for at in 1..lines.size {
    (above, line) = (lines[at - 1], lines[at])
    is_indented = line.indent > margin
    if is_indented and ends_sentence_or_speech(above.text) { found.add(at) }
    if line.gap == 0 {
      if is_indented != (above.indent > margin) { by_indent += 1 }
    } else if not (is_indented
        or headings.is_break(above.text, above.stands_apart(width))
        or headings.is_break(line.text, line.stands_apart(width))) {
      by_gap += 1
    }
  }

  if by_indent > by_gap { found } else { Set() }
}

fn ends_sentence_or_speech(line: Str) -> Bool {
  letters.last_char(line.trim_end_chars(after_sentence)) is some(c)
    and (letters.ends_sentence(c) or letters.is_quotation_mark(c))
}

// Text that's copied from a page often has no blank lines or indents. There a paragraph begins
// after a finished sentence, if that line stops short or the next opens a speech.
fn unmarked_starts(lines: [Line], indented: Set<Int>, width: Int) -> Set<Int> {
  var found = Set<Int>(), marked = 0
  for at in 1..lines.size {
    (above, line) = (lines[at - 1], lines[at])
    if line.gap > 0 or line.indent > above.indent or indented.has(at) {
      marked += 1
      continue
    }

    ending = unicode.trim_where(above.text, c => letters.is_quotation_mark(c))
    is_finished = letters.last_char(ending) is some(c) and letters.ends_sentence(c)
    opens_speech = line.text.starts_with(labels.opener)
      or (letters.first_char(line.text) is some(c) and letters.is_quotation_mark(c))
    is_short = above.is_short(width)
    if is_finished and (is_short or opens_speech) and not letters.starts_in_lower_case(line.text) {
      found.add(at)
    }
  }

  if found.size > marked { return found }

  // Among indented paragraphs, a heading often has no indent.
  found.retain(
    at => not indented.is_empty()
      and headings.is_heading(lines[at].text, lines[at].stands_apart(width))
  )
  found
}

// Many books mark a new scene with nothing but a wider gap than they leave between paragraphs.
fn with_gaps_as_breaks(starts: [BlockStart]) -> List<BlockStart> {
  var gaps = List<Int>()
  for at, start in starts {
    if is_between_paragraphs(starts, at) { gaps.push(start.gap) }
  }

  // The smallest gap could be a typing slip, and in a run of short scenes the commonest is a break.
  usual_gap = gaps.sorted().get((gaps.size - 1) / 3) else return copy starts

  var all = List<BlockStart>()
  for at, start in starts {
    if is_between_paragraphs(starts, at) and start.gap > usual_gap {
      all.push(BlockStart { ..start, kind: :scene_break })
    }

    all.push(start)
  }

  all
}

fn is_between_paragraphs(starts: [BlockStart], at: Int) -> Bool {
  at > 0 and starts[at - 1].kind is :paragraph and starts[at].kind is :paragraph
}
