// Cuts a chapter into pieces: narration, speeches, labels and scene breaks.
import unicode
import ./cast { Cast, Talkers, Voice }
import ./input { Mistake }
import ./labels
import ./layout { Block }
import ./letters
import ./marks
import ./quotations { LeftOpen, Quotation }
import ./songs

pub type Kind =
  | narration
  | speech(Quotation)
  | label(Voice)       // It comes straight before the speech that it's about.
  | talking(Talkers?)  // a label that says who is talking, which is none for anyone
  | scene_break

// `paragraph` is the same for the pieces of one paragraph. Narration can be blank.
pub data Piece { kind: Kind, text: Str, line: Int, paragraph: Int }

// A part of a paragraph that isn't narration.
data Span { kind: Kind, start: Int, end: Int }

// A speech that the paragraph above didn't close.
data OpenSpeech { quotation: Quotation, is_labeled: Bool, song_end: songs.End? = none }

// Whether each label is a piece to itself, and a speaker's has a speech straight after it.
pub spec fn has_whole_labels(pieces: [Piece]) -> Bool {
  every at, piece in pieces {
    if piece.kind is :label(_) {
      labels.is_label(piece.text) and pieces.get(at + 1)?.kind is some(:speech(_))
    } else {
      piece.kind is not :talking(_) or labels.is_label(piece.text)
    }
  }
}

spec fn has_whole_label_spans(text: [u8], spans: [Span]) -> Bool {
  every at, span in spans {
    if span.kind is :label(_) {
      0 <= span.start <= span.end <= text.size
        and labels.is_label(text[span.start..span.end])
        and at + 1 < spans.size
        and spans[at + 1].kind is :speech(_)
        and spans[at + 1].start == span.end
    } else {
      span.kind is not :talking(_)
        or (0 <= span.start <= span.end <= text.size
          and labels.is_label(text[span.start..span.end]))
    }
  }
}

pub fn split(blocks: [Block], cast: Cast) -> List<Piece> {
  from blocks

  // The pieces hold all the text of the blocks, in order.
  claim if succeeds {
    result.flat_map(piece => piece.text.bytes) == blocks.flat_map(block => block.text.bytes)
  }

  claim if succeeds { has_whole_labels(result) }

  // No label is passed over.
  claim if succeeds {
    every piece in result {
      piece.kind is :label(_) | :talking(_) or not piece.text.contains("[[")
    }
  }

  var found = List<Piece>(), left_open: OpenSpeech? = none
  for paragraph, block in blocks {
    spans: List<Span> = match block.kind {
      :scene_break => [Span { kind: :scene_break, start: 0, end: block.text.size }]
      :paragraph => paragraph_spans(blocks, paragraph, edit left_open, cast)
      :talking => [talking_span(block, cast)]
    }

    if blocks.get(paragraph - 1) is some(above) and above.kind is :talking and continues(spans) {
      fail Mistake {
        line: above.line,
        message: "[[talking: …]] is inside a speech or a song; move it, or add a missing closing mark",
      }
    }

    if block.kind is not :talking { left_open = open_after(spans, left_open) }
    parts = cut(block, paragraph, spans)
    for part in parts {
      if part.kind is not :label(_) | :talking(_) { labels.refuse_inside(part.text, part.line) }
    }

    found.append(parts)
  }

  found
}

fn talking_span(block: Block, cast: Cast) -> Span {
  start = letters.leading_space(block.text)
  talkers =
    labels.parse_talking(block.text[start..], cast, block.line + block.text[..start].count("\n"))
  Span { kind: :talking(talkers), start, end: block.text.size }
}

// Whether a paragraph carries on the speech above it.
fn continues(spans: [Span]) -> Bool {
  spans.first()?.kind is some(:speech(first)) and first.opening is :continued
}

// Returns the speech that's open after a block, given the one that was open above it.
fn open_after(spans: [Span], above: OpenSpeech?) -> OpenSpeech? {
  some(:speech(quotation)) = spans.last()?.kind else return none
  if quotation.ending is :closed { return none }

  is_labeled = spans.get(spans.size - 2)?.kind is some(:label(_))
  if not is_labeled and quotation.opening is :continued and above is some(speech) {
    return OpenSpeech { ..speech, quotation }
  }

  OpenSpeech { quotation, is_labeled }
}

// Notes in `left_open` where its song ends, if this paragraph shows that it's one.
fn paragraph_spans(
  blocks: [Block],
  paragraph: Int,
  edit left_open: OpenSpeech?,
  cast: Cast,
) -> List<Span> {
  claim if succeeds { has_whole_label_spans(blocks[paragraph].text, result) }

  block = blocks[paragraph]
  edit speech = left_open else return find_spans(block, none, cast)
  family = speech.quotation.family
  if speech.song_end is none {
    // A paragraph that continues the speech anyway is read the same with a label as without.
    spans = find_spans(block, if speech.quotation.ending is :open { speech } else { none }, cast)
    if continues(spans) or not speech.is_labeled { return spans }
    speech.song_end = songs.find_end(blocks, paragraph, family, cast) else return spans
  }

  sung = Quotation { family, opening: :continued, ending: :open }
  if speech.song_end is some(end) and end.paragraph == paragraph {
    done = quotations.end_after(block.text, end.at)
    last_line = Span { kind: :speech(Quotation { ..sung, ending: :closed }), start: 0, end: done }
    return [last_line] + find_spans(block, none, cast, skipped: done)
  }

  [Span { kind: :speech(sung), start: 0, end: block.text.size }]
}

// Whatever the spans leave out is narration, so no mistake in finding them can lose a word.
fn cut(block: Block, paragraph: Int, spans: [Span]) -> List<Piece> {
  claim result.flat_map(piece => piece.text.bytes) == block.text.bytes
  claim if has_whole_label_spans(block.text, spans) { has_whole_labels(result) }

  var found = List<Piece>(), done = 0, line = block.line
  for at, span in spans {
    // A label that has just been cut is still waiting for its speech.
    invariant if has_whole_label_spans(block.text, spans) {
      if at > 0 and spans[at - 1].kind is :label(_) {
        found.size > 0
          and has_whole_labels(found[..found.size - 1])
          and labels.is_label(found[found.size - 1].text)
          and done == spans[at - 1].end
      } else {
        has_whole_labels(found)
      }
    }

    before = block.text[done..span.start]
    if not before.is_empty() {
      found.push(Piece { kind: :narration, text: before, line, paragraph })
    }

    line += before.count("\n")

    text = block.text[span.start..span.end]
    found.push(Piece { kind: span.kind, text, line, paragraph })
    line += text.count("\n")
    done = span.end
  }

  rest = block.text[done..]
  if not rest.is_empty() {
    found.push(Piece { kind: :narration, text: rest, line, paragraph })
  }

  found
}

// The first `skipped` bytes already have a span.
fn find_spans(block: Block, above: OpenSpeech?, cast: Cast, skipped: Int = 0) -> List<Span> {
  claim if succeeds { has_whole_label_spans(block.text, result) }

  text = block.text
  left_open =
    above.map(speech => LeftOpen { family: speech.quotation.family, is_labeled: speech.is_labeled })
  var spans = List<Span>(), reader = quotations.Reader(text, left_open, skipped), line = block.line
  for (at, c) in unicode.char_indices(text) {
    if c == '\n' { line += 1 }
    if at < reader.done { continue }

    if text[at..].starts_with(labels.opener) {
      label = labels.parse(text[at..], cast, line)
      speech = reader.after_label(at, label, cast)
      spans.push(Span { kind: :label(label.voice), start: at, end: speech.start })
      spans.push(span_of(speech))
    } else if marks.mark_at(text, at) is some(mark)
        and reader.at_mark(at, mark, cast) is some(speech) {
      spans.push(span_of(speech))
    }
  }

  spans
}

fn span_of(speech: quotations.Found) -> Span {
  Span { kind: :speech(speech.quotation), start: speech.start, end: speech.end }
}
