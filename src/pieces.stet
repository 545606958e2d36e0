// Separates narration from speech.
import unicode
import ./cast { Cast, Talkers, Voice }
import ./english
import ./input { Mistake }
import ./labels
import ./layout { Block }
import ./letters
import ./marks { Ending, Family, Setting }
import ./songs
import ./tags
import ./titles
import ./words

pub type Opening =
  | normal
  | continued     // It carries on the speech that the paragraph above left open.
  | mid_sentence  // Nothing introduces it, as in: They called him "Professor."
  | missing

pub data Quotation {
  family: Family,
  opening: Opening,
  ending: Ending,
  lacks_comma: Bool = false,      // as in: “Come here” hissed Ada.
  may_have_closed: Bool = false,  // as in: ‘Big boys’ never paid.
}

pub type Kind =
  | narration
  | speech(Quotation)
  | label(Voice)       // It comes straight before the speech that it's about.
  | talking(Talkers?)  // a label that says who is talking, which is none for anyone
  | scene_break

// `paragraph` is the same for the pieces of one paragraph. Narration can be blank.
pub data Piece { kind: Kind, text: Str, line: Int, paragraph: Int }

// A part of a paragraph that isn't narration.
data Span { kind: Kind, start: Int, end: Int }

// A speech that the paragraph above didn't close.
data OpenSpeech { quotation: Quotation, is_labeled: Bool, song_end: songs.End? = none }

// These stay with the speech that they touch, so that the narrator isn't handed a lone full stop.
const trailing_marks = ascii_set("*_.,")

// Whether each label is a piece to itself, and a speaker's has a speech straight after it.
pub spec fn has_whole_labels(pieces: [Piece]) -> Bool {
  every at, piece in pieces {
    if piece.kind is :label(_) {
      labels.is_label(piece.text) and pieces.get(at + 1)?.kind is some(:speech(_))
    } else {
      piece.kind is not :talking(_) or labels.is_label(piece.text)
    }
  }
}

spec fn has_whole_label_spans(text: [u8], spans: [Span]) -> Bool {
  every at, span in spans {
    if span.kind is :label(_) {
      0 <= span.start <= span.end <= text.size
        and labels.is_label(text[span.start..span.end])
        and at + 1 < spans.size
        and spans[at + 1].kind is :speech(_)
        and spans[at + 1].start == span.end
    } else {
      span.kind is not :talking(_)
        or (0 <= span.start <= span.end <= text.size
          and labels.is_label(text[span.start..span.end]))
    }
  }
}

pub fn split(blocks: [Block], cast: Cast) -> List<Piece> {
  from blocks

  // The pieces hold all the text of the blocks, in order.
  claim if succeeds {
    result.flat_map(piece => piece.text.bytes) == blocks.flat_map(block => block.text.bytes)
  }

  claim if succeeds { has_whole_labels(result) }

  // No label is passed over.
  claim if succeeds {
    every piece in result {
      piece.kind is :label(_) | :talking(_) or not piece.text.contains("[[")
    }
  }

  var found = List<Piece>(), left_open: OpenSpeech? = none
  for paragraph, block in blocks {
    spans: List<Span> = match block.kind {
      :scene_break => [Span { kind: :scene_break, start: 0, end: block.text.size }]
      :paragraph => paragraph_spans(blocks, paragraph, edit left_open, cast)
      :talking => [talking_span(block, cast)]
    }

    if blocks.get(paragraph - 1) is some(above) and above.kind is :talking and continues(spans) {
      fail Mistake {
        line: above.line,
        message: "[[talking: …]] is inside a speech or a song; move it, or add a missing closing mark",
      }
    }

    if block.kind is not :talking { left_open = open_after(spans, left_open) }
    parts = cut(block, paragraph, spans)
    for part in parts {
      if part.kind is not :label(_) | :talking(_) { labels.refuse_inside(part.text, part.line) }
    }

    found.append(parts)
  }

  found
}

fn talking_span(block: Block, cast: Cast) -> Span {
  start = letters.leading_space(block.text)
  talkers =
    labels.parse_talking(block.text[start..], cast, block.line + block.text[..start].count("\n"))
  Span { kind: :talking(talkers), start, end: block.text.size }
}

// Whether a paragraph carries on the speech above it.
fn continues(spans: [Span]) -> Bool {
  spans.first()?.kind is some(:speech(first)) and first.opening is :continued
}

// Returns the speech that's open after a block, given the one that was open above it.
fn open_after(spans: [Span], above: OpenSpeech?) -> OpenSpeech? {
  some(:speech(quotation)) = spans.last()?.kind else return none
  if quotation.ending is :closed { return none }

  is_labeled = spans.get(spans.size - 2)?.kind is some(:label(_))
  if not is_labeled and quotation.opening is :continued and above is some(speech) {
    return OpenSpeech { ..speech, quotation }
  }

  OpenSpeech { quotation, is_labeled }
}

// Notes in `left_open` where its song ends, if this paragraph shows that it's one.
fn paragraph_spans(
  blocks: [Block],
  paragraph: Int,
  edit left_open: OpenSpeech?,
  cast: Cast,
) -> List<Span> {
  claim if succeeds { has_whole_label_spans(blocks[paragraph].text, result) }

  block = blocks[paragraph]
  edit speech = left_open else return find_spans(block, none, cast)
  family = speech.quotation.family
  if speech.song_end is none {
    // A paragraph that continues the speech anyway is read the same with a label as without.
    spans = find_spans(block, if speech.quotation.ending is :open { speech } else { none }, cast)
    if continues(spans) or not speech.is_labeled { return spans }
    speech.song_end = songs.find_end(blocks, paragraph, family, cast) else return spans
  }

  sung = Quotation { family, opening: :continued, ending: :open }
  if speech.song_end is some(end) and end.paragraph == paragraph {
    done = block.text.bytes.skip(end.at, trailing_marks)
    last_line = Span { kind: :speech(Quotation { ..sung, ending: :closed }), start: 0, end: done }
    return [last_line] + find_spans(block, none, cast, skipped: done)
  }

  [Span { kind: :speech(sung), start: 0, end: block.text.size }]
}

// Whatever the spans leave out is narration, so no mistake in finding them can lose a word.
fn cut(block: Block, paragraph: Int, spans: [Span]) -> List<Piece> {
  claim result.flat_map(piece => piece.text.bytes) == block.text.bytes
  claim if has_whole_label_spans(block.text, spans) { has_whole_labels(result) }

  var found = List<Piece>(), done = 0, line = block.line
  for at, span in spans {
    // A label that has just been cut is still waiting for its speech.
    invariant if has_whole_label_spans(block.text, spans) {
      if at > 0 and spans[at - 1].kind is :label(_) {
        found.size > 0
          and has_whole_labels(found[..found.size - 1])
          and labels.is_label(found[found.size - 1].text)
          and done == spans[at - 1].end
      } else {
        has_whole_labels(found)
      }
    }

    before = block.text[done..span.start]
    if not before.is_empty() {
      found.push(Piece { kind: :narration, text: before, line, paragraph })
    }

    line += before.count("\n")

    text = block.text[span.start..span.end]
    found.push(Piece { kind: span.kind, text, line, paragraph })
    line += text.count("\n")
    done = span.end
  }

  rest = block.text[done..]
  if not rest.is_empty() {
    found.push(Piece { kind: :narration, text: rest, line, paragraph })
  }

  found
}

// The first `skipped` bytes already have a span.
fn find_spans(block: Block, left_open: OpenSpeech?, cast: Cast, skipped: Int = 0) -> List<Span> {
  claim if succeeds { has_whole_label_spans(block.text, result) }

  text = block.text
  var spans = List<Span>(), done = skipped, line = block.line, has_clipped_words = false
  for (at, c) in unicode.char_indices(text) {
    if c == '\n' { line += 1 }
    if at < done { continue }

    is_label = text[at..].starts_with(labels.opener)
    label = if is_label { labels.parse(text[at..], cast, line) } else { none }
    mark_start = at + (label?.size else 0)
    mark = (if is_label { marks.opener_at(text, mark_start) } else { marks.mark_at(text, at) })
      else continue
    family = mark.family
    before = text[done..at].trim_end_chars(letters.emphasis)
    may_continue = done == 0 and left_open?.quotation.family == family

    if mark.role is :opens | :adrift or (mark.role is :may_open and not has_clipped_words) {
      has_speech_before = done > 0 and (spans.last()?.end else skipped) == done
      starts_sentence =
        (has_speech_before and letters.is_blank(before)) or begins_sentence(text[..at])
      setting: Setting = if starts_sentence {
        :like_speech
      } else {
        setting_in_sentence(before, text[mark_start..], label?.voice, has_speech_before)
      }

      extent = marks.extent(
        text,
        mark_start,
        family,
        setting,
        cast,
        is_narration: label?.voice == :narrator,
      )

      opening = opening_after(before, may_continue)
      continues_label =
        opening is :continued and extent.ending is :open and left_open?.is_labeled == true

      // Nothing closes it, so it's an apostrophe, and so are the others like it in this paragraph.
      if mark.role is :may_open and extent.ending is not :closed and not continues_label {
        has_clipped_words = true
        continue
      }

      quoted = text[mark_start..extent.end]
      after = text[extent.end..]
      is_tagged = starts_sentence
        and not ends_like_speech(inside(quoted))
        and tags.begins_with_tag(marks.clause_after(after, cast))
      var quotation = Quotation {
        family,
        opening,
        ending: extent.ending,
        lacks_comma: is_tagged and not ends_like_speech(without_marks_at_end(quoted)),
        may_have_closed: extent.may_have_closed,
      }

      start = if is_label { mark_start } else { done + before.size }
      done = text.bytes.skip(extent.end, trailing_marks)
      if label is some(found) {
        spans.push(Span { kind: :label(found.voice), start: at, end: start })
      }

      if is_label or is_tagged or not is_phrase(quotation, before, quoted, after) {
        if setting is :after_pause and may_be_title(quoted, after, cast) {
          quotation.opening = :mid_sentence
        }

        spans.push(Span { kind: :speech(quotation), start, end: done })
      } else if starts_sentence and tags.may_begin_with_tag(marks.clause_after(after, cast)) {
        quotation.opening = :mid_sentence
        spans.push(Span { kind: :speech(quotation), start, end: done })
      }
    } else if mark.role is :closes and (may_continue or ends_like_speech(before)) {
      quotation = Quotation {
        family,
        opening: if may_continue { :continued } else { :missing },
        ending: :closed,
      }

      end = at + c.utf8_size()
      spans.push(Span { kind: :speech(quotation), start: done, end })
      done = end
    }
  }

  spans
}

fn opening_after(before: Str, may_continue: Bool) -> Opening {
  if may_continue and letters.is_blank(before) { return :continued }
  is_mid_sentence = letters.last_char(unicode.trim(before)) is some(c) and letters.is_word_char(c)
  if is_mid_sentence and not introduces_speech(before) { :mid_sentence } else { :normal }
}

// Whether a new sentence begins after this much of a paragraph.
fn begins_sentence(before: Str) -> Bool {
  last = words.split(words.near_end(without_marks_at_end(before))).last() else return true
  last.kind is :stop or last.key == ":"
}

// `before` is the narration since the last quotation, so it's blank after a quoted phrase.
fn setting_in_sentence(
  before: Str,
  from_mark: Str,
  label: Voice?,
  has_speech_before: Bool,
) -> Setting {
  // [[narrator]] says that a quotation isn't speech.
  has_speaker = label is some(:member(_) | :unknown)

  last = letters.last_char(unicode.trim(before))
  if last is some(c) and c != '(' and not letters.is_word_char(c) {
    return if has_speaker or leads_to_speech(before, has_speech_before) {
      :like_speech
    } else {
      :after_pause
    }
  }

  said = unicode.split_prefix_where(from_mark, c => letters.is_quotation_mark(c)).1
  is_speech = not letters.starts_in_lower_case(said) and (has_speaker or introduces_speech(before))
  if is_speech { :like_speech } else { :like_phrase }
}

// Whether the last sentence of some narration has the verb of a tag, or only interrupts a speech.
fn leads_to_speech(before: Str, has_speech_before: Bool) -> Bool {
  all = words.split(before)
  stop = all.find_last_where(word => word.kind is :stop)
  (has_speech_before and stop is none)
    or all[(stop else 0)..].any(word => english.is_tag_verb(word.key))
}

fn without_marks_at_end(text: Str) -> Str {
  unicode.split_suffix_where(
    text,
    c => c.is_space() or c is '*' | '_' or letters.is_quotation_mark(c),
  ).0
}

// "Called" is left out, since it introduces a nickname as often as a speech.
fn introduces_speech(before: Str) -> Bool {
  last_words = words.split(words.near_end(unicode.trim(before)))
  if last_words.last() is some(last) and english.before_title.has(last.key) { return false }
  last_words.last_items(3)
    .any(word => english.speech_verbs.has(word.key) and not word.key.starts_with("call"))
}

// Whether a quotation after a pause could as well be a title: He lent her his favorite, “Emma”.
fn may_be_title(quoted: Str, after: Str, cast: Cast) -> Bool {
  said = inside(quoted)
  not ends_like_speech(said)
    and titles.looks_like_one(said)
    and not tags.begins_with_tag(marks.clause_after(after.trim_prefix(","), cast))
}

// Whether a quotation is only a word or a title in the narrator's sentence: the so-called "big
// men".
fn is_phrase(quotation: Quotation, before: Str, quoted: Str, after: Str) -> Bool {
  if quotation.ending is not :closed or quotation.opening is :continued { return false }
  said = inside(quoted)
  if quotation.opening is :mid_sentence {
    letters.starts_in_lower_case(said) or not ends_like_speech(said)
  } else {
    not ends_like_speech(said) and carries_on(after) and not introduces_speech(before)
  }
}

// Whether the text after a mark goes on with its sentence, and isn't a tag such as "she said".
fn carries_on(after: Str) -> Bool {
  next = unicode.split_prefix_where(after, c => c.is_space()).1
  letters.starts_in_lower_case(next)
    and not words.split(labels.removed(words.near_start(next)))
      .first_items(3)
      .any(word => english.speech_verbs.has(word.key))
}

fn inside(quoted: Str) -> Str {
  unicode.trim_where(quoted, c => letters.is_quotation_mark(c) or c.is_space())
}

fn ends_like_speech(text: Str) -> Bool {
  letters.last_char(text.trim_end_chars(letters.emphasis)) is some(c)
    and (letters.ends_sentence(c) or c is ',' | '—' | '–' | '-')
}
