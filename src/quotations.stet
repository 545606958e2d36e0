// Tells which of a paragraph's quotations are speech, and how each opens and ends.
import unicode
import ./cast { Cast, Voice }
import ./english
import ./labels { Label }
import ./letters
import ./marks { Ending, Family, Mark, Setting }
import ./tags
import ./titles
import ./words

pub type Opening =
  | normal
  | continued     // It carries on the speech that the paragraph above left open.
  | mid_sentence  // Nothing introduces it, as in: They called him "Professor."
  | missing

pub data Quotation {
  family: Family,
  opening: Opening,
  ending: Ending,
  lacks_comma: Bool = false,      // as in: “Come here” hissed Ada.
  may_have_closed: Bool = false,  // as in: ‘Big boys’ never paid.
}

// A speech, and where it is in its paragraph.
pub data Found { quotation: Quotation, start: Int, end: Int }

// A speech that the paragraph above didn't close.
pub data LeftOpen { family: Family, is_labeled: Bool }

// Goes through one paragraph from left to right.
pub type Reader {
  text: Str,
  left_open: LeftOpen?,
  pub readonly done: Int,           // where the last quotation ended
  follows_speech: Bool,             // That quotation was a speech, and not a phrase.
  has_clipped_words: Bool = false,  // A mark like the one in 'cause has been an apostrophe.
}

// What's in a pair of marks, which may be a speech or only a phrase.
data Quoted {
  quotation: Quotation,
  setting: Setting,
  starts_sentence: Bool,
  is_tagged: Bool,  // It lacks a speech's last punctuation, but has a tag.
  before: Str,      // the narration since the last quotation
  text: Str,
  after: Str,
  end: Int,
}

// These stay with the speech that they touch, so that the narrator isn't handed a lone full stop.
const trailing_marks = ascii_set("*_.,")

// Returns where a speech ends, given where its closing mark does.
pub fn end_after(paragraph: Str, mark_end: Int) -> Int {
  paragraph.bytes.skip(mark_end, trailing_marks)
}

// The first `skipped` bytes are the end of a song.
pub fn Reader.new(text: Str, left_open: LeftOpen?, skipped: Int) -> Reader {
  Reader { text, left_open, done: skipped, follows_speech: skipped > 0 }
}

// Reads the quotation after the label at `at`, which makes it a speech whatever it looks like.
pub fn Reader.after_label(edit self, at: Int, label: Label, cast: Cast) -> Found {
  start = at + label.size
  family = marks.family_at(@text, start) else panic("a label has a mark after it")
  quoted = @quoted_from(at, family, label, cast)
  @accept(Found { quotation: as_speech(quoted, cast), start, end: quoted.end })
}

// Returns the speech that the mark at `at` opens, or that it closes though nothing opened it.
pub fn Reader.at_mark(edit self, at: Int, mark: Mark, cast: Cast) -> Found? {
  match mark.role {
    :opens | :adrift => @opened_at(at, mark, cast)
    :may_open => if @has_clipped_words { none } else { @opened_at(at, mark, cast) }
    :closes => @closed_at(at, mark.family)
    :may_close => none
  }
}

fn Reader.opened_at(edit self, at: Int, mark: Mark, cast: Cast) -> Found? {
  quoted = @quoted_from(at, mark.family, none, cast)

  // Nothing closes it, so it's an apostrophe, and so are the others like it in this paragraph.
  if mark.role is :may_open
      and quoted.quotation.ending is not :closed
      and not @continues_label(quoted.quotation) {
    @has_clipped_words = true
    return none
  }

  if unless_phrase(quoted, cast) is some(quotation) {
    return @accept(Found { quotation, start: @done + quoted.before.size, end: quoted.end })
  }

  @done = quoted.end
  @follows_speech = false
  none
}

fn Reader.closed_at(edit self, at: Int, family: Family) -> Found? {
  is_continued = @may_continue(family)
  if not (is_continued or ends_like_speech(@narration_before(at))) { return none }
  quotation = Quotation {
    family,
    opening: if is_continued { :continued } else { :missing },
    ending: :closed,
  }

  @accept(Found { quotation, start: @done, end: at + @text[at..].first_chars(1).size })
}

fn Reader.accept(edit self, speech: Found) -> Found {
  @done = speech.end
  @follows_speech = true
  speech
}

// Emphasis that comes just before a mark is left to its speech.
fn Reader.narration_before(self, at: Int) -> Str {
  @text[@done..at].trim_end_chars(letters.emphasis)
}

fn Reader.may_continue(self, family: Family) -> Bool { @done == 0 and @left_open?.family == family }

// Whether a quotation is a middle paragraph of a labeled speech.
fn Reader.continues_label(self, quotation: Quotation) -> Bool {
  quotation.opening is :continued and quotation.ending is :open and @left_open?.is_labeled == true
}

// Reads from the opening mark or the label at `at` to the end of its quotation.
fn Reader.quoted_from(self, at: Int, family: Family, label: Label?, cast: Cast) -> Quoted {
  start = at + (label?.size else 0)
  before = @narration_before(at)
  starts_sentence = (@follows_speech and letters.is_blank(before)) or begins_sentence(@text[..at])
  setting: Setting = if starts_sentence {
    :like_speech
  } else {
    setting_in_sentence(before, @text[start..], label?.voice, @follows_speech)
  }

  extent =
    marks.extent(@text, start, family, setting, cast, is_narration: label?.voice == :narrator)
  (text, after) = (@text[start..extent.end], @text[extent.end..])
  is_tagged = starts_sentence
    and not ends_like_speech(inside(text))
    and tags.begins_with_tag(marks.clause_after(after, cast))
  quotation = Quotation {
    family,
    opening: opening_after(before, @may_continue(family)),
    ending: extent.ending,
    lacks_comma: is_tagged and not ends_like_speech(without_marks_at_end(text)),
    may_have_closed: extent.may_have_closed,
  }

  Quoted {
    quotation,
    setting,
    starts_sentence,
    is_tagged,
    before,
    text,
    after,
    end: end_after(@text, extent.end),
  }
}

// A phrase before a person and a rare verb may be a speech after all: “Come here” bleated Ada.
fn unless_phrase(quoted: Quoted, cast: Cast) -> Quotation? {
  if quoted.is_tagged or not is_phrase(quoted) { return as_speech(quoted, cast) }
  may_be_tagged =
    quoted.starts_sentence and tags.may_begin_with_tag(marks.clause_after(quoted.after, cast))
  if may_be_tagged { doubtful(quoted.quotation) } else { none }
}

fn as_speech(quoted: Quoted, cast: Cast) -> Quotation {
  if may_be_title(quoted, cast) { doubtful(quoted.quotation) } else { quoted.quotation }
}

fn doubtful(quotation: Quotation) -> Quotation { Quotation { ..quotation, opening: :mid_sentence } }

fn opening_after(before: Str, may_continue: Bool) -> Opening {
  if may_continue and letters.is_blank(before) { return :continued }
  is_mid_sentence = letters.last_char(unicode.trim(before)) is some(c) and letters.is_word_char(c)
  if is_mid_sentence and not introduces_speech(before) { :mid_sentence } else { :normal }
}

// Whether a new sentence begins after this much of a paragraph.
fn begins_sentence(before: Str) -> Bool {
  last = words.split(words.near_end(without_marks_at_end(before))).last() else return true
  last.kind is :stop or last.key == ":"
}

// `before` is the narration since the last quotation, so it's blank after a quoted phrase.
fn setting_in_sentence(
  before: Str,
  from_mark: Str,
  label: Voice?,
  has_speech_before: Bool,
) -> Setting {
  // [[narrator]] says that a quotation isn't speech.
  has_speaker = label is some(:member(_) | :unknown)

  last = letters.last_char(unicode.trim(before))
  if last is some(c) and c != '(' and not letters.is_word_char(c) {
    return if has_speaker or leads_to_speech(before, has_speech_before) {
      :like_speech
    } else {
      :after_pause
    }
  }

  said = unicode.split_prefix_where(from_mark, c => letters.is_quotation_mark(c)).1
  is_speech = not letters.starts_in_lower_case(said) and (has_speaker or introduces_speech(before))
  if is_speech { :like_speech } else { :like_phrase }
}

// Whether the last sentence of some narration has the verb of a tag, or only interrupts a speech.
fn leads_to_speech(before: Str, has_speech_before: Bool) -> Bool {
  all = words.split(before)
  stop = all.find_last_where(word => word.kind is :stop)
  (has_speech_before and stop is none)
    or all[(stop else 0)..].any(word => english.is_tag_verb(word.key))
}

fn without_marks_at_end(text: Str) -> Str {
  unicode.split_suffix_where(
    text,
    c => c.is_space() or c is '*' | '_' or letters.is_quotation_mark(c),
  ).0
}

// "Called" is left out, since it introduces a nickname as often as a speech.
fn introduces_speech(before: Str) -> Bool {
  last_words = words.split(words.near_end(unicode.trim(before)))
  if last_words.last() is some(last) and english.before_title.has(last.key) { return false }
  last_words.last_items(3)
    .any(word => english.speech_verbs.has(word.key) and not word.key.starts_with("call"))
}

// Whether a quotation after a pause could as well be a title: He lent her his favorite, “Emma”.
fn may_be_title(quoted: Quoted, cast: Cast) -> Bool {
  if quoted.setting is not :after_pause { return false }
  said = inside(quoted.text)
  not ends_like_speech(said)
    and titles.looks_like_one(said)
    and not tags.begins_with_tag(marks.clause_after(quoted.after.trim_prefix(","), cast))
}

// Whether a quotation is only a word or a title in the narrator's sentence: the so-called "big
// men".
fn is_phrase(quoted: Quoted) -> Bool {
  quotation = quoted.quotation
  if quotation.ending is not :closed or quotation.opening is :continued { return false }
  said = inside(quoted.text)
  if quotation.opening is :mid_sentence {
    letters.starts_in_lower_case(said) or not ends_like_speech(said)
  } else {
    not ends_like_speech(said) and carries_on(quoted.after) and not introduces_speech(quoted.before)
  }
}

// Whether the text after a mark goes on with its sentence, and isn't a tag such as "she said".
fn carries_on(after: Str) -> Bool {
  next = unicode.split_prefix_where(after, c => c.is_space()).1
  letters.starts_in_lower_case(next)
    and not words.split(labels.removed(words.near_start(next)))
      .first_items(3)
      .any(word => english.speech_verbs.has(word.key))
}

fn inside(quoted: Str) -> Str {
  unicode.trim_where(quoted, c => letters.is_quotation_mark(c) or c.is_space())
}

fn ends_like_speech(text: Str) -> Bool {
  letters.last_char(text.trim_end_chars(letters.emphasis)) is some(c)
    and (letters.ends_sentence(c) or c is ',' | '—' | '–' | '-')
}
