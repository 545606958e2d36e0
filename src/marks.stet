// Finds where quotations open and close. Manuscripts mix straight and curly marks, and word
// processors curl some the wrong way, so a mark is judged by its neighbors more than by its shape.
import unicode
import ./cast { Cast }
import ./english
import ./labels
import ./letters
import ./tags
import ./titles
import ./tokens { Token }
import ./words

pub type Family = double | single | angle

pub type Role =
  | opens
  | closes
  | adrift  // with a space on each side or neither, so it opens a quotation unless one is open
  | may_open  // after punctuation and before a word such as 'cause, where it could be an apostrophe
  | may_close  // straight after a word, where it could be an apostrophe or stand for inches

pub data Mark { family: Family, role: Role }

pub type Ending =
  | closed
  | open    // It runs to the end of its paragraph, and the next one may continue it.
  | broken  // It's still open after another like it began, so a closing mark must be missing.

// Where a quotation stands, which is a clue to whether it's a speech that may run on.
pub type Setting =
  | like_speech  // It begins a sentence, or follows a tag, a label or its speaker's last words.
  | after_pause  // Only punctuation sets it off from the narrator's sentence.
  | like_phrase  // Nothing sets it off, so it's taken to close within its paragraph.

// `may_have_closed` says that it's only open because a mark was taken for an apostrophe.
pub data Extent { end: Int, ending: Ending, may_have_closed: Bool = false }

table family_of(c: Char) -> Family? {
  '"' or '“' or '”'  => :double
  '\'' or '‘' or '’' => :single
  '«' or '»'         => :angle
  else               => none
}

const clipped_words = words.set_of("em tis twas cause cos til till n bout round im am")

// Returns none unless the character at `at` is a quotation mark, which an apostrophe isn't.
pub fn mark_at(paragraph: Str, at: Int) -> Mark? {
  var rest = paragraph[at..]
  c = try rest.next_char()
  family = try family_of(c)
  if family is :angle {
    return Mark { family, role: if c == '«' { :opens } else { :closes } }
  }

  before = letters.last_char(paragraph[..at]) else ' '
  after = letters.first_char(rest) else ' '
  if letters.is_word_char(before) {
    if family is :single and letters.is_word_char(after) { return none }
    return Mark { family, role: :may_close }
  }

  if family is :single and letters.is_word_char(after) and (c == '’' or is_clipped(rest)) {
    last = letters.last_char(unicode.split_suffix_where(paragraph[..at], each => each.is_space()).0)
    if c == '’' or letters.is_word_char(last else ' ') { return none }
    return Mark { family, role: :may_open }
  }

  // The last test is for a mark with no space on either side, as in `said,"Go` and `Go,"said`.
  opens = letters.is_blank(paragraph[..at])
    or (c is '“' | '‘' and before.is_space())
    or (not after.is_space() and (before.is_space() or before is '(' | '[' | ']' | ':'))
    or (letters.is_word_char(after) and opens_without_space(c, before, after))
  if opens { return Mark { family, role: :opens } }

  is_adrift = if after.is_space() {
    family is :double and before.is_space()
  } else {
    may_lack_space(paragraph[..at], rest)
  }

  Mark { family, role: if is_adrift { :adrift } else { :closes } }
}

// Takes even an apostrophe at `at` for a mark, as it is after a label.
pub fn family_at(paragraph: Str, at: Int) -> Family? {
  family_of(try letters.first_char(paragraph[at..]))
}

fn opens_without_space(c: Char, before: Char, after: Char) -> Bool {
  c is '“' | '‘' or (c != '”' and (unicode.is_upper(after) or before is '—' | '–' | '*' | '_'))
}

// Whether the text around a mark is like `turned,"...and` or `said,"and`.
fn may_lack_space(before: Str, after: Str) -> Bool {
  after.starts_with("...")
    or after.starts_with("…")
    or (words.split(words.near_end(before)) is [.., verb, comma]
      and comma.kind is :comma
      and english.speech_verbs.has(verb.key))
}

// Whether an apostrophe belongs before this text, as in 'em, '90s and '99.
pub fn is_clipped(text: Str) -> Bool {
  (word, rest) = unicode.split_prefix_where(text, c => letters.is_word_char(c))
  is_decade = word.size == 3 and word[0].is_digit() and word.ends_with("0s")

  // As in 25,000 and 10.30.
  has_more_digits = rest.size > 1 and rest[0] is ',' | '.' | ':' and rest[1].is_digit()
  is_year = word.size == 2 and word.bytes.all(c => c.is_digit()) and not has_more_digits
  clipped_words.has(word) or is_decade or is_year
}

// Finds the end of the quotation that opens at `start`. One that's labeled as narration never runs
// on past a mark that could close it.
pub fn extent(
  paragraph: Str,
  start: Int,
  family: Family,
  setting: Setting,
  people: Cast,
  is_narration: Bool = false,
) -> Extent {
  var depth = 1, inner_start = start, ending = Ending.open

  // In ‘the boys’ ball,’ the first ’ only closes the quotation if no better mark follows. So it
  // is with the " in “the 32" screen.”
  var fallback: Int? = none, apostrophe: Int? = none
  for (offset, c) in unicode.char_indices(paragraph[start..]) {
    may_end_at_apostrophe = is_narration and apostrophe is not none
    if may_end_at_apostrophe and paragraph[start + offset..].starts_with(labels.opener) { break }
    if offset == 0 or family_of(c) != family { continue }
    mark = mark_at(paragraph, start + offset) else continue
    can_end_earlier = fallback is not none or may_end_at_apostrophe
    if mark.role is :may_open and not can_end_earlier { continue }

    end = start + offset + c.utf8_size()
    may_be_inches = family is :double and paragraph[start + offset - 1].is_digit()
    if mark.role is :opens | :may_open {
      if fallback is not none { break }
      depth += 1
      inner_start = start + offset
      ending = :broken
    } else if depth > 1 {
      // If an apostrophe ended the next speech, its own closing mark would go to the narration.
      is_inner_apostrophe = can_end_earlier
        and is_apostrophe(paragraph[inner_start..start + offset], paragraph[end..], setting, people)
      if not is_inner_apostrophe { depth -= 1 }
    } else if may_be_inches and not is_narrators(clause_after(paragraph[end..], people)) {
      fallback = end
    } else if mark.role is not :may_close or family is not :single {
      return Extent { end, ending: :closed }
    } else if fallback is none {
      if is_apostrophe(paragraph[start..start + offset], paragraph[end..], setting, people) {
        apostrophe = apostrophe else end
      } else {
        fallback = end
      }
    }
  }

  // A fallback that's beyond another quotation would take that in too.
  if is_narration and (fallback is none or ending is :broken) {
    fallback = apostrophe else fallback
  }

  if fallback is some(end) {
    Extent { end, ending: :closed }
  } else {
    Extent { end: paragraph.size, ending, may_have_closed: apostrophe is not none }
  }
}

// Whether a mark is part of a word such as boys’ or goin’. `before` is the quotation so far.
fn is_apostrophe(before: Str, after: Str, setting: Setting, people: Cast) -> Bool {
  if setting is :like_phrase { return false }
  word = unicode.split_suffix_where(before, c => letters.is_word_char(c)).1.lower_ascii()
  if not may_end_in_apostrophe(word) { return false }

  (space, next) = unicode.split_prefix_where(after, c => c.is_space())
  bare = unicode.split_prefix_where(next, c => c is '*' | '_' | '“' | '"').1
  if space.is_empty() or not (letters.first_char(bare) is some(c) and letters.is_word_char(c)) {
    return false
  }

  // A speech can have any one of the signs of a title, so it takes two to close a quotation.
  clause = clause_after(bare, people)
  said = before[before.first_chars(1).size..]
  signs = [
    setting is :after_pause,
    titles.looks_like_one(said),
    titles.is_followed_like_one(said, bare, clause),
  ]
  signs.count(sign => sign) < 2 and not is_narrators(clause)
}

// `word` is in lower case.
pub fn may_end_in_apostrophe(word: Str) -> Bool {
  (word.ends_with("s") or word.ends_with("in")) and not english.never_with_apostrophe.has(word)
}

// Whether the clause after a mark is plainly the narrator's.
pub fn is_narrators(clause: [Token]) -> Bool {
  first = clause.first() else return false

  // A tag needn't name a person, as in "cried the parrot" and "came the reply".
  is_loose_tag = clause.first_items(2).any(token => token.is_in(english.determiners))
    and clause.first_items(3).any(token => token.is_in(english.speech_verbs))
  tags.begins_with_tag(clause)
    or is_loose_tag
    or first.is_in(english.never_after_apostrophe)
    or tokens.is_new_sentence(clause)
}

// Returns the words that follow a mark, as far as any punctuation, label or quotation. It only
// reads as much as a tag could need, since it's asked at every mark of a paragraph.
pub fn clause_after(after: Str, people: Cast) -> List<Token> {
  nearby = after.first_chars(100).cut_text(labels.opener).0
  end = unicode.char_indices(nearby).first_where(((at, _)) => mark_at(nearby, at)?.role == :opens)
  var clause = tokens.split(nearby[..end?.0 else nearby.size], people)
  clause.truncate(clause.find_where(token => token.is_punctuation()) else clause.size)
  clause
}
