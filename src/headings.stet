// Tells the lines that mark a scene break, which are ornaments and headings, from prose.
import unicode
import ./english
import ./letters
import ./words { Word }

const divisions = words.set_of("chapter part book scene prologue epilogue")

const number_words = words.set_of("""
  one two three four five six seven eight nine ten eleven twelve thirteen fourteen fifteen sixteen
  seventeen eighteen nineteen twenty thirty forty fifty sixty seventy eighty ninety hundred
  """)

const number_ends = ascii_set(".:")

// `stands_apart` says that the page shows the line to be a paragraph by itself.
pub fn is_break(line: Str, stands_apart: Bool) -> Bool {
  is_ornament(line) or is_heading(line, stands_apart)
}

// A line such as "* * *", "---" or "oOo".
pub fn is_ornament(line: Str) -> Bool {
  chars = line.char_list()
  if chars.any(c => letters.is_quotation_mark(c)) { return false }
  spelled = chars.filter(c => letters.is_word_char(c))
  spelled.is_empty() or (spelled.size >= 3 and spelled.all(c => c is 'x' | 'X' | 'o' | 'O' | '0'))
}

// A longer paragraph can begin like a numbered title, so that needs one more sign.
pub fn is_heading(line: Str, stands_apart: Bool) -> Bool {
  is_sure_heading(line) or (is_numbered_title(line) and (stands_apart or has_capitals(line)))
}

// A heading that no paragraph of prose would begin like.
pub fn is_sure_heading(line: Str) -> Bool {
  is_plain_heading(line)
    or (between_ornaments(line) is some(inside)
      and (is_plain_heading(inside) or is_numbered_title(inside)))
}

// Returns the middle of a line such as "- 2 -" or "oOo Two oOo".
fn between_ornaments(line: Str) -> Str? {
  (before, rest) = unicode.split_prefix_where(line, c => is_ornamental(c))
  (inside, after) = unicode.split_suffix_where(rest, c => is_ornamental(c))
  if not before.is_empty() and not after.is_empty() { return inside }

  (first, some(others)) = line.cut(' ') else return none
  (middle, some(last)) = others.cut_last(' ') else return none
  if first == last and is_ornament(first) { unicode.trim(middle) } else { none }
}

fn is_ornamental(c: Char) -> Bool {
  is_punctuation = letters.ends_sentence(c) or letters.is_quotation_mark(c) or c is ',' | ':' | ';'
  not (is_punctuation or unicode.is_letter(c) or c.is_digit())
}

// A line such as "# The Market", "**Chapter Two**", "IV." or "THREE YEARS LATER".
fn is_plain_heading(whole: Str) -> Bool {
  if whole.starts_with("#") and whole.trim_start_chars("#").starts_with(" ") { return true }

  line = whole.trim_chars(letters.emphasis)
  if letters.is_quotation_mark(letters.first_char(line) else return false) { return false }
  all = words.split(line)
  first = all.first() else return false
  if first.start == 0 and divisions.has(first.key) { return is_division(line, all) }

  is_in_capitals =
    line.chars.any(c => unicode.is_upper(c)) and not line.chars.any(c => unicode.is_lower(c))
  is_in_figures(line.trim_suffix("."))
    or (first.is_capitalized and all.all(word => is_spelled_number(word)))
    or (is_in_capitals and not ends_like_prose(line) and not has_quotation(line))
}

// A line such as "2. The Market" or "Two: Who Is There?".
fn is_numbered_title(whole: Str) -> Bool {
  line = whole.trim_chars(letters.emphasis)
  at = line.find_in(number_ends) else return false
  number = line[..at].trim_chars(letters.emphasis)
  is_spelled = letters.first_char(number) is some(first)
    and unicode.is_upper(first)
    and number.words().all(word => number_words.has(word.cut('-').0.lower_ascii()))
  if not (is_spelled or is_in_figures(number)) { return false }

  // This leaves out 10.30 and "Two... three!"
  next = line.get(at + 1) else return false
  if next.is_digit() or next == '.' { return false }

  title = unicode.trim_where(line[at + 1..], c => c.is_space() or c is '*' | '_')
  ending = unicode.trim_where(title, c => letters.is_quotation_mark(c) or c is '*' | '_' | ')')
  if ending.is_empty() or (ending.ends_with(".") and not ending.ends_with("...")) { return false }

  // This is the end of a speech that began further up.
  if title.contains("”") and not has_quotation(title) { return false }
  quoted(title) is not none or not has_speech(title, words.split(title))
}

// `all` is the words of a line that begins with one such as "Chapter".
fn is_division(line: Str, all: [Word]) -> Bool {
  numbers = all[1..].find_where(word => not is_number(word)) else all.size - 1
  title = all[1 + numbers..]

  rest = after_division(line, all) else ""
  if quoted(rest) is some(said) and letters.last_char(said) is not some('.' | ',') { return true }

  if has_speech(line, title) { return false }

  after_number = letters.first_char(unicode.trim(line[all[numbers].end..])) else return true

  // This leaves out "Part of her wanted to stay".
  is_labeled = numbers > 0 or all.get(1)?.is_capitalized == true
  is_separator(after_number)
    or unicode.words(line).size <= 2
    or (is_labeled and (not ends_like_prose(line) or line.contains(":")))
    or is_title(rest)
}

// A title can be quoted, but `Scene One. Ada said, “Go.”` is more than a title.
fn has_speech(line: Str, title: [Word]) -> Bool {
  is_broken_up = title.size > 2 and title[1..title.size - 1].any(word => word.kind is not :word)
  has_tag = title.any(word => not word.is_capitalized and english.speech_verbs.has(word.key))
  has_quotation(line) and (is_broken_up or has_tag)
}

// Returns what follows "Chapter 2" or "Epilogue", and none for a line such as "Book Club met."
fn after_division(line: Str, all: [Word]) -> Str? {
  var size = 1
  if all[0].key[..] is not "prologue" | "epilogue" {
    if not is_number(try all.get(1)) { return none }
    size = 2
    while all.get(size) is some(next)
        and is_spelled_number(all[size - 1])
        and is_spelled_number(next)
        and letters.is_blank(line[all[size - 1].end..next.start]) {
      size += 1
    }
  }

  unicode.split_prefix_where(
    line[all[size - 1].end..],
    c => c.is_space() or c is '*' | '_' or is_separator(c),
  ).1
}

fn is_separator(c: Char) -> Bool { c is ':' | '.' | '—' | '–' | '-' }

// Whether the text after a number is a title, and not more of a sentence: Book Two Ada had read.
fn is_title(text: Str) -> Bool {
  if quoted(text) is not none { return true }

  all = words.split(text)
  first = all.first() else return false
  if first.kind is not :word or letters.starts_in_lower_case(text) { return false }

  is_statement = all[all.size - 1].key[..] is "." | "," | ";" and not text.ends_with("...")

  // "The" wouldn't have a capital in mid-sentence.
  has_capitals(text)
    or (not has_quotation(text) and (not is_statement or english.determiners.has(first.key)))
}

// Whether some text has a title's capitals.
fn has_capitals(text: Str) -> Bool {
  words.split(text).all(
    word => not letters.starts_in_lower_case(text[word.start..])
      or english.lower_case_in_titles.has(word.key)
  )
}

// Returns what's between the marks, if some text is one quotation and nothing more.
fn quoted(text: Str) -> Str? {
  var said = text
  is_in_marks = letters.is_quotation_mark(try said.next_char())
    and letters.is_quotation_mark(try said.next_back())
  if is_in_marks and not has_quotation(said) { said } else { none }
}

fn is_number(word: Word) -> Bool {
  is_spelled_number(word) or is_in_figures(word.key.upper_ascii())
}

fn is_spelled_number(word: Word) -> Bool { number_words.has(word.key.cut('-').0) }

fn is_in_figures(text: Str) -> Bool {
  is_roman = not text.is_empty() and text.bytes.all(c => c is 'I' | 'V' | 'X' | 'L')
  is_roman or text.to_int() is not none
}

fn ends_like_prose(line: Str) -> Bool {
  letters.last_char(line) is some(c)
    and (letters.ends_sentence(c) or letters.is_quotation_mark(c) or c is ',' | ':' | ';')
}

fn has_quotation(line: Str) -> Bool {
  line.contains(" '") or line.chars.any(c => c is '"' | '“' | '‘' | '«')
}
