// Tells a heading from a line of prose.
import unicode
import ./english
import ./letters
import ./words { Word }

const divisions = words.set_of("chapter part book scene prologue epilogue")

const number_words = words.set_of("""
  one two three four five six seven eight nine ten eleven twelve thirteen fourteen fifteen sixteen
  seventeen eighteen nineteen twenty thirty forty fifty sixty seventy eighty ninety hundred
  """)

// A line such as "# The Market", "**Chapter Two**", "IV." or "THREE YEARS LATER".
pub fn is_heading(whole: Str) -> Bool {
  if whole.starts_with("#") and whole.trim_start_chars("#").starts_with(" ") { return true }

  line = whole.trim_chars(letters.emphasis)
  if letters.is_quotation_mark(letters.first_char(line) else return false) { return false }
  all = words.split(line)
  first = all.first() else return false
  if first.start == 0 and divisions.has(first.key) { return is_division(line, all) }

  is_in_capitals =
    line.chars.any(c => unicode.is_upper(c)) and not line.chars.any(c => unicode.is_lower(c))
  is_in_figures(line.trim_suffix("."))
    or (first.is_capitalized and all.all(word => is_spelled_number(word)))
    or (is_in_capitals and not ends_like_prose(line) and not has_quotation(line))
}

// `all` is the words of a line that begins with one such as "Chapter".
fn is_division(line: Str, all: [Word]) -> Bool {
  numbers = all[1..].find_where(word => not is_number(word)) else all.size - 1
  title = all[1 + numbers..]

  // A title can be quoted, but `Scene One. Ada said, “Go.”` is more than a title.
  is_broken_up = title.size > 2 and title[1..title.size - 1].any(word => word.kind is not :word)
  has_tag = title.any(word => not word.is_capitalized and english.speech_verbs.has(word.key))
  if has_quotation(line) and (is_broken_up or has_tag) { return false }

  after_number = letters.first_char(unicode.trim(line[all[numbers].end..])) else return true

  // This leaves out "Part of her wanted to stay".
  is_labeled = numbers > 0 or all.get(1)?.is_capitalized == true
  after_number is ':' | '.' | '—' | '–' | '-'
    or unicode.words(line).size <= 2
    or (is_labeled and (not ends_like_prose(line) or line.contains(":")))
}

fn is_number(word: Word) -> Bool {
  is_spelled_number(word) or is_in_figures(word.key.upper_ascii())
}

fn is_spelled_number(word: Word) -> Bool { number_words.has(word.key.cut('-').0) }

fn is_in_figures(text: Str) -> Bool {
  is_roman = not text.is_empty() and text.bytes.all(c => c is 'I' | 'V' | 'X' | 'L')
  is_roman or text.to_int() is not none
}

fn ends_like_prose(line: Str) -> Bool {
  letters.last_char(line) is some(c)
    and (letters.ends_sentence(c) or letters.is_quotation_mark(c) or c is ',' | ':' | ';')
}

fn has_quotation(line: Str) -> Bool {
  line.contains(" '") or line.chars.any(c => c is '"' | '“' | '‘' | '«')
}
