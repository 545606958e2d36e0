// The kinds of character that prose is made of.
import unicode

pub const emphasis = ascii_set("*_")

// Marks count, because some letters of Yoruba and Igbo, such as ọ̀, have no single character.
pub fn is_word_char(c: Char) -> Bool {
  unicode.is_letter(c) or c.is_digit() or unicode.category(c) is :nonspacing_mark
}

pub fn is_quotation_mark(c: Char) -> Bool { c is '"' | '\'' | '“' | '”' | '‘' | '’' | '«' | '»' }

pub fn ends_sentence(c: Char) -> Bool { c is '.' | '?' | '!' | '…' }

pub fn first_char(text: Str) -> Char? {
  var rest = text
  rest.next_char()
}

pub fn last_char(text: Str) -> Char? {
  var rest = text
  rest.next_back()
}

// This reads from the end, since it's asked of ever longer beginnings of one paragraph.
pub fn is_blank(text: Str) -> Bool {
  unicode.split_suffix_where(text, c => c.is_space()).0.is_empty()
}

pub fn starts_in_lower_case(text: Str) -> Bool {
  first_char(text) is some(c) and unicode.is_lower(c)
}

// Unicode's White_Space, for claims.
pub spec fn is_space_code(code: Int) -> Bool {
  code is 9..=13 | 32 | 0x85 | 0xa0 | 0x1680 | 0x2000..=0x200a | 0x2028 | 0x2029 | 0x202f | 0x205f
    | 0x3000
}

// Returns the size of the whitespace that `text` begins with.
pub fn leading_space(text: Str) -> Int {
  claim 0 <= result <= text.size
    and utf8_chars(text.bytes[..result]).all(code => is_space_code(code))

  var size = 0, rest = text
  while rest.next_char() is some(c) and c.is_space() {
    invariant 0 <= size <= text.size and rest == text.bytes[size..] and text.is_boundary(size)

    next = text.size - rest.size
    proof utf8_chars_cut(text.bytes[..next], size)
    size = next
  }

  size
}
