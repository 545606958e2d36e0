// The kinds of character that prose is made of.
import unicode

pub const emphasis = ascii_set("*_")

// Marks count, because some letters of Yoruba and Igbo, such as ọ̀, have no single character.
pub fn is_word_char(c: Char) -> Bool {
  unicode.is_letter(c) or c.is_digit() or unicode.category(c) is :nonspacing_mark
}

pub fn is_quotation_mark(c: Char) -> Bool { c is '"' | '\'' | '“' | '”' | '‘' | '’' | '«' | '»' }

pub fn ends_sentence(c: Char) -> Bool { c is '.' | '?' | '!' | '…' }

pub fn first_char(text: Str) -> Char? {
  var rest = text
  rest.next_char()
}

pub fn last_char(text: Str) -> Char? {
  var rest = text
  rest.next_back()
}

// This reads from the end, since it's asked of ever longer beginnings of one paragraph.
pub fn is_blank(text: Str) -> Bool {
  unicode.split_suffix_where(text, c => c.is_space()).0.is_empty()
}

pub fn starts_in_lower_case(text: Str) -> Bool {
  first_char(text) is some(c) and unicode.is_lower(c)
}
