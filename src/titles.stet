// Tells a quoted title or phrase from the start of a speech, by its own words and the next ones.
import ./english
import ./letters
import ./tokens { Token }
import ./words

// This keeps the work small when a long speech has many possessives.
const max_title_bytes = 120

// Whether quoted words are written as a title is, or begin in lower case as a phrase does.
pub fn looks_like_one(said: Str) -> Bool {
  if letters.starts_in_lower_case(said) { return true }
  said.size <= max_title_bytes
    and words.split(said).all(
      word => word.is_capitalized
        or word.key[0].is_digit()
        or english.lower_case_in_titles.has(word.key)
    )
}

// Whether the text after `said` wouldn't follow an apostrophe, as in: ‘Roots’ lay there. `clause`
// is the first words of `after`.
pub fn is_followed_like_one(said: Str, after: Str, clause: [Token]) -> Bool {
  next = clause.first() else return false
  if next.word.is_capitalized or may_have_dropped_g(said) { return false }

  if next.is_word("and") or next.is_word("or") {
    // As in: the boys’ and girls’ quarters
    return not clause.first_items(3).any(token => is_possessive(token, after))
  }

  next.is_in(english.never_owned)
    or next.is_in(english.determiners)
    or next.is_in(english.irregular_verbs)
    or (next.word.key.ends_with("ed") and next.word.key.size > "shed".size)
}

// Any word can follow one like goin’. A capital that doesn't begin the quotation rules that out.
fn may_have_dropped_g(said: Str) -> Bool {
  found = words.split(said.last_bytes(max_title_bytes))
  last = found.last() else return false
  last.key.ends_with("in") and (found.size == 1 or not last.is_capitalized)
}

fn is_possessive(token: Token, text: Str) -> Bool {
  token.word.key.ends_with("'s") or letters.first_char(text[token.word.end..]) is some('’' | '\'')
}
