// Reads prose as words and punctuation.
import unicode
import ./letters

pub type Kind =
  | word
  | stop  // the end of a sentence
  | comma
  | pause  // a dash, a colon, a semicolon or a bracket

// `key` is for comparing: it's in lower case, with one spelling of each accent, apostrophe and
// possessive.
pub data Word { kind: Kind, key: Text, is_capitalized: Bool, start: Int, end: Int }

// A full stop after one of these doesn't end a sentence.
const abbreviations = set_of("""
  mr mrs ms dr prof rev revd fr sr st engr barr hon alh arc pst capt col gen lt maj sgt insp sen gov
  jr jnr snr
  """)

// How far to look for the few words beside a quotation mark, in bytes before it or characters
// after. Reading the whole paragraph at each of its marks would take quadratic time.
const reach = 60

pub fn set_of(list: Str) -> Set<Text> { Set.of(list.words().map(word => copy word)) }

// Leaves out quotation marks, and symbols such as the stars around emphasis.
pub fn split(text: Str) -> List<Word> {
  var found = List<Word>(), done = 0
  for (start, c) in unicode.char_indices(text) {
    if start < done { continue }

    if c is '(' | ')' and is_title_bracket(text, start) { continue }

    if letters.is_word_char(c) {
      end = word_end(text, start)
      key = key_of(text[start..end])
        + (if is_bare_possessive(text, start, end) { "'s" } else { "" })
      is_capitalized = unicode.is_upper(c)
      found.push(Word { kind: :word, key, is_capitalized, start, end })

      is_initial = is_capitalized and key.size == 1 and key != "i" and key != "o"
      is_short_form = is_initial or (is_capitalized and abbreviations.has(key))
      done = if is_short_form and text.get(end) == '.' { end + 1 } else { end }
    } else if punctuation(c) is some(kind) {
      end = start + c.utf8_size()
      found.push(Word { kind, key: text[start..end], is_capitalized: false, start, end })
    }
  }

  found
}

// Returns the first few words of some text, of which the last may be cut short.
pub fn near_start(text: Str) -> Str { text.first_chars(reach) }

// Returns the last few words of some text, of which the first may be cut short.
pub fn near_end(text: Str) -> Str { text.last_bytes(reach) }

// Whether a word is like the first of "Moses’ mother", and isn't just a quoted one.
fn is_bare_possessive(text: Str, start: Int, end: Int) -> Bool {
  var rest = text[end..]
  text[end - 1].lower_ascii() is 's' | 'x' | 'z'
    and rest.next_char() is some('’' | '\'')
    and rest.next_char() is some(c)
    and c.is_space()
    and letters.last_char(text[..start]) is not some('‘' | '\'')
}

// The brackets in "Chief (Mrs.) Obi" don't interrupt the name.
fn is_title_bracket(text: Str, at: Int) -> Bool {
  nearby = "(Revd.)".size
  inside = if text[at] == '(' {
    text[at + 1..].first_bytes(nearby).cut(')').0
  } else {
    text[..at].last_bytes(nearby).cut_last('(').1 else ""
  }

  abbreviations.has(inside.trim_suffix(".").lower_ascii())
}

table punctuation(c: Char) -> Kind? {
  '.' or '?' or '!' or '…' => :stop
  ','                      => :comma
  ':' or ';' or '—' or '–' or '-' or '(' or ')' => :pause
  else                     => none
}

// A hyphen, even a soft one, or an apostrophe between letters is part of the word, so "Ada's" isn't
// "Ada".
fn word_end(text: Str, start: Int) -> Int {
  var rest = text[start..]
  loop {
    rest = unicode.split_prefix_where(rest, c => letters.is_word_char(c)).1
    var ahead = rest
    is_joined = ahead.next_char() is some('-' | '\u{ad}' | '\'' | '’')
      and letters.first_char(ahead) is some(c)
      and letters.is_word_char(c)
    if not is_joined { return text.size - rest.size }
    rest = ahead
  }
}

fn key_of(word: Str) -> Text {
  if word.is_ascii() { return word.lower_ascii() }
  unicode.name_key(word).replace("’", "'").replace("\u{ad}", "")
}

fn keys(text: Str) -> Text { split(text).map(word => word.key).join(" ") }

expect keys("“Dr. Obi’s *well-fed* goat,” J. Ade said—twice.")
  == "dr obi's well-fed goat , j ade said — twice ."

expect keys("Ọ\u{300}ṢUN") == keys("o\u{323}\u{300}s\u{323}un")
expect keys("So do I. Come o.") == "so do i . come o ."
expect keys("Chief (Mrs.) Obi (who else?)") == "chief mrs obi ( who else ? )"
expect keys("Moses’ son met ‘Moses’ there") == "moses's son met moses there"
