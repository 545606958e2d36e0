// An editor's corrections, which are written before a quotation: [[Ada]] “Come in.”
// The label that says who is talking has a line to itself: [[talking: Ada, Emeka]]
import unicode
import ./cast { Cast, Id, Talkers, Two, Voice }
import ./input { Mistake }
import ./letters

pub const opener = "[["

const misplaced_talking = "[[talking: …]] has to be on a line of its own, between paragraphs"

// `size` includes the space between the label and its quotation.
pub data Label { voice: Voice, size: Int }

// Whether some text is one label, with nothing after it but whitespace.
pub spec fn is_label(text: [u8]) -> Bool {
  close = text.find_bytes("]]") else return false
  text.starts_with("[[") and utf8_chars(text[close + 2..]).all(code => letters.is_space_code(code))
}

// Reads the label that `text` begins with. A label that can't be followed is refused, since an
// editor who isn't told will think that the line is corrected.
pub fn parse(text: Str, cast: Cast, line: Int) -> Label {
  require text.starts_with(opener)
  claim if succeeds {
    0 <= result.size <= text.size and is_label(text.bytes[..result.size])
  }

  if begins_talking(text) { fail Mistake { line, message: misplaced_talking } }
  (name, some(after)) = text.trim_prefix(opener).cut_text("]]")
    else fail Mistake { line, message: "a label begins with [[ but doesn't end with ]]" }
  quotation = after[letters.leading_space(after)..]
  if not (letters.first_char(quotation) is some(c) and letters.is_quotation_mark(c)) {
    fail Mistake { line, message: "[[{name}]] has to be just before an opening quotation mark" }
  }

  Label { voice: voice_called(unicode.trim(name), cast, line), size: text.size - quotation.size }
}

fn voice_called(name: Str, cast: Cast, line: Int) -> Voice {
  if name.lower_ascii() == "narrator" { return :narrator }
  if name.lower_ascii() == "unknown" { return :unknown }
  :member(member_called(name, cast, line))
}

fn member_called(name: Str, cast: Cast, line: Int) -> Id {
  match cast.called(name) {
    [owner] => owner
    [] => fail Mistake { line, message: "[[{name}]] isn't in the cast list" }
    owners => {
      choices = owners.map(owner => cast.members[owner].name).join(" or ")
      fail Mistake { line, message: "[[{name}]] could be {choices}; use the full name" }
    }
  }
}

fn begins_talking(text: Str) -> Bool {
  inside = text.strip_prefix(opener) else return false
  (word, rest) = unicode.split_prefix_where(inside, c => unicode.is_letter(c) or c.is_space())
  rest.starts_with(":") and unicode.trim(word).lower_ascii() == "talking"
}

// Whether a trimmed line is one [[talking: …]] and nothing more.
pub fn is_talking_line(line: Str) -> Bool { begins_talking(line) and line.cut_text("]]").1 == "" }

// Reads such a line, with the whitespace after it. Returns none for [[talking: anyone]].
pub fn parse_talking(text: Str, cast: Cast, line: Int) -> Talkers? {
  claim if succeeds { is_label(text) }

  (label, some(after)) = text.cut_text("]]") else panic("the line was found to be a label")
  if not text.starts_with(opener) or letters.leading_space(after) < after.size {
    panic("the line was found to have nothing else on it")
  }

  names = (label.cut(':').1 else "").split(',').map(name => unicode.trim(name))
  if names is [word] and word.lower_ascii() == "anyone" { return none }
  if names is [only] and not only.is_empty() { return :one(member_called(only, cast, line)) }
  if names is [one, other] and not one.is_empty() and not other.is_empty() {
    (first, second) = (member_called(one, cast, line), member_called(other, cast, line))
    if first != second { return :two(Two { first, second }) }
  }

  fail Mistake {
    line,
    message: "{label}]] has to name one character, or two different ones with a comma between them",
  }
}

// Returns some text as it was before an editor labeled it, for rules that count words or letters.
pub fn removed(text: Str) -> Text {
  var kept = "", rest = text
  while rest.cut_text(opener) is (before, some(label)) {
    kept.add(before)
    rest = (label.cut_text("]]").1 else "").trim_start()
  }

  kept + rest
}

// Refuses a label in text that's to be printed, which begins on `line`. Only a quotation hides one.
pub fn refuse_inside(text: Str, line: Int) {
  claim fails == text.contains("[[")

  (before, some(_)) = text.cut_text(opener) else return
  fail Mistake {
    line: line + before.count("\n"),
    message: if begins_talking(text[before.size..]) {
      misplaced_talking
    } else {
      "a label is inside a quotation; put it before the opening mark, or add a missing closing mark"
    },
  }
}
