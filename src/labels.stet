// An editor's corrections, which are written before a quotation: [[Ada]] “Come in.”
import unicode
import ./cast { Cast, Voice }
import ./input { Mistake }
import ./letters

pub const opener = "[["

// `size` includes the space between the label and its quotation.
pub data Label { voice: Voice, size: Int }

// Whether some text is one label, with nothing after it but whitespace.
pub spec fn is_label(text: [u8]) -> Bool {
  close = text.find_bytes("]]") else return false
  text.starts_with("[[") and utf8_chars(text[close + 2..]).all(code => letters.is_space_code(code))
}

// Reads the label that `text` begins with. A label that can't be followed is refused, since an
// editor who isn't told will think that the line is corrected.
pub fn parse(text: Str, cast: Cast, line: Int) -> Label {
  require text.starts_with(opener)
  claim if succeeds {
    0 <= result.size <= text.size and is_label(text.bytes[..result.size])
  }

  (name, some(after)) = text.trim_prefix(opener).cut_text("]]")
    else fail Mistake { line, message: "a label begins with [[ but doesn't end with ]]" }
  quotation = after[letters.leading_space(after)..]
  if not (letters.first_char(quotation) is some(c) and letters.is_quotation_mark(c)) {
    fail Mistake { line, message: "[[{name}]] has to be just before an opening quotation mark" }
  }

  Label { voice: voice_called(unicode.trim(name), cast, line), size: text.size - quotation.size }
}

fn voice_called(name: Str, cast: Cast, line: Int) -> Voice {
  if name.lower_ascii() == "narrator" { return :narrator }
  if name.lower_ascii() == "unknown" { return :unknown }

  match cast.called(name) {
    [owner] => :member(owner)
    [] => fail Mistake { line, message: "[[{name}]] isn't in the cast list" }
    owners => {
      choices = owners.map(owner => cast.members[owner].name).join(" or ")
      fail Mistake { line, message: "[[{name}]] could be {choices}; use the full name" }
    }
  }
}

// Returns some text as it was before an editor labeled it, for rules that count words or letters.
pub fn removed(text: Str) -> Text {
  var kept = "", rest = text
  while rest.cut_text(opener) is (before, some(label)) {
    kept.add(before)
    rest = (label.cut_text("]]").1 else "").trim_start()
  }

  kept + rest
}

// Refuses a label in text that's to be printed, which begins on `line`. Only a quotation hides one.
pub fn refuse_inside(text: Str, line: Int) {
  claim fails == text.contains("[[")

  (before, some(_)) = text.cut_text(opener) else return
  fail Mistake {
    line: line + before.count("\n"),
    message: "a label is inside a quotation; put it before the opening mark, or add a missing closing mark",
  }
}
