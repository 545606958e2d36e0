// Turns a file's bytes into text, and describes what's wrong with a file.

import ./letters

// Something that the person who wrote the file has to mend.
pub data Mistake { line: Int, message: Text }

spec fn visible(text: [u8]) -> [Int] { utf8_chars(text).filter(code => is_visible(code)) }

spec fn is_visible(code: Int) -> Bool { code != 0xfeff and not letters.is_space_code(code) }

// Drops a byte-order mark, and ends every line with LF.
pub fn decode(bytes: [u8]) -> Text {
  // Nothing else changes but whitespace.
  claim if succeeds { visible(result) == visible(bytes) }

  text = bytes.utf8() else {
    index = bytes.split('\n').list().find_where(line => line.utf8() is none)
      else panic("LF is never part of a longer character")
    fail Mistake { line: index + 1, message: "this isn't UTF-8 text" }
  }

  var lines = copy text.trim_prefix("\u{feff}")
  proof utf8_chars_join("\u{feff}", lines)
  for ending in ["\r\n", "\r", "\u{b}", "\u{85}", "\u{2028}", "\u{2029}"] {
    invariant visible(lines) == visible(bytes)

    proof utf8_chars_replaced(lines, ending, "\n", code => is_visible(code))
    lines = lines.replace(ending, "\n")
  }

  lines
}

expect decode("\u{feff}a\r\nb\rc\u{2029}ọ\n") == "a\nb\nc\nọ\n"
expect decode(['a', '\n', 0x93, 'b']) fails Mistake { line: 2, .. }
