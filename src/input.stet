// Turns a file's bytes into text, and describes what's wrong with a file.

// Something that the person who wrote the file has to mend.
pub data Mistake { line: Int, message: Text }

// Drops a byte-order mark, and ends every line with LF.
pub fn decode(bytes: [u8]) -> Text {
  text = bytes.utf8() else {
    index = bytes.split('\n').list().find_where(line => line.utf8() is none)
      else panic("LF is never part of a longer character")
    fail Mistake { line: index + 1, message: "this isn't UTF-8 text" }
  }

  text.trim_prefix("\u{feff}").replace("\r\n", "\n").replace("\r", "\n").replace("\u{2029}", "\n")
}

expect decode("\u{feff}a\r\nb\rc\u{2029}ọ\n") == "a\nb\nc\nọ\n"
expect decode(['a', '\n', 0x93, 'b']) fails Mistake { line: 2, .. }
