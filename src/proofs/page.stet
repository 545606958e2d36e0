// Shows how the words of a page change as a line or a word is added.
part of page

spec fn is_whole_lines(page: [u8]) -> Bool { page.size == 0 or page[page.size - 1] == '\n' }

spec fn is_word(word: [u8]) -> Bool {
  word.size > 0 and every byte in word { byte is not ' ' | '\t' | '\n' | '\r' | 12 }
}

proof fn reads_one_more_line(page: [u8], line: [u8]) {
  require is_whole_lines(page), not line.has('\n')
  claim read_out(page + line + ['\n']) == read_out(page) + indented_words(line)

  parts_join(page + line, '\n', [])
  if page.size > 0 {
    parts_join(page[..page.size - 1], '\n', [])
    parts_join(page[..page.size - 1], '\n', line)
  }
}

proof fn has_one_more_word(line: [u8], word: [u8]) {
  require is_word(word)
  claim (line + " ".bytes + word).word_list() == line.word_list() + [word]
  claim (indent.bytes + word).word_list() == [word]
}
