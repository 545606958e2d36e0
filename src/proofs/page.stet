// Shows how the words of a page change as a line or a word is added.
part of page

spec fn is_whole_lines(page: [u8]) -> Bool { page.size == 0 or page[page.size - 1] == '\n' }

spec fn is_word(word: [u8]) -> Bool {
  word.size > 0 and every byte in word { byte is not ' ' | '\t' | '\n' | '\r' | 12 }
}

proof fn reads_one_more_line(page: [u8], line: [u8]) {
  require is_whole_lines(page), not line.has('\n')
  claim read_out(page + line + ['\n']) == read_out(page) + indented_words(line)

  parts_join(page + line, '\n', [])
  if page.size > 0 {
    parts_join(page[..page.size - 1], '\n', [])
    parts_join(page[..page.size - 1], '\n', line)
  }
}

proof fn space_divides_words(a: [u8], b: [u8]) {
  claim (a + [' '] + b).word_list() == a.word_list() + b.word_list()
}

proof fn has_one_more_word(line: [u8], word: [u8]) {
  require is_word(word)
  claim (line + " ".bytes + word).word_list() == line.word_list() + [word]
  claim (indent.bytes + word).word_list() == [word]

  prove word.word_list() == [word]

  space_divides_words(line, word)
  space_divides_words("   ".bytes, word)
}

proof fn words_are_whole(prose: [u8]) {
  claim every word in prose.word_list() { is_word(word) }
}
