// Makes the script, and lays it out for the cast.
import unicode
import ./layout { Block }

const indent = "    "
const page_width = 80

// Only the chapter's own words are indented.
pub fn text(blocks: [Block]) -> Text {
  var page = ""
  for block in blocks {
    words = unicode.words(block.text)
    if block.kind is :paragraph and words.is_empty() { continue }

    if not page.is_empty() { page.add("\n") }
    page.add(if block.kind is :scene_break { "SCENE BREAK\n" } else { "NARRATOR\n" })
    add_wrapped(edit page, words)
  }

  page
}

fn add_wrapped(edit page: Text, words: [Str]) {
  var column = 0
  for word in words {
    width = unicode.display_width(word)
    if column > 0 and column + 1 + width > page_width {
      page.add("\n")
      column = 0
    }

    space = if column == 0 { indent } else { " " }
    page.add(space)
    page.add(word)
    column += space.size + width
  }

  if column > 0 { page.add("\n") }
}
