// Makes the script, and lays it out for the cast.
import unicode
import ./pieces { Piece }

const indent = "    "
const page_width = 80

// Only the chapter's own words are indented.
pub fn text(pieces: [Piece]) -> Text {
  var page = "", paragraph: Int? = none
  for piece in pieces {
    words = unicode.words(piece.text)
    if piece.kind is :narration and words.is_empty() { continue }

    if paragraph is some(last) and last != piece.paragraph { page.add("\n") }
    paragraph = piece.paragraph
    page.add(match piece.kind {
      :narration => "NARRATOR\n"
      :speech(_) => "UNKNOWN\n"
      :scene_break => "SCENE BREAK\n"
    })

    add_wrapped(edit page, words)
  }

  page
}

fn add_wrapped(edit page: Text, words: [Str]) {
  var column = 0
  for word in words {
    width = unicode.display_width(word)
    if column > 0 and column + 1 + width > page_width {
      page.add("\n")
      column = 0
    }

    space = if column == 0 { indent } else { " " }
    page.add(space)
    page.add(word)
    column += space.size + width
  }

  if column > 0 { page.add("\n") }
}
