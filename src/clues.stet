// Reads what the text says about each speech. What to make of it is left to the speakers module.
import unicode
import ./cast { Cast, Voice }
import ./letters
import ./pieces { Piece }
import ./tags { Tag, Tags }

pub data Speech { label: Voice?, tag: Tag? }

pub type Passage =
  | speech(Speech)
  | scene_break
  | aside  // narration or a label

// Returns a passage for each piece.
pub fn gather(pieces: [Piece], people: Cast) -> List<Passage> {
  var passages = List<Passage>()
  for at, piece in pieces {
    passages.push(match piece.kind {
      :speech(_) => :speech(Speech { label: label_of(pieces, at), tag: tag_of(pieces, at, people) })
      :scene_break => :scene_break
      :narration | :label(_) => :aside
    })
  }

  passages
}

fn label_of(pieces: [Piece], at: Int) -> Voice? {
  if at > 0 and pieces[at - 1].kind is :label(voice) { voice } else { none }
}

fn tag_of(pieces: [Piece], at: Int, people: Cast) -> Tag? {
  is_introduced = pieces[at].kind is :speech(quotation) and quotation.opening is :normal
  leading = if is_introduced and narration_before(pieces, at) is some(before) {
    tags_in(pieces, before, people).leading
  } else {
    none
  }

  closing = if narration_after(pieces, at) is some(after) {
    tags_in(pieces, after, people).closing
  } else {
    none
  }

  agreed(leading, closing)
}

fn tags_in(pieces: [Piece], at: Int, people: Cast) -> Tags {
  has_speech_after = neighbor(pieces, at, 1) is not none or ends_in_colon(pieces[at])
  speech_before = neighbor(pieces, at, -1).map(before => pieces[before].text)
  tags.find(pieces[at].text, people, speech_before, has_speech_after)
}

// Returns the more telling of two tags on one speech. If they name two people, it names neither.
fn agreed(first: Tag?, second: Tag?) -> Tag? {
  a = first else return second
  b = second else return first
  match (a.subject, b.subject) {
    (:member(x), :member(y)) if x != y => Tag { subject: :other, words: "{a.words} … {b.words}" }
    (:member(_), _) => a
    (_, :member(_)) => b
    else => a
  }
}

// Returns the piece that's `step` away from the one at `at`, if they're in the same paragraph.
fn neighbor(pieces: [Piece], at: Int, step: Int) -> Int? {
  if pieces.get(at + step)?.paragraph == pieces[at].paragraph { at + step } else { none }
}

fn is_narration(piece: Piece) -> Bool {
  piece.kind is :narration and not letters.is_blank(piece.text)
}

fn ends_in_colon(piece: Piece) -> Bool { unicode.trim(piece.text).ends_with(":") }

// A paragraph that ends in a colon introduces the speech that begins the next one.
fn narration_before(pieces: [Piece], at: Int) -> Int? {
  if neighbor(pieces, at, -1) is some(before) and is_narration(pieces[before]) { return before }
  above =
    try pieces[..at].find_last_where(piece => piece.kind is not :narration or is_narration(piece))
  if is_narration(pieces[above]) and ends_in_colon(pieces[above]) { above } else { none }
}

fn narration_after(pieces: [Piece], at: Int) -> Int? {
  after = try neighbor(pieces, at, 1)
  if is_narration(pieces[after]) { after } else { none }
}
