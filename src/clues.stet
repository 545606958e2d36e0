// Reads what the text says about each speech. What to make of it is left to the speakers module.
import ./cast { Voice }
import ./pieces { Piece }

pub data Speech { label: Voice? }

pub type Passage =
  | speech(Speech)
  | scene_break
  | aside  // narration or a label

// Returns a passage for each piece.
pub fn gather(pieces: [Piece]) -> List<Passage> {
  var passages = List<Passage>()
  for at, piece in pieces {
    passages.push(match piece.kind {
      :speech(_) => :speech(Speech { label: label_of(pieces, at) })
      :scene_break => :scene_break
      :narration | :label(_) => :aside
    })
  }

  passages
}

fn label_of(pieces: [Piece], at: Int) -> Voice? {
  if at > 0 and pieces[at - 1].kind is :label(voice) { voice } else { none }
}
