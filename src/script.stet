// Puts the steps together: a chapter goes in, and each piece of it comes out with its voice.
import ./cast { Cast }
import ./clues
import ./layout
import ./pieces { Piece }
import ./speakers { Verdict }

pub data Cue { piece: Piece, verdict: Verdict }

pub fn make(chapter: Str, cast: Cast, style: layout.Style? = none) -> List<Cue> {
  from chapter

  found = pieces.split(layout.blocks(chapter, style), cast)
  verdicts = speakers.assign(clues.gather(found, cast), cast)
  var cues = List<Cue>()
  for at, piece in found { cues.push(Cue { piece, verdict: verdicts[at] }) }
  cues
}
