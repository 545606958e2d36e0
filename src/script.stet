// Puts the steps together: a chapter goes in, and each piece of it comes out with its voice.
import ./cast { Cast }
import ./clues
import ./layout
import ./pieces { Piece }
import ./speakers { Verdict }

pub data Cue { piece: Piece, verdict: Verdict }

pub fn make(chapter: Str, cast: Cast, style: layout.Style? = none) -> List<Cue> {
  from chapter

  // The cues hold the whole chapter, once and in order.
  claim if succeeds {
    result.flat_map(cue => cue.piece.text.bytes) == chapter.bytes
  }

  // A speech goes to the voice in the label before it.
  claim if succeeds {
    every at in 1..result.size {
      if result[at - 1].piece.kind is :label(voice) and result[at].piece.kind is :speech(_) {
        result[at].verdict.voice == voice
      }
    }
  }

  // A turn is only taken from a speech in the same scene, which had the same voice.
  claim if succeeds {
    every at in 0..result.size {
      if result[at].verdict.reason is :turn_taking(earlier, latest) {
        0 <= earlier < at
          and 0 <= latest < at
          and result[earlier].verdict.voice == result[at].verdict.voice
          and every between in min(earlier, latest)..at {
            result[between].piece.kind is not :scene_break
          }
      }
    }
  }

  found = pieces.split(layout.blocks(chapter, style), cast)
  verdicts = speakers.assign(clues.gather(found, cast), cast)
  var cues = List<Cue>()
  for at, piece in found { cues.push(Cue { piece, verdict: verdicts[at] }) }
  cues
}
