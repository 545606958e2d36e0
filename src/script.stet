// Puts the steps together: a chapter goes in, and each piece of it comes out with its voice.
import ./cast { Cast, Id }
import ./clues
import ./conversations
import ./evidence
import ./labels
import ./layout
import ./nearby
import ./pieces { Piece }
import ./rules
import ./speakers
import ./tags
import ./tokens
import ./verdicts { Verdict }

pub data Cue { piece: Piece, verdict: Verdict }

pub fn make(chapter: Str, cast: Cast, style: layout.Style? = none) -> List<Cue> {
  from chapter

  // The cues hold the whole chapter, once and in order.
  claim if succeeds {
    result.flat_map(cue => cue.piece.text.bytes) == chapter.bytes
  }

  // Every [[ begins a label, and a label's cue has none of the chapter's words.
  claim if succeeds {
    every cue in result {
      if cue.piece.kind is :label(_) | :talking(_) {
        labels.is_label(cue.piece.text)
      } else {
        not cue.piece.text.contains("[[")
      }
    }
  }

  // A speaker's label always has a speech after it, which goes to the label's voice.
  claim if succeeds {
    every at in 0..result.size {
      if result[at].piece.kind is :label(voice) {
        at + 1 < result.size
          and result[at + 1].piece.kind is :speech(_)
          and result[at + 1].verdict == Verdict { voice, reason: :editor }
      }
    }
  }

  // The paragraphs that continue a speech have its voice, so they keep its label too.
  claim if succeeds {
    every first in 0..result.size {
      every last in first + 1..result.size {
        if clues.is_one_speech(result.map(cue => cue.piece), first, last) {
          result[last].verdict.voice == result[first].verdict.voice
        }
      }
    }
  }

  // Each verdict keeps the rules, given the clues that were found.
  claim if succeeds and clues.gather(result.map(cue => cue.piece), cast) returns passages {
    every at in 0..result.size {
      before = result.map(cue => cue.verdict)[..at]
      rules.is_sound(passages, before, result[at].verdict, cast)
        and evidence.follows_tag(passages[at], result[at].verdict)
        and rules.follows_clues(passages, before, result[at].verdict, cast)
        and rules.shares_voice(passages, result.map(cue => cue.verdict), at)
        and clues.knows_who_is_talking(passages, at)
    }
  }

  // Anybody who isn't talking only gets a speech from a label or a tag that names them.
  claim if succeeds and clues.gather(result.map(cue => cue.piece), cast) returns passages {
    every at in 0..result.size {
      if passages[at] is :speech(speech) and speech.talkers is some(talkers) {
        evidence.keeps_to_talkers(passages, at, result[at].verdict.voice, talkers, cast)
      }
    }
  }

  // The plainest tags are found as well as followed, as in: “Go,” said Ada.
  claim if succeeds {
    every at in 0..result.size {
      if clues.awaits_tag(result.map(cue => cue.piece), at)
          and tokens.split(result[at + 1].piece.text, cast) returns after {
        every id: Id {
          if tags.is_plain_tag(after, id) { result[at].verdict.voice == :member(id) }
        }
      }
    }
  }

  // A turn is only taken from a speech in the same scene, which had the same voice.
  claim if succeeds {
    every at in 0..result.size {
      if result[at].verdict.reason is :turn_taking(earlier, latest) {
        0 <= earlier < at
          and 0 <= latest < at
          and result[earlier].verdict.voice == result[at].verdict.voice
          and every between in min(earlier, latest)..at {
            result[between].piece.kind is not :scene_break
          }
      }
    }
  }

  found = pieces.split(layout.blocks(chapter, style), cast)
  passages = clues.gather(found, cast)
  conversations.refuse_idle_labels(found, passages)
  verdicts = speakers.assign(passages, cast)
  var cues = List<Cue>()
  for at, piece in found { cues.push(Cue { piece, verdict: verdicts[at] }) }
  prove cues.map(cue => cue.piece) == found
  prove cues.map(cue => cue.verdict) == verdicts

  // Without this step, the claim about turns needs a long search.
  prove every at in 0..verdicts.size {
    if verdicts[at].reason is :turn_taking(earlier, latest) {
      nearby.is_same_scene(passages, earlier, at)
        and nearby.is_same_scene(passages, latest, at)
        and verdicts[earlier].voice == verdicts[at].voice
    }
  }

  cues
}
