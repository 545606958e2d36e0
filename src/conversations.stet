// A conversation runs from [[talking: Ada, Emeka]] to a scene break or the next such label.
import ./cast { Cast, Two }
import ./clues { Passage }
import ./counting
import ./input { Mistake }
import ./pieces { Piece }
import ./speakers { Verdict }
import ./turns { Turn }

// Returns a verdict for each passage that's a speech in a conversation, and none for the others.
pub fn settle(passages: [Passage], people: Cast) -> List<Verdict?> {
  var verdicts = List<Verdict?>()
  while verdicts.size < passages.size {
    start = verdicts.size
    if passages[start] is :speech(speech) and speech.two is some(two) {
      size = passages[start..].find_where(passage => interrupts(passage)) else passages.size - start
      add_stretch(edit verdicts, passages, start + size, two, people)
    } else {
      verdicts.push(none)
    }
  }

  verdicts
}

fn interrupts(passage: Passage) -> Bool { passage is :interlude(_) | :talking(_) | :scene_break }

// Adds the verdicts as far as `end`, for a stretch of a conversation that nothing interrupts.
fn add_stretch(
  edit verdicts: List<Verdict?>,
  passages: [Passage],
  end: Int,
  two: Two,
  people: Cast,
) {
  found = turns.find(passages, verdicts.size, end, two, people)
  counted = counting.verdicts(found, two)
  for index, turn in found {
    verdict = turn.verdict else unless_ruled_out(counted[index], turn, passages, two, people)
    for at in turn.start..turn.end { verdicts.push(share_of(passages, at, turn, verdict)) }
  }
}

// A name that may not be an address settles nothing, but no count gives the line to its owner.
fn unless_ruled_out(
  counted: Verdict,
  turn: Turn,
  passages: [Passage],
  two: Two,
  people: Cast,
) -> Verdict {
  :member(id) = counted.voice else return counted
  if turn.may_be(counted.voice, passages, two, people) { return counted }
  is_addressed = turns.speech_at(passages, turn.start).addresses(id)
  speakers.unknown(if is_addressed { :rules_out(id) } else { :clues_disagree })
}

// Returns what the verdict on a turn means for one of its passages.
fn share_of(passages: [Passage], at: Int, turn: Turn, verdict: Verdict) -> Verdict? {
  :speech(speech) = passages[at] else return none
  if at == turn.source { return verdict }
  if at < turn.source {
    return Verdict { voice: verdict.voice, reason: :same_paragraph(turn.source) }
  }

  link = speech.follows else panic("a turn's speeches are linked")
  Verdict { voice: verdict.voice, reason: :same_paragraph(link.at) }
}

// Refuses a label that would do nothing, since the editor will think that it has been followed.
pub fn refuse_idle_labels(pieces: [Piece], passages: [Passage]) {
  var is_talking = false
  for at, passage in passages {
    line = pieces[at].line
    match passage {
      :talking(some(_)) if not has_speech(passages[at + 1..]) => fail Mistake {
        line,
        message: "nobody speaks between [[talking: …]] and the end of its conversation",
      }
      :talking(none) if not is_talking => fail Mistake {
        line,
        message: "[[talking: anyone]] has no conversation to end",
      }
      :talking(two) => is_talking = two is not none
      :scene_break => is_talking = false
      :speech(_) | :continuation(_) | :interlude(_) | :aside => {}
    }
  }
}

// Whether anybody speaks in the conversation that these passages begin with.
fn has_speech(passages: [Passage]) -> Bool {
  end = passages.find_where(passage => passage is :talking(_) | :scene_break) else passages.size
  passages[..end].any(passage => passage is :speech(speech) and speech.label != :narrator)
}
