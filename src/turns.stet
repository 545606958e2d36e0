// Divides a stretch of a conversation into turns, and settles those that have a clue.
import ./cast { Cast, Two }
import ./clues { Passage, Speech }
import ./pointers
import ./speakers { Verdict, unknown }

// The passages from `start` until `end`, whose speeches are one person's.
pub data Turn {
  start: Int,
  end: Int,
  source: Int,        // the speech that the verdict's reason is about
  verdict: Verdict?,  // none if nothing settles it
  is_stated: Bool,    // by a label, a tag or a missing mark
}

// The passage at `start` is a speech, and the rest are speeches and what's beside them.
pub fn find(passages: [Passage], start: Int, end: Int, two: Two, people: Cast) -> List<Turn> {
  var turns = List<Turn>()
  for at in start..end {
    if passages[at] is :speech(speech) {
      add_speech(edit turns, speech, at, two, people)
    } else {
      turns[turns.size - 1].end = at + 1
    }
  }

  doubt_answers(edit turns, passages, two)
  turns
}

fn add_speech(edit turns: List<Turn>, speech: Speech, at: Int, two: Two, people: Cast) {
  stated = speakers.stated(speech)
  if stated is none
      and edit turns.last() is some(last)
      and last.verdict is some(verdict)
      and speakers.keeps(speech, verdict.voice, people) {
    last.end = at + 1
    return
  }

  turns.push(Turn {
    start: at,
    end: at + 1,
    source: at,
    is_stated: stated is not none,
    verdict: stated else pointers.weigh(speech, two, people),
  })
}

// Makes a turn unknown if the one before it addresses a third person, who may be answering.
fn doubt_answers(edit turns: List<Turn>, passages: [Passage], two: Two) {
  var is_third_called = false
  for at in 0..turns.size {
    if is_third_called and not turns[at].is_stated {
      turns[at].verdict = unknown(:crowded)
      turns[at].source = turns[at].start
    }

    is_third_called = calls_third(passages[turns[at].start..turns[at].end], two)
      or (is_third_called and goes_on(turns[at - 1], turns[at], passages))
  }
}

fn calls_third(passages: [Passage], two: Two) -> Bool {
  passages.any(
    passage => passage is :speech(speech)
      and not speech.addressed.company.is_within([two.first, two.second])
  )
}

// Whether two turns are really one, though each has its own clue: “Go,” said Ada. “Now,” Ada added.
fn goes_on(earlier: Turn, later: Turn, passages: [Passage]) -> Bool {
  earlier.verdict?.voice is some(:member(id))
    and later.verdict?.voice == :member(id)
    and passages[later.start] is :speech(speech)
    and speech.follows is not none
}
