// Divides a stretch of a conversation into turns, and settles those that have a clue.
import ./cast { Cast, Two, Voice }
import ./clues { Passage, Speech }
import ./pointers
import ./speakers { Verdict, unknown }

// The passages from `start` until `end`, whose speeches are one person's.
pub data Turn {
  start: Int,
  end: Int,
  opening: Int,       // `start`, or an earlier turn's if this one only goes on from it
  source: Int,        // the speech that the verdict's reason is about
  verdict: Verdict?,  // none if nothing settles it
  is_stated: Bool,    // by a label, a tag or a missing mark
}

// The passage at `start` is a speech, and the rest are speeches and what's beside them.
pub fn find(passages: [Passage], start: Int, end: Int, two: Two, people: Cast) -> List<Turn> {
  var turns = List<Turn>()
  for at in start..end {
    match passages[at] {
      :speech(speech) if speakers.stated(speech) is some(verdict) =>
        add_stated(edit turns, passages, at, verdict, two, people)
      :speech(_) => add_unstated(edit turns, passages, at, two, people)
      else => turns[turns.size - 1].end = at + 1
    }
  }

  relate_neighbors(edit turns, passages, two)
  turns
}

// Adds a speech that has a label, a tag or a flaw, with any before it that must be the same
// voice's.
fn add_stated(
  edit turns: List<Turn>,
  passages: [Passage],
  at: Int,
  verdict: Verdict,
  two: Two,
  people: Cast,
) {
  var start = at

  // A flaw, or a label that names no character, says nothing about the other speeches.
  has_speaker = verdict.voice is :member(_) or verdict.reason is :unclear_tag(_)
  while has_speaker
      and turns.last() is some(last)
      and not last.is_stated
      and reaches_back(speech_at(passages, start), verdict.voice, people)
      and last.may_be(verdict.voice, passages, two, people) {
    start = last.start
    _ = turns.pop()
  }

  turns.push(Turn { start, end: at + 1, opening: start, source: at, verdict, is_stated: true })
}

fn reaches_back(speech: Speech, voice: Voice, people: Cast) -> Bool {
  speech.follows is some(link)
    and not link.is_reply
    and speakers.is_kept_across(link, voice, people)
}

// Adds any other speech, to the last turn if its paragraph keeps that turn's speaker.
fn add_unstated(edit turns: List<Turn>, passages: [Passage], at: Int, two: Two, people: Cast) {
  speech = speech_at(passages, at)
  own = pointers.weigh(speech, two, people)
  if not (turns.last() is some(above) and above.takes_in(speech, own, two, people)) {
    turns.push(Turn {
      start: at,
      end: at + 1,
      opening: at,
      source: at,
      verdict: own,
      is_stated: false,
    })

    return
  }

  edit turn = turns[turns.size - 1]
  turn.end = at + 1
  if turn.verdict is none and own is some(verdict) {
    if verdict.voice is :unknown {
      turn.verdict = verdict
    } else if turn.may_be(verdict.voice, passages, two, people) {
      turn.verdict = verdict
      turn.source = at
    } else {
      turn.verdict = unknown(:clues_disagree)
    }
  }
}

// Whether a speech carries this turn on. `own` is what the speech's own clues say.
fn Turn.takes_in(self, speech: Speech, own: Verdict?, two: Two, people: Cast) -> Bool {
  if @verdict is some(verdict) { return speakers.keeps(speech, verdict.voice, people) }
  speakers.keeps(speech, :member(two.first), people)
    or speakers.keeps(speech, :member(two.second), people)
    or (own?.voice == :unknown and speakers.keeps(speech, :unknown, people))
}

// Whether every speech of an unstated turn could be this voice's. Unknown stands for a stranger.
pub fn Turn.may_be(self, voice: Voice, passages: [Passage], two: Two, people: Cast) -> Bool {
  first = speech_at(passages, @start)
  may_begin = if voice is :member(id) {
    pointers.allows(first, id, two, people)
  } else {
    first.action?.subject is not some(:member(_))
  }

  may_begin
    and passages[@start + 1..@end].all(
      passage => passage is not :speech(speech) or speakers.keeps(speech, voice, people)
    )
}

pub fn speech_at(passages: [Passage], at: Int) -> read Speech {
  :speech(speech) = passages[at] else panic("a turn begins with a speech")
  speech
}

// Makes a turn unknown if the one before it addresses a third person, who may be answering, and
// finds the turns that only go on from the one before.
fn relate_neighbors(edit turns: List<Turn>, passages: [Passage], two: Two) {
  var is_third_called = false
  for at in 0..turns.size {
    if is_third_called and not turns[at].is_stated {
      turns[at].verdict = unknown(:crowded)
      turns[at].source = turns[at].start
    }

    if at > 0 and goes_on(turns[at - 1], turns[at], passages) {
      turns[at].opening = turns[at - 1].opening
    } else {
      is_third_called = false
    }

    if calls_third(passages[turns[at].start..turns[at].end], two) { is_third_called = true }
  }
}

fn calls_third(passages: [Passage], two: Two) -> Bool {
  passages.any(
    passage => passage is :speech(speech)
      and not speech.addressed.company.is_within([two.first, two.second])
  )
}

// Whether two turns are really one, though each has its own clue: “Go,” said Ada. “Now,” Ada added.
fn goes_on(earlier: Turn, later: Turn, passages: [Passage]) -> Bool {
  earlier.verdict?.voice is some(:member(id))
    and later.verdict?.voice == :member(id)
    and speech_at(passages, later.start).follows is not none
}
