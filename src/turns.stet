// Divides a stretch of a conversation into turns, and settles those that have a clue.
import ./cast { Cast, Talkers, Two, Voice }
import ./clues { Passage, Speech }
import ./evidence
import ./judging
import ./pointers
import ./possible_tags { Clash }
import ./verdicts { Verdict, unknown }

// What a turn's verdict rests on, which says what can still change it.
pub type Basis =
  | statement     // a label, a tag or a missing mark
  | clash(Clash)  // a possible tag that leaves it unknown
  | weaker_clues  // Only such a turn takes the speaker of a later speech in its paragraph.

// The passages from `start` until `end`, whose speeches are one person's.
pub data Turn {
  start: Int,
  end: Int,
  opening: Int,       // `start`, or an earlier turn's if this one only goes on from it
  source: Int,        // the speech that the verdict's reason is about
  verdict: Verdict?,  // none if nothing settles it
  basis: Basis,
  follows_silence: Bool = false,  // so it begins a new run
}

// Whether a turn is settled by its own paragraph's words, whatever the turn before it is.
fn Turn.is_decided(self) -> Bool { @basis is :statement | :clash(:with_action) }

fn turn_at(at: Int, take verdict: Verdict?, basis: Basis) -> Turn {
  Turn { start: at, end: at + 1, opening: at, source: at, verdict, basis }
}

// Whether a turn's verdict is borne out by its source, and fits its other speeches.
pub spec fn is_sound(turn: Turn, passages: [Passage], talkers: Talkers, people: Cast) -> Bool {
  opaque
  can_share(turn, turn.verdict?.voice else :unknown, passages, people)
    and passages[turn.source] is :speech(source)
    and (turn.basis is :statement | :clash(:with_action)) != evidence.is_undecided(source)
    and if turn.verdict is some(verdict) {
      evidence.stands_alone(source, verdict, talkers, people)
    } else {
      turn.source == turn.start and evidence.is_undecided(source)
    }
}

// Whether a turn's other speeches can share the voice of its source.
pub spec fn can_share(turn: Turn, voice: Voice, passages: [Passage], people: Cast) -> Bool {
  turn.start <= turn.source < turn.end
    and evidence.is_one_turn(passages, turn.start, turn.end, voice, people)
    and every at in turn.start..turn.end {
      at == turn.source
        or passages[at] is not :speech(speech)
        or (evidence.is_undecided(speech) and evidence.may_have(speech, voice, people))
    }
}

// Whether some sound turns follow one another until `end`.
pub spec fn cover(
  turns: [Turn],
  passages: [Passage],
  end: Int,
  talkers: Talkers,
  people: Cast,
) -> Bool {
  (turns.size == 0 or turns[turns.size - 1].end == end) and every at in 0..turns.size {
    turns[0].start <= turns[at].opening <= turns[at].start < turns[at].end <= end
      and (at == 0 or turns[at].start == turns[at - 1].end)
      and is_sound(turns[at], passages, talkers, people)
  }
}

// Whether a turn has no lull in it, and follows a silence if its first speech does, unless it only
// goes on from the turn before.
spec fn knows_of_silence(turn: Turn, passages: [Passage]) -> Bool {
  some(:speech(first)) = passages.get(turn.start) else return false
  evidence.has_no_lull(passages, turn.opening, turn.end)
    and turn.follows_silence == (first.follows_silence and turn.opening == turn.start)
}

pub spec fn know_of_silences(turns: [Turn], passages: [Passage]) -> Bool {
  opaque
  every at in 0..turns.size {
    knows_of_silence(turns[at], passages)
      and turns[at].opening <= turns[at].start < turns[at].end
      and (at == 0 or turns[at].start == turns[at - 1].end)
  }
}

spec fn start_of(turns: [Turn], end: Int) -> Int { turns.first()?.start else end }

// The passage at `start` is a speech, and the rest are speeches and what's beside them.
pub fn find(
  passages: [Passage],
  start: Int,
  end: Int,
  talkers: Talkers,
  people: Cast,
) -> List<Turn> {
  proved require start < end and evidence.is_unbroken(passages, start, end)
  claim cover(result, passages, end, talkers, people) and result.first()?.start == start
  claim know_of_silences(result, passages)

  var turns = List<Turn>()
  for at in start..end {
    invariant cover(turns, passages, at, talkers, people) and start_of(turns, at) == start

    match passages[at] {
      :speech(speech) if judging.stated(speech) is some(verdict) =>
        add_stated(edit turns, passages, at, verdict, talkers, people)
      :speech(speech) if judging.clash(speech, turns.last()?.verdict, people) is some(clash) =>
        turns.push(turn_at(at, unknown(:clues_disagree), :clash(clash)))
      :speech(_) => add_undecided(edit turns, passages, at, talkers, people)
      else => turns[turns.size - 1].end = at + 1
    }
  }

  relate_neighbors(edit turns, passages, talkers, people)
  turns
}

// Adds a speech that has a label, a tag or a flaw, with any before it that must be the same
// voice's.
fn add_stated(
  edit turns: List<Turn>,
  passages: [Passage],
  at: Int,
  verdict: Verdict,
  talkers: Talkers,
  people: Cast,
) {
  proved require passages.get(at) is some(:speech(speech))
    and not evidence.is_unstated(speech)
    and evidence.stands_alone(speech, verdict, talkers, people)
  proved require cover(turns, passages, at, talkers, people)
  claim cover(turns, passages, at + 1, talkers, people)
    and turns[0].start == start_of(old turns, at)

  var start = at

  // A flaw, or a label that names no character, says nothing about the other speeches.
  has_speaker = verdict.voice is :member(_) or verdict.reason is :unclear_tag(_)
  while has_speaker
      and turns.last() is some(last)
      and last.basis is :weaker_clues
      and reaches_back(speech_at(passages, start), verdict.voice, people)
      and last.may_be(verdict.voice, passages, talkers, people) {
    invariant cover(turns, passages, start, talkers, people)
      and start_of(turns, start) == start_of(old turns, at)
    invariant is_sound(
      Turn { start, end: at + 1, opening: start, source: at, verdict, basis: :statement },
      passages,
      talkers,
      people,
    )

    start = last.start
    _ = turns.pop()
  }

  turns.push(Turn { start, end: at + 1, opening: start, source: at, verdict, basis: :statement })
}

fn reaches_back(speech: Speech, voice: Voice, people: Cast) -> Bool {
  speech.follows is some(link) and not link.is_reply and judging.is_kept_across(link, voice, people)
}

// Adds any other speech, to the last turn if its paragraph keeps that turn's speaker.
fn add_undecided(
  edit turns: List<Turn>,
  passages: [Passage],
  at: Int,
  talkers: Talkers,
  people: Cast,
) {
  proved require passages.get(at) is some(:speech(speech)) and evidence.is_undecided(speech)
  proved require cover(turns, passages, at, talkers, people)
  claim cover(turns, passages, at + 1, talkers, people)
    and turns[0].start == start_of(old turns, at)

  speech = speech_at(passages, at)
  own = pointers.weigh(speech, talkers, people)
  if not (turns.last() is some(above) and above.takes_in(speech, own, talkers, people)) {
    turns.push(turn_at(at, own, :weaker_clues))
    return
  }

  edit turn = turns[turns.size - 1]
  turn.end = at + 1
  if turn.verdict is none and own is some(verdict) {
    if verdict.voice is :unknown {
      turn.verdict = verdict
      if verdict.reason is :rules_out(_) { turn.source = at }
    } else if turn.may_be(verdict.voice, passages, talkers, people) {
      turn.verdict = verdict
      if verdict.reason is not :only_talker { turn.source = at }
    } else {
      turn.verdict = unknown(:clues_disagree)
    }
  }
}

// Whether a speech carries this turn on. `own` is what the speech's own clues say.
fn Turn.takes_in(self, speech: Speech, own: Verdict?, talkers: Talkers, people: Cast) -> Bool {
  if @verdict is some(verdict) { return judging.keeps(speech, verdict.voice, people) }
  talkers.ids().any(id => judging.keeps(speech, :member(id), people))
    or (own?.voice == :unknown and judging.keeps(speech, :unknown, people))
}

// Whether every speech of an undecided turn could be this voice's. Unknown stands for a stranger.
pub fn Turn.may_be(
  self,
  voice: Voice,
  passages: [Passage],
  talkers: Talkers,
  people: Cast,
) -> Bool {
  claim if result and voice is :member(_) | :unknown {
    every at in @start..@end {
      passages[at] is not :speech(speech)
        or (evidence.may_have(speech, voice, people)
          and (at == @start or evidence.carries_on(speech, voice, people)))
    }
  }

  claim if result
      and voice is :member(id)
      and talkers.has(id)
      and passages[@start] is :speech(speech)
      and evidence.is_undecided(speech) {
    evidence.may_be_guessed(speech, voice, talkers, people)
  }

  first = speech_at(passages, @start)
  may_begin = if voice is :member(id) {
    pointers.allows(first, id, talkers, people)
  } else {
    first.action?.clue.subject is not some(:member(_))
  }

  may_begin
    and passages[@start + 1..@end].all(
      passage => passage is not :speech(speech) or judging.keeps(speech, voice, people)
    )
}

pub fn speech_at(passages: [Passage], at: Int) -> read Speech {
  :speech(speech) = passages[at] else panic("a turn begins with a speech")
  speech
}

// Where two are talking, makes a turn unknown if the one before it addresses a third person, who
// may be answering. It also finds the turns that only go on from the one before, or that a silence
// parts from it.
fn relate_neighbors(edit turns: List<Turn>, passages: [Passage], talkers: Talkers, people: Cast) {
  proved require turns.size > 0
    and cover(turns, passages, turns[turns.size - 1].end, talkers, people)
  proved require every turn in turns { turn.opening == turn.start and not turn.follows_silence }
  claim turns.size == (old turns).size and turns[0].start == (old turns)[0].start
  claim cover(turns, passages, (old turns)[turns.size - 1].end, talkers, people)
  claim every at in 0..turns.size { knows_of_silence(turns[at], passages) }

  var is_third_called = false
  for at in 0..turns.size {
    invariant cover(turns, passages, (old turns)[turns.size - 1].end, talkers, people)
    invariant every done in 0..at { knows_of_silence(turns[done], passages) }
    invariant every later in at..turns.size { turns[later] == (old turns)[later] }

    if is_third_called and not turns[at].is_decided() {
      turns[at].verdict = unknown(:crowded)
      turns[at].source = turns[at].start
    }

    if at > 0 and goes_on(turns[at - 1], turns[at], passages) {
      turns[at].opening = turns[at - 1].opening
    } else {
      is_third_called = false
      turns[at].follows_silence = speech_at(passages, turns[at].start).follows_silence
    }

    if talkers is :two(two) and calls_third(passages[turns[at].start..turns[at].end], two) {
      is_third_called = true
    }
  }
}

fn calls_third(passages: [Passage], two: Two) -> Bool {
  passages.any(
    passage => passage is :speech(speech)
      and not speech.addressed.company.is_within([two.first, two.second])
  )
}

// Whether two turns are really one, though each has its own clue: “Go,” said Ada. “Now,” Ada added.
fn goes_on(earlier: Turn, later: Turn, passages: [Passage]) -> Bool {
  earlier.verdict?.voice is some(:member(id))
    and later.verdict?.voice == :member(id)
    and speech_at(passages, later.start).follows is not none
}
