// Counts the turns that nothing settles, since two people who are talking take turns.
import ./cast { Id, Two }
import ./turns { Turn }
import ./verdicts { Verdict, unknown }

// A settled turn to count from: who would speak by its count, and where it begins.
data Count { speaker: Id, from: Int }

// Whether no silence lies between two turns.
pub spec fn is_one_run(turns: [Turn], at: Int, other: Int) -> Bool {
  0 <= min(at, other)
    and max(at, other) < turns.size
    and every later in min(at, other) + 1..max(at, other) + 1 { not turns[later].follows_silence }
}

// Returns which of the two has the turn at `settled`, if only unsettled turns lie from there to
// `at`, and no silence.
spec fn nearest(turns: [Turn], settled: Int, at: Int, two: Two) -> Id? {
  if not is_one_run(turns, at, settled) { return none }
  some(:member(id)) = turns[settled].verdict?.voice else return none
  is_nearest = every between in min(settled, at) + 1..max(settled, at) {
    turns[between].verdict is none
  }

  if is_nearest and (id == two.first or id == two.second) { id } else { none }
}

// Whether `id` is one of the two, and has the turn at `at` when they alternate from the nearest
// settled turn on each side of it in its run.
spec fn alternates(turns: [Turn], at: Int, id: Id, two: Two) -> Bool {
  (id == two.first or id == two.second) and every settled in 0..turns.size {
    nearest(turns, settled, at, two) is not some(other)
      or (other == id) == ((at - settled) % 2 == 0)
  }
}

// Whether a verdict on an unsettled turn is a count from turns of its run, or says why it isn't.
pub spec fn is_counted(turns: [Turn], at: Int, verdict: Verdict, two: Two) -> Bool {
  opaque
  :member(id) = verdict.voice
    else return verdict.voice is :unknown and verdict.reason is :miscounted(_, _) | :no_clue

  alternates(turns, at, id, two) and match verdict.reason {
    :counted_from(from) => opens_in_run(turns, at, from)
    :counted_between(before, after) =>
      opens_in_run(turns, at, before) and opens_in_run(turns, at, after)
    else => false
  }
}

pub spec fn opens_in_run(turns: [Turn], at: Int, opening: Int) -> Bool {
  any other in 0..turns.size {
    turns[other].opening == opening and is_one_run(turns, at, other)
  }
}

// Returns a verdict for each turn of a stretch that nothing interrupts.
pub fn verdicts(turns: [Turn], two: Two) -> List<Verdict> {
  claim result.size == turns.size
  claim every at in 0..turns.size {
    turns[at].verdict is not none or is_counted(turns, at, result[at], two)
  }

  // `before` is the nearest turn with a verdict since any silence, and `after` is the next that has
  // a verdict or follows a silence. With no such turn, they're just outside the list.
  var all = List<Verdict>(), before = -1, after = -1
  for at, turn in turns {
    invariant -1 <= before < at and (before < 0 or turns[before].verdict is not none)
    invariant every earlier in 0..at {
      before >= earlier or turns[earlier].verdict is none or not is_one_run(turns, earlier, at - 1)
    }

    invariant before < 0 or is_one_run(turns, before, at - 1)
    invariant after <= turns.size
      and (after <= at
        or after == turns.size
        or turns[after].verdict is not none
        or turns[after].follows_silence)
    invariant every between in at..after {
      turns[between].verdict is none and not turns[between].follows_silence
    }

    if turn.follows_silence { before = -1 }
    if after <= at {
      rest = turns[at + 1..]
      unsettled = rest.find_where(next => next.verdict is not none or next.follows_silence)
      after = at + 1 + (unsettled else rest.size)
    }

    if turn.verdict is some(verdict) {
      all.push(verdict)
      before = at
    } else {
      is_cut_off = turns.get(after)?.follows_silence == true
      backward = if is_cut_off { none } else { count(turns, after, at, two) }
      all.push(agreed(count(turns, before, at, two), backward))
    }
  }

  all
}

// Returns none unless the turn at `settled` is one of the two's, since any other ends a run.
fn count(turns: [Turn], settled: Int, at: Int, two: Two) -> Count? {
  turn = try turns.get(settled)
  some(:member(id)) = turn.verdict?.voice else return none
  if not two.has(id) { return none }
  Count { speaker: if (at - settled) % 2 == 0 { id } else { two.other(id) }, from: turn.opening }
}

fn agreed(before: Count?, after: Count?) -> Verdict {
  match (before, after) {
    (some(a), some(b)) if a.speaker != b.speaker => unknown(:miscounted(a.from, b.from))
    (some(a), some(b)) => Verdict {
      voice: :member(a.speaker),
      reason: :counted_between(a.from, b.from),
    }
    (some(only), none) | (none, some(only)) => Verdict {
      voice: :member(only.speaker),
      reason: :counted_from(only.from),
    }
    (none, none) => unknown(:no_clue)
  }
}
