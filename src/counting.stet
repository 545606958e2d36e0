// Counts the turns that nothing settles, since two people who are talking take turns.
import ./cast { Id, Two }
import ./speakers { Verdict, unknown }
import ./turns { Turn }

// A settled turn to count from: who would speak by its count, and where it begins.
data Count { speaker: Id, from: Int }

// Returns which of the two has the turn at `settled`, if only unsettled turns lie from there to
// `at`.
spec fn nearest(turns: [Turn], settled: Int, at: Int, two: Two) -> Id? {
  if not (0 <= settled < turns.size and 0 <= at < turns.size) { return none }
  some(:member(id)) = turns[settled].verdict?.voice else return none
  is_nearest = every between in min(settled, at) + 1..max(settled, at) {
    turns[between].verdict is none
  }

  if is_nearest and (id == two.first or id == two.second) { id } else { none }
}

// Whether `id` is one of the two, and has the turn at `at` when they alternate from the nearest
// settled turn on each side of it in its run.
pub spec fn alternates(turns: [Turn], at: Int, id: Id, two: Two) -> Bool {
  (id == two.first or id == two.second) and every settled in 0..turns.size {
    nearest(turns, settled, at, two) is not some(other)
      or (other == id) == ((at - settled) % 2 == 0)
  }
}

// Whether a verdict on an unsettled turn is a count from turns of this list, or says why it isn't.
pub spec fn is_counted(turns: [Turn], at: Int, verdict: Verdict, two: Two) -> Bool {
  opaque
  :member(id) = verdict.voice
    else return verdict.voice is :unknown and verdict.reason is :miscounted(_, _) | :no_clue

  alternates(turns, at, id, two) and match verdict.reason {
    :counted_from(from) => is_opening(turns, from)
    :counted_between(before, after) => is_opening(turns, before) and is_opening(turns, after)
    else => false
  }
}

spec fn is_opening(turns: [Turn], at: Int) -> Bool {
  any turn in turns { turn.opening == at }
}

// Returns a verdict for each turn of a stretch that nothing interrupts.
pub fn verdicts(turns: [Turn], two: Two) -> List<Verdict> {
  claim result.size == turns.size
  claim every at in 0..turns.size {
    turns[at].verdict is not none or is_counted(turns, at, result[at], two)
  }

  // These are the nearest turns with a verdict, or else just outside the list.
  var all = List<Verdict>(), before = -1, after = -1
  for at, turn in turns {
    invariant -1 <= before < at and (before < 0 or turns[before].verdict is not none)
    invariant after <= turns.size
      and (after < at or after == turns.size or turns[after].verdict is not none)
    invariant every between in before + 1..max(at, after) { turns[between].verdict is none }

    if after < at {
      after = at + (turns[at..].find_where(next => next.verdict is not none) else turns.size - at)
    }

    if turn.verdict is some(verdict) {
      all.push(verdict)
      before = at
    } else {
      all.push(agreed(count(turns, before, at, two), count(turns, after, at, two)))
    }
  }

  all
}

// Returns none unless the turn at `settled` is one of the two's, since any other ends a run.
fn count(turns: [Turn], settled: Int, at: Int, two: Two) -> Count? {
  turn = try turns.get(settled)
  some(:member(id)) = turn.verdict?.voice else return none
  if not two.has(id) { return none }
  Count { speaker: if (at - settled) % 2 == 0 { id } else { two.other(id) }, from: turn.opening }
}

fn agreed(before: Count?, after: Count?) -> Verdict {
  match (before, after) {
    (some(a), some(b)) if a.speaker != b.speaker => unknown(:miscounted(a.from, b.from))
    (some(a), some(b)) => Verdict {
      voice: :member(a.speaker),
      reason: :counted_between(a.from, b.from),
    }
    (some(only), none) | (none, some(only)) => Verdict {
      voice: :member(only.speaker),
      reason: :counted_from(only.from),
    }
    (none, none) => unknown(:no_clue)
  }
}
