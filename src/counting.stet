// Counts the turns that nothing settles, since two people who are talking take turns.
import ./cast { Id, Two }
import ./speakers { Verdict, unknown }
import ./turns { Turn }

// A settled turn to count from: who would speak by its count, and where it begins.
data Count { speaker: Id, from: Int }

// Returns a verdict for each turn of a stretch that nothing interrupts.
pub fn verdicts(turns: [Turn], two: Two) -> List<Verdict> {
  // These are the nearest turns with a verdict, or else just outside the list.
  var all = List<Verdict>(), before = -1, after = -1
  for at, turn in turns {
    if after < at {
      after = at + (turns[at..].find_where(next => next.verdict is not none) else turns.size - at)
    }

    if turn.verdict is some(verdict) {
      all.push(verdict)
      before = at
    } else {
      all.push(agreed(count(turns, before, at, two), count(turns, after, at, two)))
    }
  }

  all
}

// Returns none unless the turn at `settled` is one of the two's, since any other ends a run.
fn count(turns: [Turn], settled: Int, at: Int, two: Two) -> Count? {
  turn = try turns.get(settled)
  some(:member(id)) = turn.verdict?.voice else return none
  if not two.has(id) { return none }
  Count { speaker: if (at - settled) % 2 == 0 { id } else { two.other(id) }, from: turn.opening }
}

fn agreed(before: Count?, after: Count?) -> Verdict {
  match (before, after) {
    (some(a), some(b)) if a.speaker != b.speaker => unknown(:miscounted(a.from, b.from))
    (some(a), some(b)) => Verdict {
      voice: :member(a.speaker),
      reason: :counted_between(a.from, b.from),
    }
    (some(only), none) | (none, some(only)) => Verdict {
      voice: :member(only.speaker),
      reason: :counted_from(only.from),
    }
    (none, none) => unknown(:no_clue)
  }
}
