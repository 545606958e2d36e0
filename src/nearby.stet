// Says who is near a speech, from the passages alone. It's for claims, and shares nothing with the
// exchange module, which it checks. `before` is always the verdicts of the passages so far.
import ./cast { Cast, Id, Pronoun }
import ./clues { Passage }
import ./verdicts { Verdict }

// Whether a passage comes before another, with no scene break from the one to the other.
pub spec fn is_same_scene(passages: [Passage], earlier: Int, at: Int) -> Bool {
  0 <= earlier < at <= passages.size
    and every between in earlier..at { passages[between] is not :scene_break }
}

// Returns where the last four turns of the scene began, since any [[talking: …]].
pub spec fn turns(passages: [Passage], before: [Verdict]) -> [Int] {
  decreases before.size
  claim result.size <= 4
  claim every start in result { is_same_scene(passages, start, before.size) }

  at = before.size - 1
  if not 0 <= at < passages.size or passages[at] is :talking(_) | :scene_break { return [] }
  earlier = turns(passages, before[..at])
  if not begins_turn(passages[at], before) { return earlier }
  (if earlier.size == 4 { earlier[1..] } else { earlier }) + [at]
}

// Whether the passage that has the last of `verdicts` begins a turn.
spec fn begins_turn(passage: Passage, verdicts: [Verdict]) -> Bool {
  :speech(speech) = passage else return passage is :interlude(_)
  link = speech.follows else return true
  verdicts.get(link.at)?.voice != verdicts.last()?.voice
    or speech.label is some(:unknown | :narrator)
}

// Whether a passage addresses a member of the cast, or has them in its narration.
pub spec fn names(passage: Passage, id: Id) -> Bool {
  match passage {
    :speech(speech) => speech.company.members.has(id) or speech.addressed.company.members.has(id)
    :interlude(company) => company.members.has(id)
    :continuation(_) | :talking(_) | :scene_break | :aside => false
  }
}

// The same, for anybody who isn't in the cast list.
pub spec fn names_outsider(passage: Passage) -> Bool {
  match passage {
    :speech(speech) => speech.company.has_outsider or speech.addressed.company.has_outsider
    :interlude(company) => company.has_outsider
    :continuation(_) | :talking(_) | :scene_break | :aside => false
  }
}

pub spec fn is_outsiders(verdict: Verdict) -> Bool {
  verdict.reason is :unclear_tag(_) or (verdict.reason is :editor and verdict.voice is :unknown)
}

pub spec fn calls(passage: Passage, id: Id) -> Bool {
  passage is :speech(speech) and speech.addressed.called == id
}

pub spec fn follows_silence(passages: [Passage], at: Int) -> Bool {
  passages.get(at) is some(:speech(speech)) and speech.follows_silence
}

// Whether a member has spoken or been named since `start`, or is named by the next passage.
pub spec fn is_present(passages: [Passage], before: [Verdict], start: Int, id: Id) -> Bool {
  0 <= start <= before.size < passages.size
    and (names(passages[before.size], id) or any at in start..before.size {
      names(passages[at], id) or (passages[at] is :speech(_) and before[at].voice == :member(id))
    })
}

pub spec fn is_outsider_present(passages: [Passage], before: [Verdict], start: Int) -> Bool {
  0 <= start <= before.size < passages.size
    and (names_outsider(passages[before.size])
      or any at in start..before.size { names_outsider(passages[at]) or is_outsiders(before[at]) })
}

// Whether nobody but `a` and `b` is present since `start`.
pub spec fn are_alone(passages: [Passage], before: [Verdict], start: Int, a: Id, b: Id) -> Bool {
  not is_outsider_present(passages, before, start) and every id: Id {
    id == a or id == b or not is_present(passages, before, start, id)
  }
}

// Whether no third person is known to have spoken since `start`.
pub spec fn are_only_speakers(
  passages: [Passage],
  before: [Verdict],
  start: Int,
  a: Id,
  b: Id,
) -> Bool {
  0 <= start <= before.size <= passages.size and every at in start..before.size {
    not is_outsiders(before[at])
      and (passages[at] is not :speech(_)
        or before[at].voice is not :member(id)
        or id == a
        or id == b)
  }
}

// Where the passages that are nearby begin.
pub spec fn start(passages: [Passage], before: [Verdict]) -> Int {
  turns(passages, before).first() else before.size
}

// Whether the last two turns were `id`'s and one other's, no silence has followed either, and
// nobody else has spoken or just come in.
pub spec fn has_turn(
  passages: [Passage],
  before: [Verdict],
  id: Id,
  earlier: Int,
  latest: Int,
) -> Bool {
  opaque

  claim if result {
    is_same_scene(passages, earlier, before.size)
      and is_same_scene(passages, latest, before.size)
      and before[earlier].voice == :member(id)
  }

  [.., first, second] = turns(passages, before) else return false
  first == earlier
    and second == latest
    and before[earlier].voice == :member(id)
    and before[latest].voice is :member(other)
    and other != id
    and not follows_silence(passages, latest)
    and not follows_silence(passages, before.size)
    and are_only_speakers(passages, before, start(passages, before), id, other)
    and are_alone(passages, before, earlier, id, other)
}

// Whether somebody else called `id` in the last turn, no silence has followed, and nobody has come
// in who could answer instead.
pub spec fn is_awaited(passages: [Passage], before: [Verdict], id: Id, latest: Int) -> Bool {
  opaque
  turns(passages, before).last() == latest
    and (any at in latest..before.size { calls(passages[at], id) })
    and before[latest].voice != :member(id)
    and not follows_silence(passages, before.size)
    and every other: Id {
      other == id
        or before[latest].voice == :member(other)
        or not is_present(passages, before, latest, other)
    }
}

// Whether `id` is the only person nearby besides `hearer`.
pub spec fn is_only_other(passages: [Passage], before: [Verdict], id: Id, hearer: Id) -> Bool {
  opaque
  id != hearer
    and is_present(passages, before, start(passages, before), id)
    and are_alone(passages, before, start(passages, before), id, hearer)
}

// Whether `id` is nearby and is listed with a pronoun, and everyone else there has the other one.
pub spec fn is_only_one(
  passages: [Passage],
  before: [Verdict],
  id: Id,
  pronoun: Pronoun,
  people: Cast,
) -> Bool {
  opaque
  since = start(passages, before)
  people.members.get(Int(id))?.pronoun == pronoun
    and is_present(passages, before, since, id)
    and not is_outsider_present(passages, before, since)
    and every other: Id {
      if other != id and is_present(passages, before, since, other) {
        people.members.get(Int(other))?.pronoun is some(theirs) and theirs != pronoun
      }
    }
}
