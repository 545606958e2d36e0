// A conversation runs from [[talking: Ada, Emeka]] to a scene break or the next such label. So
// does one with a single talker, from [[talking: Ada]].
import ./cast { Cast, Talkers }
import ./clues { Passage }
import ./counting
import ./evidence
import ./input { Mistake }
import ./pieces { Piece }
import ./pointers
import ./turns { Turn }
import ./verdicts { Verdict, unknown }

// Whether a passage has a verdict just if it's a speech in a conversation, and it's borne out.
pub spec fn is_settled(passages: [Passage], verdicts: [Verdict?], at: Int, people: Cast) -> Bool {
  if not (0 <= at < verdicts.size <= passages.size) { return false }
  :speech(speech) = passages[at] else return verdicts[at] is none
  talkers = speech.talkers else return verdicts[at] is none
  verdict = verdicts[at] else return false
  evidence.bears_out(passages, at, verdict, talkers, people)
    and (verdict.reason is not :same_paragraph(other)
      or (0 <= other < verdicts.size and verdicts[other]?.voice == verdict.voice))
}

// Returns a verdict for each passage that's a speech in a conversation, and none for the others.
pub fn settle(passages: [Passage], people: Cast) -> List<Verdict?> {
  proved require every at in 0..passages.size { clues.is_well_linked(passages, at) }
  proved require every at in 0..passages.size { clues.knows_who_is_talking(passages, at) }
  claim result.size == passages.size
  claim every at in 0..passages.size { is_settled(passages, result, at, people) }

  var verdicts = List<Verdict?>()
  while verdicts.size < passages.size {
    // Each stretch is settled by itself, and leaves the earlier verdicts alone.
    invariant every at in 0..verdicts.size { is_settled(passages, verdicts, at, people) }

    start = verdicts.size
    if passages[start] is :speech(speech) and speech.talkers is some(talkers) {
      size = passages[start..].find_where(passage => interrupts(passage)) else passages.size - start
      add_stretch(edit verdicts, passages, start + size, talkers, people)
    } else {
      verdicts.push(none)
    }
  }

  verdicts
}

fn interrupts(passage: Passage) -> Bool { passage is :interlude(_) | :talking(_) | :scene_break }

spec fn keeps_count(all: [Turn], index: Int, verdicts: [Verdict?], talkers: Talkers) -> Bool {
  turn = all.get(index) else return false
  some(some(verdict)) = verdicts.get(turn.source) else return false
  if turn.verdict is some(settled) { return verdict == settled }
  :two(two) = talkers else return true
  verdict.voice is not :member(_) or counting.is_counted(all, index, verdict, two)
}

// Whether a verdict on a turn is borne out by its source, and fits its other speeches.
spec fn fits(
  verdict: Verdict,
  turn: Turn,
  passages: [Passage],
  talkers: Talkers,
  people: Cast,
) -> Bool {
  evidence.bears_out(passages, turn.source, verdict, talkers, people)
    and verdict.reason is not :same_paragraph(_)
    and turns.can_share(turn, verdict.voice, passages, people)
}

// No lull lies between a turn and one that it can be counted from.
proof fn count_crosses_no_lull(all: [Turn], passages: [Passage], index: Int) {
  require turns.know_of_silences(all, passages), 0 <= index < all.size
  claim every from: Int {
    if counting.opens_in_run(all, index, from) {
      evidence.has_no_lull(passages, min(all[index].start, from), max(all[index].start, from) + 1)
    }
  }

  prove every other in 0..all.size {
    if counting.is_one_run(all, index, other) {
      evidence.has_no_lull(passages, all[min(index, other)].opening, all[max(index, other)].end)
        and evidence.has_no_lull(passages, all[other].opening, all[other].end)
        and all[min(index, other)].start <= all[max(index, other)].start
    }
  }
}

// Adds the verdicts as far as `end`, for a stretch of a conversation that nothing interrupts.
fn add_stretch(
  edit verdicts: List<Verdict?>,
  passages: [Passage],
  end: Int,
  talkers: Talkers,
  people: Cast,
) {
  proved require verdicts.size < end and evidence.is_unbroken(passages, verdicts.size, end)
  proved require every at in verdicts.size..end {
    clues.is_well_linked(passages, at)
      and (passages[at] is not :speech(speech) or speech.talkers == talkers)
  }

  claim verdicts.size == end and verdicts[..(old verdicts).size] == old verdicts
  claim every at in (old verdicts).size..end { is_settled(passages, verdicts, at, people) }

  // A settled turn keeps its verdict, and a counted one agrees with those on each side of it in
  // its run, and rests on no other.
  claim if turns.find(passages, (old verdicts).size, end, talkers, people) returns all {
    every index in 0..all.size { keeps_count(all, index, verdicts, talkers) }
  }

  found = turns.find(passages, verdicts.size, end, talkers, people)
  guesses = match talkers {
    :one(id) => List.filled(found.size, pointers.only_talker(id))
    :two(two) => counting.verdicts(found, two)
  }

  for index, turn in found {
    invariant verdicts.size == (if index == 0 { (old verdicts).size } else { found[index - 1].end })
    invariant every done in 0..index { keeps_count(found, done, verdicts, talkers) }

    proof count_crosses_no_lull(found, passages, index)
    verdict = turn.verdict else unless_ruled_out(guesses[index], turn, passages, talkers, people)
    add_turn(edit verdicts, passages, turn, verdict, talkers, people)
  }
}

fn add_turn(
  edit verdicts: List<Verdict?>,
  passages: [Passage],
  turn: Turn,
  verdict: Verdict,
  talkers: Talkers,
  people: Cast,
) {
  proved require verdicts.size == turn.start and fits(verdict, turn, passages, talkers, people)
  proved require every at in turn.start..turn.end {
    clues.is_well_linked(passages, at)
      and (passages[at] is not :speech(speech) or speech.talkers == talkers)
  }

  claim verdicts.size == turn.end and verdicts[..turn.start] == old verdicts
  claim verdicts[turn.source] == verdict
  claim every at in turn.start..turn.end { is_settled(passages, verdicts, at, people) }

  for at in turn.start..turn.end { verdicts.push(share_of(passages, at, turn, verdict)) }
}

// A name that may not be an address settles nothing, but no count gives the line to its owner.
fn unless_ruled_out(
  guess: Verdict,
  turn: Turn,
  passages: [Passage],
  talkers: Talkers,
  people: Cast,
) -> Verdict {
  :member(id) = guess.voice else return guess
  if turn.may_be(guess.voice, passages, talkers, people) { return guess }
  is_addressed = turns.speech_at(passages, turn.start).addresses(id)
  unknown(if is_addressed { :rules_out(id) } else { :clues_disagree })
}

// Returns what the verdict on a turn means for one of its passages.
fn share_of(passages: [Passage], at: Int, turn: Turn, verdict: Verdict) -> Verdict? {
  :speech(speech) = passages[at] else return none
  if at == turn.source { return verdict }
  if at < turn.source {
    return Verdict { voice: verdict.voice, reason: :same_paragraph(turn.source) }
  }

  link = speech.follows else panic("a turn's speeches are linked")
  Verdict { voice: verdict.voice, reason: :same_paragraph(link.at) }
}

// Refuses a label that would do nothing, since the editor will think that it has been followed.
pub fn refuse_idle_labels(pieces: [Piece], passages: [Passage]) {
  var is_talking = false
  for at, passage in passages {
    line = pieces[at].line
    match passage {
      :talking(some(_)) if not has_speech(passages[at + 1..]) => fail Mistake {
        line,
        message: "nobody speaks between [[talking: …]] and the end of its conversation",
      }
      :talking(none) if not is_talking => fail Mistake {
        line,
        message: "[[talking: anyone]] has no conversation to end",
      }
      :talking(talkers) => is_talking = talkers is not none
      :scene_break => is_talking = false
      :speech(_) | :continuation(_) | :interlude(_) | :aside => {}
    }
  }
}

// Whether anybody speaks in the conversation that these passages begin with.
fn has_speech(passages: [Passage]) -> Bool {
  end = passages.find_where(passage => passage is :talking(_) | :scene_break) else passages.size
  passages[..end].any(passage => passage is :speech(speech) and speech.label != :narrator)
}
