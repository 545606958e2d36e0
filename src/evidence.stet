// Says what has to bear out a verdict in a conversation, and what one speech's own clues allow
// anywhere. It's for claims, and shares nothing with the modules that it checks.
import ./actions { Action }
import ./cast { Cast, Id, Pronoun, Talkers, Voice }
import ./clues { Passage, Speech }
import ./sentences { Clue }
import ./tokens { Subject }
import ./verdicts { Reason, Verdict }

// Whether no scene break, [[talking: …]] or paragraph of narration is among some passages.
pub spec fn is_unbroken(passages: [Passage], start: Int, end: Int) -> Bool {
  0 <= start <= end <= passages.size
    and every at in start..end { passages[at] is :speech(_) | :continuation(_) | :aside }
}

// A lull is a silence between two speeches that aren't linked in a paragraph, so can't be one turn.
pub spec fn follows_lull(passages: [Passage], at: Int) -> Bool {
  passages.get(at) is some(:speech(speech)) and speech.follows_silence and speech.follows is none
}

pub spec fn has_no_lull(passages: [Passage], start: Int, end: Int) -> Bool {
  opaque
  every at in start + 1..end { not follows_lull(passages, at) }
}

spec fn is_in_reach(passages: [Passage], at: Int, other: Int) -> Bool {
  is_unbroken(passages, min(at, other), max(at, other) + 1)
    and has_no_lull(passages, min(at, other), max(at, other) + 1)
}

// Whether the verdict on the speech at `at` keeps the rules, given who is talking.
pub spec fn bears_out(
  passages: [Passage],
  at: Int,
  verdict: Verdict,
  talkers: Talkers,
  people: Cast,
) -> Bool {
  opaque
  some(:speech(speech)) = passages.get(at) else return false
  match verdict.reason {
    :same_paragraph(other) => is_undecided(speech)
      and other != at
      and is_one_turn(passages, min(at, other), max(at, other) + 1, verdict.voice, people)
      and may_have(speech, verdict.voice, people)
      and keeps_to_talkers(passages, at, verdict.voice, talkers, people)
    :counted_from(other) =>
      is_in_reach(passages, at, other) and may_be_guessed(speech, verdict.voice, talkers, people)
    :counted_between(before, after) => is_in_reach(passages, at, before)
      and is_in_reach(passages, at, after)
      and may_be_guessed(speech, verdict.voice, talkers, people)
    else => stands_alone(speech, verdict, talkers, people)
  }
}

// The same, for a verdict that rests on no other speech.
pub spec fn stands_alone(speech: Speech, verdict: Verdict, talkers: Talkers, people: Cast) -> Bool {
  opaque
  if speech.label is some(voice) { return verdict.voice == voice and verdict.reason is :editor }
  if not follows_tag(:speech(speech), verdict) { return false }
  :member(id) = verdict.voice
    else return verdict.voice is :unknown
      and explains_unknown(verdict.reason)
      and verdict.reason is not :same_paragraph(_)

  if verdict.reason is :tag(_) { return speech.tag?.subject == :member(id) }
  if not may_be_guessed(speech, verdict.voice, talkers, people) { return false }
  :two(two) = talkers else return verdict.reason is :only_talker
  other = if id == two.first { two.second } else { two.first }
  match verdict.reason {
    :action(_) => speech.action?.clue.subject == :member(id)
    :pronoun_of_two(pronoun) => rules_out(speech.tag, pronoun, other, people)
      or rules_out(speech.action?.clue, pronoun, other, people)
    :speaks_to_other(hearer) => hearer == other and speech.addressed.company.members.has(other)
    else => false
  }
}

// Whether anybody who isn't talking is named by a label or a tag, on the speech at `at` or on one
// that its paragraph carries the speaker from.
pub spec fn keeps_to_talkers(
  passages: [Passage],
  at: Int,
  voice: Voice,
  talkers: Talkers,
  people: Cast,
) -> Bool {
  opaque
  :member(id) = voice else return true
  is_talking(id, talkers) or any source in 0..passages.size {
    passages[source] is :speech(speech)
      and is_named(speech, id)
      and is_one_turn(passages, min(at, source), max(at, source) + 1, voice, people)
  }
}

pub spec fn is_named(speech: Speech, id: Id) -> Bool {
  if speech.label is some(voice) {
    voice == :member(id)
  } else {
    speech.tag?.subject == :member(id)
  }
}

// Whether a speech has no label, flaw or tag that names somebody.
pub spec fn is_unstated(speech: Speech) -> Bool {
  speech.label is none and speech.flaw is none and speech.tag?.subject is none | some(:pronoun(_))
}

pub spec fn clashes_with_action(speech: Speech) -> Bool {
  speech.possible_tag?.clashes_with_action == true
}

// Whether a speech is left to the weaker clues and to the speeches around it.
pub spec fn is_undecided(speech: Speech) -> Bool {
  is_unstated(speech) and not clashes_with_action(speech)
}

pub spec fn is_talking(id: Id, talkers: Talkers) -> Bool {
  match talkers {
    :one(only) => id == only
    :two(two) => id == two.first or id == two.second
  }
}

// Whether a voice is a talker's, whom nothing in a speech or beside it rules out.
pub spec fn may_be_guessed(speech: Speech, voice: Voice, talkers: Talkers, people: Cast) -> Bool {
  :member(id) = voice else return false
  is_talking(id, talkers)
    and is_undecided(speech)
    and may_have(speech, voice, people)
    and could_mean(speech.action?.clue.subject, id, people)
    and (speech.action?.clue.subject is not some(:member(doer)) or doer == id)
    and (talkers is :two(_) or acts_alone(speech.action, id, people))
}

// Whether nobody else does anything in an action that isn't plainly one person's.
spec fn acts_alone(action: Action?, id: Id, people: Cast) -> Bool {
  found = action else return true
  found.clue.subject is not :other or every doer in found.doers { could_be(doer, id, people) }
}

spec fn could_be(doer: Subject, id: Id, people: Cast) -> Bool {
  doer == :member(id) or (doer is :pronoun(_) and could_mean(doer, id, people))
}

// Whether a speech's own words, tag and possible tag leave it free to be a voice's.
pub spec fn may_have(speech: Speech, voice: Voice, people: Cast) -> Bool {
  :member(id) = voice else return voice is :unknown
  not speech.addressed.company.members.has(id)
    and could_mean(speech.tag?.subject, id, people)
    and fits_possible_tag(speech, id, people)
}

// Whether some passages begin with a speech, and each later speech carries on from it.
pub spec fn is_one_turn(
  passages: [Passage],
  start: Int,
  end: Int,
  voice: Voice,
  people: Cast,
) -> Bool {
  start < end
    and is_unbroken(passages, start, end)
    and passages[start] is :speech(_)
    and every at in start + 1..end {
      passages[at] is not :speech(speech) or carries_on(speech, voice, people)
    }
}

// Whether a speech follows another in its paragraph, and nobody else acts between them.
pub spec fn carries_on(speech: Speech, voice: Voice, people: Cast) -> Bool {
  link = speech.follows else return false
  :member(id) = voice else return true
  every doer in link.doers { could_be(doer, id, people) }
}

// Whether the subject of a tag or an action is a pronoun that can't mean `id`.
spec fn rules_out(clue: Clue?, pronoun: Pronoun, id: Id, people: Cast) -> Bool {
  found = clue else return false
  found.subject == :pronoun(pronoun)
    and (found.named.has(id) or not could_mean(found.subject, id, people))
}

// Whether a verdict follows the author, where a whole speech has a tag that names someone.
pub spec fn follows_tag(passage: Passage, verdict: Verdict) -> Bool {
  :speech(speech) = passage else return true
  tag = speech.tag else return true
  if speech.label is not none or speech.flaw is some(:no_opening_mark | :no_closing_mark) {
    return true
  }

  match tag.subject {
    :member(id) => verdict.voice == :member(id) and verdict.reason == :tag(tag.words)
    :other => verdict.voice is :unknown
    :pronoun(_) => true
  }
}

pub spec fn could_mean(subject: Subject?, id: Id, people: Cast) -> Bool {
  some(:pronoun(pronoun)) = subject else return true
  member = people.members.get(Int(id)) else return false
  not member.is_first_person and (member.pronoun is none or member.pronoun == pronoun)
}

// Whether a member could be the subject of the sentence after a speech, where that may be its tag.
pub spec fn fits_possible_tag(speech: Speech, id: Id, people: Cast) -> Bool {
  clue = speech.possible_tag?.clue else return true
  clue.subject == :member(id)
    or (clue.subject is :pronoun(_)
      and could_mean(clue.subject, id, people)
      and not clue.named.has(id))
}

pub spec fn explains_unknown(reason: Reason) -> Bool {
  reason is :same_paragraph(_)
    | :miscounted(_, _)
    | :rules_out(_)
    | :crowded
    | :clues_disagree
    | :unclear_tag(_)
    | :flawed(_)
    | :no_clue
}
