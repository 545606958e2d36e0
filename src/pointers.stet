// Says which of the people who are talking a speech's own clues point to.
import ./cast { Cast, Id, Talkers, Two }
import ./clues { Speech }
import ./evidence
import ./judging
import ./sentences { Clue }
import ./tokens { Subject }
import ./verdicts { Verdict, unknown }

// Returns none if the clues leave it open.
pub fn weigh(speech: Speech, talkers: Talkers, people: Cast) -> Verdict? {
  proved require evidence.is_undecided(speech)
  claim if result is some(verdict) { evidence.stands_alone(speech, verdict, talkers, people) }

  match talkers {
    :one(id) => weigh_for_one(speech, id, people)
    :two(two) => weigh_for_two(speech, two, people)
  }
}

pub fn only_talker(id: Id) -> Verdict { Verdict { voice: :member(id), reason: :only_talker } }

fn weigh_for_one(speech: Speech, id: Id, people: Cast) -> Verdict? {
  if not narration_allows(speech, id, :one(id), people) { return unknown(:clues_disagree) }
  if speech.addresses(id) { return unknown(:rules_out(id)) }

  // With no clue of its own, it waits to see whose the rest of its turn is.
  has_clue = speech.tag is not none or speech.action?.clue.subject is some(:member(_) | :pronoun(_))
  if has_clue { only_talker(id) } else { none }
}

fn weigh_for_two(speech: Speech, two: Two, people: Cast) -> Verdict? {
  if has_third_person(speech, two, people) { return unknown(:crowded) }

  verdict = by_action(speech)
    else by_pronoun(speech.tag, two, people)
    else by_pronoun(speech.action?.clue, two, people)
    else by_address(speech, two)
    else return none

  // A clue that points to one of the two rules the other out.
  if verdict.voice is :member(id) and allows(speech, id, :two(two), people) {
    verdict
  } else {
    unknown(:clues_disagree)
  }
}

// Whether nothing in a speech or beside it rules a member out, who needn't be one of the talkers.
pub fn allows(speech: Speech, id: Id, talkers: Talkers, people: Cast) -> Bool {
  claim if result { evidence.may_have(speech, :member(id), people) }
  claim if result and talkers.has(id) and evidence.is_undecided(speech) {
    evidence.may_be_guessed(speech, :member(id), talkers, people)
  }

  not speech.addresses(id) and narration_allows(speech, id, talkers, people)
}

fn narration_allows(speech: Speech, id: Id, talkers: Talkers, people: Cast) -> Bool {
  if not judging.tags_allow(speech, id, people) { return false }
  action = speech.action else return true
  if action.clue.subject is not :other { return action.clue.allows(id, people) }
  action.doers.all(doer => doer == :member(id) or may_be_talker(doer, talkers, people))
}

fn has_third_person(speech: Speech, two: Two, people: Cast) -> Bool {
  if speech.tag is some(tag) and allows_neither(tag, two, people) { return true }
  action = speech.action else return false
  if action.clue.subject is not :other { return allows_neither(action.clue, two, people) }
  action.doers.any(doer => not may_be_talker(doer, :two(two), people))
}

fn allows_neither(clue: Clue, two: Two, people: Cast) -> Bool {
  not clue.allows(two.first, people) and not clue.allows(two.second, people)
}

fn by_action(speech: Speech) -> Verdict? {
  action = try speech.action
  :member(id) = action.clue.subject else return none
  Verdict { voice: :member(id), reason: :action(action.clue.words) }
}

fn by_pronoun(clue: Clue?, two: Two, people: Cast) -> Verdict? {
  found = try clue
  :pronoun(pronoun) = found.subject else return none
  fits_first = found.allows(two.first, people)
  if fits_first == found.allows(two.second, people) { return none }
  Verdict {
    voice: :member(if fits_first { two.first } else { two.second }),
    reason: :pronoun_of_two(pronoun),
  }
}

fn by_address(speech: Speech, two: Two) -> Verdict? {
  if not speech.addressed.is_sure { return none }
  hearer = try [two.first, two.second].first_where(id => speech.addresses(id))
  Verdict { voice: :member(two.other(hearer)), reason: :speaks_to_other(hearer) }
}

fn may_be_talker(doer: Subject, talkers: Talkers, people: Cast) -> Bool {
  talkers.ids().any(id => doer.may_be(id, people))
}
