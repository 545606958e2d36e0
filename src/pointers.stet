// Says which of the two people in a conversation a speech's own clues point to.
import ./cast { Cast, Id, Two }
import ./clues { Speech }
import ./evidence
import ./speakers { Verdict, unknown }
import ./tags { Tag }
import ./tokens { Subject }

// Returns none if the clues leave it open.
pub fn weigh(speech: Speech, two: Two, people: Cast) -> Verdict? {
  proved require evidence.is_unstated(speech)
  claim if result is some(verdict) { evidence.stands_alone(speech, verdict, two, people) }

  if has_third_person(speech, two, people) { return unknown(:crowded) }

  verdict = by_action(speech)
    else by_pronoun(speech.tag, two, people)
    else by_pronoun(speech.action, two, people)
    else by_address(speech, two)
    else return none

  // A clue that points to one of the two rules the other out.
  if verdict.voice is :member(id) and allows(speech, id, two, people) {
    verdict
  } else {
    unknown(:clues_disagree)
  }
}

// Whether nothing in a speech or beside it rules a member out, who needn't be one of the two.
pub fn allows(speech: Speech, id: Id, two: Two, people: Cast) -> Bool {
  claim if result { evidence.may_have(speech, :member(id), people) }
  claim if result and two.has(id) and evidence.is_unstated(speech) {
    evidence.may_be_guessed(speech, :member(id), two, people)
  }

  if speech.addresses(id) or not fits(speech.tag, id, people) { return false }
  action = speech.action else return true
  if action.subject is not :other { return fits(action, id, people) }
  action.doers.all(doer => doer == :member(id) or may_be_either(doer, two, people))
}

fn has_third_person(speech: Speech, two: Two, people: Cast) -> Bool {
  [speech.tag, speech.action].any(
    clue => clue is some(found)
      and (if found.subject is :other {
        found.doers.any(doer => not may_be_either(doer, two, people))
      } else {
        not fits(found, two.first, people) and not fits(found, two.second, people)
      })
  )
}

fn by_action(speech: Speech) -> Verdict? {
  action = try speech.action
  :member(id) = action.subject else return none
  Verdict { voice: :member(id), reason: :action(action.words) }
}

fn by_pronoun(clue: Tag?, two: Two, people: Cast) -> Verdict? {
  some(:pronoun(pronoun)) = clue?.subject else return none
  fits_first = fits(clue, two.first, people)
  if fits_first == fits(clue, two.second, people) { return none }
  Verdict {
    voice: :member(if fits_first { two.first } else { two.second }),
    reason: :pronoun_of_two(pronoun),
  }
}

fn by_address(speech: Speech, two: Two) -> Verdict? {
  if not speech.addressed.is_sure { return none }
  hearer = try [two.first, two.second].first_where(id => speech.addresses(id))
  Verdict { voice: :member(two.other(hearer)), reason: :speaks_to_other(hearer) }
}

// Whether the subject of a tag or an action can be this member. In "she said to Ada", it isn't Ada.
fn fits(clue: Tag?, id: Id, people: Cast) -> Bool {
  found = clue else return true
  speakers.may_be(found.subject, id, people)
    and not (found.subject is :pronoun(_) and found.named.has(id))
}

fn may_be_either(doer: Subject, two: Two, people: Cast) -> Bool {
  speakers.may_be(doer, two.first, people) or speakers.may_be(doer, two.second, people)
}
