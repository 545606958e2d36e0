// Guesses who speaks outside a conversation, where no label, tag or earlier speech says.
import ./cast { Cast, Id, Pronoun }
import ./clues { Speech }
import ./exchange { Exchange, Pair }
import ./judging
import ./tokens { Company }
import ./verdicts { Verdict, unknown }

// Works the speaker out from the narration and the conversation so far.
pub fn inferred(speech: Speech, talk: Exchange, people: Cast) -> Verdict {
  verdict = best_guess(speech, talk, people)
  :member(id) = verdict.voice else return verdict
  if speech.addresses(id) { return unknown(:rules_out(id)) }

  // An action by the last speaker may only be their reaction to the other's reply.
  is_out_of_turn = pair_before(speech, talk) is some(pair)
    and id == pair.last
    and not talk.is_crowded(pair, speech.everyone())
  fits = judging.tags_allow(speech, id, people) and speech.action?.clue.allows(id, people) != false
  if fits and not is_out_of_turn { verdict } else { unknown(:clues_disagree) }
}

// Follows the strongest clue.
fn best_guess(speech: Speech, talk: Exchange, people: Cast) -> Verdict {
  if speech.action is some(action) {
    match action.clue.subject {
      :member(_) if speech.company.has_outsider => return unknown(:crowded)
      :member(id) => return Verdict { voice: :member(id), reason: :action(action.clue.words) }
      :other => return unknown(:no_clue)
      :pronoun(_) => {}
    }
  }

  if pair_before(speech, talk) is some(pair) and not talk.is_crowded(pair, speech.everyone()) {
    return Verdict {
      voice: :member(pair.next),
      reason: :turn_taking(pair.next_spoke_at, pair.last_spoke_at),
    }
  }

  if not speech.follows_silence and talk.awaited(speech.everyone()) is some((id, at)) {
    return Verdict { voice: :member(id), reason: :answers(at) }
  }

  if speech.addressed.called is some(hearer)
      and talk.partner_of(hearer, speech.everyone()) is some(id) {
    return Verdict { voice: :member(id), reason: :speaks_to(hearer) }
  }

  if pronoun_of(speech) is some(pronoun)
      and only_one(pronoun, talk.everyone(speech.everyone()), people) is some(id) {
    return Verdict { voice: :member(id), reason: :pronoun(pronoun) }
  }

  unknown(if pair_before(speech, talk) is none { :no_clue } else { :crowded })
}

// Returns the two who are taking turns when a speech begins. A silence ends that.
fn pair_before(speech: Speech, talk: Exchange) -> Pair? {
  if speech.follows_silence { none } else { talk.pair() }
}

// Returns the "she" or "he" that's the subject of a speech's tag, or else of its action.
fn pronoun_of(speech: Speech) -> Pronoun? {
  match (speech.tag?.subject, speech.action?.clue.subject) {
    (some(:pronoun(pronoun)), _) | (_, some(:pronoun(pronoun))) => pronoun
    else => none
  }
}

// Returns the member who is listed with a pronoun, if it can't mean anybody else who is nearby.
pub fn only_one(pronoun: Pronoun, all: Company, people: Cast) -> Id? {
  // A first-person narrator counts too, as another chapter may be told by somebody else.
  [id] = all.members.filter(member => people.shares_pronoun(member, pronoun))[..] else return none
  if not all.has_outsider and people.members[id].pronoun == pronoun { id } else { none }
}
