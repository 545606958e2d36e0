// The rules that a chapter's verdicts keep, given its clues. It's for claims, and shares nothing
// with the modules that it checks.
import ./cast { Cast, Id }
import ./clues { Passage, Speech }
import ./evidence { clashes_with_action, could_mean, explains_unknown, fits_possible_tag }
import ./nearby { is_same_scene }
import ./verdicts { Reason, Verdict }

// The rules that every verdict keeps. It's for the passage after those that `before` is for.
pub spec fn is_sound(
  passages: [Passage],
  before: [Verdict],
  verdict: Verdict,
  people: Cast,
) -> Bool {
  passage = passages.get(before.size) else return false
  match passage {
    :speech(speech) => {
      // The editor's label always wins.
      if speech.label is some(voice) { return verdict.voice == voice and verdict.reason is :editor }

      if speech.talkers is some(talkers) {
        return evidence.bears_out(passages, before.size, verdict, talkers, people)
      }

      :member(id) =
        verdict.voice else return verdict.voice is :unknown and explains_unknown(verdict.reason)
      has_evidence(passages, before, speech, id, verdict.reason, people)
        and respects_pronouns(speech, id, verdict.reason, people)
        and (verdict.reason is :tag(_)
          or (not clashes_with_action(speech) and fits_possible_tag(speech, id, people)))
        // Only the author can say that somebody is addressing themselves.
        and (verdict.reason is :tag(_) or not speech.addressed.company.members.has(id))
    }
    :continuation(start) => is_same_scene(passages, start, before.size)
      and verdict.voice == before[start].voice
      and verdict.reason == :continues(start)
    :interlude(_) | :talking(_) | :scene_break | :aside =>
      verdict.voice is :narrator and verdict.reason is :narration
  }
}

// Whether every "she" or "he" that a choice rests on could mean the member who was chosen.
spec fn respects_pronouns(speech: Speech, id: Id, reason: Reason, people: Cast) -> Bool {
  if reason is :tag(_) { return true }
  could_mean(speech.tag?.subject, id, people)
    and if reason is :same_paragraph(_) {
      speech.follows is some(link) and every doer in link.doers { could_mean(doer, id, people) }
    } else {
      could_mean(speech.action?.clue.subject, id, people)
    }
}

// Whether the reason for giving a speech to `id` is borne out by the clues of its own scene.
spec fn has_evidence(
  passages: [Passage],
  before: [Verdict],
  speech: Speech,
  id: Id,
  reason: Reason,
  people: Cast,
) -> Bool {
  match reason {
    :tag(_) => speech.tag?.subject == :member(id)
    :action(_) => speech.action?.clue.subject == :member(id)
    :same_paragraph(earlier) => speech.follows?.at == earlier
      and is_same_scene(passages, earlier, before.size)
      and before[earlier].voice == :member(id)
    :turn_taking(earlier, latest) => nearby.has_turn(passages, before, id, earlier, latest)
    :answers(latest) => nearby.is_awaited(passages, before, id, latest)
    :speaks_to(hearer) =>
      speech.addressed.called == hearer and nearby.is_only_other(passages, before, id, hearer)
    :pronoun(pronoun) => (speech.tag?.subject == :pronoun(pronoun)
        or speech.action?.clue.subject == :pronoun(pronoun))
      and nearby.is_only_one(passages, before, id, pronoun, people)
    else => false
  }
}

// Whether a verdict follows the weaker clues, for a whole speech that has no label, tag or clash
// and isn't the second in its paragraph or in a conversation. Code that gave up on such speeches
// would still be sound.
pub spec fn follows_clues(
  passages: [Passage],
  before: [Verdict],
  verdict: Verdict,
  people: Cast,
) -> Bool {
  some(:speech(speech)) = passages.get(before.size) else return true
  if speech.label is not none
      or speech.tag is not none
      or speech.flaw is not none
      or clashes_with_action(speech)
      or speech.follows is not none
      or speech.talkers is not none {
    return true
  }

  every id: Id {
    if not speech.addressed.company.members.has(id)
        and fits_possible_tag(speech, id, people)
        and is_clearly_speaker(passages, before, speech, id) {
      verdict.voice == :member(id)
    }
  }
}

spec fn is_clearly_speaker(passages: [Passage], before: [Verdict], speech: Speech, id: Id) -> Bool {
  turns = nearby.turns(passages, before)
  if speech.action is some(action) {
    has_just_spoken = turns.last() is some(latest) and before[latest].voice == :member(id)
    return action.clue.subject == :member(id)
      and not speech.company.has_outsider
      and not has_just_spoken
  }

  [.., earlier, latest] = turns else return false
  nearby.has_turn(passages, before, id, earlier, latest)
}

// Whether a speech in a conversation has the voice of the one that its paragraph carries it from.
pub spec fn shares_voice(passages: [Passage], verdicts: [Verdict], at: Int) -> Bool {
  some(:speech(speech)) = passages.get(at) else return true
  some(:same_paragraph(other)) = verdicts.get(at)?.reason else return true
  speech.talkers is none or verdicts.get(other)?.voice == verdicts[at].voice
}
