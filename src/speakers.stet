// Weighs the clues, and decides who speaks.
import ./cast { Cast, Id, Pronoun, Voice }
import ./clues { Flaw, Passage, Speech }
import ./exchange { Exchange, Turn }
import ./tokens { Company, Subject }

// Each Text is the author's words, and each Int is the position of an earlier speech.
pub type Reason =
  | narration
  | editor
  | tag(Text)
  | continues(Int)
  | same_paragraph(Int)
  | turn_taking(earlier: Int, latest: Int)
  | action(Text)
  | pronoun(Pronoun)
  | answers(Int)
  | speaks_to(Id)
  | rules_out(Id)
  | crowded
  | clues_disagree
  | unclear_tag(Text)
  | flawed(Flaw)
  | no_clue

pub data Verdict { voice: Voice, reason: Reason }

// Whether a passage comes before another, with no scene break from the one to the other.
pub spec fn is_same_scene(passages: [Passage], earlier: Int, at: Int) -> Bool {
  0 <= earlier < at <= passages.size
    and every between in earlier..at { passages[between] is not :scene_break }
}

// The rules that every verdict keeps.
pub spec fn is_sound(passages: [Passage], verdicts: [Verdict], at: Int) -> Bool {
  if not 0 <= at < min(passages.size, verdicts.size) { return false }
  verdict = verdicts[at]
  match passages[at] {
    :speech(speech) => {
      // The editor's label always wins.
      if speech.label is some(voice) { return verdict.voice == voice and verdict.reason is :editor }

      :member(id) = verdict.voice
        else return verdict.voice is :unknown and verdict.reason is not :turn_taking(_, _)
      has_evidence(passages, verdicts, at, speech, id)
        // Only the author can say that somebody is addressing themselves.
        and (verdict.reason is :tag(_) or not speech.addresses(id))
    }
    :continuation(start) =>
      0 <= start < at and verdict.voice == verdicts[start].voice and verdict.reason is :continues(_)
    :interlude(_) | :scene_break | :aside =>
      verdict.voice is :narrator and verdict.reason is :narration
  }
}

// Whether the reason for giving a speech to `id` is borne out by the clues.
spec fn has_evidence(
  passages: [Passage],
  verdicts: [Verdict],
  at: Int,
  speech: Speech,
  id: Id,
) -> Bool {
  if not 0 <= at < verdicts.size { return false }
  match verdicts[at].reason {
    :tag(_) => speech.tag?.subject == :member(id)
    :action(_) => speech.action?.subject == :member(id)
    :same_paragraph(earlier) =>
      speech.follows?.at == earlier and 0 <= earlier < at and verdicts[earlier].voice == :member(id)
    :turn_taking(earlier, latest) => is_same_scene(passages, earlier, at)
      and is_same_scene(passages, latest, at)
      and verdicts[earlier].voice == :member(id)
      and verdicts[latest].voice is :member(other)
      and other != id
    :answers(earlier) => is_same_scene(passages, earlier, at)
    :speaks_to(hearer) => speech.addressed.called == hearer
    :pronoun(pronoun) =>
      speech.tag?.subject == :pronoun(pronoun) or speech.action?.subject == :pronoun(pronoun)
    else => false
  }
}

// Whether a verdict follows the author, where a whole speech has a tag that names someone.
pub spec fn follows_tag(passage: Passage, verdict: Verdict) -> Bool {
  :speech(speech) = passage else return true
  tag = speech.tag else return true
  if speech.label is not none or speech.flaw is some(:no_opening_mark | :no_closing_mark) {
    return true
  }

  match tag.subject {
    :member(id) => verdict.voice == :member(id) and verdict.reason == :tag(tag.words)
    :other => verdict.voice is :unknown
    :pronoun(_) => true
  }
}

// Returns a verdict for each passage.
pub fn assign(passages: [Passage], people: Cast) -> List<Verdict> {
  claim result.size == passages.size
  claim every at in 0..passages.size { is_sound(passages, result, at) }
  claim every at in 0..passages.size { follows_tag(passages[at], result[at]) }

  var verdicts = List<Verdict>(), talk = Exchange()
  for at, passage in passages {
    invariant every done in 0..at { is_sound(passages, verdicts, done) }
    invariant every done in 0..at { follows_tag(passages[done], verdicts[done]) }
    invariant every turn in talk.turns {
      is_same_scene(passages, turn.at, at)
        and (turn.speaker is not some(id) or verdicts[turn.at].voice == :member(id))
    }

    verdict = match passage {
      :speech(speech) =>
        stated(speech) else carried(speech, verdicts, people) else inferred(speech, talk, people)
      :continuation(start) => Verdict { voice: verdicts[start].voice, reason: :continues(start) }
      :interlude(_) | :scene_break | :aside => Verdict { voice: :narrator, reason: :narration }
    }

    match passage {
      :speech(speech) => {
        turn = turn_of(speech, at, verdict)

        // A label that doesn't name a character doesn't say that the speaker is the same.
        is_same_turn = speech.follows is some(link)
          and verdicts[link.at].voice == verdict.voice
          and speech.label is not some(:unknown | :narrator)
        if is_same_turn { talk.extend(turn) } else { talk.add(turn) }
      }
      :interlude(company) => talk.add(Turn { at, speaker: none, company })
      :scene_break => talk = Exchange()
      :continuation(_) | :aside => {}
    }

    verdicts.push(verdict)
  }

  verdicts
}

fn turn_of(speech: Speech, at: Int, verdict: Verdict) -> Turn {
  Turn {
    at,
    speaker: if verdict.voice is :member(id) { id } else { none },
    company: speech.everyone(),
    called: speech.addressed.called,
    is_outsider: verdict.reason is :unclear_tag(_)
      or verdict == Verdict { voice: :unknown, reason: :editor },
  }
}

// Returns the verdict if the editor or the author has settled it, with no need to look back.
fn stated(speech: Speech) -> Verdict? {
  if speech.label is some(voice) { return Verdict { voice, reason: :editor } }

  // With a mark missing, the quotation may have narration or a second speaker in it.
  if speech.flaw is some(flaw) and flaw is not :mid_sentence { return unknown(:flawed(flaw)) }

  if speech.tag is some(tag) {
    match tag.subject {
      :member(id) => return Verdict { voice: :member(id), reason: :tag(tag.words) }
      :other => return unknown(:unclear_tag(tag.words))
      :pronoun(_) => {}
    }
  }

  unknown(:flawed(try speech.flaw))
}

// A paragraph keeps its speaker until somebody else does something in it.
fn carried(speech: Speech, verdicts: [Verdict], people: Cast) -> Verdict? {
  link = try speech.follows
  voice = verdicts[link.at].voice
  is_same = match voice {
    :member(id) => link.doers.all(doer => may_be(doer, id, people))
      and tag_allows(speech, id, people)
      and not speech.addresses(id)
    :unknown => link.doers.all(doer => doer is :pronoun(_))
    :narrator => false
  }

  if is_same { Verdict { voice, reason: :same_paragraph(link.at) } } else { none }
}

// Works the speaker out from the narration and the conversation so far.
fn inferred(speech: Speech, talk: Exchange, people: Cast) -> Verdict {
  verdict = best_guess(speech, talk, people)
  :member(id) = verdict.voice else return verdict
  if speech.addresses(id) { return unknown(:rules_out(id)) }

  // An action by the last speaker may only be their reaction to the other's reply.
  is_out_of_turn =
    talk.pair() is some(pair) and id == pair.last and not talk.is_crowded(pair, speech.everyone())
  fits_pronouns = pronouns_of(speech).all(pronoun => people.may_be(id, pronoun))
  if is_out_of_turn or not fits_pronouns { unknown(:clues_disagree) } else { verdict }
}

// Follows the strongest clue.
fn best_guess(speech: Speech, talk: Exchange, people: Cast) -> Verdict {
  if speech.action is some(action) {
    match action.subject {
      :member(_) if speech.company.has_outsider => return unknown(:crowded)
      :member(id) => return Verdict { voice: :member(id), reason: :action(action.words) }
      :other => return unknown(:no_clue)
      :pronoun(_) => {}
    }
  }

  if talk.pair() is some(pair) and not talk.is_crowded(pair, speech.everyone()) {
    return Verdict {
      voice: :member(pair.next),
      reason: :turn_taking(pair.next_spoke_at, pair.last_spoke_at),
    }
  }

  if talk.awaited(speech.everyone()) is some((id, at)) {
    return Verdict { voice: :member(id), reason: :answers(at) }
  }

  if speech.addressed.called is some(hearer)
      and talk.partner_of(hearer, speech.everyone()) is some(id) {
    return Verdict { voice: :member(id), reason: :speaks_to(hearer) }
  }

  if pronouns_of(speech).first() is some(pronoun)
      and only_one(pronoun, talk.everyone(speech.everyone()), people) is some(id) {
    return Verdict { voice: :member(id), reason: :pronoun(pronoun) }
  }

  unknown(if talk.pair() is none { :no_clue } else { :crowded })
}

fn pronouns_of(speech: Speech) -> List<Pronoun> {
  [speech.tag?.subject, speech.action?.subject].filter_map(
    subject => if subject is some(:pronoun(pronoun)) { pronoun } else { none }
  )
}

// Returns the member who is listed with a pronoun, if it can't mean anybody else who is nearby.
fn only_one(pronoun: Pronoun, nearby: Company, people: Cast) -> Id? {
  [id] = nearby.members.filter(member => people.may_be(member, pronoun))[..] else return none
  if not nearby.has_outsider and people.members[id].pronoun == pronoun { id } else { none }
}

fn tag_allows(speech: Speech, id: Id, people: Cast) -> Bool {
  tag = speech.tag else return true
  may_be(tag.subject, id, people)
}

fn may_be(subject: Subject, id: Id, people: Cast) -> Bool {
  match subject {
    :member(named) => named == id
    :pronoun(pronoun) => people.may_be(id, pronoun)
    :other => false
  }
}

fn unknown(take reason: Reason) -> Verdict { Verdict { voice: :unknown, reason } }
