// The questions about one speech that are asked both in a conversation and outside one.
import ./cast { Cast, Id, Voice }
import ./clues { Link, Speech }
import ./evidence
import ./possible_tags { Clash }
import ./tokens { Subject }
import ./verdicts { Verdict, unknown }

// Returns the verdict if the editor or the text has settled it, with no need to look back.
pub fn stated(speech: Speech) -> Verdict? {
  claim (result is none) == evidence.is_unstated(speech)

  if speech.label is some(voice) { return Verdict { voice, reason: :editor } }

  // With a mark missing, the quotation may have narration or a second speaker in it.
  if speech.flaw is some(flaw) and flaw is not :mid_sentence { return unknown(:flawed(flaw)) }

  if speech.tag is some(tag) {
    match tag.subject {
      :member(id) => return Verdict { voice: :member(id), reason: :tag(tag.words) }
      :other => return unknown(:unclear_tag(tag.words))
      :pronoun(_) => {}
    }
  }

  if speech.flaw is some(flaw) { unknown(:flawed(flaw)) } else { none }
}

// Says what a speech's possible tag clashes with. `earlier` is the verdict on the speech before it.
pub fn clash(speech: Speech, earlier: Verdict?, people: Cast) -> Clash? {
  claim (result == :with_action) == evidence.clashes_with_action(speech)

  (try speech.possible_tag).clash(kept_speaker(speech, earlier, people), people)
}

// Returns the character or the stranger who was last to speak in a speech's paragraph, if nobody
// else has acted since.
fn kept_speaker(speech: Speech, earlier: Verdict?, people: Cast) -> Subject? {
  verdict = try earlier
  if not is_kept_across(try speech.follows, verdict.voice, people) { return none }
  if verdict.voice is :member(id) { return :member(id) }
  if verdict.reason is :unclear_tag(_) { :other } else { none }
}

// A paragraph keeps its speaker until somebody else does something in it.
pub fn keeps(speech: Speech, voice: Voice, people: Cast) -> Bool {
  claim if result {
    evidence.carries_on(speech, voice, people) and evidence.may_have(speech, voice, people)
  }

  link = speech.follows else return false
  if not is_kept_across(link, voice, people) { return false }
  :member(id) = voice else return true
  tags_allow(speech, id, people)
    and not speech.addresses(id)
    and speech.action?.clue.names_beside_pronoun(id) != true
}

// Whether nobody else does anything between two speeches.
pub fn is_kept_across(link: Link, voice: Voice, people: Cast) -> Bool {
  match voice {
    :member(id) => link.doers.all(doer => doer.may_be(id, people))
    :unknown => link.doers.all(doer => doer is :pronoun(_))
    :narrator => false
  }
}

// Whether a member can be the subject of a speech's tag, and of a sentence that may be one.
pub fn tags_allow(speech: Speech, id: Id, people: Cast) -> Bool {
  speech.tag?.allows(id, people) != false and speech.possible_tag?.clue.allows(id, people) != false
}
