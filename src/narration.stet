// Reads a stretch of narration for what it says about the speeches on each side of it.
import ./actions { Beat }
import ./cast { Cast, Id }
import ./english
import ./sentences { Clue }
import ./tags
import ./tokens { Company, Subject, Token }

pub data Narration {
  closing: Clue?,        // the tag of the speech before
  leading: Clue?,        // the tag of the speech after
  first_beat: Beat?,     // none unless it's free to go with the speech before
  possible_tag: Clue?,   // the first sentence again, if it has a verb of speaking
  last_beat: Beat?,      // none unless there's a speech after
  doers: List<Subject>,  // who does something in it, after the closing tag
  company: Company,      // who is in it at all, after the closing tag
  bystanders: Company,   // the same, without the subject of the leading tag
  is_reply: Bool,        // It's only a tag such as "Emeka replied", so the speech before isn't his.
}

pub fn parse(text: Str, people: Cast, speech_before: Str?, has_speech_after: Bool) -> Narration {
  // A plain tag after a comma is always found.
  claim if speech_before is some(speech)
      and tags.ends_in_comma(speech)
      and tokens.split(text, people) returns all {
    every id: Id {
      if tags.is_plain_tag(all, id) { result.closing?.subject == :member(id) }
    }
  }

  all = tokens.split(text, people)
  closing = if speech_before is some(speech) {
    tags.closing_tag(text, all, speech, has_speech_after)
  } else {
    none
  }

  used = closing?.end else 0
  leading = if has_speech_after { tags.leading_tag(text, all, closing, people) } else { none }

  start = all.find_where(token => not token.is_punctuation()) else all.size
  first = tokens.first_sentence(all[start..])
  is_free = closing is none and (leading is none or start + first.size < all.size)
  looks_back = is_free and speech_before is not none
  last = actions.last_sentence(all)

  company = tokens.company(all, used)
  Narration {
    closing: closing?.tag,
    leading,
    first_beat: if looks_back { actions.read_beat(text, first, people) } else { none },
    possible_tag: if looks_back { tags.possible_tag(text, first) } else { none },
    last_beat: if has_speech_after { actions.read_beat(text, last, people) } else { none },
    doers: tokens.doers(all, used),
    bystanders: bystanders(all, used, leading, people) else company,
    company,
    is_reply: not is_free
      and leading?.subject is some(:member(_))
      and first.any(token => token.is_in(english.replying)),
  }
}

// Returns who is in some narration besides the subject of its leading tag, if that has one.
fn bystanders(all: [Token], used: Int, leading: Clue?, people: Cast) -> Company? {
  subject = try leading?.subject
  start = tokens.last_sentence_start(all)
  at = start + try tags.tag_subjects(all[start..], people).last()
  if at < used or all[at].subject() != subject { return none }
  var found = tokens.company(all[..at], used)
  found.add(tokens.company(all, at + 1))
  found
}
