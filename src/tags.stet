// Finds speech tags, such as "said Ada". This file has what its parts share.
part tags/closing, tags/leading, tags/verbs

import unicode
import ./actions
import ./cast { Cast, Id }
import ./english
import ./groups
import ./letters
import ./sentences { Clue, names_in, quote, text_of }
import ./silences
import ./tokens { Subject, Token }
import ./words

// Which verbs can make a tag.
type Verbs = familiar | any_verb

// Whether narration begins with the plainest of tags for `id`, as in "said Ada" or "Ada asked".
pub spec fn is_plain_tag(all: [Token], id: Id) -> Bool {
  [first, second, ..] = all else return false
  is_shared = all.size > 2
    and (all[2].word.key == "and" or (all[2].word.kind is :comma and ends_with_list(all)))
  is_silence = all.size > 2 and second.word.key == "said" and all[2].word.key == "nothing"
  (is_name_of(first, id) and is_plain_verb(second) and not is_silence)
    or (is_plain_verb(first) and is_name_of(second, id) and not is_shared)
}

// Whether a list of people is found after "said Ada,". Whatever the groups module says, that takes
// a name next, or "and" later in the sentence.
spec fn ends_with_list(all: [Token]) -> Bool {
  end = all.find_where(token => token.word.kind is :stop) else all.size
  end > 3
    and (all[3].owners.size > 0 or any at in 3..end { all[at].word.key == "and" })
    and groups.adds_people(all[2..end])
}

spec fn is_name_of(token: Token, id: Id) -> Bool {
  token.word.kind is :word and token.owners == [id]
}

spec fn is_plain_verb(token: Token) -> Bool {
  token.word.kind is :word
    and token.owners.size == 0
    and (token.word.key == "said" or token.word.key == "asked" or token.word.key == "replied")
}

// The build works this out, since a proof can't look inside the word lists.
const knows_plain_verbs = is_only_verb("said") and is_only_verb("asked") and is_only_verb("replied")

fn is_only_verb(key: Str) -> Bool {
  english.speech_verbs.has(key)
    and not english.fillers.has(key)
    and not english.clause_openers.has(key)
}

proof fn reads_as_verb(token: Token) {
  claim if is_plain_verb(token) {
    token.is_tag_verb()
      and not token.is_adverb()
      and not token.word.key.ends_with("ing")
      and not token.is_in(english.clause_openers)
  }

  prove knows_plain_verbs
  prove is_only_verb("said") and is_only_verb("asked") and is_only_verb("replied")
}

fn may_be_subject(phrase: [Token]) -> Bool {
  tokens.begins_with_somebody(phrase) or (phrase.first()?.is_in(english.determiners) else false)
}

// Whether a clause begins with a person and a known verb, in either order. That's enough to make a
// tag without a comma. Whose it is, is left to `closing_tag`.
pub fn begins_with_tag(clause: [Token]) -> Bool {
  clause.find_where(token => token.is_tag_verb()) is some(verb)
    and has_person_at_start(clause, verb)
}

// The same with any regular verb, which may be a tag's ("bleated Ada") or not ("bored Ada").
pub fn may_begin_with_tag(clause: [Token]) -> Bool {
  clause.find_where(token => token.is_regular_verb()) is some(verb)
    and has_person_at_start(clause, verb)
}

// Whether a clause begins with a person and the verb at `verb`, in either order.
fn has_person_at_start(clause: [Token], verb: Int) -> Bool {
  if verb == 0 {
    return not clause[0].word.key.ends_with("ing") and tokens.begins_with_somebody(clause[1..])
  }

  last = clause[..verb].find_last_where(token => not token.is_adverb()) else 0
  tokens.is_somebody(clause[..last + 1])
}

pub fn ends_in_comma(speech: Str) -> Bool {
  unicode
    .trim_where(speech, c => letters.is_quotation_mark(c) or c.is_space() or c is '*' | '_')
    .ends_with(",")
}

fn skip_adverbs(sentence: [Token], start: Int) -> Int {
  start + (sentence[start..].find_where(token => not token.is_adverb()) else sentence.size - start)
}

// Returns the position of the person in a sentence that begins like "said Ada" or "cut in Emeka",
// and not like "said Ada and Emeka" or "telling Ada".
fn person_after_verb(sentence: [Token], verbs: Verbs) -> Int? {
  verb = try sentence.first()
  is_familiar = verb.is_tag_verb()
  can_come_first = if is_familiar {
    not verb.word.key.ends_with("ing") and not verb.is_word("told")
  } else {
    verbs is :any_verb and verb.may_be_verb() and not verb.is_in(english.hearing)
  }

  if not can_come_first { return none }
  at = if not is_familiar and sentence.get(1)?.is_in(english.particles) == true { 2 } else { 1 }
  person = try sentence.get(at)
  is_shared =
    sentence[at + 1..] is [link, name, ..] and link.is_word("and") and name.looks_like_name()
  if person.subject() is :other or is_shared { none } else { at }
}

fn clause_end(sentence: [Token], start: Int) -> Int {
  start + (sentence[start..].find_where(token => token.is_punctuation()) else sentence.size - start)
}
