// Finds speech tags, such as "said Ada".
part verbs

import unicode
import ./actions
import ./cast { Cast, Id }
import ./english
import ./groups
import ./letters
import ./sentences { Clue, names_in, quote, text_of }
import ./silences
import ./tokens { Subject, Token }
import ./words

// A tag, and the position of the token after it.
pub data ClosingTag { tag: Clue, end: Int }

// Whether narration begins with the plainest of tags for `id`, as in "said Ada" or "Ada asked".
pub spec fn is_plain_tag(all: [Token], id: Id) -> Bool {
  [first, second, ..] = all else return false
  is_shared = all.size > 2
    and (all[2].word.key == "and" or (all[2].word.kind is :comma and ends_with_list(all)))
  is_silence = all.size > 2 and second.word.key == "said" and all[2].word.key == "nothing"
  (is_name_of(first, id) and is_plain_verb(second) and not is_silence)
    or (is_plain_verb(first) and is_name_of(second, id) and not is_shared)
}

// Whether a list of people is found after "said Ada,". Whatever the groups module says, that takes
// a name next, or "and" later in the sentence.
spec fn ends_with_list(all: [Token]) -> Bool {
  end = all.find_where(token => token.word.kind is :stop) else all.size
  end > 3
    and (all[3].owners.size > 0 or any at in 3..end { all[at].word.key == "and" })
    and groups.adds_people(all[2..end])
}

spec fn is_name_of(token: Token, id: Id) -> Bool {
  token.word.kind is :word and token.owners == [id]
}

spec fn is_plain_verb(token: Token) -> Bool {
  token.word.kind is :word
    and token.owners.size == 0
    and (token.word.key == "said" or token.word.key == "asked" or token.word.key == "replied")
}

// The build works this out, since a proof can't look inside the word lists.
const knows_plain_verbs = is_only_verb("said") and is_only_verb("asked") and is_only_verb("replied")

fn is_only_verb(key: Str) -> Bool {
  english.speech_verbs.has(key) and not english.fillers.has(key)
}

proof fn reads_as_verb(token: Token) {
  claim if is_plain_verb(token) {
    token.is_tag_verb() and not token.is_adverb() and not token.word.key.ends_with("ing")
  }

  prove knows_plain_verbs
  prove is_only_verb("said") and is_only_verb("asked") and is_only_verb("replied")
}

pub fn closing_tag(
  narration: Str,
  all: [Token],
  speech: Str,
  has_speech_after: Bool,
) -> ClosingTag? {
  claim every id: Id {
    if ends_in_comma(speech) and is_plain_tag(all, id) { result?.tag.subject == :member(id) }
  }

  start = try all.find_where(token => not token.is_punctuation())
  sentence = tokens.first_sentence(all[start..])
  is_tied = ends_in_comma(speech) or not all[start].word.is_capitalized

  // In “Go!” Emeka replied, “Never.” the tag belongs to the second speech.
  leads_on = has_speech_after and start + sentence.size == all.size
  if leads_on and not is_tied { return none }

  known = if is_tied { tied_tag(sentence) } else { loose_tag(narration, sentence) }

  // With no comma, a name and a rare verb may only follow a quoted phrase: “Home” the doctor hated.
  takes_any_verb = ends_in_comma(speech) or (is_tied and sentence[0].subject() is :pronoun(_))
  if takes_any_verb
      and known?.0 is none | some(:other)
      and tag_with_any_verb(narration, sentence) is some(found) {
    return ClosingTag { ..found, end: start + found.end }
  }

  (subject, size) = try known

  // So it does in: “Go,” and Emeka replied, “Never.”
  if leads_on and subject is :other and is_new_clause(sentence) { return none }

  tag = Clue { subject, words: quote(narration, sentence[..size]), named: names_in(sentence) }
  ClosingTag { tag, end: start + size }
}

// Whether a phrase begins like "and then Emeka".
fn is_new_clause(phrase: [Token]) -> Bool {
  subject = phrase.find_where(token => not token.is_in(english.clause_openers)) else return false
  subject > 0 and may_be_subject(phrase[subject..])
}

fn may_be_subject(phrase: [Token]) -> Bool {
  tokens.begins_with_somebody(phrase) or (phrase.first()?.is_in(english.determiners) else false)
}

// Whether a clause begins with a person and a known verb, in either order. That's enough to make a
// tag without a comma. Whose it is, is left to `closing_tag`.
pub fn begins_with_tag(clause: [Token]) -> Bool {
  clause.find_where(token => token.is_tag_verb()) is some(verb)
    and has_person_at_start(clause, verb)
}

// The same with any regular verb, which may be a tag's ("bleated Ada") or not ("bored Ada").
pub fn may_begin_with_tag(clause: [Token]) -> Bool {
  clause.find_where(token => token.is_regular_verb()) is some(verb)
    and has_person_at_start(clause, verb)
}

// Whether a clause begins with a person and the verb at `verb`, in either order.
fn has_person_at_start(clause: [Token], verb: Int) -> Bool {
  if verb == 0 {
    return not clause[0].word.key.ends_with("ing") and tokens.begins_with_somebody(clause[1..])
  }

  last = clause[..verb].find_last_where(token => not token.is_adverb()) else 0
  tokens.is_somebody(clause[..last + 1])
}

pub fn ends_in_comma(speech: Str) -> Bool {
  unicode
    .trim_where(speech, c => letters.is_quotation_mark(c) or c.is_space() or c is '*' | '_')
    .ends_with(",")
}

// Reads narration that carries on the speech's own sentence. Returns the tag's subject and size.
fn tied_tag(sentence: [Token]) -> (Subject, Int)? {
  proved require every token in sentence { token.word.kind is not :stop }
  claim every id: Id {
    if is_plain_tag(sentence, id) { result?.0 == :member(id) }
  }

  proof if sentence.size >= 2 {
    reads_as_verb(sentence[0])
    reads_as_verb(sentence[1])
  }

  clause = sentence[..sentence.find_where(token => token.is_punctuation()) else sentence.size]
  if is_inverted(clause) {
    if groups.adds_people(sentence[2..]) { return (:other, sentence.size) }
    return (clause[1].subject(), 2)
  }

  subject = clause[0].subject()
  verb = skip_adverbs(clause, 1)
  if clause.get(verb) is some(token) and token.is_tag_verb() {
    return if tokens.begins_with_two_word_silence(clause[verb..]) {
      none
    } else {
      (subject, verb + 1)
    }
  }

  // "Ada rose" has no known verb. "Ada heard him say" and "came the reply" do, but don't say whose.
  is_action = subject is not :other and not clause.any(token => token.is_in(english.speech_verbs))
  if is_action { none } else { (:other, clause.size) }
}

// Whether a clause begins like "said Ada", and not like "said Ada and Emeka" or "telling Ada".
fn is_inverted(clause: [Token]) -> Bool {
  [verb, subject, ..] = clause else return false
  is_shared = clause.size > 3 and clause[2].is_word("and") and clause[3].looks_like_name()
  verb.is_tag_verb()
    and not verb.word.key.ends_with("ing")
    and not verb.is_word("told")
    and subject.subject() is not :other
    and not is_shared
}

// Reads a new sentence, which is only a tag if it's about speaking and little else.
fn loose_tag(narration: Str, sentence: [Token]) -> (Subject, Int)? {
  proved require every token in sentence { token.word.kind is not :stop }

  // A word processor gives a capital to whatever follows ? or !, as in: “Go!” Shouted Ada.
  first = sentence[0]
  is_tag_with_capital = first.is_word("said")
    or first.is_word("asked")
    or (first.is_tag_verb()
      and not first.word.key.ends_with("ing")
      and may_be_subject(sentence[1..]))
  if is_tag_with_capital { return tied_tag(sentence) }

  verb = try verb_of_speaking(sentence)
  rest = if follows_person(sentence, verb) {
    after_listener(narration, sentence, verb)
  } else {
    sentence[skip_adverbs(sentence, verb + 1)..]
  }

  if rest.first() is some(next) {
    is_other_sense = next.is_word("to") and sentence[verb].word.key[..] is "began" | "continued"

    // "The mechanic told him the price" isn't known to be anybody's action, so it has to be a tag.
    is_listener =
      not follows_person(sentence, verb) and (next.is_name() or next.is_in(english.object_pronouns))
    fits = next.is_punctuation() or next.is_in(english.after_tag) or is_listener
    if is_other_sense or not fits { return none }
  }

  (subject_of(sentence, verb), verb + 1)
}

// Reads an unfinished sentence that leads into a speech. It may begin with a `closing` tag.
pub fn leading_tag(narration: Str, all: [Token], closing: ClosingTag?, people: Cast) -> Clue? {
  start = tokens.last_sentence_start(all)
  sentence = all[start..]
  subjects = tag_subjects(sentence, people)
  at = subjects.last() else 0

  // In "Ada heard Emeka and Tunde say", Tunde only looks like a subject.
  from = if subjects is [.., earlier, _] and sentence[at - 1].is_word("and") { earlier } else { at }
  if overheard_verb(sentence[from..]) is some(end) {
    return Clue { subject: :other, words: quote(narration, sentence[from..from + end + 1]) }
  }

  verb = try sentence.find_last_where(token => token.is_tag_verb())
  if verb > 0 and sentence[verb - 1].is_word("who") {
    return Clue { subject: :other, words: quote(narration, sentence[verb - 1..verb + 1]) }
  }

  if verb < at { return none }
  unclear = Clue { subject: :other, words: quote(narration, sentence[at..verb + 1]) }
  subject_size = if at == 0 and is_inverted(sentence) { 2 } else { 1 }
  if has_others_who(sentence[at..verb], subject_size) { return unclear }

  // In “Go,” said Ada, and added, “now.” both halves rest on the one tag, unless the second verb
  // is somebody else's.
  if closing is some(first) and start + at < first.end {
    person = try person_before(sentence, verb)
    is_same = sentence[person].subject().may_be_same(first.tag.subject, people)
    return if start + person < first.end or is_same { none } else { unclear }
  }

  is_sure = if skip_adverbs(sentence, at + 1) == verb {
    not (at >= 2 and sentence[at - 1].is_word("and") and subjects.has(at - 2))
  } else {
    own = actions.own_pronouns(sentence, sentence[at].subject(), people)
    subjects.size == 1
      and is_second_verb(sentence[at..verb])
      and not has_other_subject(sentence[..verb], at, own)
  }

  Clue {
    subject: if is_sure { sentence[at].subject() } else { :other },
    words: quote(narration, sentence[at..verb + 1]),
    named: names_in(sentence[at..]),
  }
}

// Returns the positions of the subjects in a leading tag's sentence. It leaves out a pronoun that
// only stands for the first, as in "Ada rose, her hands shaking, and said".
pub fn tag_subjects(sentence: [Token], people: Cast) -> List<Int> {
  all = tokens.subjects(sentence)
  [first, .., last] = all[..] else return all
  if sentence.find_last_where(token => token.is_tag_verb()) == skip_adverbs(sentence, last + 1) {
    return all
  }

  subject = sentence[if is_inverted(sentence) { 1 } else { first }].subject()
  own = actions.own_pronouns(sentence, subject, people)
  all.filter(
    at => at == first or begins_main_clause(sentence, at) or not own.has(sentence[at].subject())
  )
}

// As "she" does in "Ada greeted the mechanic and she smiled".
fn begins_main_clause(sentence: [Token], at: Int) -> Bool {
  not (sentence[at - 1].is_punctuation() or sentence[at - 1].is_in(english.subordinators))
}

// Whether a verb that follows these words has their subject, as in "Ada turned to Emeka and said".
fn is_second_verb(before: [Token]) -> Bool {
  link = before.last_where(token => not token.is_adverb()) else return false
  link.word.kind is :comma or link.is_word("and") or link.is_word("but") or link.is_word("before")
}

// Whether anybody or anything does something after the subject at `first`, as in "Ada knocked and
// the mechanic came out". `own` is the pronouns that can only mean that subject.
fn has_other_subject(sentence: [Token], first: Int, own: [Subject]) -> Bool {
  for at in first + 1..sentence.size {
    if sentence[at - 1].is_in(english.clause_openers)
        and sentence[at].is_in(english.determiners)
        and tokens.begins_with_verb(sentence[min(at + 2, sentence.size)..]) {
      return true
    }
  }

  tokens.unmarked_subjects(sentence).any(at => at > first and not own.has(sentence[at].subject()))
}

fn skip_adverbs(sentence: [Token], start: Int) -> Int {
  start + (sentence[start..].find_where(token => not token.is_adverb()) else sentence.size - start)
}
