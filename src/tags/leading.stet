// Reads the tag before a speech, which is an unfinished sentence that leads into it.
part of tags

// The sentence may begin with the `closing` tag of an earlier speech.
pub fn leading_tag(narration: Str, all: [Token], closing: ClosingTag?, people: Cast) -> Clue? {
  start = tokens.last_sentence_start(all)
  sentence = all[start..]
  subjects = tag_subjects(sentence, people)
  if overheard_words(sentence, subjects) is some(run) { return unclear(narration, run) }

  at = subjects.last() else 0
  verb = try sentence.find_last_where(token => token.is_tag_verb())
  if words_with_who(sentence, at, verb) is some(run) { return unclear(narration, run) }
  if verb < at { return none }

  // In “Go,” said Ada, and added, “now.” both halves rest on the one tag.
  run = sentence[at..verb + 1]
  if closing is some(first) and start + at < first.end {
    is_shared = shares_tag(sentence, verb, first.tag.subject, first.end - start, people)
    return if is_shared { none } else { unclear(narration, run) }
  }

  if not is_own_verb(sentence, subjects, verb, people) { return unclear(narration, run) }
  Clue {
    subject: sentence[at].subject(),
    words: quote(narration, run),
    named: names_in(sentence[at..]),
  }
}

// A tag that doesn't say whose it is.
fn unclear(narration: Str, run: [Token]) -> Clue {
  Clue { subject: :other, words: quote(narration, run) }
}

// Returns the words of a tag like "Ada heard Emeka laugh and say".
fn overheard_words(sentence: [Token], subjects: [Int]) -> [Token]? {
  at = subjects.last() else 0

  // In "Ada heard Emeka and Tunde say", Tunde only looks like a subject.
  from = if subjects is [.., earlier, _] and sentence[at - 1].is_word("and") { earlier } else { at }
  verb = try overheard_verb(sentence[from..])
  sentence[from..from + verb + 1]
}

// Returns the words of a tag like "who said" or "Ada greeted the nurse, who smiled and said". `at`
// is the position of the sentence's last subject.
fn words_with_who(sentence: [Token], at: Int, verb: Int) -> [Token]? {
  if verb > 0 and sentence[verb - 1].is_word("who") { return sentence[verb - 1..verb + 1] }
  if verb < at { return none }
  subject_size = if at == 0 and person_after_verb(sentence, :familiar) is not none { 2 } else { 1 }
  if has_others_who(sentence[at..verb], subject_size) { sentence[at..verb + 1] } else { none }
}

// Whether a verb can go with the `subject` of the tag that takes up the sentence's first `size`
// tokens, as it can't in "Ada said, to which Emeka replied".
fn shares_tag(sentence: [Token], verb: Int, subject: Subject, size: Int, people: Cast) -> Bool {
  person = person_before(sentence, verb) else return true
  person < size or sentence[person].subject().may_be_same(subject, people)
}

// Whether a verb is plainly that of the sentence's last subject, and nobody else's.
fn is_own_verb(sentence: [Token], subjects: [Int], verb: Int, people: Cast) -> Bool {
  at = subjects.last() else 0
  if skip_adverbs(sentence, at + 1) == verb {
    is_one_of_two = at >= 2 and sentence[at - 1].is_word("and") and subjects.has(at - 2)
    return not is_one_of_two
  }

  own = actions.own_pronouns(sentence, sentence[at].subject(), people)
  subjects.size == 1
    and is_second_verb(sentence[at..verb])
    and not has_other_subject(sentence[..verb], at, own)
}

// Returns the positions of the subjects in a leading tag's sentence. It leaves out a pronoun that
// only stands for the first, as in "Ada rose, her hands shaking, and said".
pub fn tag_subjects(sentence: [Token], people: Cast) -> List<Int> {
  all = tokens.subjects(sentence)
  [first, .., last] = all[..] else return all
  if sentence.find_last_where(token => token.is_tag_verb()) == skip_adverbs(sentence, last + 1) {
    return all
  }

  subject = sentence[person_after_verb(sentence, :familiar) else first].subject()
  own = actions.own_pronouns(sentence, subject, people)
  all.filter(
    at => at == first or begins_main_clause(sentence, at) or not own.has(sentence[at].subject())
  )
}

// As "she" does in "Ada greeted the mechanic and she smiled".
fn begins_main_clause(sentence: [Token], at: Int) -> Bool {
  not (sentence[at - 1].is_punctuation() or sentence[at - 1].is_in(english.subordinators))
}

// Whether anybody or anything does something after the subject at `first`, as in "Ada knocked and
// the mechanic came out". `own` is the pronouns that can only mean that subject.
fn has_other_subject(sentence: [Token], first: Int, own: [Subject]) -> Bool {
  for at in first + 1..sentence.size {
    if sentence[at - 1].is_in(english.clause_openers)
        and sentence[at].is_in(english.determiners)
        and tokens.begins_with_verb(sentence[min(at + 2, sentence.size)..]) {
      return true
    }
  }

  tokens.unmarked_subjects(sentence).any(at => at > first and not own.has(sentence[at].subject()))
}

// Returns the position of whoever has the verb at `verb`, as in "to which Emeka replied" or "and
// the mechanic replied".
fn person_before(sentence: [Token], verb: Int) -> Int? {
  at = try sentence[..verb].find_last_where(token => not token.is_adverb())
  is_described = sentence[verb].is_in(english.speech_verbs)
    and sentence[..at] is [.., link, determiner]
    and link.is_in(english.clause_openers)
    and determiner.is_in(english.determiners)
  is_person =
    is_described or sentence[at].looks_like_name() or sentence[at].subject() is :pronoun(_)
  if is_person and not sentence[verb].word.key.ends_with("ing") { at } else { none }
}
