// Says whose verb a sentence has, where that takes more than a name beside a verb of speaking.
part of tags

// Reads a speech's own sentence whose verb can be any, as in "Emeka pointed out". The reason quotes
// its whole clause, but the tag ends at the verb, so that whoever comes later is still noticed.
fn tag_with_any_verb(narration: Str, sentence: [Token]) -> Found? {
  (subject, verb, end) =
    try (verb_before_person(sentence) else verb_after_person(narration, sentence))
  words = quote(narration, sentence[..clause_end(sentence, verb)])
  Found { tag: Tag { subject, words, named: names_in(sentence) }, end }
}

// As in "noted Emeka" and "cut in Emeka". Returns the subject, the verb's position and the tag's
// size.
fn verb_before_person(sentence: [Token]) -> (Subject, Int, Int)? {
  verb = sentence[0]
  if not tokens.begins_with_deed([verb]) or is_verb(verb) or verb.is_in(english.hearing) {
    return none
  }

  at = if sentence.get(1)?.is_in(english.particles) == true { 2 } else { 1 }
  subject = (try sentence.get(at)).subject()
  rest = sentence[at + 1..]
  is_shared = groups.adds_people(rest)
    or (rest is [link, name, ..] and link.is_word("and") and name.looks_like_name())
  if subject is :other or is_shared { none } else { (subject, 0, at + 1) }
}

// The same, for "Emeka noted" and "Emeka, smiling, cut in".
fn verb_after_person(narration: Str, sentence: [Token]) -> (Subject, Int, Int)? {
  [person, next, ..] = sentence else return none
  if person.subject() is :other { return none }

  start = if next.is_punctuation() { clause_end(sentence, 2) + 1 } else { 1 }
  if start >= sentence.size
      or sentence[start].is_word("and")
      or (start > 1 and sentence[2].looks_like_name()) {
    return (:other, 1, clause_end(sentence, 1))
  }

  deed = before_next_subject(sentence[start..clause_end(sentence, start)])
  if deed.is_empty()
      or silences.is_in(text_of(narration, deed))
      or deed.any(token => token.is_in(english.hearing))
      or leaves_speaking_to_others(deed) {
    return none
  }

  (person.subject(), start, start + min(skip_adverbs(deed, 0) + 1, deed.size))
}

fn clause_end(sentence: [Token], start: Int) -> Int {
  start + (sentence[start..].find_where(token => token.is_punctuation()) else sentence.size - start)
}

// Leaves out an ending such as "when he heard her" or "after a silence".
fn before_next_subject(clause: [Token]) -> [Token] {
  for at in 1..clause.size {
    is_link =
      clause[at].is_in(english.clause_openers) or clause[at].is_in(english.loose_clause_openers)
    if is_link and may_be_subject(clause[at + 1..]) { return clause[..at] }
  }

  clause
}

// Whether the words after a subject are like "was told", "never asked" or "let Tunde say", and not
// like "managed to say" or "turned to her and said".
fn leaves_speaking_to_others(deed: [Token]) -> Bool {
  verb = deed.find_where(token => token.is_in(english.speech_verbs)) else return false
  before = deed[..verb]
  link = before.last_where(token => not token.is_adverb()) else return false

  // As in "without waiting for a reply".
  if link.is_in(english.determiners) and not link.is_word("her") { return false }

  has_object = before.any(
    token => token.looks_like_name()
      or token.is_in(english.object_pronouns)
      or token.is_in(english.determiners)
  )
  (link.is_in(english.forms_of_be) and not deed[verb].word.key.ends_with("ing"))
    or before.any(token => token.is_in(english.negations))
    or (has_object and not is_second_verb(before))
}

// Returns the position of whoever has the verb at `verb`, as Emeka does in "to which Emeka
// replied".
fn person_before(sentence: [Token], verb: Int) -> Int? {
  at = try sentence[..verb].find_last_where(token => not token.is_adverb())
  is_person = sentence[at].looks_like_name() or sentence[at].subject() is :pronoun(_)
  if is_person and not sentence[verb].word.key.ends_with("ing") { at } else { none }
}
