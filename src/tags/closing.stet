// Reads the tag after a speech.
part of tags

// A tag, and the position of the token after it.
pub data ClosingTag { tag: Clue, end: Int }

// A tag that takes up the first `size` tokens of a sentence. The script quotes the first `quoted`,
// which is more for an unfamiliar verb, so that the editor sees its whole clause.
data Reading { subject: Subject, size: Int, quoted: Int }

// `all` is the tokens of the narration that follows `speech`.
pub fn closing_tag(
  narration: Str,
  all: [Token],
  speech: Str,
  has_speech_after: Bool,
) -> ClosingTag? {
  claim every id: Id {
    if ends_in_comma(speech) and is_plain_tag(all, id) { result?.tag.subject == :member(id) }
  }

  start = try all.find_where(token => not token.is_punctuation())
  sentence = tokens.first_sentence(all[start..])
  proof reads_as_verb(sentence[0])
  has_comma = ends_in_comma(speech)
  is_tied = has_comma or not sentence[0].word.is_capitalized

  // The tag is the second speech's in “Go!” Emeka replied, “Never.” and in “Go,” and Emeka replied,
  // “Never.”
  leads_on = has_speech_after and start + sentence.size == all.size
  if leads_on and (not is_tied or is_new_clause(sentence)) { return none }

  // With no comma, a name and a rare verb may only follow a quoted phrase: “Home” the doctor hated.
  verbs: Verbs = if has_comma or sentence[0].subject() is :pronoun(_) {
    :any_verb
  } else {
    :familiar
  }

  reading = try (if is_tied {
    tied_tag(narration, sentence, verbs)
  } else {
    loose_tag(narration, sentence)
  })

  ClosingTag {
    tag: Clue {
      subject: reading.subject,
      words: quote(narration, sentence[..reading.quoted]),
      named: names_in(sentence),
    },
    end: start + reading.size,
  }
}

fn first_words(size: Int, subject: Subject) -> Reading { Reading { subject, size, quoted: size } }

// Whether a phrase begins like "and then Emeka".
fn is_new_clause(phrase: [Token]) -> Bool {
  subject = phrase.find_where(token => not token.is_in(english.clause_openers)) else return false
  subject > 0 and may_be_subject(phrase[subject..])
}

// Reads narration that carries on the speech's own sentence.
fn tied_tag(narration: Str, sentence: [Token], verbs: Verbs) -> Reading? {
  proved require every token in sentence { token.word.kind is not :stop }
  claim every id: Id {
    if is_plain_tag(sentence, id) { result?.subject == :member(id) }
  }

  proof if sentence.size >= 2 {
    reads_as_verb(sentence[0])
    reads_as_verb(sentence[1])
  }

  verb_first(sentence, verbs) else person_first(narration, sentence, verbs)
}

// As in "said Ada" and "cut in Emeka".
fn verb_first(sentence: [Token], verbs: Verbs) -> Reading? {
  person = try person_after_verb(sentence, verbs)
  is_familiar = sentence[0].is_tag_verb()
  if groups.adds_people(sentence[person + 1..]) {
    return if is_familiar { first_words(sentence.size, :other) } else { none }
  }

  size = person + 1
  Reading {
    subject: sentence[person].subject(),
    size,
    quoted: if is_familiar { size } else { clause_end(sentence, 0) },
  }
}

// As in "Ada said" and "Emeka pointed out".
fn person_first(narration: Str, sentence: [Token], verbs: Verbs) -> Reading? {
  clause = sentence[..clause_end(sentence, 0)]
  subject = clause[0].subject()
  verb = skip_adverbs(clause, 1)
  is_familiar = clause.get(verb)?.is_tag_verb() == true
  if is_familiar and not tokens.begins_with_two_word_silence(clause[verb..]) {
    return first_words(verb + 1, subject)
  }

  if verbs is :any_verb and with_any_verb(narration, sentence) is some(reading) { return reading }

  // "Ada rose" and "Ada said nothing" are no tags. "Ada heard him say" and "came the reply" are,
  // but don't say whose.
  is_no_tag = is_familiar
    or (subject is not :other and not clause.any(token => token.is_in(english.speech_verbs)))
  if is_no_tag { none } else { first_words(clause.size, :other) }
}

// As in "Emeka noted" and "Emeka, smiling, cut in". The tag ends at its verb, so that whoever comes
// later is still noticed.
fn with_any_verb(narration: Str, sentence: [Token]) -> Reading? {
  [person, next, ..] = sentence else return none
  if person.subject() is :other { return none }

  // The person may be one of several, as in "Emeka and Tunde" or "Emeka, Tunde and I".
  start = if next.is_punctuation() { clause_end(sentence, 2) + 1 } else { 1 }
  if start >= sentence.size
      or sentence[start].is_word("and")
      or (start > 1 and sentence[2].looks_like_name()) {
    return first_words(clause_end(sentence, 1), :other)
  }

  end = clause_end(sentence, start)
  predicate = before_next_subject(sentence[start..end])
  if not may_be_speaking(narration, predicate) { return none }
  Reading {
    subject: if has_anothers_verb(predicate) { :other } else { person.subject() },
    size: start + min(skip_adverbs(predicate, 0) + 1, predicate.size),
    quoted: end,
  }
}

// Reads a new sentence, which is only a tag if it's about speaking and little else.
fn loose_tag(narration: Str, sentence: [Token]) -> Reading? {
  proved require every token in sentence { token.word.kind is not :stop }

  if is_capitalized_tag(sentence) { return tied_tag(narration, sentence, :familiar) }
  verb = try verb_of_speaking(sentence)
  if not ends_like_tag(narration, sentence, verb) { return none }
  first_words(verb + 1, subject_of(sentence, verb))
}

// A word processor gives a capital to whatever follows ? or !, as in: “Go!” Shouted Ada.
fn is_capitalized_tag(sentence: [Token]) -> Bool {
  first = sentence[0]
  first.is_word("said")
    or first.is_word("asked")
    or (first.is_tag_verb()
      and not first.word.key.ends_with("ing")
      and may_be_subject(sentence[1..]))
}

// Whether what follows a verb of speaking is like "her with a smile", and not like "him a chair".
fn ends_like_tag(narration: Str, sentence: [Token], verb: Int) -> Bool {
  has_person = follows_person(sentence, verb)
  rest = if has_person {
    after_listener(narration, sentence, verb)
  } else {
    sentence[skip_adverbs(sentence, verb + 1)..]
  }

  next = rest.first() else return true
  if next.is_word("to") and sentence[verb].word.key[..] is "began" | "continued" { return false }

  // "The mechanic told him the price" isn't known to be anybody's action, so it has to be a tag.
  is_listener = not has_person and (next.is_name() or next.is_in(english.object_pronouns))
  next.is_punctuation() or next.is_in(english.after_tag) or is_listener
}

// Reads a sentence such as "Ada offered him a chair" or "Emeka asked his sister". It's no tag, but
// its subject may have been the speaker.
pub fn possible_tag(narration: Str, sentence: [Token]) -> Clue? {
  verb = try verb_of_speaking(sentence)
  is_silence = tokens.begins_with_two_word_silence(sentence[verb..])
    or tokens.begins_with_two_word_silence(after_listener(narration, sentence, verb))
  if is_silence or not follows_person(sentence, verb) { return none }
  Clue {
    subject: subject_of(sentence, verb),
    words: quote(narration, sentence),
    named: names_in(sentence),
  }
}

// Returns the position of a verb of speaking near the start of a new sentence.
fn verb_of_speaking(sentence: [Token]) -> Int? {
  verb = try sentence.first_items(5).find_where(token => token.is_in(english.speech_verbs))
  if verb == 0 or sentence[verb].word.key.ends_with("ing") { return none }
  if sentence[..verb].any(token => token.is_punctuation()) { return none }

  // "Ada did not reply" says no more about a speech than "Ada said nothing" does.
  if tokens.begins_with_two_word_silence(sentence[verb - 1..]) { none } else { verb }
}

fn subject_of(sentence: [Token], verb: Int) -> Subject {
  if skip_adverbs(sentence, 1) == verb { sentence[0].subject() } else { :other }
}

// Whether a verb follows a person, as it doesn't in "Silence greeted the question".
fn follows_person(sentence: [Token], verb: Int) -> Bool {
  has_person_at_start(sentence, verb) and not sentence[0].is_in(english.things)
}

// Returns what follows a verb, past any adverbs and the listener's name or pronoun.
fn after_listener(narration: Str, sentence: [Token], verb: Int) -> [Token] {
  rest = sentence[skip_adverbs(sentence, verb + 1)..]
  size = if rest.first()?.is_in(english.object_pronouns) == true {
    1
  } else {
    rest.find_where(token => not token.looks_like_name() or is_possessive(narration, token))
      else rest.size
  }

  rest[skip_adverbs(rest, size)..]
}

// "Ada's hand" is read as her name, so only the author's words show that it's a possessive.
fn is_possessive(narration: Str, token: Token) -> Bool {
  written = words.split(text_of(narration, [token]))
  token.word.key.ends_with("'s")
    or (written.last() is some(last) and written.size > 1 and english.features.has(last.key))
}
