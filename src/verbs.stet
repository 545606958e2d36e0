// Says whose verb a sentence has, where that takes more than a name beside a verb of speaking.
part of tags

// Reads a speech's own sentence whose verb can be any, as in "Emeka pointed out". The reason quotes
// its whole clause, but the tag ends at the verb, so that whoever comes later is still noticed.
fn tag_with_any_verb(narration: Str, sentence: [Token]) -> ClosingTag? {
  (subject, verb, end) =
    try (verb_before_person(sentence) else verb_after_person(narration, sentence))
  clause = sentence[..clause_end(sentence, verb)]
  ClosingTag {
    tag: Clue { subject, words: quote(narration, clause), named: names_in(sentence) },
    end,
  }
}

// As in "noted Emeka" and "cut in Emeka". Returns the subject, the verb's position and the tag's
// size.
fn verb_before_person(sentence: [Token]) -> (Subject, Int, Int)? {
  verb = sentence[0]
  if not verb.may_be_verb() or verb.is_tag_verb() or verb.is_in(english.hearing) { return none }

  at = if sentence.get(1)?.is_in(english.particles) == true { 2 } else { 1 }
  subject = (try sentence.get(at)).subject()
  rest = sentence[at + 1..]
  is_shared = groups.adds_people(rest)
    or (rest is [link, name, ..] and link.is_word("and") and name.looks_like_name())
  if subject is :other or is_shared { none } else { (subject, 0, at + 1) }
}

// The same, for "Emeka noted" and "Emeka, smiling, cut in".
fn verb_after_person(narration: Str, sentence: [Token]) -> (Subject, Int, Int)? {
  [person, next, ..] = sentence else return none
  if person.subject() is :other { return none }

  start = if next.is_punctuation() { clause_end(sentence, 2) + 1 } else { 1 }
  if start >= sentence.size
      or sentence[start].is_word("and")
      or (start > 1 and sentence[2].looks_like_name()) {
    return (:other, 1, clause_end(sentence, 1))
  }

  predicate = before_next_subject(sentence[start..clause_end(sentence, start)])
  if predicate.is_empty()
      or silences.is_in(text_of(narration, predicate))
      or predicate.any(token => token.is_in(english.hearing))
      or leaves_speaking_to_others(predicate) {
    return none
  }

  is_anothers = overheard_verb(predicate) is not none
    or (predicate.find_last_where(token => token.is_tag_verb()) is some(verb)
      and has_others_who(predicate[..verb], 0))
  (
    if is_anothers { :other } else { person.subject() },
    start,
    start + min(skip_adverbs(predicate, 0) + 1, predicate.size),
  )
}

fn clause_end(sentence: [Token], start: Int) -> Int {
  start + (sentence[start..].find_where(token => token.is_punctuation()) else sentence.size - start)
}

// Leaves out an ending such as "when he heard her" or "after a silence".
fn before_next_subject(clause: [Token]) -> [Token] {
  for at in 1..clause.size {
    is_link =
      clause[at].is_in(english.clause_openers) or clause[at].is_in(english.loose_clause_openers)
    if is_link and may_be_subject(clause[at + 1..]) { return clause[..at] }
  }

  clause
}

// Whether the words after a subject are like "was told", "never asked" or "let Tunde say", and not
// like "managed to say" or "turned to her and said".
fn leaves_speaking_to_others(predicate: [Token]) -> Bool {
  verb = predicate.find_where(token => token.is_in(english.speech_verbs)) else return false
  before = predicate[..verb]
  link = before.last_where(token => not token.is_adverb()) else return false

  // As in "without waiting for a reply".
  if link.is_in(english.determiners) and not link.is_word("her") { return false }

  has_object = before.any(
    token => token.looks_like_name()
      or token.is_in(english.object_pronouns)
      or token.is_in(english.determiners)
  )
  (link.is_in(english.forms_of_be) and not predicate[verb].word.key.ends_with("ing"))
    or before.any(token => token.is_in(english.negations))
    or (has_object and not is_second_verb(before))
}

// Returns the position of whoever has the verb at `verb`, as in "to which Emeka replied" or "and
// the mechanic replied".
fn person_before(sentence: [Token], verb: Int) -> Int? {
  at = try sentence[..verb].find_last_where(token => not token.is_adverb())
  is_described = sentence[verb].is_in(english.speech_verbs)
    and sentence[..at] is [.., link, determiner]
    and link.is_in(english.clause_openers)
    and determiner.is_in(english.determiners)
  is_person =
    is_described or sentence[at].looks_like_name() or sentence[at].subject() is :pronoun(_)
  if is_person and not sentence[verb].word.key.ends_with("ing") { at } else { none }
}

// Returns the position of a verb of speaking near the start of a new sentence.
fn verb_of_speaking(sentence: [Token]) -> Int? {
  verb = try sentence.first_items(5).find_where(token => token.is_in(english.speech_verbs))
  if verb == 0 or sentence[verb].word.key.ends_with("ing") { return none }
  if sentence[..verb].any(token => token.is_punctuation()) { return none }

  // "Ada did not reply" says no more about a speech than "Ada said nothing" does.
  if tokens.begins_with_two_word_silence(sentence[verb - 1..]) { none } else { verb }
}

fn subject_of(sentence: [Token], verb: Int) -> Subject {
  if skip_adverbs(sentence, 1) == verb { sentence[0].subject() } else { :other }
}

// Whether a verb follows a person, as it doesn't in "Silence greeted the question".
fn follows_person(sentence: [Token], verb: Int) -> Bool {
  has_person_at_start(sentence, verb) and not sentence[0].is_in(english.things)
}

// Returns what follows a verb, past any adverbs and the listener's name or pronoun.
fn after_listener(narration: Str, sentence: [Token], verb: Int) -> [Token] {
  rest = sentence[skip_adverbs(sentence, verb + 1)..]
  size = if rest.first()?.is_in(english.object_pronouns) == true {
    1
  } else {
    rest.find_where(token => not token.looks_like_name() or is_possessive(narration, token))
      else rest.size
  }

  rest[skip_adverbs(rest, size)..]
}

// "Ada's hand" is read as her name, so only the author's words show that it's a possessive.
fn is_possessive(narration: Str, token: Token) -> Bool {
  written = words.split(text_of(narration, [token]))
  token.word.key.ends_with("'s")
    or (written.last() is some(last) and written.size > 1 and english.features.has(last.key))
}

// Reads a sentence such as "Ada offered him a chair" or "Emeka asked his sister". It's no tag, but
// its subject may have been the speaker.
pub fn possible_tag(narration: Str, sentence: [Token]) -> Clue? {
  verb = try verb_of_speaking(sentence)
  is_silence = tokens.begins_with_two_word_silence(sentence[verb..])
    or tokens.begins_with_two_word_silence(after_listener(narration, sentence, verb))
  if is_silence or not follows_person(sentence, verb) { return none }
  Clue {
    subject: subject_of(sentence, verb),
    words: quote(narration, sentence),
    named: names_in(sentence),
  }
}

// Whether "who" follows anybody but the subject, whose words are the first `own` of a phrase.
fn has_others_who(phrase: [Token], own: Int) -> Bool {
  for at in own + 1..phrase.size {
    if not phrase[at].is_word("who") { continue }
    before = phrase[..at]
    last = before[at - 1]

    // This takes in "the tall mechanic who", and leaves out "wondered who".
    follows_noun =
      not last.may_be_verb() and before.last_items(3).any(token => token.is_in(english.determiners))
    if (if last.is_punctuation() { at - 1 > own } else { follows_noun or is_anybody(last) }) {
      return true
    }
  }

  false
}

// Returns the position of a verb that goes with somebody whom a phrase's subject notices, as in
// "Ada heard Emeka laugh and say". "Ada saw Emeka and said" has none.
fn overheard_verb(phrase: [Token]) -> Int? {
  if not phrase.any(token => is_noticing(token)) { return none }
  known = phrase.find_last_where(token => token.is_tag_verb())
  last = phrase.find_last_where(token => is_bare_or_ing(token))
  for at, token in phrase {
    if not is_noticing(token) { continue }

    // In "Ada said, seeing Emeka frown", the tag has had its verb.
    verb = if known is some(later) and later > at {
      later
    } else if not token.word.key.ends_with("ing") and last is some(later) and later > at {
      later
    } else {
      continue
    }

    if is_bare_or_ing(phrase[verb])
        and is_noticed_doing(token, phrase[at + 1..verb], phrase[verb]) {
      return verb
    }
  }

  none
}

fn is_noticing(token: Token) -> Bool { token.is_in(english.hearing) or token.is_in(english.seeing) }

// Whether the `object` of a verb such as "saw" begins with somebody, who may be the subject of
// `verb`.
fn is_noticed_doing(notices: Token, object: [Token], verb: Token) -> Bool {
  [first, ..] = object else return false

  // As in "Ada saw Emeka and gave the order".
  if object.size > 1 and object[object.size - 1].is_in(english.determiners) { return false }

  // Only the verb shows that there's a person in "heard the mechanic say" and "saw her turn and
  // say".
  is_bare = not verb.word.key.ends_with("ing")
  if is_bare and (notices.is_in(english.hearing) or first.is_word("her")) { return true }

  start = object.first_items(3)
  noun = start[..start.find_where(token => ends_noun(token)) else start.size]
  if first.is_word("her") and noun.size > 1 {
    return noun[1].word.key.ends_with("ing") or noun[1..].any(token => is_anybody(token))
  }

  noun.any(token => is_anybody(token))
}

fn ends_noun(token: Token) -> Bool {
  token.is_punctuation() or token.is_in(english.never_owned) or token.is_in(english.clause_openers)
}

fn is_anybody(token: Token) -> Bool {
  tokens.begins_with_somebody([token])
    or token.is_in(english.object_pronouns)
    or groups.is_person_noun(token)
}

// Whether a word has a form like "shout" or "shouting", for any verb that's known in another form.
fn is_bare_or_ing(token: Token) -> Bool {
  key = token.word.key[..]
  stem = if key == "sing" { key } else { key.trim_suffix("ing") }
  forms: List<Text> = [
    "{stem}s",
    "{stem}d",
    "{stem}ed",
    "{stem}{stem.last_bytes(1)}ed",
    "{stem.trim_suffix("y")}ied",
  ]
  not token.is_name()
    and (english.irregular_stems.has(stem) or forms.any(form => english.is_tag_verb(form)))
}
