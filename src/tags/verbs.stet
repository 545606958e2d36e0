// Says whose verb a sentence has, where that takes more than a name beside a verb of speaking.
part of tags

// Whether the words after a subject can mean that they spoke.
fn may_be_speaking(narration: Str, predicate: [Token]) -> Bool {
  not (predicate.is_empty()
    or silences.is_in(text_of(narration, predicate))
    or predicate.any(token => token.is_in(english.hearing))
    or leaves_speaking_to_others(predicate))
}

// Whether they're like "saw Emeka shout" or "met a man who said".
fn has_anothers_verb(predicate: [Token]) -> Bool {
  overheard_verb(predicate) is not none
    or (predicate.find_last_where(token => token.is_tag_verb()) is some(verb)
      and has_others_who(predicate[..verb], 0))
}

// Leaves out an ending such as "when he heard her" or "after a silence".
fn before_next_subject(clause: [Token]) -> [Token] {
  for at in 1..clause.size {
    is_link =
      clause[at].is_in(english.clause_openers) or clause[at].is_in(english.loose_clause_openers)
    if is_link and may_be_subject(clause[at + 1..]) { return clause[..at] }
  }

  clause
}

// Whether the words after a subject are like "was told", "never asked" or "let Tunde say", and not
// like "managed to say" or "turned to her and said".
fn leaves_speaking_to_others(predicate: [Token]) -> Bool {
  verb = predicate.find_where(token => token.is_in(english.speech_verbs)) else return false
  before = predicate[..verb]
  link = before.last_where(token => not token.is_adverb()) else return false

  // As in "without waiting for a reply".
  if link.is_in(english.determiners) and not link.is_word("her") { return false }

  has_object = before.any(
    token => token.looks_like_name()
      or token.is_in(english.object_pronouns)
      or token.is_in(english.determiners)
  )
  (link.is_in(english.forms_of_be) and not predicate[verb].word.key.ends_with("ing"))
    or before.any(token => token.is_in(english.negations))
    or (has_object and not is_second_verb(before))
}

// Whether a verb that follows these words has their subject, as in "Ada turned to Emeka and said".
fn is_second_verb(before: [Token]) -> Bool {
  link = before.last_where(token => not token.is_adverb()) else return false
  link.word.kind is :comma or link.is_word("and") or link.is_word("but") or link.is_word("before")
}

// Whether "who" follows anybody but the subject, whose words are the first `own` of a phrase.
fn has_others_who(phrase: [Token], own: Int) -> Bool {
  for at in own + 1..phrase.size {
    if not phrase[at].is_word("who") { continue }
    before = phrase[..at]
    last = before[at - 1]

    // This takes in "the tall mechanic who", and leaves out "wondered who".
    follows_noun =
      not last.may_be_verb() and before.last_items(3).any(token => token.is_in(english.determiners))
    if (if last.is_punctuation() { at - 1 > own } else { follows_noun or is_anybody(last) }) {
      return true
    }
  }

  false
}

// Returns the position of a verb that goes with somebody whom a phrase's subject notices, as in
// "Ada heard Emeka laugh and say". "Ada saw Emeka and said" has none.
fn overheard_verb(phrase: [Token]) -> Int? {
  if not phrase.any(token => is_noticing(token)) { return none }
  known = phrase.find_last_where(token => token.is_tag_verb())
  last = phrase.find_last_where(token => is_bare_or_ing(token))
  for at, token in phrase {
    if not is_noticing(token) { continue }

    // In "Ada said, seeing Emeka frown", the tag has had its verb.
    verb = if known is some(later) and later > at {
      later
    } else if not token.word.key.ends_with("ing") and last is some(later) and later > at {
      later
    } else {
      continue
    }

    if is_bare_or_ing(phrase[verb])
        and is_noticed_doing(token, phrase[at + 1..verb], phrase[verb]) {
      return verb
    }
  }

  none
}

fn is_noticing(token: Token) -> Bool { token.is_in(english.hearing) or token.is_in(english.seeing) }

// Whether the `object` of a verb such as "saw" begins with somebody, who may be the subject of
// `verb`.
fn is_noticed_doing(notices: Token, object: [Token], verb: Token) -> Bool {
  [first, ..] = object else return false

  // As in "Ada saw Emeka and gave the order".
  if object.size > 1 and object[object.size - 1].is_in(english.determiners) { return false }

  // Only the verb shows that there's a person in "heard the mechanic say" and "saw her turn and
  // say".
  is_bare = not verb.word.key.ends_with("ing")
  if is_bare and (notices.is_in(english.hearing) or first.is_word("her")) { return true }

  start = object.first_items(3)
  noun = start[..start.find_where(token => ends_noun(token)) else start.size]
  if first.is_word("her") and noun.size > 1 {
    return noun[1].word.key.ends_with("ing") or noun[1..].any(token => is_anybody(token))
  }

  noun.any(token => is_anybody(token))
}

fn ends_noun(token: Token) -> Bool {
  token.is_punctuation() or token.is_in(english.never_owned) or token.is_in(english.clause_openers)
}

fn is_anybody(token: Token) -> Bool {
  tokens.begins_with_somebody([token])
    or token.is_in(english.object_pronouns)
    or groups.is_person_noun(token)
}

// Whether a word has a form like "shout" or "shouting", for any verb that's known in another form.
fn is_bare_or_ing(token: Token) -> Bool {
  key = token.word.key[..]
  stem = if key == "sing" { key } else { key.trim_suffix("ing") }
  forms: List<Text> = [
    "{stem}s",
    "{stem}d",
    "{stem}ed",
    "{stem}{stem.last_bytes(1)}ed",
    "{stem.trim_suffix("y")}ied",
  ]
  not token.is_name()
    and (english.irregular_stems.has(stem) or forms.any(form => english.is_tag_verb(form)))
}
