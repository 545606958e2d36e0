// Tells a list of people from a new clause: "and her mother", but not "and her mother sat".
import ./english
import ./tokens { Token }

// Whether the words after somebody's name only list more people, as ", Tunde and Emeka" does.
pub fn adds_people(rest: [Token]) -> Bool {
  claim if result {
    rest.size >= 2
      and (rest[0].word.key == "and" or rest[0].word.kind is :comma)
      and (rest[1].owners.size > 0 or any token in rest { token.word.key == "and" })
  }

  [first, .., last] = rest else return false

  // Commas alone only describe somebody, as in "Ada, his mother", unless they part several names.
  is_list = rest.any(token => token.is_word("and"))
    or (rest.size > 2 and rest[1].is_name() and last.is_name())
  is_list
    and is_joiner(first)
    and not is_joiner(last)
    and rest.split_where(token => is_joiner(token)).all(item => item.is_empty() or is_people(item))
}

fn is_joiner(token: Token) -> Bool { token.word.kind is :comma or token.is_word("and") }

// Whether a phrase is like "Mrs. Obi", "her brother Emeka" or "the man at the gate".
fn is_people(phrase: [Token]) -> Bool {
  last_word = phrase.find_last_where(token => not token.looks_like_name()) else return true
  link = phrase.find_where(token => token.is_in(english.after_person))
    else return is_description(phrase[..last_word + 1])
  is_description(phrase[..link]) and is_one_noun(phrase[link + 1..])
}

// As in "everyone else", "the mechanic" and "her two aged aunts".
fn is_description(phrase: [Token]) -> Bool {
  first = phrase.first() else return false
  if first.subject() is :pronoun(_) or first.is_in(english.other_pronouns) {
    return phrase[1..].all(token => token.is_word("else"))
  }

  // These are enough in "the Bishop". The next word can be an adjective that looks like a verb.
  modifiers = phrase.find_where(token => not is_modifier(token)) else return true
  has_clause = phrase[modifiers + 1..].any(token => is_modifier(token) or token.may_be_verb())
  is_one_noun(phrase)
    or (is_person_noun(phrase[phrase.size - 1])
      and (modifiers > 0 or phrase.size == 1)
      and not has_clause)
}

// Such a phrase is too short to be a clause, whatever its noun is.
fn is_one_noun(phrase: [Token]) -> Bool {
  phrase is [first, noun] and is_modifier(first) and not noun.may_be_verb()
}

fn is_modifier(token: Token) -> Bool {
  token.is_in(english.determiners) or token.is_in(english.amounts) or token.word.key.ends_with("'s")
}

pub fn is_person_noun(token: Token) -> Bool {
  token.is_in(english.person_nouns)
    or token.is_in(english.group_nouns)
    or english.person_nouns.has(token.word.key.trim_suffix("s"))
}
