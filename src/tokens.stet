// Reads prose with the cast's names picked out.
import ./cast { Cast, Id, Pronoun }
import ./english
import ./silences
import ./words { Word }

// `owners` is empty unless this is a name, and then `word` stretches over all of it.
pub data Token { word: Word, owners: List<Id> }

pub type Subject =
  | member(Id)
  | pronoun(Pronoun)
  | other  // anyone or anything else, including a name that several of the cast share

pub fn Subject.may_be(self, id: Id, people: Cast) -> Bool {
  match self {
    :member(named) => named == id
    :pronoun(pronoun) => people.may_be(id, pronoun)
    :other => false
  }
}

// Whether two subjects could be one person.
pub fn Subject.may_be_same(self, other: Subject, people: Cast) -> Bool {
  match (self, other) {
    (:member(id), subject) | (subject, :member(id)) => subject.may_be(id, people)
    else => self == other
  }
}

// The people in some narration. An outsider is somebody who isn't in the cast list.
pub data Company { members: List<Id> = [], has_outsider: Bool = false }

pub fn Company.add(edit self, more: Company) {
  claim every id: Id {
    @members.has(id) == ((old @members).has(id) or more.members.has(id))
  }

  claim @has_outsider == (old @has_outsider or more.has_outsider)

  for id in more.members { @members.push_unique(id) }
  if more.has_outsider { @has_outsider = true }
}

pub fn Company.is_within(self, ids: [Id]) -> Bool {
  not @has_outsider and @members.all(id => ids.has(id))
}

pub fn split(text: Str, people: Cast) -> List<Token> {
  all = with_features_as_owners(words.split(text))
  var found = List<Token>(), at = 0
  while at < all.size {
    name = whole_name(all, at, people) else cast.Match { size: 1, owners: [] }
    found.push(Token {
      word: Word { ..all[at], end: all[at + name.size - 1].end },
      owners: name.owners,
    })

    at += name.size
  }

  found
}

// Reads "Ada's voice" as "Ada", and "her eyes" as "she".
fn with_features_as_owners(all: [Word]) -> List<Word> {
  var found = List<Word>()
  for word in all {
    if english.features.has(word.key)
        and edit found.last() is some(last)
        and owner_of(last.key) is some(key) {
      last.key = key
      last.end = word.end
    } else {
      found.push(word)
    }
  }

  found
}

fn owner_of(possessive: Str) -> Text? {
  match possessive {
    "her" => "she"
    "his" => "he"
    "my" => "i"
    else => copy try possessive.strip_suffix("'s")
  }
}

// A part of a longer name is somebody else: Mrs. Obi isn't Obi, and nor is Obi Nwosu.
fn whole_name(all: [Word], at: Int, people: Cast) -> cast.Match? {
  var name = try people.name_at(all[at..])
  if all[at].key == "i" { return name }
  if at > 0 and is_name_part(all[at - 1]) {
    starts_sentence = at == 1 or all[at - 2].kind is :stop | :pause
    if not starts_sentence or is_title(all[at - 1].key) { return none }
  }

  // Two names of one person make a third, as in Chief Obi.
  while all.get(at + name.size) is some(next) and is_name_part(next) {
    if english.parent_titles.has(all[at + name.size - 1].key) { return none }
    more = try people.name_at(all[at + name.size..])
    name.owners.retain(owner => more.owners.has(owner))
    name.size += more.size
    if name.owners.is_empty() { return none }
  }

  name
}

fn is_name_part(word: Word) -> Bool {
  word.is_capitalized and word.key != "i" and not word.key.starts_with("i'")
}

pub fn is_title(key: Str) -> Bool { english.titles.has(key) or english.parent_titles.has(key) }

pub fn Token.is_name(self) -> Bool { not @owners.is_empty() }

// A name, whether or not it's in the cast list, unless it's only the start of a sentence.
pub fn Token.looks_like_name(self) -> Bool { @is_name() or is_name_part(@word) }

pub fn Token.is_punctuation(self) -> Bool { @word.kind is not :word }

pub fn Token.is_in(self, keys: Set<Text>) -> Bool { not @is_name() and keys.has(@word.key) }

pub fn Token.is_word(self, key: Str) -> Bool { not @is_name() and @word.key == key }

pub fn Token.is_adverb(self) -> Bool {
  @is_in(english.fillers) or (not @is_name() and @word.key.ends_with("ly") and @word.key != "reply")
}

pub fn Token.is_regular_verb(self) -> Bool { not @is_name() and @word.key.ends_with("ed") }

pub fn Token.may_be_verb(self) -> Bool { may_begin_with_verb([self]) }

pub fn Token.is_tag_verb(self) -> Bool { not @is_name() and english.is_tag_verb(@word.key) }

pub fn Token.subject(self) -> Subject {
  match @owners {
    [owner] => :member(owner)
    [] if Pronoun.from_name(@word.key) is some(pronoun) => :pronoun(pronoun)
    else => :other
  }
}

// Returns the positions of the subjects of a sentence's clauses, as far as word order can tell.
pub fn subjects(sentence: [Token]) -> List<Int> {
  var found = List<Int>()
  for at in 0..sentence.size {
    is_subject = if at == 0 {
      not is_lead_in(sentence)
    } else {
      opens_clause(sentence, at) and is_person(sentence[at..])
    }

    if is_subject { found.push(at) }
  }

  found
}

// A first word that leaves the subject for later, as in "Then", "Slowly" and "Turning to Ada,".
fn is_lead_in(sentence: [Token]) -> Bool {
  first = sentence[0]
  if first.is_punctuation() or first.is_in(english.clause_openers) or first.is_in(english.fillers) {
    return true
  }

  if first.is_name() or not (first.is_adverb() or first.word.key.ends_with("ing")) { return false }

  // "Blessing frowned" and "Emily frowned" begin with a name, but "Looking worried, Ada" doesn't.
  not has_verb_after_name(sentence) or subject_follows_comma(sentence)
}

fn subject_follows_comma(sentence: [Token]) -> Bool {
  comma = sentence.find_where(token => token.word.kind is :comma) else return false
  comma + 1 < sentence.size and is_person(sentence[comma + 1..])
}

// Returns the positions of the people who do something, though no comma or conjunction marks them
// as subjects: "At the door Ada turned", or Emeka in "Ada greeted Emeka, who smiled". Word order
// can't be sure of these, so they only cast doubt on other people.
pub fn unmarked_subjects(sentence: [Token]) -> List<Int> {
  marked = subjects(sentence)
  first = marked.first() else sentence.size

  // In "Then Ada knew Emeka was lying", the main clause already has its person.
  has_person = not marked.is_empty()
    and (if first == 0 {
      begins_with_person(sentence)
    } else {
      not sentence[0].is_in(english.subordinators)
    })

  var found = List<Int>()
  for at, token in sentence {
    if not (token.is_name() or token.subject() is :pronoun(_)) { continue }
    if marked.get(marked.partition_point(subject => subject < at)) == at { continue }
    may_begin_clause =
      not has_person or at < first or sentence[at - 1].is_in(english.loose_clause_openers)
    who = if sentence.get(at + 1)?.word.kind == :comma { at + 2 } else { at + 1 }
    has_who = sentence.get(who) is some(next) and next.is_word("who")
    if (may_begin_clause and may_begin_with_verb(sentence[at + 1..]))
        or (has_who and may_begin_with_verb(sentence[who + 1..])) {
      found.push(at)
    }
  }

  found
}

// Whether a phrase begins with a verb in the past tense, or one of speaking, after any adverbs.
pub fn begins_with_verb(phrase: [Token]) -> Bool {
  verb = after_adverbs(phrase).first() else return false
  verb.is_regular_verb() or verb.is_in(english.irregular_verbs) or verb.is_in(english.speech_verbs)
}

// The same, with the words that are only verbs after a person, such as "cut" and "set".
pub fn may_begin_with_verb(phrase: [Token]) -> Bool {
  begins_with_verb(phrase) or after_adverbs(phrase).first()?.is_in(english.verbs_after_name) == true
}

fn after_adverbs(phrase: [Token]) -> [Token] {
  phrase[
    phrase.find_where(token => not token.is_adverb() or token.is_word("had")) else phrase.size..
  ]
}

// Whether a sentence goes on like "Bola frowned" or "Bola Ade slowly frowned".
fn has_verb_after_name(sentence: [Token]) -> Bool {
  rest = sentence[1..]
  surnames = rest.find_where(token => token.is_name() or not token.looks_like_name()) else rest.size
  is_thing = sentence[0].is_in(english.things) or sentence[0].is_in(english.features)
  if is_thing { begins_with_verb(rest[surnames..]) } else { may_begin_with_verb(rest[surnames..]) }
}

fn opens_clause(sentence: [Token], at: Int) -> Bool {
  before = sentence[at - 1]
  before.is_punctuation()
    or before.is_in(english.clause_openers)
    or (at == 1 and before.is_adverb())
}

fn is_person(phrase: [Token]) -> Bool { phrase[0].looks_like_name() or is_plainly_person(phrase) }

fn is_plainly_person(phrase: [Token]) -> Bool {
  first = phrase[0]
  first.is_name()
    or first.subject() is :pronoun(_)
    or first.is_in(english.other_pronouns)
    or describes_person(phrase)
}

// Whether a phrase begins with somebody, and not with something of theirs such as "Ada's book".
pub fn begins_with_somebody(phrase: [Token]) -> Bool {
  first = phrase.first() else return false
  is_plainly_person(phrase) or (first.looks_like_name() and not first.word.key.ends_with("'s"))
}

// Whether a phrase is a subject and nothing more, like "she", "Mrs. Obi" or "the man at the gate".
pub fn is_somebody(phrase: [Token]) -> Bool {
  if phrase.is_empty() { return false }
  if describes_person(phrase) { return not phrase.any(token => token.is_word("and")) }
  if phrase.size == 1 and is_plainly_person(phrase) { return true }
  not is_ordinary_start(phrase[0])
    and phrase.all(token => token.looks_like_name() or token.is_word("and"))
}

// Whether a capital is the start of a sentence, and not just of a name such as "Sunday school".
pub fn is_new_sentence(clause: [Token]) -> Bool {
  clause[0].word.is_capitalized and (is_ordinary_start(clause[0]) or begins_with_person(clause))
}

// A word that only has a capital because it begins a sentence.
fn is_ordinary_start(token: Token) -> Bool {
  token.is_in(english.determiners)
    or token.is_in(english.impersonal)
    or token.is_in(english.clause_openers)
}

// Whether a phrase begins like "a tall woman" or "Ada's mother".
pub fn describes_person(phrase: [Token]) -> Bool {
  (phrase[0].is_in(english.determiners) or phrase[0].word.key.ends_with("'s"))
    and phrase.first_items(3).any(token => token.is_in(english.person_nouns))
}

// Returns the people who are the subjects of clauses, from the token at `first` on.
pub fn doers(all: [Token], first: Int) -> List<Subject> {
  var found = List<Subject>(), start = 0
  for sentence in all.split_where(token => token.word.kind is :stop) {
    for at in subjects(sentence) {
      if start + at >= first
          and (at > 0 or (begins_with_person(sentence) and not begins_with_silence(sentence))) {
        found.push(sentence[at].subject())
      }
    }

    for at in unmarked_subjects(sentence) {
      if start + at >= first { found.push(sentence[at].subject()) }
    }

    start += sentence.size + 1
  }

  found
}

// Returns who is named or comes in, from the token at `first` on.
pub fn company(all: [Token], first: Int) -> Company {
  var found = Company { has_outsider: doers(all, first).has(:other) }
  for at in first..all.size {
    token = all[at]
    is_new = token.is_word("a") or token.is_word("an") or token.is_word("another")
    found.add(Company {
      members: token.owners,
      has_outsider: is_new and describes_person(all[at..]),
    })
  }

  found
}

// Every sentence begins with a capital, so a name that isn't in the cast list, as in "Bola
// frowned", is only known by the verb after it. That takes in "Night came" too, which errs toward
// unknown.
fn begins_with_person(sentence: [Token]) -> Bool {
  if is_plainly_person(sentence) { return true }
  [first, _, ..] = sentence else return false
  if first.is_in(english.determiners) or first.is_in(english.impersonal) { return false }
  is_title(first.word.key) or has_verb_after_name(sentence)
}

// "Silence followed" and "No reply" look like that too, but are nobody's doing.
fn begins_with_silence(sentence: [Token]) -> Bool {
  sentence[0].is_word("silence")
    or (not sentence[0].is_name() and begins_with_two_word_silence(sentence))
}

pub fn begins_with_two_word_silence(phrase: [Token]) -> Bool {
  phrase is [first, second, ..] and silences.is_phrase(first.word.key, second.word.key)
}

pub fn first_sentence(all: [Token]) -> [Token] {
  all[..all.find_where(token => token.word.kind is :stop) else all.size]
}

// Returns where the last sentence begins, which is the end if that sentence has its full stop.
pub fn last_sentence_start(all: [Token]) -> Int {
  if all.find_last_where(token => token.word.kind is :stop) is some(stop) { stop + 1 } else { 0 }
}
