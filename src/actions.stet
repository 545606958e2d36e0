// Finds the action that stands in for a tag, as in: Ada put down her cup. “No.”
import ./cast { Cast, Id, Pronoun, Talkers }
import ./english
import ./sentences { Clue, names_in, quote, text_of }
import ./silences
import ./tokens { Subject, Token }

// The clue's subject is `other` unless the action is plainly one person's. Then `doers` is whoever
// does something in it.
pub data Action { clue: Clue, doers: List<Subject> }

// A sentence beside a speech, read for what somebody does in it.
pub type Beat =
  | action(Action)
  | silence(silences.Kind, Action)  // It would be this action, but for the silence in it.

fn Action.has_person(self) -> Bool { @clue.subject is not :other or not @doers.is_empty() }

// Whether anybody who does something in an action can't be `person`.
pub fn Action.has_other_than(self, person: Subject, people: Cast) -> Bool {
  doers: List<Subject> = if @clue.subject is :other { @doers } else { [@clue.subject] }
  doers.any(doer => not doer.may_be_same(person, people))
    or (person is :member(id) and @clue.names_beside_pronoun(id))
}

// A silence is nobody's action, though whoever is in it still counts as doing something.
fn Beat.as_action(self) -> Action {
  match self {
    :action(action) => action
    :silence(_, Action { clue, doers }) => Action { clue: Clue { ..clue, subject: :other }, doers }
  }
}

pub fn read_beat(narration: Str, sentence: [Token], people: Cast) -> Beat {
  clue = Clue {
    subject: doer(sentence, people),
    words: if sentence.is_empty() { "" } else { quote(narration, sentence) },
    named: names_in(sentence),
  }

  action = Action {
    clue,
    doers: if clue.subject is :other { tokens.doers(sentence, 0) } else { [] },
  }

  if action.has_person() and silences.find(text_of(narration, sentence)) is some(kind) {
    return :silence(kind, Action { ..action, doers: tokens.doers(sentence, 0) })
  }

  :action(action)
}

// Chooses a speech's action from the sentences on each side of it. In a conversation, a sentence
// with nobody in it is passed over, and a stranger's isn't.
pub fn beside(before: Beat?, after: Beat?, talkers: Talkers?, people: Cast) -> Action? {
  if talkers is some(:one(id)) {
    return beside_talker(before, id, people) else beside_talker(after, id, people)
  }

  if before?.as_action() is some(action) and (talkers is none or action.has_person()) {
    return action
  }

  action = (try after).as_action()
  if talkers is none and action.clue.subject is :other { none } else { action }
}

// Most silences can't interrupt the only talker. "Tunde broke the silence" is somebody else's
// action, but "Ada was silent" isn't her own.
fn beside_talker(beat: Beat?, talker: Id, people: Cast) -> Action? {
  match try beat {
    :action(action) if action.has_person() => action
    :silence(:word, action) if action.has_other_than(:member(talker), people) => action
    :action(_) | :silence(_, _) => none
  }
}

// Returns the last sentence in which anybody acts, leaving out the first if it has a closing tag.
pub fn last_in(narration: Str, has_closing_tag: Bool, people: Cast) -> Action? {
  all = tokens.split(narration, people)
  start = try all.find_where(token => not token.is_punctuation())
  var rest =
    all[start + (if has_closing_tag { tokens.first_sentence(all[start..]).size } else { 0 })..]
  while not rest.is_empty() {
    at = tokens.last_sentence_start(rest)
    if read_beat(narration, rest[at..], people) is :action(action) and action.has_person() {
      return action
    }

    rest = rest[..max(at - 1, 0)]
  }

  none
}

// Returns the last sentence of some narration, whether or not it has its full stop.
pub fn last_sentence(all: [Token]) -> [Token] {
  last_word = all.find_last_where(token => not token.is_punctuation()) else return []
  all[tokens.last_sentence_start(all[..last_word])..last_word + 1]
}

// Returns the one person whom a sentence is about. It's `other` if they're plainly not speaking.
fn doer(sentence: [Token], people: Cast) -> Subject {
  marked = tokens.subjects(sentence)
  first = sentence[marked.first() else return :other].subject()
  subjects = (marked + tokens.unmarked_subjects(sentence)).map(at => sentence[at].subject())

  // A later pronoun is taken for the same person if it fits, and fits nobody else who is named.
  own = own_pronouns(sentence, first, people)
  is_alone = sentence.count(token => token.is_name()) <= 1
  is_one_person = subjects.all(
    each => each == first
      or own.has(each)
      or (is_alone
        and each is :pronoun(pronoun)
        and first is :member(id)
        and people.may_be(id, pronoun))
  )
  if is_one_person and not is_listening(sentence) { first } else { :other }
}

// Returns the pronouns that fit a sentence's subject, and nobody else in it.
pub fn own_pronouns(sentence: [Token], subject: Subject, people: Cast) -> List<Subject> {
  var found = List<Subject>()
  for pronoun in Pronoun.all {
    fits = subject == :pronoun(pronoun) or (subject is :member(id) and people.may_be(id, pronoun))
    if fits and not may_mean_another(sentence, subject, pronoun, people) {
      found.push(:pronoun(pronoun))
    }
  }

  found
}

// Whether a pronoun fits anybody in a sentence besides its subject.
fn may_mean_another(sentence: [Token], subject: Subject, pronoun: Pronoun, people: Cast) -> Bool {
  for at, token in sentence {
    is_ruled_out = if pronoun is :she {
      token.is_in(english.men)
    } else {
      token.is_in(english.women)
    }

    is_unlisted_name = at > 0 and token.looks_like_name() and not token.is_name()
    if is_unlisted_name
        or is_object(sentence[at..], pronoun)
        or (token.is_in(english.person_nouns) and not is_ruled_out)
        or token.owners.any(id => subject != :member(id) and people.shares_pronoun(id, pronoun)) {
      return true
    }
  }

  false
}

// Whether a phrase begins with "him", or with "her" as in "waited for her before", not "her cup".
fn is_object(phrase: [Token], pronoun: Pronoun) -> Bool {
  if pronoun is :he { return phrase[0].is_word("him") }
  ends_clause = phrase.get(1) is not some(next)
    or next.is_punctuation()
    or next.is_in(english.clause_openers)
    or next.is_in(english.loose_clause_openers)
  phrase[0].is_word("her") and ends_clause
}

fn is_listening(sentence: [Token]) -> Bool {
  sentence.any(token => token.is_in(english.listening))
    or (sentence.any(token => token.is_in(english.negations))
      and sentence.any(
        token => token.is_in(english.speech_verbs)
          or token.is_word("answer")
          or token.is_word("speak")
      ))
}
