// Finds the action that stands in for a tag, as in: Ada put down her cup. “No.”
import ./cast { Cast, Pronoun }
import ./english
import ./tokens { Subject, Token }

// Returns the last sentence of some narration, whether or not it has its full stop.
pub fn last_sentence(all: [Token]) -> [Token] {
  last_word = all.find_last_where(token => not token.is_punctuation()) else return []
  all[tokens.last_sentence_start(all[..last_word])..last_word + 1]
}

// Returns the one person whom a sentence is about. It's `other` if they're plainly not speaking.
pub fn doer(sentence: [Token], people: Cast) -> Subject {
  marked = tokens.subjects(sentence)
  first = sentence[marked.first() else return :other].subject()
  subjects = (marked + tokens.unmarked_subjects(sentence)).map(at => sentence[at].subject())

  // A later pronoun is taken for the same person if it fits, and fits nobody else who is named.
  own = own_pronouns(sentence, first, people)
  is_alone = sentence.count(token => token.is_name()) <= 1
  is_one_person = subjects.all(
    each => each == first
      or own.has(each)
      or (is_alone
        and each is :pronoun(pronoun)
        and first is :member(id)
        and people.may_be(id, pronoun))
  )
  if is_one_person and not is_listening(sentence) { first } else { :other }
}

// Returns the pronouns that fit a sentence's subject, and nobody else in it.
pub fn own_pronouns(sentence: [Token], subject: Subject, people: Cast) -> List<Subject> {
  var found = List<Subject>()
  for pronoun in Pronoun.all {
    fits = subject == :pronoun(pronoun) or (subject is :member(id) and people.may_be(id, pronoun))
    if fits and not may_mean_another(sentence, subject, pronoun, people) {
      found.push(:pronoun(pronoun))
    }
  }

  found
}

// Whether a pronoun fits anybody in a sentence besides its subject.
fn may_mean_another(sentence: [Token], subject: Subject, pronoun: Pronoun, people: Cast) -> Bool {
  for at, token in sentence {
    is_ruled_out = if pronoun is :she {
      token.is_in(english.men)
    } else {
      token.is_in(english.women)
    }

    is_unlisted_name = at > 0 and token.looks_like_name() and not token.is_name()
    if is_unlisted_name
        or is_object(sentence[at..], pronoun)
        or (token.is_in(english.person_nouns) and not is_ruled_out)
        or token.owners.any(id => subject != :member(id) and people.shares_pronoun(id, pronoun)) {
      return true
    }
  }

  false
}

// Whether a phrase begins with "him", or with "her" as in "waited for her before", not "her cup".
fn is_object(phrase: [Token], pronoun: Pronoun) -> Bool {
  if pronoun is :he { return phrase[0].is_word("him") }
  ends_clause = phrase.get(1) is not some(next)
    or next.is_punctuation()
    or next.is_in(english.clause_openers)
    or next.is_in(english.loose_clause_openers)
  phrase[0].is_word("her") and ends_clause
}

fn is_listening(sentence: [Token]) -> Bool {
  sentence.any(token => token.is_in(english.listening))
    or (sentence.any(token => token.is_in(english.negations))
      and sentence.any(
        token => token.is_in(english.speech_verbs)
          or token.is_word("answer")
          or token.is_word("speak")
      ))
}
