// Finds the action that stands in for a tag, as in: Ada put down her cup. “No.”
import ./cast { Cast }
import ./english
import ./tokens { Subject, Token }

// Returns the last sentence of some narration, whether or not it has its full stop.
pub fn last_sentence(all: [Token]) -> [Token] {
  last_word = all.find_last_where(token => not token.is_punctuation()) else return []
  all[tokens.last_sentence_start(all[..last_word])..last_word + 1]
}

// Returns the one person whom a sentence is about. It's `other` if they're plainly not speaking.
pub fn doer(sentence: [Token], people: Cast) -> Subject {
  marked = tokens.subjects(sentence)
  first = sentence[marked.first() else return :other].subject()
  subjects = (marked + tokens.unmarked_subjects(sentence)).map(at => sentence[at].subject())

  // A later pronoun is taken for the same person only if it fits, and nobody else is named.
  is_alone = sentence.count(token => token.is_name()) <= 1
  is_one_person = subjects.all(
    each => each == first
      or (is_alone
        and each is :pronoun(pronoun)
        and first is :member(id)
        and people.may_be(id, pronoun))
  )
  if is_one_person and not is_listening(sentence) { first } else { :other }
}

fn is_listening(sentence: [Token]) -> Bool {
  sentence.any(token => token.is_in(english.listening))
    or (sentence.any(token => token.is_in(english.negations))
      and sentence.any(
        token => token.is_in(english.speech_verbs)
          or token.is_word("answer")
          or token.is_word("speak")
      ))
}
