// What a tag and an action have in common: each is a sentence whose subject may be the speaker.
import unicode
import ./cast { Cast, Id }
import ./tokens { Subject, Token }

// `words` are the author's, to show in the script. `named` is whom their sentence names.
pub data Clue { subject: Subject, words: Text, named: List<Id> = [] }

// Whether its subject can be this member.
pub fn Clue.allows(self, id: Id, people: Cast) -> Bool {
  @subject.may_be(id, people) and not @names_beside_pronoun(id)
}

// In "she said to Ada" and "She turned to Ada", she isn't Ada.
pub fn Clue.names_beside_pronoun(self, id: Id) -> Bool {
  @subject is :pronoun(_) and @named.has(id)
}

pub fn names_in(sentence: [Token]) -> List<Id> { sentence.flat_map(token => token.owners) }

// Returns the author's words for some tokens, on one line, with the middle of a long run left out.
pub fn quote(narration: Str, run: [Token]) -> Text {
  found = unicode.words(text_of(narration, run))
  if found.size <= 6 { return found.join(" ") }
  "{found.first_items(3).join(" ")} … {found.last_items(2).join(" ")}"
}

pub fn text_of(narration: Str, run: [Token]) -> Str {
  narration[run[0].word.start..run[run.size - 1].word.end]
}
