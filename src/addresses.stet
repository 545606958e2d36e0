// Finds the names that a speech uses to address someone: “Emeka, come here.”
import unicode
import ./cast { Cast, Id }
import ./english
import ./letters
import ./marks { Family }
import ./tokens { Company, Token }

// `company` is everyone who may be addressed. `called` is who surely is, if that's just one member.
// `is_sure` says that at least one of them surely is.
pub data Addressed { company: Company = Company {}, called: Id? = none, is_sure: Bool = false }

// `parts` are the paragraphs of one speech, whose own marks are of `family`.
pub fn find(parts: [Text], family: Family, people: Cast) -> Addressed {
  var company = Company {}, called: Id? = none
  for part in parts {
    own_words = without_inner_quotations(part.trim_chars(letters.emphasis), family, people)
    all = tokens.split(own_words, people)
    for at, token in all {
      if token.is_name() and token.word.key != "i" and is_set_apart(all, at) {
        company.add(Company { members: token.owners })
        if is_sure(all, at) { called = token.owners[0] }
      } else if is_unlisted_name(all, at) {
        company.has_outsider = true
      }
    }
  }

  Addressed {
    called: if called is some(id) and company.is_within([id]) { id } else { none },
    company,
    is_sure: called is not none,
  }
}

// In “She said, ‘Emeka, go.’” nobody is addressing Emeka now.
fn without_inner_quotations(speech: Str, family: Family, people: Cast) -> Text {
  var kept = "", done = 0
  for (at, _) in unicode.char_indices(speech) {
    if at < done { continue }
    if marks.mark_at(speech, at) is some(mark)
        and mark.role is :opens
        and (at > 0 or mark.family != family) {
      kept.add("{speech[done..at]} quotation ")
      done = marks.extent(speech, at, mark.family, :like_phrase, people).end
    }
  }

  kept + speech[done..]
}

fn is_boundary(all: [Token], at: Int) -> Bool { all.get(at)?.is_punctuation() else true }

// Whether a name stands outside the grammar of its sentence.
fn is_set_apart(all: [Token], at: Int) -> Bool {
  starts = is_boundary(all, at - 1)
    or all[at - 1].is_in(english.before_address)
    or follows_first_word(all, at)
  ends = is_boundary(all, at + 1)
    or (all[at + 1].is_in(english.after_address) and is_boundary(all, at + 2))
  starts and ends and not is_own_name(all, at)
}

// As in “But Ada, why?” Without the comma, “And Ada?” only asks about her.
fn follows_first_word(all: [Token], at: Int) -> Bool {
  is_boundary(all, at - 2)
    and all[at - 1].is_in(english.first_before_address)
    and all.get(at + 1)?.word.kind == :comma
}

// As in “It's me, Ada” and “I, Ada, swear”, but not “Tell me, Ada”.
fn is_own_name(all: [Token], at: Int) -> Bool {
  at >= 2
    and all[at - 1].word.kind is :comma
    and all[at - 2].word.key[..] is "me" | "i"
    and (is_boundary(all, at - 3) or all[at - 3].is_in(english.before_own_name))
}

// A name that's set apart can also be an answer (“Chidi.”), one of a list, or a gloss (“my
// brother, Chidi”).
fn is_sure(all: [Token], at: Int) -> Bool {
  starts_sentence = at == 0 or all[at - 1].word.kind is :stop
  if starts_sentence and (all.get(at + 1)?.word.kind else :stop) is :stop {
    return all.get(at + 1) is some(stop) and stop.is_word("!")
  }

  if not starts_sentence and all[at - 1].word.kind is :pause { return false }
  is_gloss = at >= 2 and all[at - 1].word.kind is :comma and all[at - 2].is_in(english.person_nouns)
  is_subject = all.get(at + 1)?.word.kind == :comma
    and all.get(at + 2) is some(next)
    and (next.looks_like_name()
      or next.is_word("and")
      or next.is_word("who")
      or tokens.describes_person(all[at + 2..]))
  not is_gloss and not is_subject
}

// Only a name after a comma can be told from an ordinary word, as in “What do you say, Bola?”
fn is_unlisted_name(all: [Token], at: Int) -> Bool {
  if at < 2 or all[at - 1].word.kind is not :comma { return false }
  size =
    all[at..].find_where(token => token.is_name() or not token.looks_like_name()) else all.size - at
  is_courtesy =
    size == 1 and (tokens.is_title(all[at].word.key) or all[at].is_in(english.exclamations))
  size > 0 and is_boundary(all, at + size) and not is_courtesy
}
