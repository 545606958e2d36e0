// The cast list: who can speak, and what each of them is called.
import unicode
import ./input { Mistake }
import ./words { Word }

pub type Id = index of Cast.members
pub type Pronoun = she | he

// A first-person narrator is the member who goes by "I".
pub data Member { name: Text, pronoun: Pronoun?, is_first_person: Bool = false }

// Who reads a passage.
pub type Voice = narrator | member(Id) | unknown

// Who an editor says is talking.
pub type Talkers = one(Id) | two(Two)

pub fn Talkers.has(self, id: Id) -> Bool {
  match self {
    :one(only) => id == only
    :two(two) => two.has(id)
  }
}

pub fn Talkers.ids(self) -> List<Id> {
  match self {
    :one(only) => [only]
    :two(two) => [two.first, two.second]
  }
}

pub data Two { first: Id, second: Id } where first != second

pub fn Two.has(self, id: Id) -> Bool { id == @first or id == @second }

pub fn Two.other(self, id: Id) -> Id {
  if id == @first { @second } else { @first }
}

type Name { owner: Id, words: List<Word> }

pub type Cast {
  pub readonly members: List<Member> = [],
  by_first_word: Map<Text, List<Name>> = Map(),
}

// A name that was found in the text. `owners` has everyone who goes by it.
pub data Match { size: Int, owners: List<Id> }

// Reads lines such as "Adaeze Okafor (she): Ada, Dr. Okafor, the doctor".
pub fn parse(text: Str) -> Cast {
  var cast = Cast {}
  for index, whole in text.lines() {
    line = unicode.trim(whole)
    if line.is_empty() or line.starts_with("#") { continue }
    cast.add_member(line, index + 1)
  }

  if cast.members.is_empty() {
    fail Mistake { line: 1, message: "the cast list has nobody in it" }
  }

  cast
}

fn Cast.add_member(edit self, text: Str, line: Int) {
  (head, nicknames) = text.cut(':')
  member = parse_member(unicode.trim(head), line)
  key = key_of(member.name)
  if key is "narrator" | "unknown" | "scene break" {
    fail Mistake { line, message: "the script has its own use for the name \"{member.name}\"" }
  }

  if @with_full_name(member.name) is not none {
    fail Mistake { line, message: "\"{member.name}\" is in the cast list twice" }
  }

  @members.push(member)
  owner = Id.at(@members, @members.size - 1)
  @add_name(owner, member.name, line)
  for nickname in (nicknames else "").split(',') {
    if not unicode.trim(nickname).is_empty() { @add_name(owner, unicode.trim(nickname), line) }
  }
}

fn parse_member(head: Str, line: Int) -> Member {
  if not head.ends_with(")") { return Member { name: head, pronoun: none } }
  (name, bracketed) = head.cut_last('(')
  pronoun = Pronoun.from_name((bracketed else "").trim_suffix(")").trim().lower_ascii())
    else fail Mistake { line, message: "only (she) or (he) can follow a name" }
  Member { name: unicode.trim(name), pronoun }
}

fn Cast.add_name(edit self, owner: Id, name: Str, line: Int) {
  parts = words.split(name)
  if parts.is_empty()
      or parts.any(part => part.kind is not :word)
      or name.has('/')
      or name.has('|') {
    fail Mistake {
      line,
      message: "\"{name}\" isn't a name; write a line as NAME (she): NICKNAME, TITLE",
    }
  }

  if Pronoun.from_name(key_of(name)) is not none {
    fail Mistake { line, message: "\"{name}\" goes in brackets, before the colon" }
  }

  if key_of(name) == "i" { @members[owner].is_first_person = true }
  @by_first_word.get_or_insert(parts[0].key, []).push(Name { owner, words: parts })
}

fn key_of(name: Str) -> Text { words.split(name).map(word => word.key).join(" ") }

// Returns the longest name that `text` begins with.
pub fn Cast.name_at(self, text: [Word]) -> Match? {
  names = try @by_first_word.get((try text.first()).key)
  found = names.filter(name => name.begins(text))
  size = try found.map(name => name.words.size).max()
  var owners = List<Id>()
  for name in found {
    if name.words.size == size { owners.push_unique(name.owner) }
  }

  Match { size, owners }
}

// A name's capitals have to be in the text too, or "have patience" would name Patience.
fn Name.begins(self, text: [Word]) -> Bool {
  if text.size < @words.size { return false }
  for at, word in @words {
    if word.key != text[at].key { return false }
    if word.is_capitalized and not text[at].is_capitalized and word.key != "the" { return false }
  }

  true
}

// Returns everyone who goes by `name`, in any case. A full name belongs to its owner alone.
pub fn Cast.called(self, name: Str) -> List<Id> {
  if @with_full_name(name) is some(owner) { return [owner] }
  parts = words.split(name).map(word => Word { ..word, is_capitalized: true })
  found = @name_at(parts) else return []
  if found.size == parts.size { found.owners } else { [] }
}

fn Cast.with_full_name(self, name: Str) -> Id? {
  key = key_of(name)
  Id.at(@members, try @members.find_where(member => key_of(member.name) == key))
}

// A member whose pronoun isn't listed could be either.
pub fn Cast.shares_pronoun(self, id: Id, pronoun: Pronoun) -> Bool {
  (@members[id].pronoun else pronoun) == pronoun
}

// Whether the narration could mean this member by "she" or "he".
pub fn Cast.may_be(self, id: Id, pronoun: Pronoun) -> Bool {
  @shares_pronoun(id, pronoun) and not @members[id].is_first_person
}

pub fn Cast.name_of(self, voice: Voice) -> Str {
  match voice {
    :narrator => "narrator"
    :member(id) => @members[id].name
    :unknown => "unknown"
  }
}
