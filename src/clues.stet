// Reads what the text says about each speech. What to make of it is left to the speakers module.
import unicode
import ./actions { Action }
import ./addresses { Addressed }
import ./cast { Cast, Id, Talkers, Voice }
import ./letters
import ./narration { Narration }
import ./pieces { Piece }
import ./possible_tags { PossibleTag }
import ./sentences { Clue }
import ./silences
import ./tags
import ./tokens { Company, Subject }

// The clues for a quotation, along with any paragraphs that continue it.
pub data Speech {
  label: Voice?,
  tag: Clue?,
  action: Action?,  // the sentence before it, or else the one after it
  possible_tag: PossibleTag?,
  addressed: Addressed,
  flaw: Flaw?,
  follows: Link?,
  company: Company,       // who is in the narration on either side
  talkers: Talkers?,      // who is talking, if it's in a conversation
  follows_silence: Bool,  // whether there's one since the speech before
}

// Everyone whom a speech or its narration brings in.
pub fn Speech.everyone(self) -> Company {
  var all = copy @company
  all.add(@addressed.company)
  all
}

pub fn Speech.addresses(self, id: Id) -> Bool { @addressed.company.members.has(id) }

// Why a quotation may not be one whole speech.
pub type Flaw = no_opening_mark | no_closing_mark | mid_sentence

// The speech before this one in its paragraph, and the people who do something between the two.
pub data Link { at: Int, doers: List<Subject>, is_reply: Bool }

pub type Passage =
  | speech(Speech)
  | continuation(Int)   // a later paragraph of the speech at this position
  | interlude(Company)  // a paragraph with no speech in it
  | talking(Talkers?)   // the label that begins or ends a conversation
  | scene_break
  | aside  // a speaker's label, or narration beside a speech

// Whether a passage is of its piece's kind, and keeps the label that's before it.
pub spec fn is_faithful(pieces: [Piece], at: Int, passage: Passage) -> Bool {
  piece = pieces.get(at) else return false
  match piece.kind {
    :scene_break => passage is :scene_break
    :talking(talkers) => passage == :talking(talkers)
    :speech(_) if pieces.get(at - 1)?.kind is some(:label(voice)) =>
      passage is :speech(speech) and speech.label == voice
    :speech(_) =>
      passage is :continuation(_) or (passage is :speech(speech) and speech.label is none)
    :narration if is_indent(pieces, at) => passage is :aside
    :narration | :label(_) => passage is :interlude(_) | :aside
  }
}

// Whether the speech at `start` is the latest before `at`, with no scene break or paragraph of
// narration since.
pub spec fn is_latest_speech(passages: [Passage], start: Int, at: Int) -> Bool {
  0 <= start < at <= passages.size
    and passages[start] is :speech(_)
    and every between in start + 1..at { passages[between] is :continuation(_) | :aside }
}

// Whether a passage that carries on from an earlier speech carries on from the latest.
pub spec fn is_well_linked(passages: [Passage], at: Int) -> Bool {
  match passages.get(at) {
    some(:continuation(start)) => is_latest_speech(passages, start, at)
    some(:speech(speech)) =>
      speech.follows is not some(link) or is_latest_speech(passages, link.at, at)
    else => true
  }
}

// Who is talking after some passages, which the last [[talking: …]] of their last scene says.
pub spec fn talking_after(passages: [Passage]) -> Talkers? {
  decreases passages.size

  match try passages.last() {
    :talking(talkers) => talkers
    :scene_break => none
    else => talking_after(passages[..passages.size - 1])
  }
}

pub spec fn knows_who_is_talking(passages: [Passage], at: Int) -> Bool {
  passages.get(at) is not some(:speech(speech)) or speech.talkers == talking_after(passages[..at])
}

// Whether the pieces after `first`, as far as `last`, are only the paragraphs that continue it.
pub spec fn is_one_speech(pieces: [Piece], first: Int, last: Int) -> Bool {
  0 <= first < last < pieces.size
    and pieces[first].kind is :speech(_)
    and is_continued(pieces[last])
    and every between in first + 1..last {
      is_continued(pieces[between]) or is_indent(pieces, between)
    }
}

// Narration before a quotation that continues a speech, which can only be blank.
spec fn is_indent(pieces: [Piece], at: Int) -> Bool {
  0 <= at < pieces.size - 1
    and pieces[at].kind is :narration
    and is_continued(pieces[at + 1])
    and pieces[at].paragraph == pieces[at + 1].paragraph
}

// Whether a whole speech ends in a comma and has narration after it, with no label or narration
// before it that could name somebody else.
pub spec fn awaits_tag(pieces: [Piece], at: Int) -> Bool {
  if not 0 <= at < pieces.size - 1 { return false }
  :speech(quotation) = pieces[at].kind else return false
  quotation.opening is :normal
    and quotation.ending is :closed
    and not quotation.lacks_comma
    and tags.ends_in_comma(pieces[at].text)
    and is_narration(pieces[at + 1])
    and pieces[at + 1].paragraph == pieces[at].paragraph
    and pieces.get(at - 1)?.kind is not some(:label(_))
    and every before in 0..at { not leads_into(pieces, before, at) }
}

spec fn leads_into(pieces: [Piece], before: Int, at: Int) -> Bool {
  0 <= before < at < pieces.size
    and is_narration(pieces[before])
    and (pieces[before].paragraph == pieces[at].paragraph or ends_in_colon(pieces[before]))
    and every between in before + 1..at { not is_printed(pieces[between]) }
}

pub spec fn is_tagged_for(speech: Speech, id: Id) -> Bool {
  speech.tag?.subject == :member(id) and speech.label is none and speech.flaw is none
}

// Returns a passage for each piece.
pub fn gather(pieces: [Piece], people: Cast) -> List<Passage> {
  claim result.size == pieces.size
  claim every at in 0..pieces.size { is_faithful(pieces, at, result[at]) }
  claim every at in 0..pieces.size { is_well_linked(result, at) }
  claim every at in 0..pieces.size { knows_who_is_talking(result, at) }
  claim every first in 0..pieces.size {
    every last in first + 1..pieces.size {
      if is_one_speech(pieces, first, last) {
        result[last] is :continuation(start)
          and (start == first or result[first] is :continuation(earlier) and earlier == start)
      }
    }
  }

  claim every at in 0..pieces.size {
    if awaits_tag(pieces, at) and tokens.split(pieces[at + 1].text, people) returns after {
      every id: Id {
        if tags.is_plain_tag(after, id) {
          result[at] is :speech(speech) and is_tagged_for(speech, id)
        }
      }
    }
  }

  var passages = List<Passage>(), latest: Int? = none, talking: Talkers? = none
  for at, piece in pieces {
    invariant every done in 0..at { is_faithful(pieces, done, passages[done]) }
    invariant every done in 0..at { is_well_linked(passages, done) }
    invariant every done in 0..at { knows_who_is_talking(passages, done) }
    invariant talking == talking_after(passages)
    invariant if latest is some(start) { is_latest_speech(passages, start, at) }
    invariant every first in 0..at {
      if pieces[first].kind is :speech(_) and every between in first + 1..at {
        is_continued(pieces[between]) or is_indent(pieces, between)
      } {
        latest is some(start)
          and (start == first or passages[first] is :continuation(earlier) and earlier == start)
      }
    }

    match piece.kind {
      :speech(_) if latest is some(start) and is_continuation(pieces, at) =>
        passages.push(:continuation(start))
      :speech(_) => {
        passages.push(:speech(read_speech(pieces, at, latest, talking, people)))
        latest = at
      }
      :scene_break => {
        passages.push(:scene_break)
        latest = none
        talking = none
      }
      :talking(talkers) => {
        passages.push(:talking(talkers))
        latest = none
        talking = talkers
      }
      :narration if neighbor(pieces, at, -1) is none and neighbor(pieces, at, 1) is none => {
        passages.push(:interlude(read_narration(pieces, at, people).company))
        latest = none
      }
      :narration | :label(_) => passages.push(:aside)
    }
  }

  passages
}

fn read_speech(pieces: [Piece], at: Int, latest: Int?, talkers: Talkers?, people: Cast) -> Speech {
  claim is_faithful(pieces, at, :speech(result)) or pieces.get(at)?.kind is not some(:speech(_))
  claim if result.follows is some(link) { latest == link.at }
  claim result.talkers == talkers
  claim if awaits_tag(pieces, at) and tokens.split(pieces[at + 1].text, people) returns after {
    every id: Id {
      if tags.is_plain_tag(after, id) { is_tagged_for(result, id) }
    }
  }

  :speech(quotation) = pieces[at].kind else panic("a speech begins with a quotation")
  parts = parts_of(pieces, at)
  last = parts[parts.size - 1]
  before = narration_before(pieces, at).map(piece => read_narration(pieces, piece, people))
  after = narration_after(pieces, last).map(piece => read_narration(pieces, piece, people))
  flaw = flaw_of(pieces, at, last)

  label = label_of(pieces, at)
  leading = if flaw is none { before?.leading } else { none }
  closing = if last > at {
    unless_contradicted(after?.closing, before, people)
  } else {
    copy after?.closing
  }

  tag = agreed(leading, closing, people)

  // In: The nurse said, [[Ada]] “Go.” the label says who the nurse is, so she isn't a third person.
  var company = (if overrules(label, tag) { before?.bystanders } else { before?.company })
    else Company {}
  if after is some(found) { company.add(found.company) }

  follows: Link? = if before is some(found) and latest is some(earlier) and is_linked(pieces, at) {
    Link { at: earlier, doers: found.doers, is_reply: found.is_reply }
  } else {
    none
  }

  possible_tag = if after?.possible_tag is some(clue) {
    earlier_action = if narration_before(pieces, at) is some(piece) {
      actions.last_in(pieces[piece].text, before?.closing is not none, people)
    } else {
      none
    }

    possible_tags.in_paragraph(clue, earlier_action, follows is not none, people)
  } else {
    none
  }

  Speech {
    label,
    tag,
    action: actions.beside(before?.last_beat, after?.first_beat, talkers, people),
    possible_tag,
    addressed: addresses.find(
      parts.map(part => punctuated(pieces[part])),
      quotation.family,
      people,
    ),
    flaw,
    follows,
    company,
    talkers,
    follows_silence: latest is some(earlier) and has_silence(pieces[earlier..at]),
  }
}

fn has_silence(pieces: [Piece]) -> Bool {
  pieces.any(piece => piece.kind is :narration and silences.is_in(piece.text))
}

fn overrules(label: Voice?, tag: Clue?) -> Bool {
  voice = label else return false
  match tag?.subject {
    some(:member(id)) => voice != :member(id)
    some(:other) => true
    some(:pronoun(_)) | none => false
  }
}

// Clues are read with the comma that the author left out before a tag.
fn punctuated(piece: Piece) -> Text {
  if piece.kind is :speech(quotation) and quotation.lacks_comma {
    "{piece.text},"
  } else {
    copy piece.text
  }
}

fn is_continued(piece: Piece) -> Bool {
  piece.kind is :speech(quotation) and quotation.opening is :continued
}

// A label begins a new speech, so that an editor can say where one voice stops.
fn is_continuation(pieces: [Piece], at: Int) -> Bool {
  is_continued(pieces[at]) and label_of(pieces, at) is none
}

// Returns the positions of the quotation at `at` and of those that continue it.
fn parts_of(pieces: [Piece], at: Int) -> List<Int> {
  claim if awaits_tag(pieces, at) { result == [at] }

  var parts: List<Int> = [at]
  while next_printed(pieces, parts[parts.size - 1]) is some(next)
      and is_continuation(pieces, next) {
    parts.push(next)
  }

  parts
}

fn next_printed(pieces: [Piece], at: Int) -> Int? {
  rest = pieces[at + 1..]
  skipped = try rest.find_where(piece => is_printed(piece))
  at + 1 + skipped
}

fn flaw_of(pieces: [Piece], first: Int, last: Int) -> Flaw? {
  :speech(head) = pieces[first].kind else panic("a speech begins with a quotation")
  :speech(tail) = pieces[last].kind else panic("a speech ends with a quotation")
  goes_on = next_printed(pieces, last) is some(next) and is_continued(pieces[next])
  if tail.ending is not :closed and not goes_on { return :no_closing_mark }

  match head.opening {
    :missing => :no_opening_mark
    :mid_sentence => :mid_sentence
    :normal | :continued => none
  }
}

// Two quotations with no narration between them aren't linked, as that's how a reply is written.
fn is_linked(pieces: [Piece], at: Int) -> Bool {
  between = neighbor(pieces, at, -1) else return false
  is_narration(pieces[between]) and neighbor(pieces, between, -1) is not none
}

fn label_of(pieces: [Piece], at: Int) -> Voice? {
  if at > 0 and pieces[at - 1].kind is :label(voice) { voice } else { none }
}

fn read_narration(pieces: [Piece], at: Int, people: Cast) -> Narration {
  claim if awaits_tag(pieces, at - 1) and tokens.split(pieces[at].text, people) returns all {
    every id: Id {
      if tags.is_plain_tag(all, id) { result.closing?.subject == :member(id) }
    }
  }

  has_speech_after = neighbor(pieces, at, 1) is not none or ends_in_colon(pieces[at])
  speech_before = neighbor(pieces, at, -1).map(before => punctuated(pieces[before]))
  narration.parse(pieces[at].text, people, speech_before, has_speech_after)
}

// Returns the more telling of two tags on one speech. If the second names a character who can't be
// the first's subject, it names neither.
fn agreed(first: Clue?, second: Clue?, people: Cast) -> Clue? {
  a = first else return second
  b = second else return first
  if b.subject is not :member(_) or a.subject == b.subject { return a }
  if a.subject.may_be_same(b.subject, people) { return b }
  Clue { subject: :other, words: "{a.words} … {b.words}" }
}

// A dropped closing mark makes a reply look like more of the same speech. So a tag in a later
// paragraph names nobody if the narration `before` the first gives the speech to somebody else.
fn unless_contradicted(closing: Clue?, before: Narration?, people: Cast) -> Clue? {
  tag = try closing
  found = before else return tag
  if found.leading?.subject is some(:member(_)) or tag.subject is not :member(_) { return tag }

  first = if found.last_beat is some(:action(action)) and action.clue.subject is :member(_) {
    action.clue
  } else {
    found.closing
  }

  if first?.subject == tag.subject { tag } else { agreed(first, tag, people) }
}

// Returns the piece before the one at `at` or after it, as `step` is -1 or 1, if they're in the
// same paragraph. It looks past a label, which mustn't hide any clue.
fn neighbor(pieces: [Piece], at: Int, step: Int) -> Int? {
  next = if pieces.get(at + step)?.kind is some(:label(_)) { at + 2 * step } else { at + step }
  if pieces.get(next)?.paragraph == pieces[at].paragraph { next } else { none }
}

// A label cuts a speech off from the emphasis before it, which doesn't make that narration.
fn is_narration(piece: Piece) -> Bool {
  piece.kind is :narration and not letters.is_blank(piece.text.trim_end_chars(letters.emphasis))
}

fn is_printed(piece: Piece) -> Bool {
  is_narration(piece) or piece.kind is :speech(_) | :scene_break
}

fn ends_in_colon(piece: Piece) -> Bool { unicode.trim(piece.text).ends_with(":") }

// A paragraph that ends in a colon introduces the speech that begins the next one.
fn narration_before(pieces: [Piece], at: Int) -> Int? {
  claim if result is some(before) { leads_into(pieces, before, at) }

  if neighbor(pieces, at, -1) is some(before) and is_narration(pieces[before]) { return before }
  above = try pieces[..at].find_last_where(piece => is_printed(piece))
  if is_narration(pieces[above]) and ends_in_colon(pieces[above]) { above } else { none }
}

fn narration_after(pieces: [Piece], at: Int) -> Int? {
  after = try neighbor(pieces, at, 1)
  if is_narration(pieces[after]) { after } else { none }
}
