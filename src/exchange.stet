// Remembers the last few turns of a scene's conversation.
import ./cast { Id }
import ./tokens { Company }

// Somebody who hasn't been heard of for this many turns has dropped out of the conversation.
const remembered_turns = 4

// A run of speech by one voice, or a paragraph of narration, which has no speaker. `at` is the
// position of its first passage, and `company` is whom it addresses or its narration brings in.
pub data RecentTurn {
  at: Int,
  speaker: Id?,
  company: Company,
  called: Id? = none,
  is_outsider: Bool = false,
  follows_silence: Bool = false,
}

pub type Exchange { pub readonly turns: List<RecentTurn> = [] }

// Two people have just spoken in turn, with no silence between them, and `next` spoke first.
pub data Pair { next: Id, next_spoke_at: Int, last: Id, last_spoke_at: Int }

pub spec fn Pair.holds(self, company: Company) -> Bool {
  not company.has_outsider and every id in company.members { id == @next or id == @last }
}

pub fn Exchange.new() -> Exchange { Exchange {} }

pub fn Exchange.add(edit self, take turn: RecentTurn) {
  @turns.push(turn)
  if @turns.size > remembered_turns { _ = @turns.remove(0) }
}

// Adds more of the latest turn.
pub fn Exchange.extend(edit self, more: RecentTurn) {
  edit turn = @turns.last() else panic("a turn is added before it's extended")
  turn.company.add(more.company)
  turn.called = more.called else turn.called
  turn.is_outsider = turn.is_outsider or more.is_outsider
}

pub fn Exchange.pair(self) -> Pair? {
  [.., earlier, latest] = @turns[..] else return none
  (next, last) = (try earlier.speaker, try latest.speaker)
  if next == last or latest.follows_silence { return none }
  Pair { next, next_spoke_at: earlier.at, last, last_spoke_at: latest.at }
}

// Whether a third person has spoken lately, or has come into the pair's paragraphs or this one.
pub fn Exchange.is_crowded(self, pair: Pair, here: Company) -> Bool {
  require @turns.size >= 2
  claim result
    == not (pair.holds(here)
      and pair.holds(@turns[@turns.size - 1].company)
      and pair.holds(@turns[@turns.size - 2].company)
      and every turn in @turns {
        not turn.is_outsider
          and (turn.speaker is not some(id) or id == pair.next or id == pair.last)
      })

  two = [pair.next, pair.last]
  @turns.any(turn => turn.is_outsider or (turn.speaker is some(id) and not two.has(id)))
    or @turns.last_items(2).any(turn => not turn.company.is_within(two))
    or not here.is_within(two)
}

// Returns everyone who has spoken or been named lately, along with those who are `here`.
pub fn Exchange.everyone(self, here: Company) -> Company {
  claim every id: Id {
    result.members.has(id)
      == (here.members.has(id)
        or any turn in @turns { turn.speaker == id or turn.company.members.has(id) })
  }

  claim result.has_outsider
    == (here.has_outsider or any turn in @turns { turn.is_outsider or turn.company.has_outsider })

  var all = copy here
  for turn in @turns {
    all.add(turn.company)
    if turn.speaker is some(id) { all.members.push_unique(id) }
    if turn.is_outsider { all.has_outsider = true }
  }

  all
}

// Returns whom the latest turn addressed, and where, if nobody else has come in who could answer.
pub fn Exchange.awaited(self, here: Company) -> (Id, Int)? {
  latest = try @turns.last()
  called = try latest.called
  two = [called, latest.speaker else called]
  if latest.speaker == called or not (latest.company.is_within(two) and here.is_within(two)) {
    return none
  }

  (called, latest.at)
}

// Returns the only other person nearby, if they've been speaking or `id` has just spoken.
pub fn Exchange.partner_of(self, id: Id, here: Company) -> Id? {
  nearby = @everyone(here)
  other = try nearby.members.first_where(member => member != id)
  is_talking = @turns.last()?.speaker == id or @turns.any(turn => turn.speaker == other)
  if is_talking and nearby.is_within([id, other]) { other } else { none }
}
