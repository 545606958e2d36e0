// Shows that an Exchange holds just what the last four turns of the scene say.
part of speakers

// Whether a turn sums up the passages from its first until `end`.
spec fn sums_up(turn: RecentTurn, passages: [Passage], before: [Verdict], end: Int) -> Bool {
  opaque
  0 <= turn.at < end <= before.size <= passages.size
    and passages[turn.at] is :speech(_) | :interlude(_)
    and (if turn.speaker is some(id) {
      passages[turn.at] is :speech(_) and before[turn.at].voice == :member(id)
    } else {
      before[turn.at].voice is not :member(_)
    })
    and (every at in turn.at..end {
      passages[at] is not :speech(_) or before[at].voice == before[turn.at].voice
    })
    and (every at in turn.at..end {
      every id: Id {
        if nearby.names(passages[at], id) { turn.company.members.has(id) }
      }
    })
    and (every id in turn.company.members {
      any at in turn.at..end { nearby.names(passages[at], id) }
    })
    and turn.company.has_outsider
      == (any at in turn.at..end { nearby.names_outsider(passages[at]) })
    and turn.follows_silence == nearby.follows_silence(passages, turn.at)
    and turn.is_outsider == (any at in turn.at..end { nearby.is_outsiders(before[at]) })
    and (turn.called is not some(called)
      or any at in turn.at..end { nearby.calls(passages[at], called) })
}

spec fn end_of(turns: [RecentTurn], index: Int, size: Int) -> Int {
  turns.get(index + 1)?.at else size
}

spec fn remembers(turns: [RecentTurn], passages: [Passage], before: [Verdict]) -> Bool {
  opaque
  turns.size == nearby.turns(passages, before).size and every index in 0..turns.size {
    turns[index].at == nearby.turns(passages, before)[index]
      and sums_up(turns[index], passages, before, end_of(turns, index, before.size))
  }
}

spec fn is_company_of(here: Company, passage: Passage) -> Bool {
  here.has_outsider == nearby.names_outsider(passage)
    and every id: Id { here.members.has(id) == nearby.names(passage, id) }
}

// Every passage since one of the turns began is in that turn or a later one.
proof fn turns_leave_no_gap(
  turns: [RecentTurn],
  passages: [Passage],
  before: [Verdict],
  first: Int,
) {
  require remembers(turns, passages, before), 0 <= first < turns.size
  claim every index in first..turns.size { turns[first].at <= turns[index].at }
  claim every at in turns[first].at..before.size {
    any index in first..turns.size { turns[index].at <= at < end_of(turns, index, before.size) }
  }
}

proof fn turns_hold_who_is_present(
  turns: [RecentTurn],
  passages: [Passage],
  before: [Verdict],
  first: Int,
) {
  require remembers(turns, passages, before), 0 <= first < turns.size, before.size < passages.size
  claim every id: Id {
    nearby.is_present(passages, before, turns[first].at, id)
      == (nearby.names(passages[before.size], id) or any index in first..turns.size {
        turns[index].speaker == id or turns[index].company.members.has(id)
      })
  }

  claim nearby.is_outsider_present(passages, before, turns[first].at)
    == (nearby.names_outsider(passages[before.size]) or any index in first..turns.size {
      turns[index].is_outsider or turns[index].company.has_outsider
    })

  claim every a: Id {
    every b: Id {
      nearby.are_only_speakers(passages, before, turns[first].at, a, b)
        == every index in first..turns.size {
          not turns[index].is_outsider
            and (turns[index].speaker is not some(id) or id == a or id == b)
        }
    }
  }

  turns_leave_no_gap(turns, passages, before, first)
}

proof fn pair_is_last_two_turns(talk: Exchange, passages: [Passage], before: [Verdict]) {
  require remembers(talk.turns, passages, before)
  claim if talk.pair() is some(pair) {
    nearby.turns(passages, before).last() == pair.last_spoke_at
      and before[pair.last_spoke_at].voice == :member(pair.last)
  }

  claim if nearby.turns(passages, before) is [.., earlier, latest] {
    every id: Id {
      if nearby.has_turn(passages, before, id, earlier, latest) {
        talk.pair() is some(pair)
          and pair.next == id
          and pair.next_spoke_at == earlier
          and pair.last_spoke_at == latest
      }
    }
  }
}

proof fn pair_has_turn(talk: Exchange, passages: [Passage], before: [Verdict], here: Company) {
  require remembers(talk.turns, passages, before), before.size < passages.size
  require is_company_of(here, passages[before.size])
  claim if talk.pair() is some(pair) {
    (talk.is_crowded(pair, here) or nearby.follows_silence(passages, before.size))
      != nearby.has_turn(passages, before, pair.next, pair.next_spoke_at, pair.last_spoke_at)
  }

  if talk.turns.size >= 2 {
    turns_hold_who_is_present(talk.turns, passages, before, 0)
    turns_hold_who_is_present(talk.turns, passages, before, talk.turns.size - 2)
    if talk.pair() is some(pair) {
      prove before[pair.next_spoke_at].voice == :member(pair.next)
      prove before[pair.last_spoke_at].voice == :member(pair.last)
      prove nearby.are_alone(passages, before, pair.next_spoke_at, pair.next, pair.last)
        == (pair.holds(here) and every index in talk.turns.size - 2..talk.turns.size {
          pair.holds(talk.turns[index].company) and not talk.turns[index].is_outsider
        })
    }
  }
}

proof fn awaited_was_called(talk: Exchange, passages: [Passage], before: [Verdict], here: Company) {
  require remembers(talk.turns, passages, before), before.size < passages.size
  require is_company_of(here, passages[before.size])
  claim if talk.awaited(here) is some((id, at))
      and not nearby.follows_silence(passages, before.size) {
    nearby.is_awaited(passages, before, id, at)
  }
}

spec fn is_everyone(all: Company, passages: [Passage], before: [Verdict]) -> Bool {
  since = nearby.start(passages, before)
  all.has_outsider == nearby.is_outsider_present(passages, before, since) and every id: Id {
    all.members.has(id) == nearby.is_present(passages, before, since, id)
  }
}

proof fn everyone_is_nearby(talk: Exchange, passages: [Passage], before: [Verdict], here: Company) {
  require remembers(talk.turns, passages, before), before.size < passages.size
  require is_company_of(here, passages[before.size])
  claim is_everyone(talk.everyone(here), passages, before)

  if talk.turns.size >= 1 { turns_hold_who_is_present(talk.turns, passages, before, 0) }
}

proof fn partner_is_only_other(
  talk: Exchange,
  passages: [Passage],
  before: [Verdict],
  here: Company,
  hearer: Id,
) {
  require remembers(talk.turns, passages, before), before.size < passages.size
  require is_company_of(here, passages[before.size])
  claim if talk.partner_of(hearer, here) is some(id) {
    nearby.is_only_other(passages, before, id, hearer)
  }

  everyone_is_nearby(talk, passages, before, here)
}

proof fn pronoun_fits_only_one(
  all: Company,
  passages: [Passage],
  before: [Verdict],
  pronoun: Pronoun,
  people: Cast,
) {
  require is_everyone(all, passages, before)
  claim if guesses.only_one(pronoun, all, people) returns some(id) {
    nearby.is_only_one(passages, before, id, pronoun, people)
  }
}
