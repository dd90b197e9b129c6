// Pairs exchanges with cores. Both are just positions here.
//
// Giving each exchange its first free choice isn't enough. One that accepts two models could take
// the only core that another can use, and leave that one to be billed outright.

import ./turns { State }

part proofs/matching

pub spec fn are_in_range(choices: [List<Size>], core_count: Size) -> Bool {
  every own in choices {
    every core in own { core < core_count }
  }
}

// Says that each exchange has the core that turns.stet gives it.
pub spec fn follows_turns(assigned: [Size?], choices: [List<Size>]) -> Bool {
  assigned.size == choices.size and every exchange, own in assigned {
    every core: Size {
      (own == core) == (turns.after(choices, choices.size).holders.get(core) == exchange)
    }
  }
}

// Says that each exchange has one of its choices or none, and that no two have the same core.
pub spec fn is_pairing(assigned: [Size?], choices: [List<Size>]) -> Bool {
  assigned.size == choices.size and every exchange, own in assigned {
    if own is some(core) {
      choices[exchange].has(core)
        and every other, theirs in assigned { theirs != core or other == exchange }
    }
  }
}

// Says that the other pairing has a core for each exchange before this one that has one here.
pub spec fn serves_as_well(other: [Size?], assigned: [Size?], exchange: Int) -> Bool {
  other.size == assigned.size and every earlier, own in assigned {
    if earlier < exchange and own is not none { other[earlier] is not none }
  }
}

// Returns the core for each exchange, given the cores that each could take, best first.
//
// As many exchanges get a core as can. An exchange may move an earlier one to another of its
// choices, but never leaves it without a core.
pub fn assign(choices: [List<Size>], core_count: Size) -> List<Size?> {
  proved require are_in_range(choices, core_count)
  claim follows_turns(result, choices)
  claim is_pairing(result, choices)

  // An exchange goes without only if, however they were paired, an earlier one would have to.
  claim every other: List<Size?> {
    every exchange, own in result {
      if own is none and is_pairing(other, choices) and serves_as_well(other, result, exchange) {
        other[exchange] is none
      }
    }
  }

  claim never panics
  claim terminates

  var pairing = Pairing {
    core_of: List.filled(choices.size, none),
    next_choice: List.filled(choices.size, 0),
    holder_of: List.filled(core_count, none),
    wanted_by: List.filled(core_count, none),
  }

  for exchange in 0..choices.size {
    // Each call of `add` is one turn of the definition.
    invariant pairing.is_between_turns(turns.after(choices, exchange))

    pairing.add(exchange, choices)
  }

  proof turns.holders_chose_their_cores(choices, choices.size)
  proof none_is_left_out_needlessly(pairing.core_of, choices)
  pairing.core_of
}

type Pairing {
  core_of: List<Size?>,     // by exchange
  next_choice: List<Size>,  // by exchange: its choices before this one are taken
  holder_of: List<Size?>,   // by core
  wanted_by: List<Size?>,   // by core: the exchange from which a search reached it
}

// Searches breadth first for the shortest chain of moves that frees a core for the newcomer.
fn Pairing.add(edit self, newcomer: Size, choices: [List<Size>]) {
  proved require newcomer < choices.size and @is_between_turns(turns.after(choices, newcomer))
  claim @is_between_turns(turns.after(choices, newcomer + 1))
  claim never panics

  spec state = turns.after(choices, newcomer)
  spec var search = Search { state, chain: [newcomer], ahead: 0 }
  proof turns.holders_chose_their_cores(choices, newcomer)
  proof turns.nothing_is_freed(choices, newcomer)
  proof first_free_choice_is_picked(state, self, newcomer)
  if @free_choice(newcomer, choices) is some(free) {
    @shift_into(free, newcomer, proof_only(search))
    return
  }

  var movers = Deque<Size>(), reached = List<Size>()
  movers.push_back(newcomer)
  while movers.pop_front() is some(mover) {
    invariant @has_holders_of(state) and @skips_only_taken(choices)
    invariant identical(search.state, state) and search.has_marked(newcomer, @wanted_by, reached)
    invariant search.has_queued(movers.items())
    decreases movers.size + @wanted_by.count(wanter => wanter is none)

    spec work_left = movers.size + @wanted_by.count(wanter => wanter is none)
    proof scan_begins(search, mover, movers.items())
    spec search.ahead -= 1
    for at, core in choices[mover] {
      invariant @has_holders_of(state) and @skips_only_taken(choices)
      invariant identical(search.state, state) and search.has_marked(newcomer, @wanted_by, reached)
      invariant search.has_scanned(mover, at, movers.items())
      invariant movers.size + @wanted_by.count(wanter => wanter is none) == work_left

      proof scan_goes_on(search, newcomer, @wanted_by, reached, mover, at, movers.items())
      if @wanted_by[core] is not none { continue }
      @wanted_by[core] = mover
      reached.push(core)
      holder = @holder_of[core] else panic("a mover has no free choice")
      spec search = search.reaching(core, holder, movers.items())
      proof first_free_choice_is_picked(state, self, holder)
      if @free_choice(holder, choices) is some(free) {
        @shift_into(free, holder, proof_only(search))
        unmark(edit @wanted_by, reached)
        return
      }

      movers.push_back(holder)
    }

    proof scan_ends(search, mover, movers.items())
  }

  // No core that this search reached can ever be freed, so they stay marked and later ones skip
  // them.
}

fn unmark(edit wanted_by: List<Size?>, reached: [Size]) {
  proved require every core in reached { core < wanted_by.size }
  claim wanted_by.size == old wanted_by.size
  claim every core, wanter in wanted_by {
    wanter == if reached.has(core) { none } else { (old wanted_by)[core] }
  }

  claim never panics

  for core in reached { wanted_by[core] = none }
}

// Returns an exchange's best free choice. A core that's taken is never free again, so each of those
// is looked at just once.
fn Pairing.free_choice(edit self, exchange: Size, choices: [List<Size>]) -> Size? {
  proved require exchange < choices.size and @fits(choices) and @skips_only_taken(choices)
  claim result == choices[exchange].first_where(core => @holder_of[core] is none)
  claim @fits(choices) and @skips_only_taken(choices)
  claim identical(self, Pairing { ..old self, next_choice: @next_choice })
  claim never panics

  while choices[exchange].get(@next_choice[exchange]) is some(core) {
    decreases max(choices[exchange].size - @next_choice[exchange], 0)

    if @holder_of[core] is none { return core }
    @next_choice[exchange] += 1
  }

  none
}

// Moves an exchange to a free core, and then each one in the chain to the core that was vacated.
fn Pairing.shift_into(edit self, free_core: Size, first_mover: Size, search: ProofOnly<Search>) {
  proved require @has_holders_of(search.state) and search.has_linked(@wanted_by)
  proved require search.chain.last() == first_mover and search.state.pick(first_mover) == free_core
  proved require not search.state.holders.has(free_core)
  proved require search.chain[0] < @core_of.size and @core_of[search.chain[0]] is none
  claim @has_holders_of(State {
    ..search.state,
    holders: search.state.holders_after(search.chain[0]),
  })

  claim identical(@wanted_by, old @wanted_by) and identical(@next_choice, old @next_choice)
  claim never panics

  var core = free_core, mover = first_mover
  spec var left = search.chain.size - 1
  loop {
    invariant @is_shifting(search, left, mover, core)
    decreases left

    proof if left > 0 and search.state.pick(search.chain[left - 1]) is some(own) {
      turns.holder_moves_next(search.state, own)
    }

    @holder_of[core] = mover
    core = replace(edit @core_of[mover], core) else return
    mover = @wanted_by[core] else panic("the search marked each core in the chain")
    spec left -= 1
  }
}
