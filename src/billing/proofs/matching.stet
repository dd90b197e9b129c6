// What's true of a Pairing as it works, in the terms of turns.stet.

part of matching

spec fn Pairing.fits(self, choices: [List<Size>]) -> Bool {
  @core_of.size == choices.size
    and @next_choice.size == choices.size
    and @wanted_by.size == @holder_of.size
    and are_in_range(choices, @holder_of.size)
}

spec fn Pairing.holder(self, core: Size) -> Size? {
  if core < @holder_of.size { @holder_of[core] } else { none }
}

spec fn Pairing.core(self, exchange: Size) -> Size? {
  if exchange < @core_of.size { @core_of[exchange] } else { none }
}

spec fn Pairing.has_holders_of(self, state: State) -> Bool {
  @fits(state.choices)
    and (every core: Size { @holder(core) == state.holders.get(core) })
    and (every core: Size {
      if @holder(core) is some(exchange) { @core(exchange) == core }
    })
    and every exchange: Size {
      if @core(exchange) is some(core) { @holder(core) == exchange }
    }
}

spec fn Pairing.skips_only_taken(self, choices: [List<Size>]) -> Bool {
  @next_choice.size == choices.size and every exchange, own in choices {
    every at, core in own {
      if at < @next_choice[exchange] { @holder(core) is not none }
    }
  }
}

spec fn Pairing.is_between_turns(self, state: State) -> Bool {
  @has_holders_of(state)
    and @skips_only_taken(state.choices)
    and every core, wanter in @wanted_by { wanter is none or not state.is_within_reach(core) }
}

// A breadth-first search comes upon the exchanges that have to move in order, among many others.
spec data Search {
  state: State,
  chain: List<Size>,  // the newcomer, and then the holder of each one's pick, as far as it's found
  ahead: Int,  // how many are ahead of the last of those in the queue, or -1 once it has left
}

spec fn Search.last_pick(self) -> Size? { @state.pick(try @chain.last()) }

// Every core that the search has reached takes more moves than this to free.
spec fn Search.moves_left(self) -> Int {
  if @last_pick() is some(core) { @state.moves_to_free(core) } else { @state.most_moves() }
}

spec fn Search.reaching(self, core: Size, holder: Size, queue: [Size]) -> Search {
  if @state.moves_to_free(core) > @moves_left() { return self }
  Search { ..self, chain: @chain + [holder], ahead: queue.size }
}

spec fn Search.has_linked(self, wanted_by: [Size?]) -> Bool {
  @chain.size > 0 and every at in 1..@chain.size {
    @state.pick(@chain[at - 1]) is some(core)
      and @state.holders.get(core) == @chain[at]
      and core < wanted_by.size
      and wanted_by[core] == @chain[at - 1]
  }
}

spec fn Search.has_marked(self, newcomer: Size, wanted_by: [Size?], reached: [Size]) -> Bool {
  @has_linked(wanted_by)
    and @chain[0] == newcomer
    and (@chain.size == 1 or @last_pick() is not none)
    and (every core in reached { core < wanted_by.size })
    and every core, wanter in wanted_by {
      if wanter is not none {
        @state.moves_to_free(core) > @moves_left()
          and (reached.has(core) or not @state.is_within_reach(core))
      }
    }
}

// Says that each of an exchange's choices takes at least this many moves to free.
spec fn needs_moves(state: State, exchange: Size, moves: Int) -> Bool {
  exchange < state.choices.size
    and every core in state.choices[exchange] { state.moves_to_free(core) >= moves }
}

spec fn Search.may_queue(self, exchange: Size) -> Bool {
  needs_moves(@state, exchange, max(@moves_left(), 1))
    and if @last_pick() is none { needs_moves(@state, exchange, @moves_left() + 1) }
}

// Says that the chain's last exchange is the first in the queue that has a core as easy to free.
spec fn Search.has_queued(self, queue: [Size]) -> Bool {
  (every exchange in queue { @may_queue(exchange) })
    and if @last_pick() is not none {
      0 <= @ahead < queue.size
        and @chain.last() == queue[@ahead]
        and every at in 0..@ahead { needs_moves(@state, queue[at], @moves_left() + 1) }
    }
}

// Says that the search is at the chain's last exchange and hasn't come to its pick, or else that
// the rest of this mover's choices aren't on the chain.
spec fn Search.has_scanned(self, mover: Size, done: Int, queue: [Size]) -> Bool {
  opaque
  own = turns.choices_of(@state.choices, mover)
  @may_queue(mover)
    and if @ahead < 0 and @last_pick() is not none {
      @chain.last() == mover
        and (every exchange in queue { @may_queue(exchange) })
        and every at, core in own { at >= done or @state.moves_to_free(core) > @moves_left() }
    } else {
      @has_queued(queue)
        and every at, core in own { at < done or @state.moves_to_free(core) > @moves_left() }
    }
}

proof fn scan_begins(search: Search, mover: Size, queue: [Size]) {
  require search.has_queued([mover] + queue)
  claim mover < search.state.choices.size
  claim Search { ..search, ahead: search.ahead - 1 }.has_scanned(mover, 0, queue)
}

proof fn scan_ends(search: Search, mover: Size, queue: [Size]) {
  require search.has_scanned(mover, turns.choices_of(search.state.choices, mover).size, queue)
  claim search.has_queued(queue)
}

proof fn scan_goes_on(
  search: Search,
  newcomer: Size,
  wanted_by: [Size?],
  reached: [Size],
  mover: Size,
  at: Int,
  queue: [Size],
) {
  require search.has_marked(newcomer, wanted_by, reached), search.has_scanned(mover, at, queue)
  require mover < search.state.choices.size, 0 <= at < search.state.choices[mover].size

  spec state = search.state
  spec core = search.state.choices[mover][at]

  require core < wanted_by.size

  claim state.holders.has(core)
  claim if wanted_by[core] is not none { search.has_scanned(mover, at + 1, queue) }
  claim if wanted_by[core] is none and state.holders.get(core) is some(holder) {
    search.reaching(core, holder, queue)
      .has_marked(newcomer, wanted_by.with_item_at(core, mover), reached + [core])
  }

  claim if state.holders.get(core) is some(holder) and needs_moves(state, holder, 1) {
    search.reaching(core, holder, queue).has_scanned(mover, at + 1, queue + [holder])
  }

  claim if state.holders.get(core) is some(holder)
      and state.pick(holder) is some(free)
      and state.moves_to_free(free) == 0 {
    search.reaching(core, holder, queue).chain.last() == holder
  }

  own = search.state.choices[mover][at]
  unfold search.has_scanned(mover, at, queue)
  turns.holder_moves_next(search.state, own)
  if search.state.moves_to_free(own) <= search.moves_left() {
    turns.is_picked(search.state, mover, at)
  }
}

// Says that the movers after `left` have moved, and that `core` is the one that they left free.
spec fn Pairing.is_shifting(self, search: Search, left: Int, mover: Size, core: Size) -> Bool {
  state = search.state
  @fits(state.choices)
    and 0 <= left < search.chain.size
    and search.chain[left] == mover
    and state.pick(mover) == core
    and @core(search.chain[0]) is none
    and (every other: Size {
      state.holders_after(mover).get(other) == if other == core { mover } else { @holder(other) }
    })
    and (every other: Size {
      if state.moves_to_free(other) > state.moves_to_free(core) {
        @holder(other) == state.holders.get(other)
      }
    })
    and (every other: Size {
      if other != core and @holder(other) is some(exchange) { @core(exchange) == other }
    })
    and every exchange: Size {
      if @core(exchange) is some(own) { own != core and @holder(own) == exchange }
    }
}

proof fn first_free_choice_is_picked(state: State, pairing: Pairing, exchange: Size) {
  require pairing.has_holders_of(state), exchange < state.choices.size
  claim if state.choices[exchange].first_where(core => pairing.holder_of[core] is none)
      is some(free) {
    state.pick(exchange) == free and state.moves_to_free(free) == 0 and not state.holders.has(free)
  } else {
    needs_moves(state, exchange, 1)
  }

  own = state.choices[exchange]
  prove every core in own {
    (state.moves_to_free(core) == 0) == (pairing.holder(core) is none)
  }
}

// The cores that were out of reach on an exchange's turn are all needed by those that held them.
proof fn is_left_out_for_earlier(
  assigned: [Size?],
  other: [Size?],
  choices: [List<Size>],
  exchange: Size,
) {
  require choices.size <= 1 << 56, follows_turns(assigned, choices), is_pairing(other, choices)
  require exchange < assigned.size,
    assigned[exchange] is none,
    serves_as_well(other, assigned, exchange)
  claim other[exchange] is none

  state = turns.after(choices, exchange)
  turns.turn_decides(choices, choices.size, exchange)
  turns.holders_chose_their_cores(choices, exchange)
  turns.holders_have_one_core(choices, exchange)
  stuck = state.holders.keys().filter(core => not state.is_within_reach(core))
  prove every core: Size { stuck.has(core) == not state.is_within_reach(core) }

  prove every core in stuck {
    state.holders.get(core) is some(holder)
      and holder < exchange
      and other[holder] is some(theirs)
      and stuck.has(theirs)
  } by {
    turns.holder_moves_next(state, core)
    if state.holders.get(core) is some(holder) {
      turns.turn_decides(choices, exchange, holder)
      turns.turn_decides(choices, choices.size, holder)
    }
  }

  pigeonhole(stuck, core => instead(state, other, core), stuck)
  prove if other[exchange] is some(core) { stuck.has(core) }
}

// The core that another pairing gives to this core's holder.
spec fn instead(state: State, other: [Size?], core: Size) -> Size {
  if state.holders.get(core) is some(holder)
      and holder < other.size
      and other[holder] is some(theirs) {
    theirs
  } else {
    core
  }
}

proof fn none_is_left_out_needlessly(assigned: [Size?], choices: [List<Size>]) {
  require choices.size <= 1 << 56, follows_turns(assigned, choices)
  claim every other: List<Size?> {
    every exchange, own in assigned {
      if own is none and is_pairing(other, choices) and serves_as_well(other, assigned, exchange) {
        other[exchange] is none
      }
    }
  } by {
    is_left_out_for_earlier(assigned, other, choices, Size(exchange))
  }
}
