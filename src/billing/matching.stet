// Pairs exchanges with cores. Both are just positions here.
//
// Giving each exchange its first free choice isn't enough. One that accepts two models could take
// the only core that another can use, and leave that one to be billed outright.

// Returns the core for each exchange, given the cores that each could take, best first.
//
// As many exchanges get a core as can. An exchange may move an earlier one to another of its
// choices, but never leaves it without a core.
pub fn assign(choices: [List<Size>], core_count: Size) -> List<Size?> {
  var pairing = Pairing {
    core_of: List.filled(choices.size, none),
    next_choice: List.filled(choices.size, 0),
    holder_of: List.filled(core_count, none),
    wanted_by: List.filled(core_count, none),
  }

  for exchange in 0..choices.size { pairing.add(exchange, choices) }
  pairing.core_of
}

type Pairing {
  core_of: List<Size?>,     // by exchange
  next_choice: List<Size>,  // by exchange: its choices before this one are taken
  holder_of: List<Size?>,   // by core
  wanted_by: List<Size?>,   // by core: the exchange from which a search reached it
}

// Searches breadth first for the shortest chain of moves that frees a core for the newcomer.
fn Pairing.add(edit self, newcomer: Size, choices: [List<Size>]) {
  if @move_to_free_core(newcomer, choices[newcomer]) { return }

  var movers = Deque<Size>(), reached = List<Size>()
  movers.push_back(newcomer)
  while movers.pop_front() is some(mover) {
    for core in choices[mover] {
      if @wanted_by[core] is not none { continue }
      @wanted_by[core] = mover
      reached.push(core)
      holder = @holder_of[core] else panic("a mover has no free choice")
      if @move_to_free_core(holder, choices[holder]) {
        for marked in reached { @wanted_by[marked] = none }
        return
      }

      movers.push_back(holder)
    }
  }

  // No core that this search reached can ever be freed, so they stay marked and later ones skip
  // them.
}

// Gives an exchange its best free choice, or returns false if it has none. A core that's taken is
// never free again, so each choice is looked at just once.
fn Pairing.move_to_free_core(edit self, exchange: Size, own_choices: [Size]) -> Bool {
  while own_choices.get(@next_choice[exchange]) is some(core) {
    @next_choice[exchange] += 1
    if @holder_of[core] is none {
      @shift_into(core, exchange)
      return true
    }
  }

  false
}

// Moves an exchange to a free core, and then each one in the chain to the core that was vacated.
fn Pairing.shift_into(edit self, free_core: Size, first_mover: Size) {
  var core = free_core, mover = first_mover
  loop {
    @holder_of[core] = mover
    core = replace(edit @core_of[mover], core) else return
    mover = @wanted_by[core] else panic("the search marked each core in the chain")
  }
}
