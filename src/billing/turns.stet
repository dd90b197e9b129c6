// Defines which core goes to which exchange, for claims to use. matching.stet works it out quickly.
// As there, exchanges and cores are just positions.
//
// The exchanges take turns. Each takes the first of its choices that takes the fewest moves to
// free, and so does any exchange that loses its core by that.

part proofs/turns, proofs/sure, proofs/counterparts

pub spec data State {
  choices: [List<Size>],         // by exchange: the cores that it could take, best first
  holders: SpecMap<Size, Size>,  // by core: the exchange that has it
}

pub spec fn choices_of(choices: [List<Size>], exchange: Size) -> [Size] {
  if exchange < choices.size { choices[exchange] } else { [] }
}

pub spec fn State.has_core(self, exchange: Size) -> Bool {
  any core: Size { @holders.get(core) == exchange }
}

// Says that a core is free, or would be if at most this many exchanges moved to other cores.
pub spec fn State.can_free(self, core: Size, moves: Int) -> Bool {
  decreases max(moves, 0)

  holder = @holders.get(core) else return true
  moves > 0 and any other in choices_of(@choices, holder) { @can_free(other, moves - 1) }
}

// No exchange has to move twice, so a core that needs more moves than this can never be freed.
pub spec fn State.most_moves(self) -> Int { @holders.size() }

// The fewest moves that free a core, or else one more than `most_moves`.
pub spec fn State.moves_to_free(self, core: Size) -> Int {
  opaque

  claim 0 <= result <= @most_moves() + 1

  range_list(0, @most_moves() + 1).find_where(moves => @can_free(core, moves))
    else @most_moves() + 1
}

pub spec fn State.is_within_reach(self, core: Size) -> Bool {
  @moves_to_free(core) <= @most_moves()
}

// The first of these cores that takes the fewest moves to free.
spec fn State.easiest(self, cores: [Size]) -> Int {
  require cores.size > 0
  claim 0 <= result < cores.size
  claim every at, core in cores {
    @moves_to_free(core) >= @moves_to_free(cores[result])
      and if at < result { @moves_to_free(core) > @moves_to_free(cores[result]) }
  }

  if cores.size == 1 { return 0 }
  so_far = @easiest(cores[..cores.size - 1])
  if @moves_to_free(cores[cores.size - 1]) < @moves_to_free(cores[so_far]) {
    cores.size - 1
  } else {
    so_far
  }
}

// The core that an exchange takes, if any of its choices can be freed.
pub spec fn State.pick(self, exchange: Size) -> Size? {
  opaque
  spec own = choices_of(@choices, exchange)
  claim if result is some(picked) {
    @is_within_reach(picked)
      and own.has(picked)
      and (every core in own { @moves_to_free(core) >= @moves_to_free(picked) })
  } else {
    every core in own { not @is_within_reach(core) }
  }

  cores = choices_of(@choices, exchange)
  if cores.is_empty() { return none }
  core = cores[@easiest(cores)]
  if @is_within_reach(core) { core } else { none }
}

// Who has each core once an exchange has taken its pick, and so has each one that it displaced.
pub spec fn State.holders_after(self, mover: Size) -> SpecMap<Size, Size> {
  decreases if @pick(mover) is some(core) { @moves_to_free(core) } else { 0 }

  core = @pick(mover) else return @holders
  holder = @holders.get(core) else return @holders.with_entry(core, mover)
  proof holder_moves_next(self, core)
  @holders_after(holder).with_entry(core, mover)
}

// The state once this many exchanges have had their turns.
pub spec fn after(choices: [List<Size>], turns: Size) -> State {
  claim identical(result.choices, choices)

  if turns == 0 { return State { choices, holders: SpecMap<Size, Size>() } }
  State { choices, holders: after(choices, Size(turns - 1)).holders_after(Size(turns - 1)) }
}
