part of turns

proof fn more_moves_do_too(state: State, core: Size, moves: Int, more: Int) {
  require state.can_free(core, moves), moves <= more
  claim state.can_free(core, more)
  decreases max(moves, 0)

  if state.holders.get(core) is some(holder) {
    if choices_of(state.choices, holder).first_where(other => state.can_free(other, moves - 1))
        is some(other) {
      more_moves_do_too(state, other, moves - 1, more - 1)
    }
  }
}

// Each move frees another core that was held.
proof fn each_move_frees_a_core(state: State, core: Size, moves: Int) {
  require moves > 0, state.can_free(core, moves), not state.can_free(core, moves - 1)
  claim state.holders.keys().count(held => state.can_free(held, moves)) >= moves
  decreases moves

  keys = state.holders.keys()
  if moves > 1 and state.holders.get(core) is some(holder) {
    if choices_of(state.choices, holder).first_where(other => state.can_free(other, moves - 1))
        is some(other) {
      each_move_frees_a_core(state, other, moves - 1)
      prove every held in keys {
        if state.can_free(held, moves - 1) { state.can_free(held, moves) }
      } by {
        more_moves_do_too(state, held, moves - 1, moves)
      }
    }
  }
}

proof fn most_moves_are_enough(state: State, core: Size, moves: Int) {
  require state.can_free(core, moves)
  claim state.can_free(core, state.most_moves())
  decreases max(moves, 0)

  if moves <= state.most_moves() {
    more_moves_do_too(state, core, moves, state.most_moves())
  } else if state.can_free(core, moves - 1) {
    most_moves_are_enough(state, core, moves - 1)
  } else {
    each_move_frees_a_core(state, core, moves)
  }
}

proof fn moves_are_fewest(state: State, core: Size, moves: Int) {
  require moves >= 0
  claim state.can_free(core, moves)
    == (state.is_within_reach(core) and state.moves_to_free(core) <= moves)

  if state.can_free(core, moves) {
    most_moves_are_enough(state, core, moves)
  } else if state.is_within_reach(core) and state.moves_to_free(core) <= moves {
    more_moves_do_too(state, core, state.moves_to_free(core), moves)
  }
}

// A held core is freed by its holder's taking another.
pub proof fn holder_moves_next(state: State, core: Size) {
  claim if state.holders.get(core) is some(holder) {
    if state.pick(holder) is some(next) {
      state.is_within_reach(core) and state.moves_to_free(core) == state.moves_to_free(next) + 1
    } else {
      not state.is_within_reach(core)
    }
  } else {
    state.moves_to_free(core) == 0
  }

  moves = state.moves_to_free(core)
  if state.holders.get(core) is some(holder) {
    if state.pick(holder) is some(next) {
      moves_are_fewest(state, core, state.moves_to_free(next) + 1)
    }

    if moves > 0
        and choices_of(state.choices, holder).first_where(other => state.can_free(other, moves - 1))
          is some(other) {
      moves_are_fewest(state, other, moves - 1)
    }
  }
}

pub proof fn is_picked(state: State, exchange: Size, at: Int) {
  spec own = choices_of(state.choices, exchange)

  require 0 <= at < own.size, state.is_within_reach(own[at])
  require every core in own { state.moves_to_free(core) >= state.moves_to_free(own[at]) }
  require every earlier in 0..at {
    state.moves_to_free(own[earlier]) > state.moves_to_free(own[at])
  }

  claim state.pick(exchange) == own[at]
}

// A core changes hands only by being picked, and only by the first mover or one that had another.
pub proof fn only_picks_change_hands(state: State, mover: Size, core: Size) {
  spec now = state.holders_after(mover).get(core)
  claim now == state.holders.get(core)
    or (now is some(taker)
      and state.pick(taker) == core
      and (taker == mover or state.has_core(taker)))

  decreases if state.pick(mover) is some(picked) { state.moves_to_free(picked) } else { 0 }

  if state.pick(mover) is some(picked) and state.holders.get(picked) is some(holder) {
    holder_moves_next(state, picked)
    only_picks_change_hands(state, holder, core)
  }
}

proof fn cannot_free_later(state: State, mover: Size, core: Size, moves: Int) {
  require not state.is_within_reach(core)
  claim not State { ..state, holders: state.holders_after(mover) }.can_free(core, moves)
  decreases max(moves, 0)

  later = State { ..state, holders: state.holders_after(mover) }
  holder_moves_next(state, core)
  only_picks_change_hands(state, mover, core)
  if moves > 0 and state.holders.get(core) is some(holder) {
    prove every other in choices_of(state.choices, holder) {
      not later.can_free(other, moves - 1)
    } by {
      cannot_free_later(state, mover, other, moves - 1)
    }
  }
}

// A turn frees no core, and brings none back within reach.
pub proof fn nothing_is_freed(choices: [List<Size>], turn: Size) {
  require turn + 1 <= 1 << 56

  spec before = after(choices, turn)
  spec later = after(choices, Size(turn + 1))
  claim every core: Size {
    if before.holders.has(core) { later.holders.has(core) }
  } by {
    only_picks_change_hands(before, turn, core)
  }

  claim every core: Size {
    if later.is_within_reach(core) { before.is_within_reach(core) }
  } by {
    cannot_free_later(before, turn, core, later.most_moves())
    moves_are_fewest(later, core, later.most_moves())
  }
}

pub proof fn holders_chose_their_cores(choices: [List<Size>], turns: Size) {
  claim every core: Size {
    if after(choices, turns).holders.get(core) is some(holder) {
      holder < turns and choices_of(choices, holder).has(core)
    }
  }

  if turns > 0 {
    turn = Size(turns - 1)
    holders_chose_their_cores(choices, turn)
    prove every core: Size {
      if after(choices, turns).holders.get(core) is some(holder) {
        holder < turns and choices_of(choices, holder).has(core)
      }
    } by {
      only_picks_change_hands(after(choices, turn), turn, core)
    }
  }
}

proof fn harder_cores_stay(state: State, mover: Size, core: Size) {
  require state.pick(mover) is some(picked)
    and state.moves_to_free(picked) < state.moves_to_free(core)
  claim state.holders_after(mover).get(core) == state.holders.get(core)
  decreases if state.pick(mover) is some(picked) { state.moves_to_free(picked) } else { 0 }

  if state.pick(mover) is some(picked) and state.holders.get(picked) is some(holder) {
    holder_moves_next(state, picked)
    harder_cores_stay(state, holder, core)
  }
}

proof fn displaced_gets_another(state: State, mover: Size, exchange: Size) {
  require state.has_core(exchange)
  claim State { ..state, holders: state.holders_after(mover) }.has_core(exchange)
  decreases if state.pick(mover) is some(picked) { state.moves_to_free(picked) } else { 0 }

  if state.pick(mover) is some(picked) and state.holders.get(picked) is some(holder) {
    holder_moves_next(state, picked)
    displaced_gets_another(state, holder, exchange)
    harder_cores_stay(state, holder, picked)
  }
}

// An exchange has a core for good if it could free one on its turn. Otherwise it never could later.
pub proof fn turn_decides(choices: [List<Size>], turns: Size, exchange: Size) {
  require exchange < turns
  claim after(choices, turns).has_core(exchange)
    == (after(choices, exchange).pick(exchange) is not none)
  claim if not after(choices, turns).has_core(exchange) {
    after(choices, turns).pick(exchange) is none
  }

  decreases turns

  turn = Size(turns - 1)
  before = after(choices, turn)
  holders_chose_their_cores(choices, exchange)
  nothing_is_freed(choices, turn)
  if exchange < turn {
    turn_decides(choices, turn, exchange)
    if before.has_core(exchange) {
      displaced_gets_another(before, turn, exchange)
    } else {
      prove every core: Size { after(choices, turns).holders.get(core) != exchange } by {
        only_picks_change_hands(before, turn, core)
      }
    }
  }
}

pub spec fn State.has_no_holder_twice(self) -> Bool {
  every core: Size {
    every other: Size {
      if @holders.has(core) and @holders.get(core) == @holders.get(other) { core == other }
    }
  }
}

// Only the first mover can end up with two cores, since nobody took the one that it had.
proof fn displaced_has_one_core(state: State, mover: Size, core: Size, other: Size) {
  require state.has_no_holder_twice(), core != other

  spec now = state.holders_after(mover)
  claim if now.has(core) and now.get(core) == now.get(other) {
    state.holders.get(core) == mover or state.holders.get(other) == mover
  }

  decreases if state.pick(mover) is some(picked) { state.moves_to_free(picked) } else { 0 }

  only_picks_change_hands(state, mover, core)
  only_picks_change_hands(state, mover, other)
  if state.pick(mover) is some(picked) and state.holders.get(picked) is some(holder) {
    holder_moves_next(state, picked)
    displaced_has_one_core(state, holder, core, other)
  }
}

pub proof fn holders_have_one_core(choices: [List<Size>], turns: Size) {
  claim after(choices, turns).has_no_holder_twice()

  if turns > 0 {
    turn = Size(turns - 1)
    now = after(choices, turns).holders
    holders_have_one_core(choices, turn)
    holders_chose_their_cores(choices, turn)
    prove every core: Size {
      every other: Size {
        if now.has(core) and now.get(core) == now.get(other) { core == other }
      }
    } by {
      displaced_has_one_core(after(choices, turn), turn, core, other)
    }
  }
}
