// An exchange that's sure of a core gets it on its turn, and is never moved off it.

part of turns

pub spec fn entry(list: [Size?], at: Size) -> Size? {
  if at < list.size { list[at] } else { none }
}

// Says that every exchange likes the cores in the same order.
pub spec fn are_ascending(choices: [List<Size>]) -> Bool {
  every own in choices { own.strictly_sorted((a, b) => a < b) }
}

pub spec fn is_sure_core(sure: [Size?], core: Size) -> Bool {
  any exchange: Size { entry(sure, exchange) == core }
}

// Says that others are sure of all that this exchange likes better, and that any other that could
// still want the core comes later, and would take each of this one's later choices itself.
pub spec fn is_sure_of(choices: [List<Size>], sure: [Size?], exchange: Size, core: Size) -> Bool {
  own = choices_of(choices, exchange)
  own.has(core)
    and (every better in own {
      if better < core { is_sure_core(sure, better) }
    })
    and every other: Size {
      if other != exchange
          and choices_of(choices, other).has(core)
          and not (entry(sure, other) is some(theirs) and theirs < core) {
        other > exchange and every worse in own {
          if worse > core { choices_of(choices, other).has(worse) }
        }
      }
    }
}

// `sure` has the core that each exchange is sure of, if there is one.
pub spec fn are_sure(choices: [List<Size>], sure: [Size?]) -> Bool {
  are_ascending(choices) and every exchange: Size {
    if entry(sure, exchange) is some(core) { is_sure_of(choices, sure, exchange, core) }
  }
}

pub spec fn State.honors(self, sure: [Size?], turns: Size) -> Bool {
  every exchange: Size {
    if entry(sure, exchange) is some(core) {
      @holders.get(core) == (if exchange < turns { exchange } else { none }) and every other: Size {
        if @holders.get(other) == exchange { other == core }
      }
    }
  }
}

// Whatever core the holder would move to, the other could take it with one move less.
proof fn sure_core_is_not_picked(
  state: State,
  sure: [Size?],
  turns: Size,
  holder: Size,
  core: Size,
  other: Size,
) {
  require are_sure(state.choices, sure), state.honors(sure, turns), entry(sure, holder) == core
  require other != holder,
    other <= turns,
    not (entry(sure, other) is some(theirs) and theirs < core)
  claim state.pick(other) != core
  decreases core

  holder_moves_next(state, core)
  if state.pick(other) == core and state.pick(holder) is some(next) and next < core {
    prove every owner: Size { entry(sure, owner) != next } by {
      if entry(sure, owner) == next {
        sure_core_is_not_picked(state, sure, turns, owner, next, holder)
      }
    }
  }
}

proof fn unsure_picks_unsure(state: State, sure: [Size?], turns: Size) {
  require are_sure(state.choices, sure), state.honors(sure, turns)
  claim every mover: Size {
    every owner: Size {
      if mover <= turns and entry(sure, mover) is none and entry(sure, owner) is some(core) {
        state.pick(mover) != core
      }
    }
  } by {
    if mover <= turns and entry(sure, mover) is none and entry(sure, owner) is some(core) {
      sure_core_is_not_picked(state, sure, turns, owner, core, mover)
    }
  }
}

// If the exchanges in some group only pick each other's cores, then only they are moved.
proof fn moves_stay_within(state: State, mover: Size, core: Size, is_member: fn(Size) -> Bool) {
  require is_member(mover)
  require every member: Size {
    if is_member(member)
        and state.pick(member) is some(picked)
        and state.holders.get(picked) is some(holder) {
      is_member(holder)
    }
  }

  spec now = state.holders_after(mover).get(core)
  claim now == state.holders.get(core)
    or (now is some(taker) and is_member(taker) and state.pick(taker) == core)

  decreases if state.pick(mover) is some(picked) { state.moves_to_free(picked) } else { 0 }

  if state.pick(mover) is some(picked) and state.holders.get(picked) is some(holder) {
    holder_moves_next(state, picked)
    moves_stay_within(state, holder, core, is_member)
  }
}

proof fn sure_core_is_picked(state: State, sure: [Size?], exchange: Size, core: Size) {
  require are_sure(state.choices, sure), state.honors(sure, exchange), entry(sure, exchange) == core
  claim identical(state.holders_after(exchange), state.holders.with_entry(core, exchange))

  holder_moves_next(state, core)
}

pub proof fn sure_cores_stay(choices: [List<Size>], sure: [Size?], turns: Size) {
  require are_sure(choices, sure)
  claim after(choices, turns).honors(sure, turns)

  if turns > 0 {
    turn = Size(turns - 1)
    before = after(choices, turn)
    now = after(choices, turns).holders
    sure_cores_stay(choices, sure, turn)
    holders_chose_their_cores(choices, turn)
    if entry(sure, turn) is some(core) {
      sure_core_is_picked(before, sure, turn, core)
    } else {
      unsure_picks_unsure(before, sure, turn)
      prove every core: Size {
        now.get(core) == before.holders.get(core)
          or (now.get(core) is some(taker)
            and entry(sure, taker) is none
            and not is_sure_core(sure, core))
      } by {
        moves_stay_within(
          before,
          turn,
          core,
          member => member <= turn and entry(sure, member) is none,
        )
      }
    }
  }
}
