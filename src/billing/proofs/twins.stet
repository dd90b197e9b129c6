// A group of exchanges that shares only sure cores with the rest gets the same cores wherever it
// appears. So if two matchings have such a group in common, it doesn't matter what else they have.

part of turns

// One of the two matchings. The group's exchanges and cores have twins, which are their positions
// in the other.
pub spec data Side {
  choices: [List<Size>],
  sure: [Size?],
  exchange_twins: [Size?],
  core_twins: [Size?],
}

pub spec fn Side.exchange_twin(self, exchange: Size) -> Size? { entry(@exchange_twins, exchange) }
pub spec fn Side.core_twin(self, core: Size) -> Size? { entry(@core_twins, core) }

pub spec fn Side.is_apart(self) -> Bool {
  are_sure(@choices, @sure)
    and (every exchange: Size {
      if entry(@sure, exchange) is some(core) {
        @exchange_twin(exchange) is none and @core_twin(core) is none
      }
    })
    and every exchange: Size {
      every core in choices_of(@choices, exchange) {
        if entry(@sure, exchange) is none and not is_sure_core(@sure, core) {
          (@exchange_twin(exchange) is none) == (@core_twin(core) is none)
        }
      }
    }
}

// Says that each twin points back, and that twins are in the same order.
pub spec fn are_twins(twins: [Size?], back: [Size?]) -> Bool {
  every at: Size {
    if entry(twins, at) is some(twin) {
      entry(back, twin) == at and every later: Size {
        if later > at and entry(twins, later) is some(its) { its > twin }
      }
    }
  }
}

pub spec fn Side.mirrors(self, other: Side) -> Bool {
  are_twins(@exchange_twins, other.exchange_twins)
    and are_twins(@core_twins, other.core_twins)
    and every exchange: Size {
      every core in choices_of(@choices, exchange) {
        if @exchange_twin(exchange) is some(taker) and @core_twin(core) is some(twin) {
          choices_of(other.choices, taker).has(twin)
        }
      }
    }
}

// Says that each of the group's cores that's held on this side is held by a twin on the other.
pub spec fn Side.carries(self, holders: SpecMap<Size, Size>, theirs: SpecMap<Size, Size>) -> Bool {
  every core: Size {
    if @core_twin(core) is some(twin) {
      if holders.get(core) is some(holder) {
        @exchange_twin(holder) is some(its) and theirs.get(twin) == its
      } else {
        not theirs.has(twin)
      }
    }
  }
}

// One side, as an exchange begins its turn.
spec data Stage { side: Side, turns: Size }

spec fn Stage.state(self) -> State { after(@side.choices, @turns) }

// Says that nobody in the group picks or holds a core outside it, nor the other way around.
spec fn Stage.is_closed(self) -> Bool {
  (every mover: Size {
    if mover <= @turns and entry(@side.sure, mover) is none and @state().pick(mover) is some(core) {
      not is_sure_core(@side.sure, core)
        and (@side.exchange_twin(mover) is none) == (@side.core_twin(core) is none)
    }
  })
    and every core: Size {
      if @state().holders.get(core) is some(holder) {
        holder < @turns
          and if not is_sure_core(@side.sure, core) {
            entry(@side.sure, holder) is none
              and (@side.exchange_twin(holder) is none) == (@side.core_twin(core) is none)
          }
      }
    }
}

proof fn stage_is_closed(stage: Stage) {
  require stage.side.is_apart()
  claim stage.is_closed()

  sure_cores_stay(stage.side.choices, stage.side.sure, stage.turns)
  holders_chose_their_cores(stage.side.choices, stage.turns)
  unsure_picks_unsure(stage.state(), stage.side.sure, stage.turns)
}

spec fn Stage.leads_to(self, other: Stage) -> Bool {
  @side.is_apart()
    and @side.mirrors(other.side)
    and @side.carries(@state().holders, other.state().holders)
}

proof fn pick_has_twin(a: Stage, mover: Size) {
  require a.side.is_apart(), mover <= a.turns, a.side.exchange_twin(mover) is not none
  claim if a.state().pick(mover) is some(core) {
    a.side.core_twin(core) is not none
      and if a.state().holders.get(core) is some(holder) {
        holder < a.turns and a.side.exchange_twin(holder) is not none
      }
  }

  stage_is_closed(a)
}

proof fn twin_is_as_easy_to_free(a: Stage, b: Stage, core: Size, twin: Size) {
  require a.leads_to(b), a.side.core_twin(core) == twin, a.state().is_within_reach(core)
  claim b.state().is_within_reach(twin)
    and b.state().moves_to_free(twin) <= a.state().moves_to_free(core)
  decreases a.state().moves_to_free(core)

  holder_moves_next(b.state(), twin)
  if a.state().holders.get(core) is some(holder) {
    holders_chose_their_cores(a.side.choices, a.turns)
    pick_has_twin(a, holder)
    if a.state().pick(holder) is some(next) and a.side.core_twin(next) is some(next_twin) {
      twin_is_as_easy_to_free(a, b, next, next_twin)
    }
  }
}

proof fn twin_picks_twin(a: Stage, b: Stage, mover: Size, twin: Size) {
  require a.leads_to(b),
    b.leads_to(a),
    a.side.exchange_twin(mover) == twin,
    mover <= a.turns,
    twin <= b.turns
  claim if a.state().pick(mover) is some(core) {
    a.side.core_twin(core) is some(its) and b.state().pick(twin) == its
  }

  pick_has_twin(a, mover)
  pick_has_twin(b, twin)
  if a.state().pick(mover) is some(core) and a.side.core_twin(core) is some(its) {
    twin_is_as_easy_to_free(a, b, core, its)
    prove choices_of(b.side.choices, twin).has(its)
    if b.state().pick(twin) is some(theirs) and b.side.core_twin(theirs) is some(back) {
      twin_is_as_easy_to_free(b, a, theirs, back)
      prove choices_of(a.side.choices, mover).has(back)
    }
  }
}

proof fn twins_move_alike(a: Stage, b: Stage, mover: Size, twin: Size) {
  require a.leads_to(b),
    b.leads_to(a),
    a.side.exchange_twin(mover) == twin,
    mover <= a.turns,
    twin <= b.turns
  claim a.side.carries(a.state().holders_after(mover), b.state().holders_after(twin))
  decreases if a.state().pick(mover) is some(picked) { a.state().moves_to_free(picked) } else { 0 }

  twin_picks_twin(a, b, mover, twin)
  twin_picks_twin(b, a, twin, mover)
  pick_has_twin(a, mover)
  pick_has_twin(b, twin)
  if a.state().pick(mover) is some(core)
      and a.state().holders.get(core) is some(holder)
      and a.side.exchange_twin(holder) is some(its) {
    holder_moves_next(a.state(), core)
    twins_move_alike(a, b, holder, its)
  }
}

proof fn outsider_changes_nothing(a: Stage) {
  require a.side.is_apart(), a.side.exchange_twin(a.turns) is none

  spec now = a.state().holders_after(a.turns)
  claim every core: Size {
    a.side.core_twin(core) is none or now.get(core) == a.state().holders.get(core)
  } by {
    stage_is_closed(a)
    if entry(a.side.sure, a.turns) is some(own) {
      sure_cores_stay(a.side.choices, a.side.sure, a.turns)
      sure_core_is_picked(a.state(), a.side.sure, a.turns, own)
    } else {
      moves_stay_within(
        a.state(),
        a.turns,
        core,
        member => member <= a.turns
          and entry(a.side.sure, member) is none
          and a.side.exchange_twin(member) is none,
      )
    }
  }
}

pub proof fn twins_get_twins(a: Side, a_turns: Size, b: Side, b_turns: Size) {
  require a.is_apart(), b.is_apart(), a.mirrors(b), b.mirrors(a)
  require every exchange: Size {
    if a.exchange_twin(exchange) is some(twin) { (exchange < a_turns) == (twin < b_turns) }
  }

  claim a.carries(after(a.choices, a_turns).holders, after(b.choices, b_turns).holders)
  claim b.carries(after(b.choices, b_turns).holders, after(a.choices, a_turns).holders)
  decreases a_turns + b_turns

  a_last = Stage { side: a, turns: Size(max(a_turns - 1, 0)) }
  b_last = Stage { side: b, turns: Size(max(b_turns - 1, 0)) }
  if a_turns > 0 and a.exchange_twin(a_last.turns) is none {
    twins_get_twins(a, a_last.turns, b, b_turns)
    outsider_changes_nothing(a_last)
  } else if b_turns > 0 and b.exchange_twin(b_last.turns) is none {
    twins_get_twins(a, a_turns, b, b_last.turns)
    outsider_changes_nothing(b_last)
  } else if a_turns > 0 or b_turns > 0 {
    twins_get_twins(a, a_last.turns, b, b_last.turns)
    twins_move_alike(a_last, b_last, a_last.turns, b_last.turns)
    twins_move_alike(b_last, a_last, b_last.turns, a_last.turns)
  }
}
