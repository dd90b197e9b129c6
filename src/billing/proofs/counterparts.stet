// A group of exchanges that shares only sure cores with the rest gets the same cores wherever it
// appears. So if two matchings have such a group in common, it doesn't matter what else they have.

part of turns

// One of the two matchings. The group's exchanges and cores have counterparts, which are their
// positions in the other.
pub spec data Side {
  choices: [List<Size>],
  sure: [Size?],
  exchange_counterparts: [Size?],
  core_counterparts: [Size?],
}

pub spec fn Side.exchange_counterpart(self, exchange: Size) -> Size? {
  entry(@exchange_counterparts, exchange)
}

pub spec fn Side.core_counterpart(self, core: Size) -> Size? { entry(@core_counterparts, core) }

pub spec fn Side.is_apart(self) -> Bool {
  are_sure(@choices, @sure)
    and (every exchange: Size {
      if entry(@sure, exchange) is some(core) {
        @exchange_counterpart(exchange) is none and @core_counterpart(core) is none
      }
    })
    and every exchange: Size {
      every core in choices_of(@choices, exchange) {
        if entry(@sure, exchange) is none and not is_sure_core(@sure, core) {
          (@exchange_counterpart(exchange) is none) == (@core_counterpart(core) is none)
        }
      }
    }
}

// Says that each counterpart points back, and that counterparts are in the same order.
pub spec fn are_counterparts(counterparts: [Size?], back: [Size?]) -> Bool {
  every at: Size {
    if entry(counterparts, at) is some(counterpart) {
      entry(back, counterpart) == at and every later: Size {
        if later > at and entry(counterparts, later) is some(its) { its > counterpart }
      }
    }
  }
}

pub spec fn Side.mirrors(self, other: Side) -> Bool {
  are_counterparts(@exchange_counterparts, other.exchange_counterparts)
    and are_counterparts(@core_counterparts, other.core_counterparts)
    and every exchange: Size {
      every core in choices_of(@choices, exchange) {
        if @exchange_counterpart(exchange) is some(taker)
            and @core_counterpart(core) is some(counterpart) {
          choices_of(other.choices, taker).has(counterpart)
        }
      }
    }
}

// Says that each of the group's cores that's held on this side is held by a counterpart on the
// other.
pub spec fn Side.carries(self, holders: SpecMap<Size, Size>, theirs: SpecMap<Size, Size>) -> Bool {
  every core: Size {
    if @core_counterpart(core) is some(counterpart) {
      if holders.get(core) is some(holder) {
        @exchange_counterpart(holder) is some(its) and theirs.get(counterpart) == its
      } else {
        not theirs.has(counterpart)
      }
    }
  }
}

// One side, as an exchange begins its turn.
spec data Stage { side: Side, turns: Size }

spec fn Stage.state(self) -> State { after(@side.choices, @turns) }

// Says that nobody in the group picks or holds a core outside it, nor the other way around.
spec fn Stage.is_closed(self) -> Bool {
  (every mover: Size {
    if mover <= @turns and entry(@side.sure, mover) is none and @state().pick(mover) is some(core) {
      not is_sure_core(@side.sure, core)
        and (@side.exchange_counterpart(mover) is none) == (@side.core_counterpart(core) is none)
    }
  })
    and every core: Size {
      if @state().holders.get(core) is some(holder) {
        holder < @turns
          and if not is_sure_core(@side.sure, core) {
            entry(@side.sure, holder) is none
              and (@side.exchange_counterpart(holder) is none)
                == (@side.core_counterpart(core) is none)
          }
      }
    }
}

proof fn stage_is_closed(stage: Stage) {
  require stage.side.is_apart()
  claim stage.is_closed()

  sure_cores_stay(stage.side.choices, stage.side.sure, stage.turns)
  holders_chose_their_cores(stage.side.choices, stage.turns)
  unsure_picks_unsure(stage.state(), stage.side.sure, stage.turns)
}

spec fn Stage.leads_to(self, other: Stage) -> Bool {
  @side.is_apart()
    and @side.mirrors(other.side)
    and @side.carries(@state().holders, other.state().holders)
}

proof fn pick_has_counterpart(a: Stage, mover: Size) {
  require a.side.is_apart(), mover <= a.turns, a.side.exchange_counterpart(mover) is not none
  claim if a.state().pick(mover) is some(core) {
    a.side.core_counterpart(core) is not none
      and if a.state().holders.get(core) is some(holder) {
        holder < a.turns and a.side.exchange_counterpart(holder) is not none
      }
  }

  stage_is_closed(a)
}

proof fn counterpart_is_as_easy_to_free(a: Stage, b: Stage, core: Size, counterpart: Size) {
  require a.leads_to(b),
    a.side.core_counterpart(core) == counterpart,
    a.state().is_within_reach(core)
  claim b.state().is_within_reach(counterpart)
    and b.state().moves_to_free(counterpart) <= a.state().moves_to_free(core)
  decreases a.state().moves_to_free(core)

  holder_moves_next(b.state(), counterpart)
  if a.state().holders.get(core) is some(holder) {
    holders_chose_their_cores(a.side.choices, a.turns)
    pick_has_counterpart(a, holder)
    if a.state().pick(holder) is some(next)
        and a.side.core_counterpart(next) is some(next_counterpart) {
      counterpart_is_as_easy_to_free(a, b, next, next_counterpart)
    }
  }
}

proof fn counterpart_picks_counterpart(a: Stage, b: Stage, mover: Size, counterpart: Size) {
  require a.leads_to(b),
    b.leads_to(a),
    a.side.exchange_counterpart(mover) == counterpart,
    mover <= a.turns,
    counterpart <= b.turns
  claim if a.state().pick(mover) is some(core) {
    a.side.core_counterpart(core) is some(its) and b.state().pick(counterpart) == its
  }

  pick_has_counterpart(a, mover)
  pick_has_counterpart(b, counterpart)
  if a.state().pick(mover) is some(core) and a.side.core_counterpart(core) is some(its) {
    counterpart_is_as_easy_to_free(a, b, core, its)
    prove choices_of(b.side.choices, counterpart).has(its)
    if b.state().pick(counterpart) is some(theirs)
        and b.side.core_counterpart(theirs) is some(back) {
      counterpart_is_as_easy_to_free(b, a, theirs, back)
      prove choices_of(a.side.choices, mover).has(back)
    }
  }
}

proof fn counterparts_move_alike(a: Stage, b: Stage, mover: Size, counterpart: Size) {
  require a.leads_to(b),
    b.leads_to(a),
    a.side.exchange_counterpart(mover) == counterpart,
    mover <= a.turns,
    counterpart <= b.turns
  claim a.side.carries(a.state().holders_after(mover), b.state().holders_after(counterpart))
  decreases if a.state().pick(mover) is some(picked) { a.state().moves_to_free(picked) } else { 0 }

  counterpart_picks_counterpart(a, b, mover, counterpart)
  counterpart_picks_counterpart(b, a, counterpart, mover)
  pick_has_counterpart(a, mover)
  pick_has_counterpart(b, counterpart)
  if a.state().pick(mover) is some(core)
      and a.state().holders.get(core) is some(holder)
      and a.side.exchange_counterpart(holder) is some(its) {
    holder_moves_next(a.state(), core)
    counterparts_move_alike(a, b, holder, its)
  }
}

proof fn outsider_changes_nothing(a: Stage) {
  require a.side.is_apart(), a.side.exchange_counterpart(a.turns) is none

  spec now = a.state().holders_after(a.turns)
  claim every core: Size {
    a.side.core_counterpart(core) is none or now.get(core) == a.state().holders.get(core)
  } by {
    stage_is_closed(a)
    if entry(a.side.sure, a.turns) is some(own) {
      sure_cores_stay(a.side.choices, a.side.sure, a.turns)
      sure_core_is_picked(a.state(), a.side.sure, a.turns, own)
    } else {
      moves_stay_within(
        a.state(),
        a.turns,
        core,
        member => member <= a.turns
          and entry(a.side.sure, member) is none
          and a.side.exchange_counterpart(member) is none,
      )
    }
  }
}

pub proof fn counterparts_get_counterparts(a: Side, a_turns: Size, b: Side, b_turns: Size) {
  require a.is_apart(), b.is_apart(), a.mirrors(b), b.mirrors(a)
  require every exchange: Size {
    if a.exchange_counterpart(exchange) is some(counterpart) {
      (exchange < a_turns) == (counterpart < b_turns)
    }
  }

  claim a.carries(after(a.choices, a_turns).holders, after(b.choices, b_turns).holders)
  claim b.carries(after(b.choices, b_turns).holders, after(a.choices, a_turns).holders)
  decreases a_turns + b_turns

  a_last = Stage { side: a, turns: Size(max(a_turns - 1, 0)) }
  b_last = Stage { side: b, turns: Size(max(b_turns - 1, 0)) }
  if a_turns > 0 and a.exchange_counterpart(a_last.turns) is none {
    counterparts_get_counterparts(a, a_last.turns, b, b_turns)
    outsider_changes_nothing(a_last)
  } else if b_turns > 0 and b.exchange_counterpart(b_last.turns) is none {
    counterparts_get_counterparts(a, a_turns, b, b_last.turns)
    outsider_changes_nothing(b_last)
  } else if a_turns > 0 or b_turns > 0 {
    counterparts_get_counterparts(a, a_last.turns, b, b_last.turns)
    counterparts_move_alike(a_last, b_last, a_last.turns, b_last.turns)
    counterparts_move_alike(b_last, a_last, b_last.turns, a_last.turns)
  }
}
