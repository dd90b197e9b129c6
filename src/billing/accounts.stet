// Decides what becomes of one customer's open exchanges, given the cores that it has sent back.

import time { Date }
import ./cores { Core }
import ./eligibility
import ./exchanges { Exchange }
import ./matching
import ./names { CoreId, ExchangeId }
import ./turns { Side }
import ./waiting { Offers }

part proofs/accounts, proofs/inspections

// Both lists are in order of precedence, so the order of the input never changes a bill.
pub type Account {
  pub readonly exchanges: List<Exchange>,  // the earliest due first
  pub readonly cores: List<Core>,  // those that name an exchange, then the earliest received
}
  claim are_exchanges_in_order(@exchanges) and are_cores_in_order(@cores)

pub spec fn is_served_before(exchange: Exchange, other: Exchange) -> Bool {
  exchange.due < other.due or (exchange.due == other.due and Str(exchange.id) < Str(other.id))
}

pub spec fn comes_before(core: Core, other: Core) -> Bool {
  if (core.exchange is none) != (other.exchange is none) { return other.exchange is none }
  core.received < other.received
    or (core.received == other.received and Str(core.id) < Str(other.id))
}

pub spec fn are_exchanges_in_order(exchanges: [Exchange]) -> Bool {
  exchanges.all_distinct(exchange => exchange.id)
    and exchanges.strictly_sorted((a, b) => is_served_before(a, b))
}

pub spec fn are_cores_in_order(cores: [Core]) -> Bool {
  cores.all_distinct(core => core.id) and cores.strictly_sorted((a, b) => comes_before(a, b))
}

pub type Outcome =
  | close_with(CoreId)
  | hold_with(CoreId)  // this core would close it, but an inspection could change that
  | bill_outright
  | stay_open

pub fn Account.new(take open: List<Exchange>, take unused: List<Core>) -> Account {
  proved require open.all_distinct(exchange => exchange.id) and unused.all_distinct(core => core.id)
  claim is_permutation(result.exchanges, open) and is_permutation(result.cores, unused)
  claim never panics
  claim terminates

  open.sort_by(exchange => (exchange.due.day_number(), Str(exchange.id)))
  unused.sort_by(core => (core.exchange is none, core.received.day_number(), Str(core.id)))
  Account { exchanges: open, cores: unused }
}

// Says that an exchange takes this core, and that if the core names none, no other names it.
pub spec fn Account.is_choice(self, exchange: Exchange, core: Core) -> Bool {
  eligibility.can_close(exchange, core)
    and (core.exchange is not none or every other in @cores {
      other.exchange is none or not eligibility.can_close(exchange, other)
    })
}

pub spec fn Account.all_choices(self) -> [List<Size>] {
  opaque

  claim result.size == @exchanges.size and turns.are_ascending(result)
  claim every at, own in result {
    every core: Size {
      own.has(core) == (core < @cores.size and @is_choice(@exchanges[at], @cores[core]))
    }
  }

  @exchanges.map(exchange => @choices_among(exchange, @cores.size))
}

pub spec fn Account.choices_among(self, exchange: Exchange, count: Size) -> [Size] {
  require count <= @cores.size
  claim result.strictly_sorted((a, b) => a < b)
  claim every core: Size {
    result.has(core) == (core < count and @is_choice(exchange, @cores[core]))
  }

  if count == 0 { return [] }
  last = Size(count - 1)
  @choices_among(exchange, last) + if @is_choice(exchange, @cores[last]) { [last] } else { [] }
}

// The exchange that the matching gives a core to. Uninspected cores are left out.
pub spec fn Account.holder_of(self, core: Size) -> Size? {
  turns.after(@all_choices(), @exchanges.size).holders.get(core)
}

// The core that the matching gives the exchange at this position.
pub spec fn Account.core_for(self, at: Size) -> CoreId? {
  opaque
  @cores[try range_list(0, @cores.size).find_where(core => @holder_of(Size(core)) == at)].id
}

// Says that an outcome has the core that the matching gives its exchange, and that it waits only if
// an inspection is awaited, or for a core until the cutoff.
pub spec fn Account.is_due(self, at: Size, outcome: Outcome, today: Date) -> Bool {
  require at < @exchanges.size

  may_wait = waiting.awaits_inspection(@exchanges, @cores)
  match outcome {
    :close_with(core) => @core_for(at) == core
    :hold_with(core) => @core_for(at) == core and may_wait
    :bill_outright => @core_for(at) is none and today > @exchanges[at].cutoff
    :stay_open => @core_for(at) is none and (today <= @exchanges[at].cutoff or may_wait)
  }
}

// Says that each core that an exchange might have taken is closing another.
pub spec fn Account.has_no_core_left(self, exchange: Exchange, outcomes: [Outcome]) -> Bool {
  every core in @cores {
    if eligibility.might_close(exchange, core) { outcomes.has(:close_with(core.id)) }
  }
}

pub spec fn Account.allows(self, outcomes: [Outcome], today: Date) -> Bool {
  opaque
  outcomes.size == @exchanges.size and every at, exchange in @exchanges {
    is_idle = outcomes[at] is :stay_open and not waiting.awaits_inspection(@exchanges, @cores)
    @is_due(Size(at), outcomes[at], today)
      and if outcomes[at] is :bill_outright or is_idle { @has_no_core_left(exchange, outcomes) }
  }
}

// Says that this is the same account, except that more of its cores may have been inspected.
pub spec fn Account.follows(self, earlier: Account) -> Bool {
  identical(@exchanges, earlier.exchanges)
    and @cores.size == earlier.cores.size
    and every at, core in earlier.cores { cores.is_same_return(@cores[at], core) }
}

pub spec fn is_billed(outcome: Outcome) -> Bool { outcome is :close_with(_) | :bill_outright }

// Says that this is what's left of an account once the bills for these outcomes have been issued.
pub spec fn Account.is_left_of(self, whole: Account, outcomes: [Outcome]) -> Bool {
  outcomes.size == whole.exchanges.size
    and (every left in @exchanges {
      any exchange in whole.exchanges { identical(left, exchange) }
    })
    and (every left in @cores {
      any core in whole.cores { identical(left, core) }
    })
    and (every at, exchange in whole.exchanges {
      @exchanges.any(left => left.id == exchange.id) == not is_billed(outcomes[at])
    })
    and every core in whole.cores {
      @cores.any(left => left.id == core.id) == not outcomes.has(:close_with(core.id))
    }
}

// Says that, whatever the inspectors go on to find, each exchange that's billed now would have got
// the same core then, and each of the others still gets the core that it would have.
pub spec fn Account.withstands_inspections(self, outcomes: [Outcome]) -> Bool {
  opaque
  every later: Account {
    if later.follows(self) and outcomes.size == @exchanges.size {
      (every at, _ in @exchanges {
        if is_billed(outcomes[at]) { later.core_for(Size(at)) == @core_for(Size(at)) }
      })
        and every rest: Account {
          if rest.is_left_of(later, outcomes) { rest.pairs_as(later) }
        }
    }
  }
}

// Says that each exchange here gets the same core as it does in the other account.
pub spec fn Account.pairs_as(self, other: Account) -> Bool {
  every at, exchange in @exchanges {
    every there, same in other.exchanges {
      if same.id == exchange.id { @core_for(Size(at)) == other.core_for(Size(there)) }
    }
  }
}

pub fn Account.outcomes(self, today: Date) -> List<(ExchangeId, Outcome)> {
  proved require @exchanges.size < 1 << 32 and every core in @cores { core.received <= today }
  claim never panics
  claim result.size == @exchanges.size
    and every at, exchange in @exchanges { result[at].0 == exchange.id }
  claim @allows(result.map(each => each.1), today)
  claim @withstands_inspections(result.map(each => each.1))

  choices = @exchanges.map(exchange => @choices(exchange))
  assigned = matching.assign(choices, @cores.size)
  proof assigned_are_cores_for(self, assigned)
  must_wait = waiting.must_wait(@exchanges, @cores, today)

  outcomes = List.filled_by(@exchanges.size, at => {
    outcome: Outcome = match assigned[at] {
      some(core) if must_wait[at] => :hold_with(@cores[core].id)
      some(core) => :close_with(@cores[core].id)
      none if must_wait[at] or today <= @exchanges[at].cutoff => :stay_open
      none => :bill_outright
    }

    (@exchanges[at].id, outcome)
  })

  proof outcomes_are_allowed(self, today, must_wait, outcomes.map(each => each.1))
  outcomes
}

// Lists the cores that could close an exchange. If any of them names it, the rest are left for
// other exchanges, since that one has nowhere else to go.
fn Account.choices(self, exchange: Exchange) -> List<Size> {
  claim identical(result, @choices_among(exchange, @cores.size))

  spec is_named = any core in @cores {
    core.exchange is not none and eligibility.can_close(exchange, core)
  }

  var named = List<Size>(), unnamed = List<Size>()
  for at, core in @cores {
    invariant identical(if is_named { named } else { unnamed }, @choices_among(exchange, at))
    invariant named.is_empty() == every earlier in 0..at {
      @cores[earlier].exchange is none or not eligibility.can_close(exchange, @cores[earlier])
    }

    if core.inspection is some(inspection)
        and eligibility.refusal(exchange, core, inspection) is none {
      if core.exchange is none { unnamed.push(at) } else { named.push(at) }
    }
  }

  if named.is_empty() { unnamed } else { named }
}
