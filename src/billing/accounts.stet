// Decides what becomes of one customer's open exchanges, given the cores that it has sent back.

import time { Date }
import ./cores { Core }
import ./eligibility
import ./exchanges { Exchange }
import ./matching
import ./names { CoreId, ExchangeId }
import ./waiting

// Both lists are in order of precedence, so the order of the input never changes a bill.
pub type Account {
  pub readonly exchanges: List<Exchange>,  // the earliest due first
  pub readonly cores: List<Core>,  // those that name an exchange, then the earliest received
}
  claim are_exchanges_in_order(@exchanges) and are_cores_in_order(@cores)

pub spec fn is_served_before(exchange: Exchange, other: Exchange) -> Bool {
  exchange.due < other.due or (exchange.due == other.due and Str(exchange.id) < Str(other.id))
}

pub spec fn comes_before(core: Core, other: Core) -> Bool {
  if (core.exchange is none) != (other.exchange is none) { return other.exchange is none }
  core.received < other.received
    or (core.received == other.received and Str(core.id) < Str(other.id))
}

pub spec fn are_exchanges_in_order(exchanges: [Exchange]) -> Bool {
  exchanges.all_distinct(exchange => exchange.id)
    and exchanges.strictly_sorted((a, b) => is_served_before(a, b))
}

pub spec fn are_cores_in_order(cores: [Core]) -> Bool {
  cores.all_distinct(core => core.id) and cores.strictly_sorted((a, b) => comes_before(a, b))
}

pub type Outcome =
  | close_with(CoreId)
  | hold_with(CoreId)  // this core would close it, but an inspection could change that
  | bill_outright
  | stay_open

pub fn Account.new(take open: List<Exchange>, take unused: List<Core>) -> Account {
  proved require open.all_distinct(exchange => exchange.id) and unused.all_distinct(core => core.id)
  claim is_permutation(result.exchanges, open) and is_permutation(result.cores, unused)

  open.sort_by(exchange => (exchange.due.day_number(), Str(exchange.id)))
  unused.sort_by(core => (core.exchange is none, core.received.day_number(), Str(core.id)))
  Account { exchanges: open, cores: unused }
}

pub fn Account.outcomes(self, today: Date) -> List<(ExchangeId, Outcome)> {
  choices = @exchanges.map(exchange => @choices(exchange))
  assigned = matching.assign(choices, @cores.size)
  must_wait = waiting.must_wait(@exchanges, @cores, today)

  List.filled_by(@exchanges.size, at => {
    outcome: Outcome = match assigned[at] {
      some(core) if must_wait[at] => :hold_with(@cores[core].id)
      some(core) => :close_with(@cores[core].id)
      none if must_wait[at] or today <= @exchanges[at].cutoff => :stay_open
      none => :bill_outright
    }

    (@exchanges[at].id, outcome)
  })
}

// Lists the cores that could close an exchange. If any of them names it, the rest are left for
// other exchanges, since that one has nowhere else to go.
fn Account.choices(self, exchange: Exchange) -> List<Size> {
  var named = List<Size>(), unnamed = List<Size>()
  for at, core in @cores {
    if core.inspection is some(inspection)
        and eligibility.refusal(exchange, core, inspection) is none {
      if core.exchange is none { unnamed.push(at) } else { named.push(at) }
    }
  }

  if named.is_empty() { unnamed } else { named }
}
