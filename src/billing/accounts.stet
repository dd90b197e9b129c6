// Decides what becomes of one customer's open exchanges, given the cores that it has sent back.

import time { Date }
import ./cores { Core }
import ./eligibility
import ./exchanges { Exchange }
import ./matching
import ./names { CoreId, ExchangeId }

// Both lists are in order of precedence, so the order of the input never changes a bill.
pub type Account {
  pub readonly exchanges: List<Exchange>,  // the earliest due first
  pub readonly cores: List<Core>,          // the earliest received first
}

pub type Outcome =
  | close_with(CoreId)
  | hold_with(CoreId)  // this core would close it, but one that isn't inspected yet comes first
  | bill_outright
  | stay_open

pub fn Account.new(take open: List<Exchange>, take unused: List<Core>) -> Account {
  open.sort_by(exchange => (exchange.due.day_number(), Str(exchange.id)))
  unused.sort_by(core => (core.received.day_number(), Str(core.id)))
  Account { exchanges: open, cores: unused }
}

pub fn Account.outcomes(self, today: Date) -> List<(ExchangeId, Outcome)> {
  choices = @exchanges.map(exchange => @choices(exchange))
  assigned = matching.assign(choices, @cores.size)

  var is_held = List.filled(@cores.size, false)
  for at, exchange in @exchanges {
    if assigned[at] is some(core) { is_held[core] = must_wait(exchange, @cores[core], @cores) }
  }

  List.filled_by(@exchanges.size, at => {
    outcome: Outcome = match assigned[at] {
      some(core) if is_held[core] => :hold_with(@cores[core].id)
      some(core) => :close_with(@cores[core].id)
      // A held core may turn out not to be needed where it is.
      none if choices[at].any(core => is_held[core]) => :stay_open
      none => if is_forfeit(@exchanges[at], @cores, today) { :bill_outright } else { :stay_open }
    }

    (@exchanges[at].id, outcome)
  })
}

// Lists the cores that could close an exchange. If any of them names it, the rest are left for
// other exchanges, since that one has nowhere else to go.
fn Account.choices(self, exchange: Exchange) -> List<Size> {
  var named = List<Size>(), unnamed = List<Size>()
  for at, core in @cores {
    if core.inspection is some(inspection)
        and eligibility.refusal(exchange, core, inspection) is none {
      if core.exchange is none { unnamed.push(at) } else { named.push(at) }
    }
  }

  if named.is_empty() { unnamed } else { named }
}

// Says whether an exchange that has no core is out of chances to get one.
fn is_forfeit(exchange: Exchange, cores: [Core], today: Date) -> Bool {
  today > exchange.cutoff and not cores.any(core => may_yet_close(core, exchange))
}

// A bill is final, so it waits for a core that would come before the chosen one. Otherwise a slow
// inspection could cost the airline a late fee.
fn must_wait(exchange: Exchange, chosen: Core, cores: [Core]) -> Bool {
  cores.any(core => may_yet_close(core, exchange) and comes_before(core, chosen))
}

fn may_yet_close(core: Core, exchange: Exchange) -> Bool {
  core.inspection is none and eligibility.delivery_refusal(exchange, core) is none
}

// A core that names its exchange comes before one that doesn't, and then the earlier one does.
fn comes_before(core: Core, other: Core) -> Bool {
  if core.exchange != other.exchange {
    core.exchange is not none
  } else {
    core.received < other.received
  }
}
