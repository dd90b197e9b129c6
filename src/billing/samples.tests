// A contract and a core that keeps its promises, for tests to vary.

import time { Date }
import ./bills { Bill }
import ./cores { Core, Inspection }
import ./exchanges { Component, Exchange, IfMissing }
import ./ledgers { Ledger }
import ./life { Promise, Reading }
import ./names { CoreId, ExchangeId, Name }

// Day 1 is January 1, 2027.
pub fn day(number: Int) -> Date {
  Date { year: 2026, month: 12, day: 31 }.plus_days(number) else panic("that's past the calendar")
}

pub fn pump_exchange(id: Str = "X1") -> Exchange {
  Exchange {
    id: ExchangeId(id),
    customer: "Aero",
    accepted_models: ["P-1", "P-2"],
    opened: day(1),
    due: day(30),
    cutoff: day(90),
    exchange_price: 10_000,
    outright_price: 40_000,
    deposit: 15_000,
    late_fee_per_day: 100,
    damage_charge: 2500,
    hours_per_cycle: 2,
    paperwork: Map.of_pairs([("trace", :reject), ("tag", :charge(300))]),
    components: Map.of_pairs([
      (
        "rotor",
        Component { price: 12_000, life: Promise { hours: 3000, cycles: 2000, value: 9000 } },
      ),
      ("cover", Component { price: 450 }),
    ]),
  }
}

pub fn x1() -> Exchange { pump_exchange("X1") }
pub fn x1_and_x2() -> List<Exchange> { [x1(), pump_exchange("X2")] }

pub fn as_promised() -> Inspection {
  Inspection {
    model: "P-1",
    condition: :repairable,
    paperwork: ["trace", "tag"],
    components: Map.of_pairs([
      ("rotor", Reading { hours: 3000, cycles: 2000, is_documented: true }),
      ("cover", Reading {}),
    ]),
  }
}

pub fn pump_core(id: Str = "C1", received: Int = 20) -> Core {
  Core { id: CoreId(id), customer: "Aero", received: day(received), inspection: as_promised() }
}

pub fn naming(core: Core, exchange: Str) -> Core { Core { ..core, exchange: ExchangeId(exchange) } }
pub fn uninspected(core: Core) -> Core { Core { ..core, inspection: none } }

// A bill of day 25 that releases all of the deposit.
pub fn closing_bill(exchange: Str = "X1", core: Str = "C1") -> Bill {
  bills.for_core(pump_exchange(exchange), pump_core(core), as_promised(), day(25))
}

// An outright bill for an exchange that has since left the book.
pub fn past_bill(id: Str, customer: Name = "Aero") -> Bill {
  bills.outright(Exchange { ..pump_exchange(id), customer }, day(91))
}

// C1 closed X1 on day 25, which released all 15,000. That bill was cancelled on day 26.
pub fn with_cancelled_bill() -> Ledger {
  var ledger = Ledger.of([closing_bill()])
  _ = ledger.cancel("X1", day(26), "Wrong core")
  ledger
}
