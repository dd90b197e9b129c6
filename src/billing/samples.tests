// A contract and a core that keeps its promises, for tests to vary.

import time { Date }
import ./bills { Bill }
import ./cores { Core, Inspection }
import ./exchanges { Component, Exchange, IfMissing }
import ./life { Promise, Reading }
import ./names { CoreId, ExchangeId, Name }

// Day 1 is January 1, 2027.
pub fn day(number: Int) -> Date {
  Date { year: 2026, month: 12, day: 31 }.plus_days(number) else panic("that's past the calendar")
}

pub fn pump_exchange(id: Str = "X1") -> Exchange {
  Exchange {
    id: ExchangeId(id),
    customer: "Aero",
    accepted_models: ["P-1", "P-2"],
    opened: day(1),
    due: day(30),
    cutoff: day(90),
    exchange_price: 10_000,
    outright_price: 40_000,
    deposit: 15_000,
    late_fee_per_day: 100,
    damage_charge: 2500,
    hours_per_cycle: 2,
    paperwork: Map.of_pairs([("trace", :reject), ("tag", :charge(300))]),
    components: Map.of_pairs([
      (
        "rotor",
        Component { price: 12_000, life: Promise { hours: 3000, cycles: 2000, value: 9000 } },
      ),
      ("cover", Component { price: 450 }),
    ]),
  }
}

pub fn as_promised() -> Inspection {
  Inspection {
    model: "P-1",
    condition: :repairable,
    paperwork: ["trace", "tag"],
    components: Map.of_pairs([
      ("rotor", Reading { hours: 3000, cycles: 2000, is_documented: true }),
      ("cover", Reading {}),
    ]),
  }
}

pub fn pump_core(id: Str = "C1", received: Int = 20) -> Core {
  Core { id: CoreId(id), customer: "Aero", received: day(received), inspection: as_promised() }
}

// An outright bill for an exchange that has since left the book.
pub fn past_bill(id: Str, customer: Name = "Aero") -> Bill {
  bills.outright(Exchange { ..pump_exchange(id), customer }, day(91))
}
