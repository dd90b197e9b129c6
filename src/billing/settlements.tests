import ./cores { Core, Inspection }
import ./exchanges { Exchange }
import ./life { Hours, Promise }
import ./samples {
  as_promised, day, naming, past_bill, pump_core, pump_exchange, uninspected, with_cancelled_bill,
  x1,
}

fn Settlement.billed_pairs(self) -> List<(ExchangeId, CoreId?)> {
  @bills.map(bill => (bill.exchange, bill.core))
}

fn Settlement.held_pairs(self) -> List<(ExchangeId?, CoreId)> {
  @verdicts
    .filter(verdict => verdict.decision is :held)
    .map(verdict => (verdict.exchange, verdict.core))
}

test "a core closes one exchange, however often the book is settled" {
  book = Book.of([pump_exchange("X1"), pump_exchange("X2")], [pump_core("C1")])
  var ledger = Ledger.new()

  first = settle(book, edit ledger, day(25))
  expect first.billed_pairs() == [("X1", "C1")] and first.still_open == ["X2"]

  again = settle(book, edit ledger, day(90))
  expect again.bills == [] and again.still_open == ["X2"]

  last = settle(book, edit ledger, day(91))
  expect last.billed_pairs() == [("X2", none)] and last.still_open == []
  expect ledger.standing_bills() == first.bills + last.bills
}

test "a core that's entered after the final bill doesn't change it" {
  var ledger = Ledger.new()
  first = settle(Book.of([pump_exchange()], []), edit ledger, day(91))
  expect settle(Book.of([pump_exchange()], [pump_core()]), edit ledger, day(92)).bills == []
  expect ledger.standing_bills() == first.bills
}

test "customers don't share cores" {
  other = Exchange { ..pump_exchange("X0"), customer: "Borealis" }
  stranger = Core { ..pump_core("C0"), customer: "Cirrus" }
  var ledger = Ledger.of([past_bill("X9", "Cirrus")])
  expect settle(Book.of([other, pump_exchange()], [stranger, pump_core()]), edit ledger, day(25))
      .billed_pairs()
    == [("X1", "C1")]
}

test "each core gets a verdict, until it has closed an exchange" {
  scrap = Inspection { ..as_promised(), condition: :beyond_repair }
  book = Book.of(
    [pump_exchange("X1"), pump_exchange("X2"), pump_exchange("X3")],
    [
      Core { ..pump_core("C1", 10), inspection: scrap },
      pump_core("C2", 30),
      pump_core("C3", 31),
      uninspected(pump_core("C4", 32)),
      pump_core("C5", 33),
      Core { ..pump_core("C6"), customer: "Cirrus" },
    ],
  )

  var ledger = Ledger.of([past_bill("X9", "Cirrus")])
  expect settle(book, edit ledger, day(40)).verdicts == [
    Verdict { core: "C1", exchange: "X1", decision: :rejected(:ineligible(:beyond_repair)) },
    Verdict { core: "C2", exchange: "X1", decision: :accepted },
    Verdict { core: "C3", exchange: "X2", decision: :surcharged },
    Verdict { core: "C4", exchange: none, decision: :awaiting_inspection },
    Verdict { core: "C5", exchange: "X3", decision: :held },
    Verdict { core: "C6", exchange: none, decision: :rejected(:no_open_exchange) },
  ]

  expect settle(book, edit ledger, day(41)).verdicts.map(verdict => verdict.core)
    == ["C1", "C4", "C5", "C6"]
}

// X2 is due after X1.
fn later_x2() -> Exchange { Exchange { ..pump_exchange("X2"), due: day(36) } }

// X1 promises a rotor with 3,000 hours, and X2 one with 1,000.
fn long_and_short_life() -> List<Exchange> {
  var short = later_x2()
  short.components["rotor"].life = Promise { hours: 1000, value: 9000 }
  [x1(), short]
}

fn Core.with_rotor_hours(self, hours: Hours) -> Core {
  var inspection = as_promised()
  inspection.components["rotor"].hours = hours
  Core { ..self, inspection }
}

test "of two cores in one shipment, the second waits for the first one's inspection" {
  c1 = pump_core("C1", 10)
  c2 = pump_core("C2", 10).with_rotor_hours(1000)
  var ledger = Ledger.new()

  first = settle(Book.of(long_and_short_life(), [uninspected(c1), c2]), edit ledger, day(12))
  expect first.billed_pairs() == [] and first.held_pairs() == [("X1", "C2")]

  later = settle(Book.of(long_and_short_life(), [c1, c2]), edit ledger, day(15))
  expect later.billed_pairs() == [("X1", "C1"), ("X2", "C2")]
  expect later.bills.all(bill => bill.total == 10_000)
}

test "the first core of a shipment, or one that names its exchange, doesn't wait for the other" {
  c1 = pump_core("C1", 10)
  c2 = pump_core("C2", 10).with_rotor_hours(1000)
  var ledger = Ledger.new()
  expect settle(Book.of(long_and_short_life(), [c1, uninspected(c2)]), edit ledger, day(12))
      .billed_pairs()
    == [("X1", "C1")]

  ledger = Ledger.new()
  book = Book.of(long_and_short_life(), [uninspected(c1), naming(c2, "X2")])
  expect settle(book, edit ledger, day(12)).billed_pairs() == [("X2", "C2")]
}

test "an exchange that takes two models waits for a later core that would free its first" {
  sold: List<Exchange> = [x1(), Exchange { ..later_x2(), accepted_models: ["P-1"] }]
  c1 = pump_core("C1", 10)
  c2 = Core { ..pump_core("C2", 12), inspection: Inspection { ..as_promised(), model: "P-2" } }
  var ledger = Ledger.new()

  first = settle(Book.of(sold, [c1, uninspected(c2)]), edit ledger, day(15))
  expect first.billed_pairs() == [] and first.held_pairs() == [("X1", "C1")]

  later = settle(Book.of(sold, [c1, c2]), edit ledger, day(91))
  expect later.billed_pairs() == [("X1", "C2"), ("X2", "C1")]
  expect later.bills.all(bill => bill.total == 10_000)
}

test "naming a held core's exchange releases it, and may leave another exchange without a core" {
  sold: List<Exchange> = [x1(), Exchange { ..later_x2(), accepted_models: ["P-1"] }]
  c1 = naming(pump_core("C1", 10), "X1")
  c2 = Core { ..pump_core("C2", 12), inspection: Inspection { ..as_promised(), model: "P-2" } }
  var ledger = Ledger.new()
  expect settle(Book.of(sold, [c1, uninspected(c2)]), edit ledger, day(15)).billed_pairs()
    == [("X1", "C1")]
  expect settle(Book.of(sold, [c1, c2]), edit ledger, day(91)).billed_pairs() == [("X2", none)]
}

test "an uninspected core that names one exchange holds up the next, which may get an earlier core" {
  returned: List<Core> = [
    pump_core("C1", 10),
    pump_core("C2", 41),
    uninspected(naming(pump_core("C3", 20), "X1")),
  ]

  var ledger = Ledger.new()
  first = settle(Book.of([x1(), later_x2()], returned), edit ledger, day(46))
  expect first.billed_pairs() == [] and first.held_pairs() == [("X1", "C1"), ("X2", "C2")]
  expect first.still_open == ["X1", "X2"]
}

test "a cancelled bill's core may close another exchange, and its own is billed in a later run" {
  book = Book.of([x1(), later_x2()], [naming(pump_core(), "X2")])
  var ledger = with_cancelled_bill()
  first = settle(book, edit ledger, day(26))
  expect first.billed_pairs() == [("X2", "C1")] and first.still_open == ["X1"]
  expect first.bills[0].carried_over() is none and first.bills[0].deposit_released == 15_000

  last = settle(book, edit ledger, day(91)).bills[0]
  expect last.carried_over() == CarryOver { note: 1, released: 15_000 }
  expect last.deposit == 0 and last.balance_due == 30_000
}
