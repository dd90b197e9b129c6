import ./cores { Core, Inspection }
import ./exchanges { Exchange }
import ./samples { as_promised, day, pump_core, pump_exchange }

fn Settlement.pairs(self) -> List<(ExchangeId, CoreId?)> {
  @bills.map(bill => (bill.exchange, bill.core))
}

test "a core closes one exchange, however often the book is settled" {
  book = Book.of([pump_exchange("X1"), pump_exchange("X2")], [pump_core("C1")])
  var ledger = Ledger.new()

  first = settle(book, edit ledger, day(25))
  expect first.pairs() == [("X1", "C1")] and first.still_open == ["X2"]

  again = settle(book, edit ledger, day(90))
  expect again.bills == [] and again.still_open == ["X2"]

  last = settle(book, edit ledger, day(91))
  expect last.pairs() == [("X2", none)] and last.still_open == []
  expect ledger.bills.values() == first.bills + last.bills
}

test "a core that's entered after the final bill doesn't change it" {
  var ledger = Ledger.new()
  first = settle(Book.of([pump_exchange()], []), edit ledger, day(91))
  expect settle(Book.of([pump_exchange()], [pump_core()]), edit ledger, day(92)).bills == []
  expect ledger.bills.values() == first.bills
}

test "customers don't share cores" {
  other = Exchange { ..pump_exchange("X0"), customer: "Borealis" }
  stranger = Core { ..pump_core("C0"), customer: "Cirrus" }
  var ledger = Ledger.new()
  expect settle(Book.of([other, pump_exchange()], [stranger, pump_core()]), edit ledger, day(25))
      .pairs()
    == [("X1", "C1")]
}

test "a core that's dated after the settlement stops it" {
  book = Book.of([pump_exchange()], [pump_core("C1", 20), pump_core("C2", 26)])
  var ledger = Ledger.new()
  expect settle(book, edit ledger, day(25)) fails CoreFromTheFuture { core: "C2" }
  expect ledger.bills.is_empty()
  expect settle(book, edit ledger, day(26)).bills.size == 1
}

test "each core gets a verdict, until it has closed an exchange" {
  scrap = Inspection { ..as_promised(), condition: :beyond_repair }
  book = Book.of(
    [pump_exchange("X1"), pump_exchange("X2"), pump_exchange("X3")],
    [
      Core { ..pump_core("C1", 10), inspection: scrap },
      pump_core("C2", 30),
      pump_core("C3", 31),
      Core { ..pump_core("C4", 32), inspection: none },
      pump_core("C5", 33),
      Core { ..pump_core("C6"), customer: "Cirrus" },
    ],
  )

  var ledger = Ledger.new()
  expect settle(book, edit ledger, day(40)).verdicts == [
    Verdict { core: "C1", exchange: "X1", decision: :rejected(:ineligible(:beyond_repair)) },
    Verdict { core: "C2", exchange: "X1", decision: :accepted },
    Verdict { core: "C3", exchange: "X2", decision: :surcharged },
    Verdict { core: "C4", exchange: none, decision: :awaiting_inspection },
    Verdict { core: "C5", exchange: "X3", decision: :held },
    Verdict { core: "C6", exchange: none, decision: :rejected(:no_open_exchange) },
  ]

  expect settle(book, edit ledger, day(41)).verdicts.map(verdict => verdict.core)
    == ["C1", "C4", "C5", "C6"]
}
