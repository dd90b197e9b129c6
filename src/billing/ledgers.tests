import ./samples { as_promised, day, pump_core, pump_exchange }

fn closed(exchange: Str, core: Str) -> Bill {
  bills.for_core(pump_exchange(exchange), pump_core(core), as_promised(), day(25))
}

fn outright(exchange: Str) -> Bill { bills.outright(pump_exchange(exchange), day(95)) }

test "a ledger keeps its bills in the order that they were issued" {
  issued: List<Bill> = [outright("X3"), closed("X1", "C1"), outright("X2")]
  expect Ledger.of(issued).bills.values() == issued
}

test "an exchange isn't billed twice, and the core that was offered stays free" {
  var ledger = Ledger.of([outright("X1")])
  expect ledger.record(closed("X1", "C1")) fails :billed_twice("X1")
  ledger.record(closed("X2", "C1"))
}

test "a core doesn't close a second exchange" {
  expect Ledger.of([closed("X1", "C1"), closed("X2", "C1")]) fails :used_twice("C1")
}
