import ./exchanges { Exchange }
import ./samples { as_promised, closing_bill, day, pump_core, pump_exchange }

fn outright(exchange: Str) -> Bill { bills.outright(pump_exchange(exchange), day(95)) }

test "a ledger keeps its bills in the order that they were issued" {
  issued: List<Bill> = [outright("X3"), closing_bill("X1", "C1"), outright("X2")]
  expect Ledger.of(issued).standing_bills() == issued
}

test "an exchange isn't billed twice, and the core that was offered stays free" {
  var ledger = Ledger.of([outright("X1")])
  expect ledger.record(closing_bill("X1", "C1")) fails :billed_twice("X1")
  ledger.record(closing_bill("X2", "C1"))
}

test "a core doesn't close a second exchange" {
  expect Ledger.of([closing_bill("X1", "C1"), closing_bill("X2", "C1")]) fails :used_twice("C1")
}

test "cancelling a bill opens its exchange and frees its core, and loses nothing" {
  var ledger = Ledger.of([closing_bill("X1", "C1"), outright("X2")])
  note = ledger.cancel("X1", day(26), "Wrong core")
  expect ledger.standing_bills() == [outright("X2")]
  expect ledger.cancelled_by == Map.of_pairs([(0, note)])

  ledger.record(closing_bill("X3", "C1"))
  expect ledger.history == [
    :bill(closing_bill("X1", "C1")),
    :bill(outright("X2")),
    :note(note),
    :bill(closing_bill("X3", "C1")),
  ]
}

test "notes are numbered through the ledger" {
  var ledger = Ledger.of([outright("X1"), outright("X2")])
  expect ledger.cancel("X2", day(26), "Wrong month").number == 1
  expect ledger.cancel("X1", day(26), "Wrong month").number == 2
}

test "an exchange's next bill has to name its latest note, and all that was released" {
  var ledger = Ledger.of([closing_bill("X1", "C1")])
  _ = ledger.cancel("X1", day(26), "Wrong core")
  ledger.record(bills.outright(pump_exchange(), day(95), CarryOver { note: 1, released: 15_000 }))
  _ = ledger.cancel("X1", day(96), "Wrong month")
  expect ledger.carried["X1"] == CarryOver { note: 2, released: 15_000 }

  wrong: CarryOver? =
    each(none, CarryOver { note: 1, released: 15_000 }, CarryOver { note: 2, released: 0 })
  expect ledger.record(bills.outright(pump_exchange(), day(97), wrong)) fails :wrong_carry_over(
    "X1"
  )
}

test "a past bill has to carry over what was released, if all bills have the same mark" {
  id = each("X1", "X1\u{a0}", "\u{fe0f}X1")
  var ledger = Ledger.of([closing_bill(id, "C1")])
  _ = ledger.cancel("X1", day(26), "Wrong core")
  next = bills.outright(pump_exchange(id), day(95), CarryOver { note: 1, released: 15_000 })
  expect Ledger.of_history(ledger.history + [:bill(next)]).standing_bill("X1")?.deposit == 0
  expect Ledger.of_history(
    ledger.history + [:bill(closing_bill(id, "C2"))]
  ) fails :wrong_carry_over("X1")
}

test "a bill can't follow a note that was never issued" {
  bill = bills.outright(pump_exchange(), day(95), CarryOver { note: 1, released: 0 })
  expect Ledger.of([bill]) fails :wrong_carry_over("X1")
}

test "a new bill is refused whatever marks its ids have, or the standing bill's" {
  (earlier, later) = each(("", "\u{a0}"), ("\u{a0}", ""), ("\u{200b}", "\u{a0}"))
  var ledger = Ledger.of([closing_bill("X1{earlier}", "C1{earlier}")])
  expect ledger.record(outright("X1{later}")) fails :billed_twice("X1")
  expect ledger.record(closing_bill("X2", "C1{later}")) fails :used_twice("C1")
}

test "bills from the past may share an id, but not one that's spelled the same way" {
  mark = each("", "\u{a0}")
  twins: List<Bill> = [closing_bill("X1", "C1"), closing_bill("X1\u{a0}", "C1\u{a0}")]
  ledger = Ledger.of(twins)
  expect ledger.standing["X1"].map(place => copy bill_at(ledger.history, place)) == twins
  expect ledger.standing_bill("X1") == closing_bill("X1", "C1")
  expect Ledger.of(twins + [outright("X1{mark}")]) fails :billed_twice("X1")
  expect Ledger.of(twins + [closing_bill("X2", "C1{mark}")]) fails :used_twice("C1")
}

test "a note needn't have the marks that its bill has" {
  var ledger = Ledger.of([outright("X1\u{a0}")])
  note = ledger.cancel("X1", day(96), "Wrong month")
  expect note.exchange == "X1"
  expect Ledger.of_history([:bill(outright("X1\u{a0}")), :note(note)]) == ledger
}

test "twins that released more than any amount can hold are still cancelled" {
  most = Money.units(Int.max_value())
  var ledger = Ledger.of(
    ["X1", "X1\u{a0}"].map(
      id => bills.for_core(
        Exchange { ..pump_exchange(id), deposit: most },
        pump_core("C{id}"),
        as_promised(),
        day(25),
      )
    )
  )

  for _ in 0..2 { _ = ledger.cancel("X1", day(26), "Billed twice") }
  expect ledger.released_earlier("X1") == most
}
