import ./charges { Reason }
import ./cores { Inspection }
import ./exchanges { Exchange }
import ./samples {
  as_promised, day, naming, past_bill, pump_core, pump_exchange, uninspected, x1, x1_and_x2,
}

fn Settlement.reasons(self) -> List<(ExchangeId, Reason?)> {
  @bills.map(bill => (bill.exchange, bill.lines.first()?.reason))
}

test "bills on request come after the others, in the order given, and aren't left open" {
  overdue = Exchange { ..pump_exchange("X3"), cutoff: day(30) }
  sold = x1_and_x2() + [overdue, pump_exchange("X4"), pump_exchange("X5")]
  book = Book.of(sold, [naming(pump_core(), "X4")])
  var ledger = Ledger.new()
  settlement = settle_and_bill_outright(book, edit ledger, day(31), ["X2", "X3", "X1"])
  expect settlement.reasons()
    == [("X3", :no_core), ("X4", none), ("X2", :on_request), ("X1", :on_request)]
  expect settlement.still_open == ["X5"]
  expect ledger.standing_bills() == settlement.bills
}

test "a request is met from the day of the opening, and needless after the cutoff" {
  (today, reason): (Int, Reason) = each((1, :on_request), (90, :on_request), (91, :no_core))
  var ledger = Ledger.new()
  expect settle_and_bill_outright(Book.of([x1()], []), edit ledger, day(today), ["X1"]).reasons()
    == [("X1", reason)]
}

test "no requests make a plain settlement" {
  book = Book.of(x1_and_x2(), [pump_core()])
  var ledger = Ledger.new(), plain = Ledger.new()
  expect settle_and_bill_outright(book, edit ledger, day(25), [])
    == settlements.settle(book, edit plain, day(25))
  expect ledger == plain
}

// Says why a run on day 25 is refused, and checks that it changed nothing. X9 has been billed.
fn complaint(sold: List<Exchange>, returned: List<Core>, ids: List<ExchangeId>) -> Text {
  var ledger = Ledger.of([past_bill("X9")])
  _ = settle_and_bill_outright(Book.of(sold, returned), edit ledger, day(25), ids) catch e {
    expect ledger == Ledger.of([past_bill("X9")])
    return "{e}"
  }

  "it went ahead"
}

test "an exchange to bill outright has to be in the book, and given once" {
  expect complaint(x1_and_x2(), [pump_core()], ["X2", "X3"])
    == "exchange X3 has to be in the book to be billed outright"

  cutoff = day(each(24, 25))
  expect complaint([Exchange { ..x1(), due: cutoff, cutoff }], [], ["X1", "X1"])
    == "exchange X1 is given twice to be billed outright"
}

test "an exchange to bill outright has to be open, before the run and after the usual settlement" {
  expect complaint([Exchange { ..x1(), opened: day(26) }], [], ["X1"])
    == "exchange X1 can't be billed outright, since it was opened after the day of the settlement"
  expect complaint([x1(), pump_exchange("X9")], [], ["X1", "X9"])
    == "exchange X9 can't be billed outright, since it has a standing bill"
  expect complaint(x1_and_x2(), [pump_core()], ["X2", "X1"])
    == "exchange X1 can't be billed outright, since core C1 closes it"
}

test "a slip stops a run with requests too" {
  expect complaint(x1_and_x2(), [naming(pump_core(), "X01")], ["X1"])
    == "core C1 names exchange X01, which is in neither the book nor the ledger"
  expect complaint(x1_and_x2(), [uninspected(naming(pump_core(received: 0), "X2"))], ["X2"])
    == "core C1 was received on 2026-12-31, but names exchange X2, which was opened on 2027-01-01"
}

fn has_to_wait(exchange: Str, core: Str) -> Text {
  "exchange {exchange} can't be billed outright yet, since core {core} may close it once the inspections are done"
}

test "a request waits for an uninspected core that might close its exchange, even past the cutoff" {
  cutoff = day(each(24, 25))
  core = uninspected(each(pump_core(), naming(pump_core(), "X1")))
  expect complaint([Exchange { ..x1(), due: cutoff, cutoff }], [core], ["X1"])
    == has_to_wait("X1", "C1")
}

test "a request waits for a held core, even one that's held against another exchange" {
  returned: List<Core> = [pump_core("C1"), uninspected(naming(pump_core("C2"), "X1"))]
  id = each("X1", "X2")
  expect complaint(x1_and_x2(), returned, [ExchangeId(id)]) == has_to_wait(id, "C1")
}

test "a request doesn't wait for a core that can't close its exchange, or that closes another" {
  other = Exchange { ..pump_exchange("X3"), customer: "Borealis" }
  core = each(
    pump_core(),
    uninspected(naming(pump_core(), "X1")),
    uninspected(pump_core(received: 0)),
    Core { ..uninspected(pump_core()), customer: "Borealis" },
    Core { ..pump_core(), inspection: Inspection { ..as_promised(), condition: :beyond_repair } },
  )

  expect complaint(x1_and_x2() + [other], [core], ["X2"]) == "it went ahead"
}

test "a core that turns up after a bill on request doesn't change it, and may close another exchange" {
  var ledger = Ledger.new()
  first = settle_and_bill_outright(Book.of(x1_and_x2(), []), edit ledger, day(10), ["X1"])
  later = settlements.settle(Book.of(x1_and_x2(), [pump_core()]), edit ledger, day(91))
  expect later.bills.map(bill => (bill.exchange, bill.core)) == [("X2", "C1")]
  expect ledger.standing_bills() == first.bills + later.bills
}
