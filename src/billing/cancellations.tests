import ./cores { Core, Inspection }
import ./exchanges { Exchange }
import ./requests { CannotBillOutright }
import ./samples { as_promised, day, past_bill, pump_core, pump_exchange, x1, x1_and_x2 }

fn cancelling(take exchanges: List<ExchangeId>) -> Cancellation {
  Cancellation { exchanges, reason: "A slip" }
}

fn late_core() -> Core { pump_core("C1", 32) }

// C1 closed X1, which released 14,800, and X2 was billed outright.
fn billed() -> Ledger {
  var ledger = Ledger.new()
  _ = settlements.settle(Book.of(x1_and_x2(), [late_core()]), edit ledger, day(91))
  ledger
}

test "notes are issued in the order given, and then the bills" {
  var ledger = billed()
  book = Book.of(x1_and_x2(), [pump_core("C1"), pump_core("C2")])
  settlement = cancel_and_settle(book, edit ledger, day(40), cancelling(["X2", "X1"]))
  notes = settlement.credit_notes else []
  expect notes.map(note => (note.number, note.exchange, note.issued))
    == [(1, "X2", day(40)), (2, "X1", day(40))]
  expect settlement.bills.map(
    bill => (bill.exchange, bill.after_credit_note, bill.deposit_released)
  ) == [("X1", 2, 200), ("X2", 1, 15_000)]
  expect ledger.history
    == billed().history
      + notes.map(note => Entry.note(note))
      + settlement.bills.map(bill => Entry.bill(bill))
}

test "cancelling no bills is a plain settlement" {
  book = Book.of(x1_and_x2(), [late_core()])
  var ledger = Ledger.new(), plain = Ledger.new()
  expect cancel_and_settle(book, edit ledger, day(91), cancelling([]))
    == settlements.settle(book, edit plain, day(91))
  expect ledger == plain
}

// Says why a run is refused, and checks that it changed nothing.
fn complaint(sold: List<Exchange>, returned: List<Core>, take ids: List<ExchangeId>) -> Text {
  var ledger = billed()
  _ = cancel_and_settle(Book.of(sold, returned), edit ledger, day(92), cancelling(ids)) catch e {
    expect ledger == billed()
    return "{e}"
  }

  "it went ahead"
}

test "only a standing bill is cancelled, and only once" {
  expect complaint(x1_and_x2() + [pump_exchange("X3")], [pump_core()], ["X1", "X3"])
    == "exchange X3 has no standing bill to cancel"
  expect complaint(x1_and_x2(), [pump_core()], ["X1", "X2", "X1"])
    == "exchange X1 is given twice to be cancelled"
}

test "a bill is cancelled only if its exchange and its core are in the book" {
  expect complaint([pump_exchange("X1")], [pump_core()], ["X1", "X2"])
    == "exchange X2 has to be in the book for its bill to be cancelled"
  expect complaint(x1_and_x2(), [pump_core("C2")], ["X2", "X1"])
    == "core C1 has to be in the book for the bill for X1 to be cancelled"
}

test "a run that a slip stops cancels nothing" {
  expect complaint(x1_and_x2(), [pump_core("C1"), pump_core("C2", 93)], ["X1"])
    == "core C2 was received after the day of the settlement"
  expect complaint([Exchange { ..pump_exchange(), deposit: 14_799 }], [pump_core()], ["X1"])
    == "exchange X1 has a deposit of 14799.00, but 14800.00 was released earlier"
}

fn same_again(id: Str) -> Text {
  "exchange {id} would get the same bill again, so correct the book before you cancel it"
}

test "a bill isn't replaced by the same one, even if another in the run is corrected" {
  expect complaint(x1_and_x2(), [late_core()], ["X1"]) == same_again("X1")
  expect complaint(x1_and_x2(), [pump_core()], ["X1", "X2"]) == same_again("X2")

  // A change to the contract that doesn't reach the bill corrects nothing.
  expect complaint([Exchange { ..pump_exchange(), damage_charge: 1 }], [late_core()], ["X1"])
    == same_again("X1")
}

test "any one of the customer, the core, a price, a line or the deposit makes a bill different" {
  (sold, returned): (Exchange, List<Core>) = each(
    (Exchange { ..x1(), customer: "Aero Ltd" }, [Core { ..late_core(), customer: "Aero Ltd" }]),
    (x1(), [late_core(), pump_core("C0", 32)]),
    (Exchange { ..x1(), exchange_price: 10_001 }, [late_core()]),
    (Exchange { ..x1(), outright_price: 40_001 }, [late_core()]),
    (Exchange { ..x1(), late_fee_per_day: 200 }, [pump_core("C1", 31)]),
    (Exchange { ..x1(), deposit: 15_001 }, [late_core()]),
    (Exchange { ..x1(), deposit: 29_800 }, [late_core()]),
  )

  expect complaint([sold], returned, ["X1"]) == "it went ahead"
}

test "a bill that follows a note is compared by its contract's deposit, and only with the last" {
  corrected = Book.of(x1_and_x2(), [pump_core()])
  var ledger = billed()
  _ = cancel_and_settle(corrected, edit ledger, day(92), cancelling(["X1"]))
  expect cancel_and_settle(
    corrected,
    edit ledger,
    day(93),
    cancelling(["X1"]),
  ) fails NothingCorrected { exchange: "X1" }

  as_at_first = Book.of(x1_and_x2(), [late_core()])
  third = cancel_and_settle(as_at_first, edit ledger, day(93), cancelling(["X1"])).bills[0]
  expect third.released_earlier() == 15_000 and third.balance_due == 200
}

test "a customer that was billed with a stray character is still the same customer" {
  var ledger = Ledger.of([past_bill("X1", "Aero\u{a0}")])
  expect cancel_and_settle(
    Book.of([pump_exchange()], []),
    edit ledger,
    day(92),
    cancelling(["X1"]),
  ) fails NothingCorrected { exchange: "X1" }
}

test "a note goes to the bill's customer, and the new bill to the book's" {
  var ledger = Ledger.of([past_bill("X1", "Areo")])
  settlement =
    cancel_and_settle(Book.of([pump_exchange()], []), edit ledger, day(92), cancelling(["X1"]))
  expect (settlement.credit_notes else [])[0].customer == "Areo"
  expect settlement.bills[0].customer == "Aero"
}

test "a bill on request can follow a note in the same run, and holds what's left of the deposit" {
  scrap = Core {
    ..late_core(),
    inspection: Inspection { ..as_promised(), condition: :beyond_repair },
  }

  var ledger = billed()
  settlement = cancel_and_settle(
    Book.of(x1_and_x2(), [scrap]),
    edit ledger,
    day(40),
    cancelling(["X1", "X2"]),
    ["X2", "X1"],
  )

  expect settlement.bills.map(
    bill => (bill.exchange, bill.after_credit_note, bill.deposit, bill.balance_due)
  ) == [("X2", 2, 15_000, 15_000), ("X1", 1, 200, 29_800)]
  expect settlement.bills.all(bill => bill.lines[0].reason is :on_request)
}

test "a request that's refused cancels nothing" {
  var ledger = billed()
  (id, obstacle): (ExchangeId, requests.Obstacle) =
    each(("X1", :closed_by("C1")), ("X2", :standing_bill))
  book = Book.of(x1_and_x2(), [pump_core()])
  asked = cancelling(["X1"])
  _ = cancel_and_settle(book, edit ledger, day(40), asked, [id]) catch CannotBillOutright(e) {
    expect e.exchange == id and e.obstacle == obstacle and ledger == billed()
    return
  }

  panic("it went ahead")
}

test "a bill on request isn't replaced by the same one, but may be by one for a missed cutoff" {
  book = Book.of([pump_exchange()], [])
  var ledger = Ledger.new()
  _ = requests.settle_and_bill_outright(book, edit ledger, day(20), ["X1"])
  saved = copy ledger
  asked = cancelling(["X1"])
  expect cancel_and_settle(book, edit ledger, day(90), asked, ["X1"]) fails NothingCorrected { .. }
  expect ledger == saved

  overdue = cancel_and_settle(book, edit ledger, day(91), asked, ["X1"])
  expect overdue.bills[0].lines[0].reason is :no_core
}

test "a request isn't carried over to the run that cancels its bill" {
  book = Book.of([pump_exchange()], [])
  var ledger = Ledger.new()
  _ = requests.settle_and_bill_outright(book, edit ledger, day(20), ["X1"])
  settlement = cancel_and_settle(book, edit ledger, day(21), cancelling(["X1"]))
  expect settlement.bills == [] and settlement.still_open == ["X1"]
}
