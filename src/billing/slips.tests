import ./bills
import ./samples {
  as_promised, closing_bill, day, naming, past_bill, pump_core, pump_exchange, with_cancelled_bill,
  x1,
}
import ./settlements { settle }

fn entered(customer: Name, exchange: ExchangeId?, id: Str = "C1") -> Core {
  Core { ..pump_core(id), customer, exchange }
}

fn with_c1_billed() -> Ledger { Ledger.of([closing_bill()]) }

test "of several kinds of slip, the one that's checked first is given" {
  var ledger = Ledger.of([closing_bill("X1", "C1"), closing_bill("X2", "C2")])

  _ = ledger.cancel("X2", day(25), "Wrong core")

  // Each kind comes in the book before those that are checked earlier.
  kinds = each(1..=6)
  deposit: Money = if kinds >= 3 { 14_000 } else { 15_000 }
  var returned: List<Core> = [naming(pump_core("C3", 0), "X2")]
  if kinds >= 2 { returned.push(entered("Aero", "X2", "C1")) }
  if kinds >= 4 { returned.push(entered("Areo", none, "C4")) }
  if kinds >= 5 { returned.push(pump_core("C2", 26)) }
  if kinds >= 6 { returned.push(pump_core("C5", 28)) }

  book = Book.of([Exchange { ..pump_exchange("X2"), deposit }], returned)
  refuse_any(book, ledger, day(27)) catch e {
    expect "{e}" == match kinds {
      1 =>
        "core C3 was received on 2026-12-31, but names exchange X2, which was opened on 2027-01-01"
      2 => "core C1 names exchange X2, but it closed X1, so cancel that bill or correct the book"
      3 => "exchange X2 has a deposit of 14000.00, but 15000.00 was released earlier"
      4 => "core C4 is from Areo, who has no exchange and no bill"
      5 => "core C2 was received after the bill that has its id, so the id was used before"
      else => "core C5 was received after the day of the settlement"
    }

    return
  }

  panic("it went ahead")
}

// 1. A core that's dated after the run

test "a core that's dated after the settlement stops it" {
  book = Book.of([pump_exchange()], [pump_core("C1", 20), pump_core("C2", 26)])
  var ledger = Ledger.new()
  expect settle(book, edit ledger, day(25)) fails CoreFromTheFuture { core: "C2" }
  expect ledger.history.is_empty()
  expect settle(book, edit ledger, day(26)).bills.size == 1
}

// 2. A reused id

test "an id is taken to be reused only from the day after its bill" {
  sold = Exchange { ..pump_exchange(), opened: day(20) }
  var ledger = Ledger.new()
  first = settle(Book.of([sold], [pump_core()]), edit ledger, day(20))
  expect first.bills.map(bill => (bill.exchange, bill.core)) == [("X1", "C1")]
  expect settle(Book.of([sold], [pump_core()]), edit ledger, day(21)).verdicts == []

  expect settle(
    Book.of([Exchange { ..sold, opened: day(21) }], []),
    edit ledger,
    day(21),
  ) fails ReusedId.exchange("X1")
  expect settle(Book.of([], [pump_core("C1", 21)]), edit ledger, day(21)) fails ReusedId.core("C1")
}

fn dated(number: Int) -> Book {
  Book.of([Exchange { ..x1(), opened: day(number) }], [pump_core("C1", number)])
}

// Checks that X1 and C1 may be dated on this day, and that either is reused on the next.
fn expect_last_day(take ledger: Ledger, last: Int) {
  reopened = Book.of([Exchange { ..x1(), opened: day(last + 1) }], [])
  expect settle(reopened, edit ledger, day(29)) fails ReusedId.exchange("X1")

  returned_again = Book.of([pump_exchange("X2")], [pump_core("C1", last + 1)])
  expect settle(returned_again, edit ledger, day(29)) fails ReusedId.core("C1")
  expect settle(dated(last), edit ledger, day(29)).still_open == []
}

test "a cancelled bill's ids can't be dated after both its day and its note's" {
  (note_day, last) = each((24, 25), (25, 25), (26, 26))
  var ledger = Ledger.new()
  _ = settle(dated(20), edit ledger, day(25))
  _ = ledger.cancel("X1", day(note_day), "Wrong date")
  expect_last_day(ledger, last)
}

test "ids that were billed again are held to the new bill's day, even if that's earlier" {
  last = each(22, 28)
  var ledger = with_cancelled_bill()
  _ = settle(dated(20), edit ledger, day(last))
  expect_last_day(ledger, last)
}

test "an id that twins share is held to the day of the later one, or of the note for that one" {
  var ledger = Ledger.of([
    bills.for_core(Exchange { ..x1(), deposit: 0 }, pump_core("C1"), as_promised(), day(28)),
    bills.for_core(pump_exchange("X1\u{a0}"), pump_core("C1\u{a0}"), as_promised(), day(22)),
  ])

  expect_last_day(ledger, 22)
  _ = ledger.cancel("X1", day(24), "Billed twice")
  expect_last_day(ledger, 24)
  _ = ledger.cancel("X1", day(27), "Wrong date")
  expect_last_day(ledger, 24)
}

// 3. A wrong exchange or customer on an unbilled core

// The book has Aero's X1 and Borealis's X2. The ledger has X2, and Cirrus's X0.
fn complaint(returned: List<Core>) -> Text? {
  sold: List<Exchange> = [pump_exchange(), Exchange { ..pump_exchange("X2"), customer: "Borealis" }]
  ledger = Ledger.of([past_bill("X0", "Cirrus"), past_bill("X2", "Borealis")])
  first_misfiled(Book.of(sold, returned), ledger).map(misfiled => "{misfiled}")
}

test "a core may be for a customer or an exchange that's only in the ledger" {
  expect complaint([entered("Cirrus", each(none, "X0"))]) is none
}

test "a billed exchange's customer is checked against the book, and not against the bill" {
  expect complaint([entered("Borealis", "X2")]) is none
  expect complaint([entered("Aero", "X2")])
    == "core C1 names exchange X2, which is another customer's"
  expect complaint([entered("Aero", "X0")]) is none
}

test "a misspelled customer is a slip, whichever exchange its core names" {
  expect complaint([entered("Areo", "X1")])
    == "core C1 names exchange X1, which is another customer's"
  expect complaint([entered("Cirus", "X0")])
    == "core C1 for X0 is from Cirus, who has no exchange and no bill"
}

test "of several slips, the first in the book is given" {
  expect complaint([
    entered("Aero", "X1", "C2"),
    entered("Areo", none, "C3"),
    entered("Aero", "X01"),
  ]) == "core C3 is from Areo, who has no exchange and no bill"
}

test "a billed core isn't checked as an unbilled one is" {
  expect first_misfiled(Book.of([], [entered("Areo", each(none, "X01"))]), with_c1_billed()) is none
}

test "a customer that was billed with a stray character is still on record" {
  ledger = Ledger.of([past_bill("X0", "Aero\u{a0}")])
  expect first_misfiled(Book.of([], [pump_core()]), ledger) is none
}

test "a cancelled bill keeps its customer and its exchange on record, but its core is checked again" {
  ledger = with_cancelled_bill()
  expect first_misfiled(Book.of([], [entered("Aero", each(none, "X1"))]), ledger) is none
  expect first_misfiled(Book.of([], [entered("Areo", none)]), ledger)?.mistake == :unknown_customer
}

test "both of an exchange's standing bills keep their customers on record" {
  ledger = Ledger.of([past_bill("X0", "Cirrus"), past_bill("X0\u{a0}")])
  expect first_misfiled(Book.of([], [entered("Cirrus", none)]), ledger) is none
}

// 4. A lowered deposit

test "an open exchange's deposit can't be less than was released, even if no bill is ready" {
  returned: List<Core> = if each(true, false) { [pump_core()] } else { [] }
  lowered = Book.of([Exchange { ..x1(), deposit: 14_999.99 }], returned)
  var ledger = with_cancelled_bill()
  expect settle(lowered, edit ledger, day(26)) fails DepositTooSmall {
    exchange: "X1",
    deposit: 14_999.99,
    released: 15_000,
  }

  // Once it's billed again, its deposit in the book no longer matters.
  expect settle(Book.of([x1()], [pump_core()]), edit ledger, day(26)).bills.size == 1
  expect settle(lowered, edit ledger, day(27)).bills == []
}

test "what an exchange's twins released counts together against the deposit" {
  var ledger = Ledger.of([closing_bill("X1", "C1"), closing_bill("X1\u{a0}", "C2")])

  _ = ledger.cancel("X1", day(26), "Billed twice")
  expect settle(Book.of([x1()], []), edit ledger, day(26)).still_open == []
  _ = ledger.cancel("X1", day(27), "Wrong core")
  expect settle(Book.of([x1()], []), edit ledger, day(27)) fails DepositTooSmall {
    exchange: "X1",
    deposit: 15_000,
    released: 30_000,
  }
}

// 5. A billed core that names another exchange

test "a billed core may name only the exchange that it closed, even if neither is in the book" {
  ledger = with_c1_billed()
  expect first_billed_elsewhere(Book.of([], [entered("Aero", each(none, "X1"))]), ledger) is none
  expect first_billed_elsewhere(Book.of([], [entered("Aero", "X01")]), ledger)
    == BilledElsewhere { core: "C1", named: "X01", closed: "X1" }
}

// 6. A core that's dated before its exchange

test "a core is early only if it's unbilled, and came before the open exchange that it names" {
  early = naming(pump_core(received: 0), "X2")
  book = Book.of([pump_exchange("X2")], [early])
  expect first_early(book, Ledger.new())
    == EarlyCore { core: "C1", received: day(0), exchange: "X2", opened: day(1) }
  expect first_early(book, each(with_c1_billed(), Ledger.of([past_bill("X2")]))) is none

  other = each(Core { ..early, received: day(1) }, Core { ..early, exchange: none })
  expect first_early(Book.of([pump_exchange("X2")], [other]), Ledger.new()) is none
}
