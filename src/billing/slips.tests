import ./samples { closing_bill, day, naming, past_bill, pump_core, pump_exchange }

// The book has Aero's X1 and Borealis's X2. The ledger has X2, and Cirrus's X0.
fn complaint(returned: List<Core>) -> Text? {
  sold: List<Exchange> = [pump_exchange(), Exchange { ..pump_exchange("X2"), customer: "Borealis" }]
  ledger = Ledger.of([past_bill("X0", "Cirrus"), past_bill("X2", "Borealis")])
  first_misfiled(Book.of(sold, returned), ledger).map(misfiled => "{misfiled}")
}

fn entered(customer: Name, exchange: ExchangeId?, id: Str = "C1") -> Core {
  Core { ..pump_core(id), customer, exchange }
}

test "a core may be for a customer or an exchange that's only in the ledger" {
  expect complaint([entered("Cirrus", each(none, "X0"))]) is none
}

test "a billed exchange's customer is checked against the book, and not against the bill" {
  expect complaint([entered("Borealis", "X2")]) is none
  expect complaint([entered("Aero", "X2")])
    == "core C1 names exchange X2, which is another customer's"
  expect complaint([entered("Aero", "X0")]) is none
}

test "a misspelled customer is a slip, whichever exchange its core names" {
  expect complaint([entered("Areo", "X1")])
    == "core C1 names exchange X1, which is another customer's"
  expect complaint([entered("Cirus", "X0")])
    == "core C1 for X0 is from Cirus, who has no exchange and no bill"
}

test "of several slips, the first in the book is given" {
  expect complaint([
    entered("Aero", "X1", "C2"),
    entered("Areo", none, "C3"),
    entered("Aero", "X01"),
  ]) == "core C3 is from Areo, who has no exchange and no bill"
}

fn with_c1_billed() -> Ledger { Ledger.of([closing_bill()]) }

test "a billed core isn't checked as an unbilled one is" {
  expect first_misfiled(Book.of([], [entered("Areo", each(none, "X01"))]), with_c1_billed()) is none
}

test "but it may name only the exchange that it closed, even if neither is in the book" {
  ledger = with_c1_billed()
  expect first_billed_elsewhere(Book.of([], [entered("Aero", each(none, "X1"))]), ledger) is none
  expect first_billed_elsewhere(Book.of([], [entered("Aero", "X01")]), ledger)
    == BilledElsewhere { core: "C1", named: "X01", closed: "X1" }
}

test "a customer that was billed with a stray character is still on record" {
  ledger = Ledger.of([past_bill("X0", "Aero\u{a0}")])
  expect first_misfiled(Book.of([], [pump_core()]), ledger) is none
}

test "a cancelled bill keeps its customer and its exchange on record, but its core is checked again" {
  var ledger = Ledger.of([closing_bill()])
  _ = ledger.cancel("X1", day(26), "Wrong core")
  expect first_misfiled(Book.of([], [entered("Aero", each(none, "X1"))]), ledger) is none
  expect first_misfiled(Book.of([], [entered("Areo", none)]), ledger)?.mistake == :unknown_customer
}

test "a core is early only if it's unbilled, and came before the open exchange that it names" {
  early = naming(pump_core(received: 0), "X2")
  book = Book.of([pump_exchange("X2")], [early])
  expect first_early(book, Ledger.new())
    == EarlyCore { core: "C1", received: day(0), exchange: "X2", opened: day(1) }
  expect first_early(book, each(with_c1_billed(), Ledger.of([past_bill("X2")]))) is none

  other = each(Core { ..early, received: day(1) }, Core { ..early, exchange: none })
  expect first_early(Book.of([pump_exchange("X2")], [other]), Ledger.new()) is none
}

test "both of an exchange's standing bills keep their customers on record" {
  ledger = Ledger.of([past_bill("X0", "Cirrus"), past_bill("X0\u{a0}")])
  expect first_misfiled(Book.of([], [entered("Cirrus", none)]), ledger) is none
}

test "of several kinds of slip, the one that's checked first is given" {
  var ledger = Ledger.of([closing_bill("X1", "C1"), closing_bill("X2", "C2")])

  _ = ledger.cancel("X2", day(25), "Wrong core")

  // Each kind comes in the book before those that are checked earlier.
  kinds = each(1..=6)
  deposit: Money = if kinds >= 3 { 14_000 } else { 15_000 }
  var returned: List<Core> = [naming(pump_core("C3", 0), "X2")]
  if kinds >= 2 { returned.push(entered("Aero", "X2", "C1")) }
  if kinds >= 4 { returned.push(entered("Areo", none, "C4")) }
  if kinds >= 5 { returned.push(pump_core("C2", 26)) }
  if kinds >= 6 { returned.push(pump_core("C5", 28)) }

  book = Book.of([Exchange { ..pump_exchange("X2"), deposit }], returned)
  refuse_any(book, ledger, day(27)) catch e {
    expect "{e}" == match kinds {
      1 =>
        "core C3 was received on 2026-12-31, but names exchange X2, which was opened on 2027-01-01"
      2 => "core C1 names exchange X2, but it closed X1, so cancel that bill or correct the book"
      3 => "exchange X2 has a deposit of 14000.00, but 15000.00 was released earlier"
      4 => "core C4 is from Areo, who has no exchange and no bill"
      5 => "core C2 was received after the bill that has its id, so the id was used before"
      else => "core C5 was received after the day of the settlement"
    }

    return
  }

  panic("it went ahead")
}
