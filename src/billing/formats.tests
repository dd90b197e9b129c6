import unicode
import ./credit_notes { Explanation }
import ./names
import ./samples { day }
import ./settlements

const example: [u8] = embed "../../example/book.json"

// Says why the example is refused once it has this mistake.
fn complaint(right: Str, wrong: Str) -> Text {
  _ = read_book(example.replace(right, wrong)) catch e { return "{e}" }
  "it was read"
}

fn example_ledger() -> Ledger {
  var ledger = Ledger.new()
  _ = settlements.settle(read_book(example), edit ledger, day(8))
  ledger
}

test "the example is read and settled" {
  expect example_ledger().standing_bills().map(bill => bill.total) == [13_950, 18_000]
}

test "a figure that's out of range is refused, with its place" {
  expect complaint("15000", "-1") == `"exchanges[0].deposit": must be at least 0`
  expect complaint("15000", "1.005").contains("must have at most 2 digits after the point")
  expect complaint("1.25", "0").contains(`"exchanges[1].hours_per_cycle": must be more than 0`)
  expect complaint("3400", "-1").contains("line 32\": must be at least 0")
  expect complaint("2026-12-07", "2026-02-30").contains(`"cores[0].received": must be a date`)
}

test "a contract that contradicts itself is refused" {
  expect complaint("40000", "9999.99").contains("can't be above the outright price")
  expect complaint("2027-01-31", "2026-12-01").contains("in the order opened, due, cutoff")
  expect complaint("9000", "12001").contains("can't be worth more than its component")
  expect complaint(`"hours": 3000, "cycles": 2000,`, "").contains("needs hours, cycles or both")
  expect complaint(`"FP-20", "FP-20A"`, "").contains("needs at least one model")
}

test "a slip in a name is refused" {
  expect complaint("is_documented", "documented").contains("Did you mean is_documented?")
  expect complaint(`"C-1"`, `"C-1 "`).contains("begin or end with a space")
  expect complaint(`"cover"`, `"rotor"`).contains("appears twice")
}

test "a space or an invisible mark at either end of a name is refused" {
  stray = each(
    "\u{a0}",
    "\u{b}",
    "\u{7f}",
    "\u{85}",
    "\u{2009}",
    "\u{3000}",
    "\u{200b}",
    "\u{200e}",
    "\u{feff}",
  )
  name = each("X-101", "C-1", "Aero", "FP-20A", "trace", "cover")
  slip = each(name + stray, stray + name)
  expect complaint(json.quote(name), json.quote(slip)).contains("begin or end with a space")
}

// It tries every text, and not a list of fields, so that it covers a field that's added later.
test "wherever a book has a text, a stray character at either end of it stops the run" {
  pieces = example.split('"').list().map(piece => copy piece)
  for at in 1..pieces.size by 2 {
    for stray in [" ", "\u{a0}", "\u{200b}"] {
      for slip in [concat([stray, pieces[at]]), concat([pieces[at], stray])] {
        var changed = copy pieces
        changed[at] = slip
        expect read_book(changed.join(`"`.bytes)) fails _
      }
    }
  }
}

test "a name may be in any script, and have spaces inside it" {
  name = each("Aéro Côte", "Aero\u{a0}Ltd", "全日空", "葛\u{e0100}城", "هما\u{200c}ایر", "A")
  expect read_book(example.replace("Aero", name)).exchanges["X-101"].customer == name
}

test "a ledger reads back as it was written" {
  expect read_ledger(write_ledger(example_ledger())).standing_bills()
    == example_ledger().standing_bills()
}

test "an id that was billed with a stray character is still billed once the book is put right" {
  id = each("X-101", "X-102", "C-1")
  saved = write_ledger(example_ledger()).replace(id, "{id}\u{a0}").replace("Aero", "Aero\u{a0}")
  var ledger = read_ledger(saved)
  again = settlements.settle(read_book(example), edit ledger, day(9))
  expect again.bills == [] and again.still_open == ["X-103"]
  expect again.verdicts.map(verdict => verdict.core) == ["C-2", "C-3"]
}

test "a ledger that has been tampered with is refused" {
  saved = write_ledger(example_ledger())
  expect read_ledger(saved.replace("11050.00", "11050.01")) fails json.Error { .. }
  expect read_ledger(saved.replace("X-102", "X-101")) fails ledgers.Conflict.billed_twice("X-101")
  expect read_ledger("") fails json.Error { .. }
}

// A line's reason, and what's assessed and billed.
data SavedLine { reason: Str, assessed: Int, billed: Int }

// The bill always adds up. Its exchange price is 100, and it has no deposit.
fn ledger_with_bill(has_core: Bool, outright_price: Int, lines: [SavedLine]) -> Text {
  added = lines.sum(line => line.billed)
  saved_lines = lines.map(
    line => "\{\"reason\": \"{line.reason}\", \"assessed\": {line.assessed}, \"billed\": {line.billed}}"
  )

  """
    \{"bills": [\{
      "exchange": "X1", "customer": "Aero", {if has_core { `"core": "C1",` } else { "" }}
      "issued": "2027-03-02", "exchange_price": 100, "outright_price": {outright_price},
      "lines": [{saved_lines.join(", ")}], "total": {100 + added},
      "deposit": 0, "deposit_released": 0, "balance_due": {added}
    }]}
    """
}

test "a ledger opens just when its bill has either a core or the one outright line" {
  has_core = each(false, true)
  margin = each(0, 300)
  var lines = List<SavedLine>(), left = margin
  for _ in 0..each(0..=2) {
    assessed = each(0, 100, 300, 400)
    lines.push(SavedLine {
      reason: each("no_core", "on_request", "damaged"),
      assessed,
      billed: min(assessed, left),
    })

    left -= min(assessed, left)
  }

  is_right = if has_core {
    lines.all(line => line.reason == "damaged")
  } else {
    lines == [SavedLine { reason: "no_core", assessed: margin, billed: margin }]
      or lines == [SavedLine { reason: "on_request", assessed: margin, billed: margin }]
  }

  saved = ledger_with_bill(has_core, 100 + margin, lines)
  if is_right {
    expect read_ledger(saved).standing_bills().size == 1
  } else {
    expect read_ledger(saved) fails json.Error { .. }
  }
}

// Has bills for X-101 and X-102, a note for X-101, its second bill, and then a note for X-102.
fn ledger_with_notes() -> Ledger {
  var ledger = example_ledger()
  _ = ledger.cancel("X-101", day(9), "Wrong price")
  _ = settlements.settle(read_book(example.replace("450", "400")), edit ledger, day(9))
  _ = ledger.cancel("X-102", day(7), "Wrong month")
  ledger
}

test "a ledger's bills and notes read back in the order that they were issued" {
  expect ledger_with_notes().history.size == 5
  expect read_ledger(write_ledger(ledger_with_notes())) == ledger_with_notes()
}

test "a ledger in which nothing was cancelled doesn't mention credit notes" {
  expect not write_ledger(example_ledger()).contains("credit_note")
}

// Says why the ledger with notes is refused once it has this edit.
fn ledger_complaint(right: Str, wrong: Str) -> Text {
  saved = write_ledger(ledger_with_notes()).words().list().join(" ")
  expect saved.count(right) == 1
  _ = read_ledger(saved.replace(right, wrong)) catch e { return "{e}" }
  "it was read"
}

test "a note that doesn't agree with its bill is refused" {
  (right, wrong) = each(
    (
      `"exchange": "X-102", "customer": "Borealis", "issued": "2027-01-07"`,
      `"exchange": "X-103", "customer": "Borealis", "issued": "2027-01-07"`,
    ),
    (`"Borealis", "issued": "2027-01-07"`, `"Aero", "issued": "2027-01-07"`),
    (`month", "bill_issued": "2027-01-08"`, `month", "bill_issued": "2027-01-09"`),
    (`"charges_cancelled": 14000.00`, `"charges_cancelled": 14000.01`),
    (`"deposit_held_again": 6000.00`, `"deposit_held_again": 6000.01`),
    (`"balance_credited": 8000.00`, `"balance_credited": 0`),
    (`"bills_before": 3`, `"bills_before": 1`),
    (`"bills_before": 3`, `"bills_before": 4`),
  )

  expect ledger_complaint(right, wrong)
    == "credit note 2 doesn't agree with the bills and notes before it"
}

test "a note that's out of turn, or has no reason, is refused" {
  expect ledger_complaint(`"number": 2`, `"number": 3`).starts_with("credit note 3 doesn't agree")
  expect ledger_complaint(`"bills_before": 2`, `"bills_before": 0`)
    .starts_with("credit note 1 doesn't agree")
  expect ledger_complaint(`"bills_before": 2`, `"bills_before": 3`)
    == "exchange X-101 is billed twice"
  expect ledger_complaint("Wrong month", " ").contains("can't be blank")
}

test "a bill that doesn't agree with the notes and the releases before it is refused" {
  (right, wrong) = each(
    (`"deposit_released_earlier": 11050.00`, `"deposit_released_earlier": 11049.99`),
    (`"after_credit_note": 1`, `"after_credit_note": 2`),
    (`"after_credit_note": 1, "deposit_released_earlier": 11050.00,`, ""),
    (
      `"deposit": 15000.00, "deposit_released": 11050.00`,
      `"deposit": 15001.00, "deposit_released": 11051.00`,
    ),
  )

  expect ledger_complaint(right, wrong)
    == "a bill for X-101 doesn't agree with the bills and notes before it"
}

// All that Unicode calls default ignorable, which is some 4,000 characters.
fn ignorable_characters() -> List<Char> {
  bounds = unicode.property_ranges("Default_Ignorable_Code_Point") else never
  var all = List<Char>()
  for at in 0..bounds.size by 2 {
    for code in bounds[at]..=bounds[at + 1] { all.push(Char.of(u32(code)) else never) }
  }

  all
}

test "every default ignorable character is stray in a book, and blank as a reason" {
  for mark in ignorable_characters() {
    expect read_book(example.replace("FP-20A", "FP-20A{mark}")) fails names.StrayCharacter { .. }
    expect read_book(example.replace("C-1", "{mark}C-1")) fails names.StrayCharacter { .. }
    expect Explanation.of("{mark}") is none
  }
}

test "an id that was billed with a default ignorable character is read without it" {
  saved = write_ledger(example_ledger())
  for mark in ignorable_characters() {
    marked = saved.replace("X-101", "X-101{mark}").replace("C-1", "{mark}C-1")
    expect read_ledger(marked).standing_bills() == read_ledger(saved).standing_bills()
  }
}

test "a ledger still opens if an older release took an invisible mark for a reason" {
  expect ledger_complaint("Wrong month", each("\u{fe0f}", "\u{34f} ", "\u{3164}")) == "it was read"
  expect ledger_complaint("Wrong month", "\u{200b}").contains("can't be blank")
}
