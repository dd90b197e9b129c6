import ./exchanges { Exchange }
import ./samples { day, pump_exchange }

// The charges cancelled, what's held as deposit again and the balance credited.
fn cancelling_outright_bill(deposit: Money) -> (Money, Money, Money) {
  bill = bills.outright(Exchange { ..pump_exchange(), deposit }, day(91))
  note = for_bill(bill, 1, day(92), "Wrong month")
  (note.charges_cancelled, note.deposit_held_again, note.balance_credited)
}

test "a note holds again what the deposit paid, and credits the balance" {
  expect cancelling_outright_bill(0) == (30_000, 0, 30_000)
  expect cancelling_outright_bill(12_000) == (30_000, 12_000, 18_000)
  expect cancelling_outright_bill(35_000) == (30_000, 30_000, 0)
}

test "a reason can't be blank" {
  expect Explanation.of(each("", " ", "\t\n", "\u{a0}", " \u{200b}")) is none
  expect Explanation.of(" Tag found ") == " Tag found "
}
