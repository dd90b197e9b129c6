// Draws the ledgers that a release could write if it took an invisible mark for part of an id, and
// carries on from them. To this release, a visible tag is what the mark was to that one. So the
// runs are made with tags, which are then swapped for marks in the file.

import random { Rng }
import ./bills { Bill }
import ./books { Book }
import ./cancellations { Cancellation, NothingCorrected, cancel_and_settle }
import ./cores { Core }
import ./exchanges { Exchange }
import ./formats { read_ledger, write_ledger }
import ./ledgers { Ledger }
import ./money { Money }
import ./names { CoreId, ExchangeId }
import ./samples { day, pump_core, pump_exchange }

fn with_marks(tagged: Str) -> Text { tagged.replace("<", "\u{a0}").replace(">", "\u{fe0f}") }
fn untagged(id: Str) -> Text { id.replace("<", "").replace(">", "") }

fn draw_id(id: Str, edit rng: Rng) -> Text {
  match rng.below(3) {
    0 => "<{id}"
    1 => "{id}>"
    else => id
  }
}

// A core that names no exchange, comes late by some days and is taken by any exchange.
fn draw_core(id: Str, edit rng: Rng) -> Core { pump_core(id, rng.between(30, 33)) }

// Any exchange that gets no core is billed outright on this day.
const past_cutoff = 91

fn run(book: Book, edit ledger: Ledger, exchanges: List<ExchangeId>, today: Int) {
  asked = Cancellation { exchanges, reason: "A slip" }
  _ = cancel_and_settle(book, edit ledger, day(today), asked) catch NothingCorrected(_) {}
}

fn draw_tagged_ledger(edit rng: Rng) -> Ledger {
  var ledger = Ledger.new()
  for _ in 0..rng.between(1, 8) {
    sold = List.filled_by(3, at => pump_exchange(draw_id("X{at}", edit rng)))
    returned = List.filled_by(rng.below(4), at => draw_core(draw_id("C{at}", edit rng), edit rng))
    book = Book.of(sold, returned)
    can_cancel = book.exchanges.keys().filter(
      id => ledger.standing_bill(id) is some(bill)
        and if bill.core is some(core) { book.cores.has(core) } else { true }
    )

    today = if rng.chance(0.5) { past_cutoff } else { 40 }
    run(book, edit ledger, can_cancel.filter(_ => rng.chance(0.6)), today)
  }

  ledger
}

// A bill that has been issued, with its ids as a book has them.
data Sent { exchange: ExchangeId, core: CoreId?, bill: Bill, cancelled_by: Int? = none }

fn sent_bills(tagged: Ledger) -> List<Sent> {
  var sent = List<Sent>()
  for entry in tagged.history {
    match entry {
      :bill(bill) => sent.push(Sent {
        exchange: ExchangeId(untagged(Str(bill.exchange))),
        core: bill.core.map(id => CoreId(untagged(Str(id)))),
        bill,
      })
      :note(note) => {
        at = sent.find_last_where(each => each.bill.exchange == note.exchange) else never
        sent[at].cancelled_by = note.number
      }
    }
  }

  sent
}

fn Sent.stands(self) -> Bool { @cancelled_by is none }

test "any ledger with marks in its ids opens, and is saved as it was" (seed: u64) {
  var rng = random.new(seed)
  saved = with_marks(write_ledger(draw_tagged_ledger(edit rng)))
  expect write_ledger(read_ledger(saved)) == saved
}

test "an id is billed again just when none of its bills stands, and nothing is released twice" (
  seed: u64,
) {
  var rng = random.new(seed)
  tagged = draw_tagged_ledger(edit rng)
  var saved = with_marks(write_ledger(tagged)), sent = sent_bills(tagged)
  for round in 1..=8 {
    // The deposit covers all that was released, and a new one makes each new bill different.
    deposit = Money(1_000_000 * round)
    sold = List.filled_by(3, at => Exchange { ..pump_exchange("X{at}"), deposit })
    book = Book.of(sold, List.filled_by(3, at => draw_core("C{at}", edit rng)))
    billed = Set.of(sent.filter(each => each.stands()).map(each => each.exchange))
    asked = Cancellation { exchanges: billed.keys().filter(_ => rng.chance(0.6)), reason: "Twice" }

    var ledger = read_ledger(saved)
    settlement = cancel_and_settle(book, edit ledger, day(past_cutoff), asked)
    saved = write_ledger(ledger)
    expect read_ledger(saved) == ledger

    notes = settlement.credit_notes else []
    expect notes.map(note => note.exchange) == asked.exchanges
    for note in notes {
      at = sent.find_last_where(each => each.stands() and each.exchange == note.exchange) else never
      expect note.bill_issued == sent[at].bill.issued
      expect note.charges_cancelled == sent[at].bill.total - sent[at].bill.exchange_price
      sent[at].cancelled_by = note.number
    }

    expect settlement.verdicts.map(verdict => verdict.core)
      == book.cores.keys().filter(id => not sent.any(each => each.stands() and each.core == id))
    expect settlement.bills.map(bill => bill.exchange) == book.exchanges.keys()
      .filter(id => not sent.any(each => each.stands() and each.exchange == id))

    for bill in settlement.bills {
      earlier = sent.filter(each => each.exchange == bill.exchange)
      expect bill.after_credit_note == earlier.filter_map(each => each.cancelled_by).max()
      expect bill.released_earlier().units == earlier.sum(each => each.bill.deposit_released.units)
      expect bill.core is none or not sent.any(each => each.stands() and each.core == bill.core)
      sent.push(Sent { exchange: bill.exchange, core: bill.core, bill })
    }
  }
}
