// Cancels wrong bills with credit notes, and settles again.

import time { Date }
import ./bills { Bill }
import ./books { Book }
import ./credit_notes { CreditNote, Explanation }
import ./ledgers { Entry, Ledger }
import ./names { CoreId, ExchangeId }
import ./requests
import ./settlements { Settlement }
import ./slips

pub data Cancellation { exchanges: List<ExchangeId>, reason: Explanation }

pub data CannotCancel { exchange: ExchangeId, obstacle: Obstacle }

pub type Obstacle = no_standing_bill | given_twice | not_in_book | core_not_in_book(CoreId)

pub CannotCancel is Shown {
  fn text(self) -> LogLine {
    match @obstacle {
      :no_standing_bill => "exchange {@exchange} has no standing bill to cancel"
      :given_twice => "exchange {@exchange} is given twice to be cancelled"
      :not_in_book => "exchange {@exchange} has to be in the book for its bill to be cancelled"
      :core_not_in_book(core) =>
        "core {core} has to be in the book for the bill for {@exchange} to be cancelled"
    }
  }
}

// The run would replace this exchange's bill with one that's the same.
pub data NothingCorrected { exchange: ExchangeId }

pub NothingCorrected is Shown {
  fn text(self) -> LogLine {
    "exchange {@exchange} would get the same bill again, so correct the book before you cancel it"
  }
}

// Says that an exchange has a standing bill, and that the book has both it and that bill's core.
pub spec fn can_cancel(id: ExchangeId, book: Book, ledger: Ledger) -> Bool {
  book.exchanges.has(id)
    and ledger.standing_bill(id) is some(bill)
    and if bill.core is some(core) { book.cores.has(core) }
}

pub spec fn can_cancel_all(ids: [ExchangeId], book: Book, ledger: Ledger) -> Bool {
  ids.all_distinct(id => id) and every id in ids { can_cancel(id, book, ledger) }
}

// Says that these are the ledger's next notes: one for each exchange's bill, in the order given.
pub spec fn are_notes_for(
  notes: [CreditNote],
  asked: Cancellation,
  ledger: Ledger,
  today: Date,
) -> Bool {
  notes.size == asked.exchanges.size and every at, note in notes {
    ledger.standing_bill(asked.exchanges[at]) is some(bill)
      and credit_notes.cancels(note, bill)
      and note.number == ledger.note_count() + at + 1
      and note.issued == today
      and note.reason == asked.reason
  }
}

// An exchange's standing bills, less the last if it's one of those to be cancelled.
pub spec fn left_standing(id: ExchangeId, cancelled: [ExchangeId], ledger: Ledger) -> [Bill] {
  standing = ledger.standing_for(id)
  if cancelled.has(id) and not standing.is_empty() {
    standing[..standing.size - 1]
  } else {
    standing
  }
}

// An older ledger may have a customer with an invisible character at one end, which a book can't.
pub spec fn is_same_bill(bill: Bill, earlier: Bill) -> Bool {
  bill.customer == names.trim(earlier.customer)
    and bill.core == earlier.core
    and bill.exchange_price == earlier.exchange_price
    and bill.outright_price == earlier.outright_price
    and bill.lines == earlier.lines
    and bill.contract_deposit() == earlier.contract_deposit()
}

// Issues a credit note for each exchange's standing bill, and then does what `settle` does. Last,
// it bills each exchange in `outright` as `settle_and_bill_outright` does.
pub fn cancel_and_settle(
  book: Book,
  edit ledger: Ledger,
  today: Date,
  asked: Cancellation,
  outright: [ExchangeId] = [],
) -> Settlement {
  claim (fails CannotCancel) == not can_cancel_all(asked.exchanges, book, old ledger)
  claim if fails { identical(ledger, old ledger) }
  claim never panics
  claim terminates
  claim if succeeds {
    are_notes_for(result.credit_notes else [], asked, old ledger, today)
  }

  // Nothing that was issued is lost or changed, and the ledger gains just what's returned.
  claim if succeeds {
    identical(
      ledger.history,
      (old ledger).history
        + (result.credit_notes else []).map(note => (old ledger).entry_for(note))
        + result.bills.map(bill => Entry.bill(bill)),
    )
  }

  // Any other bill still stands.
  claim every id: ExchangeId {
    if (old ledger).standing_bill(id) is some(earlier) and not asked.exchanges.has(id) {
      ledger.standing_bill(id) == earlier
    }
  }

  // So does the twin of one that's cancelled.
  claim if succeeds {
    every id: ExchangeId {
      left = left_standing(id, asked.exchanges, old ledger)
      left.is_empty() or ledger.standing_for(id) == left
    }
  }

  // No bill is for an exchange or a core that has another standing, however its id is spelled.
  claim if succeeds {
    every bill in result.bills { ledger.has_only(bill) }
  }

  claim if succeeds {
    every bill in result.bills {
      (settlements.is_justified(bill, book, today)
          or requests.is_requested(bill, outright, book, today))
        and if (old ledger).standing_bill(bill.exchange) is some(earlier) {
          not is_same_bill(bill, earlier)
        }
    }
  }

  // Nothing is settled while an unbilled core is dated before the exchange that it names, if that's
  // left open or billed in this run.
  claim if succeeds {
    every id, exchange in book.exchanges {
      if not ledger.is_exchange_billed(id) or result.bills.any(bill => bill.exchange == id) {
        slips.has_no_early_core(exchange, book, ledger)
      }
    }
  }

  // Nothing is settled while the book enters a billed core for another exchange.
  claim if succeeds { slips.agrees_with_bills(book, ledger) }

  // The run goes ahead only if it can meet every request.
  claim if succeeds {
    every id in outright {
      ledger.standing_bill(id) is some(bill) and bill.core is none and result.bills.has(bill)
    }
  }

  // Nobody is billed outright while a core of theirs could still close the exchange.
  claim if succeeds {
    every bill in result.bills {
      if bill.core is none { settlements.has_no_core_left(bill.exchange, book, ledger) }
    }
  }

  // The work is done on a copy, so that a run that stops cancels nothing.
  var draft = copy ledger
  notes = issue_notes(book, edit draft, today, asked)
  spec noted = draft
  settlement = requests.settle_and_bill_outright(book, edit draft, today, outright)
  prove every id, _ in noted.closed_by { draft.is_core_billed(id) }
  prove every id, _ in book.exchanges {
    if not draft.is_exchange_billed(id) or settlement.bills.any(bill => bill.exchange == id) {
      not noted.is_exchange_billed(id)
    }
  }

  for bill in settlement.bills {
    if ledger.standing_bill(bill.exchange) is some(earlier) and repeats(bill, earlier) {
      fail NothingCorrected { exchange: bill.exchange }
    }
  }

  ledger = draft
  Settlement { ..settlement, credit_notes: if notes.is_empty() { none } else { notes } }
}

fn issue_notes(
  book: Book,
  edit ledger: Ledger,
  today: Date,
  asked: Cancellation,
) -> List<CreditNote> {
  claim succeeds == can_cancel_all(asked.exchanges, book, old ledger)
  claim never panics
  claim if succeeds { are_notes_for(result, asked, old ledger, today) }
  claim if succeeds {
    identical(
      ledger.history,
      (old ledger).history + result.map(note => (old ledger).entry_for(note)),
    )
  }

  claim if succeeds {
    every id: ExchangeId {
      ledger.standing_for(id) == left_standing(id, asked.exchanges, old ledger)
        and (asked.exchanges.has(id) or ledger.standing_bill(id) == (old ledger).standing_bill(id))
    }
  }

  var notes = List<CreditNote>(), seen = Set<ExchangeId>()
  for done, id in asked.exchanges {
    invariant can_cancel_all(asked.exchanges[..done], book, old ledger)
    invariant notes.size == done and ledger.note_count() == (old ledger).note_count() + done
    invariant every at, note in notes {
      (old ledger).standing_bill(asked.exchanges[at]) is some(bill)
        and credit_notes.cancels(note, bill)
        and note.number == (old ledger).note_count() + at + 1
    }

    invariant every other: ExchangeId {
      ledger.standing_for(other) == left_standing(other, asked.exchanges[..done], old ledger)
        and (seen.has(other) or ledger.standing_bill(other) == (old ledger).standing_bill(other))
    }

    invariant every other: ExchangeId { seen.has(other) == asked.exchanges[..done].has(other) }

    if obstacle_to(id, seen, book, ledger) is some(obstacle) {
      fail CannotCancel { exchange: id, obstacle }
    }

    notes.push(ledger.cancel(id, today, asked.reason))
    seen.add(id)
  }

  notes
}

// `done` has the exchanges whose bills this run has just cancelled.
fn obstacle_to(id: ExchangeId, done: Set<ExchangeId>, book: Book, ledger: Ledger) -> Obstacle? {
  if done.has(id) { return :given_twice }
  bill = ledger.standing_bill(id) else return :no_standing_bill
  if not book.exchanges.has(id) { return :not_in_book }
  if bill.core is some(core) and not book.cores.has(core) { return :core_not_in_book(core) }
  none
}

fn repeats(bill: Bill, earlier: Bill) -> Bool {
  claim result == is_same_bill(bill, earlier)

  bill.customer == names.trim(earlier.customer)
    and bill.core == earlier.core
    and bill.exchange_price == earlier.exchange_price
    and bill.outright_price == earlier.outright_price
    and bill.lines == earlier.lines
    and bill.contract_deposit() == earlier.contract_deposit()
}
