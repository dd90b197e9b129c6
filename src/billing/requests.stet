// Bills exchanges outright when their airlines ask, without waiting for the cutoff.

import time { Date }
import ./bills { Bill }
import ./books { Book }
import ./cores { Core }
import ./eligibility
import ./ledgers { Ledger }
import ./names { CoreId, ExchangeId, Name }
import ./settlements { Settlement, has_gained, has_no_core_left }
import ./slips

pub data CannotBillOutright { exchange: ExchangeId, obstacle: Obstacle }

pub type Obstacle =
  | not_in_book
  | given_twice
  | not_yet_opened
  | standing_bill
  | closed_by(CoreId)
  | may_be_closed_by(CoreId)  // that depends on an inspection, of this core or another

pub CannotBillOutright is Shown {
  fn text(self) -> LogLine {
    match @obstacle {
      :not_in_book => "exchange {@exchange} has to be in the book to be billed outright"
      :given_twice => "exchange {@exchange} is given twice to be billed outright"
      :not_yet_opened => "exchange {@exchange} can't be billed outright, since it was opened after the day of the settlement"
      :standing_bill =>
        "exchange {@exchange} can't be billed outright, since it has a standing bill"
      :closed_by(core) =>
        "exchange {@exchange} can't be billed outright, since core {core} closes it"
      :may_be_closed_by(core) => "exchange {@exchange} can't be billed outright yet, since core {core} may close it once the inspections are done"
    }
  }
}

// Says that a bill was asked for, that it's for just the outright price, and that the deposit
// that's held pays it first.
pub spec fn is_requested(bill: Bill, outright: [ExchangeId], book: Book, today: Date) -> Bool {
  owed = bill.outright_price.units - bill.exchange_price.units
  outright.has(bill.exchange)
    and book.exchanges.get(bill.exchange) is some(exchange)
    and bills.is_for(bill, exchange)
    and bill.issued == today
    and bill.core is none
    and bills.is_priced_outright(bill, exchange, :on_request)
    and bill.balance_due.units == max(owed - bill.deposit.units, 0)
    and bill.deposit_released.units == max(bill.deposit.units - owed, 0)
}

// Says that each exchange is given once, is in the book, was opened by this day and has no standing
// bill.
pub spec fn are_open(outright: [ExchangeId], book: Book, ledger: Ledger, today: Date) -> Bool {
  outright.all_distinct(id => id) and every id in outright {
    book.exchanges.get(id) is some(exchange)
      and exchange.opened <= today
      and not ledger.is_exchange_billed(id)
  }
}

// Does what `settle` does, and then bills outright each of these exchanges that's still open.
pub fn settle_and_bill_outright(
  book: Book,
  edit ledger: Ledger,
  today: Date,
  outright: [ExchangeId],
) -> Settlement {
  claim if fails { identical(ledger, old ledger) }
  claim never panics
  claim terminates
  claim ledger.keeps_bills_of(old ledger)
  claim if succeeds { has_gained(ledger, old ledger, result.bills) }
  claim if succeeds { slips.are_well_filed(book, old ledger) }
  claim if succeeds {
    every bill in result.bills {
      settlements.is_justified(bill, book, today) or is_requested(bill, outright, book, today)
    }
  }

  claim if succeeds {
    every id: ExchangeId {
      result.still_open.has(id) == (book.exchanges.has(id) and not ledger.is_exchange_billed(id))
    }
  }

  // Nothing is settled while an unbilled core is dated before the open exchange that it names.
  claim if succeeds { slips.has_no_early_cores(book, old ledger) }

  // Nothing is settled while the book enters a billed core for another exchange.
  claim if succeeds { slips.agrees_with_bills(book, ledger) }

  // The run goes ahead only if it can meet every request.
  claim if succeeds {
    are_open(outright, book, old ledger, today) and every id in outright {
      ledger.standing_bill(id) is some(bill) and bill.core is none and result.bills.has(bill)
    }
  }

  // Once a customer's cores are all inspected, its open exchanges are refused only if they get one.
  claim if fails CannotBillOutright(_) {
    not are_open(outright, book, old ledger, today) or any id in outright {
      settlements.core_for(book, old ledger, id) is not none
        or not settlements.is_all_inspected(book.exchanges[id].customer, book)
    }
  }

  // Nobody is billed outright on or before the cutoff without asking, or ever while a core of
  // theirs could still close the exchange.
  claim if succeeds {
    every bill in result.bills {
      if bill.core is none {
        has_no_core_left(bill.exchange, book, ledger)
          and (today > book.exchanges[bill.exchange].cutoff or outright.has(bill.exchange))
      }
    }
  }

  // Whatever the inspectors go on to find, each exchange ends up with the core that it would have
  // got if this run had never been made. So a request costs nobody a core that's in the book.
  claim every later: Book {
    if later.follows(book) {
      every id, _ in book.exchanges {
        settlements.core_for(later, ledger, id) == settlements.core_for(later, old ledger, id)
      }
    }
  }

  // This saves copying the ledger, which `settle` leaves alone if it stops.
  if outright.is_empty() { return settlements.settle(book, edit ledger, today) }

  // The work is done on a copy, so that a run whose request is refused records nothing.
  var draft = copy ledger
  var settlement = settlements.settle(book, edit draft, today)
  check_requests(outright, book, ledger, draft, today)
  spec settled = draft
  settlement.bills.append(issue_bills(outright, book, edit draft, today))
  proof settlements.endings_stay_after_requests(book, settled, draft, today)
  settlement.still_open.retain(id => not draft.is_exchange_billed(id))
  ledger = draft
  settlement
}

// `settled` is what the usual settlement has made of `before`.
spec fn can_meet(id: ExchangeId, book: Book, before: Ledger, settled: Ledger, today: Date) -> Bool {
  book.exchanges.get(id) is some(exchange)
    and exchange.opened <= today
    and not before.is_exchange_billed(id)
    and settled.standing_bill(id)?.core is none
    and has_no_core_left(id, book, settled)
}

fn check_requests(
  outright: [ExchangeId],
  book: Book,
  before: Ledger,
  settled: Ledger,
  today: Date,
) {
  claim succeeds
    == (outright.all_distinct(id => id)
      and every id in outright { can_meet(id, book, before, settled, today) })
  claim never panics

  unused = settlements.unused_by_customer(book, settled)
  var seen = Set<ExchangeId>()
  for done, id in outright {
    invariant every other: ExchangeId { seen.has(other) == outright[..done].has(other) }

    if seen.has(id) {
      fail CannotBillOutright { exchange: id, obstacle: :given_twice }
    }

    if obstacle_to(id, book, before, settled, unused, today) is some(obstacle) {
      fail CannotBillOutright { exchange: id, obstacle }
    }

    seen.add(id)
  }
}

fn obstacle_to(
  id: ExchangeId,
  book: Book,
  before: Ledger,
  settled: Ledger,
  unused: Map<Name, List<Core>>,
  today: Date,
) -> Obstacle? {
  proved require settlements.lists_unused(unused, book, settled)
  claim (result is none) == can_meet(id, book, before, settled, today)
  claim never panics

  exchange = book.exchanges.get(id) else return :not_in_book
  if exchange.opened > today { return :not_yet_opened }
  if before.is_exchange_billed(id) { return :standing_bill }
  if settled.standing_bill(id)?.core is some(core) { return :closed_by(core) }

  // A request lifts the cutoff, but not the wait for the inspectors (rules 7 and 8).
  left = try unused.get(exchange.customer)
  :may_be_closed_by((try left.first_where(core => eligibility.could_close(core, exchange))).id)
}

fn issue_bills(outright: [ExchangeId], book: Book, edit ledger: Ledger, today: Date) -> List<Bill> {
  proved require every id in outright { book.exchanges.has(id) }
  proved require slips.covers_earlier_releases(book, ledger)
  claim never panics
  claim ledger.keeps_bills_of(old ledger)
  claim every id: ExchangeId {
    ledger.is_exchange_billed(id) == ((old ledger).is_exchange_billed(id) or outright.has(id))
  }

  claim every id: ExchangeId {
    (old ledger).is_exchange_billed(id) or ledger.standing_bill(id)?.core is none
  }

  claim identical(ledger.closed_by, (old ledger).closed_by)
  claim has_gained(ledger, old ledger, result)
  claim every bill in result { is_requested(bill, outright, book, today) }

  var issued = List<Bill>()
  for done, id in outright {
    invariant every other: ExchangeId {
      ledger.is_exchange_billed(other)
        == ((old ledger).is_exchange_billed(other) or outright[..done].has(other))
    }

    invariant identical(ledger.closed_by, (old ledger).closed_by)
    invariant has_gained(ledger, old ledger, issued)
    invariant every bill in issued { is_requested(bill, outright, book, today) }

    if ledger.is_exchange_billed(id) { continue }  // The usual settlement has billed it outright.
    bill = bills.outright(book.exchanges[id], today, ledger.carried.get(id), :on_request)
    prove bill.exchange.trimmed() == id and bill.with_trimmed_ids() == bill
    ledger.record(bill) catch _ { panic("an open exchange can be billed outright") }
    issued.push(bill)
  }

  issued
}
