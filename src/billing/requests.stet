// Bills exchanges outright when their airlines ask, without waiting for the cutoff.

import time { Date }
import ./bills { Bill }
import ./books { Book }
import ./cores { Core }
import ./ledgers { Ledger }
import ./names { CoreId, ExchangeId, Name }
import ./settlements { Settlement }
import ./waiting

pub data CannotBillOutright { exchange: ExchangeId, obstacle: Obstacle }

pub type Obstacle =
  | not_in_book
  | given_twice
  | not_yet_opened
  | standing_bill
  | closed_by(CoreId)
  | may_be_closed_by(CoreId)  // that depends on an inspection, of this core or another

pub CannotBillOutright is Shown {
  fn text(self) -> LogLine {
    match @obstacle {
      :not_in_book => "exchange {@exchange} has to be in the book to be billed outright"
      :given_twice => "exchange {@exchange} is given twice to be billed outright"
      :not_yet_opened => "exchange {@exchange} can't be billed outright, since it was opened after the day of the settlement"
      :standing_bill =>
        "exchange {@exchange} can't be billed outright, since it has a standing bill"
      :closed_by(core) =>
        "exchange {@exchange} can't be billed outright, since core {core} closes it"
      :may_be_closed_by(core) => "exchange {@exchange} can't be billed outright yet, since core {core} may close it once the inspections are done"
    }
  }
}

// Does what `settle` does, and then bills outright each of these exchanges that's still open.
pub fn settle_and_bill_outright(
  book: Book,
  edit ledger: Ledger,
  today: Date,
  requested: [ExchangeId],
) -> Settlement {
  if requested.is_empty() { return settlements.settle(book, edit ledger, today) }

  // The work is done on a copy, so that a run that stops records nothing.
  var draft = copy ledger
  var settlement = settlements.settle(book, edit draft, today)
  check_requests(requested, book, ledger, draft, today)
  settlement.bills.append(issue_bills(requested, book, edit draft, today))
  settlement.still_open.retain(id => not draft.bills.has(id))
  ledger = draft
  settlement
}

// `settled` is what the usual settlement has made of `before`.
fn check_requests(
  requested: [ExchangeId],
  book: Book,
  before: Ledger,
  settled: Ledger,
  today: Date,
) {
  unused = settlements.unused_by_customer(book, settled)
  var seen = Set<ExchangeId>()
  for id in requested {
    if seen.has(id) {
      fail CannotBillOutright { exchange: id, obstacle: :given_twice }
    }

    if obstacle_to(id, book, before, settled, unused, today) is some(obstacle) {
      fail CannotBillOutright { exchange: id, obstacle }
    }

    seen.add(id)
  }
}

fn obstacle_to(
  id: ExchangeId,
  book: Book,
  before: Ledger,
  settled: Ledger,
  unused: Map<Name, List<Core>>,
  today: Date,
) -> Obstacle? {
  exchange = book.exchanges.get(id) else return :not_in_book
  if exchange.opened > today { return :not_yet_opened }
  if before.bills.has(id) { return :standing_bill }
  if settled.bills.get(id)?.core is some(core) { return :closed_by(core) }

  // A request lifts the cutoff, but not the wait for the inspectors (rules 7 and 8).
  left = try unused.get(exchange.customer)
  :may_be_closed_by((try left.first_where(core => waiting.could_close(core, exchange))).id)
}

fn issue_bills(
  requested: [ExchangeId],
  book: Book,
  edit ledger: Ledger,
  today: Date,
) -> List<Bill> {
  var issued = List<Bill>()
  for id in requested {
    if ledger.bills.has(id) { continue }  // The usual settlement has billed it outright.
    bill = bills.outright(book.exchanges[id], today, ledger.carried.get(id), :on_request)
    ledger.record(bill) catch _ { panic("an open exchange can be billed outright") }
    issued.push(bill)
  }

  issued
}
