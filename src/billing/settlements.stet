// The library's entry point: settles all that can be settled on a given day.

import json { Json }
import time { Date }
import ./accounts { Account, Outcome }
import ./bills { Bill }
import ./books { Book }
import ./charges
import ./cores { Core }
import ./eligibility
import ./exchanges { Exchange }
import ./ledgers { Ledger }
import ./names { CoreId, ExchangeId, Name }
import ./verdicts { Verdict }

// Each list is in the book's order.
pub data Settlement {
  date: Date,
  verdicts: List<Verdict>,  // one for each core that hadn't closed an exchange before
  bills: List<Bill>,        // only those that this call issued
  still_open: List<ExchangeId>,
}

pub Settlement is Json

// Such a date is a mistake, and could get the core's exchange billed outright.
pub data CoreFromTheFuture { core: CoreId }

pub CoreFromTheFuture is Shown {
  fn text(self) -> LogLine { "core {@core} was received after the day of the settlement" }
}

// Says that a bill keeps to its contract. Either a core that the contract takes closed it, and it's
// for just what that core costs, or the cutoff has passed, and it's for the outright price.
// A core that's on time and as promised costs nothing.
pub spec fn is_justified(bill: Bill, book: Book, today: Date) -> Bool {
  book.exchanges.get(bill.exchange) is some(exchange)
    and bills.is_for(bill, exchange)
    and bill.issued == today
    and bill.total <= exchange.outright_price
    and if bill.core is some(id) {
      book.cores.get(id) is some(core)
        and core.inspection is some(inspection)
        and eligibility.is_delivered_for(exchange, core)
        and eligibility.is_acceptable(exchange, inspection)
        and bills.is_priced_for_core(bill, exchange, core.received, inspection)
        and if charges.keeps_promises(exchange, core.received, inspection) {
          bills.costs_nothing_more(bill, exchange)
        }
    } else {
      today > exchange.cutoff and bills.is_priced_outright(bill, exchange)
    }
}

// Says that a ledger has gained these bills and no others, and that none was for an exchange or a
// core that it already had.
pub spec fn has_gained(after: Ledger, before: Ledger, issued: [Bill]) -> Bool {
  identical(after.bills.values(), before.bills.values() + issued) and every bill in issued {
    after.bills.get(bill.exchange) == bill
      and not before.bills.has(bill.exchange)
      and if bill.core is some(core) { not before.closed_by.has(core) }
  }
}

// Issues each final bill that's ready, and adds it to the ledger. Exchanges and cores that the
// ledger already has are passed over.
pub fn settle(book: Book, edit ledger: Ledger, today: Date) -> Settlement {
  claim fails == any _, core in book.cores { core.received > today }
  claim if fails { identical(ledger, old ledger) }
  claim every id, earlier in (old ledger).bills { ledger.bills.get(id) == earlier }
  claim if succeeds { has_gained(ledger, old ledger, result.bills) }
  claim if succeeds {
    every bill in result.bills { is_justified(bill, book, today) }
  }

  claim if succeeds {
    every id: ExchangeId {
      result.still_open.has(id) == (book.exchanges.has(id) and not ledger.bills.has(id))
    }
  }

  for id, core in book.cores {
    if core.received > today { fail CoreFromTheFuture { core: id } }
  }

  unsettled = unsettled_accounts(book, ledger)
  var outcomes = Map<ExchangeId, Outcome>()
  for account in unsettled {
    for (id, outcome) in account.outcomes(today) { outcomes[id] = outcome }
  }

  issued = issue_bills(book, outcomes, edit ledger, today)
  decided = verdicts_by_core(unsettled, outcomes, issued)
  Settlement {
    date: today,
    verdicts: book.cores.filter_map((id, _) => decided.get(id)),
    bills: issued,
    still_open: book.exchanges.keys().filter(id => not ledger.bills.has(id)),
  }
}

// In the book's order.
spec fn open_exchanges(book: Book, ledger: Ledger, customer: Name) -> [Exchange] {
  claim result.all_distinct(exchange => exchange.id)

  open = book.exchanges.values().filter(exchange => not ledger.bills.has(exchange.id))
  prove open.all_distinct(exchange => exchange.id)
  open.filter(exchange => exchange.customer == customer)
}

spec fn unused_cores(book: Book, ledger: Ledger, customer: Name) -> [Core] {
  claim result.all_distinct(core => core.id)

  unused = book.cores.values().filter(core => not ledger.closed_by.has(core.id))
  prove unused.all_distinct(core => core.id)
  unused.filter(core => core.customer == customer)
}

fn unsettled_accounts(book: Book, ledger: Ledger) -> List<Account> {
  open = book.exchanges.values()
    .filter(exchange => not ledger.bills.has(exchange.id))
    .group_by(exchange => exchange.customer)
  unused = book.cores.values()
    .filter(core => not ledger.closed_by.has(core.id))
    .group_by(core => core.customer)
  prove every customer, group in open { identical(group, open_exchanges(book, ledger, customer)) }
  prove every customer, group in unused { identical(group, unused_cores(book, ledger, customer)) }
  customers = Set.of(open.keys() + unused.keys())
  customers.map(customer => Account.new(open.get(customer) else [], unused.get(customer) else []))
}

fn issue_bills(
  book: Book,
  outcomes: Map<ExchangeId, Outcome>,
  edit ledger: Ledger,
  today: Date,
) -> List<Bill> {
  claim every id, earlier in (old ledger).bills { ledger.bills.get(id) == earlier }
  claim has_gained(ledger, old ledger, result)
  claim every bill in result { is_justified(bill, book, today) }

  var issued = List<Bill>()
  for id in book.exchanges.keys() {
    invariant every core, _ in (old ledger).closed_by { ledger.closed_by.has(core) }

    outcome = outcomes.get(id) else continue
    bill = final_bill(book, id, outcome, today) else continue
    ledger.record(bill) catch _ {
      panic("the matching uses each open exchange and unused core once")
    }

    issued.push(bill)
  }

  issued
}

// The matching only proposes an outcome. It's checked against the contract here.
fn final_bill(book: Book, id: ExchangeId, outcome: Outcome, today: Date) -> Bill? {
  claim if result is some(bill) { is_justified(bill, book, today) }

  exchange = book.exchanges[id]
  match outcome {
    :close_with(core_id) => {
      core = book.cores[core_id]
      inspection = core.inspection else panic("only an inspected core is matched")
      bills.for_core(exchange, core, inspection, today) catch _ {
        panic("only an eligible core is matched")
      }
    }
    :bill_outright => {
      if today <= exchange.cutoff { panic("an exchange is open until its cutoff") }
      bills.outright(exchange, today)
    }
    :hold_with(_) | :stay_open => none
  }
}

fn verdicts_by_core(
  unsettled: [Account],
  outcomes: Map<ExchangeId, Outcome>,
  issued: [Bill],
) -> Map<CoreId, Verdict> {
  var decided = Map<CoreId, Verdict>()
  for bill in issued {
    if bill.core is some(core) { decided[core] = verdicts.for_closing(core, bill) }
  }

  for exchange, outcome in outcomes {
    if outcome is :hold_with(core) { decided[core] = Verdict { core, exchange, decision: :held } }
  }

  for account in unsettled {
    for core in account.cores {
      if not decided.has(core.id) {
        decided[core.id] = verdicts.for_unmatched(core, account.exchanges)
      }
    }
  }

  decided
}
