// Settles all that can be settled on a given day.
//
// This is the first of the library's three ways to settle. requests.stet adds bills on request to
// it, and cancellations.stet adds credit notes to that. The command calls those two.

import json { Json }
import time { Date }
import ./accounts { Account, Outcome }
import ./bills { Bill, CarryOver }
import ./books { Book }
import ./charges
import ./cores { Core, is_same_return }
import ./credit_notes { CreditNote }
import ./eligibility
import ./exchanges { Exchange }
import ./ledgers { Entry, Ledger }
import ./names { CoreId, ExchangeId, Name }
import ./slips
import ./verdicts { Verdict }
import ./waiting

part proofs/settlements, proofs/endings

// The notes are in the order that they were asked for, and so are any bills on request, which come
// last. All else is in the book's order.
pub data Settlement {
  date: Date,
  verdicts: List<Verdict>,                 // one for each core that no standing bill had
  credit_notes: List<CreditNote>? = none,  // none unless this call cancelled a bill
  bills: List<Bill>,                       // only those that this call issued
  still_open: List<ExchangeId>,
}

pub Settlement is Json

// Says that a bill keeps to its contract. Either a core that the contract takes closed it, and it's
// for just what that core costs, or the cutoff has passed, and it's for the outright price.
// A core that's on time and as promised costs nothing.
pub spec fn is_justified(bill: Bill, book: Book, today: Date) -> Bool {
  book.exchanges.get(bill.exchange) is some(exchange)
    and bills.is_for(bill, exchange)
    and bill.issued == today
    and bill.total <= exchange.outright_price
    and if bill.core is some(id) {
      book.cores.get(id) is some(core)
        and core.inspection is some(inspection)
        and eligibility.is_delivered_for(exchange, core)
        and eligibility.is_acceptable(exchange, inspection)
        and bills.is_priced_for_core(bill, exchange, core.received, inspection)
        and if charges.keeps_promises(exchange, core.received, inspection) {
          bills.costs_nothing_more(bill, exchange)
        }
    } else {
      today > exchange.cutoff and bills.is_priced_outright(bill, exchange, :no_core)
    }
}

// Says that a ledger has gained these bills and no others, and that none was for an exchange or a
// core that already had a standing bill, however its id is spelled.
pub spec fn has_gained(after: Ledger, before: Ledger, issued: [Bill]) -> Bool {
  identical(after.history, before.history + issued.map(bill => Entry.bill(bill)))
    and identical(after.cancelled_by, before.cancelled_by)
    and identical(after.carried, before.carried)
    and issued.all_distinct(bill => bill.exchange)
    and (every id: ExchangeId {
      after.has_same_bills(before, id) or any bill in issued { bill.exchange == id }
    })
    and (every core: CoreId {
      after.closed_by.get(core) == before.closed_by.get(core)
        or any bill in issued { bill.core == core }
    })
    and every bill in issued {
      after.standing_bill(bill.exchange) == bill
        and after.has_only(bill)
        and not before.is_exchange_billed(bill.exchange)
        and if bill.core is some(core) { not before.is_core_billed(core) }
    }
}

// In the book's order.
spec fn open_exchanges(book: Book, ledger: Ledger, customer: Name) -> [Exchange] {
  claim result.all_distinct(exchange => exchange.id)

  open = book.exchanges.values().filter(exchange => not ledger.is_exchange_billed(exchange.id))
  prove open.all_distinct(exchange => exchange.id)
  open.filter(exchange => exchange.customer == customer)
}

spec fn unused_cores(book: Book, ledger: Ledger, customer: Name) -> [Core] {
  claim result.all_distinct(core => core.id)

  unused = book.cores.values().filter(core => not ledger.is_core_billed(core.id))
  prove unused.all_distinct(core => core.id)
  unused.filter(core => core.customer == customer)
}

spec fn account_of(book: Book, ledger: Ledger, customer: Name) -> Account {
  opaque
  Account.new(open_exchanges(book, ledger, customer), unused_cores(book, ledger, customer))
}

// The core that has closed an exchange, or else the one that the matching gives it.
pub spec fn core_for(book: Book, ledger: Ledger, id: ExchangeId) -> CoreId? {
  if ledger.standing_bill(id) is some(bill) { return bill.core }
  account = account_of(book, ledger, (try book.exchanges.get(id)).customer)
  account.core_for(Size(try account.exchanges.find_where(exchange => exchange.id == id)))
}

// Says that each core that an exchange takes, or might once it's inspected, has closed another.
pub spec fn has_no_core_left(id: ExchangeId, book: Book, ledger: Ledger) -> Bool {
  book.exchanges.get(id) is some(exchange) and every core_id, core in book.cores {
    if eligibility.might_close(exchange, core) { ledger.is_core_billed(core_id) }
  }
}

pub spec fn is_all_inspected(customer: Name, book: Book) -> Bool {
  every _, core in book.cores { core.customer != customer or core.inspection is not none }
}

pub spec fn may_be_held(id: CoreId, book: Book) -> Bool {
  book.cores.get(id) is some(core) and not is_all_inspected(core.customer, book)
}

// Issues each final bill that's ready, and adds it to the ledger. Exchanges and cores that have a
// standing bill are passed over.
pub fn settle(book: Book, edit ledger: Ledger, today: Date) -> Settlement {
  claim succeeds == slips.has_none(book, old ledger, today)
  claim if fails { identical(ledger, old ledger) }
  claim never panics
  claim terminates
  claim ledger.keeps_bills_of(old ledger)
  claim if succeeds { has_gained(ledger, old ledger, result.bills) }
  claim if succeeds {
    every bill in result.bills { is_justified(bill, book, today) }
  }

  claim if succeeds {
    every id: ExchangeId {
      result.still_open.has(id) == (book.exchanges.has(id) and not ledger.is_exchange_billed(id))
    }
  }

  claim if succeeds {
    every bill in result.bills { bill.core == core_for(book, old ledger, bill.exchange) }
  }

  // Nothing counts as settled by a bill from before it existed.
  claim if succeeds { slips.predates_its_bills(book, ledger) }

  // Nothing is settled while the book enters a billed core for another exchange.
  claim if succeeds { slips.agrees_with_bills(book, ledger) }

  // Nobody is billed outright while a core of theirs could still close the exchange.
  claim if succeeds {
    every bill in result.bills {
      if bill.core is none { has_no_core_left(bill.exchange, book, ledger) }
    }
  }

  // Once a customer's cores are all inspected, its exchanges wait only for cores that may yet come.
  claim if succeeds {
    every id, exchange in book.exchanges {
      if is_all_inspected(exchange.customer, book) and not ledger.is_exchange_billed(id) {
        today <= exchange.cutoff and has_no_core_left(id, book, ledger)
      }
    }
  }

  // And none of its cores is held.
  claim if succeeds {
    every verdict in result.verdicts {
      if verdict.decision is :held { may_be_held(verdict.core, book) }
    }
  }

  // Whatever the inspectors go on to find, each exchange ends up with the core that it would have
  // got if this settlement had never been made. So neither the order nor the timing of inspections
  // matters.
  claim every later: Book {
    if later.follows(book) {
      every id, _ in book.exchanges {
        core_for(later, ledger, id) == core_for(later, old ledger, id)
      }
    }
  }

  slips.refuse_any(book, ledger, today)

  unsettled = unsettled_accounts(book, ledger)
  proof accounts_are_ready(book, ledger, today, unsettled)
  outcomes = decide(unsettled, today)
  proof accounts_are_decided(book, ledger, today, unsettled, outcomes)
  proof outcomes_are_sound(book, ledger, today, outcomes)
  issued = issue_bills(book, outcomes, edit ledger, today)
  proof bills_are_due(book, old ledger, ledger, today, outcomes)
  proof endings_stay(book, old ledger, ledger, today, outcomes)
  proof new_bills_come_after(book, old ledger, ledger, today, issued)
  proof new_bills_agree(book, old ledger, ledger, today, issued)
  decided = verdicts_by_core(unsettled, outcomes, issued)
  Settlement {
    date: today,
    verdicts: book.cores.filter_map((id, _) => decided.get(id)),
    bills: issued,
    still_open: book.exchanges.keys().filter(id => not ledger.is_exchange_billed(id)),
  }
}

fn unsettled_accounts(book: Book, ledger: Ledger) -> Map<Name, Account> {
  claim are_unsettled(result, book, ledger)

  open = open_by_customer(book, ledger)
  unused = unused_by_customer(book, ledger)
  customers = Set.of(open.keys() + unused.keys())
  var unsettled = Map<Name, Account>()
  for customer in customers {
    invariant every name, account in unsettled {
      identical(account, account_of(book, ledger, name))
    }

    invariant every name in customers { _rest.has(name) or unsettled.has(name) }

    unsettled[customer] = Account.new(open.get(customer) else [], unused.get(customer) else [])
  }

  prove every name, _ in open { customers.has(name) }
  prove every name, _ in unused { customers.has(name) }
  unsettled
}

fn open_by_customer(book: Book, ledger: Ledger) -> Map<Name, List<Exchange>> {
  claim every customer: Name {
    identical(result.get(customer) else [], open_exchanges(book, ledger, customer))
  }

  claim every id, exchange in book.exchanges {
    ledger.is_exchange_billed(id) or result.has(exchange.customer)
  }

  book.exchanges.values()
    .filter(exchange => not ledger.is_exchange_billed(exchange.id))
    .group_by(exchange => exchange.customer)
}

// Says that each core that no standing bill has is listed under its customer, and that no other is.
internal spec fn lists_unused(unused: Map<Name, List<Core>>, book: Book, ledger: Ledger) -> Bool {
  (every id, core in book.cores {
    ledger.is_core_billed(id)
      or any listed in unused.get(core.customer) else [] { identical(listed, core) }
  })
    and every customer: Name {
      every core in unused.get(customer) else [] {
        identical(book.cores.get(core.id), some(core)) and not ledger.is_core_billed(core.id)
      }
    }
}

internal fn unused_by_customer(book: Book, ledger: Ledger) -> Map<Name, List<Core>> {
  claim every customer: Name {
    identical(result.get(customer) else [], unused_cores(book, ledger, customer))
  }

  claim lists_unused(result, book, ledger)
  claim every id, core in book.cores { ledger.is_core_billed(id) or result.has(core.customer) }

  book.cores.values()
    .filter(core => not ledger.is_core_billed(core.id))
    .group_by(core => core.customer)
}

fn decide(unsettled: Map<Name, Account>, today: Date) -> Map<ExchangeId, Outcome> {
  proved require are_ready(unsettled, today)
  claim never panics
  claim every _, account in unsettled { is_decided(account, result, today) }
  claim every id, _ in result {
    any _, account in unsettled { lists(account, id) }
  }

  var outcomes = Map<ExchangeId, Outcome>()
  for _, account in unsettled {
    invariant every name, each in unsettled { _rest.has(name) or is_decided(each, outcomes, today) }
    invariant every id, _ in outcomes {
      any _, each in unsettled { lists(each, id) }
    }

    spec before = outcomes
    found = account.outcomes(today)
    for done, (id, outcome) in found {
      invariant every at in 0..done { outcomes.get(found[at].0) == found[at].1 }
      invariant every other: ExchangeId {
        lists(account, other) or outcomes.get(other) == before.get(other)
      }

      outcomes[id] = outcome
    }

    prove identical(outcomes_for(account, outcomes), found.map(each => each.1))
    prove every _, each in unsettled {
      identical(each, account)
        or identical(outcomes_for(each, outcomes), outcomes_for(each, before))
    }
  }

  outcomes
}

fn issue_bills(
  book: Book,
  outcomes: Map<ExchangeId, Outcome>,
  edit ledger: Ledger,
  today: Date,
) -> List<Bill> {
  proved require are_sound(outcomes, book, ledger, today),
    slips.covers_earlier_releases(book, ledger)
  claim never panics
  claim ledger.keeps_bills_of(old ledger)
  claim has_gained(ledger, old ledger, result)
  claim every bill in result { is_justified(bill, book, today) }
  claim has_only_own_cores(book, old ledger, ledger) and has_used_cores(old ledger, ledger)
  claim every id, _ in book.exchanges { is_carried_out(id, outcomes, ledger, old ledger) }

  var issued = List<Bill>()
  ids = book.exchanges.keys()
  for done, id in ids {
    invariant every at in 0..done { is_carried_out(ids[at], outcomes, ledger, old ledger) }
    invariant every at in done..ids.size {
      ledger.is_exchange_billed(ids[at]) == (old ledger).is_exchange_billed(ids[at])
    }

    invariant has_only_own_cores(book, old ledger, ledger)
    invariant has_used_cores(old ledger, ledger)
    invariant has_gained(ledger, old ledger, issued)
    invariant every other: ExchangeId {
      if not (old ledger).is_exchange_billed(other)
          and ledger.standing_bill(other)?.core is some(core) {
        outcomes.get(other) == :close_with(core)
      }
    }

    outcome = outcomes.get(id) else continue
    bill = final_bill(book, id, outcome, today, ledger.carried.get(id)) else continue
    prove bill.exchange.trimmed() == id and bill.trimmed_core() == bill.core
    prove bill.with_trimmed_ids() == bill
    prove if bill.core is some(core) { not ledger.is_core_billed(core) }
    ledger.record(bill) catch _ {
      panic("the matching uses each open exchange and unused core once")
    }

    issued.push(bill)
  }

  issued
}

fn final_bill(
  book: Book,
  id: ExchangeId,
  outcome: Outcome,
  today: Date,
  carried: CarryOver?,
) -> Bill? {
  proved require is_sound(id, outcome, book, today)
  proved require (carried?.released else 0) <= book.exchanges[id].deposit
  claim never panics
  claim if result is some(bill) { bill.carried_over() == carried }
  claim if result is some(bill) { is_justified(bill, book, today) and bill.exchange == id }
  claim match outcome {
    :close_with(core) => result is some(bill) and bill.core == core
    :bill_outright => result is some(bill) and bill.core is none
    :hold_with(_) | :stay_open => result is none
  }

  exchange = book.exchanges[id]
  match outcome {
    :close_with(core_id) => {
      core = book.cores[core_id]
      inspection = core.inspection else panic("only an inspected core is matched")
      bills.for_core(exchange, core, inspection, today, carried) catch _ {
        panic("only an eligible core is matched")
      }
    }
    :bill_outright => {
      if today <= exchange.cutoff { panic("an exchange is open until its cutoff") }
      bills.outright(exchange, today, carried)
    }
    :hold_with(_) | :stay_open => none
  }
}

fn verdicts_by_core(
  unsettled: Map<Name, Account>,
  outcomes: Map<ExchangeId, Outcome>,
  issued: [Bill],
) -> Map<CoreId, Verdict> {
  claim every _, verdict in result {
    if verdict.decision is :held {
      any _, outcome in outcomes { outcome == :hold_with(verdict.core) }
    }
  }

  var decided = Map<CoreId, Verdict>()
  for bill in issued {
    if bill.core is some(core) { decided[core] = verdicts.for_closing(core, bill) }
  }

  for exchange, outcome in outcomes {
    if outcome is :hold_with(core) { decided[core] = Verdict { core, exchange, decision: :held } }
  }

  for _, account in unsettled {
    for core in account.cores {
      if not decided.has(core.id) {
        decided[core.id] = verdicts.for_unmatched(core, account.exchanges)
      }
    }
  }

  decided
}
