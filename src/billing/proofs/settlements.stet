// Carries what's proved of each account over to the book and the ledger.

part of settlements

spec fn lists(account: Account, id: ExchangeId) -> Bool {
  any exchange in account.exchanges { exchange.id == id }
}

spec fn is_open(id: ExchangeId, book: Book, ledger: Ledger) -> Bool {
  book.exchanges.has(id) and not ledger.is_exchange_billed(id)
}

// Says that an account has all of this customer's open exchanges and unused cores, and no others.
spec fn is_account_of(account: Account, book: Book, ledger: Ledger, customer: Name) -> Bool {
  account.exchanges.size <= book.exchanges.size
    and (every exchange in account.exchanges {
      identical(book.exchanges.get(exchange.id), some(exchange))
        and exchange.customer == customer
        and not ledger.is_exchange_billed(exchange.id)
    })
    and (every id, exchange in book.exchanges {
      exchange.customer != customer or ledger.is_exchange_billed(id) or lists(account, id)
    })
    and (every core in account.cores {
      identical(book.cores.get(core.id), some(core))
        and core.customer == customer
        and not ledger.is_core_billed(core.id)
    })
    and every id, core in book.cores {
      core.customer != customer
        or ledger.is_core_billed(id)
        or any listed in account.cores { listed.id == id }
    }
}

proof fn account_is_complete(book: Book, ledger: Ledger, customer: Name) {
  claim is_account_of(account_of(book, ledger, customer), book, ledger, customer)

  unfold account_of(book, ledger, customer)
  account = account_of(book, ledger, customer)
  open = open_exchanges(book, ledger, customer)
  unused = unused_cores(book, ledger, customer)
  prove is_permutation(account.exchanges, open) and is_permutation(account.cores, unused)
  prove every exchange in open {
    identical(book.exchanges.get(exchange.id), some(exchange))
      and exchange.customer == customer
      and not ledger.is_exchange_billed(exchange.id)
  }

  prove every id, exchange in book.exchanges {
    exchange.customer != customer
      or ledger.is_exchange_billed(id)
      or any listed in open { listed.id == id }
  }

  prove every core in unused {
    identical(book.cores.get(core.id), some(core))
      and core.customer == customer
      and not ledger.is_core_billed(core.id)
  }

  prove every id, core in book.cores {
    core.customer != customer
      or ledger.is_core_billed(id)
      or any listed in unused { listed.id == id }
  }
}

spec fn are_unsettled(unsettled: Map<Name, Account>, book: Book, ledger: Ledger) -> Bool {
  (every customer, account in unsettled { identical(account, account_of(book, ledger, customer)) })
    and (every id, exchange in book.exchanges {
      ledger.is_exchange_billed(id) or unsettled.has(exchange.customer)
    })
    and every id, core in book.cores { ledger.is_core_billed(id) or unsettled.has(core.customer) }
}

// Says that no core is from the future, and that no exchange is in two accounts.
spec fn are_ready(unsettled: Map<Name, Account>, today: Date) -> Bool {
  every customer, account in unsettled {
    account.exchanges.size < 1 << 32
      and (every core in account.cores { core.received <= today })
      and every other, theirs in unsettled {
        other == customer or every exchange in theirs.exchanges { not lists(account, exchange.id) }
      }
  }
}

proof fn accounts_are_complete(book: Book, ledger: Ledger, unsettled: Map<Name, Account>) {
  require are_unsettled(unsettled, book, ledger)
  claim every customer, account in unsettled { is_account_of(account, book, ledger, customer) } by {
    account_is_complete(book, ledger, customer)
  }
}

proof fn accounts_are_ready(
  book: Book,
  ledger: Ledger,
  today: Date,
  unsettled: Map<Name, Account>,
) {
  require are_unsettled(unsettled, book, ledger),
    every _, core in book.cores { core.received <= today }
  claim are_ready(unsettled, today)

  accounts_are_complete(book, ledger, unsettled)
}

spec fn outcomes_for(account: Account, outcomes: Map<ExchangeId, Outcome>) -> [Outcome] {
  account.exchanges.map(exchange => outcomes.get(exchange.id) else :stay_open)
}

spec fn is_decided(account: Account, outcomes: Map<ExchangeId, Outcome>, today: Date) -> Bool {
  listed = outcomes_for(account, outcomes)
  account.allows(listed, today) and account.withstands_inspections(listed)
}

spec fn is_book_decided(
  book: Book,
  ledger: Ledger,
  today: Date,
  outcomes: Map<ExchangeId, Outcome>,
) -> Bool {
  opaque
  (every id, _ in outcomes { is_open(id, book, ledger) }) and every id, exchange in book.exchanges {
    ledger.is_exchange_billed(id)
      or is_decided(account_of(book, ledger, exchange.customer), outcomes, today)
  }
}

proof fn accounts_are_decided(
  book: Book,
  ledger: Ledger,
  today: Date,
  unsettled: Map<Name, Account>,
  outcomes: Map<ExchangeId, Outcome>,
) {
  require are_unsettled(unsettled, book, ledger),
    every _, account in unsettled { is_decided(account, outcomes, today) }
  require every id, _ in outcomes {
    any _, account in unsettled { lists(account, id) }
  }

  claim is_book_decided(book, ledger, today, outcomes)

  accounts_are_complete(book, ledger, unsettled)
}

spec fn is_carried_out(
  id: ExchangeId,
  outcomes: Map<ExchangeId, Outcome>,
  after: Ledger,
  before: Ledger,
) -> Bool {
  match outcomes.get(id) else :stay_open {
    :close_with(core) => after.standing_bill(id) is some(bill) and bill.core == core
    :bill_outright => after.standing_bill(id) is some(bill) and bill.core is none
    :hold_with(_) | :stay_open => after.is_exchange_billed(id) == before.is_exchange_billed(id)
  }
}

// Says that each new bill that has a core is for an exchange of that core's customer.
spec fn has_only_own_cores(book: Book, before: Ledger, after: Ledger) -> Bool {
  every id: ExchangeId {
    if not before.is_exchange_billed(id) and after.standing_bill(id)?.core is some(core) {
      book.exchanges.get(id) is some(exchange)
        and book.cores.get(core)?.customer == exchange.customer
    }
  }
}

// Says that the cores that are billed are those that were before, and those of the new bills.
spec fn has_used_cores(before: Ledger, after: Ledger) -> Bool {
  (every core, _ in before.closed_by { after.is_core_billed(core) })
    and (every id: ExchangeId {
      if not before.is_exchange_billed(id) and after.standing_bill(id)?.core is some(core) {
        after.is_core_billed(core)
      }
    })
    and every core, closed in after.closed_by {
      before.is_core_billed(core)
        or (closed.first() is some(id)
          and after.standing_bill(id)?.core == core
          and not before.is_exchange_billed(id))
    }
}

// Says that one ledger came from the other by a settlement with these outcomes.
spec fn is_settlement(
  book: Book,
  before: Ledger,
  after: Ledger,
  today: Date,
  outcomes: Map<ExchangeId, Outcome>,
) -> Bool {
  is_book_decided(book, before, today, outcomes)
    and has_only_own_cores(book, before, after)
    and has_used_cores(before, after)
    and (every id, _ in book.exchanges { is_carried_out(id, outcomes, after, before) })
    and after.keeps_bills_of(before)
}

// Says that an exchange that was open got the bill that it was due, or had a reason to stay open.
spec fn got_its_due(
  id: ExchangeId,
  book: Book,
  before: Ledger,
  after: Ledger,
  today: Date,
) -> Bool {
  if after.standing_bill(id) is some(bill) {
    bill.core == core_for(book, before, id)
      and if bill.core is none { has_no_core_left(id, book, after) }
  } else {
    if book.exchanges.get(id) is some(exchange) and is_all_inspected(exchange.customer, book) {
      today <= exchange.cutoff and has_no_core_left(id, book, after)
    }
  }
}

proof fn bill_is_due(
  book: Book,
  before: Ledger,
  after: Ledger,
  today: Date,
  outcomes: Map<ExchangeId, Outcome>,
  id: ExchangeId,
) {
  require is_settlement(book, before, after, today, outcomes), is_open(id, book, before)
  claim got_its_due(id, book, before, after, today)

  exchange = book.exchanges[id]
  account = account_of(book, before, exchange.customer)
  listed = outcomes_for(account, outcomes)
  account_is_complete(book, before, exchange.customer)
  prove account.allows(listed, today)
  prove if is_all_inspected(exchange.customer, book) {
    not waiting.awaits_inspection(account.exchanges, account.cores)
  }

  prove every at, outcome in listed {
    if outcome is :close_with(core) { after.is_core_billed(core) }
  } by {
    other = account.exchanges[at].id
    prove is_carried_out(other, outcomes, after, before)
  }

  prove if account.has_no_core_left(exchange, listed) { has_no_core_left(id, book, after) }
  if account.exchanges.find_where(each => each.id == id) is some(at) {
    prove identical(account.exchanges[at], exchange) and account.is_due(Size(at), listed[at], today)
    prove listed[at] == (outcomes.get(id) else :stay_open)
      and is_carried_out(id, outcomes, after, before)
  }
}

proof fn bills_are_due(
  book: Book,
  before: Ledger,
  after: Ledger,
  today: Date,
  outcomes: Map<ExchangeId, Outcome>,
) {
  require is_settlement(book, before, after, today, outcomes)
  claim every id, _ in book.exchanges {
    before.is_exchange_billed(id) or got_its_due(id, book, before, after, today)
  } by {
    bill_is_due(book, before, after, today, outcomes, id)
  }
}

spec fn is_sound(id: ExchangeId, outcome: Outcome, book: Book, today: Date) -> Bool {
  book.exchanges.get(id) is some(exchange) and match outcome {
    :close_with(core) =>
      book.cores.get(core) is some(found) and eligibility.can_close(exchange, found)
    :hold_with(core) => may_be_held(core, book)
    :bill_outright => today > exchange.cutoff
    :stay_open => true
  }
}

// Says that each outcome keeps to its contract, and that they can all go in the ledger.
spec fn are_sound(
  outcomes: Map<ExchangeId, Outcome>,
  book: Book,
  ledger: Ledger,
  today: Date,
) -> Bool {
  every id, outcome in outcomes {
    is_sound(id, outcome, book, today)
      and not ledger.is_exchange_billed(id)
      and if outcome is :close_with(core) {
        not ledger.is_core_billed(core)
          and every other, theirs in outcomes { theirs != outcome or other == id }
      }
  }
}

proof fn outcome_is_sound(
  book: Book,
  ledger: Ledger,
  today: Date,
  outcomes: Map<ExchangeId, Outcome>,
  id: ExchangeId,
) {
  require is_book_decided(book, ledger, today, outcomes), outcomes.has(id)
  claim is_open(id, book, ledger) and is_sound(id, outcomes[id], book, today)
  claim if outcomes[id] is :close_with(core) {
    not ledger.is_core_billed(core) and core_for(book, ledger, id) == core
  }

  customer = book.exchanges[id].customer
  account = account_of(book, ledger, customer)
  listed = outcomes_for(account, outcomes)
  account_is_complete(book, ledger, customer)
  prove lists(account, id) and account.allows(listed, today)
  if account.exchanges.find_where(each => each.id == id) is some(at) {
    prove account.is_due(Size(at), listed[at], today) and listed[at] == outcomes[id]
    prove if outcomes[id] is :hold_with(_) { not is_all_inspected(customer, book) }
    accounts.core_for_is_its_own(account, Size(at), Size(at))
  }
}

proof fn core_closes_one_exchange(
  book: Book,
  ledger: Ledger,
  today: Date,
  outcomes: Map<ExchangeId, Outcome>,
  id: ExchangeId,
  other: ExchangeId,
) {
  require is_book_decided(book, ledger, today, outcomes)
  require outcomes.get(id) is some(:close_with(_)), outcomes.get(other) == outcomes.get(id)
  claim other == id

  outcome_is_sound(book, ledger, today, outcomes, id)
  outcome_is_sound(book, ledger, today, outcomes, other)
  prove book.exchanges[other].customer == book.exchanges[id].customer
  account = account_of(book, ledger, book.exchanges[id].customer)
  if account.exchanges.find_where(each => each.id == id) is some(at)
      and account.exchanges.find_where(each => each.id == other) is some(there) {
    accounts.core_for_is_its_own(account, Size(at), Size(there))
  }
}

proof fn outcomes_are_sound(
  book: Book,
  ledger: Ledger,
  today: Date,
  outcomes: Map<ExchangeId, Outcome>,
) {
  require is_book_decided(book, ledger, today, outcomes)
  claim are_sound(outcomes, book, ledger, today)

  prove every id, outcome in outcomes {
    is_sound(id, outcome, book, today)
      and not ledger.is_exchange_billed(id)
      and if outcome is :close_with(core) { not ledger.is_core_billed(core) }
  } by {
    outcome_is_sound(book, ledger, today, outcomes, id)
  }

  prove every id, outcome in outcomes {
    every other, theirs in outcomes {
      if outcome is :close_with(_) and theirs == outcome { other == id }
    }
  } by {
    core_closes_one_exchange(book, ledger, today, outcomes, id, other)
  }
}

// New bills change the last days only of their own ids.
proof fn last_day_after_bills(history: [Entry], issued: [Bill], id: slips.Id) {
  spec day = slips.last_day(history + issued.map(bill => Entry.bill(bill)), id)
  claim day == slips.last_day(history, id)
    or any bill in issued { slips.is_bill_with(:bill(bill), id) and day == bill.issued }
}

proof fn new_bills_come_after(
  book: Book,
  before: Ledger,
  after: Ledger,
  today: Date,
  issued: [Bill],
) {
  require slips.predates_its_bills(book, before),
    every _, core in book.cores { core.received <= today }
  require has_gained(after, before, issued),
    every bill in issued { is_justified(bill, book, today) }
  claim slips.predates_its_bills(book, after)

  prove every id: slips.Id {
    slips.last_day(after.history, id) == slips.last_day(before.history, id) or any bill in issued {
      slips.is_bill_with(:bill(bill), id) and slips.last_day(after.history, id) == bill.issued
    }
  } by {
    last_day_after_bills(before.history, issued, id)
  }
}

proof fn new_bills_agree(book: Book, before: Ledger, after: Ledger, today: Date, issued: [Bill]) {
  require slips.agrees_with_bills(book, before), has_gained(after, before, issued)
  require every bill in issued { is_justified(bill, book, today) }
  claim slips.agrees_with_bills(book, after)
}
