// Why the order of inspections changes nothing, for a whole book.

part of settlements

spec fn without_inspection(core: Core) -> Core { Core { ..core, inspection: none } }

proof fn account_follows(book: Book, later: Book, ledger: Ledger, customer: Name) {
  require later.follows(book)
  claim account_of(later, ledger, customer).follows(account_of(book, ledger, customer))

  now = account_of(book, ledger, customer)
  then = account_of(later, ledger, customer)
  account_is_complete(book, ledger, customer)
  account_is_complete(later, ledger, customer)
  prove every exchange in now.exchanges {
    any same in then.exchanges { identical(exchange, same) }
  } by {
    prove lists(then, exchange.id)
  }

  prove every exchange in then.exchanges {
    any same in now.exchanges { identical(exchange, same) }
  } by {
    prove lists(now, exchange.id)
  }

  same_members_sorted(now.exchanges, then.exchanges, (a, b) => accounts.is_served_before(a, b))

  prove every core in now.cores {
    any same in then.cores { is_same_return(same, core) }
  }

  prove every same in then.cores {
    any core in now.cores { is_same_return(same, core) }
  }

  returns_line_up(now.cores, then.cores)
}

proof fn returns_line_up(now: [Core], then: [Core]) {
  require accounts.are_cores_in_order(now), accounts.are_cores_in_order(then)
  require every core in now {
    any same in then { is_same_return(same, core) }
  }

  require every same in then {
    any core in now { is_same_return(same, core) }
  }

  claim now.size == then.size and every at, core in now { is_same_return(then[at], core) }

  same_members_sorted(
    now.map(core => without_inspection(core)),
    then.map(core => without_inspection(core)),
    (a, b) => accounts.comes_before(a, b),
  )
}

// A core has closed an exchange just if it had before, or its own account's outcomes say so.
proof fn used_core_is_listed(
  book: Book,
  before: Ledger,
  after: Ledger,
  today: Date,
  outcomes: Map<ExchangeId, Outcome>,
  core: CoreId,
) {
  require is_settlement(book, before, after, today, outcomes),
    book.cores.has(core),
    not before.is_core_billed(core)
  claim after.is_core_billed(core)
    == outcomes_for(account_of(book, before, book.cores[core].customer), outcomes)
      .has(:close_with(core))

  account = account_of(book, before, book.cores[core].customer)
  listed = outcomes_for(account, outcomes)
  account_is_complete(book, before, book.cores[core].customer)
  if after.closed_by.get(core)?.first() is some(id) {
    prove after.standing_bill(id) is some(bill) and bill.core == core
    prove not before.is_exchange_billed(id)
    prove book.exchanges.get(id)?.customer == book.cores[core].customer
    prove is_carried_out(id, outcomes, after, before)
  } else if listed.find_where(outcome => outcome == :close_with(core)) is some(at) {
    prove is_carried_out(account.exchanges[at].id, outcomes, after, before)
  }
}

proof fn account_is_left(
  book: Book,
  later: Book,
  before: Ledger,
  after: Ledger,
  today: Date,
  outcomes: Map<ExchangeId, Outcome>,
  customer: Name,
) {
  require is_settlement(book, before, after, today, outcomes), later.follows(book)
  claim account_of(later, after, customer).is_left_of(
    account_of(later, before, customer),
    outcomes_for(account_of(book, before, customer), outcomes),
  )

  whole = account_of(later, before, customer)
  rest = account_of(later, after, customer)
  listed = outcomes_for(account_of(book, before, customer), outcomes)
  account_follows(book, later, before, customer)
  account_is_complete(later, before, customer)
  account_is_complete(later, after, customer)
  prove every left in rest.exchanges {
    any exchange in whole.exchanges { identical(left, exchange) }
  } by {
    prove identical(later.exchanges.get(left.id), some(left)) and left.customer == customer
  }

  // With the step above and the two below, this makes up the four parts of `is_left_of`.
  prove every left in rest.cores {
    any core in whole.cores { identical(left, core) }
  }

  prove every at, exchange in whole.exchanges {
    lists(rest, exchange.id) == not accounts.is_billed(listed[at])
  } by {
    prove book.exchanges.has(exchange.id)
      and listed[at] == (outcomes.get(exchange.id) else :stay_open)
  }

  prove every core in whole.cores {
    rest.cores.any(left => left.id == core.id) == not listed.has(:close_with(core.id))
  } by {
    used_core_is_listed(book, before, after, today, outcomes, core.id)
  }
}

proof fn ending_stays(
  book: Book,
  later: Book,
  before: Ledger,
  after: Ledger,
  today: Date,
  outcomes: Map<ExchangeId, Outcome>,
  id: ExchangeId,
) {
  require is_settlement(book, before, after, today, outcomes),
    later.follows(book),
    is_open(id, book, before)
  claim core_for(later, after, id) == core_for(later, before, id)

  customer = book.exchanges[id].customer
  account = account_of(book, before, customer)
  whole = account_of(later, before, customer)
  rest = account_of(later, after, customer)
  listed = outcomes_for(account, outcomes)
  account_follows(book, later, before, customer)
  prove account.withstands_inspections(listed)

  prove later.exchanges.get(id)?.customer == customer and lists(account, id)
  if account.exchanges.find_where(each => each.id == id) is some(at) {
    prove core_for(later, before, id) == whole.core_for(Size(at))
    prove listed[at] == (outcomes.get(id) else :stay_open)
      and is_carried_out(id, outcomes, after, before)
    if after.is_exchange_billed(id) {
      bill_is_due(book, before, after, today, outcomes, id)
      prove core_for(book, before, id) == account.core_for(Size(at))
        and accounts.is_billed(listed[at])
      prove whole.core_for(Size(at)) == account.core_for(Size(at))
    } else {
      account_is_left(book, later, before, after, today, outcomes, customer)
      account_is_complete(later, after, customer)
      prove rest.pairs_as(whole) and lists(rest, id)
    }
  }
}

proof fn endings_stay(
  book: Book,
  before: Ledger,
  after: Ledger,
  today: Date,
  outcomes: Map<ExchangeId, Outcome>,
) {
  require is_settlement(book, before, after, today, outcomes)
  claim every later: Book {
    every id, _ in book.exchanges {
      if later.follows(book) { core_for(later, after, id) == core_for(later, before, id) }
    }
  } by {
    if not before.is_exchange_billed(id) {
      ending_stays(book, later, before, after, today, outcomes, id)
    }
  }
}

// Says that one ledger came from the other by billing outright some exchanges that had no core
// left.
internal spec fn adds_outright_bills(book: Book, before: Ledger, after: Ledger) -> Bool {
  identical(after.closed_by, before.closed_by)
    and after.keeps_bills_of(before)
    and every id: ExchangeId {
      if after.standing_bill(id) is some(bill) and not before.is_exchange_billed(id) {
        bill.core is none and has_no_core_left(id, book, before)
      }
    }
}

spec fn outright_outcomes(account: Account, after: Ledger) -> [Outcome] {
  account.exchanges.map(exchange => if after.is_exchange_billed(exchange.id) {
    Outcome.bill_outright
  } else {
    Outcome.stay_open
  })
}

proof fn account_is_left_after_requests(book: Book, before: Ledger, after: Ledger, customer: Name) {
  require adds_outright_bills(book, before, after)

  spec whole = account_of(book, before, customer)
  claim account_of(book, after, customer).is_left_of(whole, outright_outcomes(whole, after))

  rest = account_of(book, after, customer)
  listed = outright_outcomes(whole, after)
  account_is_complete(book, before, customer)
  account_is_complete(book, after, customer)
  prove every left in rest.exchanges {
    any exchange in whole.exchanges { identical(left, exchange) }
  } by {
    prove identical(book.exchanges.get(left.id), some(left)) and left.customer == customer
    prove lists(whole, left.id)
  }

  prove every at, exchange in whole.exchanges {
    lists(rest, exchange.id) == not accounts.is_billed(listed[at])
  }
}

proof fn ending_stays_after_requests(
  book: Book,
  before: Ledger,
  after: Ledger,
  today: Date,
  id: ExchangeId,
) {
  require adds_outright_bills(book, before, after), is_open(id, book, before)
  require every _, core in book.cores { core.received <= today }
  claim core_for(book, after, id) == core_for(book, before, id)

  customer = book.exchanges[id].customer
  whole = account_of(book, before, customer)
  rest = account_of(book, after, customer)
  listed = outright_outcomes(whole, after)
  account_is_complete(book, before, customer)
  prove every exchange in whole.exchanges {
    every core in whole.cores {
      if after.is_exchange_billed(exchange.id) { not eligibility.might_close(exchange, core) }
    }
  }

  accounts.outright_bills_withstand_inspections(whole, today, listed)
  if whole.exchanges.find_where(each => each.id == id) is some(at) {
    prove core_for(book, before, id) == whole.core_for(Size(at))
    if not after.is_exchange_billed(id) {
      account_is_left_after_requests(book, before, after, customer)
      prove whole.follows(whole)
      prove rest.pairs_as(whole) and lists(rest, id)
    }
  }
}

proof fn no_core_turns_up(book: Book, later: Book, ledger: Ledger, id: ExchangeId) {
  require later.follows(book), has_no_core_left(id, book, ledger)
  claim has_no_core_left(id, later, ledger)
}

proof fn outright_bills_stay_due(book: Book, later: Book, before: Ledger, after: Ledger) {
  require later.follows(book), adds_outright_bills(book, before, after)
  claim adds_outright_bills(later, before, after)

  prove every id: ExchangeId {
    if has_no_core_left(id, book, before) { has_no_core_left(id, later, before) }
  } by {
    no_core_turns_up(book, later, before, id)
  }
}

internal proof fn endings_stay_after_requests(
  book: Book,
  before: Ledger,
  after: Ledger,
  today: Date,
) {
  require adds_outright_bills(book, before, after)
  require every _, core in book.cores { core.received <= today }
  claim every later: Book {
    every id, _ in book.exchanges {
      if later.follows(book) { core_for(later, after, id) == core_for(later, before, id) }
    }
  } by {
    if later.follows(book) and not before.is_exchange_billed(id) {
      outright_bills_stay_due(book, later, before, after)

      // This step keeps the proof quick.
      prove is_open(id, later, before) and every _, core in later.cores { core.received <= today }
      ending_stays_after_requests(later, before, after, today, id)
    } else if before.is_exchange_billed(id) {
      prove after.standing_bill(id) == before.standing_bill(id)
    }
  }
}
