// Checks the customer and the exchange that each core is entered for. A core with a slip in either
// would match nothing, and its own exchange would be billed outright.

import time { Date }
import ./bills { Bill }
import ./books { Book }
import ./cores { Core }
import ./exchanges { Exchange }
import ./ledgers { Entry, Ledger }
import ./names { CoreId, ExchangeId, Name }

pub data MisfiledCore { core: CoreId, customer: Name, exchange: ExchangeId?, slip: Slip }

pub type Slip = unknown_exchange | other_customers_exchange | unknown_customer

pub MisfiledCore is Shown {
  fn text(self) -> LogLine {
    named =
      @exchange else return "core {@core} is from {@customer}, who has no exchange and no bill"

    match @slip {
      :unknown_exchange =>
        "core {@core} names exchange {named}, which is in neither the book nor the ledger"
      :other_customers_exchange =>
        "core {@core} names exchange {named}, which is another customer's"
      :unknown_customer =>
        "core {@core} for {named} is from {@customer}, who has no exchange and no bill"
    }
  }
}

// The exchange that it names would be billed outright, with no word of the core.
pub data BilledElsewhere { core: CoreId, named: ExchangeId, closed: ExchangeId }

pub BilledElsewhere is Shown {
  fn text(self) -> LogLine {
    "core {@core} names exchange {@named}, but it closed {@closed}, so cancel that bill or correct the book"
  }
}

// One of the dates is a mistake, and would get the exchange billed outright.
pub data EarlyCore { core: CoreId, received: Date, exchange: ExchangeId, opened: Date }

pub EarlyCore is Shown {
  fn text(self) -> LogLine {
    "core {@core} was received on {@received}, but names exchange {@exchange}, which was opened on {@opened}"
  }
}

// An older ledger may have a name with an invisible character at one end, which a book can't.
pub spec fn is_on_record(customer: Str, book: Book, ledger: Ledger) -> Bool {
  (any _, exchange in book.exchanges { exchange.customer == customer })
    or any entry in ledger.history {
      entry is :bill(bill) and names.trim(bill.customer) == customer
    }
}

// Says that a core's customer is on record, and that any exchange that it names is that customer's
// in the book, or has been billed and has left the book.
pub spec fn is_well_filed(core: Core, book: Book, ledger: Ledger) -> Bool {
  is_on_record(core.customer, book, ledger)
    and if core.exchange is some(named) {
      if book.exchanges.get(named) is some(exchange) {
        exchange.customer == core.customer
      } else {
        ledger.is_exchange_billed(named) or ledger.carried.has(named)
      }
    }
}

// Says that each core that no standing bill has is well filed.
pub spec fn are_well_filed(book: Book, ledger: Ledger) -> Bool {
  every id, core in book.cores {
    ledger.is_core_billed(id) or is_well_filed(core, book, ledger)
  }
}

// Says that the book enters no billed core for an exchange other than its standing bill's.
pub spec fn agrees_with_bills(book: Book, ledger: Ledger) -> Bool {
  every id, core in book.cores {
    if core.exchange is some(named) and ledger.closed_by.get(id) is some(closed) {
      every exchange in closed { exchange == named }
    }
  }
}

// Says that no unbilled core names this exchange and is dated before it was opened.
pub spec fn has_no_early_core(exchange: Exchange, book: Book, ledger: Ledger) -> Bool {
  every id, core in book.cores {
    if core.exchange == exchange.id and not ledger.is_core_billed(id) {
      exchange.opened <= core.received
    }
  }
}

// Says that of each open exchange.
pub spec fn has_no_early_cores(book: Book, ledger: Ledger) -> Bool {
  every id, exchange in book.exchanges {
    ledger.is_exchange_billed(id) or has_no_early_core(exchange, book, ledger)
  }
}

// Finds the first core in the book that has a slip, of those that no standing bill has.
pub fn first_misfiled(book: Book, ledger: Ledger) -> MisfiledCore? {
  claim (result is none) == are_well_filed(book, ledger)
  claim never panics

  customers = customers_on_record(book, ledger)
  for id, core in book.cores {
    if ledger.is_core_billed(id) { continue }
    slip = slip_in(core, book, ledger, customers) else continue
    return MisfiledCore { core: id, customer: core.customer, exchange: core.exchange, slip }
  }

  none
}

// Finds the first core in the book that has a standing bill, and names another exchange.
pub fn first_billed_elsewhere(book: Book, ledger: Ledger) -> BilledElsewhere? {
  claim (result is none) == agrees_with_bills(book, ledger)
  claim never panics

  for id, core in book.cores {
    named = core.exchange else continue
    closed = ledger.closed_by.get(id)?.first_where(each => each != named) else continue
    return BilledElsewhere { core: id, named, closed }
  }

  none
}

// Finds the first unbilled core in the book that's dated before the open exchange that it names.
pub fn first_early(book: Book, ledger: Ledger) -> EarlyCore? {
  claim (result is none) == has_no_early_cores(book, ledger)
  claim never panics

  for id, core in book.cores {
    named = core.exchange else continue
    opened = book.exchanges.get(named)?.opened else continue
    if core.received < opened
        and not ledger.is_core_billed(id)
        and not ledger.is_exchange_billed(named) {
      return EarlyCore { core: id, received: core.received, exchange: named, opened }
    }
  }

  none
}

fn customers_on_record(book: Book, ledger: Ledger) -> Set<Text> {
  claim every customer: Text { result.has(customer) == is_on_record(customer, book, ledger) }

  var customers = Set<Text>()
  for _, exchange in book.exchanges { customers.add(exchange.customer) }
  customers.add_all(customers_billed(ledger.history))
  customers
}

fn customers_billed(history: [Entry]) -> Set<Text> {
  claim every customer: Text {
    result.has(customer) == any entry in history {
      entry is :bill(bill) and names.trim(bill.customer) == customer
    }
  }

  var customers = Set<Text>()
  for entry in history {
    if entry is :bill(bill) { customers.add(names.trim(bill.customer)) }
  }

  customers
}

fn slip_in(core: Core, book: Book, ledger: Ledger, customers: Set<Text>) -> Slip? {
  if core.exchange is some(named) {
    if book.exchanges.get(named) is some(exchange) {
      if exchange.customer != core.customer { return :other_customers_exchange }
    } else if not ledger.is_exchange_billed(named) and not ledger.carried.has(named) {
      return :unknown_exchange
    }
  }

  if customers.has(core.customer) { none } else { :unknown_customer }
}
