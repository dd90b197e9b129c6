// The slips in a book that stop a run. Each would get someone a wrong bill, or none at all.
//
// After `refuse_any`, each slip in turn has its error, a definition for claims to use, and the code
// that finds it.

import time { Date }
import ./books { Book }
import ./cores { Core }
import ./exchanges { Exchange }
import ./ledgers { Entry, Ledger }
import ./money { Money }
import ./names { CoreId, ExchangeId, Name }

pub spec fn has_none(book: Book, ledger: Ledger, today: Date) -> Bool {
  are_all_received(book, today)
    and predates_its_bills(book, ledger)
    and are_well_filed(book, ledger)
    and covers_earlier_releases(book, ledger)
    and agrees_with_bills(book, ledger)
    and has_no_early_cores(book, ledger)
}

// Fails if the book has a slip. The order here decides which of several a user is told of.
pub fn refuse_any(book: Book, ledger: Ledger, today: Date) {
  claim succeeds == has_none(book, ledger, today)
  claim never panics

  if first_from_the_future(book, today) is some(slip) { fail slip }
  if first_reused_id(book, ledger) is some(slip) { fail slip }
  if first_misfiled(book, ledger) is some(slip) { fail slip }
  if first_deposit_too_small(book, ledger) is some(slip) { fail slip }
  if first_billed_elsewhere(book, ledger) is some(slip) { fail slip }
  if first_early(book, ledger) is some(slip) { fail slip }
}

// 1. A core that's dated after the run

// Such a date is a mistake, and could get the core's exchange billed outright.
pub data CoreFromTheFuture { core: CoreId }

pub CoreFromTheFuture is Shown {
  fn text(self) -> LogLine { "core {@core} was received after the day of the settlement" }
}

pub spec fn are_all_received(book: Book, today: Date) -> Bool {
  every _, core in book.cores { core.received <= today }
}

fn first_from_the_future(book: Book, today: Date) -> CoreFromTheFuture? {
  claim (result is none) == are_all_received(book, today)
  claim never panics

  for id, core in book.cores {
    if core.received > today { return CoreFromTheFuture { core: id } }
  }

  none
}

// 2. A reused id

// The ledger would make this one look settled, though its bill was for an earlier one.
pub type ReusedId = exchange(ExchangeId) | core(CoreId)

pub ReusedId is Shown {
  fn text(self) -> LogLine {
    match self {
      :exchange(id) =>
        "exchange {id} was opened after the bill that has its id, so the id was used before"
      :core(id) =>
        "core {id} was received after the bill that has its id, so the id was used before"
    }
  }
}

internal type Id = exchange(ExchangeId) | core(CoreId)

internal spec fn is_bill_with(entry: Entry, id: Id) -> Bool {
  entry is :bill(bill) and match id {
    :exchange(exchange) => bill.exchange.trimmed() == exchange
    :core(core) => bill.trimmed_core() == core
  }
}

// The day of the last bill that has this id, or of the note that cancelled it, if that's later.
// A note moves the day on since its bill may have been issued on a wrong date.
internal spec fn last_day(history: [Entry], id: Id) -> Date? {
  at = try history.find_last_where(entry => is_bill_with(entry, id))
  :bill(bill) = history[at] else return none
  max(bill.issued, ledgers.next_note(history[at + 1..], bill.exchange)?.issued else bill.issued)
}

// Says that each exchange and core in the book was there by the day of the last bill that has its
// id, or of the note that cancelled that bill.
pub spec fn predates_its_bills(book: Book, ledger: Ledger) -> Bool {
  (every id, exchange in book.exchanges {
    if last_day(ledger.history, :exchange(id)) is some(day) { exchange.opened <= day }
  })
    and every id, core in book.cores {
      if last_day(ledger.history, :core(id)) is some(day) { core.received <= day }
    }
}

fn first_reused_id(book: Book, ledger: Ledger) -> ReusedId? {
  claim (result is none) == predates_its_bills(book, ledger)
  claim never panics

  days = last_days(ledger)
  for id, exchange in book.exchanges {
    if days.get(:exchange(id)) is some(day) and exchange.opened > day { return :exchange(id) }
  }

  for id, core in book.cores {
    if days.get(:core(id)) is some(day) and core.received > day { return :core(id) }
  }

  none
}

fn last_days(ledger: Ledger) -> Map<Id, Date> {
  claim every id: Id { result.get(id) == last_day(ledger.history, id) }
  claim never panics

  var days = Map<Id, Date>()
  for place, entry in reverse ledger.history {
    invariant every id: Id { days.get(id) == last_day(ledger.history[place..], id) }

    :bill(bill) = entry else continue
    day = max(bill.issued, ledger.cancelled_by.get(place)?.issued else bill.issued)
    _ = days.get_or_insert(:exchange(bill.exchange.trimmed()), day)
    if bill.trimmed_core() is some(core) { _ = days.get_or_insert(:core(core), day) }
  }

  days
}

// 3. A wrong exchange or customer on an unbilled core

// The core would match nothing, and its own exchange would be billed outright.
pub data MisfiledCore { core: CoreId, customer: Name, exchange: ExchangeId?, mistake: Misfiling }

pub type Misfiling = unknown_exchange | other_customers_exchange | unknown_customer

pub MisfiledCore is Shown {
  fn text(self) -> LogLine {
    named =
      @exchange else return "core {@core} is from {@customer}, who has no exchange and no bill"

    match @mistake {
      :unknown_exchange =>
        "core {@core} names exchange {named}, which is in neither the book nor the ledger"
      :other_customers_exchange =>
        "core {@core} names exchange {named}, which is another customer's"
      :unknown_customer =>
        "core {@core} for {named} is from {@customer}, who has no exchange and no bill"
    }
  }
}

// An older ledger may have a name with an invisible character at one end, which a book can't.
pub spec fn is_on_record(customer: Str, book: Book, ledger: Ledger) -> Bool {
  (any _, exchange in book.exchanges { exchange.customer == customer })
    or any entry in ledger.history {
      entry is :bill(bill) and names.trim(bill.customer) == customer
    }
}

// Says that a core's customer is on record, and that any exchange that it names is that customer's
// in the book, or has been billed and has left the book.
pub spec fn is_well_filed(core: Core, book: Book, ledger: Ledger) -> Bool {
  is_on_record(core.customer, book, ledger)
    and if core.exchange is some(named) {
      if book.exchanges.get(named) is some(exchange) {
        exchange.customer == core.customer
      } else {
        ledger.is_exchange_billed(named) or ledger.carried.has(named)
      }
    }
}

// Says that each core that no standing bill has is well filed.
pub spec fn are_well_filed(book: Book, ledger: Ledger) -> Bool {
  every id, core in book.cores {
    ledger.is_core_billed(id) or is_well_filed(core, book, ledger)
  }
}

// Finds the first core in the book that's misfiled, of those that no standing bill has.
fn first_misfiled(book: Book, ledger: Ledger) -> MisfiledCore? {
  claim (result is none) == are_well_filed(book, ledger)
  claim never panics

  customers = customers_on_record(book, ledger)
  for id, core in book.cores {
    if ledger.is_core_billed(id) { continue }
    mistake = misfiling_of(core, book, ledger, customers) else continue
    return MisfiledCore { core: id, customer: core.customer, exchange: core.exchange, mistake }
  }

  none
}

fn customers_on_record(book: Book, ledger: Ledger) -> Set<Text> {
  claim every customer: Text { result.has(customer) == is_on_record(customer, book, ledger) }

  var customers = Set<Text>()
  for _, exchange in book.exchanges { customers.add(exchange.customer) }
  customers.add_all(customers_billed(ledger.history))
  customers
}

fn customers_billed(history: [Entry]) -> Set<Text> {
  claim every customer: Text {
    result.has(customer) == any entry in history {
      entry is :bill(bill) and names.trim(bill.customer) == customer
    }
  }

  var customers = Set<Text>()
  for entry in history {
    if entry is :bill(bill) { customers.add(names.trim(bill.customer)) }
  }

  customers
}

fn misfiling_of(core: Core, book: Book, ledger: Ledger, customers: Set<Text>) -> Misfiling? {
  if core.exchange is some(named) {
    if book.exchanges.get(named) is some(exchange) {
      if exchange.customer != core.customer { return :other_customers_exchange }
    } else if not ledger.is_exchange_billed(named) and not ledger.carried.has(named) {
      return :unknown_exchange
    }
  }

  if customers.has(core.customer) { none } else { :unknown_customer }
}

// 4. A lowered deposit

// An open exchange's deposit is less than its cancelled bills released.
pub data DepositTooSmall { exchange: ExchangeId, deposit: Money, released: Money }

pub DepositTooSmall is Shown {
  fn text(self) -> LogLine {
    "exchange {@exchange} has a deposit of {@deposit}, but {@released} was released earlier"
  }
}

// Says that each open exchange's deposit is at least what its cancelled bills released.
pub spec fn covers_earlier_releases(book: Book, ledger: Ledger) -> Bool {
  every id, exchange in book.exchanges {
    ledger.is_exchange_billed(id) or ledger.released_earlier(id) <= exchange.deposit
  }
}

fn first_deposit_too_small(book: Book, ledger: Ledger) -> DepositTooSmall? {
  claim (result is none) == covers_earlier_releases(book, ledger)
  claim never panics

  for id, exchange in book.exchanges {
    released = ledger.released_earlier(id)
    if exchange.deposit < released and not ledger.is_exchange_billed(id) {
      return DepositTooSmall { exchange: id, deposit: exchange.deposit, released }
    }
  }

  none
}

// 5. A billed core that names another exchange

// The exchange that it names would be billed outright, with no word of the core.
pub data BilledElsewhere { core: CoreId, named: ExchangeId, closed: ExchangeId }

pub BilledElsewhere is Shown {
  fn text(self) -> LogLine {
    "core {@core} names exchange {@named}, but it closed {@closed}, so cancel that bill or correct the book"
  }
}

// Says that the book enters no billed core for an exchange other than its standing bill's.
pub spec fn agrees_with_bills(book: Book, ledger: Ledger) -> Bool {
  every id, core in book.cores {
    if core.exchange is some(named) and ledger.closed_by.get(id) is some(closed) {
      every exchange in closed { exchange == named }
    }
  }
}

// Finds the first core in the book that has a standing bill, and names another exchange.
fn first_billed_elsewhere(book: Book, ledger: Ledger) -> BilledElsewhere? {
  claim (result is none) == agrees_with_bills(book, ledger)
  claim never panics

  for id, core in book.cores {
    named = core.exchange else continue
    closed = ledger.closed_by.get(id)?.first_where(each => each != named) else continue
    return BilledElsewhere { core: id, named, closed }
  }

  none
}

// 6. A core that's dated before its exchange

// One of the dates is a mistake, and would get the exchange billed outright.
pub data EarlyCore { core: CoreId, received: Date, exchange: ExchangeId, opened: Date }

pub EarlyCore is Shown {
  fn text(self) -> LogLine {
    "core {@core} was received on {@received}, but names exchange {@exchange}, which was opened on {@opened}"
  }
}

// Says that no unbilled core names this exchange and is dated before it was opened.
pub spec fn has_no_early_core(exchange: Exchange, book: Book, ledger: Ledger) -> Bool {
  every id, core in book.cores {
    if core.exchange == exchange.id and not ledger.is_core_billed(id) {
      exchange.opened <= core.received
    }
  }
}

// Says that of each open exchange.
pub spec fn has_no_early_cores(book: Book, ledger: Ledger) -> Bool {
  every id, exchange in book.exchanges {
    ledger.is_exchange_billed(id) or has_no_early_core(exchange, book, ledger)
  }
}

// Finds the first unbilled core in the book that's dated before the open exchange that it names.
fn first_early(book: Book, ledger: Ledger) -> EarlyCore? {
  claim (result is none) == has_no_early_cores(book, ledger)
  claim never panics

  for id, core in book.cores {
    named = core.exchange else continue
    opened = book.exchanges.get(named)?.opened else continue
    if core.received < opened
        and not ledger.is_core_billed(id)
        and not ledger.is_exchange_billed(named) {
      return EarlyCore { core: id, received: core.received, exchange: named, opened }
    }
  }

  none
}
