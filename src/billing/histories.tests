// Plays generated histories of sales, returns and settlements, and checks each settlement against
// a plain reading of the rules that shares no code with the library.

import ./bills { Bill }
import ./books { Book }
import ./cores { Condition, Core, Inspection }
import ./exchanges { Exchange }
import ./ledgers { Ledger }
import ./life { Hours, Reading }
import ./money { Money }
import ./names { CoreId, ExchangeId, Name }
import ./samples { day, pump_exchange }
import ./settlements { Settlement, settle }

type Small = Int where 0 <= it <= 7

data Sale {
  customer: Small,
  models: Small,
  term: Small,
  grace: Small,
  margin: Small,
  deposit: Small,
}

data Return {
  customer: Small,
  names: Small,
  model: Small,
  condition: Condition,
  paperwork: Small,
  pieces: Small,
  hours: Small,
  cycles: Small,
  inspection_delay: Small,
}

// Each round has a sale and a return, and a settlement if `is_settled`.
data Round { sale: Sale, returned: Return, days_later: Small, is_settled: Bool }

fn customer(number: Small) -> Text {
  if number == 5 { "Borealis" } else { "Aero" }
}

fn Sale.exchange(self, id: Int, today: Int) -> Exchange {
  Exchange {
    ..pump_exchange("X{id}"),
    customer: customer(@customer),
    accepted_models: match @models % 3 {
      0 => ["P-1", "P-2"]
      1 => ["P-1"]
      else => ["P-2"]
    },
    opened: day(today),
    due: day(today + @term),
    cutoff: day(today + @term + 2 * @grace),
    outright_price: Money(10_000 + 3000 * @margin),
    deposit: Money(2000 * @deposit),
  }
}

fn Return.core(self, id: Int, today: Int) -> Core {
  var components = Map<Name, Reading>()
  if @pieces != 1 { components["cover"] = Reading {} }
  if @pieces != 2 {
    components["rotor"] = Reading {
      hours: if @hours == 7 { none } else { Hours(3500 - 499 * @hours) },
      cycles: if @cycles == 7 { none } else { 1800 - 300 * @cycles },
      is_documented: @pieces != 3,
    }
  }

  Core {
    id: CoreId("C{id}"),
    customer: customer(@customer),
    received: day(today),
    exchange: if @names >= 5 { ExchangeId("X{id + 5 - @names}") } else { none },
    inspection: Inspection {
      model: if @model == 6 { "Q-1" } else { "P-{1 + @model % 2}" },
      condition: @condition,
      paperwork: match @paperwork {
        2 => ["trace"]
        3 => ["tag"]
        else => ["tag", "trace"]
      },
      components,
    },
  }
}

// An uninspected core could turn out to be anything.
fn could_close(core: Core, exchange: Exchange) -> Bool {
  if core.customer != exchange.customer or (core.exchange else exchange.id) != exchange.id {
    return false
  }

  if core.received < exchange.opened or exchange.cutoff < core.received { return false }
  found = core.inspection else return true
  exchange.accepted_models.has(found.model)
    and found.condition != :beyond_repair
    and found.paperwork.has("trace")
}

// The sample contract's charges, in cents. It promises 3,000 hours, and a cycle takes two.
fn cents_owed(core: Core, exchange: Exchange) -> Int {
  found = core.inspection else panic("an uninspected core closed an exchange")
  var cents = 10_000 * max(core.received.day_number() - exchange.due.day_number(), 0)
  if found.condition == :damaged { cents += 250_000 }
  if not found.paperwork.has("tag") { cents += 30_000 }
  if not found.components.has("cover") { cents += 45_000 }
  rotor = found.components.get("rotor") else return cents + 1_200_000
  left = if rotor.is_documented {
    min((rotor.hours else 0).units / 100, 2 * (rotor.cycles else 0))
  } else {
    0
  }

  cents + 300 * max(3000 - left, 0)
}

fn check_bill(bill: Bill, book: Book, used: Set<CoreId>, today: Int) {
  exchange = book.exchanges[bill.exchange]
  var total = exchange.outright_price.units
  if bill.core is some(id) {
    expect could_close(book.cores[id], exchange)
    total = min(total, 1_000_000 + cents_owed(book.cores[id], exchange))
  } else {
    expect day(today) > exchange.cutoff
    expect book.cores.all((id, core) => used.has(id) or not could_close(core, exchange))
  }

  paid = 1_000_000 + exchange.deposit.units
  expect bill.total.units == total
  expect bill.deposit_released.units == max(paid - total, 0)
  expect bill.balance_due.units == max(total - paid, 0)
}

// What the airlines have been told so far.
type Told { billed: Set<ExchangeId> = Set(), used: Set<CoreId> = Set() }

fn Told.check(edit self, settlement: Settlement, book: Book, today: Int) {
  expect settlement.verdicts.map(verdict => verdict.core)
    == book.cores.keys().filter(id => not @used.has(id))

  for bill in settlement.bills {
    expect not @billed.has(bill.exchange)
    @billed.add(bill.exchange)
    core = bill.core else continue
    expect not @used.has(core)
    @used.add(core)
  }

  for bill in settlement.bills { check_bill(bill, book, @used, today) }

  for verdict in settlement.verdicts {
    bill = settlement.bills.first_where(each => each.core == verdict.core)
    expect (verdict.decision == :accepted) == (bill is some(own) and own.total == 10_000)
    expect (verdict.decision == :surcharged) == (bill is some(own) and own.total > 10_000)
    expect (verdict.decision == :awaiting_inspection)
      == (book.cores[verdict.core].inspection is none)
  }

  // With nothing left to inspect, nothing that could be settled is left open.
  expect settlement.still_open == book.exchanges.keys().filter(id => not @billed.has(id))
  if book.cores.any((_, core) => core.inspection is none) { return }
  for id in settlement.still_open {
    exchange = book.exchanges[id]
    expect day(today) <= exchange.cutoff
    expect book.cores.all((core_id, core) => @used.has(core_id) or not could_close(core, exchange))
  }
}

test "every settlement in a history keeps the rules" (rounds: [Round; 12]) {
  var sold = List<Exchange>(), returned = List<(Core, Int)>()
  var ledger = Ledger.new(), told = Told {}, today = 1
  for at, round in rounds {
    sold.push(round.sale.exchange(at, today))
    today += round.days_later
    returned.push(
      (round.returned.core(at, today), today + 2 * max(round.returned.inspection_delay - 3, 0))
    )
    if not round.is_settled { continue }

    shelf = returned.map(((core, inspected)) => if inspected <= today {
      core
    } else {
      Core { ..core, inspection: none }
    })

    var reversed_ledger = copy ledger
    book = Book.of(sold, shelf)
    told.check(settle(book, edit ledger, day(today)), book, today)

    // The order of the book changes no bill.
    _ = settle(Book.of(sold.reversed(), shelf.reversed()), edit reversed_ledger, day(today))
    expect reversed_ledger.bills == ledger.bills
  }

  book = Book.of(sold, returned.map(((core, _)) => core))
  told.check(settle(book, edit ledger, day(today + 30)), book, today + 30)
  expect told.billed.size == sold.size
}
