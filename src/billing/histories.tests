// Plays generated histories of sales, returns, settlements and corrections, and checks each
// settlement against the plain reading of the rules in plain_rules.tests.

import random
import time { Date }
import ./bills { Bill }
import ./books { Book }
import ./cancellations { CannotCancel, Cancellation, NothingCorrected, cancel_and_settle }
import ./charges { Reason }
import ./cores { Condition, Core, Inspection }
import ./credit_notes { CreditNote }
import ./exchanges { Component, Exchange, IfMissing }
import ./formats
import ./ledgers { Entry, Ledger }
import ./life { Hours, HoursPerCycle, Promise, Reading }
import ./money { Money }
import ./names { CoreId, ExchangeId, Name }
import ./plain_rules { charges_owed, could_close, has_slip, is_early_for }
import ./requests { CannotBillOutright }
import ./samples { day, uninspected }
import ./settlements { Settlement, settle }
import ./slips { BilledElsewhere, DepositTooSmall, EarlyCore, MisfiledCore, ReusedId }

type Small = Int where 0 <= it <= 7

data Sale {
  customer: Small,
  models: Small,
  term: Small,
  grace: Small,
  margin: Small,
  deposit: Small,
  prices: Small,
  late_fee: Small,
  damage_charge: Small,
  hours_per_cycle: Small,
  paperwork: Small,
  pieces: Small,
  promise: Small,
}

data Return {
  customer: Small,
  names: Small,
  model: Small,
  condition: Condition,
  paperwork: Small,
  pieces: Small,
  hours: Small,
  cycles: Small,
  inspection_delay: Small,
}

// Each round has a sale and a return, and a settlement if `is_settled`.
data Round { sale: Sale, returned: Return, days_later: Small, is_settled: Bool }

fn customer(number: Small) -> Text {
  if number == 5 { "Borealis" } else { "Aero" }
}

// The odd figures make a shortfall's share come out between two cents.
const late_fees: List<Money> = [100, 0, 0.01, 37.45, 900, 100, 250, 5000]
const damage_charges: List<Money> = [2500, 0, 0.01, 999.99, 2500, 40, 7000, 30_000]
const hours_per_cycle: List<HoursPerCycle> = [2, 0.5, 1.25, 1, 3.33, 0.01, 1.67, 12]

const promises: List<Promise?> = [
  Promise { hours: 3000, cycles: 2000, value: 9000 },
  Promise { hours: 3001, value: 8999.99 },
  Promise { cycles: 1500, value: 7000.01 },
  none,
  Promise { hours: 2502, cycles: 700, value: 12_000 },
  Promise { hours: 0, value: 500 },
  Promise { hours: 3500.01, cycles: 1801, value: 0.07 },
  Promise { hours: 1000, cycles: 5000, value: 0 },
]

fn Sale.documents(self) -> Map<Name, IfMissing> {
  match @paperwork {
    1 => Map()
    2 => Map.of_pairs([("trace", :charge(1200.50)), ("tag", :reject)])
    3 => Map.of_pairs([("log", :charge(75)), ("tag", :charge(0)), ("trace", :charge(20))])
    else => Map.of_pairs([("trace", :reject), ("tag", :charge(300))])
  }
}

fn Sale.components(self) -> Map<Name, Component> {
  var promised = Map<Name, Component>()
  if @pieces % 4 == 1 {
    promised["seal"] = Component { price: 80, life: Promise { cycles: 900, value: 60.10 } }
  }

  if @pieces != 2 {
    promised["rotor"] = Component { price: Money(12_000 + 111 * @prices), life: promises[@promise] }
  }

  if @pieces != 3 {
    promised["cover"] = Component { price: Money(450 - 150 * (@prices % 4)) }
  }

  promised
}

fn Sale.exchange(self, id: Int, today: Int) -> Exchange {
  exchange_price = Money.units(1_000_000 - 123_456 * @prices)
  Exchange {
    id: ExchangeId("X{id}"),
    customer: customer(@customer),
    accepted_models: match @models % 3 {
      0 => ["P-1", "P-2"]
      1 => ["P-1"]
      else => ["P-2"]
    },
    opened: day(today),
    due: day(today + @term),
    cutoff: day(today + @term + 2 * @grace),
    exchange_price,
    outright_price: exchange_price + Money(3000 * @margin),
    deposit: Money(2000 * @deposit),
    late_fee_per_day: late_fees[@late_fee],
    damage_charge: damage_charges[@damage_charge],
    hours_per_cycle: hours_per_cycle[@hours_per_cycle],
    paperwork: @documents(),
    components: @components(),
  }
}

fn Return.core(self, id: Int, today: Int) -> Core {
  var components = Map<Name, Reading>()
  if @pieces != 1 { components["cover"] = Reading {} }
  if @pieces != 4 {
    components["seal"] = Reading { cycles: 1000 - 99 * @hours, is_documented: @pieces != 5 }
  }

  if @pieces != 2 {
    components["rotor"] = Reading {
      hours: if @hours == 7 { none } else { Hours(3500 - 499 * @hours) },
      cycles: if @cycles == 7 { none } else { 1800 - 300 * @cycles },
      is_documented: @pieces != 3,
    }
  }

  Core {
    id: CoreId("C{id}"),
    customer: customer(@customer),
    received: day(today),
    exchange: if @names >= 5 { ExchangeId("X{id + 5 - @names}") } else { none },
    inspection: Inspection {
      model: if @model == 6 { "Q-1" } else { "P-{1 + @model % 2}" },
      condition: @condition,
      paperwork: match @paperwork {
        2 => ["trace"]
        3 => ["tag"]
        else => ["tag", "trace"]
      },
      components,
    },
  }
}

// Why an exchange that no core is left for is billed today, if it is.
fn outright_reason(exchange: Exchange, today: Int, outright: [ExchangeId]) -> Reason? {
  if day(today) > exchange.cutoff { return :no_core }
  if outright.has(exchange.id) { :on_request } else { none }
}

// `released` is what the exchange's earlier bills released, in cents.
fn check_bill(
  bill: Bill,
  book: Book,
  used: Set<CoreId>,
  released: Int,
  today: Int,
  outright: [ExchangeId],
) {
  exchange = book.exchanges[bill.exchange]
  margin = exchange.outright_price.units - exchange.exchange_price.units
  var owed = List<(Reason, Int)>()
  if bill.core is some(id) {
    expect could_close(book.cores[id], exchange)
    owed = charges_owed(book.cores[id], exchange)
  } else {
    reason = outright_reason(exchange, today, outright) else panic("it's billed too soon")
    owed.push((reason, margin))
    expect book.cores.all((id, core) => used.has(id) or not could_close(core, exchange))
  }

  expect bill.lines.map(line => (line.reason, line.assessed.units)) == owed
  var added = 0
  for line in bill.lines {
    expect line.billed.units == min(line.assessed.units, margin - added)
    added += line.billed.units
  }

  expect bill.total.units == exchange.exchange_price.units + added
  held = exchange.deposit.units - released
  expect bill.deposit.units == held
  expect bill.deposit_released.units == max(held - added, 0)
  expect bill.balance_due.units == max(added - held, 0)
  expect bill.issued == day(today)
}

// What the airlines have been told so far. The two sets are of standing bills.
type Told { billed: Set<ExchangeId> = Set(), used: Set<CoreId> = Set(), sent: List<Entry> = [] }

fn Told.bills_for(self, id: ExchangeId) -> List<Bill> {
  @sent.filter_map(entry => if entry is :bill(bill) and bill.exchange == id { bill } else { none })
}

fn Told.notes_for(self, id: ExchangeId) -> List<CreditNote> {
  @sent.filter_map(entry => if entry is :note(note) and note.exchange == id { note } else { none })
}

fn Told.last_bill(self, id: ExchangeId) -> Bill {
  @bills_for(id).last() else panic("the exchange was never billed")
}

// In cents.
fn Told.released(self, id: ExchangeId) -> Int {
  @bills_for(id).sum(bill => bill.deposit_released.units)
}

fn Told.check_new_bill(edit self, bill: Bill, book: Book, today: Int, outright: [ExchangeId]) {
  id = bill.exchange
  check_bill(bill, book, @used, @released(id), today, outright)
  expect bill.after_credit_note == @notes_for(id).last()?.number
  expect bill.deposit_released_earlier?.units
    == if @notes_for(id).is_empty() { none } else { @released(id) }

  @sent.push(:bill(bill))
  exchange = book.exchanges[id]
  due = @bills_for(id).sum(each => each.balance_due.units)
  credited = @notes_for(id).sum(note => note.balance_credited.units)
  expect exchange.exchange_price.units + exchange.deposit.units + due - @released(id) - credited
    == bill.total.units
  expect @released(id) <= exchange.deposit.units
}

fn Told.check_settlement(
  edit self,
  settlement: Settlement,
  book: Book,
  today: Int,
  outright: [ExchangeId] = [],
) {
  open = book.exchanges.values().filter(exchange => not @billed.has(exchange.id))
  unused = book.cores.values().filter(core => not @used.has(core.id))
  expect settlement.verdicts.map(verdict => verdict.core) == unused.map(core => core.id)
  expect plain_rules.reported_pairs(settlement) == plain_rules.pairs(open, unused)

  for bill in settlement.bills {
    expect not @billed.has(bill.exchange)
    @billed.add(bill.exchange)
    core = bill.core else continue
    expect not @used.has(core)
    @used.add(core)
  }

  for bill in settlement.bills { @check_new_bill(bill, book, today, outright) }

  // The usual bills are in the book's order, and then come those on request.
  early = outright.filter(id => day(today) <= book.exchanges[id].cutoff)
  usual = open.map(exchange => exchange.id).filter(id => @billed.has(id) and not early.has(id))
  expect settlement.bills.map(bill => bill.exchange) == usual + early

  for verdict in settlement.verdicts {
    bill = settlement.bills.first_where(each => each.core == verdict.core)
    expect (verdict.decision == :accepted)
      == (bill is some(own) and own.total == own.exchange_price)
    expect (verdict.decision == :surcharged)
      == (bill is some(own) and own.total > own.exchange_price)
    expect (verdict.decision == :awaiting_inspection)
      == (book.cores[verdict.core].inspection is none)
  }

  // With nothing left to inspect, nothing that could be settled is left open.
  expect settlement.still_open == book.exchanges.keys().filter(id => not @billed.has(id))
  if book.cores.any((_, core) => core.inspection is none) { return }
  for id in settlement.still_open {
    exchange = book.exchanges[id]
    expect day(today) <= exchange.cutoff
    expect book.cores.all((core_id, core) => @used.has(core_id) or not could_close(core, exchange))
  }
}

// Each core with a slip stops the run in its turn, and is then taken out of the book.
fn clear_slips(
  sold: List<Exchange>,
  edit returned: List<(Core, Int)>,
  edit ledger: Ledger,
  today: Int,
) {
  while returned.find_where(((core, _)) => has_slip(core, sold)) is some(at) {
    book = Book.of(sold, returned.map(((core, _)) => core))
    _ = settle(book, edit ledger, day(today)) catch MisfiledCore(misfiled) {
      expect misfiled.core == returned.remove(at).0.id
      continue
    }

    panic("a slip didn't stop the run")
  }
}

test "every settlement in a history keeps the rules" (rounds: [Round; 12]) {
  var sold = List<Exchange>(), returned = List<(Core, Int)>()
  var ledger = Ledger.new(), told = Told {}, today = 1
  for at, round in rounds {
    sold.push(round.sale.exchange(at, today))
    today += round.days_later
    returned.push(
      (round.returned.core(at, today), today + 2 * max(round.returned.inspection_delay - 3, 0))
    )
    if not round.is_settled { continue }

    clear_slips(sold, edit returned, edit ledger, today)
    shelf =
      returned.map(((core, inspected)) => if inspected <= today { core } else { uninspected(core) })

    var reversed_ledger = copy ledger
    book = Book.of(sold, shelf)
    told.check_settlement(settle(book, edit ledger, day(today)), book, today)

    // The order of the book changes no bill.
    _ = settle(Book.of(sold.reversed(), shelf.reversed()), edit reversed_ledger, day(today))
    expect sold.all(each => reversed_ledger.standing_bill(each.id) == ledger.standing_bill(each.id))
  }

  clear_slips(sold, edit returned, edit ledger, today)
  book = Book.of(sold, returned.map(((core, _)) => core))
  told.check_settlement(settle(book, edit ledger, day(today + 30)), book, today + 30)
  expect told.billed.size == sold.size

  // The next run reads the ledger from its file.
  expect formats.read_ledger(formats.write_ledger(ledger)).standing_bills()
    == ledger.standing_bills()
}

// Changes one contract or one inspection, and then cancels the bills of up to two exchanges.
data Correction {
  at: Small,
  kind: Small,
  sale: Sale,
  returned: Return,
  other: Small,
  days_later: Small,
}

fn Correction.apply(self, edit sold: List<Exchange>, edit returned: List<Core>) {
  edit exchange = sold[@at % sold.size]
  if @kind < 3 {
    exchange = Exchange { ..@sale.exchange(@at % sold.size, 1), customer: exchange.customer }
  } else if @kind < 7 and not returned.is_empty() {
    returned[@at % returned.size].inspection = @returned.core(0, 1).inspection
  }
}

fn Correction.exchanges(self, count: Int) -> List<ExchangeId> {
  first = ExchangeId("X{@at % count}")
  if @other < count { [first, ExchangeId("X{@other}")] } else { [first] }
}

fn Told.cancel(edit self, id: ExchangeId, today: Int) -> CreditNote {
  bill = @last_bill(id)
  @billed.swap_remove(id)
  if bill.core is some(core) { @used.swap_remove(core) }

  charged = bill.total - bill.exchange_price
  note = CreditNote {
    number: @sent.count(entry => entry is :note(_)) + 1,
    exchange: id,
    customer: bill.customer,
    issued: day(today),
    reason: "A slip",
    bill_issued: bill.issued,
    charges_cancelled: charged,
    deposit_held_again: min(charged, bill.deposit),
    balance_credited: bill.balance_due,
  }

  @sent.push(:note(note))
  note
}

// The core that would now close an exchange, if all cores are inspected.
fn Told.core_for(self, id: ExchangeId, book: Book) -> Core? {
  open = book.exchanges.values().filter(each => not @billed.has(each.id))
  unused = book.cores.values().filter(core => not @used.has(core.id))
  paired = plain_rules.pairs(open, unused)
  unused.first_where(each => paired.get(each.id) == id)
}

// Says whether an open exchange would now get the bill that it had last.
fn Told.would_repeat(self, id: ExchangeId, book: Book, today: Int, outright: [ExchangeId]) -> Bool {
  core = @core_for(id, book)
  exchange = book.exchanges[id]
  last = @last_bill(id)
  released_before_last = @released(id) - last.deposit_released.units
  last.core == core?.id
    and last.exchange_price == exchange.exchange_price
    and last.outright_price == exchange.outright_price
    and last.deposit.units + released_before_last == exchange.deposit.units
    and if core is some(found) {
      last.lines.map(line => (line.reason, line.assessed.units)) == charges_owed(found, exchange)
    } else {
      last.lines[0].reason == outright_reason(exchange, today, outright)
    }
}

// Says whether the last of the bills that have an id, and its note if it has one, are both from
// before this date.
fn Told.was_done_with(self, date: Date, has_id: fn(Bill) -> Bool) -> Bool {
  var last: Bill? = none, last_note: CreditNote? = none
  for entry in @sent {
    match entry {
      :bill(bill) => if has_id(bill) {
        last = bill
        last_note = none
      }
      :note(note) => if last_note is none and note.exchange == last?.exchange { last_note = note }
    }
  }

  last is some(bill) and bill.issued < date and (last_note?.issued else bill.issued) < date
}

fn Told.has_reused_id(self, book: Book) -> Bool {
  book.exchanges.any((id, sold) => @was_done_with(sold.opened, bill => bill.exchange == id))
    or book.cores.any((id, core) => @was_done_with(core.received, bill => bill.core == id))
}

fn Told.has_core_billed_elsewhere(self, book: Book) -> Bool {
  book.cores.any(
    (core_id, core) => @billed.any(
      id => @last_bill(id).core == core_id and (core.exchange else id) != id
    )
  )
}

fn Told.has_early_core(self, book: Book) -> Bool {
  open = book.exchanges.values().filter(each => not @billed.has(each.id))
  book.cores.any((id, core) => not @used.has(id) and open.any(each => is_early_for(core, each)))
}

fn Told.refuses_request(self, id: ExchangeId, book: Book, today: Int) -> Bool {
  exchange = book.exchanges.get(id) else return true
  exchange.opened > day(today) or @billed.has(id) or @core_for(id, book) is not none
}

type Stop =
  | cannot_cancel
  | reused_id
  | deposit_too_small
  | billed_elsewhere
  | early_core
  | cannot_bill_outright
  | nothing_corrected

// Says why a run should stop, if it should, once the bills for `cancelled` have had their notes.
fn Told.stop(
  self,
  book: Book,
  today: Int,
  cancelled: [ExchangeId],
  outright: [ExchangeId],
) -> Stop? {
  if @has_reused_id(book) { return :reused_id }
  if book.exchanges.any((id, sold) => not @billed.has(id) and sold.deposit.units < @released(id)) {
    return :deposit_too_small
  }

  if @has_core_billed_elsewhere(book) { return :billed_elsewhere }
  if @has_early_core(book) { return :early_core }
  if Set.of(outright).size < outright.size
      or outright.any(id => @refuses_request(id, book, today)) {
    return :cannot_bill_outright
  }

  if cancelled.any(id => @would_repeat(id, book, today, outright)) { return :nothing_corrected }
  none
}

// Makes a run, with any cancellations and requests. Checks that it stops just when it should, and
// for the right reason, and otherwise checks its notes and its bills.
fn Told.check_run(
  edit self,
  book: Book,
  edit ledger: Ledger,
  today: Int,
  cancelled: List<ExchangeId> = [],
  outright: [ExchangeId] = [],
) {
  var next = copy self, notes = List<CreditNote>()
  for id in cancelled {
    if next.billed.has(id) { notes.push(next.cancel(id, today)) }
  }

  expected: Stop? = if notes.size < cancelled.size {
    :cannot_cancel
  } else {
    next.stop(book, today, cancelled, outright)
  }

  asked = Cancellation { exchanges: cancelled, reason: "A slip" }
  settlement = cancel_and_settle(book, edit ledger, day(today), asked, outright) catch e {
    stop: Stop = match e {
      CannotCancel(_) => :cannot_cancel
      ReusedId(_) => :reused_id
      DepositTooSmall(_) => :deposit_too_small
      BilledElsewhere(_) => :billed_elsewhere
      EarlyCore(_) => :early_core
      CannotBillOutright(_) => :cannot_bill_outright
      NothingCorrected(_) => :nothing_corrected
      else => panic("no book here has this slip: {e}")
    }

    expect stop == expected
    return
  }

  expect expected is none
  expect (settlement.credit_notes else []) == notes
  next.check_settlement(settlement, book, today, outright)
  self = next
}

test "however often bills are cancelled, the money adds up and nothing is lost" (
  rounds: [Round; 4],
  corrections: [Correction; 10],
) {
  var sold = List<Exchange>(), returned = List<Core>()
  for at, round in rounds {
    sold.push(round.sale.exchange(at, 1))
    returned.push(round.returned.core(at, 1 + round.days_later))
  }

  returned.retain(core => not has_slip(core, sold))
  var ledger = Ledger.new(), told = Told {}, today = 8
  told.check_run(Book.of(sold, returned), edit ledger, today)
  for correction in corrections {
    correction.apply(edit sold, edit returned)
    today += correction.days_later
    book = Book.of(sold, returned)
    told.check_run(book, edit ledger, today, correction.exchanges(sold.size))
    if correction.days_later % 2 == 1 { told.check_run(book, edit ledger, today) }

    // The next run reads the ledger from its file.
    ledger = formats.read_ledger(formats.write_ledger(ledger))
    expect ledger.history == told.sent
  }
}

test "requests are met just when they should be, among corrections" (
  rounds: [Round; 6],
  corrections: [Correction; 12],
  seed: u64,
) {
  // Most exchanges get no core, and the days pass slowly, so that many are still open.
  var sold = List<Exchange>(), returned = List<Core>()
  for at, round in rounds {
    sold.push(round.sale.exchange(at, 1 + round.days_later))
    if at % 2 == 0 { returned.push(round.returned.core(at, 5)) }
  }

  returned.retain(core => not has_slip(core, sold))
  var rng = random.new(seed), ledger = Ledger.new(), told = Told {}, today = 5
  for correction in corrections {
    correction.apply(edit sold, edit returned)
    today += correction.days_later / 4
    cancelled = correction.exchanges(sold.size).filter(id => told.billed.has(id))
    var outright = cancelled.filter(_ => rng.chance(0.5))
    for _ in 0..rng.below(3) { outright.push(ExchangeId("X{rng.between(0, sold.size)}")) }
    told.check_run(Book.of(sold, returned), edit ledger, today, cancelled, outright)

    // Such a core has stopped this run, and would stop all the rest.
    returned.retain(core => not sold.any(exchange => is_early_for(core, exchange)))

    ledger = formats.read_ledger(formats.write_ledger(ledger))
    expect ledger.history == told.sent
  }
}

test "a run goes ahead just when it should, however dates and named exchanges are corrected" (
  rounds: [Round; 3],
  seed: u64,
) {
  var sold = List<Exchange>(), returned = List<Core>()
  for at, round in rounds {
    sold.push(Exchange { ..round.sale.exchange(at, 1), customer: "Aero" })
    returned.push(Core { ..round.returned.core(at, 2), customer: "Aero", exchange: none })
  }

  var rng = random.new(seed), ledger = Ledger.new(), told = Told {}, latest = 2
  for _ in 0..30 {
    at = rng.below(sold.size)
    var next_sold = copy sold, next_returned = copy returned
    match rng.below(4) {
      0 => next_returned[at].received = day(rng.between(1, latest))
      1 => next_returned[at].exchange = sold.get(rng.below(sold.size + 2))?.id
      2 => {
        moved = rounds[at].sale.exchange(at, rng.between(1, latest + 1))
        next_sold[at] = Exchange { ..moved, customer: "Aero" }
      }
      else => latest += rng.below(6)
    }

    // A note may be dated before its bill.
    today = latest + rng.below(3)
    cancelled = told.billed.keys().filter(_ => rng.chance(0.4))
    sent_before = told.sent.size
    told.check_run(Book.of(next_sold, next_returned), edit ledger, today, cancelled)

    // Keeping each change that stops a run would soon stop them all.
    if told.sent.size > sent_before or rng.chance(0.3) {
      sold = next_sold
      returned = next_returned
    }
  }

  expect ledger.history == told.sent
}
