// The bills and credit notes issued so far. It's what stops a later run from billing an exchange,
// using a core or releasing a deposit again.

import time { Date }
import ./bills { Bill, CarryOver }
import ./credit_notes { CreditNote, Explanation }
import ./money { Money }
import ./names { CoreId, ExchangeId, NoteNumber }

pub type Entry = bill(Bill) | note(CreditNote)

// The other fields follow from `history`.
pub type Ledger {
  pub readonly history: List<Entry>,                 // all that was issued, in order
  pub readonly bills: Map<ExchangeId, Bill>,         // only those that stand
  pub readonly closed_by: Map<CoreId, ExchangeId>,   // the cores of those
  pub readonly cancelled: List<Bill>,                // in the order of their notes
  pub readonly carried: Map<ExchangeId, CarryOver>,  // for each exchange that has had a note
}
  claim every id, bill in @bills { bill.exchange == id }
  claim every id, bill in @bills {
    if bill.core is some(core) { @closed_by.get(core) == id }
  }
  claim every core, id in @closed_by { @bills.get(id) is some(bill) and bill.core == core }
  claim every id, bill in @bills { bill.carried_over() == @carried.get(id) }
  claim @cancelled.size == @history.count(entry => entry is :note(_))

  // Each bill that was issued stands or was cancelled, and each that stands was issued.
  claim every entry in @history {
    if entry is :bill(bill) { @bills.get(bill.exchange) == bill or @cancelled.has(bill) }
  }
  claim every _, bill in @bills { @history.has(:bill(bill)) }

  // An exchange has had a note for each of its bills, apart from one that stands.
  claim every id: ExchangeId {
    bills_less_notes(@history, id) == if @bills.has(id) { 1 } else { 0 }
  }

  // All that was released is carried over, and only a standing bill leaves anything to pay.
  claim every id: ExchangeId {
    all_released(@history, id)
      == (@carried.get(id)?.released else 0).units + (@bills.get(id)?.deposit_released else 0).units
  }
  claim every id: ExchangeId {
    due_less_credited(@history, id) == (@bills.get(id)?.balance_due else 0).units
  }

spec fn bills_less_notes(history: [Entry], id: ExchangeId) -> Int {
  history.sum(entry => match entry {
    :bill(bill) if bill.exchange == id => 1
    :note(note) if note.exchange == id => -1
    else => 0
  })
}

// What all of an exchange's bills have released, in cents.
pub spec fn all_released(history: [Entry], id: ExchangeId) -> Int {
  history.sum(entry => match entry {
    :bill(bill) if bill.exchange == id => bill.deposit_released.units
    else => 0
  })
}

// The balances due on all of an exchange's bills, less those that its notes credited, in cents.
pub spec fn due_less_credited(history: [Entry], id: ExchangeId) -> Int {
  history.sum(entry => match entry {
    :bill(bill) if bill.exchange == id => bill.balance_due.units
    :note(note) if note.exchange == id => -note.balance_credited.units
    else => 0
  })
}

pub type Conflict =
  | billed_twice(ExchangeId)
  | used_twice(CoreId)
  | wrong_carry_over(ExchangeId)
  | wrong_note(NoteNumber)

pub Conflict is Shown {
  fn text(self) -> LogLine {
    match self {
      :billed_twice(id) => "exchange {id} is billed twice"
      :used_twice(id) => "core {id} closes two exchanges"
      :wrong_carry_over(id) => "a bill for {id} doesn't agree with the bills and notes before it"
      :wrong_note(number) => "credit note {number} doesn't agree with the bills and notes before it"
    }
  }
}

pub fn Ledger.new() -> Ledger {
  Ledger { history: [], bills: Map(), closed_by: Map(), cancelled: [], carried: Map() }
}

// Rebuilds a ledger in which nothing has been cancelled, from the bills that an earlier run left.
pub fn Ledger.of(take issued: List<Bill>) -> Ledger {
  claim if succeeds { identical(result.bills.values(), old issued) }

  var ledger = Ledger.new()
  for bill in take issued { ledger.record(bill) }
  ledger
}

// Rebuilds any ledger from its history. Fails unless each entry could have been issued in its turn.
pub fn Ledger.of_history(take history: List<Entry>) -> Ledger {
  claim if succeeds { identical(result.history, old history) }

  var ledger = Ledger.new()
  for entry in take history {
    match take entry {
      :bill(bill) => ledger.record(bill)
      :note(note) => {
        is_right = ledger.bills.has(note.exchange)
          and ledger.cancel(note.exchange, note.issued, note.reason) == note
        if not is_right { fail Conflict.wrong_note(note.number) }
      }
    }
  }

  ledger
}

pub fn Ledger.record(edit self, take bill: Bill) {
  claim fails
    == ((old @bills).has(bill.exchange)
      or (bill.core is some(core) and (old @closed_by).has(core))
      or bill.carried_over() != (old @carried).get(bill.exchange))
  claim if succeeds { @bills.get(bill.exchange) == bill } else { identical(self, old self) }
  claim if succeeds { identical(@bills.values(), (old @bills).values() + [bill]) }
  claim if succeeds { identical(@history, old @history + [:bill(bill)]) }
  claim identical(@cancelled, old @cancelled) and identical(@carried, old @carried)

  // No other bill changes.
  claim every id, earlier in old @bills { @bills.get(id) == earlier }
  claim every id, _ in @bills { id == bill.exchange or (old @bills).has(id) }

  if @bills.has(bill.exchange) { fail Conflict.billed_twice(bill.exchange) }
  if bill.carried_over() != @carried.get(bill.exchange) {
    fail Conflict.wrong_carry_over(bill.exchange)
  }

  if bill.core is some(core) {
    if @closed_by.has(core) { fail Conflict.used_twice(core) }
    @closed_by[core] = bill.exchange
  }

  @history.push(:bill(bill))
  @bills[bill.exchange] = bill
}

// Issues the next credit note, for an exchange's standing bill. The exchange is then open, and its
// core unbilled.
pub fn Ledger.cancel(edit self, id: ExchangeId, today: Date, reason: Explanation) -> CreditNote {
  require @bills.has(id)
  claim credit_notes.cancels(result, (old @bills)[id])
  claim result.number == @cancelled.size and result.issued == today and result.reason == reason
  claim identical(@history, old @history + [:note(result)])
  claim identical(@cancelled, old @cancelled + [(old @bills)[id]])
  claim @carried.get(id)?.note == result.number
  claim not @bills.has(id)
  claim every other: ExchangeId { other == id or @bills.get(other) == (old @bills).get(other) }

  bill = @bills.swap_remove(id) else never
  if bill.core is some(core) { @closed_by.swap_remove(core) }

  note = credit_notes.for_bill(bill, @cancelled.size + 1, today, reason)
  @carried[id] = CarryOver {
    note: note.number,
    released: bill.released_earlier() + bill.deposit_released,
  }

  @cancelled.push(bill)
  @history.push(:note(note))
  note
}

// All that an exchange's cancelled bills released.
pub fn Ledger.released_earlier(self, id: ExchangeId) -> Money { @carried.get(id)?.released else 0 }

pub proof fn one_core_closes_one_exchange(
  ledger: Ledger,
  a: ExchangeId,
  b: ExchangeId,
  core: CoreId,
) {
  require ledger.bills.get(a) is some(bill) and bill.core == core
  require ledger.bills.get(b) is some(bill) and bill.core == core

  claim a == b
}

// However often an exchange has been billed, the airline has paid just its standing bill's total,
// and has had no more back than its deposit.
pub proof fn money_adds_up(ledger: Ledger, id: ExchangeId) {
  require ledger.bills.has(id)

  spec bill = ledger.bills[id]
  spec released = all_released(ledger.history, id)
  claim bill.exchange_price.units
      + bill.contract_deposit().units
      - released
      + due_less_credited(ledger.history, id)
    == bill.total.units
  claim released <= bill.contract_deposit().units
}
