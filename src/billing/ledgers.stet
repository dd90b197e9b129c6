// The bills and credit notes issued so far. It's what stops a later run from billing an exchange,
// using a core or releasing a deposit again.

import time { Date }
import ./bills { Bill, CarryOver }
import ./credit_notes { CreditNote, Explanation, SavedExplanation }
import ./money { Money }
import ./names { CoreId, ExchangeId, NoteNumber }
import ./standing_bills { ByCore, ByExchange, bill_at, bill_in, bills_in }

part proofs/ledgers

pub type Entry = bill(Bill) | note(CreditNote)

// An entry's position in the history.
pub type Place = Size

// The history has each id as it was spelled when it was issued. The other fields follow from it,
// and know an exchange or a core by its trimmed id, which is the one that a book has.
pub type Ledger {
  pub readonly history: List<Entry>,                  // all that was issued, in order
  standing: ByExchange,                               // the places of the bills that stand
  pub readonly closed_by: ByCore,                     // the exchanges that their cores closed
  pub readonly cancelled_by: Map<Place, CreditNote>,  // the note for each of the other bills
  pub readonly carried: Map<ExchangeId, CarryOver>,   // for each exchange that has had a note
}
  claim every _, places in @standing { not places.is_empty() }
  claim @cancelled_by.size == @history.count(entry => entry is :note(_))
  claim standing_bills.are_listed(@history, @standing, @closed_by)
  claim standing_bills.repeat_no_id(@history, @standing)
  claim accounts_for_bills(@history, @standing, @cancelled_by)
  claim every id: ExchangeId {
    accounts_for_money(
      @history,
      id,
      bills_in(@history, @standing.get(id) else []),
      @carried.get(id),
    )
  }

// The first of these entries that's a note for this exchange, spelled this way.
pub spec fn next_note(entries: [Entry], id: ExchangeId) -> CreditNote? {
  found = entries.find_where(entry => entry is :note(note) and note.exchange == id)
  if entries[try found] is :note(note) { note } else { none }
}

// Says that each bill that was issued stands or else was cancelled, by the next note that spells
// its exchange as it does, and that an exchange has had a note for each bill that doesn't stand.
spec fn accounts_for_bills(
  history: [Entry],
  standing: ByExchange,
  cancelled_by: Map<Place, CreditNote>,
) -> Bool {
  opaque
  (every place, entry in history {
    if entry is :bill(bill) {
      (standing.get(bill.exchange.trimmed()) else []).has(Place(place))
          != cancelled_by.has(Place(place))
        and cancelled_by.get(Place(place)) == next_note(history[place + 1..], bill.exchange)
    }
  })
    and (every place, _ in cancelled_by { bill_in(history, place) is not none })
    and every id: ExchangeId {
      bills_less_notes(history, id) == (standing.get(id) else []).size
    }
}

// Says that all that an exchange's bills released is carried over, that only its standing bills
// leave anything to pay, and that only a second spelling lets one of them overlook the others.
spec fn accounts_for_money(
  history: [Entry],
  id: ExchangeId,
  listed: [Bill],
  carried: CarryOver?,
) -> Bool {
  opaque
  released = all_released(history, id)
  (carried?.released else 0).units
      == min(released - listed.sum(bill => bill.deposit_released.units), Int.max_value())
    and due_less_credited(history, id) == listed.sum(bill => bill.balance_due.units)
    and if not has_two_spellings(history, id) {
      released <= Int.max_value() and every bill in listed { bill.carried_over() == carried }
    }
}

// Says that a bill has this exchange's id, but with other marks at its ends.
pub spec fn has_other_spelling(history: [Entry], spelled: ExchangeId) -> Bool {
  any entry in history {
    entry is :bill(bill)
      and bill.exchange.trimmed() == spelled.trimmed()
      and bill.exchange != spelled
  }
}

// Says that an exchange's bills don't all spell its id the same way.
pub spec fn has_two_spellings(history: [Entry], id: ExchangeId) -> Bool {
  any entry in history {
    entry is :bill(bill)
      and bill.exchange.trimmed() == id
      and has_other_spelling(history, bill.exchange)
  }
}

// All of an exchange's standing bills, as they were issued. Only twins make more than one.
pub spec fn Ledger.standing_for(self, id: ExchangeId) -> [Bill] {
  opaque
  bills_in(@history, @standing.get(id) else [])
}

// Says that an exchange has the same bills standing in both ledgers, if it has any.
pub spec fn Ledger.has_same_bills(self, other: Ledger, id: ExchangeId) -> Bool {
  @standing_for(id) == other.standing_for(id) and @standing_bill(id) == other.standing_bill(id)
}

// Says that each exchange that was billed in the earlier ledger has the same bill standing here.
pub spec fn Ledger.keeps_bills_of(self, earlier: Ledger) -> Bool {
  every id: ExchangeId {
    if earlier.is_exchange_billed(id) { @standing_bill(id) == earlier.standing_bill(id) }
  }
}

// Says that a bill is the only one that stands for its exchange or its core, however they're
// spelled, and that it carries over all that the exchange's cancelled bills released.
pub spec fn Ledger.has_only(self, bill: Bill) -> Bool {
  @standing_for(bill.exchange) == [bill]
    and bill.carried_over() == @carried.get(bill.exchange)
    and if bill.core is some(core) { @closed_by.get(core) == [bill.exchange] }
}

// A note in the history spells its exchange as the bill that it cancels does.
pub spec fn Ledger.entry_for(self, note: CreditNote) -> Entry {
  spelled = @standing_for(note.exchange).last()?.exchange else note.exchange
  :note(CreditNote { ..note, exchange: spelled })
}

spec fn bills_less_notes(history: [Entry], id: ExchangeId) -> Int {
  history.sum(entry => match entry {
    :bill(bill) if bill.exchange.trimmed() == id => 1
    :note(note) if note.exchange.trimmed() == id => -1
    else => 0
  })
}

// What all of an exchange's bills have released, in cents.
pub spec fn all_released(history: [Entry], id: ExchangeId) -> Int {
  history.sum(entry => match entry {
    :bill(bill) if bill.exchange.trimmed() == id => bill.deposit_released.units
    else => 0
  })
}

// The balances due on all of an exchange's bills, less those that its notes credited, in cents.
pub spec fn due_less_credited(history: [Entry], id: ExchangeId) -> Int {
  history.sum(entry => match entry {
    :bill(bill) if bill.exchange.trimmed() == id => bill.balance_due.units
    :note(note) if note.exchange.trimmed() == id => -note.balance_credited.units
    else => 0
  })
}

pub type Conflict =
  | billed_twice(ExchangeId)
  | used_twice(CoreId)
  | wrong_carry_over(ExchangeId)
  | wrong_note(NoteNumber)

pub Conflict is Shown {
  fn text(self) -> LogLine {
    match self {
      :billed_twice(id) => "exchange {id} is billed twice"
      :used_twice(id) => "core {id} closes two exchanges"
      :wrong_carry_over(id) => "a bill for {id} doesn't agree with the bills and notes before it"
      :wrong_note(number) => "credit note {number} doesn't agree with the bills and notes before it"
    }
  }
}

pub fn Ledger.new() -> Ledger {
  Ledger { history: [], standing: Map(), closed_by: Map(), cancelled_by: Map(), carried: Map() }
}

// These two say whether a standing bill has this id.
pub fn Ledger.is_exchange_billed(self, id: ExchangeId) -> Bool { @standing.has(id) }
pub fn Ledger.is_core_billed(self, id: CoreId) -> Bool { @closed_by.has(id) }

// An exchange's standing bill, with its ids trimmed. Of twins, it's the later.
pub fn Ledger.standing_bill(self, id: ExchangeId) -> Bill? {
  claim result == @standing_for(id).last()?.with_trimmed_ids()
  claim (result is not none) == @is_exchange_billed(id)
  claim if result is some(bill) { bill.exchange == id }

  place = try @standing.get(id)?.last()
  bill_at(@history, place).with_trimmed_ids()
}

// The standing bill of each exchange that has one.
pub fn Ledger.standing_bills(self) -> List<Bill> {
  @standing.filter_map((id, _) => @standing_bill(id))
}

pub fn Ledger.note_count(self) -> Size { @cancelled_by.size }

// All that an exchange's cancelled bills released.
pub fn Ledger.released_earlier(self, id: ExchangeId) -> Money { @carried.get(id)?.released else 0 }

// Rebuilds a ledger in which nothing has been cancelled, from the bills that an earlier run left.
pub fn Ledger.of(take issued: List<Bill>) -> Ledger {
  claim if succeeds {
    identical(result.history, (old issued).map(bill => Entry.bill(bill)))
  }

  Ledger.of_history(issued.map(bill => Entry.bill(bill)))
}

// Says that two histories are the same, apart from any marks on a note's exchange.
pub spec fn is_kept(given: [Entry], kept: [Entry]) -> Bool {
  kept.size == given.size and every at, entry in given {
    if entry is :note(note) {
      kept[at] is :note(same)
        and same.exchange.trimmed() == note.exchange.trimmed()
        and same == CreditNote { ..note, exchange: same.exchange }
    } else {
      kept[at] == entry
    }
  }
}

// Rebuilds any ledger from its history. Fails unless each entry could have been issued in its turn,
// by this release or an older one.
pub fn Ledger.of_history(take history: List<Entry>) -> Ledger {
  claim if succeeds { is_kept(old history, result.history) }

  var ledger = Ledger.new(), carried_by_spelling = Map<ExchangeId, CarryOver>()
  for done, entry in take history {
    invariant is_kept((old history)[..done], ledger.history)
    invariant every spelled: ExchangeId {
      has_other_spelling(ledger.history, spelled)
        or carried_by_spelling.get(spelled) == ledger.carried.get(spelled.trimmed())
    }

    match take entry {
      :bill(bill) => ledger.restore(bill, carried_by_spelling.get(bill.exchange))
      :note(note) => {
        bill = ledger.restore_note(note)
        carried_by_spelling[bill.exchange] = CarryOver {
          note: note.number,
          released: bill.released_earlier() + bill.deposit_released,
        }
      }
    }
  }

  ledger
}

// Adds a bill from the past, which may be a twin. An older release would have carried over only
// `by_spelling`, from the cancelled bills that spell the exchange as this one does.
fn Ledger.restore(edit self, take bill: Bill, by_spelling: CarryOver?) {
  proved require has_other_spelling(@history, bill.exchange)
    or by_spelling == @carried.get(bill.exchange.trimmed())
  claim if succeeds { identical(@history, old @history + [:bill(bill)]) }
  claim identical(@carried, old @carried)

  id = bill.exchange.trimmed()
  if @standing.get(id) is some(twins)
      and twins.any(twin => bill_at(@history, twin).exchange == bill.exchange) {
    fail Conflict.billed_twice(id)
  }

  if bill.carried_over() != @carried.get(id) and bill.carried_over() != by_spelling {
    fail Conflict.wrong_carry_over(id)
  }

  if bill.core is some(core)
      and standing_bills.is_exact_core_listed(@history, @standing, @closed_by, core) {
    fail Conflict.used_twice(core.trimmed())
  }

  @add(bill)
}

// Adds a note from the past, and returns the bill that it cancels. Of twins, that's the one that
// spells the exchange as the note does.
fn Ledger.restore_note(edit self, note: CreditNote) -> Bill {
  claim if succeeds {
    result.exchange.trimmed() == note.exchange.trimmed()
      and (old @history).has(:bill(result))
      and identical(
        @history,
        old @history + [:note(CreditNote { ..note, exchange: result.exchange })],
      )
  }

  claim if succeeds {
    every id: ExchangeId {
      if id != note.exchange.trimmed() {
        @carried.get(id) == (old @carried).get(id)
      } else if not has_two_spellings(@history, id) {
        @carried.get(id) == CarryOver {
          note: note.number,
          released: result.released_earlier() + result.deposit_released,
        }
      }
    }
  }

  id = note.exchange.trimmed()
  places = @standing.get(id) else fail Conflict.wrong_note(note.number)
  at = places.find_where(place => bill_at(@history, place).exchange == note.exchange)
    else places.size - 1
  bill = copy bill_at(@history, places[at])
  if @cancel_at(id, at, note.issued, note.reason) != CreditNote { ..note, exchange: id } {
    fail Conflict.wrong_note(note.number)
  }

  bill
}

// Says that a ledger has gained this bill, and that nothing else has changed.
pub spec fn has_added(after: Ledger, before: Ledger, bill: Bill) -> Bool {
  id = bill.exchange.trimmed()
  identical(after.history, before.history + [:bill(bill)])
    and identical(after.cancelled_by, before.cancelled_by)
    and identical(after.carried, before.carried)
    and after.standing_for(id) == before.standing_for(id) + [bill]
    and after.standing_bill(id) == bill.with_trimmed_ids()
    and (every other: ExchangeId { other == id or after.has_same_bills(before, other) })
    and (if bill.core is none { identical(after.closed_by, before.closed_by) })
    and every core: CoreId {
      if bill.trimmed_core() == core {
        after.closed_by.get(core) == (before.closed_by.get(core) else []) + [id]
      } else {
        after.closed_by.get(core) == before.closed_by.get(core)
      }
    }
}

// Adds a new bill. Fails if its exchange or its core has a standing bill, however that's spelled.
pub fn Ledger.record(edit self, take bill: Bill) {
  spec trimmed = (old bill).with_trimmed_ids()
  claim fails
    == ((old self).is_exchange_billed(trimmed.exchange)
      or (trimmed.core is some(core) and (old self).is_core_billed(core))
      or bill.carried_over() != (old @carried).get(trimmed.exchange))
  claim if succeeds { has_added(self, old self, bill) } else { identical(self, old self) }

  id = bill.exchange.trimmed()
  if @is_exchange_billed(id) { fail Conflict.billed_twice(id) }
  if bill.carried_over() != @carried.get(id) { fail Conflict.wrong_carry_over(id) }
  if bill.trimmed_core() is some(core) and @is_core_billed(core) { fail Conflict.used_twice(core) }
  @add(bill)
}

fn Ledger.add(edit self, take bill: Bill) {
  proved require not standing_bills.has_exact_exchange(@history, @standing, bill.exchange)
  proved require if bill.core is some(core) {
    not standing_bills.has_exact_core(@history, @standing, core)
  }

  proved require has_other_spelling(@history, bill.exchange)
    or bill.carried_over() == @carried.get(bill.exchange.trimmed())
  claim has_added(self, old self, bill)
  claim never panics

  standing_bills.add(@history, edit @standing, edit @closed_by, bill)
  proof bill_keeps_bills(old self, bill, @standing)
  proof bill_keeps_money(old self, bill)
  proof bill_is_listed(old self, bill, @standing)
  @history.push(:bill(bill))
}

// Issues the next credit note, for an exchange's last standing bill. Unless that has a twin, the
// exchange is then open, and the core unbilled.
pub fn Ledger.cancel(edit self, id: ExchangeId, today: Date, reason: Explanation) -> CreditNote {
  require @is_exchange_billed(id)
  claim (old self).standing_bill(id) is some(bill) and credit_notes.cancels(result, bill)
  claim result.number == @note_count() and result.issued == today and result.reason == reason
  claim identical(@history, old @history + [(old self).entry_for(result)])

  spec before = (old self).standing_for(id)
  claim @note_count() == (old self).note_count() + 1
  claim @carried.get(id)?.note == result.number
  claim @standing_for(id) == before[..before.size - 1]
  claim every other: ExchangeId { other == id or @has_same_bills(old self, other) }

  @cancel_at(id, @standing[id].size - 1, today, reason)
}

fn Ledger.cancel_at(
  edit self,
  id: ExchangeId,
  at: Int,
  today: Date,
  reason: SavedExplanation,
) -> CreditNote {
  proved require @standing.has(id), 0 <= at < @standing[id].size

  spec before = (old self).standing_for(id)
  claim credit_notes.cancels(result, before[at].with_trimmed_ids())
  claim result.number == @note_count() and result.issued == today and result.reason == reason
  claim identical(
    @history,
    old @history + [:note(CreditNote { ..result, exchange: before[at].exchange })],
  )
  claim @note_count() == (old self).note_count() + 1
  claim @carried.get(id)?.note == result.number
  claim has_two_spellings(@history, id)
    or @released_earlier(id) == before[at].released_earlier() + before[at].deposit_released
  claim @standing_for(id) == before[..at] + before[at + 1..]
  claim every other: ExchangeId {
    other == id
      or (@has_same_bills(old self, other) and @carried.get(other) == (old @carried).get(other))
  }

  claim never panics

  earlier = @released_earlier(id)
  place = standing_bills.remove(@history, edit @standing, edit @closed_by, id, at)
  bill = bill_at(@history, place)

  // Twins may have released more than any amount can hold, which leaves none of any deposit.
  released = earlier.units.saturating_add(bill.deposit_released.units)
  note = credit_notes.for_bill(bill, @cancelled_by.size + 1, today, reason)
  @carried[id] = CarryOver { note: note.number, released: Money.units(released) }
  @cancelled_by[place] = note
  proof standing_bills.stay_listed(@history, @standing, @closed_by, :note(note))
  @history.push(:note(note))
  proof note_keeps_bills(old self, id, at, note, @standing, @cancelled_by)
  proof note_keeps_money(old self, id, at, note, @carried[id])
  proof bill_is_unlisted(old self, id, at, note, @standing)
  CreditNote { ..note, exchange: id }
}

// The code and its claims both ask whether an id is billed, so this says what the answer means.
pub proof fn billed_means_standing(ledger: Ledger, exchange: ExchangeId, core: CoreId) {
  claim ledger.is_exchange_billed(exchange) == not ledger.standing_for(exchange).is_empty()
  claim ledger.is_core_billed(core) == any id: ExchangeId {
    any bill in ledger.standing_for(id) { bill.trimmed_core() == core }
  }

  if ledger.closed_by.get(core)?.first() is some(id) {
    prove any bill in ledger.standing_for(id) { bill.trimmed_core() == core }
  }
}

// Two standing bills share an exchange or a core only if they spell it differently, and never if
// one of them is the ledger's only bill for it.
pub proof fn only_twins_share_an_id(ledger: Ledger, a: Bill, b: Bill) {
  require ledger.standing_for(a.exchange.trimmed()).has(a)
  require ledger.standing_for(b.exchange.trimmed()).has(b)

  claim if a.exchange == b.exchange or (a.core is not none and a.core == b.core) { a == b }
  claim if ledger.has_only(a) and a != b {
    b.exchange.trimmed() != a.exchange and (a.core is none or b.trimmed_core() != a.core)
  }
}

// However often an exchange has been billed, the airline has paid just its standing bill's total,
// and has had no more back than its deposit. If its bills spell its id in two ways, that takes a
// bill that knew of all the others, as each new one does.
pub proof fn money_adds_up(ledger: Ledger, id: ExchangeId, bill: Bill) {
  require ledger.standing_bill(id) == bill
  require if has_two_spellings(ledger.history, id) {
    ledger.has_only(bill) and all_released(ledger.history, id) <= Int.max_value()
  }

  spec released = all_released(ledger.history, id)
  claim bill.exchange_price.units
      + bill.contract_deposit().units
      - released
      + due_less_credited(ledger.history, id)
    == bill.total.units
  claim released <= bill.contract_deposit().units

  alone_with_one_spelling(ledger, id)
  prove ledger.standing_for(id) is [only] and only.with_trimmed_ids() == bill
  prove bill.carried_over() == ledger.carried.get(id)
  prove ledger.standing_for(id).sum(each => each.deposit_released.units)
    == bill.deposit_released.units
  prove ledger.standing_for(id).sum(each => each.balance_due.units) == bill.balance_due.units
}
