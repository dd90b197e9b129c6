// Lemmas about the ledger's own claims.

part of ledgers

proof fn alone_with_one_spelling(ledger: Ledger, id: ExchangeId) {
  require ledger.is_exchange_billed(id)
  claim if not has_two_spellings(ledger.history, id) {
    ledger.standing_for(id) is [only] and only.with_trimmed_ids() == ledger.standing_bill(id)
  }

  standing = ledger.standing_for(id)
  if not has_two_spellings(ledger.history, id) {
    prove standing[0].exchange == standing[standing.size - 1].exchange
  }
}

proof fn bill_keeps_money(ledger: Ledger, bill: Bill) {
  require not standing_bills.has_exact_exchange(ledger.history, ledger.standing, bill.exchange)
  require has_other_spelling(ledger.history, bill.exchange)
    or bill.carried_over() == ledger.carried.get(bill.exchange.trimmed())

  spec history = ledger.history + [:bill(bill)]
  claim every id: ExchangeId {
    listed = ledger.standing_for(id)
    accounts_for_money(
      history,
      id,
      if id == bill.exchange.trimmed() { listed + [bill] } else { listed },
      ledger.carried.get(id),
    )
  } by {
    listed = ledger.standing_for(id)
    unfold accounts_for_money(ledger.history, id, listed, ledger.carried.get(id))
    prove if has_two_spellings(ledger.history, id) { has_two_spellings(history, id) }
    if id == bill.exchange.trimmed() {
      prove all_released(history, id)
        == all_released(ledger.history, id) + bill.deposit_released.units
      if not has_two_spellings(history, id) {
        prove history[history.size - 1] == :bill(bill)
        prove not has_other_spelling(history, bill.exchange)
        prove not has_other_spelling(ledger.history, bill.exchange)
        if ledger.is_exchange_billed(id) { alone_with_one_spelling(ledger, id) }
        prove listed.is_empty()
      }
    }
  }
}

// Says that these are a ledger's standing bills, less the one at this position in an exchange's
// list.
spec fn lacks_one(standing: ByExchange, ledger: Ledger, id: ExchangeId, at: Int) -> Bool {
  ledger.standing.get(id) is some(before)
    and 0 <= at < before.size
    and (standing.get(id) else []) == before[..at] + before[at + 1..]
    and every other: ExchangeId {
      other == id or standing.get(other) == ledger.standing.get(other)
    }
}

proof fn bill_is_unlisted(
  ledger: Ledger,
  id: ExchangeId,
  at: Int,
  note: CreditNote,
  standing: ByExchange,
) {
  require lacks_one(standing, ledger, id, at)

  spec history = ledger.history + [:note(note)]
  spec before = ledger.standing_for(id)
  claim at < before.size
    and bills_in(history, standing.get(id) else []) == before[..at] + before[at + 1..]
  claim every other: ExchangeId {
    other == id or bills_in(history, standing.get(other) else []) == ledger.standing_for(other)
  }

  standing_bills.stay_listed(ledger.history, ledger.standing, ledger.closed_by, :note(note))
}

proof fn next_note_after(entries: [Entry], entry: Entry, id: ExchangeId) {
  claim next_note(entries + [entry], id)
    == (next_note(entries, id)
      else if entry is :note(note) and note.exchange == id { some(note) } else { none })
}

proof fn note_keeps_bills(
  ledger: Ledger,
  id: ExchangeId,
  at: Int,
  note: CreditNote,
  standing: ByExchange,
  cancelled_by: Map<Place, CreditNote>,
) {
  require lacks_one(standing, ledger, id, at)

  spec cancelled = ledger.standing[id][at]
  spec history = ledger.history + [:note(note)]

  require bill_in(ledger.history, cancelled)?.exchange == note.exchange
  require every place: Place {
    cancelled_by.get(place)
      == if place == cancelled { some(note) } else { ledger.cancelled_by.get(place) }
  }

  claim not ledger.cancelled_by.has(cancelled)
  claim accounts_for_bills(history, standing, cancelled_by)

  unfold accounts_for_bills(ledger.history, ledger.standing, ledger.cancelled_by)
  prove note.exchange.trimmed() == id
  prove every place, entry in ledger.history {
    if entry is :bill(bill) {
      (standing.get(bill.exchange.trimmed()) else []).has(Place(place))
        != cancelled_by.has(Place(place))
    }
  }

  prove every place, entry in ledger.history {
    if entry is :bill(bill) {
      cancelled_by.get(Place(place)) == next_note(history[place + 1..], bill.exchange)
    }
  } by {
    if entry is :bill(bill) {
      prove history[place + 1..] == ledger.history[place + 1..] + [:note(note)]
      next_note_after(ledger.history[place + 1..], :note(note), bill.exchange)
    }
  }
}

proof fn note_keeps_money(
  ledger: Ledger,
  id: ExchangeId,
  at: Int,
  note: CreditNote,
  carried: CarryOver,
) {
  require 0 <= at < ledger.standing_for(id).size, note.exchange.trimmed() == id

  spec before = ledger.standing_for(id)
  spec history = ledger.history + [:note(note)]

  require note.balance_credited == before[at].balance_due
  require carried.released.units
    == min(ledger.released_earlier(id).units + before[at].deposit_released.units, Int.max_value())

  claim has_two_spellings(history, id)
    or carried.released == before[at].released_earlier() + before[at].deposit_released
  claim accounts_for_money(history, id, before[..at] + before[at + 1..], carried)
  claim every other: ExchangeId {
    other == id
      or accounts_for_money(history, other, ledger.standing_for(other), ledger.carried.get(other))
  } by {
    unfold accounts_for_money(
      ledger.history,
      other,
      ledger.standing_for(other),
      ledger.carried.get(other),
    )
  }

  unfold accounts_for_money(ledger.history, id, before, ledger.carried.get(id))
  alone_with_one_spelling(ledger, id)
  prove every other: ExchangeId {
    if has_two_spellings(ledger.history, other) { has_two_spellings(history, other) }
  }

  prove before == before[..at] + [before[at]] + before[at + 1..]
}

// Says that these are a ledger's standing bills, and one more that's about to be added.
spec fn has_one_more(standing: ByExchange, ledger: Ledger, bill: Bill) -> Bool {
  id = bill.exchange.trimmed()
  standing.get(id) == (ledger.standing.get(id) else []) + [ledger.history.size]
    and every other: ExchangeId {
      other == id or standing.get(other) == ledger.standing.get(other)
    }
}

proof fn bill_is_listed(ledger: Ledger, bill: Bill, standing: ByExchange) {
  require has_one_more(standing, ledger, bill)
  claim every id: ExchangeId {
    bills_in(ledger.history + [:bill(bill)], standing.get(id) else [])
      == ledger.standing_for(id) + if id == bill.exchange.trimmed() { [bill] } else { [] }
  }

  standing_bills.stay_listed(ledger.history, ledger.standing, ledger.closed_by, :bill(bill))
}

proof fn bill_keeps_bills(ledger: Ledger, bill: Bill, standing: ByExchange) {
  require has_one_more(standing, ledger, bill)

  spec history = ledger.history + [:bill(bill)]
  claim accounts_for_bills(history, standing, ledger.cancelled_by)

  unfold accounts_for_bills(ledger.history, ledger.standing, ledger.cancelled_by)
  prove every place, entry in ledger.history {
    if entry is :bill(earlier) {
      ledger.cancelled_by.get(Place(place)) == next_note(history[place + 1..], earlier.exchange)
    }
  } by {
    if entry is :bill(earlier) {
      prove history[place + 1..] == ledger.history[place + 1..] + [:bill(bill)]
      next_note_after(ledger.history[place + 1..], :bill(bill), earlier.exchange)
    }
  }
}
