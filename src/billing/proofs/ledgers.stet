// Lemmas about the ledger's own claims.

part of ledgers

proof fn alone_without_marks(ledger: Ledger, id: ExchangeId) {
  require ledger.is_exchange_billed(id)
  claim if not has_mark(ledger.history, id) {
    ledger.standing[id] is [only]
      and only.exchange == id
      and only.with_trimmed_ids() == ledger.standing_bill(id)
  }

  standing = ledger.standing[id]
  if not has_mark(ledger.history, id) {
    prove every bill in standing { bill.exchange == id }
    prove standing[0].exchange == standing[standing.size - 1].exchange
  }
}

proof fn bill_keeps_money(ledger: Ledger, bill: Bill) {
  require not standing_bills.has_exchange(ledger.standing, bill.exchange)
  require bill.exchange.trimmed() != bill.exchange
    or has_mark(ledger.history, bill.exchange)
    or bill.carried_over() == ledger.carried.get(bill.exchange)

  spec history = ledger.history + [:bill(bill)]
  claim every id: ExchangeId {
    listed = ledger.standing.get(id) else []
    accounts_for_money(
      history,
      id,
      if id == bill.exchange.trimmed() { listed + [bill] } else { listed },
      ledger.carried.get(id),
    )
  } by {
    listed = ledger.standing.get(id) else []
    unfold accounts_for_money(ledger.history, id, listed, ledger.carried.get(id))
    prove if has_mark(ledger.history, id) { has_mark(history, id) }
    if id == bill.exchange.trimmed() {
      prove all_released(history, id)
        == all_released(ledger.history, id) + bill.deposit_released.units
      if not has_mark(history, id) {
        prove history[history.size - 1] == :bill(bill)
        prove bill.exchange == id
        if ledger.is_exchange_billed(id) { alone_without_marks(ledger, id) }
        prove listed.is_empty()
      }
    }
  }
}

proof fn note_keeps_bills(
  ledger: Ledger,
  id: ExchangeId,
  at: Int,
  note: CreditNote,
  standing: ByExchange,
) {
  require ledger.standing.has(id), 0 <= at < ledger.standing[id].size, note.exchange.trimmed() == id

  spec before = ledger.standing[id]

  require (standing.get(id) else []) == before[..at] + before[at + 1..]
  require every other: ExchangeId {
    other == id or standing.get(other) == ledger.standing.get(other)
  }

  claim accounts_for_bills(
    ledger.history + [:note(note)],
    standing,
    ledger.cancelled + [before[at]],
  )

  unfold accounts_for_bills(ledger.history, ledger.standing, ledger.cancelled)
  prove every other, listed in standing {
    every bill in listed { ledger.standing[other].has(bill) }
  }

  prove every _, listed in standing {
    every bill in listed { ledger.history.has(:bill(bill)) }
  }

  prove every entry in ledger.history {
    if entry is :bill(bill) {
      (standing.get(bill.exchange.trimmed()) else []).has(bill)
        or bill == before[at]
        or ledger.cancelled.has(bill)
    }
  }
}

proof fn note_keeps_money(
  ledger: Ledger,
  id: ExchangeId,
  at: Int,
  note: CreditNote,
  carried: CarryOver,
) {
  require ledger.standing.has(id), 0 <= at < ledger.standing[id].size, note.exchange.trimmed() == id

  spec before = ledger.standing[id]
  spec history = ledger.history + [:note(note)]

  require note.balance_credited == before[at].balance_due
  require carried.released.units
    == min(ledger.released_earlier(id).units + before[at].deposit_released.units, Int.max_value())

  claim has_mark(history, id)
    or carried.released == before[at].released_earlier() + before[at].deposit_released
  claim accounts_for_money(history, id, before[..at] + before[at + 1..], carried)
  claim every other: ExchangeId {
    other == id
      or accounts_for_money(
        history,
        other,
        ledger.standing.get(other) else [],
        ledger.carried.get(other),
      )
  } by {
    unfold accounts_for_money(
      ledger.history,
      other,
      ledger.standing.get(other) else [],
      ledger.carried.get(other),
    )
  }

  unfold accounts_for_money(ledger.history, id, before, ledger.carried.get(id))
  alone_without_marks(ledger, id)
  prove every other: ExchangeId {
    if has_mark(ledger.history, other) { has_mark(history, other) }
  }

  prove before == before[..at] + [before[at]] + before[at + 1..]
}

proof fn bill_keeps_bills(ledger: Ledger, bill: Bill, standing: ByExchange) {
  spec id = bill.exchange.trimmed()

  require standing.get(id) == (ledger.standing.get(id) else []) + [bill]
  require every other: ExchangeId {
    other == id or standing.get(other) == ledger.standing.get(other)
  }

  claim accounts_for_bills(ledger.history + [:bill(bill)], standing, ledger.cancelled)

  unfold accounts_for_bills(ledger.history, ledger.standing, ledger.cancelled)
  prove every _, listed in standing {
    every each in listed { each == bill or ledger.history.has(:bill(each)) }
  }
}
