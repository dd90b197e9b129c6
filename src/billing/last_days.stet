// How late the book may date an exchange or a core that has been billed. One that's dated later
// must be another with the same id. A credit note moves that day on, since the bill that it cancels
// may have been issued on a wrong date.

import time { Date }
import ./bills { Bill }
import ./ledgers { Entry, Ledger }
import ./names { CoreId, ExchangeId }

pub type Id = exchange(ExchangeId) | core(CoreId)

pub spec fn is_bill_with(entry: Entry, id: Id) -> Bool {
  entry is :bill(bill) and match id {
    :exchange(exchange) => bill.exchange.trimmed() == exchange
    :core(core) => bill.trimmed_core() == core
  }
}

// The day of the last bill that has this id, or of the note that cancelled it, if that's later.
pub spec fn last_day(history: [Entry], id: Id) -> Date? {
  at = try history.find_last_where(entry => is_bill_with(entry, id))
  :bill(bill) = history[at] else return none
  max(bill.issued, ledgers.next_note(history[at + 1..], bill.exchange)?.issued else bill.issued)
}

pub fn by_id(ledger: Ledger) -> Map<Id, Date> {
  claim every id: Id { result.get(id) == last_day(ledger.history, id) }
  claim never panics

  var days = Map<Id, Date>()
  for place, entry in reverse ledger.history {
    invariant every id: Id { days.get(id) == last_day(ledger.history[place..], id) }

    :bill(bill) = entry else continue
    day = max(bill.issued, ledger.cancelled_by.get(place)?.issued else bill.issued)
    _ = days.get_or_insert(:exchange(bill.exchange.trimmed()), day)
    if bill.trimmed_core() is some(core) { _ = days.get_or_insert(:core(core), day) }
  }

  days
}

// New bills change the last days only of their own ids.
pub proof fn after_more_bills(history: [Entry], issued: [Bill], id: Id) {
  spec day = last_day(history + issued.map(bill => Entry.bill(bill)), id)
  claim day == last_day(history, id)
    or any bill in issued { is_bill_with(:bill(bill), id) and day == bill.issued }
}
