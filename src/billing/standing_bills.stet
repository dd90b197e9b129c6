// Keeps track of where the standing bills are in a ledger's history, by exchange and by core.
//
// Older releases took an invisible mark at the end of an id for a part of it, so they could bill an
// exchange or a core once for each spelling. Such bills are twins, and only their marks tell them
// from a bill that was entered twice. So a bill keeps its marks, and is listed under trimmed ids.

import ./bills { Bill }
import ./ledgers { Entry, Place }
import ./names { CoreId, ExchangeId }

// Each list is in the order issued, and only twins make one longer than one.
pub type ByExchange = Map<ExchangeId, List<Place>>
pub type ByCore = Map<CoreId, List<ExchangeId>>

pub spec fn bill_in(history: [Entry], place: Place) -> Bill? {
  if history.get(place) is some(:bill(bill)) { bill } else { none }
}

pub spec fn bills_in(history: [Entry], places: [Place]) -> [Bill] {
  opaque

  claim if every place in places { bill_in(history, place) is not none } {
    result.size == places.size
      and every at, place in places { bill_in(history, place) == result[at] }
  }

  last = places.last() else return []
  bills_in(history, places[..places.size - 1])
    + if bill_in(history, last) is some(bill) { [bill] } else { [] }
}

// Says that each place has a bill that's listed under its exchange, and that each core lists just
// the exchanges that it has closed.
pub spec fn are_listed(history: [Entry], standing: ByExchange, closed_by: ByCore) -> Bool {
  opaque
  (every id, places in standing {
    not places.is_empty() and every place in places {
      bill_in(history, place) is some(bill)
        and bill.exchange.trimmed() == id
        and if bill.trimmed_core() is some(core) { (closed_by.get(core) else []).has(id) }
    }
  })
    and every core, closed in closed_by {
      not closed.is_empty() and every id in closed {
        any place in standing.get(id) else [] { bill_in(history, place)?.trimmed_core() == core }
      }
    }
}

// Says that no two bills have exactly the same exchange or core.
pub spec fn repeat_no_id(history: [Entry], standing: ByExchange) -> Bool {
  opaque
  every _, places in standing {
    places.all_distinct(place => place) and every _, others in standing {
      every place in places {
        every other in others {
          if bill_in(history, place) is some(a)
              and bill_in(history, other) is some(b)
              and place != other {
            a.exchange != b.exchange and (a.core is none or a.core != b.core)
          }
        }
      }
    }
  }
}

// These two say that a bill has this id, spelled this way, with just these marks.
pub spec fn has_exact_exchange(history: [Entry], standing: ByExchange, id: ExchangeId) -> Bool {
  any place in standing.get(id.trimmed()) else [] { bill_in(history, place)?.exchange == id }
}

pub spec fn has_exact_core(history: [Entry], standing: ByExchange, core: CoreId) -> Bool {
  any _, places in standing {
    any place in places { bill_in(history, place)?.core == core }
  }
}

pub fn bill_at(history: [Entry], place: Place) -> read Bill {
  proved require bill_in(history, place) is not none
  claim bill_in(history, place) == result
  claim never panics

  :bill(bill) = history[place] else never
  bill
}

// Says whether a bill has this core, spelled this way.
pub fn is_exact_core_listed(
  history: [Entry],
  standing: ByExchange,
  closed_by: ByCore,
  core: CoreId,
) -> Bool {
  proved require are_listed(history, standing, closed_by)
  claim result == has_exact_core(history, standing, core)
  claim if result { closed_by.has(core.trimmed()) }

  prove every id, places in standing {
    every place in places {
      if bill_in(history, place)?.core == core { (closed_by.get(core.trimmed()) else []).has(id) }
    }
  }

  closed = closed_by.get(core.trimmed()) else return false
  for done, id in closed {
    invariant every earlier in closed[..done] {
      every place in standing.get(earlier) else [] { bill_in(history, place)?.core != core }
    }

    if standing[id].any(place => bill_at(history, place).core == core) { return true }
  }

  false
}

// Lists the bill that's about to be added to this history.
pub fn add(history: [Entry], edit standing: ByExchange, edit closed_by: ByCore, bill: Bill) {
  proved require are_listed(history, standing, closed_by), repeat_no_id(history, standing)
  proved require not has_exact_exchange(history, standing, bill.exchange)
  proved require if bill.core is some(core) { not has_exact_core(history, standing, core) }

  spec longer = history + [:bill(bill)]
  claim are_listed(longer, standing, closed_by) and repeat_no_id(longer, standing)
  claim every id: ExchangeId {
    standing.get(id)
      == if id == bill.exchange.trimmed() {
        some(((old standing).get(id) else []) + [history.size])
      } else {
        (old standing).get(id)
      }
  }

  claim every core: CoreId {
    closed_by.get(core)
      == if core == bill.trimmed_core() {
        some(((old closed_by).get(core) else []) + [bill.exchange.trimmed()])
      } else {
        (old closed_by).get(core)
      }
  }

  claim if bill.core is none { identical(closed_by, old closed_by) }
  claim never panics

  proof stay_listed(history, standing, closed_by, :bill(bill))
  id = bill.exchange.trimmed()
  if bill.trimmed_core() is some(core) { closed_by.get_or_insert(core, []).push(id) }
  standing.get_or_insert(id, []).push(history.size)
}

// Takes out the bill at this position in an exchange's list, and returns its place in the history.
pub fn remove(
  history: [Entry],
  edit standing: ByExchange,
  edit closed_by: ByCore,
  id: ExchangeId,
  at: Int,
) -> Place {
  proved require are_listed(history, standing, closed_by), repeat_no_id(history, standing)
  proved require standing.has(id), 0 <= at < standing[id].size

  spec before = (old standing)[id]
  claim are_listed(history, standing, closed_by) and repeat_no_id(history, standing)
  claim result == before[at] and bill_in(history, result)?.exchange.trimmed() == id
  claim (standing.get(id) else []) == before[..at] + before[at + 1..]
  claim standing.has(id) == (before.size > 1)
  claim every other: ExchangeId {
    other == id or standing.get(other) == (old standing).get(other)
  }

  claim never panics

  var left = standing.swap_remove(id) else never
  place = left.remove(at)
  spec rest = left
  prove every twin in rest { before.has(twin) }
  prove every each in before { each == place or rest.has(each) }
  if bill_at(history, place).trimmed_core() is some(core)
      and not left.any(twin => bill_at(history, twin).trimmed_core() == core) {
    unlist(edit closed_by, core, id)
  }

  if not left.is_empty() { standing[id] = left }
  prove every core: CoreId {
    every other: ExchangeId {
      (closed_by.get(core) else []).has(other)
        == if other == id {
          any twin in rest { bill_in(history, twin)?.trimmed_core() == core }
        } else {
          ((old closed_by).get(core) else []).has(other)
        }
    }
  }

  // The rest of these steps show that `are_listed` still holds.
  prove every other, places in standing {
    every each in places {
      if bill_in(history, each)?.trimmed_core() is some(core) {
        (closed_by.get(core) else []).has(other)
      }
    }
  }

  prove every core, closed in old closed_by {
    every other in closed {
      any each in (old standing).get(other) else [] {
        bill_in(history, each)?.trimmed_core() == core
      }
    }
  }

  prove (standing.get(id) else []) == rest
  prove every core, closed in closed_by {
    every other in closed {
      any each in standing.get(other) else [] { bill_in(history, each)?.trimmed_core() == core }
    }
  }

  place
}

fn unlist(edit closed_by: ByCore, core: CoreId, id: ExchangeId) {
  proved require closed_by.has(core), every _, closed in closed_by { not closed.is_empty() }
  claim every _, closed in closed_by { not closed.is_empty() }
  claim every other: CoreId {
    other == core or closed_by.get(other) == (old closed_by).get(other)
  }

  claim every each: ExchangeId {
    (closed_by.get(core) else []).has(each) == (each != id and (old closed_by)[core].has(each))
  }

  closed = closed_by[core].filter(each => each != id)
  if closed.is_empty() { closed_by.swap_remove(core) } else { closed_by[core] = closed }
}

// A new entry moves none of the bills that are listed.
pub proof fn stay_listed(history: [Entry], standing: ByExchange, closed_by: ByCore, entry: Entry) {
  require are_listed(history, standing, closed_by), repeat_no_id(history, standing)
  claim are_listed(history + [entry], standing, closed_by)
    and repeat_no_id(history + [entry], standing)
  claim every id: ExchangeId {
    bills_in(history + [entry], standing.get(id) else [])
      == bills_in(history, standing.get(id) else [])
  }
}
