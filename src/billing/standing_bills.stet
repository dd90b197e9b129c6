// Keeps the ledger's standing bills by exchange and by core.
//
// Older releases took an invisible mark at the end of an id for a part of it, so they could bill an
// exchange or a core once for each spelling. Such bills are twins, and only their marks tell them
// from a bill that was entered twice. So a bill keeps its marks, and is listed under trimmed ids.

import ./bills { Bill }
import ./names { CoreId, ExchangeId }

// Each list is in the order issued, and only twins make one longer than one.
pub type ByExchange = Map<ExchangeId, List<Bill>>
pub type ByCore = Map<CoreId, List<ExchangeId>>

// Says that each bill is listed under its exchange, and that each core lists just the exchanges
// that it has closed.
pub spec fn are_listed(standing: ByExchange, closed_by: ByCore) -> Bool {
  opaque
  (every id, listed in standing {
    not listed.is_empty() and every bill in listed {
      bill.exchange.trimmed() == id
        and if bill.trimmed_core() is some(core) { (closed_by.get(core) else []).has(id) }
    }
  })
    and every core, closed in closed_by {
      not closed.is_empty() and every id in closed {
        any bill in standing.get(id) else [] { bill.trimmed_core() == core }
      }
    }
}

// Says that no two bills have exactly the same exchange or core.
pub spec fn repeat_no_id(standing: ByExchange) -> Bool {
  opaque
  every _, listed in standing {
    listed.all_distinct(bill => bill.exchange) and every _, others in standing {
      every bill in listed {
        every other in others {
          if bill.core is not none and bill.core == other.core { bill.exchange == other.exchange }
        }
      }
    }
  }
}

pub spec fn has_exchange(standing: ByExchange, id: ExchangeId) -> Bool {
  any bill in standing.get(id.trimmed()) else [] { bill.exchange == id }
}

pub spec fn has_core(standing: ByExchange, core: CoreId) -> Bool {
  any _, listed in standing {
    any bill in listed { bill.core == core }
  }
}

// Says whether a bill has this core, spelled this way.
pub fn has_exactly(standing: ByExchange, closed_by: ByCore, core: CoreId) -> Bool {
  proved require are_listed(standing, closed_by)
  claim result == has_core(standing, core)
  claim if result { closed_by.has(core.trimmed()) }

  prove every id, listed in standing {
    every bill in listed {
      if bill.core == core { (closed_by.get(core.trimmed()) else []).has(id) }
    }
  }

  closed = closed_by.get(core.trimmed()) else return false
  closed.any(id => standing[id].any(bill => bill.core == core))
}

pub fn add(edit standing: ByExchange, edit closed_by: ByCore, bill: Bill) {
  proved require are_listed(standing, closed_by), repeat_no_id(standing)
  proved require not has_exchange(standing, bill.exchange)
  proved require if bill.core is some(core) { not has_core(standing, core) }
  claim are_listed(standing, closed_by) and repeat_no_id(standing)
  claim every id: ExchangeId {
    standing.get(id)
      == if id == bill.exchange.trimmed() {
        some(((old standing).get(id) else []) + [bill])
      } else {
        (old standing).get(id)
      }
  }

  claim every core: CoreId {
    closed_by.get(core)
      == if core == bill.trimmed_core() {
        some(((old closed_by).get(core) else []) + [bill.exchange.trimmed()])
      } else {
        (old closed_by).get(core)
      }
  }

  claim if bill.core is none { identical(closed_by, old closed_by) }
  claim never panics

  id = bill.exchange.trimmed()
  if bill.trimmed_core() is some(core) { closed_by.get_or_insert(core, []).push(id) }
  standing.get_or_insert(id, []).push(bill)
}

// Takes out the bill at this place in an exchange's list.
pub fn remove(edit standing: ByExchange, edit closed_by: ByCore, id: ExchangeId, at: Int) -> Bill {
  proved require are_listed(standing, closed_by), repeat_no_id(standing)
  proved require standing.has(id), 0 <= at < standing[id].size

  spec before = (old standing)[id]
  claim are_listed(standing, closed_by) and repeat_no_id(standing)
  claim result == before[at] and result.exchange.trimmed() == id
  claim (standing.get(id) else []) == before[..at] + before[at + 1..]
  claim standing.has(id) == (before.size > 1)
  claim every other: ExchangeId {
    other == id or standing.get(other) == (old standing).get(other)
  }

  claim never panics

  var left = standing.swap_remove(id) else never
  bill = left.remove(at)
  spec rest = left
  prove every twin in rest { before.has(twin) }
  prove every each in before { each == bill or rest.has(each) }
  if bill.trimmed_core() is some(core) and not left.any(twin => twin.trimmed_core() == core) {
    unlist(edit closed_by, core, id)
  }

  if not left.is_empty() { standing[id] = left }
  prove every core: CoreId {
    every other: ExchangeId {
      (closed_by.get(core) else []).has(other)
        == if other == id {
          any twin in rest { twin.trimmed_core() == core }
        } else {
          ((old closed_by).get(core) else []).has(other)
        }
    }
  }

  // These two steps keep the proof of `are_listed` quick.
  prove every other, listed in standing {
    every each in listed {
      if each.trimmed_core() is some(core) { (closed_by.get(core) else []).has(other) }
    }
  }

  prove every core, closed in closed_by {
    every other in closed {
      any each in standing.get(other) else [] { each.trimmed_core() == core }
    }
  }

  bill
}

fn unlist(edit closed_by: ByCore, core: CoreId, id: ExchangeId) {
  proved require closed_by.has(core), every _, closed in closed_by { not closed.is_empty() }
  claim every _, closed in closed_by { not closed.is_empty() }
  claim every other: CoreId {
    other == core or closed_by.get(other) == (old closed_by).get(other)
  }

  claim every each: ExchangeId {
    (closed_by.get(core) else []).has(each) == (each != id and (old closed_by)[core].has(each))
  }

  closed = closed_by[core].filter(each => each != id)
  if closed.is_empty() { closed_by.swap_remove(core) } else { closed_by[core] = closed }
}
