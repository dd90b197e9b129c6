// The bills issued so far. It's what stops a later run from billing an exchange or using a core
// again.

import ./bills { Bill }
import ./names { CoreId, ExchangeId }

pub type Ledger {
  pub readonly bills: Map<ExchangeId, Bill>,  // in the order that they were issued
  pub readonly closed_by: Map<CoreId, ExchangeId>,
}
  claim every id, bill in @bills { bill.exchange == id }
  claim every id, bill in @bills {
    if bill.core is some(core) { @closed_by.get(core) == id }
  }
  claim every core, id in @closed_by { @bills.get(id) is some(bill) and bill.core == core }

pub type Conflict = billed_twice(ExchangeId) | used_twice(CoreId)

pub Conflict is Shown {
  fn text(self) -> LogLine {
    match self {
      :billed_twice(id) => "exchange {id} is billed twice"
      :used_twice(id) => "core {id} closes two exchanges"
    }
  }
}

pub fn Ledger.new() -> Ledger { Ledger { bills: Map(), closed_by: Map() } }

// Rebuilds a ledger from the bills that an earlier run left.
pub fn Ledger.of(take issued: List<Bill>) -> Ledger {
  claim if succeeds { identical(result.bills.values(), old issued) }

  var ledger = Ledger.new()
  for bill in take issued { ledger.record(bill) }
  ledger
}

pub fn Ledger.record(edit self, take bill: Bill) {
  claim fails
    == ((old @bills).has(bill.exchange) or (bill.core is some(core) and (old @closed_by).has(core)))
  claim if succeeds { @bills.get(bill.exchange) == bill } else { identical(self, old self) }
  claim if succeeds { identical(@bills.values(), (old @bills).values() + [bill]) }

  // A bill is final.
  claim every id, earlier in old @bills { @bills.get(id) == earlier }
  claim every id, _ in @bills { id == bill.exchange or (old @bills).has(id) }

  if @bills.has(bill.exchange) { fail Conflict.billed_twice(bill.exchange) }
  if bill.core is some(core) {
    if @closed_by.has(core) { fail Conflict.used_twice(core) }
    @closed_by[core] = bill.exchange
  }

  @bills[bill.exchange] = bill
}

pub proof fn one_core_closes_one_exchange(
  ledger: Ledger,
  a: ExchangeId,
  b: ExchangeId,
  core: CoreId,
) {
  require ledger.bills.get(a) is some(bill) and bill.core == core
  require ledger.bills.get(b) is some(bill) and bill.core == core

  claim a == b
}
