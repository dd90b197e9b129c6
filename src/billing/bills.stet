// The final bill for an exchange: its charges, limited by the outright price, and its deposit.

import json { Json }
import time { Date }
import ./charges { Charge, Reason }
import ./cores { Core, Inspection }
import ./eligibility
import ./exchanges { Exchange }
import ./money { Money }
import ./names { CoreId, ExchangeId, Name, NoteNumber }

// `billed` is less than `assessed` only where the rest would have passed the outright price.
pub data Line { reason: Reason, assessed: Money, billed: Money } where billed <= assessed

// What an exchange's cancelled bills leave to its next: the latest of their credit notes, and all
// that they released.
pub data CarryOver { note: NoteNumber, released: Money }

pub type Bill {
  pub readonly exchange: ExchangeId,
  pub readonly customer: Name,
  pub readonly core: CoreId?,  // none if the part is billed outright
  pub readonly issued: Date,
  pub readonly exchange_price: Money,  // paid at the sale
  pub readonly outright_price: Money,
  pub readonly lines: List<Line>,
  pub readonly total: Money,  // the exchange price and the lines
  pub readonly after_credit_note: NoteNumber?,
  pub readonly deposit_released_earlier: Money?,
  pub readonly deposit: Money,  // what's held, which is the contract's less any released earlier
  pub readonly deposit_released: Money,
  pub readonly balance_due: Money,  // what the deposit didn't cover
}
  claim @total <= @outright_price
  claim @total == @exchange_price + @lines.sum(line => line.billed)

  // Once the deposit is released and the balance is paid, the airline has paid just the total.
  claim @exchange_price + @deposit - @deposit_released + @balance_due == @total

  // Nobody is asked for money while some of their deposit is left, or given back more than it.
  claim @deposit_released == 0 or @balance_due == 0
  claim @deposit_released <= @deposit

  // A bill shows an earlier release just when it follows a note. With what's held, that makes up
  // the contract's deposit.
  claim (@after_credit_note is none) == (@deposit_released_earlier is none)
  claim if @deposit_released_earlier is some(earlier) {
    earlier.units <= Int.max_value() - @deposit.units
  }

  // A bill has no core just when it's an outright bill. One that lost its core would free it to
  // close another exchange.
  claim if @core is none {
    @total == @outright_price
      and @lines is [line]
      and line.reason is :no_core | :on_request
      and line.assessed == line.billed
  }
  claim if @core is not none {
    every line in @lines { line.reason is not :no_core | :on_request }
  }

pub Bill is Json

// Says that a bill is for this contract, and has its prices and its deposit.
pub spec fn is_for(bill: Bill, exchange: Exchange) -> Bool {
  bill.exchange == exchange.id
    and bill.customer == exchange.customer
    and bill.exchange_price == exchange.exchange_price
    and bill.outright_price == exchange.outright_price
    and bill.contract_deposit() == exchange.deposit
}

// The charges that a bill's lines show, before the outright price limits them.
pub spec fn assessed_charges(bill: Bill) -> [Charge] {
  bill.lines.map(line => Charge { reason: line.reason, amount: line.assessed })
}

// Says that each line is billed in full, or for all that the earlier ones left under the limit.
pub spec fn is_cut_in_order(bill: Bill) -> Bool {
  opaque
  every at, line in bill.lines {
    billed_so_far = bill.exchange_price.units + bill.lines[..at].sum(each => each.billed.units)
    line.billed.units == min(line.assessed.units, bill.outright_price.units - billed_so_far)
  }
}

// Says that a bill's lines and its total are what the contract charges for this core.
pub spec fn is_priced_for_core(
  bill: Bill,
  exchange: Exchange,
  received: Date,
  inspection: Inspection,
) -> Bool {
  owed = charges.cents_owed(exchange, received, inspection)
  bill.total.units == min(exchange.exchange_price.units + owed, exchange.outright_price.units)
    and charges.total_cents(assessed_charges(bill)) == owed
    and charges.are_owed(assessed_charges(bill), exchange, received, inspection)
    and is_cut_in_order(bill)
}

// Says that a bill is for the outright price, with one line for all that's above the exchange
// price.
pub spec fn is_priced_outright(bill: Bill, exchange: Exchange, reason: Reason) -> Bool {
  bill.total == exchange.outright_price
    and bill.lines is [line]
    and line.reason == reason
    and line.assessed == line.billed
}

// Says that a bill adds nothing to the exchange price, and gives back all of the deposit that
// hasn't come back already.
pub spec fn costs_nothing_more(bill: Bill, exchange: Exchange) -> Bool {
  bill.released_earlier() + bill.deposit_released == exchange.deposit and bill.balance_due == 0
}

// Bills an exchange that this core closes. Fails with the reason if it may not.
pub fn for_core(
  exchange: Exchange,
  core: Core,
  inspection: Inspection,
  issued: Date,
  carried: CarryOver? = none,
) -> Bill {
  require (carried?.released else 0) <= exchange.deposit
  claim succeeds
    == (eligibility.is_delivered_for(exchange, core)
      and eligibility.is_acceptable(exchange, inspection))
  claim if succeeds {
    is_for(result, exchange) and result.core == core.id and result.issued == issued
  }

  claim if succeeds { result.carried_over() == carried }
  claim if succeeds {
    is_priced_for_core(result, exchange, core.received, inspection)
  }

  claim if succeeds and charges.keeps_promises(exchange, core.received, inspection) {
    costs_nothing_more(result, exchange)
  }

  if eligibility.refusal(exchange, core, inspection) is some(reason) { fail reason }
  draw_up(exchange, core.id, charges.assess(exchange, core.received, inspection), issued, carried)
}

// Bills an exchange that no core closes, as if the part had been bought outright.
pub fn outright(
  exchange: Exchange,
  issued: Date,
  carried: CarryOver? = none,
  reason: Reason = :no_core,
) -> Bill {
  require (carried?.released else 0) <= exchange.deposit, reason is :no_core | :on_request
  claim is_for(result, exchange) and result.core is none and result.issued == issued
  claim result.carried_over() == carried
  claim is_priced_outright(result, exchange, reason)

  amount = exchange.outright_price - exchange.exchange_price
  draw_up(exchange, none, [Charge { reason, amount }], issued, carried)
}

fn draw_up(
  exchange: Exchange,
  core: CoreId?,
  assessed: [Charge],
  issued: Date,
  carried: CarryOver?,
) -> Bill {
  proved require (carried?.released else 0) <= exchange.deposit
  proved require if core is none {
    assessed is [charge]
      and charge.reason is :no_core | :on_request
      and charge.amount == exchange.outright_price - exchange.exchange_price
  } else {
    every charge in assessed { charge.reason is not :no_core | :on_request }
  }

  claim is_for(result, exchange) and result.core == core and result.issued == issued
  claim result.carried_over() == carried
  claim assessed_charges(result) == assessed
  claim is_cut_in_order(result)
  claim result.total
    == min(exchange.exchange_price + assessed.sum(charge => charge.amount), exchange.outright_price)

  var lines = List<Line>(), total = exchange.exchange_price
  for charge in assessed {
    billed = min(charge.amount, exchange.outright_price - total)
    lines.push(Line { reason: charge.reason, assessed: charge.amount, billed })
    total += billed
  }

  owed = total - exchange.exchange_price
  held = exchange.deposit - (carried?.released else 0)
  from_deposit = min(owed, held)
  Bill {
    exchange: exchange.id,
    customer: exchange.customer,
    core,
    issued,
    exchange_price: exchange.exchange_price,
    outright_price: exchange.outright_price,
    lines,
    total,
    after_credit_note: carried?.note,
    deposit_released_earlier: carried?.released,
    deposit: held,
    deposit_released: held - from_deposit,
    balance_due: owed - from_deposit,
  }
}

pub fn Bill.with_trimmed_ids(self) -> Bill {
  Bill { ..self, exchange: @exchange.trimmed(), core: @trimmed_core() }
}

pub fn Bill.trimmed_core(self) -> CoreId? { (try @core).trimmed() }

// What the bill adds to the exchange price.
pub fn Bill.surcharge(self) -> Money { @total - @exchange_price }

pub fn Bill.carried_over(self) -> CarryOver? {
  CarryOver { note: try @after_credit_note, released: try @deposit_released_earlier }
}

pub fn Bill.released_earlier(self) -> Money { @deposit_released_earlier else 0 }

pub fn Bill.contract_deposit(self) -> Money { @released_earlier() + @deposit }
