// The final bill for an exchange: its charges, limited by the outright price, and its deposit.

import json { Json }
import time { Date }
import ./charges { Charge, Reason }
import ./cores { Core, Inspection }
import ./eligibility
import ./exchanges { Exchange }
import ./money { Money }
import ./names { CoreId, ExchangeId, Name }

// `billed` is less than `assessed` only where the rest would have passed the outright price.
pub data Line { reason: Reason, assessed: Money, billed: Money } where billed <= assessed

pub type Bill {
  pub readonly exchange: ExchangeId,
  pub readonly customer: Name,
  pub readonly core: CoreId?,  // none if the part is billed outright
  pub readonly issued: Date,
  pub readonly exchange_price: Money,  // paid at the sale
  pub readonly outright_price: Money,
  pub readonly lines: List<Line>,
  pub readonly total: Money,  // the exchange price and the lines
  pub readonly deposit: Money,
  pub readonly deposit_released: Money,
  pub readonly balance_due: Money,  // what the deposit didn't cover
}
  claim @total <= @outright_price
  claim @total == @exchange_price + @lines.sum(line => line.billed)

  // Once the deposit is released and the balance is paid, the airline has paid just the total.
  claim @exchange_price + @deposit - @deposit_released + @balance_due == @total

  // Nobody is asked for money while some of their deposit is left, or given back more than it.
  claim @deposit_released == 0 or @balance_due == 0
  claim @deposit_released <= @deposit

  // A bill has no core just when it's an outright bill. One that lost its core would free it to
  // close another exchange.
  claim if @core is none {
    @total == @outright_price
      and @lines is [line]
      and line.reason is :no_core
      and line.assessed == line.billed
  }
  claim if @core is not none {
    every line in @lines { line.reason is not :no_core }
  }

pub Bill is Json

// Says that a bill is for this contract, and has its prices and its deposit.
pub spec fn is_for(bill: Bill, exchange: Exchange) -> Bool {
  bill.exchange == exchange.id
    and bill.customer == exchange.customer
    and bill.exchange_price == exchange.exchange_price
    and bill.outright_price == exchange.outright_price
    and bill.deposit == exchange.deposit
}

// The charges that a bill's lines show, before the outright price limits them.
pub spec fn assessed_charges(bill: Bill) -> [Charge] {
  bill.lines.map(line => Charge { reason: line.reason, amount: line.assessed })
}

// Says that each line is billed in full, or for all that the earlier ones left under the limit.
pub spec fn is_cut_in_order(bill: Bill) -> Bool {
  opaque
  every at, line in bill.lines {
    billed_so_far = bill.exchange_price.units + bill.lines[..at].sum(each => each.billed.units)
    line.billed.units == min(line.assessed.units, bill.outright_price.units - billed_so_far)
  }
}

// Says that a bill's lines and its total are what the contract charges for this core.
pub spec fn is_priced_for_core(
  bill: Bill,
  exchange: Exchange,
  received: Date,
  inspection: Inspection,
) -> Bool {
  owed = charges.cents_owed(exchange, received, inspection)
  bill.total.units == min(exchange.exchange_price.units + owed, exchange.outright_price.units)
    and charges.total_cents(assessed_charges(bill)) == owed
    and charges.are_owed(assessed_charges(bill), exchange, received, inspection)
    and is_cut_in_order(bill)
}

// Says that a bill is for the outright price, with one line for all that's above the exchange
// price.
pub spec fn is_priced_outright(bill: Bill, exchange: Exchange) -> Bool {
  bill.total == exchange.outright_price
    and bill.lines is [line]
    and line.reason is :no_core
    and line.assessed == line.billed
}

// Says that a bill adds nothing to the exchange price, and gives the whole deposit back.
pub spec fn costs_nothing_more(bill: Bill, exchange: Exchange) -> Bool {
  bill.deposit_released == exchange.deposit and bill.balance_due == 0
}

// Bills an exchange that this core closes. Fails with the reason if it may not.
pub fn for_core(exchange: Exchange, core: Core, inspection: Inspection, issued: Date) -> Bill {
  claim succeeds
    == (eligibility.is_delivered_for(exchange, core)
      and eligibility.is_acceptable(exchange, inspection))
  claim if succeeds {
    is_for(result, exchange) and result.core == core.id and result.issued == issued
  }

  claim if succeeds {
    is_priced_for_core(result, exchange, core.received, inspection)
  }

  claim if succeeds and charges.keeps_promises(exchange, core.received, inspection) {
    costs_nothing_more(result, exchange)
  }

  if eligibility.refusal(exchange, core, inspection) is some(reason) { fail reason }
  draw_up(exchange, core.id, charges.assess(exchange, core.received, inspection), issued)
}

// Bills an exchange that no core closes, as if the part had been bought outright.
pub fn outright(exchange: Exchange, issued: Date) -> Bill {
  claim is_for(result, exchange) and result.core is none and result.issued == issued
  claim is_priced_outright(result, exchange)

  amount = exchange.outright_price - exchange.exchange_price
  draw_up(exchange, none, [Charge { reason: :no_core, amount }], issued)
}

fn draw_up(exchange: Exchange, core: CoreId?, assessed: [Charge], issued: Date) -> Bill {
  proved require if core is none {
    assessed is [charge]
      and charge.reason is :no_core
      and charge.amount == exchange.outright_price - exchange.exchange_price
  } else {
    every charge in assessed { charge.reason is not :no_core }
  }

  claim is_for(result, exchange) and result.core == core and result.issued == issued
  claim assessed_charges(result) == assessed
  claim is_cut_in_order(result)
  claim result.total
    == min(exchange.exchange_price + assessed.sum(charge => charge.amount), exchange.outright_price)

  var lines = List<Line>(), total = exchange.exchange_price
  for charge in assessed {
    billed = min(charge.amount, exchange.outright_price - total)
    lines.push(Line { reason: charge.reason, assessed: charge.amount, billed })
    total += billed
  }

  owed = total - exchange.exchange_price
  from_deposit = min(owed, exchange.deposit)
  Bill {
    exchange: exchange.id,
    customer: exchange.customer,
    core,
    issued,
    exchange_price: exchange.exchange_price,
    outright_price: exchange.outright_price,
    lines,
    total,
    deposit: exchange.deposit,
    deposit_released: exchange.deposit - from_deposit,
    balance_due: owed - from_deposit,
  }
}

// A saved bill may have an id with an invisible character at one end, which a book can't. It has to
// match the book's id without that, or its exchange would be billed again.
pub fn Bill.with_trimmed_ids(take self) -> Bill {
  @exchange = ExchangeId.of(names.trim(Str(@exchange))) else @exchange
  if @core is some(id) { @core = CoreId.of(names.trim(Str(id))) else id }
  self
}

// What the bill adds to the exchange price.
pub fn Bill.surcharge(self) -> Money { @total - @exchange_price }
