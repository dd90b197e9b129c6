// The final bill for an exchange: its charges, limited by the outright price, and its deposit.

import json { Json }
import time { Date }
import ./charges { Charge, Reason }
import ./cores { Core, Inspection }
import ./eligibility
import ./exchanges { Exchange }
import ./money { Money }
import ./names { CoreId, ExchangeId, Name }

// `billed` is less than `assessed` only where the rest would have passed the outright price.
pub data Line { reason: Reason, assessed: Money, billed: Money } where billed <= assessed

pub type Bill {
  pub readonly exchange: ExchangeId,
  pub readonly customer: Name,
  pub readonly core: CoreId?,  // none if the part is billed outright
  pub readonly issued: Date,
  pub readonly exchange_price: Money,  // paid at the sale
  pub readonly outright_price: Money,
  pub readonly lines: List<Line>,
  pub readonly total: Money,  // the exchange price and the lines
  pub readonly deposit: Money,
  pub readonly deposit_released: Money,
  pub readonly balance_due: Money,  // what the deposit didn't cover
}
  claim @total <= @outright_price
  claim @total == @exchange_price + @lines.sum(line => line.billed)

  // Once the deposit is released and the balance is paid, the airline has paid just the total.
  claim @exchange_price + @deposit - @deposit_released + @balance_due == @total

  // Nobody is asked for money while some of their deposit is left, or given back more than it.
  claim @deposit_released == 0 or @balance_due == 0
  claim @deposit_released <= @deposit

pub Bill is Json

// Says that a bill is for this contract, and has its prices and its deposit.
pub spec fn is_for(bill: Bill, exchange: Exchange) -> Bool {
  bill.exchange == exchange.id
    and bill.customer == exchange.customer
    and bill.exchange_price == exchange.exchange_price
    and bill.outright_price == exchange.outright_price
    and bill.deposit == exchange.deposit
}

// Bills an exchange that this core closes. Fails with the reason if it may not.
pub fn for_core(exchange: Exchange, core: Core, inspection: Inspection, issued: Date) -> Bill {
  claim succeeds
    == (eligibility.is_delivered_for(exchange, core)
      and eligibility.is_acceptable(exchange, inspection))
  claim if succeeds { is_for(result, exchange) and result.core == core.id }
  claim if succeeds and charges.keeps_promises(exchange, core.received, inspection) {
    result.deposit_released == exchange.deposit and result.balance_due == 0
  }

  if eligibility.refusal(exchange, core, inspection) is some(reason) { fail reason }
  draw_up(exchange, core.id, charges.assess(exchange, core.received, inspection), issued)
}

// Bills an exchange that no core closes, as if the part had been bought outright.
pub fn outright(exchange: Exchange, issued: Date) -> Bill {
  claim is_for(result, exchange) and result.core is none
  claim result.total == exchange.outright_price

  amount = exchange.outright_price - exchange.exchange_price
  draw_up(exchange, none, [Charge { reason: :no_core, amount }], issued)
}

fn draw_up(exchange: Exchange, core: CoreId?, assessed: [Charge], issued: Date) -> Bill {
  claim is_for(result, exchange) and result.core == core
  claim result.total
    == min(exchange.exchange_price + assessed.sum(charge => charge.amount), exchange.outright_price)

  var lines = List<Line>(), total = exchange.exchange_price
  for charge in assessed {
    billed = min(charge.amount, exchange.outright_price - total)
    lines.push(Line { reason: charge.reason, assessed: charge.amount, billed })
    total += billed
  }

  owed = total - exchange.exchange_price
  from_deposit = min(owed, exchange.deposit)
  Bill {
    exchange: exchange.id,
    customer: exchange.customer,
    core,
    issued,
    exchange_price: exchange.exchange_price,
    outright_price: exchange.outright_price,
    lines,
    total,
    deposit: exchange.deposit,
    deposit_released: exchange.deposit - from_deposit,
    balance_due: owed - from_deposit,
  }
}

// What the bill adds to the exchange price.
pub fn Bill.surcharge(self) -> Money { @total - @exchange_price }
