// Compares a core with what was promised, and prices each difference.

import time { Date }
import ./cores { Inspection }
import ./exchanges { Component, Exchange, IfMissing }
import ./life { Hours, HoursPerCycle, Reading }
import ./money { Money }
import ./names { Name }

pub data Charge { reason: Reason, amount: Money }

pub type Reason =
  | late(days: Int)
  | damaged
  | missing_document(Name)
  | missing_component(Name)
  | undocumented_life(Name)
  | short_life(Shortfall)
  | no_core

pub data Shortfall { component: Name, promised_hours: Hours, hours_left: Hours }

// Says that the core came on time, undamaged, and with every document, piece and hour promised.
pub spec fn keeps_promises(exchange: Exchange, received: Date, inspection: Inspection) -> Bool {
  received <= exchange.due
    and inspection.condition == :repairable
    and (every document, _ in exchange.paperwork { inspection.paperwork.has(document) })
    and every name, component in exchange.components {
      is_as_promised(component, inspection.components.get(name), exchange.hours_per_cycle)
    }
}

pub spec fn is_as_promised(
  component: Component,
  found: Reading?,
  per_cycle: HoursPerCycle,
) -> Bool {
  found is some(reading)
    and if component.life is some(promise) {
      reading.life(promise, per_cycle) >= promise.life(per_cycle)
    }
}

// Lists what the contract charges for this core, before the outright price limits it.
pub fn assess(exchange: Exchange, received: Date, inspection: Inspection) -> List<Charge> {
  claim if keeps_promises(exchange, received, inspection) { result.is_empty() }

  var charges = List<Charge>()
  add_charge(edit charges, late_charge(exchange, received))
  if inspection.condition is :damaged {
    add_charge(edit charges, Charge { reason: :damaged, amount: exchange.damage_charge })
  }

  for document, if_missing in exchange.paperwork {
    add_charge(edit charges, document_charge(document, if_missing, inspection))
  }

  for name, component in exchange.components {
    found = inspection.components.get(name)
    add_charge(edit charges, component_charge(name, component, found, exchange.hours_per_cycle))
  }

  charges
}

// A difference that costs nothing gets no line on the bill.
fn add_charge(edit charges: List<Charge>, take found: Charge?) {
  if take found is some(charge) and charge.amount > 0 { charges.push(charge) }
}

fn late_charge(exchange: Exchange, received: Date) -> Charge? {
  if received <= exchange.due { return none }
  days = time.days_between(exchange.due, received)
  Charge { reason: :late(days), amount: exchange.late_fee_per_day * days }
}

fn document_charge(document: Name, if_missing: IfMissing, inspection: Inspection) -> Charge? {
  if inspection.paperwork.has(document) { return none }
  match if_missing {
    :charge(amount) => Charge { reason: :missing_document(document), amount }
    :reject => none  // Such a core is rejected, and never billed for.
  }
}

fn component_charge(
  name: Name,
  component: Component,
  found: Reading?,
  per_cycle: HoursPerCycle,
) -> Charge? {
  // However worn a piece is, sending it back never costs more than keeping it.
  claim if found is none { result?.amount == component.price }
  claim if result is some(charge) { charge.amount <= component.price }

  reading = found else return Charge { reason: :missing_component(name), amount: component.price }
  promise = try component.life
  promised_hours = promise.life(per_cycle)
  hours_left = reading.life(promise, per_cycle)
  if hours_left >= promised_hours { return none }

  reason: Reason = if reading.documents(promise) {
    :short_life(Shortfall { component: name, promised_hours, hours_left })
  } else {
    :undocumented_life(name)
  }

  Charge { reason, amount: life.shortfall_charge(promise.value, promised_hours, hours_left) }
}
