// Compares a core with what was promised, and prices each difference.

import time { Date }
import ./cores { Inspection }
import ./exchanges { Component, Exchange, IfMissing }
import ./life { Hours, HoursPerCycle, Reading }
import ./money { Money }
import ./names { Name }

pub data Charge { reason: Reason, amount: Money }

pub type Reason =
  | late(days: Int)
  | damaged
  | missing_document(Name)
  | missing_component(Name)
  | undocumented_life(Name)
  | short_life(Shortfall)
  | no_core     // billed outright, since the cutoff has passed
  | on_request  // billed outright, since the airline asked

pub data Shortfall { component: Name, promised_hours: Hours, hours_left: Hours }

// Says that the core came on time, undamaged, and with every document, piece and hour promised.
pub spec fn keeps_promises(exchange: Exchange, received: Date, inspection: Inspection) -> Bool {
  received <= exchange.due
    and inspection.condition == :repairable
    and (every document, _ in exchange.paperwork { inspection.paperwork.has(document) })
    and every name, component in exchange.components {
      is_as_promised(component, inspection.components.get(name), exchange.hours_per_cycle)
    }
}

pub spec fn is_as_promised(
  component: Component,
  found: Reading?,
  per_cycle: HoursPerCycle,
) -> Bool {
  found is some(reading)
    and if component.life is some(promise) {
      reading.life(promise, per_cycle) >= promise.life(per_cycle)
    }
}

// What the contract charges for this core in all, before the outright price limits it.
pub spec fn cents_owed(exchange: Exchange, received: Date, inspection: Inspection) -> Int {
  max(time.days_between(exchange.due, received), 0) * exchange.late_fee_per_day.units
    + (if inspection.condition == :damaged { exchange.damage_charge.units } else { 0 })
    + cents_for_documents(exchange.paperwork.entry_list(), inspection)
    + cents_for_components(exchange.components.entry_list(), inspection, exchange.hours_per_cycle)
}

pub spec fn cents_for_documents(
  promised: [MapEntry<Name, IfMissing>],
  inspection: Inspection,
) -> Int {
  promised.sum(document => match document.value {
    :charge(fee) if not inspection.paperwork.has(document.key) => fee.units
    else => 0
  })
}

pub spec fn cents_for_components(
  promised: [MapEntry<Name, Component>],
  inspection: Inspection,
  per_cycle: HoursPerCycle,
) -> Int {
  promised.sum(
    each => cents_for_component(each.value, inspection.components.get(each.key), per_cycle)
  )
}

pub spec fn cents_for_component(
  component: Component,
  found: Reading?,
  per_cycle: HoursPerCycle,
) -> Int {
  reading = found else return component.price.units
  promise = component.life else return 0
  promised = promise.life(per_cycle).units
  lost = promised - reading.life(promise, per_cycle).units
  if lost > 0 { promise.value.units * lost / promised } else { 0 }
}

// Says that a charge's reason is true of this core, and that its amount is the contract's.
pub spec fn is_owed(
  charge: Charge,
  exchange: Exchange,
  received: Date,
  inspection: Inspection,
) -> Bool {
  per_cycle = exchange.hours_per_cycle
  match charge.reason {
    :late(days) => days > 0
      and days == time.days_between(exchange.due, received)
      and charge.amount.units == days * exchange.late_fee_per_day.units
    :damaged => inspection.condition == :damaged and charge.amount == exchange.damage_charge
    :missing_document(name) =>
      not inspection.paperwork.has(name) and exchange.paperwork.get(name) == :charge(charge.amount)
    :missing_component(name) =>
      not inspection.components.has(name) and exchange.components.get(name)?.price == charge.amount
    :undocumented_life(name) => exchange.components.get(name)?.life is some(promise)
      and inspection.components.get(name) is some(reading)
      and life.is_undocumented(reading, promise)
      and charge.amount == promise.value
    :short_life(short) => exchange.components.get(short.component) is some(component)
      and component.life is some(promise)
      and inspection.components.get(short.component) is some(reading)
      and not life.is_undocumented(reading, promise)
      and short.promised_hours == promise.life(per_cycle)
      and short.hours_left == reading.life(promise, per_cycle)
      and charge.amount.units == cents_for_component(component, reading, per_cycle)
    :no_core | :on_request => false
  }
}

pub spec fn billing_order(reason: Reason) -> Int {
  match reason {
    :late(_) | :no_core | :on_request => 1
    :damaged => 2
    :missing_document(_) => 3
    :missing_component(_) | :undocumented_life(_) | :short_life(_) => 4
  }
}

// Says that each charge is owed and is listed just once, in the order that they're billed.
pub spec fn are_owed(
  charges: [Charge],
  exchange: Exchange,
  received: Date,
  inspection: Inspection,
) -> Bool {
  (every charge in charges {
    charge.amount > 0 and is_owed(charge, exchange, received, inspection)
  })
    and every later in 0..charges.size {
      every at in 0..later {
        charges[at].reason != charges[later].reason
          and billing_order(charges[at].reason) <= billing_order(charges[later].reason)
      }
    }
}

pub spec fn total_cents(charges: [Charge]) -> Int { charges.sum(charge => charge.amount.units) }

// Lists what the contract charges for this core, before the outright price limits it.
pub fn assess(exchange: Exchange, received: Date, inspection: Inspection) -> List<Charge> {
  claim are_owed(result, exchange, received, inspection)
  claim total_cents(result) == cents_owed(exchange, received, inspection)
  claim if keeps_promises(exchange, received, inspection) { result.is_empty() }

  var charges = List<Charge>()
  add_charge(edit charges, late_charge(exchange, received))
  if inspection.condition is :damaged {
    add_charge(edit charges, Charge { reason: :damaged, amount: exchange.damage_charge })
  }

  spec with_documents =
    total_cents(charges) + cents_for_documents(exchange.paperwork.entry_list(), inspection)
  for document, if_missing in exchange.paperwork {
    invariant are_owed(charges, exchange, received, inspection)
    invariant total_cents(charges) + cents_for_documents(_rest.entry_list(), inspection)
      == with_documents
    invariant if keeps_promises(exchange, received, inspection) { charges.is_empty() }
    invariant every charge in charges {
      billing_order(charge.reason) <= 3
        and if charge.reason is :missing_document(done) { not _rest.has(done) }
    }

    add_charge(edit charges, document_charge(document, if_missing, inspection))
  }

  for name, component in exchange.components {
    invariant are_owed(charges, exchange, received, inspection)
    invariant total_cents(charges)
        + cents_for_components(_rest.entry_list(), inspection, exchange.hours_per_cycle)
      == cents_owed(exchange, received, inspection)
    invariant if keeps_promises(exchange, received, inspection) { charges.is_empty() }
    invariant every charge in charges {
      if component_of(charge.reason) is some(done) { not _rest.has(done) }
    }

    found = inspection.components.get(name)
    add_charge(edit charges, component_charge(name, component, found, exchange.hours_per_cycle))
  }

  charges
}

spec fn component_of(reason: Reason) -> Name? {
  match reason {
    :missing_component(name) | :undocumented_life(name) => name
    :short_life(short) => short.component
    :late(_) | :damaged | :missing_document(_) | :no_core | :on_request => none
  }
}

// A difference that costs nothing gets no line on the bill.
fn add_charge(edit charges: List<Charge>, take found: Charge?) {
  if take found is some(charge) and charge.amount > 0 { charges.push(charge) }
}

fn late_charge(exchange: Exchange, received: Date) -> Charge? {
  if received <= exchange.due { return none }
  days = time.days_between(exchange.due, received)
  Charge { reason: :late(days), amount: exchange.late_fee_per_day * days }
}

fn document_charge(document: Name, if_missing: IfMissing, inspection: Inspection) -> Charge? {
  if inspection.paperwork.has(document) { return none }
  match if_missing {
    :charge(amount) => Charge { reason: :missing_document(document), amount }
    :reject => none  // Such a core is rejected, and never billed for.
  }
}

fn component_charge(
  name: Name,
  component: Component,
  found: Reading?,
  per_cycle: HoursPerCycle,
) -> Charge? {
  // However worn a piece is, sending it back never costs more than keeping it.
  claim if found is none { result?.amount == component.price }
  claim if result is some(charge) { charge.amount <= component.price }

  reading = found else return Charge { reason: :missing_component(name), amount: component.price }
  promise = try component.life
  promised_hours = promise.life(per_cycle)
  hours_left = reading.life(promise, per_cycle)
  if hours_left >= promised_hours { return none }

  reason: Reason = if reading.documents(promise) {
    :short_life(Shortfall { component: name, promised_hours, hours_left })
  } else {
    :undocumented_life(name)
  }

  Charge { reason, amount: life.shortfall_charge(promise.value, promised_hours, hours_left) }
}
