// A slow, plain reading of NOTES.md, for tests to compare the library with. It must share no code
// with the library or its claims, or one slip would change both.

import ./charges { Reason, Shortfall }
import ./cores { Core }
import ./exchanges { Exchange }
import ./life { Cycles, Hours }

// An uninspected core could turn out to be anything.
pub fn could_close(core: Core, exchange: Exchange) -> Bool {
  if core.customer != exchange.customer or (core.exchange else exchange.id) != exchange.id {
    return false
  }

  if core.received < exchange.opened or exchange.cutoff < core.received { return false }
  found = core.inspection else return true
  exchange.accepted_models.has(found.model)
    and found.condition != :beyond_repair
    and exchange.paperwork.all((name, rule) => rule != :reject or found.paperwork.has(name))
}

// In hundredths of an hour.
fn flying_time(hours: Hours?, cycles: Cycles?, exchange: Exchange) -> Int {
  var limits = List<Int>()
  if hours is some(limit) { limits.push(limit.units) }
  if cycles is some(limit) { limits.push(limit * exchange.hours_per_cycle.units) }
  limits.min() else 0
}

// What the contract charges for this core, in cents, and in the order that it's billed.
pub fn charges_owed(core: Core, exchange: Exchange) -> List<(Reason, Int)> {
  found = core.inspection else panic("an uninspected core closed an exchange")
  days_late = core.received.day_number() - exchange.due.day_number()
  var owed: List<(Reason, Int)> = [(:late(days_late), days_late * exchange.late_fee_per_day.units)]
  if found.condition == :damaged { owed.push((:damaged, exchange.damage_charge.units)) }
  for name, rule in exchange.paperwork {
    if rule is :charge(fee) and not found.paperwork.has(name) {
      owed.push((:missing_document(name), fee.units))
    }
  }

  for name, component in exchange.components {
    reading = found.components.get(name) else {
      owed.push((:missing_component(name), component.price.units))
      continue
    }

    promise = component.life else continue
    promised = flying_time(promise.hours, promise.cycles, exchange)
    if promised == 0 { continue }
    lacks_a_figure = (promise.hours is not none and reading.hours is none)
      or (promise.cycles is not none and reading.cycles is none)
    if lacks_a_figure or not reading.is_documented {
      owed.push((:undocumented_life(name), promise.value.units))
      continue
    }

    left = flying_time(reading.hours, reading.cycles, exchange)
    shortfall = Shortfall {
      component: name,
      promised_hours: Hours.units(promised),
      hours_left: Hours.units(left),
    }

    owed.push((:short_life(shortfall), promise.value.units * (promised - left) / promised))
  }

  owed.filter(((_, cents)) => cents > 0)
}
