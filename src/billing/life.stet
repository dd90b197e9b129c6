// How much life a component has left, and what a shortfall costs.

import ./money { Money }

pub type Hours = Decimal(2) where it >= 0

// These two upper limits only keep their product within 64 bits.
pub type Cycles = Int where 0 <= it <= 1_000_000_000
pub type HoursPerCycle = Hours where 0 < it <= 1_000_000

// The life that a contract promises on a component, and what all of that life is worth.
pub data Promise { hours: Hours? = none, cycles: Cycles? = none, value: Money }
  where hours is not none or cycles is not none, "a promised life needs hours, cycles or both"

// The life that an inspector found left on a component, and whether records back it up.
pub data Reading { hours: Hours? = none, cycles: Cycles? = none, is_documented: Bool = false }

// Returns the hours of flying until the first limit is reached, or zero if no limit is known.
fn first_limit(hours: Hours?, cycles: Cycles?, per_cycle: HoursPerCycle) -> Hours {
  match (hours, cycles) {
    (some(by_hours), some(count)) => min(by_hours, per_cycle * count)
    (some(by_hours), none) => by_hours
    (none, some(count)) => per_cycle * count
    (none, none) => 0
  }
}

// Says that flying for this long goes past neither limit, and reaches one of them.
pub spec fn ends_at_first_limit(
  life: Hours,
  hours: Hours?,
  cycles: Cycles?,
  per_cycle: Hours,
) -> Bool {
  (if hours is some(limit) { life <= limit })
    and (if cycles is some(limit) { life.units <= limit * per_cycle.units })
    and (hours == life or (cycles is some(limit) and life.units == limit * per_cycle.units))
}

// The promised life, as hours of flying.
pub fn Promise.life(self, per_cycle: HoursPerCycle) -> Hours {
  claim ends_at_first_limit(result, @hours, @cycles, per_cycle)

  first_limit(@hours, @cycles, per_cycle)
}

// Says that a reading has no records behind it, or lacks a figure for a limit that was promised.
pub spec fn is_undocumented(reading: Reading, promise: Promise) -> Bool {
  not reading.is_documented
    or (promise.hours is not none and reading.hours is none)
    or (promise.cycles is not none and reading.cycles is none)
}

// A limit that the contract names could be used up, for all anyone knows, unless it has a record.
pub fn Reading.documents(self, promise: Promise) -> Bool {
  claim result != is_undocumented(self, promise)

  @is_documented
    and (promise.hours is none or @hours is not none)
    and (promise.cycles is none or @cycles is not none)
}

// The life that's left, as hours of flying.
pub fn Reading.life(self, promise: Promise, per_cycle: HoursPerCycle) -> Hours {
  claim if is_undocumented(self, promise) {
    result == 0
  } else {
    ends_at_first_limit(result, @hours, @cycles, per_cycle)
  }

  if @documents(promise) { first_limit(@hours, @cycles, per_cycle) } else { 0 }
}

// Charges the share of the promised life's value that didn't come back, rounded down to a cent.
pub fn shortfall_charge(value: Money, promised: Hours, left: Hours) -> Money {
  claim result <= value
  claim if left >= promised {
    result == 0
  } else {
    result.units == value.units * (promised.units - left.units) / promised.units
  }

  if left >= promised { return 0 }
  value.mul_div((promised - left).units, promised.units, :floor) else never
}
