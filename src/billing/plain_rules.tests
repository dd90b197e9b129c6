// A slow, plain reading of the rules in README.md and NOTES.md, for tests to compare the library
// with. It must share no code with the library or its claims, or one slip would change both.

import ./charges { Reason, Shortfall }
import ./cores { Core }
import ./exchanges { Exchange }
import ./life { Cycles, Hours }
import ./names { CoreId, ExchangeId }
import ./settlements { Settlement }

// An uninspected core could turn out to be anything.
pub fn could_close(core: Core, exchange: Exchange) -> Bool {
  if core.customer != exchange.customer or (core.exchange else exchange.id) != exchange.id {
    return false
  }

  if core.received < exchange.opened or exchange.cutoff < core.received { return false }
  found = core.inspection else return true
  exchange.accepted_models.has(found.model)
    and found.condition != :beyond_repair
    and exchange.paperwork.all((name, rule) => rule != :reject or found.paperwork.has(name))
}

// For a book that still has every exchange that was billed.
pub fn has_slip(core: Core, sold: [Exchange]) -> Bool {
  not sold.any(
    exchange => exchange.customer == core.customer
      and (core.exchange else exchange.id) == exchange.id
  )
}

pub fn is_early_for(core: Core, exchange: Exchange) -> Bool {
  core.exchange == exchange.id and core.received.day_number() < exchange.opened.day_number()
}

// In hundredths of an hour.
fn flying_time(hours: Hours?, cycles: Cycles?, exchange: Exchange) -> Int {
  var limits = List<Int>()
  if hours is some(limit) { limits.push(limit.units) }
  if cycles is some(limit) { limits.push(limit * exchange.hours_per_cycle.units) }
  limits.min() else 0
}

// What the contract charges for this core, in cents, and in the order that it's billed.
pub fn charges_owed(core: Core, exchange: Exchange) -> List<(Reason, Int)> {
  found = core.inspection else panic("an uninspected core closed an exchange")
  days_late = core.received.day_number() - exchange.due.day_number()
  var owed: List<(Reason, Int)> = [(:late(days_late), days_late * exchange.late_fee_per_day.units)]
  if found.condition == :damaged { owed.push((:damaged, exchange.damage_charge.units)) }
  for name, rule in exchange.paperwork {
    if rule is :charge(fee) and not found.paperwork.has(name) {
      owed.push((:missing_document(name), fee.units))
    }
  }

  for name, component in exchange.components {
    reading = found.components.get(name) else {
      owed.push((:missing_component(name), component.price.units))
      continue
    }

    promise = component.life else continue
    promised = flying_time(promise.hours, promise.cycles, exchange)
    if promised == 0 { continue }
    lacks_a_figure = (promise.hours is not none and reading.hours is none)
      or (promise.cycles is not none and reading.cycles is none)
    if lacks_a_figure or not reading.is_documented {
      owed.push((:undocumented_life(name), promise.value.units))
      continue
    }

    left = flying_time(reading.hours, reading.cycles, exchange)
    shortfall = Shortfall {
      component: name,
      promised_hours: Hours.units(promised),
      hours_left: Hours.units(left),
    }

    owed.push((:short_life(shortfall), promise.value.units * (promised - left) / promised))
  }

  owed.filter(((_, cents)) => cents > 0)
}

pub fn comes_before(core: Core, other: Core) -> Bool {
  if (core.exchange is none) != (other.exchange is none) { return other.exchange is none }
  if core.received != other.received { return core.received < other.received }
  Str(core.id) < Str(other.id)
}

fn is_served_before(exchange: Exchange, other: Exchange) -> Bool {
  if exchange.due != other.due { return exchange.due < other.due }
  Str(exchange.id) < Str(other.id)
}

// The inspected cores that an exchange could get, best first.
fn choices(exchange: Exchange, unused: [Core]) -> List<CoreId> {
  var usable = unused.filter(core => core.inspection is not none and could_close(core, exchange))
  if usable.any(core => core.exchange is not none) {
    usable.retain(core => core.exchange is not none)
  }

  usable.sort_with((core, other) => comes_before(core, other))
  usable.map(core => core.id)
}

type Pairs {
  choices_of: Map<ExchangeId, List<CoreId>> = Map(),
  holder_of: Map<CoreId, ExchangeId> = Map(),
}

// Says how many exchanges would have to move to free each core, and leaves out any that can't be.
fn Pairs.moves_to_free(self, unused: [Core]) -> Map<CoreId, Int> {
  var moves = Map.of(unused.filter(core => not @holder_of.has(core.id)), core => (core.id, 0))
  for count in 0..@holder_of.size {
    for core, holder in @holder_of {
      if not moves.has(core) and @choices_of[holder].any(other => moves.get(other) == count) {
        moves[core] = count + 1
      }
    }
  }

  moves
}

// Says which exchange each core closes or is held against. Each exchange in turn takes the best of
// the cores that take the fewest moves to free, and so does any exchange that loses its own.
pub fn pairs(open: [Exchange], unused: [Core]) -> Map<CoreId, ExchangeId> {
  var in_turn = copy open, made = Pairs {}
  in_turn.sort_with((exchange, other) => is_served_before(exchange, other))
  for exchange in in_turn {
    made.choices_of[exchange.id] = choices(exchange, unused)
    moves = made.moves_to_free(unused)
    var without_core: ExchangeId? = exchange.id
    while without_core is some(mover) {
      within_reach = made.choices_of[mover].filter(core => moves.has(core))
      taken = within_reach.min_by(core => moves[core]) else break
      loser = made.holder_of.get(taken)
      made.holder_of[taken] = mover
      without_core = loser
    }
  }

  made.holder_of
}

// The same, as a settlement reports it.
pub fn reported_pairs(settlement: Settlement) -> Map<CoreId, ExchangeId> {
  var reported = Map<CoreId, ExchangeId>()
  for bill in settlement.bills {
    if bill.core is some(core) { reported[core] = bill.exchange }
  }

  for verdict in settlement.verdicts {
    if verdict.decision is :held {
      reported[verdict.core] = verdict.exchange else panic("a core is held against an exchange")
    }
  }

  reported
}
