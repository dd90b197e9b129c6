// The contract for one exchange: what the airline promised, and what breaking that costs.

import time { Date }
import ./life
import ./money { Money }
import ./names { ExchangeId, Name }

// The upper limit only keeps the fee for any number of days within 64 bits.
pub type DailyFee = Money where it <= 10_000_000_000

pub data Exchange {
  id: ExchangeId,
  customer: Name,
  accepted_models: Models,
  opened: Date,
  due: Date,     // the last day on which a core is on time
  cutoff: Date,  // the last day on which a core is taken at all
  exchange_price: Money,
  outright_price: Money,
  deposit: Money,
  late_fee_per_day: DailyFee,
  damage_charge: Money,
  hours_per_cycle: life.HoursPerCycle,
  paperwork: Map<Name, IfMissing> = Map(),
  components: Map<Name, Component> = Map(),
}
  where opened <= due and due <= cutoff, "the dates must be in the order opened, due, cutoff",
    exchange_price <= outright_price, "the exchange price can't be above the outright price"

// Every id and name in the contract.
pub fn Exchange.names(self) -> List<Text> {
  claim result.first() == Text(@id)

  var all: List<Text> = [Text(@id), @customer]
  for name in @accepted_models + @paperwork.keys() + @components.keys() { all.push(name) }
  all
}

pub type Models = List<Name> where it.size > 0, "needs at least one model"

// What happens to a core that comes without one of the promised documents.
pub type IfMissing = charge(Money) | reject

// A piece that has to come back with the core. Its price includes its promised life, so keeping a
// worn piece is never cheaper than returning it.
pub data Component { price: Money, life: life.Promise? = none }
  where if life is some(promise) { promise.value <= price },
    "a life can't be worth more than its component"
