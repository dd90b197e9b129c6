// A worn unit that an airline sent back, and what the inspectors recorded about it.

import time { Date }
import ./life
import ./names { CoreId, ExchangeId, Name }

pub data Core {
  id: CoreId,
  customer: Name,
  received: Date,
  exchange: ExchangeId? = none,    // the exchange that the airline said it was for
  inspection: Inspection? = none,  // none until the inspectors have seen it
}

// Every id and name in the record.
pub fn Core.names(self) -> List<Text> {
  claim result.first() == Text(@id)

  var all: List<Text> = [Text(@id), @customer]
  if @exchange is some(named) { all.push(Text(named)) }
  if @inspection is some(found) {
    all.push(found.model)
    for name in found.paperwork + found.components.keys() { all.push(name) }
  }

  all
}

// Says that two records are the same, except that the later may have an inspection that was
// awaited.
pub spec fn is_same_return(later: Core, earlier: Core) -> Bool {
  identical(later, Core { ..earlier, inspection: earlier.inspection else later.inspection })
}

// The last two fields have no default, since leaving one out would charge for all that it lists.
pub data Inspection {
  model: Name,
  condition: Condition,
  paperwork: List<Name>,
  components: Map<Name, life.Reading>,
}

// A repairable core has only the wear that an overhaul is meant to mend.
pub type Condition = repairable | damaged | beyond_repair
