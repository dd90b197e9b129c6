// What was decided about each core, and why.

import ./bills { Bill }
import ./cores { Core, Inspection }
import ./eligibility { Refusal }
import ./exchanges { Exchange }
import ./names { CoreId, ExchangeId }

// `exchange` is the one that the decision is about, if there is one.
pub data Verdict { core: CoreId, exchange: ExchangeId?, decision: Decision }

pub type Decision =
  | accepted    // it closed the exchange, with nothing more to pay
  | surcharged  // it closed the exchange, for more than the exchange price
  | rejected(Rejection)
  | awaiting_inspection
  | held  // it's waiting for another core's inspection

pub type Rejection =
  | no_open_exchange  // its customer has none with the id that it names, or else for its model
  | surplus           // another core came before it
  | ineligible(Refusal)

pub fn for_closing(core: CoreId, bill: Bill) -> Verdict {
  Verdict {
    core,
    exchange: bill.exchange,
    decision: if bill.surcharge() == 0 { :accepted } else { :surcharged },
  }
}

// Explains a core that none of its customer's open exchanges took.
pub fn for_unmatched(core: Core, open: [Exchange]) -> Verdict {
  claim result.core == core.id

  // A core that awaits inspection is shown against the exchange that it names, if any.
  claim (result.decision is :awaiting_inspection) == (core.inspection is none)
  claim if core.inspection is none or core.exchange is not none { result.exchange == core.exchange }

  // The reason for rejecting one that names none comes from an exchange that takes its model, if
  // there is one.
  claim if core.exchange is none and core.inspection is some(found) {
    if any exchange in open { exchange.accepted_models.has(found.model) } {
      any exchange in open {
        exchange.accepted_models.has(found.model)
          and result.exchange == exchange.id
          and result.decision == :rejected(rejection_by(exchange, core, found))
      }
    } else {
      result.exchange is none and result.decision == :rejected(:no_open_exchange)
    }
  }

  inspection = core.inspection
    else return Verdict { core: core.id, exchange: core.exchange, decision: :awaiting_inspection }
  nearest = nearest_exchange(core, inspection, open) else return Verdict {
    core: core.id,
    exchange: core.exchange,
    decision: :rejected(:no_open_exchange),
  }

  rejection = rejection_by(nearest, core, inspection)
  Verdict { core: core.id, exchange: nearest.id, decision: :rejected(rejection) }
}

fn rejection_by(exchange: Exchange, core: Core, inspection: Inspection) -> Rejection {
  match eligibility.refusal(exchange, core, inspection) {
    some(refusal) => :ineligible(refusal)
    none => :surplus
  }
}

// Finds the exchange that a core came closest to closing, since its reason is the most useful one.
fn nearest_exchange(core: Core, inspection: Inspection, open: [Exchange]) -> read Exchange? {
  if core.exchange is some(named) { return open.first_where(exchange => exchange.id == named) }

  nearest = try open.min_by(
    exchange => (
      not exchange.accepted_models.has(inspection.model),
      eligibility.delivery_refusal(exchange, core) is not none,
      eligibility.refusal(exchange, core, inspection) is not none,
    )
  )

  if nearest.accepted_models.has(inspection.model) { nearest } else { none }
}
