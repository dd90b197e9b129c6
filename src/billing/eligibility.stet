// Decides whether a core may close an exchange.

import ./cores { Core, Inspection }
import ./exchanges { Exchange }
import ./names { Name }

pub type Refusal =
  | other_customer
  | other_exchange
  | before_opening
  | after_cutoff
  | wrong_model
  | beyond_repair
  | missing_document(Name)

// Says that the core came from this exchange's customer, in time, and not for another exchange.
pub spec fn is_delivered_for(exchange: Exchange, core: Core) -> Bool {
  core.customer == exchange.customer
    and (core.exchange is none or core.exchange == exchange.id)
    and exchange.opened <= core.received
    and core.received <= exchange.cutoff
}

// Says that the contract takes a core like this one.
pub spec fn is_acceptable(exchange: Exchange, inspection: Inspection) -> Bool {
  exchange.accepted_models.has(inspection.model)
    and inspection.condition != :beyond_repair
    and every document, if_missing in exchange.paperwork {
      if if_missing is :reject { inspection.paperwork.has(document) }
    }
}

// Says that a core has been inspected, and that this exchange takes it.
pub spec fn can_close(exchange: Exchange, core: Core) -> Bool {
  opaque
  is_delivered_for(exchange, core)
    and core.inspection is some(inspection)
    and is_acceptable(exchange, inspection)
}

// Says that this exchange takes a core, or still might once it has been inspected.
pub spec fn might_close(exchange: Exchange, core: Core) -> Bool {
  opaque
  is_delivered_for(exchange, core) and (core.inspection is none or can_close(exchange, core))
}

// Returns what rules a core out before anyone has inspected it.
pub fn delivery_refusal(exchange: Exchange, core: Core) -> Refusal? {
  claim (result is none) == is_delivered_for(exchange, core)

  if core.customer != exchange.customer { return :other_customer }
  if core.exchange is some(named) and named != exchange.id { return :other_exchange }
  if core.received < exchange.opened { return :before_opening }
  if core.received > exchange.cutoff { return :after_cutoff }
  none
}

// Returns why an inspected core can't close the exchange, or none if it can.
pub fn refusal(exchange: Exchange, core: Core, inspection: Inspection) -> Refusal? {
  claim (result is none)
    == (is_delivered_for(exchange, core) and is_acceptable(exchange, inspection))

  if delivery_refusal(exchange, core) is some(reason) { return reason }
  if not exchange.accepted_models.has(inspection.model) { return :wrong_model }
  if inspection.condition is :beyond_repair { return :beyond_repair }
  for document, if_missing in exchange.paperwork {
    if if_missing is :reject and not inspection.paperwork.has(document) {
      return :missing_document(document)
    }
  }

  none
}

// An uninspected core could turn out to be anything.
internal fn could_close(core: Core, exchange: Exchange) -> Bool {
  claim result == might_close(exchange, core)

  match core.inspection {
    some(inspection) => refusal(exchange, core, inspection) is none
    none => delivery_refusal(exchange, core) is none
  }
}
