import ./samples { as_promised, day, pump_core, pump_exchange }

fn refusal_of_core(core: Core) -> Refusal? { refusal(pump_exchange(), core, as_promised()) }

fn refusal_of_inspection(inspection: Inspection) -> Refusal? {
  refusal(pump_exchange(), pump_core(), inspection)
}

test "a core is taken from the opening day to the cutoff day" {
  expect refusal_of_core(pump_core(received: 0)) == :before_opening
  expect refusal_of_core(pump_core(received: each(1, 30, 31, 90))) is none
  expect refusal_of_core(pump_core(received: 91)) == :after_cutoff
}

test "a core is only for its own customer, and for the exchange that it names" {
  expect refusal_of_core(Core { ..pump_core(), customer: "Borealis" }) == :other_customer
  expect refusal_of_core(Core { ..pump_core(), exchange: "X2" }) == :other_exchange
  expect refusal_of_core(Core { ..pump_core(), exchange: "X1" }) is none
}

test "only a listed model is taken" {
  expect refusal_of_inspection(Inspection { ..as_promised(), model: "P-2" }) is none
  expect refusal_of_inspection(Inspection { ..as_promised(), model: each("P-3", "P-10", "p-1") })
    == :wrong_model
}

test "a damaged core is taken, and one that's beyond repair isn't" {
  expect refusal_of_inspection(Inspection { ..as_promised(), condition: :damaged }) is none
  expect refusal_of_inspection(Inspection { ..as_promised(), condition: :beyond_repair })
    == :beyond_repair
}

test "only an essential document's absence rules a core out" {
  expect refusal_of_inspection(Inspection { ..as_promised(), paperwork: ["trace"] }) is none
  expect refusal_of_inspection(Inspection { ..as_promised(), paperwork: ["tag"] })
    == :missing_document("trace")
}
