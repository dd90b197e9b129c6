import ./samples { as_promised, day, pump_core, pump_exchange }

fn rejected(exchange: ExchangeId?, rejection: Rejection) -> Verdict {
  Verdict { core: "C1", exchange, decision: :rejected(rejection) }
}

test "a core of another model is refused by the exchange that it names, or else has none" {
  core = Core { ..pump_core(), inspection: Inspection { ..as_promised(), model: "Q-1" } }
  expect for_unmatched(core, [pump_exchange()]) == rejected(none, :no_open_exchange)
  expect for_unmatched(Core { ..core, exchange: "X1" }, [pump_exchange()])
    == rejected("X1", :ineligible(:wrong_model))
}

test "a core that names an exchange that isn't open is rejected" {
  expect for_unmatched(Core { ..pump_core(), exchange: "X7" }, [pump_exchange()])
    == rejected("X7", :no_open_exchange)
}

test "a rejection's reason comes from the exchange that the core came closest to closing" {
  expired = Exchange { ..pump_exchange("X1"), due: day(5), cutoff: day(10) }
  strict = pump_exchange("X2")
  lenient = Exchange { ..pump_exchange("X3"), paperwork: Map() }
  core = Core { ..pump_core(), inspection: Inspection { ..as_promised(), paperwork: [] } }

  expect for_unmatched(core, [expired]) == rejected("X1", :ineligible(:after_cutoff))
  expect for_unmatched(core, [expired, strict])
    == rejected("X2", :ineligible(:missing_document("trace")))
  expect for_unmatched(core, [expired, strict, lenient]) == rejected("X3", :surplus)
}

test "an exchange that takes the core's model gives the reason, though another is nearer otherwise" {
  other_model = Exchange { ..pump_exchange("X1"), accepted_models: ["Q-1"] }
  expired = Exchange { ..pump_exchange("X2"), due: day(5), cutoff: day(10) }
  expect for_unmatched(pump_core(), [other_model, expired])
    == rejected("X2", :ineligible(:after_cutoff))
}
