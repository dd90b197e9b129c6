import ./samples { as_promised, day, pump_exchange }

fn charges_for(inspection: Inspection) -> List<Charge> {
  assess(pump_exchange(), day(20), inspection)
}

fn with_rotor(reading: Reading) -> Inspection {
  var inspection = as_promised()
  inspection.components["rotor"] = reading
  inspection
}

test "lateness is charged by the day, from the day after the due date" {
  expect assess(pump_exchange(), day(30), as_promised()) == []
  expect assess(pump_exchange(), day(31), as_promised())
    == [Charge { reason: :late(1), amount: 100 }]
  expect assess(pump_exchange(), day(90), as_promised())
    == [Charge { reason: :late(60), amount: 6000 }]
}

test "the largest fee can run for the whole calendar" {
  first = Date { year: 0, month: 1, day: 1 }
  last = Date { year: 9999, month: 12, day: 31 }
  exchange = Exchange {
    ..pump_exchange(),
    opened: first,
    due: first,
    cutoff: last,
    late_fee_per_day: 10_000_000_000,
  }

  expect assess(exchange, last, as_promised())[0].amount == 36_524_240_000_000_000
}

test "damage and a missing document are charged" {
  expect charges_for(Inspection { ..as_promised(), condition: :damaged, paperwork: ["trace"] }) == [
    Charge { reason: :damaged, amount: 2500 },
    Charge { reason: :missing_document("tag"), amount: 300 },
  ]
}

test "a missing piece costs its price, with nothing more for its life" {
  expect charges_for(Inspection { ..as_promised(), components: Map() }) == [
    Charge { reason: :missing_component("rotor"), amount: 12_000 },
    Charge { reason: :missing_component("cover"), amount: 450 },
  ]
}

test "spare hours don't make up for cycles that run out first" {
  shortfall = Shortfall { component: "rotor", promised_hours: 3000, hours_left: 2000 }
  expect charges_for(with_rotor(Reading { hours: 9000, cycles: 1000, is_documented: true }))
    == [Charge { reason: :short_life(shortfall), amount: 3000 }]
}

test "a shortfall in a limit that won't be reached costs nothing" {
  expect charges_for(with_rotor(Reading { hours: 3000, cycles: 1500, is_documented: true })) == []
}

test "undocumented life costs all of the life's value" {
  reading =
    each(Reading { hours: 9000, cycles: 9000 }, Reading { hours: 9000, is_documented: true })
  expect charges_for(with_rotor(reading))
    == [Charge { reason: :undocumented_life("rotor"), amount: 9000 }]
}

test "extra pieces and free differences get no line" {
  var inspection = as_promised()
  inspection.components["bracket"] = Reading {}
  expect assess(Exchange { ..pump_exchange(), late_fee_per_day: 0 }, day(40), inspection) == []
}
