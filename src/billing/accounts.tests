import ./cores { Inspection }
import ./samples { as_promised, day, naming, pump_core, pump_exchange, uninspected }

// The outcomes come in the order that the exchanges are due.
fn outcomes_on(today: Int, open: List<Exchange>, unused: List<Core>) -> List<Outcome> {
  Account.new(open, unused).outcomes(day(today)).map(((_, outcome)) => outcome)
}

test "the earliest core goes to the exchange that's due first, and ids break ties" {
  open: List<Exchange> = [
    pump_exchange("X3"),
    pump_exchange("X2"),
    Exchange { ..pump_exchange("X9"), due: day(29) },
  ]
  unused: List<Core> = [pump_core("C2"), pump_core("C1"), pump_core("C9", received: 19)]
  expect Account.new(open, unused).outcomes(day(25))
    == [("X9", :close_with("C9")), ("X2", :close_with("C1")), ("X3", :close_with("C2"))]
}

test "a core that names an exchange gets it, ahead of an earlier one that doesn't" {
  expect outcomes_on(
    50,
    [pump_exchange("X1"), pump_exchange("X2")],
    [pump_core("C1", 10), naming(pump_core("C2", 40), "X1")],
  ) == [:close_with("C2"), :close_with("C1")]
}

test "an exchange that takes two models leaves a core for one that takes only that" {
  narrow = Exchange { ..pump_exchange("X2"), accepted_models: ["P-1"] }
  other_model = Core {
    ..pump_core("C2", 25),
    inspection: Inspection { ..as_promised(), model: "P-2" },
  }

  expect outcomes_on(95, [pump_exchange("X1"), narrow], [pump_core("C1"), other_model])
    == [:close_with("C2"), :close_with("C1")]
}

test "without a core, an exchange is billed outright from the day after its cutoff" {
  expect outcomes_on(90, [pump_exchange()], []) == [:stay_open]
  expect outcomes_on(91, [pump_exchange()], []) == [:bill_outright]
}

test "an exchange waits past its cutoff only for an uninspected core that could be its own" {
  expect outcomes_on(500, [pump_exchange()], [uninspected(pump_core("C1", 90))]) == [:stay_open]
  not_its_own = each(pump_core("C1", 91), pump_core("C1", 0), naming(pump_core(), "X2"))
  expect outcomes_on(500, [pump_exchange()], [uninspected(not_its_own)]) == [:bill_outright]
}

test "a late core doesn't close an exchange while one that comes first is uninspected" {
  first = each(pump_core("C1", 20), pump_core("C1", 40), naming(pump_core("C1", 45), "X1"))
  expect outcomes_on(50, [pump_exchange()], [uninspected(first), pump_core("C2", 40)])
    == [:hold_with("C2")]
}

test "an uninspected core that wouldn't come first holds nothing up" {
  waiting = uninspected(pump_core("C1", 20))
  first = each(pump_core("C2", 19), pump_core("C0", 20), naming(pump_core("C2", 40), "X1"))
  expect outcomes_on(50, [pump_exchange()], [waiting, first]) == [:close_with(first.id)]
}

test "an exchange isn't billed outright while a core that fits it is held for another" {
  unused: List<Core> = [pump_core("C1"), uninspected(naming(pump_core("C2"), "X1"))]
  expect outcomes_on(95, [pump_exchange("X1"), pump_exchange("X2")], unused)
    == [:hold_with("C1"), :stay_open]
}

test "an exchange keeps its core from a later one that takes all that it does" {
  narrow = Exchange { ..pump_exchange("X1"), accepted_models: ["P-1"], cutoff: day(95) }
  lenient = Exchange { ..pump_exchange("X2"), paperwork: Map.of_pairs([("log", :charge(50))]) }
  unused: List<Core> = [pump_core("C1"), uninspected(pump_core("C2", 25))]
  expect outcomes_on(90, [narrow, lenient], unused) == [:close_with("C1"), :stay_open]
}

test "an exchange waits for a later core that it could take and its rival couldn't" {
  x2 = pump_exchange("X2")
  rival = each(
    Exchange { ..x2, accepted_models: ["P-1"] },
    Exchange { ..x2, paperwork: Map.of_pairs([("tag", :reject)]) },
    Exchange { ..x2, cutoff: day(39) },
  )

  unused: List<Core> = [pump_core("C1"), uninspected(pump_core("C2", 40))]
  expect outcomes_on(40, [pump_exchange("X1"), rival], unused) == [:hold_with("C1"), :stay_open]
}

test "doubt passes from one exchange to the next, as far as one that shares no core with the first" {
  open: List<Exchange> = [
    Exchange { ..pump_exchange("X1"), due: day(10), cutoff: day(10) },
    pump_exchange("X2"),
    Exchange { ..pump_exchange("X3"), opened: day(15) },
  ]

  // If C0 is acceptable, X2 gets C1 and X3 gets C2.
  unused: List<Core> = [
    uninspected(naming(pump_core("C0", 5), "X1")),
    pump_core("C1", 10),
    pump_core("C2", 20),
    pump_core("C3", 40),
  ]

  expect outcomes_on(50, open, unused) == [:hold_with("C1"), :hold_with("C2"), :hold_with("C3")]
}

test "an exchange that's sure of one of the cores that name it holds up no other" {
  unused: List<Core> = [
    uninspected(naming(pump_core("C1"), "X1")),
    naming(pump_core("C2"), "X1"),
    pump_core("C3"),
  ]

  expect outcomes_on(50, [pump_exchange("X1"), pump_exchange("X2")], unused)
    == [:hold_with("C2"), :close_with("C3")]
}
