import ./billing/cores { Inspection }
import ./billing/exchanges { Exchange }
import ./billing/samples { as_promised, day, pump_core, pump_exchange }

test "a bill shows each charge, and where the outright price cut it short" {
  var inspection = Inspection { ..as_promised(), condition: :damaged, paperwork: ["trace"] }
  inspection.components["rotor"].is_documented = false
  exchange = Exchange { ..pump_exchange(), outright_price: 20_000 }
  expect bill_text(bills.for_core(exchange, pump_core(received: 31), inspection, day(32))) == """
    Final bill for X1 to Aero, 2027-02-01: closed by core C1
      Exchange price, already paid                                        10,000.00
      Late by 1 day                                                          100.00
      Damage                                                               2,500.00
      Missing document: tag                                                  300.00
      Undocumented life: rotor (9,000.00, limited by the outright price)   7,100.00
      Total                                                               20,000.00
      Deposit held                                                        15,000.00
      Deposit released                                                     5,000.00
      Balance due                                                              0.00

    """
}

test "a name can't forge a line" {
  bill =
    bills.outright(Exchange { ..pump_exchange(), customer: "Aero\n  Balance due 0.00" }, day(91))
  expect bill_text(bill).lines().size == 7
}

test "a settlement with nothing in it says so" {
  expect settlement_text(Settlement { date: day(8), verdicts: [], bills: [], still_open: [] })
    == "Settlement of 2027-01-08: 0 final bills\n"
}

test "a held core is shown against its exchange, which stays open" {
  verdicts: List<Verdict> = [
    Verdict { core: "C1", exchange: none, decision: :awaiting_inspection },
    Verdict { core: "C2", exchange: "X1", decision: :held },
  ]

  expect settlement_text(Settlement {
    date: day(12),
    verdicts,
    bills: [],
    still_open: ["X1", "X2"],
  }) == """
    Settlement of 2027-01-12: 0 final bills

    Core  Exchange  Decision
    C1    -         awaiting inspection
    C2    X1        held until another core is inspected

    Still open: X1, X2

    """
}
