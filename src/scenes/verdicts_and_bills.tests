// What a plain run prints about each core and each bill.

import server/scenarios { CommandResult, run_command }
import ../billing/exchanges { Component }
import ../billing/life { Promise, Reading }
import ./tool { Bill, Core, Exchange, Inspection, with_tool, write_book, write_ledger }

test "a core that awaits inspection is shown against the exchange that it names" with scenarios {
  with_tool(() => {
    write_book([Exchange { id: "X1" }], [Core { id: "C1", exchange: "X1", inspection: none }])
    expect run_command("settle book --on 2027-03-02 --ledger ledger") == CommandResult {
      stdout: """
        Settlement of 2027-03-02: 0 final bills

        Core  Exchange  Decision
        C1    X1        awaiting inspection

        Still open: X1

        """,
    }
  })
}

test "a rejected core is shown against an exchange that takes its model, if it can be"
    with scenarios {
  with_tool(() => {
    write_ledger([Bill { exchange: "X0", customer: "Cirrus", core: "C0", issued: "2027-01-05" }])
    write_book(
      [Exchange { id: "X1", accepted_models: ["B"] }, Exchange { id: "X2" }],
      [
        Core { id: "C1", inspection: Inspection { condition: "beyond_repair" } },
        Core { id: "C2", customer: "Cirrus", exchange: "X0" },
        Core { id: "C3", customer: "Cirrus" },
      ],
    )

    expect run_command("settle book --on 2027-01-12 --ledger ledger") == CommandResult {
      stdout: """
        Settlement of 2027-01-12: 0 final bills

        Core  Exchange  Decision
        C1    X2        rejected: it's beyond repair
        C2    X0        rejected: the customer has no such open exchange
        C3    -         rejected: the customer has no open exchange for this model

        Still open: X1, X2

        """,
    }
  })
}

test "each core that can't close the exchange is given its own reason" with scenarios {
  with_tool(() => {
    // A life of 0 cycles promises nothing, so C6 pays nothing for its undocumented rotor.
    rotor = Component { price: 12_000, life: Promise { hours: 3000, cycles: 0, value: 9000 } }
    sold = Exchange {
      id: "X1",
      paperwork: Map.of_pairs([("trace", :reject)]),
      components: Map.of_pairs([("rotor", rotor)]),
    }

    good = Inspection { paperwork: ["trace"], components: Map.of_pairs([("rotor", Reading {})]) }
    write_book(
      [sold],
      [
        Core { id: "C1", received: "2026-12-31", inspection: good },
        Core { id: "C2", received: "2027-03-02", inspection: good },
        Core { id: "C3", exchange: "X1", inspection: Inspection { ..good, model: "B" } },
        Core { id: "C4" },
        Core { id: "C5", received: "2027-01-21", inspection: good },
        Core { id: "C6", received: "2027-01-20", inspection: good },
      ],
    )

    expect run_command("preview book --on 2027-03-05") == CommandResult {
      stdout: """
        Settlement of 2027-03-05: 1 final bill

        Core  Exchange  Decision
        C1    X1        rejected: it came before the exchange was opened
        C2    X1        rejected: it came after the cutoff
        C3    X1        rejected: its model isn't accepted
        C4    X1        rejected: missing document: trace
        C5    X1        rejected: another core comes first
        C6    X1        accepted

        Final bill for X1 to Aero, 2027-03-05: closed by core C6
          Exchange price, already paid  10,000.00
          Total                         10,000.00
          Deposit held                  15,000.00
          Deposit released              15,000.00
          Balance due                        0.00

        """,
    }
  })
}

test "every kind of charge is billed in its order, until the outright price is reached"
    with scenarios {
  with_tool(() => {
    sold = Exchange {
      id: "X1",
      outright_price: 22_000,
      deposit: 9000,
      paperwork: Map.of_pairs([("removal tag", :charge(300))]),
      components: Map.of_pairs([
        (
          "rotor",
          Component { price: 12_000, life: Promise { hours: 3000, cycles: 2000, value: 10_000 } },
        ),
        ("disk", Component { price: 8000, life: Promise { cycles: 1500, value: 7000 } }),
        ("cover", Component { price: 450 }),
      ]),
    }

    inspection = Inspection {
      condition: "damaged",
      components: Map.of_pairs([
        ("rotor", Reading { hours: 3400, cycles: 1000, is_documented: true }),
        ("disk", Reading { hours: 5000, is_documented: true }),
      ]),
    }

    write_book([sold], [Core { id: "C1", received: "2027-02-01", inspection }])
    expect run_command("preview book --on 2027-02-02") == CommandResult {
      stdout: """
        Settlement of 2027-02-02: 1 final bill

        Core  Exchange  Decision
        C1    X1        surcharged

        Final bill for X1 to Aero, 2027-02-02: closed by core C1
          Exchange price, already paid                                       10,000.00
          Late by 1 day                                                         100.00
          Damage                                                              2,500.00
          Missing document: removal tag                                         300.00
          Short life: rotor, 2000.00 of 3000.00 hours                         3,333.33
          Undocumented life: disk (7,000.00, limited by the outright price)   5,766.67
          Missing component: cover (450.00, limited by the outright price)        0.00
          Total                                                              22,000.00
          Deposit held                                                        9,000.00
          Deposit released                                                        0.00
          Balance due                                                         3,000.00

        """,
    }
  })
}
