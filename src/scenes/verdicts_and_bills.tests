// What a plain run prints about each core and each bill.

import server/scenarios { CommandResult, run_command }
import ./tool { Bill, Core, Exchange, Inspection, with_tool, write_book, write_ledger }

test "a core that awaits inspection is shown against the exchange that it names" with scenarios {
  with_tool(() => {
    write_book([Exchange { id: "X1" }], [Core { id: "C1", exchange: "X1", inspection: none }])
    expect run_command("settle book --on 2027-03-02 --ledger ledger") == CommandResult {
      stdout: """
        Settlement of 2027-03-02: 0 final bills

        Core  Exchange  Decision
        C1    X1        awaiting inspection

        Still open: X1

        """,
    }
  })
}

test "a rejected core is shown against an exchange that takes its model, if it can be"
    with scenarios {
  with_tool(() => {
    write_ledger([Bill { exchange: "X0", customer: "Cirrus", core: "C0", issued: "2027-01-05" }])
    write_book(
      [Exchange { id: "X1", accepted_models: ["B"] }, Exchange { id: "X2" }],
      [
        Core { id: "C1", inspection: Inspection { condition: "beyond_repair" } },
        Core { id: "C2", customer: "Cirrus", exchange: "X0" },
        Core { id: "C3", customer: "Cirrus" },
      ],
    )

    expect run_command("settle book --on 2027-01-12 --ledger ledger") == CommandResult {
      stdout: """
        Settlement of 2027-01-12: 0 final bills

        Core  Exchange  Decision
        C1    X2        rejected: it's beyond repair
        C2    X0        rejected: the customer has no such open exchange
        C3    -         rejected: the customer has no open exchange for this model

        Still open: X1, X2

        """,
    }
  })
}
