// Billing outright on request, with `--outright`.

import json
import server/scenarios {
  CommandResult, check_all_or_nothing, check_concurrent, read_file, run_command,
}
import ./tool {
  Core, Exchange, Inspection, empty_ledger, outright_bill, refused, with_tool, write_book,
  write_ledger, x1_and_x2,
}

const buy_x1 = "book --on 2027-01-20 --outright X1 --ledger ledger"

fn with_two_open(scene: fn()) {
  with_tool(() => {
    write_book(x1_and_x2(), [])
    scene()
  })
}

// X1's core turns up five days late, in this condition.
fn write_book_with_found_core(condition: Str) {
  write_book(x1_and_x2(), [
    Core { id: "C1", received: "2027-02-05", exchange: "X1", inspection: Inspection { condition } },
  ])
}

test "a bill on request is issued, cancelled and then asked for again" with scenarios {
  with_two_open(() => {
    expect run_command("settle {buy_x1}") == CommandResult {
      stdout: """
        Settlement of 2027-01-20: 1 final bill

        Final bill for X1 to Aero, 2027-01-20: billed outright
          Exchange price, already paid  10,000.00
          Bought outright on request    30,000.00
          Total                         40,000.00
          Deposit held                  15,000.00
          Deposit released                   0.00
          Balance due                   15,000.00

        Still open: X2

        """,
    }

    saved = read_file("ledger")
    expect run_command("settle book --on 2027-01-21 --outright X2 --outright X1 --ledger ledger")
      == refused("exchange X1 can't be billed outright, since it has a standing bill")
    expect read_file("ledger") == saved

    write_book_with_found_core("repairable")
    found = `--cancel X1 --reason "The core was found"`
    expect run_command("settle book --on 2027-02-06 {found} --ledger ledger") == CommandResult {
      stdout: """
        Settlement of 2027-02-06: 1 final bill, 1 credit note

        Core  Exchange  Decision
        C1    X1        surcharged

        Credit note 1 for X1 to Aero, 2027-02-06: cancels the bill of 2027-01-20
        Reason: The core was found
          Charges cancelled      30,000.00
          Held as deposit again  15,000.00
          Balance credited       15,000.00

        Final bill for X1 to Aero, 2027-02-06: closed by core C1, after credit note 1
          Exchange price, already paid  10,000.00
          Late by 5 days                   500.00
          Total                         10,500.00
          Deposit released earlier           0.00
          Deposit held                  15,000.00
          Deposit released              14,500.00
          Balance due                        0.00

        Still open: X2

        """,
    }

    write_book_with_found_core("beyond_repair")
    cracked = `--cancel X1 --reason "Cracked case found at teardown" --outright X1`
    expect run_command("settle book --on 2027-02-10 {cracked} --ledger ledger") == CommandResult {
      stdout: """
        Settlement of 2027-02-10: 1 final bill, 1 credit note

        Core  Exchange  Decision
        C1    X1        rejected: it's beyond repair

        Credit note 2 for X1 to Aero, 2027-02-10: cancels the bill of 2027-02-06
        Reason: Cracked case found at teardown
          Charges cancelled      500.00
          Held as deposit again  500.00
          Balance credited         0.00

        Final bill for X1 to Aero, 2027-02-10: billed outright, after credit note 2
          Exchange price, already paid  10,000.00
          Bought outright on request    30,000.00
          Total                         40,000.00
          Deposit released earlier      14,500.00
          Deposit held                     500.00
          Deposit released                   0.00
          Balance due                   29,500.00

        Still open: X2

        """,
    }

    expect run_command("bills --ledger ledger") == CommandResult {
      stdout: """
        Final bill for X1 to Aero, 2027-01-20: billed outright, cancelled by credit note 1
          Exchange price, already paid  10,000.00
          Bought outright on request    30,000.00
          Total                         40,000.00
          Deposit held                  15,000.00
          Deposit released                   0.00
          Balance due                   15,000.00

        Credit note 1 for X1 to Aero, 2027-02-06: cancels the bill of 2027-01-20
        Reason: The core was found
          Charges cancelled      30,000.00
          Held as deposit again  15,000.00
          Balance credited       15,000.00

        Final bill for X1 to Aero, 2027-02-06: closed by core C1, after credit note 1, cancelled by credit note 2
          Exchange price, already paid  10,000.00
          Late by 5 days                   500.00
          Total                         10,500.00
          Deposit released earlier           0.00
          Deposit held                  15,000.00
          Deposit released              14,500.00
          Balance due                        0.00

        Credit note 2 for X1 to Aero, 2027-02-10: cancels the bill of 2027-02-06
        Reason: Cracked case found at teardown
          Charges cancelled      500.00
          Held as deposit again  500.00
          Balance credited         0.00

        Final bill for X1 to Aero, 2027-02-10: billed outright, after credit note 2
          Exchange price, already paid  10,000.00
          Bought outright on request    30,000.00
          Total                         40,000.00
          Deposit released earlier      14,500.00
          Deposit held                     500.00
          Deposit released                   0.00
          Balance due                   29,500.00

        """,
    }
  })
}

test "bills on request come last, and none is issued where a core closes the exchange"
    with scenarios {
  with_tool(() => {
    write_book(
      [Exchange { id: "X1", deposit: 32_000 }, Exchange { id: "X2" }, Exchange { id: "X3" }],
      [
        Core { id: "C1", received: "2027-01-25", exchange: "X2" },
        Core {
          id: "C2",
          received: "2027-01-26",
          exchange: "X3",
          inspection: Inspection { condition: "beyond_repair" },
        },
      ],
    )

    expect run_command("preview book --on 2027-03-01 --outright X3 --outright X1")
      == CommandResult {
        stdout: """
          Settlement of 2027-03-01: 3 final bills

          Core  Exchange  Decision
          C1    X2        accepted
          C2    X3        rejected: it's beyond repair

          Final bill for X2 to Aero, 2027-03-01: closed by core C1
            Exchange price, already paid  10,000.00
            Total                         10,000.00
            Deposit held                  15,000.00
            Deposit released              15,000.00
            Balance due                        0.00

          Final bill for X3 to Aero, 2027-03-01: billed outright
            Exchange price, already paid  10,000.00
            Bought outright on request    30,000.00
            Total                         40,000.00
            Deposit held                  15,000.00
            Deposit released                   0.00
            Balance due                   15,000.00

          Final bill for X1 to Aero, 2027-03-01: billed outright
            Exchange price, already paid  10,000.00
            Bought outright on request    30,000.00
            Total                         40,000.00
            Deposit held                  32,000.00
            Deposit released               2,000.00
            Balance due                        0.00

          """,
      }

    expect run_command("preview book --on 2027-03-01 --outright X2")
      == refused("exchange X2 can't be billed outright, since core C1 closes it")
  })
}

test "an exchange that's past its cutoff gets the usual bill, even if it's asked for"
    with scenarios {
  with_tool(() => {
    write_book([Exchange { id: "X1", cutoff: "2027-04-01" }, Exchange { id: "X2" }], [])
    expect run_command("preview book --on 2027-03-02 --outright X1 --outright X2")
      == CommandResult {
        stdout: """
          Settlement of 2027-03-02: 2 final bills

          Final bill for X2 to Aero, 2027-03-02: billed outright
            Exchange price, already paid      10,000.00
            No acceptable core by the cutoff  30,000.00
            Total                             40,000.00
            Deposit held                      15,000.00
            Deposit released                       0.00
            Balance due                       15,000.00

          Final bill for X1 to Aero, 2027-03-02: billed outright
            Exchange price, already paid  10,000.00
            Bought outright on request    30,000.00
            Total                         40,000.00
            Deposit held                  15,000.00
            Deposit released                   0.00
            Balance due                   15,000.00

          """,
      }
  })
}

test "a request is on_request in JSON and in the ledger, and preview records none" with scenarios {
  with_two_open(() => {
    previewed = run_command("preview {buy_x1} --json")
    expect read_file("ledger") == empty_ledger
    expect run_command("settle {buy_x1} --json") == previewed

    text = each(previewed.stdout, read_file("ledger") else "")
    expect json.parse(text).at("bills").item(0).at("lines").item(0).at("reason").text()
      == "on_request"
  })
}

test "a request that has to wait for the inspectors records nothing, not even a credit note"
    with scenarios {
  with_tool(() => {
    write_ledger([outright_bill("X1", "2027-03-12")])
    saved = read_file("ledger")
    write_book(x1_and_x2(), [Core { id: "C1", exchange: "X2", inspection: none }])
    options = "--cancel X1 --reason Slip --outright X1 --outright X2 --ledger ledger"
    expect run_command("{each("preview", "settle")} book --on 2027-01-20 {options}") == refused(
      "exchange X2 can't be billed outright yet, since core C1 may close it once the inspections are done"
    )
    expect read_file("ledger") == saved
  })
}

test "whatever fails, the ledger has all of a run's bills on request or none" with scenarios {
  with_two_open(() => check_all_or_nothing("settle {buy_x1} --outright X2"))
}

test "a request and another command at once act as if one ran after the other" with scenarios {
  with_two_open(() => {
    other = each(
      "settle {buy_x1}",
      "settle book --on 2027-01-21 --outright X2 --ledger ledger",
      "settle book --on 2027-01-21 --cancel X1 --reason Slip --ledger ledger",
      "settle book --on 2027-03-02 --ledger ledger",
    )

    check_concurrent("settle {buy_x1}", other)
  })
}
