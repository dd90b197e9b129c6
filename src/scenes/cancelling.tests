// Cancelling a wrong bill with `--cancel`.

import server/scenarios {
  CommandResult, check_all_or_nothing, check_concurrent, read_file, run_command, write_file,
}
import ./tool {
  Bill, Core, Exchange, Inspection, Line, outright_bill, refused, with_tool, write_book,
  write_ledger, x1_and_x2,
}

const tag_arrived =
  `book --on 2027-01-19 --cancel X1 --reason "The removal tag arrived" --ledger ledger`

// X1 charges 300 for a missing removal tag. C1 came with the tag, and is in this condition.
fn write_book_with_tag(condition: Str, outright_price: Int = 40_000, name: Str = "book") {
  write_book(
    [
      Exchange {
        id: "X1",
        outright_price,
        paperwork: Map.of_pairs([("removal tag", :charge(300))]),
      },
    ],
    [Core { id: "C1", inspection: Inspection { condition, paperwork: ["removal tag"] } }],
    name,
  )
}

// X1 was billed as if the tag had been missing.
fn with_wrong_bill(scene: fn()) {
  with_tool(() => {
    tag = Line { reason: :missing_document("removal tag"), assessed: 300, billed: 300 }
    write_ledger([Bill { lines: [tag], total: 10_300, deposit_released: 14_700 }])
    write_book_with_tag("repairable")
    scene()
  })
}

test "a bill is cancelled and issued again, and then so is the new one" with scenarios {
  with_wrong_bill(() => {
    expect run_command("settle {tag_arrived}") == CommandResult {
      stdout: """
        Settlement of 2027-01-19: 1 final bill, 1 credit note

        Core  Exchange  Decision
        C1    X1        accepted

        Credit note 1 for X1 to Aero, 2027-01-19: cancels the bill of 2027-01-12
        Reason: The removal tag arrived
          Charges cancelled      300.00
          Held as deposit again  300.00
          Balance credited         0.00

        Final bill for X1 to Aero, 2027-01-19: closed by core C1, after credit note 1
          Exchange price, already paid  10,000.00
          Total                         10,000.00
          Deposit released earlier      14,700.00
          Deposit held                     300.00
          Deposit released                 300.00
          Balance due                        0.00

        """,
    }

    saved = read_file("ledger")
    expect run_command("settle {tag_arrived}") == refused(
      "exchange X1 would get the same bill again, so correct the book before you cancel it"
    )
    expect read_file("ledger") == saved

    write_book_with_tag("damaged")
    expect run_command(
      `settle book --on 2027-02-02 --cancel X1 --reason "Damage found at teardown" --ledger ledger`
    )
      == CommandResult {
        stdout: """
          Settlement of 2027-02-02: 1 final bill, 1 credit note

          Core  Exchange  Decision
          C1    X1        surcharged

          Credit note 2 for X1 to Aero, 2027-02-02: cancels the bill of 2027-01-19
          Reason: Damage found at teardown
            Charges cancelled      0.00
            Held as deposit again  0.00
            Balance credited       0.00

          Final bill for X1 to Aero, 2027-02-02: closed by core C1, after credit note 2
            Exchange price, already paid  10,000.00
            Damage                         2,500.00
            Total                         12,500.00
            Deposit released earlier      15,000.00
            Deposit held                       0.00
            Deposit released                   0.00
            Balance due                    2,500.00

          """,
      }

    expect run_command("bills --ledger ledger") == CommandResult {
      stdout: """
        Final bill for X1 to Aero, 2027-01-12: closed by core C1, cancelled by credit note 1
          Exchange price, already paid   10,000.00
          Missing document: removal tag     300.00
          Total                          10,300.00
          Deposit held                   15,000.00
          Deposit released               14,700.00
          Balance due                         0.00

        Credit note 1 for X1 to Aero, 2027-01-19: cancels the bill of 2027-01-12
        Reason: The removal tag arrived
          Charges cancelled      300.00
          Held as deposit again  300.00
          Balance credited         0.00

        Final bill for X1 to Aero, 2027-01-19: closed by core C1, after credit note 1, cancelled by credit note 2
          Exchange price, already paid  10,000.00
          Total                         10,000.00
          Deposit released earlier      14,700.00
          Deposit held                     300.00
          Deposit released                 300.00
          Balance due                        0.00

        Credit note 2 for X1 to Aero, 2027-02-02: cancels the bill of 2027-01-19
        Reason: Damage found at teardown
          Charges cancelled      0.00
          Held as deposit again  0.00
          Balance credited       0.00

        Final bill for X1 to Aero, 2027-02-02: closed by core C1, after credit note 2
          Exchange price, already paid  10,000.00
          Damage                         2,500.00
          Total                         12,500.00
          Deposit released earlier      15,000.00
          Deposit held                       0.00
          Deposit released                   0.00
          Balance due                    2,500.00

        """,
    }
  })
}

test "a bill from the wrong month is cancelled, and the new one comes in a later run"
    with scenarios {
  with_tool(() => {
    write_ledger([outright_bill("X1", "2027-03-12")])
    write_book([Exchange { id: "X1" }], [])
    expect run_command(
      `settle book --on 2027-01-13 --cancel X1 --reason "Settled with the wrong month" --ledger ledger`
    )
      == CommandResult {
        stdout: """
          Settlement of 2027-01-13: 0 final bills, 1 credit note

          Credit note 1 for X1 to Aero, 2027-01-13: cancels the bill of 2027-03-12
          Reason: Settled with the wrong month
            Charges cancelled      30,000.00
            Held as deposit again  15,000.00
            Balance credited       15,000.00

          Still open: X1

          """,
      }

    late = Core { id: "C1", received: "2027-02-05" }
    write_book([Exchange { id: "X1" }], [late])
    expect run_command("settle book --on 2027-02-06 --ledger ledger") == CommandResult {
      stdout: """
        Settlement of 2027-02-06: 1 final bill

        Core  Exchange  Decision
        C1    X1        surcharged

        Final bill for X1 to Aero, 2027-02-06: closed by core C1, after credit note 1
          Exchange price, already paid  10,000.00
          Late by 5 days                   500.00
          Total                         10,500.00
          Deposit released earlier           0.00
          Deposit held                  15,000.00
          Deposit released              14,500.00
          Balance due                        0.00

        """,
    }
  })
}

test "two bills are cancelled so that a core can move, if it's still in the book" with scenarios {
  with_tool(() => {
    write_ledger([Bill { exchange: "X1", core: "C1" }, outright_bill("X2", "2027-03-02")])
    saved = read_file("ledger")
    sold: List<Exchange> = [
      Exchange { id: "X1", accepted_models: ["A", "B"] },
      Exchange { id: "X2" },
    ]
    c1 = Core { id: "C1" }
    c2 = Core { id: "C2", received: "2027-01-20", inspection: Inspection { model: "B" } }
    options = `--cancel X2 --cancel X1 --reason "Both cores came on time" --ledger ledger`

    write_book(sold, [c1, c2])
    expect run_command("preview book --on 2027-03-05 {options}") == CommandResult {
      stdout: """
        Settlement of 2027-03-05: 2 final bills, 2 credit notes

        Core  Exchange  Decision
        C1    X2        accepted
        C2    X1        accepted

        Credit note 1 for X2 to Aero, 2027-03-05: cancels the bill of 2027-03-02
        Reason: Both cores came on time
          Charges cancelled      30,000.00
          Held as deposit again  15,000.00
          Balance credited       15,000.00

        Credit note 2 for X1 to Aero, 2027-03-05: cancels the bill of 2027-01-12
        Reason: Both cores came on time
          Charges cancelled      0.00
          Held as deposit again  0.00
          Balance credited       0.00

        Final bill for X1 to Aero, 2027-03-05: closed by core C2, after credit note 2
          Exchange price, already paid  10,000.00
          Total                         10,000.00
          Deposit released earlier      15,000.00
          Deposit held                       0.00
          Deposit released                   0.00
          Balance due                        0.00

        Final bill for X2 to Aero, 2027-03-05: closed by core C1, after credit note 1
          Exchange price, already paid  10,000.00
          Total                         10,000.00
          Deposit released earlier           0.00
          Deposit held                  15,000.00
          Deposit released              15,000.00
          Balance due                        0.00

        """,
    }

    write_book(sold, [c2])
    expect run_command("settle book --on 2027-03-05 {options}")
      == refused("core C1 has to be in the book for the bill for X1 to be cancelled")
    expect read_file("ledger") == saved
  })
}

test "a bill is cancelled and replaced once its core's date has been corrected" with scenarios {
  with_tool(() => {
    write_ledger([Bill { exchange: "X1", core: "C1" }])
    write_book(x1_and_x2(), [Core { id: "C1", received: "2027-02-10" }])

    expect run_command(
      `settle book --on 2027-02-13 --cancel X1 --reason "It came in February" --ledger ledger`
    )
      == CommandResult {
        stdout: """
          Settlement of 2027-02-13: 1 final bill, 1 credit note

          Core  Exchange  Decision
          C1    X1        surcharged

          Credit note 1 for X1 to Aero, 2027-02-13: cancels the bill of 2027-01-12
          Reason: It came in February
            Charges cancelled      0.00
            Held as deposit again  0.00
            Balance credited       0.00

          Final bill for X1 to Aero, 2027-02-13: closed by core C1, after credit note 1
            Exchange price, already paid  10,000.00
            Late by 10 days                1,000.00
            Total                         11,000.00
            Deposit released earlier      15,000.00
            Deposit held                       0.00
            Deposit released                   0.00
            Balance due                    1,000.00

          Still open: X2

          """,
      }

    expect run_command("settle book --on 2027-02-14 --ledger ledger")
      == CommandResult { stdout: "Settlement of 2027-02-14: 0 final bills\n\nStill open: X2\n" }
  })
}

test "a bill is cancelled once its exchange's opening has been corrected, and replaced in a later run"
    with scenarios {
  with_tool(() => {
    write_ledger([outright_bill("X1", "2026-12-20")])
    write_book([Exchange { id: "X1" }], [])
    expect run_command(
      "settle book --on 2027-01-01 --cancel X1 --reason Year --ledger ledger"
    ).stdout.ends_with("Still open: X1\n")
    expect run_command("settle book --on 2027-03-02 --ledger ledger").stdout
      .contains("Final bill for X1 to Aero, 2027-03-02: billed outright, after credit note 1")
  })
}

test "--cancel needs one --reason that isn't blank, and --reason needs --cancel" with scenarios {
  with_wrong_bill(() => {
    saved = read_file("ledger")
    options = each(
      "--cancel X1",
      "--reason Slip",
      "--cancel X1 --reason ''",
      "--cancel X1 --reason ' \u{a0}'",
      "--cancel X1 --reason '\u{fe0f}'",
      "--cancel X1 --reason Slip --reason Other",
    )

    result =
      run_command("{each("preview", "settle")} book --on 2027-01-19 --ledger ledger {options}")
    expect result.exit_code == 2 and result.stdout == "" and result.stderr.contains("--reason")
    expect read_file("ledger") == saved
  })
}

test "JSON has credit notes only in a run that issues them" with scenarios {
  with_wrong_bill(() => {
    printed = run_command("settle {tag_arrived} --json").stdout.words().list().join(" ")
    expect printed.contains(
      `"credit_notes": [ { "number": 1, "exchange": "X1", "customer": "Aero", "issued": "2027-01-19", `
        + `"reason": "The removal tag arrived", "bill_issued": "2027-01-12", `
        + `"charges_cancelled": 300.00, "deposit_held_again": 300.00, "balance_credited": 0.00 } ]`
    )
    expect printed.contains(
      `"after_credit_note": 1, "deposit_released_earlier": 14700.00, "deposit": 300.00,`
    )

    later = run_command("settle book --on 2027-01-20 --ledger ledger --json")
    expect later.exit_code == 0 and not later.stdout.contains("credit_note")
  })
}

test "a ledger whose note or earlier release was edited is refused by every command"
    with scenarios {
  with_wrong_bill(() => {
    expect run_command("settle {tag_arrived}").exit_code == 0
    field = each(`"charges_cancelled": `, `"deposit_released_earlier": `)
    edited = (read_file("ledger") else "").replace(field, "{field}1")
    write_file("ledger", edited)

    command = each("settle book --on 2027-01-20", "preview book --on 2027-01-20", "bills")
    result = run_command("{command} --ledger ledger")
    expect result.exit_code == 1 and result.stdout == ""
    expect result.stderr.contains("doesn't agree with the bills and notes before it")
    expect read_file("ledger") == edited
  })
}

test "whatever fails, the ledger has both a note and its new bill, or neither" with scenarios {
  with_wrong_bill(() => check_all_or_nothing("settle {tag_arrived}"))
}

test "a cancellation and another command at once act as if one ran after the other" with scenarios {
  with_wrong_bill(() => {
    write_book_with_tag("repairable", outright_price: 41_000, name: "dearer")
    other = each(
      "settle {tag_arrived}",
      "settle dearer --on 2027-01-20 --cancel X1 --reason Price --ledger ledger",
      "settle book --on 2027-01-20 --ledger ledger",
      "bills --ledger ledger",
    )

    check_concurrent("settle {tag_arrived}", other)
  })
}
