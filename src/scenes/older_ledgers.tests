// Ledgers from an older release, which took an invisible mark for part of an id.

import server/scenarios { CommandResult, read_file, run_command }
import ./tool {
  Bill, Core, Exchange, Inspection, Note, outright_bill, refused, with_tool, write_book,
  write_ledger, x1_and_x2,
}

// An older release took C1 with a mark for another core, and let it close both exchanges.
fn with_core_billed_twice(scene: fn()) {
  with_tool(() => {
    write_ledger([
      Bill { exchange: "X1", core: "C1\u{a0}", issued: "2027-02-01" },
      Bill { exchange: "X2", core: "C1", issued: "2027-02-02" },
    ])
    write_book(x1_and_x2(), [Core { id: "C1" }])

    scene()
  })
}

fn printed_headings() -> List<Text> {
  run_command("bills --ledger ledger").stdout
    .lines()
    .filter(line => line.contains(" to Aero"))
    .map(line => Text(line))
}

test "an older ledger opens if it has a core under two ids, and the second bill is cancelled"
    with scenarios {
  with_core_billed_twice(() => {
    if each(false, true) {
      expect run_command("settle book --on 2027-02-03 --ledger ledger")
        == CommandResult { stdout: "Settlement of 2027-02-03: 0 final bills\n" }
    }

    expect run_command(
      `settle book --on 2027-02-03 --cancel X2 --reason "C1 had closed X1" --ledger ledger`
    )
      == CommandResult {
        stdout: """
          Settlement of 2027-02-03: 0 final bills, 1 credit note

          Credit note 1 for X2 to Aero, 2027-02-03: cancels the bill of 2027-02-02
          Reason: C1 had closed X1
            Charges cancelled      0.00
            Held as deposit again  0.00
            Balance credited       0.00

          Still open: X2

          """,
      }

    expect printed_headings() == [
      "Final bill for X1 to Aero, 2027-02-01: closed by core C1",
      "Final bill for X2 to Aero, 2027-02-02: closed by core C1, cancelled by credit note 1",
      "Credit note 1 for X2 to Aero, 2027-02-03: cancels the bill of 2027-02-02",
    ]
  })
}

test "a core that an older ledger has twice stops runs until the bill that it doesn't name is cancelled"
    with scenarios {
  with_core_billed_twice(() => {
    write_book(x1_and_x2(), [Core { id: "C1", exchange: "X2" }])

    command = "settle book --on 2027-02-03 --ledger ledger"
    expect run_command(command) == refused(
      "core C1 names exchange X2, but it closed X1, so cancel that bill or correct the book"
    )
    expect run_command("{command} --cancel X1 --reason Twice").stdout.ends_with("Still open: X1\n")
    expect run_command(command).stdout
      == "Settlement of 2027-02-03: 0 final bills\n\nStill open: X1\n"
  })
}

test "of an exchange's two bills in an older ledger, the later is cancelled first" with scenarios {
  with_tool(() => {
    marked = each("X1\u{a0}", "X1\u{fe0f}")
    (first, second) = each(("X1", marked), (marked, "X1"))
    write_ledger([outright_bill(first, "2027-03-02"), outright_bill(second, "2027-03-03")])
    write_book([Exchange { id: "X1" }], [])
    command = `settle book --on 2027-03-04 --cancel X1 --reason "Billed twice" --ledger ledger`
    expect run_command("{command} --cancel X1")
      == refused("exchange X1 is given twice to be cancelled")
    expect run_command(command) == CommandResult {
      stdout: """
        Settlement of 2027-03-04: 0 final bills, 1 credit note

        Credit note 1 for X1 to Aero, 2027-03-04: cancels the bill of 2027-03-03
        Reason: Billed twice
          Charges cancelled      30,000.00
          Held as deposit again  15,000.00
          Balance credited       15,000.00

        """,
    }

    write_book([Exchange { id: "X1" }], [Core { id: "C1" }])
    expect run_command(command).exit_code == 0
    expect printed_headings() == [
      "Final bill for X1 to Aero, 2027-03-02: billed outright, cancelled by credit note 2",
      "Final bill for X1 to Aero, 2027-03-03: billed outright, cancelled by credit note 1",
      "Credit note 1 for X1 to Aero, 2027-03-04: cancels the bill of 2027-03-03",
      "Credit note 2 for X1 to Aero, 2027-03-04: cancels the bill of 2027-03-02",
      "Final bill for X1 to Aero, 2027-03-04: closed by core C1, after credit note 2",
    ]
  })
}

test "a bill whose exchange has a mark is cancelled and replaced, and JSON has no mark"
    with scenarios {
  with_tool(() => {
    write_ledger([Bill { exchange: "X1\u{a0}", core: "C1" }])
    write_book(x1_and_x2(), [Core { id: "C1", inspection: Inspection { condition: "damaged" } }])
    options = `--cancel X1 --reason "Damage found" --ledger ledger --json`
    expect run_command("settle book --on 2027-01-19 {options}") == CommandResult {
      stdout: """
        \{
          "date": "2027-01-19",
          "verdicts": [
            \{
              "core": "C1",
              "exchange": "X1",
              "decision": "surcharged"
            }
          ],
          "credit_notes": [
            \{
              "number": 1,
              "exchange": "X1",
              "customer": "Aero",
              "issued": "2027-01-19",
              "reason": "Damage found",
              "bill_issued": "2027-01-12",
              "charges_cancelled": 0.00,
              "deposit_held_again": 0.00,
              "balance_credited": 0.00
            }
          ],
          "bills": [
            \{
              "exchange": "X1",
              "customer": "Aero",
              "core": "C1",
              "issued": "2027-01-19",
              "exchange_price": 10000.00,
              "outright_price": 40000.00,
              "lines": [
                \{
                  "reason": "damaged",
                  "assessed": 2500.00,
                  "billed": 2500.00
                }
              ],
              "total": 12500.00,
              "after_credit_note": 1,
              "deposit_released_earlier": 15000.00,
              "deposit": 0.00,
              "deposit_released": 0.00,
              "balance_due": 2500.00
            }
          ],
          "still_open": [
            "X2"
          ]
        }

        """,
    }
  })
}

test "an older note cancels the twin that it spells, and cancelling the other too stops the run"
    with scenarios {
  with_tool(() => {
    marked = "X1\u{fe0f}"
    write_ledger(
      [
        Bill { exchange: marked, core: "C1", issued: "2027-02-01" },
        Bill { exchange: "X1", core: "C2", issued: "2027-02-02" },
      ],
      Note {
        exchange: marked,
        issued: "2027-02-03",
        reason: "Billed twice",
        bill_issued: "2027-02-01",
      },
    )

    expect run_command("bills --ledger ledger") == CommandResult {
      stdout: """
        Final bill for X1 to Aero, 2027-02-01: closed by core C1, cancelled by credit note 1
          Exchange price, already paid  10,000.00
          Total                         10,000.00
          Deposit held                  15,000.00
          Deposit released              15,000.00
          Balance due                        0.00

        Final bill for X1 to Aero, 2027-02-02: closed by core C2
          Exchange price, already paid  10,000.00
          Total                         10,000.00
          Deposit held                  15,000.00
          Deposit released              15,000.00
          Balance due                        0.00

        Credit note 1 for X1 to Aero, 2027-02-03: cancels the bill of 2027-02-01
        Reason: Billed twice
          Charges cancelled      0.00
          Held as deposit again  0.00
          Balance credited       0.00

        """,
    }

    saved = read_file("ledger")
    write_book(
      [Exchange { id: "X1" }],
      [Core { id: "C2", inspection: Inspection { condition: "damaged" } }],
    )
    expect run_command(
      `settle book --on 2027-02-04 --cancel X1 --reason "Damage found" --ledger ledger`
    ) == refused("exchange X1 has a deposit of 15000.00, but 30000.00 was released earlier")
    expect read_file("ledger") == saved
  })
}
