// Slips in the book, the year or the ledger that stop a run.

import server/scenarios { CommandResult, read_file, run_command, write_file }
import ./tool {
  Bill, Core, Exchange, Inspection, Note, empty_ledger, refused, with_tool, write_book,
  write_ledger, x1_and_x2,
}

const billed_outright = """
  Settlement of 2028-01-01: 1 final bill

  Final bill for X1 to Aero, 2028-01-01: billed outright
    Exchange price, already paid      10,000.00
    No acceptable core by the cutoff  30,000.00
    Total                             40,000.00
    Deposit held                      15,000.00
    Deposit released                       0.00
    Balance due                       15,000.00

  """

test "a model or an id that ends in a character that can't be seen stops the run" with scenarios {
  with_tool(() => {
    write_ledger([Bill { exchange: "X1", core: "C1" }])
    saved = read_file("ledger")
    (mark, code) = each(("\u{fe0f}", "FE0F"), ("\u{34f}", "034F"), ("\u{3164}", "3164"))
    core =
      each(Core { id: "C1", inspection: Inspection { model: "A{mark}" } }, Core { id: "C1{mark}" })
    write_book(x1_and_x2(), [core])

    result = run_command("{each("preview", "settle")} book --on 2027-03-02 --ledger ledger")
    expect result.exit_code == 1 and result.stdout == ""
    expect result.stderr.ends_with("with a space or an invisible character (U+{code})\n")
    expect read_file("ledger") == saved
  })
}

test "a new core or exchange with the id of one that was settled stops the run" with scenarios {
  with_tool(() => {
    expect run_command("settle book --on 2027-01-08 --ledger ledger").exit_code == 0
    saved = read_file("ledger")

    // The example's exchanges and cores have left the book, as they may once they're billed.
    sold = Exchange { id: "X-200", opened: "2027-02-01", due: "2027-03-01", cutoff: "2027-04-01" }
    returned = Core { id: "C-200", received: "2027-02-20", inspection: none }
    write_book([sold], [Core { ..returned, id: "C-1" }], "core")
    write_book([Exchange { ..sold, id: "X-101" }], [returned], "exchange")
    expect run_command("settle core --on 2027-04-02 --ledger ledger")
      == refused("core C-1 was received after the bill that has its id, so the id was used before")
    expect run_command("settle exchange --on 2027-04-02 --ledger ledger") == refused(
      "exchange X-101 was opened after the bill that has its id, so the id was used before"
    )
    expect read_file("ledger") == saved
  })
}

test "a core that's dated after both its cancelled bill and the note stops the run" with scenarios {
  with_tool(() => {
    write_ledger([Bill { exchange: "X1", core: "C1" }], Note {
      issued: "2027-01-13",
      reason: "Wrong core",
    })

    write_book([Exchange { id: "X1" }], [Core { id: "C1", received: "2027-01-14" }])
    expect run_command("settle book --on 2027-01-20 --ledger ledger")
      == refused("core C1 was received after the bill that has its id, so the id was used before")
  })
}

test "a slip in a core's exchange or customer stops the run" with scenarios {
  with_tool(() => {
    command = "{each("preview", "settle")} book --on 2027-03-02 --ledger ledger"
    inspection: Inspection? = each(none, Inspection {})
    sold: List<Exchange> = [Exchange { id: "X1" }, Exchange { id: "X2", customer: "Borealis" }]

    write_book(sold, [Core { id: "C1", exchange: "X01", inspection }])
    expect run_command(command)
      == refused("core C1 names exchange X01, which is in neither the book nor the ledger")

    write_book(sold, [Core { id: "C1", exchange: "X2", inspection }])
    expect run_command(command) == refused("core C1 names exchange X2, which is another customer's")

    write_book(sold, [Core { id: "C1", customer: "Areo", inspection }])
    expect run_command(command) == refused("core C1 is from Areo, who has no exchange and no bill")
    expect read_file("ledger") == empty_ledger
  })
}

test "a billed core that's entered for another exchange stops the run, until it's cancelled"
    with scenarios {
  with_tool(() => {
    write_ledger([Bill { exchange: "X1", core: "C1", issued: "2027-02-01" }])
    saved = read_file("ledger")
    write_book(x1_and_x2(), [Core { id: "C1", exchange: "X2" }])

    command = "{each("preview", "settle")} book --on 2027-03-02 --ledger ledger"
    expect run_command(command) == refused(
      "core C1 names exchange X2, but it closed X1, so cancel that bill or correct the book"
    )
    expect read_file("ledger") == saved

    expect run_command("{command} --cancel X1 --reason 'The core was for X2'") == CommandResult {
      stdout: """
        Settlement of 2027-03-02: 2 final bills, 1 credit note

        Core  Exchange  Decision
        C1    X2        accepted

        Credit note 1 for X1 to Aero, 2027-03-02: cancels the bill of 2027-02-01
        Reason: The core was for X2
          Charges cancelled      0.00
          Held as deposit again  0.00
          Balance credited       0.00

        Final bill for X1 to Aero, 2027-03-02: billed outright, after credit note 1
          Exchange price, already paid      10,000.00
          No acceptable core by the cutoff  30,000.00
          Total                             40,000.00
          Deposit released earlier          15,000.00
          Deposit held                           0.00
          Deposit released                       0.00
          Balance due                       30,000.00

        Final bill for X2 to Aero, 2027-03-02: closed by core C1
          Exchange price, already paid  10,000.00
          Total                         10,000.00
          Deposit held                  15,000.00
          Deposit released              15,000.00
          Balance due                        0.00

        """,
    }
  })
}

test "a core that's dated before the open exchange that it names stops the run" with scenarios {
  with_tool(() => {
    inspection: Inspection? = each(none, Inspection {})
    write_book(
      [Exchange { id: "X1" }],
      [Core { id: "C1", received: "2026-01-10", exchange: "X1", inspection }],
    )
    expect run_command("{each("preview", "settle")} book --on 2027-03-02 --ledger ledger")
      == refused(
        "core C1 was received on 2026-01-10, but names exchange X1, which was opened on 2027-01-01"
      )
    expect read_file("ledger") == empty_ledger
  })
}

test "an unknown exchange is reported before an early core, or a billed one that names another"
    with scenarios {
  with_tool(() => {
    write_ledger([Bill { exchange: "X1", core: "C2" }])
    write_book(x1_and_x2() + [Exchange { id: "X3" }], [
      Core { id: "C1", received: "2026-01-10", exchange: "X2" },
      Core { id: "C2", exchange: "X2" },
      Core { id: "C3", exchange: "X03" },
    ])

    expect run_command("preview book --on 2027-01-20 --ledger ledger")
      == refused("core C3 names exchange X03, which is in neither the book nor the ledger")
  })
}

test "settle stops on a day that's 365 days past all that's in the book" with scenarios {
  with_tool(() => {
    write_book([Exchange { id: "X1" }], [])
    today = each("2028-01-01", "2028-01-12", "9999-12-31")
    expect run_command("settle book --on {today} --ledger ledger") == refused(
      "--on {today} is 365 days or more after 2027-01-01, when the book last had an exchange opened or a core received. If that's right, add --confirm-date"
    )
    expect read_file("ledger") == empty_ledger
  })
}

test "a day that may be in the wrong year can be previewed, or confirmed" with scenarios {
  with_tool(() => {
    write_book([Exchange { id: "X1" }], [])
    expect run_command("preview book --on 2028-01-01 --ledger ledger")
      == CommandResult { stdout: billed_outright }
    expect run_command("settle book --on 2028-01-01 --ledger ledger --confirm-date")
      == CommandResult { stdout: billed_outright }
    expect billed_outright.ends_with(run_command("bills --ledger ledger").stdout)
    expect read_file("ledger") != empty_ledger
  })
}

test "a wrong year is judged from the book's latest date, even once that has been billed"
    with scenarios {
  with_tool(() => {
    write_book([Exchange { id: "X1" }], [Core { id: "C1" }])
    expect run_command("settle book --on 2028-01-09 --ledger ledger").stdout
      .contains("1 final bill")
    expect run_command("settle book --on 2028-01-09 --ledger ledger").exit_code == 0
    expect run_command("settle book --on 2028-01-10 --ledger ledger").stderr
      .starts_with("final-bill: --on 2028-01-10 is 365 days or more after 2027-01-10,")
  })
}

test "an empty book can be settled on any day" with scenarios {
  with_tool(() => {
    write_book([], [])
    expect run_command("settle book --on 9999-12-31 --ledger ledger")
      == CommandResult { stdout: "Settlement of 9999-12-31: 0 final bills\n" }
  })
}

test "a ledger whose bill has lost its core is refused by every command" with scenarios {
  with_tool(() => {
    write_book(x1_and_x2(), [Core { id: "C1" }])
    expect run_command("settle book --on 2027-01-12 --ledger ledger").exit_code == 0
    edited = (read_file("ledger") else "").replace(`"core": "C1",`, "")
    write_file("ledger", edited)

    command = each("settle book --on 2027-01-13", "preview book --on 2027-01-13", "bills")
    result = run_command("{command} --ledger ledger")
    expect result.exit_code == 1 and result.stdout == ""
    expect result.stderr.starts_with("final-bill: ledger: ")
    expect read_file("ledger") == edited
  })
}
