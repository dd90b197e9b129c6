import server/scenarios {
  CommandResult, check_all_or_nothing, check_concurrent, read_file, run_command, start_command,
  write_file,
}
import ./scenes/tool {
  Bill, Core, Exchange, Inspection, Line, empty_ledger, example, outright_bill, refused, with_tool,
  write_book, write_ledger, x1_and_x2,
}

const settle_example = "settle book --on 2027-01-08 --ledger ledger"

const example_report = """
  Settlement of 2027-01-08: 2 final bills

  Core  Exchange  Decision
  C-1   X-101     surcharged
  C-2   X-102     rejected: its model isn't accepted
  C-3   -         awaiting inspection

  Final bill for X-101 to Aero, 2027-01-08: closed by core C-1
    Exchange price, already paid                 10,000.00
    Late by 5 days                                  500.00
    Short life: rotor, 2000.00 of 3000.00 hours   3,000.00
    Missing component: cover                        450.00
    Total                                        13,950.00
    Deposit held                                 15,000.00
    Deposit released                             11,050.00
    Balance due                                       0.00

  Final bill for X-102 to Borealis, 2027-01-08: billed outright
    Exchange price, already paid       4,000.00
    No acceptable core by the cutoff  14,000.00
    Total                             18,000.00
    Deposit held                       6,000.00
    Deposit released                       0.00
    Balance due                        8,000.00

  Still open: X-103

  """

test "preview prints the settlement" with scenarios {
  with_tool(() => {
    expect run_command("preview book --on 2027-01-08") == CommandResult { stdout: example_report }

    printed = json.parse(run_command("preview book --on 2027-01-08 --json").stdout)
    expect printed.at("verdicts").item(0).at("decision").text() == "surcharged"
    expect printed.at("bills").item(0).at("deposit_released").json() == "11050.00"
  })
}

test "a mistake in the book exits with 1" with scenarios {
  with_tool(() => {
    write_book([Exchange { id: "X1", deposit: -1 }], [], "negative")
    write_book([], [Core { id: "C-1" }, Core { id: "C-1", customer: "Borealis" }], "twice")
    write_book([], [Core { id: "C-1" }, Core { id: "C-2\u{a0}" }], "pasted")
    expect run_command("preview negative --on 2027-01-08")
      == refused(`negative: "exchanges[0].deposit": must be at least 0`)
    expect run_command("preview twice --on 2027-01-08")
      == refused("twice: core C-1 is listed twice")
    expect run_command("preview pasted --on 2027-01-08") == refused(
      "pasted: the name \"C-2\u{a0}\" can't begin or end with a space or an invisible character (U+00A0)"
    )
    expect run_command("preview book --on 2027-01-05")
      == refused("core C-3 was received after the day of the settlement")
  })
}

test "a wrong command line or a missing file exits with 2" with scenarios {
  with_tool(() => {
    expect run_command("preview book").exit_code == 2
    expect run_command("preview book --on 2027-02-30").exit_code == 2
    expect run_command("preview none --on 2027-01-08")
      == CommandResult { exit_code: 2, stderr: "final-bill: \"none\": no such file or folder\n" }
  })
}

test "settle records its bills, so that no later run issues them again" with scenarios {
  with_tool(() => {
    expect run_command("preview book --on 2027-01-08 --ledger ledger").stdout == example_report
    expect read_file("ledger") == empty_ledger
    expect run_command(settle_example) == CommandResult { stdout: example_report }

    again = run_command("{each("preview", "settle")} book --on 2027-01-09 --ledger ledger")
    expect again.stdout.starts_with("Settlement of 2027-01-09: 0 final bills\n")

    reprinted = run_command("bills --ledger ledger").stdout
    expect reprinted.count("Final bill") == 2 and example_report.contains(reprinted)
  })
}

test "a new core or exchange with the id of one that was settled stops the run" with scenarios {
  with_tool(() => {
    expect run_command(settle_example).exit_code == 0
    saved = read_file("ledger")

    // The example's exchanges and cores have left the book, as they may once they're billed.
    sold = Exchange { id: "X-200", opened: "2027-02-01", due: "2027-03-01", cutoff: "2027-04-01" }
    returned = Core { id: "C-200", received: "2027-02-20", inspection: none }
    write_book([sold], [Core { ..returned, id: "C-1" }], "core")
    write_book([Exchange { ..sold, id: "X-101" }], [returned], "exchange")
    expect run_command("settle core --on 2027-04-02 --ledger ledger")
      == refused("core C-1 was received after the bill that has its id, so the id was used before")
    expect run_command("settle exchange --on 2027-04-02 --ledger ledger") == refused(
      "exchange X-101 was opened after the bill that has its id, so the id was used before"
    )
    expect read_file("ledger") == saved
  })
}

test "only init starts a ledger, and it never replaces one" with scenarios {
  with_tool(() => {
    expect run_command("settle book --on 2027-01-08 --ledger new")
      == CommandResult { exit_code: 2, stderr: "final-bill: \"new\": no such file or folder\n" }
    expect run_command("init --ledger new") == CommandResult {}
    expect run_command("settle book --on 2027-01-08 --ledger new").stdout == example_report

    saved = read_file("new")
    expect run_command("init --ledger new").exit_code == 2
    expect read_file("new") == saved
  })
}

test "a damaged ledger, or another file in its place, is refused and left alone" with scenarios {
  with_tool(() => {
    contents = each("", "\{}", empty_ledger[..9], example.utf8() else never)
    write_file("ledger", contents)
    expect run_command(settle_example).exit_code == 1
    expect read_file("ledger") == contents
  })
}

test "bills whose printing was lost can be printed again" with scenarios {
  with_tool(() => {
    process = start_command(settle_example)
    process.close_output()
    expect process.wait_for_exit(1m) == 3
    expect run_command("bills --ledger ledger").stdout.count("Final bill") == 2
  })
}

test "whatever fails, the ledger has all of a settlement's bills or none" with scenarios {
  with_tool(() => check_all_or_nothing(settle_example))
}

table Concurrent | arguments: Str {
  settle_today   | "settle book --on 2027-01-08 --ledger ledger"
  settle_later   | "settle book --on 2027-04-01 --ledger ledger"
  list_bills     | "bills --ledger ledger"
  start_another  | "init --ledger new"
}

test "two commands at once act as if one ran after the other" (
  first: Concurrent,
  second: Concurrent,
) with scenarios {
  with_tool(() => check_concurrent(first.arguments, second.arguments))
}

test "a slip in a core's exchange or customer stops the run" with scenarios {
  with_tool(() => {
    command = "{each("preview", "settle")} book --on 2027-03-02 --ledger ledger"
    inspection: Inspection? = each(none, Inspection {})
    sold: List<Exchange> = [Exchange { id: "X1" }, Exchange { id: "X2", customer: "Borealis" }]

    write_book(sold, [Core { id: "C1", exchange: "X01", inspection }])
    expect run_command(command)
      == refused("core C1 names exchange X01, which is in neither the book nor the ledger")

    write_book(sold, [Core { id: "C1", exchange: "X2", inspection }])
    expect run_command(command) == refused("core C1 names exchange X2, which is another customer's")

    write_book(sold, [Core { id: "C1", customer: "Areo", inspection }])
    expect run_command(command) == refused("core C1 is from Areo, who has no exchange and no bill")
    expect read_file("ledger") == empty_ledger
  })
}

test "settle stops on a day that's 365 days past all that's in the book" with scenarios {
  with_tool(() => {
    write_book([Exchange { id: "X1" }], [])
    today = each("2028-01-01", "2028-01-12", "9999-12-31")
    expect run_command("settle book --on {today} --ledger ledger") == refused(
      "--on {today} is 365 days or more after 2027-01-01, when the book last had an exchange opened or a core received. If that's right, add --confirm-date"
    )
    expect read_file("ledger") == empty_ledger
  })
}

const billed_outright = """
  Settlement of 2028-01-01: 1 final bill

  Final bill for X1 to Aero, 2028-01-01: billed outright
    Exchange price, already paid      10,000.00
    No acceptable core by the cutoff  30,000.00
    Total                             40,000.00
    Deposit held                      15,000.00
    Deposit released                       0.00
    Balance due                       15,000.00

  """

test "a day that may be in the wrong year can be previewed, or confirmed" with scenarios {
  with_tool(() => {
    write_book([Exchange { id: "X1" }], [])
    expect run_command("preview book --on 2028-01-01 --ledger ledger")
      == CommandResult { stdout: billed_outright }
    expect run_command("settle book --on 2028-01-01 --ledger ledger --confirm-date")
      == CommandResult { stdout: billed_outright }
    expect billed_outright.ends_with(run_command("bills --ledger ledger").stdout)
    expect read_file("ledger") != empty_ledger
  })
}

test "a wrong year is judged from the book's latest date, even once that has been billed"
    with scenarios {
  with_tool(() => {
    write_book([Exchange { id: "X1" }], [Core { id: "C1" }])
    expect run_command("settle book --on 2028-01-09 --ledger ledger").stdout
      .contains("1 final bill")
    expect run_command("settle book --on 2028-01-09 --ledger ledger").exit_code == 0
    expect run_command("settle book --on 2028-01-10 --ledger ledger").stderr
      .starts_with("final-bill: --on 2028-01-10 is 365 days or more after 2027-01-10,")
  })
}

test "an empty book can be settled on any day" with scenarios {
  with_tool(() => {
    write_book([], [])
    expect run_command("settle book --on 9999-12-31 --ledger ledger")
      == CommandResult { stdout: "Settlement of 9999-12-31: 0 final bills\n" }
  })
}

test "a ledger whose bill has lost its core is refused by every command" with scenarios {
  with_tool(() => {
    write_book(x1_and_x2(), [Core { id: "C1" }])
    expect run_command("settle book --on 2027-01-12 --ledger ledger").exit_code == 0
    edited = (read_file("ledger") else "").replace(`"core": "C1",`, "")
    write_file("ledger", edited)

    command = each("settle book --on 2027-01-13", "preview book --on 2027-01-13", "bills")
    result = run_command("{command} --ledger ledger")
    expect result.exit_code == 1 and result.stdout == ""
    expect result.stderr.starts_with("final-bill: ledger: ")
    expect read_file("ledger") == edited
  })
}

test "a core that awaits inspection is shown against the exchange that it names" with scenarios {
  with_tool(() => {
    write_book([Exchange { id: "X1" }], [Core { id: "C1", exchange: "X1", inspection: none }])
    expect run_command("settle book --on 2027-03-02 --ledger ledger") == CommandResult {
      stdout: """
        Settlement of 2027-03-02: 0 final bills

        Core  Exchange  Decision
        C1    X1        awaiting inspection

        Still open: X1

        """,
    }
  })
}

test "a rejected core is shown against an exchange that takes its model, if it can be"
    with scenarios {
  with_tool(() => {
    write_ledger([Bill { exchange: "X0", customer: "Cirrus", core: "C0", issued: "2027-01-05" }])
    write_book(
      [Exchange { id: "X1", accepted_models: ["B"] }, Exchange { id: "X2" }],
      [
        Core { id: "C1", inspection: Inspection { condition: "beyond_repair" } },
        Core { id: "C2", customer: "Cirrus", exchange: "X0" },
        Core { id: "C3", customer: "Cirrus" },
      ],
    )

    expect run_command("settle book --on 2027-01-12 --ledger ledger") == CommandResult {
      stdout: """
        Settlement of 2027-01-12: 0 final bills

        Core  Exchange  Decision
        C1    X2        rejected: it's beyond repair
        C2    X0        rejected: the customer has no such open exchange
        C3    -         rejected: the customer has no open exchange for this model

        Still open: X1, X2

        """,
    }
  })
}

// X1 charges 300 for a missing removal tag. C1 came with the tag, and is in this condition.
fn write_book_with_tag(condition: Str, outright_price: Int = 40_000, name: Str = "book") {
  write_book(
    [
      Exchange {
        id: "X1",
        outright_price,
        paperwork: Map.of_pairs([("removal tag", :charge(300))]),
      },
    ],
    [Core { id: "C1", inspection: Inspection { condition, paperwork: ["removal tag"] } }],
    name,
  )
}

// X1 was billed as if the tag had been missing.
fn with_wrong_bill(scene: fn()) {
  with_tool(() => {
    tag = Line { reason: :missing_document("removal tag"), assessed: 300, billed: 300 }
    write_ledger([Bill { lines: [tag], total: 10_300, deposit_released: 14_700 }])
    write_book_with_tag("repairable")
    scene()
  })
}

const tag_arrived =
  `book --on 2027-01-19 --cancel X1 --reason "The removal tag arrived" --ledger ledger`

test "a bill is cancelled and issued again, and then so is the new one" with scenarios {
  with_wrong_bill(() => {
    expect run_command("settle {tag_arrived}") == CommandResult {
      stdout: """
        Settlement of 2027-01-19: 1 final bill, 1 credit note

        Core  Exchange  Decision
        C1    X1        accepted

        Credit note 1 for X1 to Aero, 2027-01-19: cancels the bill of 2027-01-12
        Reason: The removal tag arrived
          Charges cancelled      300.00
          Held as deposit again  300.00
          Balance credited         0.00

        Final bill for X1 to Aero, 2027-01-19: closed by core C1, after credit note 1
          Exchange price, already paid  10,000.00
          Total                         10,000.00
          Deposit released earlier      14,700.00
          Deposit held                     300.00
          Deposit released                 300.00
          Balance due                        0.00

        """,
    }

    saved = read_file("ledger")
    expect run_command("settle {tag_arrived}") == refused(
      "exchange X1 would get the same bill again, so correct the book before you cancel it"
    )
    expect read_file("ledger") == saved

    write_book_with_tag("damaged")
    expect run_command(
      `settle book --on 2027-02-02 --cancel X1 --reason "Damage found at teardown" --ledger ledger`
    )
      == CommandResult {
        stdout: """
          Settlement of 2027-02-02: 1 final bill, 1 credit note

          Core  Exchange  Decision
          C1    X1        surcharged

          Credit note 2 for X1 to Aero, 2027-02-02: cancels the bill of 2027-01-19
          Reason: Damage found at teardown
            Charges cancelled      0.00
            Held as deposit again  0.00
            Balance credited       0.00

          Final bill for X1 to Aero, 2027-02-02: closed by core C1, after credit note 2
            Exchange price, already paid  10,000.00
            Damage                         2,500.00
            Total                         12,500.00
            Deposit released earlier      15,000.00
            Deposit held                       0.00
            Deposit released                   0.00
            Balance due                    2,500.00

          """,
      }

    expect run_command("bills --ledger ledger") == CommandResult {
      stdout: """
        Final bill for X1 to Aero, 2027-01-12: closed by core C1, cancelled by credit note 1
          Exchange price, already paid   10,000.00
          Missing document: removal tag     300.00
          Total                          10,300.00
          Deposit held                   15,000.00
          Deposit released               14,700.00
          Balance due                         0.00

        Credit note 1 for X1 to Aero, 2027-01-19: cancels the bill of 2027-01-12
        Reason: The removal tag arrived
          Charges cancelled      300.00
          Held as deposit again  300.00
          Balance credited         0.00

        Final bill for X1 to Aero, 2027-01-19: closed by core C1, after credit note 1, cancelled by credit note 2
          Exchange price, already paid  10,000.00
          Total                         10,000.00
          Deposit released earlier      14,700.00
          Deposit held                     300.00
          Deposit released                 300.00
          Balance due                        0.00

        Credit note 2 for X1 to Aero, 2027-02-02: cancels the bill of 2027-01-19
        Reason: Damage found at teardown
          Charges cancelled      0.00
          Held as deposit again  0.00
          Balance credited       0.00

        Final bill for X1 to Aero, 2027-02-02: closed by core C1, after credit note 2
          Exchange price, already paid  10,000.00
          Damage                         2,500.00
          Total                         12,500.00
          Deposit released earlier      15,000.00
          Deposit held                       0.00
          Deposit released                   0.00
          Balance due                    2,500.00

        """,
    }
  })
}

test "--cancel needs one --reason that isn't blank, and --reason needs --cancel" with scenarios {
  with_wrong_bill(() => {
    saved = read_file("ledger")
    options = each(
      "--cancel X1",
      "--reason Slip",
      "--cancel X1 --reason ''",
      "--cancel X1 --reason ' \u{a0}'",
      "--cancel X1 --reason '\u{fe0f}'",
      "--cancel X1 --reason Slip --reason Other",
    )

    result =
      run_command("{each("preview", "settle")} book --on 2027-01-19 --ledger ledger {options}")
    expect result.exit_code == 2 and result.stdout == "" and result.stderr.contains("--reason")
    expect read_file("ledger") == saved
  })
}

test "JSON has credit notes only in a run that issues them" with scenarios {
  with_wrong_bill(() => {
    printed = run_command("settle {tag_arrived} --json").stdout.words().list().join(" ")
    expect printed.contains(
      `"credit_notes": [ { "number": 1, "exchange": "X1", "customer": "Aero", "issued": "2027-01-19", `
        + `"reason": "The removal tag arrived", "bill_issued": "2027-01-12", `
        + `"charges_cancelled": 300.00, "deposit_held_again": 300.00, "balance_credited": 0.00 } ]`
    )
    expect printed.contains(
      `"after_credit_note": 1, "deposit_released_earlier": 14700.00, "deposit": 300.00,`
    )

    later = run_command("settle book --on 2027-01-20 --ledger ledger --json")
    expect later.exit_code == 0 and not later.stdout.contains("credit_note")
  })
}

test "a bill from the wrong month is cancelled, and the new one comes in a later run"
    with scenarios {
  with_tool(() => {
    write_ledger([outright_bill("X1", "2027-03-12")])
    write_book([Exchange { id: "X1" }], [])
    expect run_command(
      `settle book --on 2027-01-13 --cancel X1 --reason "Settled with the wrong month" --ledger ledger`
    )
      == CommandResult {
        stdout: """
          Settlement of 2027-01-13: 0 final bills, 1 credit note

          Credit note 1 for X1 to Aero, 2027-01-13: cancels the bill of 2027-03-12
          Reason: Settled with the wrong month
            Charges cancelled      30,000.00
            Held as deposit again  15,000.00
            Balance credited       15,000.00

          Still open: X1

          """,
      }

    late = Core { id: "C1", received: "2027-02-05" }
    write_book([Exchange { id: "X1" }], [late])
    expect run_command("settle book --on 2027-02-06 --ledger ledger") == CommandResult {
      stdout: """
        Settlement of 2027-02-06: 1 final bill

        Core  Exchange  Decision
        C1    X1        surcharged

        Final bill for X1 to Aero, 2027-02-06: closed by core C1, after credit note 1
          Exchange price, already paid  10,000.00
          Late by 5 days                   500.00
          Total                         10,500.00
          Deposit released earlier           0.00
          Deposit held                  15,000.00
          Deposit released              14,500.00
          Balance due                        0.00

        """,
    }
  })
}

test "two bills are cancelled so that a core can move, if it's still in the book" with scenarios {
  with_tool(() => {
    write_ledger([Bill { exchange: "X1", core: "C1" }, outright_bill("X2", "2027-03-02")])
    saved = read_file("ledger")
    sold: List<Exchange> = [
      Exchange { id: "X1", accepted_models: ["A", "B"] },
      Exchange { id: "X2" },
    ]
    c1 = Core { id: "C1" }
    c2 = Core { id: "C2", received: "2027-01-20", inspection: Inspection { model: "B" } }
    options = `--cancel X2 --cancel X1 --reason "Both cores came on time" --ledger ledger`

    write_book(sold, [c1, c2])
    expect run_command("preview book --on 2027-03-05 {options}") == CommandResult {
      stdout: """
        Settlement of 2027-03-05: 2 final bills, 2 credit notes

        Core  Exchange  Decision
        C1    X2        accepted
        C2    X1        accepted

        Credit note 1 for X2 to Aero, 2027-03-05: cancels the bill of 2027-03-02
        Reason: Both cores came on time
          Charges cancelled      30,000.00
          Held as deposit again  15,000.00
          Balance credited       15,000.00

        Credit note 2 for X1 to Aero, 2027-03-05: cancels the bill of 2027-01-12
        Reason: Both cores came on time
          Charges cancelled      0.00
          Held as deposit again  0.00
          Balance credited       0.00

        Final bill for X1 to Aero, 2027-03-05: closed by core C2, after credit note 2
          Exchange price, already paid  10,000.00
          Total                         10,000.00
          Deposit released earlier      15,000.00
          Deposit held                       0.00
          Deposit released                   0.00
          Balance due                        0.00

        Final bill for X2 to Aero, 2027-03-05: closed by core C1, after credit note 1
          Exchange price, already paid  10,000.00
          Total                         10,000.00
          Deposit released earlier           0.00
          Deposit held                  15,000.00
          Deposit released              15,000.00
          Balance due                        0.00

        """,
    }

    write_book(sold, [c2])
    expect run_command("settle book --on 2027-03-05 {options}")
      == refused("core C1 has to be in the book for the bill for X1 to be cancelled")
    expect read_file("ledger") == saved
  })
}

test "a ledger whose note or earlier release was edited is refused by every command"
    with scenarios {
  with_wrong_bill(() => {
    expect run_command("settle {tag_arrived}").exit_code == 0
    field = each(`"charges_cancelled": `, `"deposit_released_earlier": `)
    edited = (read_file("ledger") else "").replace(field, "{field}1")
    write_file("ledger", edited)

    command = each("settle book --on 2027-01-20", "preview book --on 2027-01-20", "bills")
    result = run_command("{command} --ledger ledger")
    expect result.exit_code == 1 and result.stdout == ""
    expect result.stderr.contains("doesn't agree with the bills and notes before it")
    expect read_file("ledger") == edited
  })
}

test "whatever fails, the ledger has both a note and its new bill, or neither" with scenarios {
  with_wrong_bill(() => check_all_or_nothing("settle {tag_arrived}"))
}

test "a cancellation and another command at once act as if one ran after the other" with scenarios {
  with_wrong_bill(() => {
    write_book_with_tag("repairable", outright_price: 41_000, name: "dearer")
    other = each(
      "settle {tag_arrived}",
      "settle dearer --on 2027-01-20 --cancel X1 --reason Price --ledger ledger",
      "settle book --on 2027-01-20 --ledger ledger",
      "bills --ledger ledger",
    )

    check_concurrent("settle {tag_arrived}", other)
  })
}

fn with_two_open(scene: fn()) {
  with_tool(() => {
    write_book(x1_and_x2(), [])
    scene()
  })
}

// X1's core turns up five days late, in this condition.
fn write_book_with_found_core(condition: Str) {
  write_book(x1_and_x2(), [
    Core { id: "C1", received: "2027-02-05", exchange: "X1", inspection: Inspection { condition } },
  ])
}

const buy_x1 = "book --on 2027-01-20 --outright X1 --ledger ledger"

test "a bill on request is issued, cancelled and then asked for again" with scenarios {
  with_two_open(() => {
    expect run_command("settle {buy_x1}") == CommandResult {
      stdout: """
        Settlement of 2027-01-20: 1 final bill

        Final bill for X1 to Aero, 2027-01-20: billed outright
          Exchange price, already paid  10,000.00
          Bought outright on request    30,000.00
          Total                         40,000.00
          Deposit held                  15,000.00
          Deposit released                   0.00
          Balance due                   15,000.00

        Still open: X2

        """,
    }

    saved = read_file("ledger")
    expect run_command("settle book --on 2027-01-21 --outright X2 --outright X1 --ledger ledger")
      == refused("exchange X1 can't be billed outright, since it has a standing bill")
    expect read_file("ledger") == saved

    write_book_with_found_core("repairable")
    found = `--cancel X1 --reason "The core was found"`
    expect run_command("settle book --on 2027-02-06 {found} --ledger ledger") == CommandResult {
      stdout: """
        Settlement of 2027-02-06: 1 final bill, 1 credit note

        Core  Exchange  Decision
        C1    X1        surcharged

        Credit note 1 for X1 to Aero, 2027-02-06: cancels the bill of 2027-01-20
        Reason: The core was found
          Charges cancelled      30,000.00
          Held as deposit again  15,000.00
          Balance credited       15,000.00

        Final bill for X1 to Aero, 2027-02-06: closed by core C1, after credit note 1
          Exchange price, already paid  10,000.00
          Late by 5 days                   500.00
          Total                         10,500.00
          Deposit released earlier           0.00
          Deposit held                  15,000.00
          Deposit released              14,500.00
          Balance due                        0.00

        Still open: X2

        """,
    }

    write_book_with_found_core("beyond_repair")
    cracked = `--cancel X1 --reason "Cracked case found at teardown" --outright X1`
    expect run_command("settle book --on 2027-02-10 {cracked} --ledger ledger") == CommandResult {
      stdout: """
        Settlement of 2027-02-10: 1 final bill, 1 credit note

        Core  Exchange  Decision
        C1    X1        rejected: it's beyond repair

        Credit note 2 for X1 to Aero, 2027-02-10: cancels the bill of 2027-02-06
        Reason: Cracked case found at teardown
          Charges cancelled      500.00
          Held as deposit again  500.00
          Balance credited         0.00

        Final bill for X1 to Aero, 2027-02-10: billed outright, after credit note 2
          Exchange price, already paid  10,000.00
          Bought outright on request    30,000.00
          Total                         40,000.00
          Deposit released earlier      14,500.00
          Deposit held                     500.00
          Deposit released                   0.00
          Balance due                   29,500.00

        Still open: X2

        """,
    }

    expect run_command("bills --ledger ledger") == CommandResult {
      stdout: """
        Final bill for X1 to Aero, 2027-01-20: billed outright, cancelled by credit note 1
          Exchange price, already paid  10,000.00
          Bought outright on request    30,000.00
          Total                         40,000.00
          Deposit held                  15,000.00
          Deposit released                   0.00
          Balance due                   15,000.00

        Credit note 1 for X1 to Aero, 2027-02-06: cancels the bill of 2027-01-20
        Reason: The core was found
          Charges cancelled      30,000.00
          Held as deposit again  15,000.00
          Balance credited       15,000.00

        Final bill for X1 to Aero, 2027-02-06: closed by core C1, after credit note 1, cancelled by credit note 2
          Exchange price, already paid  10,000.00
          Late by 5 days                   500.00
          Total                         10,500.00
          Deposit released earlier           0.00
          Deposit held                  15,000.00
          Deposit released              14,500.00
          Balance due                        0.00

        Credit note 2 for X1 to Aero, 2027-02-10: cancels the bill of 2027-02-06
        Reason: Cracked case found at teardown
          Charges cancelled      500.00
          Held as deposit again  500.00
          Balance credited         0.00

        Final bill for X1 to Aero, 2027-02-10: billed outright, after credit note 2
          Exchange price, already paid  10,000.00
          Bought outright on request    30,000.00
          Total                         40,000.00
          Deposit released earlier      14,500.00
          Deposit held                     500.00
          Deposit released                   0.00
          Balance due                   29,500.00

        """,
    }
  })
}

test "bills on request come last, and none is issued where a core closes the exchange"
    with scenarios {
  with_tool(() => {
    write_book(
      [Exchange { id: "X1", deposit: 32_000 }, Exchange { id: "X2" }, Exchange { id: "X3" }],
      [
        Core { id: "C1", received: "2027-01-25", exchange: "X2" },
        Core {
          id: "C2",
          received: "2027-01-26",
          exchange: "X3",
          inspection: Inspection { condition: "beyond_repair" },
        },
      ],
    )

    expect run_command("preview book --on 2027-03-01 --outright X3 --outright X1")
      == CommandResult {
        stdout: """
          Settlement of 2027-03-01: 3 final bills

          Core  Exchange  Decision
          C1    X2        accepted
          C2    X3        rejected: it's beyond repair

          Final bill for X2 to Aero, 2027-03-01: closed by core C1
            Exchange price, already paid  10,000.00
            Total                         10,000.00
            Deposit held                  15,000.00
            Deposit released              15,000.00
            Balance due                        0.00

          Final bill for X3 to Aero, 2027-03-01: billed outright
            Exchange price, already paid  10,000.00
            Bought outright on request    30,000.00
            Total                         40,000.00
            Deposit held                  15,000.00
            Deposit released                   0.00
            Balance due                   15,000.00

          Final bill for X1 to Aero, 2027-03-01: billed outright
            Exchange price, already paid  10,000.00
            Bought outright on request    30,000.00
            Total                         40,000.00
            Deposit held                  32,000.00
            Deposit released               2,000.00
            Balance due                        0.00

          """,
      }

    expect run_command("preview book --on 2027-03-01 --outright X2")
      == refused("exchange X2 can't be billed outright, since core C1 closes it")
  })
}

test "an exchange that's past its cutoff gets the usual bill, even if it's asked for"
    with scenarios {
  with_tool(() => {
    write_book([Exchange { id: "X1", cutoff: "2027-04-01" }, Exchange { id: "X2" }], [])
    expect run_command("preview book --on 2027-03-02 --outright X1 --outright X2")
      == CommandResult {
        stdout: """
          Settlement of 2027-03-02: 2 final bills

          Final bill for X2 to Aero, 2027-03-02: billed outright
            Exchange price, already paid      10,000.00
            No acceptable core by the cutoff  30,000.00
            Total                             40,000.00
            Deposit held                      15,000.00
            Deposit released                       0.00
            Balance due                       15,000.00

          Final bill for X1 to Aero, 2027-03-02: billed outright
            Exchange price, already paid  10,000.00
            Bought outright on request    30,000.00
            Total                         40,000.00
            Deposit held                  15,000.00
            Deposit released                   0.00
            Balance due                   15,000.00

          """,
      }
  })
}

test "a request is on_request in JSON and in the ledger, and preview records none" with scenarios {
  with_two_open(() => {
    previewed = run_command("preview {buy_x1} --json")
    expect read_file("ledger") == empty_ledger
    expect run_command("settle {buy_x1} --json") == previewed

    text = each(previewed.stdout, read_file("ledger") else "")
    expect json.parse(text).at("bills").item(0).at("lines").item(0).at("reason").text()
      == "on_request"
  })
}

test "a request that has to wait for the inspectors records nothing, not even a credit note"
    with scenarios {
  with_tool(() => {
    write_ledger([outright_bill("X1", "2027-03-12")])
    saved = read_file("ledger")
    write_book(x1_and_x2(), [Core { id: "C1", exchange: "X2", inspection: none }])
    options = "--cancel X1 --reason Slip --outright X1 --outright X2 --ledger ledger"
    expect run_command("{each("preview", "settle")} book --on 2027-01-20 {options}") == refused(
      "exchange X2 can't be billed outright yet, since core C1 may close it once the inspections are done"
    )
    expect read_file("ledger") == saved
  })
}

test "whatever fails, the ledger has all of a run's bills on request or none" with scenarios {
  with_two_open(() => check_all_or_nothing("settle {buy_x1} --outright X2"))
}

test "a request and another command at once act as if one ran after the other" with scenarios {
  with_two_open(() => {
    other = each(
      "settle {buy_x1}",
      "settle book --on 2027-01-21 --outright X2 --ledger ledger",
      "settle book --on 2027-01-21 --cancel X1 --reason Slip --ledger ledger",
      "settle book --on 2027-03-02 --ledger ledger",
    )

    check_concurrent("settle {buy_x1}", other)
  })
}

test "a billed core that's entered for another exchange stops the run, until it's cancelled"
    with scenarios {
  with_tool(() => {
    write_ledger([Bill { exchange: "X1", core: "C1", issued: "2027-02-01" }])
    saved = read_file("ledger")
    write_book(x1_and_x2(), [Core { id: "C1", exchange: "X2" }])

    command = "{each("preview", "settle")} book --on 2027-03-02 --ledger ledger"
    expect run_command(command) == refused(
      "core C1 names exchange X2, but it closed X1, so cancel that bill or correct the book"
    )
    expect read_file("ledger") == saved

    expect run_command("{command} --cancel X1 --reason 'The core was for X2'") == CommandResult {
      stdout: """
        Settlement of 2027-03-02: 2 final bills, 1 credit note

        Core  Exchange  Decision
        C1    X2        accepted

        Credit note 1 for X1 to Aero, 2027-03-02: cancels the bill of 2027-02-01
        Reason: The core was for X2
          Charges cancelled      0.00
          Held as deposit again  0.00
          Balance credited       0.00

        Final bill for X1 to Aero, 2027-03-02: billed outright, after credit note 1
          Exchange price, already paid      10,000.00
          No acceptable core by the cutoff  30,000.00
          Total                             40,000.00
          Deposit released earlier          15,000.00
          Deposit held                           0.00
          Deposit released                       0.00
          Balance due                       30,000.00

        Final bill for X2 to Aero, 2027-03-02: closed by core C1
          Exchange price, already paid  10,000.00
          Total                         10,000.00
          Deposit held                  15,000.00
          Deposit released              15,000.00
          Balance due                        0.00

        """,
    }
  })
}

test "a core that's dated before the open exchange that it names stops the run" with scenarios {
  with_tool(() => {
    inspection: Inspection? = each(none, Inspection {})
    write_book(
      [Exchange { id: "X1" }],
      [Core { id: "C1", received: "2026-01-10", exchange: "X1", inspection }],
    )
    expect run_command("{each("preview", "settle")} book --on 2027-03-02 --ledger ledger")
      == refused(
        "core C1 was received on 2026-01-10, but names exchange X1, which was opened on 2027-01-01"
      )
    expect read_file("ledger") == empty_ledger
  })
}

test "a bill is cancelled and replaced once its core's date has been corrected" with scenarios {
  with_tool(() => {
    write_ledger([Bill { exchange: "X1", core: "C1" }])
    write_book(x1_and_x2(), [Core { id: "C1", received: "2027-02-10" }])

    expect run_command(
      `settle book --on 2027-02-13 --cancel X1 --reason "It came in February" --ledger ledger`
    )
      == CommandResult {
        stdout: """
          Settlement of 2027-02-13: 1 final bill, 1 credit note

          Core  Exchange  Decision
          C1    X1        surcharged

          Credit note 1 for X1 to Aero, 2027-02-13: cancels the bill of 2027-01-12
          Reason: It came in February
            Charges cancelled      0.00
            Held as deposit again  0.00
            Balance credited       0.00

          Final bill for X1 to Aero, 2027-02-13: closed by core C1, after credit note 1
            Exchange price, already paid  10,000.00
            Late by 10 days                1,000.00
            Total                         11,000.00
            Deposit released earlier      15,000.00
            Deposit held                       0.00
            Deposit released                   0.00
            Balance due                    1,000.00

          Still open: X2

          """,
      }

    expect run_command("settle book --on 2027-02-14 --ledger ledger")
      == CommandResult { stdout: "Settlement of 2027-02-14: 0 final bills\n\nStill open: X2\n" }
  })
}

test "a bill is cancelled once its exchange's opening has been corrected, and replaced in a later run"
    with scenarios {
  with_tool(() => {
    write_ledger([outright_bill("X1", "2026-12-20")])
    write_book([Exchange { id: "X1" }], [])
    expect run_command(
      "settle book --on 2027-01-01 --cancel X1 --reason Year --ledger ledger"
    ).stdout.ends_with("Still open: X1\n")
    expect run_command("settle book --on 2027-03-02 --ledger ledger").stdout
      .contains("Final bill for X1 to Aero, 2027-03-02: billed outright, after credit note 1")
  })
}

// An older release took C1 with a mark for another core, and let it close both exchanges.
fn with_core_billed_twice(scene: fn()) {
  with_tool(() => {
    write_ledger([
      Bill { exchange: "X1", core: "C1\u{a0}", issued: "2027-02-01" },
      Bill { exchange: "X2", core: "C1", issued: "2027-02-02" },
    ])
    write_book(x1_and_x2(), [Core { id: "C1" }])

    scene()
  })
}

fn printed_headings() -> List<Text> {
  run_command("bills --ledger ledger").stdout
    .lines()
    .filter(line => line.contains(" to Aero"))
    .map(line => Text(line))
}

test "an older ledger opens if it has a core under two ids, and the second bill is cancelled"
    with scenarios {
  with_core_billed_twice(() => {
    if each(false, true) {
      expect run_command("settle book --on 2027-02-03 --ledger ledger")
        == CommandResult { stdout: "Settlement of 2027-02-03: 0 final bills\n" }
    }

    expect run_command(
      `settle book --on 2027-02-03 --cancel X2 --reason "C1 had closed X1" --ledger ledger`
    )
      == CommandResult {
        stdout: """
          Settlement of 2027-02-03: 0 final bills, 1 credit note

          Credit note 1 for X2 to Aero, 2027-02-03: cancels the bill of 2027-02-02
          Reason: C1 had closed X1
            Charges cancelled      0.00
            Held as deposit again  0.00
            Balance credited       0.00

          Still open: X2

          """,
      }

    expect printed_headings() == [
      "Final bill for X1 to Aero, 2027-02-01: closed by core C1",
      "Final bill for X2 to Aero, 2027-02-02: closed by core C1, cancelled by credit note 1",
      "Credit note 1 for X2 to Aero, 2027-02-03: cancels the bill of 2027-02-02",
    ]
  })
}

test "a core that an older ledger has twice stops runs until the bill that it doesn't name is cancelled"
    with scenarios {
  with_core_billed_twice(() => {
    write_book(x1_and_x2(), [Core { id: "C1", exchange: "X2" }])

    command = "settle book --on 2027-02-03 --ledger ledger"
    expect run_command(command) == refused(
      "core C1 names exchange X2, but it closed X1, so cancel that bill or correct the book"
    )
    expect run_command("{command} --cancel X1 --reason Twice").stdout.ends_with("Still open: X1\n")
    expect run_command(command).stdout
      == "Settlement of 2027-02-03: 0 final bills\n\nStill open: X1\n"
  })
}

test "of an exchange's two bills in an older ledger, the later is cancelled first" with scenarios {
  with_tool(() => {
    marked = each("X1\u{a0}", "X1\u{fe0f}")
    (first, second) = each(("X1", marked), (marked, "X1"))
    write_ledger([outright_bill(first, "2027-03-02"), outright_bill(second, "2027-03-03")])
    write_book([Exchange { id: "X1" }], [])
    command = `settle book --on 2027-03-04 --cancel X1 --reason "Billed twice" --ledger ledger`
    expect run_command("{command} --cancel X1")
      == refused("exchange X1 is given twice to be cancelled")
    expect run_command(command) == CommandResult {
      stdout: """
        Settlement of 2027-03-04: 0 final bills, 1 credit note

        Credit note 1 for X1 to Aero, 2027-03-04: cancels the bill of 2027-03-03
        Reason: Billed twice
          Charges cancelled      30,000.00
          Held as deposit again  15,000.00
          Balance credited       15,000.00

        """,
    }

    write_book([Exchange { id: "X1" }], [Core { id: "C1" }])
    expect run_command(command).exit_code == 0
    expect printed_headings() == [
      "Final bill for X1 to Aero, 2027-03-02: billed outright, cancelled by credit note 2",
      "Final bill for X1 to Aero, 2027-03-03: billed outright, cancelled by credit note 1",
      "Credit note 1 for X1 to Aero, 2027-03-04: cancels the bill of 2027-03-03",
      "Credit note 2 for X1 to Aero, 2027-03-04: cancels the bill of 2027-03-02",
      "Final bill for X1 to Aero, 2027-03-04: closed by core C1, after credit note 2",
    ]
  })
}

test "a model or an id that ends in a character that can't be seen stops the run" with scenarios {
  with_tool(() => {
    write_ledger([Bill { exchange: "X1", core: "C1" }])
    saved = read_file("ledger")
    (mark, code) = each(("\u{fe0f}", "FE0F"), ("\u{34f}", "034F"), ("\u{3164}", "3164"))
    core =
      each(Core { id: "C1", inspection: Inspection { model: "A{mark}" } }, Core { id: "C1{mark}" })
    write_book(x1_and_x2(), [core])

    result = run_command("{each("preview", "settle")} book --on 2027-03-02 --ledger ledger")
    expect result.exit_code == 1 and result.stdout == ""
    expect result.stderr.ends_with("with a space or an invisible character (U+{code})\n")
    expect read_file("ledger") == saved
  })
}
