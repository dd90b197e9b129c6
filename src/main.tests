// Tests the commands, their exit codes and how they treat the ledger's file. Each other topic has
// its own file in scenes/.

import server/scenarios {
  CommandResult, check_all_or_nothing, check_concurrent, read_file, run_command, start_command,
  write_file,
}
import ./scenes/tool { Core, Exchange, empty_ledger, example, refused, with_tool, write_book }

const settle_example = "settle book --on 2027-01-08 --ledger ledger"

const example_report = """
  Settlement of 2027-01-08: 2 final bills

  Core  Exchange  Decision
  C-1   X-101     surcharged
  C-2   X-102     rejected: its model isn't accepted
  C-3   -         awaiting inspection

  Final bill for X-101 to Aero, 2027-01-08: closed by core C-1
    Exchange price, already paid                 10,000.00
    Late by 5 days                                  500.00
    Short life: rotor, 2000.00 of 3000.00 hours   3,000.00
    Missing component: cover                        450.00
    Total                                        13,950.00
    Deposit held                                 15,000.00
    Deposit released                             11,050.00
    Balance due                                       0.00

  Final bill for X-102 to Borealis, 2027-01-08: billed outright
    Exchange price, already paid       4,000.00
    No acceptable core by the cutoff  14,000.00
    Total                             18,000.00
    Deposit held                       6,000.00
    Deposit released                       0.00
    Balance due                        8,000.00

  Still open: X-103

  """

table Concurrent | arguments: Str {
  settle_today   | "settle book --on 2027-01-08 --ledger ledger"
  settle_later   | "settle book --on 2027-04-01 --ledger ledger"
  list_bills     | "bills --ledger ledger"
  start_another  | "init --ledger new"
}

test "preview prints the settlement" with scenarios {
  with_tool(() => {
    expect run_command("preview book --on 2027-01-08") == CommandResult { stdout: example_report }

    printed = json.parse(run_command("preview book --on 2027-01-08 --json").stdout)
    expect printed.at("verdicts").item(0).at("decision").text() == "surcharged"
    expect printed.at("bills").item(0).at("deposit_released").json() == "11050.00"
  })
}

test "settle records its bills, so that no later run issues them again" with scenarios {
  with_tool(() => {
    expect run_command("preview book --on 2027-01-08 --ledger ledger").stdout == example_report
    expect read_file("ledger") == empty_ledger
    expect run_command(settle_example) == CommandResult { stdout: example_report }

    again = run_command("{each("preview", "settle")} book --on 2027-01-09 --ledger ledger")
    expect again.stdout.starts_with("Settlement of 2027-01-09: 0 final bills\n")

    reprinted = run_command("bills --ledger ledger").stdout
    expect reprinted.count("Final bill") == 2 and example_report.contains(reprinted)
  })
}

test "only init starts a ledger, and it never replaces one" with scenarios {
  with_tool(() => {
    expect run_command("settle book --on 2027-01-08 --ledger new")
      == CommandResult { exit_code: 2, stderr: "final-bill: \"new\": no such file or folder\n" }
    expect run_command("init --ledger new") == CommandResult {}
    expect run_command("settle book --on 2027-01-08 --ledger new").stdout == example_report

    saved = read_file("new")
    expect run_command("init --ledger new").exit_code == 2
    expect read_file("new") == saved
  })
}

test "of two --on or --ledger options, the last wins" with scenarios {
  with_tool(() => {
    options = "--on 2027-04-01 --on 2027-01-08 --ledger none --ledger ledger"
    expect run_command("{each("preview", "settle")} book {options}")
      == CommandResult { stdout: example_report }
  })
}

test "a mistake in the book exits with 1" with scenarios {
  with_tool(() => {
    write_book([Exchange { id: "X1", deposit: -1 }], [], "negative")
    write_book([], [Core { id: "C-1" }, Core { id: "C-1", customer: "Borealis" }], "twice")
    write_book([], [Core { id: "C-1" }, Core { id: "C-2\u{a0}" }], "pasted")
    expect run_command("preview negative --on 2027-01-08")
      == refused(`negative: "exchanges[0].deposit": must be at least 0`)
    expect run_command("preview twice --on 2027-01-08")
      == refused("twice: core C-1 is listed twice")
    expect run_command("preview pasted --on 2027-01-08") == refused(
      "pasted: the name \"C-2\u{a0}\" can't begin or end with a space or an invisible character (U+00A0)"
    )
    expect run_command("preview book --on 2027-01-05")
      == refused("core C-3 was received after the day of the settlement")
  })
}

test "a damaged ledger, or another file in its place, is refused and left alone" with scenarios {
  with_tool(() => {
    contents = each("", "\{}", empty_ledger[..9], example.utf8() else never)
    write_file("ledger", contents)
    expect run_command(settle_example).exit_code == 1
    expect read_file("ledger") == contents
  })
}

test "a wrong command line or a missing file exits with 2" with scenarios {
  with_tool(() => {
    expect run_command("preview book").exit_code == 2
    expect run_command("preview book --on 2027-02-30").exit_code == 2
    expect run_command("preview none --on 2027-01-08")
      == CommandResult { exit_code: 2, stderr: "final-bill: \"none\": no such file or folder\n" }
  })
}

test "bills whose printing was lost can be printed again" with scenarios {
  with_tool(() => {
    process = start_command(settle_example)
    process.close_output()
    expect process.wait_for_exit(1m) == 3
    expect run_command("bills --ledger ledger").stdout.count("Final bill") == 2
  })
}

test "whatever fails, the ledger has all of a settlement's bills or none" with scenarios {
  with_tool(() => check_all_or_nothing(settle_example))
}

test "two commands at once act as if one ran after the other" (
  first: Concurrent,
  second: Concurrent,
) with scenarios {
  with_tool(() => check_concurrent(first.arguments, second.arguments))
}
