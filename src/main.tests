import server/scenarios { CommandResult, run_command, write_file }

const example: [u8] = embed "../example/book.json"

const example_report = """
  Settlement of 2027-01-08: 2 final bills

  Core  Exchange  Decision
  C-1   X-101     surcharged
  C-2   X-102     rejected: its model isn't accepted
  C-3   -         awaiting inspection

  Final bill for X-101 to Aero, 2027-01-08: closed by core C-1
    Exchange price, already paid                 10,000.00
    Late by 5 days                                  500.00
    Short life: rotor, 2000.00 of 3000.00 hours   3,000.00
    Missing component: cover                        450.00
    Total                                        13,950.00
    Deposit held                                 15,000.00
    Deposit released                             11,050.00
    Balance due                                       0.00

  Final bill for X-102 to Borealis, 2027-01-08: billed outright
    Exchange price, already paid       4,000.00
    No acceptable core by the cutoff  14,000.00
    Total                             18,000.00
    Deposit held                       6,000.00
    Deposit released                       0.00
    Balance due                        8,000.00

  Still open: X-103

  """

fn with_tool(scene: fn()) {
  files: [(Str, [u8])] = [("book", example)]
  scenarios.run(main, autostart: false, files: files, scene)
}

fn refused(message: Str) -> CommandResult {
  CommandResult { exit_code: 1, stderr: "final-bill: {message}\n" }
}

test "preview prints the settlement" with scenarios {
  with_tool(() => {
    expect run_command("preview book --on 2027-01-08") == CommandResult { stdout: example_report }

    printed = json.parse(run_command("preview book --on 2027-01-08 --json").stdout)
    expect printed.at("verdicts").item(0).at("decision").text() == "surcharged"
    expect printed.at("bills").item(0).at("deposit_released").json() == "11050.00"
  })
}

test "a mistake in the book exits with 1" with scenarios {
  with_tool(() => {
    write_file("negative", example.replace("15000", "-1"))
    write_file("twice", example.replace("C-2", "C-1"))
    expect run_command("preview negative --on 2027-01-08")
      == refused(`negative: "exchanges[0].deposit": must be at least 0`)
    expect run_command("preview twice --on 2027-01-08")
      == refused("twice: core C-1 is listed twice")
    expect run_command("preview book --on 2027-01-05")
      == refused("core C-3 was received after the day of the settlement")
  })
}

test "a wrong command line or a missing file exits with 2" with scenarios {
  with_tool(() => {
    expect run_command("preview book").exit_code == 2
    expect run_command("preview book --on 2027-02-30").exit_code == 2
    expect run_command("preview none --on 2027-01-08")
      == CommandResult { exit_code: 2, stderr: "final-bill: \"none\": no such file or folder\n" }
  })
}
