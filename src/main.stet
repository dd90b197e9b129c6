// The command that drives the library in billing/.

import cli
import io
import json
import time { Date }
import ./billing/books { Book }
import ./billing/formats
import ./billing/ledgers { Ledger }
import ./billing/settlements { Settlement }
import ./report

// Settles aircraft part exchanges.
data Options { command: Command }

type Command =
  | preview(book: cli.File, Preview)  // show what a settlement would do, and record nothing

data Preview {
  on: Date,    // the day of the settlement, such as 2027-01-08
  json: Bool,  // print JSON
}

Options is cli.Cli { command as "COMMAND" }
Preview is cli.Cli { on as "--on DATE" }

fn load_book(file: cli.File) -> Book {
  source = io.read(file.path())
  formats.read_book(source) catch e { fail Refused { message: "{file}: {e}" } }
}

// The input has a mistake, so nothing was settled.
data Refused { message: LogLine }

fn settle(book: Book, edit ledger: Ledger, today: Date) -> Settlement {
  settlements.settle(book, edit ledger, today) catch e { fail Refused { message: "{e}" } }
}

fn show(settlement: Settlement, as_json: Bool) -> Text {
  if as_json {
    json.pretty(json.encode(settlement)) + "\n"
  } else {
    report.settlement_text(settlement)
  }
}

// Returns what to print.
fn run(command: Command) -> Text {
  match command {
    :preview(book, options) => {
      var ledger = Ledger.new()
      show(settle(load_book(book), edit ledger, options.on), options.json)
    }
  }
}

fn main() -> u8 {
  options = cli.read<Options>("final-bill") catch e { return cli.report(e) }
  output = run(options.command) catch e {
    return match e {
      Refused(refused) => io.report(1, "final-bill: {refused.message}")
      io.Error(error) => io.report(2, "final-bill: {error}")
    }
  }

  io.write_stdout(output) catch e { return io.report(3, "final-bill: the output was lost: {e}") }
  0
}
