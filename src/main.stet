// The command that drives the library in billing/.

import cli
import io
import json
import time { Date }
import ./billing/books { Book }
import ./billing/cancellations { Cancellation }
import ./billing/credit_notes { Explanation }
import ./billing/formats
import ./billing/ledgers { Ledger }
import ./billing/names { ExchangeId }
import ./billing/requests
import ./report

// Settles aircraft part exchanges.
data Options { command: Command }

type Command =
  | init(LedgerOption)  // start an empty ledger
  // show what a settlement would do, and record nothing
  | preview(book: cli.File, Preview, Instructions)
  | settle(book: cli.File, Settle, Instructions)  // issue the bills that are ready, and record them
  | bills(LedgerOption)  // print every bill and credit note that has been issued

data LedgerOption {
  ledger: cli.File,  // the bills issued so far
}

data Preview {
  on: Date,           // the day of the settlement, such as 2027-01-08
  ledger: cli.File?,  // the bills issued so far
  json: Bool,         // print JSON
}

data Settle {
  on: Date,            // the day of the settlement, such as 2027-01-08
  ledger: cli.File,    // the bills issued so far
  json: Bool,          // print JSON
  confirm_date: Bool,  // settle even if the day is 365 days or more past all that's in the book
}

// `reason` is a list so that a second, different one is refused, and doesn't replace the first.
data Instructions {
  cancel: List<ExchangeId>,    // first cancel this exchange's bill with a credit note
  reason: List<Explanation>,   // why, which is the same for every --cancel
  outright: List<ExchangeId>,  // last, bill this exchange outright, even before its cutoff
}
  where cancel.is_empty() == reason.is_empty(), "--cancel and --reason need each other",
    reason.all(text => text == reason[0]), "a run can have only one --reason"

Options is cli.Cli { command as "COMMAND" }
LedgerOption is cli.Cli { ledger as "--ledger FILE" }
Preview is cli.Cli { on as "--on DATE", ledger as "--ledger FILE" }
Settle is cli.Cli { on as "--on DATE", ledger as "--ledger FILE" }

Instructions is cli.Cli {
  cancel as "--cancel EXCHANGE", reason as "--reason TEXT", outright as "--outright EXCHANGE"
}

// The input has a mistake, so nothing was settled.
data Refused { message: LogLine }

fn load_book(file: cli.File) -> Book {
  source = io.read(file.path())
  formats.read_book(source) catch e { fail Refused { message: "{file}: {e}" } }
}

fn load_ledger(file: cli.File) -> Ledger { parse_ledger(file, io.read(file.path())) }

fn parse_ledger(file: cli.File, source: [u8]) -> Ledger {
  formats.read_ledger(source) catch e { fail Refused { message: "{file}: {e}" } }
}

fn settle_and_report(
  book: Book,
  edit ledger: Ledger,
  today: Date,
  asked: Instructions,
  as_json: Bool,
) -> Text {
  settlement = match asked.reason.first() {
    some(reason) => {
      cancellation = Cancellation { exchanges: asked.cancel, reason }
      cancellations.cancel_and_settle(book, edit ledger, today, cancellation, asked.outright)
    }
    none => requests.settle_and_bill_outright(book, edit ledger, today, asked.outright)
  } catch e {
    fail Refused { message: "{e}" }
  }

  if as_json {
    json.pretty(json.encode(settlement)) + "\n"
  } else {
    report.settlement_text(settlement)
  }
}

fn preview(book: Book, options: Preview, asked: Instructions) -> Text {
  claim never uses files except [files.read]

  var ledger = if options.ledger is some(file) { load_ledger(file) } else { Ledger.new() }
  settle_and_report(book, edit ledger, options.on, asked, options.json)
}

// Says that the book is empty, or has something that was opened or received less than 365 days
// before this day.
spec fn is_current(book: Book, today: Date) -> Bool {
  (book.exchanges.is_empty() and book.cores.is_empty())
    or (any _, exchange in book.exchanges { time.days_between(exchange.opened, today) < 365 })
    or any _, core in book.cores { time.days_between(core.received, today) < 365 }
}

// A wrong year would get every exchange that's still waiting for its core billed outright.
fn check_year(book: Book, today: Date) {
  claim succeeds == is_current(book, today)

  latest = book.latest_date() else return
  if time.days_between(latest, today) >= 365 {
    fail Refused {
      message: "--on {today} is 365 days or more after {latest}, when the book last had an exchange opened or a core received. If that's right, add --confirm-date",
    }
  }
}

// Runs take turns at the ledger, and nothing is printed until it has been saved.
fn settle(book: Book, options: Settle, asked: Instructions) -> Text {
  // A day that may be in the wrong year never reaches the ledger unless it has been confirmed, and
  // any other day does.
  claim (io.update called) == (options.confirm_date or is_current(book, options.on))
  claim never uses files except [io.update]

  if not options.confirm_date { check_year(book, options.on) }

  var output = ""
  io.update(options.ledger.path(), contents => {
    // Starting afresh after a slip in the file's name would bill everyone again.
    source = contents else fail io.error(options.ledger.path(), :missing)
    var ledger = parse_ledger(options.ledger, source)
    output = settle_and_report(book, edit ledger, options.on, asked, options.json)
    formats.write_ledger(ledger).into_bytes()
  })

  output
}

// Returns what to print.
fn run(command: Command) -> Text {
  match command {
    :init(options) => {
      io.save_new(options.ledger.path(), formats.write_ledger(Ledger.new()))
      ""
    }
    :preview(book, options, asked) => preview(load_book(book), options, asked)
    :settle(book, options, asked) => settle(load_book(book), options, asked)
    :bills(options) => report.ledger_text(load_ledger(options.ledger))
  }
}

fn main() -> u8 {
  options = cli.read<Options>("final-bill") catch e { return cli.report(e) }
  output = run(options.command) catch e {
    return match e {
      Refused(refused) => io.report(1, "final-bill: {refused.message}")
      io.Error(error) => io.report(2, "final-bill: {error}")
    }
  }

  io.write_stdout(output) catch e {
    return io.report(
      3,
      "final-bill: the output was lost, but `bills` prints all that were issued: {e}",
    )
  }

  0
}
