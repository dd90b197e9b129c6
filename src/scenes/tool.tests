// Runs the command on a simulated machine, and writes the files that it reads. The other files in
// this folder test it a topic at a time, and main.tests has the options and the exit codes.

import json { Json }
import server/scenarios { CommandResult, write_file }
import ../billing/exchanges { Component, IfMissing }
import ../billing/life { Reading }
import ../main

pub const example: [u8] = embed "../../example/book.json"
pub const empty_ledger = "\{\n  \"bills\": []\n}\n"

// Each scene starts with the example in the file `book`, and an empty ledger in `ledger`.
pub fn with_tool(scene: fn()) {
  files: [(Str, [u8])] = [("book", example), ("ledger", empty_ledger)]
  scenarios.run(main.main, autostart: false, files: files, scene)
}

pub fn refused(message: Str) -> CommandResult {
  CommandResult { exit_code: 1, stderr: "final-bill: {message}\n" }
}

// These records are as the files have them. They aren't the library's, so that they can hold a
// mistake, and so that a change to a format fails the tests.

pub data Exchange {
  id: Text,
  customer: Text = "Aero",
  accepted_models: List<Text> = ["A"],
  opened: Text = "2027-01-01",
  due: Text = "2027-01-31",
  cutoff: Text = "2027-03-01",
  exchange_price: Int = 10_000,
  outright_price: Int = 40_000,
  deposit: Int = 15_000,
  late_fee_per_day: Int = 100,
  damage_charge: Int = 2500,
  hours_per_cycle: Int = 2,
  paperwork: Map<Text, IfMissing>? = none,
  components: Map<Text, Component>? = none,
}

pub data Core {
  id: Text,
  customer: Text = "Aero",
  received: Text = "2027-01-10",
  exchange: Text? = none,
  inspection: Inspection? = Inspection {},
}

pub data Inspection {
  model: Text = "A",
  condition: Text = "repairable",
  paperwork: List<Text> = [],
  components: Map<Text, Reading> = Map(),
}

// A ledger's amounts needn't have both decimal places.
pub type Amount = Decimal(1)

// By default, a core that was as promised closed the exchange.
pub data Bill {
  exchange: Text = "X1",
  customer: Text = "Aero",
  core: Text? = "C1",
  issued: Text = "2027-01-12",
  exchange_price: Amount = 10_000,
  outright_price: Amount = 40_000,
  lines: List<Line> = [],
  total: Amount = 10_000,
  deposit: Amount = 15_000,
  deposit_released: Amount = 15_000,
  balance_due: Amount = 0,
}

pub data Line { reason: Reason, assessed: Amount, billed: Amount }
pub type Reason = no_core | missing_document(Text)

// By default, it cancels the default bill.
pub data Note {
  number: Int = 1,
  exchange: Text = "X1",
  customer: Text = "Aero",
  issued: Text,
  reason: Text,
  bill_issued: Text = "2027-01-12",
  charges_cancelled: Amount = 0,
  deposit_held_again: Amount = 0,
  balance_credited: Amount = 0,
}

data SavedNote { bills_before: Int, note: Note }
data BookFile { exchanges: List<Exchange>, cores: List<Core> }
data LedgerFile { bills: List<Bill>, credit_notes: List<SavedNote>? }

BookFile is Json
LedgerFile is Json

pub fn x1_and_x2() -> List<Exchange> { [Exchange { id: "X1" }, Exchange { id: "X2" }] }

pub fn outright_bill(exchange: Str, issued: Str) -> Bill {
  Bill {
    exchange,
    core: none,
    issued,
    lines: [Line { reason: :no_core, assessed: 30_000, billed: 30_000 }],
    total: 40_000,
    deposit_released: 0,
    balance_due: 15_000,
  }
}

pub fn write_book(sold: List<Exchange>, cores: List<Core>, name: Str = "book") {
  write_file(name, json.encode(BookFile { exchanges: sold, cores }))
}

// Any note comes after all of the bills.
pub fn write_ledger(bills: List<Bill>, last: Note? = none) {
  var file = LedgerFile { bills, credit_notes: none }
  if last is some(note) {
    file.credit_notes = [SavedNote { bills_before: bills.size, note }]
  }

  write_file("ledger", json.encode(file))
}
