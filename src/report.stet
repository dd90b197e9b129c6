// Words a settlement for people to read.

import printf
import unicode
import ./billing/bills { Bill, Line }
import ./billing/charges { Reason }
import ./billing/credit_notes { CreditNote }
import ./billing/eligibility { Refusal }
import ./billing/ledgers { Ledger }
import ./billing/money { Money }
import ./billing/names { NoteNumber }
import ./billing/settlements { Settlement }
import ./billing/verdicts { Decision, Rejection, Verdict }

pub fn settlement_text(settlement: Settlement) -> Text {
  notes = settlement.credit_notes else []
  var counts = settlement.bills.size.with_noun("final bill", "final bills")
  if not notes.is_empty() {
    counts.add(", {notes.size.with_noun("credit note", "credit notes")}")
  }

  var sections: List<Text> = ["Settlement of {settlement.date}: {counts}\n"]
  if not settlement.verdicts.is_empty() { sections.push(verdicts_text(settlement.verdicts)) }
  for note in notes { sections.push(note_text(note)) }
  for bill in settlement.bills { sections.push(bill_text(bill)) }
  if not settlement.still_open.is_empty() {
    sections.push(safe_line("Still open: {settlement.still_open.map(id => Text(id)).join(", ")}"))
  }

  sections.join("\n")
}

// Every bill and note, in the order issued.
pub fn ledger_text(ledger: Ledger) -> Text {
  var sections = List<Text>()
  for place, entry in ledger.history {
    sections.push(match entry {
      :bill(bill) => bill_text(bill.with_trimmed_ids(), ledger.cancelled_by.get(place)?.number)
      :note(note) => note_text(CreditNote { ..note, exchange: note.exchange.trimmed() })
    })
  }

  sections.join("\n")
}

fn verdicts_text(verdicts: [Verdict]) -> Text {
  var rows: List<List<Text>> = [["Core", "Exchange", "Decision"]]
  for verdict in verdicts {
    rows.push([
      Text(verdict.core),
      verdict.exchange.map(id => Text(id)) else "-",
      decision_text(verdict),
    ])
  }

  unicode.format_table(rows, [])
}

fn decision_text(verdict: Verdict) -> Text {
  match verdict.decision {
    :accepted => "accepted"
    :surcharged => "surcharged"
    :awaiting_inspection => "awaiting inspection"
    :held => "held until another core is inspected"
    :rejected(:no_open_exchange) if verdict.exchange is none =>
      "rejected: the customer has no open exchange for this model"
    :rejected(:no_open_exchange) => "rejected: the customer has no such open exchange"
    :rejected(:surplus) => "rejected: another core comes first"
    :rejected(:ineligible(refusal)) => "rejected: {refusal_text(refusal)}"
  }
}

fn refusal_text(refusal: Refusal) -> Text {
  match refusal {
    :other_customer => "it's from another customer"
    :other_exchange => "it's for another exchange"
    :before_opening => "it came before the exchange was opened"
    :after_cutoff => "it came after the cutoff"
    :wrong_model => "its model isn't accepted"
    :beyond_repair => "it's beyond repair"
    :missing_document(name) => "missing document: {name}"
  }
}

fn bill_text(bill: Bill, cancelled_by: NoteNumber? = none) -> Text {
  var ending: Text = if bill.core is some(core) {
    "closed by core {core}"
  } else {
    "billed outright"
  }

  if bill.after_credit_note is some(number) { ending.add(", after credit note {number}") }
  if cancelled_by is some(number) { ending.add(", cancelled by credit note {number}") }

  var rows: List<List<Text>> = [row("Exchange price, already paid", bill.exchange_price)]
  for line in bill.lines { rows.push(row(line_text(line), line.billed)) }
  rows.push(row("Total", bill.total))
  if bill.deposit_released_earlier is some(earlier) {
    rows.push(row("Deposit released earlier", earlier))
  }

  rows.append([
    row("Deposit held", bill.deposit),
    row("Deposit released", bill.deposit_released),
    row("Balance due", bill.balance_due),
  ])

  safe_line("Final bill for {bill.exchange} to {bill.customer}, {bill.issued}: {ending}")
    + unicode.format_table(rows, [:left, :right])
}

fn note_text(note: CreditNote) -> Text {
  rows: List<List<Text>> = [
    row("Charges cancelled", note.charges_cancelled),
    row("Held as deposit again", note.deposit_held_again),
    row("Balance credited", note.balance_credited),
  ]

  title = "Credit note {note.number} for {note.exchange} to {note.customer}, {note.issued}"
  safe_line("{title}: cancels the bill of {note.bill_issued}")
    + safe_line("Reason: {note.reason}")
    + unicode.format_table(rows, [:left, :right])
}

fn row(label: Str, amount: Money) -> List<Text> { ["  {label}", amount.text().with_commas()] }

fn line_text(line: Line) -> Text {
  if line.billed == line.assessed { return reason_text(line.reason) }
  "{reason_text(line.reason)} ({line.assessed.text().with_commas()}, limited by the outright price)"
}

fn reason_text(reason: Reason) -> Text {
  match reason {
    :late(days) => "Late by {days.with_noun("day", "days")}"
    :damaged => "Damage"
    :missing_document(name) => "Missing document: {name}"
    :missing_component(name) => "Missing component: {name}"
    :undocumented_life(name) => "Undocumented life: {name}"
    :short_life(short) =>
      "Short life: {short.component}, {short.hours_left} of {short.promised_hours} hours"
    :no_core => "No acceptable core by the cutoff"
    :on_request => "Bought outright on request"
  }
}

// Names come from the book, and mustn't be able to forge a line or drive the terminal.
fn safe_line(text: Str) -> Text { printf.replace_control_chars(text) + "\n" }
