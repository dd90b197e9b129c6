// Books and ledgers as JSON.

import json { Json }
import ./bills { Bill }
import ./books { Book }
import ./cores { Core }
import ./credit_notes { CreditNote }
import ./exchanges { Exchange }
import ./ledgers { Conflict, Entry, Ledger }

data BookFile { exchanges: List<Exchange>, cores: List<Core> }
BookFile is Json

// `credit_notes` is left out until there is one.
data LedgerFile { bills: List<Bill>, credit_notes: List<SavedNote>? }
LedgerFile is Json { is_saved = true }

// Dates needn't be in the order of issue, so a note says how many bills came before it.
data SavedNote { bills_before: Size, note: CreditNote }

// An unknown field is refused, since a misspelled one would otherwise change a bill unnoticed.
pub fn read_book(source: [u8]) -> Book {
  BookFile { exchanges, cores } = json.decode_strict<BookFile>(source)
  Book.of(exchanges, cores)
}

// Fails if a bill doesn't add up or its lines don't agree with its core, if two standing bills have
// exactly the same id, or if a note or an earlier release doesn't agree with the bills.
pub fn read_ledger(source: [u8]) -> Ledger {
  LedgerFile { bills: issued, credit_notes: saved } = json.decode_strict<LedgerFile>(source)
  var history = List<Entry>(), placed = 0
  for SavedNote { bills_before, note } in saved else [] {
    if not (placed <= bills_before <= issued.size) { fail Conflict.wrong_note(note.number) }
    history.append(issued[placed..bills_before].map(bill => Entry.bill(bill)))
    history.push(:note(note))
    placed = bills_before
  }

  history.append(issued[placed..].map(bill => Entry.bill(bill)))
  Ledger.of_history(history)
}

pub fn write_ledger(ledger: Ledger) -> Text {
  var issued = List<Bill>(), saved = List<SavedNote>()
  for entry in ledger.history {
    match entry {
      :bill(bill) => issued.push(bill)
      :note(note) => saved.push(SavedNote { bills_before: issued.size, note })
    }
  }

  file = LedgerFile { bills: issued, credit_notes: if saved.is_empty() { none } else { saved } }
  json.pretty(json.encode(file)) + "\n"
}
