// Books and ledgers as JSON.

import json { Json }
import ./bills { Bill }
import ./books { Book }
import ./cores { Core }
import ./exchanges { Exchange }
import ./ledgers { Ledger }

data BookFile { exchanges: List<Exchange>, cores: List<Core> }
BookFile is Json

data LedgerFile { bills: List<Bill> }
LedgerFile is Json { is_saved = true }

// An unknown field is refused, since a misspelled one would otherwise change a bill unnoticed.
pub fn read_book(source: [u8]) -> Book {
  BookFile { exchanges, cores } = json.decode_strict<BookFile>(source)
  Book.of(exchanges, cores)
}

// Fails if a bill doesn't add up or its lines don't agree with its core, or if an exchange or a
// core is in two bills.
pub fn read_ledger(source: [u8]) -> Ledger {
  Ledger.of(json.decode_strict<LedgerFile>(source).bills.map(bill => bill.with_trimmed_ids()))
}

pub fn write_ledger(ledger: Ledger) -> Text {
  json.pretty(json.encode(LedgerFile { bills: ledger.bills.values() })) + "\n"
}
