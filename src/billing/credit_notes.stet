// A credit note cancels a bill. It takes back what the bill charged, but not what it released.

import json { Json }
import time { Date }
import unicode
import ./bills { Bill }
import ./money { Money }
import ./names { ExchangeId, Name, NoteNumber }

// Older releases knew fewer invisible marks, and their ledgers may have one of the rest as a
// reason.
pub type SavedExplanation = Text
  where not unicode.trim_where(it, names.is_space_or_control).is_empty(), "can't be blank"

pub type Explanation = SavedExplanation where not names.trim(it).is_empty(), "can't be blank"

pub data CreditNote {
  number: NoteNumber,
  exchange: ExchangeId,
  customer: Name,
  issued: Date,
  reason: SavedExplanation,
  bill_issued: Date,
  charges_cancelled: Money,
  deposit_held_again: Money,
  balance_credited: Money,
}

pub CreditNote is Json

// Says that a note goes to a bill's customer, and takes back all that the bill added to the
// exchange price: what was left to pay, and the rest, which the deposit paid.
pub spec fn cancels(note: CreditNote, bill: Bill) -> Bool {
  note.exchange == bill.exchange
    and note.customer == bill.customer
    and note.bill_issued == bill.issued
    and note.charges_cancelled == bill.total - bill.exchange_price
    and note.balance_credited == bill.balance_due
    and note.deposit_held_again + note.balance_credited == note.charges_cancelled
}

pub fn for_bill(
  bill: Bill,
  number: NoteNumber,
  issued: Date,
  reason: SavedExplanation,
) -> CreditNote {
  claim cancels(result, bill)
  claim result.number == number and result.issued == issued and result.reason == reason

  CreditNote {
    number,
    exchange: bill.exchange,
    customer: bill.customer,
    issued,
    reason,
    bill_issued: bill.issued,
    charges_cancelled: bill.surcharge(),
    deposit_held_again: bill.deposit - bill.deposit_released,
    balance_credited: bill.balance_due,
  }
}
