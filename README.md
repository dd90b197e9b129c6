# Exchange Part Final Bill

A library that settles aircraft part exchanges, and a small command that drives it. It matches
returned cores to open exchanges, accepts, surcharges or rejects each core, issues the final bills
and releases what's left of each deposit. NOTES.md has the rules.

## The command

    stet release -o out/final-bill

    out/final-bill preview example/book.json --on 2027-01-08
    out/final-bill init --ledger ledger.json
    out/final-bill settle example/book.json --on 2027-01-08 --ledger ledger.json
    out/final-bill bills --ledger ledger.json

You keep the *book*, which lists exchanges and cores. The command keeps the *ledger*, which holds
the bills and credit notes that it has issued, so that a later run passes over what's billed. Only a
credit note undoes a bill, so try `preview` first. It takes `--ledger` too, and records nothing.
Both it and `settle` take `--json`. The example's first bill is:

    Final bill for X-101 to Aero, 2027-01-08: closed by core C-1
      Exchange price, already paid                 10,000.00
      Late by 5 days                                  500.00
      Short life: rotor, 2000.00 of 3000.00 hours   3,000.00
      Missing component: cover                        450.00
      Total                                        13,950.00
      Deposit held                                 15,000.00
      Deposit released                             11,050.00
      Balance due                                       0.00

It exits with 1 for a mistake in the book, the ledger, the year or the exchanges to cancel or bill
outright, 2 for a wrong option or a file that can't be read or saved, and 3 if its output was lost.
After a 2 or a 3, `bills` shows what was issued.

## The book
See example/book.json. Amounts and hours have up to two decimal places.

| An exchange has | |
|-|-|
| `id`, `customer`, `accepted_models` | |
| `opened`, `due`, `cutoff` | A core is late after `due`. With none by `cutoff`, the part is billed outright. |
| `exchange_price`, `outright_price`, `deposit` | |
| `late_fee_per_day`, `damage_charge` | |
| `hours_per_cycle` | Turns cycles into hours, to tell which limit comes first. |
| `paperwork` (optional) | What happens if each document is missing: `"reject"` or `{"charge": 300}`. |
| `components` (optional) | Each has a `price` if it's missing, and may have a promised `life`: `hours`, `cycles` or both, and the `value` of all that life. |

| A core has | |
|-|-|
| `id`, `customer`, `received` | The id is for this one return, and isn't the serial number. |
| `exchange` (optional) | The only exchange that it may close. |
| `inspection` (once it's done) | Its `model`, its `condition` (`repairable`, `damaged` or `beyond_repair`), the `paperwork` that came, and the `components` that were found. Each of those may have `hours` and `cycles` left, which count only with `"is_documented": true`. |

## Cancelling a wrong bill
Correct the book first. Then give `preview` or `settle` a `--cancel` for each exchange, and one
`--reason`. Say that the example's cover turns up, and you add it to C-1's inspection:

    out/final-bill settle example/book.json --on 2027-01-15 --ledger ledger.json \
      --cancel X-101 --reason "The cover was found"

The run issues a credit note for each, in the order given, and then settles as usual:

    Credit note 1 for X-101 to Aero, 2027-01-15: cancels the bill of 2027-01-08
    Reason: The cover was found
      Charges cancelled      3,950.00
      Held as deposit again  3,950.00
      Balance credited           0.00

    Final bill for X-101 to Aero, 2027-01-15: closed by core C-1, after credit note 1
      Exchange price, already paid                 10,000.00
      Late by 5 days                                  500.00
      Short life: rotor, 2000.00 of 3000.00 hours   3,000.00
      Total                                        13,500.00
      Deposit released earlier                     11,050.00
      Deposit held                                  3,950.00
      Deposit released                                450.00
      Balance due                                       0.00

A bill *stands* until it's cancelled. Its exchange is then open and its core unbilled, so the core
may close another exchange, and the new bill may cost more, or come in a later run. `bills` prints
all bills and notes in the order issued, and a cancelled bill's heading names its note.

An exchange may leave the book after its credit note, and later runs go on without it. What the note
held as deposit again then stays held until the exchange is put back, and no settlement mentions it.

What was released stays released, so leave the contract's whole `deposit` in the book. It counts
even if the exchange is billed again to another customer. If the money went to the wrong airline,
you have to get it back yourself.

The run exits with 1, and cancels nothing, if:
- an exchange to cancel has no standing bill, or is given twice,
- it, or its bill's core, isn't in the book,
- the same run would bill it with the same customer, core, prices, lines and contract deposit, or
- it stops for any of the slips below.

With `--json`, a run that issues notes has `credit_notes`, each with `number`, `exchange`,
`customer`, `issued`, `reason`, `bill_issued`, `charges_cancelled`, `deposit_held_again` and
`balance_credited`. A bill that follows a note has `after_credit_note` and
`deposit_released_earlier`, and its `deposit` is what's held.

Older ledgers open as before. Once a ledger has a note, older releases refuse it.

**Twins.** An older release may have billed an exchange or a core twice, under ids that differ only
by an invisible mark at one end. Such a ledger opens, and `bills` prints both bills, without the
marks. The id counts as billed while either stands. Either can be cancelled, and where both are for
one exchange, `--cancel` takes the later. Leave the marks in the file, since two standing bills with
exactly the same id are refused.

What an exchange's twins released counts together. If that's more than the deposit, the later can
be cancelled, but cancelling the other too stops the run, as a lowered deposit does.

## Billing outright on request
If an airline won't be sending its core, you needn't wait for the cutoff. Give `preview` or `settle`
an `--outright` for each exchange:

    out/final-bill settle book.json --on 2027-01-20 --ledger ledger.json --outright X1

The run issues any credit notes and settles as usual. Then it bills those exchanges, in the order
given:

    Final bill for X1 to Aero, 2027-01-20: billed outright
      Exchange price, already paid  10,000.00
      Bought outright on request    30,000.00
      Total                         40,000.00
      Deposit held                  15,000.00
      Deposit released                   0.00
      Balance due                   15,000.00

In JSON and in the ledger, that line's reason is `on_request`. An exchange that the usual settlement
bills outright anyway gets that bill instead. A bill on request can follow a credit note, and be
cancelled, like any other. So if the core turns up after all, enter it and cancel the bill in the
same run, or it may close another exchange.

The run exits with 1, names the exchange, and records nothing, not even a credit note, if that
exchange:
- isn't in the book, or is given twice,
- was opened after the day of the run,
- has a standing bill that the run doesn't cancel,
- is closed by a core in this run, or
- has to wait for an inspection, as it would after its cutoff (see "When a bill waits"). The message
  gives a core that it takes or might take. Finish the inspections, or if that core is for another
  exchange, name that one in the book.

Once a ledger has a bill on request, older releases refuse it.

## Slips that stop the run
The command then exits with 1, prints only an error, and leaves the ledger as it was.

**A core's exchange or customer.** `preview`, `settle` and the library stop at the first core in the
book that no standing bill has, inspected or not, if:
- it names an exchange that's in neither the book nor the ledger,
- it names an exchange that the book gives to another customer, or
- its customer has no exchange in the book and no bill in the ledger.

So give `preview` the ledger too, once billed exchanges have left the book.

**A billed core that names another exchange.** `preview`, `settle` and the library stop if a core
has a standing bill that the run doesn't cancel, and the book names another exchange for it. The
message gives the core and both exchanges.

**A core that's dated before its exchange.** They also stop if an unbilled core, inspected or not,
names an open exchange and is dated before that was opened. The message gives both ids and both
dates.

**A reused id.** They stop if a core or an exchange is dated after the last bill in the ledger that
has its id. If that bill is cancelled, in this run or earlier, the later of its day and its note's
counts. So to correct a date to one that's after its bill, cancel the bill in the same run.

**A wrong year.** `settle` stops if `--on` is 365 days or more after the latest `opened` or
`received` date in the book, unless you add `--confirm-date`. It reads no clock. `preview`, the
library and an empty book never stop for this.

**An edited bill.** Any command stops on a ledger where a bill without a core isn't the one-line
bill for the outright price, or a bill with a core has that line. The message gives the bill's
place, counting from 0, as in `"bills[0]": breaks a rule on "core", ...`.

**An edited note.** Any command stops on a ledger whose notes or earlier releases don't agree with
its bills. The message gives the note's number or the bill's exchange.

**A lowered deposit.** `preview`, `settle` and the library stop if an open exchange's deposit in the
book is less than its cancelled bills released.

**These aren't noticed:**
- A note's date or reason that's edited in the ledger, or the last note if it's deleted before its
  exchange or core is billed again.
- An outright bill's reason that's changed in the ledger from `no_core` to `on_request`, or back.
- A wrong month. Nor is a wrong year, if a date in the book has the same slip.
- A date that's too early on a core that names no exchange. It can't close an exchange that was
  opened after that date, so that may be billed outright, even while the core awaits inspection.
- A reused id that's dated by the day of its last bill, or of the note that cancelled that bill.
- A misspelled model, document or component. The core is rejected or charged for, as if it had come
  that way.
- A hard-linked copy of the ledger. Saving splits it from the one that you named, so a run on the
  copy would bill again.

## When a bill waits
No bill is issued, by core or outright, while the inspection of a core in the book could still
change it. The exchange stays open, and its core is shown as held, against the exchange that it
would close if the uninspected cores were left out. Once all of a customer's cores are inspected,
none is held.

Cores that name an exchange come first, then the earliest received, and ids break ties. In that
order, each is offered to the open exchanges that it could close and that have no core yet. An
inspected core stays with the one that's due first if:
- it names that exchange, or
- that exchange has no earlier offer in doubt, and each of the others takes all of its models, needs
  no other essential document, and has a cutoff that's no earlier or hasn't passed.

Any other offer is in doubt, and links the exchanges that got it. An exchange waits if it was
offered an uninspected core, or is linked to one that was, directly or through others. So:
- An acceptable core that names its exchange closes it at once, unless another that names it comes
  first.
- Where a customer's open exchanges all take the same models and essential documents, and no cutoff
  has passed, an uninspected core that names no exchange holds up no core that comes before it.
- An uninspected core holds up nothing if its customer, its date or the exchange that it names rules
  it out for every open exchange, unless that's a slip that stops the run.

The rule sometimes waits needlessly. Where exchanges with different terms could use the same cores,
they can wait for as long as the customer always has another core awaiting inspection. An airline
avoids that by naming each core's exchange.

**To release a held core,** name its exchange in the book. It then closes that exchange, unless
another core that names it comes first. This may leave another exchange without a core. Say that X1
takes A or B, X2 takes only A, and you release an A to X1. If the uninspected core turns out to be a
B, X2 is billed outright unless another A comes by its cutoff.

**The limit:** a core or an exchange that isn't in the book yet can't be allowed for. A bill
stands until you cancel it, so enter each core when it arrives, without waiting for its inspection.
Keep a rejected core in the book until its customer's cores are all inspected, since it may yet be
needed.

## The library
It's in src/billing/, and uses no files and no clock. Start from `settlements.settle`. `Book.of` and
`Ledger.of` build its arguments from your own records, and `formats` reads them from JSON.
`requests.settle_and_bill_outright` also takes the exchanges to bill outright.
`cancellations.cancel_and_settle` takes the exchanges to cancel and the reason, and then any to bill
outright. A ledger's `bills` has only each exchange's last standing bill, so keep its `history`, and
rebuild it with `Ledger.of_history`.

```stet
import time { Date }
import ./billing/formats
import ./billing/ledgers { Ledger }
import ./billing/settlements

pub fn print_refunds(book_json: Str, edit ledger: Ledger, today: Date) {
  settlement = settlements.settle(formats.read_book(book_json), edit ledger, today)
  for bill in settlement.bills { Console.print("{bill.customer}: {bill.deposit_released}") }
}
```

A book of 100,000 exchanges among 500 customers takes under 2 s and about 400 MB. Time grows with
the square of one customer's open exchanges, whatever their models: 40,000 take 9 s. So does memory
if they take the same model: 8,000 take 500 MB. If their models overlap in a chain (A, A or B, B or
C), time can grow with the cube: 2,000 take 0.1 s, and 8,000 take 9 s.

## How sure it is
The numbers are those of the rules in NOTES.md. The library has three ways to settle, each built on
the one before: `settle`, `settle_and_bill_outright` and `cancel_and_settle`. The command uses the
third if it's given `--cancel`, and otherwise the second, even without `--outright`.

**Proved of all three, for every book, ledger and day:**
- A run always ends, and never crashes unless memory runs out. If it stops, it changes nothing.
- Each new bill is the only one that stands for its exchange and for its core, whatever invisible
  marks the ledger has at the ends of their ids. No two standing bills have exactly the same id (1).
- No bill is issued while the book enters a billed core for another exchange (17), or an unbilled
  core for an open exchange that was opened after it came (18).
- The ledger gains just the notes and bills that the run returns, and no earlier one is lost or
  changed (14).
- A core closes an exchange only if it's that customer's, names no other exchange, came between the
  opening and the cutoff, is of an accepted model, isn't beyond repair and has the essential
  documents (2).
- Each line of a core's bill has a true reason and the contract's amount, and none is missing or
  repeated. A component's life ends at the first limit that it will reach, and undocumented life is
  none (5). A worn component never costs more than a missing one.
- The total is the exchange price plus those charges, which are billed in their order until the
  outright price is reached, and never beyond it (3).
- The deposit that's held is the book's, less all that the exchange's cancelled bills released. It
  pays the charges first, and the rest is released. Only what it doesn't cover is due (4).
- If the core that closes an exchange is on time and as promised, all of the deposit has then come
  back, and nothing is due (6).
- A bill has no core just when it's an outright bill, which has one line and comes to exactly the
  outright price (11). That goes for a bill on request too, and so does the rule on deposits (16).
- No exchange is billed outright on or before its cutoff unless the run asks for it by its id (15).
  If a run goes ahead, each exchange that it asks for gets an outright bill.
- No exchange is billed outright while the book has an unbilled core that it takes, or might take
  once it's inspected (7).
- However often an exchange is billed again, what the airline has paid, less what was released or
  credited, comes to its standing bill's total (12). No deposit is released twice (13).

**Proved of `settle` and `settle_and_bill_outright`,** and only tested in a run that cancels:
- Which core closes which exchange follows the rules of precedence, as src/billing/turns.stet and
  accounts.stet define them. The matching gives an exchange no core only if there's no inspected one
  that it could have without leaving an earlier exchange with none.
- Whatever the inspectors go on to find, a run changes no exchange's final core. The core and the
  contract fix the price, so neither the order nor the timing of inspections changes what anyone
  pays (8). Nor does the order of the book.
- No bill is issued while an unbilled core has one of the three slips in its exchange or customer
  (10).
- The exchanges that are listed as still open are just those in the book with no standing bill.

**Proved of the library's `settle` alone,** and so only tested of the command:
- It refuses a book just when a core is dated after the settlement, a core or an exchange is dated
  after the last bill that has its id and any note for that bill, an unbilled core has one of those
  three slips, a core breaks rule 17 or 18, or an open exchange's deposit is less than was released
  earlier.
- Once a customer's cores are all inspected, none is held (9). Each of its exchanges is then billed,
  unless its cutoff hasn't passed and no core is left that it takes.

**Proved of requests,** and only tested in a run that cancels:
- A run goes ahead only if each exchange that it asks for is given once, is in the book, was opened
  by that day and had no standing bill.
- It says that an exchange can't be billed outright only if one of those conditions fails, a core
  closes one of the exchanges, or one of their customers has an uninspected core.

**Proved of cancelling:**
- A run says that a bill can't be cancelled just when an exchange has no standing bill, is given
  twice, or it or its bill's core isn't in the book.
- It issues one note for each exchange, in the order given, with the next number, the day of the
  run, the reason, and the bill's customer, date and amounts. Of an exchange's twins, it cancels
  the later. Every other bill still stands.

**Proved of the command's check for a wrong year:** `settle` goes on to the ledger just when the
book is empty, has an `opened` or `received` date that's less than 365 days before `--on`, or
`--confirm-date` is given.

**Proved of the verdict on a core that no exchange took:** it says "awaiting inspection" just when
the core is uninspected, and is shown against any exchange that the core names. If a rejected core
names none, its reason comes from an open exchange that takes its model, if there is one. That
a run reports this verdict, from the customer's open exchanges, is only tested.

**Where the proofs stop:**
- Only the library's `settle` is proved to go ahead when it should. For the other two, and so for
  the command, it's only tested that a good run isn't refused.
- While a customer has an uninspected core, the proofs say which bills and requests must wait, and
  not which must go ahead. The three bounds under "When a bill waits" are only tested.
- They take the book's word for what was paid at the sale. If you change an exchange price or a
  deposit and bill again, rules 4, 12 and 13 hold for the new figure, and the difference isn't
  refunded or charged. Rules 4 and 12 say nothing of an exchange while it has no standing bill.
- If an exchange's bills spell its id in two ways, rules 12 and 13 are proved only from its next
  bill on. Neither they nor rule 4 cover twins that together released more than an amount can hold,
  which is about 92 quadrillion. That sum is then taken as the largest amount, so no more is released.
- Rule 6 is about the core that closes the exchange. A late one may close it while one that came on
  time is rejected.
- Rules 7 and 8 are about cores and exchanges as they are in the book. Rule 7 doesn't cover a core
  whose date, right or wrong, is before the opening or after the cutoff, though rule 18 covers an
  early one that names its exchange. Rule 8 doesn't cover a core or an exchange that's entered or
  changed later, a corrected inspection, or a cancelled bill.
- They know a core or an exchange only by its id. One that's given a new id after its bill can be
  used or billed again. A new one with an old id counts as settled, unless its date gives it away.
- They begin at `Book.of`, `Ledger.of` and `Ledger.of_history`, which are proved to lose nothing
  from a list that they accept, and end at the `Settlement`. Reading the files, passing the
  command's options to the library, saving and printing are only tested.

**Checked as it runs:**
- A book's names, ranges and dates, when it's read.
- That each bill in a ledger file adds up, keeps rule 11 and doesn't have exactly the same exchange
  or core as a standing bill, and that each note and earlier release agrees with the bills before
  it. That won't notice every edit. If a bill is deleted from the file, its exchange may be billed
  again, and one that's copied with a mark added to its ids is taken for a twin.
- That no run replaces a bill with the same one.

The compiler checks that `preview` writes no file.

**Only tested:**
- The rest of the verdicts, and which core a slip's message gives.
- The order of a run's bills, and that an exchange past its cutoff gets the usual outright bill even
  if it's asked for.
- Which characters are invisible, and finding one at the end of a name. The tests try each one that
  Unicode calls default ignorable.
- That every ledger that the program wrote opens (19).
- The JSON and the printed report, and that the ledger file survives crashes and runs that overlap.

Generated histories, with varied contracts, are also checked against a separate, plain reading of
the rules, for each line of each bill and for which core goes where. Generated books are inspected
in random orders, and must end with the bills that they get when every core is inspected first.
Generated corrections and requests are checked against a plain model too, for each note, each new
bill, the note that it names, and when a run is refused. Generated ledgers with twins must open, be
saved as they were, and have an id billed again just when none of its bills stands.

Each claim is at the top of its function or below its type, so start from `settle`'s. The lemmas
are in src/billing/proofs/.
