# Exchange Part Final Bill

This is a library, and a small command that drives it, for a company that sells overhauled aircraft
parts. It works out what each airline finally owes.

In an *exchange*, an airline buys a part at a low exchange price, and promises to send back its worn
one, which is called the *core*. It also pays a *deposit*, which you hold until the core has been
inspected. If the core is on time and as promised, the whole deposit goes back. If it's late,
damaged, incomplete or short of flying life, the charges come out of the deposit. If no acceptable
core comes by the contract's cutoff, the airline pays the full *outright* price. It never pays more
than that.

The program matches cores to exchanges, accepts, surcharges or rejects each core, and issues the
final bills. The main rules on matching and money are proved for every input, while reading, saving
and printing are only tested. [How sure it is](#how-sure-it-is) has the details.

## Settling
You keep the *book*, a JSON file that lists the exchanges and the cores. The command keeps the
*ledger*, a file of all that it has issued, so that a later run passes over what's billed.

These commands build the program, show what a run would do, start a ledger, issue the bills and
print them again. Run them, and then the other examples in their order, from this folder.

    stet release -o out/final-bill
    out/final-bill preview example/book.json --on 2027-01-08
    out/final-bill init --ledger ledger.json
    out/final-bill settle example/book.json --on 2027-01-08 --ledger ledger.json
    out/final-bill bills --ledger ledger.json

`--on` is the day of the run, since the program reads no clock. The first bill is:

    Final bill for X-101 to Aero, 2027-01-08: closed by core C-1
      Exchange price, already paid                 10,000.00
      Late by 5 days                                  500.00
      Short life: rotor, 2000.00 of 3000.00 hours   3,000.00
      Missing component: cover                        450.00
      Total                                        13,950.00
      Deposit held                                 15,000.00
      Deposit released                             11,050.00
      Balance due                                       0.00

Only a credit note undoes a bill, so try `preview` first. It records nothing, and once you have a
ledger, you should give it `--ledger` too. Both it and `settle` take `--json`. Of two `--on` or
`--ledger` options, the last wins.

The command exits with 1 for a mistake in the book, the ledger, the year or the exchanges to cancel
or bill outright. It exits with 2 for a wrong option or a file that can't be read or saved, and with
3 if its output was lost. A `settle` that's interrupted, or exits with 2 or 3, may have saved bills
that it didn't print. `bills` shows them.

## The book
[example/book.json](example/book.json) is a small one. Amounts and hours have up to two decimal
places.

| An exchange has | Meaning |
|-|-|
| `id`, `customer`, `accepted_models` | Only this customer's core, of one of these models, can close it. |
| `opened`, `due`, `cutoff` | A core is late after `due`. The exchange stays open for an acceptable one until `cutoff`. |
| `exchange_price`, `outright_price`, `deposit` | The exchange price was paid at the sale. It counts toward the total, and the deposit covers what comes on top. |
| `late_fee_per_day`, `damage_charge` | These are what a late core and a damaged one cost. |
| `hours_per_cycle` | This turns cycles into hours, to tell which limit a component reaches first. |
| `paperwork` (optional) | This says what happens if each document is missing: `"reject"` or `{"charge": 300}`. |
| `components` (optional) | Each has a `price` if it's missing. It may have a promised `life` of `hours`, `cycles` or both, with the `value` of all that life. |

A promised life of 0 hours or 0 cycles promises nothing, whatever its other limit. For no limit,
leave that field out.

| A core has | Meaning |
|-|-|
| `id`, `customer`, `received` | The id is for this one return, and isn't the serial number. |
| `exchange` (optional) | This is the only exchange that it may close. |
| `inspection` (once it's done) | This has its `model`, its `condition` (`repairable`, `damaged` or `beyond_repair`), the `paperwork` that came, and the `components` that were found. Each of those may have `hours` and `cycles` left, which count only with `"is_documented": true`. |

Enter each core when it arrives, without waiting for its inspection, since a run can't allow for a
core or an exchange that isn't in the book. Keep a rejected core there until its customer's cores
are all inspected, since it may yet be needed. [NOTES.md](NOTES.md) has the finer rules on matching
and charges.

## When a bill waits
No bill is issued while the inspection of a core in the book could still change it. The exchange
stays open, and the core that would close it is shown as *held*. Once all of a customer's cores are
inspected, none is held.

The program sometimes waits needlessly. Where exchanges with different terms could use the same
cores, they can wait for as long as the customer has another core awaiting inspection, even past the
cutoff. But there are three bounds:
- An acceptable core that names its exchange closes it at once, unless another that names it comes
  first.
- Where a customer's open exchanges all take the same models and essential documents, and no cutoff
  has passed, an uninspected core that names no exchange holds up no core that comes before it.
- An uninspected core holds up nothing if its customer, its date or the exchange that it names rules
  it out for every open exchange, unless that's a slip that stops the run.

So to release a held core, name its exchange in the book. That may leave another exchange without a
core, and so get it billed outright unless another comes by its cutoff.

## Cancelling a wrong bill
Correct the book first. Then give `preview` or `settle` a `--cancel` for each exchange, and one
`--reason`. In [example/later.json](example/later.json), the missing cover has turned up:

    out/final-bill settle example/later.json --on 2027-01-15 --ledger ledger.json \
      --cancel X-101 --reason "The cover was found"

The run issues a *credit note* for each exchange, in the order given, and then settles as usual:

    Credit note 1 for X-101 to Aero, 2027-01-15: cancels the bill of 2027-01-08
    Reason: The cover was found
      Charges cancelled      3,950.00
      Held as deposit again  3,950.00
      Balance credited           0.00

    Final bill for X-101 to Aero, 2027-01-15: closed by core C-1, after credit note 1
      Exchange price, already paid                 10,000.00
      Late by 5 days                                  500.00
      Short life: rotor, 2000.00 of 3000.00 hours   3,000.00
      Total                                        13,500.00
      Deposit released earlier                     11,050.00
      Deposit held                                  3,950.00
      Deposit released                                450.00
      Balance due                                       0.00

A bill *stands* until it's cancelled. Its exchange is then open and its core unbilled, so the core
may close another exchange, and the new bill may cost more, or come in a later run. `bills` prints
all bills and notes in the order issued, and a cancelled bill's heading names its note.

What was released stays released, so leave the contract's whole `deposit` in the book. That holds
even if the new bill goes to another customer, and you then have to get the money back yourself. If
an exchange leaves the book after its note, its deposit stays held, and no run mentions it.

The run exits with 1, and cancels nothing, if:
- an exchange to cancel has no standing bill, or is given twice,
- it, or its bill's core, isn't in the book, or
- the same run would bill it with the same customer, core, prices, lines and contract deposit.

## Billing outright on request
If an airline won't be sending a usable core, you needn't wait for the cutoff. Give `preview` or
`settle` an `--outright` for each exchange. In the later book, X-103's core is beyond repair:

    out/final-bill settle example/later.json --on 2027-01-20 --ledger ledger.json --outright X-103

The run issues any credit notes and settles as usual. Then it bills those exchanges, in the order
given:

    Final bill for X-103 to Borealis, 2027-01-20: billed outright
      Exchange price, already paid   4,000.00
      Bought outright on request    14,000.00
      Total                         18,000.00
      Deposit held                   6,000.00
      Deposit released                   0.00
      Balance due                    8,000.00

An exchange that's past its cutoff gets the usual outright bill instead. If the core turns up after
all, enter it and cancel the bill in the same run, or it may close another exchange.

The run exits with 1, names the exchange, and records nothing, not even a credit note, if that
exchange:
- isn't in the book, is given twice, or was opened after the day of the run,
- has a standing bill that the run doesn't cancel, or is closed by a core in this run, or
- has to wait for an inspection, as it would after its cutoff. The message gives a core that it
  might take. Finish the inspections, or if that core is for another exchange, name that one.

## Slips that stop a run
For each of these, the command exits with 1, prints only an error, and leaves the ledger as it was.

`preview`, `settle` and the library refuse a book with a repeated id or an unknown field. They then
look for these slips, in this order:
1. A core is dated after the day of the run.
2. An id is used again, which is never allowed. It shows when a core or an exchange is dated after
   the last bill that has its id, and after any note for that bill. So to correct a date to one
   that's after its bill, cancel the bill in the same run.
3. An unbilled core names another customer's exchange, or one that's in neither the book nor the
   ledger, or its customer is in neither. A cancelled bill counts as being in the ledger.
4. An open exchange's deposit is less than its cancelled bills released.
5. A core has a standing bill that the run doesn't cancel, but names another exchange.
6. An unbilled core names an open exchange, and is dated before that was opened.

`settle` also stops for a likely wrong year, when `--on` is 365 days or more after the latest
`opened` or `received` date in a book that has any. If the day is right, add `--confirm-date`.

Any command stops on a ledger where a bill doesn't add up, its lines don't agree with whether it has
a core, or the notes and earlier releases don't agree with the bills. The message says which bill or
note it is, and `"bills[0]"` means the first.

**These mistakes aren't noticed:**
- A wrong month isn't, and nor is a wrong year if a date in the book has the same slip.
- A core with a misspelled model, document or component is rejected or charged for, as if it had
  come that way.
- A core that names no exchange and is dated too early can't close an exchange that was opened
  later. That may be billed outright, even while the core awaits inspection.
- A billed core or exchange that's given a new id can be used or billed again. A new one with an old
  id counts as settled, unless its date gives it away.
- An id that's edited in the ledger isn't noticed. Nor is a note's date or reason, or an outright
  bill's reason that's changed between `no_core` and `on_request`.
- If a bill is deleted from the ledger, its exchange may be billed again. The last note can be
  deleted too, until its exchange or core is billed again.
- Saving splits a hard-linked copy of the ledger from the one that you named, so a run on the copy
  would bill again.

## How sure it is
What's *proved* holds for every book, ledger and day. What's *tested* has held in the cases that
were tried. The numbers are those of the rules in NOTES.md.

**These are proved of every run:**
- It ends, and never crashes unless memory runs out. If it stops, it changes nothing.
- Each new bill is the only one that stands for its exchange and for its core, and no two standing
  bills have exactly the same id (1).
- The ledger gains just the notes and bills that the run returns, and no earlier one is lost or
  changed (14).
- A core closes an exchange only if it's that customer's, names no other exchange, came between the
  opening and the cutoff, is of an accepted model, isn't beyond repair and has the essential
  documents (2).
- Each line of a core's bill has a true reason and the contract's amount, and none is missing or
  repeated. A component's life ends at the first limit that it will reach, and undocumented life is
  none (5). A worn component never costs more than a missing one.
- The total is the exchange price plus those charges, which are billed in their order until the
  outright price is reached, and never beyond it (3).
- The deposit that's held is the book's, less all that the exchange's cancelled bills released. It
  pays the charges first, and the rest is released. Only what it doesn't cover is due (4).
- If the core that closes an exchange is on time and as promised, all of the deposit has then come
  back, and nothing is due (6).
- A bill has no core just when it's an outright bill, which has one line and comes to exactly the
  outright price (11, 16).
- No exchange is billed outright on or before its cutoff unless the run asks for it (15), or while
  the book has an unbilled core that it takes, or might take once it's inspected (7). If a run goes
  ahead, each exchange that it asks for gets an outright bill.
- However often an exchange is billed again, what the airline has paid, less what was released or
  credited, comes to its standing bill's total (12). No deposit is released twice (13).
- No bill is issued while the book has the fifth or the sixth slip (17, 18).

**These are proved of a run that cancels nothing,** and only tested of one that does:
- Which core closes which exchange follows the rules of precedence, as src/billing/turns.stet and
  accounts.stet define them. An exchange gets no core only if there's no inspected one that it could
  have without leaving an earlier exchange with none.
- Neither the order nor the timing of inspections changes which core an exchange ends up with, or
  what anyone pays (8). Nor does the order of the book.
- No bill is issued while the book has the third slip (10).
- The exchanges that are listed as still open are just those in the book with no standing bill.
- A request is met only if its exchange is given once, is in the book, was opened by that day and
  had no standing bill. A run says that an exchange can't be billed outright only if one of those
  conditions fails, a core closes one of the exchanges, or one of their customers has an uninspected
  core.

**These are proved of one part:**
- A run says that a bill can't be cancelled just when an exchange has no standing bill, is given
  twice, or it or its bill's core isn't in the book. It issues one note for each exchange, in the
  order given, with the next number, the day, the reason, and the bill's customer, date and amounts.
  Every other bill still stands.
- The library's plain `settle` refuses a book just when it has one of the six slips. Once a
  customer's cores are all inspected, it holds none (9), and bills each exchange unless its cutoff
  hasn't passed and no core is left that it takes. For the command, all that is only tested, and so
  is that a good run isn't refused.
- The command's check for a wrong year stops just the days that are described above. The compiler
  checks that `preview` writes no file.
- The verdict on a core that no exchange took says "awaiting inspection" just when the core is
  uninspected, and is shown against any exchange that it names. If a rejected core names none, its
  reason comes from an open exchange that takes its model, if there is one. That a run reports this
  verdict, from the customer's open exchanges, is only tested.

**The proofs stop here:**
- They begin at `Book.of`, `Ledger.of` and `Ledger.of_history`, which are proved to lose nothing
  from a list that they accept, and end at the `Settlement`. They know a core or an exchange only by
  its id.
- They take the book's word for what was paid at the sale. If you change an exchange price or a
  deposit and bill again, rules 4, 12 and 13 hold for the new figure, and the difference isn't
  refunded or charged. Rules 4 and 12 say nothing of an exchange while it has no standing bill.
- Rule 6 is about the core that closes the exchange, which may be a late one though another came on
  time.
- Rule 7 doesn't cover a core whose date, right or wrong, is before the opening or after the cutoff.
  Rule 8 doesn't cover a core or an exchange that's entered or changed later, a corrected
  inspection, or a cancelled bill.

**These are checked on every run:** a book's names, ranges and dates, that a ledger's bills and
notes add up and agree, and that no bill is replaced by the same one.

**These are only tested:**
- Reading the files, passing on the options, saving and printing are only tested, as is that the
  ledger survives crashes and runs that overlap, and that every ledger that the program wrote opens
  (19).
- While a customer has an uninspected core, the proofs say which bills and requests must wait. The
  three bounds on waiting, which say which must go ahead, are only tested.
- So are the rest of the verdicts, which slip and which core an error gives, the order of a run's
  bills, and that a request past the cutoff gets the usual bill.
- So is which characters count as invisible, and finding one at the end of a name.

The tests compare generated histories of sales, inspections, corrections and requests with a
separate, plain reading of the rules. They also run the commands on this page. Each claim is at the
top of its function or below its type, so start from `settle` in src/billing/settlements.stet.

## Time and memory
These figures are for contracts like the example's first, and cores like its first.
- A book of 100,000 exchanges among 500 customers settles in under 2 s. It takes about 445 MB if
  nine in ten have a core, and 510 MB if all do.
- Time grows with the square of one customer's open exchanges, whatever their models. 40,000, each
  with its own model and core, take 10 s.
- Memory does too if they all take the same model. 8,000, each with a core, take 550 MB.
- If their models overlap in a chain (A, A or B, B or C), time can grow with the cube. 2,000 take
  0.2 s, and 8,000 take 11 s.

## JSON output
With `--json`, a run that issues notes has `credit_notes`, each with `number`, `exchange`,
`customer`, `issued`, `reason`, `bill_issued`, `charges_cancelled`, `deposit_held_again` and
`balance_credited`. A bill that follows a note has `after_credit_note` and
`deposit_released_earlier`, and its `deposit` is what's held. An outright bill's line has the reason
`on_request` or `no_core`.

## The library
The library is in src/billing/, and uses no files and no clock. Another project uses it by copying
that folder. Its tests need example/book.json, so copy that too, to the same place.

There are three ways to settle, each built on the one before. `settlements.settle` is the plain one.
`requests.settle_and_bill_outright` also takes the exchanges to bill outright.
`cancellations.cancel_and_settle` takes the exchanges to cancel and the reason, and then any to bill
outright. The command calls the third if it's given `--cancel`, and otherwise the second.

```stet
import time { Date }
import ./billing/formats
import ./billing/ledgers { Ledger }
import ./billing/settlements

pub fn print_refunds(book_json: Str, edit ledger: Ledger, today: Date) {
  settlement = settlements.settle(formats.read_book(book_json), edit ledger, today)
  for bill in settlement.bills { Console.print("{bill.customer}: {bill.deposit_released}") }
}
```

`Book.of` and `Ledger.of` build the arguments from your own records, and `formats` reads them from
JSON. To store a ledger yourself, keep its `history`, and rebuild it with `Ledger.of_history`. Don't
rebuild it from its `standing_bills()`, which leave out what cancelled bills released.

## Older ledgers
Ledgers from older releases open. Once a ledger has a credit note or a bill on request, a release
from before those refuses it.

An older release may have billed an exchange or a core twice, under ids that differ only by an
invisible mark at one end. Such bills are called *twins*. `bills` prints both, without the marks,
and the id counts as billed while either stands. Leave the marks in the file, since two standing
bills with exactly the same id are refused. A bill that's copied with a mark added to its ids is
taken for a twin.

Either twin can be cancelled. Where both are for one exchange, `--cancel` takes the later, and the
other needs a second run. What they released counts together. If that's more than the deposit,
cancelling both stops the run, as a lowered deposit does.

It's proved that no new bill is a twin, and that `--cancel` takes the later one. Rules 12 and 13 are
proved for an exchange whose bills all spell its id the same way, even with a mark. If they spell it
in two ways, those rules are proved only from its next bill on. Neither they nor rule 4 cover twins
that together released more than an amount can hold, which is about 92 quadrillion. That sum is
taken as the largest amount, so no more is released.
