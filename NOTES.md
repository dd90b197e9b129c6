# Notes

## Rules that must always hold
A bill *stands* until a credit note cancels it. An exchange with no standing bill is open, and a
core with none is unbilled. *Twins* are bills from an older release whose exchange or core has the
same id, but for invisible marks at its ends.

1. No exchange has two standing bills, and no core is in two, unless they're twins. No run bills an
   exchange or a core that has a standing bill, whatever invisible marks are at the ends of its id.
2. A core closes an exchange only if that contract accepts its model.
3. I never pay more in total than the outright price.
4. Every cent of my deposit either pays a charge or comes back to me.
5. A component's life ends at the first limit that it will reach, and life without records is none.
6. If the core for an exchange is on time and as I promised, I pay nothing more.
7. I'm not billed outright while my core is waiting for your inspectors.
8. Once my exchanges and cores are in the book, the order and timing of your inspections change
   neither which core closes which exchange nor what I pay.
9. Once all my cores are inspected, none is held.
10. No bill is issued while an unbilled core is entered for an exchange or a customer that neither
    the book nor the ledger has.
11. A bill in the ledger has no core just when it's an outright bill.
12. However often my exchange is billed again, its exchange price, deposit and balances due, less
    all releases and balances credited, come to its standing bill's total, unless that's a twin.
13. No cent of my deposit is released twice, except by twins.
14. No bill or note that has been issued is lost, or has an amount changed.
15. No exchange is billed outright on or before its cutoff unless that run asks for it by its id.
16. A bill on request comes to exactly the outright price, and the deposit that's held pays it first.
17. No bill is issued while the book enters a billed core for another exchange.
18. No bill is issued while the book enters an unbilled core for an open exchange that was opened
    after it came.
19. Every ledger that the program wrote opens.

## Other rules
Matching:
- Cores that name no exchange go first due, first served, and not to the pairing that's cheapest for
  the airline. Where its contracts promise different lives or pieces, it should name the exchange.
- A core that names an exchange comes before one that doesn't, and then the earliest received does.
  Exchanges are served in the order that they're due. Ids, compared as text, break ties.
- An exchange is moved to another core if that lets one more close, even if the other costs it more.
  As few are moved as can be, and where there's a choice, each takes the core that comes first.
- The matching doesn't weigh late fees. An exchange may get a late core while one that came on time
  is rejected, though another pairing would have avoided the fee.
- Rule 8 outranks any limit on waiting, so a core may be held past the cutoff, and without end.
- An early bill isn't undone, even if a later core could have closed only that exchange, and another
  is billed outright as a result.
- A spare core is rejected, and not held, even while inspections are pending that could give it a
  use.
- An exchange whose core is rejected, or never comes, stays open for another core until the
  contract's cutoff date, and is then billed at the outright price. A request bills it sooner.
- A rejected core closes nothing. It's judged again on each run for as long as it's in the book, so
  a corrected inspection counts until the exchange is billed.
- Names, models and ids are compared exactly, and can't be empty, or begin or end with a space of
  any kind or an invisible mark. An id in an older ledger that has one is read without it.
- An invisible mark is a control or format character, or any that Unicode calls default ignorable.
  That includes a variation selector, even after a Chinese character or an emoji.
- A core that's dated after the day of the settlement stops the whole run, as does a repeated id or
  an unknown field.
- An id is never used again, even once it has left the book. A core or an exchange that's dated
  after the last bill in the ledger that has its id stops the run. If that bill is cancelled, in
  this run or earlier, the later of its day and its note's counts.
- A core from an unknown customer stops the run, even if it names a billed exchange that has left
  the book.
- A bill's customer isn't compared with the book's, so a customer can be renamed. A reused id is
  noticed only by its date.
- A customer in an older ledger whose name has an invisible mark at one end is on record without it,
  and is the same customer when a bill is replaced.

Charges:
- The exchange price counts toward the total charges. It was paid at the sale, so the deposit covers
  only what comes on top of it.
- Lateness runs in calendar days, from the due date to the day that the core was received.
- Each contract gives its hours per cycle, which decides whether hours or cycles run out first.
- Extra life earns no credit, and one component's doesn't make up for another's shortfall.
- A shortfall in life costs the same share of the life's value, rounded down to a cent.
- A component's life is undocumented if it lacks a figure for any limit that the contract names.
  A recorded limit counts even if the contract doesn't name it.
- A missing component costs its price, which includes its life. So a contract can't value a life
  above that price.
- Charges are billed in this order until the outright price is reached: lateness, damage,
  documents, components. A difference that's assessed at nothing gets no line.
- A core is "surcharged" if its bill adds anything to the exchange price, and otherwise "accepted".
- An outright bill has no late fee, since it's already at the limit.
- There's one currency. To keep the arithmetic in 64 bits, a daily fee is at most 10 billion, cycles
  at most 1 billion, and hours per cycle at most 1 million.

Cancelling:
- A run issues its credit notes in the order given, and then settles as usual, from the book as it
  now is. If it stops for any reason, it cancels nothing.
- Notes are numbered from 1 through the ledger. Each goes to the bill's customer, and is dated the
  day of the run, even if that's before the bill's.
- What was released stays released. The next bill holds the book's deposit less all that the
  exchange's cancelled bills released. Any run stops if an open exchange's deposit is below that.
- A bill is cancelled only if it stands, is given once, and its exchange and core are in the book.
- A run stops if it would replace a bill with one for the same customer, core, prices, lines and
  contract deposit. Lines in another order count as different. A later run may issue the same bill.
- A reason is blank if it has only spaces and invisible marks. Any other is kept as it was given.
  Two different reasons in one run are a wrong option. A blank one that an older release let into
  the ledger is kept.
- A cancelled bill still puts its customer and its exchange on record for rule 10.

Twins:
- The ledger file keeps an id's marks, and a credit note has those of its bill. All that's printed
  has the ids without them.
- If a core has closed two exchanges and the book names one, runs stop until the other's bill is
  cancelled (rule 17).
- An exchange can't be given twice to `--cancel`, so cancelling both of its twins takes two runs.
- An exchange's next bill follows its latest note, and counts what all of its cancelled bills
  released, under any spelling.

Billing outright on request:
- A run issues its credit notes, settles as usual, and then bills the exchanges that it was asked
  to, in the order given. If it stops for any reason, it records nothing.
- A request changes no core's verdict, and no other bill in the run. An exchange that the usual
  settlement bills outright gets that bill, in its usual place.
- A request stops the run if its exchange isn't in the book, is given twice, was opened after the
  day of the run, has a standing bill that the run doesn't cancel, or is closed by a core in the run.
- So does one whose exchange takes, or might take once it's inspected, a core that the usual
  settlement leaves unbilled. That's the same wait as after the cutoff, and it holds even where
  it proves needless.
- A bill on request stands until it's cancelled, even if the core then comes on time. Rule 6 is about
  a core that closes its exchange.
- A bill on request and one for a missed cutoff have different lines, so either may replace the
  other.
