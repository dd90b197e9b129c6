# Notes

## Open questions
The spec doesn't settle these. Each was tried, on exchanges that cost 10,000, or 40,000 outright.
1. **May a deposit wait for ever?** An airline opens one exchange a week, taking models A or B one
   week and only A the next. It returns each core on time without naming its exchange, and each
   inspection takes ten days. After a year it has no bill, and 49 cores are held. That's within the
   bounds in README.md. The alternative is a limit on the wait, such as the cutoff, which would give
   up rule 8 for those bills.
2. **May an early bill cost an airline a later exchange?** X1 and X2 are open, and a core that names
   neither closes X1. The second core then comes on time but names X1, or is of a model that only X1
   takes. It's rejected, and X2 is billed outright. Had both cores come before the first bill, both
   would have closed. The alternative is to hold a core that names no exchange until the due date
   if it could close several, or to let a core that names a closed exchange close another.
3. **Should the matching avoid a late fee?** X1 takes A or B, and X2, due later, only A. An A and a
   B come on time, and another A comes 45 days late, all before a settlement. X2 gets the late A and
   pays 4,500, and the B is rejected. The alternative is to move X1 to the B.
4. **Should a spare core be held while inspections are pending?** Rarely, one that's rejected because
   "another core comes first" closes an exchange once another is inspected. The alternative is to
   show it as held until then.
5. **Should a customer that differs from the bill's stop the run?** A reused id is noticed only by
   its date, so a core that's dated by the day of the old bill is still passed over. Comparing
   customers too would catch more, but would refuse a book in which a customer was renamed.

## Rules that must always hold
1. One core closes at most one exchange, and no exchange is billed twice.
2. A core closes an exchange only if that contract accepts its model.
3. I never pay more in total than the outright price.
4. Every cent of my deposit either pays a charge or comes back to me.
5. A component's life ends at the first limit that it will reach, and life without records is none.
6. If the core for an exchange is on time and as I promised, I pay nothing more.
7. I'm not billed outright while my core is waiting for your inspectors.
8. Once my exchanges and cores are in the book, the order and timing of your inspections change
   neither which core closes which exchange nor what I pay.
9. Once all my cores are inspected, none is held.
10. No bill is issued while an unbilled core is entered for an exchange or a customer that neither
    the book nor the ledger has.
11. A bill in the ledger has no core just when it's an outright bill.

## Other rules
Matching:
- Cores that name no exchange go first due, first served, and not to the pairing that's cheapest for
  the airline. Where its contracts promise different lives or pieces, it should name the exchange.
- A core that names an exchange comes before one that doesn't, and then the earliest received does.
  Exchanges are served in the order that they're due. Ids, compared as text, break ties.
- An exchange is moved to another core if that lets one more close, even if the other costs it more.
  As few are moved as can be, and where there's a choice, each takes the core that comes first.
- An exchange whose core is rejected, or never comes, stays open for another core until the
  contract's cutoff date, and is then billed at the outright price.
- A rejected core closes nothing. It's judged again on each run for as long as it's in the book, so
  a corrected inspection counts until the exchange is billed.
- Names, models and ids are compared exactly, and can't be empty, or begin or end with a space of
  any kind or an invisible mark. An id in an older ledger that has one is read without it.
- A core that's dated after the day of the settlement stops the whole run, as does a repeated id or
  an unknown field.
- An id is never used again, even once it has left the book. A core or an exchange that's dated
  after the bill that has its id stops the run.
- A customer in an older ledger whose name has an invisible mark at one end is on record without it.

Charges:
- The exchange price counts toward the total charges. It was paid at the sale, so the deposit covers
  only what comes on top of it.
- Lateness runs in calendar days, from the due date to the day that the core was received.
- Each contract gives its hours per cycle, which decides whether hours or cycles run out first.
- Extra life earns no credit, and one component's doesn't make up for another's shortfall.
- A shortfall in life costs the same share of the life's value, rounded down to a cent.
- A component's life is undocumented if it lacks a figure for any limit that the contract names.
  A recorded limit counts even if the contract doesn't name it.
- A missing component costs its price, which includes its life. So a contract can't value a life
  above that price.
- Charges are billed in this order until the outright price is reached: lateness, damage,
  documents, components. A difference that's assessed at nothing gets no line.
- A core is "surcharged" if its bill adds anything to the exchange price, and otherwise "accepted".
- An outright bill has no late fee, since it's already at the limit.
- There's one currency. To keep the arithmetic in 64 bits, a daily fee is at most 10 billion, cycles
  at most 1 billion, and hours per cycle at most 1 million.
