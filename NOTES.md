# Notes

## Rules that must always hold
A bill *stands* until a credit note cancels it. An exchange with no standing bill is open, and a
core with none is unbilled. *Twins* are bills from an older release whose exchange or core has the
same id, but for invisible marks at its ends.

1. No exchange has two standing bills, and no core is in two, unless they're twins. No run bills an
   exchange or a core that has a standing bill, whatever invisible marks are at the ends of its id.
2. A core closes an exchange only if that contract accepts its model.
3. I never pay more in total than the outright price.
4. Every cent of my deposit either pays a charge or comes back to me.
5. A component's life ends at the first limit that it will reach, and life without records is none.
6. If the core for an exchange is on time and as I promised, I pay nothing more.
7. I'm not billed outright while my core is waiting for your inspectors.
8. Once my exchanges and cores are in the book, the order and timing of your inspections change
   neither which core closes which exchange nor what I pay.
9. Once all my cores are inspected, none is held.
10. No bill is issued while an unbilled core is entered for an exchange or a customer that neither
    the book nor the ledger has.
11. A bill in the ledger has no core just when it's an outright bill.
12. However often my exchange is billed again, its exchange price, deposit and balances due, less
    all releases and balances credited, come to its standing bill's total, unless that's a twin.
13. No cent of my deposit is released twice, except by twins.
14. No bill or note that has been issued is lost, or has an amount changed.
15. No exchange is billed outright on or before its cutoff unless that run asks for it by its id.
16. A bill on request comes to exactly the outright price, and the deposit that's held pays it first.
17. No bill is issued while the book enters a billed core for another exchange.
18. No bill is issued while the book enters an unbilled core for an open exchange that was opened
    after it came.
19. Every ledger that the program wrote opens.

## Other rules
These are the ones that neither SPEC.md nor README.md gives.

Names:
- Names, models and ids are compared exactly, and can't be empty, or begin or end with a space of
  any kind or an invisible mark.
- An invisible mark is a control or format character, or any that Unicode calls default ignorable.
  That includes a variation selector, even after a Chinese character or an emoji.
- A bill's customer isn't compared with the book's, so a customer can be renamed.

Matching:
- Exchanges are served in the order that they're due. A core that names an exchange comes before one
  that doesn't, and then the earliest received does. Ids, compared as text, break ties.
- An exchange is moved to another core if that lets one more close. As few are moved as can be, and
  where there's a choice, each takes the core that comes first.
- The matching doesn't weigh any charge, so another pairing may have been cheaper for the airline.
  Where its contracts promise different lives or pieces, it should name each core's exchange.
- A rejected core closes nothing, and is judged again on each run while it's in the book. A spare
  one is rejected, and not held, even while inspections are pending that could give it a use.

Waiting, where rule 8 outranks any limit on how long:
- Each core is offered in its turn to the open exchanges that it could close and that have no core
  yet. An inspected core stays with the one that's due first if it names that exchange. It also does
  if that exchange has no earlier offer in doubt, and each of the others takes all of its models,
  needs no other essential document, and has a cutoff that's no earlier or hasn't passed.
- Any other offer is in doubt, and links the exchanges that got it. An exchange waits if it was
  offered an uninspected core, or is linked to one that was, directly or through others.
- A held core is shown against the exchange that it would close if the uninspected cores were left
  out.

Charges:
- Lateness runs in calendar days, from the due date to the day that the core was received.
- A shortfall in life costs the same share of the life's value, rounded down to a cent. Extra life
  earns no credit, and one component's doesn't make up for another's shortfall.
- A component's life is undocumented if it lacks a figure for any limit that the contract names.
  A recorded limit counts even if the contract doesn't name it.
- A missing component costs its price, which includes its life. So a contract can't value a life
  above that price.
- Charges are billed in this order: lateness, damage, documents, components. A difference that's
  assessed at nothing gets no line.
- A core is "surcharged" if its bill adds anything to the exchange price, and otherwise "accepted".
- There's one currency. To keep the arithmetic in 64 bits, a daily fee is at most 10 billion, cycles
  at most 1 billion, and hours per cycle at most 1 million.

Cancelling:
- Notes are numbered from 1 through the ledger. Each goes to the bill's customer, and is dated the
  day of the run, even if that's before the bill's.
- A bill counts as corrected if its lines are in another order, or if a bill on request replaces one
  for a missed cutoff, or the other way around. A later run may issue the same bill again.
- A reason is blank if it has only spaces and invisible marks. Any other is kept as it was given.
  A blank reason, or two different ones in a run, is a wrong option.

Older ledgers:
- An id or a customer with an invisible mark at one end is matched to the book without it. In the
  file, a credit note has the marks of its bill.
- A blank reason that an older release let into the ledger is kept.
- If a core has closed two exchanges and the book names one, runs stop until the other's bill is
  cancelled (rule 17).
- An exchange's next bill follows its latest note, whichever spelling of its id that has.
