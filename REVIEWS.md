# Reviews

## 2027-01-09, of 1cad753
One minor bug. I found none in billing on request, cancelling, pricing or the ledger file.

In the inputs below, unless they say otherwise, an exchange is Aero's, takes model A, is opened on
2027-01-01, is due on 01-31 and has its cutoff on 03-31. Its exchange price is 10,000, its outright
price 40,000 and its deposit 15,000, with 100 a day for lateness and 2,500 for damage. A core is
Aero's, a repairable A, received on 01-10, and names no exchange.

### What I tried
- 900 random histories of 9 runs each, with late inspections, credit notes and requests. Prices,
  deposits, rules 1 to 5, 7, 12, 13, 15 and 16 and the bills' order agreed with a separate script.
  `preview` always matched `settle`, and a refused run never changed the ledger.
- About 50 odd books: repeated keys, nulls, odd numbers and dates, the largest amounts, and line
  breaks and escapes in names. Odd uses of `--outright` too.
- A ledger cut short at every byte, reached through links, swapped for the book or the output, too
  large to save, or written by two older releases. Lost output, and 60 overlapping runs.
- Large books. README.md's figures hold. The slowest, 40,000 exchanges of one customer, took 9.4 s.

### Bug
**1. Some invisible characters are let through at the end of a name.** U+FE0F (which comes with
pasted symbols), U+034F and U+3164 all are, though U+200B is refused.
- *Input:* X1, and a core that names it with `"model": "A\ufe0f"`. Settle on 2027-04-01.
- *Right answer:* exit 1 and no bill. NOTES.md says that names, models and ids can't "begin or end
  with a space of any kind or an invisible mark".
- *What it did:* exit 0, "rejected: its model isn't accepted", and X1 billed outright for 40,000.
- *With an id:* in a book of X1, X2 and C1, settle on 02-01, so that C1 closes X1. Change the core's
  id to `"C1\ufe0f"` and settle again. What prints as C1 now closes X2 too, and releases its 15,000.
- A `--reason` of U+FE0F alone is accepted too, though NOTES.md calls that blank.

### For the owner to decide
I saw each of these. README.md or NOTES.md allows them, so they aren't counted as bugs, but they
could hurt a user. Those that you've already ruled on are last.

1. **Should a request wait for an inspection that can't give its exchange a core?** This bears on
   NOTES.md's open question. Take X1, X2 (due on 02-28) and one uninspected core. `--outright X2`
   exits with 1, saying that C1 "may close it". But X1 is served first, so whatever the inspectors
   find, X2 gets no core, and the request then goes ahead. The ticket lists no such refusal, and an
   airline that returns one core and scraps the other meets it.
2. **Should a correction be able to change what was already paid, with no warning?** X1's bill
   charges 3,500 and releases 11,500. Lower the book's deposit to 12,000 and cancel. The note holds
   3,500 again, but the new bill holds only 500, and asks for 3,000. Likewise, lower the exchange
   price to 9,000, and the bill says that 9,000 was "already paid", with no refund of the 1,000.
   Both are right only if the first figure was never really paid.
3. **Should a core that's dated before the exchange that it names stop the run?** Type 2026-01-10
   for 2027-01-10 on an uninspected core that names X1. On 04-01, one report shows it as "awaiting
   inspection" for X1, and bills X1 outright. Rule 7 doesn't protect it.
4. **Should a missing entry in the ledger be noticed?** Delete a bill that has no note, and the next
   run issues it again, releasing its deposit again. Delete the last note, and its bill stands
   again. A run on a hard-linked copy of the ledger also bills again.
5. **Should a bill be cancellable when its exchange's `opened` is corrected to a later day than the
   bill's?** Enter X1 ahead of time with 2026 for 2027 in its dates, and settle on 2026-12-20, which
   bills it outright. Correct the dates and cancel, and the run stops with "the id was used before".
6. **Should a core that comes after a bill on request be flagged?** Bill X1 on request, and then
   enter its core without naming X1. It closes X2, and releases that deposit, with no warning.
7. **Should a credit note be datable before its bill?** `--on 2026-04-02` cancels a bill of
   2027-04-01, and the note's date can't be corrected. A ledger edited from `on_request` to
   `no_core` is accepted too, and then prints a missed cutoff that hasn't happened.
8. **Should a billed core that's given a new id be noticed?** Retype C1 as C-1, and it closes a
   second exchange.
9. Already recorded as rules, and still as described:
   - An on-time core is rejected in favor of a late one that names the exchange, at a cost of 2,900.
   - An early bill takes the only A, so another exchange is billed outright though a B came for the
     first in time.
   - A held core waits for as long as another is uninspected, even eight months past the cutoff.
   - A wrong month in `--on`, or a misspelled model, ends in an outright bill. So does a wrong year,
     if any exchange's `opened` is in that year.
   - An exchange that leaves the book after its note keeps its deposit held, and no run says so.
   - A deposit that was released to the wrong airline counts against the right one.
