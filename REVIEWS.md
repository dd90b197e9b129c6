# Reviews

## 2027-01-09, of 1cad753
One minor bug. I found none in billing on request, cancelling, pricing or the ledger file.

In the inputs below, unless they say otherwise, an exchange is Aero's, takes model A, is opened on
2027-01-01, is due on 01-31 and has its cutoff on 03-31. Its exchange price is 10,000, its outright
price 40,000 and its deposit 15,000, with 100 a day for lateness and 2,500 for damage. A core is
Aero's, a repairable A, received on 01-10, and names no exchange.

### What I tried
- 900 random histories of 9 runs each, with late inspections, credit notes and requests. Prices,
  deposits, rules 1 to 5, 7, 12, 13, 15 and 16 and the bills' order agreed with a separate script.
  `preview` always matched `settle`, and a refused run never changed the ledger.
- About 50 odd books: repeated keys, nulls, odd numbers and dates, the largest amounts, and line
  breaks and escapes in names. Odd uses of `--outright` too.
- A ledger cut short at every byte, reached through links, swapped for the book or the output, too
  large to save, or written by two older releases. Lost output, and 60 overlapping runs.
- Large books. README.md's figures hold. The slowest, 40,000 exchanges of one customer, took 9.4 s.

### Bug
**1. Some invisible characters are let through at the end of a name.** U+FE0F (which comes with
pasted symbols), U+034F and U+3164 all are, though U+200B is refused.
- *Input:* X1, and a core that names it with `"model": "A\ufe0f"`. Settle on 2027-04-01.
- *Right answer:* exit 1 and no bill. NOTES.md says that names, models and ids can't "begin or end
  with a space of any kind or an invisible mark".
- *What it did:* exit 0, "rejected: its model isn't accepted", and X1 billed outright for 40,000.
- *With an id:* in a book of X1, X2 and C1, settle on 02-01, so that C1 closes X1. Change the core's
  id to `"C1\ufe0f"` and settle again. What prints as C1 now closes X2 too, and releases its 15,000.
- A `--reason` of U+FE0F alone is accepted too, though NOTES.md calls that blank.

### For the owner to decide
I saw each of these. README.md or NOTES.md allows them, so they aren't counted as bugs, but they
could hurt a user. Those that you've already ruled on are last.

1. **Should a request wait for an inspection that can't give its exchange a core?** This bears on
   NOTES.md's open question. Take X1, X2 (due on 02-28) and one uninspected core. `--outright X2`
   exits with 1, saying that C1 "may close it". But X1 is served first, so whatever the inspectors
   find, X2 gets no core, and the request then goes ahead. The ticket lists no such refusal, and an
   airline that returns one core and scraps the other meets it.
2. **Should a correction be able to change what was already paid, with no warning?** X1's bill
   charges 3,500 and releases 11,500. Lower the book's deposit to 12,000 and cancel. The note holds
   3,500 again, but the new bill holds only 500, and asks for 3,000. Likewise, lower the exchange
   price to 9,000, and the bill says that 9,000 was "already paid", with no refund of the 1,000.
   Both are right only if the first figure was never really paid.
3. **Should a core that's dated before the exchange that it names stop the run?** Type 2026-01-10
   for 2027-01-10 on an uninspected core that names X1. On 04-01, one report shows it as "awaiting
   inspection" for X1, and bills X1 outright. Rule 7 doesn't protect it.
4. **Should a missing entry in the ledger be noticed?** Delete a bill that has no note, and the next
   run issues it again, releasing its deposit again. Delete the last note, and its bill stands
   again. A run on a hard-linked copy of the ledger also bills again.
5. **Should a bill be cancellable when its exchange's `opened` is corrected to a later day than the
   bill's?** Enter X1 ahead of time with 2026 for 2027 in its dates, and settle on 2026-12-20, which
   bills it outright. Correct the dates and cancel, and the run stops with "the id was used before".
6. **Should a core that comes after a bill on request be flagged?** Bill X1 on request, and then
   enter its core without naming X1. It closes X2, and releases that deposit, with no warning.
7. **Should a credit note be datable before its bill?** `--on 2026-04-02` cancels a bill of
   2027-04-01, and the note's date can't be corrected. A ledger edited from `on_request` to
   `no_core` is accepted too, and then prints a missed cutoff that hasn't happened.
8. **Should a billed core that's given a new id be noticed?** Retype C1 as C-1, and it closes a
   second exchange.
9. Already recorded as rules, and still as described:
   - An on-time core is rejected in favor of a late one that names the exchange, at a cost of 2,900.
   - An early bill takes the only A, so another exchange is billed outright though a B came for the
     first in time.
   - A held core waits for as long as another is uninspected, even eight months past the cutoff.
   - A wrong month in `--on`, or a misspelled model, ends in an outright bill. So does a wrong year,
     if any exchange's `opened` is in that year.
   - An exchange that leaves the book after its note keeps its deposit held, and no run says so.
   - A deposit that was released to the wrong airline counts against the right one.

## 2027-01-09, second review, of bb59772
One more minor bug, which needs a ledger from an early release. The code hasn't changed since the
review above, so its bug is still open. The inputs have the same defaults as there.

### What I tried
- 12,000 random books with mixed models, documents and dates, against a separate script, for what
  README.md says is only tested: each verdict and its reason, the exchange that a core is held
  against, the three bounds on waiting, releasing a held core, and the printed amounts. All agreed.
- About 10,000 books and ledgers with extreme or mistyped values. None panicked or hung, and every
  ledger that a run saved could be read back.
- 150 runs that were sent SIGKILL, SIGINT or SIGTERM, 48 of them in time to be stopped. The ledger
  had all of the bills or none, and the next run finished the job and left no stray file.
- Repeated and odd options, reasons that aren't UTF-8, names in other scripts, pipes and devices as
  files, a ledger's permissions, and edge cases of remaining life.
- 8,000 exchanges of one customer, with many models and documents and a pending inspection (6 s), or
  with four models in a chain (17 s). README.md warns of both kinds of growth.
- Ledgers from the release at 7f5a0fc, README.md's sample, and the library from another project.

### Bug
**1. An older ledger can't be opened at all if two of its ids differ only by an invisible mark.**
Releases before eee2c92 wrote such a ledger when a pasted id was tidied after its bill.
- *Input:* build 7f5a0fc. With it, settle X1, X2 and a core with `"id": "C1\u00a0"` on 2027-02-01,
  which bills X1. Tidy the id to `"C1"` and settle on 02-02, which bills X2. That release's `bills`
  prints both. Now give the ledger to today's program.
- *Right answer:* it opens, so that the bills can be printed and the wrong one cancelled. README.md
  says "Older ledgers open as before", TICKET.md says "Old ledgers open", and the ticket in 43a066a
  says "Every ledger that the program wrote must still open".
- *What it did:* `bills`, `settle` and `settle --cancel X2` all exit with 1, saying "core C1 closes
  two exchanges". No customer can be billed until the ledger is edited by hand.
- *With an exchange:* `"X1\u00a0"` billed outright, and then `"X1"`, gives "exchange X1 is billed
  twice" in the same way.
- *When the first review's bug is mended,* try this with `"C1\ufe0f"` too. Today's release writes
  that ledger, in that bug's second example.

### For the owner to decide
I saw each of these. No document rules them out, so they aren't counted as bugs.

1. **Should a run warn when the book no longer agrees with a standing bill?** C1 closes X1. Then
   enter `"exchange": "X2"` on C1, and forget `--cancel X1`. On 04-01, X2 is billed outright for
   40,000, and the report doesn't mention C1, which the book says came for X2 on time. Likewise,
   retype the billed X1 as X-1, and it's billed again, outright, though its core was accepted.
2. **Should a second `--on` or `--ledger` be refused,** as a second `--reason` is? The last one wins,
   with no warning. `--on 2027-02-01 --on 2027-04-01` bills an open exchange outright, and a second
   `--ledger` that's empty issues every bill again. A script that adds its own option would do that.
3. **Should a bill be cancellable after a wrong month in both `received` and `--on`?** Type 01-10 and
   01-12 for 02-10 and 02-12, so that C1 closes X1 with no late fee. Correct `received` and cancel,
   and the run stops with "the id was used before". This is the first review's question 5 for a
   core, and a wrong month is one of the slips that cancelling was asked for.
4. **Should another project be able to add the library as a package?** `stet add` refuses the
   project, since it's laid out as a command. A caller has to copy src/billing/, whose tests also
   need example/book.json. README.md says neither.
5. **Should the library keep a caller from rebuilding a ledger without its notes?** Cancel a bill
   that released 15,000, in a run that leaves its exchange open. Rebuild the ledger with
   `Ledger.of(ledger.bills.values())`, which is right until the first note. The next bill releases
   the 15,000 again. README.md warns of this, but no call fails.
6. **Should a promised life of 0 hours or 0 cycles be refused?** With `"hours": 3000, "cycles": 0`,
   where 0 was meant as "no limit", the whole promise counts as nothing. A rotor with no records is
   then accepted, and its life's value of 9,000 isn't charged.
7. **Should an edited id in the ledger be noticed?** Change a bill's `core` from C1 to C11, and the
   ledger opens, and C1 closes a second exchange. It isn't in README.md's list of what's not noticed.
8. **Should an interrupted `settle` say that it saved?** Ctrl-C just after the save prints nothing,
   and a second run has no bills to issue. Only `bills` shows them, and README.md says to look there
   only after an exit with 2 or 3.
