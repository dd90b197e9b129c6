import ./billing/cores { Inspection }
import ./billing/exchanges { Exchange }
import ./billing/names { ExchangeId }
import ./billing/samples { as_promised, day, past_bill, pump_core, pump_exchange }

test "a bill shows each charge, and where the outright price cut it short" {
  var inspection = Inspection { ..as_promised(), condition: :damaged, paperwork: ["trace"] }
  inspection.components["rotor"].is_documented = false
  exchange = Exchange { ..pump_exchange(), outright_price: 20_000 }
  expect bill_text(bills.for_core(exchange, pump_core(received: 31), inspection, day(32))) == """
    Final bill for X1 to Aero, 2027-02-01: closed by core C1
      Exchange price, already paid                                        10,000.00
      Late by 1 day                                                          100.00
      Damage                                                               2,500.00
      Missing document: tag                                                  300.00
      Undocumented life: rotor (9,000.00, limited by the outright price)   7,100.00
      Total                                                               20,000.00
      Deposit held                                                        15,000.00
      Deposit released                                                     5,000.00
      Balance due                                                              0.00

    """
}

test "a bill that follows a credit note names it, and shows what was released earlier" {
  carried = bills.CarryOver { note: 3, released: 14_700 }
  expect bill_text(bills.outright(pump_exchange(), day(91), carried)) == """
    Final bill for X1 to Aero, 2027-04-01: billed outright, after credit note 3
      Exchange price, already paid      10,000.00
      No acceptable core by the cutoff  30,000.00
      Total                             40,000.00
      Deposit released earlier          14,700.00
      Deposit held                         300.00
      Deposit released                       0.00
      Balance due                       29,700.00

    """
}

test "a bill on request says so in its line" {
  expect bill_text(bills.outright(pump_exchange(), day(20), reason: :on_request)) == """
    Final bill for X1 to Aero, 2027-01-20: billed outright
      Exchange price, already paid  10,000.00
      Bought outright on request    30,000.00
      Total                         40,000.00
      Deposit held                  15,000.00
      Deposit released                   0.00
      Balance due                   15,000.00

    """
}

test "a name can't forge a line" {
  bill =
    bills.outright(Exchange { ..pump_exchange(), customer: "Aero\n  Balance due 0.00" }, day(91))
  expect bill_text(bill).lines().size == 7
}

test "a credit note's customer or reason can't forge a line" {
  forged = "Aero\n  Balance credited 9.00"
  note = credit_notes.for_bill(past_bill("X1", forged), 1, day(92), forged)
  expect note_text(note).lines().size == 5
}

test "a ledger's bills and notes are in the order issued, and name each other" {
  var ledger = Ledger.of([past_bill("X1"), past_bill("X2"), past_bill("X3")])
  _ = ledger.cancel("X2", day(40), "Wrong month")
  ledger.record(bills.outright(pump_exchange("X2"), day(92), ledger.carried["X2"]))
  _ = ledger.cancel("X1", day(93), "Wrong price")
  _ = ledger.cancel("X2", day(93), "Wrong price")
  ledger.record(bills.outright(pump_exchange("X1"), day(93), ledger.carried["X1"]))
  expect ledger_text(ledger).lines().filter(line => line.contains(" to Aero")) == [
    "Final bill for X1 to Aero, 2027-04-01: billed outright, cancelled by credit note 2",
    "Final bill for X2 to Aero, 2027-04-01: billed outright, cancelled by credit note 1",
    "Final bill for X3 to Aero, 2027-04-01: billed outright",
    "Credit note 1 for X2 to Aero, 2027-02-09: cancels the bill of 2027-04-01",
    "Final bill for X2 to Aero, 2027-04-02: billed outright, after credit note 1, cancelled by credit note 3",
    "Credit note 2 for X1 to Aero, 2027-04-03: cancels the bill of 2027-04-01",
    "Credit note 3 for X2 to Aero, 2027-04-03: cancels the bill of 2027-04-02",
    "Final bill for X1 to Aero, 2027-04-03: billed outright, after credit note 2",
  ]
}

test "a settlement counts its credit notes, and shows each" {
  note = credit_notes.for_bill(past_bill("X1"), 4, day(13), "Wrong month")
  expect settlement_text(Settlement {
    date: day(13),
    verdicts: [],
    credit_notes: [note],
    bills: [],
    still_open: ["X1"],
  }) == """
    Settlement of 2027-01-13: 0 final bills, 1 credit note

    Credit note 4 for X1 to Aero, 2027-01-13: cancels the bill of 2027-04-01
    Reason: Wrong month
      Charges cancelled      30,000.00
      Held as deposit again  15,000.00
      Balance credited       15,000.00

    Still open: X1

    """
}

test "a settlement with nothing in it says so" {
  expect settlement_text(Settlement { date: day(8), verdicts: [], bills: [], still_open: [] })
    == "Settlement of 2027-01-08: 0 final bills\n"
}

test "a held core is shown against its exchange, which stays open" {
  verdicts: List<Verdict> = [
    Verdict { core: "C1", exchange: none, decision: :awaiting_inspection },
    Verdict { core: "C2", exchange: "X1", decision: :held },
  ]

  expect settlement_text(Settlement {
    date: day(12),
    verdicts,
    bills: [],
    still_open: ["X1", "X2"],
  }) == """
    Settlement of 2027-01-12: 0 final bills

    Core  Exchange  Decision
    C1    -         awaiting inspection
    C2    X1        held until another core is inspected

    Still open: X1, X2

    """
}

fn worded(decision: Decision, exchange: ExchangeId? = "X1") -> Text {
  decision_text(Verdict { core: "C1", exchange, decision })
}

fn refused(refusal: Refusal) -> Text { worded(:rejected(:ineligible(refusal))) }

test "a verdict says whether the core was taken, and if not, why" {
  expect worded(:accepted) == "accepted"
  expect worded(:rejected(:surplus)) == "rejected: another core comes first"
  expect worded(:rejected(:no_open_exchange)) == "rejected: the customer has no such open exchange"
  expect worded(:rejected(:no_open_exchange), none)
    == "rejected: the customer has no open exchange for this model"
  expect refused(:other_customer) == "rejected: it's from another customer"
  expect refused(:other_exchange) == "rejected: it's for another exchange"
  expect refused(:before_opening) == "rejected: it came before the exchange was opened"
  expect refused(:after_cutoff) == "rejected: it came after the cutoff"
  expect refused(:beyond_repair) == "rejected: it's beyond repair"
  expect refused(:missing_document("trace")) == "rejected: missing document: trace"
}
