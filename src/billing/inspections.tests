// Draws small books whose exchanges compete for the same cores, and settles them while some of the
// cores are uninspected. What's right is what the same book gets with every core inspected.

import random { Rng }
import ./books { Book }
import ./cores { Core, Inspection }
import ./exchanges { Exchange, IfMissing }
import ./ledgers { Ledger }
import ./money { Money }
import ./names { CoreId, ExchangeId, Name }
import ./plain_rules { comes_before }
import ./requests { CannotBillOutright, settle_and_bill_outright }
import ./samples { as_promised, day, past_bill, pump_core, pump_exchange, uninspected }
import ./settlements { Settlement, settle }

// Few books have the coincidences that matter, so each seed draws many.
const books_per_seed = 50
const last_receipt = 8
const last_cutoff = 14

fn draw_exchanges(edit rng: Rng) -> List<Exchange> {
  List.filled_by(rng.between(1, 6), at => {
    opened = rng.between(1, 4)
    due = opened + rng.below(5)
    Exchange {
      ..pump_exchange("X{at}"),
      accepted_models: match rng.below(4) {
        0 => ["P-1"]
        1 => ["P-2"]
        else => ["P-1", "P-2"]
      },
      opened: day(opened),
      due: day(due),
      cutoff: day(rng.between(due, last_cutoff)),
      paperwork: Map.of_pairs([("tag", if rng.chance(0.2) { :reject } else { :charge(300) })]),
    }
  })
}

// A core that was dated before the exchange that it names would stop the run.
fn draw_cores(sold: [Exchange], edit rng: Rng) -> List<Core> {
  List.filled_by(rng.between(1, 7), at => {
    named: ExchangeId? = if rng.chance(0.25) { ExchangeId("X{rng.below(4)}") } else { none }
    earliest = sold.first_where(exchange => exchange.id == named)?.opened else day(1)
    Core {
      ..pump_core("C{at}"),
      received: max(day(rng.between(1, last_receipt)), earliest),
      exchange: named,
      inspection: Inspection {
        ..as_promised(),
        model: "P-{rng.between(1, 2)}",
        condition: if rng.chance(0.15) { :beyond_repair } else { :repairable },
        paperwork: if rng.chance(0.3) { [] } else { ["tag"] },
      },
    }
  })
}

// A core may name an exchange, or come from a customer, that's only in the ledger.
fn past_bills(sold: [Exchange]) -> Ledger {
  var ledger = Ledger.of([past_bill("X8", "Cirrus"), past_bill("X9")])
  for at in sold.size..4 { ledger.record(past_bill("X{at}")) }
  ledger
}

// Which core closed each exchange, and what the airline paid.
fn endings(ledger: Ledger) -> Map<ExchangeId, (CoreId?, Money)> {
  Map.of(ledger.standing_bills(), bill => (bill.exchange, (bill.core, bill.total)))
}

fn preview(sold: List<Exchange>, returned: List<Core>, ledger: Ledger, today: Int) -> Settlement {
  var scratch = copy ledger
  settle(Book.of(sold, returned), edit scratch, day(today))
}

// The cores that closed an exchange or are held against one.
fn Settlement.matched_cores(self) -> List<(CoreId, ExchangeId?)> {
  @verdicts
    .filter(verdict => verdict.decision is :accepted | :surcharged | :held)
    .map(verdict => (verdict.core, verdict.exchange))
}

fn Settlement.held_cores(self) -> List<CoreId> {
  @verdicts.filter(verdict => verdict.decision is :held).map(verdict => verdict.core)
}

test "each core goes to the exchange that the plain rules give it" (seed: u64) {
  var rng = random.new(seed)
  for _ in 0..books_per_seed {
    sold = draw_exchanges(edit rng)
    returned = draw_cores(sold, edit rng)
    expect plain_rules.reported_pairs(preview(sold, returned, past_bills(sold), last_receipt))
      == plain_rules.pairs(sold, returned)
  }
}

test "the order and timing of inspections change no bill" (seed: u64) {
  var rng = random.new(seed)
  for _ in 0..books_per_seed {
    sold = draw_exchanges(edit rng)
    returned = draw_cores(sold, edit rng)
    var all_at_once = past_bills(sold)
    _ = settle(Book.of(sold, returned), edit all_at_once, day(last_cutoff + 1))

    var ledger = past_bills(sold), shelf = returned.map(uninspected), today = last_receipt
    var order = List.filled_by(returned.size, at => at)
    rng.shuffle(edit order)
    for at in order {
      today += rng.below(3)
      if rng.chance(0.8) {
        inspected = shelf.filter(core => core.inspection is not none)
        expected = preview(sold, inspected, ledger, today).matched_cores()
        expect settle(Book.of(sold, shelf), edit ledger, day(today)).matched_cores() == expected
      }

      shelf[at] = returned[at]
    }

    expect settle(Book.of(sold, shelf), edit ledger, day(today + last_cutoff)).held_cores() == []
    expect endings(ledger) == endings(all_at_once)
  }
}

// The request may be refused, which the ledger then shows.
fn ask_outright(id: ExchangeId, book: Book, edit ledger: Ledger, today: Int) {
  _ = settle_and_bill_outright(book, edit ledger, day(today), [id]) catch CannotBillOutright(_) {}
}

test "the order of inspections changes no bill, even if an airline keeps asking to be billed outright" (
  seed: u64,
) {
  var rng = random.new(seed)
  for _ in 0..books_per_seed {
    sold = draw_exchanges(edit rng)
    returned = draw_cores(sold, edit rng)
    var all_at_once = past_bills(sold)
    _ = settle(Book.of(sold, returned), edit all_at_once, day(last_cutoff + 1))

    var ledger = past_bills(sold), shelf = returned.map(uninspected)
    var order = List.filled_by(returned.size, at => at)
    rng.shuffle(edit order)
    for at in order {
      shelf[at] = returned[at]
      ask_outright(sold[rng.below(sold.size)].id, Book.of(sold, shelf), edit ledger, last_receipt)
    }

    _ = settle(Book.of(sold, shelf), edit ledger, day(last_cutoff + 1))
    expect endings(ledger) == endings(all_at_once)
  }
}

// The rest limit how long a bill may wait.

fn leave_some_uninspected(returned: List<Core>, edit rng: Rng) -> List<Core> {
  returned.map(core => if rng.chance(0.3) { uninspected(core) } else { core })
}

test "a core that names its exchange is held only behind another that names it" (seed: u64) {
  var rng = random.new(seed)
  for _ in 0..books_per_seed {
    sold = draw_exchanges(edit rng)
    shelf = leave_some_uninspected(draw_cores(sold, edit rng), edit rng)
    held = preview(sold, shelf, past_bills(sold), rng.between(last_receipt, last_cutoff + 1))
      .held_cores()
    for core in shelf.filter(each => each.exchange is not none and held.has(each.id)) {
      expect shelf.any(
        other => other.inspection is none
          and other.exchange == core.exchange
          and comes_before(other, core)
      )
    }
  }
}

test "where the terms are the same, an unnamed core holds up none that comes before it" (
  seed: u64,
) {
  var rng = random.new(seed)
  for _ in 0..books_per_seed {
    drawn = draw_exchanges(edit rng)
    sold = drawn.map(exchange => Exchange {
      ..exchange,
      accepted_models: drawn[0].accepted_models,
      paperwork: drawn[0].paperwork,
      cutoff: day(rng.between(last_receipt, last_cutoff)),
    })

    shelf = leave_some_uninspected(draw_cores(sold, edit rng), edit rng)
    extra = uninspected(pump_core("C3a", rng.between(1, last_receipt)))
    held_without = preview(sold, shelf, past_bills(sold), last_receipt).held_cores()
    held_with = preview(sold, shelf + [extra], past_bills(sold), last_receipt).held_cores()
    for core in shelf.filter(each => comes_before(each, extra)) {
      expect held_with.has(core.id) == held_without.has(core.id)
    }
  }
}

test "an uninspected core that no open exchange could take holds up nothing" (seed: u64) {
  var rng = random.new(seed)
  ruled_out: List<Core> = [
    Core { ..pump_core("other customer", 5), customer: "Cirrus" },
    Core { ..pump_core("other exchange", 5), exchange: "X9" },
    Core { ..pump_core("named too late", last_cutoff + 1), exchange: "X0" },
    pump_core("too early", 0),
    pump_core("too late", last_cutoff + 1),
  ]

  for _ in 0..books_per_seed {
    sold = draw_exchanges(edit rng)
    shelf = leave_some_uninspected(draw_cores(sold, edit rng), edit rng)
    expect preview(
      sold,
      shelf + ruled_out.map(uninspected),
      past_bills(sold),
      last_cutoff + 1,
    ).bills == preview(sold, shelf, past_bills(sold), last_cutoff + 1).bills
  }
}

test "a request waits just when the usual outright bill would" (seed: u64) {
  var rng = random.new(seed)
  for _ in 0..books_per_seed {
    sold =
      draw_exchanges(edit rng).map(exchange => Exchange { ..exchange, cutoff: day(last_cutoff) })
    shelf = leave_some_uninspected(draw_cores(sold, edit rng), edit rng)
    overdue = preview(sold, shelf, past_bills(sold), last_cutoff + 1)
    book = Book.of(sold, shelf)
    for id, _ in book.exchanges {
      var ledger = past_bills(sold)
      ask_outright(id, book, edit ledger, last_cutoff)
      expect ledger.is_exchange_billed(id)
        == overdue.bills.any(bill => bill.exchange == id and bill.core is none)
    }
  }
}
