import ./samples { as_promised, day, pump_core, pump_exchange }

// The total, the deposit that's released and the balance that's due.
fn Bill.amounts(self) -> (Money, Money, Money) { (@total, @deposit_released, @balance_due) }

fn stripped() -> Inspection { Inspection { ..as_promised(), components: Map() } }

test "a core that's as promised gets the whole deposit back" {
  bill = for_core(pump_exchange(), pump_core(), as_promised(), day(95))
  expect bill.lines == []
  expect bill.amounts() == (10_000, 15_000, 0)
}

test "charges come out of the deposit, and what it doesn't cover is due" {
  expect for_core(pump_exchange(), pump_core(), stripped(), day(95)).amounts() == (22_450, 2550, 0)
  expect for_core(pump_exchange(), pump_core(received: 90), stripped(), day(95)).amounts()
    == (28_450, 0, 3450)
}

test "charges stop at the outright price, and the lines show where" {
  exchange = Exchange { ..pump_exchange(), outright_price: 20_000 }
  bill = for_core(exchange, pump_core(received: 40), stripped(), day(95))
  expect bill.amounts() == (20_000, 5000, 0)
  expect bill.lines == [
    Line { reason: :late(10), assessed: 1000, billed: 1000 },
    Line { reason: :missing_component("rotor"), assessed: 12_000, billed: 9000 },
    Line { reason: :missing_component("cover"), assessed: 450, billed: 0 },
  ]
}

test "without a core the part is billed outright" {
  expect outright(pump_exchange(), day(95)).amounts() == (40_000, 0, 15_000)
  expect outright(Exchange { ..pump_exchange(), deposit: 35_000 }, day(95)).amounts()
    == (40_000, 5000, 0)
}

test "a bill on request differs only in its line's reason" {
  usual = json.encode(outright(pump_exchange(), day(20)))
  asked = json.encode(outright(pump_exchange(), day(20), reason: :on_request))
  expect asked.contains(`"lines":[{"reason":"on_request","assessed":30000.00,"billed":30000.00}]`)
  expect asked == usual.replace("no_core", "on_request")
}

test "no bill is drawn up for a core of another model" {
  other = Inspection { ..as_promised(), model: "Q-1" }
  expect for_core(pump_exchange(), pump_core(), other, day(95)) fails :wrong_model
}

test "charges that couldn't be added up still stop at the outright price" {
  most = Money.units(Int.max_value())
  exchange = Exchange {
    ..pump_exchange(),
    outright_price: most,
    damage_charge: most,
    deposit: most,
  }

  bill = for_core(exchange, pump_core(), Inspection { ..stripped(), condition: :damaged }, day(95))
  expect bill.amounts() == (most, 10_000, 0)
}

fn after_releasing(released: Money) -> CarryOver { CarryOver { note: 2, released } }

test "a bill that follows a credit note holds only what wasn't released earlier" {
  kept = for_core(pump_exchange(), pump_core(), as_promised(), day(95), after_releasing(14_700))
  expect kept.deposit == 300 and kept.amounts() == (10_000, 300, 0)
  expect kept.carried_over() == after_releasing(14_700) and kept.contract_deposit() == 15_000

  expect for_core(pump_exchange(), pump_core(), stripped(), day(95), after_releasing(14_700))
      .amounts()
    == (22_450, 0, 12_150)
  expect outright(pump_exchange(), day(95), after_releasing(15_000)).amounts()
    == (40_000, 0, 30_000)
}

test "only a bill that follows a credit note says so in JSON" {
  expect not json.encode(outright(pump_exchange(), day(95))).contains("earlier")

  saved = json.encode(outright(pump_exchange(), day(95), after_releasing(0)))
  expect saved.contains(`"after_credit_note":2,"deposit_released_earlier":0.00,"deposit":15000.00`)
  half = each(`"after_credit_note":2,`, `"deposit_released_earlier":0.00,`)
  expect json.decode<Bill>(saved.replace(half, "")) fails json.Error { .. }
}

test "a saved bill is refused if no contract could have had its deposit" {
  saved = json.encode(outright(pump_exchange(), day(95), after_releasing(1)))
  too_much = saved.replace(`_earlier":1.00`, `_earlier":92233720368547758.07`)
  expect json.decode<Bill>(too_much) fails json.Error { .. }
}
