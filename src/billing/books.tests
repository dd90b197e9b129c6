import ./samples { pump_core, pump_exchange }

test "a book can't list an id twice" {
  expect Book.of([pump_exchange("X1"), pump_exchange("X1")], []) fails :exchange("X1")
  expect Book.of([], [pump_core("C1"), pump_core("C2"), pump_core("C1", 25)]) fails :core("C1")
}
