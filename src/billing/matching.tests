test "each exchange takes its best free choice" {
  expect assign([[1, 0], [1, 0], [1, 0]], 2) == [1, 0, none]
  expect assign([[], [0]], 1) == [none, 0]
  expect assign([], 0) == []
}

test "earlier exchanges move over to make room" {
  expect assign([[0, 1], [1, 2], [0]], 3) == [1, 2, 0]
}

test "nobody moves if a free core will do" { expect assign([[0, 1], [0, 2]], 3) == [0, 2] }

// Tries every way to give each of these exchanges a core of its own.
fn can_all_close(choices: [List<Size>], taken: List<Size>) -> Bool {
  own = choices.first() else return true
  own.any(core => not taken.has(core) and can_all_close(choices[1..], taken + [core]))
}

fn check_against_search(choices: [List<Size>], core_count: Size) {
  var closing = List<List<Size>>(), taken = Set<Size>()
  for exchange, assigned in assign(choices, core_count) {
    expect (assigned is not none) == can_all_close(closing + [choices[exchange]], [])
    core = assigned else continue
    expect choices[exchange].has(core) and not taken.has(core)
    taken.add(core)
    closing.push(choices[exchange])
  }
}

test "four exchanges and three cores, every way: one goes without only if earlier ones need the cores" {
  for links in 0..1 << 12 {
    choices = List.filled_by(4, exchange => {
      List
        .filled_by(3, core => Size(core))
        .filter(core => ((links >> (exchange * 3 + core)) & 1) == 1)
    })

    check_against_search(choices, 3)
  }
}

type OneOfSeven = Size where it < 7

test "of nine exchanges with any choices, one goes without only if earlier ones need the cores" (
  drawn: [[OneOfSeven; 3]; 9],
) {
  check_against_search(drawn.map(own => own.map(core => Size(core))), 7)
}
