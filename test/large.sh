#!/bin/sh
# Settles large books with the built program, before and after their last inspections, and checks
# that one more run bills nobody again. Then cancels many of the bills at once, and bills
# many exchanges outright on request.
set -eu

# Writes a book of $1 exchanges, shared among $2 customers. Every other exchange takes only model A,
# and all of A's cores come first, so the matching has to move the others over. One core in ten
# never comes. The last $3 cores are uninspected.
write_book() {
  awk -v count="$1" -v customers="$2" -v uninspected="$3" 'BEGIN {
    print "{\"exchanges\": ["
    for (n = 0; n < count; n++) {
      is_wide = int(n / customers) % 2
      printf "%s{\"id\": \"X%d\", \"customer\": \"K%d\", ", (n ? "," : ""), n, n % customers
      printf "\"accepted_models\": [\"A\"%s], ", (is_wide ? ", \"B\"" : "")
      printf "\"opened\": \"2026-01-01\", \"due\": \"2026-02-0%d\", ", 2 - is_wide
      printf "\"cutoff\": \"2026-04-01\", \"exchange_price\": 1000, \"outright_price\": 4000, "
      printf "\"deposit\": 1500, \"late_fee_per_day\": 10, \"damage_charge\": 250, "
      print "\"hours_per_cycle\": 2, \"components\": {\"cover\": {\"price\": 45}}}"
    }
    print "], \"cores\": ["
    for (n = 0; n < count * 0.9; n++) {
      is_b = int(n / customers) % 2
      printf "%s{\"id\": \"C%d\", \"customer\": \"K%d\", ", (n ? "," : ""), n, n % customers
      printf "\"received\": \"2026-01-2%d\"", is_b
      if (n >= count * 0.9 - uninspected) { print "}"; continue }
      printf ", \"inspection\": {"
      printf "\"model\": \"%s\", \"condition\": \"repairable\", ", (is_b ? "B" : "A")
      print "\"paperwork\": [], \"components\": {}}}"
    }
    print "]}"
  }' > book
}

expect_lines() {
  found=$(grep -c -- "$2" out || true)
  [ "$found" = "$1" ] || { echo "expected $1 lines with '$2', but found $found"; exit 1; }
}

settle_in_turn() {
  rm -f ledger
  "$PROGRAM" init --ledger ledger

  # With one core of each customer uninspected, all of its exchanges wait.
  write_book "$1" "$2" "$2"
  "$PROGRAM" settle book --on 2026-04-30 --ledger ledger > out
  expect_lines 0 'Final bill'
  expect_lines $(( $1 * 9 / 10 - $2 )) 'held until'

  write_book "$1" "$2" 0
  start=$(date +%s)
  "$PROGRAM" settle book --on 2026-05-01 --ledger ledger > out
  echo "$1 exchanges among $2 customers took $(( $(date +%s) - start )) s"
  expect_lines $(( $1 * 9 / 10 )) 'closed by core'
  expect_lines $(( $1 / 10 )) 'billed outright'

  "$PROGRAM" settle book --on 2026-05-02 --ledger ledger > out
  expect_lines 0 'Final bill'
}

# Lowers every outright price, and cancels the bills of the last $2 of the $1 exchanges.
cancel_many() {
  sed 's/"outright_price": 4000/"outright_price": 3900/' book > corrected
  options=$(awk -v count="$1" -v last="$2" 'BEGIN {
    for (n = count - last; n < count; n++) print "--cancel=X" n
  }')

  start=$(date +%s)
  "$PROGRAM" settle corrected --on 2026-05-03 --ledger ledger --reason 'Wrong price' $options > out
  echo "cancelling $2 of $1 bills took $(( $(date +%s) - start )) s"
  expect_lines "$2" '^Credit note'
  expect_lines "$2" 'after credit note'

  "$PROGRAM" bills --ledger ledger > out
  expect_lines $(( $1 + $2 )) '^Final bill'
  expect_lines "$2" 'cancelled by credit note'
}

# Before the cutoff, asks for the outright bill of each of the $1 exchanges that gets no core.
request_many() {
  rm -f ledger
  "$PROGRAM" init --ledger ledger
  options=$("$PROGRAM" preview book --on 2026-03-01 | sed -n 's/^Still open://p' |
    sed 's/,//g; s/ / --outright=/g')

  start=$(date +%s)
  "$PROGRAM" settle book --on 2026-03-01 --ledger ledger $options > out
  echo "$(( $1 / 10 )) requests among $1 exchanges took $(( $(date +%s) - start )) s"
  expect_lines "$1" '^Final bill'
  expect_lines $(( $1 / 10 )) 'on request'
  expect_lines 0 'Still open'
}

settle_in_turn 100000 500
cancel_many 100000 20000
request_many 100000
settle_in_turn 4000 1
