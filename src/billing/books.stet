// The exchanges and the cores on record. It may still list those that have been settled.

import time { Date }
import ./cores { Core }
import ./exchanges { Exchange }
import ./names { CoreId, ExchangeId, StrayCharacter }

pub type Book {
  pub readonly exchanges: Map<ExchangeId, Exchange>,
  pub readonly cores: Map<CoreId, Core>,
}
  claim every id, exchange in @exchanges { exchange.id == id and id.trimmed() == id }
  claim every id, core in @cores { core.id == id and id.trimmed() == id }

// Says that this book has the same exchanges and cores as the earlier one, in any order, and
// differs only in that more of the cores may have been inspected.
pub spec fn Book.follows(self, earlier: Book) -> Bool {
  (every id: ExchangeId { identical(@exchanges.get(id), earlier.exchanges.get(id)) })
    and (every id, _ in @cores { earlier.cores.has(id) })
    and every id, core in earlier.cores {
      @cores.get(id) is some(later) and cores.is_same_return(later, core)
    }
}

// The last day on which an exchange was opened or a core was received, or none if the book is
// empty.
pub fn Book.latest_date(self) -> Date? {
  opened = @exchanges.map((_, exchange) => exchange.opened)
  received = @cores.map((_, core) => core.received)
  (opened + received).max()
}

pub type Duplicate = exchange(ExchangeId) | core(CoreId)

pub Duplicate is Shown {
  fn text(self) -> LogLine {
    match self {
      :exchange(id) => "exchange {id} is listed twice"
      :core(id) => "core {id} is listed twice"
    }
  }
}

// Fails if two exchanges or two cores have the same id, or a name has a stray character at one end.
pub fn Book.of(take sold: List<Exchange>, take returned: List<Core>) -> Book {
  claim succeeds
    == ((old sold).all_distinct(exchange => exchange.id)
      and (old returned).all_distinct(core => core.id)
      and first_stray(old sold, old returned) is none)
  claim if succeeds {
    identical(result.exchanges.values(), old sold)
      and identical(result.cores.values(), old returned)
  }

  if first_stray(sold, returned) is some(stray) { fail stray }

  var book = Book { exchanges: Map(), cores: Map() }
  for done, exchange in take sold {
    invariant identical(book.exchanges.values(), (old sold)[..done]) and book.cores.is_empty()

    if book.exchanges.has(exchange.id) { fail Duplicate.exchange(exchange.id) }
    book.exchanges[exchange.id] = exchange
  }

  for done, core in take returned {
    invariant identical(book.cores.values(), (old returned)[..done])

    if book.cores.has(core.id) { fail Duplicate.core(core.id) }
    book.cores[core.id] = core
  }

  prove book.exchanges.values().all_distinct(exchange => exchange.id)
  prove book.cores.values().all_distinct(core => core.id)
  book
}

fn first_stray(sold: [Exchange], returned: [Core]) -> StrayCharacter? {
  claim if result is none {
    (every exchange in sold { exchange.id.trimmed() == exchange.id })
      and every core in returned { core.id.trimmed() == core.id }
  }

  for exchange in sold {
    if names.first_stray(exchange.names()) is some(stray) { return stray }
    prove exchange.id.trimmed() == exchange.id
  }

  for core in returned {
    if names.first_stray(core.names()) is some(stray) { return stray }
  }

  none
}
