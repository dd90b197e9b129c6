// What's true of `must_wait`'s variables once it has offered some of the cores.

part of waiting

spec fn Offers.keeping(self, core: Size, exchange: Size) -> Offers {
  if exchange < @kept.size {
    Offers { ..self, kept: @kept.with_item_at(exchange, core) }
  } else {
    self
  }
}

spec fn Offers.is_in_doubt(self, core: Int, exchange: Int) -> Bool {
  @is_offered(core, exchange) and not @is_kept(core)
}

spec fn Offers.has_kept(self, done: Int, without_core: [Size], is_contested: [Bool]) -> Bool {
  @keeps_safely()
    and is_contested.size == @exchanges.size
    and without_core.strictly_sorted((a, b) => a < b)
    and (every exchange in without_core { exchange < @kept.size and @kept[exchange] is none })
    and (every exchange, own in @kept {
      if own is some(core) {
        core < done and (@cores[core].exchange is not none or not is_contested[exchange])
      } else {
        without_core.has(exchange)
      }
    })
    and every core in 0..min(done, @cores.size) {
      every exchange in 0..@exchanges.size {
        if @is_in_doubt(core, exchange) {
          is_contested[exchange]
            and (@cores[core].inspection is none or @cores[core].exchange is none)
        }
      }
    }
}

spec fn are_rivals(rivals: UnionFind, a: Int, b: Int) -> Bool {
  rivals.smallest_in_set(a) == rivals.smallest_in_set(b)
}

spec fn Offers.has_linked(self, done: Int, rivals: UnionFind, offered_uninspected: [Size]) -> Bool {
  every core in 0..min(done, @cores.size) {
    every exchange in 0..@exchanges.size {
      if @is_in_doubt(core, exchange) {
        (@cores[core].inspection is not none
            or any first in offered_uninspected { are_rivals(rivals, first, exchange) })
          and every other in 0..@exchanges.size {
            if @is_offered(core, other) { are_rivals(rivals, other, exchange) }
          }
      }
    }
  }
}

// Says that an exchange that isn't contested has no rival, and has been offered no uninspected
// core.
spec fn are_apart(rivals: UnionFind, is_contested: [Bool], offered_uninspected: [Size]) -> Bool {
  (every first in offered_uninspected { first < is_contested.size and is_contested[first] })
    and every exchange, contested in is_contested {
      every other in 0..is_contested.size {
        contested or other == exchange or not are_rivals(rivals, other, exchange)
      }
    }
}

spec fn has_joined(rivals: UnionFind, before: UnionFind, takers: [Size]) -> Bool {
  every a: Size {
    every b: Size {
      are_rivals(rivals, a, b)
        == (are_rivals(before, a, b)
          or ((any taker in takers { are_rivals(before, a, taker) })
            and any taker in takers { are_rivals(before, b, taker) }))
    }
  }
}

spec fn Offers.are_takers(self, core: Int, takers: [Size]) -> Bool {
  (every taker in takers {
    @is_offered(core, taker) and @kept[taker] is none and takers[0] <= taker
  })
    and every exchange in 0..@exchanges.size {
      if @is_offered(core, exchange) { takers.has(exchange) }
    }
}

proof fn core_is_kept(
  offers: Offers,
  core: Size,
  takers: [Size],
  without_core: [Size],
  is_contested: [Bool],
  rivals: UnionFind,
  offered_uninspected: [Size],
) {
  require offers.exchanges.all_distinct(exchange => exchange.id)
  require offers.has_kept(core, without_core, is_contested),
    offers.has_linked(core, rivals, offered_uninspected)
  require offers.are_takers(core, takers),
    takers.size > 0,
    offers.cores[core].inspection is not none

  spec first = takers[0]

  require offers.cores[core].exchange is not none
    or (not is_contested[first] and every at in takers {
      takes_later_cores(offers.exchanges[at], offers.exchanges[first], offers.today)
    })

  claim offers.keeping(core, first)
    .has_kept(core + 1, without_core.filter(at => at != first), is_contested)
  claim offers.keeping(core, first).has_linked(core + 1, rivals, offered_uninspected)
}

proof fn doubt_has_spread(
  offers: Offers,
  without_core: [Size],
  is_contested: [Bool],
  rivals: UnionFind,
  offered_uninspected: [Size],
  waits: [Bool],
) {
  require are_named_first(offers.cores),
    offers.has_kept(offers.cores.size, without_core, is_contested)
  require offers.has_linked(offers.cores.size, rivals, offered_uninspected),
    are_apart(rivals, is_contested, offered_uninspected)
  require waits.size == offers.exchanges.size
  require every exchange, does_wait in waits {
    does_wait == any first in offered_uninspected { are_rivals(rivals, first, exchange) }
  }

  claim offers.explains(waits)
}
