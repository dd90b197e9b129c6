// Decides which of one customer's exchanges have to wait for an inspection.
//
// The order of inspections mustn't change what anyone pays, so a bill is issued only if the
// matching would give the same answer whatever the inspectors find. Issuing it also takes its
// exchange and its core out of later matchings, and that mustn't change theirs.

import graph { UnionFind }
import time { Date }
import ./cores { Core }
import ./eligibility
import ./exchanges { Exchange }

part proofs/waiting

// One customer's cores, as they're offered in turn to its exchanges.
pub spec data Offers {
  exchanges: [Exchange],
  cores: [Core],
  today: Date,
  kept: List<Size?>,  // by exchange: the core that's sure to stay with it
}

pub spec fn Offers.is_offered(self, core: Int, exchange: Int) -> Bool {
  0 <= core < @cores.size
    and 0 <= exchange < min(@exchanges.size, @kept.size)
    and eligibility.might_close(@exchanges[exchange], @cores[core])
    and not (@kept[exchange] is some(earlier) and earlier < core)
}

pub spec fn Offers.is_kept(self, core: Int) -> Bool {
  any own in @kept { own is some(kept) and kept == core }
}

// Says that `other` takes each unnamed core that `holder` does, among those that came in its time.
pub spec fn takes_later_cores(other: Exchange, holder: Exchange, today: Date) -> Bool {
  opaque
  every core: Core {
    if eligibility.can_close(holder, core)
        and core.exchange is none
        and core.customer == other.customer
        and other.opened <= core.received
        and core.received <= today {
      eligibility.can_close(other, core)
    }
  }
}

// Says that a core is kept only by the first exchange that's offered it, and that no other could
// need to take it away.
pub spec fn Offers.keeps_safely(self) -> Bool {
  @kept.size == @exchanges.size and every holder, own in @kept {
    if own is some(core) {
      @is_offered(core, holder)
        and @cores[core].inspection is not none
        and every other in 0..@exchanges.size {
          if other != holder and @is_offered(core, other) {
            other > holder
              and @cores[core].exchange is none
              and takes_later_cores(@exchanges[other], @exchanges[holder], @today)
          }
        }
    }
  }
}

// Says that the doubt about each uninspected core has reached every exchange that it could affect.
pub spec fn Offers.explains(self, waits: [Bool]) -> Bool {
  @keeps_safely()
    and waits.size == @exchanges.size
    and every core in 0..@cores.size {
      every exchange in 0..@exchanges.size {
        if @is_offered(core, exchange) and not @is_kept(core) {
          (waits[exchange] or (@cores[core].inspection is not none and @kept[exchange] is none))
            and every rival in 0..@exchanges.size {
              if @is_offered(core, rival) { waits[rival] == waits[exchange] }
            }
        }
      }
    }
    and every exchange, own in @kept {
      if own is some(core) and waits[exchange] { @cores[core].exchange is not none }
    }
}

pub spec fn are_named_first(cores: [Core]) -> Bool {
  every later in 0..cores.size {
    every at in 0..later {
      cores[later].exchange is none or cores[at].exchange is not none
    }
  }
}

// Says that one of these exchanges might take a core that hasn't been inspected.
pub spec fn awaits_inspection(exchanges: [Exchange], cores: [Core]) -> Bool {
  any core in cores {
    core.inspection is none
      and any exchange in exchanges { eligibility.might_close(exchange, core) }
  }
}

// Says for each exchange whether it has to wait. Both lists must be in order of precedence.
//
// Each core is offered in turn to the exchanges that it could close and that have none yet. If it
// isn't sure to stay with the first of them, they all become rivals, since what one gets may depend
// on what another does. A group of rivals waits if any of them was offered an uninspected core.
pub fn must_wait(exchanges: [Exchange], cores: [Core], today: Date) -> List<Bool> {
  proved require exchanges.all_distinct(exchange => exchange.id) and are_named_first(cores)
  proved require exchanges.size < 1 << 32  // UnionFind needs that, and a book's Map holds no more.
  claim never panics
  claim result.size == exchanges.size
  claim any kept: List<Size?> { Offers { exchanges, cores, today, kept }.explains(result) }
  claim if result.has(true) { awaits_inspection(exchanges, cores) }

  spec var offers = Offers { exchanges, cores, today, kept: exchanges.map(_ => none) }
  if cores.all(core => core.inspection is not none) {
    waits = List.filled(exchanges.size, false)
    prove offers.explains(waits)
    return waits
  }

  var without_core = List.filled_by(exchanges.size, at => Size(at))
  var is_contested = List.filled(exchanges.size, false)
  var rivals = UnionFind.new(), offered_uninspected = List<Size>()
  for turn, core in cores {
    invariant identical(offers, Offers { exchanges, cores, today, kept: offers.kept })
    invariant offers.has_kept(turn, without_core, is_contested)
    invariant offers.has_linked(turn, rivals, offered_uninspected)
    invariant are_apart(rivals, is_contested, offered_uninspected)
    invariant offered_uninspected.is_empty() or awaits_inspection(exchanges, cores)

    takers = without_core.filter(at => eligibility.could_close(core, exchanges[at]))
    prove offers.are_takers(turn, takers)
    first = takers.first() else continue
    if core.inspection is none {
      offered_uninspected.push(first)
    } else if core.exchange is not none
        or (not is_contested[first]
          and takers.all(at => takes_all_that(exchanges[at], exchanges[first], today))) {
      // It needs none of the later cores. If an uninspected one named it first, it still waits.
      proof core_is_kept(
        offers, turn, takers, without_core, is_contested, rivals, offered_uninspected,
      )
      without_core.retain(at => at != first)
      spec offers = offers.keeping(turn, first)
      continue
    }

    link(edit rivals, edit is_contested, takers)
  }

  groups = rivals.labels(exchanges.size)
  waiting_groups = Set.of(offered_uninspected.map(at => groups[at]))
  waits = groups.map(group => waiting_groups.has(group))
  proof doubt_has_spread(offers, without_core, is_contested, rivals, offered_uninspected, waits)
  waits
}

fn link(edit rivals: UnionFind, edit is_contested: List<Bool>, takers: [Size]) {
  proved require every at in takers { at < min(is_contested.size, 1 << 32) }
  claim never panics
  claim is_contested.size == old is_contested.size
  claim every at, contested in is_contested {
    contested == ((old is_contested)[at] or takers.has(at))
  }

  claim has_joined(rivals, old rivals, takers)

  for done, at in takers {
    invariant has_joined(rivals, old rivals, takers[..done])

    is_contested[at] = true
    _ = rivals.union(takers[0], at)
  }
}

// Given a core that both could use, says that `other` could use every later one that `holder`
// could. The matching then never moves `holder` off that core for `other`, which would take the
// later one itself.
fn takes_all_that(other: Exchange, holder: Exchange, today: Date) -> Bool {
  claim if result { takes_later_cores(other, holder, today) }

  (other.cutoff >= holder.cutoff or other.cutoff >= today)
    and holder.accepted_models.all(model => other.accepted_models.has(model))
    and other.paperwork.all(
      (document, if_missing) => if_missing is not :reject
        or holder.paperwork.get(document) == :reject
    )
}
