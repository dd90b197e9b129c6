// Decides which of one customer's exchanges have to wait for an inspection.
//
// A bill is final, so it's issued only if the matching would give the same answer whatever the
// inspectors find. Issuing it also takes its exchange and its core out of later matchings, and that
// mustn't change theirs.

import graph { UnionFind }
import time { Date }
import ./cores { Core }
import ./eligibility
import ./exchanges { Exchange }

// Says for each exchange whether it has to wait. Both lists must be in order of precedence.
//
// Each core is offered in turn to the exchanges that it could close and that have none yet. If it
// isn't sure to stay with the first of them, they all become rivals, since what one gets may depend
// on what another does. A group of rivals waits if any of them was offered an uninspected core.
pub fn must_wait(exchanges: [Exchange], cores: [Core], today: Date) -> List<Bool> {
  if cores.all(core => core.inspection is not none) { return List.filled(exchanges.size, false) }

  var without_core = List.filled_by(exchanges.size, at => Size(at))
  var is_contested = List.filled(exchanges.size, false)
  var rivals = UnionFind.new(), offered_uninspected = List<Size>()
  for core in cores {
    takers = without_core.filter(at => could_close(core, exchanges[at]))
    first = takers.first() else continue
    if core.inspection is none {
      offered_uninspected.push(first)
    } else if core.exchange is not none
        or (not is_contested[first]
          and takers.all(at => takes_all_that(exchanges[at], exchanges[first], today))) {
      // It needs none of the later cores. If an uninspected one named it first, it still waits.
      without_core.retain(at => at != first)
      continue
    }

    for at in takers {
      is_contested[at] = true
      _ = rivals.union(first, at)
    }
  }

  waiting_groups = Set.of(offered_uninspected.map(at => rivals.find(at)))
  List.filled_by(exchanges.size, at => waiting_groups.has(rivals.find(at)))
}

// An uninspected core could turn out to be anything.
fn could_close(core: Core, exchange: Exchange) -> Bool {
  match core.inspection {
    some(inspection) => eligibility.refusal(exchange, core, inspection) is none
    none => eligibility.delivery_refusal(exchange, core) is none
  }
}

// Given a core that both could use, says that `other` could use every later one that `holder`
// could. The matching then never moves `holder` off that core for `other`, which would take the
// later one itself.
fn takes_all_that(other: Exchange, holder: Exchange, today: Date) -> Bool {
  (other.cutoff >= holder.cutoff or other.cutoff >= today)
    and holder.accepted_models.all(model => other.accepted_models.has(model))
    and other.paperwork.all(
      (document, if_missing) => if_missing is not :reject
        or holder.paperwork.get(document) == :reject
    )
}
