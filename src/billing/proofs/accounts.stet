// Joins what's proved of the waiting to what's proved of the matching.

part of accounts

// What `must_wait` found.
spec data Findings { account: Account, today: Date, kept: List<Size?>, waits: List<Bool> }

spec fn Findings.offers(self) -> Offers {
  Offers { exchanges: @account.exchanges, cores: @account.cores, today: @today, kept: @kept }
}

spec fn Findings.are_sound(self) -> Bool {
  @offers().explains(@waits) and every core in @account.cores { core.received <= @today }
}

spec fn Findings.goes_ahead(self, exchange: Size) -> Bool {
  exchange < min(@account.exchanges.size, @waits.size) and not @waits[exchange]
}

// The cores that are kept by exchanges that don't wait.
spec fn Findings.sure(self) -> [Size?] {
  opaque

  claim every exchange: Size {
    turns.entry(result, exchange)
      == if @goes_ahead(exchange) { turns.entry(@kept, exchange) } else { none }
  }

  List.filled_by(@account.exchanges.size, at => if @goes_ahead(Size(at)) {
    turns.entry(@kept, Size(at))
  } else {
    none
  })
}

// Says that a core is in doubt, but only among exchanges that don't wait.
spec fn Findings.is_clear(self, core: Size) -> Bool {
  not @offers().is_kept(core) and any exchange: Size {
    @goes_ahead(exchange) and @offers().is_offered(core, exchange)
  }
}

spec fn Account.wants(self, exchange: Size, core: Size) -> Bool {
  turns.choices_of(@all_choices(), exchange).has(core)
}

proof fn inspection_only_narrows(later: Account, account: Account, exchange: Size, core: Size) {
  require later.follows(account), exchange < account.exchanges.size, core < account.cores.size

  spec terms = account.exchanges[exchange]
  claim if eligibility.can_close(terms, later.cores[core]) {
    eligibility.might_close(terms, account.cores[core])
  }

  claim if account.cores[core].inspection is not none {
    identical(later.cores[core], account.cores[core])
  }

  claim later.cores[core].exchange == account.cores[core].exchange
}

// An exchange that keeps a core which names it has no use for a core that another was offered.
proof fn named_core_suffices(
  found: Findings,
  later: Account,
  exchange: Size,
  core: Size,
  other: Size,
) {
  require found.are_sound(), later.follows(found.account)
  require turns.entry(found.kept, exchange) is some(own)
    and found.account.cores[own].exchange is not none
  require later.wants(exchange, core), found.offers().is_offered(core, other)
  claim other == exchange

  if turns.entry(found.kept, exchange) is some(own) {
    inspection_only_narrows(later, found.account, exchange, own)
    inspection_only_narrows(later, found.account, exchange, core)
    prove eligibility.can_close(later.exchanges[exchange], later.cores[own])
  }
}

// A core that might close an exchange that doesn't wait, and comes before its own, is sure too.
proof fn better_core_is_sure(found: Findings, exchange: Size, own: Size, better: Size) {
  require found.are_sound(), found.goes_ahead(exchange), turns.entry(found.kept, exchange) == own
  require better < own, found.offers().is_offered(better, exchange)
  claim found.account.cores[better].exchange is none and turns.is_sure_core(found.sure(), better)
}

proof fn rival_takes_later_cores(
  found: Findings,
  later: Account,
  exchange: Size,
  own: Size,
  rival: Size,
  worse: Size,
) {
  require found.are_sound(), later.follows(found.account), turns.entry(found.kept, exchange) == own
  require rival != exchange, later.wants(rival, own), found.offers().is_offered(own, rival)
  require later.wants(exchange, worse), own < worse
  claim later.wants(rival, worse)

  inspection_only_narrows(later, found.account, rival, own)
  prove waiting.takes_later_cores(later.exchanges[rival], later.exchanges[exchange], found.today)
  prove comes_before(later.cores[own], later.cores[worse])
  prove eligibility.can_close(later.exchanges[exchange], later.cores[worse])
  prove eligibility.is_delivered_for(later.exchanges[rival], later.cores[own])
  prove eligibility.is_delivered_for(later.exchanges[exchange], later.cores[own])
}

proof fn kept_core_is_sure(found: Findings, later: Account, exchange: Size, own: Size) {
  require found.are_sound(),
    later.follows(found.account),
    turns.entry(found.sure(), exchange) == own
  claim turns.is_sure_of(later.all_choices(), found.sure(), exchange, own)

  terms = later.exchanges[exchange]
  inspection_only_narrows(later, found.account, exchange, own)
  prove every better: Size {
    if better < own and eligibility.can_close(terms, later.cores[better]) {
      later.cores[better].exchange is none and turns.is_sure_core(found.sure(), better)
    }
  } by {
    if better < own and eligibility.can_close(terms, later.cores[better]) {
      better_core_is_sure(found, exchange, own, better)
    }
  }

  prove eligibility.can_close(terms, later.cores[own])
  prove later.is_choice(terms, later.cores[own])
  prove every rival: Size {
    if rival != exchange
        and later.wants(rival, own)
        and not (turns.entry(found.sure(), rival) is some(theirs) and theirs < own) {
      found.offers().is_offered(own, rival)
    }
  } by {
    if later.wants(rival, own) {
      inspection_only_narrows(later, found.account, rival, own)
      if turns.entry(found.kept, rival) is not none and not found.goes_ahead(rival) {
        named_core_suffices(found, later, rival, own, exchange)
      }
    }
  }

  prove every rival: Size {
    every worse: Size {
      if rival != exchange
          and later.wants(rival, own)
          and found.offers().is_offered(own, rival)
          and later.wants(exchange, worse)
          and own < worse {
        later.wants(rival, worse)
      }
    }
  } by {
    rival_takes_later_cores(found, later, exchange, own, rival, worse)
  }
}

// Whatever the inspectors find, the matching leaves each of those cores with its keeper.
proof fn kept_cores_are_sure(found: Findings, later: Account) {
  require found.are_sound(), later.follows(found.account)
  claim turns.are_sure(later.all_choices(), found.sure())

  prove every exchange: Size {
    if turns.entry(found.sure(), exchange) is some(own) {
      turns.is_sure_of(later.all_choices(), found.sure(), exchange, own)
    }
  } by {
    if turns.entry(found.sure(), exchange) is some(own) {
      kept_core_is_sure(found, later, exchange, own)
    }
  }
}

// And no other core is wanted both by an exchange that waits and by one that doesn't.
proof fn waiters_want_other_cores(found: Findings, later: Account, exchange: Size, core: Size) {
  require found.are_sound(), later.follows(found.account), later.wants(exchange, core)
  require turns.entry(found.sure(), exchange) is none, not turns.is_sure_core(found.sure(), core)
  claim found.goes_ahead(exchange) == found.is_clear(core)

  inspection_only_narrows(later, found.account, exchange, core)
  if found.goes_ahead(exchange) {
    // So the core is no more in doubt than the exchange is.
    prove found.offers().is_offered(core, exchange)
  } else if turns.entry(found.kept, exchange) is not none {
    prove every other: Size {
      other == exchange or not found.offers().is_offered(core, other)
    } by {
      named_core_suffices(found, later, exchange, core, other)
    }
  }
}

proof fn core_for_is_held(account: Account, at: Size, core: Size) {
  claim if account.holder_of(core) == at {
    at < account.exchanges.size
      and core < account.cores.size
      and account.wants(at, core)
      and account.core_for(at) == account.cores[core].id
  }

  claim if account.core_for(at) is some(id) {
    any held: Size {
      account.holder_of(held) == at and held < account.cores.size and account.cores[held].id == id
    }
  }

  turns.holders_chose_their_cores(account.all_choices(), account.exchanges.size)
  turns.holders_have_one_core(account.all_choices(), account.exchanges.size)
}

pub proof fn core_for_is_its_own(account: Account, at: Size, other: Size) {
  claim if account.core_for(at) is some(id) {
    at < account.exchanges.size
      and (any core in account.cores {
        core.id == id and eligibility.can_close(account.exchanges[at], core)
      })
      and (other == at or account.core_for(other) != id)
  }

  cores_for_are_held(account, at)
}

// If an exchange has no core and doesn't wait, each core that it might take closes another.
proof fn missed_core_is_used(found: Findings, exchange: Size, core: Size) {
  spec account = found.account

  require found.are_sound(), found.goes_ahead(exchange), account.core_for(exchange) is none
  require core < account.cores.size,
    eligibility.might_close(account.exchanges[exchange], account.cores[core])

  claim account.holder_of(core) is some(holder) and found.goes_ahead(holder)

  choices = found.account.all_choices()
  count = found.account.exchanges.size
  state = turns.after(choices, count)
  terms = found.account.exchanges[exchange]
  kept_cores_are_sure(found, found.account)
  turns.sure_cores_stay(choices, found.sure(), count)
  turns.holders_chose_their_cores(choices, count)
  prove every held: Size { state.holders.get(held) != exchange } by {
    core_for_is_held(found.account, exchange, held)
  }

  turns.turn_decides(choices, count, exchange)
  prove every wanted: Size {
    if found.account.wants(exchange, wanted) { state.holders.has(wanted) }
  } by {
    turns.holder_moves_next(state, wanted)
  }

  // No acceptable core names it, since nobody else could have taken that.
  prove every at, named in found.account.cores {
    named.exchange is none or not eligibility.can_close(terms, named)
  } by {
    if state.holders.get(Size(at)) is some(holder) {
      prove eligibility.can_close(found.account.exchanges[holder], named)
    }
  }

  prove found.account.wants(exchange, core)
  if state.holders.get(core) is some(holder) and not turns.is_sure_core(found.sure(), core) {
    waiters_want_other_cores(found, found.account, holder, core)
  }
}

spec fn Findings.outcome(self, at: Size) -> Outcome {
  match @account.core_for(at) {
    some(core) => if @goes_ahead(at) { :close_with(core) } else { :hold_with(core) }
    none
      if @goes_ahead(at)
        and at < @account.exchanges.size
        and @today > @account.exchanges[at].cutoff => :bill_outright
    none => :stay_open
  }
}

spec fn Findings.lead_to(self, outcomes: [Outcome]) -> Bool {
  outcomes.size == @account.exchanges.size
    and every at, _ in @account.exchanges { outcomes[at] == @outcome(Size(at)) }
}

proof fn findings_are_allowed(found: Findings, outcomes: [Outcome]) {
  require found.are_sound(), found.lead_to(outcomes)
  require if found.waits.has(true) {
    waiting.awaits_inspection(found.account.exchanges, found.account.cores)
  }

  claim found.account.allows(outcomes, found.today)

  account = found.account
  prove every at, exchange in account.exchanges {
    every position, core in account.cores {
      if found.goes_ahead(Size(at))
          and account.core_for(Size(at)) is none
          and eligibility.might_close(exchange, core) {
        outcomes.has(:close_with(core.id))
      }
    }
  } by {
    missed_core_is_used(found, Size(at), Size(position))
    if account.holder_of(Size(position)) is some(holder) {
      core_for_is_held(account, holder, Size(position))
    }
  }
}

proof fn outcomes_are_allowed(account: Account, today: Date, waits: [Bool], outcomes: [Outcome]) {
  require every core in account.cores { core.received <= today }
  require any kept: List<Size?> {
    Offers { exchanges: account.exchanges, cores: account.cores, today, kept }.explains(waits)
  }

  require if waits.has(true) { waiting.awaits_inspection(account.exchanges, account.cores) }
  require Findings { account, today, kept: [], waits }.lead_to(outcomes)
  claim account.allows(outcomes, today) and account.withstands_inspections(outcomes)

  prove every kept: List<Size?> {
    if Offers { exchanges: account.exchanges, cores: account.cores, today, kept }.explains(waits) {
      account.allows(outcomes, today) and account.withstands_inspections(outcomes)
    }
  } by {
    findings_are_allowed(Findings { account, today, kept, waits }, outcomes)
    findings_withstand_inspections(Findings { account, today, kept, waits }, outcomes)
  }
}

proof fn assigned_are_cores_for(account: Account, assigned: [Size?]) {
  require matching.follows_turns(assigned, account.all_choices())
  claim every at, own in assigned {
    if own is some(core) {
      core < account.cores.size and account.core_for(Size(at)) == account.cores[core].id
    } else {
      account.core_for(Size(at)) is none
    }
  } by {
    core_for_is_held(account, Size(at), own else 0)
  }
}
