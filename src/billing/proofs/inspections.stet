// Why the order of inspections changes nothing, for one account.
//
// The exchanges that go ahead are either sure of their cores, or form a group that wants only
// inspected cores that nobody else does. That group is the same after any further inspections. The
// exchanges that wait form another group, which is the same once the others have been billed.

part of accounts

// The exchanges that go ahead without being sure, and their cores. Each is its own counterpart.
spec fn Findings.going_ahead(self, later: Account) -> Side {
  opaque

  claim identical(result.choices, later.all_choices()) and identical(result.sure, @sure())
  claim every at: Size {
    result.exchange_counterpart(at)
      == if @goes_ahead(at) and turns.entry(@kept, at) is none { at } else { none }
  }

  claim every core: Size {
    result.core_counterpart(core) == if @is_clear(core) { core } else { none }
  }

  Side {
    choices: later.all_choices(),
    sure: @sure(),
    exchange_counterparts: List.filled_by(
      @account.exchanges.size,
      at => if @goes_ahead(Size(at)) and turns.entry(@kept, Size(at)) is none {
        Size(at)
      } else {
        none
      },
    ),
    core_counterparts: List.filled_by(@account.cores.size, core => if @is_clear(Size(core)) {
      Size(core)
    } else {
      none
    }),
  }
}

proof fn going_ahead_is_apart(found: Findings, later: Account) {
  require found.are_sound(), later.follows(found.account)
  claim found.going_ahead(later).is_apart()

  kept_cores_are_sure(found, later)
  prove every exchange: Size {
    every core in turns.choices_of(later.all_choices(), exchange) {
      if turns.entry(found.sure(), exchange) is none
          and not turns.is_sure_core(found.sure(), core) {
        found.goes_ahead(exchange) == found.is_clear(core)
      }
    }
  } by {
    waiters_want_other_cores(found, later, exchange, core)
  }
}

// All that such an exchange might take has been inspected.
proof fn choices_stay(found: Findings, later: Account, exchange: Size, core: Size) {
  require found.are_sound(),
    later.follows(found.account),
    found.goes_ahead(exchange),
    found.kept[exchange] is none
  claim later.wants(exchange, core) == found.account.wants(exchange, core)

  terms = later.exchanges[exchange]
  prove every at, each in found.account.cores {
    eligibility.can_close(terms, later.cores[at]) == eligibility.can_close(terms, each)
      and later.cores[at].exchange == each.exchange
  }
}

proof fn holders_going_ahead_stay(found: Findings, later: Account, exchange: Size, core: Size) {
  require found.are_sound(), later.follows(found.account), found.goes_ahead(exchange)
  claim (later.holder_of(core) == exchange) == (found.account.holder_of(core) == exchange)

  account = found.account
  count = account.exchanges.size
  now = found.going_ahead(account)
  then = found.going_ahead(later)
  going_ahead_is_apart(found, account)
  turns.sure_cores_stay(now.choices, found.sure(), count)
  turns.sure_cores_stay(then.choices, found.sure(), count)
  if turns.entry(found.sure(), exchange) is none {
    prove every member: Size {
      every wanted: Size {
        if now.exchange_counterpart(member) is not none {
          later.wants(member, wanted) == account.wants(member, wanted)
        }
      }
    } by {
      choices_stay(found, later, member, wanted)
    }

    prove now.mirrors(then) and then.mirrors(now)
    turns.counterparts_get_counterparts(now, count, then, count)
    held_core_goes_ahead(found, account, core)
    held_core_goes_ahead(found, later, core)
  }
}

proof fn held_core_goes_ahead(found: Findings, later: Account, core: Size) {
  require found.are_sound(), later.follows(found.account)
  claim if later.holder_of(core) is some(holder) {
    later.wants(holder, core)
      and turns.is_sure_core(found.sure(), core) == (turns.entry(found.sure(), holder) is not none)
      and found.goes_ahead(holder) == not found.is_waited_for(core)
  } else {
    not turns.is_sure_core(found.sure(), core)
  }

  kept_cores_are_sure(found, later)
  turns.sure_cores_stay(later.all_choices(), found.sure(), later.exchanges.size)
  turns.holders_chose_their_cores(later.all_choices(), later.exchanges.size)
  if later.holder_of(core) is some(holder) and not turns.is_sure_core(found.sure(), core) {
    waiters_want_other_cores(found, later, holder, core)
  }
}

proof fn cores_going_ahead_stay(found: Findings, later: Account, exchange: Size) {
  require found.are_sound(), later.follows(found.account), found.goes_ahead(exchange)
  claim later.core_for(exchange) == found.account.core_for(exchange)

  prove every core: Size {
    (later.holder_of(core) == exchange) == (found.account.holder_of(core) == exchange)
  } by {
    holders_going_ahead_stay(found, later, exchange, core)
  }
}

proof fn cores_for_are_held(account: Account, at: Size) {
  claim every core: Size {
    if account.holder_of(core) == at {
      core < account.cores.size
        and account.wants(at, core)
        and account.core_for(at) == account.cores[core].id
    }
  } by {
    core_for_is_held(account, at, core)
  }

  claim account.core_for(at) is none or any core: Size { account.holder_of(core) == at }
}

spec fn Findings.is_waited_for(self, core: Size) -> Bool {
  not turns.is_sure_core(@sure(), core) and not @is_clear(core)
}

spec fn Account.exchange_at(self, id: ExchangeId) -> Size? {
  opaque

  claim every at: Size {
    (result == at) == (at < @exchanges.size and @exchanges[at].id == id)
  }

  Size(try @exchanges.find_where(exchange => exchange.id == id))
}

spec fn Account.core_at(self, id: CoreId) -> Size? {
  opaque

  claim every at: Size { (result == at) == (at < @cores.size and @cores[at].id == id) }

  Size(try @cores.find_where(core => core.id == id))
}

// Says that these outcomes issue the same bills for cores as the findings do, and bill no exchange
// that has to wait. They may bill one outright before its cutoff.
spec fn Findings.permit(self, outcomes: [Outcome]) -> Bool {
  outcomes.size == @account.exchanges.size and every at, outcome in outcomes {
    (if is_billed(outcome) { @goes_ahead(Size(at)) })
      and if outcome is :close_with(_) or @outcome(Size(at)) is :close_with(_) {
        outcome == @outcome(Size(at))
      }
  }
}

// An account after further inspections, both without today's bills and with them.
spec data Sequel { found: Findings, outcomes: [Outcome], later: Account, rest: Account }

spec fn Sequel.is_sound(self) -> Bool {
  @found.are_sound()
    and @found.permit(@outcomes)
    and @later.follows(@found.account)
    and @rest.is_left_of(@later, @outcomes)
}

// Where each exchange and core of `later` is in `rest`, if it's still there.
spec fn Sequel.exchange_left(self, at: Size) -> Size? {
  @rest.exchange_at((try @later.exchanges.get(at)).id)
}

spec fn Sequel.core_left(self, at: Size) -> Size? { @rest.core_at((try @later.cores.get(at)).id) }

// And the other way around.
spec fn Sequel.exchange_was(self, at: Size) -> Size? {
  @later.exchange_at((try @rest.exchanges.get(at)).id)
}

spec fn Sequel.core_was(self, at: Size) -> Size? { @later.core_at((try @rest.cores.get(at)).id) }

proof fn exchange_is_left(sequel: Sequel, at: Size) {
  require sequel.is_sound(), at < sequel.later.exchanges.size
  claim (sequel.exchange_left(at) is none) == is_billed(sequel.outcomes[at])
  claim if sequel.exchange_left(at) is some(left) {
    sequel.exchange_was(left) == at
      and identical(sequel.rest.exchanges[left], sequel.later.exchanges[at])
  }
}

proof fn exchange_was_there(sequel: Sequel, left: Size) {
  require sequel.is_sound(), left < sequel.rest.exchanges.size
  claim sequel.exchange_was(left) is some(at) and sequel.exchange_left(at) == left
}

// A core is used today just if the exchange that would get it later goes ahead.
proof fn core_is_used(sequel: Sequel, core: Size) {
  require sequel.is_sound(), core < sequel.later.cores.size
  claim sequel.outcomes.has(:close_with(sequel.later.cores[core].id))
    == (sequel.later.holder_of(core) is some(holder) and sequel.found.goes_ahead(holder))

  id = sequel.later.cores[core].id
  if sequel.later.holder_of(core) is some(holder) and sequel.found.goes_ahead(holder) {
    core_for_is_held(sequel.later, holder, core)
  } else if sequel.outcomes.find_where(outcome => outcome == :close_with(id)) is some(at) {
    cores_going_ahead_stay(sequel.found, sequel.later, Size(at))
  }
}

proof fn core_is_left(sequel: Sequel, core: Size) {
  require sequel.is_sound(), core < sequel.later.cores.size
  claim (sequel.core_left(core) is none)
    == (sequel.later.holder_of(core) is some(holder) and sequel.found.goes_ahead(holder))
  claim if sequel.core_left(core) is some(left) {
    sequel.core_was(left) == core and identical(sequel.rest.cores[left], sequel.later.cores[core])
  }

  core_is_used(sequel, core)
}

// A core that names an exchange that's left can't have closed another.
proof fn choices_are_left(sequel: Sequel, at: Size, left: Size, core: Size, core_left: Size) {
  require sequel.is_sound(), sequel.exchange_left(at) == left, sequel.core_left(core) == core_left
  claim sequel.rest.wants(left, core_left) == sequel.later.wants(at, core)

  terms = sequel.later.exchanges[at]
  prove every position, named in sequel.later.cores {
    if named.exchange is not none and eligibility.can_close(terms, named) {
      sequel.core_left(Size(position)) is some(its) and identical(sequel.rest.cores[its], named)
    }
  } by {
    core_is_left(sequel, Size(position))
    if sequel.later.holder_of(Size(position)) is some(holder) and sequel.found.goes_ahead(holder) {
      core_for_is_held(sequel.later, holder, Size(position))
      cores_going_ahead_stay(sequel.found, sequel.later, holder)
      prove eligibility.can_close(sequel.later.exchanges[holder], named)
    }
  }

  prove sequel.rest.is_choice(terms, sequel.later.cores[core])
    == sequel.later.is_choice(terms, sequel.later.cores[core])
}

// An exchange that went ahead without a core has nothing left to take.
proof fn only_waiters_have_choices(sequel: Sequel, left: Size, core_left: Size) {
  require sequel.is_sound(), sequel.rest.wants(left, core_left)
  claim sequel.exchange_was(left) is some(at) and not sequel.found.goes_ahead(at)
  claim sequel.core_was(core_left) is some(core) and sequel.found.is_waited_for(core)

  exchange_was_there(sequel, left)
  if sequel.exchange_was(left) is some(at) and sequel.core_was(core_left) is some(core) {
    choices = sequel.later.all_choices()
    count = sequel.later.exchanges.size
    choices_are_left(sequel, at, left, core, core_left)
    exchange_is_left(sequel, at)
    core_is_left(sequel, core)
    held_core_goes_ahead(sequel.found, sequel.later, core)
    if sequel.found.goes_ahead(at) {
      cores_going_ahead_stay(sequel.found, sequel.later, at)
      cores_for_are_held(sequel.later, at)
      prove not turns.after(choices, count).has_core(at)
      turns.turn_decides(choices, count, at)
      turns.holder_moves_next(turns.after(choices, count), core)
      kept_cores_are_sure(sequel.found, sequel.later)
      turns.sure_cores_stay(choices, sequel.found.sure(), count)
    }

    waiters_want_other_cores(sequel.found, sequel.later, at, core)
  }
}

// The exchanges that wait and their cores, in the whole account.
spec fn Sequel.waiting_in_later(self) -> Side {
  opaque

  claim identical(result.choices, @later.all_choices()) and identical(result.sure, @found.sure())
  claim every at: Size {
    result.exchange_counterpart(at) == if @found.goes_ahead(at) { none } else { @exchange_left(at) }
  }

  claim every core: Size {
    result.core_counterpart(core)
      == if @found.is_waited_for(core) { @core_left(core) } else { none }
  }

  Side {
    choices: @later.all_choices(),
    sure: @found.sure(),
    exchange_counterparts: List.filled_by(
      @later.exchanges.size,
      at => if @found.goes_ahead(Size(at)) { none } else { @exchange_left(Size(at)) },
    ),
    core_counterparts: List.filled_by(
      @later.cores.size,
      core => if @found.is_waited_for(Size(core)) { @core_left(Size(core)) } else { none },
    ),
  }
}

spec fn Sequel.waiter_was(self, left: Size) -> Size? {
  if @exchange_was(left) is some(at) and not @found.goes_ahead(at) { at } else { none }
}

spec fn Sequel.waited_core_was(self, left: Size) -> Size? {
  if @core_was(left) is some(core) and @found.is_waited_for(core) { core } else { none }
}

// The same, in what's left of it.
spec fn Sequel.waiting_in_rest(self) -> Side {
  opaque

  claim identical(result.choices, @rest.all_choices()) and result.sure.is_empty()
  claim every left: Size { result.exchange_counterpart(left) == @waiter_was(left) }
  claim every left: Size { result.core_counterpart(left) == @waited_core_was(left) }

  Side {
    choices: @rest.all_choices(),
    sure: [],
    exchange_counterparts: List.filled_by(@rest.exchanges.size, left => @waiter_was(Size(left))),
    core_counterparts: List.filled_by(@rest.cores.size, left => @waited_core_was(Size(left))),
  }
}

proof fn waiters_are_apart(sequel: Sequel) {
  require sequel.is_sound()
  claim sequel.waiting_in_later().is_apart() and sequel.waiting_in_rest().is_apart()

  found = sequel.found
  whole = sequel.waiting_in_later()
  left = sequel.waiting_in_rest()
  prove every exchange: Size {
    every core in turns.choices_of(whole.choices, exchange) {
      if turns.entry(found.sure(), exchange) is none
          and not turns.is_sure_core(found.sure(), core) {
        (whole.exchange_counterpart(exchange) is none) == (whole.core_counterpart(core) is none)
      }
    }
  } by {
    waiters_want_other_cores(found, sequel.later, exchange, core)
    held_core_goes_ahead(found, sequel.later, core)
    core_is_left(sequel, core)
  }

  prove every exchange: Size {
    every core in turns.choices_of(left.choices, exchange) {
      left.exchange_counterpart(exchange) is not none and left.core_counterpart(core) is not none
    }
  } by {
    only_waiters_have_choices(sequel, exchange, core)
  }
}

proof fn exchanges_keep_their_order(sequel: Sequel, first: Size, second: Size) {
  require sequel.is_sound()
  claim if sequel.exchange_left(first) is some(a) and sequel.exchange_left(second) is some(b) {
    (first < second) == (a < b)
  }

  if sequel.exchange_left(first) is some(a) and sequel.exchange_left(second) is some(b) {
    exchange_is_left(sequel, first)
    exchange_is_left(sequel, second)
    prove (first < second)
      == is_served_before(sequel.later.exchanges[first], sequel.later.exchanges[second])
    prove (a < b) == is_served_before(sequel.rest.exchanges[a], sequel.rest.exchanges[b])
  }
}

proof fn cores_keep_their_order(sequel: Sequel, first: Size, second: Size) {
  require sequel.is_sound()
  claim if sequel.core_left(first) is some(a) and sequel.core_left(second) is some(b) {
    (first < second) == (a < b)
  }
}

proof fn waiters_are_counterparts(sequel: Sequel) {
  require sequel.is_sound()

  spec whole = sequel.waiting_in_later()
  spec left = sequel.waiting_in_rest()
  claim whole.mirrors(left) and left.mirrors(whole)

  prove every at: Size {
    every its: Size {
      (sequel.exchange_left(at) == its) == (sequel.exchange_was(its) == at)
    }
  }

  prove every at: Size {
    every its: Size {
      (sequel.core_left(at) == its) == (sequel.core_was(its) == at)
    }
  }

  prove every first: Size {
    every second: Size {
      if sequel.exchange_left(first) is some(a) and sequel.exchange_left(second) is some(b) {
        (first < second) == (a < b)
      }
    }
  } by {
    exchanges_keep_their_order(sequel, first, second)
  }

  prove every first: Size {
    every second: Size {
      if sequel.core_left(first) is some(a) and sequel.core_left(second) is some(b) {
        (first < second) == (a < b)
      }
    }
  } by {
    cores_keep_their_order(sequel, first, second)
  }

  prove every at: Size {
    every core: Size {
      if sequel.exchange_left(at) is some(taker) and sequel.core_left(core) is some(its) {
        sequel.rest.wants(taker, its) == sequel.later.wants(at, core)
      }
    }
  } by {
    if sequel.exchange_left(at) is some(taker) and sequel.core_left(core) is some(its) {
      choices_are_left(sequel, at, taker, core, its)
    }
  }
}

proof fn rest_gets_the_same_core(sequel: Sequel, at: Size, left: Size) {
  require sequel.is_sound(), sequel.exchange_left(at) == left
  claim sequel.rest.core_for(left) == sequel.later.core_for(at)

  exchange_is_left(sequel, at)
  cores_for_are_held(sequel.later, at)
  cores_for_are_held(sequel.rest, left)
  prove every core: Size {
    if sequel.rest.holder_of(core) == left {
      not sequel.found.goes_ahead(at) and sequel.waited_core_was(core) is not none
    }
  } by {
    only_waiters_have_choices(sequel, left, core)
  }

  if sequel.found.goes_ahead(at) {
    cores_going_ahead_stay(sequel.found, sequel.later, at)
  } else {
    waiters_are_apart(sequel)
    waiters_are_counterparts(sequel)
    turns.counterparts_get_counterparts(
      sequel.waiting_in_later(),
      sequel.later.exchanges.size,
      sequel.waiting_in_rest(),
      sequel.rest.exchanges.size,
    )
    prove every core: Size {
      if sequel.later.holder_of(core) == at {
        sequel.core_left(core) is some(its) and sequel.rest.holder_of(its) == left
      }
    } by {
      held_core_goes_ahead(sequel.found, sequel.later, core)
    }

    prove every core: Size {
      if sequel.rest.holder_of(core) == left {
        sequel.core_was(core) is some(its) and sequel.later.holder_of(its) == at
      }
    } by {
      prove sequel.waiting_in_rest().core_counterpart(core) is not none
    }
  }
}

proof fn rest_pairs_as_later(sequel: Sequel) {
  require sequel.is_sound()
  claim sequel.rest.pairs_as(sequel.later)

  prove every left, exchange in sequel.rest.exchanges {
    every at, same in sequel.later.exchanges {
      if same.id == exchange.id {
        sequel.rest.core_for(Size(left)) == sequel.later.core_for(Size(at))
      }
    }
  } by {
    rest_gets_the_same_core(sequel, Size(at), Size(left))
  }
}

proof fn findings_withstand_inspections(found: Findings, outcomes: [Outcome]) {
  require found.are_sound(), found.permit(outcomes)
  claim found.account.withstands_inspections(outcomes)

  prove every later: Account {
    every at, _ in found.account.exchanges {
      if later.follows(found.account) and is_billed(outcomes[at]) {
        later.core_for(Size(at)) == found.account.core_for(Size(at))
      }
    }
  } by {
    cores_going_ahead_stay(found, later, Size(at))
  }

  prove every later: Account {
    every rest: Account {
      if later.follows(found.account) and rest.is_left_of(later, outcomes) { rest.pairs_as(later) }
    }
  } by {
    rest_pairs_as_later(Sequel { found, outcomes, later, rest })
  }
}

// An exchange that none of the cores might close gets none, and the others do just as well without
// it.
pub proof fn outright_bills_withstand_inspections(
  account: Account,
  today: Date,
  outcomes: [Outcome],
) {
  require every core in account.cores { core.received <= today }
  require outcomes.size == account.exchanges.size and every at, exchange in account.exchanges {
    outcomes[at] is :stay_open
      or (outcomes[at] is :bill_outright
        and every core in account.cores { not eligibility.might_close(exchange, core) })
  }

  claim account.withstands_inspections(outcomes)
  claim every at, outcome in outcomes {
    outcome is :stay_open or account.core_for(Size(at)) is none
  }

  // It's as if all the others had to wait.
  found = Findings {
    account,
    today,
    kept: outcomes.map(_ => none),
    waits: outcomes.map(outcome => outcome is :stay_open),
  }

  prove every at, outcome in outcomes {
    outcome is :stay_open or account.core_for(Size(at)) is none
  } by {
    core_for_is_its_own(account, Size(at), Size(at))
  }

  findings_withstand_inspections(found, outcomes)
}
