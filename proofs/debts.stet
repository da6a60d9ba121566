// Lemmas about what paying a debt leaves true.

part of debts

proof fn draws_join(first: Ledger, before: Ledger, after: Ledger, rosters: Map<Text, Roster>) {
  require only_draws(first, before, rosters), only_draws(before, after, rosters)
  claim only_draws(first, after, rosters)

  draws.all_stay_in_turn(before, after)
}

// Counting the welds that pay a debt.

spec fn pays(ledger: Ledger, rosters: Map<Text, Roster>, debt: Debt, weld: Str) -> Bool {
  ledger.counts_toward(weld, debt.rejected) and is_work_of(rosters, debt.scope, debt.group, weld)
}

spec fn has_payers(drawn: Set<Text>, ledger: Ledger, group: Group, debt: Debt) -> Bool {
  if debt.is_for(group) {
    every weld in group.welds {
      drawn.has(weld) or not ledger.counts_toward(weld, debt.rejected)
    }
  }
}

proof fn count_within(
  few: [Text],
  is_few: fn(Text) -> Bool,
  many: [Text],
  is_many: fn(Text) -> Bool,
) {
  require few.all_distinct(weld => weld)
  require every weld in few {
    if is_few(weld) { many.has(weld) and is_many(weld) }
  }

  claim few.count(is_few) <= many.count(is_many)

  pigeonhole(few.filter(is_few), weld => weld, many.filter(is_many))
}

proof fn paid_is_a_count(ledger: Ledger, rosters: Map<Text, Roster>, debt: Debt) {
  claim paid(ledger, rosters, debt)
    == ledger.histories.keys().count(weld => pays(ledger, rosters, debt, weld))
}

proof fn payers_are_counted(
  ledger: Ledger,
  rosters: Map<Text, Roster>,
  debt: Debt,
  drawn: Set<Text>,
) {
  require every weld in drawn { pays(ledger, rosters, debt, weld) }
  require every _, roster in rosters {
    every group in roster.groups { has_payers(drawn, ledger, group, debt) }
  }

  claim drawn.size == paid(ledger, rosters, debt)

  paid_is_a_count(ledger, rosters, debt)
  chosen = ledger.histories.keys()
  count_within(drawn.keys(), _ => true, chosen, weld => pays(ledger, rosters, debt, weld))
  count_within(chosen, weld => pays(ledger, rosters, debt, weld), drawn.keys(), _ => true)
}

proof fn group_counts_toward_debt(
  ledger: Ledger,
  rosters: Map<Text, Roster>,
  lot: Str,
  group: Group,
  debt: Debt,
) {
  require rosters.has(lot), rosters[lot].groups.has(group), debt.is_for(group)
  claim group.welds.count(weld => ledger.counts_toward(weld, debt.rejected))
    <= paid(ledger, rosters, debt)

  paid_is_a_count(ledger, rosters, debt)
  prove every weld in group.welds { draws.lists(rosters[lot], debt.scope, debt.group, weld) }
  count_within(
    group.welds.keys(),
    weld => ledger.counts_toward(weld, debt.rejected),
    ledger.histories.keys(),
    weld => pays(ledger, rosters, debt, weld),
  )
}

proof fn groups_count_toward_debts(ledger: Ledger, rosters: Map<Text, Roster>, lot: Str) {
  require rosters.has(lot)
  claim every debt: Debt, group: Group {
    if rosters[lot].groups.has(group) and debt.is_for(group) {
      group.welds.count(weld => ledger.counts_toward(weld, debt.rejected))
        <= paid(ledger, rosters, debt)
    }
  } by {
    if rosters[lot].groups.has(group) and debt.is_for(group) {
      group_counts_toward_debt(ledger, rosters, lot, group, debt)
    }
  }
}

proof fn paid_grows(
  before: Ledger,
  earlier: Map<Text, Roster>,
  after: Ledger,
  rosters: Map<Text, Roster>,
  debt: Debt,
) {
  require every weld: Text {
    if pays(before, earlier, debt, weld) { pays(after, rosters, debt, weld) }
  }

  claim paid(before, earlier, debt) <= paid(after, rosters, debt)

  count_within(
    before.histories.keys(),
    weld => pays(before, earlier, debt, weld),
    after.histories.keys(),
    weld => pays(after, rosters, debt, weld),
  )
}

proof fn each_draw_pays(
  before: Ledger,
  after: Ledger,
  rosters: Map<Text, Roster>,
  debt: Debt,
  place: Int,
) {
  require replaces_nothing(before, after),
    draws.draws_after(before, after, debt.rejected),
    0 <= place < rosters.size
  require every weld, _ in after.histories {
    before.is_chosen(weld) or draws.lists(rosters.value_at(place), debt.scope, debt.group, weld)
  }

  claim paid(after, rosters, debt) - paid(before, rosters, debt)
    == after.histories.size - before.histories.size

  paid_is_a_count(after, rosters, debt)

  // The welds that don't pay it are the same.
  was = before.histories.keys()
  now = after.histories.keys()
  prove every weld in now { before.is_chosen(weld) or pays(after, rosters, debt, weld) }
  count_within(
    was,
    weld => not pays(before, rosters, debt, weld),
    now,
    weld => not pays(after, rosters, debt, weld),
  )
  count_within(
    now,
    weld => not pays(after, rosters, debt, weld),
    was,
    weld => not pays(before, rosters, debt, weld),
  )
}

// What stays true as the ledger grows.

spec fn is_paid_out(ledger: Ledger, rosters: Map<Text, Roster>, debt: Debt, side: Side) -> Bool {
  paid(ledger, rosters, debt) >= debt.asked or is_spent(ledger, rosters, debt, side)
}

spec fn is_paid_from(ledger: Ledger, rosters: Map<Text, Roster>, debt: Debt, from: [Size]) -> Bool {
  paid(ledger, rosters, debt) >= debt.asked or every place in from {
    place < rosters.size
      and not draws.has_unchosen(ledger, rosters.value_at(place), debt.scope, debt.group)
  }
}

proof fn none_becomes_unchosen(before: Ledger, after: Ledger) {
  require keeps(before, after)
  claim every roster: Roster, scope: Scope, name: Text {
    if draws.has_unchosen(after, roster, scope, name) {
      draws.has_unchosen(before, roster, scope, name)
    }
  }
}

spec fn is_drawn_for(before: Ledger, after: Ledger, rejected: Str) -> Bool {
  any weld, _ in after.histories {
    not before.is_chosen(weld) and after.drawn_after(weld) == rejected
  }
}

spec fn stays(before: Ledger, after: Ledger, rosters: Map<Text, Roster>, debt: Debt) -> Bool {
  paid(before, rosters, debt) <= paid(after, rosters, debt)
    and (paid(before, rosters, debt) == paid(after, rosters, debt)
      or is_drawn_for(before, after, debt.rejected))
    and (if before.was_rejected(debt.rejected) {
      is_called_for(before, rosters, debt) == is_called_for(after, rosters, debt)
    })
    and (if is_spent(before, rosters, debt, :later) { is_spent(after, rosters, debt, :later) })
    and if is_spent(before, rosters, debt, :earlier) { is_spent(after, rosters, debt, :earlier) }
}

proof fn debt_stays(before: Ledger, after: Ledger, rosters: Map<Text, Roster>, debt: Debt) {
  require steps.keeps_extras(before, after, debt.rejected)
  claim stays(before, after, rosters, debt)

  none_becomes_unchosen(before, after)
  paid_grows(before, rosters, after, rosters, debt)
  if not is_drawn_for(before, after, debt.rejected) {
    paid_grows(after, rosters, before, rosters, debt)
  }

  if before.was_rejected(debt.rejected) and rosters.get(debt.lot) is some(roster) {
    steps.chain_stays(before, after, roster, debt.rejected, roster.rules.steps.size - 1)
  }
}

proof fn all_stay(before: Ledger, after: Ledger, rosters: Map<Text, Roster>) {
  require replaces_nothing(before, after)
  claim every debt: Debt { stays(before, after, rosters, debt) } by {
    debt_stays(before, after, rosters, debt)
  }
}

proof fn all_stay_paid_from(
  before: Ledger,
  after: Ledger,
  rosters: Map<Text, Roster>,
  from: [Size],
) {
  require replaces_nothing(before, after)
  claim every debt: Debt {
    if is_paid_from(before, rosters, debt, from) { is_paid_from(after, rosters, debt, from) }
  } by {
    debt_stays(before, after, rosters, debt)
  }
}

proof fn stay_tracked(before: Ledger, after: Ledger, rosters: Map<Text, Roster>, debts: [Debt]) {
  require only_chooses(before, after), are_tracked(before, rosters, debts)
  claim are_tracked(after, rosters, debts)

  prove every weld: Text { after.was_rejected(weld) == before.was_rejected(weld) }

  all_stay(before, after, rosters)
}

// The last thing that a call does is to recount.

spec fn await_recount(
  ledger: Ledger,
  rosters: Map<Text, Roster>,
  debts: [Debt],
  rejected: Set<Text>,
) -> Bool {
  are_tracked(ledger, rosters, debts) and every debt in debts {
    (rejected.has(debt.rejected) or is_current(ledger, rosters, debt))
      and is_paid_out(ledger, rosters, debt, :later)
  }
}

spec fn are_recounted(
  ledger: Ledger,
  rosters: Map<Text, Roster>,
  was: [Debt],
  now: [Debt],
  rejected: Set<Text>,
  done: Int,
) -> Bool {
  now.size == was.size and every at in 0..was.size {
    is_same(now[at], was[at])
      and now[at].size
        == if at < done and rejected.has(was[at].rejected) {
          max(was[at].asked - paid(ledger, rosters, was[at]), 0)
        } else {
          was[at].size
        }
  }
}

proof fn recount_settles(
  ledger: Ledger,
  rosters: Map<Text, Roster>,
  was: [Debt],
  recounted: [Debt],
  kept: [Debt],
  rejected: Set<Text>,
) {
  require are_recounted(ledger, rosters, was, recounted, rejected, was.size)
  require every debt in kept { recounted.has(debt) and debt.size > 0 }
  require every debt in recounted { kept.has(debt) or debt.size == 0 }
  claim if await_recount(ledger, rosters, was, rejected) { are_settled(ledger, rosters, kept) }

  if await_recount(ledger, rosters, was, rejected) {
    prove every at in 0..was.size {
      if paid(ledger, rosters, was[at]) < was[at].asked { kept.has(recounted[at]) }
    }
  }
}

// From a verdict to the payment of its debts.

// The debts are settled, except for those of this weld.
pub spec fn await_rejection(
  ledger: Ledger,
  rosters: Map<Text, Roster>,
  debts: [Debt],
  rejected: Str,
) -> Bool {
  opaque

  (every debt: Debt {
    if is_short(ledger, rosters, debt) and debt.rejected != rejected { is_listed(debts, debt) }
  })
    and every debt in debts {
      is_called_for(ledger, rosters, debt)
        and (debt.rejected == rejected or is_current(ledger, rosters, debt))
        and is_spent(ledger, rosters, debt, :later)
    }
}

// This weld's debts are listed too.
pub spec fn await_payment(
  ledger: Ledger,
  rosters: Map<Text, Roster>,
  debts: [Debt],
  rejected: Str,
  side: Side,
) -> Bool {
  opaque

  are_tracked(ledger, rosters, debts) and every debt in debts {
    (debt.rejected == rejected or is_current(ledger, rosters, debt))
      and ((debt.rejected == rejected and side is :later)
        or is_spent(ledger, rosters, debt, :later))
  }
}

pub proof fn verdict_is_recorded(
  before: Ledger,
  after: Ledger,
  rosters: Map<Text, Roster>,
  debts: [Debt],
  weld: Str,
) {
  require replaces_nothing(before, after), before.drawn_after(weld) == after.drawn_after(weld)
  require every other: Text {
    other == weld or after.histories.get(other) == before.histories.get(other)
  }

  claim if are_settled(before, rosters, debts) { await_rejection(after, rosters, debts, weld) }
  claim if are_settled(before, rosters, debts)
      and after.was_rejected(weld) == before.was_rejected(weld) {
    are_settled(after, rosters, debts)
  }

  all_stay(before, after, rosters)
}

pub proof fn rejection_is_widened(
  before: Ledger,
  after: Ledger,
  rosters: Map<Text, Roster>,
  debts: [Debt],
  rejected: Str,
) {
  require only_chooses(before, after), draws.draws_after(before, after, rejected)
  claim if await_rejection(before, rosters, debts, rejected) {
    await_rejection(after, rosters, debts, rejected)
  }

  all_stay(before, after, rosters)
}

proof fn rejection_is_listed(
  ledger: Ledger,
  rosters: Map<Text, Roster>,
  was: [Debt],
  now: [Debt],
  rejected: Str,
) {
  require every debt in was { now.has(debt) }
  require every debt in now {
    was.has(debt) or (is_called_for(ledger, rosters, debt) and debt.rejected == rejected)
  }

  claim if await_rejection(ledger, rosters, was, rejected) and every debt: Debt {
    if is_short(ledger, rosters, debt) and debt.rejected == rejected { is_listed(now, debt) }
  } {
    await_payment(ledger, rosters, now, rejected, :later)
  }
}

proof fn rejection_is_paid(
  before: Ledger,
  after: Ledger,
  rosters: Map<Text, Roster>,
  debts: [Debt],
  rejected: Str,
  side: Side,
) {
  require only_chooses(before, after), draws.draws_after(before, after, rejected)
  require every debt in debts {
    if debt.rejected == rejected { is_paid_out(after, rosters, debt, side) }
  }

  claim if await_payment(before, rosters, debts, rejected, side) {
    are_tracked(after, rosters, debts) and every debt in debts {
      (debt.rejected == rejected or is_current(after, rosters, debt))
        and is_paid_out(after, rosters, debt, :later)
    }
  }

  if await_payment(before, rosters, debts, rejected, side) { all_stay(before, after, rosters) }
}

// From a new lot's sample to its payments.

spec fn draws_within(before: Ledger, after: Ledger, roster: Roster) -> Bool {
  every weld, _ in after.histories { before.is_chosen(weld) or roster.welds.has(weld) }
}

spec fn is_rejection_in(ledger: Ledger, roster: Roster, rejected: Str) -> Bool {
  (roster.welds.has(rejected) and ledger.was_rejected(rejected))
    or any weld in roster.welds { ledger.drawn_after(weld) == rejected }
}

// The debt needs nothing more from any lot but the newest.
spec fn awaits_newest(ledger: Ledger, rosters: Map<Text, Roster>, debt: Debt) -> Bool {
  rosters.size > 0
    and (is_current(ledger, rosters, debt)
      or is_rejection_in(ledger, rosters.value_at(rosters.size - 1), debt.rejected))
    and every place in 0..rosters.size - 1 {
      if is_on(:later, rosters, debt, place) {
        not draws.has_unchosen(ledger, rosters.value_at(place), debt.scope, debt.group)
      }
    }
}

// The debts are settled, except for what the newest lot owes, lists or could pay.
pub spec fn await_lot(ledger: Ledger, rosters: Map<Text, Roster>, debts: [Debt]) -> Bool {
  opaque

  rosters.size > 0
    and rosters.value_at(rosters.size - 1).is_covered()
    and (every debt in debts {
      is_called_for(ledger, rosters, debt) and awaits_newest(ledger, rosters, debt)
    })
    and every debt: Debt {
      if is_short(ledger, rosters, debt) and debt.lot != rosters.key_at(rosters.size - 1) {
        is_listed(debts, debt)
      }
    }
}

// `rosters` is `earlier` with one more lot at its end.
pub spec fn adds_lot(earlier: Map<Text, Roster>, rosters: Map<Text, Roster>) -> Bool {
  rosters.size == earlier.size + 1 and every place in 0..earlier.size {
    rosters.key_at(place) == earlier.key_at(place)
      and identical(rosters.value_at(place), earlier.value_at(place))
  }
}

proof fn debt_meets_lot(
  before: Ledger,
  earlier: Map<Text, Roster>,
  after: Ledger,
  rosters: Map<Text, Roster>,
  debt: Debt,
) {
  require only_chooses(before, after), adds_lot(earlier, rosters)

  spec roster = rosters.value_at(earlier.size)

  require roster.is_covered(), draws_within(before, after, roster)

  claim paid(before, earlier, debt) <= paid(after, rosters, debt)
  claim if debt.lot != rosters.key_at(earlier.size) {
    is_called_for(before, earlier, debt) == is_called_for(after, rosters, debt)
  }

  claim if is_called_for(before, earlier, debt) { is_called_for(after, rosters, debt) }
  claim if earlier.has(debt.lot)
      and is_current(before, earlier, debt)
      and is_spent(before, earlier, debt, :later) {
    awaits_newest(after, rosters, debt)
  }

  debt_stays(before, after, earlier, debt)
  prove if earlier.position(debt.lot) is some(owing) {
    rosters.key_at(owing) == debt.lot and rosters.position(debt.lot) == owing
  }

  work_grows(earlier, rosters, debt.scope, debt.group)
  paid_grows(after, earlier, after, rosters, debt)
  if not is_rejection_in(after, roster, debt.rejected) {
    paid_grows(after, rosters, after, earlier, debt)
  }
}

proof fn work_grows(
  earlier: Map<Text, Roster>,
  rosters: Map<Text, Roster>,
  scope: Scope,
  name: Str,
) {
  require adds_lot(earlier, rosters), rosters.value_at(earlier.size).is_covered()
  claim every weld: Text {
    if is_work_of(earlier, scope, name, weld) { is_work_of(rosters, scope, name, weld) }
  }

  claim every weld: Text {
    if is_work_of(rosters, scope, name, weld) {
      is_work_of(earlier, scope, name, weld) or rosters.value_at(earlier.size).welds.has(weld)
    }
  }
}

pub proof fn lot_is_added(
  before: Ledger,
  earlier: Map<Text, Roster>,
  after: Ledger,
  rosters: Map<Text, Roster>,
  debts: [Debt],
) {
  require only_chooses(before, after), adds_lot(earlier, rosters)

  spec roster = rosters.value_at(earlier.size)

  require roster.is_covered(), draws.draws_in_turn(before, after, roster)

  claim if are_settled(before, earlier, debts) { await_lot(after, rosters, debts) }

  if are_settled(before, earlier, debts) {
    prove every debt in debts {
      is_called_for(after, rosters, debt) and awaits_newest(after, rosters, debt)
    } by {
      debt_meets_lot(before, earlier, after, rosters, debt)
    }

    prove every debt: Debt {
      if is_short(after, rosters, debt) and debt.lot != rosters.key_at(rosters.size - 1) {
        is_listed(debts, debt)
      }
    } by {
      debt_meets_lot(before, earlier, after, rosters, debt)
    }
  }
}

proof fn lot_is_listed(ledger: Ledger, rosters: Map<Text, Roster>, was: [Debt], now: [Debt]) {
  require rosters.size > 0

  spec lot = rosters.key_at(rosters.size - 1)

  require every debt in was { now.has(debt) }
  require every debt in now {
    was.has(debt) or (is_called_for(ledger, rosters, debt) and debt.lot == lot)
  }

  require every debt: Debt {
    if is_short(ledger, rosters, debt) and debt.lot == lot { is_listed(now, debt) }
  }

  claim if await_lot(ledger, rosters, was) {
    rosters[lot].is_covered()
      and are_tracked(ledger, rosters, now)
      and every debt in now { awaits_newest(ledger, rosters, debt) }
  }
}

proof fn lot_has_paid(before: Ledger, after: Ledger, rosters: Map<Text, Roster>, debts: [Debt]) {
  require rosters.size > 0, only_chooses(before, after)

  spec roster = rosters.value_at(rosters.size - 1)

  require every debt in debts {
    paid(after, rosters, debt) >= debt.asked
      or not draws.has_unchosen(after, roster, debt.scope, debt.group)
  }

  spec was_ready = draws_within(before, after, roster)
    and are_tracked(before, rosters, debts)
    and every debt in debts { awaits_newest(before, rosters, debt) }
  claim if was_ready {
    are_tracked(after, rosters, debts) and every debt in debts {
      (is_rejection_in(after, roster, debt.rejected) or is_current(after, rosters, debt))
        and is_paid_out(after, rosters, debt, :later)
    }
  }

  if was_ready {
    stay_tracked(before, after, rosters, debts)
    none_becomes_unchosen(before, after)
    prove every debt in debts {
      is_rejection_in(after, roster, debt.rejected) or is_current(after, rosters, debt)
    } by {
      debt_stays(before, after, rosters, debt)
    }
  }
}

// A replacement unsettles only the debts of the rejection that the weld was drawn for.

proof fn debt_meets_replacement(
  before: Ledger,
  after: Ledger,
  rosters: Map<Text, Roster>,
  debt: Debt,
  weld: Str,
) {
  require replaces(before, after, weld), draws_alike(before, after, weld)
  claim is_called_for(before, rosters, debt) == is_called_for(after, rosters, debt)
  claim if is_spent(before, rosters, debt, :later) { is_spent(after, rosters, debt, :later) }
  claim if before.drawn_after(weld) != debt.rejected {
    paid(before, rosters, debt) == paid(after, rosters, debt)
  }

  none_becomes_unchosen(before, after)
  if before.drawn_after(weld) != debt.rejected { debt_stays(before, after, rosters, debt) }
  if before.was_rejected(debt.rejected) and rosters.get(debt.lot) is some(roster) {
    steps.chain_stays(before, after, roster, debt.rejected, roster.rules.steps.size - 1)
  }
}

// Each weld that's newly chosen was drawn for a quota, or for the same rejection as this one.
pub spec fn draws_alike(before: Ledger, after: Ledger, weld: Str) -> Bool {
  every each, _ in after.histories {
    before.is_chosen(each)
      or after.drawn_after(each) is none
      or after.drawn_after(each) == before.drawn_after(weld)
  }
}

pub proof fn samples_are_alike(first: Ledger, before: Ledger, after: Ledger, weld: Str) {
  require draws_alike(first, before, weld), keeps(before, after), draws.draws_samples(before, after)
  claim draws_alike(first, after, weld)
}

pub proof fn weld_is_replaced(
  before: Ledger,
  after: Ledger,
  rosters: Map<Text, Roster>,
  debts: [Debt],
  weld: Str,
) {
  require replaces(before, after, weld), draws_alike(before, after, weld)
  claim if are_settled(before, rosters, debts) {
    if before.drawn_after(weld) is some(rejected) and after.was_rejected(rejected) {
      await_rejection(after, rosters, debts, rejected)
    } else {
      are_settled(after, rosters, debts)
    }
  }

  prove every debt: Debt {
    is_called_for(before, rosters, debt) == is_called_for(after, rosters, debt)
      and (if is_spent(before, rosters, debt, :later) { is_spent(after, rosters, debt, :later) })
      and if before.drawn_after(weld) != debt.rejected {
        paid(before, rosters, debt) == paid(after, rosters, debt)
      }
  } by {
    debt_meets_replacement(before, after, rosters, debt, weld)
  }
}
