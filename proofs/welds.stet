// Lemmas about a whole plan.

part of welds

// A plan that's read back can stand in for the one that was saved.

// A resumed Map has the same entries in the same order, but may lay out its hash table otherwise.
proof fn copy_is_identical(got: Plan, plan: Plan) {
  require bytes.is_copy(got, plan)
  claim identical(got, plan)

  maps_go_by_entries()

  prove every at in 0..plan.rosters.size {
    identical(got.rosters.entry_list()[at], plan.rosters.entry_list()[at])
  } by {
    roster_copy_is_identical(
      got.rosters.entry_list()[at].value,
      plan.rosters.entry_list()[at].value,
    )
  }
}

proof fn roster_copy_is_identical(got: Roster, roster: Roster) {
  require bytes.is_copy(got, roster)
  claim identical(got, roster)

  maps_go_by_entries()
  prove got.groups.size == roster.groups.size
  prove every at in 0..roster.groups.size {
    identical(got.groups[at].welds.keys(), roster.groups[at].welds.keys())
  }

  prove every at in 0..roster.groups.size { identical(got.groups[at], roster.groups[at]) }
}

// What adding a lot and paying debts leave true.

// The rules hold once a new lot is sampled and widened, before it pays any debt.
proof fn new_lot_keeps_rules(before: Plan, sampled: Ledger, after: Plan, name: Str) {
  require not before.rosters.has(name), after.rosters.has(name)
  require debts.adds_lot(before.rosters, after.rosters)
  require after.rosters.key_at(before.rosters.size) == name
  require every each, was in before.rosters { identical(after.rosters.get(each), some(was)) }
  require every each, _ in after.rosters { each == name or before.rosters.has(each) }

  spec roster = after.rosters[name]

  require roster.is_covered(), quotas.lot_meets_quotas(sampled, roster)
  require ledger.only_chooses(before.ledger, sampled), ledger.only_chooses(sampled, after.ledger)
  require draws.draws_in_turn(before.ledger, sampled, roster)
  require draws.draws_in_turn(sampled, after.ledger, roster)
  require every weld in roster.welds {
    if after.ledger.was_rejected(weld) { steps.is_widened(after.ledger, roster, weld) }
  }

  claim ledger.only_chooses(before.ledger, after.ledger)
  claim if before.meets_quotas() { after.meets_quotas() }
  claim if before.is_widened() { after.is_widened() }
  claim if before.is_in_turn() { after.is_in_turn() }
  claim if before.is_settled() {
    debts.await_lot(after.ledger, after.rosters, before.open_debts)
  }

  draws.choices_join(before.ledger, sampled, after.ledger)
  draws.turns_join(before.ledger, sampled, after.ledger, roster)
  steps.all_stay_widened(before.ledger, after.ledger)
  quotas.all_lots_keep_quotas(before.ledger, after.ledger)
  quotas.all_lots_keep_quotas(sampled, after.ledger)
  draws.all_stay_in_turn(before.ledger, after.ledger)
  debts.lot_is_added(before.ledger, before.rosters, after.ledger, after.rosters, before.open_debts)

  // This keeps the proof about steps quick: no weld is newly rejected, so the other lots owe no
  // more.
  prove every weld: Text {
    after.ledger.was_rejected(weld) == before.ledger.was_rejected(weld)
  }

  // These keep the proof about turns quick: the lot has only drawn, and drew in turn.
  prove every weld, _ in after.ledger.histories {
    if before.ledger.is_chosen(weld) {
      after.ledger.was_drawn(weld) == before.ledger.was_drawn(weld)
    } else {
      after.ledger.was_drawn(weld) and draws.is_in_turn(after.ledger, roster, weld)
    }
  }

  prove every weld: Text {
    if before.has_weld(weld) { after.has_weld(weld) }
  }
}

// Paying debts undoes nothing that the other draws achieved.
proof fn paying_keeps_rules(before: Plan, after: Plan) {
  require identical(after.rosters, before.rosters)
  require debts.only_draws(before.ledger, after.ledger, after.rosters)
  claim if before.meets_quotas() { after.meets_quotas() }
  claim if before.is_widened() { after.is_widened() }
  claim if before.is_in_turn() { after.is_in_turn() }

  quotas.all_lots_keep_quotas(before.ledger, after.ledger)
  steps.all_stay_widened(before.ledger, after.ledger)
  draws.all_stay_in_turn(before.ledger, after.ledger)
}

// What a replacement leaves true, and what rules one out for good.

// A stand-in that was next in its group was drawn in turn.
proof fn stand_in_is_in_turn(before: Plan, after: Plan, stand_in: Str) {
  require identical(after.rosters, before.rosters), ledger.keeps(before.ledger, after.ledger)
  require every other: Text {
    after.ledger.is_chosen(other) == (other == stand_in or before.ledger.is_chosen(other))
  }

  require after.ledger.histories.get(stand_in)?.reason is some(reason)
    and replacements.is_next(before.ledger, before.rosters, reason, stand_in)
  claim if before.is_in_turn() { after.is_in_turn() }

  draws.all_stay_in_turn(before.ledger, after.ledger)
}

// Only the lots that have a replaced weld lose any of their sample, and they make it up in turn.
proof fn quotas_are_made_up(first: Plan, marked: Plan, after: Plan, weld: Str) {
  require identical(marked.rosters, first.rosters), identical(after.rosters, first.rosters)
  require ledger.replaces(first.ledger, marked.ledger, weld)
  require ledger.only_chooses(marked.ledger, after.ledger)
  require every _, roster in after.rosters {
    if roster.welds.has(weld) and quotas.lot_meets_quotas(first.ledger, roster) {
      quotas.lot_meets_quotas(after.ledger, roster)
    }
  }

  require every each, _ in after.ledger.histories {
    marked.ledger.is_chosen(each)
      or any _, roster in after.rosters { draws.is_in_turn(after.ledger, roster, each) }
  }

  claim if first.meets_quotas() { after.meets_quotas() }
  claim if marked.is_in_turn() { after.is_in_turn() }

  replacements.other_lots_keep_quotas(first.ledger, marked.ledger, weld)
  quotas.all_lots_keep_quotas(marked.ledger, after.ledger)
  draws.all_stay_in_turn(marked.ledger, after.ledger)
}

// No later call undoes a step that asked for all of a group.
proof fn stays_demanded(before: Plan, after: Plan) {
  require ledger.keeps(before.ledger, after.ledger)
  require every name, was in before.rosters { identical(after.rosters.get(name), some(was)) }
  claim every weld: Text {
    if before.is_demanded(weld) { after.is_demanded(weld) }
  }

  steps.demands_stay(before.ledger, after.ledger)
}
