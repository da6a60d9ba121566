// Lemmas that say that a plan that's read back can stand in for the one that was saved, and that
// paying debts keeps a plan's other rules.

part of welds

// A resumed Map has the same entries in the same order, but may lay out its hash table otherwise.
proof fn copy_is_identical(got: Plan, plan: Plan) {
  require bytes.is_copy(got, plan)
  claim identical(got, plan)

  maps_go_by_entries()

  prove every at in 0..plan.rosters.size {
    identical(got.rosters.entry_list()[at], plan.rosters.entry_list()[at])
  } by {
    roster_copy_is_identical(
      got.rosters.entry_list()[at].value,
      plan.rosters.entry_list()[at].value,
    )
  }
}

proof fn roster_copy_is_identical(got: Roster, roster: Roster) {
  require bytes.is_copy(got, roster)
  claim identical(got, roster)

  maps_go_by_entries()
  prove got.groups.size == roster.groups.size
  prove every at in 0..roster.groups.size {
    identical(got.groups[at].welds.keys(), roster.groups[at].welds.keys())
  }

  prove every at in 0..roster.groups.size { identical(got.groups[at], roster.groups[at]) }
}

// Paying debts undoes nothing that the other draws achieved.
proof fn paying_keeps_rules(before: Plan, after: Plan) {
  require identical(after.rosters, before.rosters)
  require debts.only_draws(before.ledger, after.ledger, after.rosters)
  claim if before.is_sampled() { after.is_sampled() }
  claim if before.is_widened() { after.is_widened() }
  claim if before.is_in_turn() { after.is_in_turn() }

  draws.all_stay_sampled(before.ledger, after.ledger)
  draws.all_stay_widened(before.ledger, after.ledger)
  draws.all_stay_in_turn(before.ledger, after.ledger)
}
