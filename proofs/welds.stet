// Lemmas that say that a plan that's read back can stand in for the one that was saved.

part of welds

// A resumed Map has the same entries in the same order, but may lay out its hash table otherwise.
proof fn copy_is_identical(got: Plan, plan: Plan) {
  require bytes.is_copy(got, plan)
  claim identical(got, plan)

  maps_go_by_entries()
  prove got.seed == plan.seed
  prove got.ledger.histories.size == plan.ledger.histories.size
  prove every at in 0..plan.ledger.histories.size {
    identical(got.ledger.histories.entry_list()[at], plan.ledger.histories.entry_list()[at])
  }

  prove identical(got.ledger, plan.ledger)
  prove got.rosters.size == plan.rosters.size
  prove every at in 0..plan.rosters.size {
    identical(got.rosters.entry_list()[at], plan.rosters.entry_list()[at])
  } by {
    roster_copy_is_identical(
      got.rosters.entry_list()[at].value,
      plan.rosters.entry_list()[at].value,
    )
  }

  prove identical(got.rosters, plan.rosters)
}

proof fn roster_copy_is_identical(got: Roster, roster: Roster) {
  require bytes.is_copy(got, roster)
  claim identical(got, roster)

  maps_go_by_entries()
  prove got.name == roster.name
  prove identical(got.rules, roster.rules)
  prove identical(got.welds, roster.welds)
  prove got.groups.size == roster.groups.size
  prove every at in 0..roster.groups.size {
    identical(got.groups[at].welds.keys(), roster.groups[at].welds.keys())
  }

  prove every at in 0..roster.groups.size { identical(got.groups[at], roster.groups[at]) }
  prove identical(got.groups, roster.groups)
}
