// Lemmas about the sample that a lot's quotas ask for.

part of quotas

// From a new lot to its sample.

pub proof fn only_waived_welds_put_lot_out_of_reach(ledger: Ledger, roster: Roster, lot: Lot) {
  require roster.stands_for(lot), roster.is_covered()
  claim lot_can_meet_quotas(ledger, roster) or any weld in lot.welds { ledger.is_waived(weld) }
}

proof fn sample_grows_alike(before: Ledger, after: Ledger, roster: Roster, welds: [Text]) {
  require replaces_nothing(before, after)
  require every weld in welds {
    if after.is_chosen(weld) and not before.is_chosen(weld) {
      after.was_drawn(weld) and after.drawn_after(weld) is none
    }
  }

  claim welds.count(weld => is_in_lot_sample(after, roster, weld))
      - welds.count(weld => counts_toward_quotas(before, roster, weld))
    == welds.count(weld => after.is_chosen(weld)) - welds.count(weld => before.is_chosen(weld))

  if welds.size > 0 {
    sample_grows_alike(before, after, roster, welds[..welds.size - 1])
  }
}

proof fn same_are_eligible(before: Ledger, after: Ledger, group: Group) {
  require only_chooses(before, after), draws.draws_samples(before, after)
  claim eligible_in(after, group, none) == eligible_in(before, group, none)
  claim group_has_waived_weld(after, group) == group_has_waived_weld(before, group)

  prove every weld: Text { after.is_eligible(weld) == before.is_eligible(weld) }
}

pub proof fn lot_can_still_meet_quotas(before: Ledger, after: Ledger, roster: Roster) {
  require only_chooses(before, after), draws.draws_samples(before, after)
  claim if lot_can_meet_quotas(before, roster) { lot_can_meet_quotas(after, roster) }

  prove every group in roster.groups {
    group_can_meet_quotas(after, roster, group) == group_can_meet_quotas(before, roster, group)
  } by {
    same_are_eligible(before, after, group)
  }
}

proof fn drawing_meets_quotas(ledger: Ledger, roster: Roster, group: Group) {
  require draws.chosen_in(ledger, group) == group.welds.size
    or count_meets_quotas(roster.rules.quotas, group, lot_sample_in(ledger, roster, group))
  claim if group_can_meet_quotas(ledger, roster, group) {
    group_meets_quotas(ledger, roster, group)
  }

  prove count_meets_quotas(roster.rules.quotas, group, group.welds.size)
  prove lot_sample_in(ledger, roster, group) <= chosen_eligible_in(ledger, group)
  prove chosen_eligible_in(ledger, group) <= examined_in(ledger, group)
  prove if draws.chosen_in(ledger, group) == group.welds.size {
    chosen_eligible_in(ledger, group) == eligible_in(ledger, group, none)
  }
}

// What stays true as the ledger grows.

proof fn group_keeps_quotas(before: Ledger, after: Ledger, roster: Roster, group: Group) {
  require keeps(before, after), group_meets_quotas(before, roster, group)
  require every weld in group.welds { after.is_unreachable(weld) == before.is_unreachable(weld) }
  claim group_meets_quotas(after, roster, group)

  prove draws.chosen_in(before, group) <= draws.chosen_in(after, group)
  prove examined_in(before, group) <= examined_in(after, group)

  sample_grows(before, after, roster, group.welds.keys())

  // Taking the three conditions one at a time keeps the proof quick.
  prove group_examines_enough(after, roster, group)
  prove group_has_own_sample(after, roster, group)
  prove group_has_waived_weld(before, group) or not group_has_waived_weld(after, group)
  prove chosen_eligible_in(before, group) <= chosen_eligible_in(after, group)
}

proof fn sample_grows(before: Ledger, after: Ledger, roster: Roster, welds: [Text]) {
  require keeps(before, after)
  require every weld in welds { after.is_unreachable(weld) == before.is_unreachable(weld) }
  claim welds.count(weld => is_in_lot_sample(before, roster, weld))
    <= welds.count(weld => is_in_lot_sample(after, roster, weld))

  if welds.size > 0 { sample_grows(before, after, roster, welds[..welds.size - 1]) }
}

pub proof fn lot_keeps_quotas(before: Ledger, after: Ledger, roster: Roster) {
  require keeps(before, after), lot_meets_quotas(before, roster)
  require every group in roster.groups {
    every weld in group.welds { after.is_unreachable(weld) == before.is_unreachable(weld) }
  }

  claim lot_meets_quotas(after, roster)

  prove every group in roster.groups { group_meets_quotas(after, roster, group) } by {
    group_keeps_quotas(before, after, roster, group)
  }
}

pub proof fn all_lots_keep_quotas(before: Ledger, after: Ledger) {
  require replaces_nothing(before, after)
  claim every roster: Roster {
    if lot_meets_quotas(before, roster) { lot_meets_quotas(after, roster) }
  } by {
    if lot_meets_quotas(before, roster) { lot_keeps_quotas(before, after, roster) }
  }
}

// What's true of a lot that's accepted.

pub proof fn something_is_chosen(ledger: Ledger, roster: Roster) {
  require lot_meets_quotas(ledger, roster), roster.is_covered()
  claim any weld in roster.welds { ledger.is_chosen(weld) and not ledger.is_waived(weld) }

  quota = roster.rules.quotas[0]
  first = roster.welds.key_at(0)
  prove any group in roster.groups { group.scope == quota.scope and group.welds.has(first) }
}

pub proof fn sample_has_passed(ledger: Ledger, roster: Roster) {
  require lot_meets_quotas(ledger, roster), roster.is_covered()
  require every weld in roster.welds {
    if ledger.is_chosen(weld) and not ledger.is_waived(weld) {
      ledger.verdicts(weld).last() == :passed
    }
  }

  claim has_passed_own_quotas(ledger, roster)

  prove every group in roster.groups {
    lot_sample_in(ledger, roster, group) <= chosen_eligible_in(ledger, group)
  }

  prove every group in roster.groups {
    chosen_eligible_in(ledger, group) <= eligible_passes_in(ledger, group)
  }
}
