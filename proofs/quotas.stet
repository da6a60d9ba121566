// Lemmas about the sample that a lot's quotas ask for.

part of quotas

// From a new lot to its sample.

pub proof fn whole_lot_is_enough(ledger: Ledger, roster: Roster) {
  require roster.is_covered()
  claim is_within_reach(ledger, roster) or any weld in roster.welds { ledger.is_waived(weld) }
}

proof fn sample_grows_alike(before: Ledger, after: Ledger, roster: Roster, welds: [Text]) {
  require replaces_nothing(before, after)
  require every weld in welds {
    if after.is_chosen(weld) and not before.is_chosen(weld) {
      after.was_drawn(weld) and after.drawn_after(weld) is none
    }
  }

  claim welds.count(weld => is_sample(after, roster, weld))
      - welds.count(weld => is_in_sample(before, roster, weld))
    == welds.count(weld => after.is_chosen(weld)) - welds.count(weld => before.is_chosen(weld))

  if welds.size > 0 {
    sample_grows_alike(before, after, roster, welds[..welds.size - 1])
  }
}

proof fn same_are_left(before: Ledger, after: Ledger, group: Group) {
  require only_chooses(before, after), draws.draws_samples(before, after)
  claim left_in(after, group, none) == left_in(before, group, none)
  claim has_waived(after, group) == has_waived(before, group)

  prove every weld: Text { after.is_left(weld) == before.is_left(weld) }
}

pub proof fn enough_stays(before: Ledger, after: Ledger, roster: Roster) {
  require only_chooses(before, after), draws.draws_samples(before, after)
  claim if is_within_reach(before, roster) { is_within_reach(after, roster) }

  prove every group in roster.groups {
    can_be_sampled(after, roster, group) == can_be_sampled(before, roster, group)
  } by {
    same_are_left(before, after, group)
  }
}

proof fn drawing_meets_quotas(ledger: Ledger, roster: Roster, group: Group) {
  require draws.chosen_in(ledger, group) == group.welds.size
    or meets_all(roster.rules.quotas, group, sampled_in(ledger, roster, group))
  claim if can_be_sampled(ledger, roster, group) { meets_quotas(ledger, roster, group) }

  prove meets_all(roster.rules.quotas, group, group.welds.size)
  prove sampled_in(ledger, roster, group) <= countable_in(ledger, group)
  prove countable_in(ledger, group) <= examined_in(ledger, group)
  prove has_waived(ledger, group) or examined_in(ledger, group) == draws.chosen_in(ledger, group)
  prove if draws.chosen_in(ledger, group) == group.welds.size {
    countable_in(ledger, group) == left_in(ledger, group, none)
  }
}

// What stays true as the ledger grows.

proof fn sample_stays(before: Ledger, after: Ledger, roster: Roster, group: Group) {
  require keeps(before, after), meets_quotas(before, roster, group)
  require every weld in group.welds { after.is_unreachable(weld) == before.is_unreachable(weld) }
  claim meets_quotas(after, roster, group)

  prove draws.chosen_in(before, group) <= draws.chosen_in(after, group)
  prove examined_in(before, group) <= examined_in(after, group)

  sample_grows(before, after, roster, group.welds.keys())
}

proof fn sample_grows(before: Ledger, after: Ledger, roster: Roster, welds: [Text]) {
  require keeps(before, after)
  require every weld in welds { after.is_unreachable(weld) == before.is_unreachable(weld) }
  claim welds.count(weld => is_sample(before, roster, weld))
    <= welds.count(weld => is_sample(after, roster, weld))

  if welds.size > 0 { sample_grows(before, after, roster, welds[..welds.size - 1]) }
}

pub proof fn stays_sampled(before: Ledger, after: Ledger, roster: Roster) {
  require keeps(before, after), is_sampled(before, roster)
  require every group in roster.groups {
    every weld in group.welds { after.is_unreachable(weld) == before.is_unreachable(weld) }
  }

  claim is_sampled(after, roster)

  prove every group in roster.groups { meets_quotas(after, roster, group) } by {
    sample_stays(before, after, roster, group)
  }
}

pub proof fn all_stay_sampled(before: Ledger, after: Ledger) {
  require replaces_nothing(before, after)
  claim every roster: Roster {
    if is_sampled(before, roster) { is_sampled(after, roster) }
  } by {
    if is_sampled(before, roster) { stays_sampled(before, after, roster) }
  }
}

// What's true of a lot that's accepted.

pub proof fn something_is_chosen(ledger: Ledger, roster: Roster) {
  require is_sampled(ledger, roster), roster.is_covered()
  claim any weld in roster.welds { ledger.is_chosen(weld) and not ledger.is_waived(weld) }

  quota = roster.rules.quotas[0]
  first = roster.welds.key_at(0)
  prove any group in roster.groups { group.scope == quota.scope and group.welds.has(first) }
}

pub proof fn sample_has_passed(ledger: Ledger, roster: Roster) {
  require is_sampled(ledger, roster), roster.is_covered()
  require every weld in roster.welds {
    if ledger.is_chosen(weld) and not ledger.is_waived(weld) {
      ledger.verdicts(weld).last() == :passed
    }
  }

  claim has_passed_quotas(ledger, roster) and has_passed_own_quotas(ledger, roster)

  prove every group in roster.groups {
    sampled_in(ledger, roster, group) <= countable_in(ledger, group)
  }

  prove every group in roster.groups {
    countable_in(ledger, group) <= countable_passes_in(ledger, group)
  }

  prove every group in roster.groups {
    examined_in(ledger, group) <= group.welds.count(weld => ledger.verdicts(weld).last() == :passed)
  }
}
