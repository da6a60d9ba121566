// Lemmas about what a replacement leaves true of the ledger, the quotas and the steps.

part of replacements

pub proof fn replacement_joins(first: Ledger, before: Ledger, after: Ledger, weld: Str) {
  require replaces(first, before, weld), only_chooses(before, after)
  claim replaces(first, after, weld)
}

// The groups that have the weld were checked, and the others have lost nothing.
proof fn group_has_enough_left(
  before: Ledger,
  after: Ledger,
  roster: Roster,
  group: Group,
  weld: Str,
) {
  require replaces(before, after, weld), quotas.meets_quotas(before, roster, group)
  require if group.welds.has(weld) { quotas.has_enough(before, roster, group, weld) }
  require before.carried_at(weld) is not none
    or every each: Text { before.is_chosen(each) or after.is_left(each) }
  claim quotas.can_be_sampled(after, roster, group)

  prove every each: Text {
    if each != weld and quotas.is_countable(before, each) { after.is_left(each) }
  }

  if not group.welds.has(weld) {
    prove quotas.countable_in(before, group) <= quotas.left_in(after, group, none)
  } else if before.carried_at(weld) is none or draws.chosen_in(before, group) == group.welds.size {
    prove quotas.left_in(before, group, weld) <= quotas.left_in(after, group, none)
  } else {
    // The stand-in is carried too, so it's no longer left. But the sample is whole without either.
    prove quotas.sampled_in(before, roster, group) <= quotas.left_in(after, group, none)
  }
}

pub proof fn enough_is_left(before: Ledger, after: Ledger, weld: Str) {
  require replaces(before, after, weld)
  require before.carried_at(weld) is not none
    or every each: Text { before.is_chosen(each) or after.is_left(each) }
  claim every roster: Roster {
    if quotas.is_sampled(before, roster) and can_do_without(before, roster, weld) {
      quotas.is_within_reach(after, roster)
    }
  } by {
    if quotas.is_sampled(before, roster) and can_do_without(before, roster, weld) {
      prove every group in roster.groups { quotas.can_be_sampled(after, roster, group) } by {
        group_has_enough_left(before, after, roster, group, weld)
      }
    }
  }
}

pub proof fn others_stay_sampled(before: Ledger, after: Ledger, weld: Str) {
  require replaces(before, after, weld)
  claim every roster: Roster {
    if roster.is_covered() and not roster.welds.has(weld) and quotas.is_sampled(before, roster) {
      quotas.is_sampled(after, roster)
    }
  } by {
    if roster.is_covered() and not roster.welds.has(weld) and quotas.is_sampled(before, roster) {
      quotas.stays_sampled(before, after, roster)
    }
  }
}

pub proof fn others_stay_widened(before: Ledger, after: Ledger, weld: Str) {
  require replaces(before, after, weld)
  claim every roster: Roster, rejected: Text {
    if before.drawn_after(weld) != rejected
        and before.is_chosen(rejected)
        and steps.is_widened(before, roster, rejected) {
      steps.is_widened(after, roster, rejected)
    }
  } by {
    if before.drawn_after(weld) != rejected { steps.stays_widened(before, after, roster, rejected) }
  }
}
