// Lemmas about what a replacement leaves true of the ledger, the quotas and the steps.

part of replacements

pub proof fn replacement_joins(first: Ledger, before: Ledger, after: Ledger, weld: Str) {
  require replaces(first, before, weld), only_chooses(before, after)
  claim replaces(first, after, weld)
}

// The groups that have the weld were checked, and the others have lost nothing.
proof fn group_can_meet_quotas_without(
  before: Ledger,
  after: Ledger,
  roster: Roster,
  group: Group,
  weld: Str,
) {
  require replaces(before, after, weld), quotas.group_meets_quotas(before, roster, group)
  require if group.welds.has(weld) {
    quotas.group_has_enough_eligible(before, roster, group, weld)
  }

  require before.carried_at(weld) is not none
    or every each: Text { before.is_chosen(each) or after.is_eligible(each) }
  claim quotas.group_can_meet_quotas(after, roster, group)

  prove every each: Text {
    if each != weld and quotas.is_chosen_and_eligible(before, each) { after.is_eligible(each) }
  }

  if not group.welds.has(weld) {
    prove quotas.chosen_eligible_in(before, group) <= quotas.eligible_in(after, group, none)
  } else if before.carried_at(weld) is none or draws.chosen_in(before, group) == group.welds.size {
    prove quotas.eligible_in(before, group, weld) <= quotas.eligible_in(after, group, none)
  } else {
    // The stand-in is carried too, so it isn't eligible. But the sample is whole without either.
    prove quotas.lot_sample_in(before, roster, group) <= quotas.eligible_in(after, group, none)
  }
}

pub proof fn lots_can_meet_quotas_without(before: Ledger, after: Ledger, weld: Str) {
  require replaces(before, after, weld)
  require before.carried_at(weld) is not none
    or every each: Text { before.is_chosen(each) or after.is_eligible(each) }
  claim every roster: Roster {
    if quotas.lot_meets_quotas(before, roster) and lot_can_spare(before, roster, weld) {
      quotas.lot_can_meet_quotas(after, roster)
    }
  } by {
    if quotas.lot_meets_quotas(before, roster) and lot_can_spare(before, roster, weld) {
      prove every group in roster.groups { quotas.group_can_meet_quotas(after, roster, group) } by {
        group_can_meet_quotas_without(before, after, roster, group, weld)
      }
    }
  }
}

pub proof fn other_lots_keep_quotas(before: Ledger, after: Ledger, weld: Str) {
  require replaces(before, after, weld)
  claim every roster: Roster {
    if roster.is_covered()
        and not roster.welds.has(weld)
        and quotas.lot_meets_quotas(before, roster) {
      quotas.lot_meets_quotas(after, roster)
    }
  } by {
    if roster.is_covered()
        and not roster.welds.has(weld)
        and quotas.lot_meets_quotas(before, roster) {
      quotas.lot_keeps_quotas(before, after, roster)
    }
  }
}

pub proof fn others_stay_widened(before: Ledger, after: Ledger, weld: Str) {
  require replaces(before, after, weld)
  claim every roster: Roster, rejected: Text {
    if before.drawn_after(weld) != rejected
        and before.is_chosen(rejected)
        and steps.is_widened(before, roster, rejected) {
      steps.is_widened(after, roster, rejected)
    }
  } by {
    if before.drawn_after(weld) != rejected { steps.stays_widened(before, after, roster, rejected) }
  }
}
