// Lemmas about the steps that follow a rejection.

part of steps

// What a step has drawn, once it's taken.

proof fn counts_grow_alike(before: Ledger, after: Ledger, welds: [Text], rejected: Str) {
  require replaces_nothing(before, after)
  require every weld in welds {
    if after.is_chosen(weld) and not before.is_chosen(weld) { after.drawn_after(weld) == rejected }
  }

  claim welds.count(weld => after.counts_toward(weld, rejected))
      - welds.count(weld => before.counts_toward(weld, rejected))
    == welds.count(weld => after.is_chosen(weld)) - welds.count(weld => before.is_chosen(weld))

  if welds.size > 0 {
    counts_grow_alike(before, after, welds[..welds.size - 1], rejected)
  }
}

pub proof fn extras_add_to_quotas(ledger: Ledger, roster: Roster, rejected: Str) {
  require quotas.lot_meets_quotas(ledger, roster), is_widened(ledger, roster, rejected)
  require roster.welds.has(rejected)
  claim is_widened_past_quotas(ledger, roster, rejected)

  // No weld is both in a lot's sample and drawn after one of its rejections.
  prove every group in roster.groups {
    quotas.lot_sample_in(ledger, roster, group)
        + group.welds.count(weld => ledger.counts_toward(weld, rejected))
      <= drawn_in(ledger, group)
  }
}

pub proof fn all_are_chosen(ledger: Ledger, roster: Roster, at: Size, weld: Str) {
  require roster.is_covered(), at < roster.groups.size, roster.groups[at].welds.has(weld)
  require is_group_demanded(ledger, roster, roster.groups[at])
  require every rejected in roster.welds {
    if ledger.was_rejected(rejected) { is_widened(ledger, roster, rejected) }
  }

  claim ledger.is_chosen(weld) and lot_demands(ledger, roster, weld)
}

// What stays true as the ledger grows.

pub proof fn chain_stays(before: Ledger, after: Ledger, roster: Roster, weld: Str, most: Int) {
  require keeps(before, after), before.is_chosen(weld)
  claim chain_length(after, roster, weld, most) == chain_length(before, roster, weld, most)
  decreases most

  if most > 0 and before.drawn_after(weld) is some(earlier) {
    chain_stays(before, after, roster, earlier, most - 1)
  }
}

// The rejection has lost none of its extra welds.
pub spec fn keeps_extras(before: Ledger, after: Ledger, rejected: Str) -> Bool {
  keeps(before, after) and every weld: Text {
    if before.counts_toward(weld, rejected) { after.counts_toward(weld, rejected) }
  }
}

proof fn step_stays_followed(
  before: Ledger,
  after: Ledger,
  group: Group,
  step: Step,
  rejected: Str,
) {
  require keeps_extras(before, after, rejected), follows_step(before, group, step, rejected)
  claim follows_step(after, group, step, rejected)
}

pub proof fn stays_widened(before: Ledger, after: Ledger, roster: Roster, rejected: Str) {
  require keeps_extras(before, after, rejected)
  claim if before.is_chosen(rejected) and is_widened(before, roster, rejected) {
    is_widened(after, roster, rejected)
  }

  if before.is_chosen(rejected) and is_widened(before, roster, rejected) {
    steps = roster.rules.steps
    chain_stays(before, after, roster, rejected, steps.size - 1)
  }
}

pub proof fn all_stay_widened(before: Ledger, after: Ledger) {
  require replaces_nothing(before, after)
  claim every roster: Roster, rejected: Text {
    if before.is_chosen(rejected) and is_widened(before, roster, rejected) {
      is_widened(after, roster, rejected)
    }
  } by {
    stays_widened(before, after, roster, rejected)
  }
}

// A step that was taken stays the step of its rejection.
pub proof fn demands_stay(before: Ledger, after: Ledger) {
  require keeps(before, after)
  claim every roster: Roster, weld: Text {
    if lot_demands(before, roster, weld) { lot_demands(after, roster, weld) }
  }

  prove every roster: Roster, rejected: Text, most: Int {
    if before.was_rejected(rejected) {
      after.was_rejected(rejected)
        and chain_length(after, roster, rejected, most)
          == chain_length(before, roster, rejected, most)
    }
  } by {
    if before.was_rejected(rejected) { chain_stays(before, after, roster, rejected, most) }
  }
}
