// Draws the sample that a lot's quotas ask for.

part proofs/quotas

import ./draws
import ./ledger { Ledger, Reason, keeps, only_chooses, replaces_nothing }
import ./lots { Group, Roster }
import ./rules { Quota }

// Chooses what the lot's quotas still lack. A weld that's already drawn counts toward every quota
// that covers it, whichever lot or group it was drawn for, unless it was drawn after a rejection in
// this lot. Then it counts toward that rejection's step. One that was found or carried, or is
// unreachable, counts toward no quota.
pub fn meet_quotas(edit ledger: Ledger, roster: Roster) {
  claim only_chooses(old ledger, ledger)
  claim if is_within_reach(old ledger, roster) { is_sampled(ledger, roster) }
  claim draws.draws_samples(old ledger, ledger)
  claim draws.draws_in_turn(old ledger, ledger, roster)

  for at, group in roster.groups {
    invariant if is_within_reach(old ledger, roster) {
      every done in roster.groups[..at] { meets_quotas(ledger, roster, done) }
    }

    spec before = ledger
    proof enough_stays(old ledger, ledger, roster)
    reason = Reason { lot: roster.name, scope: group.scope, group: group.name }
    sample_group(edit ledger, roster, group, reason)
    proof draws.group_draws_in_turn(old ledger, before, ledger, roster, at, reason)
    prove every done in roster.groups[..at] {
      if meets_quotas(before, roster, done) { meets_quotas(ledger, roster, done) }
    } by {
      if meets_quotas(before, roster, done) { sample_stays(before, ledger, roster, done) }
    }
  }
}

fn sample_group(edit ledger: Ledger, roster: Roster, group: Group, reason: Reason) {
  proved require reason.escalation is none
  claim only_chooses(old ledger, ledger)
  claim if can_be_sampled(old ledger, roster, group) { meets_quotas(ledger, roster, group) }
  claim draws.draws_from(old ledger, ledger, group, reason)

  needed = needed_in(roster, group)
  counted = group.welds.count(weld => is_in_sample(ledger, roster, weld))
  draws.draw(edit ledger, group, needed - counted, reason)
  proof sample_grows_alike(old ledger, ledger, roster, group.welds.keys())
  prove draws.chosen_in(ledger, group) == group.welds.size
    or sampled_in(ledger, roster, group) >= needed
  proof same_are_left(old ledger, ledger, group)
  proof drawing_meets_quotas(ledger, roster, group)
}

// Returns how many of the group's welds the lot's quotas ask for.
fn needed_in(roster: Roster, group: Group) -> Size {
  claim every examined: Int {
    if examined >= 0 {
      (examined >= result) == meets_all(roster.rules.quotas, group, examined)
    }
  }

  var needed = 0
  for quota in roster.rules.quotas {
    if quota.scope == group.scope { needed = max(needed, quota.sample_size(group.welds.size)) }
  }

  needed
}

fn is_in_sample(ledger: Ledger, roster: Roster, weld: Str) -> Bool {
  ledger.was_drawn(weld)
    and not ledger.is_unreachable(weld)
    and draws.cause_in(ledger, roster, weld) is none
    and ledger.carried_at(weld) is none
}

// Says whether each group that has an unreachable weld with no finding has enough welds left for
// its quotas. Any other group may just run out.
pub fn can_meet_quotas(ledger: Ledger, roster: Roster) -> Bool {
  claim result == is_within_reach(ledger, roster)

  roster.groups.all(group => {
    not group.welds.any(weld => ledger.is_waived(weld)) or leaves_enough(ledger, roster, group)
  })
}

// Says whether the group has enough welds left for its quotas, apart from one that's about to be
// `buried`.
pub fn leaves_enough(ledger: Ledger, roster: Roster, group: Group, buried: Str? = none) -> Bool {
  claim result == has_enough(ledger, roster, group, buried)

  group.welds.count(weld => ledger.is_left(weld) and buried != weld) >= needed_in(roster, group)
}

// Whether there are enough welds for the quotas.

pub spec fn is_within_reach(ledger: Ledger, roster: Roster) -> Bool {
  opaque

  every group in roster.groups { can_be_sampled(ledger, roster, group) }
}

// All of the group's welds can be examined, or else it has enough left for its quotas.
pub spec fn can_be_sampled(ledger: Ledger, roster: Roster, group: Group) -> Bool {
  if has_waived(ledger, group) { has_enough(ledger, roster, group, none) }
}

pub spec fn has_enough(ledger: Ledger, roster: Roster, group: Group, buried: Str?) -> Bool {
  meets_all(roster.rules.quotas, group, left_in(ledger, group, buried))
}

// The group has an unreachable weld with no finding.
spec fn has_waived(ledger: Ledger, group: Group) -> Bool {
  any weld in group.welds { ledger.is_waived(weld) }
}

// Whether the quotas are met.

// Each of the lot's groups has as many welds that are examined, or will be, as its quotas ask for.
pub spec fn is_sampled(ledger: Ledger, roster: Roster) -> Bool {
  every group in roster.groups { meets_quotas(ledger, roster, group) }
}

// It has them even without the extra welds of the lot's own rejections, those that were carried,
// and those that were found outside the sample or uncovered, unless it has run out. If it does
// without a weld, then even running out lets none but those extra welds count.
pub spec fn meets_quotas(ledger: Ledger, roster: Roster, group: Group) -> Bool {
  meets_all(roster.rules.quotas, group, examined_in(ledger, group))
    and (draws.chosen_in(ledger, group) == group.welds.size
      or meets_all(roster.rules.quotas, group, sampled_in(ledger, roster, group)))
    and if has_waived(ledger, group) {
      meets_all(roster.rules.quotas, group, countable_in(ledger, group))
    }
}

// Each of the lot's groups has as many passed welds as its quotas ask for.
pub spec fn has_passed_quotas(ledger: Ledger, roster: Roster) -> Bool {
  every group in roster.groups {
    meets_all(
      roster.rules.quotas,
      group,
      group.welds.count(weld => ledger.verdicts(weld).last() == :passed),
    )
  }
}

// In each of the lot's groups, either every weld has passed, or as many as its quotas ask for have
// passed that aren't found, carried or unreachable.
pub spec fn has_passed_own_quotas(ledger: Ledger, roster: Roster) -> Bool {
  every group in roster.groups {
    (every weld in group.welds { ledger.verdicts(weld).last() == :passed })
      or meets_all(roster.rules.quotas, group, countable_passes_in(ledger, group))
  }
}

pub spec fn meets_all(quotas: [Quota], group: Group, examined: Int) -> Bool {
  every quota in quotas {
    if quota.scope == group.scope { quota.is_met(examined, group.welds.size) }
  }
}

// The ways to count a group's welds.

pub spec fn left_in(ledger: Ledger, group: Group, buried: Str?) -> Int {
  group.welds.count(weld => ledger.is_left(weld) and buried != weld)
}

pub spec fn countable_in(ledger: Ledger, group: Group) -> Int {
  group.welds.count(weld => is_countable(ledger, weld))
}

// The weld is chosen, and isn't found, carried or unreachable.
pub spec fn is_countable(ledger: Ledger, weld: Str) -> Bool {
  ledger.was_drawn(weld) and ledger.carried_at(weld) is none and not ledger.is_unreachable(weld)
}

spec fn countable_passes_in(ledger: Ledger, group: Group) -> Int {
  group.welds.count(weld => is_countable(ledger, weld) and ledger.verdicts(weld).last() == :passed)
}

pub spec fn sampled_in(ledger: Ledger, roster: Roster, group: Group) -> Int {
  group.welds.count(weld => is_sample(ledger, roster, weld))
}

spec fn is_sample(ledger: Ledger, roster: Roster, weld: Str) -> Bool {
  ledger.was_drawn(weld) and not ledger.is_unreachable(weld) and not is_extra(ledger, roster, weld)
}

spec fn is_extra(ledger: Ledger, roster: Roster, weld: Str) -> Bool {
  ledger.carried_at(weld) is not none
    or (ledger.drawn_after(weld) is some(rejected) and roster.welds.has(rejected))
}

spec fn examined_in(ledger: Ledger, group: Group) -> Int {
  group.welds.count(weld => ledger.is_chosen(weld) and not ledger.is_waived(weld))
}
