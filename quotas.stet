// Draws the sample that a lot's quotas ask for.
//
// Each of these kinds of weld is part of the one before:
// - An eligible weld isn't found, carried or unreachable, so a quota may count on it. It needn't be
//   chosen yet.
// - A weld that's chosen and eligible was drawn for a quota, or by a step within its own lot.
// - A lot's sample is its chosen and eligible welds, apart from its own rejections' extra welds.
//
// A waived weld is an unreachable one with no finding, which therefore goes unexamined.

part proofs/quotas

import ./draws
import ./ledger { Ledger, Reason, keeps, only_chooses, replaces_nothing }
import ./lots { Group, Lot, Roster }
import ./rules { Quota }

// Chooses what the lot's quotas still lack. A weld in its sample counts toward every quota that
// covers it, whichever lot or group it was drawn for.
pub fn sample_lot(edit ledger: Ledger, roster: Roster) {
  claim only_chooses(old ledger, ledger)
  claim if lot_can_meet_quotas(old ledger, roster) { lot_meets_quotas(ledger, roster) }
  claim draws.draws_samples(old ledger, ledger)
  claim draws.draws_in_turn(old ledger, ledger, roster)

  for at, group in roster.groups {
    invariant if lot_can_meet_quotas(old ledger, roster) {
      every done in roster.groups[..at] { group_meets_quotas(ledger, roster, done) }
    }

    spec before = ledger
    proof lot_can_still_meet_quotas(old ledger, ledger, roster)
    reason = Reason { lot: roster.name, scope: group.scope, group: group.name }
    sample_group(edit ledger, roster, group, reason)
    proof draws.group_draws_in_turn(old ledger, before, ledger, roster, at, reason)
    prove every done in roster.groups[..at] {
      if group_meets_quotas(before, roster, done) { group_meets_quotas(ledger, roster, done) }
    } by {
      if group_meets_quotas(before, roster, done) {
        group_keeps_quotas(before, ledger, roster, done)
      }
    }
  }
}

fn sample_group(edit ledger: Ledger, roster: Roster, group: Group, reason: Reason) {
  proved require reason.escalation is none
  claim only_chooses(old ledger, ledger)
  claim if group_can_meet_quotas(old ledger, roster, group) {
    group_meets_quotas(ledger, roster, group)
  }

  claim draws.draws_from(old ledger, ledger, group, reason)

  needed = needed_in(roster, group)
  counted = group.welds.count(weld => counts_toward_quotas(ledger, roster, weld))
  draws.draw(edit ledger, group, needed - counted, reason)
  proof sample_grows_alike(old ledger, ledger, roster, group.welds.keys())
  prove draws.chosen_in(ledger, group) == group.welds.size
    or lot_sample_in(ledger, roster, group) >= needed
  proof same_are_eligible(old ledger, ledger, group)
  proof drawing_meets_quotas(ledger, roster, group)
}

// Returns how many of the group's welds the lot's quotas ask for.
fn needed_in(roster: Roster, group: Group) -> Size {
  claim every examined: Int {
    if examined >= 0 {
      (examined >= result) == count_meets_quotas(roster.rules.quotas, group, examined)
    }
  }

  var needed = 0
  for quota in roster.rules.quotas {
    if quota.scope == group.scope { needed = max(needed, quota.sample_size(group.welds.size)) }
  }

  needed
}

// Says whether the weld is in the lot's sample. Claims say that by `is_in_lot_sample`.
fn counts_toward_quotas(ledger: Ledger, roster: Roster, weld: Str) -> Bool {
  ledger.was_drawn(weld)
    and not ledger.is_unreachable(weld)
    and draws.cause_in(ledger, roster, weld) is none
    and ledger.carried_at(weld) is none
}

// Says whether one of the lot's groups has a waived weld, and too few eligible ones for its quotas.
// Any other group may just run out.
pub fn is_lot_out_of_reach(ledger: Ledger, roster: Roster) -> Bool {
  claim result == not lot_can_meet_quotas(ledger, roster)

  roster.groups.any(group => {
    group.welds.any(weld => ledger.is_waived(weld)) and is_group_short(ledger, roster, group)
  })
}

// Says whether the group has too few eligible welds for its quotas. `without` is a weld that's
// about to be replaced, and isn't counted.
pub fn is_group_short(ledger: Ledger, roster: Roster, group: Group, without: Str? = none) -> Bool {
  claim result == not group_has_enough_eligible(ledger, roster, group, without)

  group.welds.count(weld => ledger.is_eligible(weld) and without != weld) < needed_in(roster, group)
}

// Whether there are enough welds for the quotas.

pub spec fn lot_can_meet_quotas(ledger: Ledger, roster: Roster) -> Bool {
  opaque

  every group in roster.groups { group_can_meet_quotas(ledger, roster, group) }
}

// All of the group's welds can be examined, or else enough of them are eligible.
pub spec fn group_can_meet_quotas(ledger: Ledger, roster: Roster, group: Group) -> Bool {
  if group_has_waived_weld(ledger, group) { group_has_enough_eligible(ledger, roster, group, none) }
}

pub spec fn group_has_enough_eligible(
  ledger: Ledger,
  roster: Roster,
  group: Group,
  without: Str?,
) -> Bool {
  count_meets_quotas(roster.rules.quotas, group, eligible_in(ledger, group, without))
}

spec fn group_has_waived_weld(ledger: Ledger, group: Group) -> Bool {
  any weld in group.welds { ledger.is_waived(weld) }
}

// Whether the quotas are met.

pub spec fn lot_meets_quotas(ledger: Ledger, roster: Roster) -> Bool {
  every group in roster.groups { group_meets_quotas(ledger, roster, group) }
}

pub spec fn group_meets_quotas(ledger: Ledger, roster: Roster, group: Group) -> Bool {
  group_examines_enough(ledger, roster, group)
    and group_has_own_sample(ledger, roster, group)
    and group_makes_up_for_waived(ledger, roster, group)
}

// No group gets by on fewer examinations than its quotas ask for, whatever they were chosen for.
spec fn group_examines_enough(ledger: Ledger, roster: Roster, group: Group) -> Bool {
  count_meets_quotas(roster.rules.quotas, group, examined_in(ledger, group))
}

// Found, carried and extra welds come on top of the quotas, until the group runs out.
spec fn group_has_own_sample(ledger: Ledger, roster: Roster, group: Group) -> Bool {
  draws.chosen_in(ledger, group) == group.welds.size
    or count_meets_quotas(roster.rules.quotas, group, lot_sample_in(ledger, roster, group))
}

// Even a group that has run out doesn't count a found or a carried weld in place of a waived one.
spec fn group_makes_up_for_waived(ledger: Ledger, roster: Roster, group: Group) -> Bool {
  if group_has_waived_weld(ledger, group) {
    count_meets_quotas(roster.rules.quotas, group, chosen_eligible_in(ledger, group))
  }
}

// In each of the lot's groups, either every weld has passed, or as many eligible ones as its quotas
// ask for. No quota asks for more than all, so either way the group has enough passes.
pub spec fn has_passed_own_quotas(ledger: Ledger, roster: Roster) -> Bool {
  every group in roster.groups {
    (every weld in group.welds { ledger.verdicts(weld).last() == :passed })
      or count_meets_quotas(roster.rules.quotas, group, eligible_passes_in(ledger, group))
  }
}

// This many of the group's welds are enough for each quota of its scope.
pub spec fn count_meets_quotas(quotas: [Quota], group: Group, examined: Int) -> Bool {
  every quota in quotas {
    if quota.scope == group.scope { quota.is_met(examined, group.welds.size) }
  }
}

// The ways to count a group's welds.

pub spec fn eligible_in(ledger: Ledger, group: Group, without: Str?) -> Int {
  group.welds.count(weld => ledger.is_eligible(weld) and without != weld)
}

pub spec fn chosen_eligible_in(ledger: Ledger, group: Group) -> Int {
  group.welds.count(weld => is_chosen_and_eligible(ledger, weld))
}

pub spec fn is_chosen_and_eligible(ledger: Ledger, weld: Str) -> Bool {
  ledger.was_drawn(weld) and ledger.carried_at(weld) is none and not ledger.is_unreachable(weld)
}

spec fn eligible_passes_in(ledger: Ledger, group: Group) -> Int {
  group.welds.count(
    weld => is_chosen_and_eligible(ledger, weld) and ledger.verdicts(weld).last() == :passed
  )
}

pub spec fn lot_sample_in(ledger: Ledger, roster: Roster, group: Group) -> Int {
  group.welds.count(weld => is_in_lot_sample(ledger, roster, weld))
}

spec fn is_in_lot_sample(ledger: Ledger, roster: Roster, weld: Str) -> Bool {
  ledger.was_drawn(weld)
    and not ledger.is_unreachable(weld)
    and not is_carried_or_extra(ledger, roster, weld)
}

spec fn is_carried_or_extra(ledger: Ledger, roster: Roster, weld: Str) -> Bool {
  ledger.carried_at(weld) is not none
    or (ledger.drawn_after(weld) is some(rejected) and roster.welds.has(rejected))
}

// These have been examined, or will be.
spec fn examined_in(ledger: Ledger, group: Group) -> Int {
  group.welds.count(weld => ledger.is_chosen(weld) and not ledger.is_waived(weld))
}
