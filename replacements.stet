// Finds an unreachable weld's stand-in, says when the weld can't be done without, and makes up the
// quotas that it counted toward.

part proofs/replacements

import ./draws
import ./ledger { Ledger, Reason, only_chooses, replaces }
import ./lots { Group, Roster }
import ./quotas
import ./steps

// Returns the first unchosen weld of the lot and group that a reason names.
pub fn next_for(ledger: Ledger, rosters: Map<Text, Roster>, reason: Reason) -> Text? {
  claim (result is not none) == any _, roster in rosters {
    roster.name == reason.lot and draws.has_unchosen(ledger, roster, reason.scope, reason.group)
  }

  claim if result is some(weld) {
    not ledger.is_chosen(weld) and is_next(ledger, rosters, reason, weld)
  }

  for _, roster in rosters {
    invariant every name, done in rosters {
      _rest.has(name)
        or done.name != reason.lot
        or not draws.has_unchosen(ledger, done, reason.scope, reason.group)
    }

    if roster.name != reason.lot { continue }

    for at, group in roster.groups {
      invariant every done in roster.groups[..at] {
        if done.scope == reason.scope and done.name == reason.group {
          every weld in done.welds { ledger.is_chosen(weld) }
        }
      }

      if group.scope != reason.scope or group.name != reason.group { continue }

      for weld in group.welds {
        invariant every each in group.welds { _rest.has(each) or ledger.is_chosen(each) }

        if not ledger.is_chosen(weld) { return weld }
      }
    }
  }

  none
}

// The weld is the first that isn't chosen, in the lot and group that the reason names.
pub spec fn is_next(ledger: Ledger, rosters: Map<Text, Roster>, reason: Reason, weld: Str) -> Bool {
  opaque

  not ledger.is_chosen(weld) and any _, roster in rosters {
    roster.name == reason.lot and any group in roster.groups {
      group.scope == reason.scope
        and group.name == reason.group
        and draws.has_turn(ledger, group, weld)
    }
  }
}

// Returns the oldest lot that has the weld, and can't meet its quotas without it.
pub fn first_lot_to_need(ledger: Ledger, rosters: Map<Text, Roster>, weld: Str) -> Text? {
  claim (result is none) == every_lot_can_spare(ledger, rosters, weld)
  claim if result is some(lot) {
    rosters.get(lot) is some(roster) and not lot_can_spare(ledger, roster, weld)
  }

  for lot, roster in rosters {
    if roster.welds.has(weld) and lot_needs(ledger, roster, weld) { return lot }
  }

  none
}

fn lot_needs(ledger: Ledger, roster: Roster, weld: Str) -> Bool {
  claim result == not lot_can_spare(ledger, roster, weld)

  roster.groups.any(
    group => group.welds.has(weld) and quotas.is_group_short(ledger, roster, group, weld)
  )
}

// Each of the lot's groups that has the weld would have enough eligible welds without it.
pub spec fn lot_can_spare(ledger: Ledger, roster: Roster, weld: Str) -> Bool {
  opaque

  every group in roster.groups {
    if group.welds.has(weld) {
      quotas.group_has_enough_eligible(ledger, roster, group, weld)
    }
  }
}

pub spec fn every_lot_can_spare(ledger: Ledger, rosters: Map<Text, Roster>, weld: Str) -> Bool {
  every _, roster in rosters {
    if roster.welds.has(weld) { lot_can_spare(ledger, roster, weld) }
  }
}

// Returns the oldest lot in which a step has asked for all of a group that has the weld.
pub fn first_lot_to_demand(ledger: Ledger, rosters: Map<Text, Roster>, weld: Str) -> Text? {
  claim (result is not none) == any _, roster in rosters { steps.lot_demands(ledger, roster, weld) }
  claim if result is some(lot) {
    rosters.get(lot) is some(roster) and steps.lot_demands(ledger, roster, weld)
  }

  for lot, roster in rosters {
    if steps.is_demanded_by_lot(ledger, roster, weld) { return lot }
  }

  none
}

// Chooses what the quotas lack in each lot that has the weld, now that it's unreachable.
pub fn make_up_quotas(edit ledger: Ledger, rosters: Map<Text, Roster>, weld: Str) {
  claim only_chooses(old ledger, ledger) and draws.draws_samples(old ledger, ledger)
  claim every _, roster in rosters {
    if roster.welds.has(weld) and quotas.lot_can_meet_quotas(old ledger, roster) {
      quotas.lot_meets_quotas(ledger, roster)
    }
  }

  claim every each, _ in ledger.histories {
    (old ledger).is_chosen(each)
      or any _, roster in rosters { draws.is_in_turn(ledger, roster, each) }
  }

  for _, roster in rosters {
    invariant only_chooses(old ledger, ledger) and draws.draws_samples(old ledger, ledger)
    invariant every name, done in rosters {
      if not _rest.has(name)
          and done.welds.has(weld)
          and quotas.lot_can_meet_quotas(old ledger, done) {
        quotas.lot_meets_quotas(ledger, done)
      }
    }

    invariant every each, _ in ledger.histories {
      (old ledger).is_chosen(each)
        or any _, done in rosters { draws.is_in_turn(ledger, done, each) }
    }

    if not roster.welds.has(weld) { continue }

    spec before = ledger
    proof quotas.lot_can_still_meet_quotas(old ledger, ledger, roster)
    quotas.sample_lot(edit ledger, roster)
    proof draws.choices_join(old ledger, before, ledger)
    proof quotas.all_lots_keep_quotas(before, ledger)
    proof draws.all_stay_in_turn(before, ledger)
  }
}
