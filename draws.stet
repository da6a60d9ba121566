// Decides which welds to choose.

part proofs/draws

import ./ledger { Escalation, Ledger, Reason, keeps, only_chooses, replaces, replaces_nothing }
import ./lots { Group, Roster }
import ./rules { Quota, Scope }

// Chooses what the lot's quotas still lack. A weld that's already drawn counts toward every quota
// that covers it, whichever lot or group it was drawn for, unless it was drawn after a rejection in
// this lot. Then it counts toward that rejection's step. One that was found or carried, or is
// unreachable, counts toward no quota.
pub fn meet_quotas(edit ledger: Ledger, roster: Roster) {
  claim only_chooses(old ledger, ledger)
  claim if is_within_reach(old ledger, roster) { is_sampled(ledger, roster) }
  claim draws_samples(old ledger, ledger)
  claim draws_in_turn(old ledger, ledger, roster)

  for at, group in roster.groups {
    invariant if is_within_reach(old ledger, roster) {
      every done in roster.groups[..at] { meets_quotas(ledger, roster, done) }
    }

    spec before = ledger
    proof enough_stays(old ledger, ledger, roster)
    reason = Reason { lot: roster.name, scope: group.scope, group: group.name }
    sample_group(edit ledger, roster, group, reason)
    proof group_draws_in_turn(old ledger, before, ledger, roster, at, reason)
    prove every done in roster.groups[..at] {
      if meets_quotas(before, roster, done) { meets_quotas(ledger, roster, done) }
    } by {
      if meets_quotas(before, roster, done) { sample_stays(before, ledger, roster, done) }
    }
  }
}

fn sample_group(edit ledger: Ledger, roster: Roster, group: Group, reason: Reason) {
  proved require reason.escalation is none
  claim only_chooses(old ledger, ledger)
  claim if can_be_sampled(old ledger, roster, group) { meets_quotas(ledger, roster, group) }
  claim draws_from(old ledger, ledger, group, reason)

  needed = needed_in(roster, group)
  counted = group.welds.count(weld => is_in_sample(ledger, roster, weld))
  draw(edit ledger, group, needed - counted, reason)
  proof sample_grows_alike(old ledger, ledger, roster, group.welds.keys())
  prove chosen_in(ledger, group) == group.welds.size or sampled_in(ledger, roster, group) >= needed
  proof same_are_left(old ledger, ledger, group)
  proof drawing_meets_quotas(ledger, roster, group)
}

// Returns how many of the group's welds the lot's quotas ask for.
fn needed_in(roster: Roster, group: Group) -> Size {
  claim every examined: Int {
    if examined >= 0 {
      (examined >= result) == meets_all(roster.rules.quotas, group, examined)
    }
  }

  var needed = 0
  for quota in roster.rules.quotas {
    if quota.scope == group.scope { needed = max(needed, quota.sample_size(group.welds.size)) }
  }

  needed
}

// Says whether each group that has an unreachable weld with no finding has enough welds left for
// its quotas. Any other group may just run out.
pub fn can_meet_quotas(ledger: Ledger, roster: Roster) -> Bool {
  claim result == is_within_reach(ledger, roster)

  roster.groups.all(group => {
    not group.welds.any(weld => ledger.is_waived(weld)) or leaves_enough(ledger, roster, group)
  })
}

// Says whether the group has enough welds left for its quotas, apart from one that's about to be
// `buried`.
pub fn leaves_enough(ledger: Ledger, roster: Roster, group: Group, buried: Str? = none) -> Bool {
  claim result == has_enough(ledger, roster, group, buried)

  group.welds.count(weld => ledger.is_left(weld) and buried != weld) >= needed_in(roster, group)
}

fn is_in_sample(ledger: Ledger, roster: Roster, weld: Str) -> Bool {
  ledger.was_drawn(weld)
    and not ledger.is_unreachable(weld)
    and cause_in(ledger, roster, weld) is none
    and ledger.carried_at(weld) is none
}

// Returns the weld of this lot whose rejection led to this one being chosen, if there is one.
pub fn cause_in(ledger: Ledger, roster: Roster, weld: Str) -> Str? {
  rejected = try ledger.drawn_after(weld)
  if roster.welds.has(rejected) { rejected } else { none }
}

pub spec fn is_within_reach(ledger: Ledger, roster: Roster) -> Bool {
  opaque

  every group in roster.groups { can_be_sampled(ledger, roster, group) }
}

// All of the group's welds can be examined, or else it has enough left for its quotas.
pub spec fn can_be_sampled(ledger: Ledger, roster: Roster, group: Group) -> Bool {
  if has_waived(ledger, group) { has_enough(ledger, roster, group, none) }
}

pub spec fn has_enough(ledger: Ledger, roster: Roster, group: Group, buried: Str?) -> Bool {
  meets_all(roster.rules.quotas, group, left_in(ledger, group, buried))
}

pub spec fn left_in(ledger: Ledger, group: Group, buried: Str?) -> Int {
  group.welds.count(weld => ledger.is_left(weld) and buried != weld)
}

// Each of the lot's groups has as many welds that are examined, or will be, as its quotas ask for.
pub spec fn is_sampled(ledger: Ledger, roster: Roster) -> Bool {
  every group in roster.groups { meets_quotas(ledger, roster, group) }
}

// It has them even without the extra welds of the lot's own rejections, those that were carried,
// and those that were found outside the sample or uncovered, unless it has run out. If it does
// without a weld, then even running out lets none but those extra welds count.
pub spec fn meets_quotas(ledger: Ledger, roster: Roster, group: Group) -> Bool {
  meets_all(roster.rules.quotas, group, examined_in(ledger, group))
    and (chosen_in(ledger, group) == group.welds.size
      or meets_all(roster.rules.quotas, group, sampled_in(ledger, roster, group)))
    and if has_waived(ledger, group) {
      meets_all(roster.rules.quotas, group, countable_in(ledger, group))
    }
}

// The group has an unreachable weld with no finding.
spec fn has_waived(ledger: Ledger, group: Group) -> Bool {
  any weld in group.welds { ledger.is_waived(weld) }
}

// The weld is chosen, and isn't found, carried or unreachable.
pub spec fn is_countable(ledger: Ledger, weld: Str) -> Bool {
  ledger.was_drawn(weld) and ledger.carried_at(weld) is none and not ledger.is_unreachable(weld)
}

pub spec fn countable_in(ledger: Ledger, group: Group) -> Int {
  group.welds.count(weld => is_countable(ledger, weld))
}

pub spec fn meets_all(quotas: [Quota], group: Group, examined: Int) -> Bool {
  every quota in quotas {
    if quota.scope == group.scope { quota.is_met(examined, group.welds.size) }
  }
}

pub spec fn chosen_in(ledger: Ledger, group: Group) -> Int {
  group.welds.count(weld => ledger.is_chosen(weld))
}

spec fn examined_in(ledger: Ledger, group: Group) -> Int {
  group.welds.count(weld => ledger.is_chosen(weld) and not ledger.is_waived(weld))
}

// Each of the lot's groups has as many passed welds as its quotas ask for.
pub spec fn has_passed_quotas(ledger: Ledger, roster: Roster) -> Bool {
  every group in roster.groups {
    meets_all(
      roster.rules.quotas,
      group,
      group.welds.count(weld => ledger.verdicts(weld).last() == :passed),
    )
  }
}

// In each of the lot's groups, either every weld has passed, or as many as its quotas ask for have
// passed that aren't found, carried or unreachable.
pub spec fn has_passed_own_quotas(ledger: Ledger, roster: Roster) -> Bool {
  every group in roster.groups {
    (every weld in group.welds { ledger.verdicts(weld).last() == :passed })
      or meets_all(roster.rules.quotas, group, countable_passes_in(ledger, group))
  }
}

spec fn countable_passes_in(ledger: Ledger, group: Group) -> Int {
  group.welds.count(weld => is_countable(ledger, weld) and ledger.verdicts(weld).last() == :passed)
}

pub spec fn sampled_in(ledger: Ledger, roster: Roster, group: Group) -> Int {
  group.welds.count(weld => is_sample(ledger, roster, weld))
}

spec fn is_sample(ledger: Ledger, roster: Roster, weld: Str) -> Bool {
  ledger.was_drawn(weld) and not ledger.is_unreachable(weld) and not is_extra(ledger, roster, weld)
}

spec fn is_extra(ledger: Ledger, roster: Roster, weld: Str) -> Bool {
  ledger.carried_at(weld) is not none
    or (ledger.drawn_after(weld) is some(rejected) and roster.welds.has(rejected))
}

// Draws up to `wanted` of the lot's welds by one welder or procedure, to pay another lot's debt.
// Returns how many it drew.
pub fn carry(
  edit ledger: Ledger,
  roster: Roster,
  scope: Scope,
  name: Str,
  wanted: Size,
  escalation: Escalation,
) -> Size {
  proved require ledger.was_rejected(escalation.rejected)
  claim only_chooses(old ledger, ledger)
  claim draws_in_turn(old ledger, ledger, roster)
  claim result <= wanted and ledger.histories.size == (old ledger).histories.size + result
  claim if result == 0 { identical(ledger, old ledger) }
  claim result == wanted or not has_unchosen(ledger, roster, scope, name)
  claim draws_after(old ledger, ledger, escalation.rejected)
  claim every weld, history in ledger.histories {
    (old ledger).is_chosen(weld) or history.reason?.escalation == escalation
  }

  claim every weld, _ in ledger.histories {
    (old ledger).is_chosen(weld) or lists(roster, scope, name, weld)
  }

  var drawn = 0
  for at, group in roster.groups {
    invariant only_chooses(old ledger, ledger)
    invariant draws_in_turn(old ledger, ledger, roster)
    invariant 0 <= drawn <= wanted and ledger.histories.size == (old ledger).histories.size + drawn
    invariant if drawn == 0 { identical(ledger, old ledger) }
    invariant draws_after(old ledger, ledger, escalation.rejected)
    invariant every weld, history in ledger.histories {
      (old ledger).is_chosen(weld) or history.reason?.escalation == escalation
    }

    invariant every weld, _ in ledger.histories {
      (old ledger).is_chosen(weld) or lists(roster, scope, name, weld)
    }

    invariant drawn == wanted or every done in roster.groups[..at] {
      if done.scope == scope and done.name == name {
        every weld in done.welds { ledger.is_chosen(weld) }
      }
    }

    if group.scope != scope or group.name != name { continue }

    spec before = ledger
    reason = Reason { lot: roster.name, scope, group: name, escalation }
    drawn += draw(edit ledger, group, wanted - drawn, reason)
    prove drawn == wanted or every weld in group.welds { ledger.is_chosen(weld) }
    proof causes_join(old ledger, before, ledger, escalation.rejected)
    proof group_draws_in_turn(old ledger, before, ledger, roster, at, reason)
  }

  drawn
}

// The lot lists the weld under this welder or procedure.
pub spec fn lists(roster: Roster, scope: Scope, name: Str, weld: Str) -> Bool {
  any group in roster.groups {
    group.scope == scope and group.name == name and group.welds.has(weld)
  }
}

// The lot lists a weld that isn't chosen under this welder or procedure.
pub spec fn has_unchosen(ledger: Ledger, roster: Roster, scope: Scope, name: Str) -> Bool {
  opaque

  any group in roster.groups {
    group.scope == scope
      and group.name == name
      and any weld in group.welds { not ledger.is_chosen(weld) }
  }
}

// Each weld that's newly chosen was drawn for this rejection.
pub spec fn draws_after(before: Ledger, after: Ledger, rejected: Str) -> Bool {
  opaque

  every weld, _ in after.histories {
    before.is_chosen(weld) or after.drawn_after(weld) == rejected
  }
}

// Each weld that's newly chosen was drawn for a quota.
pub spec fn draws_samples(before: Ledger, after: Ledger) -> Bool {
  every weld, _ in after.histories { before.is_chosen(weld) or after.drawn_after(weld) is none }
}

// Each weld that's newly chosen was drawn in turn from one of this lot's groups.
pub spec fn draws_in_turn(before: Ledger, after: Ledger, roster: Roster) -> Bool {
  opaque

  every weld, _ in after.histories { before.is_chosen(weld) or is_in_turn(after, roster, weld) }
}

// The weld's reason names this lot, and one of its groups in which the weld's turn has come.
pub spec fn is_in_turn(ledger: Ledger, roster: Roster, weld: Str) -> Bool {
  opaque

  ledger.histories.get(weld)?.reason is some(reason)
    and reason.lot == roster.name
    and any group in roster.groups {
      group.scope == reason.scope and group.name == reason.group and has_turn(ledger, group, weld)
    }
}

// The group has the weld, and every weld that's ahead of it there is chosen.
pub spec fn has_turn(ledger: Ledger, group: Group, weld: Str) -> Bool {
  group.welds.position(weld) is some(place)
    and every ahead in group.welds.keys()[..place] { ledger.is_chosen(ahead) }
}

pub spec fn draws_from(before: Ledger, after: Ledger, group: Group, reason: Reason) -> Bool {
  opaque

  every weld, history in after.histories {
    before.is_chosen(weld) or (history.reason == reason and has_turn(after, group, weld))
  }
}

// Chooses the group's first `wanted` welds that aren't chosen yet, or as many as are left. Returns
// how many it chose.
pub fn draw(edit ledger: Ledger, group: Group, wanted: Int, reason: Reason) -> ignorable Size {
  proved require if reason.escalation is some(escalation) {
    ledger.was_rejected(escalation.rejected)
  }

  claim only_chooses(old ledger, ledger)
  claim every weld, history in ledger.histories {
    (old ledger).is_chosen(weld) or (group.welds.has(weld) and history.reason == reason)
  }

  claim draws_from(old ledger, ledger, group, reason)
  claim result == chosen_in(ledger, group) - chosen_in(old ledger, group)
  claim ledger.histories.size == (old ledger).histories.size + result
  claim if result == 0 { identical(ledger, old ledger) }
  claim chosen_in(ledger, group)
    == min(chosen_in(old ledger, group) + max(wanted, 0), group.welds.size)

  var drawn = 0
  for weld in group.welds {
    invariant only_chooses(old ledger, ledger)
    invariant every each, history in ledger.histories {
      (old ledger).is_chosen(each) or (group.welds.has(each) and history.reason == reason)
    }

    invariant every each in group.welds { _rest.has(each) or ledger.is_chosen(each) }
    invariant draws_from(old ledger, ledger, group, reason)
    invariant 0 <= drawn <= max(wanted, 0)
    invariant ledger.histories.size == (old ledger).histories.size + drawn
    invariant if drawn == 0 { identical(ledger, old ledger) }
    invariant chosen_in(ledger, group) == chosen_in(old ledger, group) + drawn

    if drawn >= wanted { break }
    if ledger.is_chosen(weld) { continue }

    spec before = ledger
    prove has_turn(ledger, group, weld)
    ledger.choose(weld, reason)
    proof count_differs_at(
      group.welds.keys(),
      group.welds.position(weld) else 0,
      each => before.is_chosen(each),
      each => ledger.is_chosen(each),
    )
    drawn += 1
  }

  drawn
}
