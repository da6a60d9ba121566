// Widens a lot's sample after a rejection, as its escalation steps say.

part proofs/steps

import ./draws
import ./ledger { Escalation, Ledger, Reason, keeps, only_chooses, replaces_nothing }
import ./lots { Group, Roster }
import ./quotas
import ./rules { Extent, Scope, Step }

// Widens a new lot for each of its welds that has been rejected already.
pub fn widen_new_lot(edit ledger: Ledger, roster: Roster) {
  claim only_chooses(old ledger, ledger)
  claim draws.draws_in_turn(old ledger, ledger, roster)
  claim every weld in roster.welds {
    if ledger.was_rejected(weld) { is_widened(ledger, roster, weld) }
  }

  for weld in roster.welds {
    invariant only_chooses(old ledger, ledger)
    invariant draws.draws_in_turn(old ledger, ledger, roster)
    invariant every done in roster.welds {
      if not _rest.has(done) and ledger.was_rejected(done) { is_widened(ledger, roster, done) }
    }

    spec before = ledger
    if ledger.was_rejected(weld) { widen(edit ledger, roster, weld) }
    proof draws.choices_join(old ledger, before, ledger)
    proof draws.turns_join(old ledger, before, ledger, roster)
    proof all_stay_widened(before, ledger)
  }
}

// Applies the lot's next step to each group that has the rejected weld. Only welds that were drawn
// for this very rejection count toward it, which another group or lot may have done already.
pub fn widen(edit ledger: Ledger, roster: Roster, rejected: Str) {
  proved require ledger.was_rejected(rejected)
  claim only_chooses(old ledger, ledger)
  claim is_widened(ledger, roster, rejected)
  claim draws.draws_in_turn(old ledger, ledger, roster)
  claim draws.draws_after(old ledger, ledger, rejected)

  position = step_after(ledger, roster, rejected)
  step = roster.rules.steps[position]
  escalation = Escalation { rejected, step: position }

  for at, group in roster.groups {
    invariant only_chooses(old ledger, ledger)
    invariant draws.draws_in_turn(old ledger, ledger, roster)
    invariant draws.draws_after(old ledger, ledger, rejected)
    invariant every done in roster.groups[..at] { follows_step(ledger, done, step, rejected) }

    if group.scope != step.scope or not group.welds.has(rejected) { continue }

    spec before = ledger
    reason = Reason { lot: roster.name, scope: group.scope, group: group.name, escalation }
    widen_group(edit ledger, group, step.extent, rejected, reason)
    proof draws.causes_join(old ledger, before, ledger, rejected)
    proof draws.group_draws_in_turn(old ledger, before, ledger, roster, at, reason)
    prove every done in roster.groups[..at] { follows_step(ledger, done, step, rejected) } by {
      step_stays_followed(before, ledger, done, step, rejected)
    }
  }

  proof chain_stays(old ledger, ledger, roster, rejected, roster.rules.steps.size - 1)
}

fn widen_group(edit ledger: Ledger, group: Group, extent: Extent, rejected: Str, reason: Reason) {
  proved require ledger.was_rejected(rejected) and reason.escalation?.rejected == rejected
  claim only_chooses(old ledger, ledger)
  claim reaches(ledger, group, extent, rejected)
  claim draws.draws_after(old ledger, ledger, rejected)
  claim draws.draws_from(old ledger, ledger, group, reason)

  wanted = match extent {
    :more(count) => count - group.welds.count(weld => ledger.counts_toward(weld, rejected))
    :all => group.welds.size
  }

  draws.draw(edit ledger, group, wanted, reason)
  proof counts_grow_alike(old ledger, ledger, group.welds.keys(), rejected)
}

// Returns the position of the step that follows a weld's rejection. It goes up by one for each
// earlier rejection in this lot that led, one to the next, to the weld being drawn. If one of
// those welds was carried, it goes on from the step that drew it.
pub fn step_after(ledger: Ledger, roster: Roster, rejected: Str) -> Size {
  spec last = roster.rules.steps.size - 1
  claim result == chain_length(ledger, roster, rejected, last)

  var position = 0, weld = rejected
  while position < roster.rules.steps.size - 1 {
    invariant position + chain_length(ledger, roster, weld, last - position)
      == chain_length(ledger, roster, rejected, last)

    if ledger.carried_at(weld) is some(step) {
      return min(position + step + 1, roster.rules.steps.size - 1)
    }

    weld = draws.cause_in(ledger, roster, weld) else break
    position += 1
  }

  position
}

// How many rejections in this lot led to the weld being drawn, up to `most`. A carried weld brings
// its count with it.
pub spec fn chain_length(ledger: Ledger, roster: Roster, weld: Str, most: Int) -> Int {
  decreases most

  if most > 0 and ledger.carried_at(weld) is some(step) {
    min(step + 1, most)
  } else if most > 0 and ledger.drawn_after(weld) is some(earlier) and roster.welds.has(earlier) {
    1 + chain_length(ledger, roster, earlier, most - 1)
  } else {
    0
  }
}

// The step that follows this rejection has been taken in each related group.
pub spec fn is_widened(ledger: Ledger, roster: Roster, rejected: Str) -> Bool {
  steps = roster.rules.steps
  steps.get(chain_length(ledger, roster, rejected, steps.size - 1)) is some(step)
    and every group in roster.groups { follows_step(ledger, group, step, rejected) }
}

spec fn follows_step(ledger: Ledger, group: Group, step: Step, rejected: Str) -> Bool {
  if group.scope == step.scope and group.welds.has(rejected) {
    reaches(ledger, group, step.extent, rejected)
  }
}

// Either the whole group is chosen, or enough of it was drawn for this very rejection and isn't
// unreachable.
spec fn reaches(ledger: Ledger, group: Group, extent: Extent, rejected: Str) -> Bool {
  (every weld in group.welds { ledger.is_chosen(weld) })
    or (extent is :more(count)
      and group.welds.count(weld => ledger.counts_toward(weld, rejected)) >= count)
}

// Each related group has the welds that the step asks for on top of those that its quotas ask for,
// not counting any that were found or are unreachable, or else the whole group is chosen.
pub spec fn is_widened_past_quotas(ledger: Ledger, roster: Roster, rejected: Str) -> Bool {
  steps = roster.rules.steps
  steps.get(chain_length(ledger, roster, rejected, steps.size - 1)) is some(step)
    and every group in roster.groups {
      if group.scope == step.scope and group.welds.has(rejected) {
        draws.chosen_in(ledger, group) == group.welds.size
          or (step.extent is :more(count)
            and quotas.count_meets_quotas(
              roster.rules.quotas,
              group,
              drawn_in(ledger, group) - count,
            ))
      }
    }
}

spec fn drawn_in(ledger: Ledger, group: Group) -> Int {
  group.welds.count(weld => ledger.was_drawn(weld) and not ledger.is_unreachable(weld))
}

// It goes by the rejections and not by what they drew, since a step may have found its whole group
// chosen already.
pub fn is_demanded_by_lot(ledger: Ledger, roster: Roster, weld: Str) -> Bool {
  claim result == lot_demands(ledger, roster, weld)

  roster.welds.has(weld) and roster.groups.any(group => {
    group.welds.has(weld)
      and group.welds.any(each => step_asks_for_all(ledger, roster, each, group.scope))
  })
}

// Says whether the weld stands rejected, and the lot's step for it asks for all of this scope.
fn step_asks_for_all(ledger: Ledger, roster: Roster, weld: Str, scope: Scope) -> Bool {
  if not ledger.was_rejected(weld) { return false }

  step = roster.rules.steps[step_after(ledger, roster, weld)]
  step.scope == scope and step.extent is :all
}

// A step of the lot has asked for all of a group that has the weld.
pub spec fn lot_demands(ledger: Ledger, roster: Roster, weld: Str) -> Bool {
  opaque

  roster.welds.has(weld) and any group in roster.groups {
    group.welds.has(weld) and is_group_demanded(ledger, roster, group)
  }
}

// One of the group's welds stands rejected, and the lot's step for it asks for the whole group.
pub spec fn is_group_demanded(ledger: Ledger, roster: Roster, group: Group) -> Bool {
  steps = roster.rules.steps
  any rejected in group.welds {
    ledger.was_rejected(rejected)
      and steps.get(chain_length(ledger, roster, rejected, steps.size - 1)) is some(step)
      and step.scope == group.scope
      and step.extent is :all
  }
}
