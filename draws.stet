// Decides which welds to choose.

import ./ledger { Escalation, Ledger, Reason, only_chooses }
import ./lots { Group, Roster }

// Chooses what the lot's quotas still lack. A weld that's already chosen counts toward every quota
// that covers it, whichever lot or group it was chosen for.
pub fn meet_quotas(edit ledger: Ledger, roster: Roster) {
  claim only_chooses(old ledger, ledger)

  for group in roster.groups {
    invariant only_chooses(old ledger, ledger)

    for quota in roster.rules.quotas {
      invariant only_chooses(old ledger, ledger)

      if quota.scope != group.scope { continue }

      counted = group.welds.count(weld => ledger.is_chosen(weld))
      reason = Reason { lot: roster.name, scope: group.scope, group: group.name }
      draw(edit ledger, group, quota.sample_size(group.welds.size) - counted, reason)
    }
  }
}

// Applies the lot's next step to each group that has the rejected weld. Only welds that were drawn
// for this very rejection count toward it, which another group or lot may have done already.
pub fn widen(edit ledger: Ledger, roster: Roster, rejected: Str) {
  claim only_chooses(old ledger, ledger)

  position = step_after(ledger, roster, rejected)
  step = roster.rules.steps[position]
  escalation = Escalation { rejected, step: position }

  for group in roster.groups {
    invariant only_chooses(old ledger, ledger)

    if group.scope != step.scope or not group.welds.has(rejected) { continue }

    wanted = match step.extent {
      :more(count) => count - group.welds.count(weld => ledger.drawn_after(weld) == rejected)
      :all => group.welds.size
    }

    reason = Reason { lot: roster.name, scope: group.scope, group: group.name, escalation }
    draw(edit ledger, group, wanted, reason)
  }
}

// Returns the position of the step that follows a weld's rejection. It goes up by one for each
// earlier rejection in this lot that led, one to the next, to the weld being drawn.
fn step_after(ledger: Ledger, roster: Roster, rejected: Str) -> Size {
  var position = 0, weld = rejected
  while position < roster.rules.steps.size - 1 {
    earlier = ledger.drawn_after(weld) else break
    if not roster.welds.has(earlier) { break }

    position += 1
    weld = earlier
  }

  position
}

// Chooses the group's first `wanted` welds that aren't chosen yet, or as many as are left.
fn draw(edit ledger: Ledger, group: Group, wanted: Int, reason: Reason) {
  claim only_chooses(old ledger, ledger)

  var drawn = 0
  for weld in group.welds {
    invariant only_chooses(old ledger, ledger)

    if drawn >= wanted { break }
    if ledger.is_chosen(weld) { continue }

    ledger.choose(weld, reason)
    drawn += 1
  }
}
