// Decides which welds to choose.

import ./ledger { Ledger, Reason }
import ./lots { Group, Roster }

// Chooses what the lot's quotas still lack. A weld that's already chosen counts toward every quota
// that covers it, whichever lot or group it was chosen for.
pub fn meet_quotas(edit ledger: Ledger, roster: Roster) {
  for group in roster.groups {
    for quota in roster.rules.quotas {
      if quota.scope != group.scope { continue }

      counted = group.welds.count(weld => ledger.is_chosen(weld))
      reason = Reason { lot: roster.name, scope: group.scope, group: group.name }
      draw(edit ledger, group, quota.sample_size(group.welds.size) - counted, reason)
    }
  }
}

// Chooses the group's first `wanted` welds that aren't chosen yet, or as many as are left.
fn draw(edit ledger: Ledger, group: Group, wanted: Int, reason: Reason) {
  var drawn = 0
  for weld in group.welds {
    if drawn >= wanted { break }
    if ledger.is_chosen(weld) { continue }

    ledger.choose(weld, reason)
    drawn += 1
  }
}
