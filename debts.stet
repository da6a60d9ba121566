// Keeps track of the extra welds that a lot couldn't supply.

import ./draws
import ./ledger { Ledger }
import ./lots { Group, Roster }
import ./rules { Scope }

// After the weld `rejected`, a step of `lot` that carries `asked` for more welds of the welder or
// the procedure that `group` names. `size` of them are still lacking. `step` is a position, from 0.
pub data Debt {
  size: Size,
  lot: Text,
  scope: Scope,
  group: Text,
  step: Size,
  rejected: Text,
  asked: u32,
}

// Returns a debt for each group that fell short when the lot was widened, if its step carries.
// Other lots may have supplied the rest, so these have yet to be recounted.
pub fn run_up(ledger: Ledger, lot: Str, roster: Roster, rejected: Str) -> List<Debt> {
  position = draws.step_after(ledger, roster, rejected)
  step = roster.rules.steps[position]
  if not step.carries { return [] }
  :more(asked) = step.extent else return []

  var debts = List<Debt>()
  for group in roster.groups {
    if group.scope != step.scope or not group.welds.has(rejected) { continue }

    size = asked - group.welds.count(weld => ledger.drawn_after(weld) == rejected)
    if size > 0 {
      debts.push(Debt {
        size,
        lot,
        scope: group.scope,
        group: group.name,
        step: position,
        rejected,
        asked,
      })
    }
  }

  debts
}

// Brings the debts of these rejected welds up to date, and drops those that are paid.
pub fn recount(
  edit debts: List<Debt>,
  ledger: Ledger,
  rosters: Map<Text, Roster>,
  rejected: Set<Text>,
) {
  for edit debt in debts {
    if rejected.has(debt.rejected) { debt.size = debt.lacking(ledger, rosters) }
  }

  debts.retain(debt => debt.size > 0)
}

// Returns the rejected welds whose debts a new lot may change: those that it has, and those that
// its welds were drawn for.
pub fn rejections_in(ledger: Ledger, roster: Roster) -> Set<Text> {
  var rejected = Set<Text>()
  for weld in roster.welds {
    if ledger.was_rejected(weld) { rejected.add(weld) }
    if ledger.drawn_after(weld) is some(cause) { rejected.add(cause) }
  }

  rejected
}

// Works out the debt's size afresh. A weld that's in several lots counts once.
fn Debt.lacking(self, ledger: Ledger, rosters: Map<Text, Roster>) -> Size {
  var drawn = Set<Text>()
  for _, roster in rosters {
    for group in roster.groups {
      if not @is_for(group) { continue }

      for weld in group.welds {
        if ledger.drawn_after(weld) == @rejected { drawn.add(weld) }
      }
    }
  }

  max(@asked - drawn.size, 0)
}

fn Debt.is_for(self, group: Group) -> Bool { group.scope == @scope and group.name == @group }
