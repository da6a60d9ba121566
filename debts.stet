// Keeps track of the extra welds that a lot couldn't supply, and draws them from other lots.

import ./draws
import ./ledger { Escalation, Ledger }
import ./lots { Group, Roster }
import ./rules { Scope }

// After the weld `rejected`, a step of `lot` that carries `asked` for more welds of the welder or
// the procedure that `group` names. `size` of them are still lacking. `step` is a position, from 0.
pub data Debt {
  size: Size,
  lot: Text,
  scope: Scope,
  group: Text,
  step: Size,
  rejected: Text,
  asked: u32,
}

// The lots that were added before the owing lot, or those that were added after it.
pub type Side = earlier | later

// Why a look back is refused.
pub type BadLookBack = | not_rejected

BadLookBack is Shown {
  fn text(self) -> Text { "that weld's attempt 0 doesn't stand rejected" }
}

// Lists the debts of the lot that was just added and widened, and pays what that lot can. The other
// lots have already paid all that they can.
pub fn settle_lot(edit debts: List<Debt>, edit ledger: Ledger, rosters: Map<Text, Roster>) {
  proved require rosters.size > 0 and are_known(ledger, rosters, debts)

  newest = rosters.size - 1
  roster = rosters.value_at(newest)
  for weld in roster.welds {
    if ledger.was_rejected(weld) {
      debts.append(run_up(ledger, rosters, rosters.key_at(newest), weld))
    }
  }

  if debts.is_empty() { return }

  for debt in debts {
    if can_pay(ledger, roster, debt) { pay(edit ledger, rosters, debt, [newest]) }
  }

  recount(edit debts, ledger, rosters, rejections_in(ledger, roster))
}

// Lists the debts of the lots that a rejection has just widened, and pays them from later lots.
pub fn settle_rejection(
  edit debts: List<Debt>,
  edit ledger: Ledger,
  rosters: Map<Text, Roster>,
  rejected: Str,
  widened: [Text],
) {
  proved require ledger.was_rejected(rejected) and are_known(ledger, rosters, debts)
  proved require every lot in widened {
    rosters.get(lot) is some(roster) and roster.welds.has(rejected)
  }

  for lot in widened { debts.append(run_up(ledger, rosters, lot, rejected)) }
  pay_all(edit debts, edit ledger, rosters, rejected, :later)
}

// Pays a rejected weld's debts, oldest first, from the lots on one side of the lot that owes each.
pub fn pay_all(
  edit debts: List<Debt>,
  edit ledger: Ledger,
  rosters: Map<Text, Roster>,
  rejected: Str,
  side: Side,
) {
  proved require are_known(ledger, rosters, debts)

  for debt in debts {
    if debt.rejected == rejected { pay(edit ledger, rosters, debt, places(rosters, debt, side)) }
  }

  recount(edit debts, ledger, rosters, Set<Text>.of([rejected]))
}

// Each debt belongs to one of the lots, and follows a rejection.
pub spec fn are_known(ledger: Ledger, rosters: Map<Text, Roster>, debts: [Debt]) -> Bool {
  every debt in debts { rosters.has(debt.lot) and ledger.was_rejected(debt.rejected) }
}

// Returns a debt for each group that fell short when the lot was widened, if its step carries.
// Other lots may have supplied the rest, so these have yet to be recounted.
fn run_up(ledger: Ledger, rosters: Map<Text, Roster>, lot: Str, rejected: Str) -> List<Debt> {
  proved require ledger.was_rejected(rejected)
  proved require rosters.has(lot) and rosters[lot].welds.has(rejected)

  roster = rosters[lot]
  position = draws.step_after(ledger, roster, rejected)
  step = roster.rules.steps[position]
  if not step.carries { return [] }
  :more(asked) = step.extent else return []

  var debts = List<Debt>()
  for group in roster.groups {
    if group.scope != step.scope or not group.welds.has(rejected) { continue }

    size = asked - group.welds.count(weld => ledger.drawn_after(weld) == rejected)
    if size > 0 {
      debts.push(Debt {
        size,
        lot,
        scope: group.scope,
        group: group.name,
        step: position,
        rejected,
        asked,
      })
    }
  }

  debts
}

// Says whether the lot has an unchosen weld that would pay the debt.
fn can_pay(ledger: Ledger, roster: Roster, debt: Debt) -> Bool {
  roster.groups.any(
    group => debt.is_for(group) and group.welds.any(weld => not ledger.is_chosen(weld))
  )
}

// Draws what the debt lacks from the lots at these positions, one after another. It doesn't go by
// the debt's `size`, since a weld that has just paid another debt may have paid this one too.
fn pay(edit ledger: Ledger, rosters: Map<Text, Roster>, debt: Debt, from: [Size]) {
  proved require ledger.was_rejected(debt.rejected)
  proved require every place in from { place < rosters.size }

  escalation = Escalation { rejected: debt.rejected, step: debt.step, carried_from: debt.lot }
  var lacking = debt.lacking(ledger, rosters)
  for place in from {
    if lacking == 0 { break }

    roster = rosters.value_at(place)
    lacking -= draws.carry(edit ledger, roster, debt.scope, debt.group, lacking, escalation)
  }
}

// Returns the positions of the lots on that side of the owing one, nearest first.
fn places(rosters: Map<Text, Roster>, debt: Debt, side: Side) -> List<Size> {
  proved require rosters.has(debt.lot)

  owing = rosters.position(debt.lot) else panic("the owing lot is in the plan")
  match side {
    :earlier => List<Size>.filled_by(owing, at => owing - 1 - at)
    :later => List<Size>.filled_by(rosters.size - owing - 1, at => owing + 1 + at)
  }
}

// Brings the debts of these rejected welds up to date, and drops those that are paid.
fn recount(
  edit debts: List<Debt>,
  ledger: Ledger,
  rosters: Map<Text, Roster>,
  rejected: Set<Text>,
) {
  for edit debt in debts {
    if rejected.has(debt.rejected) { debt.size = debt.lacking(ledger, rosters) }
  }

  debts.retain(debt => debt.size > 0)
}

// Returns the rejected welds whose debts a new lot may change: those that it has, and those that
// its welds were drawn for.
fn rejections_in(ledger: Ledger, roster: Roster) -> Set<Text> {
  var rejected = Set<Text>()
  for weld in roster.welds {
    if ledger.was_rejected(weld) { rejected.add(weld) }
    if ledger.drawn_after(weld) is some(cause) { rejected.add(cause) }
  }

  rejected
}

// Works out the debt's size afresh. A weld that's in several lots counts once.
fn Debt.lacking(self, ledger: Ledger, rosters: Map<Text, Roster>) -> Size {
  var drawn = Set<Text>()
  for _, roster in rosters {
    for group in roster.groups {
      if not @is_for(group) { continue }

      for weld in group.welds {
        if ledger.drawn_after(weld) == @rejected { drawn.add(weld) }
      }
    }
  }

  max(@asked - drawn.size, 0)
}

fn Debt.is_for(self, group: Group) -> Bool { group.scope == @scope and group.name == @group }
