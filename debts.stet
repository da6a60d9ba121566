// Keeps track of the extra welds that a lot couldn't supply, and draws them from other lots.

part proofs/debts

import ./draws
import ./ledger { Escalation, Ledger, Reason, keeps, only_chooses, replaces, replaces_nothing }
import ./lots { Group, Roster }
import ./rules { Scope }
import ./steps

// After the weld `rejected`, a step of `lot` that carries `asked` for more welds of the welder or
// the procedure that `group` names. `size` of them are still lacking. `step` is a position, from 0.
pub data Debt {
  size: Size,
  lot: Text,
  scope: Scope,
  group: Text,
  step: Size,
  rejected: Text,
  asked: u32,
}

// The lots that were added before the owing lot, or those that were added after it.
pub type Side = earlier | later

// Why a look back is refused.
pub type BadLookBack = | not_rejected

BadLookBack is Shown {
  fn text(self) -> Text { "that weld's attempt 0 doesn't stand rejected" }
}

// Lists the debts of the lot that was just added and widened, and pays what that lot can. The other
// lots have already paid all that they can.
pub fn settle_lot(edit debts: List<Debt>, edit ledger: Ledger, rosters: Map<Text, Roster>) {
  proved require rosters.size > 0 and are_known(ledger, rosters, debts)
  claim are_known(ledger, rosters, debts) and only_draws(old ledger, ledger, rosters)
  claim if await_lot(old ledger, rosters, old debts) { are_settled(ledger, rosters, debts) }

  newest = rosters.size - 1
  roster = rosters.value_at(newest)
  for weld in roster.welds {
    invariant are_known(ledger, rosters, debts)
    invariant every debt in old debts { debts.has(debt) }
    invariant every debt in debts {
      (old debts).has(debt)
        or (is_called_for(ledger, rosters, debt) and debt.lot == rosters.key_at(newest))
    }

    invariant every debt: Debt {
      if is_short(ledger, rosters, debt) and debt.lot == rosters.key_at(newest) {
        _rest.has(debt.rejected) or is_listed(debts, debt)
      }
    }

    if ledger.was_rejected(weld) {
      debts.append(run_up(ledger, rosters, rosters.key_at(newest), weld))
    }
  }

  proof lot_is_listed(ledger, rosters, old debts, debts)
  if debts.is_empty() { return }

  for at, debt in debts {
    invariant only_draws(old ledger, ledger, rosters)
    invariant if roster.is_covered() { draws_within(old ledger, ledger, roster) }
    invariant every done in debts[..at] { is_paid_from(ledger, rosters, done, [newest]) }

    spec before = ledger
    if can_pay(ledger, roster, debt) { pay(edit ledger, rosters, debt, [newest]) }
    proof draws_join(old ledger, before, ledger, rosters)
    proof all_stay_paid_from(before, ledger, rosters, [newest])
  }

  proof lot_has_paid(old ledger, ledger, rosters, debts)
  recount(edit debts, ledger, rosters, rejections_in(ledger, roster))
}

// Lists the debts of the lots that a rejection has just widened, and pays them from later lots. A
// replacement widens them again, and then a debt that's still open keeps its place.
pub fn settle_rejection(
  edit debts: List<Debt>,
  edit ledger: Ledger,
  rosters: Map<Text, Roster>,
  rejected: Str,
  widened: [Text],
) {
  proved require ledger.was_rejected(rejected) and are_known(ledger, rosters, debts)
  proved require every lot in widened {
    rosters.get(lot) is some(roster) and roster.welds.has(rejected)
  }

  claim are_known(ledger, rosters, debts) and only_draws(old ledger, ledger, rosters)
  claim if await_rejection(old ledger, rosters, old debts, rejected)
      and every lot, roster in rosters { widened.has(lot) or not roster.welds.has(rejected) } {
    are_settled(ledger, rosters, debts)
  }

  for at, lot in widened {
    invariant every debt: Debt {
      if is_short(ledger, rosters, debt)
          and debt.rejected == rejected
          and widened[..at].has(debt.lot) {
        is_listed(debts, debt)
      }
    }

    list_new(edit debts, run_up(ledger, rosters, lot, rejected))
  }

  proof rejection_is_listed(ledger, rosters, old debts, debts, rejected)
  pay_all(edit debts, edit ledger, rosters, rejected, :later)
}

// Adds each of these debts that isn't listed yet.
fn list_new(edit debts: List<Debt>, owed: [Debt]) {
  claim every debt in old debts { debts.has(debt) }
  claim every debt in debts { (old debts).has(debt) or owed.has(debt) }
  claim every debt in owed { is_listed(debts, debt) }

  for debt in owed {
    if not debts.any(listed => listed.matches(debt)) { debts.push(debt) }
  }
}

// Pays a rejected weld's debts, oldest first, from the lots on one side of the lot that owes each.
pub fn pay_all(
  edit debts: List<Debt>,
  edit ledger: Ledger,
  rosters: Map<Text, Roster>,
  rejected: Str,
  side: Side,
) {
  proved require are_known(ledger, rosters, debts)
  claim are_known(ledger, rosters, debts) and only_draws(old ledger, ledger, rosters)
  claim draws.draws_after(old ledger, ledger, rejected)
  claim if ledger.histories.size == (old ledger).histories.size
      and are_settled(old ledger, rosters, old debts) {
    identical(ledger, old ledger) and identical(debts, old debts)
  }

  claim if await_payment(old ledger, rosters, old debts, rejected, side) {
    are_settled(ledger, rosters, debts)
  }

  claim every debt in debts {
    if debt.rejected == rejected { is_spent(ledger, rosters, debt, side) }
  }

  for at, debt in debts {
    invariant only_draws(old ledger, ledger, rosters)
    invariant draws.draws_after(old ledger, ledger, rejected)
    invariant ledger.histories.size > (old ledger).histories.size or identical(ledger, old ledger)
    invariant every done in debts[..at] {
      if done.rejected == rejected { is_paid_out(ledger, rosters, done, side) }
    }

    spec before = ledger
    if debt.rejected == rejected { pay(edit ledger, rosters, debt, places(rosters, debt, side)) }
    prove if debt.rejected == rejected { is_paid_out(ledger, rosters, debt, side) }
    proof draws_join(old ledger, before, ledger, rosters)
    proof draws.causes_join(old ledger, before, ledger, rejected)
    proof all_stay(before, ledger, rosters)
  }

  proof rejection_is_paid(old ledger, ledger, rosters, debts, rejected, side)
  recount(edit debts, ledger, rosters, Set<Text>.of([rejected]))
}

// Whatever a marked step still lacks is listed, with its true size, and nothing else is. No later
// lot could pay any of it.
pub spec fn are_settled(ledger: Ledger, rosters: Map<Text, Roster>, debts: [Debt]) -> Bool {
  opaque

  are_tracked(ledger, rosters, debts) and every debt in debts {
    is_current(ledger, rosters, debt) and is_spent(ledger, rosters, debt, :later)
  }
}

spec fn are_tracked(ledger: Ledger, rosters: Map<Text, Roster>, debts: [Debt]) -> Bool {
  (every debt in debts { is_called_for(ledger, rosters, debt) }) and every debt: Debt {
    if is_short(ledger, rosters, debt) { is_listed(debts, debt) }
  }
}

// The debt's lot has its rejected weld. The step that follows there is the debt's, is marked, and
// asks for that many welds of one of the rejected weld's welders or procedures.
pub spec fn is_called_for(ledger: Ledger, rosters: Map<Text, Roster>, debt: Debt) -> Bool {
  ledger.was_rejected(debt.rejected)
    and rosters.get(debt.lot) is some(roster)
    and roster.welds.has(debt.rejected)
    and draws.lists(roster, debt.scope, debt.group, debt.rejected)
    and debt.step == steps.chain_length(ledger, roster, debt.rejected, roster.rules.steps.size - 1)
    and roster.rules.steps.get(debt.step) is some(step)
    and step.carries
    and step.scope == debt.scope
    and step.extent == :more(debt.asked)
}

// How many of the welder's or the procedure's welds, in any lots, were drawn for the rejection and
// aren't unreachable.
pub spec fn paid(ledger: Ledger, rosters: Map<Text, Roster>, debt: Debt) -> Int {
  drawn_for(ledger, rosters, debt.scope, debt.group, debt.rejected)
}

spec fn drawn_for(
  ledger: Ledger,
  rosters: Map<Text, Roster>,
  scope: Scope,
  name: Str,
  rejected: Str,
) -> Int {
  opaque

  ledger.histories.keys()
    .count(weld => ledger.counts_toward(weld, rejected) and is_work_of(rosters, scope, name, weld))
}

spec fn is_work_of(rosters: Map<Text, Roster>, scope: Scope, name: Str, weld: Str) -> Bool {
  opaque

  any _, roster in rosters { draws.lists(roster, scope, name, weld) }
}

spec fn is_short(ledger: Ledger, rosters: Map<Text, Roster>, debt: Debt) -> Bool {
  is_called_for(ledger, rosters, debt) and paid(ledger, rosters, debt) < debt.asked
}

pub spec fn is_current(ledger: Ledger, rosters: Map<Text, Roster>, debt: Debt) -> Bool {
  debt.size > 0 and debt.size == debt.asked - paid(ledger, rosters, debt)
}

// It's among the debts, though perhaps with another size.
spec fn is_listed(debts: [Debt], debt: Debt) -> Bool {
  any each in debts { is_same(each, debt) }
}

spec fn is_same(first: Debt, second: Debt) -> Bool {
  first.lot == second.lot
    and first.scope == second.scope
    and first.group == second.group
    and first.step == second.step
    and first.rejected == second.rejected
    and first.asked == second.asked
}

// No lot on that side of the owing one has an unchosen weld that would pay the debt.
pub spec fn is_spent(ledger: Ledger, rosters: Map<Text, Roster>, debt: Debt, side: Side) -> Bool {
  every place in 0..rosters.size {
    if is_on(side, rosters, debt, place) {
      not draws.has_unchosen(ledger, rosters.value_at(place), debt.scope, debt.group)
    }
  }
}

spec fn is_on(side: Side, rosters: Map<Text, Roster>, debt: Debt, place: Int) -> Bool {
  rosters.position(debt.lot) is some(owing)
    and if side is :later { place > owing } else { place < owing }
}

// Each debt belongs to one of the lots, and follows a rejection.
pub spec fn are_known(ledger: Ledger, rosters: Map<Text, Roster>, debts: [Debt]) -> Bool {
  every debt in debts { rosters.has(debt.lot) and ledger.was_rejected(debt.rejected) }
}

// Nothing has changed, except that welds were drawn in turn from these lots, as carried ones.
pub spec fn only_draws(before: Ledger, after: Ledger, rosters: Map<Text, Roster>) -> Bool {
  only_chooses(before, after) and every weld, _ in after.histories {
    before.is_chosen(weld)
      or (after.carried_at(weld) is not none
        and any _, roster in rosters { draws.is_in_turn(after, roster, weld) })
  }
}

// Returns a debt for each group that fell short when the lot was widened, if its step carries.
// Other lots may have supplied the rest, so these have yet to be recounted.
fn run_up(ledger: Ledger, rosters: Map<Text, Roster>, lot: Str, rejected: Str) -> List<Debt> {
  proved require ledger.was_rejected(rejected)
  proved require rosters.has(lot) and rosters[lot].welds.has(rejected)
  claim every debt in result {
    debt.lot == lot and debt.rejected == rejected and is_called_for(ledger, rosters, debt)
  }

  claim every debt: Debt {
    if is_short(ledger, rosters, debt) and debt.lot == lot and debt.rejected == rejected {
      is_listed(result, debt)
    }
  }

  roster = rosters[lot]
  position = steps.step_after(ledger, roster, rejected)
  step = roster.rules.steps[position]
  if not step.carries { return [] }
  :more(asked) = step.extent else return []

  var debts = List<Debt>()
  proof groups_count_toward_debts(ledger, rosters, lot)
  for at, group in roster.groups {
    invariant every debt in debts {
      debt.lot == lot and debt.rejected == rejected and is_called_for(ledger, rosters, debt)
    }

    invariant every debt: Debt {
      if is_short(ledger, rosters, debt)
          and debt.lot == lot
          and debt.rejected == rejected
          and any done in roster.groups[..at] { debt.is_for(done) and done.welds.has(rejected) } {
        is_listed(debts, debt)
      }
    }

    if group.scope != step.scope or not group.welds.has(rejected) { continue }

    size = asked - group.welds.count(weld => ledger.counts_toward(weld, rejected))
    if size > 0 {
      debts.push(Debt {
        size,
        lot,
        scope: group.scope,
        group: group.name,
        step: position,
        rejected,
        asked,
      })
    }
  }

  debts
}

// Says whether the lot has an unchosen weld that would pay the debt.
fn can_pay(ledger: Ledger, roster: Roster, debt: Debt) -> Bool {
  claim result == draws.has_unchosen(ledger, roster, debt.scope, debt.group)

  roster.groups.any(
    group => debt.is_for(group) and group.welds.any(weld => not ledger.is_chosen(weld))
  )
}

// Draws what the debt lacks from the lots at these positions, one after another. It doesn't go by
// the debt's `size`, since a weld that has just paid another debt may have paid this one too.
fn pay(edit ledger: Ledger, rosters: Map<Text, Roster>, debt: Debt, from: [Size]) {
  proved require ledger.was_rejected(debt.rejected)
  proved require every place in from { place < rosters.size }
  claim only_draws(old ledger, ledger, rosters)
    and draws.draws_after(old ledger, ledger, debt.rejected)
  claim is_paid_from(ledger, rosters, debt, from)
  claim ledger.histories.size > (old ledger).histories.size or identical(ledger, old ledger)
  claim every weld, _ in ledger.histories {
    (old ledger).is_chosen(weld) or any place in from {
      draws.lists(rosters.value_at(place), debt.scope, debt.group, weld)
    }
  }

  escalation = Escalation { rejected: debt.rejected, step: debt.step, carried_from: debt.lot }
  var lacking = debt.lacking(ledger, rosters)
  for at, place in from {
    invariant only_draws(old ledger, ledger, rosters)
    invariant draws.draws_after(old ledger, ledger, debt.rejected)
    invariant lacking == max(debt.asked - paid(ledger, rosters, debt), 0)
    invariant is_paid_from(ledger, rosters, debt, from[..at])
    invariant ledger.histories.size > (old ledger).histories.size or identical(ledger, old ledger)
    invariant every weld, _ in ledger.histories {
      (old ledger).is_chosen(weld) or any each in from {
        draws.lists(rosters.value_at(each), debt.scope, debt.group, weld)
      }
    }

    if lacking == 0 { break }

    spec before = ledger
    roster = rosters.value_at(place)
    lacking -= carry(edit ledger, roster, debt.scope, debt.group, lacking, escalation)
    proof each_draw_pays(before, ledger, rosters, debt, place)
    proof all_stay_paid_from(before, ledger, rosters, from[..at])
    proof draws.causes_join(old ledger, before, ledger, debt.rejected)
    proof draws_join(old ledger, before, ledger, rosters)
  }
}

// Draws up to `wanted` of the lot's welds by one welder or procedure, to pay another lot's debt.
// Returns how many it drew.
pub fn carry(
  edit ledger: Ledger,
  roster: Roster,
  scope: Scope,
  name: Str,
  wanted: Size,
  escalation: Escalation,
) -> Size {
  proved require ledger.was_rejected(escalation.rejected)
  claim only_chooses(old ledger, ledger)
  claim draws.draws_in_turn(old ledger, ledger, roster)
  claim result <= wanted and ledger.histories.size == (old ledger).histories.size + result
  claim if result == 0 { identical(ledger, old ledger) }
  claim result == wanted or not draws.has_unchosen(ledger, roster, scope, name)
  claim draws.draws_after(old ledger, ledger, escalation.rejected)
  claim every weld, history in ledger.histories {
    (old ledger).is_chosen(weld) or history.reason?.escalation == escalation
  }

  claim every weld, _ in ledger.histories {
    (old ledger).is_chosen(weld) or draws.lists(roster, scope, name, weld)
  }

  var drawn = 0
  for at, group in roster.groups {
    invariant only_chooses(old ledger, ledger)
    invariant draws.draws_in_turn(old ledger, ledger, roster)
    invariant 0 <= drawn <= wanted and ledger.histories.size == (old ledger).histories.size + drawn
    invariant if drawn == 0 { identical(ledger, old ledger) }
    invariant draws.draws_after(old ledger, ledger, escalation.rejected)
    invariant every weld, history in ledger.histories {
      (old ledger).is_chosen(weld) or history.reason?.escalation == escalation
    }

    invariant every weld, _ in ledger.histories {
      (old ledger).is_chosen(weld) or draws.lists(roster, scope, name, weld)
    }

    invariant drawn == wanted or every done in roster.groups[..at] {
      if done.scope == scope and done.name == name {
        every weld in done.welds { ledger.is_chosen(weld) }
      }
    }

    if group.scope != scope or group.name != name { continue }

    spec before = ledger
    reason = Reason { lot: roster.name, scope, group: name, escalation }
    drawn += draws.draw(edit ledger, group, wanted - drawn, reason)
    prove drawn == wanted or every weld in group.welds { ledger.is_chosen(weld) }
    proof draws.causes_join(old ledger, before, ledger, escalation.rejected)
    proof draws.group_draws_in_turn(old ledger, before, ledger, roster, at, reason)
  }

  drawn
}

// Returns the positions of the lots on that side of the owing one, nearest first.
fn places(rosters: Map<Text, Roster>, debt: Debt, side: Side) -> List<Size> {
  proved require rosters.has(debt.lot)
  claim every place in result { place < rosters.size and is_on(side, rosters, debt, place) }
  claim every place in 0..rosters.size {
    if is_on(side, rosters, debt, place) {
      any each in result { each == place }
    }
  }

  owing = rosters.position(debt.lot) else panic("the owing lot is in the plan")
  found = match side {
    :earlier => List<Size>.filled_by(owing, at => owing - 1 - at)
    :later => List<Size>.filled_by(rosters.size - owing - 1, at => owing + 1 + at)
  }

  prove every place in 0..rosters.size {
    if is_on(side, rosters, debt, place) { found[(place - owing).abs() - 1] == place }
  }

  found
}

// Brings the debts of these rejected welds up to date, and drops those that are paid.
fn recount(
  edit debts: List<Debt>,
  ledger: Ledger,
  rosters: Map<Text, Roster>,
  rejected: Set<Text>,
) {
  claim if are_known(ledger, rosters, old debts) { are_known(ledger, rosters, debts) }
  claim if (old debts).all(debt => is_current(ledger, rosters, debt)) {
    identical(debts, old debts)
  }

  claim if await_recount(ledger, rosters, old debts, rejected) {
    are_settled(ledger, rosters, debts)
  }

  claim every debt in debts {
    if rejected.has(debt.rejected) {
      paid(ledger, rosters, debt) < debt.asked and is_listed(old debts, debt)
    }
  }

  for edit debt in debts {
    if rejected.has(debt.rejected) { debt.size = debt.lacking(ledger, rosters) }
  }

  spec recounted = debts
  debts.retain(debt => debt.size > 0)
  proof recount_settles(ledger, rosters, old debts, recounted, debts, rejected)
}

// Returns the rejected welds whose debts a new lot may change: those that it has, and those that
// its welds were drawn for.
fn rejections_in(ledger: Ledger, roster: Roster) -> Set<Text> {
  claim every weld: Text {
    if is_rejection_in(ledger, roster, weld) { result.has(weld) }
  }

  var rejected = Set<Text>()
  for weld in roster.welds {
    invariant every done in roster.welds {
      _rest.has(done)
        or ((if ledger.was_rejected(done) { rejected.has(done) })
          and if ledger.drawn_after(done) is some(cause) { rejected.has(cause) })
    }

    if ledger.was_rejected(weld) { rejected.add(weld) }
    if ledger.drawn_after(weld) is some(cause) { rejected.add(cause) }
  }

  rejected
}

// Works out the debt's size afresh. A weld that's in several lots counts once.
fn Debt.lacking(self, ledger: Ledger, rosters: Map<Text, Roster>) -> Size {
  claim result == max(@asked - paid(ledger, rosters, self), 0)

  var drawn = Set<Text>()
  for _, roster in rosters {
    invariant every weld in drawn { pays(ledger, rosters, self, weld) }
    invariant every name, done in rosters {
      _rest.has(name) or every group in done.groups { has_payers(drawn, ledger, group, self) }
    }

    spec earlier = drawn
    for at, group in roster.groups {
      invariant every weld in drawn { pays(ledger, rosters, self, weld) }
      invariant every weld in earlier { drawn.has(weld) }
      invariant every done in roster.groups[..at] { has_payers(drawn, ledger, done, self) }

      if not @is_for(group) { continue }

      spec before = drawn
      for weld in group.welds {
        invariant every each in drawn { pays(ledger, rosters, self, each) }
        invariant every each in before { drawn.has(each) }
        invariant every each in group.welds {
          _rest.has(each) or drawn.has(each) or not ledger.counts_toward(each, @rejected)
        }

        if ledger.counts_toward(weld, @rejected) { drawn.add(weld) }
      }
    }
  }

  proof payers_are_counted(ledger, rosters, self, drawn)
  max(@asked - drawn.size, 0)
}

fn Debt.is_for(self, group: Group) -> Bool { group.scope == @scope and group.name == @group }

// Says whether it's the other debt, though perhaps with another size.
fn Debt.matches(self, other: Debt) -> Bool {
  claim result == is_same(self, other)

  (@rejected[..], @lot[..], @scope, @group[..], @step, @asked)
    == (other.rejected[..], other.lot[..], other.scope, other.group[..], other.step, other.asked)
}
