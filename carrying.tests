// The extra welds that a lot can't supply.

import ./lots { Lot, Work }
import ./samples { lot_by, lot_of, numbered }
import ./welds { Plan }

// Marks the first two steps, as `records lots PLAN REGISTER carry` does.
fn marked(take lot: Lot) -> Lot {
  for edit step in lot.rules.steps[..2] { step.carries = true }
  lot
}

fn anns(name: Str, first: u16, last: u16) -> Lot { lot_by("Ann", name, numbered(first, last)) }

fn shared(name: Str, welds: [Text], welders: [Work]) -> Lot {
  lot_of(name, welds, welders, [Work { name: "WPS-1", welds }])
}

fn days() -> List<Lot> {
  [anns("D1", 1, 4), anns("D2", 5, 5), anns("D3", 6, 7), anns("D4", 8, 13)]
}

fn plan_of(lots: [Lot]) -> Plan {
  var plan = Plan.new(7)
  for lot in lots { plan.add_lot(lot) }
  plan
}

fn Plan.chosen(self) -> List<Text> { @choices().map(choice => choice.weld) }

// Steps are counted from 1, as in the report.
fn Plan.owing(self) -> List<Text> {
  @debts().map(debt => {
    "{debt.size}: {debt.lot}, {debt.group}, step {debt.step + 1} after {debt.rejected}"
  })
}

fn Plan.repair_day_two(edit self) {
  @record("W4", 0, :passed)
  @record("W5", 0, :rejected)
  @record("W5", 1, :passed)
}

fn plan_in_debt() -> Plan {
  var plan = plan_of(days()[..2].map(marked))
  plan.repair_day_two()
  plan
}

test "a marked step that runs out leaves a debt, which holds no lot" {
  plan = Plan.resume(plan_in_debt().save())
  expect plan.chosen() == ["W4", "W5"] and plan.outstanding().is_empty()
  expect plan.owing() == ["2: D2, Ann, step 1 after W5"]
  expect plan.accepted_lots() == ["D1", "D2"]
}

test "an unmarked step leaves no debt, and can't be marked later" {
  var plan = plan_of(days()[..2])
  plan.repair_day_two()
  expect plan.choices() == plan_in_debt().choices() and plan.accepted_lots() == ["D1", "D2"]
  expect plan.debts().is_empty()
  expect plan.add_lot(marked(days()[1])) fails :changed
}

fn plan_with_two_debtors() -> Plan {
  both = ["Ann", "Bo"].map(name => Work { name, welds: ["W1"] })
  var plan = plan_of([marked(shared("T1", ["W1"], both))])
  plan.record("W1", 0, :rejected)
  plan
}

test "a shared weld's rejection leaves a debt for each welder" {
  expect plan_with_two_debtors().owing()
    == ["2: T1, Ann, step 1 after W1", "2: T1, Bo, step 1 after W1"]
}

test "a weld that other lots drew for the rejection counts once toward its debt" {
  var plan = plan_of([anns("early", 4, 5), marked(anns("D2", 5, 5)), anns("late", 4, 5)])
  plan.record("W5", 0, :rejected)
  expect plan.owing() == ["1: D2, Ann, step 1 after W5"]

  plan.add_lot(anns("week", 1, 5))
  expect plan.debts().is_empty()
}

test "a lot that's added after a rejection runs up its own debt" {
  var plan = plan_in_debt()
  plan.add_lot(marked(anns("again", 5, 5)))
  expect plan.owing() == ["2: D2, Ann, step 1 after W5", "2: again, Ann, step 1 after W5"]
}
