// The extra welds that a lot can't supply.

import ./helpers { chosen, owing, reasons }
import ./lots { Lot, Work }
import ./rules { Step }
import ./samples {
  anns, days, lot_by, marked, more, numbered, plan_in_debt, plan_of, plan_paid_up, repair_day_two,
  shared,
}
import ./welds { Plan }

test "a marked step that runs out leaves a debt, which holds no lot" {
  plan = Plan.resume(plan_in_debt().save())
  expect chosen(plan) == ["W4", "W5"] and plan.outstanding().is_empty()
  expect owing(plan) == ["2: D2, Ann, step 1 after W5"]
  expect plan.accepted_lots() == ["D1", "D2"]
}

test "an unmarked step leaves no debt, and can't be marked later" {
  var plan = plan_of(days()[..2])
  repair_day_two(edit plan)
  expect plan.choices() == plan_in_debt().choices() and plan.accepted_lots() == ["D1", "D2"]
  expect plan.debts().is_empty()
  expect plan.add_lot(marked(days()[1])) fails :changed
}

fn plan_with_two_debtors() -> Plan {
  both = ["Ann", "Bo"].map(name => Work { name, welds: ["W1"] })
  var plan = plan_of([marked(shared("T1", ["W1"], both))])
  plan.record("W1", 0, :rejected)
  plan
}

test "a shared weld's rejection leaves a debt for each welder" {
  expect owing(plan_with_two_debtors())
    == ["2: T1, Ann, step 1 after W1", "2: T1, Bo, step 1 after W1"]
}

test "a weld that other lots drew for the rejection counts once toward its debt" {
  var plan = plan_of([anns("early", 4, 5), marked(anns("D2", 5, 5)), anns("late", 4, 5)])
  plan.record("W5", 0, :rejected)
  expect owing(plan) == ["1: D2, Ann, step 1 after W5"]

  plan.add_lot(anns("week", 1, 5))
  expect plan.debts().is_empty()
}

test "a lot that's added after a rejection runs up its own debt" {
  var plan = plan_in_debt()
  plan.add_lot(marked(anns("again", 5, 5)))
  expect owing(plan) == ["2: D2, Ann, step 1 after W5", "2: again, Ann, step 1 after W5"]
}

test "each later lot draws its own sample, and then pays what it can" {
  var plan = plan_in_debt()
  plan.add_lot(marked(days()[2]))
  expect reasons(plan, 2) == ["W6: D3, Ann, quota", "W7: D3, Ann, step 1 after W5, from D2"]
  expect owing(plan) == ["1: D2, Ann, step 1 after W5"]

  plan.add_lot(marked(days()[3]))
  expect reasons(plan, 4) == ["W9: D4, Ann, quota", "W13: D4, Ann, step 1 after W5, from D2"]
  expect plan.debts().is_empty() and plan.accepted_lots() == ["D1", "D2"]

  for lot in days() { plan.add_lot(marked(lot)) }
  repair_day_two(edit plan)
  expect plan.save() == plan_paid_up().save()
}

test "a lot that's added after a finding owes what other lots didn't draw for it" {
  var plan = plan_of(days()[..1])
  plan.record_finding("W1", 0)
  expect chosen(plan) == ["W4", "W1", "W2", "W3"]

  plan.add_lot(with_step(anns("T", 1, 1), more(:welder, 3)))
  expect plan.choices().size == 4 and owing(plan) == ["1: T, Ann, step 1 after W1"]

  plan.add_lot(days()[3])
  expect reasons(plan, 4) == ["W9: D4, Ann, quota", "W13: D4, Ann, step 1 after W1, from T"]
  expect plan.debts().is_empty()
}

test "a carried weld's rejection takes the next step, and further ones count on from there" {
  var plan = plan_paid_up()
  plan.record("W13", 0, :rejected)
  expect reasons(plan, 6) == ["W12: D4, Ann, step 2 after W13", "W10: D4, Ann, step 2 after W13"]

  plan.record("W7", 0, :rejected)
  expect reasons(plan, 8)
    == ["W11: D4, Ann, step 2 after W7, from D3", "W8: D4, Ann, step 2 after W7, from D3"]

  plan.record("W12", 0, :rejected)
  expect plan.choices().size == 10 and plan.debts().is_empty()
}

test "a lot with no step after the one that drew a carried weld takes its last" {
  var lot = anns("D4", 8, 13)
  lot.rules.steps = [more(:welder, 1)]
  var plan = plan_in_debt()
  plan.add_lot(lot)
  plan.record_finding("W13", 0)
  expect reasons(plan, 5) == ["W10: D4, Ann, step 1 after W13"]
}

test "lots that are already there pay at once, and a carried weld meets no later quota" {
  var plan = plan_of(days().map(marked))
  for weld in ["W4", "W5", "W6", "W9"] { plan.record(weld, 0, :passed) }
  expect plan.accepted_lots() == ["D1", "D2", "D3", "D4"]

  plan.record_finding("W5", 0)
  expect reasons(plan, 4)
    == ["W7: D3, Ann, step 1 after W5, from D2", "W13: D4, Ann, step 1 after W5, from D2"]
  expect plan.debts().is_empty() and plan.accepted_lots() == ["D1"]

  plan.add_lot(marked(lot_by("Ann", "X", ["W13", "W17", "W18"])))
  expect reasons(plan, 6) == ["W17: X, Ann, quota"]
}

test "a shared weld pays each of its welders' debts for one rejection" {
  welders = [
    Work { name: "Ann", welds: numbered(2, 4) },
    Work { name: "Bo", welds: numbered(2, 4) + ["W16"] },
    Work { name: "Cy", welds: ["W17", "W18"] },
  ]

  var plan = plan_with_two_debtors()
  plan.add_lot(marked(shared("T2", numbered(2, 4) + numbered(16, 18), welders)))
  expect chosen(plan)[1..3] == ["W17", "W4"]
  expect reasons(plan, 3)
    == ["W2: T2, Ann, step 1 after W1, from T1", "W3: T2, Ann, step 1 after W1, from T1"]
  expect plan.debts().is_empty()
}

test "the oldest debt is paid first, even by a lot whose own steps don't carry" {
  var plan = plan_of([marked(anns("T1", 1, 1)), marked(anns("T2", 2, 2))])
  for weld in ["W2", "W1"] { plan.record(weld, 0, :rejected) }
  plan.add_lot(anns("T3", 3, 6))
  expect reasons(plan, 2) == [
    "W6: T3, Ann, quota",
    "W5: T3, Ann, step 1 after W2, from T2",
    "W4: T3, Ann, step 1 after W2, from T2",
    "W3: T3, Ann, step 1 after W1, from T1",
  ]

  expect owing(plan) == ["1: T1, Ann, step 1 after W1"]
}

fn with_step(take lot: Lot, step: Step) -> Lot {
  lot.rules.steps = [Step { ..step, carries: true }]
  lot
}

test "a procedure's debt is paid by another welder's work" {
  lots = [anns("T1", 1, 1), lot_by("Bo", "T2", numbered(2, 4))]
  var plan = plan_of(lots.map(lot => with_step(lot, more(:procedure, 2))))
  plan.record("W1", 0, :rejected)
  expect reasons(plan, 1) == [
    "W4: T2, Bo, quota",
    "W2: T2, WPS-1, step 1 after W1, from T1",
    "W3: T2, WPS-1, step 1 after W1, from T1",
  ]

  expect plan.debts().is_empty()
}

test "a lot that marks an all step or a whole-lot step is refused" {
  step = each(Step { scope: :welder, extent: :all }, more(:lot, 2))
  var plan = Plan.new(7)
  expect plan.add_lot(with_step(days()[0], step)) fails :bad_rules(:cannot_carry(0))
}

test "the largest step takes all of the welder's later work, and stays a debt" {
  var plan = plan_of([with_step(days()[1], more(:welder, u32.max_value())), days()[2]])
  plan.record("W5", 0, :rejected)
  plan.add_lot(days()[3])
  expect plan.choices().size == 9
  expect owing(plan) == ["{u32.max_value() - 6}: D2, Ann, step 1 after W5"]
}

test "a look back pays from earlier lots, and holds them" {
  var plan = plan_in_debt()
  plan.look_back("W5")
  expect reasons(plan, 2)
    == ["W2: D1, Ann, step 1 after W5, from D2", "W3: D1, Ann, step 1 after W5, from D2"]
  expect plan.debts().is_empty() and plan.accepted_lots() == ["D2"]

  saved = plan.save()
  plan.look_back("W5")
  expect plan.look_back(each("W4", "W2", "W1", "W99")) fails :not_rejected
  expect plan.save() == saved
}

test "a look back takes the newest lot first, and leaves what's lacking and other welds' debts" {
  tie_in = with_step(anns("T", 20, 21), more(:welder, 9))
  var plan = plan_of([anns("D1", 1, 4), anns("D3", 6, 7), tie_in])
  for weld in ["W20", "W21"] { plan.record_finding(weld, 0) }
  expect owing(plan) == ["8: T, Ann, step 1 after W20", "9: T, Ann, step 1 after W21"]

  plan.look_back("W21")
  expect chosen(plan)[4..] == ["W7", "W2", "W3", "W1"]
  expect owing(plan) == ["8: T, Ann, step 1 after W20", "5: T, Ann, step 1 after W21"]

  saved = plan.save()
  plan.look_back(each("W20", "W21"))
  expect plan.save() == saved
}

test "a second look back pays a debt that arose after the first" {
  var plan = plan_of([days()[3], marked(days()[1])])
  plan.record("W5", 0, :rejected)
  plan.look_back("W5")
  expect chosen(plan) == ["W9", "W5", "W13", "W12"] and plan.debts().is_empty()

  plan.add_lot(with_step(anns("T", 5, 5), more(:welder, 3)))
  expect plan.choices().size == 4 and owing(plan) == ["1: T, Ann, step 1 after W5"]

  plan.look_back("W5")
  expect reasons(plan, 4) == ["W10: D4, Ann, step 1 after W5, from T"] and plan.debts().is_empty()
}
