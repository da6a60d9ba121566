// A chosen weld that can't be reached.

import ./helpers { owed, owing, pass_all, reasons }
import ./lots { Lot, Work }
import ./rules { Scope, Step }
import ./samples {
  anns, by_ann_and_bo, days, lot_by, lot_of, marked, more, numbered, plan_of, plan_with_w4_replaced,
  shared,
}
import ./welds { Plan }

test "a stand-in is examined in place of an unreachable weld" {
  var plan = Plan.resume(plan_with_w4_replaced().save())
  expect reasons(plan) == ["W4: D1, Ann, quota; unreachable", "W2: D1, Ann, quota, for W4"]
  expect owed(plan) == ["W2 0"] and plan.accepted_lots().is_empty()

  plan.record("W2", 0, :passed)
  expect owed(plan).is_empty() and plan.accepted_lots() == ["D1"]
  expect plan.choices()[0].verdicts.is_empty()
}

test "a stand-in may be replaced in its turn, until the group runs out" {
  var plan = plan_with_w4_replaced()
  for weld in ["W2", "W3"] { plan.replace(weld) }
  expect reasons(plan, 1) == [
    "W2: D1, Ann, quota, for W4; unreachable",
    "W3: D1, Ann, quota, for W2; unreachable",
    "W1: D1, Ann, quota, for W3",
  ]

  saved = plan.save()
  expect plan.replace("W1") fails :no_stand_in
  plan.replace("W4")
  expect owed(plan) == ["W1 0"] and plan.save() == saved
}

test "only a chosen weld with no verdict is replaced, and then it takes no result" {
  var plan = plan_with_w4_replaced()
  plan.record("W2", 0, :passed)

  saved = plan.save()
  expect plan.replace("W2") fails :has_verdict
  expect plan.replace(each("W1", "W99")) fails :not_chosen
  expect plan.record("W4", each(0, 1), each(:passed, :rejected)) fails :unreachable
  expect plan.record_finding("W4", 1) fails :not_come_up
  expect plan.save() == saved
}

test "a result that was refused is taken once its weld is a stand-in" {
  var plan = plan_of(days()[..1])
  saved = plan.save()
  expect plan.record("W2", 0, :passed) fails :not_chosen
  expect plan.replace("W2") fails :not_chosen
  expect plan.save() == saved

  plan.replace("W4")
  plan.record("W2", 0, :passed)
  expect plan.accepted_lots() == ["D1"]
}

test "an extra weld's stand-in takes the step that the weld would have" {
  var plan = plan_of(days()[3..])
  plan.record("W9", 0, :rejected)
  expect owed(plan) == ["W9 1", "W13 0", "W12 0"]
  expect plan.replace("W9") fails :has_verdict

  plan.replace("W13")
  expect reasons(plan, 3) == ["W10: D4, Ann, step 1 after W9, for W13"]

  plan.record("W10", 0, :rejected)
  expect reasons(plan, 4) == ["W11: D4, Ann, step 2 after W10", "W8: D4, Ann, step 2 after W10"]
}

test "a carried weld's stand-in is carried too" {
  var plan = plan_of([days()[1], days()[3]].map(marked))
  plan.record("W5", 0, :rejected)
  plan.replace("W13")
  expect reasons(plan, 4) == ["W10: D4, Ann, step 1 after W5, from D2, for W13"]
  expect plan.debts().is_empty() and owed(plan) == ["W5 1", "W9 0", "W12 0", "W10 0"]
}

test "a finding for an unreachable weld is followed up as usual, and it keeps its mark" {
  var plan = plan_with_w4_replaced()
  plan.record("W2", 0, :passed)
  plan.record_finding("W4", 0)
  expect reasons(plan) == [
    "W4: D1, Ann, quota; unreachable",
    "W2: D1, Ann, quota, for W4",
    "W3: D1, Ann, step 1 after W4",
    "W1: D1, Ann, step 1 after W4",
  ]

  expect plan.choices()[0].verdicts == [:rejected] and owed(plan) == ["W4 1", "W3 0", "W1 0"]

  saved = plan.save()
  plan.replace("W4")
  plan.record("W4", 0, :rejected)
  expect plan.record("W4", 0, :passed) fails :contradicts_record
  expect plan.save() == saved

  for weld in ["W3", "W1"] { plan.record(weld, 0, :passed) }
  expect plan.accepted_lots().is_empty()
  plan.record("W4", 1, :passed)
  expect plan.accepted_lots() == ["D1"]
}

// Seed 7 draws these in the order W6, W5, W9, W4, W2, W3, W13, W12, W10, W11, W7, W8, W1.

test "another welder's quota that the weld counted toward is made up" {
  welders = [
    Work { name: "Ann", welds: ["W4", "W2"] },
    Work { name: "Bo", welds: ["W4", "W3", "W1"] },
  ]

  var plan = plan_of([shared("T", numbered(1, 4), welders)])
  plan.replace("W4")
  expect reasons(plan, 1) == ["W2: T, Ann, quota, for W4", "W3: T, Bo, quota"]
}

test "an unreachable weld meets no other lot's quota, whenever that lot is added" {
  other = lot_by("Ann", "X", ["W4", "W1"])
  var plan = plan_of(days()[..1])
  if each(false, true) { plan.add_lot(other) }
  plan.replace("W4")
  plan.add_lot(other)
  expect reasons(plan, 1) == ["W2: D1, Ann, quota, for W4", "W1: X, Ann, quota"]

  plan.record("W2", 0, :passed)
  expect plan.accepted_lots().is_empty()
}

test "a stand-in meets another lot's quota" {
  var plan = plan_of([days()[0], anns("X", 2, 4)])
  plan.replace("W4")
  expect owed(plan) == ["W2 0"]
}

test "a weld that another lot's quota can't do without isn't replaced" {
  var plan = plan_of([days()[0], anns("X", 4, 4)])
  saved = plan.save()
  expect plan.replace("W4") fails :needed_by("X")
  expect plan.save() == saved
}

test "of two lots that can't do without a weld, the refusal names the older" {
  var plan = plan_of([days()[0], anns("Y", 4, 4), anns("X", 4, 4)])
  saved = plan.save()
  expect plan.replace("W4") fails :needed_by("Y")
  expect plan.save() == saved
}

test "a lot whose quota needs an unreachable weld is refused, until that weld has a finding" {
  var plan = plan_with_w4_replaced()
  expect plan.add_lot(anns("X", 4, 4)) fails :out_of_reach
  plan.add_lot(days()[0])
  expect plan.save() == plan_with_w4_replaced().save()

  plan.record_finding("W4", 0)
  plan.add_lot(anns("X", 4, 4))
  expect plan.accepted_lots().is_empty()
  plan.record("W4", 1, :passed)
  expect plan.accepted_lots() == ["X"]
}

test "a found weld doesn't let a lot's only sample be replaced" {
  var plan = plan_of([days()[0], anns("T", 4, 5)])
  plan.record_finding("W5", 0)
  saved = plan.save()
  expect plan.replace("W4") fails :needed_by("T")
  expect plan.save() == saved

  plan.record("W5", 1, :passed)
  expect plan.accepted_lots().is_empty()
  plan.record("W4", 0, :passed)
  expect plan.accepted_lots() == ["D1", "T"]
}

test "an unchosen weld does let a lot's only sample be replaced" {
  var plan = plan_of([days()[0], anns("T", 4, 5)])
  plan.replace("W4")
  expect reasons(plan, 1) == ["W2: D1, Ann, quota, for W4", "W5: T, Ann, quota"]
}

test "a new lot can't do without an unreachable weld by counting a found one" {
  var plan = plan_of(days()[3..])
  plan.replace("W9")
  plan.record_finding("W8", 0)
  expect owed(plan) == ["W13 0", "W8 1", "W12 0", "W10 0"]

  saved = plan.save()
  expect plan.add_lot(anns("X", 8, 9)) fails :out_of_reach
  expect plan.save() == saved

  // Y just runs out, and Z can count on one of W8's extra welds.
  plan.add_lot(anns("Y", 8, 8))
  plan.add_lot(lot_by("Ann", "Z", ["W8", "W9", "W12"]))
  expect plan.choices() == Plan.resume(saved).choices()
}

test "a carried weld doesn't let a lot's only sample be replaced" {
  var plan = plan_of([days()[1], days()[3]].map(marked))
  plan.record("W5", 0, :rejected)
  plan.add_lot(lot_by("Ann", "X", ["W9", "W13"]))
  saved = plan.save()
  expect plan.replace("W9") fails :needed_by("X")
  expect plan.save() == saved

  plan.replace("W13")
  expect reasons(plan, 4) == ["W10: D4, Ann, step 1 after W5, from D2, for W13"]
}

test "an unreachable weld isn't eligible, even once it has a finding" {
  var plan = plan_of([anns("L", 1, 8), anns("T", 5, 6)])
  plan.replace("W6")
  plan.record_finding("W6", 0)
  expect plan.replace("W5") fails :needed_by("T")
}

test "another welder's step that the weld counted toward is made up" {
  var plan =
    plan_of([by_ann_and_bo("T", ["W6", "W5", "W4", "W2"], ["W6", "W5", "W3", "W13", "W1"])])
  plan.record("W6", 0, :rejected)
  expect owed(plan) == ["W6 1", "W5 0", "W4 0", "W3 0"]

  plan.replace("W5")
  expect reasons(plan, 4) == ["W2: T, Ann, step 1 after W6, for W5", "W13: T, Bo, step 1 after W6"]
}

test "an unreachable weld counts toward no step or debt of a lot that's added later" {
  var plan = plan_of(days()[3..])
  plan.record("W9", 0, :rejected)
  plan.replace("W13")

  var tie_in = anns("T", 9, 9)
  tie_in.rules.steps = [Step { ..more(:welder, 3), carries: true }]
  plan.add_lot(tie_in)
  expect owing(plan) == ["1: T, Ann, step 1 after W9"]

  plan.add_lot(lot_by("Ann", "X", ["W9", "W13", "W12", "W8"]))
  expect reasons(plan, 4) == ["W8: X, Ann, step 1 after W9"] and plan.debts().is_empty()
}

// Ann and Bo each owe two welds after W1, and then Cy owes two after W7. W5 and W4 pay Ann's.
fn plan_paid_by(by_bo: [Text]) -> Plan {
  var plan = plan_of([by_ann_and_bo("T1", ["W1"], ["W1"]), lot_by("Cy", "C", ["W7"])].map(marked))
  for weld in ["W1", "W7"] { plan.record(weld, 0, :rejected) }
  plan.add_lot(by_ann_and_bo("T2", ["W6", "W5", "W4", "W2"], by_bo))
  plan
}

test "an open debt that the weld helped to pay grows, and keeps its place" {
  var plan = plan_paid_by(["W6", "W5"])
  expect owing(plan) == ["1: T1, Bo, step 1 after W1", "2: C, Cy, step 1 after W7"]
  plan.replace("W5")
  expect owing(plan) == ["2: T1, Bo, step 1 after W1", "2: C, Cy, step 1 after W7"]
}

test "a paid debt that loses a weld opens again as the newest, unless a later lot can pay it" {
  later = lot_by("Bo", "T3", ["W13", "W12"])
  var plan = plan_paid_by(["W6", "W5", "W4"]), with_later = copy plan
  plan.replace("W5")
  expect owing(plan) == ["2: C, Cy, step 1 after W7", "1: T1, Bo, step 1 after W1"]

  with_later.add_lot(later)
  with_later.replace("W5")
  expect reasons(with_later, 6)
    == ["W2: T2, Ann, step 1 after W1, from T1, for W5", "W12: T3, Bo, step 1 after W1, from T1"]
  expect owing(with_later) == ["2: C, Cy, step 1 after W7"]
}

// Ann's W4 is drawn for WPS-2, whose other welds are Bo's.
fn lot_k() -> Lot {
  by_ann = ["W4"] + numbered(8, 17)
  by_bo = ["W1", "W2"] + numbered(20, 23)
  welders = [Work { name: "Ann", welds: by_ann }, Work { name: "Bo", welds: by_bo }]
  procedures = [
    Work { name: "WPS-2", welds: ["W4", "W1", "W2"] },
    Work { name: "WPS-1", welds: numbered(8, 17) + numbered(20, 23) },
  ]

  lot_of("K", by_ann + by_bo, welders, procedures)
}

test "none of a welder's welds is replaced once a step has asked for them all" {
  var plan = plan_of([lot_k()])
  for weld in ["W17", "W15", "W14"] { plan.record(weld, 0, :rejected) }
  saved = plan.save()
  expect plan.replace("W4") fails :all_asked_by("K")
  expect plan.replace("W12") fails :no_stand_in
  expect plan.replace("W17") fails :has_verdict
  expect plan.save() == saved and owed(plan).has("W4 0")

  known = plan.choices().size
  plan.replace("W22")
  expect reasons(plan, known) == ["W23: K, Bo, quota, for W22"]
}

test "a step for all of a group holds in any lot, even one that's added later and draws nothing" {
  var plan = plan_of(days()[3..])
  plan.record("W9", 0, :rejected)
  scope = each(Scope.all)
  for name in ["Y", "X"] {
    var lot = lot_by("Ann", name, ["W9", "W13"])
    lot.rules.steps = [Step { scope, extent: :all }]
    plan.add_lot(lot)
  }

  expect owed(plan) == ["W9 1", "W13 0", "W12 0"]
  expect plan.replace("W13") fails :all_asked_by("Y")

  // Any other refusal comes first.
  plan.add_lot(anns("Z", 13, 13))
  expect plan.replace("W13") fails :needed_by("Z")
}

test "a weld that was replaced before a step asked for them all stays replaced, and holds no lot" {
  var plan = plan_of([lot_k()])
  for weld in ["W17", "W15"] { plan.record(weld, 0, :rejected) }
  known = plan.choices().size
  plan.replace("W4")
  expect reasons(plan, known) == ["W2: K, WPS-2, quota, for W4", "W12: K, Ann, quota"]

  plan.record("W14", 0, :rejected)
  saved = plan.save()
  plan.replace("W4")
  expect plan.save() == saved

  pass_all(edit plan)
  expect plan.accepted_lots() == ["K"]
}
