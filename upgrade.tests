// A project keeps its plan for months, so each build has to go on from what earlier ones saved.
//
// This lists each file in golden/, with what it holds and the commit whose build saved it. Never
// save one again. If the layout changes, add another. Their seed is 7, except where it says so.
// hosts/c/test_upgrade.sh runs some of them through the records program.

import ./helpers { chosen, owed, owing, pass_all, reasons }
import ./ledger { Escalation, Reason }
import ./lots { Lot, Work }
import ./rules { Quota, Rules, Scope, Step }
import ./samples {
  anns, by_ann_and_bo, d1_with_empty, days, lot_by, marked, more, numbered, percent, plan_paid_up,
  plan_with_w4_replaced, section,
}
import ./welds { Choice, Examination, Plan }

// 945913d, the first finished build, saved this with the seed 2^64 - 59. It has the main line, the
// crossing and the spur, and the results that the first test lists. The tests expect the answers
// that it gave.
const library_plan: [u8] = embed "golden/library.plan"

// 945913d saved golden/records.plan too, which only test_upgrade.sh reads. It has the example's
// register, hosts/c/register.txt, with W15 passed and W6 rejected.

// 03f06d1, the last build before findings, saved this. It has the example's register, with W12, W6
// and W15 passed. The last build before debts saves the same.
const accepted_plan: [u8] = embed "golden/accepted.plan"

// 7795daf, the first build with debts, saved this. It has D1 to D3, marked to carry, and D3 has
// paid half of D2's debt.
const carried_plan: [u8] = embed "golden/carried.plan"

// 46ff737, the last build before replacements, saved this. It has the example's register, and no
// results.
const sampled_plan: [u8] = embed "golden/sampled.plan"

// aed3542, the first build with replacements, saved this. It has D1, with W2 in place of W4.
const replaced_plan: [u8] = embed "golden/replaced.plan"

// 996470d, which counted a found weld as eligible, saved this. It took D1 and T, the finding W5 0,
// the replacement of W4, and then X.
const unsampled_plan: [u8] = embed "golden/unsampled.plan"

// 996470d, which let a weld escape a step for all of its group, saved these: the lot K of
// replacing.tests with W17, W15 and W14 rejected, and then with W4 replaced.
const escalated_plan: [u8] = embed "golden/escalated.plan"
const escaped_plan: [u8] = embed "golden/escaped.plan"

// 996470d, which took empty names, saved this. It has one lot, of W1 and a weld with no name. The
// lot, its welder and its procedure have no names either.
const blank_plan: [u8] = embed "golden/blank.plan"

// Between them, the lots have every scope and extent, a shared weld, and groups of one size.
fn main_line() -> Lot {
  Lot {
    name: "main line",
    welds: numbered(1, 24),
    welders: [
      Work { name: "Åsa", welds: numbered(1, 13) },
      Work { name: "Bo", welds: numbered(12, 24) },
    ],
    procedures: [
      Work { name: "P1", welds: numbered(1, 11) },
      Work { name: "P2", welds: numbered(12, 24) },
    ],
    rules: Rules {
      quotas: [percent(:welder, 5), Quota { scope: :procedure, examine: 0, out_of: 1, minimum: 2 }],
      steps: [more(:welder, 1), more(:procedure, 2), Step { scope: :welder, extent: :all }],
    },
  }
}

fn crossing() -> Lot { section("crossing", numbered(21, 30), 20, extra: 1) }

fn spur() -> Lot { section("spur", numbered(31, 33), 20, extra: 1) }

fn for_quota(lot: Str, scope: Scope, group: Str) -> Reason { Reason { lot, scope, group } }

fn after(rejected: Str, reason: Reason) -> Reason {
  Reason { ..reason, escalation: Escalation { rejected, step: 0 } }
}

test "an earlier build's plan has the choices, reasons and verdicts that it saved" {
  by_p1 = for_quota("main line", :procedure, "P1")
  by_asa = for_quota("main line", :welder, "Åsa")
  in_crossing = for_quota("crossing", :lot, "crossing")

  plan = Plan.resume(library_plan)
  expect plan.choices() == [
    Choice { weld: "W7", reason: by_p1, verdicts: [:rejected, :rejected] },
    Choice { weld: "W10", reason: by_p1, verdicts: [] },
    Choice { weld: "W18", reason: for_quota("main line", :welder, "Bo"), verdicts: [] },
    Choice { weld: "W20", reason: for_quota("main line", :procedure, "P2"), verdicts: [] },
    Choice { weld: "W29", reason: in_crossing, verdicts: [:rejected, :passed] },
    Choice { weld: "W27", reason: in_crossing, verdicts: [] },
    Choice { weld: "W33", reason: for_quota("spur", :lot, "spur"), verdicts: [:passed] },
    Choice { weld: "W13", reason: after("W7", by_asa), verdicts: [] },
    Choice { weld: "W23", reason: after("W29", in_crossing), verdicts: [] },
  ]

  expect plan.outstanding().first() == Examination { weld: "W7", attempt: 2 }
  expect plan.accepted_lots() == ["spur"]
}

// A saved lot is compared with a fresh one, so this fails if a build lays a lot out differently.
test "an earlier build's plan takes its register and its results again, unchanged" {
  var plan = Plan.resume(library_plan)
  for lot in [main_line(), crossing(), spur()] { plan.add_lot(lot) }
  plan.record("W7", 0, :rejected)
  plan.record("W29", 1, :passed)
  expect plan.save() == Plan.resume(library_plan).save()
}

test "an earlier build's plan goes on to acceptance as that build would have" {
  var plan = Plan.resume(library_plan)

  // W13 was drawn by the first step, so these take the second and the third.
  plan.record("W13", 0, :rejected)
  expect chosen(plan)[9..] == ["W15", "W22"]
  plan.record("W15", 0, :rejected)
  expect chosen(plan)[11..] == ["W14", "W21", "W19", "W12", "W24", "W16", "W17"]

  // A new lot is drawn from the saved seed.
  plan.add_lot(section("tie-in", numbered(34, 43), 20, extra: 1))
  expect chosen(plan)[18..] == ["W43", "W36"]

  plan = Plan.resume(plan.save())
  pass_all(edit plan)
  expect plan.accepted_lots() == ["main line", "crossing", "spur", "tie-in"]
}

test "a plan that was saved before there were debts can pay a look back" {
  var plan = Plan.resume(accepted_plan)
  plan.add_lot(marked(lot_by("Cy", "KP-03", ["W17"])))
  plan.record("W17", 0, :rejected)
  expect owing(plan) == ["2: KP-03, Cy, step 1 after W17"]

  plan.look_back("W17")
  expect reasons(plan, 4) == [
    "W14: KP-02, Cy, step 1 after W17, from KP-03",
    "W13: KP-02, Cy, step 1 after W17, from KP-03",
  ]

  expect plan.debts().is_empty() and plan.accepted_lots() == ["KP-01"]
}

test "a saved debt and a saved carried weld go on as they would have" {
  var plan = Plan.resume(carried_plan)
  expect owing(plan) == ["1: D2, Ann, step 1 after W5"]

  for lot in days() { plan.add_lot(marked(lot)) }
  expect plan.save() == plan_paid_up().save()
}

test "a weld can be replaced in a plan that was saved before there were stand-ins" {
  var plan = Plan.resume(sampled_plan)
  plan.replace("W15")
  expect reasons(plan, 3) == ["W14: KP-02, Cy, quota, for W15"]

  plan.record("W14", 0, :passed)
  expect plan.accepted_lots() == ["KP-02"]
}

test "a saved unreachable weld and its stand-in go on as they would have" {
  expect Plan.resume(replaced_plan).save() == plan_with_w4_replaced().save()
}

test "a saved plan that counted a found weld takes its calls again, and goes on" {
  var plan = Plan.resume(unsampled_plan)
  plan.add_lot(by_ann_and_bo("T", numbered(4, 5), numbered(20, 23)))
  plan.replace("W4")
  plan.add_lot(anns("X", 4, 5))
  expect plan.save() == Plan.resume(unsampled_plan).save()

  // Ann has too few eligible welds in T, but this weld isn't hers.
  plan.replace("W22")
  expect owed(plan) == ["W5 1", "W2 0", "W23 0"]
}

test "a saved step for all of a group holds, but a replacement that was taken is taken again" {
  var escalated = Plan.resume(escalated_plan), escaped = Plan.resume(escaped_plan)
  expect escalated.replace("W4") fails :all_asked_by("K")

  escaped.replace("W4")
  expect escaped.save() == Plan.resume(escaped_plan).save()
}

test "a saved lot with empty names is taken again, and goes on" {
  var lot = lot_by("", "", ["", "W1"])
  lot.procedures[0].name = ""

  var plan = Plan.resume(blank_plan)
  plan.add_lot(lot)
  expect plan.add_lot(d1_with_empty(:lot)) fails :changed
  expect plan.add_lot(d1_with_empty(:weld)) fails :empty_name(:weld)
  expect plan.save() == Plan.resume(blank_plan).save()

  plan.record("", 0, :passed)
  expect plan.accepted_lots() == [""]
}
