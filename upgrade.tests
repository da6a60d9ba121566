// A project keeps its plan for months, so each build has to go on from what earlier ones saved.
//
// Commit 945913d saved golden/library.plan, and the answers here are the ones that it gave. Never
// save that file again. If the layout changes, add another beside it.

import ./helpers { chosen, pass_all }
import ./ledger { Escalation, Reason }
import ./lots { Lot, Work }
import ./rules { Quota, Rules, Scope, Step }
import ./samples { more, numbered, percent, section }
import ./welds { Choice, Examination, Plan }

// Its seed is 2^64 - 59. It was given the main line, the crossing and the spur, and then the
// results that the first test lists.
const saved: [u8] = embed "golden/library.plan"

// Between them, the lots have every scope and extent, a shared weld, and groups of one size.
fn main_line() -> Lot {
  Lot {
    name: "main line",
    welds: numbered(1, 24),
    welders: [
      Work { name: "Åsa", welds: numbered(1, 13) },
      Work { name: "Bo", welds: numbered(12, 24) },
    ],
    procedures: [
      Work { name: "P1", welds: numbered(1, 11) },
      Work { name: "P2", welds: numbered(12, 24) },
    ],
    rules: Rules {
      quotas: [percent(:welder, 5), Quota { scope: :procedure, examine: 0, out_of: 1, minimum: 2 }],
      steps: [more(:welder, 1), more(:procedure, 2), Step { scope: :welder, extent: :all }],
    },
  }
}

fn crossing() -> Lot { section("crossing", numbered(21, 30), 20, extra: 1) }

fn spur() -> Lot { section("spur", numbered(31, 33), 20, extra: 1) }

fn for_quota(lot: Str, scope: Scope, group: Str) -> Reason { Reason { lot, scope, group } }

fn after(rejected: Str, reason: Reason) -> Reason {
  Reason { ..reason, escalation: Escalation { rejected, step: 0 } }
}

test "an earlier build's plan has the choices, reasons and verdicts that it saved" {
  by_p1 = for_quota("main line", :procedure, "P1")
  by_asa = for_quota("main line", :welder, "Åsa")
  in_crossing = for_quota("crossing", :lot, "crossing")

  plan = Plan.resume(saved)
  expect plan.choices() == [
    Choice { weld: "W7", reason: by_p1, verdicts: [:rejected, :rejected] },
    Choice { weld: "W10", reason: by_p1, verdicts: [] },
    Choice { weld: "W18", reason: for_quota("main line", :welder, "Bo"), verdicts: [] },
    Choice { weld: "W20", reason: for_quota("main line", :procedure, "P2"), verdicts: [] },
    Choice { weld: "W29", reason: in_crossing, verdicts: [:rejected, :passed] },
    Choice { weld: "W27", reason: in_crossing, verdicts: [] },
    Choice { weld: "W33", reason: for_quota("spur", :lot, "spur"), verdicts: [:passed] },
    Choice { weld: "W13", reason: after("W7", by_asa), verdicts: [] },
    Choice { weld: "W23", reason: after("W29", in_crossing), verdicts: [] },
  ]

  expect plan.outstanding().first() == Examination { weld: "W7", attempt: 2 }
  expect plan.accepted_lots() == ["spur"]
}

// A saved lot is compared with a fresh one, so this fails if a build lays a lot out differently.
test "an earlier build's plan takes its register and its results again, unchanged" {
  var plan = Plan.resume(saved)
  for lot in [main_line(), crossing(), spur()] { plan.add_lot(lot) }
  plan.record("W7", 0, :rejected)
  plan.record("W29", 1, :passed)
  expect plan.save() == Plan.resume(saved).save()
}

test "an earlier build's plan goes on to acceptance as that build would have" {
  var plan = Plan.resume(saved)

  // W13 was drawn by the first step, so these take the second and the third.
  plan.record("W13", 0, :rejected)
  expect chosen(plan)[9..] == ["W15", "W22"]
  plan.record("W15", 0, :rejected)
  expect chosen(plan)[11..] == ["W14", "W21", "W19", "W12", "W24", "W16", "W17"]

  // A new lot is drawn from the saved seed.
  plan.add_lot(section("tie-in", numbered(34, 43), 20, extra: 1))
  expect chosen(plan)[18..] == ["W43", "W36"]

  plan = Plan.resume(plan.save())
  pass_all(edit plan)
  expect plan.accepted_lots() == ["main line", "crossing", "spur", "tie-in"]
}
