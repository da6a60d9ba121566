// Defects that come to light after a pass, or outside the sample.

import ./helpers { owed, pass_all }
import ./ledger { Escalation, Reason }
import ./lots { Work }
import ./samples { lot_by, lot_of, numbered }
import ./welds { Choice, Plan }

// The lots of hosts/c/register.txt, for which seed 7 chooses W12, W6 and W15.
fn sampled_plan() -> Plan {
  var plan = Plan.new(7)
  plan.add_lot(
    lot_of(
      "KP-01",
      numbered(1, 12),
      [Work { name: "Ann", welds: numbered(1, 6) }, Work { name: "Bo", welds: numbered(6, 12) }],
      [
        Work { name: "WPS-1", welds: numbered(1, 9) },
        Work { name: "WPS-2", welds: numbered(10, 12) },
      ],
    )
  )
  plan.add_lot(lot_by("Cy", "KP-02", numbered(13, 16)))
  plan
}

fn accepted_plan() -> Plan {
  var plan = sampled_plan()
  pass_all(edit plan)
  plan
}

// A choice that awaits its examination. Steps are counted from 1, as in the report.
fn extra(weld: Str, lot: Str, welder: Str, step: u8, rejected: Str) -> Choice {
  escalation = Escalation { rejected, step: step - 1 }
  Choice { weld, reason: Reason { lot, scope: :welder, group: welder, escalation }, verdicts: [] }
}

test "a finding overrules a pass, holds its lot and widens the sample" {
  var plan = accepted_plan()
  expect plan.accepted_lots() == ["KP-01", "KP-02"]
  expect plan.record("W15", 0, :rejected) fails :contradicts_record

  plan.record_finding("W15", 0)
  expect plan.choices()[2..] == [
    Choice { ..accepted_plan().choices()[2], verdicts: [:overruled] },
    extra("W14", "KP-02", "Cy", 1, "W15"),
    extra("W13", "KP-02", "Cy", 1, "W15"),
  ]

  expect owed(plan) == ["W15 1", "W14 0", "W13 0"]
  expect plan.accepted_lots() == ["KP-01"]
}

fn repaired_plan() -> Plan {
  var plan = accepted_plan()
  plan.record_finding("W15", 0)
  pass_all(edit plan)
  plan
}

test "an overruled attempt takes its finding and either verdict again, unchanged" {
  var plan = repaired_plan()
  expect plan.accepted_lots() == ["KP-01", "KP-02"]
  expect plan.choices()[2].verdicts == [:overruled, :passed]

  plan.record_finding("W15", 0)
  plan.record("W15", 0, :passed)
  plan.record("W15", 0, :rejected)
  expect plan.save() == repaired_plan().save()
}

test "an overruled repair holds its lot, and widens nothing" {
  var plan = repaired_plan()
  plan.record_finding("W15", 1)
  expect plan.choices()[2].verdicts == [:overruled, :overruled]
  expect plan.choices().size == repaired_plan().choices().size
  expect owed(plan) == ["W15 2"]
  expect plan.accepted_lots() == ["KP-01"]
}

test "an overruled pass takes the step that its rejection would have" {
  var plan = accepted_plan()
  plan.record_finding("W6", 0)
  expect plan.choices()[3..] == [
    extra("W5", "KP-01", "Ann", 1, "W6"),
    extra("W4", "KP-01", "Ann", 1, "W6"),
    extra("W9", "KP-01", "Bo", 1, "W6"),
    extra("W10", "KP-01", "Bo", 1, "W6"),
  ]

  plan.record("W5", 0, :passed)
  plan.record_finding("W5", 0)
  expect plan.choices()[7..]
    == [extra("W2", "KP-01", "Ann", 2, "W5"), extra("W3", "KP-01", "Ann", 2, "W5")]
  expect plan.accepted_lots() == ["KP-02"]
}

fn plan_with_found_weld() -> Plan {
  var plan = accepted_plan()
  plan.record_finding("W1", 0)
  plan
}

test "a weld that's found outside the sample holds its lot, and takes the first step" {
  plan = plan_with_found_weld()
  found = plan.choices()[3]
  expect found.weld == "W1" and found.verdicts == [:rejected]
  expect plan.choices().filter(choice => choice.is_found) == [found]
  expect plan.choices()[4..]
    == [extra("W5", "KP-01", "Ann", 1, "W1"), extra("W4", "KP-01", "Ann", 1, "W1")]
  expect owed(plan) == ["W1 1", "W5 0", "W4 0"]
  expect plan.accepted_lots() == ["KP-02"]
}

test "a found weld doesn't meet a later lot's quota, and widens that lot too" {
  var plan = Plan.resume(plan_with_found_weld().save())
  plan.add_lot(lot_by("Ann", "X", ["W1"] + numbered(17, 25)))
  expect plan.choices()[6..] == [
    Choice { weld: "W17", reason: Reason { lot: "X", scope: :welder, group: "Ann" }, verdicts: [] },
    extra("W22", "X", "Ann", 1, "W1"),
    extra("W23", "X", "Ann", 1, "W1"),
  ]
}

test "a finding holds every lot that has the weld until its repair passes" {
  weld = each("W1", "W6")
  var plan = accepted_plan()
  plan.add_lot(lot_by("Ann", "earlier", ["W1", "W6"]))
  plan.record_finding(weld, 0)
  plan.add_lot(lot_by("Ann", "later", [weld]))
  for other in plan.outstanding() {
    if other.weld != weld { plan.record(other.weld, 0, :passed) }
  }

  expect plan.accepted_lots() == ["KP-02"]
  plan.record(weld, 1, :passed)
  expect plan.accepted_lots() == ["KP-01", "KP-02", "earlier", "later"]
}

test "a result can't bring in a weld, or pass one that was found" {
  var accepted = accepted_plan()
  expect accepted.record("W1", 0, each(:passed, :rejected)) fails :not_chosen
  expect accepted.save() == accepted_plan().save()

  var plan = plan_with_found_weld()
  expect plan.record("W1", 0, :passed) fails :contradicts_record
  plan.record("W1", 0, :rejected)
  plan.record_finding("W1", 0)
  expect plan.save() == plan_with_found_weld().save()
}

test "a finding for an attempt that's awaited is an ordinary rejection" {
  var found = sampled_plan(), rejected = sampled_plan()
  for attempt in u32(0)..2 {
    found.record_finding("W6", attempt)
    rejected.record("W6", attempt, :rejected)
    expect found.save() == rejected.save()
  }
}

test "a finding for a weld in no lot, or an attempt that hasn't come up, is refused" {
  var plan = accepted_plan()
  expect plan.record_finding("W99", 0) fails :in_no_lot
  expect plan.record_finding("W1", 1) fails :not_come_up
  expect plan.record_finding("W15", each(1, 2, u32.max_value())) fails :not_come_up
  expect plan.save() == accepted_plan().save()

  var awaiting = sampled_plan()
  expect awaiting.record_finding("W15", 1) fails :not_come_up
}
