import ./helpers { chosen }
import ./ledger { Escalation }
import ./lots { Work }
import ./rules { Quota, Step }
import ./samples { anns, forty_welds, more, numbered, percent, plan_of, section }

// Seed 7 draws Ann's welds in the order 17 15 6 5 9 14 4 20, and Bo's in the order 26 33 34 22 23.
fn tenth_of_each_welder() -> Lot { forty_welds([percent(:welder, 10)], [more(:welder, 2)]) }

test "each welder's work is sampled, and each choice says why" {
  plan = plan_of([tenth_of_each_welder()])
  expect chosen(plan) == ["W17", "W15", "W26", "W33"]
  expect plan.choices()[2].reason == Reason { lot: "L", scope: :welder, group: "Bo" }
  expect plan.outstanding() == chosen(plan).map(weld => Examination { weld, attempt: 0 })
}

test "the welders' samples count toward the lot's" {
  plan = plan_of([forty_welds([percent(:lot, 10), percent(:welder, 5)], [more(:lot, 2)])])
  expect chosen(plan) == ["W17", "W26", "W33", "W34"]
  expect plan.choices().map(choice => choice.reason.group) == ["Ann", "Bo", "L", "L"]
}

test "of two quotas for one group, the one that asks for more is met, whichever comes first" {
  half = Quota { scope: :welder, examine: 1, out_of: 2 }
  tenth = Quota { scope: :welder, examine: 1, out_of: 10 }

  var lot = anns("D4", 8, 13)
  lot.rules.quotas = [half, Quota { ..tenth, minimum: 2 }]
  expect chosen(plan_of([lot])) == ["W9", "W13", "W12"]

  lot.rules.quotas = [Quota { ..tenth, minimum: 4 }, half]
  expect chosen(plan_of([lot])) == ["W9", "W13", "W12", "W10"]
}

test "a weld that two welders share counts for both" {
  var lot = tenth_of_each_welder()
  lot.welders.push(Work { name: "Cy", welds: ["W5", "W6", "W22"] })
  expect chosen(plan_of([lot])) == ["W22", "W17", "W15", "W26"]
}

test "a weld that two lots share counts for both" {
  var plan = plan_of([tenth_of_each_welder()])
  plan.add_lot(section("crossing", numbered(15, 24), 30))
  expect chosen(plan) == ["W17", "W15", "W26", "W33", "W22"]
}

test "a lot can be added again, but can't be changed" {
  var plan = plan_of([tenth_of_each_welder()])
  var lot = tenth_of_each_welder()
  lot.welds.reverse()
  plan.add_lot(lot)

  expect plan.add_lot(section("L", numbered(1, 40), 50)) fails :changed
  expect plan == plan_of([tenth_of_each_welder()])
}

test "over many seeds, every weld is drawn about as often" {
  var times = Map<Text, Int>()
  for seed in 0..1000 {
    var plan = Plan.new(u64(seed))
    plan.add_lot(section("L", numbered(1, 10), 20))
    for weld in chosen(plan) { times.increment(weld) }
  }

  // 200 is expected, with a standard deviation of 13.
  expect times.size == 10 and times.all((_, count) => 160 <= count <= 240)
}

// Rejects a weld, and returns those that were chosen as a result.
fn Plan.reject(edit self, weld: Str) -> List<Text> {
  known = chosen(self).size
  @record(weld, 0, :rejected)
  copy chosen(self)[known..]
}

fn Plan.last_reason(self) -> Reason? { @choices().last()?.reason }

test "a rejection draws more of that welder's work, and says why" {
  var plan = plan_of([tenth_of_each_welder()])
  expect plan.reject("W26") == ["W34", "W22"]

  escalation = Escalation { rejected: "W26", step: 0 }
  expect plan.last_reason() == Reason { lot: "L", scope: :welder, group: "Bo", escalation }
  expect plan.outstanding().has(Examination { weld: "W26", attempt: 1 })
}

test "two rejections don't share their extra welds" {
  var plan = plan_of([tenth_of_each_welder()])
  expect plan.reject("W17") == ["W6", "W5"]
  expect plan.reject("W15") == ["W9", "W14"]
}

test "each rejection among the extra welds takes the next step" {
  steps = [more(:welder, 1), more(:procedure, 2), Step { scope: :welder, extent: :all }]
  var plan = plan_of([forty_welds([percent(:welder, 10)], steps)])
  expect plan.reject("W17") == ["W6"]
  expect plan.reject("W6") == ["W22", "W5"]

  // A weld of the first sample still starts at the first step.
  expect plan.reject("W15") == ["W9"]

  expect plan.reject("W22").size == 17
  expect numbered(21, 40).all(weld => chosen(plan).has(weld))
  expect plan.last_reason()?.escalation == Escalation { rejected: "W22", step: 2 }
}

test "the last step repeats until the related work runs out" {
  var plan = plan_of([forty_welds([percent(:welder, 5)], [more(:welder, 8)])])
  expect ["W17", "W15", "W6", "W5"].map(weld => plan.reject(weld).size) == [8, 8, 3, 0]
}

test "a shared weld's rejection widens both welders' samples" {
  var lot = forty_welds([percent(:lot, 1)], [more(:welder, 2)])
  lot.welders.push(Work { name: "Cy", welds: ["W17", "W1", "W40"] })
  var plan = plan_of([lot])

  // W1 is Ann's too, so she needs only one more.
  expect plan.reject("W17") == ["W40", "W1", "W15"]
}

test "a rejection widens every lot that has the weld, even one that's added later" {
  crossing = section("crossing", numbered(17, 26), 10)

  var early = plan_of([tenth_of_each_welder()])
  early.add_lot(crossing)
  expect early.reject("W17") == ["W6", "W5", "W22", "W23"]

  var late = plan_of([tenth_of_each_welder()])
  _ = late.reject("W17")
  late.add_lot(crossing)
  expect late.choices() == early.choices()
}

test "a lot that's added after a rejection owes both its sample and the extra welds" {
  var plan = plan_of([section("Monday", numbered(1, 10), 10)])
  expect plan.reject("W6") == ["W5", "W9"]

  // A tenth of thirty is three, of which W6 is one, and its rejection calls for two more.
  plan.add_lot(section("week", numbered(1, 30), 10))
  expect chosen(plan) == ["W6", "W5", "W9", "W17", "W26"]
}

test "the extra welds of a rejection outside a later lot count toward its quota" {
  var plan = plan_of([section("Monday", numbered(1, 10), 10)])
  expect plan.reject("W6") == ["W5", "W9"]

  plan.add_lot(section("crossing", numbered(7, 16), 10))
  expect chosen(plan) == ["W6", "W5", "W9"]
}

test "a rejection in another lot doesn't move this lot on a step" {
  var plan = plan_of([tenth_of_each_welder()])
  expect plan.reject("W17") == ["W6", "W5"]

  var lot = section("crossing", ["W6"] + numbered(35, 40), 10)
  lot.rules.steps.push(Step { scope: :lot, extent: :all })
  plan.add_lot(lot)
  expect plan.reject("W6") == ["W9", "W14", "W40", "W36"]
}

test "repairs and repeated results draw nothing" {
  var plan = plan_of([tenth_of_each_welder()])
  _ = plan.reject("W17")
  before = chosen(plan)

  plan.record("W17", 0, :rejected)
  plan.record("W17", 1, :rejected)
  plan.record("W17", 2, :passed)
  expect chosen(plan) == before
  expect plan.choices()[0].verdicts == [:rejected, :rejected, :passed]
}

fn Plan.pass(edit self, welds: [Text]) {
  for weld in welds { @record(weld, 0, :passed) }
}

test "a lot is accepted when the last of its sample passes" {
  var plan = plan_of([tenth_of_each_welder()])
  plan.pass(["W17", "W15", "W26"])
  expect plan.accepted_lots().is_empty()

  plan.pass(["W33"])
  expect plan.accepted_lots() == ["L"] and plan.outstanding().is_empty()
}

test "a rejection holds a lot until both the repair and the extra welds pass" {
  var plan = plan_of([tenth_of_each_welder()])
  plan.pass(["W15", "W26", "W33"])
  extra = plan.reject("W17")
  plan.record("W17", 1, :rejected)

  is_repair_first = each(true, false)
  if is_repair_first { plan.record("W17", 2, :passed) } else { plan.pass(extra) }
  expect plan.accepted_lots().is_empty()

  if is_repair_first { plan.pass(extra) } else { plan.record("W17", 2, :passed) }
  expect plan.accepted_lots() == ["L"]
}

test "a lot is held only by its own welds, whichever lot chose them" {
  var plan = plan_of([section("north", numbered(1, 20), 5)])
  plan.add_lot(section("south", numbered(21, 40), 5))
  plan.pass(["W17"])
  expect plan.accepted_lots() == ["north"]

  plan.add_lot(section("tie-in", ["W20"], 100))
  expect plan.accepted_lots().is_empty()

  plan.pass(["W20"])
  expect plan.accepted_lots() == ["north", "tie-in"]
}

fn plan_in_repair() -> Plan {
  var plan = plan_of([tenth_of_each_welder()])
  plan.pass(["W15"])
  _ = plan.reject("W17")
  plan.record("W17", 1, :rejected)
  plan
}

test "a resumed plan keeps its choices, and goes on as the first would have" {
  var plan = plan_in_repair()
  var resumed = Plan.resume(plan.save())
  expect resumed.choices() == plan.choices()

  // A caller may well send its whole register and all of its results again.
  resumed.add_lot(tenth_of_each_welder())
  resumed.record("W17", 0, :rejected)
  expect resumed.choices() == plan.choices()
  expect resumed.reject("W6") == plan.reject("W6")
}

test "a save with any byte changed or cut off is refused" {
  saved = plan_in_repair().save()
  for at in 0..saved.size {
    var changed = copy saved
    changed[at] ^= 1
    expect Plan.resume(changed) fails :damaged
    expect Plan.resume(saved[..at]) fails :damaged
  }
}

test "bytes that aren't a plan are refused, even with the right checksum" {
  expect Plan.resume(concat(["welds", sha256.sha256("welds")])) fails :unreadable
}

test lot_problem {
  :no_welds                    => "the lot has no welds"
  :bad_rules(:no_quotas)       => "there are no quotas"
  :bad_rules(:no_steps)        => "there are no escalation steps"
  :bad_rules(:bad_quota(1))    => "quotas[1] has to ask for some welds, as a fraction from 0 to 1"
  :bad_rules(:empty_step(2))   => "steps[2] has to ask for at least one more weld"
  :bad_rules(:cannot_carry(2)) => "steps[2] can't carry unless it asks for so many more by welder or by procedure"
  :repeated_weld("W3")         => "weld W3 is in the lot twice"
  :repeated_work("Åsa")        => "the work of Åsa is listed twice"
  :weld_outside_lot("W3")      => "weld W3 is listed as related work, but isn't in the lot"
  :no_welder("W3")             => "weld W3 isn't listed under any welder"
  :no_procedure("W3")          => "weld W3 isn't listed under any procedure"
  :changed                     => "a lot of that name was already added, with other welds or rules"
  :out_of_reach                => "too many of the lot's welds are unreachable for it to meet its quotas"
  :empty_name(:lot)            => "the name of the lot is empty"
  :empty_name(:weld)           => "the name of a weld is empty"
  :empty_name(:welder)         => "the name of a welder is empty"
  :empty_name(:procedure)      => "the name of a procedure is empty"
}

test result_problem {
  :not_chosen         => "that weld wasn't chosen"
  :contradicts_record => "that attempt already has a different verdict"
  :already_passed     => "that weld has already passed"
  :out_of_turn(2)     => "attempt 2 has to come first"
  :unreachable        => "that weld is unreachable, and has been replaced"
}

test finding_problem {
  :in_no_lot   => "that weld isn't in any lot"
  :not_come_up => "that attempt hasn't come up"
}

test look_back_problem {
  :not_rejected => "that weld's attempt 0 doesn't stand rejected"
}

test replacement_problem {
  :not_chosen        => "that weld wasn't chosen"
  :has_verdict       => "that weld already has a verdict"
  :no_stand_in       => "the group that it was drawn from has no unchosen weld"
  :needed_by("X")    => "lot X can't meet its quotas without that weld"
  :all_asked_by("K") => "a step in lot K has asked for all of a group that has that weld"
}

test save_problem {
  :damaged    => "the saved plan is damaged"
  :unreadable => "the saved plan isn't one that this version can read"
}
