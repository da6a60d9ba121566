import ./lots { Work }
import ./samples { forty_welds, more, numbered, percent }

// Seed 7 draws Ann's welds in the order 17 15 6 5 9 14 4 20, and Bo's in the order 26 33 34 22 23.
fn plan_with(lot: Lot) -> Plan {
  var plan = Plan.new(7)
  plan.add_lot(lot)
  plan
}

fn Plan.chosen(self) -> List<Text> { @choices().map(choice => choice.weld) }

fn tenth_of_each_welder() -> Lot { forty_welds([percent(:welder, 10)], [more(:welder, 2)]) }

// A lot of any of the forty welds, with no lists of work.
fn section(name: Str, welds: [Text], sample_percent: u32) -> Lot {
  rules = forty_welds([percent(:lot, sample_percent)], [more(:lot, 2)]).rules
  Lot { name, welds, rules }
}

test "each welder's work is sampled, and each choice says why" {
  plan = plan_with(tenth_of_each_welder())
  expect plan.chosen() == ["W17", "W15", "W26", "W33"]
  expect plan.choices()[2].reason == Reason { lot: "L", scope: :welder, group: "Bo" }
  expect plan.outstanding() == plan.chosen().map(weld => Examination { weld, attempt: 0 })
}

test "the welders' samples count toward the lot's" {
  plan = plan_with(forty_welds([percent(:lot, 10), percent(:welder, 5)], [more(:lot, 2)]))
  expect plan.chosen() == ["W17", "W26", "W33", "W34"]
  expect plan.choices().map(choice => choice.reason.group) == ["Ann", "Bo", "L", "L"]
}

test "a weld that two welders share counts for both" {
  var lot = tenth_of_each_welder()
  lot.welders.push(Work { name: "Cy", welds: ["W5", "W6", "W22"] })
  expect plan_with(lot).chosen() == ["W22", "W17", "W15", "W26"]
}

test "a weld that two lots share counts for both" {
  var plan = plan_with(tenth_of_each_welder())
  plan.add_lot(section("crossing", numbered(15, 24), 30))
  expect plan.chosen() == ["W17", "W15", "W26", "W33", "W22"]
}

test "a lot can be added again, but can't be changed" {
  var plan = plan_with(tenth_of_each_welder())
  var lot = tenth_of_each_welder()
  lot.welds.reverse()
  plan.add_lot(lot)

  expect plan.add_lot(section("L", numbered(1, 40), 50)) fails :changed
  expect plan == plan_with(tenth_of_each_welder())
}

test "over many seeds, every weld is drawn about as often" {
  var times = Map<Text, Int>()
  for seed in 0..1000 {
    var plan = Plan.new(u64(seed))
    plan.add_lot(section("L", numbered(1, 10), 20))
    for weld in plan.chosen() { times.increment(weld) }
  }

  // 200 is expected, with a standard deviation of 13.
  expect times.size == 10 and times.all((_, count) => 160 <= count <= 240)
}
