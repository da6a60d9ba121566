// A name that the caller left blank.

import ./helpers { chosen }
import ./lots { Lot, NameKind, Work }
import ./rules { Rules }
import ./samples { anns, d1_with_empty, lot_by, more, percent }
import ./welds { Plan }

test "two lots can't share a pass through welds that have no name" {
  rules = Rules { quotas: [percent(:lot, 10)], steps: [more(:lot, 2)] }
  var plan = Plan.new(7)
  expect plan.add_lot(Lot { name: "A", welds: ["", "W1"], rules }) fails :empty_name(:weld)
  expect plan.record("", 0, :passed) fails :not_chosen
  expect plan.add_lot(Lot { name: "B", welds: ["", "W3"], rules }) fails :empty_name(:weld)
  expect plan.accepted_lots().is_empty()
}

test "a new lot with an empty name is refused, and the refusal says which kind" {
  var plan = Plan.new(7)
  for kind in NameKind.all {
    plan.add_lot(d1_with_empty(kind)) catch problem { expect problem == :empty_name(kind) }
    expect plan.save() == Plan.new(7).save()
  }

  plan.add_lot(anns("D1", 1, 4))
  expect chosen(plan) == ["W4"]
}

test "an empty name is refused as such if it's there twice, or has no welds" {
  var plan = Plan.new(7), lot = anns("D1", 1, 4)
  lot.welders.push(Work { name: "", welds: [] })
  expect plan.add_lot(lot) fails :empty_name(:welder)
  expect plan.add_lot(lot_by("Ann", "D1", ["", ""])) fails :empty_name(:weld)
}

test "an empty name is refused after a fault in the rules, and before any other fault" {
  var plan = Plan.new(7), no_quotas = d1_with_empty(:lot), w1_twice = d1_with_empty(:procedure)
  no_quotas.rules.quotas.clear()
  w1_twice.welds.push("W1")

  expect plan.add_lot(no_quotas) fails :bad_rules(:no_quotas)
  expect plan.add_lot(lot_by("Ann", "", [])) fails :empty_name(:lot)
  expect plan.add_lot(w1_twice) fails :empty_name(:procedure)
  expect plan.save() == Plan.new(7).save()
}

test "an empty welder is named before an empty procedure, and neither once the lot is added" {
  var plan = Plan.new(7), lot = d1_with_empty(:welder)
  lot.procedures[0].name = ""
  expect plan.add_lot(lot) fails :empty_name(:welder)
  expect plan.save() == Plan.new(7).save()

  plan.add_lot(anns("D1", 1, 4))
  saved = plan.save()
  expect plan.add_lot(lot) fails :changed
  expect plan.save() == saved
}
