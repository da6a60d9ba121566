// A name that the caller left blank.

import ./lots { Lot }
import ./rules { Rules }
import ./samples { more, percent }
import ./welds { Plan }

test "two lots can't share a pass through welds that have no name" {
  rules = Rules { quotas: [percent(:lot, 10)], steps: [more(:lot, 2)] }
  var plan = Plan.new(7)
  expect plan.add_lot(Lot { name: "A", welds: ["", "W1"], rules }) fails _
  expect plan.record("", 0, :passed) fails :not_chosen
  expect plan.add_lot(Lot { name: "B", welds: ["", "W3"], rules }) fails _
  expect plan.accepted_lots().is_empty()
}
