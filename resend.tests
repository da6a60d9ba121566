// A caller may send its whole register again. A lot that has changed in any one way is refused, and
// one that's only listed differently is taken. Neither changes the plan.

import ./lots { Lot, Work }
import ./samples { forty_welds, more, percent }
import ./welds { Plan }

// No rule looks at procedures, so that a lot is still valid when their lists are changed.
fn first_sent() -> Lot {
  forty_welds([percent(:welder, 10), percent(:lot, 15)], [more(:welder, 2), more(:lot, 3)])
}

fn plan_under_way() -> Plan {
  var plan = Plan.new(7)
  plan.add_lot(first_sent())
  plan.record("W17", 0, :rejected)
  plan.record("W15", 0, :passed)
  plan
}

type Change =
  | swap_welders_names
  | rename_welder
  | swap_two_welds_welders
  | share_weld
  | add_idle_welder
  | swap_procedures_names
  | rename_procedure
  | unlist_weld
  | drop_procedure
  | swap_scopes
  | add_weld
  | drop_weld
  | rename_weld
  | quota_scope
  | quota_examine
  | quota_out_of
  | quota_minimum
  | drop_quota
  | swap_quotas
  | step_scope
  | step_count
  | step_extent
  | step_mark
  | drop_step
  | swap_steps

fn changed(change: Change) -> Lot {
  var lot = first_sent()
  match change {
    :swap_welders_names => swap(edit lot.welders[0].name, edit lot.welders[1].name)
    :rename_welder => lot.welders[0].name = "Anne"
    :swap_two_welds_welders => swap(edit lot.welders[0].welds[0], edit lot.welders[1].welds[0])
    :share_weld => lot.welders[1].welds.push("W1")
    :add_idle_welder => lot.welders.push(Work { name: "Cy", welds: [] })
    :swap_procedures_names => swap(edit lot.procedures[0].name, edit lot.procedures[1].name)
    :rename_procedure => lot.procedures[1].name = "P3"
    :unlist_weld => lot.procedures[1].welds.truncate(9)
    :drop_procedure => lot.procedures.truncate(1)
    :swap_scopes => swap(edit lot.welders, edit lot.procedures)
    :add_weld => {
      lot.welds.push("W41")
      lot.welders[1].welds.push("W41")
    }
    :drop_weld => {
      lot.welds.truncate(39)
      lot.welders[1].welds.truncate(19)
      lot.procedures[1].welds.truncate(9)
    }
    :rename_weld => {
      lot.welds[0] = "w1"
      lot.welders[0].welds[0] = "w1"
      lot.procedures[0].welds[0] = "w1"
    }
    :quota_scope => lot.rules.quotas[1].scope = :welder
    :quota_examine => lot.rules.quotas[1].examine = 14
    :quota_out_of => lot.rules.quotas[1].out_of = 101
    :quota_minimum => lot.rules.quotas[1].minimum = 1
    :drop_quota => lot.rules.quotas.truncate(1)
    :swap_quotas => lot.rules.quotas.reverse()
    :step_scope => lot.rules.steps[1].scope = :welder
    :step_count => lot.rules.steps[1].extent = :more(4)
    :step_extent => lot.rules.steps[1].extent = :all
    :step_mark => lot.rules.steps[0].carries = true
    :drop_step => lot.rules.steps.truncate(1)
    :swap_steps => lot.rules.steps.reverse()
  }

  lot
}

// Saves are compared, since `==` ignores the order of the choices and of the draw.
test "a lot that's sent again with one thing changed is refused" {
  var plan = plan_under_way()
  expect plan.add_lot(changed(each(Change.all))) fails :changed
  expect plan.save() == plan_under_way().save()
}

test "a lot that's only listed differently is taken, and changes nothing" {
  var lot = first_sent()
  match each(0..6) {
    0 => lot.welds.reverse()
    1 => lot.welders.reverse()
    2 => lot.procedures.reverse()
    3 => lot.welders[0].welds.reverse()
    4 => lot.procedures[1].welds.reverse()
    else => lot.welders[0].welds.push("W1")
  }

  var plan = plan_under_way()
  plan.add_lot(lot)
  expect plan.save() == plan_under_way().save()
}
