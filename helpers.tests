// Short ways for the other tests to read a plan, and to finish one.

import ./welds { Plan }

pub fn chosen(plan: Plan) -> List<Text> { plan.choices().map(choice => choice.weld) }

// Says why each weld after the first `known` was chosen. Steps are counted from 1, as in the
// report.
pub fn reasons(plan: Plan, known: Size = 0) -> List<Text> {
  plan.choices()[known..].map(choice => {
    var line = "{choice.weld}: {choice.reason.lot}, {choice.reason.group}"
    if choice.reason.escalation is some(escalation) {
      line.add(", step {escalation.step + 1} after {escalation.rejected}")
      if escalation.carried_from is some(lot) { line.add(", from {lot}") }
    } else {
      line.add(", quota")
    }

    if choice.in_place_of is some(weld) { line.add(", for {weld}") }
    if choice.is_unreachable { line.add("; unreachable") }
    line
  })
}

// Lists each outstanding examination's weld and attempt.
pub fn owed(plan: Plan) -> List<Text> {
  plan.outstanding().map(each => "{each.weld} {each.attempt}")
}

// Lists each open debt, beginning with its size.
pub fn owing(plan: Plan) -> List<Text> {
  plan.debts().map(debt => {
    "{debt.size}: {debt.lot}, {debt.group}, step {debt.step + 1} after {debt.rejected}"
  })
}

pub fn pass_all(edit plan: Plan) {
  for each in plan.outstanding() { plan.record(each.weld, u32(each.attempt), :passed) }
}
