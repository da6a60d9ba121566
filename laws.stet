// Rules about several calls. Nothing here is exported, or runs in the library.

part of welds

// Whatever its rules, no lot is accepted unless one of its welds was examined and passed.
pub proof fn no_lot_is_accepted_unseen(plan: Plan, name: Str) {
  require plan.meets_quotas(), plan.rosters.has(name), plan.rosters[name].is_covered()
  claim if plan.accepted_lots().has(name) {
    any weld in plan.rosters[name].welds { plan.verdicts(weld).last() == :passed }
  }

  quotas.something_is_chosen(plan.ledger, plan.rosters[name])
}

// Resuming succeeds, and gives back all that was saved, in the same order.
pub fn survives_saving(plan: Plan) -> ProofOnly<Bool> {
  claim succeeds and result

  resumed = Plan.resume(plan.save())
  proof_only(bytes.is_copy(resumed, plan))
}

// One of the calls that change a plan.
pub type Call =
  | add_lot(Lot)
  | record(Text, u32, Verdict)
  | record_finding(Text, u32)
  | look_back(Text)
  | replace(Text)

// Makes each call in turn, and carries on past any that's refused. No call may read a clock, a
// random number or anything else outside its arguments.
fn after(take plan: Plan, calls: [Call]) -> Plan uses nothing {
  claim terminates
  claim never panics
  claim if (old plan).is_sound() { result.is_sound() }
  claim result.seed == (old plan).seed
  claim every name, was in (old plan).rosters { identical(result.rosters.get(name), some(was)) }
  claim ledger.keeps((old plan).ledger, result.ledger)

  // A weld becomes unreachable only by a call that names it.
  claim every weld: Text {
    if result.ledger.is_unreachable(weld) {
      (old plan).ledger.is_unreachable(weld) or calls.has(:replace(weld))
    }
  }

  // And it never does once a step has asked for all of a group that has it.
  claim every weld: Text {
    if (old plan).is_demanded(weld) {
      result.ledger.is_unreachable(weld) == (old plan).ledger.is_unreachable(weld)
    }
  }

  for call in calls {
    invariant if (old plan).is_sound() { plan.is_sound() }
    invariant every weld: Text {
      if plan.ledger.is_unreachable(weld) {
        (old plan).ledger.is_unreachable(weld) or calls.has(:replace(weld))
      }
    }

    invariant every weld: Text {
      if (old plan).is_demanded(weld) {
        plan.ledger.is_unreachable(weld) == (old plan).ledger.is_unreachable(weld)
      }
    }

    proof stays_demanded(old plan, plan)
    match call {
      :add_lot(lot) => plan.add_lot(lot) catch _ {}
      :record(weld, attempt, verdict) => plan.record(weld, attempt, verdict) catch _ {}
      :record_finding(weld, attempt) => plan.record_finding(weld, attempt) catch _ {}
      :look_back(weld) => plan.look_back(weld) catch _ {}
      :replace(weld) => plan.replace(weld) catch _ {}
    }
  }

  plan
}

// What holds of a new plan, and after each call.
spec fn Plan.is_sound(self) -> Bool {
  @meets_quotas()
    and @is_widened()
    and @is_settled()
    and @is_in_turn()
    and every _, roster in @rosters {
      roster.is_covered() and roster.is_named() and roster.follows_seed(@seed)
    }
}

// Whatever calls were made, the quotas and the steps are met, and no lot is accepted unseen.
pub proof fn every_project_is_sound(seed: u64, calls: [Call], name: Str) {
  spec plan = after(Plan.new(seed), calls)
  claim plan.seed == seed and plan.is_sound()
  claim if plan.accepted_lots().has(name) {
    any weld in plan.rosters[name].welds { plan.verdicts(weld).last() == :passed }
  }

  if plan.rosters.has(name) { no_lot_is_accepted_unseen(plan, name) }
}

// Whatever was replaced, in this lot or in another, an accepted lot has as many passed welds in
// each group as its quotas ask for. No found or carried weld is counted among them in place of one
// that goes unexamined.
pub proof fn no_lot_is_accepted_short(seed: u64, calls: [Call], name: Str) {
  spec plan = after(Plan.new(seed), calls)

  require plan.accepted_lots().has(name)

  claim quotas.has_passed_own_quotas(plan.ledger, plan.rosters[name])

  quotas.sample_has_passed(plan.ledger, plan.rosters[name])
}

// No weld without a name is ever chosen, so none has a pass for two lots to share.
pub proof fn no_blank_weld_is_chosen(seed: u64, calls: [Call]) {
  claim not after(Plan.new(seed), calls).ledger.is_chosen("")
}

// However late a lot was added, the extra welds of a rejection in it come on top of its quotas.
pub proof fn no_rejection_is_free(seed: u64, calls: [Call], name: Str, weld: Str) {
  spec plan = after(Plan.new(seed), calls)

  require plan.rosters.has(name), plan.rosters[name].welds.has(weld), plan.ledger.was_rejected(weld)

  claim steps.is_widened_past_quotas(plan.ledger, plan.rosters[name], weld)

  steps.extras_add_to_quotas(plan.ledger, plan.rosters[name], weld)
}

// Once a step has asked for all of a group, its lot isn't accepted until each of those welds has
// passed, whatever calls follow. Only one that was already unreachable is let off.
pub proof fn no_weld_escapes_all(plan: Plan, name: Str, at: Size, weld: Str, calls: [Call]) {
  spec later = after(plan, calls)

  require plan.is_sound(), plan.rosters.has(name), at < plan.rosters[name].groups.size
  require steps.is_group_demanded(plan.ledger, plan.rosters[name], plan.rosters[name].groups[at])
  require plan.rosters[name].groups[at].welds.has(weld), not plan.ledger.is_unreachable(weld)

  claim if later.accepted_lots().has(name) { later.verdicts(weld).last() == :passed }

  steps.all_are_chosen(plan.ledger, plan.rosters[name], at, weld)
}

// Whatever calls were made, a debt is listed exactly when a marked step still lacks that many
// welds, and no later lot has an unchosen weld that would pay it.
pub proof fn no_extra_weld_is_dropped(seed: u64, calls: [Call], debt: Debt) {
  spec plan = after(Plan.new(seed), calls)
  claim plan.debts().has(debt)
    == (debts.is_called_for(plan.ledger, plan.rosters, debt)
      and debts.is_current(plan.ledger, plan.rosters, debt))
  claim if plan.debts().has(debt) { debts.is_spent(plan.ledger, plan.rosters, debt, :later) }
}

// Whatever follows a finding, no lot that has the weld is accepted until a later attempt passes.
pub fn finding_holds_its_lots(
  take plan: Plan,
  weld: Str,
  attempt: u32,
  calls: [Call],
  name: Str,
) -> ProofOnly<Bool> {
  claim succeeds and result

  plan.record_finding(weld, attempt) catch _ { return proof_only(true) }
  later = after(plan, calls)
  accepted = later.accepted_lots()
  proof_only(
    if accepted.has(name) and later.rosters[name].welds.has(weld) {
      later.verdicts(weld).size > attempt + 1 and later.verdicts(weld).last() == :passed
    }
  )
}

// The same seed and calls lead to the same plan, even if one run is saved and resumed on the way.
pub fn same_calls_choose_same_welds(seed: u64, earlier: [Call], later: [Call]) -> ProofOnly<Bool>
    uses nothing {
  claim succeeds and result

  unbroken = after(after(Plan.new(seed), earlier), later)
  saved = after(Plan.new(seed), earlier)
  read_back = Plan.resume(saved.save())
  proof copy_is_identical(read_back, saved)
  resumed = after(read_back, later)

  proof_only(identical(resumed, unbroken) and resumed.choices() == unbroken.choices())
}

// A lot that was taken can be sent again at any later time. It's taken, and changes nothing.
pub fn resends_lot(take plan: Plan, lot: Lot, between: [Call]) -> ProofOnly<Bool> {
  claim succeeds and result

  plan.add_lot(lot) catch _ { return proof_only(true) }
  var later = after(plan, between)
  spec before = later
  later.add_lot(lot)
  proof_only(identical(later, before))
}

// The same holds for a result.
pub fn resends_result(
  take plan: Plan,
  weld: Str,
  attempt: u32,
  verdict: Verdict,
  between: [Call],
) -> ProofOnly<Bool> {
  claim succeeds and result

  plan.record(weld, attempt, verdict) catch _ { return proof_only(true) }
  var later = after(plan, between)
  spec before = later
  later.record(weld, attempt, verdict)
  proof_only(identical(later, before))
}

// And it holds for a finding.
pub fn resends_finding(
  take plan: Plan,
  weld: Str,
  attempt: u32,
  between: [Call],
) -> ProofOnly<Bool> {
  claim succeeds and result

  plan.record_finding(weld, attempt) catch _ { return proof_only(true) }
  var later = after(plan, between)
  spec before = later
  later.record_finding(weld, attempt)
  proof_only(identical(later, before))
}

// And for a replacement.
pub fn resends_replacement(take plan: Plan, weld: Str, between: [Call]) -> ProofOnly<Bool> {
  claim succeeds and result

  plan.replace(weld) catch _ { return proof_only(true) }
  var later = after(plan, between)
  spec before = later
  later.replace(weld)
  proof_only(identical(later, before))
}
