// Rules about several calls. Nothing here is exported, or runs in the library.

part of welds

// Whatever its rules, no lot is accepted unless one of its welds was examined and passed.
pub proof fn no_lot_is_accepted_unseen(plan: Plan, name: Str) {
  require plan.is_sampled(), plan.rosters.has(name), plan.rosters[name].is_covered()
  claim if plan.accepted_lots().has(name) {
    any weld in plan.rosters[name].welds { plan.verdicts(weld).last() == :passed }
  }

  draws.something_is_chosen(plan.ledger, plan.rosters[name])
}

// Resuming succeeds, and gives back all that was saved, in the same order.
pub fn survives_saving(plan: Plan) -> ProofOnly<Bool> {
  claim succeeds and result

  resumed = Plan.resume(plan.save())
  proof_only(bytes.is_copy(resumed, plan))
}

// One of the calls that change a plan.
pub type Call = add_lot(Lot) | record(Text, u32, Verdict)

// Makes each call in turn, and carries on past any that's refused.
fn after(take plan: Plan, calls: [Call]) -> Plan {
  claim result.seed == (old plan).seed
  claim every name, was in (old plan).rosters { identical(result.rosters.get(name), some(was)) }
  claim ledger.keeps((old plan).ledger, result.ledger)

  for call in calls {
    match call {
      :add_lot(lot) => plan.add_lot(lot) catch _ {}
      :record(weld, attempt, verdict) => plan.record(weld, attempt, verdict) catch _ {}
    }
  }

  plan
}

// A lot that was taken can be sent again at any later time. It's taken, and changes nothing.
pub fn resends_lot(take plan: Plan, lot: Lot, between: [Call]) -> ProofOnly<Bool> {
  claim succeeds and result

  plan.add_lot(lot) catch _ { return proof_only(true) }
  var later = after(plan, between)
  spec before = later
  later.add_lot(lot)
  proof_only(identical(later, before))
}

// The same holds for a result.
pub fn resends_result(
  take plan: Plan,
  weld: Str,
  attempt: u32,
  verdict: Verdict,
  between: [Call],
) -> ProofOnly<Bool> {
  claim succeeds and result

  plan.record(weld, attempt, verdict) catch _ { return proof_only(true) }
  var later = after(plan, between)
  spec before = later
  later.record(weld, attempt, verdict)
  proof_only(identical(later, before))
}
