// Selects welds for inspection, and widens the sample after each rejection.

must only panic explicitly

part laws, proofs/welds

import bytes { Bytes }
import sha256
import ./debts { BadLookBack, Debt }
import ./draws
import ./ledger { BadFinding, BadReplacement, BadResult, Ledger, Outcome, Reason, Verdict }
import ./lots { BadLot, Lot, Roster }
import ./quotas
import ./replacements
import ./steps

// The inspection of one project, by one method of examination.
//
// Its `every method` claims are proved of each call that changes a plan. A C header lists a claim
// of that form as "not proved" even so, which is why each of those calls repeats them.
pub type Plan { seed: u64, rosters: Map<Text, Roster>, ledger: Ledger, open_debts: List<Debt> = [] }
  // A debt belongs to one of the lots, and follows a rejection.
  claim every debt in @open_debts {
    @rosters.has(debt.lot) and @ledger.was_rejected(debt.rejected)
  }

  // No call drops a choice, changes its reason, or erases a verdict.
  claim every method { ledger.keeps(old @ledger, @ledger) }

  // No call leaves a lot short of its sample.
  claim every method {
    if (old self).meets_quotas() { @meets_quotas() }
  }

  // No call leaves a rejection without the welds that its step asks for.
  claim every method {
    if (old self).is_widened() { @is_widened() }
  }

  // No call leaves a debt unlisted, or open while a later lot could pay it.
  claim every method {
    if (old self).is_settled() { @is_settled() }
  }

Plan is Bytes { is_saved = true }

// A weld that was chosen, and why. `verdicts` begins with the original examination, which is
// followed by one for each repair. A weld that `is_found` was found outside the sample. No lot drew
// it, so its `reason` is blank. One that `is_unreachable` was replaced. Its stand-in has the same
// `reason`, and was chosen `in_place_of` it.
pub data Choice {
  weld: Text,
  reason: Reason,
  verdicts: List<Outcome>,
  is_found: Bool = false,
  is_unreachable: Bool = false,
  in_place_of: Text? = none,
}

const blank_reason = Reason { lot: "", scope: :lot, group: "" }

// An examination that's still owed. Attempt 0 is the weld as it was made, and attempt n follows its
// nth repair.
pub data Examination { weld: Text, attempt: Size }

// Anyone who knows the seed can tell which welds will be drawn, so keep it from the welders.
export fn Plan.new(seed: u64) -> Plan {
  claim result.seed == seed
    and result.meets_quotas()
    and result.is_widened()
    and result.is_in_turn()
  claim result.is_settled()

  Plan { seed, rosters: Map(), ledger: Ledger.new() }
}

// Adds a lot and draws its sample, which is widened at once for any of its welds that another lot
// has had rejected. Then it pays what it can of the open debts. Adding the same lot again changes
// nothing.
export fn Plan.add_lot(edit self, lot: Lot) fails BadLot {
  claim if succeeds {
    @rosters.get(lot.name) is some(kept) and kept.stands_for(lot) and kept.is_covered()
  }

  claim if succeeds and not (old @rosters).has(lot.name) { @rosters[lot.name].follows_seed(@seed) }
  claim @seed == old @seed
  claim every weld: Text { @verdicts(weld) == (old self).verdicts(weld) }
  claim every name, was in old @rosters { identical(@rosters.get(name), some(was)) }
  claim every name, _ in @rosters { name == lot.name or (old @rosters).has(name) }
  claim if fails { identical(self, old self) }

  claim ledger.replaces_nothing(old @ledger, @ledger)

  // This and the next three are Plan's `every method` claims.
  claim ledger.keeps(old @ledger, @ledger)
  claim if (old self).meets_quotas() { @meets_quotas() }
  claim if (old self).is_widened() { @is_widened() }
  claim if (old self).is_settled() { @is_settled() }

  // No weld is drawn out of its turn.
  claim if (old self).is_in_turn() { @is_in_turn() }

  // A new lot is taken exactly when it's sound, no name is empty and its quotas need no
  // unreachable weld. A refusal says what's wrong with it.
  claim if not (old @rosters).has(lot.name) {
    succeeds == (lot.is_sound() and lot.is_named() and not (old self).is_out_of_reach(lot))
  }

  claim if fails problem {
    match problem {
      :changed => (old @rosters).has(lot.name)
      :out_of_reach => @is_out_of_reach(lot) and any weld in lot.welds { @ledger.is_waived(weld) }
      else => problem.is_true_of(lot)
    }
  }

  // No lot joins the plan with a blank name, which would make two things one.
  claim if succeeds and not (old @rosters).has(lot.name) { @rosters[lot.name].is_named() }

  // A lot that's sent again changes nothing, whether it's taken or refused.
  claim if (old @rosters).has(lot.name) { identical(self, old self) }
  claim if succeeds { @has_taken(lot) }
  claim if (old self).has_taken(lot) { succeeds }

  roster = Roster.new(lot, @seed, is_resent: @rosters.has(lot.name))
  if @rosters.get(lot.name) is some(known) {
    if known != roster { fail :changed }
    proof lots.equal_roster_is_alike(known, roster, lot)
    return
  }

  proof quotas.only_waived_welds_put_lot_out_of_reach(@ledger, roster, lot)
  if quotas.is_lot_out_of_reach(@ledger, roster) { fail :out_of_reach }

  quotas.sample_lot(edit @ledger, roster)
  spec sampled = @ledger
  steps.widen_new_lot(edit @ledger, roster)
  @rosters[lot.name] = roster
  spec unpaid = self
  proof new_lot_keeps_rules(old self, sampled, unpaid, lot.name)

  debts.settle_lot(edit @open_debts, edit @ledger, @rosters)
  proof paying_keeps_rules(unpaid, self)
  proof draws.choices_join(old @ledger, unpaid.ledger, @ledger)
}

// Records the verdict of an outstanding examination. If it rejects attempt 0, that widens the
// sample of every lot that has the weld. Sending the same result again changes nothing.
export fn Plan.record(edit self, weld: Str, attempt: u32, verdict: Verdict) fails BadResult {
  claim @seed == old @seed and identical(@rosters, old @rosters)
  claim if fails { identical(self, old self) }

  // An examination that's owed can always be answered, and its verdict is kept as it was given.
  claim if (old self).is_owed(weld, attempt) { succeeds }
  claim if succeeds { @ledger.has_verdict(weld, attempt, verdict) }

  // A result that's already on record is taken again, and any other is refused for a true reason.
  claim succeeds
    == ((old self).is_owed(weld, attempt) or (old @ledger).has_verdict(weld, attempt, verdict))
  claim if fails problem { problem.is_true_of(old @ledger, weld, attempt) }

  // It's the only verdict that's added, so nothing passes without being examined.
  claim every other: Text {
    other == weld or @verdicts(other) == (old self).verdicts(other)
  }

  claim (old self).is_owed(weld, attempt) or identical(self, old self)
  claim if (old self).is_owed(weld, attempt) {
    @verdicts(weld) == (old self).verdicts(weld) + [verdict.outcome()]
  }

  // A repair isn't a sample, so it neither chooses a weld nor counts as one.
  claim if attempt > 0 or verdict is :passed {
    every other: Text { @ledger.is_chosen(other) == (old @ledger).is_chosen(other) }
  }

  claim ledger.replaces_nothing(old @ledger, @ledger)

  // This and the next three are Plan's `every method` claims.
  claim ledger.keeps(old @ledger, @ledger)
  claim if (old self).meets_quotas() { @meets_quotas() }
  claim if (old self).is_widened() { @is_widened() }
  claim if (old self).is_settled() { @is_settled() }

  // No weld is drawn out of its turn.
  claim if (old self).is_in_turn() { @is_in_turn() }

  is_new = @ledger.record(weld, attempt, verdict)
  proof debts.verdict_is_recorded(old @ledger, @ledger, @rosters, @open_debts, weld)
  proof draws.all_stay_in_turn(old @ledger, @ledger)
  proof steps.all_stay_widened(old @ledger, @ledger)
  proof quotas.all_lots_keep_quotas(old @ledger, @ledger)
  if is_new and attempt == 0 and verdict is :rejected { @widen_lots(weld) }
}

// Records that an attempt is defective, however that was found. It overrules a pass, which stays on
// record, rejects an attempt that's awaited, or brings in a weld that wasn't chosen as found
// outside the sample. For attempt 0, it widens the sample of every lot that has the weld. If the
// attempt already stands rejected, nothing changes.
export fn Plan.record_finding(edit self, weld: Str, attempt: u32) fails BadFinding {
  claim @seed == old @seed and identical(@rosters, old @rosters)
  claim if fails { identical(self, old self) }

  // It's taken for any attempt that has come up in any lot, and else refused for a true reason.
  claim succeeds == (@has_weld(weld) and (old @ledger).has_come_up(weld, attempt))
  claim if fails problem { (problem is :in_no_lot) == not @has_weld(weld) }

  // The attempt stands rejected, and if that's news, the next one is owed.
  claim if succeeds { @ledger.has_verdict(weld, attempt, :rejected) }
  claim if (old @ledger).has_verdict(weld, attempt, :rejected) {
    identical(self, old self)
  } else {
    fails or ledger.adds_defect(old @ledger, @ledger, weld, attempt)
  }

  claim every other: Text {
    other == weld or @verdicts(other) == (old self).verdicts(other)
  }

  // A weld that a finding brings in isn't taken for a drawn one.
  claim @ledger.was_drawn(weld) == (old @ledger).was_drawn(weld)

  // A repair isn't a sample, so its defect chooses no weld.
  claim if attempt > 0 {
    every other: Text { @ledger.is_chosen(other) == (old @ledger).is_chosen(other) }
  }

  claim ledger.replaces_nothing(old @ledger, @ledger)

  // This and the next three are Plan's `every method` claims.
  claim ledger.keeps(old @ledger, @ledger)
  claim if (old self).meets_quotas() { @meets_quotas() }
  claim if (old self).is_widened() { @is_widened() }
  claim if (old self).is_settled() { @is_settled() }

  // No weld is drawn out of its turn.
  claim if (old self).is_in_turn() { @is_in_turn() }

  if not @rosters.any((_, roster) => roster.welds.has(weld)) { fail :in_no_lot }

  is_new = @ledger.record_finding(weld, attempt)
  proof debts.verdict_is_recorded(old @ledger, @ledger, @rosters, @open_debts, weld)
  proof draws.all_stay_in_turn(old @ledger, @ledger)
  proof steps.all_stay_widened(old @ledger, @ledger)
  proof quotas.all_lots_keep_quotas(old @ledger, @ledger)
  if is_new and attempt == 0 { @widen_lots(weld) }
}

// Widens the sample of every lot that has the weld, after its original examination was rejected
// or one of its extra welds was replaced. Then later lots pay what they can of the debts that this
// leaves.
fn Plan.widen_lots(edit self, weld: Str) {
  proved require @ledger.was_rejected(weld)
  claim @seed == old @seed and identical(@rosters, old @rosters)
  claim ledger.only_chooses(old @ledger, @ledger)
  claim if (old self).is_in_turn() { @is_in_turn() }
  claim if debts.await_rejection(old @ledger, @rosters, old @open_debts, weld) { @is_settled() }
  claim every _, roster in @rosters {
    every each in roster.welds {
      if each == weld
          or (old @ledger).was_rejected(each) and steps.is_widened(old @ledger, roster, each) {
        steps.is_widened(@ledger, roster, each)
      }
    }
  }

  var widened = List<Text>()
  for lot, roster in @rosters {
    invariant ledger.only_chooses(old @ledger, @ledger)
    invariant if (old self).is_in_turn() { @is_in_turn() }
    invariant draws.draws_after(old @ledger, @ledger, weld)
    invariant every name, done in @rosters {
      _rest.has(name) or widened.has(name) or not done.welds.has(weld)
    }

    invariant every name in widened { @rosters.get(name) is some(done) and done.welds.has(weld) }
    invariant every name, done in @rosters {
      if not _rest.has(name) and done.welds.has(weld) { steps.is_widened(@ledger, done, weld) }
    }

    spec before = @ledger
    if roster.welds.has(weld) {
      steps.widen(edit @ledger, roster, weld)
      widened.push(lot)
    }

    proof draws.choices_join(old @ledger, before, @ledger)
    proof draws.causes_join(old @ledger, before, @ledger, weld)
    proof draws.all_stay_in_turn(before, @ledger)
    proof steps.all_stay_widened(before, @ledger)
  }

  spec unpaid = self
  proof debts.rejection_is_widened(old @ledger, @ledger, @rosters, @open_debts, weld)
  debts.settle_rejection(edit @open_debts, edit @ledger, @rosters, weld, widened)
  proof paying_keeps_rules(unpaid, self)
  proof draws.choices_join(old @ledger, unpaid.ledger, @ledger)
  proof steps.all_stay_widened(unpaid.ledger, @ledger)
  proof steps.all_stay_widened(old @ledger, @ledger)
  proof quotas.all_lots_keep_quotas(old @ledger, @ledger)
  prove every other: Text {
    @ledger.was_rejected(other) == (old @ledger).was_rejected(other)
  }
}

// Pays a rejected weld's open debts, oldest first, from the lots that were added before the owing
// lot, newest lot first. What's still lacking stays a debt. With nothing to draw, nothing changes.
export fn Plan.look_back(edit self, weld: Str) fails BadLookBack {
  claim @seed == old @seed and identical(@rosters, old @rosters)
  claim succeeds == (old @ledger).has_verdict(weld, 0, :rejected)
  claim if fails { identical(self, old self) }
  claim every other: Text { @verdicts(other) == (old self).verdicts(other) }

  claim ledger.replaces_nothing(old @ledger, @ledger)

  // This and the next three are Plan's `every method` claims.
  claim ledger.keeps(old @ledger, @ledger)
  claim if (old self).meets_quotas() { @meets_quotas() }
  claim if (old self).is_widened() { @is_widened() }
  claim if (old self).is_settled() { @is_settled() }

  // No weld is drawn out of its turn.
  claim if (old self).is_in_turn() { @is_in_turn() }

  // If it draws nothing, it changes nothing.
  claim if (old self).is_settled() and @ledger.histories.size == (old @ledger).histories.size {
    identical(self, old self)
  }

  // It draws only carried welds for this one, and leaves it no debt that an earlier lot could pay.
  claim debts.only_draws(old @ledger, @ledger, @rosters)
  claim draws.draws_after(old @ledger, @ledger, weld)
  claim every debt in @open_debts {
    if debt.rejected == weld { debts.is_spent(@ledger, @rosters, debt, :earlier) }
  }

  if not @ledger.was_rejected(weld) { fail :not_rejected }
  debts.pay_all(edit @open_debts, edit @ledger, @rosters, weld, :earlier)
  proof paying_keeps_rules(old self, self)
}

// Marks a chosen weld that has no verdict as unreachable, so that its examination is no longer
// owed. Its stand-in is the first unchosen weld of the lot and group that its reason names. Any
// other quota, step or debt that it counted toward draws what it then lacks. It's refused if a
// group that has the weld would have too few eligible welds for its quotas, or a step has asked for
// all of that group. Replacing the same weld again changes nothing.
export fn Plan.replace(edit self, weld: Str) fails BadReplacement {
  claim @seed == old @seed and identical(@rosters, old @rosters)
  claim if fails { identical(self, old self) }

  // It's taken whenever it can be, and else refused for a true reason.
  claim succeeds == ((old @ledger).is_unreachable(weld) or (old self).can_replace(weld))
  claim if fails problem { @bears_out(problem, weld) }
  claim if (old @ledger).is_unreachable(weld) { identical(self, old self) }

  // No weld escapes a step that has asked for all of its group.
  claim if (old self).is_demanded(weld) { identical(self, old self) }

  // It marks this weld alone, gives no verdict, and takes the stand-in that's next in the order.
  claim if succeeds { ledger.replaces(old @ledger, @ledger, weld) }
  claim if succeeds and not (old @ledger).is_unreachable(weld) {
    @ledger.histories[weld].stand_in is some(stand_in)
      and @ledger.histories[weld].reason is some(reason)
      and replacements.is_next(old @ledger, @rosters, reason, stand_in)
  }

  // This and the next three are Plan's `every method` claims.
  claim ledger.keeps(old @ledger, @ledger)
  claim if (old self).meets_quotas() { @meets_quotas() }
  claim if (old self).is_widened() { @is_widened() }
  claim if (old self).is_settled() { @is_settled() }

  // No weld is drawn out of its turn.
  claim if (old self).is_in_turn() { @is_in_turn() }

  history = @ledger.histories.get(weld) else fail :not_chosen
  if history.stand_in is not none { return }
  if not history.verdicts.is_empty() { fail :has_verdict }

  // A weld with no reason was found outside the sample, and so was rejected.
  reason = history.reason else fail :has_verdict
  stand_in = replacements.next_for(@ledger, @rosters, reason) else fail :no_stand_in
  if replacements.first_lot_to_need(@ledger, @rosters, weld) is some(lot) { fail :needed_by(lot) }
  if replacements.first_lot_to_demand(@ledger, @rosters, weld) is some(lot) {
    fail :all_asked_by(lot)
  }

  @ledger.replace(weld, stand_in)
  spec marked = self
  proof stand_in_is_in_turn(old self, self, stand_in)
  proof replacements.lots_can_meet_quotas_without(old @ledger, @ledger, weld)
  replacements.make_up_quotas(edit @ledger, @rosters, weld)

  spec sampled = self
  proof quotas_are_made_up(old self, marked, self, weld)
  proof replacements.replacement_joins(old @ledger, marked.ledger, @ledger, weld)
  proof replacements.others_stay_widened(old @ledger, @ledger, weld)
  prove debts.draws_alike(old @ledger, marked.ledger, weld)
  proof debts.samples_are_alike(old @ledger, marked.ledger, @ledger, weld)
  proof debts.weld_is_replaced(old @ledger, @ledger, @rosters, @open_debts, weld)
  if reason.escalation?.rejected is some(rejected) and @ledger.was_rejected(rejected) {
    @widen_lots(rejected)
    proof replacements.replacement_joins(old @ledger, sampled.ledger, @ledger, weld)
    proof quotas.all_lots_keep_quotas(sampled.ledger, @ledger)
  }
}

// Lists every chosen weld, in the order that they were chosen.
export fn Plan.choices(self) -> List<Choice> {
  claim result.size == @ledger.histories.size
  claim every weld, history in @ledger.histories {
    result.has(Choice {
      weld,
      reason: history.reason else blank_reason,
      verdicts: history.verdicts,
      is_found: not @ledger.was_drawn(weld),
      is_unreachable: @ledger.is_unreachable(weld),
      in_place_of: history.in_place_of,
    })
  }

  @ledger.histories.map((weld, history) => Choice {
    weld,
    reason: history.reason else blank_reason,
    verdicts: history.verdicts,
    is_found: history.reason is none,
    is_unreachable: history.stand_in is not none,
    in_place_of: history.in_place_of,
  })
}

// Lists the examinations that are owed, in the order that their welds were chosen.
export fn Plan.outstanding(self) -> List<Examination> {
  claim every each: Examination { result.has(each) == @is_owed(each.weld, each.attempt) }

  var owed = List<Examination>()
  for weld, history in @ledger.histories {
    invariant every each: Examination {
      owed.has(each) == (@is_owed(each.weld, each.attempt) and not _rest.has(each.weld))
    }

    if history.is_outstanding() {
      owed.push(Examination { weld, attempt: history.verdicts.size })
    }
  }

  owed
}

// Lists the open debts, oldest first. A debt holds no lot. A weld that a later lot takes for itself
// pays no debt, so one can stay listed although all of that welder's work is examined.
export fn Plan.debts(self) -> List<Debt> { @open_debts }

// Lists the lots in which every chosen weld has passed, as made or after a repair, or else is
// unreachable and has no finding. They're in the order that they were added. A lot leaves the list
// if an overlapping one draws another of its welds.
export fn Plan.accepted_lots(self) -> List<Text> {
  claim every name: Text {
    result.has(name) == (@rosters.get(name) is some(roster) and @has_cleared(roster))
  }

  var accepted = List<Text>()
  for name, roster in @rosters {
    if not roster.welds.any(weld => @ledger.is_outstanding(weld)) { accepted.push(name) }
  }

  accepted
}

// Why saved bytes can't be resumed: they fail their checksum, or this version can't read them.
pub type BadSave = damaged | unreadable

BadSave is Shown {
  fn text(self) -> Text {
    match self {
      :damaged => "the saved plan is damaged"
      :unreadable => "the saved plan isn't one that this version can read"
    }
  }
}

const checksum_size = 32

// Returns the whole plan as bytes, which hold the seed. Store them before you hand out newly chosen
// welds, since a plan that's lost draws others if its results then come in another order.
export fn Plan.save(self) -> List<u8> {
  claim is_save_of(result, self)

  // The choices themselves are saved, and not just the calls that made them, so that no later
  // change to the draw can move them.
  var saved = bytes.encode(self)
  checksum = sha256.sha256(saved)
  saved.extend(checksum)
  saved
}

// Returns the plan just as it was saved. It draws nothing.
export fn Plan.resume(saved: [u8]) -> Plan fails BadSave {
  claim every plan: Plan {
    if is_save_of(saved, plan) { succeeds and bytes.is_copy(result, plan) }
  }

  if saved.size < checksum_size { fail :damaged }

  body = saved[..saved.size - checksum_size]
  if sha256.sha256(body)[..] != saved[body.size..] { fail :damaged }
  bytes.try_decode<Plan>(body) else fail :unreadable
}

// Says in English what's wrong.
export fn lot_problem(problem: BadLot) -> Text { "{problem}" }

// Says in English what's wrong.
export fn result_problem(problem: BadResult) -> Text { "{problem}" }

// Says in English what's wrong.
export fn finding_problem(problem: BadFinding) -> Text { "{problem}" }

// Says in English what's wrong.
export fn look_back_problem(problem: BadLookBack) -> Text { "{problem}" }

// Says in English what's wrong.
export fn replacement_problem(problem: BadReplacement) -> Text { "{problem}" }

// Says in English what's wrong.
export fn save_problem(problem: BadSave) -> Text { "{problem}" }

spec fn Plan.verdicts(self, weld: Str) -> [Outcome] { @ledger.verdicts(weld) }

spec fn Plan.is_owed(self, weld: Str, attempt: Int) -> Bool { @ledger.is_owed(weld, attempt) }

spec fn Plan.has_weld(self, weld: Str) -> Bool {
  any _, roster in @rosters { roster.welds.has(weld) }
}

// The plan holds the very roster that this lot makes.
spec fn Plan.has_taken(self, lot: Lot) -> Bool {
  Roster.new(lot, @seed, is_resent: true) returns roster and @rosters.get(lot.name) == roster
}

spec fn Plan.is_out_of_reach(self, lot: Lot) -> Bool {
  Roster.new(lot, @seed) returns roster and not quotas.lot_can_meet_quotas(@ledger, roster)
}

// The weld awaits its original examination, its group has a stand-in, and no quota or step needs
// it.
spec fn Plan.can_replace(self, weld: Str) -> Bool {
  @is_owed(weld, 0)
    and @has_stand_in(weld)
    and replacements.every_lot_can_spare(@ledger, @rosters, weld)
    and not @is_demanded(weld)
}

spec fn Plan.is_demanded(self, weld: Str) -> Bool {
  opaque

  any _, roster in @rosters { steps.lot_demands(@ledger, roster, weld) }
}

spec fn Plan.has_stand_in(self, weld: Str) -> Bool {
  @ledger.histories.get(weld)?.reason is some(reason) and any _, roster in @rosters {
    roster.name == reason.lot and draws.has_unchosen(@ledger, roster, reason.scope, reason.group)
  }
}

// What the refusal says of the weld is so.
spec fn Plan.bears_out(self, problem: BadReplacement, weld: Str) -> Bool {
  match problem {
    :not_chosen => not @ledger.is_chosen(weld)
    :has_verdict => @verdicts(weld).size > 0
    :no_stand_in => not @has_stand_in(weld)
    :needed_by(lot) =>
      @rosters.get(lot) is some(roster) and not replacements.lot_can_spare(@ledger, roster, weld)
    :all_asked_by(lot) =>
      @rosters.get(lot) is some(roster) and steps.lot_demands(@ledger, roster, weld)
  }
}

spec fn Plan.has_cleared(self, roster: Roster) -> Bool {
  every weld in roster.welds {
    if @ledger.is_chosen(weld) {
      @verdicts(weld).last() == :passed
        or (@ledger.is_unreachable(weld) and @verdicts(weld).size == 0)
    }
  }
}

spec fn Plan.meets_quotas(self) -> Bool {
  every _, roster in @rosters {
    roster.is_covered() and quotas.lot_meets_quotas(@ledger, roster)
  }
}

spec fn Plan.is_widened(self) -> Bool {
  every _, roster in @rosters {
    every weld in roster.welds {
      if @ledger.was_rejected(weld) { steps.is_widened(@ledger, roster, weld) }
    }
  }
}

spec fn Plan.is_settled(self) -> Bool { debts.are_settled(@ledger, @rosters, @open_debts) }

// No weld was drawn out of its turn, and each reason names a lot and a group that have the weld. A
// weld that was found has no turn, but is in a lot.
spec fn Plan.is_in_turn(self) -> Bool {
  every weld, _ in @ledger.histories {
    if @ledger.was_drawn(weld) {
      any _, roster in @rosters { draws.is_in_turn(@ledger, roster, weld) }
    } else {
      @has_weld(weld)
    }
  }
}

spec fn is_save_of(saved: [u8], plan: Plan) -> Bool {
  if saved.size < checksum_size { return false }

  body = saved[..saved.size - checksum_size]
  bytes.spells(body, plan) and saved[body.size..] == sha256.sha256_of(body)
}
