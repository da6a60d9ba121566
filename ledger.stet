// The record of which welds were chosen, why, and what their examinations found. It only grows.

import bytes { Bytes }
import ./rules { Scope }

// `rejected` comes first, so that a verdict that C left at zero doesn't pass a weld.
pub type Verdict = rejected | passed

// A verdict as it stands on record. An `overruled` one was a pass until a finding came, and counts
// as a rejection. It's not a Verdict, since no result may give it.
pub type Outcome = rejected | passed | overruled

pub fn Verdict.outcome(self) -> Outcome {
  // The claims about results are stated with this, so it has its own.
  claim (result is :passed) == (self is :passed) and result != :overruled

  match self {
    :rejected => :rejected
    :passed => :passed
  }
}

// Says whether a result with this verdict is already on record. An overruled attempt has had both.
pub table Outcome.agrees_with(self, verdict: Verdict) -> Bool {
  :rejected  | :rejected => true
  :passed    | :passed   => true
  :overruled | _         => true
  _          | _         => false
}

// The rejected weld that led to a choice, and the position of the step that was applied, from 0.
// A weld that was drawn to pay a debt is `carried_from` the lot that owed it, whose step that is.
pub data Escalation { rejected: Text, step: Size, carried_from: Text? = none }

// Why a weld was drawn. `group` names the welder or the procedure whose work it was drawn from, or
// the lot. With no `escalation`, it was drawn to meet a quota.
pub data Reason { lot: Text, scope: Scope, group: Text, escalation: Escalation? = none }

// `verdicts` begins with the original examination, which is followed by one for each repair. A weld
// with no `reason` wasn't drawn, but was found outside the sample. One that has a `stand_in` is
// unreachable, and that stand-in was chosen `in_place_of` it.
pub data History {
  reason: Reason?,
  verdicts: List<Outcome> = [],
  stand_in: Text? = none,
  in_place_of: Text? = none,
}

// Why a result can't be recorded. `out_of_turn` holds the attempt that's awaited.
pub type BadResult =
  | not_chosen
  | contradicts_record
  | already_passed
  | out_of_turn(Size)
  | unreachable

BadResult is Shown {
  fn text(self) -> Text {
    match self {
      :not_chosen => "that weld wasn't chosen"
      :contradicts_record => "that attempt already has a different verdict"
      :already_passed => "that weld has already passed"
      :out_of_turn(awaited) => "attempt {awaited} has to come first"
      :unreachable => "that weld is unreachable, and has been replaced"
    }
  }
}

// Why a finding can't be recorded.
pub type BadFinding = in_no_lot | not_come_up

BadFinding is Shown {
  fn text(self) -> Text {
    match self {
      :in_no_lot => "that weld isn't in any lot"
      :not_come_up => "that attempt hasn't come up"
    }
  }
}

// Why a weld can't be replaced. `needed_by` names a lot that has too few other welds for a quota.
// `all_asked_by` names the oldest lot in which a step has asked for all of a group that has it.
pub type BadReplacement =
  | not_chosen
  | has_verdict
  | no_stand_in
  | needed_by(Text)
  | all_asked_by(Text)

BadReplacement is Shown {
  fn text(self) -> Text {
    match self {
      :not_chosen => "that weld wasn't chosen"
      :has_verdict => "that weld already has a verdict"
      :no_stand_in => "the group that it was drawn from has no unchosen weld"
      :needed_by(lot) => "lot {lot} can't meet its quotas without that weld"
      :all_asked_by(lot) => "a step in lot {lot} has asked for all of a group that has that weld"
    }
  }
}

pub type Ledger { pub readonly histories: Map<Text, History> }
  // A weld that's given as a reason is in the ledger too.
  claim every _, history in @histories {
    if history.reason?.escalation is some(escalation) { @histories.has(escalation.rejected) }
  }

  // Only a defect gets a weld into the ledger without a draw.
  claim every _, history in @histories {
    if history.reason is none { history.verdicts.first() == :rejected }
  }

  // No attempt follows a pass that stands, so overruling one always leaves a repair owed.
  claim every _, history in @histories {
    every at in 1..history.verdicts.size { history.verdicts[at - 1] != :passed }
  }

  // An unreachable weld's stand-in is another chosen weld, which names it and has its reason.
  claim every weld, history in @histories {
    if history.stand_in is some(stand_in) {
      stand_in != weld
        and @histories.get(stand_in) is some(other)
        and other.in_place_of == weld
        and other.reason == history.reason
    }
  }

  // An unreachable weld has never passed as made.
  claim every _, history in @histories {
    if history.stand_in is not none { history.verdicts.first() is none | some(:rejected) }
  }
  claim every method { keeps(old self, self) }

pub Ledger is Bytes

// No choice is dropped or given another reason or stand-in, and no verdict is erased. The only
// change to one is that a pass may be overruled.
pub spec fn keeps(before: Ledger, after: Ledger) -> Bool {
  every weld, was in before.histories {
    after.histories.get(weld) is some(now)
      and now.reason == was.reason
      and now.in_place_of == was.in_place_of
      and (was.stand_in is none or now.stand_in == was.stand_in)
      and was.verdicts.size <= now.verdicts.size
      and every at in 0..was.verdicts.size {
        now.verdicts[at] == was.verdicts[at]
          or (was.verdicts[at] == :passed and now.verdicts[at] == :overruled)
      }
  }
}

// It's kept, and no weld has become unreachable.
pub spec fn replaces_nothing(before: Ledger, after: Ledger) -> Bool {
  keeps(before, after)
    and every weld: Text { after.is_unreachable(weld) == before.is_unreachable(weld) }
}

// This weld is now unreachable, and no other has become so. No verdict has changed.
pub spec fn replaces(before: Ledger, after: Ledger, weld: Str) -> Bool {
  keeps(before, after) and every each: Text {
    after.is_unreachable(each) == (each == weld or before.is_unreachable(each))
      and after.verdicts(each) == before.verdicts(each)
  }
}

// Every history is as it was, and any new one has no verdict or stand-in yet.
pub spec fn only_chooses(before: Ledger, after: Ledger) -> Bool {
  (every weld, was in before.histories { after.histories.get(weld) == was })
    and every weld, now in after.histories {
      before.histories.has(weld) or (now.verdicts.size == 0 and now.stand_in is none)
    }
}

// The weld's verdicts so far. One that wasn't chosen has none.
pub spec fn Ledger.verdicts(self, weld: Str) -> [Outcome] {
  if @histories.get(weld) is some(history) { history.verdicts } else { [] }
}

// The weld was chosen and hasn't passed, and this attempt is the next. An unreachable weld owes
// only its repairs.
pub spec fn Ledger.is_owed(self, weld: Str, attempt: Int) -> Bool {
  @histories.has(weld)
    and @verdicts(weld).last() != :passed
    and attempt == @verdicts(weld).size
    and (attempt > 0 or not @is_unreachable(weld))
}

// The attempt has had this verdict. One whose pass was overruled has had both.
pub spec fn Ledger.has_verdict(self, weld: Str, attempt: Int, verdict: Verdict) -> Bool {
  match verdict {
    :passed => @verdicts(weld).get(attempt) is some(:passed | :overruled)
    :rejected => @verdicts(weld).get(attempt) is some(:rejected | :overruled)
  }
}

// The attempt has a verdict or is awaited. Attempt 0 was made even if nobody chose it.
pub spec fn Ledger.has_come_up(self, weld: Str, attempt: Int) -> Bool {
  attempt == 0 or attempt < @verdicts(weld).size or @is_owed(weld, attempt)
}

// The attempt's pass is overruled, or else it's added as rejected. The weld's other verdicts stay,
// and it owes the next attempt.
pub spec fn adds_defect(before: Ledger, after: Ledger, weld: Str, attempt: Int) -> Bool {
  was = before.verdicts(weld)
  now = after.verdicts(weld)
  after.is_owed(weld, attempt + 1)
    and now.get(attempt) == if was.get(attempt) == :passed { :overruled } else { :rejected }
    and every at in 0..attempt { now.get(at) == was.get(at) }
}

// What the refusal says of the result is so.
pub spec fn BadResult.is_true_of(self, ledger: Ledger, weld: Str, attempt: Int) -> Bool {
  match self {
    :not_chosen => not ledger.histories.has(weld)
    :contradicts_record => attempt < ledger.verdicts(weld).size
    :already_passed => ledger.verdicts(weld).last() == :passed
    :out_of_turn(awaited) => awaited < attempt and ledger.is_owed(weld, awaited)
    :unreachable => ledger.is_unreachable(weld)
  }
}

pub fn Ledger.new() -> Ledger { Ledger { histories: Map() } }

// What the rules about quotas and steps ask of a weld. They're stated with the functions in this
// section, so each of those has a claim of its own.

pub fn Ledger.is_chosen(self, weld: Str) -> Bool {
  claim result == any chosen, _ in @histories { chosen == weld }

  @histories.has(weld)
}

// Says whether the weld was chosen by a draw, rather than found outside the sample.
pub fn Ledger.was_drawn(self, weld: Str) -> Bool {
  claim result
    == any chosen, history in @histories { chosen == weld and history.reason is not none }

  @histories.get(weld) is some(history) and history.reason is not none
}

// Says whether the weld's original examination stands rejected, whatever became of its repairs.
pub fn Ledger.was_rejected(self, weld: Str) -> Bool {
  claim result == @has_verdict(weld, 0, :rejected)

  @histories.get(weld) is some(history) and history.verdicts.first() is some(:rejected | :overruled)
}

// Returns the weld whose rejection led to this one being chosen, if there is one.
pub fn Ledger.drawn_after(self, weld: Str) -> Str? {
  claim result == @histories.get(weld)?.reason?.escalation?.rejected

  history = try @histories.get(weld)
  escalation = try history.reason?.escalation
  escalation.rejected
}

// Returns the position of the step that drew the weld, if it was drawn to pay a debt.
pub fn Ledger.carried_at(self, weld: Str) -> Size? {
  spec drawn_for = @histories.get(weld)?.reason?.escalation
  claim result == if drawn_for?.carried_from is none { none } else { drawn_for?.step }

  history = try @histories.get(weld)
  escalation = try history.reason?.escalation
  if escalation.carried_from is none { none } else { escalation.step }
}

// Says whether the weld was replaced, even if it has had a finding since.
pub fn Ledger.is_unreachable(self, weld: Str) -> Bool {
  claim result == (@histories.get(weld)?.stand_in is not none)

  @histories.get(weld) is some(history) and history.stand_in is not none
}

// Says whether the weld is one of a rejection's extra welds. One that's unreachable no longer is.
pub fn Ledger.counts_toward(self, weld: Str, rejected: Str) -> Bool {
  claim result == (@drawn_after(weld) == rejected and not @is_unreachable(weld))

  history = @histories.get(weld) else return false
  escalation = history.reason?.escalation else return false
  escalation.rejected == rejected and history.stand_in is none
}

// Says whether the weld goes unexamined, as an unreachable one does unless a finding comes for it.
pub fn Ledger.is_waived(self, weld: Str) -> Bool {
  claim result == (@is_unreachable(weld) and @verdicts(weld).size == 0)

  @histories.get(weld) is some(history) and history.is_waived()
}

// Says whether quotas may count on the weld. They can't if it's found, carried or unreachable.
pub fn Ledger.is_eligible(self, weld: Str) -> Bool {
  spec is_found = @is_chosen(weld) and not @was_drawn(weld)
  claim result == not (is_found or @carried_at(weld) is not none or @is_unreachable(weld))

  history = @histories.get(weld) else return true
  reason = history.reason else return false
  reason.escalation?.carried_from is none and history.stand_in is none
}

// Which examinations are outstanding.

// Says whether the weld is waiting for its original examination, or for that of a repair.
pub fn Ledger.is_outstanding(self, weld: Str) -> Bool {
  @histories.get(weld) is some(history) and history.is_outstanding()
}

pub fn History.is_outstanding(self) -> Bool { not @is_cleared() and not @is_waived() }

fn History.is_cleared(self) -> Bool { @verdicts.last() == :passed }

fn History.is_waived(self) -> Bool { @stand_in is not none and @verdicts.is_empty() }

// Changes to the ledger.

pub fn Ledger.choose(edit self, weld: Str, reason: Reason) {
  proved require not @is_chosen(weld)
  proved require if reason.escalation is some(escalation) { @was_rejected(escalation.rejected) }

  @histories[weld] = History { reason }
}

// Marks a weld as unreachable, and chooses its stand-in for the same reason.
pub fn Ledger.replace(edit self, weld: Str, stand_in: Str) {
  proved require @is_owed(weld, 0) and not @is_chosen(stand_in)
  claim replaces(old self, self, weld)
  claim @histories[weld].stand_in == stand_in
  claim every other: Text {
    @is_chosen(other) == (other == stand_in or (old self).is_chosen(other))
  }

  edit history = @histories[weld]
  history.stand_in = stand_in
  reason = history.reason
  @histories[stand_in] = History { reason, in_place_of: weld }
}

// Records the verdict of attempt 0, the original examination, or of attempt n, the nth repair.
// Returns false if it was already recorded, so that a caller can safely send a result twice.
pub fn Ledger.record(edit self, weld: Str, attempt: u32, verdict: Verdict) -> Bool fails BadResult {
  claim succeeds
    == ((old self).is_owed(weld, attempt) or (old self).has_verdict(weld, attempt, verdict))
  claim if fails problem { problem.is_true_of(old self, weld, attempt) }
  claim if fails or not result { identical(self, old self) }
  claim replaces_nothing(old self, self)

  // A verdict that's owed is added to its weld's, and nothing else changes.
  claim if succeeds { result == (old self).is_owed(weld, attempt) }
  claim if succeeds and result {
    @verdicts(weld) == (old self).verdicts(weld) + [verdict.outcome()]
  }

  claim every other: Text {
    other == weld or @histories.get(other) == (old @histories).get(other)
  }

  edit history = @histories.get(weld) else fail :not_chosen
  if history.verdicts.get(attempt) is some(recorded) {
    if not recorded.agrees_with(verdict) { fail :contradicts_record }
    return false
  }

  if history.is_cleared() { fail :already_passed }
  if history.is_waived() { fail :unreachable }
  if attempt > history.verdicts.size { fail :out_of_turn(history.verdicts.size) }
  history.verdicts.push(verdict.outcome())
  true
}

// Makes the attempt stand rejected. Returns false if it already did. A weld that wasn't chosen
// joins the ledger as found outside the sample, so it has to be in a lot.
pub fn Ledger.record_finding(edit self, weld: Str, attempt: u32) -> Bool fails BadFinding {
  claim succeeds == (old self).has_come_up(weld, attempt)
  claim if fails problem { problem is :not_come_up }
  claim if fails or not result { identical(self, old self) }
  claim if succeeds {
    result == not (old self).has_verdict(weld, attempt, :rejected)
  }

  claim if succeeds and result { adds_defect(old self, self, weld, attempt) }
  claim @was_drawn(weld) == (old self).was_drawn(weld)
  claim replaces_nothing(old self, self)
  claim every other: Text {
    other == weld or @histories.get(other) == (old @histories).get(other)
  }

  if attempt == 0 and not @is_chosen(weld) {
    @histories[weld] = History { reason: none, verdicts: [:rejected] }
    return true
  }

  edit history = @histories.get(weld) else fail :not_come_up
  if edit history.verdicts.get(attempt) is some(recorded) {
    if recorded != :passed { return false }
    recorded = :overruled
    return true
  }

  if history.is_cleared() or attempt > history.verdicts.size { fail :not_come_up }
  history.verdicts.push(:rejected)
  true
}
