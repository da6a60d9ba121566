// Compares the library with a slow, plain model of the rules in README.md and NOTES.md, on small
// projects in which lots, welders and procedures overlap. The model uses the library's types, but
// none of its code.

import sha256
import sim
import ./debts { Debt }
import ./ledger { BadReplacement, Escalation, Outcome, Reason, Verdict }
import ./lots { Lot, Work }
import ./rules { Extent, Quota, Rules, Scope, Step }
import ./welds { Choice, Examination, Plan }

// `debts` keeps even those that are paid, until the next replacement. Their sizes are worked out
// whenever they're needed. `demands` has a lot's name and a weld, for each weld of a group that a
// step of that lot asked for in full.
type Model {
  seed: u64,
  lots: List<Lot> = [],
  choices: List<Choice> = [],
  debts: List<Debt> = [],
  demands: List<(Text, Text)> = [],
}

fn Model.find(self, weld: Str) -> Choice? { @choices.first_where(choice => choice.weld == weld) }

fn Model.cause_of(self, weld: Str) -> Text? { @find(weld)?.reason.escalation?.rejected }

fn Model.is_reachable(self, weld: Str) -> Bool { @find(weld)?.is_unreachable != true }

fn Model.outcome(self, weld: Str, attempt: Size) -> Outcome? {
  choice = try @find(weld)
  choice.verdicts.get(attempt)
}

fn Model.ranked(self, welds: [Text]) -> List<Text> {
  welds.sorted_by(weld => sha256.sha256("{@seed}:{weld}"))
}

// Chooses one more of these welds, and returns false if there's none left.
fn Model.choose_one(edit self, welds: [Text], reason: Reason) -> Bool {
  left = @ranked(welds).filter(weld => @find(weld) is none)
  weld = left.first() else return false
  @choices.push(Choice { weld, reason, verdicts: [] })
  true
}

fn all_work(lot: Lot) -> List<(Scope, Work)> {
  var lists: List<(Scope, Work)> = [(:lot, Work { name: lot.name, welds: lot.welds })]
  for work in lot.welders { lists.push((:welder, work)) }
  for work in lot.procedures { lists.push((:procedure, work)) }
  lists.sorted_by(((scope, work)) => (work.welds.size, Int(scope), work.name[..]))
}

// A lot's sample is the drawn welds that weren't carried or replaced, and that none of its own
// rejections led to.
fn Model.is_short(self, lot: Lot, quota: Quota, welds: [Text]) -> Bool {
  sampled = welds.count(weld => {
    @find(weld)?.is_found == false and @is_reachable(weld) and @generation(lot, weld) == 0
  })

  sampled < quota.minimum or sampled * quota.out_of < welds.size * quota.examine
}

fn Model.is_eligible(self, weld: Str) -> Bool {
  choice = @find(weld) else return true
  not choice.is_found
    and not choice.is_unreachable
    and choice.reason.escalation?.carried_from is none
}

// The welds of each group that has fewer eligible welds than a quota asks for.
fn Model.short_work(self, lot: Lot) -> List<Text> {
  short = all_work(lot).filter(((scope, work)) => {
    size = work.welds.size
    eligible = work.welds.count(weld => @is_eligible(weld))
    lot.rules.quotas.any(quota => {
      quota.scope == scope
        and (eligible < min(Int(quota.minimum), size)
          or eligible * quota.out_of < size * quota.examine)
    })
  })

  short.flat_map(((_, work)) => work.welds)
}

fn Model.is_out_of_reach(self, lot: Lot) -> Bool {
  @short_work(lot).any(weld => not @is_reachable(weld) and @outcome(weld, 0) is none)
}

fn Model.sample(edit self, lot: Lot) {
  for (scope, work) in all_work(lot) {
    for quota in lot.rules.quotas.filter(quota => quota.scope == scope) {
      reason = Reason { lot: lot.name, scope, group: work.name }
      while @is_short(lot, quota, work.welds) and @choose_one(work.welds, reason) {}
    }
  }
}

// Returns false if the lot is refused.
fn Model.add_lot(edit self, lot: Lot) -> Bool {
  if @is_out_of_reach(lot) { return false }

  @lots.push(lot)
  @sample(lot)
  for weld in @ranked(lot.welds) {
    if @outcome(weld, 0) is some(:rejected | :overruled) { @widen(lot, weld) }
  }

  @pay_debts()
  true
}

fn Model.generation(self, lot: Lot, weld: Str) -> Size {
  if @find(weld)?.reason.escalation is some(escalation) and escalation.carried_from is not none {
    escalation.step + 1
  } else if @cause_of(weld) is some(cause) and lot.welds.has(cause) {
    @generation(lot, cause) + 1
  } else {
    0
  }
}

fn Model.needs_more(self, extent: Extent, welds: [Text], rejected: Str) -> Bool {
  :more(count) = extent else return true
  welds.count(weld => @cause_of(weld) == rejected and @is_reachable(weld)) < count
}

fn Model.widen(edit self, lot: Lot, rejected: Text) {
  position = min(@generation(lot, rejected), lot.rules.steps.size - 1)
  step = lot.rules.steps[position]
  for (scope, work) in all_work(lot) {
    if scope != step.scope or not work.welds.has(rejected) { continue }

    escalation = Escalation { rejected, step: position }
    reason = Reason { lot: lot.name, scope, group: work.name, escalation }
    while @needs_more(step.extent, work.welds, rejected) and @choose_one(work.welds, reason) {}

    if step.extent is :all {
      for weld in work.welds { @demands.push_unique((lot.name, weld)) }
    }

    if step.carries
        and step.extent is :more(asked)
        and @needs_more(step.extent, work.welds, rejected) {
      @debts.push_unique(Debt {
        size: 0,
        lot: lot.name,
        scope,
        group: work.name,
        step: position,
        rejected,
        asked,
      })
    }
  }
}

// The lot's work by the debt's welder or procedure.
fn work_for(debt: Debt, lot: Lot) -> List<Text> {
  lists = if debt.scope == :welder { lot.welders } else { lot.procedures }
  lists.filter(work => work.name == debt.group).flat_map(work => work.welds)
}

fn Model.size_of(self, debt: Debt) -> Size {
  drawn = @choices.filter(choice => {
    choice.reason.escalation?.rejected == debt.rejected and not choice.is_unreachable
  })

  max(debt.asked - drawn.count(choice => @lots.any(lot => work_for(debt, lot).has(choice.weld))), 0)
}

fn Model.open_debts(self) -> List<Debt> {
  @debts.map(debt => Debt { ..debt, size: @size_of(debt) }).filter(debt => debt.size > 0)
}

fn Model.place_of(self, lot: Str) -> Size {
  @lots.find_where(each => each.name == lot) else panic("no such lot")
}

fn Model.pay(edit self, debt: Debt, lots: [Lot]) {
  escalation = Escalation { rejected: debt.rejected, step: debt.step, carried_from: debt.lot }
  for lot in lots {
    reason = Reason { lot: lot.name, scope: debt.scope, group: debt.group, escalation }
    while @size_of(debt) > 0 and @choose_one(work_for(debt, lot), reason) {}
  }
}

fn Model.pay_debts(edit self) {
  for debt in @open_debts() { @pay(debt, copy @lots[@place_of(debt.lot) + 1..]) }
}

// Returns false if the look back is refused.
fn Model.look_back(edit self, weld: Text) -> Bool {
  if @outcome(weld, 0) is not some(:rejected | :overruled) { return false }

  for debt in @open_debts().filter(debt => debt.rejected == weld) {
    @pay(debt, @lots[..@place_of(debt.lot)].reversed())
  }

  true
}

// Returns the refusal, if there is one.
fn Model.replace(edit self, weld: Text) -> BadReplacement? {
  at = @choices.find_where(choice => choice.weld == weld) else return :not_chosen
  choice = @choices[at]
  if choice.is_unreachable { return none }
  if not choice.verdicts.is_empty() { return :has_verdict }

  reason = choice.reason
  named = all_work(@lots[@place_of(reason.lot)])
    .filter(((scope, work)) => scope == reason.scope and work.name == reason.group)

  var next = Model { ..self, debts: @debts.filter(debt => @size_of(debt) > 0) }
  next.choices[at].is_unreachable = true
  if not next.choose_one(named[0].1.welds, reason) { return :no_stand_in }
  for lot in @lots {
    if next.short_work(lot).has(weld) { return :needed_by(lot.name) }
  }

  for lot in @lots {
    if @demands.has((lot.name, weld)) { return :all_asked_by(lot.name) }
  }

  next.choices[@choices.size].in_place_of = weld
  for lot in @lots { next.sample(lot) }
  if reason.escalation is some(escalation) { next.widen_lots(escalation.rejected) }
  next.pay_debts()
  self = next
  none
}

fn Model.outstanding(self) -> List<Examination> {
  waiting = @choices.filter(choice => {
    if choice.verdicts.is_empty() {
      not choice.is_unreachable
    } else {
      not choice.verdicts.has(:passed)
    }
  })

  waiting.map(choice => Examination { weld: choice.weld, attempt: choice.verdicts.size })
}

// Returns false if the result is refused.
fn Model.record(edit self, weld: Text, attempt: Size, verdict: Verdict) -> Bool {
  given: Outcome = if verdict == :passed { :passed } else { :rejected }
  if not @outstanding().has(Examination { weld, attempt }) {
    return @outcome(weld, attempt) == given or @outcome(weld, attempt) == :overruled
  }

  for edit choice in @choices {
    if choice.weld == weld { choice.verdicts.push(given) }
  }

  if attempt == 0 and verdict == :rejected { @widen_lots(weld) }
  true
}

fn Model.widen_lots(edit self, weld: Text) {
  for lot in @lots.filter(lot => lot.welds.has(weld)) { @widen(lot, weld) }
  @pay_debts()
}

// Returns false if the finding is refused.
fn Model.record_finding(edit self, weld: Text, attempt: Size) -> Bool {
  if @outcome(weld, attempt) == :passed {
    for edit choice in @choices {
      if choice.weld == weld { choice.verdicts[attempt] = :overruled }
    }
  } else if attempt == 0 and @find(weld) is none and @lots.any(lot => lot.welds.has(weld)) {
    blank = Reason { lot: "", scope: :lot, group: "" }
    @choices.push(Choice { weld, reason: blank, verdicts: [:rejected], is_found: true })
  } else if attempt == 0 and not @is_reachable(weld) and @outcome(weld, 0) is none {
    for edit choice in @choices {
      if choice.weld == weld { choice.verdicts.push(:rejected) }
    }
  } else {
    return @record(weld, attempt, :rejected)
  }

  if attempt == 0 { @widen_lots(weld) }
  true
}

fn Model.accepted_lots(self) -> List<Text> {
  owed = @outstanding()
  @lots.filter(lot => not owed.any(each => lot.welds.has(each.weld))).map(lot => lot.name)
}

const weld_count = 24

// Each weld has one or two of three welders, and one of two procedures.
fn random_lot(name: Str, most_welds: Int = weld_count) -> Lot {
  first = Sim.below(weld_count)
  numbers = List.filled_by(1 + Sim.below(most_welds), at => (first + at) % weld_count)
  Lot {
    name,
    welds: numbers.map(number => "W{number}"),
    welders: [
      work_of("Ann", numbers.filter(number => number % 3 == 0 or number % 4 == 0)),
      work_of("Bo", numbers.filter(number => number % 3 == 1)),
      work_of("Cy", numbers.filter(number => number % 3 == 2 or number % 9 == 0)),
    ],
    procedures: [
      work_of("P1", numbers.filter(number => number % 2 == 0)),
      work_of("P2", numbers.filter(number => number % 2 == 1)),
    ],
    rules: Rules {
      quotas: List.filled_by(1 + Sim.below(2), _ => random_quota()),
      steps: List.filled_by(1 + Sim.below(3), _ => random_step()),
    },
  }
}

// A small lot, most of whose steps carry. Some lots name other welders, and some list no work.
fn random_tie_in(name: Str) -> Lot {
  var lot = random_lot(name, 5)
  for edit step in lot.rules.steps {
    step.carries = step.scope != :lot and step.extent != :all and Sim.below(5) > 0
  }

  match Sim.below(8) {
    0 => swap(edit lot.welders[0].name, edit lot.welders[1].name)
    1 => swap(edit lot.welders, edit lot.procedures)
    2 if not lot.rules.has_scope(:welder) => lot.welders.clear()
    else => {}
  }

  lot
}

fn work_of(name: Str, numbers: [Int]) -> Work {
  Work { name, welds: numbers.map(number => "W{number}") }
}

fn random_quota() -> Quota {
  examine = u32(Sim.below(3))
  minimum = u32(Sim.below(2) + if examine == 0 { 1 } else { 0 })
  Quota { scope: Scope.all[Sim.below(3)], examine, out_of: u32(2 + Sim.below(20)), minimum }
}

fn random_step() -> Step {
  extent: Extent = if Sim.below(5) == 0 { :all } else { :more(u32(1 + Sim.below(3))) }
  Step { scope: Scope.all[Sim.below(3)], extent }
}

// Mostly an examination that's owed, and sometimes any at all.
fn random_examination(owed: [Examination]) -> Examination {
  if not owed.is_empty() and Sim.below(5) > 0 { return owed[Sim.below(owed.size)] }
  Examination { weld: "W{Sim.below(weld_count)}", attempt: Sim.below(3) }
}

fn is_recorded(edit plan: Plan, examination: Examination, verdict: Verdict) -> Bool {
  plan.record(examination.weld, u32(examination.attempt), verdict) catch _ { return false }
  true
}

// Often the last attempt of a weld that was examined, and otherwise any at all.
fn random_finding(choices: [Choice]) -> Examination {
  examined = choices.filter(choice => not choice.verdicts.is_empty())
  if examined.is_empty() or Sim.below(2) == 0 {
    return Examination { weld: "W{Sim.below(weld_count)}", attempt: max(Sim.below(5) - 2, 0) }
  }

  choice = examined[Sim.below(examined.size)]
  Examination { weld: choice.weld, attempt: choice.verdicts.size - 1 }
}

fn is_finding_taken(edit plan: Plan, finding: Examination) -> Bool {
  plan.record_finding(finding.weld, u32(finding.attempt)) catch _ { return false }
  true
}

fn is_look_back_taken(edit plan: Plan, weld: Str) -> Bool {
  plan.look_back(weld) catch _ { return false }
  true
}

fn refusal_to_replace(edit plan: Plan, weld: Str) -> BadReplacement? {
  plan.replace(weld) catch problem { return problem }
  none
}

fn is_added(edit plan: Plan, lot: Lot) -> Bool {
  plan.add_lot(lot) catch :out_of_reach { return false }
  true
}

fn expect_agreement(plan: Plan, model: Model) {
  expect plan.choices() == model.choices
  expect plan.outstanding() == model.outstanding()
  expect plan.debts() == model.open_debts()
  expect plan.accepted_lots() == model.accepted_lots()
}

test "a plan agrees with the model after every call" (seed: u64) {
  has_findings = each(false, true)
  has_tie_ins = each(false, true)
  has_replacements = each(false, true)
  var plan = Plan.new(seed), model = Model { seed }
  for turn in 0..40 {
    match Sim.below(12) {
      0 => plan = Plan.resume(plan.save())
      1 if turn > 0 => plan.add_lot(model.lots[Sim.below(model.lots.size)])
      2 => {
        weld = random_finding(model.choices).weld
        expect is_look_back_taken(edit plan, weld) == model.look_back(weld)
      }
      else => {}
    }

    if turn == 0 or Sim.below(if has_tie_ins { 3 } else { 10 }) == 0 {
      lot = if has_tie_ins { random_tie_in("L{turn}") } else { random_lot("L{turn}") }
      expect is_added(edit plan, lot) == model.add_lot(lot)
    } else if has_replacements and Sim.below(3) == 0 {
      weld = random_examination(model.outstanding()).weld
      saved = plan.save()
      refusal = refusal_to_replace(edit plan, weld)
      expect refusal == model.replace(weld)
      expect refusal is none or plan.save() == saved
    } else if has_findings and Sim.below(3) == 0 {
      finding = random_finding(model.choices)
      expect is_finding_taken(edit plan, finding)
        == model.record_finding(finding.weld, finding.attempt)
    } else {
      examination = random_examination(model.outstanding())
      verdict = Verdict.all[Sim.below(2)]
      expect is_recorded(edit plan, examination, verdict)
        == model.record(examination.weld, examination.attempt, verdict)
    }

    expect_agreement(plan, model)
  }
}

// A lot with a small sample and long marked steps. Ann has most of its welds, and shares some of
// them with Bo, so that a stand-in often isn't the work of all of the weld's welders.
fn random_crew_lot(name: Str) -> Lot {
  first = Sim.below(60)
  numbers = List.filled_by(1 + Sim.below(12), at => first + at)
  Lot {
    name,
    welds: numbers.map(number => "W{number}"),
    welders: [
      work_of("Ann", numbers.filter(number => number % 7 != 0)),
      work_of("Bo", numbers.filter(number => number % 7 == 0 or number % 3 == 0)),
    ],
    rules: Rules {
      quotas: [Quota { scope: Scope.all[Sim.below(2)], examine: 1, out_of: 12 }],
      steps: [Step { scope: :welder, extent: :more(u32(2 + Sim.below(2))), carries: true }],
    },
  }
}

test "a plan agrees with the model when the welds that pay debts are replaced" (seed: u64) {
  var plan = Plan.new(seed), model = Model { seed }
  for turn in 0..40 {
    weld = random_finding(model.choices).weld
    extras = model.choices.filter(choice => choice.reason.escalation is not none)
    match Sim.below(8) {
      0 | 1 => {
        lot = random_crew_lot("L{turn}")
        expect is_added(edit plan, lot) == model.add_lot(lot)
      }
      2 => {
        shared = "W{3 * Sim.below(24)}"
        expect is_finding_taken(edit plan, Examination { weld: shared, attempt: 0 })
          == model.record_finding(shared, 0)
      }
      3 => expect is_look_back_taken(edit plan, weld) == model.look_back(weld)
      else => {
        extra = extras.get(extras.size - 1 - Sim.below(4))?.weld else weld
        expect refusal_to_replace(edit plan, extra) == model.replace(extra)
      }
    }

    expect_agreement(plan, model)
  }
}
