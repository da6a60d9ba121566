// A project's own rules: how large a sample is, and how it widens after a rejection.

// Which of a lot's welds a rule looks at: all of them together, or the work of each welder or each
// procedure by itself.
pub type Scope = lot | welder | procedure

// Asks for `examine` out of every `out_of` welds, rounded up, and for at least `minimum`. If there
// are fewer welds than that, it asks for them all.
pub data Quota { scope: Scope, examine: u32, out_of: u32, minimum: u32 = 0 }

// How far a step widens the sample: by so many more welds, or to all of the related work.
pub type Extent = more(u32) | all

// What to examine after a rejection, among the welds that share `scope` with the rejected one. If
// it `carries`, what its lot can't supply is owed by other lots. Only a step that asks for so many
// more, by welder or by procedure, may carry.
pub data Step { scope: Scope, extent: Extent, carries: Bool = false }

// The first step follows a rejection in the sample, the second follows a rejection among the welds
// that the first drew, and so on. The last step repeats.
pub data Rules { quotas: List<Quota>, steps: List<Step> }

// Why rules can't be used. A number is a position in their list, from 0.
pub type BadRules = no_quotas | no_steps | bad_quota(Size) | empty_step(Size) | cannot_carry(Size)

BadRules is Shown {
  fn text(self) -> Text {
    match self {
      :no_quotas => "there are no quotas"
      :no_steps => "there are no escalation steps"
      :bad_quota(at) => "quotas[{at}] has to ask for some welds, as a fraction from 0 to 1"
      :empty_step(at) => "steps[{at}] has to ask for at least one more weld"
      :cannot_carry(at) =>
        "steps[{at}] can't carry unless it asks for so many more by welder or by procedure"
    }
  }
}

// Refuses rules that could accept a lot unseen or ignore a rejection, which is what a field that C
// left at zero would otherwise do.
pub fn Rules.fault(self) -> BadRules? {
  claim (result is none) == @are_usable()
  claim if result is some(fault) { fault.is_true_of(self) }

  if @quotas.is_empty() { return :no_quotas }
  if @steps.is_empty() { return :no_steps }
  if @quotas.find_where(quota => not quota.is_valid()) is some(at) { return :bad_quota(at) }
  if @steps.find_where(step => step.extent == :more(0)) is some(at) { return :empty_step(at) }
  if @steps.find_where(step => step.carries and (step.scope is :lot or step.extent is :all))
      is some(at) {
    return :cannot_carry(at)
  }

  none
}

pub spec fn Rules.are_usable(self) -> Bool {
  @quotas.size > 0
    and @steps.size > 0
    and (every quota in @quotas { quota.asks_for_some() })
    and every step in @steps { step.asks_for_some() and step.is_marked_rightly() }
}

// What the refusal says of the rules is so.
pub spec fn BadRules.is_true_of(self, rules: Rules) -> Bool {
  match self {
    :no_quotas => rules.quotas.size == 0
    :no_steps => rules.steps.size == 0
    :bad_quota(at) => rules.quotas.get(at) is some(quota) and not quota.asks_for_some()
    :empty_step(at) => rules.steps.get(at) is some(step) and not step.asks_for_some()
    :cannot_carry(at) => rules.steps.get(at) is some(step) and not step.is_marked_rightly()
  }
}

// Of one weld, examining it is enough, and examining nothing isn't.
spec fn Quota.asks_for_some(self) -> Bool { @out_of > 0 and @is_met(1, 1) and not @is_met(0, 1) }

spec fn Step.asks_for_some(self) -> Bool {
  if @extent is :more(count) { count > 0 }
}

spec fn Step.is_marked_rightly(self) -> Bool {
  if @carries { @extent is :more(_) and @scope is :welder | :procedure }
}

pub fn Rules.has_scope(self, scope: Scope) -> Bool {
  claim result == (@quotas.map(quota => quota.scope) + @steps.map(step => step.scope)).has(scope)

  @quotas.any(quota => quota.scope == scope) or @steps.any(step => step.scope == scope)
}

pub fn Quota.is_valid(self) -> Bool {
  claim result == @asks_for_some()

  @out_of > 0 and @examine <= @out_of and (@examine > 0 or @minimum > 0)
}

// Returns how many welds have to be examined out of `total`.
pub fn Quota.sample_size(self, total: Size) -> Size {
  require @is_valid()

  // It's the smallest sample that's large enough.
  claim result <= total
  claim @is_met(result, total) and not @is_met(result - 1, total)

  // Work is never passed with nothing examined.
  claim if total > 0 { result > 0 }

  share = (i128(total) * @examine + @out_of - 1) / @out_of
  max(Int(share), min(Int(@minimum), total))
}

pub spec fn Quota.is_met(self, examined: Int, total: Int) -> Bool {
  examined * @out_of >= total * @examine and (examined >= @minimum or examined >= total)
}
