// Lots and plans for the other tests to start from.

import ./lots { Lot, NameKind, Work }
import ./rules { Quota, Rules, Scope, Step }
import ./welds { Plan }

// Returns the names from W{first} to W{last}.
pub fn numbered(first: u16, last: u16) -> List<Text> {
  var names = List<Text>()
  for number in first..=last { names.push("W{number}") }
  names
}

pub fn percent(scope: Scope, examine: u32) -> Quota { Quota { scope, examine, out_of: 100 } }

pub fn more(scope: Scope, count: u32) -> Step { Step { scope, extent: :more(count) } }

// Ann made W1 to W20 and Bo made W21 to W40. W1 to W30 follow P1, and the rest follow P2.
pub fn forty_welds(quotas: [Quota], steps: [Step]) -> Lot {
  Lot {
    name: "L",
    welds: numbered(1, 40),
    welders: [
      Work { name: "Ann", welds: numbered(1, 20) },
      Work { name: "Bo", welds: numbered(21, 40) },
    ],
    procedures: [
      Work { name: "P1", welds: numbered(1, 30) },
      Work { name: "P2", welds: numbered(31, 40) },
    ],
    rules: Rules { quotas, steps },
  }
}

// A lot with no lists of work, in which each rejection calls for `extra` more welds.
pub fn section(name: Str, welds: [Text], sample_percent: u32, extra: u32 = 2) -> Lot {
  rules = Rules { quotas: [percent(:lot, sample_percent)], steps: [more(:lot, extra)] }
  Lot { name, welds, rules }
}

// These are the rules of hosts/c/records.c.
pub fn lot_of(name: Str, welds: [Text], welders: [Work], procedures: [Work]) -> Lot {
  rules = Rules {
    quotas: [
      Quota { scope: :welder, examine: 1, out_of: 10 },
      Quota { scope: :procedure, examine: 0, out_of: 1, minimum: 1 },
    ],
    steps: [more(:welder, 2), more(:welder, 2), Step { scope: :welder, extent: :all }],
  }

  Lot { name, welds, welders, procedures, rules }
}

pub fn lot_by(welder: Str, name: Str, welds: [Text]) -> Lot {
  lot_of(name, welds, [Work { name: welder, welds }], [Work { name: "WPS-1", welds }])
}

// Marks the first two steps, as `records lots PLAN REGISTER carry` does.
pub fn marked(take lot: Lot) -> Lot {
  for edit step in lot.rules.steps[..2] { step.carries = true }
  lot
}

pub fn anns(name: Str, first: u16, last: u16) -> Lot { lot_by("Ann", name, numbered(first, last)) }

pub fn shared(name: Str, welds: [Text], welders: [Work]) -> Lot {
  lot_of(name, welds, welders, [Work { name: "WPS-1", welds }])
}

pub fn by_ann_and_bo(name: Str, by_ann: [Text], by_bo: [Text]) -> Lot {
  welders = [Work { name: "Ann", welds: by_ann }, Work { name: "Bo", welds: by_bo }]
  shared(name, Set.of(by_ann + by_bo).keys(), welders)
}

pub fn d1_with_empty(kind: NameKind) -> Lot {
  var lot = anns("D1", 1, 4)
  match kind {
    :lot => lot.name = ""
    :weld => lot = lot_by("Ann", "D1", ["W1", "", "W3", "W4"])
    :welder => lot.welders[0].name = ""
    :procedure => lot.procedures[0].name = ""
  }

  lot
}

pub fn days() -> List<Lot> {
  [anns("D1", 1, 4), anns("D2", 5, 5), anns("D3", 6, 7), anns("D4", 8, 13)]
}

pub fn plan_of(lots: [Lot]) -> Plan {
  var plan = Plan.new(7)
  for lot in lots { plan.add_lot(lot) }
  plan
}

pub fn repair_day_two(edit plan: Plan) {
  plan.record("W4", 0, :passed)
  plan.record("W5", 0, :rejected)
  plan.record("W5", 1, :passed)
}

pub fn plan_in_debt() -> Plan {
  var plan = plan_of(days()[..2].map(marked))
  repair_day_two(edit plan)
  plan
}

pub fn plan_paid_up() -> Plan {
  var plan = plan_in_debt()
  for lot in days()[2..] { plan.add_lot(marked(lot)) }
  plan
}

pub fn plan_with_w4_replaced() -> Plan {
  var plan = plan_of(days()[..1])
  plan.replace("W4")
  plan
}
