import ./samples { forty_welds, more, numbered, percent }

fn usual_lot() -> Lot { forty_welds([percent(:procedure, 10)], [more(:welder, 2)]) }

// The expected names were worked out with Python's hashlib.
test "welds are drawn in the order of their SHA-256 hashes" {
  expect Roster.new(usual_lot(), 7).welds.keys()[..4] == ["W17", "W26", "W33", "W34"]
  expect Roster.new(usual_lot(), 8).welds.keys()[..4] == ["W10", "W36", "W5", "W11"]
}

test "the order of the caller's lists doesn't matter" (seed: u64) {
  var lot = usual_lot()
  lot.welds.reverse()
  lot.welders.reverse()
  lot.procedures[0].welds.reverse()

  draws = Roster.new(lot, seed).groups.map(group => group.welds.keys())
  expect draws == Roster.new(usual_lot(), seed).groups.map(group => group.welds.keys())
}

test "the smallest groups come first" {
  expect Roster.new(usual_lot(), 7).groups.map(group => group.name)
    == ["P2", "Ann", "Bo", "P1", "L"]
}

test "a weld that a welder worked on twice is one weld" {
  var lot = usual_lot()
  lot.welders[0].welds.push("W1")
  expect Roster.new(lot, 7) == Roster.new(usual_lot(), 7)
}

test "a lot whose lists don't add up is refused" {
  lot = usual_lot()
  stray = Work { name: "Cy", welds: ["W41"] }

  expect Roster.new(Lot { ..lot, welds: [] }, 7) fails :no_welds
  expect Roster.new(Lot { ..lot, welds: numbered(1, 40) + ["W3"] }, 7) fails :repeated_weld("W3")
  expect Roster.new(Lot { ..lot, welders: lot.welders + lot.welders }, 7) fails :repeated_work(
    "Ann"
  )
  expect Roster.new(Lot { ..lot, welders: [stray] }, 7) fails :weld_outside_lot("W41")
  expect Roster.new(Lot { ..lot, welders: lot.welders[..1] }, 7) fails :no_welder("W21")
  expect Roster.new(Lot { ..lot, procedures: [] }, 7) fails :no_procedure("W1")
  expect Roster.new(forty_welds([], []), 7) fails :bad_rules(:no_quotas)
}

test "work needn't be listed if no rule looks at it" {
  lot = Lot { ..forty_welds([percent(:lot, 10)], [more(:lot, 2)]), welders: [], procedures: [] }
  expect Roster.new(lot, 7).groups.size == 1
}

// Returns the usual lot with other lists of work under one scope, and with rules that look at it.
fn with_lists(scope: Scope, lists: [Work]) -> Lot {
  lot = forty_welds([percent(:lot, 10)], [more(:lot, 2), more(scope, 2)])
  if scope is :welder { Lot { ..lot, welders: lists } } else { Lot { ..lot, procedures: lists } }
}

test "welders' and procedures' lists are checked alike" {
  scope = each(Scope.welder, Scope.procedure)
  first = Work { name: "A", welds: numbered(1, 20) }
  second = Work { name: "B", welds: numbered(21, 40) }
  expect Roster.new(with_lists(scope, [first, second]), 7) succeeds

  twice = with_lists(scope, [first, second, Work { name: "A", welds: ["W40"] }])
  expect Roster.new(twice, 7) fails :repeated_work("A")

  stray = with_lists(scope, [first, Work { ..second, welds: numbered(21, 41) }])
  expect Roster.new(stray, 7) fails :weld_outside_lot("W41")

  short = with_lists(scope, [first, Work { ..second, welds: numbered(21, 39) }])
  if scope is :welder {
    expect Roster.new(short, 7) fails :no_welder("W40")
  } else {
    expect Roster.new(short, 7) fails :no_procedure("W40")
  }
}

test "a welder, a procedure and the lot may share a name" {
  work = [Work { name: "L", welds: numbered(1, 40) }]
  roster = Roster.new(Lot { ..usual_lot(), welders: work, procedures: work }, 7)
  expect roster.groups.map(group => group.scope) == [:lot, :welder, :procedure]
}
