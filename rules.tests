const tenth = Quota { scope: :lot, examine: 10, out_of: 100 }
const two_more = Step { scope: :welder, extent: :more(2) }

test "a sample is rounded up" {
  expect [0, 1, 10, 11, 100].map(total => tenth.sample_size(total)) == [0, 1, 1, 2, 10]
  expect Quota { ..tenth, examine: 25, out_of: 1000 }.sample_size(81) == 3
}

test "a minimum raises the sample, but not past the welds that there are" {
  quota = Quota { ..tenth, minimum: 3 }
  expect [2, 3, 30, 31].map(total => quota.sample_size(total)) == [2, 3, 3, 4]
}

test "the largest numbers don't overflow" {
  most = u32.max_value()
  expect Quota { ..tenth, examine: most, out_of: most }.sample_size(1 << 56) == 1 << 56
}

test "rules that would examine nothing are refused" {
  expect Rules { quotas: [tenth], steps: [two_more] }.fault() is none
  expect Rules { quotas: [], steps: [two_more] }.fault() == :no_quotas
  expect Rules { quotas: [tenth], steps: [] }.fault() == :no_steps

  no_more = Step { ..two_more, extent: :more(0) }
  expect Rules { quotas: [tenth], steps: [two_more, no_more] }.fault() == :empty_step(1)
}

test "a quota has to be a fraction that asks for something" {
  bad = each(
    Quota { ..tenth, examine: 0 },
    Quota { ..tenth, examine: 101 },
    Quota { ..tenth, examine: 0, out_of: 0, minimum: 1 },
  )

  expect Rules { quotas: [tenth, bad], steps: [two_more] }.fault() == :bad_quota(1)
  expect Quota { ..tenth, examine: 0, minimum: 1 }.is_valid()
}

test "only a step that asks for so many more by welder or by procedure may carry" {
  marked = Step { ..two_more, scope: each(:welder, :procedure), carries: true }
  expect Rules { quotas: [tenth], steps: [marked] }.fault() is none

  bad = each(Step { ..marked, extent: :all }, Step { ..marked, scope: :lot })
  expect Rules { quotas: [tenth], steps: [marked, bad] }.fault() == :cannot_carry(1)
}
