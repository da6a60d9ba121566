fn ledger_with(weld: Str) -> Ledger {
  var ledger = Ledger.new()
  ledger.choose(weld, Reason { lot: "L", scope: :lot, group: "L" })
  ledger
}

test "a chosen weld is outstanding until it passes" {
  var ledger = ledger_with("W1")
  expect ledger.is_outstanding("W1") and not ledger.is_outstanding("W2")
  expect ledger.record("W1", 0, :passed)
  expect not ledger.is_outstanding("W1") and not ledger.was_rejected("W1")
}

test "only a passed repair clears a rejection, which stays on record" {
  var ledger = ledger_with("W1")
  expect ledger.record("W1", 0, :rejected) and ledger.is_outstanding("W1")
  expect ledger.record("W1", 1, :rejected) and ledger.is_outstanding("W1")
  expect ledger.record("W1", 2, :passed) and not ledger.is_outstanding("W1")
  expect ledger.was_rejected("W1")
  expect ledger.histories["W1"].verdicts == [:rejected, :rejected, :passed]
}

test "a result that's sent again isn't taken for a repair" {
  var ledger = ledger_with("W1")
  expect ledger.record("W1", 0, :rejected)
  expect not ledger.record("W1", 0, :rejected)
  expect ledger.record("W1", 0, :passed) fails :contradicts_record
  expect ledger.histories["W1"].verdicts == [:rejected]
}

test "a result that nothing called for is refused" {
  var ledger = ledger_with("W1")
  expect ledger.record("W2", 0, :passed) fails :not_chosen
  expect ledger.record("W1", 1, :passed) fails :out_of_turn(0)
  expect ledger.record("W1", 0, :passed)
  expect ledger.record("W1", 1, :rejected) fails :already_passed
}
