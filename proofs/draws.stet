// Lemmas that say that what a draw has achieved stays true as the ledger grows.

part of draws

pub proof fn all_stay_in_turn(before: Ledger, after: Ledger) {
  require keeps(before, after)
  claim every roster: Roster, weld: Text {
    if is_in_turn(before, roster, weld) { is_in_turn(after, roster, weld) }
  }
}

pub proof fn group_draws_in_turn(
  first: Ledger,
  before: Ledger,
  after: Ledger,
  roster: Roster,
  at: Int,
  reason: Reason,
) {
  require keeps(before, after), draws_in_turn(first, before, roster)
  require roster.groups.get(at) is some(group)
    and draws_from(before, after, group, reason)
    and reason.scope == group.scope
    and reason.group == group.name
    and reason.lot == roster.name
  claim draws_in_turn(first, after, roster)

  all_stay_in_turn(before, after)
}

pub proof fn turns_join(first: Ledger, before: Ledger, after: Ledger, roster: Roster) {
  require keeps(before, after), draws_in_turn(first, before, roster)
  require identical(before, after) or draws_in_turn(before, after, roster)
  claim draws_in_turn(first, after, roster)
}

pub proof fn choices_join(first: Ledger, before: Ledger, after: Ledger) {
  require only_chooses(first, before), only_chooses(before, after)
  claim only_chooses(first, after)
}

pub proof fn causes_join(first: Ledger, before: Ledger, after: Ledger, rejected: Str) {
  require keeps(before, after), draws_after(first, before, rejected)
  require identical(before, after) or draws_after(before, after, rejected)
  claim draws_after(first, after, rejected)
}
