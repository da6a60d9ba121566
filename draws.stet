// The draw itself, which takes a group's welds in turn. How many to take is for quotas.stet,
// steps.stet and debts.stet to say.

part proofs/draws

import ./ledger { Ledger, Reason, keeps, only_chooses }
import ./lots { Group, Roster }
import ./rules { Scope }

// Chooses the group's first `wanted` welds that aren't chosen yet, or as many as there are. Returns
// how many it chose.
pub fn draw(edit ledger: Ledger, group: Group, wanted: Int, reason: Reason) -> ignorable Size {
  proved require if reason.escalation is some(escalation) {
    ledger.was_rejected(escalation.rejected)
  }

  claim only_chooses(old ledger, ledger)
  claim every weld, history in ledger.histories {
    (old ledger).is_chosen(weld) or (group.welds.has(weld) and history.reason == reason)
  }

  claim draws_from(old ledger, ledger, group, reason)
  claim result == chosen_in(ledger, group) - chosen_in(old ledger, group)
  claim ledger.histories.size == (old ledger).histories.size + result
  claim if result == 0 { identical(ledger, old ledger) }
  claim chosen_in(ledger, group)
    == min(chosen_in(old ledger, group) + max(wanted, 0), group.welds.size)

  var drawn = 0
  for weld in group.welds {
    invariant only_chooses(old ledger, ledger)
    invariant every each, history in ledger.histories {
      (old ledger).is_chosen(each) or (group.welds.has(each) and history.reason == reason)
    }

    invariant every each in group.welds { _rest.has(each) or ledger.is_chosen(each) }
    invariant draws_from(old ledger, ledger, group, reason)
    invariant 0 <= drawn <= max(wanted, 0)
    invariant ledger.histories.size == (old ledger).histories.size + drawn
    invariant if drawn == 0 { identical(ledger, old ledger) }
    invariant chosen_in(ledger, group) == chosen_in(old ledger, group) + drawn

    if drawn >= wanted { break }
    if ledger.is_chosen(weld) { continue }

    spec before = ledger
    prove has_turn(ledger, group, weld)
    ledger.choose(weld, reason)
    proof count_differs_at(
      group.welds.keys(),
      group.welds.position(weld) else 0,
      each => before.is_chosen(each),
      each => ledger.is_chosen(each),
    )
    drawn += 1
  }

  drawn
}

// Returns the weld of this lot whose rejection led to this one being chosen, if there is one.
pub fn cause_in(ledger: Ledger, roster: Roster, weld: Str) -> Str? {
  rejected = try ledger.drawn_after(weld)
  if roster.welds.has(rejected) { rejected } else { none }
}

// What a group or a lot has.

pub spec fn chosen_in(ledger: Ledger, group: Group) -> Int {
  group.welds.count(weld => ledger.is_chosen(weld))
}

// The lot lists the weld under this welder or procedure.
pub spec fn lists(roster: Roster, scope: Scope, name: Str, weld: Str) -> Bool {
  any group in roster.groups {
    group.scope == scope and group.name == name and group.welds.has(weld)
  }
}

// The lot lists a weld that isn't chosen under this welder or procedure.
pub spec fn has_unchosen(ledger: Ledger, roster: Roster, scope: Scope, name: Str) -> Bool {
  opaque

  any group in roster.groups {
    group.scope == scope
      and group.name == name
      and any weld in group.welds { not ledger.is_chosen(weld) }
  }
}

// What the newly chosen welds were drawn for.

// Each weld that's newly chosen was drawn for this rejection.
pub spec fn draws_after(before: Ledger, after: Ledger, rejected: Str) -> Bool {
  opaque

  every weld, _ in after.histories {
    before.is_chosen(weld) or after.drawn_after(weld) == rejected
  }
}

// Each weld that's newly chosen was drawn for a quota.
pub spec fn draws_samples(before: Ledger, after: Ledger) -> Bool {
  every weld, _ in after.histories { before.is_chosen(weld) or after.drawn_after(weld) is none }
}

// Whether they were drawn in turn.

// Each weld that's newly chosen was drawn in turn from one of this lot's groups.
pub spec fn draws_in_turn(before: Ledger, after: Ledger, roster: Roster) -> Bool {
  opaque

  every weld, _ in after.histories { before.is_chosen(weld) or is_in_turn(after, roster, weld) }
}

// The weld's reason names this lot, and one of its groups in which the weld's turn has come.
pub spec fn is_in_turn(ledger: Ledger, roster: Roster, weld: Str) -> Bool {
  opaque

  ledger.histories.get(weld)?.reason is some(reason)
    and reason.lot == roster.name
    and any group in roster.groups {
      group.scope == reason.scope and group.name == reason.group and has_turn(ledger, group, weld)
    }
}

// Each weld that's newly chosen was drawn in turn from this group, for this reason.
pub spec fn draws_from(before: Ledger, after: Ledger, group: Group, reason: Reason) -> Bool {
  opaque

  every weld, history in after.histories {
    before.is_chosen(weld) or (history.reason == reason and has_turn(after, group, weld))
  }
}

// The group has the weld, and every weld that's ahead of it there is chosen.
pub spec fn has_turn(ledger: Ledger, group: Group, weld: Str) -> Bool {
  group.welds.position(weld) is some(place)
    and every ahead in group.welds.keys()[..place] { ledger.is_chosen(ahead) }
}
