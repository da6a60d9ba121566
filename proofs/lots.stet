// Lemmas about the order of the draw, and about a lot that's sent again.

part of lots

// Dropping repeats leaves the welds in order.
proof fn order_survives(names: [Text], kept: [Text], seed: u64) {
  require is_in_draw_order(names, seed), every weld in kept { names.has(weld) }
  require every later in 0..kept.size {
    every earlier in 0..later {
      every at in 0..names.size {
        if names[at] == kept[later] { names[..at].has(kept[earlier]) }
      }
    }
  }

  claim is_in_draw_order(kept, seed)
}

// Equal rosters needn't be identical, since `==` ignores the order of a Set.
pub proof fn equal_roster_is_alike(known: Roster, roster: Roster, lot: Lot) {
  require known == roster, roster.stands_for(lot), roster.is_covered()
  claim known.stands_for(lot) and known.is_covered()

  prove known.groups.size == roster.groups.size
  prove every at in 0..roster.groups.size { known.groups[at] == roster.groups[at] }
}
