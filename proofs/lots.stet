// A lemma about the order of the draw.

part of lots

// Dropping repeats leaves the welds in order.
proof fn order_survives(names: [Text], kept: [Text], seed: u64) {
  require is_in_draw_order(names, seed), every weld in kept { names.has(weld) }
  require every later in 0..kept.size {
    every earlier in 0..later {
      every at in 0..names.size {
        if names[at] == kept[later] { names[..at].has(kept[earlier]) }
      }
    }
  }

  claim is_in_draw_order(kept, seed)
}
