// Finds the earliest timer as it would be after a batch of changes, without making them, since a
// caller who asks for it has only lent us the tracker to read.
part of tournament

pub fn Tournament.next_time(self, changes: Batch, now: Tick) -> Instant? {
  // Most changes leave their heat's standing as it was, and so can't matter further up.
  var stirring: Selection = 0
  for i in 0..changes.size {
    node = @heats.size + heat_of(changes.seats[i])
    stirring |= u64(@preview_standing(node, changes, now) != @bracket.standing(node)) << i
  }

  timer = @preview(final, changes, stirring, now).earliest
  if not timers.will_fire(timer) { return none }

  node = Int(timers.node_of(timer))
  if node >= @heats.size {
    return @preview_heat(node - @heats.size, changes, now).earliest()?.time()
  }

  left = @preview(2 * node, changes, stirring, now)
  right = @preview(2 * node + 1, changes, stirring, now)
  tips.crossing(left.winner, right.winner).time()
}

// Returns a node's standing after the changes. Only those in `nearby` can have altered it.
fn Tournament.preview(self, node: Size, changes: Batch, nearby: Selection, now: Tick) -> Standing {
  require node >= final
  decreases 2 * @heats.size - node

  var below: Selection = 0
  batch.for_each(nearby, i => {
    below |= u64(is_below(@heats.size + heat_of(changes.seats[i]), node)) << i
  })

  if below == 0 { return @bracket.standing(node) }
  if node >= @heats.size { return @preview_standing(node, changes, now) }

  // allow(deep-input): each call goes one round down the bracket, which has at most 27.
  left = @preview(2 * node, changes, below, now)
  right = @preview(2 * node + 1, changes, below, now)
  bracket.standing_above(left, right, node, now)
}

fn Tournament.preview_standing(self, node: Size, changes: Batch, now: Tick) -> Standing {
  heat = node - @heats.size
  standing_of(@preview_heat(heat, changes, now), node, @seating.first_rank(heat))
}

// Returns a copy of a heat, with those of the changes that are its own.
inline fn Tournament.preview_heat(self, number: Size, changes: Batch, now: Tick) -> Heat {
  var heat = copy @heats[number]
  first_seat = u32(number * heat_size)
  batch.for_each(changes.between(first_seat, first_seat + (heat_size - 1)), i => {
    heat.set_speed(lane_of(changes.seats[i]), changes.speeds[i], now, @seating.first_rank(number))
  })

  heat
}

fn is_below(leaf: Size, node: Size) -> Bool {
  leaf >= node and leaf >> (leaf.bit_width() - node.bit_width()) == node
}
