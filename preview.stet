// Finds the earliest timer as it would be after a batch of changes, without making them, since a
// caller who asks for it has only lent us the tracker to read.
part of tournament

pub fn Tournament.next_time(self, changes: Batch, now: Tick) -> Instant? {
  proved require @can_take(changes, now)
  claim if result is some(time) { Instant.of_tick(now).is_before(time) }

  // Most changes leave their heat's standing as it was, and so can't matter further up. A heat's
  // changes are all tried together, so that each is made only once.
  var stirring: Selection = 0, untried = changes.between(0, u32.max_value())
  while untried != 0 {
    invariant every i in 0..batch_size {
      if has_bit(untried, i) { i < changes.size }
    }

    invariant @has_stirring(changes, stirring | untried, changes.size, now)
    decreases untried

    heat = heat_of(changes.seats[masks.first_set_bit(untried)])
    node = @heats.size + heat
    own = changes_in(changes, heat)
    if @preview_standing(node, changes, now) != @bracket.standing(node) { stirring |= own }
    untried &= ~own
  }

  spec outlook = Outlook { changes, stirring, now }
  proof has_real_timer(self, outlook, final)
  timer = @preview(final, changes, stirring, now, proof_only(stirring)).earliest
  if not timers.will_fire(timer) { return none }

  node = Int(timers.node_of(timer))
  crossing = if node >= @heats.size {
    @preview_heat(node - @heats.size, changes, now).earliest() else panic("its heat has this timer")
  } else {
    left = @preview(2 * node, changes, stirring, now, proof_only(stirring))
    right = @preview(2 * node + 1, changes, stirring, now, proof_only(stirring))
    tips.crossing(left.winner, right.winner)
  }

  crossing.time() else panic("a timer that will fire is due by max_tick")
}

// Returns a node's standing after the changes. Of those that are `stirring`, only the ones in
// `nearby` can have altered it.
fn Tournament.preview(
  self,
  node: Size,
  changes: Batch,
  nearby: Selection,
  now: Tick,
  stirring: ProofOnly<Selection>,
) -> Standing {
  require node >= final
  proved require @can_take(changes, now) and node < 2 * @heats.size
  proved require every i in 0..batch_size {
    if has_bit(nearby, i) {
      has_bit(stirring, i)
    } else {
      not @is_stirred_by(changes, stirring, i, node)
    }
  }

  decreases 2 * @heats.size - node
  claim result == @standing_in(Outlook { changes, stirring, now }, node)

  var below: Selection = 0, rest = nearby
  while rest != 0 {
    invariant every i in 0..batch_size {
      if has_bit(rest, i) { has_bit(nearby, i) }
    }

    invariant every i in 0..batch_size {
      has_bit(below, i) == (@is_stirred_by(changes, stirring, i, node) and not has_bit(rest, i))
    }

    decreases rest

    i = masks.first_set_bit(rest)
    is_near = is_below(@heats.size + heat_of(changes.seats[i]), node)
    below |= u64(is_near) << i
    rest = masks.clear_first_set_bit(rest)
  }

  if below == 0 { return @bracket.standing(node) }
  if node >= @heats.size { return @preview_standing(node, changes, now) }

  proof stirs_the_parent(self, changes, stirring, node)

  // allow(deep-input): each call goes one round down the bracket, which has at most 27.
  left = @preview(2 * node, changes, below, now, stirring)
  right = @preview(2 * node + 1, changes, below, now, stirring)
  bracket.standing_above(left, right, node, now)
}

fn Tournament.preview_standing(self, node: Size, changes: Batch, now: Tick) -> Standing {
  proved require @can_take(changes, now) and @heats.size <= node < 2 * @heats.size
  spec number = node - @heats.size
  claim is_standing(result, @preview_heat(number, changes, now), node, @seating.first_rank(number))
  claim never panics
  claim terminates

  heat = node - @heats.size
  standing_of(@preview_heat(heat, changes, now), node, @seating.first_rank(heat))
}

// Returns a copy of a heat, with those of the changes that are its own.
inline fn Tournament.preview_heat(self, number: Size, changes: Batch, now: Tick) -> Heat {
  proved require @can_take(changes, now) and number < @heats.size
  claim result.is_settled(now, @seating.first_rank(number))
  claim result == @heats[number] or any i in 0..changes.size { heat_of(changes.seats[i]) == number }
  claim never panics
  claim terminates

  proof {
    is_in_range(self, number, now)
    has_none_due(self, Instant.of_tick(now))
  }

  var heat = copy @heats[number]
  var rest = changes_in(changes, number)
  while rest != 0 {
    invariant every lane in 0..heat_size {
      heat.tip(lane, 0).reach(now) == @heats[number].tip(lane, 0).reach(now)
    }

    invariant every i in 0..batch_size {
      if has_bit(rest, i) { i < changes.size and heat_of(changes.seats[i]) == number }
    }

    decreases rest

    i = masks.first_set_bit(rest)
    prove has_bit(rest, i) and @tip(changes.seats[i]).is_possible(now)
    heat.set_speed(lane_of(changes.seats[i]), changes.speeds[i], now, @seating.first_rank(number))
    rest = masks.clear_first_set_bit(rest)
  }

  heat
}

inline fn changes_in(changes: Batch, heat: Size) -> Selection {
  proved require heat < 1 << 27
  claim every i in 0..batch_size {
    has_bit(result, i) == (i < changes.size and heat_of(changes.seats[i]) == heat)
  }

  first_seat = u32(heat * heat_size)
  changes.between(first_seat, first_seat + (heat_size - 1))
}

fn is_below(leaf: Size, node: Size) -> Bool {
  proved require node >= final
  claim result == is_under(leaf, node)

  proof shifts_up(leaf, node)
  leaf >= node and leaf >> (leaf.bit_width() - node.bit_width()) == node
}
