// Why a preview's timer is one that a match really has, and is still to come.
part of tournament

spec data Outlook { changes: Batch, stirring: Selection, now: Tick }

// True if, of the first `count` changes, all those that alter their heat's standing are selected.
spec fn Tournament.has_stirring(
  self,
  changes: Batch,
  stirring: Selection,
  count: Int,
  now: Tick,
) -> Bool {
  require @can_take(changes, now), count <= changes.size

  every i in 0..count {
    node = @heats.size + heat_of(changes.seats[i])
    has_bit(stirring, i) or @preview_standing(node, changes, now) == @bracket.standing(node)
  }
}

spec fn Tournament.is_stirred_by(
  self,
  changes: Batch,
  stirring: Selection,
  i: Int,
  node: Int,
) -> Bool {
  require 0 <= i < batch_size

  has_bit(stirring, i) and is_under(@heats.size + heat_of(changes.seats[i]), node)
}

spec fn Tournament.is_stirred(self, outlook: Outlook, node: Int) -> Bool {
  any i in 0..batch_size { @is_stirred_by(outlook.changes, outlook.stirring, i, node) }
}

// What Tournament.preview returns.
spec fn Tournament.standing_in(self, outlook: Outlook, node: Size) -> Standing {
  require @can_take(outlook.changes, outlook.now), final <= node < 2 * @heats.size
  decreases 2 * @heats.size - node

  if not @is_stirred(outlook, node) { return @bracket.standing(node) }
  if node >= @heats.size { return @preview_standing(node, outlook.changes, outlook.now) }
  bracket.standing_above(
    @standing_in(outlook, 2 * node),
    @standing_in(outlook, 2 * node + 1),
    node,
    outlook.now,
  )
}

// True if a crossing is after now, and the clock can get to it.
spec fn is_coming(at: Crossing, now: Tick) -> Bool {
  at.gain > 0 and now * at.gain < at.gap <= instant.max_tick * at.gain
}

// True if a timer never fires, or is for a crossing at its node that's still to come.
spec fn Tournament.is_real(self, outlook: Outlook, timer: Timer) -> Bool {
  require @can_take(outlook.changes, outlook.now)

  if not timers.will_fire(timer) { return true }
  node = Int(timers.node_of(timer))
  if node < final or node >= 2 * @heats.size { return false }
  at: Crossing? = if node < @heats.size {
    tips.crossing(
      @standing_in(outlook, 2 * node).winner,
      @standing_in(outlook, 2 * node + 1).winner,
    )
  } else {
    @preview_heat(node - @heats.size, outlook.changes, outlook.now).earliest()
  }

  at is some(time) and is_coming(time, outlook.now)
}

proof fn has_real_timer(tournament: Tournament, outlook: Outlook, node: Size) {
  require tournament.can_take(outlook.changes, outlook.now),
    final <= node < 2 * tournament.heats.size
  require tournament.has_stirring(
    outlook.changes, outlook.stirring, outlook.changes.size, outlook.now,
  )
  decreases 2 * tournament.heats.size - node

  spec standing = tournament.standing_in(outlook, node)
  claim tournament.bracket.belongs(standing.winner, node)
    and tournament.is_real(outlook, standing.earliest)

  time = Instant.of_tick(outlook.now)
  if node >= tournament.heats.size {
    heat_has_real_timer(tournament, outlook, node)
  } else {
    has_real_timer(tournament, outlook, 2 * node)
    has_real_timer(tournament, outlook, 2 * node + 1)
    left = tournament.standing_in(outlook, 2 * node).winner
    right = tournament.standing_in(outlook, 2 * node + 1).winner
    bracket.can_meet(tournament.bracket, left, right, 2 * node)
    if tournament.is_stirred(outlook, node) {
      (winner, timer) = bracket.play(left, right, node, outlook.now)
      match_has_real_timer(winner, timer, left, right, node, outlook.now)
    } else {
      stirs_the_parent(tournament, outlook.changes, outlook.stirring, node)
      has_none_due(tournament, time)
      bracket.has_result(tournament.bracket, node, time)
      timer = tournament.bracket.timers.timers[node]
      match_has_real_timer(standing.winner, timer, left, right, node, outlook.now)
    }
  }
}

proof fn match_has_real_timer(winner: Tip, timer: Timer, a: Tip, b: Tip, node: Int, now: Tick) {
  require bracket.is_result(winner, timer, a, b, node, Instant.of_tick(now)),
    timer > end_of(Instant.of_tick(now))

  spec at = tips.crossing(a, b)
  claim winner == a or winner == b
  claim if timers.will_fire(timer) { timers.node_of(timer) == node and is_coming(at, now) }

  loser = if winner == a { b } else { a }
  (gap, gain) = (tips.gap_between(winner, loser), tips.gain_between(winner, loser))
  if timers.will_fire(timer) {
    timers.sorts_exactly(timer, gap, gain, node, Instant.of_tick(now))
  }
}

proof fn heat_has_real_timer(tournament: Tournament, outlook: Outlook, node: Size) {
  require tournament.can_take(outlook.changes, outlook.now),
    tournament.heats.size <= node < 2 * tournament.heats.size
  require tournament.has_stirring(
    outlook.changes, outlook.stirring, outlook.changes.size, outlook.now,
  )

  spec standing = tournament.standing_in(outlook, node)
  claim tournament.bracket.belongs(standing.winner, node)
    and tournament.is_real(outlook, standing.earliest)

  number = node - tournament.heats.size
  heat = tournament.preview_heat(number, outlook.changes, outlook.now)
  has_heat_standing(tournament, outlook, node, heat)
  is_still_to_come(standing, heat, node, outlook.now, tournament.seating.first_rank(number))
}

proof fn has_heat_standing(tournament: Tournament, outlook: Outlook, node: Size, heat: Heat) {
  require tournament.can_take(outlook.changes, outlook.now),
    tournament.heats.size <= node < 2 * tournament.heats.size
  require tournament.has_stirring(
    outlook.changes, outlook.stirring, outlook.changes.size, outlook.now,
  )

  spec number = node - tournament.heats.size
  spec first_rank = tournament.seating.first_rank(number)

  require is_standing(
    tournament.preview_standing(node, outlook.changes, outlook.now),
    heat,
    node,
    first_rank,
  )
  require heat == tournament.heats[number]
    or any i in 0..outlook.changes.size { heat_of(outlook.changes.seats[i]) == number }

  claim is_standing(tournament.standing_in(outlook, node), heat, node, first_rank)
}

proof fn is_still_to_come(standing: Standing, heat: Heat, node: Int, now: Tick, first_rank: u32) {
  require heat.is_settled(now, first_rank), is_standing(standing, heat, node, first_rank)
  claim if timers.will_fire(standing.earliest) {
    timers.node_of(standing.earliest) == node and heat.earliest() is some(at) and is_coming(at, now)
  }

  heats.earliest_is_first_due(heat, Instant.of_tick(now), first_rank)
}

proof fn stirs_the_parent(tournament: Tournament, changes: Batch, stirring: Selection, node: Int) {
  require node >= final
  claim every i in 0..batch_size {
    if tournament.is_stirred_by(changes, stirring, i, 2 * node)
        or tournament.is_stirred_by(changes, stirring, i, 2 * node + 1) {
      tournament.is_stirred_by(changes, stirring, i, node)
    }
  } by {
    leaf = tournament.heats.size + heat_of(changes.seats[i])
    tree.climb(leaf, if is_under(leaf, 2 * node) { 2 * node } else { 2 * node + 1 })
  }
}

// A shift by the difference in depth takes a node up to another's level.
proof fn shifts_up(leaf: Size, node: Size) {
  require node >= final
  decreases leaf
  claim if leaf >= node { leaf.bit_width() >= node.bit_width() }
  claim is_under(leaf, node)
    == (leaf >= node and leaf >> (leaf.bit_width() - node.bit_width()) == node)

  if leaf > node { shifts_up(leaf / 2, node) }
}
