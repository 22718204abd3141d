// Why the queue's first timer is the next overtaking, and why the final's winner leads.
part of tournament

// True if these are a heat's winner and its earliest timer.
spec fn is_standing(standing: Standing, heat: Heat, node: Int, first_rank: u32) -> Bool {
  opaque
  standing.winner == heat.spec_winner(first_rank)
    and if heat.spec_earliest() is some(at) {
      timers.is_set_for(standing.earliest, at.gap, at.gain, node)
    } else {
      standing.earliest == timers.unset
    }
}

// True if the bracket has a heat's standing as it is now.
spec fn Tournament.is_entered(self, heat: Size) -> Bool {
  require heat < @heats.size

  node = @heats.size + heat
  @heats[heat].knows_earliest()
    and is_standing(@bracket.standing(node), @heats[heat], node, @seating.spec_first_rank(heat))
}

// Every overtaking makes this smaller, so there can only be so many.
pub spec fn Tournament.slack(self) -> Int {
  claim result >= 0

  @bracket.slack() + @heats.sum(heat => heat.slack(heat_size - 1))
}

// The time of a node's timer.
spec fn Tournament.time_at(self, node: Size) -> Instant {
  require node < 2 * @heats.size

  if node < @heats.size {
    (winner, loser) = (@bracket.winners[node], @bracket.loser(node))
    return timers.time_limit(tips.gap_between(winner, loser), tips.gain_between(winner, loser))
  }

  at = @heats[node - @heats.size].earliest() else return Instant.of_tick(instant.max_tick)
  timers.time_limit(at.gap, at.gain)
}

pub spec fn Tournament.first_time(self) -> Instant {
  opaque
  @time_at(@bracket.timers.source(final))
}

// True if a tip is ahead of the one in every other seat.
pub spec fn Tournament.is_led_by(self, tip: Tip, time: Instant) -> Bool {
  opaque
  every seat in 0..@seating.seats { is_no_worse(tip, @tip(u32(seat)), time) }
}

proof fn winner_is_seated(seats: Seating, heat: Heat, number: Size) {
  require number < seats.heat_count()
  claim seats.seat_at(heat.winner(seats.first_rank(number)).rank)
    == number * heat_size + heat.winner_of(1)
}

// A heat's timer in the queue isn't in the past, and is due just when one of the heat's own is.
proof fn heat_timer_is_exact(
  standing: Standing,
  heat: Heat,
  node: Int,
  time: Instant,
  first_rank: u32,
) {
  require heat.is_right(time, first_rank),
    heat.knows_earliest(),
    is_standing(standing, heat, node, first_rank)
  claim standing.earliest >= start_of(time)
  claim (standing.earliest > end_of(time)) == heat.has_none_due(time)
  claim if standing.earliest <= end_of(time) {
    heat.earliest() is some(at) and tips.is_same_time(at, time)
  }

  heats.earliest_is_first_due(heat, time, first_rank)
  timers.is_by_last_tick(time)
  if heat.earliest() is some(at) {
    timers.sorts_exactly(standing.earliest, at.gap, at.gain, node, time)
  }
}

proof fn has_fresh_timer(tournament: Tournament, heat: Size, time: Instant) {
  require tournament.is_right(time), heat < tournament.heats.size

  spec timer = tournament.bracket.timers.timer(tournament.heats.size + heat)
  claim tournament.is_entered(heat)
    and tournament.heats[heat].is_right(time, tournament.seating.first_rank(heat))
  claim timer >= start_of(time)
    and (timer > end_of(time)) == tournament.heats[heat].has_none_due(time)
  claim if timer <= end_of(time) {
    tournament.heats[heat].earliest() is some(at) and tips.is_same_time(at, time)
  }

  node = tournament.heats.size + heat
  heat_timer_is_exact(
    tournament.bracket.standing(node),
    tournament.heats[heat],
    node,
    time,
    tournament.seating.first_rank(heat),
  )
}

// The queue's first timer is due just if some match's is.
proof fn has_none_due(tournament: Tournament, time: Instant) {
  require tournament.is_right(time)

  spec count = tournament.heats.size
  claim (tournament.first_timer() > end_of(time))
    == (tournament.bracket.has_none_due(end_of(time))
      and every heat in 0..count { tournament.heats[heat].has_none_due(time) })

  queue = tournament.bracket.timers
  timers.first_is_earliest(queue)
  prove every heat in 0..count {
    if tournament.first_timer() > end_of(time) { tournament.heats[heat].has_none_due(time) }
  } by {
    has_fresh_timer(tournament, heat, time)
  }

  if queue.source(final) >= count {
    has_fresh_timer(tournament, queue.source(final) - count, time)
  }
}

// The first timer isn't in the past. If it will fire, it has its own node and its own time.
pub proof fn first_is_next(tournament: Tournament, time: Instant) {
  require tournament.is_right(time)

  spec first = tournament.first_timer()
  spec node = tournament.bracket.timers.source(final)
  spec due = tournament.first_time()
  claim first >= start_of(time) and first == tournament.bracket.timers.timer(node)
  claim if timers.will_fire(first) {
    timers.node_of(first) == node and first == start_of(due) + node
  }

  timers.first_is_earliest(tournament.bracket.timers)
  if node < tournament.heats.size {
    bracket.has_fresh_timer(tournament.bracket, node, time)
  } else {
    has_fresh_timer(tournament, node - tournament.heats.size, time)
  }
}

pub proof fn first_is_due(tournament: Tournament, time: Instant) {
  require tournament.is_right(time), tournament.first_timer() <= end_of(time)

  spec first = tournament.first_timer()
  spec node = Int(timers.node_of(first))
  spec count = tournament.heats.size
  claim final <= node < 2 * count and timers.end_of_instant(first) == end_of(time)
  claim if node < count {
    tournament.bracket.timers.timers[node] == first
  } else {
    tournament.heats[node - count].earliest() is some(at) and tips.is_same_time(at, time)
  }

  timers.is_by_last_tick(time)
  first_is_next(tournament, time)
  if node >= count { has_fresh_timer(tournament, node - count, time) }
}

// A first timer that will fire is for a crossing at its node, which is still to come.
proof fn first_is_a_crossing(tournament: Tournament, time: Instant) {
  require tournament.is_settled(time), timers.will_fire(tournament.first_timer())

  spec node = Int(timers.node_of(tournament.first_timer()))
  spec count = tournament.heats.size
  spec due = tournament.first_time()
  spec crossing = tips.as_crossing(due)
  claim final <= node < 2 * count and time.is_before(due)
  claim if node < count {
    tips.crossing(tournament.bracket.winner(2 * node), tournament.bracket.winner(2 * node + 1))
      == crossing
  } else {
    tournament.heats[node - count].earliest() == crossing
  }

  first_is_next(tournament, time)
  timers.instants_sort_exactly(time, due)
  if node < count {
    bracket.has_fresh_timer(tournament.bracket, node, time)
  } else {
    has_fresh_timer(tournament, node - count, time)
  }
}

// Nothing has to be done until the first timer.
pub proof fn stays_right(tournament: Tournament, time: Instant, later: Instant) {
  require tournament.is_right(time),
    not later.is_before(time),
    start_of(later) <= tournament.first_timer()
  claim tournament.is_right(later)

  queue = tournament.bracket.timers
  timers.first_is_earliest(queue)

  bracket.stays_right(tournament.bracket, time, later)
  prove every heat in 0..tournament.heats.size {
    tournament.heats[heat].is_right(later, tournament.seating.first_rank(heat))
  } by {
    node = tournament.heats.size + heat
    if tournament.heats[heat].earliest() is some(at) {
      timers.sorts_exactly(queue.timer(node), at.gap, at.gain, node, later)
    }

    heats.stays_right(tournament.heats[heat], time, later, tournament.seating.first_rank(heat))
  }
}

// With no timer due, the final's winner is ahead of every other seat.
pub proof fn leader_is_ahead(tournament: Tournament, time: Instant) {
  require tournament.is_settled(time)
  claim tournament.is_led_by(tournament.leader(), time)

  has_none_due(tournament, time)
  prove every seat in 0..tournament.seating.seats {
    is_no_worse(tournament.leader(), tournament.tip(u32(seat)), time)
  } by {
    heat = heat_of(u32(seat))
    has_fresh_timer(tournament, heat, time)
    heats.winner_is_ahead(
      tournament.heats[heat],
      lane_of(u32(seat)),
      time,
      tournament.seating.first_rank(heat),
    )
    bracket.leader_is_ahead(tournament.bracket, tournament.heats.size + heat, time)
  }
}

// The final's winner is the tip that's in its seat now.
pub proof fn leader_is_seated(tournament: Tournament, time: Instant) {
  require tournament.is_right(time)

  spec seat = tournament.seating.seat_at(tournament.leader().rank)
  claim seat < tournament.seating.seats and tournament.leader() == tournament.tip(seat)

  bracket.came_from_heat(tournament.bracket, final, time)
}
