// What it means for a heat to be right, and why it finds its earliest timer.
part of heats

// True if a word has the timer for when this loser will overtake this winner.
spec fn is_word_for(word: u32, winner: Tip, loser: Tip) -> Bool {
  if loser.speed > winner.speed {
    winner.origin > loser.origin and rough.is_timer_for(word, tips.spec_crossing(winner, loser))
  } else {
    word >= no_timer
  }
}

// True if a word is the result of a match between the tips a and b, which are in these lanes.
spec fn is_result(word: u32, a_lane: Int, a: Tip, b_lane: Int, b: Tip, time: Instant) -> Bool {
  opaque
  (word & lane_bits == a_lane and tips.may_lead(a, b, time) and is_word_for(word, a, b))
    or (word & lane_bits == b_lane and tips.may_lead(b, a, time) and is_word_for(word, b, a))
}

pub spec fn Heat.contender(self, node: Node, first_rank: u32) -> Tip {
  @spec_tip(@spec_winner_of(node), first_rank)
}

spec fn Heat.is_played(self, node: Lane, time: Instant, first_rank: u32) -> Bool {
  (a, b) = (@spec_winner_of(2 * node), @spec_winner_of(2 * node + 1))
  is_result(@matches[node], a, @spec_tip(a, first_rank), b, @spec_tip(b, first_rank), time)
}

spec fn Heat.is_level(self, node: Lane, time: Instant, first_rank: u32) -> Bool {
  are_level(@contender(2 * node, first_rank), @contender(2 * node + 1, first_rank), time)
}

// True if a match is played, and its timer isn't due.
spec fn Heat.is_decided(self, node: Lane, time: Instant, first_rank: u32) -> Bool {
  @is_played(node, time, first_rank)
    and (@matches[node] >= no_timer or not @is_level(node, time, first_rank))
}

pub spec fn Heat.has_none_due(self, time: Instant) -> Bool {
  opaque
  every node in 1..heat_size {
    @matches[node] >= no_timer or precedes(tips.as_crossing(time), @spec_crossing(node))
  }
}

pub spec fn Heat.has_own_winners(self) -> Bool {
  every node in 1..2 * heat_size { is_under(heat_size + @spec_winner_of(node), node) }
}

pub spec fn Heat.has_matches_of(self, other: Heat) -> Bool {
  @has_tips_of(other) and every node in 1..heat_size { @matches[node] == other.matches[node] }
}

// True if no timer is before `present`, and each is near its exact time.
spec fn Heat.has_rough_timers(self, present: Crossing) -> Bool {
  every node in 1..heat_size {
    @matches[node] >= no_timer
      or (rough.is_timer_for(@matches[node], @crossing(node))
        and not precedes(@crossing(node), present))
  }
}

spec fn is_least(least: u32, matches: [u32; heat_size]) -> Bool {
  rough.too_early < least <= rough.too_late
    and (every node in 1..heat_size { least <= matches[node] })
    and (least == rough.too_late or any node in 1..heat_size { least == matches[node] })
}

// True if the two differ only in one match.
spec fn Heat.is_same_except(self, before: Heat, node: Lane) -> Bool {
  @has_tips_of(before)
    and every other in 0..heat_size { other == node or @matches[other] == before.matches[other] }
}

// True if a match has just been played between a side's winner and its rival.
spec fn Heat.has_replayed(self, before: Heat, side: Node, time: Instant, first_rank: u32) -> Bool {
  require side > 1

  (a, b) = (before.winner_of(side), before.winner_of(other_side(side)))
  word = @matches[side / 2]
  @is_same_except(before, side / 2)
    and ((word & lane_bits == a
        and is_win(word, before.tip(a, first_rank), before.tip(b, first_rank), time))
      or (word & lane_bits == b
        and is_win(word, before.tip(b, first_rank), before.tip(a, first_rank), time)))
}

spec fn is_win(word: u32, winner: Tip, loser: Tip, time: Instant) -> Bool {
  is_ahead(winner, loser, time) and is_word_for(word, winner, loser)
}

// Replaying a match decides it, and can only upset the one above it.
proof fn after_replay(heat: Heat, before: Heat, side: Node, time: Instant, first_rank: u32) {
  require side > 1, before.has_own_winners(), heat.has_replayed(before, side, time, first_rank)
  claim heat.has_own_winners() and heat.is_decided(side / 2, time, first_rank)
  claim every node in 1..2 * heat_size {
    node == side / 2 or heat.winner_of(node) == before.winner_of(node)
  }

  claim every node in 1..heat_size {
    if node != side / 2 and node != side / 4 {
      heat.is_played(node, time, first_rank) == before.is_played(node, time, first_rank)
    }
  }

  can_meet(before.winner_of(side), before.winner_of(other_side(side)), side, first_rank)
}

// A match's winner is one of its two sides', and is as far on as either.
proof fn winner_is_farthest(heat: Heat, node: Lane, time: Instant, first_rank: u32) {
  require node >= 1, heat.is_played(node, time, first_rank)

  spec left = heat.contender(2 * node, first_rank)
  spec right = heat.contender(2 * node + 1, first_rank)
  claim heat.winner_of(node) == heat.winner_of(2 * node)
    or heat.winner_of(node) == heat.winner_of(2 * node + 1)
  claim scaled_reach(heat.contender(node, first_rank), time)
    == max(scaled_reach(left, time), scaled_reach(right, time))
}

// The tips on the two sides of a match are different crystals, and either can win it.
proof fn can_meet(a: Lane, b: Lane, side: Int, first_rank: u32) {
  require side > 1, is_under(heat_size + a, side), is_under(heat_size + b, other_side(side))
  claim a != b and first_rank +% u32(a) != first_rank +% u32(b)
  claim is_under(heat_size + a, side / 2) and is_under(heat_size + b, side / 2)
}

// A match that has a timer is level just at that timer's time, and is never played after it.
proof fn has_exact_timer(heat: Heat, node: Lane, time: Instant, first_rank: u32) {
  require node >= 1, heat.is_played(node, time, first_rank), heat.matches[node] < no_timer
  claim rough.is_timer_for(heat.matches[node], heat.crossing(node))
  claim not precedes(heat.crossing(node), tips.as_crossing(time))
  claim precedes(tips.as_crossing(time), heat.crossing(node))
    == not heat.is_level(node, time, first_rank)

  (a, b) = (heat.contender(2 * node, first_rank), heat.contender(2 * node + 1, first_rank))
  prove heat.crossing(node) == tips.crossing(a, b) and heat.crossing(node) == tips.crossing(b, a)
  tips.lead_at(b, a, time)
}

proof fn have_none_due(heat: Heat, time: Instant, first_rank: u32) {
  require every node in 1..heat_size { heat.is_played(node, time, first_rank) }
  claim heat.has_none_due(time)
    == every node in 1..heat_size { heat.is_decided(node, time, first_rank) }

  prove every node in 1..heat_size {
    if heat.matches[node] < no_timer {
      precedes(tips.as_crossing(time), heat.crossing(node))
        == not heat.is_level(node, time, first_rank)
    }
  } by {
    has_exact_timer(heat, node, time, first_rank)
  }
}

proof fn have_rough_timers(heat: Heat, present: Crossing, time: Instant, first_rank: u32) {
  require heat.is_right(time, first_rank), tips.is_same_time(present, time)
  claim heat.has_rough_timers(present)

  prove every node in 1..heat_size {
    if heat.matches[node] < no_timer {
      rough.is_timer_for(heat.matches[node], heat.crossing(node))
        and not precedes(heat.crossing(node), present)
    }
  } by {
    has_exact_timer(heat, node, time, first_rank)
  }
}

// The earliest of the timers that are too close to call is the earliest of all.
proof fn is_earliest(heat: Heat, present: Crossing, least: u32) {
  spec earliest = heat.spec_earliest_match()
  spec limit = heat.spec_close_limit()

  require heat.has_rough_timers(present),
    is_least(least, heat.matches),
    limit == rough.limit_after(least)
  require earliest == 0 or heat.matches[earliest] <= limit
  require every node in 1..heat_size {
    if heat.matches[node] <= limit {
      earliest != 0 and not precedes(heat.crossing(node), heat.crossing(earliest))
    }
  }

  claim heat.knows_earliest()

  if earliest != 0 {
    prove rough.is_timer_for(heat.matches[earliest], heat.crossing(earliest))
    prove every node in 1..heat_size {
      if heat.matches[node] == least { rough.is_limit_for(limit, heat.crossing(earliest)) }
    } by {
      rough.limit_covers_earlier(limit, heat.crossing(node), heat.crossing(earliest))
    }
  }
}

// True if every match is decided, apart from this one and those above it.
spec fn Heat.is_decided_except(self, lowest: Int, time: Instant, first_rank: u32) -> Bool {
  @has_own_winners() and every node in 1..heat_size {
    is_under(lowest, node) or @is_decided(node, time, first_rank)
  }
}

// A new tip can only upset the matches above its lane.
proof fn tip_is_put(heat: Heat, before: Heat, lane: Lane, now: Tick, first_rank: u32) {
  require before.is_settled(now, first_rank), heat.matches == before.matches
  require heat.has_new_tip(before, lane, heat.origins[lane], heat.speeds[lane])

  spec time = Instant.of_tick(now)
  claim heat.is_decided_except((heat_size + lane) / 2, time, first_rank)

  have_none_due(before, time, first_rank)
  prove every node in 1..heat_size {
    is_under((heat_size + lane) / 2, node) or heat.is_decided(node, time, first_rank)
  } by {
    // If the lane has won either side of a match, it's under that match.
    side = if before.winner_of(2 * node) == lane { 2 * node } else { 2 * node + 1 }
    if before.winner_of(side) == lane { tree.climb(heat_size + lane, side) }
  }
}

proof fn moves_up(heat: Heat, before: Heat, side: Node, time: Instant, first_rank: u32) {
  require side > 1, before.is_decided_except(side / 2, time, first_rank)
  require heat.has_replayed(before, side, time, first_rank)
  claim heat.is_decided_except(side / 4, time, first_rank)

  after_replay(heat, before, side, time, first_rank)
}
