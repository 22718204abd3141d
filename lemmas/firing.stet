// Why a heat stays right as time passes and its timers fire.
part of heats

pub spec fn Heat.winning_speed(self, node: Node) -> Int { @speeds[@winner_of(node)] }

pub spec fn Heat.is_no_slower_than(self, before: Heat) -> Bool {
  every node in 1..heat_size { @winning_speed(node) >= before.winning_speed(node) }
}

// Every overtaking gives a match a faster winner, and so makes this smaller.
pub spec fn Heat.slack(self, last: Lane) -> Int {
  decreases last
  claim result >= 0

  if last == 0 { 0 } else { @slack(last - 1) + max_speed - @winning_speed(last) }
}

pub proof fn slack_shrinks(heat: Heat, before: Heat, faster: Lane, last: Lane) {
  require heat.is_no_slower_than(before), heat.winning_speed(faster) > before.winning_speed(faster)
  decreases last
  claim heat.slack(last) + Int(1 <= faster <= last) <= before.slack(last)

  if last > 0 { slack_shrinks(heat, before, faster, last - 1) }
}

// The earliest timer is for a real crossing that isn't in the past, and none is due before it is.
pub proof fn earliest_is_first_due(heat: Heat, time: Instant, first_rank: u32) {
  require heat.is_right(time, first_rank), heat.knows_earliest()

  spec present = tips.as_crossing(time)
  claim if heat.earliest() is some(at) { at.gap > 0 and at.gain > 0 and not precedes(at, present) }
  claim heat.has_none_due(time)
    == (if heat.earliest() is some(at) { precedes(present, at) } else { true })

  first = heat.spec_earliest_match()
  if first != 0 {
    has_exact_timer(heat, first, time, first_rank)
    prove every node in 1..heat_size {
      if heat.matches[node] < no_timer and precedes(present, heat.crossing(first)) {
        precedes(present, heat.crossing(node))
      }
    } by {
      has_exact_timer(heat, node, time, first_rank)
    }
  }
}

// A heat stays right until its earliest timer.
pub proof fn stays_right(heat: Heat, time: Instant, later: Instant, first_rank: u32) {
  require heat.is_right(time, first_rank), heat.knows_earliest(), not later.is_before(time)
  require if heat.earliest() is some(at) { not precedes(at, tips.as_crossing(later)) }
  claim heat.is_right(later, first_rank)

  earliest_is_first_due(heat, time, first_rank)
  prove every node in 1..heat_size { heat.is_played(node, later, first_rank) } by {
    left = heat.contender(2 * node, first_rank)
    right = heat.contender(2 * node + 1, first_rank)
    prove heat.is_played(node, time, first_rank)

    // No timer is before the first, and the first isn't before `later`.
    if heat.matches[node] < no_timer {
      tips.times_are_ordered(
        heat.crossing(node),
        heat.crossing(heat.spec_earliest_match()),
        tips.as_crossing(later),
      )
    }

    keeps_lead(heat.matches[node], left, right, time, later)
    keeps_lead(heat.matches[node], right, left, time, later)
  }
}

proof fn keeps_lead(word: u32, winner: Tip, loser: Tip, time: Instant, later: Instant) {
  require not later.is_before(time)
  require word >= no_timer or not precedes(tips.crossing(winner, loser), tips.as_crossing(later))
  claim if tips.may_lead(winner, loser, time) and is_word_for(word, winner, loser) {
    tips.may_lead(winner, loser, later)
  }

  if tips.may_lead(winner, loser, time) { tips.stays_ahead(winner, loser, time, later) }
}

// With no timer due, the heat's winner is ahead of the tip in every other lane.
pub proof fn winner_is_ahead(heat: Heat, lane: Lane, time: Instant, first_rank: u32) {
  require heat.is_right(time, first_rank), heat.has_none_due(time)
  claim is_no_worse(heat.winner(first_rank), heat.tip(lane, first_rank), time)

  // An importer has none of our saved proofs, and its search doesn't find this step.
  prove every node in 1..heat_size { heat.is_decided(node, time, first_rank) } by {
    if heat.matches[node] < no_timer { has_exact_timer(heat, node, time, first_rank) }
  }

  beats_node(heat, heat_size + lane, time, first_rank)
}

proof fn beats_node(heat: Heat, node: Node, time: Instant, first_rank: u32) {
  require node >= 1, every other in 1..heat_size { heat.is_decided(other, time, first_rank) }
  decreases node
  claim is_no_worse(heat.winner(first_rank), heat.contender(node, first_rank), time)

  if node > 1 {
    beats_node(heat, node / 2, time, first_rank)
    prove heat.is_decided(node / 2, time, first_rank)
    prove is_no_worse(heat.contender(node / 2, first_rank), heat.contender(node, first_rank), time)
  }
}

// True if a new winner has got as far as this node, and only the match above it may be wrong.
spec fn Heat.is_rising(self, start: Heat, top: Lane, time: Instant, first_rank: u32) -> Bool {
  opaque
  @has_tips_of(start)
    and @has_own_winners()
    and @is_no_slower_than(start)
    and are_level(@contender(top, first_rank), start.contender(top, first_rank), time)
    and is_no_worse(@contender(top, first_rank), start.contender(top, first_rank), time)
    and (every node in 1..heat_size {
      @matches[node] == start.matches[node] or node == top or node >= 2 * top
    })
    and every node in 1..heat_size { node == top / 2 or @is_played(node, time, first_rank) }
}

// When a match's timer is due, its loser has drawn level, and is the faster.
proof fn is_overtaken(heat: Heat, node: Lane, time: Instant, first_rank: u32) {
  require heat.is_right(time, first_rank), heat.knows_earliest(), node == heat.spec_earliest_match()
  require node != 0, tips.is_same_time(heat.crossing(node), time)

  spec left = heat.winner_of(2 * node)
  spec right = heat.winner_of(2 * node + 1)
  spec lane = if heat.winner_of(node) == left { right } else { left }
  spec winner = heat.contender(node, first_rank)
  spec loser = heat.tip(lane, first_rank)
  claim heat.winner_of(node) == left or heat.winner_of(node) == right
  claim heat.loser_of(node) == lane
  claim are_level(winner, loser, time)
    and loser.speed > winner.speed
    and winner.origin > loser.origin
  claim heat.crossing(node) == tips.crossing(winner, loser)

  has_exact_timer(heat, node, time, first_rank)
  can_meet(left, right, 2 * node, first_rank)
}

proof fn starts_rising(heat: Heat, start: Heat, node: Lane, time: Instant, first_rank: u32) {
  require node >= 1, start.is_right(time, first_rank)
  require heat.has_replayed(start, 2 * node, time, first_rank)
  require are_level(heat.contender(node, first_rank), start.contender(node, first_rank), time)
  require heat.winning_speed(node) > start.winning_speed(node)
  claim heat.is_rising(start, node, time, first_rank)

  after_replay(heat, start, 2 * node, time, first_rank)
}

// The new winner is level with the last one, so the same side is still at least as far on.
proof fn meets_rival(heat: Heat, start: Heat, side: Lane, time: Instant, first_rank: u32) {
  require side > 1, start.is_right(time, first_rank), heat.is_rising(start, side, time, first_rank)

  spec own = scaled_reach(heat.contender(side, first_rank), time)
  spec rival = scaled_reach(heat.contender(other_side(side), first_rank), time)
  claim side ^ 1 == other_side(side) and heat.has_tips_of(start)
  claim heat.contender(side, first_rank).rank != heat.contender(other_side(side), first_rank).rank
  claim if heat.winner_of(side / 2) == heat.winner_of(other_side(side)) {
    rival >= own
  } else {
    own >= rival
  }

  can_meet(heat.winner_of(side), heat.winner_of(other_side(side)), side, first_rank)
  winner_is_farthest(start, side / 2, time, first_rank)
}

proof fn keeps_rising(
  heat: Heat,
  before: Heat,
  start: Heat,
  side: Lane,
  time: Instant,
  first_rank: u32,
) {
  require side > 1,
    start.is_right(time, first_rank),
    before.is_rising(start, side, time, first_rank)
  require heat.has_replayed(before, side, time, first_rank)
  claim heat.is_rising(start, side / 2, time, first_rank)
  claim before.winner_of(side / 2) == start.winner_of(side / 2)

  after_replay(heat, before, side, time, first_rank)
  winner_is_farthest(start, side / 2, time, first_rank)
  prove before.winner_of(other_side(side)) == start.winner_of(other_side(side))
  prove before.winning_speed(side) >= start.winning_speed(side)
  prove are_level(heat.contender(side / 2, first_rank), start.contender(side / 2, first_rank), time)
  prove heat.winning_speed(side / 2) >= start.winning_speed(side / 2)
  prove heat.is_no_slower_than(start)
}

proof fn stops_rising(heat: Heat, start: Heat, top: Lane, time: Instant, first_rank: u32) {
  require start.is_right(time, first_rank), heat.is_rising(start, top, time, first_rank)
  require top == 1 or (top > 1 and heat.winner_of(top) == start.winner_of(top))
  claim heat.is_right(time, first_rank)
    and heat.has_tips_of(start)
    and heat.is_no_slower_than(start)
  claim are_level(heat.winner(first_rank), start.winner(first_rank), time)
  claim is_no_worse(heat.winner(first_rank), start.winner(first_rank), time)
}
