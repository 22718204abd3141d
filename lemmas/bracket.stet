// Why the bracket stays right.
part of bracket

spec fn Bracket.is_played(self, node: Int, time: Instant) -> Bool {
  require 0 <= node < @heat_count

  is_result(
    @winners[node],
    @timers.timers[node],
    @winners[2 * node],
    @winners[2 * node + 1],
    node,
    time,
  )
}

spec fn Bracket.is_played_except(self, unplayed: Int, time: Instant) -> Bool {
  every node in final..@heat_count { node == unplayed or @is_played(node, time) }
}

// True if a tip sits in one of the heats under a node.
pub spec fn Bracket.belongs(self, tip: Tip, node: Int) -> Bool {
  @home(tip) < 2 * @heat_count and is_under(@home(tip), node)
}

spec fn Bracket.has_own_winners(self) -> Bool {
  every node in final..2 * @heat_count { @belongs(@winners[node], node) }
}

// True if all would be right at and below a node if this tip took over from its winner.
spec fn Bracket.would_be_right(self, node: Int, tip: Tip, time: Instant) -> Bool {
  final <= node < 2 * @heat_count
    and @has_own_winners()
    and @is_played_except(node, time)
    and @belongs(tip, node)
    and (node >= @heat_count
      or is_result(
        tip,
        @timers.timers[node],
        @winners[2 * node],
        @winners[2 * node + 1],
        node,
        time,
      ))
}

// The same, for a tip that's level with that winner.
spec fn Bracket.awaits(self, node: Int, tip: Tip, time: Instant) -> Bool {
  @would_be_right(node, tip, time) and are_level(tip, @winners[node], time)
}

// True if timers were only replaced above `start` and up to `top`, by ones that aren't yet due.
spec fn Bracket.has_new_timers(
  self,
  before: Bracket,
  start: Int,
  top: Int,
  instant_end: Int,
) -> Bool {
  @heat_count == before.heat_count
    and @timers.earliest == before.timers.earliest
    and every node in final..@heat_count {
      @timers.timers[node] == before.timers.timers[node]
        or (top <= node < start and is_under(start, node) and @timers.timers[node] > instant_end)
    }
}

// The tips on the two sides of a match are different crystals, and either can win it.
pub proof fn can_meet(bracket: Bracket, a: Tip, b: Tip, side: Int) {
  require side > final, bracket.belongs(a, side), bracket.belongs(b, other_side(side))
  claim a.rank != b.rank and bracket.belongs(a, side / 2) and bracket.belongs(b, side / 2)

  tree.on_one_side(bracket.home(a), side / 2)
  tree.climb(bracket.home(a), side)
  tree.climb(bracket.home(b), other_side(side))
}

proof fn meets_rival(bracket: Bracket, node: Int, tip: Tip, time: Instant) {
  require node > final, bracket.awaits(node, tip, time)

  spec rival = bracket.winners[other_side(node)]
  spec winner = bracket.winners[node / 2]
  claim node ^ 1 == other_side(node)
  claim tip.rank != rival.rank
    and bracket.belongs(tip, node / 2)
    and bracket.belongs(rival, node / 2)
  claim if winner.rank == rival.rank {
    winner == rival and scaled_reach(rival, time) >= scaled_reach(tip, time)
  } else {
    winner == bracket.winners[node] and scaled_reach(tip, time) >= scaled_reach(rival, time)
  }

  can_meet(bracket, tip, rival, node)
  can_meet(bracket, bracket.winners[node], rival, node)
}

// A timer is due from just when its match's loser draws level.
pub proof fn timer_is_exact(
  timer: Timer,
  winner: Tip,
  loser: Tip,
  node: Int,
  since: Instant,
  time: Instant,
) {
  require is_timer_between(timer, winner, loser, node)
  require scaled_reach(winner, since) >= scaled_reach(loser, since)

  spec is_closing = loser.speed > winner.speed
  claim (timer < start_of(time))
    == (is_closing and scaled_reach(loser, time) > scaled_reach(winner, time))
  claim (timer <= end_of(time))
    == (is_closing and scaled_reach(loser, time) >= scaled_reach(winner, time))

  timers.sorts_exactly(
    timer,
    tips.gap_between(winner, loser),
    tips.gain_between(winner, loser),
    node,
    time,
  )
}

// When a match's timer is due, its loser has drawn level, and will be ahead for good.
proof fn is_overtaken(bracket: Bracket, node: Int, time: Instant) {
  require bracket.is_right(time), final <= node < bracket.heat_count
  require bracket.timers.timers[node] <= end_of(time)

  spec left = bracket.winners[2 * node]
  spec right = bracket.winners[2 * node + 1]
  spec winner = bracket.winners[node]
  spec loser = if left.rank == winner.rank { right } else { left }
  claim are_level(loser, winner, time)
    and loser.speed > winner.speed
    and bracket.belongs(loser, node)
  claim is_result(loser, timers.unset, left, right, node, time)

  can_meet(bracket, left, right, 2 * node)
  timer_is_exact(bracket.timers.timers[node], winner, loser, node, time, time)
}

// The bracket stays right until its earliest timer.
pub proof fn stays_right(bracket: Bracket, time: Instant, later: Instant) {
  require bracket.is_right(time),
    not later.is_before(time),
    bracket.has_none_due(start_of(later) - 1)
  claim bracket.is_right(later)

  prove every node in final..bracket.heat_count { bracket.is_played(node, later) } by {
    timer_is_exact(
      bracket.timers.timers[node],
      bracket.winners[node],
      bracket.loser(node),
      node,
      time,
      later,
    )
    tips.stays_ahead(bracket.winners[node], bracket.loser(node), time, later)
  }
}

pub spec fn Bracket.loser(self, node: Int) -> Tip {
  require 0 <= node < @heat_count

  if @winners[node] == @winners[2 * node] { @winners[2 * node + 1] } else { @winners[2 * node] }
}

// A match's timer is for the two tips that are in it now, and isn't in the past.
pub proof fn has_fresh_timer(bracket: Bracket, node: Int, time: Instant) {
  require bracket.is_right(time), final <= node < bracket.heat_count

  spec timer = bracket.timers.timers[node]
  spec winner = bracket.winners[node]
  spec loser = bracket.loser(node)
  claim winner == bracket.winners[2 * node] or winner == bracket.winners[2 * node + 1]
  claim timers.is_set_for(
    timer,
    tips.gap_between(winner, loser),
    tips.gain_between(winner, loser),
    node,
  )
  claim timer >= start_of(time) and may_lead(winner, loser, time)
  claim if timer > end_of(time) { is_ahead(winner, loser, time) }

  timer_is_exact(timer, winner, loser, node, time, time)
}

// With no timer due, the final's winner is ahead of every other node's.
pub proof fn leader_is_ahead(bracket: Bracket, node: Int, time: Instant) {
  require bracket.is_right(time), bracket.has_none_due(end_of(time))
  require final <= node < 2 * bracket.heat_count
  decreases node
  claim is_no_worse(bracket.winners[final], bracket.winners[node], time)

  if node > final {
    leader_is_ahead(bracket, node / 2, time)
    has_fresh_timer(bracket, node / 2, time)
  }
}

// Each node's winner is the winner of its own heat.
pub proof fn came_from_heat(bracket: Bracket, node: Int, time: Instant) {
  require bracket.is_right(time), final <= node < 2 * bracket.heat_count
  decreases 2 * bracket.heat_count - node

  spec home = bracket.home(bracket.winners[node])
  claim home < 2 * bracket.heat_count and bracket.winners[node] == bracket.winners[home]

  if node < bracket.heat_count {
    came_from_heat(bracket, 2 * node, time)
    came_from_heat(bracket, 2 * node + 1, time)
  }
}
