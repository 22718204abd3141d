// The later rounds of the tournament, between the winners of the heats.
//
// Node 1 is the final, match m is between nodes 2m and 2m + 1, and heat h is node heat_count + h.
part lemmas/bracket

import ./heats { heat_size }
import ./instant { Instant, Tick, max_speed }
import ./seating { Seating }
import ./timers { Timer, TimerQueue, end_of, start_of }
import ./tips { Tip, are_level, is_ahead, is_no_worse, may_lead, scaled_reach }
import ./tree { is_under, other_side }

pub const final = 1

// What a node passes up: its winner, and the earliest timer at or below it.
pub data Standing { winner: Tip, earliest: Timer }

pub type Bracket {
  pub readonly heat_count: Size,
  // A node holds its winner's whole tip, so that a match reads two neighbors and nothing else.
  pub readonly winners: List<Tip>,
  pub readonly timers: TimerQueue,
  pub readonly seating: ProofOnly<Seating>,
}
  claim 1 <= @heat_count <= 1 << 27
  claim @winners.size == 2 * @heat_count and @timers.timers.size == @heat_count

// True if this is the timer for when a match's loser will overtake its winner.
pub spec fn is_timer_between(timer: Timer, winner: Tip, loser: Tip, node: Int) -> Bool {
  opaque
  timers.is_set_for(timer, tips.gap_between(winner, loser), tips.gain_between(winner, loser), node)
}

// True if a match between a and b has this winner and this timer.
pub spec fn is_result(winner: Tip, timer: Timer, a: Tip, b: Tip, node: Int, time: Instant) -> Bool {
  opaque
  loser = if winner == a { b } else { a }
  (winner == a or winner == b)
    and may_lead(winner, loser, time)
    and is_timer_between(timer, winner, loser, node)
}

// True if every match has the right winner and the right timer, and the queue is in order.
pub spec fn Bracket.is_right(self, time: Instant) -> Bool {
  opaque
  @has_own_winners() and @is_played_except(0, time) and @timers.is_in_order()
}

// True if the heats' standings are the same in both, apart from one node's.
pub spec fn Bracket.has_heats_of(self, other: Bracket, changed: Int) -> Bool {
  @heat_count == other.heat_count
    and identical(@seating, other.seating)
    and every node in @heat_count..2 * @heat_count {
      node == changed or @standing(node) == other.standing(node)
    }
}

// The node of the heat that a tip sits in.
pub spec fn Bracket.home(self, tip: Tip) -> Int {
  @heat_count + @seating.seat_at(tip.rank) / heat_size
}

// Every overtaking gives a match a faster winner, and so makes this smaller.
pub spec fn Bracket.slack(self) -> Int {
  claim result >= 0

  @winners.sum(tip => max_speed - tip.speed)
}

// Makes room for the matches. Each heat then has to be entered, before they're played.
pub fn Bracket.new(heat_count: Size, seats: ProofOnly<Seating>) -> Bracket {
  proved require 1 <= heat_count <= 1 << 27
  claim result.heat_count == heat_count and identical(result.seating, seats)

  Bracket {
    heat_count,
    winners: List.filled(2 * heat_count, Tip { origin: 0, speed: 0, rank: 0 }),
    timers: TimerQueue.new(heat_count),
    seating: seats,
  }
}

pub inline fn Bracket.enter(edit self, node: Size, standing: Standing) {
  proved require @heat_count <= node < 2 * @heat_count
  claim @has_heats_of(old self, node) and @standing(node) == standing

  @winners[node] = standing.winner
  @timers.put_leaf(node, standing.earliest)
}

// Plays every match at tick 0.
pub fn Bracket.play_all(edit self) {
  proved require every node in @heat_count..2 * @heat_count { @home(@winners[node]) == node }
  claim @is_right(Instant.of_tick(0)) and @has_heats_of(old self, 0)
  claim @has_none_due(end_of(Instant.of_tick(0)))

  for node in reverse final..@heat_count {
    invariant every below in node..2 * @heat_count { @belongs(@winners[below], below) }
    invariant every below in node..@heat_count { @is_played(below, Instant.of_tick(0)) }
    invariant every below in node..@heat_count { @timers.is_settled(below) }

    proof can_meet(self, @winners[2 * node], @winners[2 * node + 1], 2 * node)
    (winner, timer) = play(@winners[2 * node], @winners[2 * node + 1], node, 0)
    @winners[node] = winner
    @timers.put(node, timer)
    @timers.settle_node(node)
  }
}

pub inline fn Bracket.winner(self, node: Size) -> Tip {
  proved require node < @winners.size

  @winners[node]
}

pub inline fn Bracket.first_timer(self) -> Timer { @timers.first() }

pub spec fn Bracket.standing(self, node: Size) -> Standing {
  require node < @winners.size

  Standing { winner: @winners[node], earliest: @timers.earliest[node] }
}

// Plays a match afresh, and returns its winner and its timer.
fn play(a: Tip, b: Tip, node: Size, now: Tick) -> (Tip, Timer) {
  claim if a.rank != b.rank and node < 1 << 32 {
    is_result(result.0, result.1, a, b, node, Instant.of_tick(now))
      and result.1 > end_of(Instant.of_tick(now))
  }

  (winner, loser) = if tips.play(a, b, Instant.of_tick(now)).a_wins { (a, b) } else { (b, a) }
  timer = timer_between(winner, loser, node)
  proof if a.rank != b.rank and node < 1 << 32 {
    timer_is_exact(timer, winner, loser, node, Instant.of_tick(now), Instant.of_tick(now))
  }

  (winner, timer)
}

inline fn timer_between(winner: Tip, loser: Tip, node: Size) -> Timer {
  claim if node < 1 << 32 { is_timer_between(result, winner, loser, node) }

  timers.timer_for(winner.origin - loser.origin, Int(loser.speed) - Int(winner.speed), node)
}

// Hints that a node's timer will soon fire.
pub inline fn Bracket.prefetch(self, node: Size) {
  child = if node < @heat_count { 2 * node } else { node }
  @winners.prefetch(child)
  @timers.earliest.prefetch(child)
  for level in 0..3 {
    @winners.prefetch(node >> level)
    @timers.prefetch(node >> level)
  }
}

// Fires a match's timer, which has to be due. Here and below, `time` is the present instant, and
// `instant_end` is its end, as a timer.
pub inline fn Bracket.fire(edit self, node: Size, instant_end: Timer, time: ProofOnly<Instant>) {
  proved require @is_right(time) and instant_end == end_of(time)
  proved require final <= node < @heat_count and @timers.timers[node] <= instant_end
  claim @is_right(time) and @has_heats_of(old self, 0)
  claim @slack() < (old self).slack() and @has_no_worse_leader(old self, time)

  proof is_overtaken(self, node, time)
  left_led = @winners[2 * node].rank == @winners[node].rank
  @timers.put(node, timers.unset)
  _ = @repair(node, @winners[2 * node + Int(left_led)], instant_end, time)
  @timers.settle(node)
}

// Takes a heat's standing after its timer, which was the first, has fired.
pub inline fn Bracket.heat_fired(
  edit self,
  node: Size,
  standing: Standing,
  instant_end: Timer,
  time: ProofOnly<Instant>,
) {
  proved require @is_right(time)
    and instant_end == end_of(time)
    and @can_take(node, standing.winner, time)
  proved require is_no_worse(standing.winner, @winners[node], time)
  proved require standing.winner.rank != @winners[node].rank or standing.winner == @winners[node]
  claim @is_right(time) and @has_heats_of(old self, node) and @standing(node) == standing
  claim @slack() <= (old self).slack() and @has_no_worse_leader(old self, time)

  @timers.put_leaf(node, standing.earliest)
  if standing.winner.rank != @winners[node].rank {
    _ = @repair(node, standing.winner, instant_end, time)
  }

  if node > final { @timers.settle(node >> 1) }
}

// Takes a heat's standing after a change of speed.
pub inline fn Bracket.heat_changed(
  edit self,
  node: Size,
  standing: Standing,
  instant_end: Timer,
  time: ProofOnly<Instant>,
) {
  proved require @is_right(time)
    and instant_end == end_of(time)
    and @can_take(node, standing.winner, time)
  claim @is_right(time) and @has_heats_of(old self, node) and @standing(node) == standing
  claim if (old self).has_none_due(instant_end) { @has_none_due(instant_end) }

  @timers.put_leaf(node, standing.earliest)
  is_same = standing.winner == @winners[node]
  top = if is_same { node } else { @repair(node, standing.winner, instant_end, time) }
  @timers.settle_to(node >> 1, top)
}

// Takes a heat's standing after a crystal has formed or melted there. Its winner needn't be level
// with the last one, as repair requires, so the matches are played afresh until one keeps its
// winner.
pub inline fn Bracket.heat_reseated(edit self, start: Size, standing: Standing, now: Tick) {
  spec time = Instant.spec_of_tick(now)
  proved require @is_right(time) and @has_none_due(end_of(time))
  proved require @heat_count <= start < 2 * @heat_count and @home(standing.winner) == start
  claim @is_right(time) and @has_none_due(end_of(time))
  claim @has_heats_of(old self, start) and @standing(start) == standing

  @timers.put_leaf(start, standing.earliest)
  spec entered = self
  var node = start, tip = standing.winner
  while tip != @winners[node] {
    invariant is_under(start, node) and @has_new_timers(entered, start, node, end_of(time))
    invariant @would_be_right(node, tip, time) and @has_heats_of(old self, start)
    invariant if node == start {
      tip == standing.winner
    } else {
      @winners[start] == standing.winner
    }

    decreases node

    proof if node > final {
      can_meet(self, tip, @winners[other_side(node)], node)
      tree.climb(start, node)
    }

    @winners[node] = tip
    if node == final { break }

    node >>= 1
    (winner, timer) = play(@winners[2 * node], @winners[2 * node + 1], node, now)
    @timers.put(node, timer)
    tip = winner
  }

  @timers.settle_to(start >> 1, node)
}

// True if a tip can take over as a heat's winner. It sits there, and is level with the last one.
pub spec fn Bracket.can_take(self, node: Int, tip: Tip, time: Instant) -> Bool {
  @heat_count <= node < 2 * @heat_count
    and @home(tip) == node
    and are_level(tip, @winners[node], time)
}

pub spec fn Bracket.has_no_worse_leader(self, before: Bracket, time: Instant) -> Bool {
  are_level(@winners[final], before.winners[final], time)
    and is_no_worse(@winners[final], before.winners[final], time)
}

pub spec fn Bracket.has_none_due(self, instant_end: Int) -> Bool {
  every node in final..@heat_count { @timers.timers[node] > instant_end }
}

// Gives a node a new winner, and replays the matches above it for as long as a different tip comes
// up to them. Returns the last that it replayed, and leaves their timers to be settled.
//
// The new tip is level with the one that it replaces, whether it has overtaken it or changed speed.
// So the same side still wins each match, unless the other is level too and wins the tie.
inline fn Bracket.repair(
  edit self,
  start: Size,
  new_tip: Tip,
  instant_end: Timer,
  time: ProofOnly<Instant>,
) -> Size {
  proved require instant_end == end_of(time) and @awaits(start, new_tip, time)
  spec is_better = is_no_worse(new_tip, (old @winners)[start], time)
  spec speedup = new_tip.speed - (old @winners)[start].speed
  claim @has_own_winners() and @is_played_except(0, time)
  claim @has_heats_of(old self, start) and @winners[start] == new_tip
  claim @has_new_timers(old self, start, result, instant_end)
  claim if is_better {
    @slack() <= (old self).slack() - speedup and @has_no_worse_leader(old self, time)
  }

  var node = start, tip = new_tip
  loop {
    invariant is_under(start, node) and @has_new_timers(old self, start, node, instant_end)
    invariant @awaits(node, tip, time)
    invariant if node == start { tip == new_tip } else { @winners[start] == new_tip }
    invariant if node == start { @winners == old @winners }
    invariant @winners[final] == (old @winners)[final]
    invariant if is_better and node != start {
      is_no_worse(tip, @winners[node], time) and @slack() <= (old self).slack() - speedup
    }

    decreases node

    proof if node > final {
      meets_rival(self, node, tip, time)
      tree.climb(start, node)
    }

    @winners[node] = tip
    if node <= final { return node }

    rival = @winners[node ^ 1]
    node >>= 1
    if rival.rank == @winners[node].rank {
      if @holds_lead(node, rival, tip, instant_end, time) { return node }
    } else if not @holds_lead(node, tip, rival, instant_end, time) {
      tip = rival
    }
  }
}

// Replaces a match's timer, and returns whether the side that was winning still is.
inline fn Bracket.holds_lead(
  edit self,
  node: Size,
  winner: Tip,
  loser: Tip,
  instant_end: Timer,
  time: ProofOnly<Instant>,
) -> Bool {
  proved require node < @heat_count and instant_end == end_of(time) and winner.rank != loser.rank
  proved require scaled_reach(winner, time) >= scaled_reach(loser, time)
  claim result == is_ahead(winner, loser, time)
  claim @timers.timers == (old @timers.timers).with_item_at(node, @timers.timers[node])
  claim @timers.earliest == old @timers.earliest and @timers.timers[node] > instant_end
  claim if result {
    is_timer_between(@timers.timers[node], winner, loser, node)
  } else {
    is_timer_between(@timers.timers[node], loser, winner, node)
  }

  timer = timer_between(winner, loser, node)
  proof {
    timer_is_exact(timer, winner, loser, node, time, time)
    timers.is_by_last_tick(time)
  }

  @timers.put(node, timer)
  is_twin = winner.origin == loser.origin and winner.speed == loser.speed
  if instant_end < timer and not (is_twin and loser.rank < winner.rank) { return true }

  @timers.put(node, timers.unset)
  false
}
