// The later rounds of the tournament, between the winners of the heats.
//
// Node 1 is the final, match m is between nodes 2m and 2m + 1, and heat h is node heat_count + h.
import ./instant { Instant }
import ./timers { Timer, TimerQueue }
import ./tips { Tip }

pub const final = 1

// What a node passes up: its winner, and the earliest timer at or below it.
pub data Standing { winner: Tip, earliest: Timer }

pub type Bracket {
  pub readonly heat_count: Size,
  // A node holds its winner's whole tip, so that a match reads two neighbors and nothing else.
  winners: List<Tip>,
  pub readonly timers: TimerQueue,
}

// Plays every match at tick 0. `heat` returns the standing of a heat's node.
pub fn Bracket.new(heat_count: Size, heat: fn(Size) -> Standing) -> Bracket {
  var bracket = Bracket {
    heat_count,
    winners: List.filled(2 * heat_count, Tip { origin: 0, speed: 0, rank: 0 }),
    timers: TimerQueue.new(heat_count),
  }

  for node in heat_count..2 * heat_count { _ = bracket.put(node, heat(node)) }
  for node in reverse final..heat_count {
    _ = bracket.replay(node, Instant.of_tick(0))
    bracket.timers.settle_node(node)
  }

  bracket
}

pub inline fn Bracket.winner(self, node: Size) -> Tip { @winners[node] }
pub inline fn Bracket.first_timer(self) -> Timer { @timers.first() }

pub fn Bracket.standing(self, node: Size) -> Standing {
  Standing { winner: @winners[node], earliest: @timers.earliest[node] }
}

// Returns the standing that a match would have, if its two sides had these.
pub fn standing_above(left: Standing, right: Standing, node: Size, time: Instant) -> Standing {
  outcome = tips.play(left.winner, right.winner, time)
  timer = timers.timer_for(outcome.overtaken_at(), node)
  Standing {
    winner: if outcome.a_wins { left.winner } else { right.winner },
    earliest: min(timer, min(left.earliest, right.earliest)),
  }
}

// Hints that a node's timer will soon fire.
pub inline fn Bracket.prefetch(self, node: Size) {
  child = if node < @heat_count { 2 * node } else { node }
  @winners.prefetch(child)
  @timers.earliest.prefetch(child)
  for level in 0..3 {
    @winners.prefetch(node >> level)
    @timers.prefetch(node >> level)
  }
}

// Returns when a match's timer will fire, as a fraction.
pub inline fn Bracket.time_of(self, node: Size) -> Instant {
  tips.crossing(@winners[2 * node], @winners[2 * node + 1]).time() else panic("it has no timer")
}

// Fires a match's timer, which has to be the first, and returns its time.
pub inline fn Bracket.fire(edit self, node: Size) -> Instant {
  time = @time_of(node)
  _ = @repair(node, time)
  @timers.settle(node)
  time
}

// Takes a heat's standing after its timer, which was the first, has fired.
pub inline fn Bracket.heat_fired(edit self, node: Size, standing: Standing, time: Instant) {
  if @put(node, standing) and node > final { _ = @repair(node >> 1, time) }
  if node > final { @timers.settle(node >> 1) }
}

// Takes a heat's standing after a change of speed.
pub inline fn Bracket.heat_changed(edit self, node: Size, standing: Standing, time: Instant) {
  top = if @put(node, standing) and node > final { @repair(node >> 1, time) } else { node }
  @timers.settle_to(node >> 1, top)
}

// Returns whether the heat's winning tip has changed.
inline fn Bracket.put(edit self, node: Size, standing: Standing) -> Bool {
  @timers.put_leaf(node, standing.earliest)
  replace(edit @winners[node], standing.winner) != standing.winner
}

// Replays a match, and those above it for as long as a different tip comes up to them. Returns the
// last that it replayed, and leaves their timers to be settled.
inline fn Bracket.repair(edit self, start: Size, time: Instant) -> Size {
  var node = start
  while @replay(node, time) and node > final { node >>= 1 }
  node
}

// Plays a match and replaces its timer. Returns whether its winning tip has changed.
inline fn Bracket.replay(edit self, node: Size, time: Instant) -> Bool {
  outcome = tips.play(@winners[2 * node], @winners[2 * node + 1], time)
  @timers.put(node, timers.timer_for(outcome.overtaken_at(), node))
  winner = @winners[2 * node + Int(not outcome.a_wins)]
  replace(edit @winners[node], winner) != winner
}
