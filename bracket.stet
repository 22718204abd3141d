// The later rounds of the tournament, between the winners of the heats.
//
// Node 1 is the final, match m is between nodes 2m and 2m + 1, and heat h is node heat_count + h.
import ./instant { Instant, Tick }
import ./timers { Timer, TimerQueue }
import ./tips { Tip }

pub const final = 1

// What a node passes up: its winner, and the earliest timer at or below it.
pub data Standing { winner: Tip, earliest: Timer }

pub type Bracket {
  heat_count: Size,
  // A node holds its winner's whole tip, so that a match reads two neighbors and nothing else.
  winners: List<Tip>,
  pub readonly timers: TimerQueue,
}

// Plays every match at tick 0. `heat` returns the standing of a heat's node.
pub fn Bracket.new(heat_count: Size, heat: fn(Size) -> Standing) -> Bracket {
  var bracket = Bracket {
    heat_count,
    winners: List.filled(2 * heat_count, Tip { origin: 0, speed: 0, rank: 0 }),
    timers: TimerQueue.new(heat_count),
  }

  for node in heat_count..2 * heat_count {
    standing = heat(node)
    bracket.winners[node] = standing.winner
    bracket.timers.put_leaf(node, standing.earliest)
  }

  for node in reverse final..heat_count {
    (winner, timer) = play(bracket.winners[2 * node], bracket.winners[2 * node + 1], node, 0)
    bracket.winners[node] = winner
    bracket.timers.put(node, timer)
    bracket.timers.settle_node(node)
  }

  bracket
}

pub inline fn Bracket.winner(self, node: Size) -> Tip { @winners[node] }
pub inline fn Bracket.first_timer(self) -> Timer { @timers.first() }

pub fn Bracket.standing(self, node: Size) -> Standing {
  Standing { winner: @winners[node], earliest: @timers.earliest[node] }
}

// Returns the standing that a match would have, if its two sides had these.
pub fn standing_above(left: Standing, right: Standing, node: Size, now: Tick) -> Standing {
  (winner, timer) = play(left.winner, right.winner, node, now)
  Standing { winner, earliest: min(timer, min(left.earliest, right.earliest)) }
}

// Plays a match afresh, and returns its winner and its timer.
fn play(a: Tip, b: Tip, node: Size, now: Tick) -> (Tip, Timer) {
  (winner, loser) = if tips.play(a, b, Instant.of_tick(now)).a_wins { (a, b) } else { (b, a) }
  (winner, timer_between(winner, loser, node))
}

inline fn timer_between(winner: Tip, loser: Tip, node: Size) -> Timer {
  timers.timer_for(winner.origin - loser.origin, Int(loser.speed) - Int(winner.speed), node)
}

// Hints that a node's timer will soon fire.
pub inline fn Bracket.prefetch(self, node: Size) {
  child = if node < @heat_count { 2 * node } else { node }
  @winners.prefetch(child)
  @timers.earliest.prefetch(child)
  for level in 0..3 {
    @winners.prefetch(node >> level)
    @timers.prefetch(node >> level)
  }
}

// Fires a match's timer, which has to be the first. Here and below, `now` is the end of the present
// instant, as a timer.
pub inline fn Bracket.fire(edit self, node: Size, now: Timer) {
  left_led = @winners[2 * node].rank == @winners[node].rank
  @timers.put(node, timers.unset)
  _ = @repair(node, @winners[2 * node + Int(left_led)], now)
  @timers.settle(node)
}

// Takes a heat's standing after its timer, which was the first, has fired.
pub inline fn Bracket.heat_fired(edit self, node: Size, standing: Standing, now: Timer) {
  @timers.put_leaf(node, standing.earliest)
  if standing.winner.rank != @winners[node].rank { _ = @repair(node, standing.winner, now) }
  if node > final { @timers.settle(node >> 1) }
}

// Takes a heat's standing after a change of speed.
pub inline fn Bracket.heat_changed(edit self, node: Size, standing: Standing, now: Timer) {
  @timers.put_leaf(node, standing.earliest)
  top = if standing.winner != @winners[node] { @repair(node, standing.winner, now) } else { node }
  @timers.settle_to(node >> 1, top)
}

// Gives a node a new winner, and replays the matches above it for as long as a different tip comes
// up to them. Returns the last that it replayed, and leaves their timers to be settled.
//
// The new tip is level with the one that it replaces, whether it has overtaken it or changed speed.
// So the same side still wins each match, unless the other is level too and wins the tie.
inline fn Bracket.repair(edit self, start: Size, new_tip: Tip, now: Timer) -> Size {
  var node = start, tip = new_tip
  loop {
    @winners[node] = tip
    if node <= final { return node }

    rival = @winners[node ^ 1]
    node >>= 1
    if rival.rank == @winners[node].rank {
      if @holds_lead(node, rival, tip, now) { return node }
    } else if not @holds_lead(node, tip, rival, now) {
      tip = rival
    }
  }
}

// Replaces a match's timer, and returns whether the side that was winning still is.
inline fn Bracket.holds_lead(edit self, node: Size, winner: Tip, loser: Tip, now: Timer) -> Bool {
  timer = timer_between(winner, loser, node)
  @timers.put(node, timer)
  is_twin = winner.origin == loser.origin and winner.speed == loser.speed
  if now < timer and not (is_twin and loser.rank < winner.rank) { return true }

  @timers.put(node, timers.unset)
  false
}
