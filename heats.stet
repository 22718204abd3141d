// The first five rounds of the tournament, for 32 neighboring crystals. Nearly all matches are in
// these rounds, so they're packed tightly, and a heat has only its earliest timer in the main
// queue.
//
// Node 1 is the heat's final, match m is between nodes 2m and 2m + 1, and lane l is node 32 + l.
import masks
import ./instant { Instant, Tick }
import ./rough { lane_bits, no_timer }
import ./tips { Crossing, Gain, Gap, Origin, Speed, Tip, TipSpeed }

pub const rounds = 5
pub const heat_size = 1 << rounds

pub type Lane = Int where 0 <= it < heat_size
type Node = Int where 0 <= it < 2 * heat_size

pub type Heat {
  // There's no match 0. That word names the match with the earliest timer in its low bits, and has
  // the latest rough time that's too close to call against it in the rest.
  pub readonly matches: [u32; heat_size],
  origins: [Origin; heat_size],
  speeds: [TipSpeed; heat_size],
}

// An empty seat is behind every crystal, and never moves.
pub const empty = Heat {
  matches: [no_timer; heat_size],
  origins: [-1; heat_size],
  speeds: [0; heat_size],
}

// The rank of a heat's first lane is passed in, as `first_rank`, wherever a tie may be broken.
pub inline fn Heat.tip(self, lane: Lane, first_rank: u32) -> Tip {
  Tip { origin: @origins[lane], speed: @speeds[lane], rank: first_rank +% u32(lane) }
}

// Puts a tip in a lane, without playing its matches.
pub inline fn Heat.put(edit self, lane: Lane, origin: Origin, speed: TipSpeed) {
  @origins[lane] = origin
  @speeds[lane] = speed
}

// Changes a tip's speed, without playing its matches.
pub inline fn Heat.put_speed(edit self, lane: Lane, speed: Speed, now: Tick) {
  tip = @tip(lane, 0).with_speed(speed, now)
  @put(lane, tip.origin, tip.speed)
}

pub inline fn Heat.winner(self, first_rank: u32) -> Tip { @tip(@winner_of(1), first_rank) }

inline fn Heat.winner_of(self, node: Node) -> Lane {
  lane = node & (heat_size - 1)
  recorded = Int(@matches[lane] & lane_bits)
  if node >= heat_size { lane } else { recorded }
}

// Plays every match at tick 0.
pub fn Heat.play_all(edit self, first_rank: u32) {
  for node in reverse 1..heat_size {
    (a, b) = (@winner_of(2 * node), @winner_of(2 * node + 1))
    outcome = tips.play(@tip(a, first_rank), @tip(b, first_rank), Instant.of_tick(0))
    winner = u32(if outcome.a_wins { a } else { b })
    @matches[node] = rough.word_for(outcome.gap, outcome.gain, outcome.is_closing, winner)
  }

  @find_earliest(Crossing.of_tick(0))
}

// Makes one change of speed, and keeps the heat's earliest timer up to date.
pub fn Heat.set_speed(edit self, lane: Lane, speed: Speed, now: Tick, first_rank: u32) {
  @put_speed(lane, speed, now)

  var is_stirred = false
  for round in 1..=rounds {
    effect = @replay(lane, round, now, first_rank)
    is_stirred = is_stirred or effect.stirs
    if not effect.rises { break }
  }

  if is_stirred { @find_earliest(Crossing.of_tick(now)) }
}

// What's left to do after a match is replayed. If it `rises`, the match above has to be replayed
// too. If it `stirs`, the heat's earliest timer may have changed.
pub data Effect { rises: Bool, stirs: Bool }

// Replays the match of one round that's above a lane, after a change of speed on that side of it.
pub inline fn Heat.replay(edit self, lane: Lane, round: Int, now: Tick, first_rank: u32) -> Effect {
  require 1 <= round <= rounds

  side = (heat_size + lane) >> (round - 1)
  node = side >> 1
  own = if round == 1 { lane } else { Int(@matches[side] & lane_bits) }
  rival = if round == 1 { lane ^ 1 } else { Int(@matches[side ^ 1] & lane_bits) }
  before = @matches[node]
  limit = @matches[0] | lane_bits
  (gap, gain) = (@gap(own, rival), @gain(own, rival))
  lead = gap - gain * now
  if lead == 0 {
    winner = @break_tie(node, own, rival, first_rank)

    // No tip has moved, so the match was level before too, and had no timer.
    return Effect { rises: winner == own or winner != Int(before & lane_bits), stirs: false }
  }

  // They're closing if the one behind is faster. At equal speeds, the time comes out as no_timer.
  after = rough.word_for(gap, gain, (lead ^ gain) >= 0, u32(if lead > 0 { own } else { rival }))
  @matches[node] = after
  Effect { rises: lead > 0, stirs: min(before, after) <= limit }
}

// Hints that a lane's first few matches will soon be replayed.
pub inline fn Heat.prefetch(self, lane: Lane) {
  @matches.prefetch(0)
  @matches.prefetch(16)
  @origins.prefetch(lane)
  @speeds.prefetch(lane)
}

// Fires the timer that find_earliest chose, and replays the matches above it for as long as a
// different tip comes up to them. As in Bracket.repair, the same side wins each, except in a tie.
// Returns the timer's time.
pub inline fn Heat.fire(edit self, first_rank: u32) -> Crossing {
  var node = Int(@matches[0] & lane_bits)
  loser = @winner_of(node)
  var lane = @winner_of(2 * node) ^ @winner_of(2 * node + 1) ^ loser
  @matches[node] = no_timer | u32(lane)

  now = Crossing { gap: @gap(loser, lane), gain: @gain(loser, lane) }
  while node > 1 {
    rival = @winner_of(node ^ 1)
    node >>= 1
    rival_led = @winner_of(node) == rival
    (gap, gain) = (@gap(lane, rival), @gain(lane, rival))
    if i128(gap) * now.gain == i128(gain) * now.gap {
      lane = @break_tie(node, lane, rival, first_rank)
      if rival_led and lane == rival { break }
    } else if rival_led {
      @matches[node] = rough.word_for(gap, gain, gain < 0, u32(rival))
      break
    } else {
      @matches[node] = rough.word_for(gap, gain, gain > 0, u32(lane))
    }
  }

  now
}

// How far a is ahead of b at time 0, and how much of that b makes up in each tick.
inline fn Heat.gap(self, a: Lane, b: Lane) -> Gap { @origins[a] - @origins[b] }
inline fn Heat.gain(self, a: Lane, b: Lane) -> Gain { Int(@speeds[b]) - Int(@speeds[a]) }

// Plays a match between two tips that are level, which leaves it no timer. Returns the winner.
inline fn Heat.break_tie(edit self, node: Lane, a: Lane, b: Lane, first_rank: u32) -> Lane {
  winner = if tips.wins_tie(@tip(a, first_rank), @tip(b, first_rank)) { a } else { b }
  @matches[node] = no_timer | u32(winner)
  winner
}

// Chooses the earliest timer, or of several the highest in the tree, or match 0 if there's none.
// No timer is before `now`, so the search can stop at one that's due then.
pub inline fn Heat.find_earliest(edit self, now: Crossing) {
  (limit, close) = close_to_earliest(@matches)
  var earliest = masks.first_set_bit(close) & (heat_size - 1)
  var others = masks.clear_first_set_bit(close)
  while others != 0 and now.is_before(@crossing(earliest)) {
    node = masks.first_set_bit(others)
    if @crossing(node).is_before(@crossing(earliest)) { earliest = node }
    others = masks.clear_first_set_bit(others)
  }

  @matches[0] = (limit & ~lane_bits) | u32(earliest)
}

// Returns the last word whose timer could be the earliest, and a bit for each match up to that.
simd fn close_to_earliest(matches: [u32; heat_size]) -> (u32, u32) {
  var words = matches, least = rough.too_late
  for node in 0..heat_size {
    words[node] |= if node == 0 { no_timer } else { 0 }
  }

  for node in 0..heat_size { least = min(least, words[node]) }
  limit = rough.limit_after(least)
  (limit, masks.bitmask_x32(node => words[node] <= limit))
}

// Returns the time of the timer that find_earliest chose.
pub inline fn Heat.earliest(self) -> Crossing? {
  node = Int(@matches[0] & lane_bits)
  if node == 0 { none } else { @crossing(node) }
}

pub inline fn Heat.crossing(self, node: Lane) -> Crossing {
  tips.crossing(@tip(@winner_of(2 * node), 0), @tip(@winner_of(2 * node + 1), 0))
}
