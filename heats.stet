// The first five rounds of the tournament, for 32 neighboring crystals. Nearly all matches are in
// these rounds, so they're packed tightly, and a heat has only its earliest timer in the main
// queue.
//
// Node 1 is the heat's final, match m is between nodes 2m and 2m + 1, and lane l is node 32 + l.
part lemmas/heats, lemmas/firing, lemmas/changing

import masks
import ./instant { Instant, Tick, max_speed }
import ./rough { lane_bits, no_timer }
import ./tips {
  Crossing, Gain, Gap, Origin, Speed, Tip, TipSpeed, are_level, is_ahead, is_no_worse, precedes,
  scaled_reach,
}
import ./tree { is_under, other_side }

pub const rounds = 5
pub const heat_size = 1 << rounds

pub type Lane = Int where 0 <= it < heat_size
pub type Node = Int where 0 <= it < 2 * heat_size

// There's no match 0, so that word holds a summary of the timers, which keeps a heat to 512 bytes.
// Its low bits are `earliest_match`, and the rest are `close_limit`.
const summary = 0

pub type Heat {
  // The matches are at 1 to 31, after the summary.
  pub readonly matches: [u32; heat_size],
  pub readonly origins: [Origin; heat_size],
  pub readonly speeds: [TipSpeed; heat_size],
}

// An empty seat is behind every crystal, and never moves.
pub const empty = Heat {
  matches: [no_timer; heat_size],
  origins: [tips.empty_origin; heat_size],
  speeds: [0; heat_size],
}

// True if every match has the right winner and the right timer.
pub spec fn Heat.is_right(self, time: Instant, first_rank: u32) -> Bool {
  opaque
  @has_own_winners() and every node in 1..heat_size { @is_played(node, time, first_rank) }
}

// True if the summary is up to date.
pub spec fn Heat.knows_earliest(self) -> Bool {
  opaque
  node = @spec_earliest_match()
  limit = @spec_close_limit()
  limit < no_timer
    and (if node == 0 {
      limit >= rough.too_late
    } else {
      @matches[node] <= limit and rough.is_limit_for(limit, @spec_crossing(node))
    })
    and every other in 1..heat_size {
      @matches[other] >= no_timer
        or (node != 0 and not precedes(@spec_crossing(other), @spec_crossing(node)))
    }
}

// True if it's right on a tick, and has fired all the timers that were due by then.
pub spec fn Heat.is_settled(self, now: Tick, first_rank: u32) -> Bool {
  time = Instant.spec_of_tick(now)
  @is_right(time, first_rank) and @knows_earliest() and @has_none_due(time)
}

// True if no tip has got farther than a crystal could, so that the gap between two fits in an Int.
pub spec fn Heat.is_in_range(self, now: Tick) -> Bool {
  every lane in 0..heat_size {
    tips.empty_origin <= @spec_tip(lane, 0).spec_reach(now) <= tips.max_start + max_speed * now
  }
}

pub spec fn Heat.has_tips_of(self, other: Heat) -> Bool {
  @origins == other.origins and @speeds == other.speeds
}

// The rank of a heat's first lane is passed in, as `first_rank`, wherever a tie may be broken.
pub inline fn Heat.tip(self, lane: Lane, first_rank: u32) -> Tip {
  Tip { origin: @origins[lane], speed: @speeds[lane], rank: first_rank +% u32(lane) }
}

// Its spec twin, which a `proved require` must use so that importers can release (see README.md).
pub spec fn Heat.spec_tip(self, lane: Lane, first_rank: u32) -> Tip {
  Tip { origin: @origins[lane], speed: @speeds[lane], rank: first_rank +% u32(lane) }
}

// Returns the match whose timer is the earliest, or 0 if none has a timer.
inline fn Heat.earliest_match(self) -> Lane { Int(@matches[summary] & lane_bits) }

// Its spec twin, which a `proved require` must use so that importers can release (see README.md).
pub spec fn Heat.spec_earliest_match(self) -> Lane { Int(@matches[summary] & lane_bits) }

// Returns the last word whose rough timer is too close to call against the earliest. A match whose
// word is above this can't have the earliest timer.
inline fn Heat.close_limit(self) -> u32 { @matches[summary] | lane_bits }

// Its spec twin, which a `proved require` must use so that importers can release (see README.md).
inline spec fn Heat.spec_close_limit(self) -> u32 { @matches[summary] | lane_bits }

// Puts a tip in a lane, without playing its matches.
pub inline fn Heat.put(edit self, lane: Lane, origin: Origin, speed: TipSpeed) {
  @origins[lane] = origin
  @speeds[lane] = speed
}

// True if one tip has a new speed and the same reach, and the others are as they were.
pub spec fn Heat.has_new_speed(self, before: Heat, lane: Lane, speed: Speed, now: Tick) -> Bool {
  @speeds[lane] == speed
    and @tip(lane, 0).reach(now) == before.tip(lane, 0).reach(now)
    and every other in 0..heat_size {
      other == lane
        or (@origins[other] == before.origins[other] and @speeds[other] == before.speeds[other])
    }
}

// Changes a tip's speed, without playing its matches.
pub inline fn Heat.put_speed(edit self, lane: Lane, speed: Speed, now: Tick) {
  proved require @spec_tip(lane, 0).is_possible(now)
  claim @has_new_speed(old self, lane, speed, now) and @matches == old @matches

  tip = @tip(lane, 0).with_speed(speed, now)
  @put(lane, tip.origin, tip.speed)
}

pub inline fn Heat.winner(self, first_rank: u32) -> Tip { @tip(@winner_of(1), first_rank) }

// Its spec twin, which a `proved require` must use so that importers can release (see README.md).
pub inline spec fn Heat.spec_winner(self, first_rank: u32) -> Tip { @contender(1, first_rank) }

pub inline fn Heat.winner_of(self, node: Node) -> Lane {
  lane = node & (heat_size - 1)
  recorded = Int(@matches[lane] & lane_bits)
  if node >= heat_size { lane } else { recorded }
}

// Its spec twin, which a `proved require` must use so that importers can release (see README.md).
spec fn Heat.spec_winner_of(self, node: Node) -> Lane {
  claim result == @winner_of(node)  // This helps other proofs.

  lane = node & (heat_size - 1)
  if node >= heat_size { lane } else { Int(@matches[lane] & lane_bits) }
}

// Returns the lane that's losing a match. The winner is one of the two sides' lanes, so XOR cancels
// that one and leaves the other, with no branch to predict.
inline fn Heat.loser_of(self, node: Lane) -> Lane {
  @winner_of(2 * node) ^ @winner_of(2 * node + 1) ^ @winner_of(node)
}

// Plays every match at tick 0.
pub fn Heat.play_all(edit self, first_rank: u32) {
  claim @is_settled(0, first_rank) and @has_tips_of(old self)

  spec start = Instant.of_tick(0)
  for node in reverse 1..heat_size {
    invariant every below in node..2 * heat_size { is_under(heat_size + @winner_of(below), below) }
    invariant every below in node..heat_size { @is_decided(below, start, first_rank) }

    (a, b) = (@winner_of(2 * node), @winner_of(2 * node + 1))
    proof can_meet(a, b, 2 * node, first_rank)
    outcome = tips.play(@tip(a, first_rank), @tip(b, first_rank), Instant.of_tick(0))
    winner = u32(if outcome.a_wins { a } else { b })
    @matches[node] = rough.word_for(outcome.gap, outcome.gain, outcome.is_closing, winner)
  }

  proof have_none_due(self, start, first_rank)
  @find_earliest(Crossing.of_tick(0), proof_only(start), proof_only(first_rank))
}

// Makes one change of speed, and keeps the heat's earliest timer up to date.
pub fn Heat.set_speed(edit self, lane: Lane, speed: Speed, now: Tick, first_rank: u32) {
  proved require @is_settled(now, first_rank)
    and @is_in_range(now)
    and @spec_tip(lane, 0).is_possible(now)
  claim @is_settled(now, first_rank) and @has_new_speed(old self, lane, speed, now)
  claim are_level(@winner(first_rank), (old self).winner(first_rank), Instant.of_tick(now))

  spec var progress = Progress.new(self, now, first_rank)
  @put_speed(lane, speed, now)
  proof speed_is_put(self, old self, progress, lane, speed)
  spec progress = progress.with_pending(lane)

  var is_stirred = false
  for round in 1..=rounds {
    invariant @is_midway(progress) and @has_new_speed(old self, lane, speed, now)
    invariant progress
      == Progress { ..Progress.new(old self, now, first_rank), round, pending: [lane], is_stirred }

    spec before = self
    effect = @replay(lane, round, now, first_rank)
    proof is_replayed(self, before, progress, lane, effect)
    spec progress = progress.after(lane, effect)
    is_stirred = is_stirred or effect.stirs
    if not effect.rises { break }

    proof if round < rounds { round_ends(self, progress) }
    spec progress = if round < rounds { progress.next_round() } else { progress }
  }

  proof ends(self, progress)
  if is_stirred {
    @find_earliest(Crossing.of_tick(now), proof_only(Instant.of_tick(now)), proof_only(first_rank))
  }
}

// True if one lane has this tip, and the others are as they were.
pub spec fn Heat.has_new_tip(
  self,
  before: Heat,
  lane: Lane,
  origin: Origin,
  speed: TipSpeed,
) -> Bool {
  every each in 0..heat_size {
    @origins[each] == (if each == lane { origin } else { before.origins[each] })
      and @speeds[each] == (if each == lane { speed } else { before.speeds[each] })
  }
}

// Puts another tip in a lane. It needn't be level with the last one, so any match above the lane
// can go either way, and they're all replayed.
pub inline fn Heat.set_tip(
  edit self,
  lane: Lane,
  origin: Origin,
  speed: TipSpeed,
  now: Tick,
  first_rank: u32,
) {
  proved require @is_settled(now, first_rank) and @is_in_range(now)
  proved require tips.empty_origin <= origin + speed * now <= tips.max_start + max_speed * now
  claim @is_settled(now, first_rank) and @has_new_tip(old self, lane, origin, speed)

  spec time = Instant.of_tick(now)
  @put(lane, origin, speed)
  proof tip_is_put(self, old self, lane, now, first_rank)
  for round in 1..rounds + 1 {
    invariant @is_decided_except((heat_size + lane) >> round, time, first_rank)
    invariant @has_new_tip(old self, lane, origin, speed) and @is_in_range(now)

    spec before = self
    _ = @replay(lane, round, now, first_rank)
    proof moves_up(self, before, side_of(lane, round), time, first_rank)
  }

  proof have_none_due(self, time, first_rank)
  @find_earliest(Crossing.of_tick(now), proof_only(Instant.of_tick(now)), proof_only(first_rank))
}

// What's left to do after a match is replayed. If it `rises`, the match above has to be replayed
// too. If it `stirs`, the heat's earliest timer may have changed.
pub data Effect { rises: Bool, stirs: Bool }

// Replays the match of one round that's above a lane, after a change on that side of it.
pub inline fn Heat.replay(edit self, lane: Lane, round: Int, now: Tick, first_rank: u32) -> Effect {
  require 1 <= round <= rounds
  proved require @has_own_winners() and @is_in_range(now)
  claim @is_replay_of(old self, side_of(lane, round), result, now, first_rank)

  side = (heat_size + lane) >> (round - 1)
  node = side >> 1
  own = if round == 1 { lane } else { Int(@matches[side] & lane_bits) }
  rival = if round == 1 { lane ^ 1 } else { Int(@matches[side ^ 1] & lane_bits) }
  before = @matches[node]
  limit = @close_limit()
  (gap, gain) = (@gap(own, rival), @gain(own, rival))
  lead = gap - gain * now
  proof {
    finds_side(lane, round)
    can_meet(own, rival, side, first_rank)
    prove ((lead ^ gain) >= 0) == ((lead < 0) == (gain < 0))
  }

  if lead == 0 {
    winner = @break_tie(node, own, rival, first_rank)

    // No tip has moved, so the match was level before too, and had no timer.
    return Effect { rises: winner == own or winner != Int(before & lane_bits), stirs: false }
  }

  // They're closing if the one behind is faster. At equal speeds, the time comes out as no_timer.
  after = rough.word_for(gap, gain, (lead ^ gain) >= 0, u32(if lead > 0 { own } else { rival }))
  @matches[node] = after
  Effect { rises: lead > 0, stirs: min(before, after) <= limit }
}

// Hints that a lane's first few matches will soon be replayed.
pub inline fn Heat.prefetch(self, lane: Lane) {
  @matches.prefetch(0)
  @matches.prefetch(16)
  @origins.prefetch(lane)
  @speeds.prefetch(lane)
}

// Fires the timer that find_earliest chose, and replays the matches above it for as long as a
// different tip comes up to them. As in Bracket.repair, the same side wins each, except in a tie.
// Returns the timer's time.
pub inline fn Heat.fire(edit self, first_rank: u32, time: ProofOnly<Instant>) -> Crossing {
  proved require @is_right(time, first_rank) and @knows_earliest()
  proved require @spec_earliest() is some(at) and tips.is_same_time(at, time)
  claim @is_right(time, first_rank) and @has_tips_of(old self) and tips.is_same_time(result, time)
  claim are_level(@winner(first_rank), (old self).winner(first_rank), time)
  claim is_no_worse(@winner(first_rank), (old self).winner(first_rank), time)
  claim @is_no_slower_than(old self)
  claim @winning_speed((old self).spec_earliest_match())
    > (old self).winning_speed((old self).spec_earliest_match())

  spec first = @spec_earliest_match()
  proof is_overtaken(self, first, time, first_rank)
  var node = @earliest_match()
  overtaken = @winner_of(node)
  var lane = @loser_of(node)
  @matches[node] = no_timer | u32(lane)

  present = Crossing { gap: @gap(overtaken, lane), gain: @gain(overtaken, lane) }
  proof starts_rising(self, old self, node, time, first_rank)
  while node > 1 {
    // Only the match above this node may be wrong.
    invariant @is_rising(old self, node, time, first_rank)
    invariant 1 <= node <= first and lane == @winner_of(node)
    invariant @winning_speed(first) > (old self).winning_speed(first)

    spec before = self
    spec side = node
    proof meets_rival(self, old self, node, time, first_rank)
    rival = @winner_of(node ^ 1)
    node >>= 1
    rival_led = @winner_of(node) == rival
    (gap, gain) = (@gap(lane, rival), @gain(lane, rival))
    proof tips.cross_at(@tip(lane, first_rank), @tip(rival, first_rank), present, time)
    if i128(gap) * present.gain == i128(gain) * present.gap {
      lane = @break_tie(node, lane, rival, first_rank)
      proof keeps_rising(self, before, old self, side, time, first_rank)
      if rival_led and lane == rival { break }
    } else if rival_led {
      @matches[node] = rough.word_for(gap, gain, gain < 0, u32(rival))
      proof keeps_rising(self, before, old self, side, time, first_rank)
      break
    } else {
      @matches[node] = rough.word_for(gap, gain, gain > 0, u32(lane))
      proof keeps_rising(self, before, old self, side, time, first_rank)
    }
  }

  proof stops_rising(self, old self, node, time, first_rank)
  present
}

// How far a is ahead of b at time 0, and how much of that b makes up in each tick.
inline fn Heat.gap(self, a: Lane, b: Lane) -> Gap { @origins[a] - @origins[b] }
inline fn Heat.gain(self, a: Lane, b: Lane) -> Gain { Int(@speeds[b]) - Int(@speeds[a]) }

// Plays a match between two tips that are level, which leaves it no timer. Returns the winner.
inline fn Heat.break_tie(edit self, node: Lane, a: Lane, b: Lane, first_rank: u32) -> Lane {
  winner = if tips.wins_tie(@tip(a, first_rank), @tip(b, first_rank)) { a } else { b }
  @matches[node] = no_timer | u32(winner)
  winner
}

// Chooses the earliest timer, or of several the highest in the tree, or match 0 if there's none.
// `present` is the `time` as a Crossing. No timer is before it, so the search can stop at one
// that's due then.
pub inline fn Heat.find_earliest(
  edit self,
  present: Crossing,
  time: ProofOnly<Instant>,
  first_rank: ProofOnly<u32>,
) {
  proved require @is_right(time, first_rank) and tips.is_same_time(present, time)
  claim @is_right(time, first_rank) and @knows_earliest() and @has_matches_of(old self)
  claim if (old self).has_none_due(time) { @has_none_due(time) }

  proof have_rough_timers(self, present, time, first_rank)
  (limit, close, least) = close_to_earliest(@matches)
  var earliest = masks.first_set_bit(close) & (heat_size - 1)
  var others = masks.clear_first_set_bit(close)
  while others != 0 and present.is_before(@crossing(earliest)) {
    invariant 0 <= earliest < heat_size
    invariant if close == 0 { earliest == 0 and others == 0 } else { has_bit(close, earliest) }
    invariant every node in 0..64 {
      if has_bit(others, node) { has_bit(close, node) }
    }

    invariant every node in 1..heat_size {
      if has_bit(close, node) and not has_bit(others, node) {
        not precedes(@crossing(node), @crossing(earliest))
      }
    }

    decreases others

    node = masks.first_set_bit(others)
    if @crossing(node).is_before(@crossing(earliest)) { earliest = node }
    others = masks.clear_first_set_bit(others)
  }

  prove every node in 1..heat_size {
    if @matches[node] <= limit { not precedes(@crossing(node), @crossing(earliest)) }
  } by {
    prove has_bit(close, node) and has_bit(close, earliest)
  }

  @matches[summary] = (limit & ~lane_bits) | u32(earliest)
  prove @spec_close_limit() == limit and @spec_earliest_match() == earliest
  proof is_earliest(self, present, least)
}

// Returns the last word whose timer could be the earliest, and a bit for each match up to that. The
// proof also gets the least word.
simd fn close_to_earliest(matches: [u32; heat_size]) -> (u32, u32, ProofOnly<u32>) {
  proved require every node in 1..heat_size { matches[node] > rough.too_early }
  claim is_least(result.2, matches) and result.0 == rough.limit_after(result.2)
  claim every node in 0..64 {
    has_bit(result.1, node) == (1 <= node < heat_size and matches[node] <= result.0)
  }

  var words = matches, least = rough.too_late
  for node in 0..heat_size {
    words[node] |= if node == summary { no_timer } else { 0 }
  }

  for node in 0..heat_size { least = min(least, words[node]) }

  limit = rough.limit_after(least)
  (limit, masks.bitmask_x32(node => words[node] <= limit), proof_only(least))
}

// Returns the time of the timer that find_earliest chose.
pub inline fn Heat.earliest(self) -> Crossing? {
  node = @earliest_match()
  if node == 0 { none } else { @crossing(node) }
}

// Its spec twin, which a `proved require` must use so that importers can release (see README.md).
pub spec fn Heat.spec_earliest(self) -> Crossing? {
  if @spec_earliest_match() == 0 { none } else { @spec_crossing(@spec_earliest_match()) }
}

pub inline fn Heat.crossing(self, node: Lane) -> Crossing {
  tips.crossing(@tip(@winner_of(2 * node), 0), @tip(@winner_of(2 * node + 1), 0))
}

// Its spec twin, which a `proved require` must use so that importers can release (see README.md).
spec fn Heat.spec_crossing(self, node: Lane) -> Crossing {
  claim result == @crossing(node)  // This helps other proofs.

  tips.spec_crossing(@contender(2 * node, 0), @contender(2 * node + 1, 0))
}
