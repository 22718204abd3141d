// Why a heat ends up right after some changes of speed, which go through it a round at a time.
part of heats

// How far the changes have got. `start` is the heat before any of them. The `pending` lanes have
// yet to be replayed in this round, and those that have `risen` will be in the next.
pub spec data Progress {
  start: Heat,
  now: Tick,
  first_rank: u32,
  round: Int = 1,
  pending: List<Int> = [],
  risen: List<Int> = [],
  is_stirred: Bool = false,
}

pub spec fn Progress.new(start: Heat, now: Tick, first_rank: u32) -> Progress {
  Progress { start, now, first_rank }
}

pub spec fn Progress.with_pending(self, lane: Int) -> Progress {
  Progress { ..self, pending: [lane] }
}

pub spec fn Progress.after(self, lane: Int, effect: Effect) -> Progress {
  Progress {
    ..self,
    pending: if @pending.size > 0 { @pending[1..] } else { [] },
    risen: if effect.rises { @risen + [lane] } else { @risen },
    is_stirred: @is_stirred or effect.stirs,
  }
}

pub spec fn Progress.next_round(self) -> Progress {
  Progress { ..self, round: @round + 1, pending: @risen, risen: [] }
}

spec fn Progress.time(self) -> Instant { Instant.spec_of_tick(@now) }

// A round's matches are the nodes from this one up to twice this.
spec fn Progress.first_node(self) -> Int {
  claim result is 1 | 2 | 4 | 8 | 16

  match @round {
    1 => 16
    2 => 8
    3 => 4
    4 => 2
    else => 1
  }
}

// The side from which a lane comes up to its match in a round.
pub spec fn side_of(lane: Lane, round: Int) -> Node {
  require 1 <= round <= rounds
  claim result > 1

  (heat_size + lane) >> (round - 1)
}

spec fn has_lane_under(lanes: [Int], node: Int) -> Bool {
  opaque
  any lane in lanes { is_under(heat_size + lane, node) }
}

// True if the tip that wins a node is the very one that won it at the start.
spec fn Heat.is_untouched(self, progress: Progress, node: Node) -> Bool {
  @spec_winner_of(node) == progress.start.spec_winner_of(node)
    and @contender(node, progress.first_rank) == progress.start.contender(node, progress.first_rank)
}

// The earlier rounds have been replayed, the later ones haven't been touched, and whatever is wrong
// in this one is owed to a lane that's pending.
pub spec fn Heat.is_midway(self, progress: Progress) -> Bool {
  opaque
  first = progress.first_node()
  1 <= progress.round <= rounds
    and progress.start.is_settled(progress.now, progress.first_rank)
    and @has_own_winners()
    and @is_in_range(progress.now)
    and @is_unmoved(progress)
    and (every node in 0..first { @matches[node] == progress.start.matches[node] })
    and (every node in first..2 * first { @is_in_hand(progress, node) })
    and (every node in 2 * first..heat_size {
      @is_decided(node, progress.time(), progress.first_rank) and @is_unstirred(progress, node, [])
    })
}

// A change of speed moves no tip, so each node's winner reaches as far as the first one did.
spec fn Heat.is_unmoved(self, progress: Progress) -> Bool {
  every node in 1..2 * heat_size {
    are_level(
      @contender(node, progress.first_rank),
      progress.start.contender(node, progress.first_rank),
      progress.time(),
    )
  }
}

// True if whatever is wrong with a match, or new about its winner, will be dealt with.
spec fn Heat.is_in_hand(self, progress: Progress, node: Lane) -> Bool {
  (left, right) = (2 * node, 2 * node + 1)
  (@is_decided(node, progress.time(), progress.first_rank)
      or has_lane_under(progress.pending, left)
      or has_lane_under(progress.pending, right))
    and @is_owed(progress, node, left)
    and @is_owed(progress, node, right)
    and @is_unstirred(progress, node, progress.pending)
}

// If no lane is pending on a side, then it has won if it's farther on, and if it has won, the next
// round knows.
spec fn Heat.is_owed(self, progress: Progress, node: Lane, side: Node) -> Bool {
  own = scaled_reach(@contender(side, progress.first_rank), progress.time())
  rival = scaled_reach(@contender(other_side(side), progress.first_rank), progress.time())
  has_lane_under(progress.pending, side)
    or ((own <= rival or @spec_winner_of(node) == @spec_winner_of(side))
      and (not is_under(heat_size + @spec_winner_of(node), side)
        or @is_untouched(progress, node)
        or has_lane_under(progress.risen, node)))
}

// Unless the heat has been stirred, a timer that's within its limit is as it was at the start.
spec fn Heat.is_unstirred(self, progress: Progress, node: Lane, pending: [Int]) -> Bool {
  word = progress.start.matches[node]
  progress.is_stirred
    or min(@matches[node], word) > progress.start.spec_close_limit()
    or (@matches[node] == word
      and (@is_untouched(progress, 2 * node) or has_lane_under(pending, 2 * node))
      and (@is_untouched(progress, 2 * node + 1) or has_lane_under(pending, 2 * node + 1)))
}

// What Heat.replay does.
pub spec fn Heat.is_replay_of(
  self,
  before: Heat,
  side: Node,
  effect: Effect,
  now: Tick,
  first_rank: u32,
) -> Bool {
  require side > 1

  node = side / 2
  time = Instant.of_tick(now)
  is_tie = before.is_level(node, time, first_rank)
  has_won = @winner_of(node) == before.winner_of(side)
  @has_replayed(before, side, time, first_rank)
    and effect.rises == (has_won or (is_tie and @winner_of(node) != before.winner_of(node)))
    and effect.stirs
      == (not is_tie and min(before.matches[node], @matches[node]) <= before.spec_close_limit())
    and (not is_tie or @matches[node] >= no_timer)
}

proof fn finds_side(lane: Lane, round: Int) {
  require 1 <= round <= rounds

  spec side = side_of(lane, round)
  claim side ^ 1 == other_side(side) and (side >= heat_size) == (round == 1)
  claim if round == 1 {
    side == heat_size + lane and lane ^ 1 == other_side(side) - heat_size
  }

  claim is_under(heat_size + lane, side)
}

proof fn in_one_round(lane: Lane, progress: Progress) {
  require 1 <= progress.round <= rounds

  spec first = progress.first_node()
  spec side = side_of(lane, progress.round)
  claim 2 * first <= side < 4 * first and is_under(heat_size + lane, side / 2)
  claim every node in 2 * first..4 * first { is_under(heat_size + lane, node) == (node == side) }
}

// A settled heat's match is decided, and its winner comes from the side that it sits under.
proof fn at_the_start(progress: Progress, node: Lane) {
  spec start = progress.start

  require node >= 1, start.is_settled(progress.now, progress.first_rank)

  spec winner = start.winner_of(node)
  spec left = scaled_reach(start.contender(2 * node, progress.first_rank), progress.time())
  spec right = scaled_reach(start.contender(2 * node + 1, progress.first_rank), progress.time())
  claim start.is_decided(node, progress.time(), progress.first_rank) and start.has_own_winners()
  claim if is_under(heat_size + winner, 2 * node) or left > right {
    winner == start.winner_of(2 * node)
  }

  claim if is_under(heat_size + winner, 2 * node + 1) or right > left {
    winner == start.winner_of(2 * node + 1)
  }

  claim scaled_reach(start.contender(node, progress.first_rank), progress.time())
    == max(left, right)
  claim start.spec_close_limit() < no_timer

  have_none_due(start, progress.time(), progress.first_rank)
  winner_is_farthest(start, node, progress.time(), progress.first_rank)
  tree.on_one_side(heat_size + winner, node)
}

// A match that hasn't been replayed is in hand, if a lane is pending on any side that has changed.
proof fn is_waiting(heat: Heat, progress: Progress, node: Lane) {
  require node >= 1,
    progress.start.is_settled(progress.now, progress.first_rank),
    heat.is_unmoved(progress)
  require heat.matches[node] == progress.start.matches[node]
  require heat.is_untouched(progress, 2 * node) or has_lane_under(progress.pending, 2 * node)
  require heat.is_untouched(progress, 2 * node + 1)
    or has_lane_under(progress.pending, 2 * node + 1)
  claim heat.is_in_hand(progress, node)

  at_the_start(progress, node)
}

pub proof fn begins(heat: Heat, now: Tick, first_rank: u32) {
  require heat.is_settled(now, first_rank), heat.is_in_range(now)

  spec progress = Progress.new(heat, now, first_rank)
  claim heat.is_midway(progress)

  prove every node in 16..heat_size { heat.is_in_hand(progress, node) } by {
    is_waiting(heat, progress, node)
  }
}

pub proof fn speed_is_put(heat: Heat, before: Heat, progress: Progress, lane: Lane, speed: Speed) {
  require before.is_midway(progress), progress.round == 1, progress.pending.is_empty()
  require heat.has_new_speed(before, lane, speed, progress.now), heat.matches == before.matches

  spec next = progress.with_pending(lane)
  claim heat.is_midway(next)

  tips.on_a_tick(before.tip(lane, progress.first_rank), progress.now)
  prove heat.has_own_winners()
  prove every node in 16..heat_size { heat.is_in_hand(next, node) } by {
    prove before.is_in_hand(progress, node)
    prove not has_lane_under(progress.pending, 2 * node)
      and not has_lane_under(progress.pending, 2 * node + 1)
    prove has_lane_under(next.pending, heat_size + lane)
    winner_is_farthest(before, node, progress.time(), progress.first_rank)
    prove heat.is_owed(next, node, 2 * node)
    prove heat.is_owed(next, node, 2 * node + 1)
  }
}

pub proof fn is_replayed(heat: Heat, before: Heat, progress: Progress, lane: Lane, effect: Effect) {
  require 1 <= progress.round <= rounds,
    before.is_midway(progress),
    progress.pending.first() == lane

  spec side = side_of(lane, progress.round)

  require heat.is_replay_of(before, side, effect, progress.now, progress.first_rank)

  spec next = progress.after(lane, effect)
  claim heat.is_midway(next)

  first = progress.first_node()
  time = progress.time()
  in_one_round(lane, progress)
  after_replay(heat, before, side, time, progress.first_rank)
  at_the_start(progress, side / 2)
  prove heat.is_unmoved(next)
  prove every node in 2 * first..4 * first {
    if node != side and has_lane_under(progress.pending, node) {
      has_lane_under(next.pending, node)
    }
  }

  prove every node in first..2 * first {
    if has_lane_under(progress.risen, node) or (effect.rises and node == side / 2) {
      has_lane_under(next.risen, node)
    }
  }

  replay_is_in_hand(heat, before, progress, next, side, effect)
  prove every node in first..2 * first {
    if node != side / 2 { heat.is_in_hand(next, node) }
  } by {
    prove before.is_in_hand(progress, node)
    prove heat.is_owed(next, node, 2 * node)
    prove heat.is_owed(next, node, 2 * node + 1)
  }

  prove every node in 2 * first..heat_size {
    heat.is_decided(node, time, progress.first_rank) and heat.is_unstirred(next, node, [])
  } by {
    prove before.is_decided(node, time, progress.first_rank)
      and before.is_unstirred(progress, node, [])
  }
}

// It does no harm to stir a heat that doesn't need it.
pub proof fn can_be_stirred(heat: Heat, progress: Progress) {
  require heat.is_midway(progress)

  spec next = Progress { ..progress, is_stirred: true }
  claim heat.is_midway(next)
}

// A lane that doesn't rise has lost. If its rival is new, then that has a lane pending too.
proof fn replay_is_in_hand(
  heat: Heat,
  before: Heat,
  progress: Progress,
  next: Progress,
  side: Node,
  effect: Effect,
) {
  require side > 1, progress.start.is_settled(progress.now, progress.first_rank)

  spec node = side / 2

  require before.has_own_winners(), before.is_unmoved(progress), before.is_in_hand(progress, node)
  require before.matches[summary] == progress.start.matches[summary]
  require heat.is_replay_of(before, side, effect, progress.now, progress.first_rank)
  require next == Progress {
    ..progress,
    pending: next.pending,
    risen: next.risen,
    is_stirred: progress.is_stirred or effect.stirs,
  }

  require if has_lane_under(progress.pending, other_side(side)) {
    has_lane_under(next.pending, other_side(side))
  }

  require if has_lane_under(progress.risen, node) or effect.rises {
    has_lane_under(next.risen, node)
  }

  claim heat.is_in_hand(next, node)

  after_replay(heat, before, side, progress.time(), progress.first_rank)
  at_the_start(progress, node)
  tree.on_one_side(heat_size + heat.winner_of(node), node)
  prove before.is_owed(progress, node, other_side(side))
  prove heat.is_owed(next, node, side)
  prove heat.is_owed(next, node, other_side(side))
  prove heat.is_unstirred(next, node, next.pending)
}

// Once nothing is pending, a match is decided, and any new winner has risen.
proof fn is_dealt_with(heat: Heat, progress: Progress, node: Lane) {
  require node >= 1,
    heat.has_own_winners(),
    heat.is_in_hand(progress, node),
    progress.pending.is_empty()
  claim heat.is_decided(node, progress.time(), progress.first_rank)
    and heat.is_unstirred(progress, node, [])
  claim heat.is_untouched(progress, node) or has_lane_under(progress.risen, node)
}

pub proof fn round_ends(heat: Heat, progress: Progress) {
  require heat.is_midway(progress), progress.pending.is_empty(), progress.round < rounds

  spec next = progress.next_round()
  claim heat.is_midway(next)

  first = next.first_node()
  prove every node in first..2 * first { heat.is_in_hand(next, node) } by {
    is_dealt_with(heat, progress, 2 * node)
    is_dealt_with(heat, progress, 2 * node + 1)
    is_waiting(heat, next, node)
  }
}

// With nothing left to replay, the heat is right. Its standing is as it was, unless it was stirred
// or a lane has risen out of it.
pub proof fn ends(heat: Heat, progress: Progress) {
  require heat.is_midway(progress), progress.pending.is_empty()
  require progress.round == rounds or progress.risen.is_empty()
  decreases rounds - progress.round

  spec time = Instant.of_tick(progress.now)
  spec winner = heat.winner(progress.first_rank)
  claim heat.is_right(time, progress.first_rank) and heat.has_none_due(time)
  claim are_level(winner, progress.start.winner(progress.first_rank), time)
  claim if progress.risen.is_empty() { winner == progress.start.winner(progress.first_rank) }
  claim if not progress.is_stirred {
    heat.knows_earliest() and heat.earliest() == progress.start.earliest()
  }

  if progress.round < rounds {
    round_ends(heat, progress)
    ends(heat, progress.next_round())
  } else {
    is_dealt_with(heat, progress, 1)

    have_none_due(heat, time, progress.first_rank)
    if not progress.is_stirred { keeps_earliest(heat, progress) }
  }
}

proof fn keeps_earliest(heat: Heat, progress: Progress) {
  spec start = progress.start

  require start.knows_earliest(),
    heat.matches[summary] == start.matches[summary],
    not progress.is_stirred
  require every node in 1..heat_size {
    heat.is_played(node, progress.time(), progress.first_rank)
      and heat.is_unstirred(progress, node, [])
  }

  claim heat.knows_earliest() and heat.earliest() == start.earliest()

  first = start.spec_earliest_match()
  limit = start.spec_close_limit()
  prove every node in 1..heat_size {
    if min(heat.matches[node], start.matches[node]) <= limit {
      heat.matches[node] == start.matches[node] and heat.crossing(node) == start.crossing(node)
    }
  }

  prove every node in 1..heat_size {
    if limit < heat.matches[node] < no_timer {
      first != 0 and not precedes(heat.crossing(node), start.crossing(first))
    }
  } by {
    rough.is_later(limit, start.crossing(first), heat.matches[node], heat.crossing(node))
  }
}
