// Why the tournament ends up right after a batch of changes. Each heat sees only its own share of
// the lists of seats, and lemmas/changing.stet follows one heat through the rounds.
part of tournament

// How far a batch has got, as in heats.Progress.
spec data Sweep {
  start: Tournament,
  now: Tick,
  round: Int = 1,
  pending: List<u32> = [],
  risen: List<u32> = [],
  stirred: List<u32> = [],
}

spec fn Sweep.after(self, seat: u32, effect: Effect) -> Sweep {
  is_stirred = effect.stirs or (effect.rises and @round == rounds)
  Sweep {
    ..self,
    pending: if @pending.size > 0 { @pending[1..] } else { [] },
    risen: if effect.rises { @risen + [seat] } else { @risen },
    stirred: if is_stirred { @stirred + [seat] } else { @stirred },
  }
}

spec fn Sweep.next_round(self) -> Sweep {
  Sweep { ..self, round: @round + 1, pending: @risen, risen: [] }
}

spec fn lanes_in(seats: [u32], heat: Int) -> [Int] {
  opaque
  seats.flat_map(seat => if spec_heat_of(seat) == heat { [Int(spec_lane_of(seat))] } else { [] })
}

spec fn Sweep.progress(self, heat: Size) -> Progress {
  require heat < @start.heats.size

  Progress {
    start: @start.heats[heat],
    now: @now,
    first_rank: @start.seating.spec_first_rank(heat),
    round: @round,
    pending: lanes_in(@pending, heat),
    risen: lanes_in(@risen, heat),
    is_stirred: lanes_in(@stirred, heat).size > 0,
  }
}

spec fn Tournament.has_seats(self, seats: [u32]) -> Bool {
  every seat in seats { seat < @seating.seats }
}

spec fn Tournament.is_midway(self, sweep: Sweep) -> Bool {
  opaque
  1 <= sweep.round <= rounds
    and sweep.start.is_settled(Instant.spec_of_tick(sweep.now))
    and @seating == sweep.start.seating
    and identical(@bracket, sweep.start.bracket)
    and @has_seats(sweep.pending)
    and @has_seats(sweep.risen)
    and @has_seats(sweep.stirred)
    and every heat in 0..@heats.size { @is_midway_at(heat, sweep) }
}

// A heat is stirred if a lane rises out of its last round.
spec fn Tournament.is_midway_at(self, heat: Size, sweep: Sweep) -> Bool {
  require heat < @heats.size, heat < sweep.start.heats.size

  progress = sweep.progress(heat)
  @heats[heat].is_midway(progress)
    and (sweep.round < rounds or progress.risen.is_empty() or progress.is_stirred)
}

// True if all is right, except that the heats of some seats haven't passed their standings up.
spec fn Tournament.is_settling(self, owed: [u32], now: Tick) -> Bool {
  time = Instant.spec_of_tick(now)
  @bracket.is_right(time)
    and @bracket.has_none_due(end_of(time))
    and @has_seats(owed)
    and every heat in 0..@heats.size { @is_settling_at(heat, owed, now) }
}

spec fn Tournament.is_settling_at(self, heat: Size, owed: [u32], now: Tick) -> Bool {
  require heat < @heats.size

  (time, first_rank) = (Instant.spec_of_tick(now), @seating.spec_first_rank(heat))
  @heats[heat].is_right(time, first_rank)
    and @heats[heat].has_none_due(time)
    and are_level(@heats[heat].spec_winner(first_rank), @bracket.winners[@heats.size + heat], time)
    and (lanes_in(owed, heat).size > 0 or @is_entered(heat))
}

proof fn has_no_lanes(heat: Int) {
  about lanes_in([], heat)
  claim lanes_in([], heat) == []
}

proof fn drops_first(seats: [u32], heat: Int) {
  require seats.size > 0

  spec rest = lanes_in(seats[1..], heat)
  claim lanes_in(seats, heat)
    == if heat_of(seats[0]) == heat { [Int(lane_of(seats[0]))] + rest } else { rest }
}

proof fn adds_last(seats: [u32], seat: u32, heat: Int) {
  spec rest = lanes_in(seats, heat)
  claim lanes_in(seats + [seat], heat)
    == if heat_of(seat) == heat { rest + [Int(lane_of(seat))] } else { rest }
}

proof fn starts_settling(tournament: Tournament, now: Tick) {
  require tournament.is_settled(Instant.of_tick(now))
  claim tournament.is_settling([], now)

  has_none_due(tournament, Instant.of_tick(now))
}

proof fn has_settled(tournament: Tournament, now: Tick) {
  require tournament.is_settling([], now)
  claim tournament.is_settled(Instant.of_tick(now))

  has_none_due(tournament, Instant.of_tick(now))
}

proof fn next_is_possible(
  tournament: Tournament,
  start: Tournament,
  changes: Batch,
  i: Int,
  now: Tick,
) {
  require 0 <= i < changes.size,
    start.can_take(changes, now),
    tournament.has_made(start, changes, i, now)

  spec seat = changes.seats[i]
  claim seat < tournament.seating.seats
    and tournament.heats[heat_of(seat)].tip(lane_of(seat), 0).is_possible(now)

  claim tournament.heats[heat_of(seat)].is_in_range(now)

  is_in_range(start, heat_of(seat), now)
  prove every lane in 0..heat_size {
    tournament.heats[heat_of(seat)].tip(lane, 0).reach(now)
      == start.heats[heat_of(seat)].tip(lane, 0).reach(now)
  } by {
    other = u32(heat_of(seat) * heat_size + lane)
    prove tournament.tip(other).reach(now) == start.tip(other).reach(now)
  }
}

proof fn is_in_range(tournament: Tournament, heat: Size, now: Tick) {
  require tournament.has_crystals(now), heat < tournament.heats.size
  claim tournament.heats[heat].is_in_range(now)

  prove every lane in 0..heat_size {
    tips.empty_origin
      <= tournament.heats[heat].tip(lane, 0).reach(now)
      <= tips.max_start + instant.max_speed * now
  } by {
    tip = tournament.tip(u32(heat * heat_size + lane))
    prove tip.is_possible(now) or tip.is_empty()
  }
}

// True if the two differ only in one heat.
spec fn Tournament.is_same_except(self, before: Tournament, heat: Size) -> Bool {
  @seating == before.seating
    and identical(@bracket, before.bracket)
    and heat < @heats.size
    and every other in 0..@heats.size { other == heat or @heats[other] == before.heats[other] }
}

proof fn sweep_begins(tournament: Tournament, now: Tick) {
  require tournament.is_settled(Instant.of_tick(now)), tournament.has_crystals(now)

  spec sweep = Sweep { start: tournament, now }
  claim tournament.is_midway(sweep)

  has_none_due(tournament, Instant.of_tick(now))
  prove every heat in 0..tournament.heats.size { tournament.is_midway_at(heat, sweep) } by {
    is_in_range(tournament, heat, now)
    heats.begins(tournament.heats[heat], now, tournament.seating.first_rank(heat))
  }
}

proof fn speed_is_put(
  tournament: Tournament,
  before: Tournament,
  sweep: Sweep,
  seat: u32,
  speed: Speed,
) {
  require before.is_midway(sweep), sweep.round == 1, sweep.pending.is_empty()

  spec own = heat_of(seat)

  require tournament.is_same_except(before, own),
    tournament.heats[own].matches == before.heats[own].matches
  require tournament.heats[own].has_new_speed(before.heats[own], lane_of(seat), speed, sweep.now)

  spec next = Sweep { ..sweep, pending: [seat] }
  claim tournament.is_midway(next)

  prove every heat in 0..tournament.heats.size { tournament.is_midway_at(heat, next) } by {
    if heat == own {
      heats.speed_is_put(
        tournament.heats[own],
        before.heats[own],
        sweep.progress(own),
        lane_of(seat),
        speed,
      )
    }
  }
}

proof fn is_replayed(
  tournament: Tournament,
  before: Tournament,
  sweep: Sweep,
  seat: u32,
  effect: Effect,
) {
  require before.is_midway(sweep), sweep.pending.first() == seat, 1 <= sweep.round <= rounds

  spec own = heat_of(seat)
  spec side = heats.side_of(lane_of(seat), sweep.round)

  require tournament.is_same_except(before, own)
  require tournament.heats[own].is_replay_of(
    before.heats[own],
    side,
    effect,
    sweep.now,
    before.seating.first_rank(own),
  )

  spec next = sweep.after(seat, effect)
  claim tournament.is_midway(next)

  prove every heat in 0..tournament.heats.size { tournament.is_midway_at(heat, next) } by {
    prove before.is_midway_at(heat, sweep)
    drops_first(sweep.pending, heat)
    adds_last(sweep.risen, seat, heat)
    adds_last(sweep.stirred, seat, heat)
    if heat == own {
      progress = sweep.progress(own).after(lane_of(seat), effect)
      heats.is_replayed(
        tournament.heats[own],
        before.heats[own],
        sweep.progress(own),
        lane_of(seat),
        effect,
      )
      heats.can_be_stirred(tournament.heats[own], progress)
      prove next.progress(own) == progress
        or next.progress(own) == Progress { ..progress, is_stirred: true }
    } else {
      prove next.progress(heat) == sweep.progress(heat)
    }
  }
}

proof fn round_ends(tournament: Tournament, sweep: Sweep) {
  require tournament.is_midway(sweep), sweep.pending.is_empty(), sweep.round < rounds
  claim tournament.is_midway(sweep.next_round())

  prove every heat in 0..tournament.heats.size {
    tournament.is_midway_at(heat, sweep.next_round())
  } by {
    heats.round_ends(tournament.heats[heat], sweep.progress(heat))
  }
}

proof fn sweep_ends(tournament: Tournament, sweep: Sweep) {
  require tournament.is_midway(sweep), sweep.pending.is_empty(), sweep.round == rounds
  claim tournament.is_settling(sweep.stirred, sweep.now)

  starts_settling(sweep.start, sweep.now)
  prove every heat in 0..tournament.heats.size {
    tournament.is_settling_at(heat, sweep.stirred, sweep.now)
  } by {
    heats.ends(tournament.heats[heat], sweep.progress(heat))
  }
}
