// How `advance`, `follow` and `skip` move the clock, from one change of leader to the next.
part of frost

// Moves the clock to the limit, or if it `stops_early`, to the first whole tick at or after a
// change of leader. Returns whether there was one.
inline fn Tracker.move_clock(
  edit self,
  limit: Int,
  stops_early: Bool,
  on_change: fn(LeadChange),
) -> Bool {
  claim (fails InThePast { .. }) == (limit < old @now)
  claim (fails PastTheLastTick { .. }) == (limit > max_tick)
  claim if fails { identical(self, old self) }
  claim if succeeds { old @now <= @now <= limit and @has_grown_from(old self) }
  claim if succeeds { @now == limit or (stops_early and result) }
  claim if succeeds and stops_early { result == (@leader() != (old self).leader()) }
  claim if succeeds and stops_early and (old self).leader() is some(leader) {
    every tick in old @now..@now { (old self).would_lead(leader, tick) }
  }

  if limit < @now { fail InThePast { now: @now, asked: limit } }
  if limit > max_tick { fail PastTheLastTick { asked: limit } }

  @make_waiting_changes()
  spec start = self
  var stop = limit, has_changed = false
  var clock: ProofOnly<Instant> = proof_only(Instant.of_tick(@now))
  proof has_a_leader(@tournament, @now, clock)
  loop {
    invariant has_got_to(@tournament, start, clock, has_changed) and @now <= stop <= limit
    invariant stop == if stops_early and has_changed { clock.ceil() } else { limit }
    invariant not Instant.of_tick(stop).is_before(clock)
    invariant if stops_early and has_changed { keeps_lead_before(start, stop) }
    decreases @tournament.slack()

    spec (before, since) = (@tournament, clock)
    found = next_change(edit @tournament, stop, edit @overtakings, edit clock, proof_only(@now))
    proof if not has_changed { leads_on_ticks(before, start, clock) }

    change = found else break
    proof passes_change(start.tournament, change, since, clock, stop)

    // The first change brings the stop forward, and any others round up to the same tick.
    if stops_early { stop = change.at.ceil() }
    has_changed = true
    on_change(change)
  }

  proof grows_steadily(@tournament, start.tournament, @now, stop)
  @now = stop
  proof if stops_early { ends_skip(self, start, old self) }
  has_changed
}

// Moves on to the next change of the lead, or else to the tick `to`. For the proof, `clock` is the
// present instant, and `since` is the last tick on which a speed could have changed.
inline fn next_change(
  edit tournament: Tournament,
  to: Tick,
  edit fired: Int,
  edit clock: ProofOnly<Instant>,
  since: ProofOnly<Tick>,
) -> LeadChange? {
  spec end = Instant.spec_of_tick(to)
  spec previous = leader_of(old tournament)
  proved require tournament.is_settled(clock) and tournament.has_crystals(since)
  proved require not clock.spec_is_before(Instant.spec_of_tick(since))
    and not end.spec_is_before(clock)
  claim tournament.is_settled(clock)
    and tournament.has_crystals(since)
    and tournament.has_tips_of(old tournament)
  claim not clock.is_before(old clock) and not end.is_before(clock)
  claim not clock.is_before(Instant.of_tick(since))

  // No leader is missed: the previous one led at every instant on the way.
  claim every time: Instant {
    if not time.is_before(old clock) and time.is_before(clock) {
      leads(old tournament, previous, time)
    }
  }

  // A change is from one living crystal to another, which leads from exactly then.
  claim leads(tournament, leader_of(tournament), clock)
  claim if result is some(change) {
    change.previous == previous
      and change.leader == leader_of(tournament)
      and change.leader != previous
      and not tournament.tip_of(change.previous).is_empty()
      and not tournament.tip_of(change.leader).is_empty()
      and tips.is_same_time(tips.as_crossing(change.at), clock)
      and instant.is_reduced(change.at)
      and (old clock).is_before(clock)
      and tournament.slack() < (old tournament).slack()
  } else {
    clock == end and leader_of(tournament) == previous
  }

  proof has_a_leader(tournament, since, clock)
  rank = tournament.leader().rank
  found = tournament.find_new_leader(to, edit fired, edit clock)
  proof {
    instant.stays_after(Instant.of_tick(since), old clock, clock)
    has_a_leader(tournament, since, clock)
    leads_if_bare(tournament, leader_of(tournament), previous, since, clock)
    leads_if_bare(old tournament, previous, leader_of(tournament), since, old clock)
    prove every time: Instant {
      if not time.is_before(old clock) and time.is_before(clock) {
        leads(old tournament, previous, time)
      }
    } by {
      leads_the_crystals(old tournament, previous, time)
    }
  }

  change_from(tournament, rank, try found)
}

fn change_from(tournament: Tournament, rank: u32, time: Instant) -> LeadChange {
  spec seats = tournament.seating
  proved require seats.seat_at(rank) < seats.seats
    and seats.seat_at(tournament.spec_leader().rank) < seats.seats

  LeadChange {
    at: instant.lowest_terms(time),
    previous: tournament.seating.crystal_of(rank),
    leader: tournament.seating.crystal_of(tournament.leader().rank),
  }
}
