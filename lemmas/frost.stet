// From seats and tips to crystals, and why a change of speed that waits can't affect the leader.
part of frost

// True if the numbers that are in use are just those whose seats aren't empty.
spec fn is_roster_of(roster: Roster, tournament: Tournament) -> Bool {
  roster.size == tournament.seating.size and every number in 0..roster.size {
    roster.has(number) == not tournament.tip_of(number).is_empty()
  }
}

// The number whose seat has won the final. That seat is empty only if they all are.
spec fn leader_of(tournament: Tournament) -> Int {
  tournament.seating.occupant(tournament.seating.seat_at(tournament.leader().rank))
}

// True if a scan of every crystal would find this one, at an exact time.
spec fn leads(tournament: Tournament, crystal: Int, time: Instant) -> Bool {
  0 <= crystal < tournament.seating.size and every other in 0..tournament.seating.size {
    (a, b) = (tournament.tip_of(crystal), tournament.tip_of(other))
    lead = scaled_reach(a, time) - scaled_reach(b, time)
    lead > 0 or (lead == 0 and (a.speed > b.speed or (a.speed == b.speed and crystal <= other)))
  }
}

spec fn is_first_of(tracker: Tracker, a: Int, b: Int) -> Bool {
  require 0 <= a < tracker.size, 0 <= b < tracker.size

  lead = tracker.reach_of(a) - tracker.reach_of(b)
  gain = tracker.speed_of(a) - tracker.speed_of(b)
  lead > 0 or (lead == 0 and (gain > 0 or (gain == 0 and a <= b)))
}

// True if a seat isn't the leader's, and would be behind it at this speed.
spec fn stays_behind(tournament: Tournament, seat: u32, speed: Int, now: Tick) -> Bool {
  require seat < tournament.seating.seats

  (leader, tip) = (tournament.leader(), tournament.tip(seat))
  lead = leader.reach(now) - tip.reach(now)
  tip.rank != leader.rank
    and (lead > 0
      or (lead == 0
        and (leader.speed > speed or (leader.speed == speed and leader.rank < tip.rank))))
}

spec fn can_wait(tournament: Tournament, changes: Batch, now: Tick) -> Bool {
  every i in 0..changes.size {
    tournament.has_crystal_in(changes.seats[i])
      and stays_behind(tournament, changes.seats[i], changes.speeds[i], now)
  }
}

spec fn has_new_speeds(
  tournament: Tournament,
  before: Tournament,
  changes: Batch,
  now: Tick,
) -> Bool {
  tournament.is_settled(Instant.of_tick(now))
    and tournament.has_crystals(now)
    and tournament.seating == before.seating
    and every crystal in 0..before.seating.size {
      (tip, was) = (tournament.tip_of(crystal), before.tip_of(crystal))
      tip.reach(now) == was.reach(now)
        and tip.is_empty() == was.is_empty()
        and tip.speed == changes.speed_after(changes.size, before.seating.place(crystal), was.speed)
    }
}

// A tip's rank is its seat's.
proof fn has_seat_rank(tournament: Tournament, seat: u32) {
  require seat < tournament.seating.seats
  claim tournament.tip(seat).rank == tournament.seating.rank_of(seat)
  claim tournament.seating.seat_at(tournament.tip(seat).rank) == seat
}

// The final is won by a number's seat, and never by a spare one.
proof fn has_a_leader(tournament: Tournament, since: Tick, time: Instant) {
  require tournament.is_settled(time), tournament.has_crystals(since)
  require not time.is_before(Instant.of_tick(since))

  spec seat = tournament.seating.seat_at(tournament.leader().rank)
  claim tournament.seating.is_taken(seat)
    and tournament.leader() == tournament.tip_of(leader_of(tournament))
  claim leads(tournament, leader_of(tournament), time)

  first = tournament.tip_of(0)
  seating.has_own_seat(tournament.seating, 0)

  // A spare seat is behind number 0's, even if that's empty too, since that has the lowest rank.
  seating.zero_ranks_first(tournament.seating)
  has_seat_rank(tournament, tournament.seating.place(0))
  tournaments.leader_is_seated(tournament, time)
  tournaments.leader_is_ahead(tournament, time)
  if not first.is_empty() { tips.never_shrinks(first, since, time) }
  prove tournament.seating.is_taken(seat)
  leads_the_crystals(tournament, leader_of(tournament), time)
}

// A living crystal is ahead of every empty seat. So an empty one leads only if they're all empty,
// and then it's number 0's.
proof fn leads_if_bare(
  tournament: Tournament,
  leader: Int,
  other: Int,
  since: Tick,
  time: Instant,
) {
  require tournament.has_crystals(since), not time.is_before(Instant.of_tick(since))
  require leads(tournament, leader, time), 0 <= other < tournament.seating.size
  claim if tournament.tip_of(leader).is_empty() {
    tournament.tip_of(other).is_empty() and leader <= other
  }
}

proof fn leads_the_crystals(tournament: Tournament, crystal: Int, time: Instant) {
  require 0 <= crystal < tournament.seating.size,
    tournament.is_led_by(tournament.tip_of(crystal), time)
  claim leads(tournament, crystal, time)
}

proof fn is_not_farther(tournament: Tournament, seat: u32, now: Tick) {
  require tournament.is_settled(Instant.of_tick(now)), seat < tournament.seating.seats

  spec tip = tournament.tip(seat)
  claim tip.rank == tournament.seating.rank_of(seat)
    and tip.reach(now) <= tournament.leader().reach(now)
  claim tip == tournament.leader() or stays_behind(tournament, seat, tip.speed, now)

  tournaments.leader_is_seated(tournament, Instant.of_tick(now))
  tournaments.leader_is_ahead(tournament, Instant.of_tick(now))
}

// The waiting changes leave the leader as it is, and every other seat behind it.
proof fn waits_safely(tournament: Tournament, changes: Batch, count: Int, seat: u32, now: Tick) {
  require tournament.is_settled(Instant.of_tick(now)), can_wait(tournament, changes, now)
  require 0 <= count <= changes.size, seat < tournament.seating.seats
  decreases count

  spec tip = tournament.tip(seat)
  spec speed = changes.speed_after(count, seat, tip.speed)
  claim if tip == tournament.leader() {
    speed == tip.speed
  } else {
    stays_behind(tournament, seat, speed, now)
  }

  if count == 0 {
    is_not_farther(tournament, seat, now)
  } else {
    waits_safely(tournament, changes, count - 1, seat, now)
  }
}

proof fn leads_a_scan(tracker: Tracker, other: Int) {
  require 0 <= other < tracker.size

  spec leader = leader_of(tracker.tournament)
  claim 0 <= leader < tracker.size and is_first_of(tracker, leader, other)

  (tournament, changes, now) = (tracker.tournament, tracker.waiting, tracker.now)
  has_a_leader(tournament, now, Instant.of_tick(now))
  waits_safely(tournament, changes, changes.size, tournament.seating.place(leader), now)
  waits_safely(tournament, changes, changes.size, tournament.seating.place(other), now)
}

proof fn keeps_leader(tournament: Tournament, before: Tournament, changes: Batch, now: Tick) {
  spec time = Instant.of_tick(now)

  require before.is_settled(time), can_wait(before, changes, now)
  require tournament.is_settled(time), tournament.has_made(before, changes, changes.size, now)

  claim tournament.leader() == before.leader()

  old_seat = before.seating.seat_at(before.leader().rank)
  new_seat = before.seating.seat_at(tournament.leader().rank)
  tournaments.leader_is_seated(tournament, time)
  waits_safely(before, changes, changes.size, old_seat, now)
  waits_safely(before, changes, changes.size, new_seat, now)
  is_not_farther(tournament, old_seat, now)
}

proof fn keeps_crystals(tournament: Tournament, before: Tournament, changes: Batch, now: Tick) {
  require before.can_take(changes, now), tournament.is_settled(Instant.of_tick(now))
  require tournament.has_made(before, changes, changes.size, now)
  claim has_new_speeds(tournament, before, changes, now)

  prove every seat in 0..before.seating.seats {
    tip = tournament.tip(u32(seat))
    if before.has_crystal_in(u32(seat)) { tip.is_possible(now) } else { tip.is_empty() }
  } by {
    if not before.has_crystal_in(u32(seat)) {
      batch.skips_others(changes, 0, changes.size, u32(seat), before.tip(u32(seat)).speed)
    }
  }
}

proof fn grows_steadily(tournament: Tournament, before: Tournament, since: Tick, now: Tick) {
  require before.has_crystals(since), tournament.has_tips_of(before), since <= now
  claim tournament.has_crystals(now)
  claim every crystal in 0..before.seating.size {
    (tip, was) = (tournament.tip_of(crystal), before.tip_of(crystal))
    tip == was and tip.reach(now) == was.reach(since) + was.speed * (now - since)
  }
}

// True if a move that began with this tracker has got to the instant `clock`, and settled there.
// Each new leader is faster than the last, so the first can't get the lead back.
spec fn has_got_to(
  tournament: Tournament,
  start: Tracker,
  clock: Instant,
  has_changed: Bool,
) -> Bool {
  (first, leader) = (leader_of(start.tournament), leader_of(tournament))
  tournament.is_settled(clock)
    and tournament.has_tips_of(start.tournament)
    and not clock.is_before(Instant.of_tick(start.now))
    and leads(start.tournament, leader, clock)
    and if has_changed {
      is_faster(start.tournament, leader, first)
    } else {
      clock == Instant.of_tick(start.now) and leader == first
    }
}

// True if a scan would find a tracker's present leader on every tick from now, and before the end.
spec fn keeps_lead_before(start: Tracker, end: Tick) -> Bool {
  every tick in start.now..end {
    leads(start.tournament, leader_of(start.tournament), Instant.of_tick(tick))
  }
}

spec fn is_faster(tournament: Tournament, a: Int, b: Int) -> Bool {
  0 <= a < tournament.seating.size
    and 0 <= b < tournament.seating.size
    and tournament.tip_of(a).speed > tournament.tip_of(b).speed
}

proof fn overtakes_by_speed(
  tournament: Tournament,
  previous: Int,
  leader: Int,
  since: Instant,
  time: Instant,
) {
  require leads(tournament, previous, since), leads(tournament, leader, time)
  require previous != leader, since.is_before(time)
  claim is_faster(tournament, leader, previous)

  (a, b) = (tournament.tip_of(previous), tournament.tip_of(leader))
  tips.lead_at(a, b, since)
  tips.lead_at(a, b, time)
  if b.speed <= a.speed {
    gain = tips.gain_between(a, b)
    prove gain * (time.numerator * since.denominator) <= gain * (since.numerator * time.denominator)
  }
}

// A new leader is faster than the last, and its time rounds up to a tick that's not past the stop.
proof fn passes_change(
  tournament: Tournament,
  change: LeadChange,
  since: Instant,
  clock: Instant,
  stop: Tick,
) {
  require leads(tournament, change.previous, since), leads(tournament, change.leader, clock)
  require change.previous != change.leader, tips.is_same_time(tips.as_crossing(change.at), clock)
  require since.is_before(clock), not Instant.of_tick(stop).is_before(clock)
  claim is_faster(tournament, change.leader, change.previous)
  claim change.at.ceil() == clock.ceil() and since.ceil() <= clock.ceil() <= stop

  overtakes_by_speed(tournament, change.previous, change.leader, since, clock)
  instant.ceil_keeps_order(since, clock)
  instant.ceil_keeps_order(clock, change.at)
  instant.ceil_keeps_order(change.at, clock)
}

proof fn leads_on_ticks(tournament: Tournament, start: Tracker, end: Instant) {
  require tournament.has_tips_of(start.tournament)
  require every time: Instant {
    if not time.is_before(Instant.of_tick(start.now)) and time.is_before(end) {
      leads(tournament, leader_of(start.tournament), time)
    }
  }

  claim keeps_lead_before(start, end.ceil())
}

// From the finals' winners to what a skip's caller sees. `start` is the tracker that they had
// `given`, once its waiting changes were made.
proof fn ends_skip(tracker: Tracker, start: Tracker, given: Tracker) {
  require start.has_grown_from(given), start.now == given.now, start.waiting.size == 0
  require keeps_lead_before(start, tracker.now)

  spec first = leader_of(start.tournament)
  claim names_winner(tracker) and names_winner(start)
  claim every tick in given.now..tracker.now { given.would_lead(first, tick) }

  is_leader(tracker)
  is_leader(start)
  prove every tick in given.now..tracker.now { given.would_lead(first, tick) } by {
    prove leads(start.tournament, first, Instant.of_tick(tick))
    prove start.would_lead(first, tick)
  }
}

// True if the final's winner is the one that `leader` returns, unless the window is bare.
spec fn names_winner(tracker: Tracker) -> Bool {
  winner = leader_of(tracker.tournament)
  0 <= winner < tracker.size
    and if tracker.leader() is some(leader) { leader == winner } else { winner == 0 }
}

proof fn is_leader(tracker: Tracker) {
  claim names_winner(tracker)

  (winner, time) = (leader_of(tracker.tournament), Instant.of_tick(tracker.now))
  has_a_leader(tracker.tournament, tracker.now, time)
  leads_if_bare(tracker.tournament, winner, 0, tracker.now, time)
}

// These claims would bind a caller's closure too, so they're made of a skip whose closure is empty.
fn skip_quietly(edit tracker: Tracker, limit: Int) {
  claim never allocates
  claim never panics
  claim terminates

  tracker.skip(limit, _ => {})
}
