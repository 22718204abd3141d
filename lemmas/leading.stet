// Why a leader leads for the whole time between two changes of the lead.
part of tournament

// True if a tip leads at every instant from the start, and before the end.
pub spec fn Tournament.is_led_between(self, tip: Tip, start: Instant, end: Instant) -> Bool {
  every time: Instant {
    if not time.is_before(start) and time.is_before(end) { @is_led_by(tip, time) }
  }
}

// The clock only goes forward to get to the first timer, and stops short of the end.
proof fn moves_to_first(tournament: Tournament, start: Instant, now: Instant, end: Instant) {
  require tournament.is_right(now), end_of(start) < tournament.first_timer() <= end_of(end)

  spec time = tournament.first_time()
  claim start_of(time) <= tournament.first_timer() <= end_of(time)
  claim timers.end_of_instant(tournament.first_timer()) == end_of(time)
  claim start.is_before(time) and end_of(start) < start_of(time)
  claim not time.is_before(now) and not end.is_before(time)

  timers.is_by_last_tick(end)
  first_is_next(tournament, now)
  timers.instants_sort_exactly(time, now)
  timers.instants_sort_exactly(end, time)
}

proof fn leads_until(
  tournament: Tournament,
  before: Tournament,
  start: Instant,
  now: Instant,
  later: Instant,
) {
  require tournament.is_right(now), tournament.has_tips_of(before)
  require not later.is_before(now), start_of(later) <= tournament.first_timer()
  require before.is_led_between(tournament.leader(), start, now)
  claim tournament.is_right(later) and before.is_led_between(tournament.leader(), start, later)

  stays_right(tournament, now, later)
  prove every time: Instant {
    if not time.is_before(now) and time.is_before(later) {
      before.is_led_by(tournament.leader(), time)
    }
  } by {
    timers.instants_sort_exactly(time, later)
    leader_is_ahead(tournament, time)
  }
}

proof fn same_rank_is_same_leader(
  tournament: Tournament,
  before: Tournament,
  now: Instant,
  start: Instant,
) {
  require tournament.is_right(now), before.is_right(start), tournament.has_tips_of(before)
  claim if tournament.leader().rank == before.leader().rank {
    tournament.leader() == before.leader()
  }

  leader_is_seated(tournament, now)
}

// A new leader that's level with the last one is faster, since a twin would have led all along. So
// the two cross at this instant.
proof fn has_overtaken(tournament: Tournament, before: Tournament, now: Instant, start: Instant) {
  require tournament.is_right(now), before.is_settled(start), tournament.has_tips_of(before)

  spec leader = tournament.leader()
  spec previous = before.leader()

  require are_level(leader, previous, now), is_ahead(leader, previous, now)

  claim leader.rank != previous.rank and tips.is_same_time(tips.crossing(previous, leader), now)
  claim tips.crossing(previous, leader).gap
    <= instant.max_tick * tips.crossing(previous, leader).gain

  same_rank_is_same_leader(tournament, before, now, start)
  leader_is_seated(tournament, now)
  leader_is_ahead(before, start)
  prove is_no_worse(previous, before.tip(before.seating.seat_at(leader.rank)), start)
  tips.lead_at(previous, leader, start)
}
