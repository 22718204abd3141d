// Why a leader leads for the whole time between two changes of the lead.
part of tournament

// True if a tip leads at every instant from the start, and before the end.
pub spec fn Tournament.is_led_between(self, tip: Tip, start: Instant, end: Instant) -> Bool {
  every time: Instant {
    if not time.is_before(start) and time.is_before(end) { @is_led_by(tip, time) }
  }
}

// The clock only goes forward to get to the first timer, and stops short of the end.
proof fn moves_to_first(tournament: Tournament, start: Instant, time: Instant, end: Instant) {
  require tournament.is_right(time), end_of(start) < tournament.first_timer() <= end_of(end)

  spec due = tournament.first_time()
  claim start_of(due) <= tournament.first_timer() <= end_of(due)
  claim timers.end_of_instant(tournament.first_timer()) == end_of(due)
  claim start.is_before(due) and end_of(start) < start_of(due)
  claim not due.is_before(time) and not end.is_before(due)

  timers.is_by_last_tick(end)
  first_is_next(tournament, time)
  timers.instants_sort_exactly(due, time)
  timers.instants_sort_exactly(end, due)
}

proof fn leads_until(
  tournament: Tournament,
  before: Tournament,
  start: Instant,
  time: Instant,
  later: Instant,
) {
  require tournament.is_right(time), tournament.has_tips_of(before)
  require not later.is_before(time), start_of(later) <= tournament.first_timer()
  require before.is_led_between(tournament.leader(), start, time)
  claim tournament.is_right(later) and before.is_led_between(tournament.leader(), start, later)

  stays_right(tournament, time, later)
  prove every between: Instant {
    if not between.is_before(time) and between.is_before(later) {
      before.is_led_by(tournament.leader(), between)
    }
  } by {
    timers.instants_sort_exactly(between, later)
    leader_is_ahead(tournament, between)
  }
}

proof fn same_rank_is_same_leader(
  tournament: Tournament,
  before: Tournament,
  time: Instant,
  start: Instant,
) {
  require tournament.is_right(time), before.is_right(start), tournament.has_tips_of(before)
  claim if tournament.leader().rank == before.leader().rank {
    tournament.leader() == before.leader()
  }

  leader_is_seated(tournament, time)
}

// A new leader that's level with the last one is faster, since a twin would have led all along. So
// the two cross at this instant.
proof fn has_overtaken(tournament: Tournament, before: Tournament, time: Instant, start: Instant) {
  require tournament.is_right(time), before.is_settled(start), tournament.has_tips_of(before)

  spec leader = tournament.leader()
  spec previous = before.leader()

  require are_level(leader, previous, time), is_ahead(leader, previous, time)

  claim leader.rank != previous.rank and tips.is_same_time(tips.crossing(previous, leader), time)
  claim tips.crossing(previous, leader).gap
    <= instant.max_tick * tips.crossing(previous, leader).gain

  same_rank_is_same_leader(tournament, before, time, start)
  leader_is_seated(tournament, time)
  leader_is_ahead(before, start)
  prove is_no_worse(previous, before.tip(before.seating.seat_at(leader.rank)), start)
  tips.lead_at(previous, leader, start)
}
