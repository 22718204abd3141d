// Which changes of speed can wait in a batch, and how a batch is made.
part of frost

// A crystal can take the lead only if it's level with the leader, and would win the tie. That's
// tested first, since it's seldom true and doesn't have to wait for the crystal to be loaded.
inline fn Tracker.may_change_leader(self, seat: u32, speed: Speed) -> Bool {
  proved require seat < @tournament.seating.seats
  claim result or stays_behind(@tournament, seat, speed, @now)

  proof is_not_farther(@tournament, seat, @now)
  leader = @tournament.leader()
  rank = @tournament.seating.rank_of(seat)
  if rank == leader.rank { return true }
  tips.wins_tie(Tip { origin: 0, speed: u32(speed), rank }, leader)
    and @tournament.tip(seat).reach(@now) == leader.reach(@now)
}

// Makes any batch of changes, and empties it. This and make_urgent_change take a tracker's fields,
// since set_speed calls them while its batch is full or urgent, which a whole Tracker's never is.
inline fn make_changes(edit tournament: Tournament, edit waiting: Batch, now: Tick) {
  proved require tournament.can_take(waiting, now)
  claim has_new_speeds(tournament, old tournament, old waiting, now) and waiting.size == 0
  claim if can_wait(old tournament, old waiting, now) {
    tournament.leader() == (old tournament).leader()
  }

  if waiting.size > 0 { tournament.change_speeds(waiting, now) }
  proof {
    keeps_crystals(tournament, old tournament, waiting, now)
    if can_wait(old tournament, waiting, now) {
      keeps_leader(tournament, old tournament, waiting, now)
    }
  }

  waiting.clear()
}

// Makes the changes that a tracker has kept waiting since earlier calls. None of those can change
// the leader, so there's nothing to report.
inline fn Tracker.make_waiting_changes(edit self) {
  claim @waiting.size == 0 and @now == old @now and @has_grown_from(old self)
  claim @tournament.leader() == (old @tournament).leader()

  make_changes(edit @tournament, edit @waiting, @now)
}

// Makes a batch whose last change couldn't wait, and returns any change of leader that it causes.
fn make_urgent_change(edit tournament: Tournament, edit waiting: Batch, now: Tick) -> LeadChange? {
  proved require tournament.can_take(waiting, now)
  claim has_new_speeds(tournament, old tournament, old waiting, now) and waiting.size == 0
  claim (result is none) == (leader_of(tournament) == leader_of(old tournament))
  claim if result is some(change) {
    change == LeadChange {
      at: Instant.of_tick(now),
      previous: leader_of(old tournament),
      leader: leader_of(tournament),
    }
  }

  proof has_a_leader(tournament, now, Instant.of_tick(now))
  previous = tournament.leader().rank
  make_changes(edit tournament, edit waiting, now)
  proof has_a_leader(tournament, now, Instant.of_tick(now))
  if tournament.leader().rank == previous { return none }
  change_from(tournament, previous, Instant.of_tick(now))
}
