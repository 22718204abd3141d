// How crystals get their seats, at the start or later, and how they leave them.
part of frost

fn Tracker.start(size: Size, crystals: [Crystal]) -> Tracker {
  proved require 1 <= size <= max_crystals and crystals.size <= size
  claim result.size == size and result.starts_with(crystals)

  Tracker {
    size,
    now: 0,
    overtakings: 0,
    roster: Roster.new(size, crystals.size),
    tournament: Tournament.new(size, crystals),
    waiting: batch.empty,
  }
}

// Gives a free number a crystal, or takes a living one's away. Returns any change of leader.
fn Tracker.put(edit self, number: Size, crystal: Crystal?) -> Handover? {
  proved require number < @size and @roster.spec_has(number) == (crystal is none)
  claim @is_same_except(old self, number) and @is_handover(result, old self)
  claim if crystal is some(new) { @has_crystal(number, new) } else { not @is_alive(number) }
  claim @alive_count() == (old self).alive_count() + if crystal is none { -1 } else { 1 }

  // A waiting change may be to this number, or may matter once there's another leader.
  @make_waiting_changes()
  previous = @leader()
  (origin, speed) = if crystal is some(new) {
    (new.reach - new.speed * @now, new.speed)
  } else {
    (tips.empty_origin, 0)
  }

  // No other number has this one's seat.
  prove every each in 0..@size {
    @tournament.seating.occupant(@tournament.seating.place(each)) == each
  }

  @tournament.set_tip(@seat_of(number), origin, u32(speed), @now)
  @roster.set(number, crystal is not none)

  leader = @leader()
  if leader == previous { none } else { Handover { at: Instant.of_tick(@now), previous, leader } }
}

inline fn Tracker.seat_of(self, crystal: Size) -> u32 {
  proved require crystal < @size

  @tournament.seating.seat_of(crystal)
}
