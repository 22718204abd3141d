// The words that the claims in frost.stet use, which an importer's claims can use too.
part of frost

// What `reach` and `speed` return, but for any number that there's room for, alive or not.
pub spec fn Tracker.reach_of(self, crystal: Int) -> Int {
  require 0 <= crystal < @size

  @tournament.tip_of(crystal).reach(@now)
}

pub spec fn Tracker.speed_of(self, crystal: Int) -> Int {
  require 0 <= crystal < @size

  @waiting.speed_after(
    @waiting.size,
    @tournament.seating.place(crystal),
    @tournament.tip_of(crystal).speed,
  )
}

// True if it's at tick 0, and has these crystals and no others.
pub spec fn Tracker.starts_with(self, crystals: [Crystal]) -> Bool {
  @now == 0
    and @alive_count() == crystals.size
    and crystals.size <= @size
    and (every number in 0..@size { @is_alive(number) == (number < crystals.size) })
    and every number, crystal in crystals {
      @reach_of(number) == crystal.reach and @speed_of(number) == crystal.speed
    }
}

// True if the same crystals are alive, and each has kept its speed and grown by that in each tick.
pub spec fn Tracker.has_grown_from(self, before: Tracker) -> Bool {
  @size == before.size and every crystal in 0..@size {
    @is_alive(crystal) == before.is_alive(crystal)
      and @speed_of(crystal) == before.speed_of(crystal)
      and @reach_of(crystal)
        == before.reach_of(crystal) + before.speed_of(crystal) * (@now - before.now)
  }
}

// True if a scan would find this crystal on a later tick, were they all to keep their speeds.
pub spec fn Tracker.would_lead(self, crystal: Int, tick: Int) -> Bool {
  0 <= crystal < @size and every other in 0..@size {
    gain = @speed_of(crystal) - @speed_of(other)
    lead = @reach_of(crystal) - @reach_of(other) + gain * (tick - @now)
    not @is_alive(other)
      or lead > 0
      or (lead == 0 and (gain > 0 or (gain == 0 and crystal <= other)))
  }
}

// True if a number is alive, and has this reach and speed now.
pub spec fn Tracker.has_crystal(self, number: Int, crystal: Crystal) -> Bool {
  @is_alive(number) and @reach_of(number) == crystal.reach and @speed_of(number) == crystal.speed
}

// True if the clock, the count of overtakings and every number but one are as they were.
pub spec fn Tracker.is_same_except(self, before: Tracker, number: Int) -> Bool {
  @size == before.size
    and @now == before.now
    and @overtakings == before.overtakings
    and 0 <= number < @size
    and every other in 0..@size {
      other == number
        or (@is_alive(other) == before.is_alive(other)
          and @reach_of(other) == before.reach_of(other)
          and @speed_of(other) == before.speed_of(other))
    }
}

// True if there's a change just when the leader is another, and it has the present tick and both.
pub spec fn Tracker.is_handover(self, change: Handover?, before: Tracker) -> Bool {
  handover = change else return @leader() == before.leader()
  handover.at == Instant.of_tick(@now)
    and handover.previous == before.leader()
    and handover.leader == @leader()
    and handover.leader != handover.previous
}
