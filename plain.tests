// The plain version that the tracker is tested against. It moves every crystal and scans them all,
// and shares no code with the tracker.

pub data Grower { reach: Int, speed: Int }
pub data Window { crystals: List<Grower>, now: Int = 0 }

pub fn Window.leader(self) -> Int {
  var best = 0
  for number, crystal in @crystals {
    if (crystal.reach, crystal.speed) > (@crystals[best].reach, @crystals[best].speed) {
      best = number
    }
  }

  best
}

pub fn Window.advance(edit self, to: Int) {
  for edit crystal in @crystals { crystal.reach += crystal.speed * (to - @now) }
  @now = to
}
