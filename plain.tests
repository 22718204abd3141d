// The plain version that the tracker is tested against. It moves every crystal and scans them all,
// and shares no code with the tracker.

pub data Grower { reach: Int, speed: Int }

// There's an item for each place of room, which is none if that number isn't in use.
pub data Window { crystals: List<Grower?>, now: Int = 0 }

// A time, as a numerator and a denominator in lowest terms.
pub type Fraction = (Int, Int)

// Either crystal is none if it's nobody.
pub data Change { at: Fraction, previous: Int?, leader: Int? }

pub fn Window.crystal(self, number: Int) -> Grower {
  @crystals[number] else panic("it isn't alive")
}

pub fn Window.leader(self) -> Int? { @leader_of(List.filled_by(@crystals.size, number => number)) }

pub fn Window.leader_of(self, numbers: [Int]) -> Int? {
  living = numbers.filter(n => @crystals[n] is not none)
  living.max_by(n => (@crystal(n).reach, @crystal(n).speed, -n))
}

// Returns when two crystals will draw level, if that's after now.
pub fn Window.crossing(self, a: Int, b: Int) -> Fraction? {
  gap = @crystal(a).reach - @crystal(b).reach
  gain = @crystal(b).speed - @crystal(a).speed
  if gap.sign() * gain.sign() != 1 { return none }
  common = gap.gcd(gain)
  denominator = gain.abs() / common
  (@now * denominator + gap.abs() / common, denominator)
}

pub fn is_by(time: Fraction, tick: Int) -> Bool { time.0 <= tick * time.1 }

fn is_before(a: Fraction, b: Fraction) -> Bool { i128(a.0) * b.1 < i128(b.0) * a.1 }

pub fn earliest(times: [Fraction]) -> Fraction? {
  times.first_where(a => not times.any(b => is_before(b, a)))
}

fn Window.leader_at(self, time: Fraction) -> Int {
  elapsed = i128(time.0) - i128(@now) * time.1
  ranks =
    @crystals.map(place => place.map(c => (i128(c.reach) * time.1 + elapsed * c.speed, c.speed)))
  best = ranks.filter_map(rank => rank).max()
  ranks.find_where(rank => rank == best) else panic("no crystals")
}

// Returns the first time at which a faster crystal draws level with this one.
fn Window.first_caught(self, leader: Int) -> Fraction? {
  var first: Fraction? = none
  for number, place in @crystals {
    crystal = place else continue
    if crystal.speed <= @crystal(leader).speed { continue }
    time = @crossing(leader, number) else continue
    if first is some(best) and i128(best.0) * time.1 <= i128(time.0) * best.1 { continue }
    first = time
  }

  first
}

// Returns what a caller is told if the clock can't go to a tick.
pub fn Window.refusal(self, to: Int) -> Text? {
  if to < @now {
    return "the clock is at tick {@now}, and can't go back to {to}"
  }

  if to <= 4_000_000_000 { return none }
  "the clock can't go to {to}, which is past the last tick, 4000000000"
}

pub fn Window.advance(edit self, to: Int) -> List<Change> {
  var changes = List<Change>(), leader = @leader()
  while leader is some(previous) and @first_caught(previous) is some(at) and is_by(at, to) {
    changes.push(Change { at, previous, leader: @leader_at(at) })
    leader = @leader_at(at)
  }

  for edit place in @crystals {
    if edit place is some(crystal) { crystal.reach += crystal.speed * (to - @now) }
  }

  @now = to
  changes
}

// Moves to the first whole tick at or after the next change of leader, or else to the limit.
pub fn Window.skip(edit self, limit: Int) -> List<Change> {
  if @leader() is some(leader) and @first_caught(leader) is some(at) and is_by(at, limit) {
    return @advance(at.0.ceil_div(at.1))
  }

  @advance(limit)
}

pub fn Window.set_speed(edit self, crystal: Int, speed: Int) -> Change? {
  @put(crystal, Grower { ..@crystal(crystal), speed })
}

// Returns the new crystal's number and any change of leader, or none if there's no room.
pub fn Window.add(edit self, crystal: Grower) -> (Int, Change?)? {
  number = try @crystals.find_where(place => place is none)
  (number, @put(number, crystal))
}

pub fn Window.is_alive(self, number: Int) -> Bool { @crystals.get(number) is some(some(_)) }

pub fn Window.remove(edit self, number: Int) -> Change? { @put(number, none) }

fn Window.put(edit self, number: Int, crystal: Grower?) -> Change? {
  previous = @leader()
  @crystals[number] = crystal
  leader = @leader()
  if leader == previous { none } else { Change { at: (@now, 1), previous, leader } }
}

// A crystal leads from just after one time, up to and including the time that it's caught.
pub data Reign { leader: Int, from: Fraction, to: Fraction }

pub fn Reign.covers(self, time: Fraction) -> Bool {
  is_before(@from, time) and not is_before(@to, time)
}

// Returns who leads among some of the crystals, from now until a tick.
pub fn Window.reigns(self, among: [Int], to: Int) -> List<Reign> {
  numbers = among.sorted()
  var part = Window { crystals: numbers.map(number => @crystals[number]), now: @now }
  var reigns = List<Reign>()
  leader = @leader_of(numbers) else return []
  var reign = Reign { leader, from: (@now, 1), to: (to, 1) }
  for change in part.advance(to) {
    reigns.push(Reign { ..reign, to: change.at })
    reign = Reign {
      ..reign,
      leader: numbers[change.leader else panic("none melts")],
      from: change.at,
    }
  }

  reigns + [reign]
}
