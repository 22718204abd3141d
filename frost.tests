import random
import ./plain { Grower, Window }

fn tracker_of(crystals: [(Start, Speed)]) -> Tracker {
  Tracker.new(crystals.map(((reach, speed)) => Crystal { reach, speed }))
}

// A tracker and its plain version, which are compared after every step.
type Pair { tracker: Tracker, window: Window }

fn Pair.new(crystals: [Crystal]) -> Pair {
  growers = crystals.map(crystal => Grower { reach: crystal.reach, speed: crystal.speed })
  pair = Pair { tracker: Tracker.new(crystals), window: Window { crystals: growers } }
  pair.compare()
  pair
}

fn Pair.compare(self) {
  expect @tracker.now == @window.now
  expect @tracker.leader() == @window.leader()
  for number, crystal in @window.crystals {
    expect @tracker.reach(number) == crystal.reach and @tracker.speed(number) == crystal.speed
  }
}

fn Pair.advance(edit self, to: Tick) {
  @tracker.advance(to)
  @window.advance(to)
  @compare()
}

test "a faster crystal takes the lead on the tick that it draws level" {
  var tracker = tracker_of([(10, 1), (0, 3)])
  tracker.advance(4)
  expect tracker.leader() == 0
  tracker.advance(5)
  expect tracker.leader() == 1 and tracker.reach(0) == 15 and tracker.reach(1) == 15
}

test "a tie goes to the faster crystal, and then to the lower number" {
  expect tracker_of([(5, 1), (5, 2), (4, 9), (5, 2), (5, 2)]).leader() == 1
}

test "the clock can't go back" {
  var tracker = tracker_of([(10, 1), (0, 3)])
  tracker.advance(7)
  tracker.advance(7)
  expect tracker.advance(6) fails InThePast { now: 7, asked: 6 }
}

test "a lone crystal always leads" {
  var tracker = tracker_of([(max_start, max_speed)])
  expect tracker.next_overtaking() is none
  tracker.advance(max_tick)
  expect tracker.leader() == 0 and tracker.reach(0) == 5_000_000_000_000_000_000
}

expect tracker_of([]) fails BadCount.no_crystals

test "a caller can jump from one overtaking to the next" {
  var tracker = tracker_of([(0, 5), (1_000_000, 0), (14, 1), (0, 0)]), times = List<Text>()
  while tracker.next_overtaking() is some(time) {
    times.push("{time}")
    tracker.advance(time.ceil())
  }

  expect times == ["200000"] and tracker.overtakings == 1
}

// The bounds of a random window. Small ones are full of ties and simultaneous overtakings.
table Scale | reach: Start | speed: Speed | step: Tick {
  tiny      | 6            | 3            | 1
  small     | 300          | 12           | 3
  large     | 10_000_000   | 100_000      | 20
  largest   | max_start    | max_speed    | max_tick / 40
}

test "the leader is the one that a scan finds" (seed: u32, scale: Scale) {
  var rng = random.new(seed)
  crystals = List.filled_by(rng.between(1, 70), _ => {
    Crystal { reach: rng.between(0, scale.reach), speed: rng.between(0, scale.speed) }
  })

  var pair = Pair.new(crystals)
  for _ in 0..40 { pair.advance(pair.window.now + rng.between(0, scale.step)) }
  pair.advance(max_tick)
}
