// Every rule at once: small and random runs are compared with the plain version after each step.
import random
import ../frost { Crystal, max_tick }
import ./helpers { Scale, random_crystal }
import ./pair { Pair }

test "a tracker with room to spare agrees with a scan of its crystals" {
  room = each(1, 2, 5, 32, 33, 70)
  for count in 0..=room {
    var pair =
      Pair.with_room(room, List.filled_by(count, n => Crystal { reach: n % 7, speed: n % 5 }))
    pair.advance(1)
    pair.advance(max_tick)
  }
}

test "every window of four small crystals agrees with a scan, through any one change of speed" {
  for code in 0..9.pow(4) {
    digits = List.filled_by(4, place => code / 9.pow(place) % 9)
    var start = Pair.new(digits.map(digit => Crystal { reach: digit / 3, speed: digit % 3 }))
    start.advance(1)
    for change in 0..12 {
      var pair = copy start
      pair.set_speed(change / 3, change % 3)
      pair.advance(9)
    }
  }
}

test "the leader, its changes and every timer are the ones that a scan finds" (
  seed: u32,
  scale: Scale,
) {
  var rng = random.new(seed)
  count = rng.between(1, if rng.chance(0.7) { 70 } else { 300 })
  crystals = List.filled_by(count, _ => random_crystal(edit rng, scale))
  var pair = Pair.new(crystals)
  for _ in 0..40 {
    pair.advance(pair.window.now + rng.between(0, scale.step))
    while rng.chance(0.5) {
      // The leader plays in the most matches, so its changes repair the most.
      crystal = if rng.chance(0.4) { try pair.window.leader() } else { rng.below(crystals.size) }
      pair.set_speed(crystal, rng.between(0, scale.speed))
      if rng.chance(0.2) { pair.ask() }
    }
  }

  pair.advance(max_tick)
}

test "a window that fills up as it grows agrees with a scan" (seed: u32, scale: Scale) {
  var rng = random.new(seed)
  room = rng.between(1, 100)
  var pair = Pair.with_room(room, [])
  for _ in 0..=room {
    if rng.chance(0.3) {
      pair.advance(min(pair.window.now + rng.between(0, scale.step), max_tick))
    }

    pair.add(random_crystal(edit rng, scale))
    if rng.chance(0.3) {
      pair.set_speed(rng.below(pair.tracker.alive_count()), rng.between(0, scale.speed))
    }
  }

  pair.advance(max_tick)
}

test "crystals that form and melt agree with a scan" (seed: u32, scale: Scale) {
  var rng = random.new(seed)
  room = rng.between(1, if rng.chance(0.7) { 40 } else { 200 })
  var pair =
    Pair.with_room(room, List.filled_by(rng.between(0, room), _ => random_crystal(edit rng, scale)))

  // Some windows melt until they're bare, and others fill up.
  share_added = rng.float()
  for _ in 0..30 {
    pair.advance(pair.window.now + rng.between(0, scale.step))
    pair.stir(edit rng, scale, share_added)
  }

  pair.advance(max_tick)
}
