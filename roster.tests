import random

test "a new roster has just its first numbers in use" {
  size = each(1, 63, 64, 65, 128, 200)
  for count in 0..=size {
    roster = Roster.new(size, count)
    expect roster.count == count
    expect roster.first_free() == if count < size { count } else { none }
    for number in -1..size + word_size { expect roster.has(number) == (0 <= number < count) }
  }
}

test "the lowest free number is the one that a search from 0 finds" (seed: u32) {
  var rng = random.new(seed)
  size = rng.between(1, 1000)
  count = if rng.chance(0.5) { size } else { rng.between(0, size) }
  var roster = Roster.new(size, count), used = List.filled_by(size, number => number < count)
  for _ in 0..300 {
    anywhere = rng.below(size)
    number = if rng.chance(0.5) { roster.first_free() else anywhere } else { anywhere }
    expect roster.has(number) == used[number]
    used[number] = not used[number]
    roster.set(number, used[number])
    expect roster.first_free() == used.find(false)
      and roster.count == used.count(is_used => is_used)
  }
}
