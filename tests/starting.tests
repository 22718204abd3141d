// Which starts are refused, and how much memory a tracker takes.
import sim
import ../frost { BadCount, BadRoom, Crystal, Tracker }
import ./helpers { crystals_of, tracker_of }

expect tracker_of([]) fails BadCount.no_crystals

expect Tracker.with_room(each(0, -1, 1 << 32, Int.max_value()), []) fails BadRoom.out_of_range
expect Tracker.with_room(2, crystals_of([(1, 1), (2, 2), (3, 3)])) fails BadRoom.too_small

test "a start that fails says why" {
  expect "{BadCount.no_crystals}" == "a tracker needs at least one crystal"
  expect Tracker.with_room(1, crystals_of([(1, 1), (2, 2)])) fails BadRoom.too_small
  expect "{BadRoom.too_small}" == "there are more crystals than there's room for"

  // This room is too small as well.
  expect Tracker.with_room(0, crystals_of([(1, 1)])) fails BadRoom.out_of_range
  expect "{BadRoom.out_of_range}" == "a tracker has room for 1 to 4294967295 crystals"
}

test "a tracker takes at most 18.75 bytes for each place of room, and 1 KB besides" {
  size = each(1, 32, 33, 1000, 65_537, 1_000_000)
  crystals = List.filled_by(size, reach => Crystal { reach, speed: 1 })
  bytes = sim.bytes_allocated(() => expect Tracker.new(crystals).leader() == size - 1)
  expect bytes <= 75 * size / 4 + 1000
  expect sim.bytes_allocated(() => expect Tracker.with_room(size, []).leader() is none) == bytes
}
