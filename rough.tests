// The proof says that the margin is wide enough. A much wider one would be right too, but slow.
test "a timer is too close to call only against those within one step of it" (word: u32) {
  near = too_early + 1 + word % (too_late - too_early)
  expect limit_after(near) == (near | lane_bits) + 32
}
