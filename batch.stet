// Changes of speed that are waiting to be made together, in the order that they were asked for.
import masks
import ./tips { TipSpeed }

pub const batch_size = 64

pub type Batch {
  pub readonly seats: [u32; batch_size],
  pub readonly speeds: [TipSpeed; batch_size],
  pub readonly size: Size where it <= batch_size,
}

pub const empty = Batch { seats: [0; batch_size], speeds: [0; batch_size], size: 0 }

// The speed that a seat has after the first `count` changes, if it had this one before.
pub spec fn Batch.speed_after(self, count: Int, seat: u32, speed: TipSpeed) -> TipSpeed {
  require 0 <= count <= batch_size
  decreases count

  if count == 0 { return speed }
  if @seats[count - 1] == seat { @speeds[count - 1] } else { @speed_after(count - 1, seat, speed) }
}

pub inline fn Batch.add(edit self, seat: u32, speed: TipSpeed) {
  proved require @size < batch_size
  claim every other: u32, before: TipSpeed {
    @speed_after(@size, other, before)
      == if other == seat { speed } else { (old self).speed_after(old @size, other, before) }
  }

  @seats[@size] = seat
  @speeds[@size] = speed
  @size += 1
}

pub inline fn Batch.clear(edit self) { @size = 0 }

// Returns the last speed that a seat was given, if it has a change waiting.
pub fn Batch.speed_of(self, seat: u32) -> TipSpeed? {
  claim every speed: TipSpeed { (result else speed) == @speed_after(@size, seat, speed) }

  changes = @changes_to(seat)
  prove every speed: TipSpeed {
    @speed_after(@size, seat, speed) == @speed_after(changes.bit_width(), seat, speed)
  } by {
    skips_others(self, changes.bit_width(), @size, seat, speed)
  }

  if changes == 0 { none } else { @speeds[changes.bit_width() - 1] }
}

// Returns a bit for the position of each change to a seat.
simd fn Batch.changes_to(self, seat: u32) -> u64 {
  claim every i in 0..batch_size { has_bit(result, i) == (i < @size and @seats[i] == seat) }

  if @size == 0 { return 0 }
  matching = masks.bitmask_x64(i => @seats[i] == seat)
  matching & (u64.max_value() >> (batch_size - @size))
}

// Changes to other seats make no difference.
pub proof fn skips_others(changes: Batch, from: Int, to: Int, seat: u32, speed: TipSpeed) {
  require 0 <= from <= to <= batch_size, every i in from..to { changes.seats[i] != seat }
  claim changes.speed_after(to, seat, speed) == changes.speed_after(from, seat, speed)
}
