// Where each crystal sits at the bottom of the tournament.
//
// Crystal c is node size + c of a tree in which match m is between nodes 2m and 2m + 1. To fill the
// last heat, the first few crystals move down a round or more, where they meet only empty seats. So
// the matches between crystals are the same as they'd be without heats.
//
// Here a crystal is any number that there's room for. Its seat is taken even while it isn't alive.
import ./heats { heat_size }

pub type Seating { pub readonly size: Size, pub readonly seats: Size, first_seat: u32 }
  claim 1 <= @size < 1 << 32 and @seats % heat_size == 0 and @size <= @seats < @size + heat_size
  claim @first_seat == moved_down(@size, @seats) - @seats

// Where a node ends up, once it has moved down to the seats.
spec fn moved_down(node: Int, seats: Int) -> Int {
  if node >= seats { return node }
  if 2 * node >= seats { return 2 * node }
  if 4 * node >= seats { return 4 * node }
  if 8 * node >= seats { return 8 * node }
  if 16 * node >= seats { 16 * node } else { 32 * node }
}

// The node that a seat's node has come down from.
spec fn moved_up(node: Int, size: Int) -> Int {
  if node < 2 * size { return node }
  if node < 4 * size { return node / 2 }
  if node < 8 * size { return node / 4 }
  if node < 16 * size { return node / 8 }
  if node < 32 * size { node / 16 } else { node / 32 }
}

pub spec fn Seating.place(self, crystal: Int) -> u32 {
  opaque

  require 0 <= crystal < @size
  claim result < @seats

  u32(moved_down(@size + crystal, @seats) - @seats)
}

// The crystal that sits in a seat, or else next to it.
pub spec fn Seating.occupant(self, seat: Int) -> Int {
  opaque

  claim if 0 <= seat < @seats { 0 <= result < @size }

  moved_up(@seats + seat, @size) - @size
}

pub spec fn Seating.is_taken(self, seat: Int) -> Bool {
  0 <= seat < @seats and @place(@occupant(seat)) == seat
}

pub fn Seating.new(size: Size) -> Seating {
  proved require 1 <= size < 1 << 32
  claim result.size == size

  seats = size.round_up(heat_size)
  Seating { size, seats, first_seat: seat_below(size, seats) }
}

pub fn Seating.heat_count(self) -> Size { @seats / heat_size }

// Its spec twin, which a `proved require` must use so that importers can release (see README.md).
pub inline spec fn Seating.spec_heat_count(self) -> Size { @seats / heat_size }

pub inline fn Seating.seat_of(self, crystal: Size) -> u32 {
  proved require crystal < @size
  claim result == @place(crystal)

  seat_below(@size + crystal, @seats)
}

inline fn seat_below(start: Int, seats: Size) -> u32 {
  proved require 1 <= start < 2 * seats and seats <= min(heat_size * start, 1 << 32)
  claim result == moved_down(start, seats) - seats

  var node = start
  while node < seats {
    decreases 2 * seats - node

    node *= 2
  }

  u32(node - seats)
}

// Counting from crystal 0's seat and wrapping around puts the seats in the order of their crystals.
// A seat's place in that order is its rank. This returns the rank of a heat's first seat.
pub fn Seating.first_rank(self, heat: Size) -> u32 { u32.wrap(heat * heat_size - @first_seat) }

// Its spec twin, which a `proved require` must use so that importers can release (see README.md).
pub spec fn Seating.spec_first_rank(self, heat: Size) -> u32 {
  u32.wrap(heat * heat_size - @first_seat)
}

pub fn Seating.rank_of(self, seat: u32) -> u32 { seat -% @first_seat }

pub spec fn Seating.seat_at(self, rank: u32) -> u32 { rank +% @first_seat }

pub fn Seating.crystal_of(self, rank: u32) -> Size {
  proved require @seat_at(rank) < @seats
  claim result == @occupant(@seat_at(rank))

  var node = @seats + Int(rank +% @first_seat)
  while node >= 2 * @size {
    invariant moved_up(node, @size) == moved_up(@seats + @seat_at(rank), @size)
    decreases node

    node /= 2
  }

  node - @size
}

// Each crystal has a seat of its own.
pub proof fn has_own_seat(seating: Seating, crystal: Int) {
  require 0 <= crystal < seating.size
  claim seating.occupant(seating.place(crystal)) == crystal
}

pub proof fn zero_ranks_first(seating: Seating) { claim seating.rank_of(seating.place(0)) == 0 }
