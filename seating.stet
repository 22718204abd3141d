// Where each crystal sits at the bottom of the tournament.
//
// Crystal c is node size + c of a tree in which match m is between nodes 2m and 2m + 1. To fill the
// last heat, the first few crystals move down a round or more, where they meet only empty seats. So
// the matches between crystals are the same as they'd be without heats.
import ./heats { heat_size }

pub type Seating { size: Size, seats: Size, first_seat: u32 }

pub fn Seating.new(size: Size) -> Seating {
  require size >= 1

  var seating = Seating { size, seats: size.round_up(heat_size), first_seat: 0 }
  seating.first_seat = seating.seat_of(0)
  seating
}

pub fn Seating.heat_count(self) -> Size { @seats / heat_size }

pub inline fn Seating.seat_of(self, crystal: Size) -> u32 {
  var node = @size + crystal
  while node < @seats { node *= 2 }
  u32(node - @seats)
}

// Counting from crystal 0's seat and wrapping around puts the seats in the order of their crystals.
// A seat's place in that order is its rank. This returns the rank of a heat's first seat.
pub fn Seating.first_rank(self, heat: Size) -> u32 { u32.wrap(heat * heat_size - @first_seat) }

pub fn Seating.rank_of(self, seat: u32) -> u32 { seat -% @first_seat }

pub spec fn Seating.seat_at(self, rank: u32) -> u32 { rank +% @first_seat }

pub fn Seating.crystal_of(self, rank: u32) -> Size {
  var node = @seats + Int(rank +% @first_seat)
  while node >= 2 * @size { node /= 2 }
  node - @size
}
