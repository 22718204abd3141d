// Which numbers are in use, and the lowest that isn't.
//
// Each number has a bit, and a tree above the words knows the lowest free number under each node.
// Node n has the children 2n and 2n + 1, and word w is node words.size + w.
part lemmas/roster

import masks

const word_size = 64

pub type Roster {
  pub readonly size: Size,
  pub readonly count: Size,
  words: List<u64>,
  // A node that has no free number under it holds `size`.
  lowest: List<u32>,
}
  claim 1 <= @size < 1 << 32 and @words.size == (@size + word_size - 1) / word_size
  claim @lowest.size == 2 * @words.size
  claim every node in 1..@lowest.size { @lowest[node] == lowest_at(node, @lowest, @words, @size) }
  claim @count == count_below(@words, @size)

spec fn is_marked(words: [u64], number: Int) -> Bool {
  0 <= number < word_size * words.size and has_bit(words[number / word_size], number % word_size)
}

// Makes a roster of the numbers 0..size, of which the first `count` are in use.
pub fn Roster.new(size: Size, count: Size) -> Roster {
  proved require 1 <= size < 1 << 32 and count <= size
  claim result.size == size and result.count == count
  claim every number in 0..size { result.has(number) == (number < count) }

  words = List.filled_by(size.ceil_div(word_size), word => bits_below(count - word * word_size))
  var lowest = List.filled(2 * words.size, u32(size))
  for node in reverse 1..2 * words.size {
    invariant every done in node..lowest.size {
      lowest[done] == lowest_at(done, lowest, words, size)
    }

    lowest[node] = lowest_at(node, lowest, words, size)
  }

  proof counts_the_first(words, count, size)
  Roster { size, count, words, lowest }
}

pub inline fn Roster.has(self, number: Int) -> Bool {
  claim result == (number < @size and is_marked(@words, number))

  proof is_full(@words, @size)

  // A full roster needn't load the word, which would slow each change of speed.
  0 <= number < @size and (@count == @size or @words[number / word_size] & bit_of(number) != 0)
}

// Its spec twin, which a `proved require` must use so that importers can release (see README.md).
pub spec fn Roster.spec_has(self, number: Int) -> Bool {
  number < @size and is_marked(@words, number)
}

// Returns the lowest number that isn't in use.
pub fn Roster.first_free(self) -> Size? {
  claim (result is none) == (@count == @size)
  claim if result is some(first) {
    first < @size and not @has(first) and every number in 0..first { @has(number) }
  }

  proof {
    is_full(@words, @size)
    holds_a_free_number(self, 1)
    prove every number in 0..Int(@lowest[1]) { is_marked(@words, number) } by {
      is_used_below_root(self, number)
    }
  }

  if @lowest[1] < @size { Int(@lowest[1]) } else { none }
}

// Takes a free number into use, or frees one that's in use.
pub fn Roster.set(edit self, number: Size, is_used: Bool) {
  proved require number < @size and @spec_has(number) != is_used
  claim @size == old @size and @count == old @count + if is_used { 1 } else { -1 }
  claim every other in 0..@size {
    @has(other) == if other == number { is_used } else { (old self).has(other) }
  }

  @words[number / word_size] ^= bit_of(number)
  proof flips_one(@words, old @words, number, @size)
  @count += if is_used { 1 } else { -1 }

  var node = @words.size + number / word_size
  while node >= 1 {
    invariant every other in 1..@lowest.size {
      other == node or @lowest[other] == lowest_at(other, @lowest, @words, @size)
    }

    decreases node

    lowest = lowest_at(node, @lowest, @words, @size)
    if lowest == @lowest[node] { break }
    @lowest[node] = lowest
    node /= 2
  }
}

// Returns what a node should hold, going by its word or its children.
inline fn lowest_at(node: Size, lowest: [u32], words: [u64], size: Size) -> u32 {
  proved require node < lowest.size and lowest.size == 2 * words.size and size < 1 << 32

  if node < words.size { return min(lowest[2 * node], lowest[2 * node + 1]) }

  // The last word may have bits to spare, which are never set and don't count as free.
  word = node - words.size
  free = ~words[word]
  u32(if free == 0 { size } else { min(word * word_size + masks.first_set_bit(free), size) })
}

inline fn bit_of(number: Size) -> u64 { u64(1) << (number % word_size) }

fn bits_below(end: Int) -> u64 {
  claim every bit in 0..word_size { has_bit(result, bit) == (bit < end) }

  if end <= 0 { return 0 }
  if end >= word_size { u64.max_value() } else { (u64(1) << end) - 1 }
}
