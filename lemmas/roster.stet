// Why the root of a roster's tree holds the lowest free number, and why its count is right.
part of roster

spec fn count_below(words: [u64], end: Int) -> Int {
  range_list(0, end).count(number => is_marked(words, number))
}

proof fn counts_the_first(words: [u64], count: Int, end: Int) {
  require count >= 0, end >= 0
  require every number in 0..end { is_marked(words, number) == (number < count) }
  decreases end
  claim count_below(words, end) == min(count, end)

  if end > 0 { counts_the_first(words, count, end - 1) }
}

proof fn is_full(words: [u64], end: Int) {
  require end >= 0
  decreases end
  claim count_below(words, end) <= end
  claim (count_below(words, end) == end) == every number in 0..end { is_marked(words, number) }

  if end > 0 { is_full(words, end - 1) }
}

proof fn flips_one(words: [u64], before: [u64], number: Size, end: Int) {
  require number < end <= word_size * before.size
  require words
    == before.with_item_at(number / word_size, before[number / word_size] ^ bit_of(number))
  claim every other in 0..end {
    is_marked(words, other) == (is_marked(before, other) != (other == number))
  }

  claim count_below(words, end)
    == count_below(before, end) + if is_marked(before, number) { -1 } else { 1 }

  count_differs_at(
    range_list(0, end),
    number,
    each => is_marked(words, each),
    each => is_marked(before, each),
  )
}

proof fn holds_a_free_number(roster: Roster, node: Int) {
  require 1 <= node < roster.lowest.size
  decreases roster.lowest.size - node

  spec lowest = roster.lowest[node]
  claim lowest == roster.size or (lowest < roster.size and not is_marked(roster.words, lowest))

  if node < roster.words.size {
    holds_a_free_number(roster, 2 * node)
    holds_a_free_number(roster, 2 * node + 1)
  }
}

proof fn root_is_no_higher(roster: Roster, node: Int) {
  require 1 <= node < roster.lowest.size
  decreases node
  claim roster.lowest[1] <= roster.lowest[node]

  if node > 1 { root_is_no_higher(roster, node / 2) }
}

proof fn is_used_below_root(roster: Roster, number: Int) {
  require 0 <= number < min(Int(roster.lowest[1]), roster.size)
  claim is_marked(roster.words, number)

  root_is_no_higher(roster, roster.words.size + number / word_size)
}
