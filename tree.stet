// Words for claims about a tree in a flat array, where node n has the children 2n and 2n + 1.

// True if `low` is `high`, or is somewhere below it.
pub spec fn is_under(low: Int, high: Int) -> Bool {
  decreases max(low, 0)

  high >= 1 and low >= high and (low == high or is_under(low / 2, high))
}

// What's under a node is under its parent.
pub proof fn climb(low: Int, high: Int) {
  require is_under(low, high), high > 1
  decreases low
  claim is_under(low, high / 2)

  if low > high { climb(low / 2, high) }
}

// Two nodes that have the same one under them are on one path.
pub proof fn one_path(low: Int, a: Int, b: Int) {
  require is_under(low, a), is_under(low, b), a >= b
  decreases low
  claim is_under(a, b)

  if low > a { one_path(low / 2, a, b) }
}

pub proof fn on_one_side(low: Int, node: Int) {
  claim not (is_under(low, 2 * node) and is_under(low, 2 * node + 1))
}

pub spec fn other_side(node: Int) -> Int {
  if node % 2 == 0 { node + 1 } else { node - 1 }
}
