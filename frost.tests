// The tracker's tests are in tests/, with a file for each rule. These are the helpers that they
// need for its private fields, which only this file can reach.
import ./heats { Heat, heat_size }
import ./rough
import ./timers

pub fn waiting_count(tracker: Tracker) -> Size { tracker.waiting.size }

pub fn set_overtakings(edit tracker: Tracker, count: Int) { tracker.overtakings = count }

// Empties a copy of the queue, and returns every timer by its match's node in the whole tree. The
// times are reduced here, since a tournament doesn't keep them in lowest terms.
pub fn pending_timers(tracker: Tracker) -> Map<Int, Instant> {
  tree = tracker.tournament
  var queue = copy tree.bracket.timers, pending = Map<Int, Instant>()
  while timers.will_fire(queue.first()) {
    node = Int(timers.node_of(queue.first()))
    if node < tree.heats.size {
      sides = (tree.bracket.winner(2 * node), tree.bracket.winner(2 * node + 1))
      time = tips.crossing(sides.0, sides.1).time() else panic("it's after max_tick")
      expect queue.first() == timer_at(time, node) and not pending.has(node)
      pending[node] = instant.lowest_terms(time)
      queue.put(node, timers.unset)
      queue.settle(node)
    } else {
      earliest = add_timers(edit pending, tree.heats[node - tree.heats.size], node)
      expect queue.first() == earliest.map(time => timer_at(time, node))
      queue.put_leaf(node, timers.unset)
      queue.settle_to(node / 2, node)
    }
  }

  pending
}

fn timer_at(time: Instant, node: Int) -> timers.Timer {
  timers.timer_for(time.numerator, time.denominator, node)
}

// Adds the timers of the heat at a node, and returns the earliest.
fn add_timers(edit pending: Map<Int, Instant>, heat: Heat, node: Int) -> Instant? {
  var earliest: Instant? = none
  for inner in 1..heat_size {
    if heat.matches[inner] >= rough.no_timer { continue }
    time = heat.crossing(inner).time() else continue
    expect (F64(F32.from_bits(heat.matches[inner])) / time.to_float() - 1.0).abs() < 0.000005
    pending[((node - 1) << (inner.bit_width() - 1)) + inner] = instant.lowest_terms(time)
    if time.is_before(earliest else time) or earliest is none { earliest = time }
  }

  earliest
}
