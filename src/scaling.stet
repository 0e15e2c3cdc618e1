// Stretches or shrinks greens to another cycle. What comes out may be unsafe.
import ./compass { Signal, signal_count, signals }
import ./greens { Greens, is_in_cycle }
import ./ratios { rounded_ratio }
import ./timing { Cycle, Green, never_green }

// The nearest second, with halves going up.
spec fn nearest(second: Int, from: Cycle, to: Cycle) -> Int {
  (2 * second * to + from) / (2 * from)
}

// The office's rule, in terms of the START and END that a report prints.
spec fn comes_to(was: Green, from: Cycle, now: Green, to: Cycle) -> Bool {
  (start, end) = (nearest(was.start, from, to), nearest(was.end(from), from, to))
  length = if was.start < was.end(from) { end - start } else { to - start + end }
  if was.seconds == 0 or length == 0 { return now.seconds == 0 }
  if length == to { return now.start == 0 and now.seconds == to }
  now.seconds == length
    and now.start == (if start == to { 0 } else { start })
    and now.end(to) == (if end == 0 { to } else { end })
}

pub spec fn is_scaled(was: Greens, now: Greens) -> Bool {
  now.needs == was.needs and every signal: Signal {
    comes_to(was.green(signal), was.cycle, now.green(signal), now.cycle)
  }
}

pub fn scale(greens: Greens, cycle: Cycle) -> Greens {
  claim result.cycle == cycle and is_scaled(greens, result)

  var by_signal = [never_green; signal_count]
  for i in 0..signal_count {
    invariant every done in 0..i {
      comes_to(greens.green(signals[done]), greens.cycle, by_signal[done], cycle)
    }

    by_signal[i] = scale_green(greens.green(signals[i]), greens.cycle, cycle)
  }

  Greens.new(greens.needs, cycle, by_signal)
}

// The end is counted on into the next cycle. Otherwise a green that comes to no time would look the
// same as one that comes to the whole cycle.
fn scale_green(green: Green, from: Cycle, to: Cycle) -> Green {
  require is_in_cycle(green, from)
  claim is_in_cycle(result, to) and comes_to(green, from, result, to)

  // It keeps its share of the cycle, to within a second, so a brief green never turns into a long
  // one.
  claim (result.seconds * from - green.seconds * to).abs() < from

  proof rounding(green.start, from, to)
  proof rounding(green.start + green.seconds, from, to)
  proof rounding(green.end(from), from, to)
  prove if green.seconds > 0 {
    green.start + green.seconds
      == green.end(from) + if green.start < green.end(from) { 0 } else { from }
  }

  start = rounded_ratio(green.start * to, from)
  seconds = rounded_ratio((green.start + green.seconds) * to, from) - start
  Green { start: if seconds == 0 or seconds == to { 0 } else { start % to }, seconds }
}

proof fn rounding(second: Int, from: Cycle, to: Cycle) {
  require 0 <= second <= 2 * from
  claim rounded_ratio(second * to, from) == nearest(second, from, to)
  claim nearest(second + from, from, to) == nearest(second, from, to) + to
  claim if second <= from { 0 <= nearest(second, from, to) <= to }
}

// Greens that started together still do, at any two intersections. One that's now never green, or
// never red, has no start.
pub proof fn starts_stay_together(here: Greens, a: Signal, there: Greens, b: Signal, cycle: Cycle) {
  require here.cycle == there.cycle and here.green(a).start == there.green(b).start

  claim {
    (first, second) = (scale(here, cycle).green(a), scale(there, cycle).green(b))
    if 0 < first.seconds < cycle and 0 < second.seconds < cycle { first.start == second.start }
  }
}
