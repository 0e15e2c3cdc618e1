// Stretches or shrinks greens to another cycle. What comes out may be unsafe.
import ./compass { signal_count, signals }
import ./greens { Greens }
import ./road { rounded_ratio }
import ./timing { Cycle, Green }

pub fn scale(greens: Greens, cycle: Cycle) -> Greens {
  var by_signal = [Green { start: 0, seconds: 0 }; signal_count]
  for i in 0..signal_count {
    by_signal[i] = scale_green(greens.green(signals[i]), greens.cycle, cycle)
  }

  Greens.new(greens.needs, cycle, by_signal)
}

// The end is counted on into the next cycle. Otherwise a green that comes to no time would look the
// same as one that comes to the whole cycle.
fn scale_green(green: Green, from: Cycle, to: Cycle) -> Green {
  start = rounded_ratio(green.start * to, from)
  seconds = rounded_ratio((green.start + green.seconds) * to, from) - start
  Green { start: if seconds == 0 or seconds == to { 0 } else { start % to }, seconds }
}
