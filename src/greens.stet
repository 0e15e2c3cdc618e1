// The greens at one intersection, as a report shows them. Unlike a Timing, they may be in any
// order, and they may be unsafe.
import ./compass { Heading, Side, Signal, Turn, conflicts, signal_count }
import ./timing { Cycle, Green, Needs, Timing, never_green }

pub fn is_in_cycle(green: Green, cycle: Cycle) -> Bool {
  0 <= green.start < cycle and 0 <= green.seconds <= cycle
}

// How the office reads a green. One that ends before it starts runs on into the next cycle.
pub spec fn is_within(second: Int, start: Int, end: Int) -> Bool {
  if start < end { start <= second < end } else { second >= start or second < end }
}

pub type Greens {
  pub readonly needs: Needs,
  pub readonly cycle: Cycle,
  by_signal: [Green; signal_count],
}
  claim every green in @by_signal { is_in_cycle(green, @cycle) }

pub fn Greens.new(needs: Needs, cycle: Cycle, by_signal: [Green; signal_count]) -> Greens {
  require every green in by_signal { is_in_cycle(green, cycle) }
  claim result.needs == needs and result.cycle == cycle
  claim every signal: Signal { result.green(signal) == by_signal[signal.index()] }

  Greens { needs, cycle, by_signal }
}

pub fn Greens.of(timing: Timing) -> Greens {
  claim result.shows(timing)

  var by_signal = [never_green; signal_count]
  for i in 0..signal_count { by_signal[i] = timing.green(compass.signals[i]) }

  Greens { needs: timing.needs, cycle: timing.cycle, by_signal }
}

pub spec fn Greens.shows(self, timing: Timing) -> Bool {
  @needs == timing.needs
    and @cycle == timing.cycle
    and every signal: Signal { @green(signal) == timing.green(signal) }
}

pub fn Greens.green(self, signal: Signal) -> Green {
  claim is_in_cycle(result, @cycle)

  @by_signal[signal.index()]
}

pub fn Greens.is_green(self, signal: Signal, second: Size) -> Bool {
  claim never panics

  @green(signal).covers(second, @cycle)
}

pub spec fn Greens.is_safe(self) -> Bool {
  opaque

  (every a: Signal {
    every b: Signal { not @clashes(a, b) }
  }) and every signal: Signal { not @is_cut_short(signal) }
}

// Whether two signals conflict, and the second is ever green with the first or in its clearance.
pub spec fn Greens.clashes(self, a: Signal, b: Signal) -> Bool {
  opaque

  claim if result { a != b }

  conflicts(a, b) and any now: Size {
    any later: Size {
      now <= later <= now + @needs.clearance and @is_green(a, now) and @is_green(b, later)
    }
  }
}

pub spec fn Greens.is_cut_short(self, signal: Signal) -> Bool {
  seconds = @green(signal).seconds
  match signal {
    :walkers(:east | :west) => seconds < @needs.to_cross_avenue
    :walkers(:north | :south) => seconds < @needs.to_cross_street
    :vehicles(heading, turn) =>
      seconds < @needs.min_green and (seconds > 0 or @needs.uses(heading, turn))
  }
}

// Whatever the search makes is safe.
pub proof fn a_timing_is_safe(greens: Greens, timing: Timing) {
  require greens.shows(timing)
  claim greens.is_safe()

  prove every a: Signal {
    every b: Signal { not greens.clashes(a, b) }
  } by {
    no_clash(greens, timing, a, b)
  }
}

proof fn no_clash(greens: Greens, chosen: Timing, a: Signal, b: Signal) {
  require greens.shows(chosen)
  claim not greens.clashes(a, b)

  prove every now: Size {
    every later: Size {
      if conflicts(a, b) and now <= later <= now + chosen.needs.clearance {
        not (greens.is_green(a, now) and greens.is_green(b, later))
      }
    }
  } by {
    timing.conflicts_are_kept_apart(chosen, a, b, now, later)
  }
}

// Conflicting signals are never green together, and nor is one green until the other has been red
// for the whole clearance.
pub proof fn conflicts_are_kept_apart(
  greens: Greens,
  a: Signal,
  b: Signal,
  now: Size,
  later: Size,
) {
  require greens.is_safe(), conflicts(a, b), now <= later <= now + greens.needs.clearance
  claim not (greens.is_green(a, now) and greens.is_green(b, later))
}

// Each crosswalk stays green for as long as it takes to cross, in every cycle.
pub proof fn walkers_get_their_time(greens: Greens, side: Side, cycles: u32, step: Size) {
  require greens.is_safe()
  require step
    < if side is :east | :west {
      greens.needs.to_cross_avenue
    } else {
      greens.needs.to_cross_street
    }

  claim greens.is_green(
    :walkers(side),
    cycles * greens.cycle + greens.green(:walkers(side)).start + step,
  )
}

// Nobody is left at a light that never changes.
pub proof fn drivers_get_a_green(greens: Greens, heading: Heading, turn: Turn) {
  require greens.is_safe(), greens.needs.uses(heading, turn)
  claim greens.green(:vehicles(heading, turn)).seconds >= greens.needs.min_green
}
