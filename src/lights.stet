// The lights of 32 plans. They're worked out for a span of seconds at a time, as a bit for each.
import ./compass { Signal, Turn }
import ./plan { Plan }
import ./road { Road, Way, way_index }
import ./rows { Lane, Row, excess, lower, minus, plus, same, width, zeros }
import ./timing { Green, Timing, max_cycle }

pub const max_span = 16

// A length of time in seconds, and a second that's counted from its start.
pub type Span = Int where 0 <= it <= max_span
pub type Second = Int where 0 <= it < max_span

// How far each plan is into its cycle.
pub type Phase {
  cycle: Row,
  now: Row,
  pub readonly longest_cycle: Size,
  // A span can't be longer than a cycle, since `greens` only looks as far as the next green.
  pub readonly longest_span: Span,
}
  claim every k: Lane {
    @now[k] < @cycle[k] and @longest_span <= @cycle[k] <= max_cycle
  }

pub spec fn Phase.is_at(self, second: Int) -> Bool {
  every k: Lane { @now[k] == second.floor_mod(@cycle[k]) }
}

// The cycles and greens of up to 32 plans.
pub type Schedule { pub readonly lanes: Size, cycle: Row, lights: List<[Light; 3]> }
  claim every k: Lane { 1 <= @cycle[k] <= max_cycle }

// Any lanes that are left over repeat the last plan, so that they add no queues.
pub fn Schedule.of(road: Road, lanes: Size, plan_in: fn(Size) -> Plan) -> Schedule {
  require 1 <= lanes <= width

  // Each lane has its own plan's cycle and greens.
  claim result.lanes == lanes and result.lights.size == road.ways.size
  claim every k in 0..lanes {
    result.cycle[k] == plan_in(k).cycle and has_greens_of(result.lights, road, k, plan_in(k))
  }

  red = Light { start: zeros, seconds: zeros }
  var cycle = zeros, lights = List.filled(road.ways.size, [red; 3])
  for lane in 0..lanes {
    invariant every k in 0..if lane == lanes { width } else { lane } { 1 <= cycle[k] <= max_cycle }
    invariant every k in 0..lane {
      cycle[k] == plan_in(k).cycle and has_greens_of(lights, road, k, plan_in(k))
    }

    plan = plan_in(lane)
    end = if lane == lanes - 1 { width } else { lane + 1 }
    cycle[lane..end].fill(u16(plan.cycle))
    set_greens(edit lights, road, plan, lane, end)
  }

  Schedule { lanes, cycle, lights }
}

spec fn has_greens_of(lights: [[Light; 3]], road: Road, k: Lane, plan: Plan) -> Bool {
  every i, way in road.ways {
    lights.get(i) is some(own) and way_has_greens_of(own, way, k, plan)
  }
}

spec fn way_has_greens_of(lights: [Light; 3], way: Way, k: Lane, plan: Plan) -> Bool {
  plan.timings.get(way.intersection) is some(timing) and every turn: Turn {
    lights[Int(turn)].shows(k, timing.green(:vehicles(way.heading, turn)))
  }
}

spec fn is_same_in_lane(a: [Light; 3], b: [Light; 3], k: Lane) -> Bool {
  every turn in 0..3 {
    a[turn].start[k] == b[turn].start[k] and a[turn].seconds[k] == b[turn].seconds[k]
  }
}

fn set_greens(edit lights: [[Light; 3]], road: Road, plan: Plan, first: Lane, end: Size) {
  require end <= width, lights.size == road.ways.size
  claim every k in first..end { has_greens_of(lights, road, k, plan) }
  claim every k in 0..first {
    every i in 0..lights.size { is_same_in_lane(lights[i], (old lights)[i], k) }
  }

  for i, way in road.ways { set_way_greens(edit lights[i], way, plan, first, end) }
}

fn set_way_greens(edit lights: [Light; 3], way: Way, plan: Plan, first: Lane, end: Size) {
  require end <= width
  claim every k in first..end { way_has_greens_of(lights, way, k, plan) }
  claim every k in 0..first { is_same_in_lane(lights, old lights, k) }

  timing = plan.timings[way.intersection]
  for done, turn in Turn.all {
    invariant every k in first..end {
      every each: Turn {
        if Int(each) < done {
          lights[Int(each)].shows(k, timing.green(:vehicles(way.heading, each)))
        }
      }
    }

    lights[Int(turn)].set(first, end, timing.green(:vehicles(way.heading, turn)))
  }
}

pub fn Schedule.light(self, way: Way, turn: Turn) -> Light {
  @lights[way_index(way.intersection, way.heading)][Int(turn)]
}

pub fn Phase.start(schedule: Schedule, longest: Span) -> Phase {
  claim result.is_at(0) and result.cycle == schedule.cycle and result.longest_span <= longest

  var longest_cycle: Size = 0, longest_span: Span = longest
  for cycle in schedule.cycle {
    longest_cycle = max(longest_cycle, cycle)
    longest_span = min(longest_span, cycle)
  }

  Phase { cycle: schedule.cycle, now: zeros, longest_cycle, longest_span }
}

pub fn Phase.earlier(self, seconds: Size) -> Phase {
  claim every second: Size {
    if @is_at(second) { result.is_at(second - seconds) }
  }

  var now = zeros
  for k in 0..width { now[k] = u16((@now[k] - seconds).floor_mod(@cycle[k])) }
  Phase { ..self, now }
}

pub inline fn Phase.advance(edit self, span: Span) {
  proved require span <= @longest_span
  claim every second: Size {
    if (old self).is_at(second) { @is_at(second + span) }
  }

  // If the cycle hasn't ended, subtracting it wraps to a large number.
  later = plus(@now, same(u16(span)))
  @now = lower(later, minus(later, @cycle))
}

pub type Light { start: Row, seconds: Row }

spec fn Light.shows(self, k: Lane, green: Green) -> Bool {
  @start[k] == green.start and @seconds[k] == green.seconds
}

fn Light.set(edit self, first: Lane, end: Size, green: Green) {
  require end <= width
  claim every k in first..end { @shows(k, green) }
  claim every k in 0..first {
    @start[k] == (old @start)[k] and @seconds[k] == (old @seconds)[k]
  }

  for k in first..end {
    (@start[k], @seconds[k]) = (u16(green.start), u16(green.seconds))
  }
}

// A lane's light is green in just the seconds in which its timing says so.
pub proof fn bits_follow_the_timing(
  light: Light,
  phase: Phase,
  k: Lane,
  timing: Timing,
  signal: Signal,
  now: u32,
  second: Second,
) {
  require light.shows(k, timing.green(signal)), phase.cycle[k] == timing.cycle
  require phase.is_at(now), second < phase.longest_span
  claim (light.greens(phase)[k] & bit_of(second)[k] != 0) == timing.is_green(signal, now + second)

  // The phase is a whole number of cycles behind the clock.
  start = timing.green(signal).start
  prove (Int(phase.now[k]) + second - start).floor_mod(timing.cycle)
    == (Int(now) + second - start).floor_mod(timing.cycle)
}

// Returns a bit for each second of the span that starts now, which is set if the light is green.
pub inline fn Light.greens(self, phase: Phase) -> Row {
  claim every k: Lane {
    every second in 0..phase.longest_span {
      if @start[k] < phase.cycle[k] and @seconds[k] < phase.cycle[k] {
        (result[k] & (u16(1) << second) != 0)
          == ((Int(phase.now[k]) + second - @start[k]).floor_mod(phase.cycle[k]) < @seconds[k])
      }
    }
  } by {
    gone = (Int(phase.now[k]) - @start[k]).floor_mod(phase.cycle[k])
    two_runs_of_bits(
      max(@seconds[k] - gone, 0),
      phase.cycle[k] - gone,
      phase.cycle[k] - gone + @seconds[k],
      second,
    )
  }

  // Before the green's start this wraps to a large number, and adding the cycle wraps it back.
  ahead = minus(phase.now, @start)
  since = lower(ahead, plus(ahead, phase.cycle))
  next = minus(phase.cycle, since)
  plus(low_bits(excess(@seconds, since)), minus(low_bits(plus(next, @seconds)), low_bits(next)))
}

const low_bit_masks: [u16; max_span + 1] = [
  0x0, 0x1, 0x3, 0x7, 0xf, 0x1f, 0x3f, 0x7f, 0xff, 0x1ff, 0x3ff, 0x7ff, 0xfff, 0x1fff, 0x3fff,
  0x7fff, 0xffff,
]

spec fn mask(count: Size) -> u16 {
  opaque

  low_bit_masks[min(count, max_span)]
}

proof fn two_runs_of_bits(end: Size, next: Size, next_end: Size, second: Second) {
  require end <= next <= next_end
  claim ((mask(end) +% (mask(next_end) -% mask(next))) & (u16(1) << second) != 0)
    == (second < end or next <= second < next_end)
}

inline fn low_bits(count: Row) -> Row {
  claim every k: Lane { result[k] == mask(count[k]) }

  var result = zeros
  for k in 0..width { result[k] = low_bit_masks[Int(min(count[k], max_span))] }
  result
}

pub inline fn bit_of(second: Second) -> Row { same(u16(1) << second) }

pub inline fn if_green(amount: Row, greens: Row, bit: Row) -> Row {
  claim every k: Lane {
    result[k] == if greens[k] & bit[k] != 0 { amount[k] } else { 0 }
  }

  var result = zeros
  for k in 0..width {
    result[k] = if greens[k] & bit[k] != 0 { amount[k] } else { 0 }
  }

  result
}
