// The lights of 32 plans. They're worked out for a span of seconds at a time, as a bit for each.
import ./compass { Turn }
import ./plan { Plan }
import ./road { Road, Way, way_index }
import ./rows { Row, excess, lower, minus, plus, same, width, zeros }

pub const max_span = 16

// A length of time in seconds, and a second that's counted from its start.
pub type Span = Int where 0 <= it <= max_span
pub type Second = Int where 0 <= it < max_span

// How far each plan is into its cycle.
pub type Phase {
  cycle: Row,
  now: Row,
  pub readonly longest_cycle: Size,
  // A span can't be longer than a cycle, since `greens` only looks as far as the next green.
  pub readonly longest_span: Span,
}

// The cycles and greens of up to 32 plans.
pub type Schedule { pub readonly lanes: Size, cycle: Row, lights: List<[Light; 3]> }

// Any lanes that are left over repeat the last plan, so that they add no queues.
pub fn Schedule.of(road: Road, lanes: Size, plan_in: fn(Size) -> Plan) -> Schedule {
  require 1 <= lanes <= width

  red = Light { start: zeros, seconds: zeros }
  var cycle = zeros, lights = List.filled(road.ways.size, [red; 3])
  for lane in 0..lanes {
    plan = plan_in(lane)
    end = if lane == lanes - 1 { width } else { lane + 1 }
    cycle[lane..end].fill(u16(plan.cycle))
    for i, way in road.ways {
      for turn in Turn.all {
        green = plan.timings[way.intersection].green(:vehicles(way.heading, turn))
        edit light = lights[i][Int(turn)]
        for k in lane..end {
          (light.start[k], light.seconds[k]) = (u16(green.start), u16(green.seconds))
        }
      }
    }
  }

  Schedule { lanes, cycle, lights }
}

pub fn Schedule.light(self, way: Way, turn: Turn) -> Light {
  @lights[way_index(way.intersection, way.heading)][Int(turn)]
}

pub fn Phase.start(schedule: Schedule, longest: Span) -> Phase {
  var longest_cycle: Size = 0, longest_span: Span = longest
  for cycle in schedule.cycle {
    longest_cycle = max(longest_cycle, cycle)
    longest_span = min(longest_span, cycle)
  }

  Phase { cycle: schedule.cycle, now: zeros, longest_cycle, longest_span }
}

pub fn Phase.earlier(self, seconds: Size) -> Phase {
  var now = zeros
  for k in 0..width { now[k] = u16((@now[k] - seconds).floor_mod(@cycle[k])) }
  Phase { ..self, now }
}

pub inline fn Phase.advance(edit self, span: Span) {
  // If the cycle hasn't ended, subtracting it wraps to a large number.
  later = plus(@now, same(u16(span)))
  @now = lower(later, minus(later, @cycle))
}

pub type Light { start: Row, seconds: Row }

// Returns a bit for each second of the span that starts now, which is set if the light is green.
pub inline fn Light.greens(self, phase: Phase) -> Row {
  // Before the green's start this wraps to a large number, and adding the cycle wraps it back.
  ahead = minus(phase.now, @start)
  since = lower(ahead, plus(ahead, phase.cycle))
  next = minus(phase.cycle, since)
  plus(low_bits(excess(@seconds, since)), minus(low_bits(plus(next, @seconds)), low_bits(next)))
}

const low_bit_masks: [u16; max_span + 1] = [
  0x0, 0x1, 0x3, 0x7, 0xf, 0x1f, 0x3f, 0x7f, 0xff, 0x1ff, 0x3ff, 0x7ff, 0xfff, 0x1fff, 0x3fff,
  0x7fff, 0xffff,
]

inline fn low_bits(count: Row) -> Row {
  var result = zeros
  for k in 0..width { result[k] = low_bit_masks[Int(min(count[k], max_span))] }
  result
}

pub inline fn bit_of(second: Second) -> Row { same(u16(1) << second) }

pub inline fn if_green(amount: Row, greens: Row, bit: Row) -> Row {
  var result = zeros
  for k in 0..width {
    result[k] = if greens[k] & bit[k] != 0 { amount[k] } else { 0 }
  }

  result
}
