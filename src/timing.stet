// The lights at one intersection. Every Timing is safe, so the search may propose anything it
// likes.
//
// A cycle has two halves, the avenue's and then the side street's. Within a half, each heading
// takes turns with the oncoming left turn, which may go first or last:
//
//     oncoming left turn   ======
//     straight ahead                ==========================
//     crosswalk on right            ============
//     right turn                                  ============
//
// Each green is followed by the clearance, which is the yellow and all-red time.
//
// In the other half, all that's in a right turn's path is stopped for the left turn that comes from
// its right. So it may go then too, or go only then. If nobody makes that left turn, its slot may
// still be kept, so that the right turn can go with the other road's other left.
import ./compass { Heading, Side, Signal, Turn }

pub const max_cycle = 600

pub type Cycle = Int where 1 <= it <= max_cycle
pub type Duty = Int where 1 <= it <= max_cycle

// What every timing of an intersection has to allow for. Times are in seconds.
pub data Needs {
  clearance: Duty,
  min_green: Duty,
  to_cross_avenue: Duty,
  to_cross_street: Duty,
  is_used: [[Bool; 3]; 4],  // By heading and turn. A movement that nobody makes gets no green.
}

pub fn Needs.uses(self, heading: Heading, turn: Turn) -> Bool { @is_used[Int(heading)][Int(turn)] }

// How long it takes to cross on foot beside this traffic.
pub fn Needs.walk_beside(self, heading: Heading) -> Int {
  if heading.is_on_avenue() { @to_cross_street } else { @to_cross_avenue }
}

fn Needs.shortest_through(self, heading: Heading) -> Int {
  if @uses(heading, :right) and not @uses(heading.coming_from_right(), :left) {
    return @walk_beside(heading) + @clearance + @min_green
  }

  max(@walk_beside(heading), if @uses(heading, :through) { @min_green } else { 0 })
}

// The least time in which a heading and the oncoming left turn can both be served.
fn Needs.shortest_pair(self, heading: Heading) -> Int {
  left = if @uses(heading.opposite(), :left) { @min_green + @clearance } else { 0 }
  left + @shortest_through(heading) + @clearance
}

fn Needs.shortest_half(self, heading: Heading) -> Int {
  max(@shortest_pair(heading), @shortest_pair(heading.opposite()))
}

fn Needs.both_halves(self) -> Int { @shortest_half(:eastbound) + @shortest_half(:northbound) }

// A left turn that nobody makes may have a slot, if a right turn can then go with the opposite
// left.
fn Needs.has_slot(self, heading: Heading, is_wanted: [Bool; 4]) -> Bool {
  may_have = @uses(heading.opposite(), :left) and @uses(heading.after(:right), :right)
  @uses(heading, :left) or may_have and is_wanted[Int(heading)]
}

// Counts each left turn that has a slot as used.
fn Needs.with_slots(self, is_wanted: [Bool; 4]) -> Needs {
  var result = self
  result.is_used[0][0] = @has_slot(:eastbound, is_wanted)
  result.is_used[1][0] = @has_slot(:westbound, is_wanted)
  result.is_used[2][0] = @has_slot(:northbound, is_wanted)
  result.is_used[3][0] = @has_slot(:southbound, is_wanted)
  result
}

// Returns the slots that give the shortest cycle. Each road has at most one that's optional.
fn Needs.tightest_slots(self) -> [Bool; 4] {
  claim every other: [Bool; 4] {
    @with_slots(result).both_halves() <= @with_slots(other).both_halves()
  }

  var best = [false; 4]
  for slots in [[true, true, false, false], [false, false, true, true], [true; 4]] {
    if @with_slots(slots).both_halves() < @with_slots(best).both_halves() { best = slots }
  }

  best
}

// No Timing of this intersection has a shorter cycle, though greens in another order may.
pub fn Needs.shortest_cycle(self) -> Int { @with_slots(@tightest_slots()).both_halves() }

// The longest green for a left turn that still leaves the oncoming traffic its minimum.
fn Needs.longest_left(self, heading: Heading, half: Int) -> Int {
  half - @shortest_through(heading.opposite()) - 2 * @clearance
}

pub data LeftTurn { seconds: Int, goes_last: Bool }

// What the search may vary. `offset` is when the avenue's half starts, on the clock that all the
// intersections share.
pub data Choice { offset: Int, avenue_half: Int, lefts: [LeftTurn; 4] }

fn Choice.slots(self) -> [Bool; 4] {
  [@lefts[0].seconds > 0, @lefts[1].seconds > 0, @lefts[2].seconds > 0, @lefts[3].seconds > 0]
}

fn Choice.half(self, cycle: Cycle, heading: Heading) -> Int {
  if heading.is_on_avenue() { @avenue_half } else { cycle - @avenue_half }
}

spec fn left_fits(needs: Needs, left: LeftTurn, heading: Heading, half: Int) -> Bool {
  if needs.uses(heading, :left) {
    needs.min_green <= left.seconds <= needs.longest_left(heading, half)
  } else {
    left.seconds == 0 and not left.goes_last
  }
}

spec fn choice_fits(needs: Needs, cycle: Cycle, choice: Choice) -> Bool {
  needs.shortest_half(:eastbound) <= choice.avenue_half <= cycle - needs.shortest_half(:northbound)
    and every heading: Heading {
      left_fits(needs, choice.lefts[Int(heading)], heading, choice.half(cycle, heading))
    }
}

pub type Timing {
  pub readonly needs: Needs,
  pub readonly cycle: Cycle,
  pub readonly choice: Choice,
}
  claim 0 <= @choice.offset < @cycle
  claim choice_fits(@needs.with_slots(@choice.slots()), @cycle, @choice)

// Returns the safe timing that's nearest to what was wished for.
pub fn Timing.nearest(needs: Needs, cycle: Cycle, wish: Choice) -> Timing {
  require needs.shortest_cycle() <= cycle
  claim result.needs == needs and result.cycle == cycle

  var planned = needs.with_slots(wish.slots())
  if planned.both_halves() > cycle { planned = needs.with_slots(needs.tightest_slots()) }
  avenue_half = wish.avenue_half.clamp(
    planned.shortest_half(:eastbound),
    cycle - planned.shortest_half(:northbound),
  )
  lefts = [
    nearest_left(planned, wish, :eastbound, avenue_half),
    nearest_left(planned, wish, :westbound, avenue_half),
    nearest_left(planned, wish, :northbound, cycle - avenue_half),
    nearest_left(planned, wish, :southbound, cycle - avenue_half),
  ]
  offset = wish.offset.floor_mod(cycle)
  Timing { needs, cycle, choice: Choice { offset, avenue_half, lefts } }
}

fn nearest_left(needs: Needs, wish: Choice, heading: Heading, half: Int) -> LeftTurn {
  if not needs.uses(heading, :left) { return LeftTurn { seconds: 0, goes_last: false } }
  left = wish.lefts[Int(heading)]
  LeftTurn {
    ..left,
    seconds: left.seconds.clamp(needs.min_green, needs.longest_left(heading, half)),
  }
}

// A green that comes once in each cycle. It may run on past the cycle's end, into the next.
pub data Green { start: Int, seconds: Int }

const never_green = Green { start: 0, seconds: 0 }

pub fn Green.end(self, cycle: Cycle) -> Int { (@start + @seconds - 1) % cycle + 1 }

pub fn Green.covers(self, second: Size, cycle: Cycle) -> Bool {
  (second - @start).floor_mod(cycle) < @seconds
}

// Returns when a signal is green, on the clock that all the intersections share.
pub fn Timing.green(self, signal: Signal) -> Green {
  claim 0 <= result.start < @cycle and 0 <= result.seconds < @cycle

  local = @local_green(signal)
  Green { ..local, start: (local.start + @choice.offset) % @cycle }
}

pub fn Timing.is_green(self, signal: Signal, second: Size) -> Bool {
  claim never panics

  @green(signal).covers(second, @cycle)
}

// These greens are counted from the start of the avenue's half, so only a side street's right turn
// can run on into the next cycle.
fn Timing.local_green(self, signal: Signal) -> Green {
  match signal {
    :vehicles(heading, turn) if not @needs.uses(heading, turn) => never_green
    :vehicles(heading, :left) => @left_green(heading)
    :vehicles(heading, :through) => @through_green(heading)
    :vehicles(heading, :right) => @right_and_walk(heading).0
    :walkers(side) => @right_and_walk(side.traffic_beside()).1
  }
}

// Returns the greens of a right turn and of the crosswalk that it turns across. A signal only has
// one green in a cycle, so if the turn's two chances don't join up, it takes the longer.
fn Timing.right_and_walk(self, heading: Heading) -> (Green, Green) {
  through = @through_green(heading)
  if not @needs.uses(heading, :right) { return (never_green, through) }

  walk = Green { ..through, seconds: @needs.walk_beside(heading) }
  held = walk.seconds + @needs.clearance
  own = Green { start: through.start + held, seconds: through.seconds - held }
  other = heading.coming_from_right()
  left = @left_green(other)
  do_join = left.seconds > 0
    and not @choice.lefts[Int(heading.opposite())].goes_last
    and not @choice.lefts[Int(other)].goes_last
  if do_join {
    return (Green { ..own, seconds: own.seconds + @needs.clearance + left.seconds }, walk)
  }

  if left.seconds > own.seconds { (left, through) } else { (own, walk) }
}

fn Timing.half_start(self, heading: Heading) -> Int {
  if heading.is_on_avenue() { 0 } else { @choice.avenue_half }
}

fn Timing.left_green(self, heading: Heading) -> Green {
  left = @choice.lefts[Int(heading)]
  spare = @choice.half(@cycle, heading) - left.seconds - @needs.clearance
  Green {
    start: @half_start(heading) + if left.goes_last { spare } else { 0 },
    seconds: left.seconds,
  }
}

fn Timing.through_green(self, heading: Heading) -> Green {
  oncoming = @choice.lefts[Int(heading.opposite())]
  taken = if oncoming.seconds > 0 { oncoming.seconds + @needs.clearance } else { 0 }
  Green {
    start: @half_start(heading) + if oncoming.goes_last { 0 } else { taken },
    seconds: @choice.half(@cycle, heading) - taken - @needs.clearance,
  }
}

// Conflicting signals are never green together, and nor is one green until the other has been red
// for the whole clearance.
pub proof fn conflicts_are_kept_apart(
  timing: Timing,
  a: Signal,
  b: Signal,
  now: Size,
  later: Size,
) {
  require compass.conflicts(a, b), now <= later <= now + timing.needs.clearance
  claim not (timing.is_green(a, now) and timing.is_green(b, later))

  (first, second) = (timing.local_green(a), timing.local_green(b))
  prove take_turns(first, second, timing.needs.clearance, timing.cycle)
    or take_turns(second, first, timing.needs.clearance, timing.cycle)
    or first.seconds == 0
    or second.seconds == 0
}

// Whether the second green comes after the first and before it comes round again, with the
// clearance on both sides.
spec fn take_turns(first: Green, second: Green, clearance: Int, cycle: Int) -> Bool {
  first.start + first.seconds + clearance <= second.start
    and second.start + second.seconds + clearance <= first.start + cycle
}

// Each crosswalk stays green for as long as it takes to cross, in every cycle.
pub proof fn walkers_get_their_time(timing: Timing, side: Side, cycles: u32, step: Size) {
  require step
    < if side is :east | :west {
      timing.needs.to_cross_avenue
    } else {
      timing.needs.to_cross_street
    }

  claim timing.is_green(
    :walkers(side),
    cycles * timing.cycle + timing.green(:walkers(side)).start + step,
  )
}

// A choice that's already safe is left as it is.
pub proof fn nearest_keeps_a_timing(timing: Timing) {
  claim Timing.nearest(timing.needs, timing.cycle, timing.choice) == timing
}

// A search that's refused couldn't have made a plan in the range.
pub proof fn none_is_shorter(timing: Timing) { claim timing.needs.shortest_cycle() <= timing.cycle }

// Nobody is left at a light that never changes.
pub proof fn drivers_get_a_green(timing: Timing, heading: Heading, turn: Turn) {
  require timing.needs.uses(heading, turn)
  claim timing.green(:vehicles(heading, turn)).seconds >= timing.needs.min_green
}

spec fn may_drive(timing: Timing, heading: Heading, turn: Turn, second: Size) -> Bool {
  opaque

  timing.is_green(:vehicles(heading, turn), second)
}

spec fn green_count(timing: Timing, turn: Turn, second: Size) -> Int {
  Heading.all.count(heading => may_drive(timing, heading, turn, second))
}

// At most four movements are green together, and at most two of them go straight on.
pub proof fn few_are_green_together(timing: Timing, second: Size) {
  claim green_count(timing, :through, second) <= 2
  claim Turn.all.sum(turn => green_count(timing, turn, second)) <= 4

  prove every a: Heading {
    every b: Heading {
      every turn: Turn {
        every other: Turn {
          if compass.conflicts(:vehicles(a, turn), :vehicles(b, other)) {
            not (may_drive(timing, a, turn, second) and may_drive(timing, b, other, second))
          }
        }
      }
    }
  } by {
    conflicts_are_kept_apart(timing, :vehicles(a, turn), :vehicles(b, other), second, second)
  }
}
