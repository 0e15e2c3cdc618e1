// The lights at one intersection. Every Timing is safe, so the search may propose anything it
// likes.
//
// A cycle has two halves, the avenue's and then the side street's. Within a half, each heading
// takes turns with the oncoming left turn, which may go first or last:
//
//     oncoming left turn   ======
//     straight ahead                ==========================
//     crosswalk on right            ============
//     right turn                                  ============
//
// Each green is followed by the clearance, which is the yellow and all-red time.
//
// The time that's set aside for a left turn is its *slot*. All that's in a right turn's path is
// stopped during one of the other half's slots, that of the left turn that comes from its right. So
// the right turn may go then too, or go only then.
//
// Every left turn that somebody makes has a slot. One that nobody makes may have a *spare* slot, in
// which its own light stays red. That lets the right turn go with the other road's other left turn.
import ./compass { Heading, Side, Signal, Turn }

pub const max_cycle = 600

pub type Cycle = Int where 1 <= it <= max_cycle
pub type Duty = Int where 1 <= it <= max_cycle

// What every timing of an intersection has to allow for. Times are in seconds.
pub data Needs {
  clearance: Duty,
  min_green: Duty,
  to_cross_avenue: Duty,
  to_cross_street: Duty,
  is_used: [[Bool; 3]; 4],  // By heading and turn. A movement that nobody makes gets no green.
}

pub fn Needs.uses(self, heading: Heading, turn: Turn) -> Bool { @is_used[Int(heading)][Int(turn)] }

// How long it takes to cross on foot beside this traffic.
pub fn Needs.walk_beside(self, heading: Heading) -> Int {
  if heading.is_on_avenue() { @to_cross_street } else { @to_cross_avenue }
}

// Which left turns have a slot.
type Slots { by_heading: [Bool; 4] }

fn Slots.has(self, heading: Heading) -> Bool { @by_heading[Int(heading)] }

// A spare slot is only of use if there's a right turn to go in it, and a left turn to go with.
fn Needs.allows_spare_slot(self, heading: Heading) -> Bool {
  @uses(heading.opposite(), :left) and @uses(heading.after(:right), :right)
}

fn Needs.gives_slot(self, heading: Heading, wanted: Slots) -> Bool {
  @uses(heading, :left) or wanted.has(heading) and @allows_spare_slot(heading)
}

// Adds the slots that are needed, and leaves out any spare one that's of no use.
fn Needs.nearest_slots(self, wanted: Slots) -> Slots {
  Slots {
    by_heading: [
      @gives_slot(:eastbound, wanted),
      @gives_slot(:westbound, wanted),
      @gives_slot(:northbound, wanted),
      @gives_slot(:southbound, wanted),
    ],
  }
}

// A right turn that has no slot to go in needs time of its own, after the walk.
fn Needs.shortest_through(self, slots: Slots, heading: Heading) -> Int {
  if @uses(heading, :right) and not slots.has(heading.coming_from_right()) {
    return @walk_beside(heading) + @clearance + @min_green
  }

  max(@walk_beside(heading), if @uses(heading, :through) { @min_green } else { 0 })
}

// The least time for a heading and the oncoming left turn's slot.
fn Needs.shortest_pair(self, slots: Slots, heading: Heading) -> Int {
  slot = if slots.has(heading.opposite()) { @min_green + @clearance } else { 0 }
  slot + @shortest_through(slots, heading) + @clearance
}

fn Needs.shortest_half(self, slots: Slots, heading: Heading) -> Int {
  max(@shortest_pair(slots, heading), @shortest_pair(slots, heading.opposite()))
}

fn Needs.both_halves(self, slots: Slots) -> Int {
  @shortest_half(slots, :eastbound) + @shortest_half(slots, :northbound)
}

// A road has at most one spare slot, since that takes a left turn from the opposite heading.
fn Needs.slots_with_spares(self, on_avenue: Bool, on_street: Bool) -> Slots {
  @nearest_slots(Slots { by_heading: [on_avenue, on_avenue, on_street, on_street] })
}

// Returns the slots that give the shortest cycle. A spare slot may lengthen its own road's half and
// shorten the other's, so this tries one on neither road, on each and on both. The first wins a
// tie.
fn Needs.tightest_slots(self) -> Slots {
  claim every wanted: Slots { @both_halves(result) <= @both_halves(@nearest_slots(wanted)) }

  var best = @slots_with_spares(false, false), shortest = @both_halves(best)
  for (on_avenue, on_street) in [(true, false), (false, true), (true, true)] {
    slots = @slots_with_spares(on_avenue, on_street)
    cycle = @both_halves(slots)
    if cycle < shortest { (best, shortest) = (slots, cycle) }
  }

  best
}

// No Timing of this intersection has a shorter cycle, though greens in another order may.
pub fn Needs.tightest_cycle(self) -> Int { @both_halves(@tightest_slots()) }

// The longest slot for a left turn that still leaves the oncoming traffic its minimum.
fn Needs.longest_slot(self, slots: Slots, heading: Heading, half: Int) -> Int {
  half - @shortest_through(slots, heading.opposite()) - 2 * @clearance
}

// The length of a left turn's slot, and whether it comes after the oncoming traffic.
pub data LeftTurn { seconds: Int, goes_last: Bool }

pub const no_slot = LeftTurn { seconds: 0, goes_last: false }

fn LeftTurn.has_slot(self) -> Bool { @seconds > 0 }

// What the search may vary. `offset` is when the avenue's half starts, on the clock that all the
// intersections share.
pub data Choice { offset: Int, avenue_half: Int, lefts: [LeftTurn; 4] }

fn Choice.slots(self) -> Slots {
  [east, west, north, south] = @lefts
  Slots { by_heading: [east.has_slot(), west.has_slot(), north.has_slot(), south.has_slot()] }
}

fn Choice.half(self, cycle: Cycle, heading: Heading) -> Int {
  if heading.is_on_avenue() { @avenue_half } else { cycle - @avenue_half }
}

spec fn left_fits(needs: Needs, choice: Choice, heading: Heading, half: Int) -> Bool {
  left = choice.lefts[Int(heading)]
  if left.has_slot() {
    (needs.uses(heading, :left) or needs.allows_spare_slot(heading))
      and needs.min_green <= left.seconds <= needs.longest_slot(choice.slots(), heading, half)
  } else {
    not needs.uses(heading, :left) and left.seconds == 0 and not left.goes_last
  }
}

spec fn choice_fits(needs: Needs, cycle: Cycle, choice: Choice) -> Bool {
  choice.avenue_half >= needs.shortest_half(choice.slots(), :eastbound)
    and cycle - choice.avenue_half >= needs.shortest_half(choice.slots(), :northbound)
    and every heading: Heading {
      left_fits(needs, choice, heading, choice.half(cycle, heading))
    }
}

pub type Timing {
  pub readonly needs: Needs,
  pub readonly cycle: Cycle,
  pub readonly choice: Choice,
}
  claim 0 <= @choice.offset < @cycle
  claim choice_fits(@needs, @cycle, @choice)

// Returns the safe timing that's nearest to what was wished for.
pub fn Timing.nearest(needs: Needs, cycle: Cycle, wish: Choice) -> Timing {
  require needs.tightest_cycle() <= cycle
  claim result.needs == needs and result.cycle == cycle

  var slots = needs.nearest_slots(wish.slots())
  if needs.both_halves(slots) > cycle { slots = needs.tightest_slots() }
  avenue_half = wish.avenue_half.clamp(
    needs.shortest_half(slots, :eastbound),
    cycle - needs.shortest_half(slots, :northbound),
  )
  lefts = [
    nearest_left(needs, slots, wish, :eastbound, avenue_half),
    nearest_left(needs, slots, wish, :westbound, avenue_half),
    nearest_left(needs, slots, wish, :northbound, cycle - avenue_half),
    nearest_left(needs, slots, wish, :southbound, cycle - avenue_half),
  ]
  offset = wish.offset.floor_mod(cycle)
  Timing { needs, cycle, choice: Choice { offset, avenue_half, lefts } }
}

fn nearest_left(needs: Needs, slots: Slots, wish: Choice, heading: Heading, half: Int) -> LeftTurn {
  if not slots.has(heading) { return no_slot }
  left = wish.lefts[Int(heading)]
  LeftTurn {
    ..left,
    seconds: left.seconds.clamp(needs.min_green, needs.longest_slot(slots, heading, half)),
  }
}

// A green that comes once in each cycle. It may run on past the cycle's end, into the next.
pub data Green { start: Int, seconds: Int }

pub const never_green = Green { start: 0, seconds: 0 }

pub fn Green.end(self, cycle: Cycle) -> Int { (@start + @seconds - 1) % cycle + 1 }

pub fn Green.covers(self, second: Size, cycle: Cycle) -> Bool {
  (second - @start).floor_mod(cycle) < @seconds
}

// Returns when a signal is green, on the clock that all the intersections share.
pub fn Timing.green(self, signal: Signal) -> Green {
  claim 0 <= result.start < @cycle and 0 <= result.seconds < @cycle

  local = @local_green(signal)
  Green { ..local, start: (local.start + @choice.offset) % @cycle }
}

pub fn Timing.is_green(self, signal: Signal, second: Size) -> Bool {
  claim never panics

  @green(signal).covers(second, @cycle)
}

// These greens are counted from the start of the avenue's half, so only a side street's right turn
// can run on into the next cycle.
fn Timing.local_green(self, signal: Signal) -> Green {
  match signal {
    :vehicles(heading, turn) if not @needs.uses(heading, turn) => never_green
    :vehicles(heading, :left) => @left_slot(heading)
    :vehicles(heading, :through) => @through_green(heading)
    :vehicles(heading, :right) => @right_and_walk(heading).0
    :walkers(side) => @right_and_walk(side.traffic_beside()).1
  }
}

// Returns the greens of a right turn and of the crosswalk that it turns across. A signal only has
// one green in a cycle, so if the turn's two chances don't join up, it takes the longer.
fn Timing.right_and_walk(self, heading: Heading) -> (Green, Green) {
  through = @through_green(heading)
  if not @needs.uses(heading, :right) { return (never_green, through) }

  walk = Green { ..through, seconds: @needs.walk_beside(heading) }
  held = walk.seconds + @needs.clearance
  own = Green { start: through.start + held, seconds: through.seconds - held }
  other = heading.coming_from_right()
  slot = @left_slot(other)
  do_join = @choice.lefts[Int(other)].has_slot()
    and not @choice.lefts[Int(heading.opposite())].goes_last
    and not @choice.lefts[Int(other)].goes_last
  if do_join {
    return (Green { ..own, seconds: own.seconds + @needs.clearance + slot.seconds }, walk)
  }

  if slot.seconds > own.seconds { (slot, through) } else { (own, walk) }
}

fn Timing.half_start(self, heading: Heading) -> Int {
  if heading.is_on_avenue() { 0 } else { @choice.avenue_half }
}

// This is green for whichever turns go in the slot. It lasts no time if there's no slot.
fn Timing.left_slot(self, heading: Heading) -> Green {
  left = @choice.lefts[Int(heading)]
  late_start = @choice.half(@cycle, heading) - left.seconds - @needs.clearance
  Green {
    start: @half_start(heading) + if left.goes_last { late_start } else { 0 },
    seconds: left.seconds,
  }
}

fn Timing.through_green(self, heading: Heading) -> Green {
  oncoming = @choice.lefts[Int(heading.opposite())]
  taken = if oncoming.has_slot() { oncoming.seconds + @needs.clearance } else { 0 }
  Green {
    start: @half_start(heading) + if oncoming.goes_last { 0 } else { taken },
    seconds: @choice.half(@cycle, heading) - taken - @needs.clearance,
  }
}

// Conflicting signals are never green together, and nor is one green until the other has been red
// for the whole clearance.
pub proof fn conflicts_are_kept_apart(
  timing: Timing,
  a: Signal,
  b: Signal,
  now: Size,
  later: Size,
) {
  require compass.conflicts(a, b), now <= later <= now + timing.needs.clearance
  claim not (timing.is_green(a, now) and timing.is_green(b, later))

  (first, second) = (timing.local_green(a), timing.local_green(b))
  prove take_turns(first, second, timing.needs.clearance, timing.cycle)
    or take_turns(second, first, timing.needs.clearance, timing.cycle)
    or first.seconds == 0
    or second.seconds == 0
}

// Whether the second green comes after the first and before it comes round again, with the
// clearance on both sides.
spec fn take_turns(first: Green, second: Green, clearance: Int, cycle: Int) -> Bool {
  first.start + first.seconds + clearance <= second.start
    and second.start + second.seconds + clearance <= first.start + cycle
}

// A choice that's already safe is left as it is.
pub proof fn nearest_keeps_a_timing(timing: Timing) {
  claim Timing.nearest(timing.needs, timing.cycle, timing.choice) == timing
}

// A search that's refused couldn't have made a plan in the range.
pub proof fn none_is_shorter(timing: Timing) { claim timing.needs.tightest_cycle() <= timing.cycle }

spec fn may_drive(timing: Timing, heading: Heading, turn: Turn, second: Size) -> Bool {
  opaque

  timing.is_green(:vehicles(heading, turn), second)
}

spec fn green_count(timing: Timing, turn: Turn, second: Size) -> Int {
  Heading.all.count(heading => may_drive(timing, heading, turn, second))
}

// At most four movements are green together, and at most two of them go straight on.
pub proof fn few_are_green_together(timing: Timing, second: Size) {
  claim green_count(timing, :through, second) <= 2
  claim Turn.all.sum(turn => green_count(timing, turn, second)) <= 4

  prove every a: Heading {
    every b: Heading {
      every turn: Turn {
        every other: Turn {
          if compass.conflicts(:vehicles(a, turn), :vehicles(b, other)) {
            not (may_drive(timing, a, turn, second) and may_drive(timing, b, other, second))
          }
        }
      }
    }
  } by {
    conflicts_are_kept_apart(timing, :vehicles(a, turn), :vehicles(b, other), second, second)
  }
}
