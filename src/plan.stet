// A timing for each intersection, from west to east. They share a cycle, so they stay in step.
import ./avenue { Avenue }
import ./compass { Heading, Signal }
import ./timing { Choice, Cycle, LeftTurn, Needs, Timing, no_slot }

pub type Plan { pub readonly cycle: Cycle, pub readonly timings: List<Timing> }
  claim every timing in @timings { timing.cycle == @cycle }

// Whether each intersection has a timing that was made for it. What timing.stet and greens.stet
// prove then holds for the office's own crossing times, clearance and minimum green.
pub spec fn Plan.is_for(self, avenue: Avenue) -> Bool {
  @timings.size == avenue.intersections.size
    and every i, timing in @timings { avenue.asks_for(i, timing.needs) }
}

// Returns the safe plan that's nearest to what was wished for.
pub fn Plan.nearest(needs: [Needs], cycle: Cycle, wishes: [Choice]) -> Plan {
  require wishes.size == needs.size
  claim result.cycle == cycle and result.timings.size == needs.size
  claim every i in 0..needs.size { result.timings[i].needs == needs[i] }
  claim every i in 0..needs.size {
    result.timings[i] == Timing.nearest(needs[i], cycle, wishes[i])
  }

  var timings = List<Timing>()
  timings.reserve(wishes.size)
  for i, wish in wishes { timings.push(Timing.nearest(needs[i], cycle, wish)) }
  Plan { cycle, timings }
}

// How much later this intersection turns green than its western neighbor does, if it has one.
pub fn Plan.wave_gap(self, i: Size, heading: Heading) -> Int {
  if i == 0 { return 0 }
  signal: Signal = :vehicles(heading, :through)
  shorter_way(@timings[i].green(signal).start - @timings[i - 1].green(signal).start, @cycle)
}

// Goes forward or backward around the cycle, whichever is shorter.
pub fn shorter_way(seconds: Int, cycle: Cycle) -> Int {
  (seconds + cycle / 2).floor_mod(cycle) - cycle / 2
}

// A plan's choices in a sixth of the memory. It has to go through `Plan.nearest` to be run.
pub data PackedPlan { cycle: Cycle, choices: List<PackedChoice> }

pub type PackedChoice {
  offset: u16,
  avenue_half: u16,
  left_seconds: [u16; 4],
  goes_last: [Bool; 4],
  // Eastbound and westbound. They follow from the choices, but make plans quick to compare.
  pub readonly wave_gaps: [i16; 2],
}

spec fn stands_for(packed: PackedChoice, choice: Choice) -> Bool {
  packed.offset == choice.offset
    and packed.avenue_half == choice.avenue_half
    and every heading, left in choice.lefts {
      packed.left_seconds[heading] == left.seconds and packed.goes_last[heading] == left.goes_last
    }
}

pub fn Plan.pack(self) -> PackedPlan {
  claim result.cycle == @cycle and result.choices.size == @timings.size
  claim every i, timing in @timings { stands_for(result.choices[i], timing.choice) }
  claim never panics

  choices = List.filled_by(@timings.size, i => {
    choice = @timings[i].choice
    var left_seconds = [u16(0); 4], goes_last = [false; 4]
    for heading, left in choice.lefts {
      (left_seconds[heading], goes_last[heading]) = (u16(left.seconds), left.goes_last)
    }

    PackedChoice {
      offset: u16(choice.offset),
      avenue_half: u16(choice.avenue_half),
      left_seconds,
      goes_last,
      wave_gaps: [i16(@wave_gap(i, :eastbound)), i16(@wave_gap(i, :westbound))],
    }
  })

  PackedPlan { cycle: @cycle, choices }
}

pub fn PackedPlan.wishes(self) -> List<Choice> {
  claim result.size == @choices.size
  claim every i, packed in @choices { stands_for(packed, result[i]) }

  @choices.map(choice => {
    var lefts = [no_slot; 4]
    for heading, edit left in lefts {
      left = LeftTurn {
        seconds: choice.left_seconds[heading],
        goes_last: choice.goes_last[heading],
      }
    }

    Choice { offset: choice.offset, avenue_half: choice.avenue_half, lefts }
  })
}

pub fn PackedPlan.unpack(self, needs: [Needs]) -> Plan {
  require needs.size == @choices.size
  require every site in needs { site.tightest_cycle() <= @cycle }
  claim never panics

  Plan.nearest(needs, @cycle, @wishes())
}

// A plan unpacks to just what was packed.
pub proof fn unpacks_as_it_was(plan: Plan, needs: [Needs]) {
  require needs.size == plan.timings.size
  require every i, timing in plan.timings { timing.needs == needs[i] }
  claim plan.pack().unpack(needs) == plan
}
