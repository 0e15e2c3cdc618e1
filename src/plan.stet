// A timing for each intersection, from west to east. They share a cycle, so they stay in step.
import arrays
import ./timing { Choice, Cycle, LeftTurn, Needs, Timing }

pub type Plan { pub readonly cycle: Cycle, pub readonly timings: List<Timing> }
  claim every timing in @timings { timing.cycle == @cycle }

// Returns the safe plan that's nearest to what was wished for.
pub fn Plan.nearest(needs: [Needs], cycle: Cycle, wishes: [Choice]) -> Plan {
  require wishes.size == needs.size
  claim result.cycle == cycle and result.timings.size == needs.size
  claim every i in 0..needs.size { result.timings[i].needs == needs[i] }

  var timings = List<Timing>()
  timings.reserve(wishes.size)
  for i, wish in wishes { timings.push(Timing.nearest(needs[i], cycle, wish)) }
  Plan { cycle, timings }
}

// A plan's choices in a tenth of the memory. It has to go through `Plan.nearest` to be run.
pub data PackedPlan { cycle: Cycle, choices: List<PackedChoice> }

pub type PackedChoice {
  offset: u16,
  avenue_half: u16,
  left_seconds: [u16; 4],
  goes_last: [Bool; 4],
}

pub fn Plan.pack(self) -> PackedPlan {
  choices = @timings.map(timing => PackedChoice {
    offset: u16(timing.choice.offset),
    avenue_half: u16(timing.choice.avenue_half),
    left_seconds: arrays.map(timing.choice.lefts, left => u16(left.seconds)),
    goes_last: arrays.map(timing.choice.lefts, left => left.goes_last),
  })

  PackedPlan { cycle: @cycle, choices }
}

pub fn PackedPlan.wishes(self) -> List<Choice> {
  @choices.map(choice => Choice {
    offset: choice.offset,
    avenue_half: choice.avenue_half,
    lefts: arrays.map([0, 1, 2, 3], i => LeftTurn {
      seconds: choice.left_seconds[i],
      goes_last: choice.goes_last[i],
    }),
  })
}

pub fn PackedPlan.unpack(self, needs: [Needs]) -> Plan { Plan.nearest(needs, @cycle, @wishes()) }
