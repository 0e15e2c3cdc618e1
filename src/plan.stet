// A timing for each intersection, from west to east. They share a cycle, so they stay in step.
import ./timing { Choice, Cycle, Needs, Timing }

pub type Plan { pub readonly cycle: Cycle, pub readonly timings: List<Timing> }
  claim every timing in @timings { timing.cycle == @cycle }

// Returns the safe plan that's nearest to what was wished for.
pub fn Plan.nearest(needs: [Needs], cycle: Cycle, wishes: [Choice]) -> Plan {
  require wishes.size == needs.size
  claim result.cycle == cycle and result.timings.size == needs.size
  claim every i in 0..needs.size { result.timings[i].needs == needs[i] }

  var timings = List<Timing>()
  for i, wish in wishes { timings.push(Timing.nearest(needs[i], cycle, wish)) }
  Plan { cycle, timings }
}
