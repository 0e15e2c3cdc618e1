// Finds the delays of many plans, in batches on all the cores.
import parallel
import ./avenue { Avenue }
import ./batch
import ./guess { Loads }
import ./lights { Schedule }
import ./plan { PackedPlan }
import ./road { Road }
import ./rows { width }
import ./strain { strain }
import ./timing { Needs }

pub type Trials {
  pub readonly road: Road,
  pub readonly needs: List<Needs>,
  pub readonly loads: Loads,
}

pub fn Trials.new(avenue: Avenue, road: Road) -> Trials {
  Trials { road, needs: avenue.all_needs(), loads: Loads.of(avenue, road) }
}

pub fn Trials.delays(self, plans: [PackedPlan]) -> List<Int> {
  strains = parallel.map(plans, plan => strain(@road, @loads, plan.unpack(@needs)))
  order = List.filled_by(plans.size, i => i).sorted_by(i => strains[i])

  // The most strained take the longest, so they start first. They're also in the batch that isn't
  // full, where they slow down the fewest others.
  batches = order.chunks(width).list().reversed()
  found = parallel.map(batches, chosen => {
    batch.delays(@road, Schedule.of(@road, chosen.size, lane => plans[chosen[lane]].unpack(@needs)))
  })

  var delays = List.filled(plans.size, 0)
  for n, chosen in batches {
    for lane, i in chosen { delays[i] = found[n][lane] }
  }

  delays
}
