import random
import ./plan { Plan }
import ./samples
import ./traffic

fn lane_delays(road: Road, plans: [Plan]) -> List<Int> {
  delays(road, Schedule.of(road, plans.size, lane => plans[lane]))
}

fn plain_delays(road: Road, plans: [Plan]) -> List<Int> {
  plans.map(plan => traffic.run(road, plan, (_, _) => {}).delay())
}

test "each lane gets the delay of a plain run" (seed: u32) {
  set_time_limit(120s)
  var rng = random.new(seed)
  avenue = samples.random_avenue(edit rng)
  road = Road.of(avenue)
  plans = List.filled_by(3, _ => samples.random_plan(edit rng, avenue))
  expect lane_delays(road, plans) == plain_delays(road, plans)
}

test "each lane gets the delay of a plain run, as queues come and go" (seed: u32) {
  set_time_limit(120s)
  var rng = random.new(seed)
  avenue = samples.random_peak(edit rng)
  road = Road.of(avenue)
  plans = List.filled_by(1 + rng.below(3), _ => samples.random_plan(edit rng, avenue))
  expect lane_delays(road, plans) == plain_delays(road, plans)
}
