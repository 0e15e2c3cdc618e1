import random
import ./samples
import ./traffic

fn plain_delays(road: Road, plans: [Plan]) -> List<Int> {
  plans.map(plan => traffic.run(road, plan, (_, _) => {}).delay())
}

test "each lane gets the delay of a plain run" (seed: u32) {
  set_time_limit(120s)
  var rng = random.new(seed)
  avenue = samples.random_avenue(edit rng)
  road = Road.of(avenue)
  plans = List.filled_by(3, _ => samples.random_plan(edit rng, avenue))
  expect delays(road, plans) == plain_delays(road, plans)
}

test "each lane gets the delay of a plain run, as queues come and go" (seed: u32) {
  set_time_limit(120s)
  var rng = random.new(seed)
  avenue = samples.random_peak(edit rng)
  road = Road.of(avenue)
  plans = List.filled_by(1 + rng.below(3), _ => samples.random_plan(edit rng, avenue))
  expect delays(road, plans) == plain_delays(road, plans)
}
