import random
import ./plan { Plan }
import ./reader
import ./samples
import ./traffic

fn lane_delays(road: Road, plans: [Plan]) -> List<Int> {
  delays(road, Schedule.of(road, plans.size, lane => plans[lane]))
}

fn plain_delays(road: Road, plans: [Plan]) -> List<Int> {
  plans.map(plan => traffic.run(road, plan, (_, _) => {}).delay())
}

test "each lane gets the delay of a plain run" (seed: u32) {
  set_time_limit(120s)
  var rng = random.new(seed)
  avenue = samples.random_avenue(edit rng)
  road = Road.of(avenue)
  plans = List.filled_by(3, _ => samples.random_plan(edit rng, avenue))
  expect lane_delays(road, plans) == plain_delays(road, plans)
}

test "each lane gets the delay of a plain run, as queues come and go" (seed: u32) {
  set_time_limit(120s)
  var rng = random.new(seed)
  avenue = samples.random_peak(edit rng)
  road = Road.of(avenue)
  plans = List.filled_by(1 + rng.below(3), _ => samples.random_plan(edit rng, avenue))
  expect lane_delays(road, plans) == plain_delays(road, plans)
}

// At 26 km/h a cell only just keeps up its full flow, and those of a squeezed block don't.
test "a side street may have more room than the block that it feeds" {
  avenue = reader.read_avenue("""
    speed 26
    lanes 1
    times 0:00 0:04
    intersection First
      crossing avenue 10 street 10
      eastbound none
      westbound
      northbound right 100 arrivals 300
      southbound none
    block {each(30..70)}
    intersection Second
      crossing avenue 10 street 10
      eastbound bay 20
      westbound none
      northbound none
      southbound none
    """)
  road = Road.of(avenue)
  plans = [samples.simple_plan(avenue, 60, [(0, 20), (30, 40)])]
  expect lane_delays(road, plans) == plain_delays(road, plans)
}
