import random
import ./plan { Plan }
import ./reader
import ./rows { width }
import ./samples
import ./traffic

fn lane_delays(road: Road, plans: [Plan]) -> List<Int> {
  delays(road, Schedule.of(road, plans.size, lane => plans[lane]))
}

fn plain_delays(road: Road, plans: [Plan]) -> List<Int> {
  plans.map(plan => traffic.run(road, plan, (_, _) => {}).delay())
}

test "each lane gets the delay of a plain run" (seed: u32) {
  set_time_limit(120s)
  var rng = random.new(seed)
  avenue = samples.random_avenue(edit rng)
  road = Road.of(avenue)
  plans = List.filled_by(3, _ => samples.random_plan(edit rng, avenue))
  expect lane_delays(road, plans) == plain_delays(road, plans)
}

test "each lane gets the delay of a plain run, as queues come and go" (seed: u32) {
  set_time_limit(120s)
  var rng = random.new(seed)
  avenue = samples.random_peak(edit rng)
  road = Road.of(avenue)
  plans = List.filled_by(1 + rng.below(3), _ => samples.random_plan(edit rng, avenue))
  expect lane_delays(road, plans) == plain_delays(road, plans)
}

test "every lane of a full batch gets the delay of a plain run" (seed: u32, are_similar: Bool) {
  set_time_limit(120s)
  var rng = random.new(seed)
  avenue = samples.uneven_avenue(edit rng)
  road = Road.of(avenue)
  plans = if are_similar {
    samples.similar_plans(edit rng, avenue, width)
  } else {
    List.filled_by(width, _ => samples.random_plan(edit rng, avenue))
  }

  expect lane_delays(road, plans) == plain_delays(road, plans)
}

// A plan that's alone has the most skipped. Then one odd plan has to be noticed among its copies.
test "a plan's delay doesn't depend on its lane or its company" (seed: u32) {
  set_time_limit(120s)
  var rng = random.new(seed)
  avenue = samples.uneven_avenue(edit rng)
  road = Road.of(avenue)
  plans = samples.similar_plans(edit rng, avenue, 1) + [samples.random_plan(edit rng, avenue)]
  expected = plain_delays(road, plans)
  expect plans.flat_map(plan => lane_delays(road, [plan])) == expected

  odd_lane = rng.below(width)
  chosen = List.filled_by(width, lane => if lane == odd_lane { 1 } else { 0 })
  expect lane_delays(road, chosen.map(i => plans[i])) == chosen.map(i => expected[i])
}

test "a jam in just one lane is noticed, whichever lane that is" {
  set_time_limit(120s)
  avenue = samples.straight_pair(150, 900, "0:05")
  road = Road.of(avenue)
  calm = samples.simple_plan(avenue, 60, [(0, 46), (15, 46)])
  jammed = samples.simple_plan(avenue, 60, [(0, 46), (15, 14)])
  expected = plain_delays(road, [calm, jammed])
  expect expected[1] > 10 * expected[0]
  for odd_lane in 0..width {
    plans = List.filled_by(width, lane => if lane == odd_lane { jammed } else { calm })
    expect lane_delays(road, plans)
      == List.filled_by(width, lane => expected[if lane == odd_lane { 1 } else { 0 }])
  }
}

// At 26 km/h a cell only just keeps up its full flow, and those of a squeezed block don't.
test "a side street may have more room than the block that it feeds" {
  avenue = reader.read_avenue("""
    speed 26
    lanes 1
    times 0:00 0:04
    intersection First
      crossing avenue 10 street 10
      eastbound none
      westbound
      northbound right 100 arrivals 300
      southbound none
    block {each(30..70)}
    intersection Second
      crossing avenue 10 street 10
      eastbound bay 20
      westbound none
      northbound none
      southbound none
    """)
  road = Road.of(avenue)
  plans = [samples.simple_plan(avenue, 60, [(0, 20), (30, 40)])]
  expect lane_delays(road, plans) == plain_delays(road, plans)
}
