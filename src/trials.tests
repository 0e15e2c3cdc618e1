import random
import ./reader
import ./samples { plain_delays }

const harbor: [u8] = embed "../examples/harbor.txt"

test "plans keep their order across batches, and a batch needn't be full" {
  avenue = samples.straight_pair(100, 900, "0:02")
  trials = Trials.new(avenue, Road.of(avenue))
  plans =
    List.filled_by(2 * width + 1, i => samples.simple_plan(avenue, 40 + i, [(0, 25), (i, 25)]))
  found = trials.delays(plans.map(plan => plan.pack()))
  expect found == plain_delays(trials.road, plans)
  expect Set.of(found).size > width
  expect trials.delays([]).is_empty()
}

test "each plan of a full batch gets its own delay at the height of a real peak" {
  set_time_limit(120s)
  avenue = reader.read_avenue(harbor.utf8_lossy())
  var road = Road.of(avenue), rng = random.new(1)
  road.narrow(7 * 3600 + 50 * 60, 8 * 3600 + 10 * 60)
  plans = samples.similar_plans(edit rng, avenue, width)
  expect Trials.new(avenue, road).delays(plans.map(plan => plan.pack()))
    == plain_delays(road, plans)
}
