import ./samples
import ./traffic

test "plans keep their order across batches, and a batch needn't be full" {
  avenue = samples.straight_pair(100, 900, "0:02")
  trials = Trials.new(avenue, Road.of(avenue))
  plans =
    List.filled_by(2 * width + 1, i => samples.simple_plan(avenue, 40 + i, [(0, 25), (i, 25)]))
  found = trials.delays(plans.map(plan => plan.pack()))
  expect found == plans.map(plan => traffic.run(trials.road, plan, (_, _) => {}).delay())
  expect Set.of(found).size > width
  expect trials.delays([]).is_empty()
}
