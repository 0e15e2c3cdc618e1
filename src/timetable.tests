import random
import ./compass
import ./samples

test "a plan's timetable is green in just the seconds that the plan is" (seed: u32) {
  var rng = random.new(seed)
  plan = samples.random_plan(edit rng, samples.quick_jam_avenue(edit rng))
  for i, site in Timetable.of(plan).sites {
    for signal in compass.signals {
      for second in 0..=plan.cycle {
        expect site.is_green(signal, second) == plan.timings[i].is_green(signal, second)
      }
    }
  }
}
