import random
import ./samples

test "a green is shown on the shared clock, and may run past the cycle's end" {
  avenue = samples.straight_pair(200, 600, "0:10")
  plan = samples.simple_plan(avenue, 60, [(0, 34), (50, 14)])
  expect timings(avenue, Timetable.of(plan)).lines()[4..] == [
    "Intersection  Approach    Left  Through     Right  Crosswalk   Walk",
    "First         eastbound   -     0-30 (30)   -      south side  0-30 (30)",
    "              westbound   -     0-30 (30)   -      north side  0-30 (30)",
    "              northbound  -     -           -      east side   34-56 (22)",
    "              southbound  -     -           -      west side   34-56 (22)",
    "Second        eastbound   -     50-60 (10)  -      south side  50-60 (10)",
    "              westbound   -     -           -      north side  50-60 (10)",
    "              northbound  -     -           -      east side   4-46 (42)",
    "              southbound  -     -           -      west side   4-46 (42)",
  ]

  late = samples.simple_plan(avenue, 60, [(45, 34), (0, 34)])
  expect green_text(Greens.of(late.timings[0]), :vehicles(:eastbound, :through)) == "45-15 (30)"
}

test "the printed greens are the seconds in which the lights are green" (seed: u32) {
  var rng = random.new(seed)
  plan = samples.random_plan(edit rng, samples.quick_jam_avenue(edit rng))
  for signal in compass.signals {
    (before, after) = green_text(Greens.of(plan.timings[0]), signal).cut(' ').0.cut('-')
    start = before.to_int() else 0  // A dash alone means that it's never green.
    end = (after else "").to_int() else 0
    for second in 0..plan.cycle {
      is_printed = if start <= end {
        start <= second < end
      } else {
        second >= start or second < end
      }

      expect is_printed == plan.timings[0].is_green(signal, second)
    }
  }
}

test tenths {
  0, 7           => "0.0"
  149, 100       => "1.5"
  1_999_995, 100 => "20,000.0"
}

test "a change is the printed after less the printed before" {
  hundredth = vehicle_hour / 100
  expect change(14 * hundredth, 15 * hundredth) == "+0.1"
  expect change(15 * hundredth, 24 * hundredth) == "0.0"
  expect change(24 * hundredth, 15 * hundredth) == "0.0"
  expect change(25 * hundredth, 0) == "-0.3"
  expect change(1200 * vehicle_hour, vehicle_hour) == "-1,199.0"
}
