import random
import ./samples

test "a span's bits are the seconds in which the timing is green" (seed: u32) {
  var rng = random.new(seed)
  avenue = samples.quick_jam_avenue(edit rng)
  plans = List.filled_by(3, _ => samples.random_plan(edit rng, avenue))
  road = Road.of(avenue)
  schedule = Schedule.of(road, plans.size, lane => plans[lane])
  way = road.ways[rng.below(4)]
  turn = Turn.all[rng.below(3)]
  light = schedule.light(way, turn)
  var phase = Phase.start(schedule, max_span), now = 0
  while now < 700 {
    span = rng.between(1, phase.longest_span)
    greens = light.greens(phase)
    for second in 0..span {
      allowed = if_green(same(1), greens, bit_of(second))
      for lane, plan in plans {
        expect (allowed[lane] == 1)
          == plan.timings[0].is_green(:vehicles(way.heading, turn), now + second)
      }
    }

    phase.advance(span)
    now += span
    expect phase.earlier(now) == Phase.start(schedule, max_span)
  }
}
