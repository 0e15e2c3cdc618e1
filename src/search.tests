import ./compass { Heading }
import ./samples { plain_delay }

fn finished(avenue: Avenue, effort: Effort) -> Search {
  var search = Search.start(avenue, Road.of(avenue), effort)
  while not search.is_done() { search.improve() }
  search
}

test "the search gives the only traffic all the green that it can, and a green wave" {
  set_time_limit(120s)
  var avenue = samples.straight_pair(100, 900, "0:03")
  avenue.settings.longest_cycle = 40
  search = finished(avenue, Effort { rounds: 12, plans_per_round: 32, seed: 1 })
  road = Road.of(avenue)
  by_hand = samples.simple_plan(avenue, 40, [(0, 26), (10, 26)])
  expect search.best().delay <= plain_delay(road, by_hand)
  expect search.best_plan().timings[0].choice.avenue_half == 26
  expect search.best_plan().wave_gap(1, :eastbound) == 10
}

test "every survivor is a plan for this avenue, and the best has its true delay" (seed: u32) {
  set_time_limit(120s)
  var rng = random.new(seed)
  avenue = samples.quick_jam_avenue(edit rng)
  search = finished(avenue, Effort { rounds: 2, plans_per_round: 20, seed })
  for scored in search.survivors {
    plan = scored.plan.unpack(search.trials.needs)
    expect plan.timings.map(timing => timing.needs) == avenue.all_needs()
    expect plan.pack() == scored.plan
    expect avenue.settings.shortest_cycle <= scored.plan.cycle <= avenue.settings.longest_cycle
  }

  expect search.best().delay == plain_delay(Road.of(avenue), search.best_plan())
}

test "a plan that's too much like a better one is passed over" {
  avenue = samples.straight_pair(100, 900, "0:03")
  field = [(7, 11), (5, 10), (9, 30), (9, 45)].map(((delay, offset)) => {
    Scored { plan: samples.simple_plan(avenue, 60, [(0, 30), (offset, 30)]).pack(), delay }
  })

  expect select(field, 0).map(scored => scored.delay) == [5, 7, 9]
  expect select(field, 3).map(scored => scored.delay) == [5, 9]
}

test "a longer cycle keeps the gaps between offsets" {
  plan = samples.simple_plan(samples.straight_pair(100, 900, "0:03"), 60, [(55, 30), (5, 40)])
  expect rescaled(plan.pack(), 90).map(wish => (wish.offset, wish.avenue_half))
    == [(55, 45), (65, 60)]
}

fn plain_distance(a: Plan, b: Plan) -> Int {
  var total = (a.cycle - b.cycle).abs() * a.timings.size / 2
  for i in 1..a.timings.size {
    for heading in [Heading.eastbound, :westbound] {
      total += shorter_way(a.wave_gap(i, heading) - b.wave_gap(i, heading), a.cycle).abs()
    }
  }

  total
}

test "a packed plan comes back the same, and is as far from another" (seed: u32) {
  var rng = random.new(seed)
  avenue = samples.quick_jam_avenue(edit rng)
  a = samples.random_plan(edit rng, avenue)
  b = samples.random_plan(edit rng, avenue)
  expect a.pack().unpack(avenue.all_needs()) == a
  expect distance(a.pack(), b.pack()) == plain_distance(a, b)
}
