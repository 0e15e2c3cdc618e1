import ./samples

fn surveyed(avenue: Avenue, timings: [(Int, Int)], cycle: Int = 60) -> Survey {
  road = Road.of(avenue)
  var survey = Survey.new(road)
  plan = samples.simple_plan(avenue, cycle, timings)
  _ = traffic.run(road, plan, (second, now) => survey.record(road, second, now))
  survey
}

// 5 vehicles arrive in the 30 s of red. Another 2.5 join before the start-up wave reaches the back.
test "a red light's queue is as long as the vehicles in it, and a green wave has none" {
  survey = surveyed(samples.straight_pair(200, 600, "0:05"), [(0, 34), (20, 34)])
  expect 35 <= survey.longest_meters(0) <= 53
  expect survey.longest_meters(4) == 0 and survey.seconds_backed_up(4) == 0
}

test "a queue that fills its block is marked, and one at an entrance runs on outside" {
  avenue = samples.straight_pair(60, 1200, "0:10")
  survey = surveyed(avenue, [(0, 46), (0, 14)])
  expect survey.longest_meters(4) == 60 and survey.seconds_backed_up(4) > 400

  // 200 vehicles arrive, and about 55 of them get past the first light.
  expect 140 * 7 < survey.longest_meters(0) < 155 * 7
  expect survey.seconds_backed_up(0) == 0
  expect survey.chart(avenue, Road.of(avenue)).contains("  Second   |XXXXXXXXXX|\n")
}

test "slow traffic that rides a green wave isn't a queue" {
  var avenue = samples.straight_pair(250, 300, "0:05")
  avenue.settings.speed = 25
  survey = surveyed(avenue, [(0, 34), (36, 34)])
  expect survey.longest_meters(4) == 0 and survey.seconds_backed_up(4) == 0
}

// The first light could pass 37 vehicles in a cycle and the second only 34, so the block fills. By
// the time that the stops and starts reach its far end, they've evened out into a crawl.
test "a queue that crawls along a whole block has backed up" {
  var avenue = samples.straight_pair(400, 1700, "0:30")
  avenue.settings.speed = 50
  avenue.intersections[0].to_cross_avenue = 8
  survey = surveyed(avenue, [(0, 78), (29, 72)], cycle: 90)
  expect survey.longest_meters(4) == 400 and survey.seconds_backed_up(4) > 0
}

test "the columns cover the whole run, however long it is" {
  columns = ["0:01", "1:00", "1:01", "24:00"].map(until => {
    survey = Survey.new(Road.of(samples.straight_pair(60, 0, until)))
    (survey.by_way[0].size, survey.minutes_per_column)
  })

  expect columns == [(1, 1), (60, 1), (31, 2), (60, 24)]
}

test "each length has its bar" {
  expect [0, 1, 15, 16, 400, 401].map(meters => mark(Sample { meters })).join("") == " ▁▁▂▇█"
}
