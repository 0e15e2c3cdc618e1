import random
import ./compass { Turn }
import ./plan { Plan }
import ./run { Run }
import ./samples
import ./timetable { Timetable }

fn surveyed(avenue: Avenue, timings: [(Int, Int)], cycle: Int = 60) -> Survey {
  Run.of(Road.of(avenue), Timetable.of(samples.simple_plan(avenue, cycle, timings))).survey
}

// 5 vehicles arrive in the 30 s of red. Another 2.5 join before the start-up wave reaches the back.
test "a red light's queue is as long as the vehicles in it, and a green wave has none" {
  survey = surveyed(samples.straight_pair(200, 600, "0:05"), [(0, 34), (20, 34)])
  expect 35 <= survey.longest_meters(0) <= 53
  expect survey.longest_meters(4) == 0 and survey.seconds_backed_up(4) == 0
}

test "a queue that fills its block is marked, and one at an entrance runs on outside" {
  avenue = samples.straight_pair(60, 1200, "0:10")
  survey = surveyed(avenue, [(0, 46), (0, 14)])
  expect survey.longest_meters(4) == 60 and survey.seconds_backed_up(4) > 400

  // 200 vehicles arrive, and about 55 of them get past the first light.
  expect 140 * 7 < survey.longest_meters(0) < 155 * 7
  expect survey.seconds_backed_up(0) == 0
  expect survey.chart(avenue, Road.of(avenue)).contains("  Second   |XXXXXXXXXX|\n")
}

test "slow traffic that rides a green wave isn't a queue" {
  var avenue = samples.straight_pair(250, 300, "0:05")
  avenue.settings.speed = 25
  survey = surveyed(avenue, [(0, 34), (36, 34)])
  expect survey.longest_meters(4) == 0 and survey.seconds_backed_up(4) == 0
}

// The first light could pass 37 vehicles in a cycle and the second only 34, so the block fills. By
// the time that the stops and starts reach its far end, they've evened out into a crawl.
test "a queue that crawls along a whole block has backed up" {
  var avenue = samples.straight_pair(400, 1700, "0:30")
  avenue.settings.speed = 50
  avenue.intersections[0].to_cross_avenue = 8
  survey = surveyed(avenue, [(0, 78), (29, 72)], cycle: 90)
  expect survey.longest_meters(4) == 400 and survey.seconds_backed_up(4) > 0
}

// What happened on one approach in one second, and what the survey made of it.
data Sighting {
  was_delayed: Bool,
  offered: Int,  // What stood at a green light that leads here.
  entered: Int,
  stayed_at_entry: Int,  // What was in its first cell, and still is.
  waiting: Int,
  // How many cells back from the stop line any traffic stood still, and half a cell of it did.
  held_cells: Int,
  jammed_cells: Int,
  meters: Int,
  is_backed_up: Bool,
}

// Returns each second's sighting, by Way.
fn sightings(road: Road, plan: Plan) -> List<List<Sighting>> {
  var by_way = List.filled(road.ways.size, List<Sighting>()), before = Traffic.empty(road)
  _ = traffic.run(road, Timetable.of(plan), (second, now) => {
    var survey = Survey.new(road)
    survey.record(road, second, now)
    offered = offers(road, plan, second, before)
    for i, way in road.ways {
      entered = has_entered(now, i, way) - has_entered(before, i, way)
      by_way[i].push(Sighting {
        was_delayed: now.delay_on_road[i] > before.delay_on_road[i] or now.waiting[i] > 0,
        offered: offered[i],
        entered,
        stayed_at_entry: now.cells[way.trunk.first] - entered,
        waiting: now.waiting[i],
        held_cells: farthest(way, now, 0),
        jammed_cells: farthest(way, now, way.trunk.shape.holds / 2),
        meters: survey.longest_meters(i),
        is_backed_up: survey.seconds_backed_up(i) > 0,
      })
    }

    before = now
  })

  by_way
}

// Counts from the stop line to the farthest cell in which more than this amount stood still.
fn farthest(way: Way, traffic: Traffic, amount: Int) -> Int {
  var cells = 0
  for cell in way.trunk.first..=way.last_cell() {
    if traffic.standing[cell] <= amount { continue }
    bay = way.bays.first_where(each => each.cells.first <= cell <= each.cells.last)
    to_go = if bay is some(own) {
      own.cells.last - cell + 1
    } else {
      way.length() - (min(cell, way.fork) - way.trunk.first)
    }

    cells = max(cells, to_go)
  }

  cells
}

fn offers(road: Road, plan: Plan, second: Size, traffic: Traffic) -> List<Int> {
  var offered = List.filled(road.ways.size, 0)
  for way in road.ways {
    for turn in Turn.all {
      bay = way.bays[Int(turn)]
      next = bay.leads_to else continue
      if plan.timings[way.intersection].is_green(:vehicles(way.heading, turn), second) {
        offered[next] += min(traffic.cells[bay.cells.last], bay.cells.shape.passes)
      }
    }
  }

  offered
}

fn has_entered(traffic: Traffic, i: Size, way: Way) -> Int {
  traffic.served[i] + traffic.cells[way.trunk.first..=way.last_cell()].sum()
}

type Sketch = any_avenue | bottleneck

fn random_run(sketch: Sketch, seed: u32) -> (Road, List<List<Sighting>>) {
  var rng = random.new(seed)
  (avenue, plan) = match sketch {
    :any_avenue => {
      drawn = samples.wide_ranging_avenue(edit rng)
      (drawn, samples.similar_plans(edit rng, drawn, 1)[0])
    }
    :bottleneck => random_bottleneck(edit rng)
  }

  road = Road.of(avenue)
  (road, sightings(road, plan))
}

// Heavy traffic, and a second light that passes less than the first.
fn random_bottleneck(edit rng: random.Rng) -> (Avenue, Plan) {
  var avenue = samples.straight_pair(rng.between(30, 400), 2400, "0:12")
  avenue.settings.speed = rng.between(20, 120)
  avenue.settings.saturation = rng.between(1400, 2400)
  plan = samples.simple_plan(avenue, 90, [(0, 76), (rng.below(90), rng.between(40, 74))])
  (avenue, plan)
}

test "a queue is only shown where traffic is held up" (sketch: Sketch, seed: u32) {
  set_time_limit(120s)
  for seconds in random_run(sketch, seed).1 {
    for seen in seconds {
      expect seen.meters == 0 or seen.was_delayed
      expect not seen.is_backed_up or seen.stayed_at_entry > 0
    }
  }
}

test "a queue ends at traffic that's held up, and waiting traffic adds just its own length" (
  sketch: Sketch,
  seed: u32,
) {
  set_time_limit(120s)
  (road, by_way) = random_run(sketch, seed)
  for i, seconds in by_way {
    way = road.ways[i]
    for seen in seconds {
      on_road = 1000 * seen.meters - 7000 * seen.waiting / (3600 * way.lanes)

      // A length is rounded to the nearest meter.
      expect on_road <= seen.held_cells * way.cell_millimeters + 500
      expect on_road > seen.jammed_cells * way.cell_millimeters - 500
    }
  }
}

// This looks at two seconds together, since a slow road's full flow comes in alternate pulses.
test "a block that turns traffic away, at under four fifths of its full flow, has backed up" (
  sketch: Sketch,
  seed: u32,
) {
  set_time_limit(120s)
  (road, by_way) = random_run(sketch, seed)
  for i, seconds in by_way {
    shape = road.ways[i].trunk.shape
    full_flow = min(2 * Int(shape.passes), shape.holds)
    for second in 1..seconds.size {
      pair = seconds[second - 1..=second]
      if pair.all(seen => seen.entered < seen.offered)
          and 5 * pair.sum(seen => seen.entered) < 4 * full_flow {
        expect pair.any(seen => seen.is_backed_up)
      }
    }
  }
}

test "the columns cover the whole run, however long it is" {
  columns = ["0:01", "1:00", "1:01", "24:00"].map(until => {
    survey = Survey.new(Road.of(samples.straight_pair(60, 0, until)))
    (survey.by_way[0].size, survey.minutes_per_column)
  })

  expect columns == [(1, 1), (60, 1), (31, 2), (60, 24)]
}

test "each length has its bar" {
  expect [0, 1, 15, 16, 400, 401].map(meters => mark(Sample { meters })).join("") == " ▁▁▂▇█"
}
