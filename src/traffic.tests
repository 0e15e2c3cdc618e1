import random
import ./plan { Plan }
import ./reader
import ./road { parts_per_vehicle, way_index }
import ./samples

fn finish(road: Road, plan: Plan) -> Traffic {
  run(road, Timetable.of(plan), (_, _) => {})
}

fn seconds_each(traffic: Traffic, way: Size) -> F64 {
  F64(traffic.delay_outside[way] + traffic.delay_on_road[way]) / F64(traffic.served[way])
}

// With steady arrivals, the textbook delay is red^2 / (2 * cycle * (1 - flow / saturation)).
test "the delay at a lone light is the textbook's" {
  avenue = samples.straight_pair(200, 600, "0:20")
  traffic = finish(Road.of(avenue), samples.simple_plan(avenue, 60, [(0, 34), (20, 34)]))
  textbook = 30.0 * 30.0 / (2.0 * 60.0 * (1.0 - 600.0 / 1800.0))
  expect (seconds_each(traffic, way_index(0, :eastbound)) - textbook).abs() < 0.5
}

test "a green wave has no delay, and the opposite offset stops everyone" {
  avenue = samples.straight_pair(200, 600, "0:10")
  road = Road.of(avenue)
  second = way_index(1, :eastbound)
  in_wave = finish(road, samples.simple_plan(avenue, 60, [(0, 34), (20, 34)]))
  expect in_wave.delay_on_road[second] == 0 and in_wave.served[second] > 90 * parts_per_vehicle
  against = finish(road, samples.simple_plan(avenue, 60, [(0, 34), (50, 34)]))
  expect seconds_each(against, second) > 25.0
}

test "a full block holds up the intersection behind it" {
  // The second light only passes 5 vehicles a minute, and the first could pass 21.
  served = [60, 2000].map(block => {
    avenue = samples.straight_pair(block, 1200, "0:10")
    traffic = finish(Road.of(avenue), samples.simple_plan(avenue, 60, [(0, 46), (0, 14)]))
    traffic.served[way_index(0, :eastbound)] / parts_per_vehicle
  })

  // Nine greens of 5 vehicles, two more in the first, and the 8 that fit in 60 m.
  expect served[0] <= 9 * 5 + 2 + 8
  expect served[1] >= 190
}

test "a green light passes nothing once the block beyond it is full" {
  avenue = samples.straight_pair(30, 1800, "0:02")
  plan = samples.simple_plan(avenue, 180, [(0, 160), (150, 14)])
  var served = List<Int>()
  traffic = run(Road.of(avenue), Timetable.of(plan), (_, now) => served.push(now.served[0]))
  expect plan.timings[0].is_green(:vehicles(:eastbound, :through), 119)
  expect served[60] > 0 and served[119] == served[60] and traffic.waiting[0] > 0
}

test "traffic that can't enter is delayed for as long as it waits" {
  avenue = samples.straight_pair(200, 3600, "0:05")
  var waited = 0
  traffic = run(
    Road.of(avenue),
    Timetable.of(samples.simple_plan(avenue, 60, [(0, 34), (20, 34)])),
    (_, now) => { waited += now.arrived - now.departed - now.cells.sum() },
  )

  expect traffic.arrived == 300 * parts_per_vehicle
  expect traffic.waiting.sum() > 200 * parts_per_vehicle
  expect traffic.delay() == waited + traffic.delay_on_road.sum()
}

fn lone_corner(eastbound: Str) -> Text {
  """
    times 0:00 0:10
    intersection Corner
    crossing avenue 10 street 10
    eastbound {eastbound}
    westbound none
    northbound none
    southbound none
    """
}

test "traffic turns in the shares that were given, to within one part" {
  avenue = reader.read_avenue(lone_corner("left 10 right 25 arrivals 1000"))
  way = Road.of(avenue).ways[0]
  expect split(1000, way.left_share, way.right_share) == [100, 651, 249]
}

test "a left-turn bay that overflows blocks the traffic going straight" {
  served = [14, 400].map(bay => {
    avenue = reader.read_avenue(lone_corner("left 20 bay {bay} arrivals 1500"))
    traffic = finish(Road.of(avenue), samples.simple_plan(avenue, 90, [(0, 76)]))
    traffic.served[0] / parts_per_vehicle
  })

  expect 2 * served[0] < served[1]
}

test "no cell is overfilled, and nothing crosses on red" (seed: u32) {
  var rng = random.new(seed)
  avenue = samples.quick_jam_avenue(edit rng)
  road = Road.of(avenue)
  plan = samples.random_plan(edit rng, avenue)
  var previous = Traffic.empty(road)
  _ = run(road, Timetable.of(plan), (second, traffic) => {
    for i, way in road.ways {
      expect traffic.cells[way.fork..way.fork + 3].sum() <= way.trunk.shape.holds
      for stretch in [way.trunk, way.bays[0].cells, way.bays[1].cells, way.bays[2].cells] {
        expect traffic.cells[stretch.first..=stretch.last].all(held => held <= stretch.shape.holds)
      }

      var allowed = 0
      for turn in Turn.all {
        bay = way.bays[Int(turn)].cells
        if plan.timings[way.intersection].is_green(:vehicles(way.heading, turn), second) {
          allowed += bay.shape.passes
        } else {
          expect traffic.cells[bay.last] >= previous.cells[bay.last]
        }
      }

      expect traffic.served[i] - previous.served[i] <= allowed
    }

    previous = traffic
  })
}

test "once arrivals stop, everything leaves" {
  var avenue = reader.read_avenue(lone_corner("left 33 right 67 arrivals 301"))
  avenue.times.push(20 * 60)
  for edit approach in avenue.intersections[0].approaches { approach.arrivals.push(0) }
  traffic = finish(Road.of(avenue), samples.simple_plan(avenue, 60, [(0, 40)]))
  expect traffic.departed == 301 * 600 and traffic.arrived == traffic.departed
}
