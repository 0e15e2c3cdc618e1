import random
import ./samples

test "a block is cut into cells of one second" {
  road = Road.of(samples.straight_pair(210, 900, "1:00"))
  way = road.ways[way_index(1, :eastbound)]
  expect way.length() == 21 and way.cell_millimeters == 10_000
  expect way.trunk.shape == Shape { holds: 5142, passes: 1800, wave: 35_298 }
  expect way.bays[0].cells.last - way.bays[0].cells.first + 1 == 4
  expect road.periods == [Period { start: 0, end: 3600, arrivals: [900, 0, 0, 0, 0, 0, 0, 0] }]
}

test "a turn onto the avenue leads to the next block, and every other turn leaves" {
  road = Road.of(samples.straight_pair(210, 900, "1:00"))
  expect road.ways.map(way => way.bays.map(bay => bay.leads_to else -1)) == [
    [-1, 4, -1],
    [-1, -1, -1],
    [-1, -1, 4],
    [4, -1, -1],
    [-1, -1, -1],
    [-1, 1, -1],
    [1, -1, -1],
    [-1, -1, 1],
  ]
}

test "a narrower span keeps the arrivals that fall within it" {
  var avenue = samples.straight_pair(210, 100, "1:00")
  avenue.times = [0, 600, 1200, 1800]
  for edit site in avenue.intersections {
    for edit approach in site.approaches { approach.arrivals = [100, 200, 300] }
  }

  var road = Road.of(avenue)
  road.narrow(600, 1500)
  expect road.periods.map(period => (period.start, period.end, period.arrivals[0]))
    == [(600, 1200, 200), (1200, 1500, 300)]
}

test cut {
  200, 40, 50  => (14_285, 10, 3)
  30, 40, 120  => (10_000, 1, 1)
  100, 1, 36   => (10_000, 8, 1)
  none, 40, 36 => (10_000, 1, 4)
}

test "the widest road fits in a cell at every speed" {
  for speed in 20..=120 {
    for meters in 30..=120 {
      shape = Shape.of(cut(meters, 10, speed).0, min(360 / speed, 8), 2400)
      expect shape.wave > 0
    }
  }
}

test "every cell belongs to exactly one approach" (seed: u32) {
  var rng = random.new(seed), next = 0
  road = Road.of(samples.quick_jam_avenue(edit rng))
  for way in road.ways {
    expect way.trunk.first == next and way.fork == way.trunk.last + 1
    next = way.fork + 3
    for bay in way.bays {
      expect bay.cells.first == next
      next = bay.cells.last + 1
    }
  }

  expect next == road.cell_count
}
