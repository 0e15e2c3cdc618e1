// The avenue, cut into cells that take one second to cross at full speed.
//
// Each approach is a trunk, a fork and three bays. Traffic is sorted by turn as it enters the fork,
// but all three parts share the fork's room. So a bay that overflows ends up blocking the trunk.
//
//                               [ ][ ][ ]|  left
//     [ ][ ][ ][ ][ ][ ] [fork] [ ][ ][ ]|  through
//           trunk               [ ][ ][ ]|  right
import ./avenue { Avenue, PerHour, TimeOfDay }
import ./compass { Heading, Turn }
import ./traffic

// Traffic is counted in parts of a vehicle. At this size, one vehicle an hour is exactly one part a
// second, so arrivals are never rounded.
pub const parts_per_vehicle = 3600

// The road that a stopped vehicle takes up, with the gap in front of it.
pub const vehicle_millimeters = 7000

// A share of the traffic, where whole_share is all of it.
pub const whole_share = 1 << 15
pub type Share = u16 where it <= whole_share

// What one cell can do, in parts of a vehicle.
pub data Shape {
  holds: u16,   // When it's jammed.
  passes: u16,  // In a second, at most.
  // How much of its free space can fill in a second, out of 65,536. This is what makes a queue
  // start moving from the front, and not all at once.
  wave: u16,
}

fn Shape.of(millimeters: Int, lanes: Int, saturation: Int) -> Shape {
  holds = millimeters * lanes * parts_per_vehicle / vehicle_millimeters
  passes = lanes * saturation

  // This is the slowest wave that lets a cell keep up its full flow. No wave can cross more than
  // one cell in a second.
  wave = if holds > 2 * passes { (passes << 16).ceil_div(holds - passes) } else { 65_535 }
  Shape { holds: u16(holds), passes: u16(passes), wave: u16(wave) }
}

// Whether a cell that holds a second's full flow has room for another. If so, traffic only queues
// behind a red light or another queue.
pub fn Shape.keeps_full_flow(self) -> Bool { @holds > 2 * Int(@passes) }

pub fn Shape.room_when_empty(self) -> u16 { min(u16((Int(@holds) * @wave) >> 16), @passes) }

// The cells from `first` to `last`, both included, in the order that traffic crosses them.
pub data Stretch { first: Size, last: Size, shape: Shape } where first <= last

pub fn Stretch.size(self) -> Int { @last - @first + 1 }

pub data Bay {
  cells: Stretch,
  is_used: Bool,    // If not, no traffic ever reaches it.
  leads_to: Size?,  // The next Way, or none if this traffic leaves the avenue.
}

// An approach, as cells.
pub data Way {
  intersection: Size,
  heading: Heading,
  is_entrance: Bool,
  lanes: Int,
  cell_millimeters: Int,
  trunk: Stretch,
  fork: Size,      // The first of the fork's three parts, which are in the order of the turns.
  bays: [Bay; 3],  // By turn.
  left_share: Share,
  right_share: Share,  // Of what doesn't turn left, so that 100 percent leaves no remainder.
}

pub fn Way.has_traffic(self) -> Bool { @bays.any(bay => bay.is_used) }

// How much of what enters the fork takes each turn. None of the three falls as the amount rises.
pub fn Way.split(self, amount: Size) -> [Size; 3] {
  traffic.split(amount, @left_share, @right_share)
}

// How many cells a vehicle crosses on this approach, whichever way it turns.
pub fn Way.length(self) -> Int { @trunk.size() + 1 + @bays[0].cells.size() }

// An approach's cells are all together, from the trunk's first to this one.
pub fn Way.last_cell(self) -> Size { @bays[2].cells.last }

pub data Period {
  start: TimeOfDay,
  end: TimeOfDay,
  arrivals: List<PerHour>,  // By Way.
}

pub data Road { ways: List<Way>, cell_count: Size, periods: List<Period> }

pub fn way_index(intersection: Size, heading: Heading) -> Size { 4 * intersection + Int(heading) }

pub fn Road.of(avenue: Avenue) -> Road {
  var road = Road { ways: [], cell_count: 0, periods: [] }
  for intersection in 0..avenue.intersections.size {
    for heading in Heading.all { road.add_way(avenue, intersection, heading) }
  }

  for i in 0..avenue.times.size - 1 {
    arrivals: List<PerHour> = road.ways.map(way => {
      if way.is_entrance { avenue.approach(way.intersection, way.heading).arrivals[i] } else { 0 }
    })

    road.periods.push(Period { start: avenue.times[i], end: avenue.times[i + 1], arrivals })
  }

  road
}

pub fn Road.start(self) -> TimeOfDay { @periods[0].start }

pub fn Road.end(self) -> TimeOfDay { @periods[@periods.size - 1].end }

pub fn Road.period_at(self, second: Size) -> read Period {
  time = @start() + second
  @periods[@periods.partition_point(period => period.end <= time)]
}

// What arrives at a Way in one second of the run. Nothing arrives before it starts.
pub fn Road.arrivals_at(self, way: Size, second: Int) -> PerHour {
  if second < 0 { 0 } else { @period_at(second).arrivals[way] }
}

// Leaves out the arrivals before one time and after another.
pub fn Road.narrow(edit self, start: TimeOfDay, end: TimeOfDay) {
  require @start() <= start < end <= @end()

  @periods.retain(period => period.start < end and start < period.end)
  @periods[0].start = start
  @periods[@periods.size - 1].end = end
}

fn Road.add_way(edit self, avenue: Avenue, intersection: Size, heading: Heading) {
  approach = avenue.approach(intersection, heading)
  block = avenue.block_behind(intersection, heading)
  (cell_millimeters, trunk_cells, bay_cells) =
    cut(block, approach.bay_meters, avenue.settings.speed)
  wide = Shape.of(cell_millimeters, approach.lanes, avenue.settings.saturation)
  narrow = Shape.of(cell_millimeters, 1, avenue.settings.saturation)

  trunk = @add_cells(trunk_cells, wide)
  fork = @add_cells(3, wide).first
  var bays = [Bay { cells: trunk, is_used: false, leads_to: none }; 3]
  for turn in Turn.all {
    bays[Int(turn)] = Bay {
      cells: @add_cells(bay_cells, if turn is :through { wide } else { narrow }),
      is_used: approach.share(turn) > 0,
      leads_to: next_way(avenue.intersections.size, intersection, heading.after(turn)),
    }
  }

  @ways.push(Way {
    intersection,
    heading,
    is_entrance: block is none,
    lanes: approach.lanes,
    cell_millimeters,
    trunk,
    fork,
    bays,
    left_share: share(approach.share(:left), 100),
    right_share: share(approach.share(:right), 100 - approach.share(:left)),
  })
}

// Returns the length of a cell in millimeters, and how many the trunk and each bay have. A block's
// cells are stretched or squeezed a little, so that it holds as many vehicles as the real one.
fn cut(block_meters: Int?, bay_meters: Int, speed: Int) -> (Int, Int, Int) {
  one_second = speed * 1_000_000 / 3600
  some(meters) =
    block_meters else return (one_second, 1, max(rounded_ratio(bay_meters * 1000, one_second), 1))

  cells = max(rounded_ratio(meters * 1000, one_second), 3)
  millimeters = meters * 1000 / cells
  bay_cells = rounded_ratio(bay_meters * 1000, millimeters).clamp(1, cells - 2)
  (millimeters, cells - 1 - bay_cells, bay_cells)
}

fn Road.add_cells(edit self, count: Int, shape: Shape) -> Stretch {
  first = @cell_count
  @cell_count += count
  Stretch { first, last: @cell_count - 1, shape }
}

fn next_way(intersections: Size, from: Size, heading: Heading) -> Size? {
  match heading {
    :eastbound if from + 1 < intersections => way_index(from + 1, heading)
    :westbound if from > 0 => way_index(from - 1, heading)
    else => none
  }
}

fn share(part: Int, whole: Int) -> Share {
  if part == 0 { 0 } else { u16(rounded_ratio(part * whole_share, whole)) }
}

pub fn rounded_ratio(a: Int, b: Int) -> Int { (a + b / 2) / b }
