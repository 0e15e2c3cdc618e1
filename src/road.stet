// The avenue, cut into cells that take one second to cross at full speed.
//
// Each approach is a trunk, a fork and three bays. Traffic is sorted by turn as it enters the fork,
// but all three parts share the fork's room. So a bay that overflows ends up blocking the trunk.
//
//                               [ ][ ][ ]|  left
//     [ ][ ][ ][ ][ ][ ] [fork] [ ][ ][ ]|  through
//           trunk               [ ][ ][ ]|  right
import ./avenue { Avenue, Lanes, PerHour, Saturation, TimeOfDay }
import ./compass { Heading, Turn }
import ./ratios { rounded_ratio }
import ./traffic

// Traffic is counted in parts of a vehicle. At this size, one vehicle an hour is exactly one part a
// second, so arrivals are never rounded.
pub const parts_per_vehicle = 3600

// The road that a stopped vehicle takes up, with the gap in front of it.
pub const vehicle_millimeters = 7000

// A share of the traffic, where whole_share is all of it.
pub const whole_share = 1 << 15
pub type Share = u16 where it <= whole_share

// What one cell can do, in parts of a vehicle.
pub type Shape {
  pub readonly holds: u16,   // When it's jammed.
  pub readonly passes: u16,  // In a second, at most.
  // How much of its free space can fill in a second, out of 65,536. This is what makes a queue
  // start moving from the front, and not all at once.
  pub readonly wave: u16,
}
  // A batch doubles a second's flow in 16 bits.
  claim 0 < 2 * @passes <= u16.max_value()

  // This is what `keeps_full_flow` promises.
  claim if @holds > 2 * @passes { (@holds - @passes) * @wave >= 65_536 * @passes }

fn Shape.of(millimeters: Int, lanes: Lanes, saturation: Saturation) -> Shape {
  holds = millimeters * lanes * parts_per_vehicle / vehicle_millimeters
  passes = lanes * saturation

  // This is the slowest wave that lets a cell keep up its full flow. No wave can cross more than
  // one cell in a second.
  wave = if holds > 2 * passes { (passes << 16).ceil_div(holds - passes) } else { 65_535 }
  Shape { holds: u16(holds), passes: u16(passes), wave: u16(wave) }
}

// Whether a cell that holds a second's full flow has room for another. If so, traffic only queues
// behind a red light or another queue.
pub fn Shape.keeps_full_flow(self) -> Bool { @holds > 2 * Int(@passes) }

pub fn Shape.room_when_empty(self) -> u16 { min(u16((Int(@holds) * @wave) >> 16), @passes) }

// The cells from `first` to `last`, both included, in the order that traffic crosses them.
pub data Stretch { first: Size, last: Size, shape: Shape } where first <= last

fn Stretch.of(first: Size, count: Int, shape: Shape) -> Stretch {
  Stretch { first, last: first + count - 1, shape }
}

pub fn Stretch.size(self) -> Int { @last - @first + 1 }

pub data Bay {
  cells: Stretch,
  is_used: Bool,    // If not, no traffic ever reaches it.
  leads_to: Size?,  // The next Way, or none if this traffic leaves the avenue.
}

// An approach, as cells.
pub type Way {
  pub readonly intersection: Size,
  pub readonly heading: Heading,
  pub readonly is_entrance: Bool,
  pub readonly lanes: Int,
  pub readonly cell_millimeters: Int,
  pub readonly trunk: Stretch,
  // The first of the fork's three parts, which are in the order of the turns.
  pub readonly fork: Size,
  pub readonly bays: [Bay; 3],  // By turn.
  pub readonly left_share: Share,
  // Of what doesn't turn left, so that 100 percent leaves no remainder.
  pub readonly right_share: Share,
}
  // Its parts follow each other, and share no cell.
  claim @fork == @trunk.last + 1 and @bays[0].cells.first == @fork + 3
  claim @bays[1].cells.first == @bays[0].cells.last + 1
  claim @bays[2].cells.first == @bays[1].cells.last + 1

pub fn Way.has_traffic(self) -> Bool { @bays.any(bay => bay.is_used) }

// How much of what enters the fork takes each turn. None of the three falls as the amount rises.
pub fn Way.split(self, amount: Size) -> [Size; 3] {
  traffic.split(amount, @left_share, @right_share)
}

// How many cells a vehicle crosses on this approach, whichever way it turns.
pub fn Way.length(self) -> Int { @trunk.size() + 1 + @bays[0].cells.size() }

// An approach's cells are all together, from the trunk's first to this one.
pub fn Way.last_cell(self) -> Size { @bays[2].cells.last }

pub data Period {
  start: TimeOfDay,
  end: TimeOfDay,
  arrivals: List<PerHour>,  // By Way.
}

spec fn is_unbroken(periods: [Period]) -> Bool {
  (every period in periods { period.start < period.end })
    and every i in 1..periods.size { periods[i].start == periods[i - 1].end }
}

pub spec fn only_feeds_entrances(arrivals: [PerHour], ways: [Way]) -> Bool {
  arrivals.size == ways.size and every i, way in ways { way.is_entrance or arrivals[i] == 0 }
}

pub spec fn total_arrivals(periods: [Period]) -> Int {
  periods.sum(period => (period.end - period.start) * period.arrivals.sum())
}

pub spec fn arrivals_between(periods: [Period], start: Int, end: Int) -> Int {
  periods.sum(period => {
    max(min(period.end, end) - max(period.start, start), 0) * period.arrivals.sum()
  })
}

// Whether this turn drives into the block that leads up to the other approach.
pub spec fn Way.turns_into(self, turn: Turn, next: Way) -> Bool {
  not next.is_entrance
    and next.heading == @heading.after(turn)
    and next.intersection == @intersection + if next.heading is :eastbound { 1 } else { -1 }
}

pub type Road {
  pub readonly ways: List<Way>,
  pub readonly cell_count: Size,
  pub readonly periods: List<Period>,
}
  claim every i, way in @ways { i == 4 * way.intersection + Int(way.heading) }

  // No two approaches share a cell.
  claim every way in @ways { way.last_cell() < @cell_count }
  claim every later in 0..@ways.size {
    every i in 0..later { @ways[i].last_cell() < @ways[later].trunk.first }
  }

  // A turn leads to the block that it drives into, and only leaves the avenue if there's none.
  claim every way in @ways {
    every turn: Turn {
      if way.bays[Int(turn)].leads_to is some(next) {
        next < @ways.size and way.turns_into(turn, @ways[next])
      } else {
        every other in @ways { not way.turns_into(turn, other) }
      }
    }
  }

  claim @periods.size > 0 and is_unbroken(@periods)
  claim every period in @periods { only_feeds_entrances(period.arrivals, @ways) }

pub fn way_index(intersection: Size, heading: Heading) -> Size { 4 * intersection + Int(heading) }

pub fn Road.of(avenue: Avenue) -> Road {
  require avenue.blocks.size == avenue.intersections.size - 1, avenue.times.size >= 2
  require every i in 1..avenue.times.size { avenue.times[i - 1] < avenue.times[i] }

  // Each approach gets the arrivals that the office gave for it, at the same times.
  claim result.ways.size == 4 * avenue.intersections.size
  claim result.periods.size == avenue.times.size - 1
  claim every n, period in result.periods { is_period_of(avenue, n, period) }
  claim every start: TimeOfDay {
    every end: TimeOfDay {
      arrivals_between(result.periods, start, end) == avenue.arrivals_between(start, end)
    }
  }

  var ways = List<Way>(), cell_count: Size = 0
  for n in 0..4 * avenue.intersections.size {
    invariant every i, way in ways { way.is_placed(avenue, i / 4, Heading.all[i % 4]) }
    invariant every way in ways { way.last_cell() < cell_count }
    invariant every later in 0..n {
      every i in 0..later { ways[i].last_cell() < ways[later].trunk.first }
    }

    way = Way.of(avenue, n / 4, Heading.all[n % 4], cell_count)
    cell_count = way.last_cell() + 1
    ways.push(way)
  }

  periods = List.filled_by(avenue.times.size - 1, i => Period.of(avenue, ways, i))
  Road { ways, cell_count, periods }
}

pub spec fn is_period_of(avenue: Avenue, n: Int, period: Period) -> Bool {
  avenue.times.get(n) == period.start
    and avenue.times.get(n + 1) == period.end
    and period.arrivals.sum() == avenue.total_hourly(n)
    and every i, rate in period.arrivals { rate == avenue.hourly(i / 4, Heading.all[i % 4], n) }
}

fn Period.of(avenue: Avenue, ways: [Way], n: Size) -> Period {
  proved require ways.size == 4 * avenue.intersections.size
  proved require every i, way in ways { way.is_placed(avenue, i / 4, Heading.all[i % 4]) }
  claim is_period_of(avenue, n, result) and only_feeds_entrances(result.arrivals, ways)

  arrivals: List<PerHour> = ways.map(way => {
    if way.is_entrance { avenue.approach(way.intersection, way.heading).arrivals[n] } else { 0 }
  })

  Period { start: avenue.times[n], end: avenue.times[n + 1], arrivals }
}

pub fn Road.start(self) -> TimeOfDay { @periods[0].start }

pub fn Road.end(self) -> TimeOfDay { @periods[@periods.size - 1].end }

pub fn Road.period_at(self, second: Size) -> read Period {
  time = @start() + second
  @periods[@periods.partition_point(period => period.end <= time)]
}

// What arrives at a Way in one second of the run. Nothing arrives before it starts.
pub fn Road.arrivals_at(self, way: Size, second: Int) -> PerHour {
  if second < 0 { 0 } else { @period_at(second).arrivals[way] }
}

// Leaves out the arrivals before one time and after another.
pub fn Road.narrow(edit self, start: TimeOfDay, end: TimeOfDay) {
  require @start() <= start < end <= @end()
  claim @start() == start and @end() == end
  claim total_arrivals(@periods) == arrivals_between(old @periods, start, end)

  var kept = List<Period>()
  for i, period in @periods {
    spec reached = if i == 0 { @start() } else { @periods[i - 1].end }

    invariant if reached <= start {
      kept.size == 0
    } else {
      kept.size > 0 and kept[0].start == start and kept[kept.size - 1].end == min(reached, end)
    }

    invariant is_unbroken(kept)
    invariant total_arrivals(kept) == arrivals_between(@periods[..i], start, end)

    if period.start < end and start < period.end {
      kept.push(Period { ..period, start: max(period.start, start), end: min(period.end, end) })
    }
  }

  @periods = kept
}

spec fn Way.is_placed(self, avenue: Avenue, intersection: Int, heading: Heading) -> Bool {
  count = avenue.intersections.size
  has_block =
    heading is :eastbound and intersection > 0 or heading is :westbound and intersection < count - 1
  @intersection == intersection
    and @heading == heading
    and @is_entrance == not has_block
    and every turn: Turn {
      if @bays[Int(turn)].leads_to is some(next) {
        next < 4 * count
          and next % 4 == Int(heading.after(turn))
          and next % 4 < 2
          and next / 4 == intersection + if next % 4 == 0 { 1 } else { -1 }
      } else {
        (heading.after(turn) is not :eastbound or intersection == count - 1)
          and (heading.after(turn) is not :westbound or intersection == 0)
      }
    }
}

fn Way.of(avenue: Avenue, intersection: Size, heading: Heading, first_cell: Size) -> Way {
  proved require avenue.blocks.size == avenue.intersections.size - 1
  claim result.is_placed(avenue, intersection, heading) and result.trunk.first == first_cell

  approach = avenue.approach(intersection, heading)
  block = avenue.block_behind(intersection, heading)
  (cell_millimeters, trunk_cells, bay_cells) =
    cut(block, approach.bay_meters, avenue.settings.speed)
  wide = Shape.of(cell_millimeters, approach.lanes, avenue.settings.saturation)
  narrow = Shape.of(cell_millimeters, 1, avenue.settings.saturation)

  trunk = Stretch.of(first_cell, trunk_cells, wide)
  fork = trunk.last + 1
  var bays = [Bay { cells: trunk, is_used: false, leads_to: none }; 3]
  for turn in Turn.all {
    first = fork + 3 + Int(turn) * bay_cells
    bays[Int(turn)] = Bay {
      cells: Stretch.of(first, bay_cells, if turn is :through { wide } else { narrow }),
      is_used: approach.share(turn) > 0,
      leads_to: next_way(avenue.intersections.size, intersection, heading.after(turn)),
    }
  }

  Way {
    intersection,
    heading,
    is_entrance: block is none,
    lanes: approach.lanes,
    cell_millimeters,
    trunk,
    fork,
    bays,
    left_share: share(approach.share(:left), 100),
    right_share: share(approach.share(:right), 100 - approach.share(:left)),
  }
}

// Returns the length of a cell in millimeters, and how many the trunk and each bay have. A block's
// cells are stretched or squeezed a little, so that it holds as many vehicles as the real one.
fn cut(block_meters: Int?, bay_meters: Int, speed: Int) -> (Int, Int, Int) {
  one_second = speed * 1_000_000 / 3600
  some(meters) =
    block_meters else return (one_second, 1, max(rounded_ratio(bay_meters * 1000, one_second), 1))

  cells = max(rounded_ratio(meters * 1000, one_second), 3)
  millimeters = meters * 1000 / cells
  bay_cells = rounded_ratio(bay_meters * 1000, millimeters).clamp(1, cells - 2)
  (millimeters, cells - 1 - bay_cells, bay_cells)
}

fn next_way(intersections: Size, from: Size, heading: Heading) -> Size? {
  match heading {
    :eastbound if from + 1 < intersections => way_index(from + 1, heading)
    :westbound if from > 0 => way_index(from - 1, heading)
    else => none
  }
}

fn share(part: Int, whole: Int) -> Share {
  if part == 0 { 0 } else { u16(rounded_ratio(part * whole_share, whole)) }
}
