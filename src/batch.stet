// Runs the avenue under 32 plans at once, one in each SIMD lane, and returns only their delays.
//
// It makes the same moves as traffic.stet. But adding up what stood still in each cell would double
// the work, so the delay is worked out as the time that all the traffic spent here, less the
// seconds in which it moved. That only needs a count at each stop line.
//
// The wrapping operators never wrap, except where a comment says so. They keep overflow tests out
// of the vector code. A cell never holds more than its Shape's u16, and a day at the highest
// arrival rate fits in a u32.
import parallel
import ./avenue { PerHour }
import ./compass { Turn }
import ./plan { Plan }
import ./road { Road, Shape, Share, Stretch, Way }

pub const width = 32

// One number for each plan.
type Row = [u16; width]
type WideRow = [u32; width]
type TotalRow = [Int; width]

const zeros: Row = [0; width]

// Returns each plan's delay, using all the cores.
pub fn delays(road: Road, plans: [Plan]) -> List<Int> {
  batches = parallel.filled_by(plans.size.ceil_div(width), i => {
    run_batch(road, plans[i * width..].first_items(width))
  })

  List.filled_by(plans.size, i => batches[i / width][i % width])
}

type Light { start: Row, seconds: Row }

// What a Way has besides its cells.
type Ends {
  lights: [Light; 3],
  entering: Row,      // What comes into the trunk in this second.
  leaving: [Row; 3],  // What crosses each bay's stop line in this second.
  waiting: WideRow,
  served: WideRow,
}

type Batch {
  cycle: Row,
  clock: Row,  // How far each plan is into its cycle.
  cells: List<Row>,
  ends: List<Ends>,
  departed: TotalRow,
  seconds_gone: TotalRow,  // For all that has departed, how long ago that was.
}

fn run_batch(road: Road, plans: [Plan]) -> TotalRow {
  var batch = Batch.new(road, plans), arrived = 0, seconds_since_arrival = 0
  for period in road.periods {
    batch.run(road.ways, period.arrivals, period.end - period.start)
    each_second = period.arrivals.sum()
    for _ in period.start..period.end {
      arrived += each_second
      seconds_since_arrival += arrived
    }
  }

  var result = [0; width]
  for lane in 0..plans.size {
    result[lane] =
      seconds_since_arrival - batch.seconds_gone[lane] - batch.seconds_moving(road, lane)
  }

  result
}

// Any lanes that are left over have lights that stay red.
fn Batch.new(road: Road, plans: [Plan]) -> Batch {
  require plans.size <= width

  idle = Ends {
    lights: [Light { start: zeros, seconds: zeros }; 3],
    entering: zeros,
    leaving: [zeros; 3],
    waiting: [0; width],
    served: [0; width],
  }

  var cycle: Row = [1; width], ends = List.filled(road.ways.size, idle)
  for lane, plan in plans {
    cycle[lane] = u16(plan.cycle)
    for i, way in road.ways {
      for turn in Turn.all {
        green = plan.timings[way.intersection].green(:vehicles(way.heading, turn))
        ends[i].lights[Int(turn)].start[lane] = u16(green.start)
        ends[i].lights[Int(turn)].seconds[lane] = u16(green.seconds)
      }
    }
  }

  Batch {
    cycle,
    clock: zeros,
    cells: List.filled(road.cell_count, zeros),
    ends,
    departed: [0; width],
    seconds_gone: [0; width],
  }
}

// Traffic has spent one second moving for each cell that it has entered.
fn Batch.seconds_moving(self, road: Road, lane: Size) -> Int {
  var total = 0
  for i, way in road.ways {
    total += Int(@ends[i].served[lane]) * way.length()
    total += @cells_entered(way.trunk, 0, lane)
    to_fork = way.trunk.size() + 1
    for turn, bay in way.bays {
      total += Int(@cells[way.fork + turn][lane]) * to_fork
      total += @cells_entered(bay.cells, to_fork, lane)
    }
  }

  total
}

fn Batch.cells_entered(self, stretch: Stretch, earlier: Int, lane: Size) -> Int {
  var total = 0
  for i, row in @cells[stretch.first..=stretch.last] { total += Int(row[lane]) * (earlier + i + 1) }
  total
}

simd fn Batch.run(edit self, ways: [Way], arrivals: [PerHour], seconds: Int) {
  require @ends.size == ways.size, arrivals.size == ways.size

  for _ in 0..seconds {
    // Everything that crosses a stop line is settled before any cell changes.
    for i, way in ways {
      var departing = zeros
      for turn in 0..3 {
        bay = way.bays[turn]
        if not bay.is_used { continue }
        ready = lower(@cells[bay.cells.last], same(bay.cells.shape.passes))
        var leaving = if_green(ready, @ends[i].lights[turn], @clock, @cycle)
        if bay.leads_to is some(next) {
          trunk = ways[next].trunk
          leaving = lower(leaving, room(trunk.shape, @cells[trunk.first]))
          @ends[next].entering = plus(@ends[next].entering, leaving)
        } else {
          departing = plus(departing, leaving)
        }

        @ends[i].leaving[turn] = leaving
      }

      for k in 0..width { @departed[k] = @departed[k] +% Int(departing[k]) }
    }

    for i, way in ways { advance(edit @cells, edit @ends[i], way, u32(arrivals[i])) }

    for k in 0..width { @seconds_gone[k] = @seconds_gone[k] +% @departed[k] }
    for k in 0..width {
      next = @clock[k] +% 1
      @clock[k] = if next == @cycle[k] { 0 } else { next }
    }
  }
}

// Moves one approach's traffic on by a second, in one pass from its back to its stop line.
inline fn advance(edit cells: [Row], edit ends: Ends, way: Way, arriving: u32) {
  shape = way.trunk.shape
  var entering = ends.entering
  ends.entering = zeros
  if way.is_entrance {
    entering = admit(edit ends.waiting, arriving, room(shape, cells[way.trunk.first]))
  }

  parts = [cells[way.fork], cells[way.fork + 1], cells[way.fork + 2]]
  forking = lower(cells[way.trunk.last], room(shape, plus(plus(parts[0], parts[1]), parts[2])))
  advance_along(edit cells, way.trunk, entering, forking)

  left = share_of(forking, way.left_share)
  right = share_of(minus(forking, left), way.right_share)
  sorted = [left, minus(minus(forking, left), right), right]
  for turn in 0..3 {
    if not way.bays[turn].is_used { continue }
    bay = way.bays[turn].cells
    into_bay = lower(parts[turn], room(bay.shape, cells[bay.first]))
    cells[way.fork + turn] = plus(minus(parts[turn], into_bay), sorted[turn])
    advance_along(edit cells, bay, into_bay, ends.leaving[turn])
  }

  served = plus(plus(ends.leaving[0], ends.leaving[1]), ends.leaving[2])
  for k in 0..width { ends.served[k] = ends.served[k] +% u32(served[k]) }
}

inline fn advance_along(edit all_cells: [Row], stretch: Stretch, entering: Row, leaving: Row) {
  edit cells = all_cells[stretch.first..=stretch.last]
  var coming = entering, here = cells[0]
  for i in 1..cells.size {
    next = cells[i]
    going = lower(here, room(stretch.shape, next))
    cells[i - 1] = plus(minus(here, going), coming)
    coming = going
    here = next
  }

  cells[cells.size - 1] = plus(minus(here, leaving), coming)
}

// Adds the arrivals to what's waiting, and takes out as much as there's room for.
inline fn admit(edit waiting: WideRow, arriving: u32, space: Row) -> Row {
  var entering = zeros
  for k in 0..width {
    ready = waiting[k] +% arriving
    admitted = min(ready, u32(space[k]))
    waiting[k] = ready -% admitted
    entering[k] = u16.wrap(admitted)
  }

  entering
}

inline fn if_green(amount: Row, light: Light, clock: Row, cycle: Row) -> Row {
  var result = zeros
  for k in 0..width {
    // Before the green's start this wraps to a large number, and adding the cycle wraps it back.
    since = clock[k] -% light.start[k]
    result[k] = if min(since, since +% cycle[k]) < light.seconds[k] { amount[k] } else { 0 }
  }

  result
}

inline fn room(shape: Shape, held: Row) -> Row {
  lower(scaled(minus(same(shape.holds), held), shape.wave), same(shape.passes))
}

// A Share has 15 bits, so the amount is doubled. It's at most one second's flow, so that fits.
inline fn share_of(amount: Row, share: Share) -> Row { scaled(plus(amount, amount), share) }

// Multiplies by a fraction out of 65,536.
inline fn scaled(row: Row, fraction: u16) -> Row {
  var result = zeros
  for k in 0..width { result[k] = u16.wrap((u32(row[k]) * u32(fraction)) >> 16) }
  result
}

inline fn same(value: u16) -> Row { [value; width] }

inline fn plus(a: Row, b: Row) -> Row {
  var result = zeros
  for k in 0..width { result[k] = a[k] +% b[k] }
  result
}

inline fn minus(a: Row, b: Row) -> Row {
  var result = zeros
  for k in 0..width { result[k] = a[k] -% b[k] }
  result
}

inline fn lower(a: Row, b: Row) -> Row {
  var result = zeros
  for k in 0..width { result[k] = min(a[k], b[k]) }
  result
}
