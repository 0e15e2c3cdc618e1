// Runs the avenue under one plan, in the plainest way. This defines what a plan's delay is.
//
// All amounts are in parts of a vehicle, and delays are in parts times seconds.
import ./avenue { PerHour }
import ./compass { Turn }
import ./flow { Scene, only_if }
import ./road {
  Bay, Road, Shape, Share, Stretch, Way, only_feeds_entrances, total_arrivals, whole_share,
}
import ./timetable { Timetable }

pub type Traffic {
  pub readonly cells: List<Size>,
  pub readonly standing: List<Size>,  // By cell, what couldn't move on in the latest second.
  pub readonly arrived: Size,
  pub readonly departed: Size,

  // These are by Way.
  pub readonly waiting: List<Size>,  // What has arrived, but has had no room to enter.
  pub readonly served: List<Size>,   // What has crossed the stop line.
  pub readonly delay_outside: List<Size>,
  pub readonly delay_on_road: List<Size>,

  // For each second so far, all that was waiting to enter as it ended.
  pub readonly waited: ProofOnly<List<Int>>,
}
  // Vehicles never appear or vanish.
  claim @waiting.sum() + @cells.sum() + @departed == @arrived

  // Each second of waiting to enter counts toward the delay, once.
  claim every method { @waited == old @waited + [@waiting.sum()] }
  claim @delay_outside.sum() == @waited.sum()

// No cell is overfull, and traffic only waits to enter at the entrances.
pub spec fn Traffic.fits(self, road: Road) -> Bool {
  @cells.size == road.cell_count
    and @waiting.size == road.ways.size
    and @served.size == road.ways.size
    and (every i, way in road.ways { way.is_entrance or @waiting[i] == 0 })
    and every way in road.ways { flow.fits(@cells, way) }
}

pub fn Traffic.empty(road: Road) -> Traffic {
  claim result.fits(road)
  claim result.arrived == 0 and result.waited.size == 0

  zeros: List<Size> = List.filled(road.ways.size, 0)
  Traffic {
    cells: List.filled(road.cell_count, 0),
    standing: List.filled(road.cell_count, 0),
    arrived: 0,
    departed: 0,
    waiting: zeros,
    served: zeros,
    delay_outside: zeros,
    delay_on_road: zeros,
    waited: proof_only([]),
  }
}

pub fn Traffic.delay(self) -> Int {
  claim result == @delay_outside.sum() + @delay_on_road.sum()

  @delay_outside.sum() + @delay_on_road.sum()
}

// Runs every period, starting from an empty road. After each second, `watch` gets its number.
pub fn run(road: Road, timetable: Timetable, watch: fn(Size, Traffic)) -> Traffic {
  claim result.fits(road)
  claim result.arrived == total_arrivals(road.periods)
  claim result.waited.size == road.end() - road.start()

  var traffic = Traffic.empty(road)
  for n, period in road.periods {
    invariant traffic.arrived == total_arrivals(road.periods[..n])
    invariant traffic.waited.size == if n == 0 { 0 } else { road.periods[n - 1].end - road.start() }

    for time in period.start..period.end {
      invariant traffic.arrived
        == total_arrivals(road.periods[..n]) + (time - period.start) * period.arrivals.sum()

      second = time - road.start()
      traffic.step(road, timetable, second, period.arrivals)
      watch(second, traffic)
    }
  }

  traffic
}

// If it goes to no cell, it leaves the avenue.
type Move { from: Size, to: Size?, amount: Size }

spec fn gain(moves: [Move], cell: Int) -> Int {
  moves.sum(move => {
    only_if(move.to is some(to) and to == cell, move.amount)
      - only_if(move.from == cell, move.amount)
  })
}

// Every move is decided from how the cells stood as the second began.
fn Traffic.step(edit self, road: Road, timetable: Timetable, second: Size, arrivals: [PerHour]) {
  require arrivals.size == @waiting.size, road.ways.size == @waiting.size
  proved require second == @waited.size and @fits(road)
  proved require only_feeds_entrances(arrivals, road.ways)
  claim @arrived == old @arrived + arrivals.sum()

  // Whatever is left waiting to enter adds this second to the delay.
  claim @delay_outside.sum() == old @delay_outside.sum() + @waiting.sum()

  // Traffic moves just as flow.stet says, and no cell is overfilled.
  spec scene = Scene { road, timetable, second, cells: old @cells }
  claim every way in road.ways { scene.has_advanced(way, @cells) }
  claim @fits(road)

  // Traffic only waits to enter for lack of room.
  claim every i, way in road.ways {
    @waiting[i] == max((old @waiting)[i] + arrivals[i] - scene.space_at_start(way), 0)
  }

  // Nothing crosses a stop line on red, or into a block that's full.
  claim every i, way in road.ways { @served[i] == (old @served)[i] + scene.total_crossing(way) }
  claim every way in road.ways {
    every turn: Turn {
      last = way.bays[Int(turn)].cells.last
      if scene.is_stopped(way, turn) {
        scene.crossing(way, turn) == 0 and @cells[last] >= (old @cells)[last]
      }
    }
  } by {
    flow.stop_line_holds(scene, way, turn, @cells)
  }

  before = copy @cells
  @standing = before
  var moves = List<Move>()
  for i, way in road.ways {
    invariant @delay_outside.sum() == old @delay_outside.sum() + @waiting[..i].sum()
    invariant scene.is_done_up_to(i, @cells)
    invariant every n, each in road.ways { each.is_entrance or @waiting[n] == 0 }

    spec so_far = @cells
    @arrived += arrivals[i]
    @waiting[i] += arrivals[i]
    entering = min(@waiting[i], room(way.trunk.shape, before[way.trunk.first]))
    @waiting[i] -= entering
    @cells[way.trunk.first] += entering
    @delay_outside[i] += @waiting[i]

    moves.clear()
    add_moves(edit moves, before, way)
    @served[i] += add_crossings(edit moves, before, road, way, timetable, second)

    // Traffic is delayed by each second in which it doesn't move.
    for move in moves { @standing[move.from] -= move.amount }
    @delay_on_road[i] += @standing[way.trunk.first..=way.last_cell()].sum()
    @departed += apply(edit @cells, moves)
    proof flow.one_more_is_done(scene, i, entering, so_far, @cells)
  }

  prove every way in road.ways { scene.has_advanced(way, @cells) }
  prove every way in road.ways { flow.fits(@cells, way) } by {
    flow.way_still_fits(scene, way, @cells)
  }

  @waited = proof_only(@waited + [@waiting.sum()])
}

// Returns how much left the avenue.
fn apply(edit cells: [Size], moves: [Move]) -> Size {
  claim cells.sum() + result == (old cells).sum()
  claim every cell in 0..cells.size { cells[cell] == (old cells)[cell] + gain(moves, cell) }

  var departed: Size = 0
  for move in moves {
    cells[move.from] -= move.amount
    if move.to is some(to) { cells[to] += move.amount } else { departed += move.amount }
  }

  departed
}

// Adds the moves that don't depend on a light.
fn add_moves(edit moves: List<Move>, cells: [Size], way: Way) {
  claim every cell: Size {
    gain(moves, cell) == gain(old moves, cell) + flow.gain_within(cells, way, cell)
  }

  add_moves_along(edit moves, cells, way.trunk)
  add_moves_into_fork(edit moves, cells, way)
  for turn in Turn.all { add_moves_in_bay(edit moves, cells, way, turn) }
}

fn add_moves_into_fork(edit moves: List<Move>, cells: [Size], way: Way) {
  claim every cell: Size {
    gain(moves, cell) == gain(old moves, cell) + flow.gain_at_fork(cells, way, cell)
  }

  in_fork = cells[way.fork..way.fork + 3].sum()
  forking = min(cells[way.trunk.last], room(way.trunk.shape, in_fork))
  prove forking == flow.forking(cells, way)
  for turn, amount in split(forking, way.left_share, way.right_share) {
    moves.push(Move { from: way.trunk.last, to: way.fork + turn, amount })
  }
}

fn add_moves_in_bay(edit moves: List<Move>, cells: [Size], way: Way, turn: Turn) {
  claim every cell: Size {
    gain(moves, cell) == gain(old moves, cell) + flow.gain_in_bay(cells, way, turn, cell)
  }

  bay = way.bays[Int(turn)].cells
  moves.push(move_into(bay.first, bay.shape, way.fork + Int(turn), cells))
  add_moves_along(edit moves, cells, bay)
}

fn add_moves_along(edit moves: List<Move>, cells: [Size], stretch: Stretch) {
  claim every cell: Size {
    gain(moves, cell) == gain(old moves, cell) + flow.gain_along(cells, stretch, cell)
  }

  for from in stretch.first..stretch.last {
    invariant every cell: Size {
      gain(moves, cell)
        == gain(old moves, cell) + flow.gain_along(cells, Stretch { ..stretch, last: from }, cell)
    }

    moves.push(move_into(from + 1, stretch.shape, from, cells))
  }
}

// Adds the moves over an approach's stop lines, and returns their total.
fn add_crossings(
  edit moves: List<Move>,
  cells: [Size],
  road: Road,
  way: Way,
  timetable: Timetable,
  second: Size,
) -> Size {
  spec scene = Scene { road, timetable, second, cells }
  claim result == scene.total_crossing(way)
  claim every cell: Size {
    gain(moves, cell)
      == gain(old moves, cell) + Turn.all.sum(turn => scene.gain_by_crossing(way, turn, cell))
  }

  var total: Size = 0
  for done, turn in Turn.all {
    invariant total == Turn.all[..done].sum(each => scene.crossing(way, each))
    invariant every cell: Size {
      gain(moves, cell)
        == gain(old moves, cell)
          + Turn.all[..done].sum(each => scene.gain_by_crossing(way, each, cell))
    }

    if timetable.sites[way.intersection].is_green(:vehicles(way.heading, turn), second) {
      crossing = cross_stop_line(cells, road, way.bays[Int(turn)])
      prove crossing.amount == scene.crossing(way, turn)
      total += crossing.amount
      moves.push(crossing)
    }
  }

  total
}

fn move_into(to: Size, shape: Shape, from: Size, cells: [Size]) -> Move {
  Move { from, to, amount: min(cells[from], room(shape, cells[to])) }
}

// Movements that lead to the same block conflict, so the one that's green has all of its room.
fn cross_stop_line(cells: [Size], road: Road, bay: Bay) -> Move {
  from = bay.cells.last
  ready = min(cells[from], bay.cells.shape.passes)
  next = bay.leads_to else return Move { from, to: none, amount: ready }
  trunk = road.ways[next].trunk
  Move { from, to: trunk.first, amount: min(ready, room(trunk.shape, cells[trunk.first])) }
}

// How much may enter a cell in one second. It panics if the cell is already overfull.
fn room(shape: Shape, held: Size) -> Size {
  require held <= shape.holds
  claim held + result <= shape.holds and result <= shape.passes
  claim result == flow.space(shape, held)

  min(((shape.holds - held) * shape.wave) >> 16, shape.passes)
}

// Divides traffic among the turns. What's rounded off a turn goes straight on.
pub fn split(amount: Size, left_share: Share, right_share: Share) -> [Size; 3] {
  claim result[0] + result[1] + result[2] == amount

  // Nothing goes to a movement that has no share, since it would never get a green.
  claim if left_share == 0 { result[0] == 0 }
  claim if right_share == 0 { result[2] == 0 }
  claim if left_share == whole_share or right_share == whole_share { result[1] == 0 }

  left = amount * left_share / whole_share
  right = (amount - left) * right_share / whole_share
  [left, amount - left - right, right]
}
