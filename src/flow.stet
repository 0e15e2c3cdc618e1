// What a second does to the cells, as equations. None of this is compiled, and it shares no code
// with the runs that are proved to follow it.
import ./compass { Turn }
import ./greens
import ./road { Road, Shape, Stretch, Way, whole_share }
import ./timetable { Timetable }

part proofs/flow

// How much may enter a cell in one second.
pub spec fn space(shape: Shape, held: Int) -> Int {
  opaque

  claim 0 <= result <= shape.passes and result <= max(shape.holds - held, 0)

  min(max(shape.holds - held, 0) * shape.wave / 65_536, shape.passes)
}

// What moves from a cell that holds `behind` into one of this shape that holds `ahead`.
pub spec fn moving(shape: Shape, behind: Int, ahead: Int) -> Int {
  min(behind, space(shape, ahead))
}

pub spec fn held(cells: [Size], cell: Int) -> Int { cells.get(cell) else 0 }

pub spec fn in_fork(cells: [Size], way: Way) -> Int {
  held(cells, way.fork) + held(cells, way.fork + 1) + held(cells, way.fork + 2)
}

pub spec fn forking(cells: [Size], way: Way) -> Int {
  moving(way.trunk.shape, held(cells, way.trunk.last), in_fork(cells, way))
}

// The part of what enters the fork that takes this turn.
pub spec fn turning(way: Way, turn: Turn, amount: Int) -> Int {
  opaque

  claim if amount >= 0 { 0 <= result <= amount }

  left = amount * way.left_share / whole_share
  right = (amount - left) * way.right_share / whole_share
  match turn {
    :left => left
    :through => amount - left - right
    :right => right
  }
}

pub spec fn only_if(applies: Bool, amount: Int) -> Int {
  if applies { amount } else { 0 }
}

// A cell's gain is what enters it, less what leaves it.
pub spec fn gain_along(cells: [Size], stretch: Stretch, cell: Int) -> Int {
  coming = moving(stretch.shape, held(cells, cell - 1), held(cells, cell))
  going = moving(stretch.shape, held(cells, cell), held(cells, cell + 1))
  only_if(stretch.first < cell <= stretch.last, coming)
    - only_if(stretch.first <= cell < stretch.last, going)
}

// From a turn's part of the fork, up to its stop line.
pub spec fn gain_in_bay(cells: [Size], way: Way, turn: Turn, cell: Int) -> Int {
  bay = way.bays[Int(turn)].cells
  entering = moving(bay.shape, held(cells, way.fork + Int(turn)), held(cells, bay.first))
  only_if(cell == bay.first, entering)
    - only_if(cell == way.fork + Int(turn), entering)
    + gain_along(cells, bay, cell)
}

pub spec fn gain_at_fork(cells: [Size], way: Way, cell: Int) -> Int {
  amount = forking(cells, way)
  only_if(cell == way.fork, turning(way, :left, amount))
    + only_if(cell == way.fork + 1, turning(way, :through, amount))
    + only_if(cell == way.fork + 2, turning(way, :right, amount))
    - only_if(cell == way.trunk.last, amount)
}

// From all of an approach's moves that don't depend on a light.
pub spec fn gain_within(cells: [Size], way: Way, cell: Int) -> Int {
  opaque

  claim if cell < way.trunk.first or cell > way.last_cell() { result == 0 }

  gain_along(cells, way.trunk, cell)
    + gain_at_fork(cells, way, cell)
    + gain_in_bay(cells, way, :left, cell)
    + gain_in_bay(cells, way, :through, cell)
    + gain_in_bay(cells, way, :right, cell)
}

// How things stand as a second begins.
pub spec data Scene { road: Road, timetable: Timetable, second: Size, cells: [Size] }

pub spec fn Scene.is_green(self, way: Way, turn: Turn) -> Bool {
  opaque

  @timetable.sites.get(way.intersection) is some(site)
    and site.is_green(:vehicles(way.heading, turn), @second)
}

pub spec fn Scene.space_at_start(self, way: Way) -> Int {
  space(way.trunk.shape, held(@cells, way.trunk.first))
}

// What crosses a stop line.
pub spec fn Scene.crossing(self, way: Way, turn: Turn) -> Int {
  opaque

  claim result >= 0 and (@is_green(way, turn) or result == 0)
  claim if way.bays[Int(turn)].leads_to is some(next) and next < @road.ways.size {
    result <= @space_at_start(@road.ways[next])
  }

  bay = way.bays[Int(turn)]
  ready = only_if(@is_green(way, turn), min(held(@cells, bay.cells.last), bay.cells.shape.passes))
  if bay.leads_to is some(next) and next < @road.ways.size {
    min(ready, @space_at_start(@road.ways[next]))
  } else {
    ready
  }
}

pub spec fn Scene.total_crossing(self, way: Way) -> Int {
  @crossing(way, :left) + @crossing(way, :through) + @crossing(way, :right)
}

pub spec fn Scene.gain_by_crossing(self, way: Way, turn: Turn, cell: Int) -> Int {
  only_if(@leads_to(way, turn, cell), @crossing(way, turn))
    - only_if(cell == way.bays[Int(turn)].cells.last, @crossing(way, turn))
}

// From all that an approach's traffic does.
pub spec fn Scene.gain(self, way: Way, cell: Int) -> Int {
  opaque

  gain_within(@cells, way, cell)
    + @gain_by_crossing(way, :left, cell)
    + @gain_by_crossing(way, :through, cell)
    + @gain_by_crossing(way, :right, cell)
}

pub spec fn Scene.leads_to(self, way: Way, turn: Turn, cell: Int) -> Bool {
  way.bays[Int(turn)].leads_to is some(next)
    and next < @road.ways.size
    and @road.ways[next].trunk.first == cell
}

// Each of an approach's cells has changed by just its gain. The first may also have taken in
// traffic from outside or from the previous intersection, but no more than it had room for.
pub spec fn Scene.has_advanced(self, way: Way, after: [Size]) -> Bool {
  every cell in way.trunk.first..=way.last_cell() {
    joined = held(after, cell) - held(@cells, cell) - @gain(way, cell)
    0 <= joined <= only_if(cell == way.trunk.first, @space_at_start(way))
  }
}

// The light is red, or the first cell of the block beyond it has no room. Room is rounded down, so
// that happens just short of what the cell holds.
pub spec fn Scene.is_stopped(self, way: Way, turn: Turn) -> Bool {
  if not @is_green(way, turn) { return true }
  way.bays[Int(turn)].leads_to is some(next)
    and @road.ways.get(next) is some(block)
    and @space_at_start(block) == 0
}

// None of an approach's cells holds more than it does in a jam.
pub spec fn fits(cells: [Size], way: Way) -> Bool {
  opaque

  stretch_fits(cells, way.trunk)
    and in_fork(cells, way) <= way.trunk.shape.holds
    and every bay in way.bays { stretch_fits(cells, bay.cells) }
}

spec fn stretch_fits(cells: [Size], stretch: Stretch) -> Bool {
  every cell in stretch.first..=stretch.last { held(cells, cell) <= stretch.shape.holds }
}
