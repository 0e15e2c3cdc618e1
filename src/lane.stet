// One lane of a batch's rows, in exact numbers and in flow.stet's terms. None of this is compiled.
import ./flow { moving, space }
import ./road { Shape }
import ./rows { Lane, Row }

pub spec fn lane_of(rows: [Row], lane: Lane) -> [Int] {
  claim result.size == rows.size and every i in 0..rows.size { result[i] == rows[i][lane] }

  rows.map(row => Int(row[lane]))
}

// What `space` would be if a cell could pass any amount.
pub spec fn loose_space(shape: Shape, held: Int) -> Int {
  opaque

  claim 0 <= result <= max(shape.holds - held, 0)
    and min(result, shape.passes) == space(shape, held)

  max(shape.holds - held, 0) * shape.wave / 65_536
}

// Nothing is held back behind a cell that has at most a second's full flow.
pub proof fn has_full_space(shape: Shape, held: Int) {
  require shape.keeps_full_flow(), held <= shape.passes

  about loose_space(shape, held)
  claim space(shape, held) == shape.passes
}

// Whether the move between two cells keeps to `passes` by itself, so that a batch needn't limit it.
pub spec fn is_paced(shape: Shape, behind: Int, ahead: Int) -> Bool {
  behind <= shape.passes or loose_space(shape, ahead) <= shape.passes
}

pub proof fn stays_paced(shape: Shape, behind: Int, ahead: Int, coming: Int, going: Int) {
  require is_paced(shape, behind, ahead), ahead <= shape.holds
  require coming <= shape.passes, 0 <= going <= shape.passes

  between = moving(shape, behind, ahead)
  claim is_paced(shape, behind - between + coming, ahead - going + between)
}

// A turn's part of the fork and then its bay's own cells, as a second begins. In that second,
// `joining` enters the fork, and up to `allowed` may cross the stop line.
pub spec data BayLane { shape: Shape, cells: [Int], joining: Int, allowed: Int }

pub spec fn BayLane.leaving(self, cell: Int) -> Int {
  here = @cells.get(cell) else return @joining
  next = @cells.get(cell + 1) else return min(here, @allowed)
  moving(@shape, here, next)
}

pub spec fn BayLane.crossing(self) -> Int { @leaving(@cells.size - 1) }

pub spec fn BayLane.becomes(self, after: [Int]) -> Bool {
  after.size == @cells.size
    and every i in 0..after.size { after[i] == @cells[i] + @leaving(i - 1) - @leaving(i) }
}

spec fn first_paced(is_narrower: Bool) -> Int {
  if is_narrower { 1 } else { 0 }
}

// None of a bay's own cells is overfull, and they're paced. So is its part of the fork, unless the
// bay is narrower than the trunk. All that is true of an empty bay.
pub spec fn is_in_bounds(shape: Shape, cells: [Int], is_narrower: Bool) -> Bool {
  (every i in 0..cells.size { cells[i] >= 0 and (i == 0 or cells[i] <= shape.holds) })
    and every i in first_paced(is_narrower)..cells.size - 1 {
      is_paced(shape, cells[i], cells[i + 1])
    }
}

pub spec fn BayLane.can_advance(self, is_narrower: Bool) -> Bool {
  @cells.size >= 2
    and is_in_bounds(@shape, @cells, is_narrower)
    and 0 <= @allowed <= @shape.passes
    and 0 <= @joining <= u16.max_value() - @cells[0]
    and (is_narrower or @joining <= @shape.passes)
}

pub proof fn stays_in_bounds(bay: BayLane, after: [Int], is_narrower: Bool) {
  require bay.can_advance(is_narrower), bay.becomes(after)
  claim is_in_bounds(bay.shape, after, is_narrower)

  prove every i in first_paced(is_narrower)..after.size - 1 {
    is_paced(bay.shape, after[i], after[i + 1])
  } by {
    stays_paced(bay.shape, bay.cells[i], bay.cells[i + 1], bay.leaving(i - 1), bay.leaving(i + 1))
  }
}
