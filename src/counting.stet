// Why a bay can be kept as a count of its queue, a second at a time. None of this is compiled.
// That a batch starts and stops counting at the right times is only tested.
import ./flow { space }
import ./lane { BayLane, has_full_space }
import ./road { Shape }

// What's in the first n cells.
pub spec fn in_first(cells: [Int], n: Int) -> Int {
  if n <= 0 { 0 } else { in_first(cells, n - 1) + (cells.get(n - 1) else 0) }
}

// `driving` is what each cell would hold if nothing had been held up, which is what joined the fork
// in each of the latest seconds.
pub spec data Count { queue: Int, driving: [Int] }

// What's still in the first n cells, though it has had time to leave them.
spec fn Count.late(self, cells: [Int], n: Int) -> Int { in_first(cells, n) - in_first(@driving, n) }

// Whatever is late has a second's full flow in the next cell.
spec fn Count.is_pressing(self, shape: Shape, cells: [Int], n: Int) -> Bool {
  @late(cells, n) == 0 or @late(cells, n) > 0 and (cells.get(n) else shape.passes) >= shape.passes
}

pub spec fn Count.stands_for(self, shape: Shape, cells: [Int]) -> Bool {
  @driving.size == cells.size
    and @queue == @late(cells, cells.size)
    and (every amount in @driving { 0 <= amount <= shape.passes })
    and every n in 0..=cells.size { @is_pressing(shape, cells, n) }
}

// A bay in which nothing has been held up has no queue. An empty one is such a bay.
pub proof fn a_count_can_start(shape: Shape, cells: [Int]) {
  require every amount in cells { 0 <= amount <= shape.passes }
  claim Count { queue: 0, driving: cells }.stands_for(shape, cells)
}

// The count sends just as much over the stop line as the cells would, and goes on standing for
// them.
pub proof fn a_count_serves_the_same(bay: BayLane, after: [Int], count: Count) {
  require bay.shape.keeps_full_flow(), bay.can_advance(true), bay.joining <= bay.shape.passes
  require bay.becomes(after), count.stands_for(bay.shape, bay.cells)

  last = after.size - 1
  ready = count.queue + count.driving[last]
  next = Count { queue: ready - bay.crossing(), driving: [bay.joining] + count.driving[..last] }
  claim bay.crossing() == min(ready, bay.allowed)
  claim next.stands_for(bay.shape, after)

  prove count.is_pressing(bay.shape, bay.cells, last)
  prove every n in 1..=after.size {
    next.late(after, n) == count.late(bay.cells, n) + count.driving[n - 1] - bay.leaving(n - 1)
  }

  // Traffic only gets late behind a cell that's too full to take it, and a second can't drain that
  // cell below a full flow.
  prove every n in 1..=after.size { next.is_pressing(bay.shape, after, n) } by {
    prove count.is_pressing(bay.shape, bay.cells, n - 1)
    if n < after.size {
      space_falls_slowly(bay.shape, bay.shape.passes, bay.cells[n])
    }
  }
}

// What's in the first n of a bay's own cells, which come after its part of the fork.
pub spec fn in_bay(cells: [Int], n: Int) -> Int { in_first(cells, n + 1) - in_first(cells, 1) }

pub spec fn is_roomy(cells: [Int], most_joining: Int, each_cell: Int) -> Bool {
  in_first(cells, 1) <= most_joining
    and every n in 0..cells.size { in_bay(cells, n) <= n * each_cell }
}

// A roomy bay leaves nothing in the fork, so the trunk behind it can't tell that it's only counted.
// It stays roomy for as long as its total allows.
pub proof fn a_roomy_bay_takes_all(bay: BayLane, after: [Int], most_joining: Int, each_cell: Int) {
  require bay.can_advance(true), bay.becomes(after)
  require bay.joining <= most_joining <= min(each_cell, space(bay.shape, each_cell))

  length = after.size - 1

  require is_roomy(bay.cells, most_joining, each_cell)
  require in_bay(bay.cells, length) + most_joining <= length * each_cell

  claim bay.leaving(0) == bay.cells[0]
  claim in_bay(after, length) <= in_bay(bay.cells, length) + most_joining
  claim is_roomy(after, most_joining, each_cell)

  prove every n in 0..=length {
    in_bay(after, n) == in_bay(bay.cells, n) + bay.leaving(0) - bay.leaving(n)
  }

  prove every n in 1..length { in_bay(after, n) <= n * each_cell } by {
    space_falls_slowly(bay.shape, each_cell, bay.cells[n + 1])
  }
}

proof fn space_falls_slowly(shape: Shape, held: Int, other: Int) {
  claim space(shape, other) >= space(shape, held) - max(other - held, 0)
}
