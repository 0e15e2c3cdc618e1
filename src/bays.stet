// One turn's traffic on an approach, from the fork to the stop line, under 32 plans.
import ./compass { Turn }
import ./lights { Light, Phase, Second, if_green }
import ./plan { Plan }
import ./road { Shape, Way }
import ./rows { Row, lower, minus, plus, room, room_within, same, zeros }
import ./tape { Gate, Layout }

pub type Bay {
  greens: Row,
  light: Light,
  cells: List<Row>,  // This turn's part of the fork, and then the bay's own cells.
  gate: Gate,
  shape: Shape,
}

pub fn Bay.new(way: Way, turn: Turn, plans: [Plan], layout: Layout) -> Bay {
  stretch = way.bays[Int(turn)].cells
  Bay {
    greens: zeros,
    light: Light.of(plans, way, turn),
    cells: List.filled(1 + stretch.size(), zeros),
    gate: layout.gate_after(way, turn),
    shape: stretch.shape,
  }
}

pub inline fn Bay.begin_span(edit self, phase: Phase) { @greens = @light.greens(phase) }

// Moves the traffic on by a second, as more joins the fork. Returns what couldn't leave the fork.
pub inline fn Bay.advance(
  edit self,
  edit tape: [Row],
  second: Second,
  bit: Row,
  joining: Row,
) -> Row {
  // A loop is only unrolled if its length is known, so the usual lengths each get a copy.
  match @cells.size {
    4 => @advance_cells(4, edit tape, second, bit, joining)
    5 => @advance_cells(5, edit tape, second, bit, joining)
    else => @advance_cells(@cells.size, edit tape, second, bit, joining)
  }
}

inline fn Bay.advance_cells(
  edit self,
  count: Size,
  edit tape: [Row],
  second: Second,
  bit: Row,
  joining: Row,
) -> Row {
  require count == @cells.size, count >= 2

  var here = @cells[1], coming = lower(@cells[0], room(@shape, here))
  stuck = minus(@cells[0], coming)
  @cells[0] = plus(stuck, joining)
  for i in 2..count {
    next = @cells[i]
    going = lower(here, room_within(@shape, next))
    @cells[i - 1] = plus(minus(here, going), coming)
    (coming, here) = (going, next)
  }

  leaving = if_green(lower(lower(here, same(@shape.passes)), tape[@gate.room()]), @greens, bit)
  @cells[count - 1] = plus(minus(here, leaving), coming)
  @gate.admit(edit tape, second, leaving)
  stuck
}

// How many more cells this lane's traffic has to enter before it reaches the stop line.
pub fn Bay.cells_to_go(self, lane: Size) -> Int {
  var total = 0
  for i, row in @cells { total += Int(row[lane]) * (@cells.size - 1 - i) }
  total
}
