// One list of rows, through which the parts of a batch pass traffic to each other.
//
// Traffic that crosses a stop line goes to a Gate, which is a block's entrance or a way off the
// avenue. A gate has a row for what enters in each second of the span, and one for its room.
import ./compass { Turn }
import ./lights { Second, Span, max_span }
import ./road { Road, Way }
import ./rows { Lane, Row, TotalRow, WideRow, plus, same, wide_plus, width, zeros }

// A trunk's cells are worked on this many at a time, so a gate has spare rows for the overhang.
pub const group_size = 4
const gate_rows = max_span + group_size

pub data Gate { at: u32 }

pub inline fn Gate.slot(self, second: Second) -> Int { Int(@at) + second }

pub inline fn Gate.room(self) -> Int { Int(@at) + gate_rows }

pub inline fn Gate.admit(self, edit tape: [Row], second: Second, amount: Row) {
  edit rows = tape[@at..=@room()]
  rows[second] = plus(rows[second], amount)
}

fn add_gate(edit tape: List<Row>, room: u16) -> Gate {
  gate = Gate { at: u32(tape.size) }
  tape.grow_by(gate_rows, zeros)
  tape.push(same(room))
  gate
}

// Where everything is on the tape. A block's trunk comes just before its gate.
pub type Layout {
  pub readonly exits: List<Gate>,
  intersections_per_exit: Int,
  entries: List<Gate?>,  // By Way.
}

pub fn lay_out(road: Road) -> (Layout, List<Row>) {
  // By `timing.few_are_green_together`, this many intersections can share an exit, and what leaves
  // them in a second fits in a u16. A turn's one lane passes no more than the through lanes do.
  var most_leaving = 0
  for way in road.ways {
    most_leaving =
      max(most_leaving, 2 * (Int(way.trunk.shape.passes) + way.bays[0].cells.shape.passes))
  }

  intersections_per_exit = u16.max_value() / most_leaving
  var tape = List<Row>(), exits = List<Gate>(), entries = List<Gate?>()
  gates = road.ways.count(way => not way.is_entrance)
    + (road.ways.size / 4).ceil_div(intersections_per_exit)
  tape.reserve(gates * (gate_rows + 1) + road.ways.sum(way => way.trunk.size()))
  for way in road.ways {
    if way.intersection / intersections_per_exit == exits.size {
      exits.push(add_gate(edit tape, u16.max_value()))
    }

    if way.is_entrance {
      entries.push(none)
    } else {
      tape.grow_by(way.trunk.size(), zeros)
      entries.push(add_gate(edit tape, way.trunk.shape.room_when_empty()))
    }
  }

  (Layout { exits, intersections_per_exit, entries }, tape)
}

pub fn Layout.entry(self, way: Size) -> Gate { @entries[way] else panic("a block leads here") }

pub fn Layout.gate_after(self, way: Way, turn: Turn) -> Gate {
  next = way.bays[Int(turn)].leads_to else return @exits[way.intersection / @intersections_per_exit]
  @entry(next)
}

// What has left the avenue.
pub type Departures {
  pub readonly amount: TotalRow = [0; width],
  pub readonly seconds_gone: TotalRow = [0; width],  // For all of it, how long ago that was.
}

pub fn Departures.new() -> Departures { Departures {} }

// Counts what left in a span, and empties the exits.
pub inline fn Departures.count(edit self, edit tape: [Row], exits: [Gate], span: Span) {
  for k in 0..width { @seconds_gone[k] = @seconds_gone[k] +% @amount[k] *% span }
  for exit in exits {
    (amount, gone) = add_up(tape[exit.slot(0)..exit.slot(0) + span])
    tape[exit.slot(0)..=exit.slot(max_span - 1)].fill(zeros)
    for k in 0..width { @amount[k] = @amount[k] +% Int(amount[k]) }
    for k in 0..width { @seconds_gone[k] = @seconds_gone[k] +% Int(gone[k]) }
  }
}

// Takes what left in each second of a span. Returns the total, and how long all of it has been
// gone.
inline fn add_up(leaving: [Row]) -> (WideRow, WideRow) {
  proved require leaving.size <= max_span
  claim every k: Lane {
    result.0[k] == total_left(leaving, k, leaving.size)
      and result.1[k] == total_gone(leaving, k, leaving.size)
  }

  var amount: WideRow = [0; width], gone: WideRow = [0; width]
  for second, row in leaving {
    invariant every k: Lane {
      amount[k] == total_left(leaving, k, second)
        and amount[k] <= second * u16.max_value()
        and gone[k] == total_gone(leaving, k, second)
        and gone[k] <= second * max_span * u16.max_value()
    }

    amount = wide_plus(amount, row)
    for k in 0..width { gone[k] = gone[k] +% amount[k] }
  }

  (amount, gone)
}

spec fn total_left(leaving: [Row], k: Lane, seconds: Int) -> Int {
  row = leaving.get(seconds - 1) else return 0
  total_left(leaving, k, seconds - 1) + row[k]
}

spec fn total_gone(leaving: [Row], k: Lane, seconds: Int) -> Int {
  if seconds <= 0 {
    0
  } else {
    total_gone(leaving, k, seconds - 1) + total_left(leaving, k, seconds)
  }
}
