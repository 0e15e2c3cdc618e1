// An approach that's fed by the previous intersection, under 32 plans.
//
// Its trunk is on the tape, with the cell nearest the fork first. The rows stay where they are, and
// the trunk slides along them by one row a second. So traffic that moves at full speed needs no
// work, and only what's held back is moved, to the row behind. The trunk takes in its gate's rows
// as it goes, and each row that it leaves behind keeps what entered the fork in that second. At the
// end of a span, the trunk is copied back to where it started.
//
//     as a span starts   [ trunk  ][ gate           ]
//     five seconds on    [   ][ trunk  ][ gate      ]
import ./bays { Bay }
import ./compass { Turn }
import ./lights { Phase, Second, Span, max_span }
import ./plan { Plan }
import ./road { Road, Shape, Share, Way }
import ./rows {
  Row, WideRow, excess, lower, minus, plus, room, room_within, share_of, wide_plus, width, zeros,
}
import ./tape { Gate, Layout }

pub type Link {
  fork: Row,  // The sum of its three parts.
  through: Bay,
  forked: WideRow,  // A day at the highest flow fits in a u32.
  front: Size,
  entry: Gate,
  way: Size,
  shape: Shape,
  left_share: Share,
  right_share: Share,
}

pub fn Link.new(road: Road, index: Size, plans: [Plan], layout: Layout) -> Link {
  way = road.ways[index]
  entry = layout.entry(index)
  Link {
    fork: zeros,
    through: Bay.new(way, :through, plans, layout),
    forked: [0; width],
    front: entry.at - way.trunk.size(),
    entry,
    way: index,
    shape: way.trunk.shape,
    left_share: way.left_share,
    right_share: way.right_share,
  }
}

pub inline fn Link.begin_span(edit self, phase: Phase) { @through.begin_span(phase) }

// Holds back what has no room in the trunk's next cell. This comes before `advance`.
pub inline fn Link.hold_back(self, edit tape: [Row], second: Second) {
  edit cells = tape[@front + second..@entry.at + second + 1]
  var ahead = cells[0], held = zeros
  for i in 1..cells.size - 1 {
    here = cells[i]
    staying = excess(here, room_within(@shape, ahead))
    cells[i] = plus(minus(here, staying), held)
    (ahead, held) = (here, staying)
  }

  cells[cells.size - 1] = plus(cells[cells.size - 1], held)
}

// Moves traffic into the fork, and the through traffic on from there. This comes after all that
// feeds this link, and before the next link along, which changes the room at its own gate.
pub inline fn Link.advance(edit self, edit tape: [Row], second: Second, bit: Row) {
  edit front = tape[@front + second..][..2]
  forking = lower(front[0], room(@shape, @fork))
  front[1] = plus(front[1], minus(front[0], forking))
  front[0] = forking
  tape[@entry.room()] = room(@shape, tape[@entry.slot(second)])

  not_left = minus(forking, share_of(forking, @left_share))
  straight = minus(not_left, share_of(not_left, @right_share))
  @fork = plus(forking, @through.advance(edit tape, second, bit, straight))
}

pub inline fn Link.end_span(edit self, edit tape: [Row], span: Span) {
  edit own = tape[@front..@entry.at + max_span]
  var forked = @forked
  for row in own[..span] { forked = wide_plus(forked, row) }
  @forked = forked
  for i in 0..own.size - max_span { own[i] = own[i + span] }
  for i in own.size - max_span..own.size { own[i] = zeros }
}

// Traffic has spent one second moving for each cell that it has entered. This counts all that has
// turned as having reached the stop line.
pub fn Link.seconds_moving(self, road: Road, tape: [Row], lane: Size) -> Int {
  var total = Int(@forked[lane]) * road.ways[@way].length() - @through.cells_to_go(lane)
  for at in @front..@entry.at { total += Int(tape[at][lane]) * (@entry.at - at) }
  total
}

// A link's bay for left or right turns.
pub type TurnBay {
  pub readonly bay: Bay,
  link: Size,
  taken_first: Share,  // A right turn's share is of what doesn't turn left.
  share: Share,
}

pub fn TurnBay.new(way: Way, turn: Turn, link: Size, plans: [Plan], layout: Layout) -> TurnBay {
  (taken_first, share) = if turn is :left {
    (u16(0), way.left_share)
  } else {
    (way.left_share, way.right_share)
  }

  TurnBay { bay: Bay.new(way, turn, plans, layout), link, taken_first, share }
}

pub inline fn TurnBay.begin_span(edit self, phase: Phase) { @bay.begin_span(phase) }

// This comes after its link's `advance`.
pub inline fn TurnBay.advance(
  edit self,
  edit links: [Link],
  edit tape: [Row],
  second: Second,
  bit: Row,
) {
  edit link = links[@link]
  forking = tape[link.front + second]
  joining = share_of(minus(forking, share_of(forking, @taken_first)), @share)
  link.fork = plus(link.fork, @bay.advance(edit tape, second, bit, joining))
}
