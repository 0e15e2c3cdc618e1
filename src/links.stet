// An approach that's fed by the previous intersection, under 32 plans.
//
// Its trunk is on the tape, with the cell nearest the fork first. The rows stay where they are, and
// the trunk slides along them by one row a second. So traffic that moves at full speed needs no
// work, and only what's held back is moved, to the row behind. The trunk takes in its gate's rows
// as it goes, and each row that it leaves behind keeps what entered the fork in that second. At the
// end of a span, the trunk is copied back to where it started.
//
//     as a span starts   [ trunk  ][ gate           ]
//     five seconds on    [   ][ trunk  ][ gate      ]
//
// Nothing is held back behind a cell that has at most a second's full flow. So a trunk is only
// worked on as far back as its longest queue in any lane, in groups of cells.
import hint
import ./bays { Bay }
import ./compass { Turn }
import ./lights { Phase, Second, Span, max_span }
import ./plan { Plan }
import ./road { Road, Shape, Share, Way }
import ./rows {
  Row, WideRow, any_over, excess, higher, same, lower, minus, plus, room, room_within, share_of,
  wide_plus, width, zeros,
}
import ./tape { Gate, Layout, group_size }

pub type Link {
  fork: Row,  // The sum of its three parts.
  through: Bay,
  total_forked: WideRow,  // A day at the highest flow fits in a u32.
  front: Size,
  entry: Gate,
  reach: Size,    // Where the last cell that's worked on starts a span. It may be in the gate.
  watched: Size,  // Where a queue would show, after a span's first second, that it needs more.
  way: Size,
  shape: Shape,
  left_share: Share,
  right_share: Share,
}

pub fn Link.new(
  road: Road,
  index: Size,
  plans: [Plan],
  layout: Layout,
  edit groups: List<Group>,
) -> Link {
  way = road.ways[index]
  entry = layout.entry(index)
  var link = Link {
    fork: zeros,
    through: Bay.new(way, :through, way.trunk.shape.passes, plans, layout),
    total_forked: [0; width],
    front: entry.at - way.trunk.size(),
    entry,
    reach: entry.at - way.trunk.size(),
    watched: 0,
    way: index,
    shape: way.trunk.shape,
    left_share: way.left_share,
    right_share: way.right_share,
  }

  link.set_reach(link.front)
  while not link.shape.keeps_full_flow() and not link.is_all_worked_on() {
    link.extend(edit groups)
  }

  link
}

inline fn Link.is_all_worked_on(self) -> Bool { @reach + 1 >= @entry.at }

// If there's no more of the trunk, this watches a row of the gate, which never has a queue.
inline fn Link.set_reach(edit self, reach: Size) {
  @reach = reach
  @watched = if @is_all_worked_on() { @entry.at + 1 } else { reach + 1 }
}

inline fn Link.extend(edit self, edit groups: List<Group>) {
  groups.push(Group { ahead: @reach, shape: @shape })
  @set_reach(@reach + group_size)
}

// Stops working on the last group, if no queue is in it or just ahead of it.
inline fn Link.retract(edit self, tape: [Row], edit groups: List<Group>) {
  if @reach == @front or not @shape.keeps_full_flow() { return }
  ahead = @reach - group_size
  cells = tape[ahead..][..group_size + 1]
  var fullest = zeros
  for i in 0..=group_size { fullest = higher(fullest, cells[i]) }
  if any_over(fullest, same(@shape.passes)) { return }
  _ = groups.remove(
    groups.find_last_where(group => group.ahead == ahead) else panic("it was added")
  )
  @set_reach(ahead)
}

pub inline fn Link.begin_span(edit self, phase: Phase) { @through.begin_span(phase) }

// Moves traffic into the fork, and the through traffic on from there. This comes after all that
// feeds this link, and before the next link along, which changes the room at its own gate.
// Returns whether the gate has room for what the counted streets will send in the next second.
pub inline fn Link.advance(
  edit self,
  edit tape: [Row],
  second: Second,
  bit: Row,
  edit groups: List<Group>,
) -> Bool {
  edit front = tape[@front + second..][..2]
  forking = lower(front[0], room(@shape, @fork))
  front[1] = plus(front[1], minus(front[0], forking))
  front[0] = forking
  space = room(@shape, tape[@entry.slot(second)])
  tape[@entry.room()] = space

  not_left = minus(forking, share_of(forking, @left_share))
  straight = minus(not_left, share_of(not_left, @right_share))
  @fork = plus(forking, @through.advance(edit tape, second, bit, straight))
  if any_over(tape[@watched + second], same(@shape.passes)) {
    hint.cold_path()
    @extend(edit groups)
  }

  not any_over(tape[@entry.slot(second) + 1], space)
}

// What entered the fork in each second of the span so far.
pub inline fn Link.forked(self, tape: [Row]) -> [Row] { tape[@front..][..max_span] }

// The fork's room is shared with what's stuck in front of a turn's bay.
pub inline fn Link.leave_in_fork(edit self, stuck: Row) { @fork = plus(@fork, stuck) }

pub inline fn Link.end_span(edit self, edit tape: [Row], span: Span, edit groups: List<Group>) {
  edit own = tape[@front..@entry.at + max_span]
  var forked = @total_forked
  for row in own[..span] { forked = wide_plus(forked, row) }
  @total_forked = forked
  for i in 0..own.size - max_span { own[i] = own[i + span] }
  for i in own.size - max_span..own.size { own[i] = zeros }
  @retract(tape, edit groups)
}

// Traffic has spent one second moving for each cell that it has entered. This counts all that has
// turned as having reached the stop line.
pub fn Link.seconds_moving(self, road: Road, tape: [Row], lane: Size) -> Int {
  var total = Int(@total_forked[lane]) * road.ways[@way].length() - @through.cells_to_go(lane)
  for at in @front..@entry.at { total += Int(tape[at][lane]) * (@entry.at - at) }
  total
}

// Some cells of a trunk, behind the one that starts a span at `ahead`.
pub type Group { ahead: Size, shape: Shape }

// Holds back what has no room in the next cell. This comes before anything changes the cell ahead.
pub inline fn Group.hold_back(self, edit tape: [Row], second: Second) {
  edit cells = tape[@ahead + second..][..group_size + 2]
  var ahead = cells[0], held = zeros
  for i in 1..=group_size {
    here = cells[i]
    staying = excess(here, room_within(@shape, ahead))
    cells[i] = plus(minus(here, staying), held)
    (ahead, held) = (here, staying)
  }

  cells[group_size + 1] = plus(cells[group_size + 1], held)
}
