// An approach that's fed by the previous intersection, under 32 plans.
//
// Its trunk is on the tape, with the cell nearest the fork first. The rows stay where they are, and
// the trunk slides along them by one row a second. So traffic that moves at full speed needs no
// work, and only what's held back is moved, to the row behind. The trunk takes in its gate's rows
// as it goes, and at the end of a span, it's copied back to where it started.
//
//     as a span starts   [ trunk  ][ gate           ]
//     five seconds on    [   ][ trunk  ][ gate      ]
//
// Nothing is held back behind a cell that has at most a second's full flow. So a trunk is only
// worked on as far back as its longest queue in any lane, in groups of cells.
import ./bays { Bay, Tick, advance_bay, rows_in_bay, with_length }
import ./flow { moving, only_if }
import ./lane { is_paced }
import ./lights { Second, Span, max_span }
import ./road { Shape, Way }
import ./rows {
  Lane, Row, any_over, excess, higher, lower, minus, plus, room, room_within, same, width, zeros,
}
import ./shares { Fractions }
import ./tape { Gate, group_size }

// This is read in every second, so it's kept small.
pub type Link {
  // Its row has the sum of the fork's three parts. The through bay's rows come next.
  pub readonly fork: u32,
  bay_length: u32,  // It's 0 if no traffic goes straight on.
  front: u32,
  entry: Gate,
  exit: Gate,
  reach: u32,    // Where the last cell that's worked on starts a span. It may be in the gate.
  watched: u32,  // Where a queue would show, after a span's first second, that it needs more.
  shape: Shape,
  fractions: Fractions,
}

pub fn Link.new(way: Way, entry: Gate, fork: u32, through: Bay, edit groups: List<Group>) -> Link {
  require through.at == fork + 1

  front = u32(entry.at - way.trunk.size())
  var link = Link {
    fork,
    bay_length: if way.bays[1].is_used { through.length } else { 0 },
    front,
    entry,
    exit: through.gate,
    reach: front,
    watched: front,
    shape: way.trunk.shape,
    fractions: Fractions.of(way),
  }

  link.set_reach(front)
  while not link.shape.keeps_full_flow() and not link.is_all_worked_on() {
    link.extend(edit groups)
  }

  link
}

pub inline fn Link.is_all_worked_on(self) -> Bool { @reach + 1 >= @entry.at }

// If there's no more of the trunk, this watches a row of the gate, which never has a queue.
inline fn Link.set_reach(edit self, reach: u32) {
  @reach = reach
  @watched = if @is_all_worked_on() { @entry.at + 1 } else { reach + 1 }
}

inline fn Link.extend(edit self, edit groups: List<Group>) {
  groups.push(Group { ahead: @reach, shape: @shape })
  @set_reach(@reach + group_size)
}

// Stops working on the last group, if no queue is in it or just ahead of it.
inline fn Link.retract(edit self, tape: [Row], edit groups: List<Group>) {
  claim @reach == old @reach
    or @reach + group_size == old @reach
      and every k: Lane { Group { ahead: @reach, shape: @shape }.flows_freely(tape, k) }

  if @reach == @front or not @shape.keeps_full_flow() { return }
  ahead = @reach - group_size
  cells = tape[ahead..=@reach]
  var fullest = zeros
  for i in 0..=group_size { fullest = higher(fullest, cells[i]) }
  if any_over(fullest, same(@shape.passes)) { return }
  at = groups.find_last_where(group => group.ahead == ahead) else panic("it was added")
  _ = groups.remove(at)
  @set_reach(ahead)
}

// Moves traffic into the fork, and the through traffic on from there. Returns what entered the
// fork.
pub inline fn Link.advance(self, edit rows: [Row], edit tape: [Row], tick: Tick) -> Row {
  at = Int(@front) + tick.second
  edit front = tape[at..at + 2]
  forking = lower(front[0], room(@shape, rows[@fork]))
  front[1] = plus(front[1], minus(front[0], forking))
  straight = @fractions.split(forking)[1]
  with_length(@bay_length, length => {
    edit own = rows[@fork..=Int(@fork) + rows_in_bay(length)]
    if length == 0 {
      own[0] = forking
      return
    }

    own[0] =
      plus(forking, advance_bay(edit own[1..], @shape, false, straight, @exit, edit tape, tick))
  })

  forking
}

// Takes in another group if a queue has reached the last. Returns whether that completed the trunk.
pub inline fn Link.follow_queue(
  edit self,
  tape: [Row],
  second: Second,
  edit groups: List<Group>,
) -> Bool {
  // A queue in any one lane is enough.
  claim if any k in 0..width { tape[old @watched + second][k] > @shape.passes } {
    groups == old groups + [Group { ahead: old @reach, shape: @shape }]
      and @reach == old @reach + group_size
  }

  if not any_over(tape[Int(@watched) + second], same(@shape.passes)) { return false }
  @extend(edit groups)
  @is_all_worked_on()
}

// Works out the gate's room for the next second, which only changes once the whole trunk is worked
// on. Returns whether that's enough for what the counted streets will send.
pub inline fn Link.update_gate(self, edit tape: [Row], second: Second) -> Bool {
  edit gate = tape[@entry.at..=@entry.room()]
  space = room(@shape, gate[second])
  gate[gate.size - 1] = space
  not any_over(gate[second + 1], space)
}

pub inline fn Link.end_span(edit self, edit tape: [Row], span: Span, edit groups: List<Group>) {
  edit trunk = tape[@front..Int(@entry.at) + span]
  for i in span..trunk.size { trunk[i - span] = trunk[i] }
  edit gate = tape[@entry.at..Int(@entry.at) + max_span]
  for i in 0..max_span { gate[i] = zeros }
  @retract(tape, edit groups)
}

// The seconds that the traffic which is still in the trunk has spent moving along it.
pub fn Link.seconds_moving(self, tape: [Row], lane: Size) -> Int {
  var total = 0
  for at in Int(@front)..@entry.at { total += Int(tape[at][lane]) * (@entry.at - at) }
  total
}

// What's in this lane's trunk.
pub fn Link.remaining(self, tape: [Row], lane: Size) -> Int {
  tape[@front..@entry.at].sum(row => Int(row[lane]))
}

// Some cells of a trunk, behind the one that starts a span at `ahead`.
pub type Group { ahead: u32, shape: Shape }

// Cell 0 is the one that's ahead of the group, and the others count back from there.
spec fn Group.held(self, tape: [Row], k: Lane, cell: Int) -> Int {
  row = tape.get(@ahead + cell) else return 0
  row[k]
}

spec fn Group.is_in_bounds(self, tape: [Row], k: Lane) -> Bool {
  every cell in 1..=group_size {
    @held(tape, k, cell - 1) <= @shape.holds
      and is_paced(@shape, @held(tape, k, cell), @held(tape, k, cell - 1))
  }
}

spec fn Group.flows_freely(self, tape: [Row], k: Lane) -> Bool {
  @shape.keeps_full_flow()
    and every cell in 0..=group_size { @held(tape, k, cell) <= @shape.passes }
}

// What the plain run would leave behind in one of the group's own cells.
spec fn Group.staying(self, tape: [Row], k: Lane, cell: Int) -> Int {
  here = @held(tape, k, cell)
  only_if(1 <= cell <= group_size, here - moving(@shape, here, @held(tape, k, cell - 1)))
}

// Holds back what has no room in the next cell. This comes before anything changes the cell ahead.
pub inline fn Group.hold_back(self, edit tape: [Row], second: Second) {
  // A lane that's in bounds holds back just what the plain run does. Only the row behind the group
  // could wrap, since the group doesn't decide what's in it.
  claim every k: Lane {
    before = (old tape)[second..]
    if @is_in_bounds(before, k) {
      every cell in 0..=group_size + 1 {
        exact = @held(before, k, cell) - @staying(before, k, cell) + @staying(before, k, cell - 1)
        @held(tape[second..], k, cell) == exact or cell > group_size and exact > u16.max_value()
      }
    }
  }

  // So it makes no difference whether a group that has no queue is worked on.
  claim every k: Lane {
    before = (old tape)[second..]
    if @flows_freely(before, k) {
      every cell in 0..=group_size + 1 { @held(tape[second..], k, cell) == @held(before, k, cell) }
    }
  }

  at = Int(@ahead) + second
  edit cells = tape[at..at + group_size + 2]
  var ahead = cells[0], held = zeros
  for i in 1..=group_size {
    here = cells[i]
    staying = excess(here, room_within(@shape, ahead))
    going = minus(here, staying)
    cells[i] = if i == 1 { going } else { plus(going, held) }
    (ahead, held) = (here, staying)
  }

  cells[group_size + 1] = plus(cells[group_size + 1], held)
}
