// An approach where traffic enters from outside, under 32 plans. Its trunk is one cell.
import ./avenue { PerHour }
import ./bays { Bay }
import ./lights { Phase, Second }
import ./plan { Plan }
import ./road { Road, Shape, Share }
import ./rows { Row, WideRow, lower, minus, plus, room, share_of, width, zeros }
import ./tape { Layout }

pub type Entrance {
  waiting: WideRow,  // A day at the highest arrival rate fits in a u32.
  trunk: Row,
  fork: Row,  // The sum of its three parts.
  bays: [Bay; 3],
  way: Size,
  shape: Shape,
  left_share: Share,
  right_share: Share,
}

pub fn Entrance.new(road: Road, index: Size, plans: [Plan], layout: Layout) -> Entrance {
  way = road.ways[index]
  Entrance {
    waiting: [0; width],
    trunk: zeros,
    fork: zeros,
    bays: [
      Bay.new(way, :left, plans, layout),
      Bay.new(way, :through, plans, layout),
      Bay.new(way, :right, plans, layout),
    ],
    way: index,
    shape: way.trunk.shape,
    left_share: way.left_share,
    right_share: way.right_share,
  }
}

pub inline fn Entrance.begin_span(edit self, phase: Phase) {
  for turn in 0..3 { @bays[turn].begin_span(phase) }
}

pub inline fn Entrance.advance(
  edit self,
  edit tape: [Row],
  second: Second,
  bit: Row,
  arrivals: [PerHour],
) {
  entering = admit(edit @waiting, u32(arrivals[@way]), room(@shape, @trunk))
  forking = lower(@trunk, room(@shape, @fork))
  @trunk = plus(minus(@trunk, forking), entering)

  left = share_of(forking, @left_share)
  right = share_of(minus(forking, left), @right_share)
  var fork = plus(forking, @bays[0].advance(edit tape, second, bit, left))
  fork = plus(fork, @bays[1].advance(edit tape, second, bit, minus(minus(forking, left), right)))
  @fork = plus(fork, @bays[2].advance(edit tape, second, bit, right))
}

// Adds the arrivals to what's waiting, and takes out as much as there's room for.
inline fn admit(edit waiting: WideRow, arriving: u32, space: Row) -> Row {
  var entering = zeros
  for k in 0..width {
    ready = waiting[k] +% arriving
    admitted = min(ready, u32(space[k]))
    waiting[k] = ready -% admitted
    entering[k] = u16.wrap(admitted)
  }

  entering
}

// Traffic has spent one second moving for each cell that it has entered.
pub fn Entrance.seconds_moving(self, road: Road, lane: Size) -> Int {
  arrived = road.periods.sum(period => period.arrivals[@way] * (period.end - period.start))
  forked = arrived - @waiting[lane] - @trunk[lane]
  forked * road.ways[@way].length() + @trunk[lane] - @bays.sum(bay => bay.cells_to_go(lane))
}
