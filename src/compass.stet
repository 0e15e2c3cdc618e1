// The ways through an intersection. The avenue runs from west to east, and traffic keeps right.

pub type Side = north | east | south | west
pub type Heading = eastbound | westbound | northbound | southbound
pub type Turn = left | through | right

// Everything that has a light: a stream of vehicles, or the crosswalk on one side.
pub type Signal = vehicles(Heading, Turn) | walkers(Side)

pub const signal_count = 16

// In the order of a report, which has a row for each heading and the crosswalk on its right.
pub const signals: [Signal; signal_count] = [
  :vehicles(:eastbound, :left),
  :vehicles(:eastbound, :through),
  :vehicles(:eastbound, :right),
  :walkers(:south),
  :vehicles(:westbound, :left),
  :vehicles(:westbound, :through),
  :vehicles(:westbound, :right),
  :walkers(:north),
  :vehicles(:northbound, :left),
  :vehicles(:northbound, :through),
  :vehicles(:northbound, :right),
  :walkers(:east),
  :vehicles(:southbound, :left),
  :vehicles(:southbound, :through),
  :vehicles(:southbound, :right),
  :walkers(:west),
]

pub fn Signal.index(self) -> Size {
  claim result < signal_count and signals[result] == self
  claim every i in 0..signal_count {
    if signals[i] == self { i == result }
  }

  match self {
    :vehicles(heading, turn) => 4 * Int(heading) + Int(turn)
    :walkers(side) => 4 * Int(side.traffic_beside()) + 3
  }
}

pub fn Signal.label(self) -> Text {
  match self {
    :vehicles(heading, turn) => "{heading.name} {turn.name}"
    :walkers(side) => "the {side.name} side crosswalk"
  }
}

pub fn Heading.is_on_avenue(self) -> Bool { self is :eastbound | :westbound }

pub fn Heading.opposite(self) -> Heading { @after(:left).after(:left) }

// The other road's traffic that a driver sees coming from the right.
pub fn Heading.coming_from_right(self) -> Heading { @after(:left) }

pub fn Heading.after(self, turn: Turn) -> Heading { heading_after(self, turn) }

table heading_after(heading: Heading, turn: Turn) -> Heading {
  :eastbound  | :left    => :northbound
  :eastbound  | :through => :eastbound
  :eastbound  | :right   => :southbound
  :westbound  | :left    => :southbound
  :westbound  | :through => :westbound
  :westbound  | :right   => :northbound
  :northbound | :left    => :westbound
  :northbound | :through => :northbound
  :northbound | :right   => :eastbound
  :southbound | :left    => :eastbound
  :southbound | :through => :southbound
  :southbound | :right   => :westbound
}

// The traffic that has this side's crosswalk on its right, and so can go straight beside it.
pub fn Side.traffic_beside(self) -> Heading {
  match self {
    :north => :westbound
    :east => :northbound
    :south => :eastbound
    :west => :southbound
  }
}

// Whether two paths cross or merge. This is worked out from the shape of an intersection alone, and
// shares nothing with the code that arranges the greens.
pub spec fn conflicts(a: Signal, b: Signal) -> Bool {
  match (a, b) {
    (:vehicles(heading, turn), :vehicles(other, other_turn)) => {
      from = entry_point(heading)
      to = exit_point(heading, turn)
      other_to = exit_point(other, other_turn)
      crosses = is_between(entry_point(other), from, to) != is_between(other_to, from, to)
      heading != other and (to == other_to or crosses)
    }
    (:vehicles(heading, turn), :walkers(side)) => drives_over(heading, turn, side)
    (:walkers(side), :vehicles(heading, turn)) => drives_over(heading, turn, side)
    (:walkers(_), :walkers(_)) => false
  }
}

// Eight points go clockwise around the intersection: the north side's way in and way out are 0 and
// 1, the east side's are 2 and 3, and so on.
spec fn entry_point(heading: Heading) -> Int {
  match heading {
    :southbound => 0
    :westbound => 2
    :northbound => 4
    :eastbound => 6
  }
}

spec fn exit_point(heading: Heading, turn: Turn) -> Int {
  points_on = match turn {
    :left => 3
    :through => 5
    :right => 7
  }

  (entry_point(heading) + points_on) % 8
}

spec fn is_between(point: Int, a: Int, b: Int) -> Bool { min(a, b) < point < max(a, b) }

spec fn drives_over(heading: Heading, turn: Turn, side: Side) -> Bool {
  entry_point(heading) == 2 * Int(side) or exit_point(heading, turn) == 2 * Int(side) + 1
}

// Cases that any signal engineer knows, so that a slip in `conflicts` can't empty it.
pub proof fn familiar_conflicts(heading: Heading, turn: Turn) {
  claim conflicts(:vehicles(heading, :left), :vehicles(heading.opposite(), :through))
  claim conflicts(:vehicles(heading, :left), :vehicles(heading.opposite(), :right))
  claim conflicts(:vehicles(heading, :through), :vehicles(heading.after(:left), turn))
  claim conflicts(:vehicles(heading, :left), :vehicles(heading.after(:left), :left))
  claim conflicts(:vehicles(:eastbound, turn), :walkers(:west))
  claim conflicts(:vehicles(:eastbound, :left), :walkers(:north))
  claim conflicts(:vehicles(:eastbound, :through), :walkers(:east))
  claim conflicts(:vehicles(:eastbound, :right), :walkers(:south))
}
