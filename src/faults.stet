// Finds all that's unsafe about greens that someone wrote.
import ./compass { Heading, Signal, Turn, signal_count, signals }
import ./greens { Greens }

// A clash's signals are in the order of a report.
pub type Fault = clash(Signal, Signal) | cut_short(Signal)

pub fn find(greens: Greens) -> List<Fault> {
  // Every fault is listed, and nothing else is.
  claim every signal: Signal {
    result.has(:cut_short(signal)) == greens.is_cut_short(signal)
  }

  claim every a: Signal {
    every b: Signal {
      result.has(:clash(a, b))
        == (a.index() < b.index() and (greens.clashes(a, b) or greens.clashes(b, a)))
    }
  }

  claim result.is_empty() == greens.is_safe()

  candidates.filter(fault => is_present(greens, fault))
}

const candidates: List<Fault> = list_candidates()

fn list_candidates() -> List<Fault> {
  var all = List<Fault>()
  for i, signal in signals {
    all.push(:cut_short(signal))
    for other in signals[i + 1..] { all.push(:clash(signal, other)) }
  }

  all
}

fn is_present(greens: Greens, fault: Fault) -> Bool {
  match fault {
    :clash(a, b) =>
      paths_meet(a, b) and gap(greens, a, b) is some(seconds) and seconds < greens.needs.clearance
    :cut_short(signal) => {
      seconds = greens.green(signal).seconds
      may_stay_red = signal is :vehicles(heading, turn) and not greens.needs.uses(heading, turn)
      seconds < least_seconds(greens, signal) and not (seconds == 0 and may_stay_red)
    }
  }
}

fn least_seconds(greens: Greens, signal: Signal) -> Int {
  match signal {
    :vehicles(_, _) => greens.needs.min_green
    :walkers(side) => greens.needs.walk_beside(side.traffic_beside())
  }
}

// The least time from the end of one green to the start of the other. It's negative if they
// overlap, and none if either is never green.
fn gap(greens: Greens, a: Signal, b: Signal) -> Int? {
  (first, second) = (greens.green(a), greens.green(b))
  if first.seconds == 0 or second.seconds == 0 { return none }
  ahead = (second.start - first.start).floor_mod(greens.cycle)
  min(ahead - first.seconds, greens.cycle - ahead - second.seconds)
}

fn paths_meet(a: Signal, b: Signal) -> Bool {
  claim result == compass.conflicts(a, b)

  match (a, b) {
    (:vehicles(heading, turn), :vehicles(other, other_turn)) =>
      meets(heading, turn, other, other_turn) or meets(other, other_turn, heading, turn)
    (:vehicles(heading, turn), :walkers(side)) | (:walkers(side), :vehicles(heading, turn)) => {
      inward = side.traffic_beside().after(:left)
      heading == inward or heading.after(turn) == inward.opposite()
    }
    (:walkers(_), :walkers(_)) => false
  }
}

// Whether a movement meets one that's oncoming, or that comes from its right.
fn meets(heading: Heading, turn: Turn, other: Heading, other_turn: Turn) -> Bool {
  if other == heading.opposite() { return turn is :left and other_turn is not :left }
  other == heading.after(:left) and (turn is :through or turn is :left and other_turn is not :right)
}

// The signal whose row a fault is reported at.
pub fn Fault.signal(self) -> Signal {
  match self {
    :clash(signal, _) | :cut_short(signal) => signal
  }
}

pub fn Fault.describe(self, greens: Greens) -> Text {
  match self {
    :clash(a, b) => {
      both = "{a.label()} and {b.label()}"
      seconds = gap(greens, a, b) else panic("signals that clash both have a green")
      if seconds < 0 { return "{both} are green together" }
      "{both} are {seconds} s apart, but the clearance is {greens.needs.clearance} s"
    }
    :cut_short(signal) => {
      rule = if signal is :walkers(_) { "its crossing time" } else { "min-green" }
      "{signal.label()} gets {greens.green(signal).seconds} s, but {rule} is {least_seconds(greens, signal)} s"
    }
  }
}
