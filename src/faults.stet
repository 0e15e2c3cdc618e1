// Finds all that's unsafe about greens that someone wrote.
import ./compass { Heading, Signal, Turn, signal_count, signals }
import ./greens { Greens }

// A clash's signals are in the order of a report.
pub type Fault = clash(Signal, Signal) | cut_short(Signal)

spec fn is_fault(greens: Greens, fault: Fault) -> Bool {
  match fault {
    :clash(a, b) => a.index() < b.index() and (greens.clashes(a, b) or greens.clashes(b, a))
    :cut_short(signal) => greens.is_cut_short(signal)
  }
}

pub fn find(greens: Greens) -> List<Fault> {
  // Every fault is listed, and nothing else is.
  claim every fault: Fault { result.has(fault) == is_fault(greens, fault) }
  claim result.is_empty() == greens.is_safe()

  var found = List<Fault>()
  for i in 0..signal_count {
    invariant every fault: Fault {
      found.has(fault) == (is_fault(greens, fault) and fault.signal().index() < i)
    }

    found.append(faults_of(greens, signals[i]))
  }

  proof safe_means_no_fault(greens)
  prove if not found.is_empty() { found.has(found[0]) }
  found
}

proof fn safe_means_no_fault(greens: Greens) {
  claim greens.is_safe() == every fault: Fault { not is_fault(greens, fault) }

  prove every signal: Signal {
    is_fault(greens, :cut_short(signal)) == greens.is_cut_short(signal)
  }

  prove every a: Signal {
    every b: Signal {
      if greens.clashes(a, b) {
        is_fault(greens, :clash(a, b)) or is_fault(greens, :clash(b, a))
      }
    }
  }
}

fn faults_of(greens: Greens, signal: Signal) -> List<Fault> {
  claim every fault: Fault {
    result.has(fault) == (is_fault(greens, fault) and fault.signal() == signal)
  }

  var found = List<Fault>()
  if is_too_short(greens, signal) { found.push(:cut_short(signal)) }
  for i in signal.index() + 1..signal_count {
    invariant every fault: Fault {
      found.has(fault)
        == (is_fault(greens, fault)
          and fault.signal() == signal
          and (fault is not :clash(_, other) or other.index() < i))
    }

    if are_too_close(greens, signal, signals[i]) { found.push(:clash(signal, signals[i])) }
  }

  found
}

fn is_too_short(greens: Greens, signal: Signal) -> Bool {
  claim result == greens.is_cut_short(signal)

  seconds = greens.green(signal).seconds
  may_stay_red = signal is :vehicles(heading, turn) and not greens.needs.uses(heading, turn)
  seconds < least_seconds(greens, signal) and not (seconds == 0 and may_stay_red)
}

fn are_too_close(greens: Greens, a: Signal, b: Signal) -> Bool {
  claim result == (greens.clashes(a, b) or greens.clashes(b, a))

  proof first_clash(greens, a, b)
  proof first_clash(greens, b, a)
  paths_meet(a, b) and gap(greens, a, b) is some(seconds) and seconds < greens.needs.clearance
}

// If b starts too soon after a does, they clash at b's first second and at a's latest before it.
proof fn first_clash(greens: Greens, a: Signal, b: Signal) {
  (first, second) = (greens.green(a), greens.green(b))
  ahead = (second.start - first.start).floor_mod(greens.cycle)

  claim if compass.conflicts(a, b)
      and first.seconds > 0
      and second.seconds > 0
      and ahead - first.seconds < greens.needs.clearance {
    greens.clashes(a, b)
  }

  if first.seconds > 0 and second.seconds > 0 {
    prove greens.is_green(a, first.start + min(ahead, first.seconds - 1))
    prove greens.is_green(b, first.start + ahead)
  }
}

fn least_seconds(greens: Greens, signal: Signal) -> Int {
  match signal {
    :vehicles(_, _) => greens.needs.min_green
    :walkers(side) => greens.needs.walk_beside(side.traffic_beside())
  }
}

// The least time from the end of one green to the start of the other. It's negative if they
// overlap, and none if either is never green.
fn gap(greens: Greens, a: Signal, b: Signal) -> Int? {
  (first, second) = (greens.green(a), greens.green(b))
  if first.seconds == 0 or second.seconds == 0 { return none }
  ahead = (second.start - first.start).floor_mod(greens.cycle)
  min(ahead - first.seconds, greens.cycle - ahead - second.seconds)
}

fn paths_meet(a: Signal, b: Signal) -> Bool {
  claim result == compass.conflicts(a, b)

  match (a, b) {
    (:vehicles(heading, turn), :vehicles(other, other_turn)) =>
      meets(heading, turn, other, other_turn) or meets(other, other_turn, heading, turn)
    (:vehicles(heading, turn), :walkers(side)) | (:walkers(side), :vehicles(heading, turn)) => {
      inward = side.traffic_beside().after(:left)
      heading == inward or heading.after(turn) == inward.opposite()
    }
    (:walkers(_), :walkers(_)) => false
  }
}

// Whether a movement meets one that's oncoming, or that comes from its right.
fn meets(heading: Heading, turn: Turn, other: Heading, other_turn: Turn) -> Bool {
  if other == heading.opposite() { return turn is :left and other_turn is not :left }
  other == heading.after(:left) and (turn is :through or turn is :left and other_turn is not :right)
}

// The signal whose row a fault is reported at.
pub fn Fault.signal(self) -> Signal {
  match self {
    :clash(signal, _) | :cut_short(signal) => signal
  }
}

pub fn Fault.describe(self, greens: Greens) -> Text {
  match self {
    :clash(a, b) => {
      both = "{a.label()} and {b.label()}"
      seconds = gap(greens, a, b) else panic("signals that clash both have a green")
      if seconds < 0 { return "{both} are green together" }
      "{both} are {seconds} s apart, but the clearance is {greens.needs.clearance} s"
    }
    :cut_short(signal) => {
      rule = if signal is :walkers(_) { "its crossing time" } else { "min-green" }
      "{signal.label()} gets {greens.green(signal).seconds} s, but {rule} is {least_seconds(greens, signal)} s"
    }
  }
}
