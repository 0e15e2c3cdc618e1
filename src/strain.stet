// Guesses how badly a plan will jam the avenue, without running it.
//
// A batch has to work on every queue that any of its lanes has, so plans that jam are run together.
// The guess only decides which plans share a batch, and can't change a delay.
import ./compass { Heading, Turn }
import ./guess { Loads }
import ./plan { Plan }
import ./road { Road, Way, way_index }
import ./timing { Cycle, Green }

// Adds up, for the two directions, the worst ratio of a movement's traffic to what it can pass.
pub fn strain(road: Road, loads: Loads, plan: Plan) -> F64 {
  var total = 0.0
  for heading in [Heading.eastbound, :westbound] {
    var worst = 0.0
    for i in 0..plan.timings.size {
      way = road.ways[way_index(i, heading)]
      if way.is_entrance { continue }
      for turn in Turn.all {
        if not way.bays[Int(turn)].is_used { continue }
        needed = loads.at(i, heading, turn) * F64(plan.cycle)
        worst = max(worst, needed / useful_seconds(way, turn, plan))
      }
    }

    total += worst
  }

  total
}

// A block passes no more in a cycle than it holds, and what drives through while both of its ends
// are green. That's counted both for traffic that goes forward and for the gaps that travel back.
fn useful_seconds(way: Way, turn: Turn, plan: Plan) -> F64 {
  green = plan.timings[way.intersection].green(:vehicles(way.heading, turn))
  if turn is not :through { return F64(green.seconds) }

  previous = if way.heading is :eastbound { way.intersection - 1 } else { way.intersection + 1 }
  feeding = plan.timings[previous].green(:vehicles(way.heading, :through))
  shape = way.trunk.shape
  forward = overlap(feeding, green, -way.length(), plan.cycle)
  backward = overlap(feeding, green, (way.length() << 16) / shape.wave, plan.cycle)
  stored = F64(way.length() * shape.holds) / F64(shape.passes)
  min(F64(green.seconds), stored + F64(min(forward, backward)))
}

// For how long both are green, if the second is put off by some seconds.
fn overlap(a: Green, b: Green, later: Int, cycle: Cycle) -> Int {
  start = (b.start + later - a.start).floor_mod(cycle)
  end = start + b.seconds
  max(min(end, a.seconds) - start, 0) + max(min(end - cycle, a.seconds), 0)
}
