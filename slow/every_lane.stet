// Compares the losers of real searches with the plain run, which the program only does for its
// winner. These runs last hours, so they reach queues and totals that the generated tests don't.
// It takes minutes without optimizing, so it isn't in test/. README.md says how to run it.
import parallel
import /src/guess { Wave }
import /src/plan { Plan }
import /src/reader
import /src/road { Road }
import /src/rows { width }
import /src/search { Effort, Search }
import /src/timetable { Timetable }
import /src/traffic
import /src/trials { Trials }

const harbor: [u8] = embed "../examples/harbor.txt"
const long_peak: [u8] = embed "../examples/long-peak.txt"

fn main() -> u8 {
  if lanes_agree(harbor.utf8_lossy()) and lanes_agree(long_peak.utf8_lossy()) { 0 } else { 1 }
}

fn lanes_agree(description: Str) -> Bool {
  avenue = reader.read_avenue(description) catch e { panic("line {e.line}: {e.message}") }
  road = Road.of(avenue)
  trials = Trials.new(avenue, road)

  // A first round has every length of cycle, and many of its plans jam.
  shortest = avenue.first_cycle_to_try()
  early = List.filled_by(width, lane => {
    cycle = shortest + lane * (avenue.settings.longest_cycle - shortest) / (width - 1)
    guess.first_guess(avenue, road, trials.loads, cycle, Wave.all[lane % Wave.all.size])
  })

  // A late round has small changes to a good plan, so it skips the most.
  var search = Search.start(avenue, road, Effort { rounds: 60, plans_per_round: 128, seed: 1 })
  while not search.is_done() { search.improve() }
  best = search.best().plan
  late = List.filled_by(width, lane => {
    var wishes = best.wishes()
    wishes[lane % wishes.size].offset += lane - width / 2
    Plan.nearest(trials.needs, best.cycle, wishes)
  })

  batch_agrees(trials, early) and batch_agrees(trials, late)
}

fn batch_agrees(trials: Trials, plans: [Plan]) -> Bool {
  found = trials.delays(plans.map(plan => plan.pack()))
  expected =
    parallel.map(plans, plan => traffic.run(trials.road, Timetable.of(plan), (_, _) => {}).delay())
  if found != expected {
    Console.print("the lanes gave {found}, and the plain runs {expected}")
  }

  found == expected
}
