// greenwave FILE
//
// Reads an avenue's description, searches for the signal timings with the least delay, and prints
// them with what they do to the traffic.
import cli
import io
import system
import ./avenue { Avenue, TimeOfDay, time_text }
import ./queues { Survey }
import ./reader
import ./report
import ./road { Road }
import ./search { Count, Effort, Search }
import ./timetable { Timetable }
import ./traffic

// The timings are printed for the avenue that was read, and are those that the plain run measured.
claim before report.timings(shown, timetable) {
  reader.read_avenue returned shown and traffic.run(timetable: timetable) returned _
}

// All that the file says arrives in the report's times is waiting, is on the road or has left. And
// the delay has each second that any of it spent waiting to enter.
claim before report.summary(road, outcome, _, _) {
  any reader.read_avenue(_) returned described {
    outcome.arrived == described.arrivals_between(road.start(), road.end())
      and outcome.arrived == outcome.waiting.sum() + outcome.cells.sum() + outcome.departed
  }
}

claim before report.summary(road, outcome, _, _) {
  outcome.waited.size == road.end() - road.start()
    and outcome.delay() == outcome.waited.sum() + outcome.delay_on_road.sum()
}

// No edit can skip the check that the printed delay is the one that the winner was chosen for.
claim before report.summary(_, outcome, _, _) {
  any Search.best_plan(search) returned plan {
    search.best().delay == outcome.delay()
      and traffic.run(timetable: Timetable.of(plan)) returned outcome
  }
}

// Finds the signal timings that delay an avenue's traffic the least.
data Options {
  file: cli.FileOrDash,  // the avenue's description, or - for standard input
  from: Text?,           // start at this time of day, and not at the file's first
  to: Text?,             // end at this time of day, and not at the file's last
  rounds: Count = 100,   // how many rounds to search for
  plans: Count = 512,    // how many plans to try in each round
  seed: Int = 1,         // another seed gives another search
  quiet: Bool,           // don't show progress on standard error
}

Options is cli.Cli {
  file as "FILE", from as "--from HH:MM", to as "--to HH:MM", quiet as "-q --quiet"
}

fn main() -> u8 {
  options = cli.read<Options>("greenwave") catch e { return cli.report(e) }
  bytes = io.reader_or_stdin(options.file.path()).read_all() catch e { return stop(2, "{e}") }
  text = bytes.utf8() else return stop(1, "{options.file.text()} isn't UTF-8 text")
  avenue = reader.read_avenue(text) catch e {
    return stop(1, "{options.file.text()}:{e.line}: {e.message}")
  }

  var road = Road.of(avenue)
  (start, end) = chosen_span(options, road) else {
    span = "{time_text(road.start())} to {time_text(road.end())}"
    return stop(2, "--from and --to have to be times in order, from {span}")
  }

  road.narrow(start, end)
  io.write_stdout(retime(avenue, road, options)) catch e {
    return stop(3, "the output was lost: {e}")
  }

  0
}

fn stop(exit_code: u8, message: Str) -> u8 {
  io.report(exit_code, "greenwave: {system.unquoted_line(message)}")
}

fn chosen_span(options: Options, road: Road) -> (TimeOfDay, TimeOfDay)? {
  start = if options.from is some(text) { try avenue.parse_time(text) } else { road.start() }
  end = if options.to is some(text) { try avenue.parse_time(text) } else { road.end() }
  if road.start() <= start < end <= road.end() { (start, end) } else { none }
}

fn retime(avenue: Avenue, road: Road, options: Options) -> Text {
  effort = Effort { rounds: options.rounds, plans_per_round: options.plans, seed: options.seed }
  var search = Search.start(avenue, road, effort)
  first_delay = search.best().delay
  loop {
    if not options.quiet { show_progress(search, effort) }
    if search.is_done() { break }
    search.improve()
  }

  // The lanes only give a total, so the details come from running the winner again by itself.
  (winner, delay) = (Timetable.of(search.best_plan()), search.best().delay)
  var survey = Survey.new(road)
  outcome = traffic.run(road, winner, (second, now) => survey.record(road, second, now))
  if outcome.delay() != delay { panic("the SIMD lanes and the plain run disagree") }

  sections = [
    report.summary(road, outcome, effort.rounds * effort.plans_per_round, first_delay),
    report.timings(avenue, winner),
    report.delays(avenue, road, outcome, survey),
    survey.chart(avenue, road),
  ]
  sections.join("\n")
}

// Shows the first round, the last, and about ten in between.
fn show_progress(search: Search, effort: Effort) {
  round = search.rounds_done
  if round > 1 and round % effort.rounds.ceil_div(10) != 0 and not search.is_done() { return }
  best = search.best()
  io.print_error(
    "round {round} of {effort.rounds}: {report.hours(best.delay)} vehicle-hours, with a {best.plan.cycle} s cycle"
  )
}
