// greenwave FILE
//
// Reads an avenue's description, searches for the signal timings with the least delay, and prints
// them with what they do to the traffic. It can also run timings that it's given.
import cli
import io
import system
import ./avenue { Avenue, Settings, TimeOfDay, time_text }
import ./given { Given }
import ./reader { Mistake }
import ./report { Origin }
import ./road { Road }
import ./run { Run }
import ./search { Count, Effort, Misfit, Search }
import ./timetable { Timetable }
import ./timing { Cycle, max_cycle }
import ./traffic

// The timings are printed for the avenue that was read, and are those that the plain run measured.
claim before report.timings(shown, timetable) {
  reader.read_avenue returned shown and traffic.run(timetable: timetable) returned _
}

// All that the file says arrives in the report's times is waiting, is on the road or has left. And
// the delay has each second that any of it spent waiting to enter.
claim before report.summary(road, outcome, _, _) {
  any reader.read_avenue(_) returned described {
    outcome.arrived == described.arrivals_between(road.start(), road.end())
      and outcome.arrived == outcome.waiting.sum() + outcome.cells.sum() + outcome.departed
  }
}

claim before report.summary(road, outcome, _, _) {
  outcome.waited.size == road.end() - road.start()
    and outcome.delay() == outcome.waited.sum() + outcome.delay_on_road.sum()
}

// A report's figures come from running the very timings that it prints.
claim before report.whole(_, road, _, shown, earlier) {
  traffic.run(road, shown.timetable, _) returned shown.outcome
    and if earlier is some(run) { traffic.run(road, run.timetable, _) returned run.outcome }
}

// No edit can skip the check that the printed delay is the one that the winner was chosen for.
claim before report.whole(_, _, origin, shown, _) {
  if origin is :searched(_, _) {
    any Search.best_plan(search) returned plan {
      search.best().delay == shown.delay and Timetable.of(plan) returned shown.timetable
    }
  }
}

// That check is also made if the winner goes on to lose to the timings before.
claim before is_kept(_, _, winner) {
  any Search.best_plan(search) returned plan {
    search.best().delay == winner.delay and Timetable.of(plan) returned winner.timetable
  }
}

// Given timings are run and shown just as they were read, or as they were scaled if the report says
// so. Those from before are never scaled, and `--timings` makes no search.
claim before report.whole(_, _, origin, shown, earlier) {
  match origin {
    :searched(_, _) => true
    :given | :kept => any given.read_timings(_, _, _) returned file {
      file.written == shown.timetable
    }
    :scaled(from, to) => any given.read_timings(_, _, _) returned file {
      file.scaled == shown.timetable and from == file.written.cycle and to == shown.timetable.cycle
    }
  }
    and (if earlier is some(run) {
      any given.read_timings(_, _, _) returned file { file.written == run.timetable }
    })
    and if origin is :given | :scaled(_, _) { Search.start never called }
}

// The search never replaces timings that could be kept with ones that have as much delay or more.
claim before report.whole(described, _, origin, shown, earlier) {
  if origin is :searched(_, _) and earlier is some(run) {
    shown.delay < run.delay
      or run.timetable.cycle < described.settings.shortest_cycle
      or run.timetable.cycle > described.settings.longest_cycle
  }
}

// Timings are only kept if their cycle is allowed, and the search's best was no better.
claim before report.whole(described, _, origin, shown, earlier) {
  if origin is :kept {
    earlier is some(run)
      and shown.timetable == run.timetable
      and described.settings.shortest_cycle
        <= run.timetable.cycle
        <= described.settings.longest_cycle
      and any Search.best_plan(search) returned _ { shown.delay <= search.best().delay }
  }
}

// If a file's timings are refused, nothing is searched for or run.
claim before Search.start(_, _, _) { given.read_timings never failed }
claim before traffic.run(_, _, _) { given.read_timings never failed }

// Finds the signal timings that delay an avenue's traffic the least.
data Options {
  file: cli.FileOrDash,      // the avenue's description, or - for standard input
  from: Text?,               // start at this time of day, and not at the file's first
  to: Text?,                 // end at this time of day, and not at the file's last
  timings: cli.FileOrDash?,  // run this saved report's timings, with no search
  cycle: Text?,              // scale --timings to a cycle of N seconds (1 to 600)
  before: cli.FileOrDash?,   // compare with this saved report's timings
  rounds: Count = 100,       // how many rounds to search for
  plans: Count = 512,        // how many plans to try in each round
  seed: Int = 1,             // another seed gives another search
  quiet: Bool,               // don't show progress on standard error
}

Options is cli.Cli {
  file as "FILE",
  from as "--from HH:MM",
  to as "--to HH:MM",
  timings as "--timings FILE",
  cycle as "--cycle N",
  before as "--before FILE",
  quiet as "-q --quiet"
}

fn main() -> u8 {
  options = cli.read<Options>("greenwave") catch e { return cli.report(e) }
  if [options.file, options.timings, options.before].count(file => file?.text() == "-") > 1 {
    return stop(2, "only one file can be `-`, for standard input")
  }

  cycle = chosen_cycle(options)
  if options.cycle is not none {
    if options.timings is none { return stop(2, "--cycle needs --timings") }
    if cycle is none {
      return stop(2, "--cycle has to be a whole number from 1 to {max_cycle}")
    }
  }

  bytes = io.reader_or_stdin(options.file.path()).read_all() catch e { return stop(2, "{e}") }
  text = bytes.utf8() else return stop(1, "{options.file.text()} isn't UTF-8 text")
  avenue = reader.read_avenue(text) catch e { return refuse(options.file, e) }

  // Only a search has to fit in the `cycle` range. Given timings are run on any cycle.
  if options.timings is none and search.find_misfit(avenue) is some(misfit) {
    return refuse(options.file, misfit_mistake(text, avenue.settings, misfit))
  }

  var road = Road.of(avenue)
  (start, end) = chosen_span(options, road) else {
    span = "{time_text(road.start())} to {time_text(road.end())}"
    return stop(2, "--from and --to have to be times in order, from {span}")
  }

  road.narrow(start, end)
  timings_file = load(options.timings) catch e { return stop(2, "{e}") }
  before_file = load(options.before) catch e { return stop(2, "{e}") }
  var problems = List<Text>()
  timings = read_given(timings_file, avenue, cycle, edit problems)
  before = read_given(before_file, avenue, none, edit problems)?.written
  if not problems.is_empty() {
    for problem in problems { _ = stop(1, problem) }
    return 1
  }

  io.write_stdout(make_report(avenue, road, options, timings, before)) catch e {
    return stop(3, "the output was lost: {e}")
  }

  0
}

fn stop(exit_code: u8, message: Str) -> u8 {
  io.report(exit_code, "greenwave: {system.unquoted_line(message)}")
}

fn refuse(file: cli.FileOrDash, mistake: Mistake) -> u8 {
  stop(1, "{file.text()}:{mistake.line}: {mistake.message}")
}

fn misfit_mistake(description: Str, settings: Settings, misfit: Misfit) -> Mistake {
  Mistake {
    line: reader.intersection_line(description, misfit.intersection),
    message: "the search needs a cycle of {misfit.needed} s for this intersection, but the longest allowed is {settings.longest_cycle} s",
  }
}

fn chosen_span(options: Options, road: Road) -> (TimeOfDay, TimeOfDay)? {
  start = if options.from is some(text) { try avenue.parse_time(text) } else { road.start() }
  end = if options.to is some(text) { try avenue.parse_time(text) } else { road.end() }
  if road.start() <= start < end <= road.end() { (start, end) } else { none }
}

// It's taken as text, since std/cli's message for something that isn't a number gives no limits.
fn chosen_cycle(options: Options) -> Cycle? {
  text = try options.cycle
  Cycle.of(try text.to_int())
}

type GivenFile { name: Text, text: Text }

// Most of a file's text is ignored, so it needn't all be UTF-8.
fn load(option: cli.FileOrDash?) -> GivenFile? {
  file = try option
  GivenFile { name: file.text(), text: io.reader_or_stdin(file.path()).read_all().utf8_lossy() }
}

// Returns none if there's no file, or if it has problems.
fn read_given(
  loaded: GivenFile?,
  avenue: Avenue,
  cycle: Cycle?,
  edit problems: List<Text>,
) -> Given? {
  claim if result is some(timings) {
    timings.is_for(avenue) and given.read_timings returned timings
  }

  claim problems.size >= old problems.size
  claim if given.read_timings failed { problems.size > 0 }

  file = try loaded
  given.read_timings(file.text, avenue, cycle) catch e {
    for mistake in e.mistakes {
      problems.push("{file.name}:{mistake.line}: {mistake.message}")
    }

    return none
  }
}

fn make_report(
  avenue: Avenue,
  road: Road,
  options: Options,
  timings: Given?,
  before: Timetable?,
) -> Text {
  proved require if timings is some(file) { file.is_for(avenue) }
  proved require if before is some(timetable) { timetable.is_for(avenue) }

  earlier = before.map(timetable => Run.of(road, timetable))
  if timings is some(Given { written, scaled }) {
    if scaled is some(timetable) {
      origin = Origin.scaled(written.cycle, timetable.cycle)
      return report.whole(avenue, road, origin, Run.of(road, timetable), earlier)
    }

    return report.whole(avenue, road, :given, Run.of(road, written), earlier)
  }

  (origin, winner) = retime(avenue, road, options)
  if earlier is some(run) and is_kept(avenue.settings, run, winner) {
    return report.whole(avenue, road, :kept, run, earlier)
  }

  report.whole(avenue, road, origin, winner, earlier)
}

// This goes by the office's own range, since timings that were typed by hand may fit in a shorter
// cycle than any that the search can make.
fn is_kept(settings: Settings, earlier: Run, winner: Run) -> Bool {
  settings.shortest_cycle <= earlier.timetable.cycle <= settings.longest_cycle
    and earlier.delay <= winner.delay
}

fn retime(avenue: Avenue, road: Road, options: Options) -> (Origin, Run) {
  effort = Effort { rounds: options.rounds, plans_per_round: options.plans, seed: options.seed }
  var search = Search.start(avenue, road, effort)
  first_delay = search.best().delay
  loop {
    if not options.quiet { show_progress(search, effort) }
    if search.is_done() { break }
    search.improve()
  }

  // The lanes only give a total, so the details come from running the winner again by itself.
  winner = Run.of(road, Timetable.of(search.best_plan()))
  if winner.delay != search.best().delay { panic("the SIMD lanes and the plain run disagree") }

  (:searched(effort.rounds * effort.plans_per_round, first_delay), winner)
}

// Shows the first round, the last, and about ten in between.
fn show_progress(search: Search, effort: Effort) {
  round = search.rounds_done
  if round > 1 and round % effort.rounds.ceil_div(10) != 0 and not search.is_done() { return }
  best = search.best()
  io.print_error(
    "round {round} of {effort.rounds}: {report.hours(best.delay)} vehicle-hours, with a {best.plan.cycle} s cycle"
  )
}
