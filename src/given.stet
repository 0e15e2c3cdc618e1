// Reads timings that the office gives: a saved report, or a TIMINGS section that was typed by hand.
import scan { Scanner }
import unicode
import ./avenue { Avenue }
import ./compass { Heading, signal_count, signals }
import ./faults
import ./greens { Greens, is_within }
import ./reader { Mistake }
import ./scaling
import ./timetable { Timetable }
import ./timing { Cycle, Green, max_cycle, never_green }

const digits = ascii_set("0123456789")
const letters = ascii_set_where(c => c is 'a'..='z')

// Either the first mistake in how they're written, or all that's unsafe about them.
pub data Refusal { mistakes: List<Mistake> } where mistakes.size > 0

// `scaled` is none unless another cycle than the file's own was asked for.
pub type Given { pub readonly written: Timetable, pub readonly scaled: Timetable? }
  // Every intersection is scaled, by the same rule.
  claim if @scaled is some(timetable) {
    timetable.sites.size == @written.sites.size
      and every i, site in timetable.sites { scaling.is_scaled(@written.sites[i], site) }
  }

pub spec fn Given.is_for(self, avenue: Avenue) -> Bool {
  @written.is_for(avenue) and if @scaled is some(timetable) { timetable.is_for(avenue) }
}

pub fn read_timings(text: Str, avenue: Avenue, wanted: Cycle?) -> Given {
  claim if succeeds { result.is_for(avenue) }
  claim if succeeds {
    result.scaled?.cycle == if wanted == result.written.cycle { none } else { wanted }
  }

  section = read_file(text.lines(), avenue) catch e { fail Refusal { mistakes: [e] } }
  written = check(section, avenue, "")
  cycle = wanted else written.cycle
  if cycle == written.cycle { return Given { written, scaled: none } }

  // Scaling can cut a walk, a green or a clearance short, so the result is checked too.
  scaled = Section {
    ..section,
    cycle,
    sites: section.sites.map(site => scaling.scale(site, cycle)),
  }

  Given { written, scaled: check(scaled, avenue, " (scaled from {written.cycle} s to {cycle} s)") }
}

// `remark` goes at the end of each fault's message.
fn check(section: Section, avenue: Avenue, remark: Str) -> Timetable {
  proved require every site in section.sites { site.cycle == section.cycle }
  claim succeeds == every site in section.sites { site.is_safe() }
  claim if succeeds {
    result.cycle == section.cycle and result.sites == section.sites
  }

  var mistakes = List<Mistake>()
  for i, site in section.sites {
    invariant mistakes.is_empty() == every done in section.sites[..i] { done.is_safe() }

    for fault in faults.find(site) {
      mistakes.push(Mistake {
        line: section.first_line + 4 * i + fault.signal().index() / 4,
        message: "{avenue.intersections[i].name}: {fault.describe(site)}{remark}",
      })
    }
  }

  if not mistakes.is_empty() { fail Refusal { mistakes } }
  Timetable.new(section.cycle, section.sites)
}

// `first_line` is the number of the first row's line.
type Section { cycle: Cycle, sites: List<Greens>, first_line: Int }

// Returns the file's section, or fails with the mistake that's nearest the top.
fn read_file(lines: [Str], avenue: Avenue) -> Section {
  title = lines.find_where(is_title)
    else fail Mistake { line: 1, message: "no line is just `TIMINGS`" }
  section = read_section(lines, title, avenue) catch e {
    refuse_second_title(lines[..e.line], title)
    fail e
  }

  refuse_second_title(lines, title)
  section
}

fn refuse_second_title(lines: [Str], title: Size) {
  skipped = lines[title + 1..].find_where(is_title) else return
  fail mistake(
    lines,
    title + 1 + skipped,
    "`TIMINGS` is given twice, but a file can only have one plan",
  )
}

// Joining two files can leave a byte order mark in the middle.
fn is_title(line: Str) -> Bool { line.trim_prefix("\u{feff}").trim() == "TIMINGS" }

fn read_section(lines: [Str], title: Size, avenue: Avenue) -> Section {
  claim if succeeds {
    result.sites.size == avenue.intersections.size and every i, site in result.sites {
      site.cycle == result.cycle and avenue.asks_for(i, site.needs)
    }
  }

  cycle = read_cycle(lines.get(title + 1) else "") else fail mistake(
    lines,
    title + 1,
    "after `TIMINGS`, write `All the lights share a cycle of N s`, with N from 1 to {max_cycle}",
  )
  skipped = lines[title + 2..].find_where(line => line.trim().starts_with("Intersection"))
    else fail mistake(lines, title + 1, "no line after this one begins `Intersection`")

  first = title + 2 + skipped + 1
  var sites = List<Greens>()
  for i, site in avenue.intersections {
    sites.push(
      Greens.new(avenue.needs(i), cycle, read_site(lines, first + 4 * i, site.name, cycle))
    )
  }

  end = first + 4 * sites.size
  if lines.get(end) is some(line) and not line.is_blank() {
    fail mistake(lines, end, "the avenue has no more intersections, so expected a blank line")
  }

  Section { cycle, sites, first_line: first + 1 }
}

// Something that's missing at the end of the file is reported at its last line.
fn mistake(lines: [Str], index: Int, message: Str) -> Mistake {
  Mistake { line: min(index + 1, lines.size), message }
}

fn read_cycle(line: Str) -> Cycle? {
  var rest = scan.new(line)
  if not eat_words(edit rest, "All the lights share a cycle of") { return none }
  seconds = try read_number(edit rest)
  if rest.eat_token("s") { Cycle.of(seconds) } else { none }
}

fn eat_words(edit rest: Scanner, phrase: Str) -> Bool {
  for word in phrase.words() {
    if not rest.eat_keyword(word, letters) { return false }
  }

  true
}

// Reads an intersection's four rows.
fn read_site(lines: [Str], first: Size, name: Str, cycle: Cycle) -> [Green; signal_count] {
  var by_signal = [never_green; signal_count]
  for row, heading in Heading.all {
    at = first + row
    label = if heading is :eastbound { "{name} eastbound" } else { "{heading.name}" }
    cells = after_label(lines.get(at) else "", label, heading)
      else fail mistake(lines, at, "expected a row for {name} that begins `{label}`")

    var rest = scan.new(cells)
    for index in 4 * row..4 * row + 4 {
      signal = signals[index]
      if signal is :walkers(side) and not eat_words(edit rest, "{side.name} side") {
        fail mistake(lines, at, "expected `{side.name} side` after three greens")
      }

      by_signal[index] = read_green(edit rest, cycle) catch e {
        fail mistake(lines, at, "{signal.label()}: {e.message}")
      }
    }

    if not rest.is_at_end() {
      fail mistake(lines, at, "expected nothing after the crosswalk's green")
    }
  }

  by_signal
}

// Returns the rest of a row, with single spaces. A name may have a heading in it, but nothing after
// the row's own heading does.
fn after_label(line: Str, label: Str, heading: Heading) -> Text? {
  words = line.words().list()
  end = 1 + (try words.find_last_where(word => word == heading.name))
  if as_printed(words[..end].join(" ")) == as_printed(label) {
    words[end..].join(" ")
  } else {
    none
  }
}

// A table replaces or leaves out some invisible characters, and a report still has to read back.
fn as_printed(name: Str) -> Text { unicode.format_table([[name]], []).words().list().join(" ") }

type BadGreen { message: Text }

fn read_green(edit rest: Scanner, cycle: Cycle) -> Green {
  malformed = BadGreen { message: "write `-`, `START-END` or `START-END (LENGTH)`" }
  var green = never_green
  if not rest.eat_token("-") {
    start = read_number(edit rest) else fail malformed
    if not rest.eat_token("-") { fail malformed }
    end = read_number(edit rest) else fail malformed
    green = green_between(start, end, cycle) else fail BadGreen {
      message: "START has to be from 0 to {cycle - 1}, and END a different second from 1 to {cycle}",
    }

    if rest.eat(" (") or rest.eat("(") {
      length = read_number(edit rest) else fail malformed
      if not rest.eat_token(")") { fail malformed }
      if length != green.seconds {
        fail BadGreen { message: "{start}-{end} lasts {green.seconds} s, and not {length}" }
      }
    }
  }

  if not rest.is_at_end() and not rest.eat(" ") { fail malformed }
  green
}

fn read_number(edit rest: Scanner) -> Int? { rest.eat_word(digits).to_int() }

fn green_between(start: Int, end: Int, cycle: Cycle) -> Green? {
  claim (result is not none) == (0 <= start < cycle and 1 <= end <= cycle and start != end)

  // It's green in just the seconds that were written, and it's printed with the same two numbers.
  claim if result is some(green) {
    green.start == start
      and green.end(cycle) == end
      and 0 < green.seconds <= cycle
      and every second: Size {
        green.covers(second, cycle) == is_within(second % cycle, start, end)
      }
  }

  if not (0 <= start < cycle and 1 <= end <= cycle) or start == end { return none }
  Green { start, seconds: if start < end { end - start } else { end + cycle - start } }
}
