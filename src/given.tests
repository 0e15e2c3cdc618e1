import random
import ./reader
import ./report
import ./samples { mill_and_oak, roomy_timings, typed_timings }

fn read_on(text: Str, cycle: Cycle?) -> Given {
  read_timings(text, reader.read_avenue(mill_and_oak), cycle)
}

fn read(text: Str) -> Timetable { read_on(text, none).written }

fn refusals(text: Str, cycle: Cycle? = none) -> List<Text> {
  _ = read_on(text, cycle) catch Refusal(refusal) {
    return refusal.mistakes.map(each => "{each.line}: {each.message}")
  }

  []
}

fn refusals_with(was: Str, now: Str) -> List<Text> { refusals(typed_timings.replace(was, now)) }

test "each green goes to its own signal, and may run past the cycle's end" {
  timetable = read(typed_timings)
  expect timetable.cycle == 100
  expect signals.map(signal => timetable.sites[1].green(signal).start)
    == [0, 70, 82, 70, 24, 70, 24, 70, 50, 0, 50, 34, 0, 0, 0, 34]
  expect signals.map(signal => timetable.sites[1].green(signal).seconds)
    == [0, 50, 38, 8, 6, 60, 6, 50, 16, 0, 16, 12, 0, 0, 0, 12]
}

test "spacing is free, and other text is ignored" {
  for text in [
    typed_timings.replace(" ", " \t ").replace("\n", " \r\n "),
    typed_timings.replace("70-80 (10)", "70-80(10)").replace("100 s.", "100s"),
    typed_timings.replace("70-80 (10)", "70 - 80 ( 10 )"),
    typed_timings.replace("100 s.", "100 seconds\n\nTIMINGS:\nOak eastbound 1-2"),
    typed_timings.replace("Read", "OLD TIMINGS\nTIMINGS below\nIntersection"),
    typed_timings.trim(),
    "\u{feff}{typed_timings.cut_text("\n\n").1 else ""}",
    "{typed_timings} \nOLD TIMINGS\nAll the lights share a cycle of 5 s",
  ] {
    expect read(text) == read(typed_timings)
  }
}

test "the section's own lines have to be there" {
  expect refusals("") == ["1: no line is just `TIMINGS`"]
  cycle = "after `TIMINGS`, write `All the lights share a cycle of N s`, with N from 1 to 600"
  expect refusals("TIMINGS\n") == ["1: {cycle}"]
  for wrong in ["0 s", "601 s", "-100 s", "100", "100.5 s", "99999999999999999999 s"] {
    expect refusals_with("100 s.", wrong) == ["4: {cycle}"]
  }

  expect refusals_with("TIMINGS\n", "TIMINGS\n\n") == ["4: {cycle}"]
  expect refusals_with("Intersection", "Junction")
    == ["4: no line after this one begins `Intersection`"]
}

const given_twice = "`TIMINGS` is given twice, but a file can only have one plan"

// Joining two files from Windows leaves a byte order mark in the middle.
test "a second title is a mistake at its own line, wherever it is and whatever follows it" {
  lines = "{typed_timings}\nSome notes".lines()
  at = each(3..=lines.size)
  title = each("TIMINGS", " \tTIMINGS \r", "\u{feff}TIMINGS")
  rest = each(lines[at..].join("\n"), roomy_timings, "")
  expected: Text = if at == 4 and rest.is_empty() {
    "4: no line after this one begins `Intersection`"  // This mistake comes first.
  } else {
    "{at + 1}: {given_twice}"
  }

  expect refusals("{lines[..at].join("\n")}\n{title}\n{rest}") == [expected]
}

test "a second title comes after an earlier mistake, and ahead of any fault" {
  expect refusals(typed_timings.replace("(10)", "(12)") + roomy_timings)
    == ["9: southbound through: 70-80 lasts 10 s, and not 12"]
  expect refusals(typed_timings.replace("70-80 (10)", "70-71") + roomy_timings)
    == ["14: {given_twice}"]
}

test "the rows are the avenue's, all of them and in order" {
  oak: List<Text> = ["10: expected a row for Oak that begins `Oak eastbound`"]
  for wrong in ["Elm east", "Oak Street east", "east", "Oak west", "\nOak east"] {
    expect refusals_with("Oak east", wrong) == oak
  }

  last = "  southbound - - - west side 34-46\n"
  expect refusals_with(last, "") == ["12: expected a row for Oak that begins `southbound`"]
  expect refusals(typed_timings + last)
    == ["14: the avenue has no more intersections, so expected a blank line"]
  expect refusals_with("west side 34", "east side 34")
    == ["13: expected `west side` after three greens"]
  expect refusals_with("- - -", "- - - -") == ["13: expected `west side` after three greens"]
  expect refusals_with("70-78", "70-78 ok") == ["10: expected nothing after the crosswalk's green"]
}

test "a green is a dash or two seconds of the cycle, and its length has to agree" {
  green = "9: southbound through"
  for wrong in [
    "70", "70-", "-70-80", "+70-80", "70-80s", "70-80 (10", "70-80 ()", "70-80-", "--",
  ] {
    expect refusals_with("70-80 (10)", wrong)
      == ["{green}: write `-`, `START-END` or `START-END (LENGTH)`"]
  }

  for wrong in ["100-80", "70-0", "70-101", "70-70", "0-0"] {
    expect refusals_with("70-80 (10)", wrong)
      == ["{green}: START has to be from 0 to 99, and END a different second from 1 to 100"]
  }

  expect refusals_with("(10)", "(12)") == ["{green}: 70-80 lasts 10 s, and not 12"]
}

test "every fault is listed, unless there's another mistake" {
  unsafe = typed_timings.replace("east side 84-96", "east side 84-95").replace("50-66 -", "49-52 -")
  expect refusals(unsafe) == [
    "8: Mill Street: the east side crosswalk gets 11 s, but its crossing time is 12 s",
    "12: Oak: northbound left gets 3 s, but min-green is 5 s",
    "12: Oak: northbound left and the west side crosswalk are 3 s apart, but the clearance is 4 s",
  ]
  expect refusals(unsafe.replace("side 34-46", "side"))
    == ["12: the east side crosswalk: write `-`, `START-END` or `START-END (LENGTH)`"]
}

// A signal that's never green has a start too, but it means nothing.
fn real_greens(timetable: Timetable) -> List<Green?> {
  timetable.sites.flat_map(site => {
    signals.map(signal => if site.green(signal).seconds > 0 { site.green(signal) } else { none })
  })
}

test "printed timings read back as they were, whatever the names" (seed: u32, name: Text) {
  var rng = random.new(seed), avenue = samples.wide_ranging_avenue(edit rng)
  names = [name, "TIMINGS", "A eastbound 0-5 -", "Bell\u{7}", "\u{200e}", "a \u{200f} \u{202e}b"]
  for edit site in avenue.intersections {
    site.name = names[rng.below(names.size)].words().list().join(" ")
  }

  timetable = Timetable.of(samples.random_plan(edit rng, avenue))
  read_back = read_timings(report.timings(avenue, timetable), avenue, none).written
  expect read_back.cycle == timetable.cycle and real_greens(read_back) == real_greens(timetable)
}

test "damaged timings are read or refused, with no panic" (at: u16, count: u8, put: Text) {
  start = at % typed_timings.size
  end = min(start + count % 8, typed_timings.size)
  _ = refusals("{typed_timings[..start]}{put}{typed_timings[end..]}")
}

test "timings are only scaled to another cycle than their own" {
  expect read_on(typed_timings, none).scaled is none and read_on(typed_timings, 100).scaled is none
  both = read_on(typed_timings, 130)
  scaled = both.scaled else panic("130 s is another cycle")
  expect both.written == read(typed_timings) and scaled.cycle == 130
  expect signals.map(signal => scaled.sites[1].green(signal).start)
    == [0, 91, 107, 91, 31, 91, 31, 91, 65, 0, 65, 44, 0, 0, 0, 44]
  expect signals.map(signal => scaled.sites[1].green(signal).seconds)
    == [0, 65, 49, 10, 8, 78, 8, 65, 21, 0, 21, 16, 0, 0, 0, 16]
}

test "timings that scaling makes unsafe are refused, with every fault" {
  tight = roomy_timings
    .replace("east side 158-187", "east side 158-186")
    .replace("88-118 -", "88-122 -")
    .replace("133-147", "133-143")
  expect refusals(tight).is_empty() and refusals(roomy_timings, 80).is_empty()
  remark = "(scaled from 200 s to 80 s)"
  expect refusals(tight, 80) == [
    "6: Mill Street: the east side crosswalk gets 11 s, but its crossing time is 12 s {remark}",
    "7: Mill Street: southbound through gets 4 s, but min-green is 5 s {remark}",
    "8: Oak: eastbound through and northbound left are 3 s apart, but the clearance is 4 s {remark}",
    "8: Oak: the south side crosswalk and northbound left are 3 s apart, but the clearance is 4 s {remark}",
    "9: Oak: westbound through and northbound left are 3 s apart, but the clearance is 4 s {remark}",
  ]
}

test "one second less can cut a clearance short, but no longer cycle does" {
  // 50 comes to 49.5, which goes up, and 54 to 53.46, which goes down.
  expect refusals(typed_timings, 99)[0]
    == "6: Mill Street: eastbound through and northbound left are 3 s apart, but the clearance is 4 s (scaled from 100 s to 99 s)"
  for cycle in 1..=max_cycle {
    expect refusals(typed_timings, cycle).is_empty() == (cycle >= 100)
  }
}

test "a green that comes to no time is a fault only if it has a share" {
  avenue = reader.read_avenue("min-green 1\n{mill_and_oak}")
  unused = roomy_timings.replace("130-33 -", "130-33 199-1").replace("151-150", "130-153")
  scaled = read_timings(unused, avenue, 80).scaled else panic("80 s is another cycle")
  expect scaled.sites[1].green(:vehicles(:westbound, :right)).seconds == 0
  expect read_timings(roomy_timings.replace("165-1", "199-1"), avenue, 80) fails Refusal {
    mistakes: [
      Mistake {
        line: 8,
        message: "Oak: eastbound right gets 0 s, but min-green is 1 s (scaled from 200 s to 80 s)",
      },
    ],
  }
}

test "a file is refused in the same way on any cycle, even one that would make it safe" {
  for (was, now) in [("east side 84-96", "east side 84-95"), ("(10)", "(12)"), ("TIMINGS", "")] {
    text = typed_timings.replace(was, now)
    expect refusals(text).size == 1
    for cycle in [1, 80, 100, 200] { expect refusals(text, cycle) == refusals(text) }
  }
}

test "safe timings are never refused on a longer cycle" (seed: u32) {
  var rng = random.new(seed)
  avenue = samples.wide_ranging_avenue(edit rng)
  timetable = Timetable.of(samples.random_plan(edit rng, avenue))
  text = report.timings(avenue, timetable)
  for more in [0, 1, rng.below(max_cycle)] {
    cycle = min(timetable.cycle + more, max_cycle)
    both = read_timings(text, avenue, cycle)
    expect (both.scaled else both.written).cycle == cycle
  }
}
