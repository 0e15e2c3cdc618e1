// Improves plans in rounds. Each round varies and mixes the best plans so far, runs them all, and
// keeps the best of the old and the new.
import random
import ./avenue { Avenue }
import ./guess { Wave }
import ./plan { PackedPlan, Plan, shorter_way }
import ./ratios { rounded_ratio }
import ./road { Road }
import ./timing { Choice, Cycle }
import ./trials { Trials }

const max_survivors = 48

// How different the survivors have to be at first, in seconds for each intersection. Without this,
// they all become copies of one early winner, and the result can be a fifth worse.
const first_spacing = 16

pub type Count = Int where 1 <= it <= 1_000_000

pub data Effort { rounds: Count, plans_per_round: Count, seed: Int }

pub data Scored { plan: PackedPlan, delay: Int }

// An intersection that needs a longer cycle than the office allows.
pub data Misfit { intersection: Size, needed: Int }

// Returns why an avenue can't be searched, or none if it can. It names the intersection that needs
// the most, the first if several do.
pub fn find_misfit(avenue: Avenue) -> Misfit? {
  cycles = avenue.all_needs().map(needs => needs.tightest_cycle())
  intersection = try cycles.find_max_by(cycle => cycle)
  needed = cycles[intersection]
  if needed > avenue.settings.longest_cycle { Misfit { intersection, needed } } else { none }
}

pub type Search {
  effort: Effort,
  trials: Trials,
  first_cycle: Cycle,  // It tries the cycles from this one to the last.
  last_cycle: Cycle,
  rng: random.Rng,
  survivors: List<Scored>,  // The best comes first.
  pub readonly rounds_done: Size,
  pub readonly avenue: ProofOnly<Avenue>,
}
  claim @avenue.asks_for_all(@trials.needs)
  claim every method { identical(@avenue, old @avenue) }

// Runs the first round, which spreads its guesses over all the cycle lengths. The avenue
// mustn't have a misfit.
pub fn Search.start(avenue: Avenue, road: Road, effort: Effort) -> Search {
  claim identical(result.avenue, avenue)

  var search = Search {
    effort,
    trials: Trials.new(avenue, road),
    first_cycle: avenue.first_cycle_to_try(),
    last_cycle: avenue.settings.longest_cycle,
    rng: random.new(effort.seed),
    survivors: [],
    rounds_done: 0,
    avenue: proof_only(avenue),
  }

  cycle_count = search.last_cycle - search.first_cycle + 1
  plans = List.filled_by(effort.plans_per_round, i => {
    cycle = search.first_cycle + i * cycle_count / effort.plans_per_round
    guess.first_guess(avenue, road, search.trials.loads, cycle, Wave.all[i % Wave.all.size]).pack()
  })

  search.compete(plans)
  search
}

pub fn Search.best(self) -> read Scored { @survivors[0] }

pub fn Search.best_plan(self) -> Plan {
  claim result.is_for(@avenue)

  @best().plan.unpack(@trials.needs)
}

pub fn Search.is_done(self) -> Bool { @rounds_done >= @effort.rounds }

pub fn Search.improve(edit self) {
  require @survivors.size > 0

  // Another round never makes the best plan worse.
  claim @best().delay <= (old self).best().delay

  // A plan that's already in the field would be passed over, so it isn't run again.
  var field = Set.of(@survivors.map(scored => scored.plan))
  known = field.size
  for _ in 0..@effort.plans_per_round { field.add(@new_plan().pack()) }
  var plans = List<PackedPlan>()
  for plan in take field { plans.push(plan) }
  @compete(plans.split_off(known))
}

fn Search.compete(edit self, take plans: List<PackedPlan>) {
  delays = @trials.delays(plans)
  var field = replace(edit @survivors, [])
  for i, plan in take plans { field.push(Scored { plan, delay: delays[i] }) }
  @survivors = select(field, @spacing())
  @rounds_done += 1
}

// It shrinks to nothing after three quarters of the rounds, so that the rest can polish the winner.
fn Search.spacing(self) -> Int {
  quarters_left = max(3 * @effort.rounds - 4 * @rounds_done, 0)
  first_spacing * @trials.needs.size * quarters_left / (3 * @effort.rounds)
}

// Keeps the best plans, passing over any that's too much like a better one.
fn select(take field: List<Scored>, spacing: Int) -> List<Scored> {
  claim if (old field).size > 0 { result.size > 0 }
  claim every scored in old field { result[0].delay <= scored.delay }

  field.sort_by(scored => scored.delay)
  var kept = List<Scored>()
  for scored in field {
    if kept.size == max_survivors { break }
    if kept.all(better => is_distinct(better, scored, spacing)) { kept.push(scored) }
  }

  kept
}

// The same delay nearly always means the same plan, or one that differs in nothing that matters.
fn is_distinct(a: Scored, b: Scored, spacing: Int) -> Bool {
  a.delay != b.delay and distance(a.plan, b.plan) >= spacing
}

// How far apart two plans' cycles and green waves are, in seconds.
fn distance(a: PackedPlan, b: PackedPlan) -> Int {
  var total = (a.cycle - b.cycle).abs() * a.choices.size / 2
  for i, choice in a.choices {
    for direction in 0..2 {
      var apart = (Int(choice.wave_gaps[direction]) - b.choices[i].wave_gaps[direction]).abs()
      if apart > a.cycle { apart %= a.cycle }
      total += min(apart, a.cycle - apart)
    }
  }

  total
}

fn Search.new_plan(edit self) -> Plan {
  parent = @pick_parent()
  var cycle = @survivors[parent].plan.cycle
  if @rng.below(8) == 0 {
    cycle = (cycle + nudge(edit @rng, 8)).clamp(@first_cycle, @last_cycle)
  }

  var wishes = rescaled(@survivors[parent].plan, cycle)
  if @rng.below(3) == 0 {
    other = @pick_parent()
    splice(edit wishes, rescaled(@survivors[other].plan, cycle), edit @rng)
    if @rng.below(2) == 0 { vary(edit wishes, cycle, edit @rng) }
  } else {
    for _ in 0..=@rng.below(3) { vary(edit wishes, cycle, edit @rng) }
  }

  Plan.nearest(@trials.needs, cycle, wishes)
}

// The better a plan is, the likelier it is to be picked.
fn Search.pick_parent(edit self) -> Size { @rng.below(1 + @rng.below(@survivors.size)) }

// Fits a plan's choices to another cycle length. The greens keep their proportions, but the gap
// from one offset to the next stays as it was, since vehicles still take as long to drive the
// block.
fn rescaled(plan: PackedPlan, cycle: Cycle) -> List<Choice> {
  var wishes = plan.wishes()
  if cycle == plan.cycle { return wishes }

  var previous = wishes[0].offset
  for i in 1..wishes.size {
    gap = wishes[i].offset - previous
    previous = wishes[i].offset
    wishes[i].offset = wishes[i - 1].offset + shorter_way(gap, plan.cycle)
  }

  for edit wish in wishes {
    wish.avenue_half = rounded_ratio(wish.avenue_half * cycle, plan.cycle)
    for edit left in wish.lefts {
      left.seconds = rounded_ratio(left.seconds * cycle, plan.cycle)
    }
  }

  wishes
}

// Takes a run of intersections from another plan. It's shifted to meet the intersection before it
// as it did in that plan, and those after it are shifted to keep their own gaps.
fn splice(edit wishes: [Choice], other: [Choice], edit rng: random.Rng) {
  first = rng.below(wishes.size)
  last = rng.between(first, wishes.size - 1)
  joint = max(first - 1, 0)
  shift = wishes[joint].offset - other[joint].offset
  later_shift = other[last].offset + shift - wishes[last].offset
  for i in first..=last {
    wishes[i] = Choice { ..other[i], offset: other[i].offset + shift }
  }

  for edit wish in wishes[last + 1..] { wish.offset += later_shift }
}

type Change = offset | later_offsets | avenue_end | avenue_start | left_length | left_order

fn vary(edit wishes: [Choice], cycle: Cycle, edit rng: random.Rng) {
  at = rng.below(wishes.size)
  step = nudge(edit rng, if rng.below(4) == 0 { cycle / 2 } else { 4 })
  match Change.all[rng.below(Change.all.size)] {
    :offset => wishes[at].offset += step
    :later_offsets => for edit wish in wishes[at..] { wish.offset += step }
    :avenue_end => wishes[at].avenue_half += step
    :avenue_start => {
      wishes[at].offset += step
      wishes[at].avenue_half -= step
    }
    // This also opens or closes a spare slot.
    :left_length => wishes[at].lefts[rng.below(4)].seconds += step
    :left_order => {
      edit left = wishes[at].lefts[rng.below(4)]
      left.goes_last = not left.goes_last
    }
  }
}

// Returns from 1 to `most` seconds, either way.
fn nudge(edit rng: random.Rng, most: Int) -> Int {
  seconds = rng.between(1, most)
  if rng.below(2) == 0 { seconds } else { -seconds }
}
