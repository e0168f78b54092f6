// How many tasters a design needs.
import ./binomial { Tally, all_ways, ways_at_least }
import ./crowd
import ./design { Design, Goal, Rounds, max_rounds }
import ./percent { Chance, is_within }

pub const max_tasters_for_several_rounds = 100

pub fn max_tasters(rounds: Rounds) -> Int {
  if rounds == 1 { 20_000 } else { max_tasters_for_several_rounds }
}

// The largest panel that the producer asked for. Claims use this, and code uses `max_tasters`. Keep
// the two apart: if they shared their numbers, one slip would move the limit and its check
// together.
pub spec fn largest_panel(rounds: Int) -> Int {
  if rounds == 1 { 20_000 } else { 100 }
}

// How many tasters make one sitting.
pub type Booths = Int where 1 <= it <= 100

// True if calling the oils different from `threshold` right answers up meets both error limits.
pub spec fn meets_limits(design: Design, tasters: Int, threshold: Int) -> Bool {
  trays = tasters * design.rounds
  false_alarms = ways_at_least(design.guessing, trays, threshold)
  misses = design.crowd.ways_at_most(design.trays_each(tasters), threshold - 1)
  is_within(false_alarms, all_ways(design.guessing, trays), design.false_alarm)
    and is_within(misses, design.crowd.all_ways(design.trays_each(tasters)), design.miss)
}

// True if no threshold at all lets this many tasters meet both error limits.
pub spec fn is_too_few(design: Design, tasters: Int) -> Bool {
  every threshold in 0..=tasters * design.rounds + 1 {
    not meets_limits(design, tasters, threshold)
  }
}

// True if no panel of `low..high` tasters both fills its sittings and meets both error limits.
pub spec fn no_sittings_will_do(design: Design, booths: Booths, low: Int, high: Int) -> Bool {
  every size in low..high { size % booths != 0 or is_too_few(design, size) }
}

// True if this is a tally of guesses, and has the highest score that doesn't show a difference.
spec fn is_borderline(design: Design, guessers: Tally) -> Bool {
  guessers.odds == design.guessing
    and not design.shows_difference(guessers.trays, guessers.right)
    and design.shows_difference(guessers.trays, guessers.right + 1)
}

// A number of tasters, with the highest score from them that doesn't show a difference.
pub type Panel {
  pub readonly design: Design,
  size: Size,
  guessing_tally: Tally,   // That score's chances if nobody can tell.
  noticing_tally: Tally?,  // And if too many can, for one round, whose trays are independent.
}
  claim @size <= largest_panel(@design.rounds)
  claim is_borderline(@design, @guessing_tally) and @guessing_tally.trays == @size * @design.rounds
  claim if @noticing_tally is some(tally) {
    @design.rounds == 1
      and tally.odds == @design.noticing
      and tally.trays == @size
      and tally.right == @guessing_tally.right
  }

pub fn Panel.tasters(self) -> Int { @size }

pub fn Panel.trays(self) -> Int { @guessing_tally.trays }

// The lowest score that shows a difference. If no score does, it's one more than `trays`.
pub fn Panel.threshold(self) -> Int { @guessing_tally.right + 1 }

// The chance of reaching the threshold if nobody can tell.
pub fn Panel.false_alarm(self) -> Chance {
  claim result.is_exactly(
    ways_at_least(@design.guessing, @tasters() * @design.rounds, @threshold()),
    all_ways(@design.guessing, @tasters() * @design.rounds),
  )

  @guessing_tally.above()
}

// The chance of falling short of the threshold if too many can tell.
pub fn Panel.miss(self) -> Chance {
  claim result.is_exactly(
    @design.crowd.ways_at_most(@design.trays_each(@tasters()), @threshold() - 1),
    @design.crowd.all_ways(@design.trays_each(@tasters())),
  )

  match @noticing_tally {
    some(tally) => {
      proof crowd.single_trays_are_binomial(
        @design.crowd,
        tally.odds,
        @design.trays_each(@size),
        tally.right,
      )
      tally.at_most()
    }
    none => @design.crowd.at_most(List.filled(@size, Size(@design.rounds)), @guessing_tally.right)
  }
}

pub fn Panel.is_enough(self) -> Bool {
  claim result == meets_limits(@design, @tasters(), @threshold())
  claim result == not is_too_few(@design, @tasters())

  proof best_threshold(@design, @tasters(), @threshold())
  @miss().meets(@design.miss)
}

fn Panel.empty(design: Design) -> Panel {
  claim result.design == design and result.tasters() == 0

  noticing_tally: Tally? = if design.rounds == 1 { Tally(design.noticing) } else { none }
  Panel { design, size: 0, guessing_tally: Tally(design.guessing), noticing_tally }
}

// Returns the panel with one more taster.
pub fn Panel.grown(self) -> Panel {
  require @tasters() < max_tasters(@design.rounds)
  claim result.design == @design and result.tasters() == @tasters() + 1

  var guessers = with_tray(@design, @guessing_tally)
  for round in 1..@design.rounds {
    invariant is_borderline(@design, guessers) and guessers.trays == @guessing_tally.trays + round

    guessers = with_tray(@design, guessers)
  }

  noticing_tally = @noticing_tally.map(tally => tally.with_answer(guessers.right > tally.right))
  Panel { design: @design, size: @size + 1, guessing_tally: guessers, noticing_tally }
}

// One more tray raises the highest score that doesn't show a difference by one or not at all.
fn with_tray(design: Design, guessers: Tally) -> Tally {
  proved require is_borderline(design, guessers)
  claim is_borderline(design, result) and result.trays == guessers.trays + 1
  claim 0 <= result.right - guessers.right <= 1

  proof one_more_tray(design, guessers.trays, guessers.right)
  proof one_more_tray(design, guessers.trays, guessers.right + 1)
  unraised = guessers.with_answer(false)
  if unraised.above().meets(design.false_alarm) { unraised } else { guessers.with_answer(true) }
}

pub fn of_size(design: Design, tasters: Int) -> Panel {
  require 0 <= tasters <= max_tasters(design.rounds)
  claim result.design == design and result.tasters() == tasters

  var panel = Panel.empty(design)
  for size in 0..tasters {
    invariant panel.design == design and panel.tasters() == size

    panel = panel.grown()
  }

  panel
}

// Finds the smallest panel that meets both error limits, if any does. It has to try every size,
// since thresholds are whole numbers, and so a panel can fail where a smaller one succeeds.
pub fn smallest(design: Design) -> Panel? {
  claim terminates
  spec largest = largest_panel(design.rounds)
  claim (result is none) == every size in 0..=largest { is_too_few(design, size) }
  claim if result is some(found) {
    found.design == design
      and meets_limits(design, found.tasters(), found.threshold())
      and every fewer in 0..found.tasters() { is_too_few(design, fewer) }
  }

  var panel = Panel.empty(design)
  while not panel.is_enough() {
    decreases max_tasters(design.rounds) - panel.tasters()

    // Every size that has been passed over was too few.
    invariant every fewer in 0..panel.tasters() { is_too_few(design, fewer) }

    if panel.tasters() == max_tasters(design.rounds) { return none }
    panel = panel.grown()
  }

  panel
}

// Rounds the panel up to the first whole number of sittings that meets both error limits, if any
// does. That needn't be the nearest, since adding a taster can break a limit.
pub fn Panel.in_full_sittings(self, booths: Booths) -> Panel? {
  claim terminates
  spec largest = largest_panel(@design.rounds)
  claim (result is none) == no_sittings_will_do(@design, booths, @tasters(), largest + 1)
  claim if result is some(found) {
    found.design == @design
      and found.tasters() >= @tasters()
      and found.tasters() % booths == 0
      and meets_limits(@design, found.tasters(), found.threshold())
      and no_sittings_will_do(@design, booths, @tasters(), found.tasters())
  }

  var panel = self
  while not (panel.tasters() % booths == 0 and panel.is_enough()) {
    decreases max_tasters(@design.rounds) - panel.tasters()
    invariant panel.design == @design and panel.tasters() >= @tasters()
    invariant no_sittings_will_do(@design, booths, @tasters(), panel.tasters())

    if panel.tasters() == max_tasters(@design.rounds) { return none }
    panel = panel.grown()
  }

  panel
}

// Finds the fewest rounds in which this many tasters meet both error limits, if any will do.
pub fn with_fewest_rounds(goal: Goal, tasters: Int) -> Panel? {
  require 0 <= tasters <= max_tasters_for_several_rounds
  claim terminates
  claim (result is none) == every rounds in 1..=25 { is_too_few(goal.in_rounds(rounds), tasters) }
  claim if result is some(found) { found.has_fewest_rounds(goal, tasters) }

  for rounds in 1..max_rounds + 1 {
    // Every number that has been passed over was too few.
    invariant every fewer in 1..rounds { is_too_few(goal.in_rounds(fewer), tasters) }

    panel = of_size(goal.in_rounds(rounds), tasters)
    if panel.is_enough() { return panel }
  }

  none
}

// True if the panel has this size and this goal, meets its limits, and couldn't in fewer rounds.
pub spec fn Panel.has_fewest_rounds(self, goal: Goal, tasters: Int) -> Bool {
  @design == goal.in_rounds(@design.rounds)
    and @tasters() == tasters
    and meets_limits(@design, tasters, @threshold())
    and every fewer in 1..@design.rounds { is_too_few(goal.in_rounds(fewer), tasters) }
}

// One more tray makes any score easier to reach, but not the score above it.
proof fn one_more_tray(design: Design, trays: Int, right: Int) {
  require trays >= 0
  claim if design.shows_difference(trays + 1, right) { design.shows_difference(trays, right) }
  claim if design.shows_difference(trays, right) { design.shows_difference(trays + 1, right + 1) }

  binomial.tail_grows_with_trays(design.guessing, trays, right)
}

// A lower threshold gives too many false alarms, and a higher one can only add misses.
proof fn best_threshold(design: Design, tasters: Int, threshold: Int) {
  require design.shows_difference(tasters * design.rounds, threshold)
  require not design.shows_difference(tasters * design.rounds, threshold - 1)
  claim meets_limits(design, tasters, threshold) or is_too_few(design, tasters)

  prove every other in 0..=tasters * design.rounds + 1 {
    if meets_limits(design, tasters, other) { meets_limits(design, tasters, threshold) }
  } by {
    binomial.tail_shrinks(design.guessing, tasters * design.rounds, other, threshold - 1)
    crowd.head_grows(design.crowd, design.trays_each(tasters), 0, 0, threshold - 1, other - 1)
  }
}
