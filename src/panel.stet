// How many tasters a design needs.
import ./binomial { Tally, all_ways, ways_at_least, ways_at_most }
import ./design { Design }
import ./percent { Chance, is_within }

pub const max_tasters = 20_000

// True if calling the oils different from `threshold` right answers up meets both error limits.
pub spec fn meets_limits(design: Design, tasters: Int, threshold: Int) -> Bool {
  false_alarms = ways_at_least(design.guessing, tasters, threshold)
  misses = ways_at_most(design.noticing, tasters, threshold - 1)
  is_within(false_alarms, all_ways(design.guessing, tasters), design.false_alarm)
    and is_within(misses, all_ways(design.noticing, tasters), design.miss)
}

// True if no threshold at all lets this many tasters meet both error limits.
pub spec fn is_too_few(design: Design, tasters: Int) -> Bool {
  every threshold in 0..=tasters + 1 { not meets_limits(design, tasters, threshold) }
}

// A number of tasters, with the highest score from them that doesn't show a difference. That score
// is tallied both for guessers and for a public in which too many can tell.
pub type Panel { pub readonly design: Design, guessers: Tally, noticers: Tally }
  claim @guessers.tasters <= 20_000
  claim @guessers.odds == @design.guessing and @noticers.odds == @design.noticing
  claim @guessers.tasters == @noticers.tasters and @guessers.right == @noticers.right
  claim not @design.shows_difference(@guessers.tasters, @guessers.right)
  claim @design.shows_difference(@guessers.tasters, @guessers.right + 1)

pub fn Panel.tasters(self) -> Int { @guessers.tasters }

// The lowest score that shows a difference. If no score does, it's one more than `tasters`.
pub fn Panel.threshold(self) -> Int { @guessers.right + 1 }

// The chance of reaching the threshold if nobody can tell.
pub fn Panel.false_alarm(self) -> Chance {
  claim result.is_exactly(
    ways_at_least(@design.guessing, @tasters(), @threshold()),
    all_ways(@design.guessing, @tasters()),
  )

  @guessers.above()
}

// The chance of falling short of the threshold if too many can tell.
pub fn Panel.miss(self) -> Chance {
  claim result.is_exactly(
    ways_at_most(@design.noticing, @tasters(), @threshold() - 1),
    all_ways(@design.noticing, @tasters()),
  )

  @noticers.at_most()
}

pub fn Panel.is_enough(self) -> Bool {
  claim result == meets_limits(@design, @tasters(), @threshold())
  claim result == not is_too_few(@design, @tasters())

  proof best_threshold(@design, @tasters(), @threshold())
  @miss().meets(@design.miss)
}

fn Panel.empty(design: Design) -> Panel {
  claim result.design == design and result.tasters() == 0

  Panel { design, guessers: Tally(design.guessing), noticers: Tally(design.noticing) }
}

// Returns the panel with one more taster, which raises the threshold by one or not at all.
pub fn Panel.grown(self) -> Panel {
  require @tasters() < max_tasters
  claim result.design == @design and result.tasters() == @tasters() + 1

  proof one_more_taster(@design, @tasters(), @guessers.right)
  proof one_more_taster(@design, @tasters(), @threshold())
  unraised = @guessers.with_answer(false)
  must_rise = not unraised.above().meets(@design.false_alarm)
  Panel {
    design: @design,
    guessers: if must_rise { @guessers.with_answer(true) } else { unraised },
    noticers: @noticers.with_answer(must_rise),
  }
}

pub fn of_size(design: Design, tasters: Int) -> Panel {
  require 0 <= tasters <= max_tasters
  claim result.design == design and result.tasters() == tasters

  var panel = Panel.empty(design)
  for size in 0..tasters {
    invariant panel.design == design and panel.tasters() == size

    panel = panel.grown()
  }

  panel
}

// Finds the smallest panel that meets both error limits, if any does. It has to try every size,
// since thresholds are whole numbers, and so a panel can fail where a smaller one succeeds.
pub fn smallest(design: Design) -> Panel? {
  claim terminates
  claim (result is none) == every size in 0..=20_000 { is_too_few(design, size) }
  claim if result is some(found) {
    found.design == design
      and meets_limits(design, found.tasters(), found.threshold())
      and every fewer in 0..found.tasters() { is_too_few(design, fewer) }
  }

  var panel = Panel.empty(design)
  while not panel.is_enough() {
    decreases max_tasters - panel.tasters()

    // Every size that has been passed over was too few.
    invariant every fewer in 0..panel.tasters() { is_too_few(design, fewer) }

    if panel.tasters() == max_tasters { return none }
    panel = panel.grown()
  }

  panel
}

// One more taster makes any score easier to reach, but not the score above it.
proof fn one_more_taster(design: Design, tasters: Int, right: Int) {
  require tasters >= 0
  claim if design.shows_difference(tasters + 1, right) { design.shows_difference(tasters, right) }
  claim if design.shows_difference(tasters, right) {
    design.shows_difference(tasters + 1, right + 1)
  }

  binomial.tail_grows_with_panel(design.guessing, tasters, right)
}

// A lower threshold gives too many false alarms, and a higher one can only add misses.
proof fn best_threshold(design: Design, tasters: Int, threshold: Int) {
  require design.shows_difference(tasters, threshold)
  require not design.shows_difference(tasters, threshold - 1)
  claim meets_limits(design, tasters, threshold) or is_too_few(design, tasters)

  prove every other in 0..=tasters + 1 {
    if meets_limits(design, tasters, other) { meets_limits(design, tasters, threshold) }
  } by {
    binomial.tail_shrinks(design.guessing, tasters, other, threshold - 1)
    binomial.tail_shrinks(design.noticing, tasters, threshold, other)
  }
}
