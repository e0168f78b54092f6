import ./model { Question }
import ./samples { Between, design_for, goal_for, stated }
import ./method { Method }

fn smallest_size(design: Design) -> Int {
  (smallest(design) else panic("some panel will do")).tasters()
}

test "each size is enough when the model says so, with the same threshold" (question: Question) {
  for tasters in 0..=30 {
    panel = of_size(design_for(question), tasters)
    threshold: Int? = if panel.is_enough() { panel.threshold() } else { none }
    expect threshold == question.threshold(tasters)
  }
}

test "the smallest panel is the model's" {
  question = Question {
    method: each(Method.all),
    false_alarm: each(1, 20),
    miss: each(5, 60),
    noticers: each(45, 100),
  }

  var tasters = 0
  while question.threshold(tasters) is none { tasters += 1 }
  expect smallest_size(design_for(question)) == tasters
}

test "the sizes are those in the usual tables" {
  expect smallest_size(stated(:triangle, "5%", "20%", "30%")) == 40
  expect smallest_size(stated(:triangle, "5%", "10%", "30%")) == 53
  expect smallest_size(stated(:triangle, "5%", "5%", "20%")) == 147
  expect smallest_size(stated(:duo_trio, "5%", "20%", "30%")) == 69
}

test "a larger panel can break a limit that a smaller one meets" {
  design = stated(:triangle, "5%", "10%", "30%")
  expect of_size(design, 53).is_enough() and not of_size(design, 54).is_enough()
}

test "a limit is met exactly as stated, to its last place" {
  expect smallest_size(stated(:duo_trio, "3.125%", "1%", "100%")) == 5
  expect smallest_size(stated(:duo_trio, "3.12499999999999%", "1%", "100%")) == 6
  expect smallest_size(stated(:duo_trio, "25%", "19%", "80%")) == 2
  expect smallest_size(stated(:duo_trio, "25%", "18.99999999999999%", "80%")) == 5
}

test "over several rounds, each size is enough when the model says so" (
  question: Question,
  rounds: Between<2, 5>,
) {
  for tasters in 0..=8 {
    panel = of_size(design_for(question, rounds), tasters)
    threshold: Int? = if panel.is_enough() { panel.threshold() } else { none }
    expect threshold == question.threshold(tasters, rounds)
  }
}

test "over several rounds, the smallest panel is the model's" {
  question = Question {
    method: each(Method.all),
    false_alarm: each(1, 20),
    miss: 10,
    noticers: each(45, 100),
  }

  rounds = each(2, 7)
  var tasters = 0
  while question.threshold(tasters, rounds) is none { tasters += 1 }
  expect smallest_size(design_for(question, rounds)) == tasters
}

test "the fewest rounds are the model's" {
  question = Question {
    method: each(Method.all),
    false_alarm: each(1, 20),
    miss: 10,
    noticers: each(45, 100),
  }

  tasters = each(1, 3, 4, 6)
  expected = List
    .filled_by(25, at => at + 1)
    .first_where(rounds => question.threshold(tasters, rounds) is not none)
  found = with_fewest_rounds(goal_for(question), tasters)
  expect found.map(panel => Int(panel.design.rounds)) == expected.map(rounds => rounds)
}

fn invited(design: Design, booths: Booths) -> Int? {
  (try smallest(design)).in_full_sittings(booths).map(panel => panel.tasters())
}

test "the panel for full sittings is the model's" {
  question = Question {
    method: each(Method.all),
    false_alarm: each(1, 20),
    miss: 10,
    noticers: each(45, 100),
  }

  rounds = each(1, 2)
  for booths in [1, 2, 3, 5, 7, 51] {
    expect invited(design_for(question, rounds), booths) == question.invited(booths, rounds)
  }
}

test "full sittings that would break a limit are passed over" {
  // The smallest panel is 53, and neither 54 nor 56 is enough.
  design = stated(:triangle, "5%", "10%", "30%")
  (booths, tasters) = each((5, 55), (53, 53), (6, 60), (2, 58), (8, 64), (54, 108))
  expect invited(design, booths) == tasters
}

test "full sittings may reach the largest panel, but not pass it" {
  // The smallest panel is 90, and 93 isn't enough.
  design = stated(:triangle, "5%", "10%", "17%", 2)
  expect invited(design, each(20, 50, 100)) == 100
  expect invited(design, each(60, 31, 93)) is none
}
