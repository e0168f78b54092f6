// Helpers for writing the tests' inputs.
import ./design { Design, Goal, Rounds }
import ./method { Method }
import ./model { Question }
import ./percent { Percent }

// A generated number, such as a panel's size, in a range that each test chooses for itself.
pub type Between<low, high> = Int where low <= it <= high

pub fn percent(text: Str) -> Percent { Percent.read(text) else panic("that's a percentage") }

fn stated_goal(method: Method, false_alarm: Str, miss: Str, noticers: Str) -> Goal {
  Goal {
    method,
    false_alarm: percent(false_alarm),
    miss: percent(miss),
    noticers: percent(noticers),
  }
}

pub fn stated(
  method: Method,
  false_alarm: Str,
  miss: Str,
  noticers: Str,
  rounds: Rounds = 1,
) -> Design {
  stated_goal(method, false_alarm, miss, noticers).in_rounds(rounds)
}

pub fn goal_for(question: Question) -> Goal {
  Question { method, false_alarm, miss, noticers } = question
  stated_goal(method, "{false_alarm}%", "{miss}%", "{noticers}%")
}

pub fn design_for(question: Question, rounds: Rounds = 1) -> Design {
  goal_for(question).in_rounds(rounds)
}
