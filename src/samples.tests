// Helpers for writing the tests' inputs.
import ./design { Design, Rounds }
import ./method { Method }
import ./model { Question }
import ./percent { Percent }

pub fn percent(text: Str) -> Percent { Percent.read(text) else panic("that's a percentage") }

pub fn stated(
  method: Method,
  false_alarm: Str,
  miss: Str,
  noticers: Str,
  rounds: Rounds = 1,
) -> Design {
  Design(method, percent(false_alarm), percent(miss), percent(noticers), rounds)
}

pub fn design_for(question: Question, rounds: Rounds = 1) -> Design {
  Question { method, false_alarm, miss, noticers } = question
  stated(method, "{false_alarm}%", "{miss}%", "{noticers}%", rounds)
}
