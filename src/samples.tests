// Helpers for writing the tests' inputs.
import ./design { Design }
import ./method { Method }
import ./model { Question }
import ./percent { Percent }

pub fn percent(text: Str) -> Percent { Percent.read(text) else panic("that's a percentage") }

pub fn stated(method: Method, false_alarm: Str, miss: Str, noticers: Str) -> Design {
  Design(method, percent(false_alarm), percent(miss), percent(noticers))
}

pub fn design_for(question: Question) -> Design {
  Question { method, false_alarm, miss, noticers } = question
  stated(method, "{false_alarm}%", "{miss}%", "{noticers}%")
}
