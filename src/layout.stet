// The columns of a serving sheet, which printing it and reading it have to agree on.
import ./design { Rounds }
import ./method { Method }

pub fn cup_columns(method: Method) -> List<Text> {
  List.filled_by(method.cup_count, at => "cup{at + 1}")
}

pub fn columns(method: Method, rounds: Rounds) -> List<Text> {
  var names: List<Text> = ["taster", "order"]
  if rounds > 1 { names.insert(1, "round") }
  names.append(cup_columns(method))
  names.push("answer")
  names
}

// Says what belongs in the answer column.
pub table answer_form(method: Method) -> Str {
  :triangle => "the code of the odd cup"
  :tetrad   => "the codes of either pair, joined by +"
  :duo_trio => "the code of the cup that matches the reference"
}
