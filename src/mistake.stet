// Why a sheet can't be scored. The checks only say what they found, and it's all worded here.
import csv
import ./design { Rounds }
import ./layout { answer_form }
import ./marking { Flaw, Row }
import ./method { Method }
import ./panel { max_tasters }

pub type Mistake =
  | not_utf8
  | no_answers
  | on_line(line: Int, Fault)
  | wrong_trays(Mismatch)
  | missing_round(name: Text, round: Int)

// What's wrong with one line, whatever trays were printed.
pub type Fault =
  | zero_byte
  | broken_csv(csv.ErrorKind)
  | row_in_quotes
  | row_in_header
  | missing_column(name: Text)
  | repeated_column(name: Text)
  | too_many_rows
  | wrong_cell_count
  | unknown_round
  | repeated_taster(first_line: Int)
  | unclear_row(Flaw, Row)

// How a sheet's trays differ from those that were printed.
pub type Mismatch =
  | unprinted(line: Int)
  | once_too_often(line: Int)
  | missing(count: Int, example: Row)  // `example` is the row that one of them was printed in.

pub fn Mistake.message(self, method: Method, rounds: Rounds) -> Text {
  match self {
    :not_utf8 => "the sheet must be saved as CSV in UTF-8"
    :no_answers => "the sheet has no answers"
    :on_line(line, fault) => "line {line}: {fault.message(method, rounds)}"
    :wrong_trays(mismatch) => {
      options = if rounds == 1 { "--seed or --tasters" } else { "--rounds, --seed or --tasters" }
      "{mismatch.message(rounds)}, or else {options} is wrong"
    }
    :missing_round(name, round) =>
      "{name} has no row for round {round}, so a row is missing or a name is misspelled"
  }
}

fn Fault.message(self, method: Method, rounds: Rounds) -> Text {
  match self {
    :zero_byte => "there's a zero byte, so the file is damaged or isn't in UTF-8"
    :broken_csv(kind) => "{kind.message()}"
    :row_in_quotes =>
      "a quote isn't closed on this line, so another taster's row is inside its cell"
    :row_in_header =>
      "a taster's row has run into the header, so save the sheet with LF or CR LF line endings"
    :missing_column(name) => "there's no column named {name}"
    :repeated_column(name) => "more than one column is named {name}"
    :too_many_rows => {
      most = max_tasters(rounds)
      in_rows = if rounds == 1 { "" } else { ", which for {rounds} rounds is {most * rounds} rows" }
      "a sheet can't have more than {most} tasters{in_rows}"
    }
    :wrong_cell_count => "a row has a different number of cells than the header"
    :unknown_round => "the round must be a number from 1 to {rounds}, in plain digits"
    :repeated_taster(first_line) => {
      limit = if rounds == 1 { "without --rounds" } else { "in each round" }
      "this taster is also on line {first_line}, and may only taste once {limit}"
    }
    :unclear_row(:blank_taster, _) => "the taster is blank"
    :unclear_row(:unknown_order, _) =>
      "the order must be one of {method.orders().map(order => order.text()).join(" ")}"
    :unclear_row(:unclear_codes, _) => "each cup needs a code of its own"
    :unclear_row(:unclear_answer, row) =>
      "the answer must be {answer_form(method)}, from {row.codes.join(" ")}"
  }
}

fn Mismatch.message(self, rounds: Rounds) -> Text {
  match self {
    :unprinted(line) => "line {line}: no tray was printed with this order and these codes"
    :once_too_often(line) => "line {line}: this tray is on the sheet more often than it was printed"
    :missing(1, row) =>
      "the sheet is missing 1 tray, which was printed for {recipient(row, rounds)}"
    :missing(count, row) =>
      "the sheet is missing {count} trays, including the one printed for {recipient(row, rounds)}"
  }
}

// Says whom a row was printed for.
fn recipient(row: Row, rounds: Rounds) -> Text {
  if rounds > 1 and row.round is some(round) {
    "taster {row.name} in round {round}"
  } else {
    "taster {row.name}"
  }
}
