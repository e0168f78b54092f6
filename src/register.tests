import ./sample_sheets { mistake_in, read_unchecked, sheet_of_rounds }

test "a round has to be one of the tasting's, in plain digits" {
  round = each("", "0", "3", "-1", "02", "+2", "2.0", "٢", "two", "99999999999999999999")
  expect mistake_in(:duo_trio, sheet_of_rounds(["Amina,1", "Amina,{round}"]), rounds: 2)
    == "line 3: the round must be a number from 1 to 2, in plain digits"
}

test "a round and a name are read as they look" {
  text = sheet_of_rounds([" Amina\u{a0} B\u{200f}, 2\u{200e}", "amina b,1"])
  expect read_unchecked(:duo_trio, text, rounds: 2).tasters.values()
    == [Taster { name: "Amina B", answered: 2, right: 2 }]
  expect read_unchecked(:duo_trio, "{text}AMINA B,2,A:AB,101,202,", rounds: 2) fails :on_line(4, _)
}

test "the gap that's named is the lowest round of the first taster who has one" {
  text =
    sheet_of_rounds(["Amina,3", "Salma,4", "Driss,2", "SALMA,1", "Amina,1", "Amina,2", "Amina,4"])
  expect read_unchecked(:duo_trio, text, rounds: 4) fails :missing_round("Salma", 2)
}
