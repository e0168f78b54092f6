// Scoring a filled sheet.
import server/scenarios { CommandResult, run_command, write_file }
import ../main { with_tool }
import ../report
import ../sample_sheets { plain_header }
import ./expected { limits, printed, sheet_refused }

// Sheets that are scored

test "a sheet, from a file or a pipe, scores just as its counts do" with scenarios {
  text = "{plain_header}\n1,A:AB,101,202,101\n2,B:AB,303,404,303\n3,B:BA,505,606,505\n"
  with_tool(() => {
    write_file("sheet.csv", text)
    counted = run_command("score duo-trio {limits} --right 2 --tasters 3")
    expect counted.exit_code == 0
    expect counted.stderr == ""
    unchecked = CommandResult { ..counted, stderr: "{report.unchecked_notice}\n" }
    expect run_command("score duo-trio {limits} sheet.csv") == unchecked
    expect run_command("score duo-trio {limits} -", input: text) == unchecked
  })
}

test "score points out missing answers, and orders that ended up unbalanced" with scenarios {
  text = "{plain_header}\n1,A:AB,101,202,101\n2,B:AB,303,404,\n3,A:AB,505,606,505\n"
  with_tool(() => {
    output = run_command("score duo-trio {limits} -", input: text).stdout
    expect output.contains("Right answers: 2 of 2\n")
    expect output.contains("Left out: 1 taster with no answer.")
    expect output.contains("Caution: the serving orders that were answered aren't balanced.")
  })
}

test "a sheet may have a byte-order mark, bars, CR LF and a note of two lines" with scenarios {
  text = "\u{feff}Taster|Order|Cup1|Cup2|Answer|Notes\r\nAmina|A:AB|101|202|101|\r\n"
    + "Driss|A:AB|303|404|303|\"amer,\r\nvert\"\r\nSalma|B:BA|505|606|606|\r\n"
    + "Omar|B:AB|707|808||\r\nNadia|A:AB|909|110|909|\r\n"
  with_tool(() => {
    result = run_command("score duo-trio {limits} -", input: text)
    expect result.exit_code == 0 and result.stderr.contains("wasn't checked")
    expect result.stdout == """
      Duo-trio test: match one of two cups to a reference. A guess is right 1 time in 2.
      Right answers: 3 of 4

      Evidence of a difference: no
        If nobody could tell, the chance of 3 or more right
        would be 31.25%, which is over your limit of 5%.
      Evidence of similarity: no
        If 30% of people could tell, the chance of 3 or fewer right
        would be 82.15%, which is over your limit of 10%.

      Conclusion: undecided
        No difference was shown, but that doesn't show that the oils are alike.

      Left out: 1 taster with no answer.
        That's only fair if they didn't taste. Anyone who tasted has to answer, even by guessing.

      Caution: the serving orders that were answered aren't balanced.
        If tasters tend to favor one position, that could sway the result.

      """
  })
}

test "a sheet of several rounds is scored by the trays that each taster answered" with scenarios {
  text = """
    taster,round,order,cup1,cup2,cup3,answer
    Amina,1,AAB,604,331,520,520
    AMINA,2,BAB,178,224,841,178
    Amina,3,AAB,143,769,838,143
    Driss,1,BBA,240,221,255,240
    Driss,2,ABB,985,926,483,
    Driss,3,BBA,795,716,662,795
    Nadia,1,ABA,631,258,532,631
    Nadia,2,BAB,603,259,699,603
    Nadia,3,ABB,562,821,927,821
    Omar,1,BAA,774,216,138,
    Omar,2,ABA,984,898,295,
    Omar,3,AAB,653,840,192,
    Salma,1,ABB,686,701,354,701
    Salma,2,BAA,418,719,928,418
    Salma,3,ABA,856,342,971,342
    """
  with_tool(() => {
    write_file("sheet.csv", text)
    expect run_command(
      "score triangle --alpha 5% --beta 10% --pd 50% sheet.csv --seed 7 --tasters 5 --rounds 3"
    )
      == printed("""
        Triangle test: pick the odd cup from three. A guess is right 1 time in 3.
        Right answers: 3 of 11, from 4 tasters

        Evidence of a difference: no
          If nobody could tell, the chance of 3 or more right
          would be 76.59%, which is over your limit of 5%.
        Evidence of similarity: yes
          If 50% of people could tell, the chance of 3 or fewer right
          would be 4.58%, which is within your limit of 10%.

        Conclusion: similar enough
          Fewer than 50% of people can tell the oils apart.

        Left out: 4 trays with no answer.
          That's only fair if they didn't taste. Anyone who tasted has to answer, even by guessing.

        By taster:
          Amina: 1 of 3
          Driss: 0 of 2
          Nadia: 0 of 3
          Omar: 0 of 0
          Salma: 2 of 3
        """)
  })
}

test "names that look alike share their rounds, and are spelled as in their first rows"
    with scenarios {
  text = """
    taster,round,order,cup1,cup2,cup3,answer
    M\u{2019}hamed,1,AAB,587,758,945,945
    Fatima-Zahra,1,BBA,892,506,605,892
    محمد,1,ABB,331,520,242,331
    كريم,1,BAA,220,255,686,255
    M\u{2bc}hamed,2,ABA,700,353,775,353
    Fatima\u{2011}Zahra,2,BAB,215,137,632,137
    محم\u{640}د,2,ABB,257,532,180,532
    \u{6a9}ر\u{6cc}م,2,BAA,223,841,986,841
    """
  with_tool(() => {
    expect run_command("score triangle {limits} - --seed 7 --tasters 4 --rounds 2", input: text)
      == printed("""
        Triangle test: pick the odd cup from three. A guess is right 1 time in 3.
        Right answers: 4 of 8, from 4 tasters

        Evidence of a difference: no
          If nobody could tell, the chance of 4 or more right
          would be 25.87%, which is over your limit of 5%.
        Evidence of similarity: no
          If 30% of people could tell, the chance of 4 or fewer right
          would be 55.13%, which is over your limit of 10%.

        Conclusion: undecided
          No difference was shown, but that doesn't show that the oils are alike.

        By taster:
          M\u{2019}hamed: 2 of 2
          Fatima-Zahra: 1 of 2
          محمد: 1 of 2
          كريم: 0 of 2
        """)
  })
}

// Sheets that are refused

test "a sheet that can't be scored gives no conclusion" with scenarios {
  (rows, message) = each(
    (concat(["1,A:AB,101,202,\n"]), "the sheet has no answers"),
    (concat(["Za", [0xef], "d,A:AB,101,202,101\n"]), "the sheet must be saved as CSV in UTF-8"),
    (concat(["1,AAB,101,202,101\n"]), "line 2: the order must be one of A:AB A:BA B:AB B:BA"),
  )
  with_tool(() => {
    expect run_command("score duo-trio {limits} -", input: concat(["{plain_header}\n", rows]))
      == sheet_refused(message)
  })
}

test "a sheet of more than 20000 tasters is refused, even if few of them answered" with scenarios {
  var text = "{plain_header}\n1,A:AB,101,202,101\n"
  for taster in 2..=20_001 { text.add("{taster},A:AB,101,202,\n") }
  with_tool(() => {
    expect run_command(
      "score duo-trio {limits} - {each("", "--seed 7 --tasters 20000")}",
      input: text,
    ) == sheet_refused("line 20002: a sheet can't have more than 20000 tasters")
  })
}

test "ditto marks don't hide a taster if the line between them ends in a lone CR" with scenarios {
  text = "taster,order,cup1,cup2,cup3,answer,notes\n1,AAB,885,155,195,195,bitter\n"
    + "2,BBA,463,237,588,588,\"\r3,ABB,758,945,893,945,\"\n4,BAA,506,605,332,506,\n"
  with_tool(() => {
    expect run_command("score triangle {limits} -", input: text) == sheet_refused(
      "line 3: a quote isn't closed on this line, so another taster's row is inside its cell"
    )
  })
}

test "a sheet whose rows are paired up by Unicode's line separator is refused" with scenarios {
  text = "taster,order,cup1,cup2,cup3,answer,notes\u{2028}1,AAB,885,155,195,885,\n"
    + "2,BBA,463,237,588,588,\u{2028}3,ABB,758,945,893,945,\n"
  with_tool(() => {
    write_file("sheet.csv", text)
    expect run_command("score triangle {limits} sheet.csv") == sheet_refused(
      "line 1: a taster's row has run into the header, so save the sheet with LF or CR LF line endings"
    )
  })
}

test "a name with a curly apostrophe isn't another taster" with scenarios {
  text = """
    taster,order,cup1,cup2,cup3,answer
    M'hamed,AAB,885,155,195,195
    M\u{2019}hamed,BBA,463,237,588,588
    Amina,ABB,758,945,893,758
    """
  with_tool(() => {
    expect run_command("score triangle {limits} - --seed 7 --tasters 3", input: text)
      == sheet_refused(
        "line 3: this taster is also on line 2, and may only taste once without --rounds"
      )
  })
}
