// Scoring a count of right answers.
import server/scenarios { run_command }
import ../main { with_tool }
import ./expected { limits, printed, refused }

test "score shows each kind of evidence, and then concludes" with scenarios {
  with_tool(() => {
    expect run_command("score triangle {limits} --right 14 --tasters 40") == printed("""
      Triangle test: pick the odd cup from three. A guess is right 1 time in 3.
      Right answers: 14 of 40

      Evidence of a difference: no
        If nobody could tell, the chance of 14 or more right
        would be 47.03%, which is over your limit of 5%.
      Evidence of similarity: yes
        If 30% of people could tell, the chance of 14 or fewer right
        would be 1.51%, which is within your limit of 10%.

      Conclusion: similar enough
        Fewer than 30% of people can tell the oils apart.
      """)
  })
}

test "score explains each of the other conclusions" with scenarios {
  (counts, conclusion, explanation) = each(
    ("--right 4 --tasters 12", "undecided", "that doesn't show that the oils are alike."),
    ("--right 9 --tasters 12", "different", "Some people can tell the oils apart."),
    ("--right 120 --tasters 300", "different", "though the evidence is that fewer than 30% can."),
  )
  with_tool(() => {
    output = run_command("score tetrad {limits} {counts}").stdout
    expect output.contains("\nConclusion: {conclusion}\n") and output.ends_with("{explanation}\n")
  })
}

test "evidence of both kinds is shown in full, and means different" with scenarios {
  with_tool(() => {
    expect run_command("score tetrad {limits} --right 120 --tasters 300") == printed("""
      Tetrad test: sort four cups into two pairs. A guess is right 1 time in 3.
      Right answers: 120 of 300

      Evidence of a difference: yes
        If nobody could tell, the chance of 120 or more right
        would be 0.92%, which is within your limit of 5%.
      Evidence of similarity: yes
        If 30% of people could tell, the chance of 120 or fewer right
        would be under 0.01%, which is within your limit of 10%.

      Conclusion: different
        Some people can tell the oils apart, though the evidence is that fewer than 30% can.
      """)
  })
}

test "five trays each from 12 tasters are weaker evidence than one each from 60" with scenarios {
  with_tool(() => {
    expect run_command("score triangle {limits} --right 26 --tasters 60").stdout
      .contains("would be 7.75%")
    expect run_command("score triangle {limits} --right 26 --tasters 12 --rounds 5") == printed("""
      Triangle test: pick the odd cup from three. A guess is right 1 time in 3.
      Right answers: 26 of 60, from 12 tasters

      Evidence of a difference: no
        If nobody could tell, the chance of 26 or more right
        would be 6.81%, which is over your limit of 5%.
      Evidence of similarity: no
        If 30% of people could tell, the chance of 26 or fewer right
        would be 18.7%, which is over your limit of 10%.

      Conclusion: undecided
        No difference was shown, but that doesn't show that the oils are alike.
      """)
  })
}

test "a count over several rounds may be as high as the number of trays" with scenarios {
  with_tool(() => {
    command = "score triangle {limits} --tasters 1"
    expect run_command("{command} --rounds 3 --right 3").stdout
      .contains("Right answers: 3 of 3, from 1 taster\n")
    expect run_command("{command} --rounds 3 --right 4")
      == refused("--right is more than --tasters times --rounds")
    expect run_command("{command} --rounds fewest --right 1").exit_code == 2
  })
}
