// The caution about a score that is far below guessing.
import server/scenarios { run_command }
import ../main { with_tool }
import ../model { Question }
import ../samples { Between }
import ./expected { limits, printed }

const too_low = """
  Caution: even guessers would score this low less than 1 time in 100.
    Check the instructions, the pouring and the sheet before you rely on it.
  """

test "a score far below guessing keeps its conclusion, and gets a caution" with scenarios {
  (arguments, caution) = each(
    ("duo-trio --right 0 --tasters 40", "\n{too_low}\n"),
    // Guessers get 9 or fewer 0.64% of the time, and 10 or fewer 1.53%.
    ("triangle --right 9 --tasters 53", "\n{too_low}\n"),
    ("triangle --right 10 --tasters 53", ""),
  )
  with_tool(() => {
    result = run_command("score {arguments} {limits}")
    expect result.exit_code == 0 and result.stderr == ""
    expect result.stdout.ends_with(
      "Conclusion: similar enough\n  Fewer than 30% of people can tell the oils apart.\n{caution}"
    )
  })
}

test "whatever the limits and rounds, just the scores that guessers seldom sink to get a caution" (
  question: Question,
  tasters: Between<4, 12>,
  rounds: Between<1, 4>,
) with scenarios {
  Question { method, false_alarm, miss, noticers } = question
  command = "score {method.name.replace("_", "-")} --tasters {tasters} --rounds {rounds} "
    + "--alpha {false_alarm}% --beta {miss}% --pd {noticers}%"
  with_tool(() => {
    for right in 0..=tasters * rounds / 2 {
      result = run_command("{command} --right {right}")
      expect result.exit_code == 0
      expect result.stdout.count(too_low) == Int(question.needs_caution(tasters * rounds, right))
    }
  })
}

test "the caution about a low score follows any conclusion" with scenarios {
  (risks, conclusion) =
    each(("--alpha 99.9% --beta 10%", "different"), ("--alpha 5% --beta 0.000001%", "undecided"))
  with_tool(() => {
    output = run_command("score triangle {risks} --pd 30% --right 9 --tasters 53").stdout
    expect output.contains("\nConclusion: {conclusion}\n") and output.ends_with("\n\n{too_low}\n")
  })
}

test "the caution about a low score comes before a sheet's other remarks" with scenarios {
  text = """
    taster,round,order,cup1,cup2,answer
    Amina,1,B:BA,236,587,587
    Driss,1,A:BA,758,945,945
    Salma,1,A:AB,892,506,506
    Karim,1,B:AB,604,331,604
    Amina,2,A:AB,519,241,241
    Driss,2,A:BA,220,255,220
    Salma,2,B:AB,686,701,686
    Karim,2,B:BA,352,774,774
    Amina,3,A:BA,215,137,215
    Driss,3,B:AB,631,258,631
    Salma,3,B:BA,531,179,179
    Karim,3,A:AB,223,841,
    """
  with_tool(() => {
    expect run_command("score duo-trio {limits} - --seed 7 --tasters 4 --rounds 3", input: text)
      == printed("""
        Duo-trio test: match one of two cups to a reference. A guess is right 1 time in 2.
        Right answers: 1 of 11, from 4 tasters

        Evidence of a difference: no
          If nobody could tell, the chance of 1 or more right
          would be 99.96%, which is over your limit of 5%.
        Evidence of similarity: yes
          If 30% of people could tell, the chance of 1 or fewer right
          would be 0.15%, which is within your limit of 10%.

        Conclusion: similar enough
          Fewer than 30% of people can tell the oils apart.

        {too_low}

        Left out: 1 tray with no answer.
          That's only fair if they didn't taste. Anyone who tasted has to answer, even by guessing.

        By taster:
          Amina: 0 of 3
          Driss: 1 of 3
          Salma: 0 of 3
          Karim: 0 of 2
        """)
  })
}
