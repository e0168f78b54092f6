// The odds of a guess.
import server/scenarios { run_command }
import ../main { with_tool }
import ./expected { printed }

test "odds shows where the odds of a guess come from" with scenarios {
  with_tool(() => {
    expect run_command("odds duo-trio") == printed("""
      Duo-trio test: match one of two cups to a reference. A guess is right 1 time in 2.

      There are 4 serving orders: A:AB A:BA B:AB B:BA
      Each has 2 possible answers, and 4 of those 8 are right.
      """)
    expect run_command("odds hexagon").exit_code == 2
  })
}

test "a tetrad's odds count either pair as right" with scenarios {
  with_tool(() => {
    expect run_command("odds tetrad") == printed("""
      Tetrad test: sort four cups into two pairs. A guess is right 1 time in 3.

      There are 6 serving orders: AABB ABAB ABBA BAAB BABA BBAA
      Each has 6 possible answers, and 12 of those 36 are right.
      """)
  })
}
