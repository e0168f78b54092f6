// Printing a sheet.
import server/scenarios { run_command }
import ../main { with_tool }

test "orders prints a sheet, and says how to fill it in" with scenarios {
  with_tool(() => {
    result = run_command("orders duo-trio --tasters 5 --seed 7")
    expect result.exit_code == 0
    expect result.stdout == """
      taster,order,cup1,cup2,answer
      1,B:BA,154,194,
      2,A:BA,463,237,
      3,A:AB,587,758,
      4,B:AB,945,892,
      5,A:AB,506,605,

      """
    expect result.stderr.contains("write the code of the cup that matches the reference.")
    expect result.stderr.contains(
      "Keep both values for score, which checks the sheet with them: --seed 7 --tasters 5\n"
    )
  })
}

test "a tetrad's sheet has four cups, and uses every order before it repeats one" with scenarios {
  with_tool(() => {
    result = run_command("orders tetrad --tasters 7 --seed 7")
    expect result.exit_code == 0 and result.stderr.contains("--seed 7 --tasters 7")
    expect result.stdout == """
      taster,order,cup1,cup2,cup3,cup4,answer
      1,AABB,587,758,945,893,
      2,BBAA,506,605,332,521,
      3,ABBA,240,221,255,687,
      4,BAAB,700,353,775,218,
      5,ABAB,136,631,259,533,
      6,BABA,178,224,841,986,
      7,ABBA,926,482,420,720,

      """
  })
}

test "without a seed each sheet is new, and names the seed that repeats it" with scenarios {
  with_tool(() => {
    first = run_command("orders tetrad --tasters 9")
    expect run_command("orders tetrad --tasters 9").stdout != first.stdout
    rest = first.stderr.cut_text("--seed ").1 else panic("it names the seed")
    (seed, _) = rest.cut('.')
    expect run_command("orders tetrad --tasters 9 --seed {seed}") == first
  })
}

test "orders prints a sheet round by round, and says to keep the number of rounds" with scenarios {
  with_tool(() => {
    result = run_command("orders duo-trio --tasters 3 --rounds 2 --seed 7")
    expect result.exit_code == 0
    expect result.stdout == """
      taster,round,order,cup1,cup2,answer
      1,1,B:BA,154,194,
      2,1,A:BA,463,237,
      3,1,A:AB,587,758,
      1,2,B:AB,945,892,
      2,2,A:AB,506,605,
      3,2,A:BA,331,520,

      """
    expect result.stderr.contains(
      "Keep these values for score, which checks the sheet with them: --seed 7 --tasters 3 --rounds 2\n"
    )
    expect run_command("orders duo-trio --tasters 3 --rounds fewest").exit_code == 2
  })
}
