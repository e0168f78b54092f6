// Plans that are printed. For those that are refused, see giving_up.tests and options.tests.
import server/scenarios { run_command }
import ../main { with_tool }
import ./expected { limits, printed }

// One round

test "plan gives the smallest panel, its real risks and the next sizes that would do"
    with scenarios {
  with_tool(() => {
    expect run_command("plan triangle {limits}") == printed("""
      Triangle test: pick the odd cup from three. A guess is right 1 time in 3.

      The smallest panel that meets both limits is 53.
        24 or more right means different. 23 or fewer means similar enough.
        If nobody can tell, the chance of a false alarm
        is 4.69%, which is within your limit of 5%.
        If 30% of people can tell, the chance of missing it
        is 9.49%, which is within your limit of 10%.

      Larger sizes up to 63 that meet both limits: 55, 57, 58, 59, 60, 61, 62, 63
      """)
  })
}

test "plan checks a size of the producer's choosing" with scenarios {
  (tasters, expected) = each(
    (55, "A panel of 55 meets both limits.\n  25 or more right means different. 24 or fewer means"),
    (
      54,
      "A panel of 54 can't meet both limits.\n  25 or more right means different. The tasting may",
    ),
    (54, "is 12.06%, which is over your limit of 10%."),
    (2, "No score from so few tasters would mean different."),
    (2, "Larger sizes up to 12 that meet both limits: none"),
  )
  with_tool(() => {
    expect run_command("plan triangle {limits} --tasters {tasters}").stdout.contains(expected)
  })
}

test "plan shows the limit that a chosen size breaks, and the sizes that would do" with scenarios {
  with_tool(() => {
    expect run_command("plan triangle --alpha 0.05 --beta 0.1 --pd 0.3 --tasters 54") == printed("""
      Triangle test: pick the odd cup from three. A guess is right 1 time in 3.

      A panel of 54 can't meet both limits.
        25 or more right means different. The tasting may end undecided.
        If nobody can tell, the chance of a false alarm
        is 3.25%, which is within your limit of 5%.
        If 30% of people can tell, the chance of missing it
        is 12.06%, which is over your limit of 10%.

      Larger sizes up to 64 that meet both limits: 55, 57, 58, 59, 60, 61, 62, 63, 64
      """)
  })
}

test "the list of larger sizes stops at the largest panel" with scenarios {
  with_tool(() => {
    expect run_command("plan triangle {limits} --tasters 19997") == printed("""
      Triangle test: pick the odd cup from three. A guess is right 1 time in 3.

      A panel of 19997 meets both limits.
        6776 or more right means different. 6775 or fewer means similar enough.
        If nobody can tell, the chance of a false alarm
        is 4.99%, which is within your limit of 5%.
        If 30% of people can tell, the chance of missing it
        is under 0.01%, which is within your limit of 10%.

      Larger sizes up to 20000 that meet both limits: 19998, 19999, 20000
      """)
    expect run_command("plan triangle {limits} --tasters 20000").stdout
      .ends_with("is under 0.01%, which is within your limit of 10%.\n")
    expect run_command("plan triangle {limits} --tasters 100 --rounds 2").stdout
      .ends_with("which is within your limit of 10%.\n")
  })
}

// Several rounds

test "plan finds the smallest panel for several rounds" with scenarios {
  with_tool(() => {
    expect run_command("plan triangle {limits} --rounds 6") == printed("""
      Triangle test: pick the odd cup from three. A guess is right 1 time in 3.

      The smallest panel that meets both limits is 15.
        Each tastes 6 rounds, which makes 90 trays.
        38 or more right means different. 37 or fewer means similar enough.
        If nobody can tell, the chance of a false alarm
        is 4.87%, which is within your limit of 5%.
        If 30% of people can tell, the chance of missing it
        is 9.5%, which is within your limit of 10%.

      Larger sizes up to 25 that meet both limits: 16, 17, 18, 19, 20, 21, 22, 23, 24, 25
      """)
  })
}

test "plan checks a size over several rounds, and lists larger ones up to 100" with scenarios {
  (arguments, expected) = each(
    (
      "--tasters 12 --rounds 5",
      "A panel of 12 can't meet both limits.\n  Each tastes 5 rounds, which makes 60 trays.\n  27 or more right means different. The tasting may",
    ),
    ("--tasters 12 --rounds 5", "is 18.7%, which is over your limit of 10%."),
    ("--tasters 1 --rounds 2", "No score from so few tasters would mean different."),
    ("--tasters 1 --rounds 3", "3 or more right means different."),
    ("--tasters 98 --rounds 2", "Larger sizes up to 100 that meet both limits: 99, 100\n"),
  )
  with_tool(() => {
    expect run_command("plan triangle {limits} {arguments}").stdout.contains(expected)
  })
}

test "plan finds the fewest rounds for a panel" with scenarios {
  with_tool(() => {
    expect run_command("plan triangle {limits} --tasters 12 --rounds fewest") == printed("""
      Fewest rounds: 11

      Triangle test: pick the odd cup from three. A guess is right 1 time in 3.

      A panel of 12 meets both limits.
        Each tastes 11 rounds, which makes 132 trays.
        54 or more right means different. 53 or fewer means similar enough.
        If nobody can tell, the chance of a false alarm
        is 4.13%, which is within your limit of 5%.
        If 30% of people can tell, the chance of missing it
        is 8.61%, which is within your limit of 10%.

      Larger sizes up to 22 that meet both limits: 13, 14, 15, 16, 17, 18, 19, 20, 21, 22
      """)
  })
}

test "the fewest rounds may be 1, or as many as 25" with scenarios {
  (arguments, rounds) = each(
    ("triangle {limits} --tasters 100", 1),
    // A guesser gets 25 of 25 in a duo-trio 0.00000298% of the time.
    ("duo-trio --alpha 0.000003% --beta 1% --pd 100% --tasters 1", 25),
  )
  with_tool(() => {
    expect run_command("plan {arguments} --rounds fewest").stdout
      == "Fewest rounds: {rounds}\n\n{run_command("plan {arguments} --rounds {rounds}").stdout}"
  })
}

// Sittings

test "with booths, plan gives its usual report, and then a panel that fills every sitting"
    with scenarios {
  (arguments, booths, invitation, threshold) = each(
    ("triangle {limits}", 5, "55 tasters, which makes 11 sittings", 25),
    ("tetrad --alpha 5% --beta 20% --pd 50%", 8, "16 tasters, which makes 2 sittings", 9),
    ("duo-trio --alpha 5% --beta 20% --pd 50%", 30, "30 tasters, which makes 1 sitting", 20),
    ("triangle {limits} --rounds 6", 4, "16 tasters, which makes 4 sittings", 41),
    ("triangle --alpha 50% --beta 50% --pd 100%", 1, "1 taster, which makes 1 sitting", 1),
    // Nine sittings would make 54, which breaks the limit on a miss.
    ("triangle {limits}", 6, "60 tasters, which makes 10 sittings", 27),
  )
  with_tool(() => {
    expect run_command("plan {arguments} --booths {booths}") == printed("""
      {run_command("plan {arguments}").stdout}
      For full sittings of {booths}, invite {invitation}.
        {threshold} or more right means different. {threshold - 1} or fewer means similar enough.
      """)
  })
}
