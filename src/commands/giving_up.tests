// Searches that find no plan, and the advice that they give.
import server/scenarios { run_command }
import ../main { with_tool }
import ./expected { limits, no_answer }

test "a search that finds no panel gives up, and suggests looser limits" with scenarios {
  with_tool(() => {
    expect run_command("plan triangle --false-alarm 5% --miss 10% --noticers 0.3%") == no_answer(
      "no panel of up to 20000 meets both limits, so try looser ones: "
        + "a larger --noticers, --false-alarm or --miss"
    )
  })
}

test "a search over several rounds stops at 100 tasters" with scenarios {
  with_tool(() => {
    result = run_command("plan triangle --false-alarm 5% --miss 10% --noticers 10% --rounds 2")
    expect result.exit_code == 2 and result.stdout == ""
    expect result.stderr.contains("no panel of up to 100 meets both limits")
  })
}

test "a search over several rounds that gives up suggests other rounds before looser limits"
    with scenarios {
  command = "plan triangle --false-alarm 5% --miss 10% --noticers 15%"
  with_tool(() => {
    expect run_command("{command} --rounds 2") == no_answer(
      "no panel of up to 100 meets both limits, so try another number of --rounds, "
        + "or looser limits: a larger --noticers, --false-alarm or --miss"
    )

    expect run_command("{command} --rounds 3").stdout.contains("meets both limits is 82.")
  })
}

test "a search that gives up suggests other rounds exactly when it had several" with scenarios {
  set_time_limit(120s)
  (rounds, booths) = (each(1, 2, 3, 25), each("", "--booths 5"))
  with_tool(() => {
    result = run_command("plan triangle --alpha 5% --beta 10% --pd 1% --rounds {rounds} {booths}")
    (advice, looser) = result.stderr.cut_text("looser")
    expect result.exit_code == 2 and looser is not none
    expect advice.contains("--rounds") == (rounds > 1)
  })
}

test "if no number of rounds will do, plan suggests more tasters" with scenarios {
  with_tool(() => {
    expect run_command("plan triangle {limits} --tasters 6 --rounds fewest") == no_answer(
      "a panel of 6 can't meet both limits in up to 25 rounds, so try more tasters, "
        + "or looser limits: a larger --noticers, --false-alarm or --miss"
    )
  })
}

test "if no full sittings will do, plan prints no report, and suggests other booths"
    with scenarios {
  // The smallest panel is 90. Two sittings of 60 are too many, and three of 31 break a limit.
  booths = each(60, 31)
  with_tool(() => {
    expect run_command("plan triangle --alpha 5% --beta 10% --pd 17% --rounds 2 --booths {booths}")
      == no_answer(
        "no panel of up to 100 fills sittings of {booths} and meets both limits, "
          + "so try another --booths, or looser limits: a larger --noticers, --false-alarm or --miss"
      )
  })
}

test "booths don't change the refusal of limits that no panel meets" with scenarios {
  command = "plan triangle --false-alarm 5% --miss 10% --noticers 10% --rounds 2"
  with_tool(() => {
    expect run_command("{command} --booths 5") == run_command(command)
  })
}
