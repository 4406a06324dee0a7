// What `ask` prints on a normal day, and what `ranks` lists.
import server/scenarios { CommandResult, run_command, write_file }
import ./machine { on_new_machine, refused, with_city }

test "ask lists each trade-off, cheapest first" with scenarios {
  with_city(() => {
    expected = """
      Khayelitsha to Wynberg: 3 choices

      R21.55, 60 min, 1 change (cheapest)
        Khayelitsha to Nyanga  K2  R12.50  15 min + 5 to fill
        Nyanga to Wynberg      N1   R9.05  25 min + 15 to fill

      R26.00, 75 min, direct (fewest changes)
        Khayelitsha to Wynberg  K1  R26.00  50 min + 25 to fill

      R30.00, 50 min, 1 change (quickest)
        Khayelitsha to Mitchells Plain  K3  R12.00  15 min + 5 to fill
        Mitchells Plain to Wynberg      M1  R18.00  30 min

      """
    expect run_command("ask city.taxis khayelitsha WYNBERG") == CommandResult { stdout: expected }
  })
}

test "a lone choice isn't compared with anything" with scenarios {
  with_city(() => {
    expect run_command("ask city.taxis Nyanga Wynberg").stdout.lines() == [
      "Nyanga to Wynberg: 1 choice",
      "",
      "R9.05, 40 min, direct",
      "  Nyanga to Wynberg  N1  R9.05  25 min + 15 to fill",
    ]
  })
}

test "trips that tie on a measure aren't marked for it" with scenarios {
  on_new_machine(() => {
    write_file(
      "ties.csv",
      """
        route,from,to,fare,minutes
        Slow,A,C,10,30
        Fast,A,C,20,20
        First,A,B,5,10
        Second,B,C,5,10
        """,
    )
    expect run_command("pack ties.csv ties.taxis").exit_code == 0
    expect run_command("ask ties.taxis A C").stdout.lines().filter(line => line.starts_with("R"))
      == ["R10.00, 20 min, 1 change", "R10.00, 30 min, direct", "R20.00, 20 min, direct"]
  })
}

test "a route is never ridden against its direction" with scenarios {
  with_city(() => {
    expect run_command("ask city.taxis Wynberg Nyanga")
      == CommandResult { exit_code: 1, stdout: "No taxis lead from Wynberg to Nyanga.\n" }
  })
}

test "ask needs two different ranks that exist" with scenarios {
  with_city(() => {
    expect run_command("ask city.taxis Nyanga Soweto") == refused("there's no rank called 'Soweto'")
    expect run_command("ask city.taxis Nyanga nyanga") == refused("you're already at Nyanga")
  })
}

test "ranks lists the names in order" with scenarios {
  with_city(() => {
    expect run_command("ranks city.taxis")
      == CommandResult { stdout: "Khayelitsha\nMitchells Plain\nNyanga\nWynberg\n" }
  })
}
