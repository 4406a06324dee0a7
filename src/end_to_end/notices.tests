// Questions with a notice of closures.
import server/scenarios { CommandResult, run_command, write_file }
import ./machine {
  exported_routes, in_cape_town, punctuated_routes, refused, with_city, with_routes,
}

const today = """
  rank,route,from,to
  Nyanga,,,
  ,T6,Mitchells Plain,Cape Town
  ,,Langa,Athlone
  ,,,

  """

test "a notice can close a route one way, and be mixed with other closures" with scenarios {
  in_cape_town(() => {
    write_file("today.csv", today)
    write_file("more.csv", "route\nT1")
    expected = """
      Mitchells Plain to Cape Town: 2 choices
      Usual choices ruled out: 1 of 1.

      R35.00, 86 min, 1 change (cheapest)
        Mitchells Plain to Wynberg  T7   R18.00  30 min + 7 to fill
        Wynberg to Cape Town        T21  R17.00  45 min + 4 to fill

      R46.00, 65 min, 1 change (quickest)
        Mitchells Plain to Khayelitsha  T3          R12.00  15 min + 5 to fill
        Khayelitsha to Cape Town        T1 Express  R34.00  35 min + 10 to fill

      """
    for options in [
      "--closures today.csv --closed-route t1",
      "--closures more.csv --closures today.csv",
      "--closures today.csv --closures=more.csv --closures more.csv",
    ] {
      expect run_command("ask city.taxis 'Mitchells Plain' 'Cape Town' {options}")
        == CommandResult { stdout: expected }
    }

    back = """
      Cape Town to Mitchells Plain: 1 choice

      R25.00, 53 min, direct
        Cape Town to Mitchells Plain  T6  R25.00  45 min + 8 to fill

      """
    expect run_command("ask city.taxis 'Cape Town' 'Mitchells Plain' --closures today.csv")
      == CommandResult { stdout: back }
  })
}

test "the usual choices that are left are marked among themselves" with scenarios {
  in_cape_town(() => {
    write_file("today.csv", today)
    expected = """
      Khayelitsha to Wynberg: 2 choices
      Usual choices ruled out: 1 of 3.

      R26.00, 75 min, direct (cheapest, fewest changes)
        Khayelitsha to Wynberg  T4  R26.00  50 min + 25 to fill

      R30.00, 57 min, 1 change (quickest)
        Khayelitsha to Mitchells Plain  T3  R12.00  15 min + 5 to fill
        Mitchells Plain to Wynberg      T7  R18.00  30 min + 7 to fill

      """
    question = "Khayelitsha Wynberg --closures today.csv --closed-rank Nyanga"
    expect run_command("ask city.taxis {question}") == CommandResult { stdout: expected }
  })
}

test "a notice that has only its headings closes nothing" with scenarios {
  with_routes(exported_routes, () => {
    write_file("empty.csv", "rank,route\n")
    expected = """
      Langa to Wynberg: 4 choices

      R8.50, 52 min, 1 change (cheapest)
        Langa to Site B    T1  R7.50  12 min + 20 to fill
        Site B to Wynberg  T3  R1.00  20 min

      R10.00, 20 min, 1 change
        Langa to Site C, North    T1  R5.00  4 min + 6 to fill
        Site C, North to Wynberg  T2  R5.00  10 min

      R10.00, 30 min, direct
        Langa to Wynberg  Slow  R10.00  30 min

      R20.00, 20 min, direct
        Langa to Wynberg  Fast  R20.00  15 min + 5 to fill

      """
    expect run_command("ask city.taxis Langa Wynberg --closures empty.csv")
      == CommandResult { stdout: expected }
  })
}

test "a direction is only closed once each of its stretches is, as README.md warns" with scenarios {
  with_routes(punctuated_routes, () => {
    question = "ask city.taxis 'Mitchells Plain' 'Cape Town'"
    write_file("ends.csv", "route,from,to\nT6,Mitchells Plain,Cape Town\n")
    expect run_command("{question} --closures ends.csv").stdout
      .contains("\n  Mitchell's Plain to Athlone  T6  R14.00")
    expect run_command("{question} --closed-rank Athlone").stdout
      .contains("\n  Mitchell's Plain to Cape Town  T6  R25.00")

    write_file(
      "stretches.csv",
      """
        route,from,to
        T6,Mitchells Plain,Cape Town
        T6,Mitchells Plain,Athlone
        T6,Athlone,Cape Town
        """,
    )
    expected = """
      Mitchell's Plain to Cape Town: 1 choice
      Usual choices ruled out: 1 of 1.

      R30.00, 70 min, direct
        Mitchell's Plain to Cape Town  T7  R30.00  70 min

      """
    expect run_command("{question} --closures stretches.csv") == CommandResult { stdout: expected }
  })
}

test "a notice that's copied from a chat may have marks of writing direction" with scenarios {
  with_routes(punctuated_routes, () => {
    write_file(
      "chat.csv",
      """
        rank,route,from,to
        \u{200e}Bo\u{2014}Kaap,,,
        ,\u{2068}T6\u{2069},\u{202a}Mitchells Plain\u{202c},\u{200f}
        """,
    )
    expected = """
      Langa to Cape Town: 1 choice
      Usual choices ruled out: 2 of 2.

      R80.00, 120 min, 1 change
        Langa to Mitchell's Plain      T3  R50.00  50 min
        Mitchell's Plain to Cape Town  T7  R30.00  70 min

      """
    expect run_command("ask city.taxis Langa 'Cape Town' --closures chat.csv")
      == CommandResult { stdout: expected }
  })
}

test "a mistake in a notice names its file and line, even if the origin is closed" with scenarios {
  (text, message) = each(
    (
      "route,from,to\nT6,Mitchells Plain,Cape Town\nT6,Langa,Cape Town\n",
      "line 3: no route matches this row",
    ),
    ("to\nplain", "line 2: there's no rank called 'plain'. Did you mean Mitchells Plain?"),
    ("route\nexpress", "line 2: there's no route called 'express'. Did you mean T1 Express?"),
    ("rank,to\nLanga,Delft", "line 2: a row that closes a rank can't fill any other cell"),
    ("rank\nLanga\u{7}", "line 2: 'rank' has a control character"),
    ("rank,why", "line 1: column 2, 'why', isn't rank, route, from or to"),
    ("rank,", "line 1: column 2 isn't rank, route, from or to"),
    ("", "line 1: there's no header, which should name any of rank, route, from or to"),
  )
  in_cape_town(() => {
    write_file("slip.csv", text)
    for closed in ["", "--closed-rank Langa"] {
      expect run_command("ask city.taxis Langa Wynberg {closed} --closures slip.csv")
        == refused("\"slip.csv\": {message}")
    }
  })
}

test "ditto marks in a notice are still a mistake" with scenarios {
  with_routes(punctuated_routes, () => {
    write_file(
      "ditto.csv",
      "route,from,to\nT6,Mitchells Plain,Athlone\nT6,\",Cape Town\nT7,\",Cape Town\n",
    )
    expect run_command("ask city.taxis Langa 'Cape Town' --closures ditto.csv")
      == refused("\"ditto.csv\": line 3: 'from' has a control character")
  })
}

test "a notice that can't be read gives no answer" with scenarios {
  with_city(() => {
    expect run_command("ask city.taxis Nyanga Wynberg --closed-rank Nyanga --closures absent.csv")
      == refused("\"absent.csv\": no such file or folder")
  })
}
