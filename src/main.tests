// These tests run the real main on a simulated machine.
import server/scenarios { CommandResult, run_command, write_file }
import ./route_list
import ./samples { v1_file_of }
import ./end_to_end/machine {
  cape_town, in_cape_town, on_new_machine, punctuated_routes, refused, with_city, with_routes,
}

test "a closed rank brings out trips that weren't worth listing before" with scenarios {
  in_cape_town(() => {
    expected = """
      Delft to Wynberg: 2 choices
      Usual choices ruled out: 1 of 1.

      R41.00, 104 min, 1 change (cheapest, fewest changes)
        Delft to Cape Town    T29  R24.00  40 min + 15 to fill
        Cape Town to Wynberg  T21  R17.00  45 min + 4 to fill

      R54.00, 99 min, 3 changes (quickest)
        Delft to Cape Town    T29  R24.00  40 min + 15 to fill
        Cape Town to Mowbray  T18  R11.00  15 min + 3 to fill
        Mowbray to Claremont  T19  R10.00  12 min + 3 to fill
        Claremont to Wynberg  T20   R9.00  8 min + 3 to fill

      """
    write_file("old.taxis", v1_file_of(route_list.parse(cape_town).city))
    for question in [
      "city.taxis Delft Wynberg --closed-rank nyanga",
      "old.taxis Delft Wynberg --closed-rank nyanga",
      "--closed-rank Nyanga city.taxis --closed-route t10 Delft --closed-rank=NYANGA Wynberg",
    ] {
      expect run_command("ask {question}") == CommandResult { stdout: expected }
    }
  })
}

test "a route is closed both ways, and only by its whole name" with scenarios {
  in_cape_town(() => {
    there = run_command("ask city.taxis Khayelitsha 'Cape Town' --closed-route t1").stdout
    back = run_command("ask city.taxis 'Cape Town' Khayelitsha --closed-route t1").stdout
    expect there.contains("  T1 Express  R34.00")
    for answer in [there, back] {
      expect answer.contains("\nUsual choices ruled out: 1 of ") and not answer.contains("R27.00")
    }
  })
}

test "the answer is as usual if every usual choice is open, or there was none" with scenarios {
  with_city(() => {
    for question in ["Nyanga Wynberg", "Wynberg Nyanga"] {
      expect run_command("ask city.taxis {question} --closed-rank Khayelitsha --closed-route M1")
        == run_command("ask city.taxis {question}")
    }
  })
}

test "if no trip is left, the rider is told that there usually are some" with scenarios {
  in_cape_town(() => {
    expect run_command("ask city.taxis Langa Retreat --closed-rank Wynberg") == CommandResult {
      exit_code: 1,
      stdout: "No taxis lead from Langa to Retreat.\nUsual choices ruled out: 2 of 2.\n",
    }
  })
}

test "a closed origin or destination is the whole answer" with scenarios {
  (question, name) = each(
    ("Nyanga Wynberg", "Nyanga"),
    ("Khayelitsha nyanga", "Nyanga"),
    ("Wynberg Nyanga", "Nyanga"),
    ("\"mitchell's plain\" Nyanga --closed-rank 'MITCHELLS PLAIN'", "Mitchells Plain"),
  )
  with_city(() => {
    expect run_command("ask city.taxis --closed-rank Nyanga {question}")
      == CommandResult { exit_code: 1, stdout: "{name} is closed.\n" }
  })
}

test "every refusal comes ahead of that" with scenarios {
  (question, message) = each(
    ("Nyanga nyanga", "you're already at Nyanga"),
    ("Nyanga Soweto", "there's no rank called 'Soweto'"),
    (
      "Nyanga Wynberg --closed-rank plain",
      "there's no rank called 'plain'. Did you mean Mitchells Plain?",
    ),
    ("Nyanga Wynberg --closed-route Nyanga", "there's no route called 'Nyanga'"),
    ("Nyanga Wynberg --closed-route ''", "there's no route called ''"),
  )
  with_city(() => {
    expect run_command("ask city.taxis --closed-rank Nyanga {question}") == refused(message)
  })
}

const today = """
  rank,route,from,to
  Nyanga,,,
  ,T6,Mitchells Plain,Cape Town
  ,,Langa,Athlone
  ,,,

  """

test "a notice can close a route one way, and be mixed with other closures" with scenarios {
  in_cape_town(() => {
    write_file("today.csv", today)
    write_file("more.csv", "route\nT1")
    expected = """
      Mitchells Plain to Cape Town: 2 choices
      Usual choices ruled out: 1 of 1.

      R35.00, 86 min, 1 change (cheapest)
        Mitchells Plain to Wynberg  T7   R18.00  30 min + 7 to fill
        Wynberg to Cape Town        T21  R17.00  45 min + 4 to fill

      R46.00, 65 min, 1 change (quickest)
        Mitchells Plain to Khayelitsha  T3          R12.00  15 min + 5 to fill
        Khayelitsha to Cape Town        T1 Express  R34.00  35 min + 10 to fill

      """
    for options in [
      "--closures today.csv --closed-route t1",
      "--closures more.csv --closures today.csv",
      "--closures today.csv --closures=more.csv --closures more.csv",
    ] {
      expect run_command("ask city.taxis 'Mitchells Plain' 'Cape Town' {options}")
        == CommandResult { stdout: expected }
    }

    back = """
      Cape Town to Mitchells Plain: 1 choice

      R25.00, 53 min, direct
        Cape Town to Mitchells Plain  T6  R25.00  45 min + 8 to fill

      """
    expect run_command("ask city.taxis 'Cape Town' 'Mitchells Plain' --closures today.csv")
      == CommandResult { stdout: back }
  })
}

test "the usual choices that are left are marked among themselves" with scenarios {
  in_cape_town(() => {
    write_file("today.csv", today)
    expected = """
      Khayelitsha to Wynberg: 2 choices
      Usual choices ruled out: 1 of 3.

      R26.00, 75 min, direct (cheapest, fewest changes)
        Khayelitsha to Wynberg  T4  R26.00  50 min + 25 to fill

      R30.00, 57 min, 1 change (quickest)
        Khayelitsha to Mitchells Plain  T3  R12.00  15 min + 5 to fill
        Mitchells Plain to Wynberg      T7  R18.00  30 min + 7 to fill

      """
    question = "Khayelitsha Wynberg --closures today.csv --closed-rank Nyanga"
    expect run_command("ask city.taxis {question}") == CommandResult { stdout: expected }
  })
}

test "a mistake in a notice names its file and line, even if the origin is closed" with scenarios {
  (text, message) = each(
    (
      "route,from,to\nT6,Mitchells Plain,Cape Town\nT6,Langa,Cape Town\n",
      "line 3: no route matches this row",
    ),
    ("to\nplain", "line 2: there's no rank called 'plain'. Did you mean Mitchells Plain?"),
    ("route\nexpress", "line 2: there's no route called 'express'. Did you mean T1 Express?"),
    ("rank,to\nLanga,Delft", "line 2: a row that closes a rank can't fill any other cell"),
    ("rank\nLanga\u{7}", "line 2: 'rank' has a control character"),
    ("rank,why", "line 1: column 2, 'why', isn't rank, route, from or to"),
    ("rank,", "line 1: column 2 isn't rank, route, from or to"),
    ("", "line 1: there's no header, which should name any of rank, route, from or to"),
  )
  in_cape_town(() => {
    write_file("slip.csv", text)
    for closed in ["", "--closed-rank Langa"] {
      expect run_command("ask city.taxis Langa Wynberg {closed} --closures slip.csv")
        == refused("\"slip.csv\": {message}")
    }
  })
}

test "a notice that can't be read gives no answer" with scenarios {
  with_city(() => {
    expect run_command("ask city.taxis Nyanga Wynberg --closed-rank Nyanga --closures absent.csv")
      == refused("\"absent.csv\": no such file or folder")
  })
}

const south_routes = """
  route,from,to,fare,minutes,wait
  T4,Khayelitsha,Wynberg,26.00,50,25
  T4,Wynberg,Retreat,11.00,15,6
  T5,Khayelitsha,Nyanga,12.50,15,5
  T10,Nyanga,Wynberg,13.00,30,15
  """

// Runs a test's commands with those routes in city.taxis, and in old.taxis as version 1.
fn in_the_south(scene: fn()) {
  with_routes(south_routes, () => {
    write_file("old.taxis", v1_file_of(route_list.parse(south_routes).city))
    scene()
  })
}

// Asks a question of both of those files, which have to agree.
fn ask_both_versions(question: Str) -> CommandResult {
  answer = run_command("ask city.taxis {question}")
  expect run_command("ask old.taxis {question}") == answer
  answer
}

test "the packed file has only the patterns of a normal day" with scenarios {
  on_new_machine(() => {
    write_file("south.csv", south_routes)
    expect run_command("pack south.csv south.taxis").stdout.lines() == [
      "Found 8 transfer patterns among 4 ranks and 4 routes.",
      "Packed a graph of 4 edges into 203 bytes.",
    ]
  })
}

test "a taxi that's leaving has no wait, and the marks go by that" with scenarios {
  in_the_south(() => {
    expected = """
      Khayelitsha to Wynberg: 2 choices

      R25.50, 65 min, 1 change (cheapest)
        Khayelitsha to Nyanga  T5   R12.50  15 min + 5 to fill
        Nyanga to Wynberg      T10  R13.00  30 min + 15 to fill

      R26.00, 50 min, direct (quickest, fewest changes)
        Khayelitsha to Wynberg  T4  R26.00  50 min

      """
    expect ask_both_versions("Khayelitsha Wynberg --leaving-now t4")
      == CommandResult { stdout: expected }
  })
}

test "a later leg keeps its wait, even on a route of the same name" with scenarios {
  in_the_south(() => {
    expected = """
      Khayelitsha to Retreat: 2 choices

      R36.50, 81 min, 2 changes (cheapest)
        Khayelitsha to Nyanga  T5   R12.50  15 min
        Nyanga to Wynberg      T10  R13.00  30 min + 15 to fill
        Wynberg to Retreat     T4   R11.00  15 min + 6 to fill

      R37.00, 71 min, 1 change (quickest, fewest changes)
        Khayelitsha to Wynberg  T4  R26.00  50 min
        Wynberg to Retreat      T4  R11.00  15 min + 6 to fill

      """
    expect ask_both_versions(
      "Khayelitsha Retreat --leaving-now T5 --leaving-now T4 --leaving-now t5"
    ) == CommandResult { stdout: expected }
  })
}

test "a taxi that's leaving may be of no use" with scenarios {
  in_the_south(() => {
    expected = """
      Khayelitsha to Nyanga: 1 choice

      R12.50, 20 min, direct
        Khayelitsha to Nyanga  T5  R12.50  15 min + 5 to fill

      """
    expect ask_both_versions("Khayelitsha Nyanga --leaving-now T4")
      == CommandResult { stdout: expected }
    expect ask_both_versions("Wynberg Nyanga --leaving-now T4")
      == CommandResult { exit_code: 1, stdout: "No taxis lead from Wynberg to Nyanga.\n" }
  })
}

test "it may be mixed with closures, and a closed route stays closed" with scenarios {
  in_the_south(() => {
    expected = """
      Khayelitsha to Wynberg: 1 choice
      Usual choices ruled out: 1 of 2.

      R26.00, 50 min, direct
        Khayelitsha to Wynberg  T4  R26.00  50 min

      """
    for options in ["--closed-rank Nyanga", "--leaving-now T5 --closed-route T5"] {
      expect ask_both_versions("Khayelitsha Wynberg --leaving-now T4 {options}")
        == CommandResult { stdout: expected }
    }

    expect ask_both_versions("Khayelitsha Wynberg --leaving-now T4 --closed-rank Khayelitsha")
      == CommandResult { exit_code: 1, stdout: "Khayelitsha is closed.\n" }
  })
}

test "the usual choices are those with the same taxi leaving" with scenarios {
  on_new_machine(() => {
    write_file("r.csv", "route,from,to,fare,minutes,wait\nFull,A,B,10,5,25\nEmpty,A,B,10,10,5")
    expect run_command("pack r.csv r.taxis").exit_code == 0
    expect run_command("ask r.taxis A B --leaving-now Full --closed-route Empty").stdout
      == "A to B: 1 choice\n\nR10.00, 5 min, direct\n  A to B  Full  R10.00  5 min\n"
    expect run_command("ask r.taxis A B --leaving-now Full --closed-route Full").stdout.lines() == [
      "A to B: 1 choice",
      "Usual choices ruled out: 1 of 1.",
      "",
      "R10.00, 15 min, direct",
      "  A to B  Empty  R10.00  10 min + 5 to fill",
    ]
  })
}

test "a taxi that can't be leaving is the last refusal, but comes before a closed end"
    with scenarios {
  (rest, message) = each(
    ("Wynberg --leaving-now T1", "there's no route called 'T1'. Did you mean T10?"),
    ("Wynberg --leaving-now T10 --leaving-now T1", "route T10 doesn't leave from Khayelitsha"),
    ("Wynberg --closed-rank Wynberg --leaving-now T10", "route T10 doesn't leave from Khayelitsha"),
    ("khayelitsha --leaving-now T1", "you're already at Khayelitsha"),
    ("Soweto --leaving-now T1", "there's no rank called 'Soweto'"),
    ("Wynberg --leaving-now T1 --closed-route Z9", "there's no route called 'Z9'"),
    ("Wynberg --leaving-now T10 --closures absent.csv", "\"absent.csv\": no such file or folder"),
  )
  in_the_south(() => {
    expect ask_both_versions("Khayelitsha {rest}") == refused(message)
  })
}

test "a direction is only closed once each of its stretches is, as README.md warns" with scenarios {
  with_routes(punctuated_routes, () => {
    question = "ask city.taxis 'Mitchells Plain' 'Cape Town'"
    write_file("ends.csv", "route,from,to\nT6,Mitchells Plain,Cape Town\n")
    expect run_command("{question} --closures ends.csv").stdout
      .contains("\n  Mitchell's Plain to Athlone  T6  R14.00")
    expect run_command("{question} --closed-rank Athlone").stdout
      .contains("\n  Mitchell's Plain to Cape Town  T6  R25.00")

    write_file(
      "stretches.csv",
      """
        route,from,to
        T6,Mitchells Plain,Cape Town
        T6,Mitchells Plain,Athlone
        T6,Athlone,Cape Town
        """,
    )
    expected = """
      Mitchell's Plain to Cape Town: 1 choice
      Usual choices ruled out: 1 of 1.

      R30.00, 70 min, direct
        Mitchell's Plain to Cape Town  T7  R30.00  70 min

      """
    expect run_command("{question} --closures stretches.csv") == CommandResult { stdout: expected }
  })
}

test "a notice that's copied from a chat may have marks of writing direction" with scenarios {
  with_routes(punctuated_routes, () => {
    write_file(
      "chat.csv",
      """
        rank,route,from,to
        \u{200e}Bo\u{2014}Kaap,,,
        ,\u{2068}T6\u{2069},\u{202a}Mitchells Plain\u{202c},\u{200f}
        """,
    )
    expected = """
      Langa to Cape Town: 1 choice
      Usual choices ruled out: 2 of 2.

      R80.00, 120 min, 1 change
        Langa to Mitchell's Plain      T3  R50.00  50 min
        Mitchell's Plain to Cape Town  T7  R30.00  70 min

      """
    expect run_command("ask city.taxis Langa 'Cape Town' --closures chat.csv")
      == CommandResult { stdout: expected }
  })
}

test "ditto marks in a notice are still a mistake" with scenarios {
  with_routes(punctuated_routes, () => {
    write_file(
      "ditto.csv",
      "route,from,to\nT6,Mitchells Plain,Athlone\nT6,\",Cape Town\nT7,\",Cape Town\n",
    )
    expect run_command("ask city.taxis Langa 'Cape Town' --closures ditto.csv")
      == refused("\"ditto.csv\": line 3: 'from' has a control character")
  })
}
