// Questions with `--leaving-now`.
import server/scenarios { CommandResult, run_command, write_file }
import /src/route_list
import /src/samples { v1_file_of }
import ./machine { exported_routes, on_new_machine, refused, with_routes }

const south_routes = """
  route,from,to,fare,minutes,wait
  T4,Khayelitsha,Wynberg,26.00,50,25
  T4,Wynberg,Retreat,11.00,15,6
  T5,Khayelitsha,Nyanga,12.50,15,5
  T10,Nyanga,Wynberg,13.00,30,15
  """

// Runs a test's commands with those routes in city.taxis, and in old.taxis as version 1.
fn in_the_south(scene: fn()) {
  with_routes(south_routes, () => {
    write_file("old.taxis", v1_file_of(route_list.parse(south_routes).city))
    scene()
  })
}

// Asks a question of both of those files, which have to agree.
fn ask_both_versions(question: Str) -> CommandResult {
  answer = run_command("ask city.taxis {question}")
  expect run_command("ask old.taxis {question}") == answer
  answer
}

test "the packed file has only the patterns of a normal day" with scenarios {
  on_new_machine(() => {
    write_file("south.csv", south_routes)
    expect run_command("pack south.csv south.taxis").stdout.lines() == [
      "Found 8 transfer patterns among 4 ranks and 4 routes.",
      "Packed a graph of 4 edges into 203 bytes.",
    ]
  })
}

test "a taxi that's leaving has no wait, and the marks go by that" with scenarios {
  in_the_south(() => {
    expected = """
      Khayelitsha to Wynberg: 2 choices

      R25.50, 65 min, 1 change (cheapest)
        Khayelitsha to Nyanga  T5   R12.50  15 min + 5 to fill
        Nyanga to Wynberg      T10  R13.00  30 min + 15 to fill

      R26.00, 50 min, direct (quickest, fewest changes)
        Khayelitsha to Wynberg  T4  R26.00  50 min

      """
    expect ask_both_versions("Khayelitsha Wynberg --leaving-now t4")
      == CommandResult { stdout: expected }
  })
}

test "every route of that name from the origin loses its wait" with scenarios {
  with_routes(exported_routes, () => {
    expected = """
      Langa to Wynberg: 4 choices

      R8.50, 32 min, 1 change (cheapest)
        Langa to Site B    T1  R7.50  12 min
        Site B to Wynberg  T3  R1.00  20 min

      R10.00, 14 min, 1 change (quickest)
        Langa to Site C, North    T1  R5.00  4 min
        Site C, North to Wynberg  T2  R5.00  10 min

      R10.00, 30 min, direct
        Langa to Wynberg  Slow  R10.00  30 min

      R20.00, 20 min, direct
        Langa to Wynberg  Fast  R20.00  15 min + 5 to fill

      """
    expect run_command("ask city.taxis Langa Wynberg --leaving-now T1")
      == CommandResult { stdout: expected }
  })
}

test "a later leg keeps its wait, even on a route of the same name" with scenarios {
  in_the_south(() => {
    expected = """
      Khayelitsha to Retreat: 2 choices

      R36.50, 81 min, 2 changes (cheapest)
        Khayelitsha to Nyanga  T5   R12.50  15 min
        Nyanga to Wynberg      T10  R13.00  30 min + 15 to fill
        Wynberg to Retreat     T4   R11.00  15 min + 6 to fill

      R37.00, 71 min, 1 change (quickest, fewest changes)
        Khayelitsha to Wynberg  T4  R26.00  50 min
        Wynberg to Retreat      T4  R11.00  15 min + 6 to fill

      """
    expect ask_both_versions(
      "Khayelitsha Retreat --leaving-now T5 --leaving-now T4 --leaving-now t5"
    ) == CommandResult { stdout: expected }
  })
}

test "a taxi that's leaving may be of no use" with scenarios {
  in_the_south(() => {
    expected = """
      Khayelitsha to Nyanga: 1 choice

      R12.50, 20 min, direct
        Khayelitsha to Nyanga  T5  R12.50  15 min + 5 to fill

      """
    expect ask_both_versions("Khayelitsha Nyanga --leaving-now T4")
      == CommandResult { stdout: expected }
    expect ask_both_versions("Wynberg Nyanga --leaving-now T4")
      == CommandResult { exit_code: 1, stdout: "No taxis lead from Wynberg to Nyanga.\n" }
  })
}

test "it may be mixed with closures, and a closed route stays closed" with scenarios {
  in_the_south(() => {
    expected = """
      Khayelitsha to Wynberg: 1 choice
      Usual choices ruled out: 1 of 2.

      R26.00, 50 min, direct
        Khayelitsha to Wynberg  T4  R26.00  50 min

      """
    for options in ["--closed-rank Nyanga", "--leaving-now T5 --closed-route T5"] {
      expect ask_both_versions("Khayelitsha Wynberg --leaving-now T4 {options}")
        == CommandResult { stdout: expected }
    }

    expect ask_both_versions("Khayelitsha Wynberg --leaving-now T4 --closed-rank Khayelitsha")
      == CommandResult { exit_code: 1, stdout: "Khayelitsha is closed.\n" }
  })
}

test "the usual choices are those with the same taxi leaving" with scenarios {
  on_new_machine(() => {
    write_file("r.csv", "route,from,to,fare,minutes,wait\nFull,A,B,10,5,25\nEmpty,A,B,10,10,5")
    expect run_command("pack r.csv r.taxis").exit_code == 0
    expect run_command("ask r.taxis A B --leaving-now Full --closed-route Empty").stdout
      == "A to B: 1 choice\n\nR10.00, 5 min, direct\n  A to B  Full  R10.00  5 min\n"
    expect run_command("ask r.taxis A B --leaving-now Full --closed-route Full").stdout.lines() == [
      "A to B: 1 choice",
      "Usual choices ruled out: 1 of 1.",
      "",
      "R10.00, 15 min, direct",
      "  A to B  Empty  R10.00  10 min + 5 to fill",
    ]
  })
}

test "a taxi that can't be leaving is the last refusal, but comes before a closed end"
    with scenarios {
  (rest, message) = each(
    ("Wynberg --leaving-now T1", "there's no route called 'T1'. Did you mean T10?"),
    ("Wynberg --leaving-now T10 --leaving-now T1", "route T10 doesn't leave from Khayelitsha"),
    ("Wynberg --closed-rank Wynberg --leaving-now T10", "route T10 doesn't leave from Khayelitsha"),
    ("khayelitsha --leaving-now T1", "you're already at Khayelitsha"),
    ("Soweto --leaving-now T1", "there's no rank called 'Soweto'"),
    ("Wynberg --leaving-now T1 --closed-route Z9", "there's no route called 'Z9'"),
    ("Wynberg --leaving-now T10 --closures absent.csv", "\"absent.csv\": no such file or folder"),
  )
  in_the_south(() => {
    expect ask_both_versions("Khayelitsha {rest}") == refused(message)
  })
}

test "of two unknown routes, the closed one is reported" with scenarios {
  with_routes(exported_routes, () => {
    expect run_command("ask city.taxis Langa Wynberg --leaving-now Z8 --closed-route Z9")
      == refused("there's no route called 'Z9'")
  })
}
