// Questions with `--closed-rank` and `--closed-route`.
import server/scenarios { CommandResult, run_command, write_file }
import /src/route_list
import /src/samples { v1_file_of }
import ./machine { cape_town, exported_routes, in_cape_town, refused, with_city, with_routes }

test "a closed rank brings out trips that weren't worth listing before" with scenarios {
  in_cape_town(() => {
    expected = """
      Delft to Wynberg: 2 choices
      Usual choices ruled out: 1 of 1.

      R41.00, 104 min, 1 change (cheapest, fewest changes)
        Delft to Cape Town    T29  R24.00  40 min + 15 to fill
        Cape Town to Wynberg  T21  R17.00  45 min + 4 to fill

      R54.00, 99 min, 3 changes (quickest)
        Delft to Cape Town    T29  R24.00  40 min + 15 to fill
        Cape Town to Mowbray  T18  R11.00  15 min + 3 to fill
        Mowbray to Claremont  T19  R10.00  12 min + 3 to fill
        Claremont to Wynberg  T20   R9.00  8 min + 3 to fill

      """
    write_file("old.taxis", v1_file_of(route_list.parse(cape_town).city))
    for question in [
      "city.taxis Delft Wynberg --closed-rank nyanga",
      "old.taxis Delft Wynberg --closed-rank nyanga",
      "--closed-rank Nyanga city.taxis --closed-route t10 Delft --closed-rank=NYANGA Wynberg",
    ] {
      expect run_command("ask {question}") == CommandResult { stdout: expected }
    }
  })
}

test "a route is closed both ways, and only by its whole name" with scenarios {
  in_cape_town(() => {
    there = run_command("ask city.taxis Khayelitsha 'Cape Town' --closed-route t1").stdout
    back = run_command("ask city.taxis 'Cape Town' Khayelitsha --closed-route t1").stdout
    expect there.contains("  T1 Express  R34.00")
    for answer in [there, back] {
      expect answer.contains("\nUsual choices ruled out: 1 of ") and not answer.contains("R27.00")
    }
  })
}

test "the answer is as usual if every usual choice is open, or there was none" with scenarios {
  with_city(() => {
    for question in ["Nyanga Wynberg", "Wynberg Nyanga"] {
      expect run_command("ask city.taxis {question} --closed-rank Khayelitsha --closed-route M1")
        == run_command("ask city.taxis {question}")
    }
  })
}

test "if no trip is left, the rider is told that there usually are some" with scenarios {
  in_cape_town(() => {
    expect run_command("ask city.taxis Langa Retreat --closed-rank Wynberg") == CommandResult {
      exit_code: 1,
      stdout: "No taxis lead from Langa to Retreat.\nUsual choices ruled out: 2 of 2.\n",
    }
  })
}

test "a closed origin or destination is the whole answer" with scenarios {
  (question, name) = each(
    ("Nyanga Wynberg", "Nyanga"),
    ("Khayelitsha nyanga", "Nyanga"),
    ("Wynberg Nyanga", "Nyanga"),
    ("\"mitchell's plain\" Nyanga --closed-rank 'MITCHELLS PLAIN'", "Mitchells Plain"),
  )
  with_city(() => {
    expect run_command("ask city.taxis --closed-rank Nyanga {question}")
      == CommandResult { exit_code: 1, stdout: "{name} is closed.\n" }
  })
}

test "every refusal comes ahead of a closed end" with scenarios {
  (question, message) = each(
    ("Nyanga nyanga", "you're already at Nyanga"),
    ("Nyanga Soweto", "there's no rank called 'Soweto'"),
    (
      "Nyanga Wynberg --closed-rank plain",
      "there's no rank called 'plain'. Did you mean Mitchells Plain?",
    ),
    ("Nyanga Wynberg --closed-route Nyanga", "there's no route called 'Nyanga'"),
    ("Nyanga Wynberg --closed-route ''", "there's no route called ''"),
  )
  with_city(() => {
    expect run_command("ask city.taxis --closed-rank Nyanga {question}") == refused(message)
  })
}

test "a trip from a closed rank to itself is refused, however it's typed" with scenarios {
  with_routes(exported_routes, () => {
    expect run_command("ask city.taxis Langa LANGA --closed-rank Langa")
      == refused("you're already at Langa")
  })
}
