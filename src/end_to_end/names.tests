// The ways that a name may be written, in a list of routes, a question or a closure.
import server/scenarios { CommandResult, run_command, write_file }
import /src/naming { Name }
import /src/network { Network, Route }
import /src/samples { file_of, route, v1_file_of }
import /src/spellings { Punctuation, direction_marks, punctuated }
import ./machine {
  exported_routes, in_cape_town, on_new_machine, punctuated_routes, refused, with_city, with_routes,
}

test "part of a name gets a suggestion, and not a guess" with scenarios {
  with_city(() => {
    expect run_command("ask city.taxis plain Wynberg")
      == refused("there's no rank called 'plain'. Did you mean Mitchells Plain?")
  })
}

test "each rank that has that part is suggested" with scenarios {
  with_routes(exported_routes, () => {
    expect run_command("ask city.taxis site Wynberg")
      == refused("there's no rank called 'site'. Did you mean Site B or Site C, North?")
  })
}

test "up to five routes are suggested, each once" with scenarios {
  in_cape_town(() => {
    expect run_command("ask city.taxis Delft Wynberg --closed-route t")
      == refused("there's no route called 't'. Did you mean T1 or T1 Express or T10 or T11 or T12?")
  })
}

test "a rider can change at a rank that's spelled two ways that look the same" with scenarios {
  on_new_machine(() => {
    for spelling in ["Site C\u{200b}", "Site\u{a0}C", "Site  C"] {
      write_file(
        "pasted.csv",
        """
          route,from,to,fare,minutes
          Slow,A,B,50,50
          First,A,Site C,5,10
          Second,{spelling},B,5,10
          """,
      )
      expect run_command("pack pasted.csv pasted.taxis").exit_code == 0
      expect run_command("ranks pasted.taxis").stdout == "A\nB\nSite C\n"
      expect run_command("ask pasted.taxis A B").stdout.contains("R10.00, 20 min, 1 change")
    }
  })
}

test "a rider can change at a rank whose apostrophe is curly in one row" with scenarios {
  on_new_machine(() => {
    write_file(
      "r.csv",
      """
        route,from,to,fare,minutes
        T1,Nyanga,Mitchell's Plain,10,15
        T2,Mitchell\u{2019}s Plain,Wynberg,12,30
        T3,Nyanga,Wynberg,30,60
        T4,Wynberg,Simon's Town,20,40
        """,
    )
    expect run_command("pack r.csv r.taxis").stdout.lines() == [
      "Found 8 transfer patterns among 4 ranks and 4 routes.",
      "Packed a graph of 4 edges into 212 bytes.",
    ]

    expected = """
      Nyanga to Simon's Town: 2 choices

      R42.00, 85 min, 2 changes (cheapest, quickest)
        Nyanga to Mitchell's Plain   T1  R10.00  15 min
        Mitchell's Plain to Wynberg  T2  R12.00  30 min
        Wynberg to Simon's Town      T4  R20.00  40 min

      R50.00, 100 min, 1 change (fewest changes)
        Nyanga to Wynberg        T3  R30.00  60 min
        Wynberg to Simon's Town  T4  R20.00  40 min

      """
    expect run_command("ask r.taxis Nyanga 'simons town'") == CommandResult { stdout: expected }
  })
}

test "the spellings of a rank are counted and packed as one" with scenarios {
  on_new_machine(() => {
    write_file("r.csv", punctuated_routes)
    expect run_command("pack r.csv r.taxis").stdout.lines() == [
      "Found 14 transfer patterns among 6 ranks and 8 routes.",
      "Packed a graph of 7 edges into 314 bytes.",
    ]
  })
}

test "a rider can change at a rank that has a hyphen in one row and a dash in another"
    with scenarios {
  with_routes(punctuated_routes, () => {
    expected = """
      Langa to Mitchell's Plain: 2 choices

      R10.00, 10 min, 1 change (cheapest, quickest)
        Langa to Bo-Kaap             T1  R5.00  5 min
        Bo-Kaap to Mitchell's Plain  T2  R5.00  5 min

      R50.00, 50 min, direct (fewest changes)
        Langa to Mitchell's Plain  T3  R50.00  50 min

      """
    expect run_command("ask city.taxis Langa 'mitchell\u{b4}s plain'")
      == CommandResult { stdout: expected }
  })
}

test "a rank is closed by its name with any dash" with scenarios {
  with_routes(punctuated_routes, () => {
    expected = """
      Langa to Mitchell's Plain: 1 choice
      Usual choices ruled out: 1 of 2.

      R50.00, 50 min, direct
        Langa to Mitchell's Plain  T3  R50.00  50 min

      """
    expect run_command("ask city.taxis Langa 'Mitchells Plain' --closed-rank bo\u{2011}kaap")
      == CommandResult { stdout: expected }
  })
}

// As one word of a command line.
fn in_quotes(name: Str) -> Text { "'{name.replace("'", `'"'"'`)}'" }

test "however a rank's dashes and apostrophes are written, it's used, found and closed" (
  arriving: Punctuation,
  leaving: Punctuation,
  typed: Punctuation,
) with scenarios {
  (one, other) = (punctuated("Bo-Kaap", arriving), punctuated("Bo-Kaap", leaving))
  name = punctuated("Bo-Kaap", typed)
  on_new_machine(() => {
    write_file(
      "r.csv",
      "route,from,to,fare,minutes\nT1,A,{one},5,5\nT2,{other},B,5,5\nT3,A,B,50,50",
    )
    write_file("notice.csv", "rank\n{name}")
    expect run_command("pack r.csv r.taxis").exit_code == 0
    expect run_command("ask r.taxis A B").stdout.contains("\nR10.00, 10 min, 1 change")

    quoted = in_quotes(name)
    expect run_command("ask r.taxis {quoted} B").stdout.starts_with("{one} to B: 1 choice\n")
    for closure in ["--closed-rank {quoted}", "--closures notice.csv"] {
      expect run_command("ask r.taxis A B {closure}").stdout.lines() == [
        "A to B: 1 choice",
        "Usual choices ruled out: 1 of 2.",
        "",
        "R50.00, 50 min, direct",
        "  A to B  T3  R50.00  50 min",
      ]
    }
  })
}

test "a file that's already packed keeps its twins, and a closure closes them all" with scenarios {
  // They're in the order of their older keys, and each one's fare in rand is its position.
  twins: List<Name> = ["Sam`s-Bay", "Sam's-Bay", "Sam's\u{2013}Bay", "Sam\u{b4}s-Bay"]
  var legs: List<Route> = [route(0, 5, 9900)]
  for at in u32(1)..=4 { legs += [route(0, at), route(at, 5, 100 * at)] }
  city = Network.new(["A"] + twins + ["Z"], legs.sorted_by(leg => (leg.from, leg.to)))
  file = each(file_of(city), v1_file_of(city))
  on_new_machine(() => {
    write_file("old.taxis", file)
    expect run_command("ranks old.taxis").stdout.lines().size == 6
    for (typed, at) in [
      ("sam`s-bay", 0),
      ("sam's-bay", 1),
      ("sam's\u{2013}bay", 2),
      ("sam\u{b4}s-bay", 3),
      ("sams-bay", 1),
      ("sam\u{2019}s\u{2013}bay", 2),
      ("sams\u{2014}bay", 0),
    ] {
      quoted = in_quotes(typed)
      expect run_command("ask old.taxis {quoted} Z").stdout
        .starts_with("{twins[at]} to Z: 1 choice\n\nR{at + 1}.00")
      expect run_command("ask old.taxis A Z --closed-rank {quoted}").stdout
        .starts_with("A to Z: 1 choice\nUsual choices ruled out: 1 of 2.\n\nR99.00")
    }
  })
}

test "no message prints a mark of writing direction raw" with scenarios {
  mark = each(direction_marks)
  with_city(() => {
    write_file("rank.csv", "rank\n{mark}Soweto")
    write_file("heading.csv", "{mark}why")
    for rest in [
      "{mark}Soweto",
      "Wynberg --closed-rank {mark}Soweto",
      "Wynberg --closed-route {mark}Z9",
      "Wynberg --leaving-now {mark}Z9",
      "Wynberg --closures rank.csv",
      "Wynberg --closures heading.csv",
      "Wynberg --closures {mark}absent.csv",
    ] {
      asked = run_command("ask city.taxis Nyanga {rest}")
      expect asked.exit_code == 2 and not asked.stderr.contains("{mark}")
    }
  })
}
