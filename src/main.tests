// These tests run the real main on a simulated machine.
import server/scenarios {
  CommandResult, check_all_or_nothing, run_command, read_file, read_file_bytes, write_file,
}
import ./samples { route, v1_file_of }
import ./spellings { Punctuation, direction_marks, punctuated }

const routes = """
  route,from,to,fare,minutes,wait
  K1,Khayelitsha,Wynberg,26.00,50,25
  K2,Khayelitsha,Nyanga,12.50,15,5
  K3,Khayelitsha,Mitchells Plain,12.00,15,5
  N1,Nyanga,Wynberg,9.05,25,15
  M1,Mitchells Plain,Wynberg,18.00,30,
  """

const cape_town: [u8] = embed "../examples/cape-town.csv"

// Runs a test's commands on a machine that has no files.
fn on_new_machine(scene: fn()) { scenarios.run(main, autostart: false, scene: scene) }

// Runs them on one where this list is in routes.csv, and has been packed into city.taxis.
fn with_routes(list: Str, scene: fn()) {
  scenarios.run(main, autostart: false, files: [("routes.csv", list)], () => {
    expect run_command("pack routes.csv city.taxis").exit_code == 0
    scene()
  })
}

fn with_city(scene: fn()) { with_routes(routes, scene) }

// Runs them on one that has only the example city, packed into city.taxis.
fn in_cape_town(scene: fn()) {
  on_new_machine(() => {
    write_file("city.taxis", samples.file_of(route_list.parse(cape_town).city))
    scene()
  })
}

fn refused(message: Str) -> CommandResult {
  CommandResult { exit_code: 2, stderr: "taxis: {message}\n" }
}

test "pack says what it found" with scenarios {
  with_city(() => {
    printed = run_command("pack routes.csv out").stdout
    saved = read_file_bytes("out") else panic("nothing was saved")
    expect printed.lines() == [
      "Found 7 transfer patterns among 4 ranks and 5 routes.",
      "Packed a graph of 5 edges into {saved.size} bytes.",
    ]
  })
}

test "a refused pack leaves both files as they were" with scenarios {
  with_city(() => {
    before = read_file_bytes("city.taxis")
    write_file("bad.csv", "{routes}\nX,Langa,langa,1,1,1")
    expect run_command("pack bad.csv city.taxis")
      == refused("line 7: the route ends at the rank where it starts")
    expect run_command("pack absent.csv city.taxis")
      == refused("\"absent.csv\": no such file or folder")
    expect run_command("pack routes.csv ./routes.csv") == refused(
      "\"./routes.csv\" isn't a packed file, and the packed file would overwrite the routes"
    )
    expect run_command("pack city.taxis ./city.taxis")
      == refused("the packed file would overwrite the routes")
    expect run_command("pack city.taxis routes.csv")
      == refused("\"routes.csv\" isn't a packed file, so it wasn't replaced")
    expect read_file("routes.csv") == routes and read_file_bytes("city.taxis") == before
  })
}

test "whatever fails, the packed file is the old one or the new one" with scenarios {
  with_city(() => {
    write_file("more.csv", "{routes}\nW1,Wynberg,Retreat,11,15,6")
    check_all_or_nothing("pack more.csv city.taxis")
  })
}

test "ask lists each trade-off, cheapest first" with scenarios {
  with_city(() => {
    expected = """
      Khayelitsha to Wynberg: 3 choices

      R21.55, 60 min, 1 change (cheapest)
        Khayelitsha to Nyanga  K2  R12.50  15 min + 5 to fill
        Nyanga to Wynberg      N1   R9.05  25 min + 15 to fill

      R26.00, 75 min, direct (fewest changes)
        Khayelitsha to Wynberg  K1  R26.00  50 min + 25 to fill

      R30.00, 50 min, 1 change (quickest)
        Khayelitsha to Mitchells Plain  K3  R12.00  15 min + 5 to fill
        Mitchells Plain to Wynberg      M1  R18.00  30 min

      """
    expect run_command("ask city.taxis khayelitsha WYNBERG") == CommandResult { stdout: expected }
  })
}

test "a lone choice isn't compared with anything" with scenarios {
  with_city(() => {
    expect run_command("ask city.taxis Nyanga Wynberg").stdout.lines() == [
      "Nyanga to Wynberg: 1 choice",
      "",
      "R9.05, 40 min, direct",
      "  Nyanga to Wynberg  N1  R9.05  25 min + 15 to fill",
    ]
  })
}

test "trips that tie on a measure aren't marked for it" with scenarios {
  on_new_machine(() => {
    write_file(
      "ties.csv",
      """
        route,from,to,fare,minutes
        Slow,A,C,10,30
        Fast,A,C,20,20
        First,A,B,5,10
        Second,B,C,5,10
        """,
    )
    expect run_command("pack ties.csv ties.taxis").exit_code == 0
    expect run_command("ask ties.taxis A C").stdout.lines().filter(line => line.starts_with("R"))
      == ["R10.00, 20 min, 1 change", "R10.00, 30 min, direct", "R20.00, 20 min, direct"]
  })
}

test "a route is never ridden against its direction" with scenarios {
  with_city(() => {
    expect run_command("ask city.taxis Wynberg Nyanga")
      == CommandResult { exit_code: 1, stdout: "No taxis lead from Wynberg to Nyanga.\n" }
  })
}

test "ask needs two different ranks that exist" with scenarios {
  with_city(() => {
    expect run_command("ask city.taxis Nyanga Soweto") == refused("there's no rank called 'Soweto'")
    expect run_command("ask city.taxis Nyanga nyanga") == refused("you're already at Nyanga")
  })
}

test "ask needs a whole packed file" with scenarios {
  with_city(() => {
    whole = read_file_bytes("city.taxis") else panic("nothing was saved")
    write_file("half.taxis", whole[..whole.size / 2])
    expect run_command("ask half.taxis Nyanga Wynberg")
      == refused("can't use that file: it's damaged, and needs to be copied or packed again")
    expect run_command("ask routes.csv Nyanga Wynberg")
      == refused("can't use that file: it isn't a packed file of taxi routes")
  })
}

test "ranks lists the names in order" with scenarios {
  with_city(() => {
    expect run_command("ranks city.taxis")
      == CommandResult { stdout: "Khayelitsha\nMitchells Plain\nNyanga\nWynberg\n" }
  })
}

test "part of a name gets a suggestion, and not a guess" with scenarios {
  with_city(() => {
    expect run_command("ask city.taxis plain Wynberg")
      == refused("there's no rank called 'plain'. Did you mean Mitchells Plain?")
  })
}

test "a file of version 1 still gives the same answers" with scenarios {
  with_city(() => {
    write_file("old.taxis", v1_file_of(route_list.parse(routes).city))
    for question in ["Khayelitsha Wynberg", "Wynberg Nyanga", "plain Nyanga", "Nyanga nyanga"] {
      expect run_command("ask old.taxis {question}") == run_command("ask city.taxis {question}")
    }

    expect run_command("ranks old.taxis") == run_command("ranks city.taxis")
  })
}

test "damage is reported before anything that's wrong with the question" with scenarios {
  with_city(() => {
    var bytes = read_file_bytes("city.taxis") else panic("nothing was saved")
    bytes[bytes.size - 6] ^= 1
    write_file("bad.taxis", bytes)
    for command in [
      "ask bad.taxis Nyanga Soweto",
      "ask bad.taxis Nyanga nyanga",
      "ranks bad.taxis",
      "ask bad.taxis Nyanga Wynberg --closed-rank Nyanga",
      "ask bad.taxis Nyanga Wynberg --closed-route Z9",
      "ask bad.taxis Nyanga Wynberg --leaving-now Z9",
    ] {
      expect run_command(command)
        == refused("can't use that file: it's damaged, and needs to be copied or packed again")
    }
  })
}

test "a file whose version is damaged isn't read as another version's" with scenarios {
  with_city(() => {
    var bytes = read_file_bytes("city.taxis") else panic("nothing was saved")
    for version in [u8(0), 1, 3] {
      bytes[format.signature.size] = version
      write_file("bad.taxis", bytes)
      expect run_command("ask bad.taxis Nyanga Wynberg")
        == refused("can't use that file: it's damaged, and needs to be copied or packed again")
    }
  })
}

test "a file of a later version is told from a damaged one" with scenarios {
  with_city(() => {
    var bytes = read_file_bytes("city.taxis") else panic("nothing was saved")
    bytes[4] = 3
    write_file("later.taxis", samples.resealed(bytes))
    expect run_command("ask later.taxis Nyanga Wynberg")
      == refused("can't use that file: it was packed by another version of this program")
  })
}

test "a rider can change at a rank that's spelled two ways that look the same" with scenarios {
  on_new_machine(() => {
    for spelling in ["Site C\u{200b}", "Site\u{a0}C", "Site  C"] {
      write_file(
        "pasted.csv",
        """
          route,from,to,fare,minutes
          Slow,A,B,50,50
          First,A,Site C,5,10
          Second,{spelling},B,5,10
          """,
      )
      expect run_command("pack pasted.csv pasted.taxis").exit_code == 0
      expect run_command("ranks pasted.taxis").stdout == "A\nB\nSite C\n"
      expect run_command("ask pasted.taxis A B").stdout.contains("R10.00, 20 min, 1 change")
    }
  })
}

test "a name that was saved in a Windows code page is reported with its line" with scenarios {
  with_city(() => {
    write_file("excel.csv", concat([routes, "\nW1,Wynberg,Tygerberg Caf", [0xe9], ",11,15,6\n"]))
    expect run_command("pack excel.csv city.taxis")
      == refused("line 7: this isn't UTF-8 text, which the file has to be saved as")
  })
}

// A quote or a line feed is left out, as it can move a mistake to another line.
type StrayByte = u8 where it is not '"' | '\n'

test "if a stray byte stops the packing, its line is named" (at: u8, byte: StrayByte)
    with scenarios {
  var bytes = copy routes.bytes
  bytes.insert(at % bytes.size, byte)

  // A comma that splits no required heading adds a column, which the first row is then missing.
  headings = bytes.cut('\n').0.split(',').list()
  adds_a_column = headings.size == 7
    and ["route", "from", "to", "fare", "minutes"].all(name => headings.has(name.bytes))
  line = if adds_a_column { 2 } else { 1 + bytes[..at % routes.size].count(each => each == '\n') }
  with_city(() => {
    write_file("stray.csv", bytes)
    packing = run_command("pack stray.csv city.taxis")
    expect packing.exit_code == 0
      or (packing.exit_code == 2 and packing.stderr.starts_with("taxis: line {line}: "))
  })
}

test "packing over another list of routes is refused" with scenarios {
  with_city(() => {
    south = "TAXI ASSOCIATION,route,from,to,fare,minutes\nSouthern,T2,Wynberg,Retreat,11,15\n"
    write_file("south.csv", south)
    expect run_command("pack routes.csv south.csv")
      == refused("\"south.csv\" isn't a packed file, so it wasn't replaced")
    expect read_file("south.csv") == south
  })
}

test "a file is replaced just if it's empty, or begins as a packed one does" (rest: List<u8>)
    with scenarios {
  start = each("", "T", "TAXI", "taxi\u{2}", "TAXI\u{0}", "TAXI\u{1}", "TAXI\u{2}", "TAXI\u{3}")
  with_city(() => {
    for had in [concat([start]), concat([start, rest])] {
      write_file("out", had)
      packing = run_command("pack routes.csv out")
      if had.is_empty() or had.starts_with("TAXI\u{1}") or had.starts_with("TAXI\u{2}") {
        expect packing.exit_code == 0 and read_file_bytes("out") == read_file_bytes("city.taxis")
      } else {
        expect packing == refused("\"out\" isn't a packed file, so it wasn't replaced")
        expect read_file_bytes("out") == had
      }
    }
  })
}

test "a rider can change at a rank whose apostrophe is curly in one row" with scenarios {
  on_new_machine(() => {
    write_file(
      "r.csv",
      """
        route,from,to,fare,minutes
        T1,Nyanga,Mitchell's Plain,10,15
        T2,Mitchell\u{2019}s Plain,Wynberg,12,30
        T3,Nyanga,Wynberg,30,60
        T4,Wynberg,Simon's Town,20,40
        """,
    )
    expect run_command("pack r.csv r.taxis").stdout.lines() == [
      "Found 8 transfer patterns among 4 ranks and 4 routes.",
      "Packed a graph of 4 edges into 212 bytes.",
    ]

    expected = """
      Nyanga to Simon's Town: 2 choices

      R42.00, 85 min, 2 changes (cheapest, quickest)
        Nyanga to Mitchell's Plain   T1  R10.00  15 min
        Mitchell's Plain to Wynberg  T2  R12.00  30 min
        Wynberg to Simon's Town      T4  R20.00  40 min

      R50.00, 100 min, 1 change (fewest changes)
        Nyanga to Wynberg        T3  R30.00  60 min
        Wynberg to Simon's Town  T4  R20.00  40 min

      """
    expect run_command("ask r.taxis Nyanga 'simons town'") == CommandResult { stdout: expected }
  })
}

test "pack names each column that it ignores" with scenarios {
  on_new_machine(() => {
    write_file(
      "r.csv",
      "route,from,to,fare,minutes, waits ,Notes,,notes\nT1,Langa,Athlone,10,10,25,busy,,early\n",
    )
    expect run_command("pack r.csv r.taxis").stdout.lines() == [
      "Found 1 transfer pattern among 2 ranks and 1 route.",
      "Packed a graph of 1 edge into 96 bytes.",
      "Ignored column 6, 'waits'.",
      "Ignored column 7, 'Notes'.",
      "Ignored column 8.",
      "Ignored column 9, 'notes'.",
    ]

    write_file(
      "south.csv",
      "TAXI ASSOCIATION,route,from,to,fare,minutes\nSouthern,T2,Wynberg,Retreat,11,15\n",
    )
    expect run_command("pack south.csv south.taxis").stdout.lines() == [
      "Found 1 transfer pattern among 2 ranks and 1 route.",
      "Packed a graph of 1 edge into 98 bytes.",
      "Ignored column 1, 'TAXI ASSOCIATION'.",
    ]
  })
}

// Unknown headings, and what follows the column's number when each is reported.
const unknown_headings: List<(Text, Text)> = [
  ("waits", ", 'waits'."),
  ("\u{a0} Wait  (min)\t", ", 'Wait  (min)'."),
  ("\"to, or from\"", ", 'to, or from'."),
  ("No\u{200b}tes", ", 'No\u{200b}tes'."),
  ("notes", ", 'notes'."),
  ("'", ", '''."),
  ("", "."),
  (" ", "."),
  ("\u{200b} \u{2060}", "."),
  ("\u{1b}[2J", "."),
  ("\"two\nlines\"", "."),
]

test "every column is either packed or reported" (extras: List<(u8, u8)>) with scenarios {
  var headings: List<(Text, Text)> =
    ["route", "from", "to", "fare", "minutes", "wait"].map(known => ("{known}", ""))
  var cells: List<Text> = ["T", "A", "B", "1", "5", "9"]
  plain = "route,from,to,fare,minutes,wait\n{cells.join(",")}"
  for (place, pick) in extras {
    at = place % (cells.size + 1)
    headings.insert(at, unknown_headings[pick % unknown_headings.size])
    cells.insert(at, "25")
  }

  on_new_machine(() => {
    write_file("plain.csv", plain)
    var expected = run_command("pack plain.csv plain.taxis").stdout
    for at, (_, ending) in headings {
      if not ending.is_empty() { expected.add("Ignored column {at + 1}{ending}\n") }
    }

    last_line = 1 + headings.count(heading => heading.0.has('\n'))
    if last_line > 1 {
      expected.add("Lines 1 to {last_line} were read as one row. Check their quote marks.\n")
    }

    write_file("wide.csv", "{headings.map(heading => heading.0).join(",")}\n{cells.join(",")}")
    expect run_command("pack wide.csv wide.taxis") == CommandResult { stdout: expected }
    expect read_file_bytes("wide.taxis") == read_file_bytes("plain.taxis")
  })
}

test "a closed rank brings out trips that weren't worth listing before" with scenarios {
  in_cape_town(() => {
    expected = """
      Delft to Wynberg: 2 choices
      Usual choices ruled out: 1 of 1.

      R41.00, 104 min, 1 change (cheapest, fewest changes)
        Delft to Cape Town    T29  R24.00  40 min + 15 to fill
        Cape Town to Wynberg  T21  R17.00  45 min + 4 to fill

      R54.00, 99 min, 3 changes (quickest)
        Delft to Cape Town    T29  R24.00  40 min + 15 to fill
        Cape Town to Mowbray  T18  R11.00  15 min + 3 to fill
        Mowbray to Claremont  T19  R10.00  12 min + 3 to fill
        Claremont to Wynberg  T20   R9.00  8 min + 3 to fill

      """
    write_file("old.taxis", v1_file_of(route_list.parse(cape_town).city))
    for question in [
      "city.taxis Delft Wynberg --closed-rank nyanga",
      "old.taxis Delft Wynberg --closed-rank nyanga",
      "--closed-rank Nyanga city.taxis --closed-route t10 Delft --closed-rank=NYANGA Wynberg",
    ] {
      expect run_command("ask {question}") == CommandResult { stdout: expected }
    }
  })
}

test "a route is closed both ways, and only by its whole name" with scenarios {
  in_cape_town(() => {
    there = run_command("ask city.taxis Khayelitsha 'Cape Town' --closed-route t1").stdout
    back = run_command("ask city.taxis 'Cape Town' Khayelitsha --closed-route t1").stdout
    expect there.contains("  T1 Express  R34.00")
    for answer in [there, back] {
      expect answer.contains("\nUsual choices ruled out: 1 of ") and not answer.contains("R27.00")
    }
  })
}

test "the answer is as usual if every usual choice is open, or there was none" with scenarios {
  with_city(() => {
    for question in ["Nyanga Wynberg", "Wynberg Nyanga"] {
      expect run_command("ask city.taxis {question} --closed-rank Khayelitsha --closed-route M1")
        == run_command("ask city.taxis {question}")
    }
  })
}

test "if no trip is left, the rider is told that there usually are some" with scenarios {
  in_cape_town(() => {
    expect run_command("ask city.taxis Langa Retreat --closed-rank Wynberg") == CommandResult {
      exit_code: 1,
      stdout: "No taxis lead from Langa to Retreat.\nUsual choices ruled out: 2 of 2.\n",
    }
  })
}

test "a closed origin or destination is the whole answer" with scenarios {
  (question, name) = each(
    ("Nyanga Wynberg", "Nyanga"),
    ("Khayelitsha nyanga", "Nyanga"),
    ("Wynberg Nyanga", "Nyanga"),
    ("\"mitchell's plain\" Nyanga --closed-rank 'MITCHELLS PLAIN'", "Mitchells Plain"),
  )
  with_city(() => {
    expect run_command("ask city.taxis --closed-rank Nyanga {question}")
      == CommandResult { exit_code: 1, stdout: "{name} is closed.\n" }
  })
}

test "every refusal comes ahead of that" with scenarios {
  (question, message) = each(
    ("Nyanga nyanga", "you're already at Nyanga"),
    ("Nyanga Soweto", "there's no rank called 'Soweto'"),
    (
      "Nyanga Wynberg --closed-rank plain",
      "there's no rank called 'plain'. Did you mean Mitchells Plain?",
    ),
    ("Nyanga Wynberg --closed-route Nyanga", "there's no route called 'Nyanga'"),
    ("Nyanga Wynberg --closed-route ''", "there's no route called ''"),
  )
  with_city(() => {
    expect run_command("ask city.taxis --closed-rank Nyanga {question}") == refused(message)
  })
}

test "up to five routes are suggested, each once" with scenarios {
  in_cape_town(() => {
    expect run_command("ask city.taxis Delft Wynberg --closed-route t")
      == refused("there's no route called 't'. Did you mean T1 or T1 Express or T10 or T11 or T12?")
  })
}

const today = """
  rank,route,from,to
  Nyanga,,,
  ,T6,Mitchells Plain,Cape Town
  ,,Langa,Athlone
  ,,,

  """

test "a notice can close a route one way, and be mixed with other closures" with scenarios {
  in_cape_town(() => {
    write_file("today.csv", today)
    write_file("more.csv", "route\nT1")
    expected = """
      Mitchells Plain to Cape Town: 2 choices
      Usual choices ruled out: 1 of 1.

      R35.00, 86 min, 1 change (cheapest)
        Mitchells Plain to Wynberg  T7   R18.00  30 min + 7 to fill
        Wynberg to Cape Town        T21  R17.00  45 min + 4 to fill

      R46.00, 65 min, 1 change (quickest)
        Mitchells Plain to Khayelitsha  T3          R12.00  15 min + 5 to fill
        Khayelitsha to Cape Town        T1 Express  R34.00  35 min + 10 to fill

      """
    for options in [
      "--closures today.csv --closed-route t1",
      "--closures more.csv --closures today.csv",
      "--closures today.csv --closures=more.csv --closures more.csv",
    ] {
      expect run_command("ask city.taxis 'Mitchells Plain' 'Cape Town' {options}")
        == CommandResult { stdout: expected }
    }

    back = """
      Cape Town to Mitchells Plain: 1 choice

      R25.00, 53 min, direct
        Cape Town to Mitchells Plain  T6  R25.00  45 min + 8 to fill

      """
    expect run_command("ask city.taxis 'Cape Town' 'Mitchells Plain' --closures today.csv")
      == CommandResult { stdout: back }
  })
}

test "the usual choices that are left are marked among themselves" with scenarios {
  in_cape_town(() => {
    write_file("today.csv", today)
    expected = """
      Khayelitsha to Wynberg: 2 choices
      Usual choices ruled out: 1 of 3.

      R26.00, 75 min, direct (cheapest, fewest changes)
        Khayelitsha to Wynberg  T4  R26.00  50 min + 25 to fill

      R30.00, 57 min, 1 change (quickest)
        Khayelitsha to Mitchells Plain  T3  R12.00  15 min + 5 to fill
        Mitchells Plain to Wynberg      T7  R18.00  30 min + 7 to fill

      """
    question = "Khayelitsha Wynberg --closures today.csv --closed-rank Nyanga"
    expect run_command("ask city.taxis {question}") == CommandResult { stdout: expected }
  })
}

test "a mistake in a notice names its file and line, even if the origin is closed" with scenarios {
  (text, message) = each(
    (
      "route,from,to\nT6,Mitchells Plain,Cape Town\nT6,Langa,Cape Town\n",
      "line 3: no route matches this row",
    ),
    ("to\nplain", "line 2: there's no rank called 'plain'. Did you mean Mitchells Plain?"),
    ("route\nexpress", "line 2: there's no route called 'express'. Did you mean T1 Express?"),
    ("rank,to\nLanga,Delft", "line 2: a row that closes a rank can't fill any other cell"),
    ("rank\nLanga\u{7}", "line 2: 'rank' has a control character"),
    ("rank,why", "line 1: column 2, 'why', isn't rank, route, from or to"),
    ("rank,", "line 1: column 2 isn't rank, route, from or to"),
    ("", "line 1: there's no header, which should name any of rank, route, from or to"),
  )
  in_cape_town(() => {
    write_file("slip.csv", text)
    for closed in ["", "--closed-rank Langa"] {
      expect run_command("ask city.taxis Langa Wynberg {closed} --closures slip.csv")
        == refused("\"slip.csv\": {message}")
    }
  })
}

test "a notice that can't be read gives no answer" with scenarios {
  with_city(() => {
    expect run_command("ask city.taxis Nyanga Wynberg --closed-rank Nyanga --closures absent.csv")
      == refused("\"absent.csv\": no such file or folder")
  })
}

const south_routes = """
  route,from,to,fare,minutes,wait
  T4,Khayelitsha,Wynberg,26.00,50,25
  T4,Wynberg,Retreat,11.00,15,6
  T5,Khayelitsha,Nyanga,12.50,15,5
  T10,Nyanga,Wynberg,13.00,30,15
  """

// Runs a test's commands with those routes in city.taxis, and in old.taxis as version 1.
fn in_the_south(scene: fn()) {
  with_routes(south_routes, () => {
    write_file("old.taxis", v1_file_of(route_list.parse(south_routes).city))
    scene()
  })
}

// Asks a question of both of those files, which have to agree.
fn ask_both_versions(question: Str) -> CommandResult {
  answer = run_command("ask city.taxis {question}")
  expect run_command("ask old.taxis {question}") == answer
  answer
}

test "the packed file has only the patterns of a normal day" with scenarios {
  on_new_machine(() => {
    write_file("south.csv", south_routes)
    expect run_command("pack south.csv south.taxis").stdout.lines() == [
      "Found 8 transfer patterns among 4 ranks and 4 routes.",
      "Packed a graph of 4 edges into 203 bytes.",
    ]
  })
}

test "a taxi that's leaving has no wait, and the marks go by that" with scenarios {
  in_the_south(() => {
    expected = """
      Khayelitsha to Wynberg: 2 choices

      R25.50, 65 min, 1 change (cheapest)
        Khayelitsha to Nyanga  T5   R12.50  15 min + 5 to fill
        Nyanga to Wynberg      T10  R13.00  30 min + 15 to fill

      R26.00, 50 min, direct (quickest, fewest changes)
        Khayelitsha to Wynberg  T4  R26.00  50 min

      """
    expect ask_both_versions("Khayelitsha Wynberg --leaving-now t4")
      == CommandResult { stdout: expected }
  })
}

test "a later leg keeps its wait, even on a route of the same name" with scenarios {
  in_the_south(() => {
    expected = """
      Khayelitsha to Retreat: 2 choices

      R36.50, 81 min, 2 changes (cheapest)
        Khayelitsha to Nyanga  T5   R12.50  15 min
        Nyanga to Wynberg      T10  R13.00  30 min + 15 to fill
        Wynberg to Retreat     T4   R11.00  15 min + 6 to fill

      R37.00, 71 min, 1 change (quickest, fewest changes)
        Khayelitsha to Wynberg  T4  R26.00  50 min
        Wynberg to Retreat      T4  R11.00  15 min + 6 to fill

      """
    expect ask_both_versions(
      "Khayelitsha Retreat --leaving-now T5 --leaving-now T4 --leaving-now t5"
    ) == CommandResult { stdout: expected }
  })
}

test "a taxi that's leaving may be of no use" with scenarios {
  in_the_south(() => {
    expected = """
      Khayelitsha to Nyanga: 1 choice

      R12.50, 20 min, direct
        Khayelitsha to Nyanga  T5  R12.50  15 min + 5 to fill

      """
    expect ask_both_versions("Khayelitsha Nyanga --leaving-now T4")
      == CommandResult { stdout: expected }
    expect ask_both_versions("Wynberg Nyanga --leaving-now T4")
      == CommandResult { exit_code: 1, stdout: "No taxis lead from Wynberg to Nyanga.\n" }
  })
}

test "it may be mixed with closures, and a closed route stays closed" with scenarios {
  in_the_south(() => {
    expected = """
      Khayelitsha to Wynberg: 1 choice
      Usual choices ruled out: 1 of 2.

      R26.00, 50 min, direct
        Khayelitsha to Wynberg  T4  R26.00  50 min

      """
    for options in ["--closed-rank Nyanga", "--leaving-now T5 --closed-route T5"] {
      expect ask_both_versions("Khayelitsha Wynberg --leaving-now T4 {options}")
        == CommandResult { stdout: expected }
    }

    expect ask_both_versions("Khayelitsha Wynberg --leaving-now T4 --closed-rank Khayelitsha")
      == CommandResult { exit_code: 1, stdout: "Khayelitsha is closed.\n" }
  })
}

test "the usual choices are those with the same taxi leaving" with scenarios {
  on_new_machine(() => {
    write_file("r.csv", "route,from,to,fare,minutes,wait\nFull,A,B,10,5,25\nEmpty,A,B,10,10,5")
    expect run_command("pack r.csv r.taxis").exit_code == 0
    expect run_command("ask r.taxis A B --leaving-now Full --closed-route Empty").stdout
      == "A to B: 1 choice\n\nR10.00, 5 min, direct\n  A to B  Full  R10.00  5 min\n"
    expect run_command("ask r.taxis A B --leaving-now Full --closed-route Full").stdout.lines() == [
      "A to B: 1 choice",
      "Usual choices ruled out: 1 of 1.",
      "",
      "R10.00, 15 min, direct",
      "  A to B  Empty  R10.00  10 min + 5 to fill",
    ]
  })
}

test "a taxi that can't be leaving is the last refusal, but comes before a closed end"
    with scenarios {
  (rest, message) = each(
    ("Wynberg --leaving-now T1", "there's no route called 'T1'. Did you mean T10?"),
    ("Wynberg --leaving-now T10 --leaving-now T1", "route T10 doesn't leave from Khayelitsha"),
    ("Wynberg --closed-rank Wynberg --leaving-now T10", "route T10 doesn't leave from Khayelitsha"),
    ("khayelitsha --leaving-now T1", "you're already at Khayelitsha"),
    ("Soweto --leaving-now T1", "there's no rank called 'Soweto'"),
    ("Wynberg --leaving-now T1 --closed-route Z9", "there's no route called 'Z9'"),
    ("Wynberg --leaving-now T10 --closures absent.csv", "\"absent.csv\": no such file or folder"),
  )
  in_the_south(() => {
    expect ask_both_versions("Khayelitsha {rest}") == refused(message)
  })
}

const punctuated_routes = """
  route,from,to,fare,minutes
  T1,Langa,Bo-Kaap,5,5
  T2,Bo\u{2013}Kaap,Mitchell's Plain,5,5
  T3,Langa,Mitchell\u{b4}s Plain,50,50
  T6,Mitchell`s Plain,Cape Town,25,45
  T6,Mitchells Plain,Athlone,14,25
  T6,Athlone,Cape Town,13,20
  T7,Mitchells Plain,Cape Town,30,70
  T8,Bo Kaap,Cape Town,6,4
  """

test "the spellings of a rank are counted and packed as one" with scenarios {
  on_new_machine(() => {
    write_file("r.csv", punctuated_routes)
    expect run_command("pack r.csv r.taxis").stdout.lines() == [
      "Found 14 transfer patterns among 6 ranks and 8 routes.",
      "Packed a graph of 7 edges into 314 bytes.",
    ]
  })
}

test "a rider can change at a rank that has a hyphen in one row and a dash in another"
    with scenarios {
  with_routes(punctuated_routes, () => {
    expected = """
      Langa to Mitchell's Plain: 2 choices

      R10.00, 10 min, 1 change (cheapest, quickest)
        Langa to Bo-Kaap             T1  R5.00  5 min
        Bo-Kaap to Mitchell's Plain  T2  R5.00  5 min

      R50.00, 50 min, direct (fewest changes)
        Langa to Mitchell's Plain  T3  R50.00  50 min

      """
    expect run_command("ask city.taxis Langa 'mitchell\u{b4}s plain'")
      == CommandResult { stdout: expected }
  })
}

test "a rank is closed by its name with any dash" with scenarios {
  with_routes(punctuated_routes, () => {
    expected = """
      Langa to Mitchell's Plain: 1 choice
      Usual choices ruled out: 1 of 2.

      R50.00, 50 min, direct
        Langa to Mitchell's Plain  T3  R50.00  50 min

      """
    expect run_command("ask city.taxis Langa 'Mitchells Plain' --closed-rank bo\u{2011}kaap")
      == CommandResult { stdout: expected }
  })
}

// As one word of a command line.
fn in_quotes(name: Str) -> Text { "'{name.replace("'", `'"'"'`)}'" }

test "however a rank's dashes and apostrophes are written, it's used, found and closed" (
  arriving: Punctuation,
  leaving: Punctuation,
  typed: Punctuation,
) with scenarios {
  (one, other) = (punctuated("Bo-Kaap", arriving), punctuated("Bo-Kaap", leaving))
  name = punctuated("Bo-Kaap", typed)
  on_new_machine(() => {
    write_file(
      "r.csv",
      "route,from,to,fare,minutes\nT1,A,{one},5,5\nT2,{other},B,5,5\nT3,A,B,50,50",
    )
    write_file("notice.csv", "rank\n{name}")
    expect run_command("pack r.csv r.taxis").exit_code == 0
    expect run_command("ask r.taxis A B").stdout.contains("\nR10.00, 10 min, 1 change")

    quoted = in_quotes(name)
    expect run_command("ask r.taxis {quoted} B").stdout.starts_with("{one} to B: 1 choice\n")
    for closure in ["--closed-rank {quoted}", "--closures notice.csv"] {
      expect run_command("ask r.taxis A B {closure}").stdout.lines() == [
        "A to B: 1 choice",
        "Usual choices ruled out: 1 of 2.",
        "",
        "R50.00, 50 min, direct",
        "  A to B  T3  R50.00  50 min",
      ]
    }
  })
}

test "a file that's already packed keeps its twins, and a closure closes them all" with scenarios {
  // They're in the order of their older keys, and each one's fare in rand is its position.
  twins: List<Name> = ["Sam`s-Bay", "Sam's-Bay", "Sam's\u{2013}Bay", "Sam\u{b4}s-Bay"]
  var legs: List<network.Route> = [route(0, 5, 9900)]
  for at in u32(1)..=4 { legs += [route(0, at), route(at, 5, 100 * at)] }
  city = Network.new(["A"] + twins + ["Z"], legs.sorted_by(leg => (leg.from, leg.to)))
  file = each(samples.file_of(city), v1_file_of(city))
  on_new_machine(() => {
    write_file("old.taxis", file)
    expect run_command("ranks old.taxis").stdout.lines().size == 6
    for (typed, at) in [
      ("sam`s-bay", 0),
      ("sam's-bay", 1),
      ("sam's\u{2013}bay", 2),
      ("sam\u{b4}s-bay", 3),
      ("sams-bay", 1),
      ("sam\u{2019}s\u{2013}bay", 2),
      ("sams\u{2014}bay", 0),
    ] {
      quoted = in_quotes(typed)
      expect run_command("ask old.taxis {quoted} Z").stdout
        .starts_with("{twins[at]} to Z: 1 choice\n\nR{at + 1}.00")
      expect run_command("ask old.taxis A Z --closed-rank {quoted}").stdout
        .starts_with("A to Z: 1 choice\nUsual choices ruled out: 1 of 2.\n\nR99.00")
    }
  })
}

test "pack says which lines were read as one row" with scenarios {
  on_new_machine(() => {
    write_file(
      "notes.csv",
      """
        route,from,to,fare,minutes,notes
        T1,Langa,Athlone,10,10,weekdays
        T2,Athlone,Mowbray,10,12,"
        T3,Mowbray,Claremont,10,12,"
        T4,Claremont,Wynberg,9,8,"busy, early"
        T5,Langa,Wynberg,45,70,"Not on Sundays.

        Ask the marshal."

        """,
    )
    expected = """
      Found 5 transfer patterns among 5 ranks and 4 routes.
      Packed a graph of 4 edges into 204 bytes.
      Ignored column 6, 'notes'.
      Lines 3 to 4 were read as one row. Check their quote marks.
      Lines 6 to 8 were read as one row. Check their quote marks.

      """
    expect run_command("pack notes.csv notes.taxis") == CommandResult { stdout: expected }
  })
}

// What a line of a list can be. Any but a blank one ends in a note.
type Line = blank | plain_note | quoted_note | ditto_mark

test "every line is a row of its own, or else pack says which row it's part of" (
  first: Line,
  rest: List<Line>,
  ends_in_crlf: Bool,
) with scenarios {
  // Each line below the headings has a route to a rank that's named for it.
  var lines = List<Text>(), ranks = Set<Text>(), warnings = List<Text>(), opened_at: Int? = none
  for kind in [first, :plain_note] + rest + [:ditto_mark, :plain_note] {
    number = lines.size + 1
    if kind is :blank {
      lines.push("")
      continue
    }

    is_first = lines.all(line => line.is_empty())
    note = match kind {
      :ditto_mark => `"`
      :quoted_note => if opened_at is none { `"busy, ""early"""` } else { `""early""` }
      else => "weekdays"
    }

    lines.push(
      if is_first { "route,from,to,fare,minutes,{note}" } else { "T,A,L{number},1,1,{note}" }
    )
    if opened_at is none and not is_first { ranks.add("L{number}") }
    if kind is :ditto_mark {
      if opened_at is some(start) {
        warnings.push("Lines {start} to {number} were read as one row. Check their quote marks.")
        opened_at = none
      } else {
        opened_at = number
      }
    }
  }

  if opened_at is some(start) {
    lines.push(`the end"`)
    warnings.push("Lines {start} to {lines.size} were read as one row. Check their quote marks.")
  }

  on_new_machine(() => {
    write_file("r.csv", lines.join(if ends_in_crlf { "\r\n" } else { "\n" }))
    packing = run_command("pack r.csv r.taxis")
    expect packing.exit_code == 0 and packing.stdout.lines()[3..].join("\n") == warnings.join("\n")
    expect run_command("ranks r.taxis").stdout == "A\n{ranks.keys().sorted().join("\n")}\n"
  })
}

test "a row is reported whichever cells take up its lines, which are numbered as in mistakes"
    with scenarios {
  on_new_machine(() => {
    write_file(
      "r.csv",
      "route,from,to,fare,minutes{"\n".repeat(1000)}\"T\n\",A,\"\nB\",\"1\n\",5\n",
    )
    expect run_command("pack r.csv r.taxis").stdout.lines()[2..]
      == ["Lines 1001 to 1004 were read as one row. Check their quote marks."]
  })
}

test "a direction is only closed once each of its stretches is, as README.md warns" with scenarios {
  with_routes(punctuated_routes, () => {
    question = "ask city.taxis 'Mitchells Plain' 'Cape Town'"
    write_file("ends.csv", "route,from,to\nT6,Mitchells Plain,Cape Town\n")
    expect run_command("{question} --closures ends.csv").stdout
      .contains("\n  Mitchell's Plain to Athlone  T6  R14.00")
    expect run_command("{question} --closed-rank Athlone").stdout
      .contains("\n  Mitchell's Plain to Cape Town  T6  R25.00")

    write_file(
      "stretches.csv",
      """
        route,from,to
        T6,Mitchells Plain,Cape Town
        T6,Mitchells Plain,Athlone
        T6,Athlone,Cape Town
        """,
    )
    expected = """
      Mitchell's Plain to Cape Town: 1 choice
      Usual choices ruled out: 1 of 1.

      R30.00, 70 min, direct
        Mitchell's Plain to Cape Town  T7  R30.00  70 min

      """
    expect run_command("{question} --closures stretches.csv") == CommandResult { stdout: expected }
  })
}

test "a notice that's copied from a chat may have marks of writing direction" with scenarios {
  with_routes(punctuated_routes, () => {
    write_file(
      "chat.csv",
      """
        rank,route,from,to
        \u{200e}Bo\u{2014}Kaap,,,
        ,\u{2068}T6\u{2069},\u{202a}Mitchells Plain\u{202c},\u{200f}
        """,
    )
    expected = """
      Langa to Cape Town: 1 choice
      Usual choices ruled out: 2 of 2.

      R80.00, 120 min, 1 change
        Langa to Mitchell's Plain      T3  R50.00  50 min
        Mitchell's Plain to Cape Town  T7  R30.00  70 min

      """
    expect run_command("ask city.taxis Langa 'Cape Town' --closures chat.csv")
      == CommandResult { stdout: expected }
  })
}

test "ditto marks in a notice are still a mistake" with scenarios {
  with_routes(punctuated_routes, () => {
    write_file(
      "ditto.csv",
      "route,from,to\nT6,Mitchells Plain,Athlone\nT6,\",Cape Town\nT7,\",Cape Town\n",
    )
    expect run_command("ask city.taxis Langa 'Cape Town' --closures ditto.csv")
      == refused("\"ditto.csv\": line 3: 'from' has a control character")
  })
}

test "no message prints a mark of writing direction raw" with scenarios {
  mark = each(direction_marks)
  with_city(() => {
    write_file("rank.csv", "rank\n{mark}Soweto")
    write_file("heading.csv", "{mark}why")
    for rest in [
      "{mark}Soweto",
      "Wynberg --closed-rank {mark}Soweto",
      "Wynberg --closed-route {mark}Z9",
      "Wynberg --leaving-now {mark}Z9",
      "Wynberg --closures rank.csv",
      "Wynberg --closures heading.csv",
      "Wynberg --closures {mark}absent.csv",
    ] {
      asked = run_command("ask city.taxis Nyanga {rest}")
      expect asked.exit_code == 2 and not asked.stderr.contains("{mark}")
    }
  })
}
