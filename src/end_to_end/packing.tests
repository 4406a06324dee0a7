// What `pack` says about a list of routes: its summary, its mistakes and its warnings.
import server/scenarios { CommandResult, read_file_bytes, run_command, write_file }
import ./machine { exported_routes, on_new_machine, refused, routes, with_city, with_routes }

test "pack says what it found" with scenarios {
  with_city(() => {
    printed = run_command("pack routes.csv out").stdout
    saved = read_file_bytes("out") else panic("nothing was saved")
    expect printed.lines() == [
      "Found 7 transfer patterns among 4 ranks and 5 routes.",
      "Packed a graph of 5 edges into {saved.size} bytes.",
    ]
  })
}

test "a list is read as a spreadsheet exports it" with scenarios {
  on_new_machine(() => {
    write_file("r.csv", exported_routes)
    expected = """
      Found 7 transfer patterns among 4 ranks and 6 routes.
      Packed a graph of 5 edges into 214 bytes.

      """
    expect run_command("pack r.csv r.taxis") == CommandResult { stdout: expected }
    expect run_command("ranks r.taxis")
      == CommandResult { stdout: "Langa\nSite B\nSite C, North\nWynberg\n" }
  })
}

test "a fraction of a cent is refused with its line" with scenarios {
  with_routes(exported_routes, () => {
    before = read_file_bytes("city.taxis")
    write_file(
      "cent.csv",
      "route,from,to,fare,minutes\nT1,Langa,Athlone,10,10\nT2,Athlone,Langa,10.005,10\n",
    )
    expect run_command("pack cent.csv city.taxis")
      == refused("line 3: 'fare' must be in rand, such as 18.50, from 0 to 42949672.95")
    expect read_file_bytes("city.taxis") == before
  })
}

test "a name that was saved in a Windows code page is reported with its line" with scenarios {
  with_city(() => {
    write_file("excel.csv", concat([routes, "\nW1,Wynberg,Tygerberg Caf", [0xe9], ",11,15,6\n"]))
    expect run_command("pack excel.csv city.taxis")
      == refused("line 7: this isn't UTF-8 text, which the file has to be saved as")
  })
}

// A quote or a line feed is left out, as it can move a mistake to another line.
type StrayByte = u8 where it is not '"' | '\n'

test "if a stray byte stops the packing, its line is named" (at: u8, byte: StrayByte)
    with scenarios {
  var bytes = copy routes.bytes
  bytes.insert(at % bytes.size, byte)

  // A comma that splits no required heading adds a column, which the first row is then missing.
  headings = bytes.cut('\n').0.split(',').list()
  adds_a_column = headings.size == 7
    and ["route", "from", "to", "fare", "minutes"].all(name => headings.has(name.bytes))
  line = if adds_a_column { 2 } else { 1 + bytes[..at % routes.size].count(each => each == '\n') }
  with_city(() => {
    write_file("stray.csv", bytes)
    packing = run_command("pack stray.csv city.taxis")
    expect packing.exit_code == 0
      or (packing.exit_code == 2 and packing.stderr.starts_with("taxis: line {line}: "))
  })
}

test "pack names each column that it ignores" with scenarios {
  on_new_machine(() => {
    write_file(
      "r.csv",
      "route,from,to,fare,minutes, waits ,Notes,,notes\nT1,Langa,Athlone,10,10,25,busy,,early\n",
    )
    expect run_command("pack r.csv r.taxis").stdout.lines() == [
      "Found 1 transfer pattern among 2 ranks and 1 route.",
      "Packed a graph of 1 edge into 96 bytes.",
      "Ignored column 6, 'waits'.",
      "Ignored column 7, 'Notes'.",
      "Ignored column 8.",
      "Ignored column 9, 'notes'.",
    ]

    write_file(
      "south.csv",
      "TAXI ASSOCIATION,route,from,to,fare,minutes\nSouthern,T2,Wynberg,Retreat,11,15\n",
    )
    expect run_command("pack south.csv south.taxis").stdout.lines() == [
      "Found 1 transfer pattern among 2 ranks and 1 route.",
      "Packed a graph of 1 edge into 98 bytes.",
      "Ignored column 1, 'TAXI ASSOCIATION'.",
    ]
  })
}

// Unknown headings, and what follows the column's number when each is reported.
const unknown_headings: List<(Text, Text)> = [
  ("waits", ", 'waits'."),
  ("\u{a0} Wait  (min)\t", ", 'Wait  (min)'."),
  ("\"to, or from\"", ", 'to, or from'."),
  ("No\u{200b}tes", ", 'No\u{200b}tes'."),
  ("notes", ", 'notes'."),
  ("'", ", '''."),
  ("", "."),
  (" ", "."),
  ("\u{200b} \u{2060}", "."),
  ("\u{1b}[2J", "."),
  ("\"two\nlines\"", "."),
]

test "every column is either packed or reported" (extras: List<(u8, u8)>) with scenarios {
  var headings: List<(Text, Text)> =
    ["route", "from", "to", "fare", "minutes", "wait"].map(known => ("{known}", ""))
  var cells: List<Text> = ["T", "A", "B", "1", "5", "9"]
  plain = "route,from,to,fare,minutes,wait\n{cells.join(",")}"
  for (place, pick) in extras {
    at = place % (cells.size + 1)
    headings.insert(at, unknown_headings[pick % unknown_headings.size])
    cells.insert(at, "25")
  }

  on_new_machine(() => {
    write_file("plain.csv", plain)
    var expected = run_command("pack plain.csv plain.taxis").stdout
    for at, (_, ending) in headings {
      if not ending.is_empty() { expected.add("Ignored column {at + 1}{ending}\n") }
    }

    last_line = 1 + headings.count(heading => heading.0.has('\n'))
    if last_line > 1 {
      expected.add("Lines 1 to {last_line} were read as one row. Check their quote marks.\n")
    }

    write_file("wide.csv", "{headings.map(heading => heading.0).join(",")}\n{cells.join(",")}")
    expect run_command("pack wide.csv wide.taxis") == CommandResult { stdout: expected }
    expect read_file_bytes("wide.taxis") == read_file_bytes("plain.taxis")
  })
}

test "pack says which lines were read as one row" with scenarios {
  on_new_machine(() => {
    write_file(
      "notes.csv",
      """
        route,from,to,fare,minutes,notes
        T1,Langa,Athlone,10,10,weekdays
        T2,Athlone,Mowbray,10,12,"
        T3,Mowbray,Claremont,10,12,"
        T4,Claremont,Wynberg,9,8,"busy, early"
        T5,Langa,Wynberg,45,70,"Not on Sundays.

        Ask the marshal."

        """,
    )
    expected = """
      Found 5 transfer patterns among 5 ranks and 4 routes.
      Packed a graph of 4 edges into 204 bytes.
      Ignored column 6, 'notes'.
      Lines 3 to 4 were read as one row. Check their quote marks.
      Lines 6 to 8 were read as one row. Check their quote marks.

      """
    expect run_command("pack notes.csv notes.taxis") == CommandResult { stdout: expected }
  })
}

// What a line of a list can be. Any but a blank one ends in a note.
type Line = blank | plain_note | quoted_note | ditto_mark

test "every line is a row of its own, or else pack says which row it's part of" (
  first: Line,
  rest: List<Line>,
  ends_in_crlf: Bool,
) with scenarios {
  // Each line below the headings has a route to a rank that's named for it.
  var lines = List<Text>(), ranks = Set<Text>(), warnings = List<Text>(), opened_at: Int? = none
  for kind in [first, :plain_note] + rest + [:ditto_mark, :plain_note] {
    number = lines.size + 1
    if kind is :blank {
      lines.push("")
      continue
    }

    is_first = lines.all(line => line.is_empty())
    note = match kind {
      :ditto_mark => `"`
      :quoted_note => if opened_at is none { `"busy, ""early"""` } else { `""early""` }
      else => "weekdays"
    }

    lines.push(
      if is_first { "route,from,to,fare,minutes,{note}" } else { "T,A,L{number},1,1,{note}" }
    )
    if opened_at is none and not is_first { ranks.add("L{number}") }
    if kind is :ditto_mark {
      if opened_at is some(start) {
        warnings.push("Lines {start} to {number} were read as one row. Check their quote marks.")
        opened_at = none
      } else {
        opened_at = number
      }
    }
  }

  if opened_at is some(start) {
    lines.push(`the end"`)
    warnings.push("Lines {start} to {lines.size} were read as one row. Check their quote marks.")
  }

  on_new_machine(() => {
    write_file("r.csv", lines.join(if ends_in_crlf { "\r\n" } else { "\n" }))
    packing = run_command("pack r.csv r.taxis")
    expect packing.exit_code == 0 and packing.stdout.lines()[3..].join("\n") == warnings.join("\n")
    expect run_command("ranks r.taxis").stdout == "A\n{ranks.keys().sorted().join("\n")}\n"
  })
}

test "a row is reported whichever cells take up its lines, which are numbered as in mistakes"
    with scenarios {
  on_new_machine(() => {
    write_file(
      "r.csv",
      "route,from,to,fare,minutes{"\n".repeat(1000)}\"T\n\",A,\"\nB\",\"1\n\",5\n",
    )
    expect run_command("pack r.csv r.taxis").stdout.lines()[2..]
      == ["Lines 1001 to 1004 were read as one row. Check their quote marks."]
  })
}
