// Which files `pack` replaces, and what a failure leaves. test/outputs.py tries the streams.
import server/scenarios {
  check_all_or_nothing, read_file, read_file_bytes, run_command, write_file,
}
import ./machine { refused, routes, with_city }

test "a refused pack leaves both files as they were" with scenarios {
  with_city(() => {
    before = read_file_bytes("city.taxis")
    write_file("bad.csv", "{routes}\nX,Langa,langa,1,1,1")
    expect run_command("pack bad.csv city.taxis")
      == refused("line 7: the route ends at the rank where it starts")
    expect run_command("pack absent.csv city.taxis")
      == refused("\"absent.csv\": no such file or folder")
    expect run_command("pack routes.csv ./routes.csv") == refused(
      "\"./routes.csv\" isn't a packed file, and the packed file would overwrite the routes"
    )
    expect run_command("pack city.taxis ./city.taxis")
      == refused("the packed file would overwrite the routes")
    expect run_command("pack city.taxis routes.csv")
      == refused("\"routes.csv\" isn't a packed file, so it wasn't replaced")
    expect read_file("routes.csv") == routes and read_file_bytes("city.taxis") == before
  })
}

test "whatever fails, the packed file is the old one or the new one" with scenarios {
  with_city(() => {
    write_file("more.csv", "{routes}\nW1,Wynberg,Retreat,11,15,6")
    check_all_or_nothing("pack more.csv city.taxis")
  })
}

test "packing over another list of routes is refused" with scenarios {
  with_city(() => {
    south = "TAXI ASSOCIATION,route,from,to,fare,minutes\nSouthern,T2,Wynberg,Retreat,11,15\n"
    write_file("south.csv", south)
    expect run_command("pack routes.csv south.csv")
      == refused("\"south.csv\" isn't a packed file, so it wasn't replaced")
    expect read_file("south.csv") == south
  })
}

test "a file is replaced just if it's empty, or begins as a packed one does" (rest: List<u8>)
    with scenarios {
  start = each("", "T", "TAXI", "taxi\u{2}", "TAXI\u{0}", "TAXI\u{1}", "TAXI\u{2}", "TAXI\u{3}")
  with_city(() => {
    for had in [concat([start]), concat([start, rest])] {
      write_file("out", had)
      packing = run_command("pack routes.csv out")
      if had.is_empty() or had.starts_with("TAXI\u{1}") or had.starts_with("TAXI\u{2}") {
        expect packing.exit_code == 0 and read_file_bytes("out") == read_file_bytes("city.taxis")
      } else {
        expect packing == refused("\"out\" isn't a packed file, so it wasn't replaced")
        expect read_file_bytes("out") == had
      }
    }
  })
}
