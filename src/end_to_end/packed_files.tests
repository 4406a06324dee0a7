// Packed files that are damaged, or of another version.
import server/scenarios { read_file_bytes, run_command, write_file }
import /src/format
import /src/route_list
import /src/samples { resealed, v1_file_of }
import ./machine { refused, routes, with_city }

test "ask needs a whole packed file" with scenarios {
  with_city(() => {
    whole = read_file_bytes("city.taxis") else panic("nothing was saved")
    write_file("half.taxis", whole[..whole.size / 2])
    expect run_command("ask half.taxis Nyanga Wynberg")
      == refused("can't use that file: it's damaged, and needs to be copied or packed again")
    expect run_command("ask routes.csv Nyanga Wynberg")
      == refused("can't use that file: it isn't a packed file of taxi routes")
  })
}

test "damage is reported before anything that's wrong with the question" with scenarios {
  with_city(() => {
    var bytes = read_file_bytes("city.taxis") else panic("nothing was saved")
    bytes[bytes.size - 6] ^= 1
    write_file("bad.taxis", bytes)
    for command in [
      "ask bad.taxis Nyanga Soweto",
      "ask bad.taxis Nyanga nyanga",
      "ranks bad.taxis",
      "ask bad.taxis Nyanga Wynberg --closed-rank Nyanga",
      "ask bad.taxis Nyanga Wynberg --closed-route Z9",
      "ask bad.taxis Nyanga Wynberg --leaving-now Z9",
    ] {
      expect run_command(command)
        == refused("can't use that file: it's damaged, and needs to be copied or packed again")
    }
  })
}

test "a file whose version is damaged isn't read as another version's" with scenarios {
  with_city(() => {
    var bytes = read_file_bytes("city.taxis") else panic("nothing was saved")
    for version in [u8(0), 1, 3] {
      bytes[format.signature.size] = version
      write_file("bad.taxis", bytes)
      expect run_command("ask bad.taxis Nyanga Wynberg")
        == refused("can't use that file: it's damaged, and needs to be copied or packed again")
    }
  })
}

test "a file of version 1 still gives the same answers" with scenarios {
  with_city(() => {
    write_file("old.taxis", v1_file_of(route_list.parse(routes).city))
    for question in ["Khayelitsha Wynberg", "Wynberg Nyanga", "plain Nyanga", "Nyanga nyanga"] {
      expect run_command("ask old.taxis {question}") == run_command("ask city.taxis {question}")
    }

    expect run_command("ranks old.taxis") == run_command("ranks city.taxis")
  })
}

test "a file of a later version is told from a damaged one" with scenarios {
  with_city(() => {
    var bytes = read_file_bytes("city.taxis") else panic("nothing was saved")
    bytes[4] = 3
    write_file("later.taxis", resealed(bytes))
    expect run_command("ask later.taxis Nyanga Wynberg")
      == refused("can't use that file: it was packed by another version of this program")
  })
}
