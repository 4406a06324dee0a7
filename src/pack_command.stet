// `taxis pack`, which reads a list of routes and saves a packed file.
part of main

fn pack(routes_path: Path, packed_path: Path) {
  // Nothing is saved over the routes, or before they've been read without a mistake.
  claim before io.save(saved, _, _) {
    io.is_same_file(routes_path, saved) returned false and route_list.parse returned _
  }

  // What's saved has just the ranks and routes that were read.
  claim before io.save(_, bytes, _) {
    any route_list.parse returned supplied { contents.holds(bytes, supplied.city) }
  }

  // Nobody is told that it was packed while they still have their old file.
  claim before Console.print(_) { io.save(path: packed_path) returned _ }
  claim if succeeds { io.save(path: packed_path) returned _ }

  check_not_the_routes(packed_path, routes_path)
  check_can_save(packed_path)
  supplied = route_list.parse(io.read(routes_path))
  graph = merge.graph_of(supplied.city)
  bytes = packer.pack(supplied.city, graph)

  // Packing can take a while, and another file may have been put there since.
  check_can_save(packed_path)
  io.save(packed_path, bytes)
  Console.print(report.packing(supplied, graph, bytes.size))
}
