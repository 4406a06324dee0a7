// The taxis command. This is the only module that reads, saves or prints.
import cli
import io
import system
import ./plain_merge
import ./network { Network, RankId }
import ./packed_v1
import ./plain_packer
import ./query
import ./report
import ./route_list
import ./walk_v1

// Finds where to change minibus taxis.
type Command =
  // save the transfer patterns of a CSV of routes
  | pack(routes: cli.File, packed: cli.File)
  // list the trips between two ranks that are worth taking
  | ask(packed: cli.File, from: Text, to: Text)
  // list the names of the ranks
  | ranks(packed: cli.File)

Command is cli.Cli

// Why a command couldn't be carried out, in words for the person who ran it.
type Refusal { message: Text }

const exit_no_trip: u8 = 1
const exit_refused: u8 = 2

fn pack(routes_path: Path, packed_path: Path) {
  // Nothing is saved over the routes, or before they've been read without a mistake.
  claim before io.save(saved, _, _) {
    io.is_same_file(routes_path, saved) returned false and route_list.parse returned _
  }

  if io.is_same_file(routes_path, packed_path) {
    fail Refusal { message: "the packed file would overwrite the routes" }
  }

  city = route_list.parse(io.read_text(routes_path))
  graph = plain_merge.graph_of(city)
  bytes = plain_packer.pack(city, graph)
  io.save(packed_path, bytes)
  Console.print(report.packing(city, graph, bytes.size))
}

fn ask(path: Path, from: Str, to: Str) -> u8 {
  bytes = io.read(path)
  file = packed_v1.open(bytes)
  origin = rank_named(file.city, from)
  destination = rank_named(file.city, to)
  if origin == destination {
    fail Refusal { message: "you're already at {file.city.ranks[origin]}" }
  }

  part = walk_v1.excerpt_of(file, origin, destination)
  choices = query.choices(part)
  Console.print(report.answer(part.city, origin, destination, choices))
  if choices.trips.is_empty() { exit_no_trip } else { 0 }
}

fn rank_named(city: Network, name: Str) -> RankId {
  city.find_rank(name) else fail Refusal { message: report.unknown_rank(city, name) }
}

fn list_ranks(path: Path) {
  bytes = io.read(path)
  for name in packed_v1.open(bytes).city.ranks { Console.print(name) }
}

fn run(command: Command) -> u8 {
  claim never uses files except [files.read, io.save]

  match command {
    :pack(routes, output) => pack(routes.path(), output.path())
    :ask(file, from, to) => return ask(file.path(), from, to)
    :ranks(file) => list_ranks(file.path())
  }

  0
}

fn main() -> u8 {
  command = cli.read<Command>("taxis") catch e { return cli.report(e) }
  run(command) catch failure {
    message: Text = match failure {
      Refusal(refusal) => refusal.message
      route_list.BadLine(line) => "{line}"
      packed_v1.Unreadable(reason) => "can't use that file: {reason.message}"
      io.Error(e) => "{e}"
    }

    io.report(exit_refused, "taxis: {system.unquoted_line(message)}")
  }
}
