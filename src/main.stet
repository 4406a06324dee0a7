// The taxis command. This is the only module that reads, saves or prints.
import cli
import io
import system
import ./advice
import ./closures { Closures, Filter, Slip }
import ./contents
import ./csv_rows
import ./departures { ExcerptNow }
import ./excerpt { Excerpt, Scope }
import ./format
import ./merge
import ./naming { Name }
import ./network { Network, UnknownRank }
import ./notice
import ./packed
import ./packed_v1
import ./packer
import ./query
import ./report
import ./route_list
import ./stream { Stream }
import ./walk_v1

// Finds where to change minibus taxis.
type Command =
  // save the transfer patterns of a CSV of routes
  | pack(routes: cli.File, packed: cli.File)
  // list the trips between two ranks that are worth taking
  | ask(packed: cli.File, from: Text, to: Text, Conditions)
  // list the names of the ranks
  | ranks(packed: cli.File)

data Conditions {
  ranks: List<Text>,        // don't start, end or change at this rank
  routes: List<Text>,       // don't take any route of this name
  notices: List<cli.File>,  // close what this CSV notice lists
  leaving: List<Text>,      // don't count the wait if the first taxi is on this route
}

Command is cli.Cli

Conditions is cli.Cli {
  ranks as "--closed-rank NAME"
  routes as "--closed-route NAME"
  notices as "--closures FILE"
  leaving as "--leaving-now ROUTE"
}

// Why a command couldn't be carried out, in words for the person who ran it.
type Refusal { message: Text }

const exit_no_trip: u8 = 1
const exit_refused: u8 = 2

fn pack(routes_path: Path, packed_path: Path) {
  // Nothing is saved over the routes, or before they've been read without a mistake.
  claim before io.save(saved, _, _) {
    io.is_same_file(routes_path, saved) returned false and route_list.parse returned _
  }

  // What's saved has just the ranks and routes that were read.
  claim before io.save(_, bytes, _) {
    any route_list.parse returned supplied { contents.holds(bytes, supplied.city) }
  }

  // Nobody is told that it was packed while they still have their old file.
  claim before Console.print(_) { io.save(path: packed_path) returned _ }
  claim if succeeds { io.save(path: packed_path) returned _ }

  if io.is_same_file(routes_path, packed_path) {
    reason = if may_replace(packed_path) { "" } else { "{not_packed(packed_path)}, and " }
    fail Refusal { message: "{reason}the packed file would overwrite the routes" }
  }

  check_replaceable(packed_path)
  supplied = route_list.parse(io.read(routes_path))
  graph = merge.graph_of(supplied.city)
  bytes = packer.pack(supplied.city, graph)

  // Packing can take a while, and another file may have been put there since.
  check_replaceable(packed_path)
  io.save(packed_path, bytes)
  Console.print(report.packing(supplied, graph, bytes.size))
}

// Whether saving here would cost nobody a file, other than a packed one.
fn may_replace(path: Path) -> Bool {
  // Saving replaces no folder, device or pipe, and reading the last two could block or use them up.
  if io.stat(path)?.kind is not some(:file) { return true }

  var start = List.filled(format.heading_size, u8(0))
  size = io.open(path).read_at(0, edit start)
  size == 0 or format.is_ours(start[..size])
}

fn check_replaceable(path: Path) {
  if not may_replace(path) {
    fail Refusal { message: "{not_packed(path)}, so it wasn't replaced" }
  }

  if is_standard_output(path) {
    fail Refusal { message: "\"{path.display()}\" is standard output, where the summary goes" }
  }

  if keeps_old_bytes(path) {
    fail Refusal { message: "\"{path.display()}\" is standard error, whose file isn't empty" }
  }
}

// A device doesn't count. A socket does, since some programs give one to a child for a pipe.
fn is_standard_output(path: Path) -> Bool {
  io.stat(path)?.kind is some(:file | :pipe | :socket) and is_stream(path, "/dev/stdout")
}

// A save by a link such as /dev/stderr writes to that stream, without emptying its file.
fn keeps_old_bytes(path: Path) -> Bool {
  found = io.stat(path) else return false
  found.kind is :file
    and found.size > 0
    and is_stream(path, "/dev/stderr")
    and io.stat_no_follow(path)?.kind is some(:link)
}

// A stream may go to a log that this program can't look up. Then no path that it can save to leads
// through that stream.
fn is_stream(path: Path, stream_path: Path) -> Bool {
  io.is_same_file(path, stream_path) catch io.Error { reason: :denied, .. } { false }
}

fn not_packed(path: Path) -> Text { "\"{path.display()}\" isn't a packed file" }

// A packed file that's been opened. One that can't be read at an offset, such as a pipe, is held
// whole.
type Source = file(io.File) | held(List<u8>)

fn Source.open(path: Path) -> Source {
  claim if succeeds { format.check_signature returned _ }

  file = io.open(path)
  var input = file.reader()
  _ = input.fill(format.signature.size)
  format.check_signature(input.buffered())
  if file.stat().kind is :file { :file(file) } else { :held(input.read_all()) }
}

fn Source.read_at(self, offset: Size, edit into: [u8]) -> Size {
  match self {
    :file(file) => file.read_at(offset, edit into)
    :held(bytes) => stream.read_from(bytes, offset, edit into)
  }
}

fn Source.into_bytes(take self) -> List<u8> {
  match take self {
    :file(file) => file.read_all()
    :held(bytes) => bytes
  }
}

fn Source.is_current(self) -> Bool {
  packed.is_current((at, edit into) => @read_at(at, edit into))
}

fn Source.ranks(take self) -> List<Name> {
  if not @is_current() {
    bytes = @into_bytes()
    return packed_v1.open(bytes).city.ranks
  }

  var input = Stream.new()
  packed.ranks(edit input, (at, edit into) => @read_at(at, edit into))
}

fn Source.excerpt(take self, from: Str, to: Str, scope: Scope) -> Excerpt {
  claim if succeeds { result.joins(from, to) }

  // An excerpt of a version 1 file always has the whole city.
  if not @is_current() { return walk_v1.excerpt_in(@into_bytes(), from, to) }

  var input = Stream.new()
  packed.excerpt_of(edit input, (at, edit into) => @read_at(at, edit into), from, to, scope)
}

fn ask(path: Path, from: Str, to: Str) -> u8 {
  // All that's printed is the answer for the two ranks that the rider named.
  claim before Console.print(text) {
    any Source.excerpt returned part {
      part.joins(from, to)
        and part.origin() != part.destination
        and text == report.answer(part, query.choices(part))
    }
  }

  claim if succeeds { Console.print.calls.size == 1 }
  claim if succeeds {
    any query.choices returned found {
      result == if found.trips.size == 0 { 1 } else { 0 }
    }
  }

  part = Source.open(path).excerpt(from, to, :patterns)
  check_ends_differ(part)
  choices = query.choices(part)
  Console.print(report.answer(part, choices))
  if choices.trips.is_empty() { exit_no_trip } else { 0 }
}

fn check_ends_differ(part: Excerpt) {
  if part.origin() == part.destination {
    fail Refusal { message: "you're already at {part.city.ranks[part.destination]}" }
  }
}

fn ask_in_conditions(path: Path, from: Str, to: Str, given: Conditions) -> u8 {
  claim never uses files except [files.read]

  // All that's printed is the advice for the rider's two ranks, given all that the options name.
  // Its routes are the file's, but for the waits of the taxis that are leaving.
  claim before Console.print(text) {
    any advice.for_conditions(now, closed) returned found {
      now.part.joins(from, to)
        and now.part.origin() != now.part.destination
        and given.are_in(closed)
        and now.leaving == given.leaving
        and now.all_leave()
        and (any Source.excerpt returned whole { now.as_packed == whole })
        and text == report.advice(now.part, found)
    }
  }

  claim if succeeds { Console.print.calls.size == 1 }
  claim if succeeds {
    any advice.for_conditions returned found {
      result == if found.trips().size == 0 { 1 } else { 0 }
    }
  }

  now = ExcerptNow.new(Source.open(path).excerpt(from, to, :whole_city), given.leaving)

  // The rider hears of a slip in a closure ahead of one in `--leaving-now`. But closures pick from
  // the routes as they are now, so the waits had to go first, and their names are checked last.
  check_ends_differ(now.part)
  closed = closures_in(now.part.city, given)
  now.check_names()

  found = advice.for_conditions(now, closed)
  Console.print(report.advice(now.part, found))
  if found.trips().is_empty() { exit_no_trip } else { 0 }
}

fn closures_in(city: Network, given: Conditions) -> Closures {
  claim if succeeds { result.city == city and given.are_in(result) }

  // No notice is passed over, and a mistake in one stops the question.
  claim if succeeds { read_notice.calls.size == given.notices.size }
  claim if succeeds { read_notice never failed }

  var closed = Closures.new(city)
  for done, name in given.ranks {
    invariant closed.city == city
      and every each in given.ranks[..done] { closed.given.has(:rank(each)) }

    closed.add(:rank(name))
  }

  spec ranks = closed.given
  for done, name in given.routes {
    invariant closed.city == city and ranks.is_prefix_of(closed.given)
    invariant every each in given.routes[..done] {
      closed.given.has(:routes(Filter { name: each }))
    }

    closed.add(:routes(Filter { name }))
  }

  spec options = closed.given
  for done, file in given.notices {
    invariant closed.city == city and options.is_prefix_of(closed.given)
    invariant read_notice.calls.size == done

    read_notice(file.path(), edit closed)
  }

  closed
}

spec fn Conditions.are_in(self, closed: Closures) -> Bool {
  (every name in @ranks { closed.given.has(:rank(name)) })
    and every name in @routes { closed.given.has(:routes(Filter { name })) }
}

fn read_notice(path: Path, edit closed: Closures) {
  file = io.read(path)
  notice.read(file, edit closed) catch failure {
    mistake = match failure {
      csv_rows.BadLine(bad) => report.bad_csv(bad)
      notice.BadLine(bad) => report.bad_notice(bad)
    }

    fail Refusal { message: "\"{path.display()}\": {mistake}" }
  }
}

fn Conditions.is_empty(self) -> Bool {
  @ranks.is_empty() and @routes.is_empty() and @notices.is_empty() and @leaving.is_empty()
}

fn list_ranks(path: Path) {
  for name in Source.open(path).ranks() { Console.print(name) }
}

fn run(command: Command) -> u8 {
  claim never uses files except [files.read, io.save]

  // Nothing is saved over a file that wasn't fit to replace when it was last looked at.
  claim before io.save(saved, _, _) { last may_replace(saved) returned true }

  // Nor is it saved where the summary, or what a stream's file already had, would spoil it.
  claim before io.save(saved, _, _) {
    last is_standard_output(saved) returned false and last keeps_old_bytes(saved) returned false
  }

  // A file that was picked by mistake may be huge, so none is held whole before it's recognized.
  claim before io.File.read_all(_, _) { format.check_signature returned _ }
  claim before io.Reader.read_all(_, _) { format.check_signature returned _ }

  // A question with any closure, or any taxi that's leaving, is never answered as if it had none.
  claim if command is :ask(_, _, _, given)
      and given.ranks.size + given.routes.size + given.notices.size + given.leaving.size > 0 {
    ask never called
  }

  match command {
    :pack(routes, output) => pack(routes.path(), output.path())
    :ask(file, from, to, given) if given.is_empty() => return ask(file.path(), from, to)
    :ask(file, from, to, given) => return ask_in_conditions(file.path(), from, to, given)
    :ranks(file) => list_ranks(file.path())
  }

  0
}

fn main() -> u8 {
  command = cli.read<Command>("taxis") catch e { return cli.report(e) }
  run(command) catch failure {
    message: Text = match failure {
      Refusal(refusal) => refusal.message
      UnknownRank(unknown) => report.unknown_rank(unknown.ranks, unknown.name)
      Slip(slip) => report.slip(slip)
      departures.Mistake(mistake) => report.bad_departure(mistake)
      csv_rows.BadLine(bad) => report.bad_csv(bad)
      route_list.BadLine(bad) => report.bad_route_list(bad)
      format.Unreadable(reason) => "can't use that file: {reason.message}"
      io.Error(e) => "{e}"
    }

    io.report(exit_refused, "taxis: {system.unquoted_line(message)}")
  }
}
