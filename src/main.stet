// The taxis command. This module, with its parts, is the only one that reads, saves or prints.
part ask_command, pack_command, save_checks, source

import cli
import io
import system
import ./advice
import ./closures { Closures, Filter, Slip }
import ./contents
import ./csv_rows
import ./departures { ExcerptNow }
import ./excerpt { Excerpt, Scope }
import ./format
import ./merge
import ./naming { Name }
import ./network { Network, UnknownRank }
import ./notice
import ./packed
import ./packed_v1
import ./packer
import ./query
import ./report
import ./route_list
import ./stream { Stream }
import ./walk_v1

// Finds where to change minibus taxis.
type Command =
  // save the transfer patterns of a CSV of routes
  | pack(routes: cli.File, packed: cli.File)
  // list the trips between two ranks that are worth taking
  | ask(packed: cli.File, from: Text, to: Text, Conditions)
  // list the names of the ranks
  | ranks(packed: cli.File)

data Conditions {
  ranks: List<Text>,        // don't start, end or change at this rank
  routes: List<Text>,       // don't take any route of this name
  notices: List<cli.File>,  // close what this CSV notice lists
  leaving: List<Text>,      // don't count the wait if the first taxi is on this route
}

Command is cli.Cli

Conditions is cli.Cli {
  ranks as "--closed-rank NAME"
  routes as "--closed-route NAME"
  notices as "--closures FILE"
  leaving as "--leaving-now ROUTE"
}

fn Conditions.is_empty(self) -> Bool {
  @ranks.is_empty() and @routes.is_empty() and @notices.is_empty() and @leaving.is_empty()
}

// Why a command couldn't be carried out, in words for the person who ran it.
type Refusal { message: Text }

const exit_no_trip: u8 = 1
const exit_refused: u8 = 2

fn list_ranks(path: Path) {
  for name in Source.open(path).ranks() { Console.print(name) }
}

fn run(command: Command) -> u8 {
  claim never uses files except [files.read, io.save]

  // Nothing is saved over a file that wasn't fit to replace when it was last looked at.
  claim before io.save(saved, _, _) { last may_replace(saved) returned true }

  // Nor is it saved where the summary, or what standard error's file already had, would spoil it.
  claim before io.save(saved, _, _) {
    last is_standard_output(saved) returned false
      and last adds_to_standard_error(saved) returned false
  }

  // A file that was picked by mistake may be huge, so none is held whole before it's recognized.
  claim before io.File.read_all(_, _) { format.check_signature returned _ }
  claim before io.Reader.read_all(_, _) { format.check_signature returned _ }

  // A question with any closure, or any taxi that's leaving, is never answered as if it had none.
  claim if command is :ask(_, _, _, given)
      and given.ranks.size + given.routes.size + given.notices.size + given.leaving.size > 0 {
    ask_as_usual never called
  }

  match command {
    :pack(routes, output) => pack(routes.path(), output.path())
    :ask(file, from, to, given) if given.is_empty() => return ask_as_usual(file.path(), from, to)
    :ask(file, from, to, given) => return ask_in_conditions(file.path(), from, to, given)
    :ranks(file) => list_ranks(file.path())
  }

  0
}

fn main() -> u8 {
  command = cli.read<Command>("taxis") catch e { return cli.report(e) }
  run(command) catch failure {
    message: Text = match failure {
      Refusal(refusal) => refusal.message
      UnknownRank(unknown) => report.unknown_rank(unknown.ranks, unknown.name)
      Slip(slip) => report.slip(slip)
      departures.Mistake(mistake) => report.bad_departure(mistake)
      csv_rows.BadLine(bad) => report.bad_csv(bad)
      route_list.BadLine(bad) => report.bad_route_list(bad)
      format.Unreadable(reason) => "can't use that file: {reason.message}"
      io.Error(e) => "{e}"
    }

    io.report(exit_refused, "taxis: {system.unquoted_line(message)}")
  }
}
