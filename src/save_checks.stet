// Where `pack` may save: not over a file that somebody needs, nor where its own would be spoiled.
part of main

fn check_not_the_routes(path: Path, routes_path: Path) {
  if io.is_same_file(routes_path, path) {
    reason = if may_replace(path) { "" } else { "{not_packed(path)}, and " }
    fail Refusal { message: "{reason}the packed file would overwrite the routes" }
  }
}

fn check_can_save(path: Path) {
  if not may_replace(path) {
    fail Refusal { message: "{not_packed(path)}, so it wasn't replaced" }
  }

  if is_standard_output(path) {
    fail Refusal { message: "\"{path.display()}\" is standard output, where the summary goes" }
  }

  if adds_to_standard_error(path) {
    fail Refusal { message: "\"{path.display()}\" is standard error, whose file isn't empty" }
  }
}

// Whether saving here would cost nobody a file, other than a packed one.
fn may_replace(path: Path) -> Bool {
  // Saving replaces no folder, device or pipe, and reading the last two could block or use them up.
  if io.stat(path)?.kind is not some(:file) { return true }

  var start = List.filled(format.preamble.size, u8(0))
  size = io.open(path).read_at(0, edit start)
  size == 0 or format.is_ours(start[..size])
}

// A device doesn't count. A socket does, since some programs give one to a child for a pipe.
fn is_standard_output(path: Path) -> Bool {
  io.stat(path)?.kind is some(:file | :pipe | :socket) and is_stream(path, "/dev/stdout")
}

// Whether a save would leave some of what standard error's file already has. One by a link such as
// /dev/stderr writes to that stream, without emptying its file.
fn adds_to_standard_error(path: Path) -> Bool {
  found = io.stat(path) else return false
  found.kind is :file
    and found.size > 0
    and is_stream(path, "/dev/stderr")
    and io.stat_no_follow(path)?.kind is some(:link)
}

// A stream may go to a log that this program can't look up. Then no path that it can save to leads
// through that stream.
fn is_stream(path: Path, stream_path: Path) -> Bool {
  io.is_same_file(path, stream_path) catch io.Error { reason: :denied, .. } { false }
}

fn not_packed(path: Path) -> Text { "\"{path.display()}\" isn't a packed file" }
