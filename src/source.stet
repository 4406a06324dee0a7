// Opens a packed file, and hands it to the reader of its version.
part of main

// A packed file that's been opened. One that can't be read at an offset, such as a pipe, is held
// whole.
type Source = file(io.File) | held(List<u8>)

fn Source.open(path: Path) -> Source {
  claim if succeeds { format.check_signature returned _ }

  file = io.open(path)
  var input = file.reader()
  _ = input.fill(format.signature.size)
  format.check_signature(input.buffered())
  if file.stat().kind is :file { :file(file) } else { :held(input.read_all()) }
}

fn Source.read_at(self, offset: Size, edit into: [u8]) -> Size {
  match self {
    :file(file) => file.read_at(offset, edit into)
    :held(bytes) => stream.read_from(bytes, offset, edit into)
  }
}

fn Source.into_bytes(take self) -> List<u8> {
  match take self {
    :file(file) => file.read_all()
    :held(bytes) => bytes
  }
}

fn Source.is_current(self) -> Bool {
  packed.is_current((at, edit into) => @read_at(at, edit into))
}

fn Source.ranks(take self) -> List<Name> {
  if not @is_current() {
    bytes = @into_bytes()
    return packed_v1.open(bytes).city.ranks
  }

  var input = Stream.new()
  packed.ranks(edit input, (at, edit into) => @read_at(at, edit into))
}

fn Source.excerpt(take self, from: Str, to: Str, scope: Scope) -> Excerpt {
  claim if succeeds { result.joins(from, to) }

  // An excerpt of a version 1 file always has the whole city.
  if not @is_current() { return walk_v1.excerpt_in(@into_bytes(), from, to) }

  var input = Stream.new()
  packed.excerpt_of(edit input, (at, edit into) => @read_at(at, edit into), from, to, scope)
}
