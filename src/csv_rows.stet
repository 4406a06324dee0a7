// Reads the rows of a CSV file, by the rules that a list of routes and a notice share.
import csv

// What can be wrong with a file, whatever its cells are for.
pub type Mistake = not_utf8 | not_csv(csv.ErrorKind)

pub data BadLine { line: Size, mistake: Mistake }

// A row that takes up several lines. It may have a long note, or stray quote marks may have
// swallowed other rows.
pub data LongRow { first_line: Size, last_line: Int }

// The headings are a row like any other. A reader that knows columns by name would refuse two
// unknown ones with the same heading.
pub type Rows {
  reader: csv.Reader,
  pub readonly long_rows: List<LongRow>,  // among those that have been read
}

pub fn text_of(file: [u8]) -> Str fails BadLine {
  if file.utf8() is some(text) { return text }

  at = file.find_invalid_utf8() else panic("bytes that aren't UTF-8 go wrong somewhere")
  fail BadLine { line: 1 + file[..at].count(byte => byte == '\n'), mistake: :not_utf8 }
}

pub fn Rows.new(text: Str) -> Rows { Rows { reader: csv.reader(text, ','), long_rows: [] } }

// Moves on to the next row, or returns false if there is none.
pub fn Rows.advance(edit self) -> Bool fails BadLine {
  has_row = @reader.next() catch e {
    kind = if e.kind is :too_many_cells { csv.ErrorKind.wrong_cell_count } else { e.kind }
    fail BadLine { line: e.line, mistake: :not_csv(kind) }
  }

  if not has_row { return false }

  breaks = @cells().sum(text => text.bytes.count(byte => byte == '\n'))
  if breaks > 0 {
    @long_rows.push(LongRow { first_line: @line(), last_line: @line() + breaks })
  }

  true
}

pub fn Rows.cells(self) -> [Text] { @reader.row }

// The line on which the row starts.
pub fn Rows.line(self) -> Size { @reader.line }

// From now on, a row is refused as soon as it has more cells than this.
pub fn Rows.limit_cells(edit self, count: Size) { @reader.max_cells = count }

pub fn Rows.check_cell_count(self, count: Size) fails BadLine {
  claim succeeds == (@cells().size == count)

  if @cells().size != count {
    fail BadLine { line: @line(), mistake: :not_csv(:wrong_cell_count) }
  }
}
