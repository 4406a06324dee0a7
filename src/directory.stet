// What a query keeps from the start of a packed file: the ranks' names, and how to read their
// trunks.
import cursor
import ./contents
import ./format { Unreadable }
import ./naming { Name, key_ignoring_case, match_key }
import ./network { RankId }
import ./numbers { Numbers }

must not panic

pub type Directory {
  name_starts: Numbers,
  names: [u8],
  crown_widths: Numbers,
  shared_widths: Numbers,
  pub readonly roots: Numbers,
  pub readonly branch_starts: Numbers,
  pub readonly branches: Numbers,
}

type Width = Int where 0 <= it <= 32

// Whether its names are those in these bytes.
pub spec fn Directory.is_from(self, bytes: [u8]) -> Bool {
  @name_starts.is_from(bytes) and @names == contents.names_in(bytes)
}

pub fn Directory.of(bytes: [u8]) -> Directory fails Unreadable {
  claim terminates
  claim if succeeds { result.is_from(bytes) }

  var input = cursor.new(bytes)
  found = Directory {
    name_starts: numbers.read(edit input),
    names: input.length_prefixed(),
    crown_widths: numbers.read(edit input),
    shared_widths: numbers.read(edit input),
    roots: numbers.read(edit input),
    branch_starts: numbers.read(edit input),
    branches: numbers.read(edit input),
  } catch cursor.Error(_) {
    fail :damaged
  }

  // No name is empty, so a count that's passed this is safe to make room for.
  if not input.is_at_end() or found.rank_count() > found.names.size { fail :damaged }
  found
}

pub fn Directory.rank_count(self) -> u32 { @roots.count }

pub fn Directory.all_ranks(self) -> List<RankId> fails Unreadable {
  claim every bytes: List<u8> {
    if succeeds and @is_from(bytes) { result.size == numbers.count_in(bytes) - 1 }
  }

  claim if succeeds {
    every at, rank in result { rank == at }
  }

  if @name_starts.count != Int(@rank_count()) + 1 { fail :damaged }
  List.filled_by(@rank_count(), rank => u32(rank))
}

pub spec fn Directory.has_name(self, rank: RankId, name: Name) -> Bool {
  rank + 1 < @name_starts.count
    and name.bytes
      == format.between(@names, @name_starts.number(rank), @name_starts.number(rank + 1))
}

pub fn Directory.name(self, rank: RankId) -> Name fails Unreadable {
  claim if succeeds { @has_name(rank, result) }

  (start, end) = @name_starts.span(rank)
  Name.of(@names.slice(start, end)?.utf8() else "") else fail :damaged
}

pub fn Directory.all_names(self) -> List<Name> fails Unreadable {
  claim if succeeds {
    result.size == @rank_count()
      and every rank in u32(0)..@rank_count() { @name(rank) returns name and name == result[rank] }
  }

  var names = List<Name>()
  for rank in u32(0)..@rank_count() { names.push(@name(rank)) }
  names
}

// Ranks are in order of their names' keys. An older packer, or an older Unicode, may have given
// other keys, so every rank is tried before a name is said to be unknown.
pub fn Directory.find_rank(self, name: Str) -> RankId? fails Unreadable {
  claim terminates
  claim if succeeds {
    match result {
      some(rank) => rank < @rank_count() and naming.means(name, @name(rank))
      none => every rank in u32(0)..@rank_count() {
        @name(rank) returns other and match_key(other) != match_key(name)
      }
    }
  }

  if @search_for(name) is some(rank) { return rank }
  naming.find_rank(@all_names(), name)
}

// Only finds a rank that's spelled as it was typed, since any other may have a twin that's closer.
fn Directory.search_for(self, name: Str) -> RankId? fails Unreadable {
  claim if succeeds and result is some(rank) {
    rank < @rank_count() and naming.means(name, @name(rank))
  }

  key = match_key(name)
  var low: u32 = 0, high = @rank_count()
  while low < high {
    middle = low + (high - low) / 2
    found = match_key(@name(middle))
    if found == key and key_ignoring_case(@name(middle)) == key_ignoring_case(name) {
      return middle
    }

    if found < key { low = middle + 1 } else { high = middle }
  }

  none
}

pub inline fn Directory.crown_width(self, rank: RankId) -> Width fails Unreadable {
  Width.of(@crown_widths.at(rank)) else fail :damaged
}

pub inline fn Directory.shared_width(self, rank: RankId) -> Width fails Unreadable {
  Width.of(@shared_widths.at(rank)) else fail :damaged
}
