// Follows the trunks from one origin's root, as a packed file's blocks go by.
//
// The checksum isn't known until the end, so the bytes may be anything. No bit is decoded twice, so
// a walk's memory is in proportion to the file's size. Its time can be the square of that, if a
// forged file has it wait for many trunks of one rank.
import cursor
import cursor/low_bits
import ./directory { Directory }
import ./format { Unreadable }
import ./network { RankId }
import ./numbers

must not panic

// A trunk that's been reached gets a ticket, which is its own however many branches lead to it.
pub type Ticket = u32

// A trunk that's been decoded. The tickets of its branches are at `start..end` in the walk's
// `branches`.
pub data Visit { ticket: Ticket, rank: RankId, crown: u32, start: u32, end: u32 }

// A shared trunk whose block hasn't come yet. `next` is its rank's next, in order of their numbers.
data Wait { ticket: Ticket, number: u32, next: u32 }

// The position of no wait. The one that's there ends every list, as its number is the largest.
const no_wait: u32 = 0

// A trunk whose record is about to be decoded.
data Due { ticket: Ticket, rank: RankId }

pub type Walk {
  pub readonly visits: List<Visit>,  // the root's, and then each before those that it leads to
  pub readonly branches: List<Ticket>,
  pub readonly ticket_count: u32,
  waits: List<Wait>,
  first_waits: List<u32>,  // by rank
  due: List<Due>,
}
  claim every visit in @visits {
    visit.ticket < @ticket_count and visit.start <= visit.end <= @branches.size
  }
  claim @ticket_count > 0
  claim every ticket in @branches { ticket < @ticket_count }
  claim every wait in @waits { wait.ticket < @ticket_count and wait.next < @waits.size }

  // No list of waits goes round in a circle.
  claim every wait in @waits {
    wait.number < @waits[wait.next].number or wait.number == u32.max_value()
  }
  claim every first in @first_waits { first < @waits.size }
  claim every trunk in @due { trunk.ticket < @ticket_count }

// Whether the first visit is to this rank, or will be.
pub spec fn Walk.starts_at(self, origin: RankId) -> Bool {
  if @visits.size > 0 { return @visits[0].rank == origin }
  every rank, first in @first_waits { first == no_wait or rank == origin }
}

pub fn Walk.new(file: Directory, origin: RankId) -> Walk fails Unreadable {
  claim if succeeds { result.starts_at(origin) }

  root = Wait { ticket: 0, number: file.roots.at(origin), next: no_wait }
  var first_waits = List.filled(file.rank_count(), no_wait)
  first_waits[origin] = 1
  Walk {
    visits: [],
    branches: [],
    ticket_count: 1,
    waits: [Wait { ..root, number: u32.max_value() }, root],
    first_waits,
    due: [],
  }
}

pub inline fn Walk.needs(self, rank: RankId) -> Bool {
  (@first_waits.get(rank) else no_wait) != no_wait
}

// Whether every trunk that was reached has been found.
pub fn Walk.is_finished(self) -> Bool {
  claim if result { not @visits.is_empty() }

  @visits.size == @ticket_count
}

inline fn Walk.new_ticket(edit self) -> Ticket fails Unreadable {
  @ticket_count = @ticket_count.checked_add(1) else fail :damaged
  @ticket_count - 1
}

fn Walk.wait_for(edit self, rank: RankId, number: u32) -> Ticket fails Unreadable {
  claim @ticket_count >= old @ticket_count and @branches == old @branches
  claim @first_waits.size == old @first_waits.size and @visits == old @visits
  claim if succeeds { result < @ticket_count }

  if rank >= @first_waits.size or number == u32.max_value() { fail :damaged }

  var before = no_wait, at = @first_waits[rank]
  while @waits[at].number < number {
    decreases u32.max_value() - @waits[at].number

    (before, at) = (at, @waits[at].next)
  }

  if @waits[at].number == number { return @waits[at].ticket }

  ticket = @new_ticket()
  added = u32.of(@waits.size) else fail :damaged
  @waits.push(Wait { ticket, number, next: at })
  if before == no_wait { @first_waits[rank] = added } else { @waits[before].next = added }
  ticket
}

// Whether it has the same first visit as before, or has made its first at this rank.
spec fn Walk.goes_on_from(self, before: Walk, rank: RankId) -> Bool {
  @visits.size > 0 and @visits[0].rank == (before.visits.first()?.rank else rank)
}

// Decodes the trunks that are waited for in a block of a rank that the walk needs.
pub fn Walk.read_block(edit self, file: Directory, rank: RankId, block: [u8]) fails Unreadable {
  require rank < @first_waits.size
  claim terminates
  claim every origin: RankId {
    if succeeds and (old self).starts_at(origin) and (old self).needs(rank) { @starts_at(origin) }
  }

  {
    var input = cursor.new(block)
    first = input.varint_size()
    starts = numbers.read(edit input)
    var bits = low_bits.reader(input.rest)
    while @needs(rank) {
      invariant identical(self, old self) or @goes_on_from(old self, rank)

      // Every record takes at least one bit, for its count of branches.
      decreases bits.remaining()

      wait = @waits[@first_waits[rank]]
      if wait.number >= first + starts.count { break }

      @first_waits[rank] = wait.next
      start = Int(starts.at(wait.number - first))
      if start < bits.position { fail Unreadable.damaged }

      bits.skip(start - bits.position)
      @due.push(Due { ticket: wait.ticket, rank })
      while @due.pop() is some(trunk) {
        invariant @goes_on_from(old self, rank)
          or (@visits == old @visits and @due.last()?.rank == rank)
        decreases bits.remaining()

        @read_record(file, trunk, edit bits)
      }
    }
  } catch cursor.Error(_) {
    fail :damaged
  }
}

inline fn Walk.read_record(edit self, file: Directory, trunk: Due, edit bits: low_bits.Reader) {
  proved require trunk.ticket < @ticket_count
  claim if succeeds { bits.remaining() < old bits.remaining() }
  claim if succeeds { @goes_on_from(old self, trunk.rank) }

  crown = u32(bits.unsigned(file.crown_width(trunk.rank)))
  start = u32.of(@branches.size) else fail Unreadable.damaged
  count = bits.unary()
  if count > 0 {
    (first, end) = file.branch_starts.span(trunk.rank)
    var at = Int(first)
    for _ in 0..count {
      at += bits.unary()
      if at >= end { fail Unreadable.damaged }

      rank = file.branches.at(at)
      at += 1
      if bits.unsigned(1) == 1 {
        @branches.push(@wait_for(rank, u32(bits.unsigned(file.shared_width(rank)))))
      } else {
        ticket = @new_ticket()
        @branches.push(ticket)
        @due.push(Due { ticket, rank })
      }
    }
  }

  end = u32.of(@branches.size) else fail Unreadable.damaged
  @visits.push(Visit { ticket: trunk.ticket, rank: trunk.rank, crown, start, end })
}
