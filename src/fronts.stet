// For every rank, the best trade-offs between fare and time that a search has found: its front.
//
// Nearly every front is short. So it's kept in a row, in no order, where a few vector instructions
// compare a cost with all of it at once. A longer one moves to a Staircase.
import ./staircase { Cost, Staircase }

// A fare above a time, so that one instruction adds or compares both. Each has a *carry bit* above
// it, which is clear if it fits.
pub type Word = u32

// The bits of a Word that aren't carry bits.
pub const cost_bits = 30

// How a Word is shared between the fare and the time.
pub data Layout { minute_bits: Int where 1 <= it < cost_bits }

// The two parts of a Word, with their carry bits.
pub spec fn Layout.cents(self, word: Word) -> Int { word >> (@minute_bits + 1) }
pub spec fn Layout.minutes(self, word: Word) -> Int { word & ((u32(2) << @minute_bits) - 1) }

pub spec fn Layout.has_room_for(self, cents: Int, minutes: Int) -> Bool {
  0 <= cents < 1 << (cost_bits - @minute_bits) and 0 <= minutes < 1 << @minute_bits
}

pub spec fn Layout.fits(self, word: Word) -> Bool { @has_room_for(@cents(word), @minutes(word)) }

// Whether one cost is as cheap and as quick as another.
pub spec fn Layout.beats(self, one: Word, other: Word) -> Bool {
  @cents(one) <= @cents(other) and @minutes(one) <= @minutes(other)
}

pub fn Layout.carries(self) -> Word {
  // A cost fits just when neither of its carry bits is set.
  claim every word: Word { (word & result == 0) == @fits(word) }

  (u32(1) << 31) | (u32(1) << @minute_bits)
}

// Adding two costs that fit adds their fares and their times, and neither spills into the other.
pub proof fn sums_are_exact(layout: Layout, one: Word, other: Word) {
  require layout.fits(one) and layout.fits(other)
  claim one + other <= u32.max_value()
  claim layout.cents(one +% other) == layout.cents(one) + layout.cents(other)
  claim layout.minutes(one +% other) == layout.minutes(one) + layout.minutes(other)
}

// What a trip costs before its first taxi. It isn't zero, so that one can be taken from each part.
pub fn Layout.start(self) -> Word {
  claim @cents(result) == 1 and @minutes(result) == 1 and @fits(result)

  (u32(2) << @minute_bits) | 1
}

pub fn Layout.word(self, cost: Cost) -> Word? {
  claim (result is not none) == @has_room_for(cost.cents, cost.minutes)
  claim if result is some(word) {
    @cents(word) == cost.cents and @minutes(word) == cost.minutes
  }

  if cost.minutes >> @minute_bits != 0 or cost.cents >> (cost_bits - @minute_bits) != 0 {
    return none
  }

  u32((cost.cents << (@minute_bits + 1)) | cost.minutes)
}

fn Layout.cost(self, word: Word) -> Cost {
  claim if @fits(word) {
    result.cents == @cents(word) and result.minutes == @minutes(word)
  }

  Cost { cents: word >> (@minute_bits + 1), minutes: word & ((u32(1) << @minute_bits) - 1) }
}

const lanes = 16

// An empty lane has just the carry bits, so every cost beats it.
pub type Row = [Word; lanes]

pub type Fronts {
  pub readonly rows: List<Row>,
  staircases: List<Staircase>,  // by rank, once a front has moved
  layout: Layout,
  carries: Word,
  start: Word,

  // What fills the row of a front that has moved: no fare and an endless time. No cost beats that
  // or is beaten by it, so the row takes the same slow path as one that's full.
  moved: Word,
}

pub fn Fronts.new(rank_count: Size, layout: Layout) -> Fronts {
  Fronts {
    rows: List.filled(rank_count, [layout.carries(); lanes]),
    staircases: [],
    layout,
    carries: layout.carries(),
    start: layout.start(),
    moved: u32(1) << layout.minute_bits,
  }
}

pub inline fn Fronts.fits(self, cost: Word) -> Bool { cost & @carries == 0 }

pub fn Fronts.clear(edit self, rank: Size) { @rows[rank] = [@carries; lanes] }

pub simd fn Fronts.clear_all(edit self) {
  carries = @carries
  for edit row in @rows {
    for k in 0..lanes { row[k] = carries }
  }
}

// Whether a cost in the row beats or matches this one. Taking one cost from another leaves each
// carry bit set, unless the part that's taken is larger.
pub inline fn is_beaten_in(row: Row, cost: Word, carries: Word) -> Bool {
  var found: u32 = 0
  for k in 0..lanes {
    found |= if ((cost | carries) -% row[k]) & carries == carries { u32(1) << k } else { 0 }
  }

  found != 0
}

// Adds a cost in place of those that it beats, or returns false if it's beaten or matched itself.
pub inline fn Fronts.add(edit self, rank: Size, cost: Word) -> Bool {
  carries = @carries
  just_better = (cost | carries) -% @start
  edit row = @rows[rank]
  if is_beaten_in(row, cost, carries) { return false }

  var worse: u32 = 0
  for k in 0..lanes {
    worse |= if (just_better -% row[k]) & carries == 0 { u32(1) << k } else { 0 }
  }

  if worse == 0 { return @add_to_staircase(rank, cost) }

  // Writing the one lane by its index would stall the next read of the row.
  first = u32(worse.trailing_zeros())
  for k in 0..lanes {
    kept = if (just_better -% row[k]) & carries == 0 { carries } else { row[k] }
    row[k] = if u32(k) == first { cost } else { kept }
  }

  true
}

fn Fronts.add_to_staircase(edit self, rank: Size, cost: Word) -> Bool {
  edit row = @rows[rank]
  if row[0] != @moved {
    @staircases.grow_to(@rows.size, Staircase.new())
    @staircases[rank].clear()
    for word in row { _ = @staircases[rank].add(@layout.cost(word)) }
    row = [@moved; lanes]
  }

  @staircases[rank].add(@layout.cost(cost))
}

pub inline fn Fronts.has(self, rank: Size, cost: Word) -> Bool {
  row = @rows[rank]
  if row[0] == @moved { return @staircases[rank].has(@layout.cost(cost)) }

  var same: u32 = 0
  for k in 0..lanes {
    same |= if row[k] == cost { u32(1) << k } else { 0 }
  }

  same != 0
}
