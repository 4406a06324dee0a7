// For every rank, the best trade-offs between fare and time that a search has found: its front.
//
// Nearly every front is short. So it's kept in a row, in no order, where a few vector instructions
// compare a cost with all of it at once. A longer one moves to a Staircase.
import ./staircase { Cost, Staircase }

// A fare above a time, so that one instruction adds or compares both. Each has a *carry bit* above
// it, which is clear if it fits.
pub type Word = u32

// The bits of a Word that aren't carry bits.
pub const cost_bits = 30

// How a Word is shared between the fare and the time.
pub data Layout { minute_bits: Int where 1 <= it < cost_bits }

// The two parts of a Word, with their carry bits.
pub spec fn Layout.cents(self, word: Word) -> Int { word >> (@minute_bits + 1) }
pub spec fn Layout.minutes(self, word: Word) -> Int { word & ((u32(2) << @minute_bits) - 1) }

pub spec fn Layout.has_room_for(self, cents: Int, minutes: Int) -> Bool {
  0 <= cents < 1 << (cost_bits - @minute_bits) and 0 <= minutes < 1 << @minute_bits
}

pub spec fn Layout.fits(self, word: Word) -> Bool { @has_room_for(@cents(word), @minutes(word)) }

// Whether a trip could cost this much, given that it starts from `start`.
pub spec fn Layout.is_cost(self, word: Word) -> Bool {
  @fits(word) and @cents(word) >= 1 and @minutes(word) >= 1
}

// Whether one cost is as cheap and as quick as another.
pub spec fn Layout.beats(self, one: Word, other: Word) -> Bool {
  @cents(one) <= @cents(other) and @minutes(one) <= @minutes(other)
}

pub fn Layout.carries(self) -> Word {
  // A cost fits just when neither of its carry bits is set.
  claim every word: Word { (word & result == 0) == @fits(word) }

  (u32(1) << 31) | (u32(1) << @minute_bits)
}

// Adding two costs that fit adds their fares and their times, and neither spills into the other.
pub proof fn sums_are_exact(layout: Layout, one: Word, other: Word) {
  require layout.fits(one) and layout.fits(other)
  claim one + other <= u32.max_value()
  claim layout.cents(one +% other) == layout.cents(one) + layout.cents(other)
  claim layout.minutes(one +% other) == layout.minutes(one) + layout.minutes(other)
}

// What a trip costs before its first taxi. It isn't zero, so that one can be taken from each part.
pub fn Layout.start(self) -> Word {
  claim @cents(result) == 1 and @minutes(result) == 1 and @fits(result)

  (u32(2) << @minute_bits) | 1
}

pub fn Layout.word(self, cost: Cost) -> Word? {
  claim (result is not none) == @has_room_for(cost.cents, cost.minutes)
  claim if result is some(word) {
    @cents(word) == cost.cents and @minutes(word) == cost.minutes
  }

  if cost.minutes >> @minute_bits != 0 or cost.cents >> (cost_bits - @minute_bits) != 0 {
    return none
  }

  u32((cost.cents << (@minute_bits + 1)) | cost.minutes)
}

fn Layout.cost(self, word: Word) -> Cost {
  claim if @fits(word) {
    result.cents == @cents(word) and result.minutes == @minutes(word)
  }

  Cost { cents: word >> (@minute_bits + 1), minutes: word & ((u32(1) << @minute_bits) - 1) }
}

const lanes = 16

// An empty lane has just the carry bits, so every cost beats it.
pub type Row = [Word; lanes]

pub type Fronts {
  pub readonly rows: List<Row>,
  staircases: List<Staircase>,  // by rank, once a front has moved
  pub readonly layout: Layout,
  carries: Word,
  start: Word,

  // What fills the row of a front that has moved: no fare and an endless time. No cost beats that
  // or is beaten by it, so the row takes the same slow path as one that's full.
  moved: Word,
}
  claim @carries == @layout.carries() and @start == @layout.start()
  claim @moved == u32(1) << @layout.minute_bits
  claim every rank, row in @rows {
    if row[0] == @moved {
      rank < @staircases.size and every lane in row { lane == @moved }
    } else {
      is_front(row, @layout)
    }
  }

// Whether each lane is empty, or has a cost that no other lane beats or matches.
spec fn is_front(row: Row, layout: Layout) -> Bool {
  (every k in 0..lanes { row[k] == layout.carries() or layout.is_cost(row[k]) })
    and every k in 0..lanes {
      every other in 0..lanes {
        k == other
          or not layout.fits(row[k])
          or not layout.fits(row[other])
          or not layout.beats(row[other], row[k])
      }
    }
}

// Whether a rank's front has this fare and time.
pub spec fn Fronts.holds(self, rank: Int, cost: Cost) -> Bool {
  row = @rows.get(rank) else return false
  if row[0] != @moved { return is_in(row, @layout, cost) }
  @staircases.get(rank) is some(stairs) and stairs.costs.has(cost)
}

spec fn is_in(row: [Word], layout: Layout, cost: Cost) -> Bool {
  any lane in row { layout.fits(lane) and layout.cost(lane) == cost }
}

pub fn Fronts.new(rank_count: Size, layout: Layout) -> Fronts {
  Fronts {
    rows: List.filled(rank_count, [layout.carries(); lanes]),
    staircases: [],
    layout,
    carries: layout.carries(),
    start: layout.start(),
    moved: u32(1) << layout.minute_bits,
  }
}

pub inline fn Fronts.fits(self, cost: Word) -> Bool {
  claim result == @layout.fits(cost)

  cost & @carries == 0
}

pub fn Fronts.clear(edit self, rank: Size) {
  claim every cost: Cost { not @holds(rank, cost) }

  @rows[rank] = [@carries; lanes]
}

pub simd fn Fronts.clear_all(edit self) {
  claim every rank in 0..@rows.size {
    every cost: Cost { not @holds(rank, cost) }
  }

  carries = @carries
  for rank, edit row in @rows {
    invariant every done in 0..rank {
      every k in 0..lanes { @rows[done][k] == carries }
    }

    for k in 0..lanes { row[k] = carries }
  }
}

// Taking one cost from another leaves each carry bit set, unless the part that's taken is larger.
inline fn lane_beats(lane: Word, cost: Word, carries: Word) -> Bool {
  claim every layout: Layout {
    if carries == layout.carries() {
      if layout.fits(lane) {
        // A cost that doesn't fit may get through, but is never wrongly said to be beaten.
        if layout.fits(cost) {
          result == layout.beats(lane, cost)
        } else {
          not result or layout.beats(lane, cost)
        }
      } else {
        not result or (lane != carries and lane != u32(1) << layout.minute_bits)
      }
    }
  }

  ((cost | carries) -% lane) & carries == carries
}

// Whether the lane is empty, or has a cost that this one beats or matches.
inline fn gives_way(lane: Word, cost: Word, carries: Word, start: Word) -> Bool {
  claim every layout: Layout {
    if carries == layout.carries() and start == layout.start() and layout.is_cost(cost) {
      (if layout.fits(lane) { result == layout.beats(cost, lane) })
        and (if lane == carries { result })
        and (if lane == u32(1) << layout.minute_bits { not result })
    }
  }

  just_better = (cost | carries) -% start
  (just_better -% lane) & carries == 0
}

// Whether a cost in the row beats or matches this one.
pub inline fn is_beaten_in(row: Row, cost: Word, carries: Word) -> Bool {
  claim result == any k in 0..lanes { lane_beats(row[k], cost, carries) }

  var found: u32 = 0
  for k in 0..lanes {
    found |= if lane_beats(row[k], cost, carries) { u32(1) << k } else { 0 }
  }

  found != 0
}

// Has a bit for each lane that gives way.
inline fn worse_lanes(row: Row, cost: Word, carries: Word, start: Word) -> u32 {
  claim if result == 0 {
    every k in 0..lanes { not gives_way(row[k], cost, carries, start) }
  } else {
    result.trailing_zeros() < lanes
      and gives_way(row[result.trailing_zeros()], cost, carries, start)
  }

  var worse: u32 = 0
  for k in 0..lanes {
    invariant if worse == 0 {
      every done in 0..k { not gives_way(row[done], cost, carries, start) }
    } else {
      worse.trailing_zeros() < k and gives_way(row[worse.trailing_zeros()], cost, carries, start)
    }

    worse |= if gives_way(row[k], cost, carries, start) { u32(1) << k } else { 0 }
  }

  worse
}

// Puts the cost in the first of the lanes that give way, and empties the others. Writing the one
// lane by its index would stall the next read of the row.
inline fn put_in(edit row: Row, first: u32, cost: Word, carries: Word, start: Word) {
  claim every k in 0..lanes {
    row[k]
      == if k == first {
        cost
      } else if gives_way((old row)[k], cost, carries, start) {
        carries
      } else {
        (old row)[k]
      }
  }

  for k in 0..lanes {
    kept = if gives_way(row[k], cost, carries, start) { carries } else { row[k] }
    row[k] = if u32(k) == first { cost } else { kept }
  }
}

proof fn stays_a_front(before: Row, after: Row, first: Int, cost: Word, layout: Layout) {
  require is_front(before, layout) and layout.is_cost(cost) and 0 <= first < lanes
  require every k in 0..lanes {
    not layout.fits(before[k]) or not layout.beats(before[k], cost)
  }

  require not layout.fits(before[first]) or layout.beats(cost, before[first])
  require after[first] == cost and every k in 0..lanes {
    k == first
      or after[k]
        == if layout.fits(before[k]) and not layout.beats(cost, before[k]) {
          before[k]
        } else {
          layout.carries()
        }
  }

  claim is_front(after, layout)
  claim every each: Cost {
    is_in(after, layout, each)
      == (each == layout.cost(cost)
        or (is_in(before, layout, each) and not layout.cost(cost).is_as_good_as(each)))
  }

  prove not layout.fits(layout.carries())
}

// Whether it's what a Staircase would make of `before`, on being given this cost at this rank.
spec fn Fronts.has_added(self, before: Fronts, rank: Int, cost: Cost, was_kept: Bool) -> Bool {
  was_kept == (not any held: Cost { before.holds(rank, held) and held.is_as_good_as(cost) })
    and every each: Cost {
      @holds(rank, each)
        == if was_kept {
          each == cost or (before.holds(rank, each) and not cost.is_as_good_as(each))
        } else {
          before.holds(rank, each)
        }
    }
    and every other in 0..before.rows.size {
      other == rank or every each: Cost { @holds(other, each) == before.holds(other, each) }
    }
}

// Adds a cost in place of those that it beats, or returns false if it's beaten or matched itself.
pub inline fn Fronts.add(edit self, rank: Size, cost: Word) -> Bool {
  proved require @layout.is_cost(cost)
  claim @layout == old @layout and @has_added(old self, rank, @layout.cost(cost), result)

  (carries, start) = (@carries, @start)
  edit row = @rows[rank]
  if is_beaten_in(row, cost, carries) { return false }

  worse = worse_lanes(row, cost, carries, start)
  if worse == 0 { return @add_to_staircase(rank, cost) }

  spec before = row
  put_in(edit row, u32(worse.trailing_zeros()), cost, carries, start)
  proof stays_a_front(before, row, worse.trailing_zeros(), cost, @layout)
  true
}

fn Fronts.add_to_staircase(edit self, rank: Size, cost: Word) -> Bool {
  proved require rank < @rows.size and every lane in @rows[rank] { lane != @carries }
  claim @layout == old @layout and @has_added(old self, rank, @layout.cost(cost), result)

  edit row = @rows[rank]
  if row[0] != @moved {
    @staircases.grow_to(@rows.size, Staircase.new())
    refill(edit @staircases[rank], row, @layout)
    row = [@moved; lanes]
  }

  @staircases[rank].add(@layout.cost(cost))
}

fn refill(edit stairs: Staircase, row: Row, layout: Layout) {
  proved require is_front(row, layout) and every lane in row { layout.fits(lane) }
  claim every cost: Cost { stairs.costs.has(cost) == is_in(row, layout, cost) }

  stairs.clear()
  for k, word in row {
    invariant every cost: Cost { stairs.costs.has(cost) == is_in(row[..k], layout, cost) }

    spec cost = layout.cost(word)
    prove every lane in row[..k] {
      not layout.cost(lane).is_as_good_as(cost) and not cost.is_as_good_as(layout.cost(lane))
    }

    prove every kept in stairs.costs {
      not kept.is_as_good_as(cost) and not cost.is_as_good_as(kept)
    }

    _ = stairs.add(layout.cost(word))
  }
}

pub inline fn Fronts.has(self, rank: Size, cost: Word) -> Bool {
  claim if @layout.fits(cost) { result == @holds(rank, @layout.cost(cost)) }

  row = @rows[rank]
  if row[0] == @moved { return @staircases[rank].has(@layout.cost(cost)) }

  var same: u32 = 0
  for k in 0..lanes {
    invariant (same != 0) == any done in 0..k { row[done] == cost }

    same |= if row[k] == cost { u32(1) << k } else { 0 }
  }

  same != 0
}
