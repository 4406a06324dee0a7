// The best trade-offs between fare and time that a search has found for reaching one rank.

pub data Cost { cents: Int, minutes: Int }

// Whether it beats or matches the other.
pub spec fn Cost.is_as_good_as(self, other: Cost) -> Bool {
  @cents <= other.cents and @minutes <= other.minutes
}

pub type Staircase { pub readonly costs: List<Cost> }
  // Each cost is dearer and quicker than those before it.
  claim every j in 0..@costs.size {
    every i in 0..j {
      @costs[i].cents < @costs[j].cents and @costs[i].minutes > @costs[j].minutes
    }
  }

pub spec fn covers(costs: [Cost], cost: Cost) -> Bool {
  any kept in costs { kept.is_as_good_as(cost) }
}

// Whether `after` has the new cost, and those from before that it doesn't beat.
pub spec fn is_added(after: [Cost], before: [Cost], cost: Cost) -> Bool {
  every each: Cost {
    after.has(each) == (each == cost or (before.has(each) and not cost.is_as_good_as(each)))
  }
}

pub fn Staircase.new() -> Staircase { Staircase { costs: [] } }

pub fn Staircase.clear(edit self) { @costs.clear() }

// Adds a cost in place of those that it beats, or returns false if it's beaten or matched itself.
pub fn Staircase.add(edit self, cost: Cost) -> Bool {
  claim result == not covers(old @costs, cost)
  claim if result { is_added(@costs, old @costs, cost) } else { @costs == old @costs }

  var start = @first_dearer_than(cost), end = start
  if start > 0 and @costs[start - 1].minutes <= cost.minutes { return false }

  if start > 0 and @costs[start - 1].cents == cost.cents { start -= 1 }
  while end < @costs.size and @costs[end].minutes >= cost.minutes { end += 1 }

  // The costs that the new one beats are just those at `start..end`.
  prove every at, kept in @costs { cost.is_as_good_as(kept) == (start <= at < end) }
  if start == end {
    @costs.insert(start, cost)
  } else {
    @costs[start] = cost
    @costs.remove_range(start + 1, end)
  }

  true
}

pub fn Staircase.covers(self, cost: Cost) -> Bool {
  claim result == covers(@costs, cost)

  at = @first_dearer_than(cost)
  at > 0 and @costs[at - 1].minutes <= cost.minutes
}

pub fn Staircase.has(self, cost: Cost) -> Bool {
  claim result == @costs.has(cost)

  at = @first_dearer_than(cost)
  at > 0 and @costs[at - 1] == cost
}

fn Staircase.first_dearer_than(self, cost: Cost) -> Int {
  claim 0 <= result <= @costs.size
  claim every at, kept in @costs { (kept.cents <= cost.cents) == (at < result) }

  @costs.partition_point(kept => kept.cents <= cost.cents)
}
