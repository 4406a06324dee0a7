// The best trade-offs between fare and time that a search has found for reaching one rank.

pub data Cost { cents: Int, minutes: Int }

// Each cost is dearer and quicker than the one before it.
pub type Staircase { costs: List<Cost> }

pub fn Staircase.new() -> Staircase { Staircase { costs: [] } }

pub fn Staircase.clear(edit self) { @costs.clear() }

// Adds a cost in place of those that it beats, or returns false if it's beaten or matched itself.
pub fn Staircase.add(edit self, cost: Cost) -> Bool {
  var start = @first_dearer_than(cost), end = start
  if start > 0 and @costs[start - 1].minutes <= cost.minutes { return false }

  if start > 0 and @costs[start - 1].cents == cost.cents { start -= 1 }
  while end < @costs.size and @costs[end].minutes >= cost.minutes { end += 1 }
  if start == end {
    @costs.insert(start, cost)
  } else {
    @costs[start] = cost
    @costs.remove_range(start + 1, end)
  }

  true
}

pub fn Staircase.has(self, cost: Cost) -> Bool {
  at = @first_dearer_than(cost)
  at > 0 and @costs[at - 1] == cost
}

fn Staircase.first_dearer_than(self, cost: Cost) -> Int {
  @costs.partition_point(kept => kept.cents <= cost.cents)
}
