type Small = Int where 0 <= it <= 7  // With so few values, ties are common.

test "a staircase agrees with a list of all that was offered" (offers: List<(Small, Small)>) {
  var staircase = Staircase.new(), offered = List<Cost>()
  for (cents, minutes) in offers {
    is_new = offered.all(earlier => cents < earlier.cents or minutes < earlier.minutes)
    expect staircase.add(Cost { cents, minutes }) == is_new
    offered.push(Cost { cents, minutes })
  }

  for cost in offered {
    expect staircase.has(cost) == offered.all(
      other => other == cost or cost.cents < other.cents or cost.minutes < other.minutes
    )
  }
}
