import random

// Offers the same costs to a front and a Staircase, twice over, since a front is used again.
fn compare(layout: Layout, offers: [Cost]) {
  var fronts = Fronts.new(1, layout)
  words = offers.map(cost => layout.word(cost) else panic("the cost doesn't fit"))
  for _ in 0..2 {
    var staircase = Staircase.new()
    for at, cost in offers { expect fronts.add(0, words[at]) == staircase.add(cost) }
    for at, cost in offers { expect fronts.has(0, words[at]) == staircase.has(cost) }
    fronts.clear_all()
  }
}

type Small = Int where 1 <= it <= 7  // With so few values, ties are common.

test "a front agrees with a staircase" (offers: List<(Small, Small)>) {
  layout = Layout { minute_bits: each(3, 15, 27) }
  compare(layout, offers.map(((cents, minutes)) => Cost { cents, minutes }))
}

test "so does one that outgrows its row" (seed: u64) {
  var rng = random.new(seed)
  offers = List.filled_by(200, _ => {
    cents = 1 + rng.below(60)
    Cost { cents, minutes: 61 - cents + rng.below(4) }
  })

  compare(Layout { minute_bits: 6 }, offers)
}

test "the largest cost that fits isn't taken for an empty lane" {
  layout = Layout { minute_bits: 10 }
  largest = Cost { cents: (1 << 20) - 1, minutes: 1023 }
  compare(layout, [largest, largest, Cost { ..largest, cents: 1 }])
  expect layout.word(Cost { ..largest, minutes: 1024 }) is none
  expect layout.word(Cost { ..largest, cents: 1 << 20 }) is none
}
