import ./samples { network_of, route }

test "routes between the same ranks share a hop, which only goes their way" {
  hops = network_of(3, [route(0, 1), route(0, 1, cents: 500), route(0, 2), route(1, 2)]).hops
  expect hops[0] == [Hop { to: 1, start: 0, end: 2 }, Hop { to: 2, start: 2, end: 3 }]
  expect hops[1] == [Hop { to: 2, start: 3, end: 4 }]
  expect hops[2].is_empty()
}
