import ./route_list
import ./samples { route }
import ./spellings { Apostrophe, Disguise, disguised, with_apostrophes }

// Each route's fare in cents tells it from the others.
const routes = """
  route,from,to,fare,minutes
  T1,Langa,Élan Site C,0.01,1
  t1,Élan Site C,Langa,0.02,1
  T1 Express,Langa,Élan Site C,0.03,1
  T2,Langa,Nyanga,0.04,1
  T1,Nyanga,Élan Site C,0.05,1
  """

// The fares of the routes that are left open.
fn open_in(city: Network, given: [Closure]) -> List<u32> {
  var closed = Closures.new(city)
  for closure in given { closed.add(closure) }
  closed.open_network().routes.map(open => open.cents).sorted()
}

fn open_after(given: [Closure]) -> List<u32> { open_in(route_list.parse(routes).city, given) }

test open_after {
  []                                  => [1, 2, 3, 4, 5]
  [:rank("Nyanga")]                   => [1, 2, 3]
  [:routes(Filter { name: "t1" })]    => [3, 4]
  [:routes(Filter { from: "Langa" })] => [2, 5]
  [:routes(Filter { to: "Langa" })]   => [1, 3, 4, 5]
  [:routes(Filter { from: "Langa", to: "Élan Site C" })] => [2, 4, 5]
  [:routes(Filter { name: "T1", to: "Élan Site C" })] => [2, 3, 4]
  [:routes(Filter { name: "T1", from: "Langa" })] => [2, 3, 4, 5]
  [:rank("Nyanga"), :rank("nyanga")]  => [1, 2, 3]
  [:rank("Nyanga"), :routes(Filter { name: "T2" })] => [1, 2, 3]
  [:routes(Filter { name: "T2" }), :routes(Filter { name: "T1" })] => [3]
}

test "a name is matched however it's typed" (marks: List<Apostrophe>, disguises: List<Disguise>) {
  rank = with_apostrophes(disguised("Élan Site C", disguises), marks)
  name = with_apostrophes(disguised("T1 Express", disguises), marks)
  expect open_after([:rank(rank)]) == [4]
  expect open_after([:routes(Filter { name, to: rank })]) == [1, 2, 4, 5]
}

test "all of an older file's twins are closed" {
  city = Network.new(
    ["Sam's Bay", "Sams  Bay", "Sama Bay", "Zed"],
    [route(0, 3, 1), route(1, 3, 2), route(2, 3, 3), route(3, 0, 4), route(3, 1, 5)],
  )
  expect open_in(city, [:rank("Sam's Bay")]) == [3]
  expect open_in(city, [:routes(Filter { from: "Sam's Bay" })]) == [3, 4, 5]
  expect open_in(city, [:routes(Filter { to: "Sams  Bay" })]) == [1, 2, 3]
}

test "an unknown name is a slip, and so is part of one" {
  name: Text = each("", "Soweto", "Site C", "Express")
  for closure in [
    Closure.rank(name),
    :routes(Filter { from: name }),
    :routes(Filter { to: name }),
  ] {
    expect open_after([closure]) fails Slip.unknown_rank(_)
  }

  expect open_after([:routes(Filter { name })]) fails Slip.unknown_route(UnknownRoute {
    routes: ["T1", "T1 Express", "T2"],
    ..,
  })
}

test "known names that match no route together are a slip" {
  filter = each(
    Filter { from: "Nyanga", to: "Langa" },
    Filter { from: "Langa", to: "Langa" },
    Filter { name: "T2", from: "Nyanga" },
  )
  expect open_after([:routes(filter)]) fails Slip.matches_no_route
}
