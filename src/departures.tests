import ./packed
import ./route_list
import ./samples { Apostrophe, Disguise, disguised, file_of, with_apostrophes }

// Each route's wait tells it from the others.
const routes = """
  route,from,to,fare,minutes,wait
  T1,Langa,Athlone,10,10,1
  t1,Langa,Nyanga,10,10,2
  T1 Express,Langa,Athlone,10,10,3
  T1,Athlone,Langa,10,10,4
  T2,Nyanga,Athlone,10,10,5
  """

fn from_langa() -> Excerpt {
  packed.excerpt_in(file_of(route_list.parse(routes).city), "Langa", "Athlone", :whole_city)
}

fn waits_in(part: Excerpt) -> List<u32> {
  part.city.routes.map(route => route.wait_minutes).filter(wait => wait > 0).sorted()
}

fn waits_after(names: [Text]) -> List<u32> {
  part = without_waits(from_langa(), names)
  check(part, names)
  waits_in(part)
}

test waits_after {
  []                         => [1, 2, 3, 4, 5]
  ["T1"]                     => [3, 4, 5]
  ["T1 Express"]             => [1, 2, 4, 5]
  ["t1", "T1 Express", "T1"] => [4, 5]
}

test "a name is matched however it's typed" (marks: List<Apostrophe>, disguises: List<Disguise>) {
  expect waits_after([with_apostrophes(disguised("T1 Express", disguises), marks)]) == [1, 2, 4, 5]
}

test "an unknown name is a slip, and so is part of one" {
  name: Text = each("", "Express", "Langa")
  expect waits_after(["T1", name, "T2"]) fails Slip.unknown_route(_, ["T1", "T1 Express", "T2"])
}

test "a route that only leaves from elsewhere is refused" {
  expect waits_after(["T1", "t2", "T9"]) fails LeavesElsewhere { route: "T2", origin: "Langa" }
}

test "the origin's twin in an older file is another rank" {
  city = Network.new(
    ["Sam's Bay", "Sams Bay", "Zed"],
    [
      Route { ..samples.route(0, 1), wait_minutes: 1 },
      Route { ..samples.route(1, 2), wait_minutes: 2 },
      Route { ..samples.route(1, 2), name: "Twin" },
    ],
  )
  part = Excerpt.new(city, [excerpt.Node { rank: 0, next: [] }], 2)
  expect waits_in(without_waits(part, ["T"])) == [2]
  expect check(part, ["Twin"]) fails LeavesElsewhere { route: "Twin", origin: "Sam's Bay" }
}
