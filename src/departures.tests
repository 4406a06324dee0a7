import ./packed
import ./route_list
import ./samples { file_of }
import ./spellings { Apostrophe, Disguise, disguised, with_apostrophes }

// Each route's wait tells it from the others.
const routes = """
  route,from,to,fare,minutes,wait
  T1,Langa,Athlone,10,10,1
  t1,Langa,Nyanga,10,10,2
  T1 Express,Langa,Athlone,10,10,3
  T1,Athlone,Langa,10,10,4
  T2,Nyanga,Athlone,10,10,5
  """

fn from_langa() -> Excerpt {
  packed.excerpt_in(file_of(route_list.parse(routes).city), "Langa", "Athlone", :whole_city)
}

fn waits_in(part: Excerpt) -> List<u32> {
  part.city.routes.map(route => route.wait_minutes).filter(wait => wait > 0).sorted()
}

fn waits_after(names: [Text]) -> List<u32> {
  now = ExcerptNow.new(from_langa(), names)
  now.check_names()
  waits_in(now.part)
}

test waits_after {
  []                         => [1, 2, 3, 4, 5]
  ["T1"]                     => [3, 4, 5]
  ["T1 Express"]             => [1, 2, 4, 5]
  ["t1", "T1 Express", "T1"] => [4, 5]
}

test "a name is matched however it's typed" (marks: List<Apostrophe>, disguises: List<Disguise>) {
  expect waits_after([with_apostrophes(disguised("T1 Express", disguises), marks)]) == [1, 2, 4, 5]
}

test "an unknown name is refused, and so is part of one" {
  name: Text = each("", "Express", "Langa")
  expect waits_after(["T1", name, "T2"]) fails Mistake.unknown_route(UnknownRoute {
    routes: ["T1", "T1 Express", "T2"],
    ..,
  })
}

test "a route that only leaves from elsewhere is refused" {
  expect waits_after(["T1", "t2", "T9"]) fails Mistake.leaves_elsewhere("T2", "Langa")
}

test "the origin's twin in an older file is another rank" {
  city = Network.new(
    ["Sam's Bay", "Sams Bay", "Zed"],
    [
      Route { ..samples.route(0, 1), wait_minutes: 1 },
      Route { ..samples.route(1, 2), wait_minutes: 2 },
      Route { ..samples.route(1, 2), name: "Twin" },
    ],
  )
  part = Excerpt.new(city, [excerpt.Node { rank: 0, next: [] }], 2)
  expect waits_in(ExcerptNow.new(part, ["T"]).part) == [2]
  expect ExcerptNow.new(part, ["Twin"]).check_names() fails Mistake.leaves_elsewhere(
    "Twin",
    "Sam's Bay",
  )
}
