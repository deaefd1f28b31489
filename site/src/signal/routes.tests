import ../notation/sketch { read_sketch }
import ./building { block, branch, delay, nanoseconds, split }

fn hearing_aid() -> List<Stage> {
  bands = split([branch("low", [delay(30), block(:invert)]), branch("high", [delay(31)])])
  [delay(2), split([branch("aid", [delay(16), bands]), branch("leak", [])])]
}

fn summary(routes: [Route]) -> List<Text> { routes.map(route => "{route.name()} {route.samples}") }

test "delays add up along each route" {
  routes = find_routes(hearing_aid(), 16_000, none)
  expect summary(routes.all) == ["aid › low 48", "aid › high 49", "leak 2"]
  expect routes.all[0].delays() == [2, 16, 30]
  expect routes.late.is_empty()
}

test "a route that just meets the budget isn't late, and one more sample is" {
  budget = each(nanoseconds(3_000_000), nanoseconds(3_062_499), Length.samples(48))
  expect summary(find_routes(hearing_aid(), 16_000, budget).late) == ["aid › high 49"]
}

test "splits in a row give every combination" {
  first = split([branch("a", [delay(1)]), branch("b", [delay(2)])])
  second = split([branch("x", [delay(10)]), branch("y", [delay(20)])])
  routes = find_routes([first, second], 8000, none)
  expect summary(routes.all) == ["a › x 11", "a › y 21", "b › x 12", "b › y 22"]
}

expect summary(find_routes([], 8000, none).all) == ["direct 0"]

test "routes are counted without being listed" {
  pair = split([branch("a", []), branch("b", [])])
  expect count_routes(hearing_aid()) == 3
  expect count_routes(List.filled(10, pair)) == most_routes
  expect walks(List.filled(10, pair)).size == most_routes
  expect count_routes(List.filled(100, pair)) == most_routes + 1
}

fn name_in(typed: Str) -> Text? {
  :accepted(found) = read_sketch("split > {typed}: join") else return none
  [:split(_, branches, _)] = found.stages else panic("that isn't one split")
  branches[0].name
}

test "no two lists of routes read alike on the page, whatever their branches are called" {
  pieces = ["", "a", " a", "  a", "\ta", ", a", " › a", "“", "”", "”, “", "” › “"]
  words = pieces.flat_map(x => pieces.flat_map(y => pieces.map(z => Text("{x}{y}{z}"))))
  names = Set.of(words.filter_map(word => name_in(word)))
  short_names = Set.of(words.filter(word => word.size <= 5).filter_map(word => name_in(word)))
  var seen = Set<Text>()
  for one in names {
    var lists: List<List<List<Text>>> = [[[one]]]
    for other in short_names { lists += [[[one, other]], [[one], [other]]] }
    for list in lists {
      routes = list.map(way => Route(way.map(name => Step.enter(0, name))))
      written = routes.map(route => route.name()).join(", ")

      // A browser draws any run of blanks as one space.
      shown = written.words().list().join(" ")
      expect not seen.has(shown)
      seen.add(shown)
    }
  }
}
