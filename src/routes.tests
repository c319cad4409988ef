fn name(text: Str) -> Name { names.parse(text) else panic("the test's names are valid") }

// Looks a name up in a table where each prefix leads to the neighbor with its position.
fn look_up(prefixes: [Str], text: Str) -> List<Int> {
  var routes = Routes()
  for index, prefix in prefixes { routes.add(name(prefix), Route { neighbor: Node(index) }) }
  routes.directions(name(text)).map(direction => Int(direction.neighbor))
}

test "a prefix matches whole parts" {
  expect look_up(["/news"], "/news/today") == [0]
  expect look_up(["/news"], "/news") == [0]
  expect look_up(["/news"], each("/newsletter", "/new", "/old/news", "/")) == []
  expect look_up(["/news/today"], each("/news", "/news/todays")) == []
}

test "the longest match is first, and equal ones keep their order" {
  expect look_up(["/", "/a", "/a/b/c", "/a/b", "/a", "/a/x"], "/a/b/c") == [2, 3, 1, 4, 0]
}
