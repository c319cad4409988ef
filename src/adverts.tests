import random
import ./fields
import ./parser
import ./testing/tangles { mesh }

// Where a router would look for a name, in order.
fn directions(text: Str, router: Str, name: Str) -> Text {
  plan = parser.parse(text)
  index = plan.members.find_where(member => member.name == router) else panic("no such router")
  found = routes_for(plan)[index].directions(fields.name(name))
  found.map(direction => plan.label(direction.neighbor)).join(" ")
}

const diamond = """
  router top left right bottom leaf
  link top left 10ms
  link top right 5ms
  link left bottom 1ms
  link right bottom 1ms
  link bottom leaf 1ms
  publisher paper
  link paper top 1ms
  advertise paper /news
  """

test "the quickest direction is first, and the long way round is known too" {
  expect directions(diamond, "bottom", "/news/x") == "right left"
  expect directions(diamond, "right", "/news/x") == "top bottom"
  expect directions(diamond, "left", "/news/x") == "bottom top"
}

test "a dead end advertises nothing back" {
  expect directions(diamond, "leaf", "/news/x") == "bottom"
  expect directions(diamond, "bottom", "/sport") == ""
}

test "a longer prefix comes before a nearer publisher" {
  text = "{diamond}\npublisher any\nlink any bottom 1ms\nadvertise any /"
  expect directions(text, "bottom", "/news/x").starts_with("right left any")
}

test "a route that's set by hand comes first for its prefix" {
  expect directions("{diamond}\nroute bottom /news leaf", "bottom", "/news") == "leaf right left"
}

test "a publisher doesn't pass on another's prefixes" {
  text = "{diamond}\nrouter island\npublisher other\nlink other top 1ms\nlink other island 1ms"
  expect directions(text, "island", "/news") == ""
}

test "a route says which publisher it leads to" {
  plan = parser.parse("{diamond}\npublisher mirror\nlink mirror bottom 2ms\nadvertise mirror /news")
  from_leaf = routes_for(plan)[4].directions(fields.name("/news"))
  expect from_leaf.filter_map(direction => plan.label(try direction.publisher))
    == ["mirror", "paper"]
}

// Each link in both directions, where it leads to a router.
fn hops(plan: Scenario) -> List<(Node, Node, Duration)> {
  plan.links
    .map(((a, b), link) => [(a, b, link.delay), (b, a, link.delay)])
    .flat_map(both => both.filter(hop => plan.member(hop.1).role is :router))
}

// The publisher, and the routers that could still get to it if one router were taken away.
fn connected_without(plan: Scenario, publisher: Node, router: Node) -> Set<Node> {
  ways = hops(plan)
  var connected = Set.of([publisher])
  for _ in plan.members {
    for (from, to, _) in ways {
      if connected.has(from) and to != router { _ = connected.add(to) }
    }
  }

  connected
}

test "a router has a route through just those neighbors that have a way without it" (seed: Int) {
  var rng = random.new(seed)
  plan = parser.parse(mesh(edit rng, routers: 1 + rng.below(9), publishers: 1 + rng.below(3)))
  for index, routes in routes_for(plan) {
    var expected = Set<(Node, Node?)>()
    for publisher, member in plan.members {
      if member.role is not :publisher(_) { continue }
      connected = connected_without(plan, Node(publisher), Node(index))
      for (from, to, _) in hops(plan) {
        if to == Node(index) and connected.has(from) { _ = expected.add((from, Node(publisher))) }
      }
    }

    found = routes.directions(fields.name("/x")).map(way => (way.neighbor, way.publisher))
    expect Set.of(found) == expected and found.size == expected.size
  }
}

// The delay and the number of links that each neighbor would offer each router for a publisher: its
// best, leaving out what it learned from that router.
fn offered(plan: Scenario, publisher: Node) -> Map<(Node, Node), (Duration, Int)> {
  ways = hops(plan)
  var costs = Map<(Node, Node), (Duration, Int)>(), is_settled = false
  while not is_settled {
    is_settled = true
    for (from, to, delay) in ways {
      heard =
        costs.filter_map((hop, cost) => if hop.1 == from and hop.0 != to { cost } else { none })
      best = (if from == publisher { (0s, 0) } else { heard.min() }) else continue
      cost = (best.0 + delay, best.1 + 1)
      if costs.put((from, to), cost) != cost { is_settled = false }
    }
  }

  costs
}

test "routes are in order of delay, then of links, and then as declared" (seed: Int) {
  var rng = random.new(seed)
  plan = parser.parse(mesh(edit rng, routers: 1 + rng.below(7), publishers: 1 + rng.below(3)))
  var costs = Map<Node, Map<(Node, Node), (Duration, Int)>>()
  for index, routes in routes_for(plan) {
    ranks = routes.directions(fields.name("/x")).map(way => {
      publisher = way.publisher else panic("no route is set by hand")
      offers = costs.get_or_insert_by(publisher, () => offered(plan, publisher))
      (offers[(way.neighbor, Node(index))], Int(way.neighbor), Int(publisher))
    })

    expect ranks.is_sorted()
  }
}
