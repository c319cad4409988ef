// Spreads the publishers' prefixes through the network, before any request is made.
//
// A router tells each neighbor its best delay to a publisher, leaving out what it learned from that
// neighbor. So every router learns every direction that leads to a publisher, including the long
// ways round that it will need when the short one fails. It keeps those that needn't lead back
// through itself.
//
// Leaving out what it learned from a neighbor only stops a way from going straight back. Round a
// ring, the best way that a neighbor offers may still pass the router that hears it. If the
// neighbor has a longer way that doesn't, the route is kept, and is ranked by the delay that was
// offered. So a real way round can be longer than its place among the routes suggests.
import graph
import ./messages { Node }
import ./names { Name }
import ./routes { Route, Routes }
import ./scenario { Scenario }

// `delay` and `links` measure the link from `to` to `from`, and then `from`'s best way to the
// publisher that doesn't go straight back. That way may still pass through `to` further on.
data Offer { delay: Duration, links: Int, from: Node, to: Node, publisher: Node }

// For each node, the routers that it's linked to, and those links' delays.
type Neighbors = List<List<(Node, Duration)>>

// The routes of each node, by its position. Only routers have any.
pub fn routes_for(plan: Scenario) -> List<Routes> {
  var tables = plan.members.map(_ => Routes())
  for route in plan.set_routes {
    tables[Int(route.router)].add(route.prefix, Route { neighbor: route.neighbor })
  }

  neighbors = router_neighbors(plan)
  for prefix, publishers in advertisers(plan) {
    var offers =
      publishers.flat_map(publisher => real_ways(publisher, spread(neighbors, publisher)))
    offers.sort_with(is_better)
    for Offer { from, to, publisher, .. } in offers {
      tables[Int(to)].add(prefix, Route { neighbor: from, publisher })
    }
  }

  tables
}

fn router_neighbors(plan: Scenario) -> Neighbors {
  var neighbors = plan.members.map(_ => List<(Node, Duration)>())
  for (a, b), link in plan.links {
    if plan.member(b).role is :router { neighbors[Int(a)].push((b, link.delay)) }
    if plan.member(a).role is :router { neighbors[Int(b)].push((a, link.delay)) }
  }

  neighbors
}

fn advertisers(plan: Scenario) -> Map<Name, List<Node>> {
  var found = Map<Name, List<Node>>()
  for index, member in plan.members {
    :publisher(publisher) = member.role else continue
    for prefix in publisher.prefixes { found.get_or_insert(prefix, []).push(Node(index)) }
  }

  found
}

// Counting links makes each step take a request nearer to a publisher, even over links of 0s.
fn is_better(a: Offer, b: Offer) -> Bool {
  (a.delay, a.links, Int(a.from)) < (b.delay, b.links, Int(b.from))
}

// Every offer of a way to one publisher. This is Dijkstra's algorithm, except that a router also
// passes its second-best offer to the neighbor that made its best.
fn spread(neighbors: Neighbors, publisher: Node) -> List<Offer> {
  var queue = Heap<Offer>(), made = List<Offer>(), heard_from = Map<Node, List<Node>>()
  for (to, delay) in neighbors[Int(publisher)] {
    queue.push(Offer { delay, links: 1, from: publisher, to, publisher }, is_better)
  }

  while queue.pop(is_better) is some(offer) {
    made.push(offer)
    edit sources = heard_from.get_or_insert(offer.to, [])
    sources.push(offer.from)
    if sources.size > 2 { continue }

    for (to, delay) in neighbors[Int(offer.to)] {
      is_news = if sources.size == 1 { to != sources[0] } else { to == sources[0] }
      if not is_news { continue }

      links = offer.links + 1
      onward = Offer { delay: offer.delay + delay, links, from: offer.to, to, publisher }
      queue.push(onward, is_better)
    }
  }

  made
}

// Leaves out each offer from a neighbor whose every way to the publisher is through the router that
// hears it, as when a router's own offer has gone round a ring and come back.
//
// Take each offer as an edge from its maker to its hearer. Read backward, the paths from the
// publisher to a neighbor are then that neighbor's ways to the publisher. None that matters is
// missing, since `spread` withholds an offer only from the one node that its maker has heard from.
// A node dominates another if it's on every path to it, so `to` dominates `from` just when `from`
// has no way without `to`. One dominator tree says that for all the routers, where a search that
// avoided each in turn would take time that grows with the square of the network.
fn real_ways(publisher: Node, offers: [Offer]) -> List<Offer> {
  // Only the nodes that the offers reach are numbered, since there may be a million readers.
  var nodes = Map.of_pairs([(publisher, ())])
  edges = offers.map(offer => {
    (nodes.position_or_insert(offer.from, ()), nodes.position_or_insert(offer.to, ()))
  })

  network = graph.Graph.from_edges(nodes.size, edges) else panic("the network is too large")
  dominators = network.dominators(0)  // The publisher was numbered first.

  var kept = List<Offer>()
  for index, (from, to) in edges {
    if not dominators.dominates(to, from) { kept.push(offers[index]) }
  }

  kept
}
