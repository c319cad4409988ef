// A router's table of advertised prefixes.
import ./messages { Node }
import ./names { Name }

// Each prefix has its routes in order of preference.
pub type Routes { by_prefix: Map<Name, List<Route>> = Map() }

// A neighbor to ask, and whose advertisement it passed on. A route set by hand has no publisher.
pub data Route { neighbor: Node, publisher: Node? = none }

// A route, and how many parts of a name its prefix matched.
pub data Direction { neighbor: Node, publisher: Node? = none, matched: Int }

pub fn Routes.new() -> Routes { Routes {} }

// Adds a route after those that the prefix already has.
pub fn Routes.add(edit self, prefix: Name, route: Route) {
  claim @by_prefix.get(prefix) == ((old @by_prefix).get(prefix) else []) + [route]
  claim every other: Name {
    other == prefix or @by_prefix.get(other) == (old @by_prefix).get(other)
  }

  @by_prefix.get_or_insert(prefix, []).push(route)
}

// The directions in which to look for a name, in the order to try them.
pub fn Routes.directions(self, name: Name) -> List<Direction> {
  claim @has_directions(name, result)

  var found = List<Direction>()
  for matched in reverse 0..name.parts.size + 1 {
    for Route { neighbor, publisher } in @by_prefix.get(name.prefix(matched)) else [] {
      found.push(Direction { neighbor, publisher, matched })
    }
  }

  found
}

pub spec fn Routes.has_directions(self, name: Name, directions: [Direction]) -> Bool {
  is_longest_first(directions)
    // Each direction has a route whose prefix is the name's first few parts, whole.
    and (every direction in directions { @leads(name, direction) })
    // No such route is left out.
    and every matched in 0..=name.parts.size {
      every route in @by_prefix.get(Name { parts: name.parts[..matched] }) else [] {
        directions.has(Direction { neighbor: route.neighbor, publisher: route.publisher, matched })
      }
    }
}

pub spec fn Routes.leads(self, name: Name, direction: Direction) -> Bool {
  0 <= direction.matched <= name.parts.size and any prefix, routes in @by_prefix {
    prefix.parts == name.parts[..direction.matched]
      and routes.has(Route { neighbor: direction.neighbor, publisher: direction.publisher })
  }
}

pub spec fn is_longest_first(directions: [Direction]) -> Bool {
  every later in 0..directions.size {
    every earlier in 0..later { directions[earlier].matched >= directions[later].matched }
  }
}
