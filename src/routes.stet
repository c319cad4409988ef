// A router's table of advertised prefixes.
import ./messages { Node }
import ./names { Name }

// Each prefix has its neighbors in order of preference.
pub type Routes { by_prefix: Map<Name, List<Node>> = Map() }

// A neighbor to ask, and how many parts of the name its prefix matched.
pub data Direction { neighbor: Node, matched: Int }

pub fn Routes.new() -> Routes { Routes {} }

// Adds a neighbor after those that the prefix already has.
pub fn Routes.add(edit self, prefix: Name, neighbor: Node) {
  @by_prefix.get_or_insert(prefix, []).push(neighbor)
}

fn Routes.neighbors(self, prefix: Name) -> [Node] { @by_prefix.get(prefix) else [] }

// The directions in which to look for a name, in the order to try them.
pub fn Routes.directions(self, name: Name) -> List<Direction> {
  // Each direction has a route whose prefix is the name's first few parts, whole.
  claim every direction in result { @leads(name, direction) }

  // No such route is left out.
  claim every matched in 0..=name.parts.size {
    every neighbor in @neighbors(name.prefix(matched)) {
      result.has(Direction { neighbor, matched })
    }
  }

  claim is_longest_first(result)

  var found = List<Direction>()
  for matched in reverse 0..name.parts.size + 1 {
    for neighbor in @neighbors(name.prefix(matched)) { found.push(Direction { neighbor, matched }) }
  }

  found
}

spec fn Routes.leads(self, name: Name, direction: Direction) -> Bool {
  0 <= direction.matched <= name.parts.size and any prefix, neighbors in @by_prefix {
    prefix.parts == name.parts[..direction.matched] and neighbors.has(direction.neighbor)
  }
}

pub spec fn is_longest_first(directions: [Direction]) -> Bool {
  every later in 0..directions.size {
    every earlier in 0..later { directions[earlier].matched >= directions[later].matched }
  }
}
