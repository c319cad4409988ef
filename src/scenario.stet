// What's to be simulated. parser.stet reads it from a file.
import ./cache { Capacity }
import ./messages { Node }
import ./names { Name }

pub data Scenario {
  seed: Int = 1,
  patience: Duration = 500ms,
  members: List<Member> = [],              // A Node is a position in this list.
  links: Map<(Node, Node), Link> = Map(),  // The lower Node is first.
  set_routes: List<SetRoute> = [],
  caches: Map<Node, Capacity> = Map(),
  asks: List<Ask> = [],
}

// Readers that were declared together share a name, and each has a number.
pub data Member { name: Text, number: Int? = none, role: Role, outages: List<Window> = [] }

pub type Role = router | publisher(Publisher) | reader(router: Node)

pub data Publisher {
  takes: Duration,
  prefixes: Set<Name> = Set(),
  items: Map<Name, Text> = Map(),
  fresh_times: Map<Name, Duration> = Map(),  // How long answers under each prefix stay fresh.
}

// How long an answer for the name stays fresh. The longest prefix decides.
pub fn Publisher.fresh_time(self, name: Name) -> Duration {
  claim every size in 0..=name.parts.size {
    if every longer in size + 1..=name.parts.size { @time_for(name, longer) is none } {
      if @time_for(name, size) is some(span) { result == span } else { size > 0 or result == 0s }
    }
  }

  for size in reverse 0..name.parts.size + 1 {
    invariant every longer in size..=name.parts.size { @time_for(name, longer) is none }

    found = @fresh_times.get(name.prefix(size))
    prove @time_for(name, size) == found
    if found is some(span) { return span }
  }

  0s
}

// The time that was given for just the name's first `size` parts.
spec fn Publisher.time_for(self, name: Name, size: Int) -> Duration? {
  if 0 <= size <= name.parts.size {
    @fresh_times.get(Name { parts: name.parts[..size] })
  } else {
    none
  }
}

pub data Link { delay: Duration, faults: List<(Window, LinkFault)> = [] }

pub type LinkFault = cut | lossy(Percent) | slow(extra: Duration)

pub type Percent = Int where 0 <= it <= 100

// When a fault is in force. It includes its start, and not its end.
pub data Window { from: Duration, until: Duration? }

// Whether it's in force at any time from `first` to `last`, including both.
pub fn Window.touches(self, first: Duration, last: Duration) -> Bool {
  @from <= last and (@until is not some(until) or first < until)
}

pub fn Member.is_down(self, at: Duration) -> Bool { @outages.any(outage => outage.touches(at, at)) }

// When the first outage begins that touches these times.
pub fn Member.first_crash(self, first: Duration, last: Duration) -> Duration? {
  @outages.filter(outage => outage.touches(first, last)).map(outage => outage.from).min()
}

// A route that was set by hand, and not learned from an advertisement.
pub data SetRoute { router: Node, prefix: Name, neighbor: Node }

// A reader's request, however many tries it takes. It's a position in `Scenario.asks`.
pub type AskId = distinct Int

// `retry` is how long the reader waits after each try, if it's to try again.
pub data Ask { reader: Node, name: Name, at: Duration, expires: Duration, retry: Duration? }

pub fn link_key(a: Node, b: Node) -> (Node, Node) {
  if a < b { (a, b) } else { (b, a) }
}

pub fn Scenario.member(self, node: Node) -> edit Member { @members[Int(node)] }

pub fn Scenario.label(self, node: Node) -> Text {
  member = @member(node)
  if member.number is some(number) { "{member.name}[{number}]" } else { member.name }
}

// Names several nodes briefly, as in "ann, fans[1-3,7]".
pub fn Scenario.labels(self, nodes: [Node]) -> Text {
  var ordered = nodes.sorted_by(node => Int(node))
  ordered.dedup()
  var groups = Map<Text, List<Int>>()
  for node in ordered {
    member = @member(node)
    edit numbers = groups.get_or_insert(member.name, [])
    if member.number is some(number) { numbers.push(number) }
  }

  groups
    .map((name, numbers) => if numbers.is_empty() { name } else { "{name}[{ranges(numbers)}]" })
    .join(", ")
}

// Writes rising numbers as in "1-3,7".
fn ranges(numbers: [Int]) -> Text {
  var runs = List<Text>(), start = 0
  for index, last in numbers {
    if numbers.get(index + 1) == last + 1 { continue }
    runs.push(if start == index { "{last}" } else { "{numbers[start]}-{last}" })
    start = index + 1
  }

  runs.join(",")
}
