// Makes up small, tangled networks for tests. They have rings, bad routes and readers whose
// requests overlap, and only a few names, so that requests often meet.
import random

const prefixes: List<Text> = ["/", "/a", "/a/b", "/ab"]
const items: List<Text> = ["/a/b", "/a/bc", "/ab"]

pub data Source { router: Int, prefix: Text, item: Text }

// The scenario's text, and enough about it for a model to work from.
pub data Tangle {
  text: Text,
  routers: Int,
  links: List<(Int, Int)> = [],
  sources: List<Source> = [],
  readers: List<Int> = [],       // The router that each is at.
  asks: List<(Int, Text)> = [],  // The reader's router, and the name.
}

// With `is_troubled`, there are faults, and requests have little time.
pub fn tangle(edit rng: random.Rng, is_troubled: Bool) -> Tangle {
  var made = linked_routers(edit rng, most: 7)
  for _ in 0..1 + rng.below(4) { made.add_source(edit rng, pick(edit rng, prefixes)) }
  for _ in 0..1 + rng.below(10) {
    lifetime = if is_troubled { "{1 + rng.below(200)}ms" } else { "1h" }
    reader = made.add_reader(edit rng)
    made.add_ask(reader, pick(edit rng, items), "at {rng.below(40)}ms lifetime {lifetime}")
  }

  if is_troubled {
    for _ in 0..rng.below(5) { made.add_fault(edit rng) }
  }

  made
}

// A network whose requests have all the time they need, but where some links and publishers are
// broken for good. Those are left out of `links` and `sources`.
pub fn severed_tangle(edit rng: random.Rng) -> Tangle {
  var made = tangle(edit rng, is_troubled: false)
  for (a, b) in replace(edit made.links, []) {
    if rng.chance(0.3) { made.text.add("cut r{a} r{b}\n") } else { made.links.push((a, b)) }
  }

  for index, source in replace(edit made.sources, []) {
    if rng.chance(0.3) { made.text.add("crash p{index}\n") } else { made.sources.push(source) }
  }

  made
}

// A network with brief requests, where nothing is wrong until `start` ms, and then much fails.
pub fn collapsing_tangle(edit rng: random.Rng, start: Int) -> Tangle {
  var made = tangle(edit rng, is_troubled: false)
  for reader in 0..made.readers.size {
    timing = "at {rng.below(20)}ms lifetime {1 + rng.below(30)}ms"
    made.add_ask(reader, pick(edit rng, items), timing)
  }

  faults = made.links.flat_map(((a, b)) => ["cut r{a} r{b}", "lose r{a} r{b} 50%", "crash r{a}"])
    + List.filled_by(made.sources.size, index => "crash p{index}")
  for fault in faults {
    if rng.chance(0.5) { made.text.add("{fault} from {start}ms\n") }
  }

  made
}

// A network where what routers remember of refusals lapses while requests are still waiting. A few
// readers keep asking for one name, some briefly and some patiently. Most publishers lack it, and
// some never reply.
pub fn lapsing_tangle(edit rng: random.Rng) -> Tangle {
  var made = linked_routers(edit rng, most: 4)
  for index in 0..2 + rng.below(3) {
    made.add_source(edit rng, pick(edit rng, ["/", "/a", "/a/b"]))
    if rng.chance(0.4) { made.text.add("crash p{index}\n") }
  }

  for _ in 0..1 + rng.below(4) { _ = made.add_reader(edit rng) }
  for _ in 0..4 + rng.below(16) {
    lifetime = if rng.chance(0.7) { 2 + rng.below(60) } else { 100 + rng.below(300) }
    timing = "at {rng.below(250)}ms lifetime {lifetime}ms"
    made.add_ask(rng.below(made.readers.size), "/a/b", timing)
  }

  for _ in 0..rng.below(3) { made.add_fault(edit rng) }

  made
}

// A network with no faults, where groups of readers all ask for one name at once.
pub fn crowded_tangle(edit rng: random.Rng, group_size: Int) -> Tangle {
  var made = linked_routers(edit rng, most: 7)
  for _ in 0..1 + rng.below(4) {
    made.add_source(edit rng, pick(edit rng, ["/", "/a", "/a/b"]))
  }

  for group in 0..1 + rng.below(4) {
    router = rng.below(made.routers)
    made.text.add("reader g{group} at r{router} count {group_size}\n")
    made.text.add("ask g{group} /a/b lifetime 1h\n")
    made.asks.grow_by(group_size, (router, "/a/b"))
  }

  made
}

// A network where most routers have a small cache, and a few readers keep asking while copies go
// stale and are evicted. With `is_troubled`, there are faults, and requests have little time.
pub fn cached_tangle(edit rng: random.Rng, is_troubled: Bool) -> Tangle {
  var made = linked_routers(edit rng, most: 5)
  for router in 0..made.routers {
    if rng.chance(0.7) { made.text.add("cache {1 + rng.below(2)} r{router}\n") }
  }

  for index in 0..3 + rng.below(4) {
    made.add_source(edit rng, if rng.chance(0.7) { "/" } else { pick(edit rng, prefixes) })
    for prefix in prefixes {
      if rng.chance(0.7) {
        made.text.add("fresh p{index} {prefix} {rng.below(150)}ms\n")
      }
    }
  }

  for _ in 0..1 + rng.below(5) { _ = made.add_reader(edit rng) }
  for _ in 0..10 + rng.below(30) {
    lifetime = if is_troubled { "{1 + rng.below(150)}ms" } else { "1h" }
    timing = "at {rng.below(200)}ms lifetime {lifetime}"
    made.add_ask(rng.below(made.readers.size), pick(edit rng, items), timing)
  }

  if is_troubled {
    for _ in 0..rng.below(6) { made.add_fault(edit rng) }
  }

  made
}

// The same network, where each request is retried after `least` ms, or up to 60ms more. Those that
// had an hour have 10s, since one that gets no reply is retried for all of its lifetime.
pub fn Tangle.with_retries(self, edit rng: random.Rng, least: Int) -> Tangle {
  var text = ""
  for line in @text.lines() {
    text.add(line.replace("lifetime 1h", "lifetime 10s"))
    if line.starts_with("ask ") { text.add(" retry {least + rng.below(61)}ms") }
    text.add("\n")
  }

  Tangle { ..self, text }
}

// A network of any kind that has faults, where readers retry.
pub fn retrying_tangle(edit rng: random.Rng) -> Tangle {
  made = match rng.below(3) {
    0 => tangle(edit rng, is_troubled: true)
    1 => lapsing_tangle(edit rng)
    else => cached_tangle(edit rng, is_troubled: true)
  }

  made.with_retries(edit rng, least: 1)
}

// A network whose faults all pass, and whose readers retry for long after that.
pub fn healing_tangle(edit rng: random.Rng) -> Tangle {
  var made = tangle(edit rng, is_troubled: false)
  for _ in 0..1 + rng.below(8) { made.add_fault(edit rng) }
  made.with_retries(edit rng, least: 5)
}

// A network whose hub crashes while requests are waiting there. Each reader has a second way to it,
// so after a timeout the same tags may come again.
pub fn forgetful_tangle(edit rng: random.Rng) -> Tangle {
  var made = Tangle { text: "patience {30 + rng.below(60)}ms\nrouter r0\n", routers: 1 }
  made.text.add("publisher p0 takes {rng.below(60)}ms\nlink p0 r0 1ms\n")
  made.text.add("advertise p0 /\nitem p0 /a\n")
  made.text.add("crash r0 from {5 + rng.below(15)}ms until {20 + rng.below(10)}ms\n")
  for reader in 0..2 + rng.below(3) {
    (near, round) = (made.routers, made.routers + 1)
    made.routers += 2
    made.text.add("router r{near} r{round}\nreader u{reader} at r{near}\n")
    for (a, b) in [(near, 0), (near, round), (round, 0)] { made.add_link(edit rng, a, b) }
    made.readers.push(near)
    made.add_ask(reader, "/a", "at {reader}ms lifetime 300ms")
  }

  made
}

// One network of each kind that has faults.
pub fn troubled_tangles(edit rng: random.Rng) -> List<Tangle> {
  [
    tangle(edit rng, is_troubled: true),
    lapsing_tangle(edit rng),
    cached_tangle(edit rng, is_troubled: true),
    retrying_tangle(edit rng),
    forgetful_tangle(edit rng),
  ]
}

// The text of a network with no faults or readers, whose nodes are declared in any order. Many ways
// have equal delays, or none. Each publisher has /x, and may be linked to several routers.
pub fn mesh(edit rng: random.Rng, routers: Int, publishers: Int) -> Text {
  var nodes = List.filled_by(routers, router => "router r{router}\n")
    + List.filled_by(publishers, publisher => "publisher p{publisher}\n")
  rng.shuffle(edit nodes)

  var text = nodes.join("")
  (density, delays) = (0.2 + rng.float() / 2.0, 1 + rng.below(4))
  for router in 0..routers {
    for other in 0..router {
      if rng.chance(density) { text.add("link r{router} r{other} {rng.below(delays)}ms\n") }
    }
  }

  for publisher in 0..publishers {
    text.add("advertise p{publisher} /\nitem p{publisher} /x\n")
    home = rng.below(routers)
    for router in 0..routers {
      if router == home or rng.chance(0.1) {
        text.add("link p{publisher} r{router} {rng.below(6)}ms\n")
      }
    }
  }

  text
}

// Each group is at the router that's given, and wants /x at 600ms. If it's retrying then, its first
// tries were lost on its own links.
pub fn wanting_at_once(groups: [(Int, Duration, Bool)]) -> Text {
  var text = ""
  for group, (router, delay, is_retrying) in groups {
    text.add("reader g{group} at r{router} count 3 delay {delay}\n")
    text.add(
      if is_retrying {
        "lose g{group} r{router} 100% until 1ms\nask g{group} /x retry 600ms\n"
      } else {
        "ask g{group} /x at 600ms\n"
      }
    )
  }

  text
}

pub fn without_delays(network: Str) -> Text {
  network.lines()
    .map(line => if line.starts_with("link ") { "{line.cut_last(' ').0} 0s\n" } else { "{line}\n" })
    .join("")
}

fn linked_routers(edit rng: random.Rng, most: Int) -> Tangle {
  text = "seed {rng.below(1000)}\npatience {1 + rng.below(60)}ms\n"
  var made = Tangle { text, routers: 1 + rng.below(most) }
  for router in 0..made.routers {
    made.text.add("router r{router}\n")
    for other in 0..router {
      if rng.chance(0.5) { made.add_link(edit rng, router, other) }
    }
  }

  made
}

fn pick(edit rng: random.Rng, words: [Text]) -> Text { words[rng.below(words.size)] }

fn Tangle.add_link(edit self, edit rng: random.Rng, a: Int, b: Int) {
  @links.push((a, b))
  @text.add("link r{a} r{b} {rng.below(12)}ms\n")
  if rng.chance(0.4) { @text.add("route r{a} {pick(edit rng, prefixes)} r{b}\n") }
  if rng.chance(0.4) { @text.add("route r{b} {pick(edit rng, prefixes)} r{a}\n") }
}

fn Tangle.add_source(edit self, edit rng: random.Rng, prefix: Str) {
  (name, router) = ("p{@sources.size}", rng.below(@routers))
  source = Source { router, prefix, item: pick(edit rng, items) }
  @text.add("publisher {name} takes {rng.below(30)}ms\nlink {name} r{router} 1ms\n")
  @text.add("advertise {name} {source.prefix}\nitem {name} {source.item} all of {source.item}\n")
  @sources.push(source)
}

// Returns the reader's number.
fn Tangle.add_reader(edit self, edit rng: random.Rng) -> Int {
  (reader, router) = (@readers.size, rng.below(@routers))
  @text.add("reader u{reader} at r{router}\n")
  @readers.push(router)
  reader
}

fn Tangle.add_ask(edit self, reader: Int, name: Str, timing: Str) {
  @text.add("ask u{reader} {name} {timing}\n")
  @asks.push((@readers[reader], name))
}

fn Tangle.add_fault(edit self, edit rng: random.Rng) {
  start = rng.below(60)
  window = "from {start}ms until {start + 1 + rng.below(60)}ms"
  asker = rng.below(@readers.size)
  ends = if rng.choice(@links) is some((a, b)) and rng.chance(0.8) {
    "r{a} r{b}"
  } else {
    "u{asker} r{@readers[asker]}"
  }

  fault = match rng.below(5) {
    0 => "crash r{rng.below(@routers)}"
    1 => "crash p{rng.below(@sources.size)}"
    2 => "cut {ends}"
    3 => "lose {ends} 50%"
    else => "slow {ends} {rng.below(100)}ms"
  }

  @text.add("{fault} {window}\n")
}
