// Reads a scenario. README.md describes its lines.
import ./cache { Capacity }
import ./fields { Problem, problem }
import ./messages { Node }
import ./scenario {
  Ask, Link, LinkFault, Member, Publisher, Role, Scenario, SetRoute, Window, link_key,
}

pub data Mistake { line: Int, message: Text }

table Keyword | usage: Str {
  seed        | "NUMBER"
  patience    | "TIME"
  router      | "NAME..."
  publisher   | "NAME [takes TIME]"
  reader      | "NAME at ROUTER [count NUMBER] [delay TIME]"
  link        | "NODE NODE TIME"
  advertise   | "PUBLISHER /PREFIX..."
  item        | "PUBLISHER /NAME [TEXT...]"
  route       | "ROUTER /PREFIX NEIGHBOR"
  cache       | "NUMBER ROUTER..."
  fresh       | "PUBLISHER /PREFIX TIME"
  ask         | "READER /NAME [at TIME] [every TIME] [lifetime TIME] [retry TIME]"
  crash       | "NODE [from TIME] [until TIME]"
  cut         | "NODE NODE [from TIME] [until TIME]"
  lose        | "NODE NODE PERCENT% [from TIME] [until TIME]"
  slow        | "NODE NODE TIME [from TIME] [until TIME]"
}

// Sums of Durations stop here, some 36,000 years on.
const end_of_time = Duration.from_ms(Int.max_value())

// Each name that's been declared stands for one node, or for several readers.
type Parser { built: Scenario = Scenario {}, declared: Map<Text, List<Node>> = Map() }

pub fn parse(text: Str) -> Scenario {
  var parser = Parser {}
  for index, line in text.lines() {
    parser.read(fields.split_line(line)) catch Problem { message } {
      fail Mistake { line: index + 1, message }
    }
  }

  parser.built
}

fn Parser.read(edit self, words: [Str]) {
  first = words.first() else return
  keyword = Keyword.from_name(first) else fail problem("a line can't begin with {first}")
  rest = words[1..]
  match (keyword, rest) {
    (:seed, [number]) => @built.seed = fields.number(number, least: 0)
    (:patience, [span]) => @built.patience = fields.positive_duration(span)
    (:router, [_, ..]) => for name in rest { _ = @declare(name, :router) }
    (:publisher, [name, ..]) => @add_publisher(name, rest[1..])
    (:reader, [name, "at", router, ..]) => @add_readers(name, router, rest[3..])
    (:link, [a, b, delay]) => @add_link(a, b, fields.duration(delay))
    (:advertise, [name, _, ..]) => for prefix in rest[1..] { @advertise(name, prefix) }
    (:item, [publisher, name, ..]) => @add_item(publisher, name, rest[2..].join(" "))
    (:route, [router, prefix, neighbor]) => @set_route(router, prefix, neighbor)
    (:cache, [number, _, ..]) => @add_caches(fields.number(number, least: 1), rest[1..])
    (:fresh, [publisher, prefix, span]) => @set_fresh_time(publisher, prefix, fields.duration(span))
    (:ask, [reader, name, ..]) => @add_asks(reader, name, rest[2..])
    (:crash, [node, ..]) => @add_outage(node, fields.window(rest[1..]))
    (:cut, [a, b, ..]) => @add_fault(a, b, :cut, rest[2..])
    (:lose, [a, b, share, ..]) => @add_fault(a, b, :lossy(fields.percent(share)), rest[3..])
    (:slow, [a, b, extra, ..]) => @add_fault(a, b, :slow(fields.duration(extra)), rest[3..])
    else => fail problem("expected {keyword.name} {keyword.usage}")
  }
}

fn Parser.declare(edit self, name: Str, role: Role, count: Int? = none) -> List<Node> {
  if name.contains("/") or name.contains("[") { fail problem("a node's name can't have / or [") }
  if @declared.has(name) { fail problem("{name} is declared twice") }

  var nodes = List<Node>()
  for index in 0..(count else 1) {
    nodes.push(Node(@built.members.size))
    @built.members.push(Member { name, number: count.map(_ => index + 1), role })
  }

  @declared[name] = nodes
  nodes
}

fn Parser.nodes(self, name: Str) -> [Node] {
  @declared.get(name) else fail problem("{name} hasn't been declared")
}

fn Parser.role(self, name: Str) -> read Role { @built.member(@nodes(name)[0]).role }

fn Parser.router(self, name: Str) -> Node {
  if @role(name) is not :router { fail problem("{name} isn't a router") }
  @nodes(name)[0]
}

fn Parser.router_or_publisher(self, name: Str) -> Node {
  if @role(name) is :reader(_) {
    fail problem("{name} is a reader, not a router or a publisher")
  }

  @nodes(name)[0]
}

fn Parser.publisher(self, name: Str) -> edit Publisher fails Problem {
  node = @nodes(name)[0]
  if edit @built.member(node).role is :publisher(publisher) { return publisher }
  fail problem("{name} isn't a publisher")
}

fn Parser.add_publisher(edit self, name: Str, words: [Str]) {
  options = fields.options(words, ["takes"])
  takes = fields.duration(options.get("takes") else "0s")
  _ = @declare(name, :publisher(Publisher { takes }))
}

fn Parser.add_readers(edit self, name: Str, router_name: Str, words: [Str]) {
  router = @router(router_name)
  options = fields.options(words, ["count", "delay"])
  count = options.get("count").map(word => fields.number(word, least: 1))
  delay = fields.duration(options.get("delay") else "1ms")
  for reader in @declare(name, :reader(router), count) {
    @built.links[link_key(reader, router)] = Link { delay }
  }
}

fn Parser.add_link(edit self, a: Str, b: Str, delay: Duration) {
  key = link_key(@router_or_publisher(a), @router_or_publisher(b))
  if a == b { fail problem("{a} can't be linked to itself") }
  if @role(a) is not :router and @role(b) is not :router {
    fail problem("one end of a link has to be a router")
  }

  if @built.links.has(key) { fail problem("{a} and {b} are linked already") }
  @built.links[key] = Link { delay }
}

fn Parser.advertise(edit self, publisher: Str, prefix: Str) {
  _ = @publisher(publisher).prefixes.add(fields.name(prefix))
}

fn Parser.add_item(edit self, publisher: Str, word: Str, content: Str) {
  name = fields.name(word)
  edit items = @publisher(publisher).items
  if items.has(name) { fail problem("{publisher} has {word} already") }
  items[name] = content
}

fn Parser.set_route(edit self, router_name: Str, prefix: Str, neighbor_name: Str) {
  router = @router(router_name)
  neighbor = @router_or_publisher(neighbor_name)
  if not @built.links.has(link_key(router, neighbor)) {
    fail problem("{router_name} and {neighbor_name} aren't linked")
  }

  @built.set_routes.push(SetRoute { router, prefix: fields.name(prefix), neighbor })
}

fn Parser.add_caches(edit self, capacity: Capacity, router_names: [Str]) {
  for name in router_names {
    router = @router(name)
    if @built.caches.has(router) { fail problem("{name} has a cache already") }
    @built.caches[router] = capacity
  }
}

fn Parser.set_fresh_time(edit self, publisher: Str, word: Str, span: Duration) {
  prefix = fields.name(word)
  edit times = @publisher(publisher).fresh_times
  if times.has(prefix) {
    fail problem("{publisher} has a fresh time for {word} already")
  }

  times[prefix] = span
}

fn Parser.add_asks(edit self, reader_name: Str, word: Str, words: [Str]) {
  if @role(reader_name) is not :reader(_) { fail problem("{reader_name} isn't a reader") }
  name = fields.name(word)
  options = fields.options(words, ["at", "every", "lifetime", "retry"])
  start = fields.duration(options.get("at") else "0s")
  gap = fields.duration(options.get("every") else "0s")
  lifetime = fields.positive_duration(options.get("lifetime") else "4s")
  retry = options.get("retry").map(span => fields.positive_duration(span))
  readers = copy @nodes(reader_name)
  for index, reader in readers {
    at = start + gap * index
    if at + lifetime == end_of_time {
      fail problem("the request would expire beyond the clock's range")
    }

    @built.asks.push(Ask { reader, name, at, expires: at + lifetime, retry })
  }
}

fn Parser.add_outage(edit self, name: Str, window: Window) {
  node = @router_or_publisher(name)
  @built.member(node).outages.push(window)
}

// If one end is a group of readers, each of their links has the fault.
fn Parser.add_fault(edit self, a: Str, b: Str, fault: LinkFault, words: [Str]) {
  window = fields.window(words)
  ends = copy @nodes(a)
  other_ends = copy @nodes(b)
  for end in ends {
    for other_end in other_ends {
      edit link =
        @built.links.get(link_key(end, other_end)) else fail problem("{a} and {b} aren't linked")
      link.faults.push((window, fault))
    }
  }
}
