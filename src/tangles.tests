// Makes up small, tangled networks for tests. They have rings, bad routes and readers whose
// requests overlap, and only a few names, so that requests often meet.
import random

const prefixes: List<Text> = ["/", "/a", "/a/b", "/ab"]
const items: List<Text> = ["/a/b", "/a/bc", "/ab"]

pub data Source { router: Int, prefix: Text, item: Text }

// The scenario's text, and enough about it for a model to work from.
pub data Tangle {
  text: Text = "",
  links: List<(Int, Int)> = [],
  sources: List<Source> = [],
  asks: List<(Int, Text)> = [],  // The reader's router, and the name.
}

// With `is_troubled`, there are faults, and requests have little time.
pub fn tangle(edit rng: random.Rng, is_troubled: Bool) -> Tangle {
  var made = Tangle { text: "seed {rng.below(1000)}\npatience {1 + rng.below(60)}ms\n" }
  routers = 1 + rng.below(7)
  for router in 0..routers {
    made.text.add("router r{router}\n")
    for other in 0..router {
      if rng.chance(0.5) { made.add_link(edit rng, router, other) }
    }
  }

  for _ in 0..1 + rng.below(4) { made.add_source(edit rng, rng.below(routers)) }
  for index in 0..1 + rng.below(10) {
    (router, name) = (rng.below(routers), pick(edit rng, items))
    lifetime = if is_troubled { "{1 + rng.below(200)}ms" } else { "1h" }
    made.asks.push((router, name))
    made.text.add("reader u{index} at r{router}\n")
    made.text.add("ask u{index} {name} at {rng.below(40)}ms lifetime {lifetime}\n")
  }

  if is_troubled {
    for _ in 0..rng.below(5) { made.add_fault(edit rng, routers) }
  }

  made
}

fn pick(edit rng: random.Rng, words: [Text]) -> Text { words[rng.below(words.size)] }

fn Tangle.add_link(edit self, edit rng: random.Rng, a: Int, b: Int) {
  @links.push((a, b))
  @text.add("link r{a} r{b} {rng.below(12)}ms\n")
  if rng.chance(0.4) { @text.add("route r{a} {pick(edit rng, prefixes)} r{b}\n") }
  if rng.chance(0.4) { @text.add("route r{b} {pick(edit rng, prefixes)} r{a}\n") }
}

fn Tangle.add_source(edit self, edit rng: random.Rng, router: Int) {
  name = "p{@sources.size}"
  source = Source { router, prefix: pick(edit rng, prefixes), item: pick(edit rng, items) }
  @text.add("publisher {name} takes {rng.below(30)}ms\nlink {name} r{router} 1ms\n")
  @text.add("advertise {name} {source.prefix}\nitem {name} {source.item} all of {source.item}\n")
  @sources.push(source)
}

fn Tangle.add_fault(edit self, edit rng: random.Rng, routers: Int) {
  start = rng.below(60)
  window = "from {start}ms until {start + 1 + rng.below(60)}ms"
  asker = rng.below(@asks.size)
  ends = if rng.choice(@links) is some((a, b)) and rng.chance(0.8) {
    "r{a} r{b}"
  } else {
    "u{asker} r{@asks[asker].0}"
  }

  fault = match rng.below(5) {
    0 => "crash r{rng.below(routers)}"
    1 => "crash p{rng.below(@sources.size)}"
    2 => "cut {ends}"
    3 => "lose {ends} 50%"
    else => "slow {ends} {rng.below(100)}ms"
  }

  @text.add("{fault} {window}\n")
}
