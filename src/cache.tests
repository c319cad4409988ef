import random

fn named(word: Str) -> Name { Name { parts: [word] } }

// Keeps a copy whose content is its name, and returns the name that was evicted.
fn Cache.add(edit self, now: Duration, word: Str, stale_at: Duration) -> Text? {
  @keep(now, named(word), Cached { content: word, stale_at }).map(name => name.text())
}

test "a copy is stale from exactly its time, however it's been used" {
  var cache = Cache(1)
  _ = cache.add(0s, "x", 1s)
  expect cache.use(999999us, named("x")) == Cached { content: "x", stale_at: 1s }
  expect cache.use(1s, named("x")) is none
}

test "a full cache evicts the copy that it least recently kept or answered from" {
  var cache = Cache(2)
  expect cache.add(0s, "x", 9s) is none and cache.add(0s, "y", 9s) is none
  _ = cache.use(0s, named("x"))
  expect cache.add(0s, "z", 9s) == "/y"
  expect cache.add(0s, "y", 9s) == "/x"
}

test "a stale copy takes no room, even if it was used last" {
  var cache = Cache(2)
  _ = cache.add(0s, "x", 9s)
  _ = cache.add(0s, "y", 1s)
  expect cache.add(1s, "z", 9s) is none
  expect cache.use(1s, named("x")) is not none
}

test "a copy outlasts the deadline of an evicted one of the same name" {
  var cache = Cache(1)
  _ = cache.add(0s, "x", 2s)
  _ = cache.add(0s, "y", 9s)
  _ = cache.add(1s, "x", 3s)
  expect cache.add(2s, "z", 9s) == "/x"
}

test "a cache agrees with a plain list of the fresh copies, in order of use" (seed: Int) {
  var rng = random.new(seed), now = 0s
  capacity = 1 + rng.below(4)
  var cache = Cache(capacity), model = List<(Name, Cached)>()
  for step in 0..200 {
    now += 1ms * rng.below(3)
    model.retain(held => now < held.1.stale_at)
    name = named("n{rng.below(6)}")
    held = model.find_where(held => held.0 == name).map(index => model.remove(index))
    if rng.chance(0.02) {
      cache.wipe()
      model.clear()
    } else if rng.chance(0.5) {
      expect cache.use(now, name) == held?.1
      if held is some(used) { model.push(used) }
    } else {
      cached = Cached { content: "{step}", stale_at: now + 1ms * (1 + rng.below(20)) }
      evicted = if model.size == capacity { model.remove(0).0 } else { none }
      expect cache.keep(now, name, cached) == evicted
      model.push((name, cached))
    }

    expect cache.copies.size() <= capacity
  }
}
