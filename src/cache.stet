// The copies of answers that one router holds.
import lru
import ./messages { Tag }
import ./names { Name }

// How many copies a router may hold.
pub type Capacity = Int where it >= 1

// What a router keeps of an answer.
pub data Cached { content: Text, stale_at: Duration }

// What a router did with its cache, for whoever is watching.
pub type CacheNote = hit(Tag) | miss(Tag) | kept(until: Duration) | evicted(Name)

// When a copy that was kept goes stale.
data Deadline { at: Duration, name: Name }

pub type Cache {
  pub readonly capacity: Capacity,
  // Lru's own expiry isn't used, since it would let a stale copy take up room.
  copies: lru.Lru<Name, Cached>,
  // A deadline stays until it's due, even if its copy has been evicted.
  deadlines: Heap<Deadline> = Heap(),
}
  // It never holds more copies than it may.
  claim @copies.entries.size <= @capacity
  claim lru.is_well_formed(@copies) and lru.is_within_limits(@copies)
  claim @copies.max_entries == @capacity and @copies.max_weight == 0
  claim every entry in @copies.entries { lru.never_expires(entry) }
  claim is_heap(@deadlines.items(), is_sooner)
  claim every name: Name {
    if @held(name) is some(cached) {
      @deadlines.items().has(Deadline { at: cached.stale_at, name })
    }
  }

pub fn Cache.new(capacity: Capacity) -> Cache {
  claim result.capacity == capacity and every name: Name { result.held(name) is none }

  Cache { capacity, copies: lru.Lru.new(max_entries: capacity, max_weight: 0) }
}

// The copy for a name, whether or not it's fresh.
pub spec fn Cache.held(self, name: Name) -> Cached? { lru.value_of(@copies, name) }

pub spec fn Cache.is_fresh(self, now: Duration, name: Name) -> Bool {
  @held(name) is some(cached) and now < cached.stale_at
}

// The copy to answer a request from, if there's a fresh one. That counts as a use of it.
pub fn Cache.use(edit self, now: Duration, name: Name) -> Cached? {
  claim result == if (old self).is_fresh(now, name) { (old self).held(name) } else { none }
  claim @capacity == old @capacity and every other: Name { @held(other) == (old self).held(other) }

  cached = try @copies.get(name)
  if now < cached.stale_at { cached } else { none }
}

// Holds a copy in place of any other of that name. Returns the name that it evicted, if it had to.
pub fn Cache.keep(edit self, now: Duration, name: Name, cached: Cached) -> Name? {
  claim @capacity == old @capacity and @held(name) == cached

  // Every other copy stays as it was, unless it's stale or it's the one that was evicted.
  claim every other: Name {
    other == name
      or @held(other) == (old self).held(other)
      or @held(other) is none and (result == other or not (old self).is_fresh(now, other))
  }

  // It evicts only a fresh copy, and only if it's then full of fresh ones.
  claim if result is some(evicted) {
    (old self).is_fresh(now, evicted)
      and @held(evicted) is none
      and @copies.entries.size == @capacity
      and every other: Name {
        other == name or @held(other) is none or @is_fresh(now, other)
      }
  }

  @drop_stale(now)
  @copies.remove(name)
  evicted = if @copies.size() == @capacity { @copies.pop_oldest() } else { none }
  _ = @copies.put(name, cached, weight: 0)
  @deadlines.push(Deadline { at: cached.stale_at, name }, is_sooner)
  evicted.map(entry => entry.0)
}

pub fn Cache.wipe(edit self) {
  claim @capacity == old @capacity and every name: Name { @held(name) is none }

  @copies.clear()
  @deadlines.clear()
}

fn Cache.drop_stale(edit self, now: Duration) {
  claim @capacity == old @capacity
  claim every name: Name {
    @held(name) == if (old self).is_fresh(now, name) { (old self).held(name) } else { none }
  }

  while @deadlines.peek() is some(next) and next.at <= now {
    invariant every name: Name {
      @held(name) == (old self).held(name)
        or @held(name) is none and not (old self).is_fresh(now, name)
    }

    // The name may have a later copy by now.
    if @copies.peek_index(next.name) is some(index) and @copies.value(index).stale_at <= now {
      @copies.remove(next.name)
    }

    @deadlines.pop(is_sooner)
  }

  proof heap_root_is_minimum(@deadlines.items(), is_sooner)
}

fn is_sooner(a: Deadline, b: Deadline) -> Bool { a.at < b.at }
