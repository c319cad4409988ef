// The copies of answers that one router holds.
import lru
import ./messages { Tag }
import ./names { Name }

// How many copies a router may hold.
pub type Capacity = Int where it >= 1

// What a router keeps of an answer.
pub data Cached { content: Text, stale_at: Duration }

// What a router did with its cache, for whoever is watching.
pub type CacheNote = hit(Tag) | miss(Tag) | kept(until: Duration) | evicted(Name)

// When a copy that was kept goes stale.
data Deadline { at: Duration, name: Name }

pub type Cache {
  pub readonly capacity: Capacity,
  // Lru's own expiry isn't used, since it would let a stale copy take up room.
  copies: lru.Lru<Name, Cached>,
  // A deadline stays until it's due, even if its copy has been evicted.
  deadlines: Heap<Deadline> = Heap(),
}

pub fn Cache.new(capacity: Capacity) -> Cache {
  Cache { capacity, copies: lru.Lru.new(max_entries: capacity, max_weight: 0) }
}

// The copy for a name, whether or not it's fresh.
pub spec fn Cache.held(self, name: Name) -> Cached? { lru.value_of(@copies, name) }

// The copy to answer a request from, if there's a fresh one. That counts as a use of it.
pub fn Cache.use(edit self, now: Duration, name: Name) -> Cached? {
  cached = try @copies.get(name)
  if now < cached.stale_at { cached } else { none }
}

// Holds a copy in place of any other of that name. Returns the name that it evicted, if it had to.
pub fn Cache.keep(edit self, now: Duration, name: Name, cached: Cached) -> Name? {
  @drop_stale(now)
  @copies.remove(name)
  evicted = if @copies.size() == @capacity { @copies.pop_oldest() } else { none }
  _ = @copies.put(name, cached, weight: 0)
  @deadlines.push(Deadline { at: cached.stale_at, name }, is_sooner)
  evicted.map(entry => entry.0)
}

pub fn Cache.wipe(edit self) {
  @copies.clear()
  @deadlines.clear()
}

fn Cache.drop_stale(edit self, now: Duration) {
  while @deadlines.peek() is some(next) and next.at <= now {
    // The name may have a later copy by now.
    if @copies.peek_index(next.name) is some(index) and @copies.value(index).stale_at <= now {
      @copies.remove(next.name)
    }

    @deadlines.pop(is_sooner)
  }
}

fn is_sooner(a: Deadline, b: Deadline) -> Bool { a.at < b.at }
