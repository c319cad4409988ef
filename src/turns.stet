// The order in which a router's waiting requests are sent on.
//
// One that has begun to try directions goes on, or else a stream of newcomers would each try only
// the first. After it comes the one with the most time left, as the oldest might always be too
// close to expiring for an answer to get back. Of those that expire together, the first to arrive
// is first.
import ./messages { Tag }

// `arrival` counts the requests that waited before this one.
pub data Turn { tag: Tag, expires: Duration, arrival: Int }

// In each heap, the turns that have expired come last, where they hold nothing up.
pub type Turns { begun: Heap<Turn> = Heap(), others: Heap<Turn> = Heap() }
  claim is_heap(@begun.items(), is_before) and is_heap(@others.items(), is_before)

pub fn Turns.new() -> Turns { Turns {} }

pub spec fn Turns.has(self, turn: Turn) -> Bool {
  @begun.items().has(turn) or @others.items().has(turn)
}

pub fn Turns.add(edit self, turn: Turn, has_begun: Bool) {
  claim every other: Turn { @has(other) == (other == turn or (old self).has(other)) }

  if has_begun { @begun.push(turn, is_before) } else { @others.push(turn, is_before) }
}

// The first turn that hasn't expired.
pub fn Turns.first(self, now: Duration) -> Turn? {
  claim if result is some(turn) {
    now < turn.expires
  } else {
    every turn: Turn { not @has(turn) or turn.expires <= now }
  }

  proof heap_root_is_minimum(@begun.items(), is_before)
  proof heap_root_is_minimum(@others.items(), is_before)
  unexpired_top(@begun, now) else unexpired_top(@others, now)
}

pub fn Turns.drop_first(edit self, now: Duration) {
  claim every turn: Turn {
    @has(turn) or not (old self).has(turn) or (old self).first(now) == turn
  }

  if unexpired_top(@begun, now) is not none {
    @begun.pop(is_before)
  } else if unexpired_top(@others, now) is not none {
    @others.pop(is_before)
  }
}

fn unexpired_top(heap: Heap<Turn>, now: Duration) -> Turn? {
  turn = try heap.peek()
  if now < turn.expires { turn } else { none }
}

fn is_before(a: Turn, b: Turn) -> Bool {
  a.expires > b.expires or (a.expires == b.expires and a.arrival < b.arrival)
}
