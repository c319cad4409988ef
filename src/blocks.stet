// The refusals that hold for every request for a name at one router. A direction is blocked while
// its neighbor has refused everyone, or its publisher is known to lack the item.
import ./messages { Lack, Node, Refusal }
import ./routes { Direction }

// A neighbor's refusal, which holds until the request that it refused expires.
pub data DeadEnd { refusal: Refusal, until: Duration }

pub type Blocks {
  pub readonly dead_ends: Map<Node, DeadEnd> = Map(),
  pub readonly lacks: List<Lack> = [],
}
  // One request's loop never closes a direction to the others.
  claim every _, dead_end in @dead_ends { not dead_end.refusal.involves_loop }

pub fn Blocks.new() -> Blocks { Blocks {} }

// Why a direction is blocked, if it is.
pub fn Blocks.refusal(self, now: Duration, direction: Direction) -> Refusal? {
  if direction.publisher is some(publisher) and @is_lacking(now, publisher) {
    return Refusal { reason: :no_item, by: publisher, involves_loop: false }
  }

  dead_end = try @dead_ends.get(direction.neighbor)
  if now < dead_end.until { dead_end.refusal } else { none }
}

pub fn Blocks.has(self, now: Duration, direction: Direction) -> Bool {
  @refusal(now, direction) is not none
}

pub fn Blocks.is_lacking(self, now: Duration, publisher: Node) -> Bool {
  @lacks.any(lack => lack.publisher == publisher and now < lack.until)
}

// Blocks a neighbor, unless its refusal involved a loop, or it's blocked for longer already.
pub fn Blocks.add_refusal(edit self, neighbor: Node, refusal: Refusal, until: Duration) {
  if refusal.involves_loop { return }

  is_outlasted = @dead_ends.get(neighbor) is some(known) and known.until > until
  if not is_outlasted { @dead_ends[neighbor] = DeadEnd { refusal, until } }
}

// Takes in news of publishers that lack the item, and keeps the longest-lasting for each. Returns
// whether it named any publisher that wasn't known to lack it.
pub fn Blocks.add_lacks(edit self, now: Duration, lacks: [Lack]) -> Bool {
  claim result == (old self).is_news(now, lacks)
  claim every lack in @lacks { (old @lacks).has(lack) or lacks.has(lack) }
  claim every lack in lacks { @remembers(now, lack) }
  claim every lack in old @lacks { @remembers(now, lack) }

  news = lacks.filter(lack => now < lack.until and not covers(@lacks, lack))
  names_another = news.any(lack => not @is_lacking(now, lack.publisher))
  @lacks = @lacks.filter(lack => now < lack.until and not covers(news, lack)) + news
  names_another
}

// Whether one of these says the same as `lack`, for at least as long.
fn covers(known: [Lack], lack: Lack) -> Bool {
  known.any(other => other.publisher == lack.publisher and other.until >= lack.until)
}

// Whether any of these names a publisher that isn't known to lack the item.
pub spec fn Blocks.is_news(self, now: Duration, lacks: [Lack]) -> Bool {
  any lack in lacks {
    now < lack.until
      and every known in @lacks { known.publisher != lack.publisher or known.until <= now }
  }
}

pub spec fn Blocks.remembers(self, now: Duration, lack: Lack) -> Bool {
  lack.until <= now or any known in @lacks {
    known.publisher == lack.publisher and known.until >= lack.until
  }
}
