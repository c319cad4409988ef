// A router: its routes, its cache, and what's pending for each name. The rules for what's pending
// are in pending.stet.
import ./cache { Cache, CacheNote, Cached, Capacity }
import ./messages { Answer, Node, Tag }
import ./names { Name }
import ./pending { Action, Input, Pending, answers }
import ./routes { Direction, Routes }

pub type Router {
  node: Node,
  patience: Duration,
  routes: Routes,
  cache: Cache?,
  by_name: Map<Name, Pending> = Map(),
}
  // Each name's record has that name's own directions.
  claim every name, entry in @by_name {
    (entry.router, entry.patience) == (@node, @patience)
      and @routes.has_directions(name, entry.waits.directions)
  }

// The actions are all about the same name as the input.
pub data Response { notes: List<CacheNote>, actions: List<Action> }

pub fn Router.new(
  node: Node,
  patience: Duration,
  take routes: Routes,
  capacity: Capacity? = none,
) -> Router {
  claim result.cache?.capacity == capacity and every name: Name { result.held(name) is none }

  Router { node, patience, routes, cache: capacity.map(most => Cache(most)) }
}

pub fn Router.handle(edit self, now: Duration, name: Name, input: Input) -> Response {
  // Nothing that's said about one name touches the waits for another.
  claim every other: Name {
    other == name or identical(@by_name.get(other), (old @by_name).get(other))
  }

  claim identical(self, Router { ..old self, by_name: @by_name, cache: @cache })

  // It does just what the name's record says, so all of Pending.handle's claims hold here too. The
  // record is kept until it's spent.
  claim if (old self).record(name)
      .after(now, input, (old self).copy_for(now, name, input)) returns (entry, actions) {
    identical(result.actions, actions)
      and if entry.is_spent() {
        not @by_name.has(name)
      } else {
        identical(@by_name.get(name), entry)
      }
  }

  // An answer is sent only when one has arrived for this name, to a neighbor that's waiting for it,
  // or else from a fresh copy for this name, to a neighbor that has just asked in good time.
  claim every action in result.actions {
    if action is :send(to, :answer(sent)) {
      match input {
        :message(_, :answer(arrived)) => (old @by_name).get(name) is some(entry)
          and entry.is_awaited_by(now, to)
          and (sent.content, sent.stale_at) == (arrived.content, arrived.stale_at)
        :message(from, :request(request)) => to == from
          and now < request.expires
          and now < sent.stale_at
          and (old self).held(name) == Cached { content: sent.content, stale_at: sent.stale_at }
        else => false
      }
    }
  }

  claim if input is :message(_, :answer(arrived)) and (old @by_name).get(name) is some(entry) {
    every neighbor: Node {
      if entry.is_awaited_by(now, neighbor) { answers(result.actions, neighbor, arrived.content) }
    }
  }

  // A copy is never changed, or filed under another name. It's just what arrived for its name, at a
  // time when that was fresh and somebody was waiting for it.
  claim every other: Name {
    if @held(other) is some(cached) and (old self).held(other) != cached {
      other == name and (old self).copy_to_keep(now, name, input) == cached
    }
  }

  // A router with a cache keeps every such answer, and its cache stays the size that it was.
  claim @cache?.capacity == (old @cache)?.capacity
  claim if @cache is not none and (old self).copy_to_keep(now, name, input) is some(cached) {
    @held(name) == cached
  }

  // A request goes only along a route whose prefix is whole parts of the name.
  claim every action in result.actions {
    if action is :send(to, :request(_)) {
      any direction: Direction { direction.neighbor == to and @routes.leads(name, direction) }
    }
  }

  if not @by_name.has(name) { @by_name[name] = @record(name) }

  (cached, notes) = consult(edit @cache, @by_name[name], now, name, input)

  // This shows the prover that the next line is the same call as the claim above makes.
  prove identical(@by_name[name], (old self).record(name))
  actions = @by_name[name].handle(now, input, cached)
  if @by_name[name].is_spent() { @by_name.swap_remove(name) }
  Response { notes, actions }
}

spec fn Router.held(self, name: Name) -> Cached? { @cache?.held(name) }

// The copy that should answer this input, if any should.
spec fn Router.copy_for(self, now: Duration, name: Name, input: Input) -> Cached? {
  :message(_, :request(request)) = input else return none
  cached = try @held(name)
  is_seen = @by_name.get(name) is some(entry) and entry.has_seen(request.tag)
  if now < cached.stale_at and now < request.expires and not is_seen { cached } else { none }
}

// The copy that this input should leave, if it should leave any.
spec fn Router.copy_to_keep(self, now: Duration, name: Name, input: Input) -> Cached? {
  :message(_, :answer(Answer { content, stale_at, .. })) = input else return none
  entry = try @by_name.get(name)
  is_awaited = any neighbor: Node { entry.is_awaited_by(now, neighbor) }
  if now < stale_at and is_awaited { Cached { content, stale_at } } else { none }
}

// Finds a copy for a new request, or keeps one of a fresh answer that somebody is waiting for.
fn consult(
  edit slot: Cache?,
  entry: Pending,
  now: Duration,
  name: Name,
  input: Input,
) -> (Cached?, List<CacheNote>) {
  edit cache = slot else return (none, [])
  match input {
    :message(_, :request(request)) if entry.is_new(now, request) => {
      cached = cache.use(now, name)
      (cached, [if cached is none { :miss(request.tag) } else { :hit(request.tag) }])
    }
    :message(_, :answer(Answer { content, stale_at, .. }))
        if now < stale_at and entry.is_awaited(now) => {
      var notes = List<CacheNote>()
      if cache.keep(now, name, Cached { content, stale_at }) is some(other) {
        notes.push(:evicted(other))
      }

      notes.push(:kept(stale_at))
      (none, notes)
    }
    else => (none, [])
  }
}

// What's pending for a name, which is nothing if it has no record yet.
fn Router.record(self, name: Name) -> Pending {
  @by_name.get(name) else Pending(@node, @patience, @routes.directions(name))
}

// The neighbors that have an unexpired request for a name.
pub fn Router.waiting_neighbors(self, now: Duration, name: Name) -> List<Node> {
  entry = @by_name.get(name) else return []
  entry.unexpired_tags(now).keys()
}

// Forgets everything but the routes, and returns the requests that were waiting.
pub fn Router.crash(edit self) -> List<(Name, Tag)> {
  claim @cache?.capacity == (old @cache)?.capacity
  claim @by_name.is_empty() and every name: Name { @held(name) is none }
  claim identical(self, Router { ..old self, by_name: @by_name, cache: @cache })
  claim every name, entry in old @by_name {
    every tag in entry.waiting_tags() { result.has((name, tag)) }
  }

  var forgotten = List<(Name, Tag)>()
  for name, entry in @by_name {
    for tag in entry.waiting_tags() { forgotten.push((name, tag)) }
  }

  @by_name.clear()
  if edit @cache is some(cache) { cache.wipe() }
  forgotten
}
