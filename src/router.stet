// A router: its routes, and what's pending for each name. The rules are in pending.stet.
import ./messages { Node, Tag }
import ./names { Name }
import ./pending { Action, Input, Pending, answers }
import ./routes { Direction, Routes }

pub type Router {
  node: Node,
  patience: Duration,
  routes: Routes,
  by_name: Map<Name, Pending> = Map(),
}
  // Each name's record has that name's own directions.
  claim every name, entry in @by_name {
    (entry.router, entry.patience) == (@node, @patience)
      and @routes.has_directions(name, entry.directions)
  }

pub fn Router.new(node: Node, patience: Duration, take routes: Routes) -> Router {
  Router { node, patience, routes }
}

// The actions are all about the same name as the input.
pub fn Router.handle(edit self, now: Duration, name: Name, input: Input) -> List<Action> {
  // Nothing that's said about one name touches the waits for another.
  claim every other: Name {
    other == name or identical(@by_name.get(other), (old @by_name).get(other))
  }

  claim identical(self, Router { ..old self, by_name: @by_name })

  // It does just what the name's record says, so all of Pending.handle's claims hold here too. The
  // record is kept until it's spent.
  claim if (old self).record(name).after(now, input, none) returns (entry, actions) {
    identical(result, actions)
      and if entry.is_spent() {
        not @by_name.has(name)
      } else {
        identical(@by_name.get(name), entry)
      }
  }

  // An answer is sent only when one has arrived for this name, to a neighbor that's waiting for it.
  claim every action in result {
    if action is :send(to, :answer(sent)) {
      input is :message(_, :answer(arrived))
        and (sent.content, sent.stale_at) == (arrived.content, arrived.stale_at)
        and (old @by_name).get(name) is some(entry)
        and entry.is_awaited_by(now, to)
    }
  }

  claim if input is :message(_, :answer(arrived)) and (old @by_name).get(name) is some(entry) {
    every neighbor: Node {
      if entry.is_awaited_by(now, neighbor) { answers(result, neighbor, arrived.content) }
    }
  }

  // A request goes only along a route whose prefix is whole parts of the name.
  claim every action in result {
    if action is :send(to, :request(_)) {
      any direction: Direction { direction.neighbor == to and @routes.leads(name, direction) }
    }
  }

  if not @by_name.has(name) { @by_name[name] = @record(name) }

  actions = @by_name[name].handle(now, input)
  if @by_name[name].is_spent() { @by_name.swap_remove(name) }
  actions
}

// What's pending for a name, which is nothing if it has no record yet.
fn Router.record(self, name: Name) -> Pending {
  @by_name.get(name) else Pending(@node, @patience, @routes.directions(name))
}

// Forgets everything but the routes, and returns the requests that were waiting.
pub fn Router.crash(edit self) -> List<(Name, Tag)> {
  claim @by_name.is_empty() and identical(self, Router { ..old self, by_name: @by_name })
  claim every name, entry in old @by_name {
    every tag in entry.waiting_tags() { result.has((name, tag)) }
  }

  var forgotten = List<(Name, Tag)>()
  for name, entry in @by_name {
    for tag in entry.waiting_tags() { forgotten.push((name, tag)) }
  }

  @by_name.clear()
  forgotten
}
