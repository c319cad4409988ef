// A router: its routes, and what's pending for each name. The rules are in pending.stet.
import ./messages { Node, Tag }
import ./names { Name }
import ./pending { Action, Input, Pending }
import ./routes { Routes }

pub type Router {
  node: Node,
  patience: Duration,
  routes: Routes,
  by_name: Map<Name, Pending> = Map(),
}

pub fn Router.new(node: Node, patience: Duration, take routes: Routes) -> Router {
  Router { node, patience, routes }
}

// The actions are all about the same name as the input.
pub fn Router.handle(edit self, now: Duration, name: Name, input: Input) -> List<Action> {
  // Nothing that's said about one name touches the waits for another.
  claim every other: Name {
    other == name or identical(@by_name.get(other), (old @by_name).get(other))
  }

  if not @by_name.has(name) {
    @by_name[name] = Pending(@node, @patience, @routes.directions(name))
  }

  actions = @by_name[name].handle(now, input)
  if @by_name[name].is_spent() { @by_name.swap_remove(name) }
  actions
}

// Forgets everything but the routes, and returns the requests that were waiting.
pub fn Router.crash(edit self) -> List<(Name, Tag)> {
  var forgotten = List<(Name, Tag)>()
  for name, entry in @by_name {
    for tag in entry.waiting_tags() { forgotten.push((name, tag)) }
  }

  @by_name.clear()
  forgotten
}
