// Slow, plain ways to work out what a run or its report should have. They may look like the code
// that they check, but are kept apart from it, so that one slip can't change both.
import ../history { EventId, History, Outcome }
import ../messages { Node, Request, Tag }
import ../names { Name }
import ../scenario { Scenario }
import ../wording { span }
import ./tangles { Tangle }

// Whether a publisher that's connected to the router has the item, and advertises a prefix of it.
pub fn can_be_had(network: Tangle, router: Int, name: Str) -> Bool {
  var connected = Set.of([router])
  for _ in network.links {
    for (a, b) in network.links {
      if connected.has(a) or connected.has(b) { connected.extend([a, b]) }
    }
  }

  network.sources.any(source => {
    matches = source.prefix == "/" or "{name}/".starts_with("{source.prefix}/")
    matches and source.item == name and connected.has(source.router)
  })
}

pub fn expect_what_can_be_had(network: Tangle, past: History) {
  for index, (router, name) in network.asks {
    ending = past.outcomes[index].ending
    if can_be_had(network, router, name) {
      expect ending is :answered(arrival)
        and past.events[arrival].what is :received(_, :answer(answer))
        and answer.content == "all of {name}"
    } else {
      expect ending is :refused(_, _)
    }
  }
}

// Each try goes round a loop for itself. So where routes are set by hand, retries for an item that
// can't be had may come faster than they're refused.
pub fn expect_retried_to_an_end(network: Tangle, past: History) {
  for index, (router, name) in network.asks {
    ending = past.outcomes[index].ending
    expect (ending is :answered(_)) == can_be_had(network, router, name)
    expect ending is not :expired or network.text.contains("\nroute ")
  }
}

// The least delay from each node to a publisher, if it's connected to one.
pub fn distances(plan: Scenario) -> Map<Node, Duration> {
  var found = Map<Node, Duration>()
  for index, member in plan.members {
    if member.role is :publisher(_) { found[Node(index)] = 0s }
  }

  for _ in plan.members {
    for (a, b), link in plan.links {
      for (from, to) in [(a, b), (b, a)] {
        delay = (found.get(from) else continue) + link.delay
        found[to] = min(found.get(to) else delay, delay)
      }
    }
  }

  found
}

// The arrival that a router's copy came from, if that's where this answer came from. It's the last
// answer that the router passed on, since nobody waits at a router while it has a fresh copy.
fn kept_arrival(past: History, arrival: EventId) -> EventId? {
  sending = past.events[arrival].cause else panic("it was sent")
  history.Event { node, name, cause, .. } = past.events[sending]
  if past.events[try cause].what is :received(_, :answer(_)) { return none }

  past.events[..sending].last_where(event => {
    (event.node, event.name) == (node, name)
      and event.what is :sent(_, :answer(_))
      and event.cause is some(prompt)
      and past.events[prompt].what is :received(_, :answer(_))
  })?.cause
}

// The way that an answer came, in the same form. A copy's readers all have its first and last
// times.
pub fn true_path(plan: Scenario, past: History, arrival: EventId) -> Text {
  var times: List<Duration> = [past.events[arrival].at]
  if kept_arrival(past, arrival) is some(kept) {
    for outcome in past.outcomes {
      if outcome.ending is :answered(other) and kept_arrival(past, other) == kept {
        times.push(past.events[other].at)
      }
    }
  }

  var path = "{plan.label(past.events[arrival].node)} {span(times)}", id = arrival
  while past.events[id].what is :received(from, :answer(_)) {
    if kept_arrival(past, id) is some(kept) {
      path = "{plan.label(from)} its {path}"
      id = kept
    } else {
      path = "{plan.label(from)} {path}"
      id = past.events[past.events[id].cause else panic("it was sent")].cause else break
    }
  }

  path
}

// The lines on combined requests, going only by the messages. A request was combined if a router
// got it in time, and neither refused it nor sent it on. It joined the last that the router sent.
pub fn true_combinations(plan: Scenario, past: History, name: Name) -> List<Text> {
  var last_sent = Map<Node, Tag>(), groups = Map<(Node, Tag), List<Outcome>>()
  for id, event in past.events {
    if event.name != name or plan.member(event.node).role is not :router { continue }
    if event.what is :sent(_, :request(request)) { last_sent[event.node] = request.tag }
    :received(_, :request(Request { tag, expires, .. })) = event.what else continue
    if expires <= event.at { continue }

    sent = past.events[id..].filter_map(later => {
      :sent(_, message) = later.what else return none
      if later.cause == id { message } else { none }
    })

    if sent.any(message => message.tags() == [tag]) { continue }
    behind = sent.first_where(message => message is :request(_))?.tags().first()
    (joiner, leader) = (past.outcome_of(tag), behind else last_sent[event.node])
    if joiner == past.outcome_of(leader) { continue }
    edit joiners = groups.get_or_insert((event.node, leader), [])
    joiners.push_unique(joiner)
  }

  groups.map((key, joiners) => {
    (router, readers) = (plan.label(key.0), joiners.map(joiner => joiner.ask.reader))
    first = past.events.first_where(event => {
      event.what is :sent(_, message) and message.tags() == [key.1]
    }) else panic("its reader sent it")

    noun = if first.at == past.outcome_of(key.1).ask.at { "request" } else { "retry" }
    request = "{plan.label(first.node)}'s {noun} of {first.at}"
    "at {router}, {readers.size} joined {request}: {plan.labels(readers)}"
  })
}
