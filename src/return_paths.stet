// Draws the paths by which answers reached readers, as a tree for each answer that was published.
import ./history { Event, EventId, Outcome }
import ./messages { Node }
import ./scenario { Scenario }
import ./wording { span }

// A tree's root is a publisher's sending of an answer, and its other events are that answer's
// arrivals. An arrival that led to no reader is left out.
type Forest {
  roots: List<EventId> = [],
  children: Map<EventId, List<EventId>> = Map(),
  // For an arrival that a router kept, the arrivals of what it answered from that copy.
  from_copy: Map<EventId, List<EventId>> = Map(),
}

// The next thing on a path. Readers end it, and a router has an arrival to go on from.
data Branch { text: Text, onward: EventId? }

// A line that's yet to be drawn, with what goes before it and before the lines below it.
data Row { lead: Text, indent: Text, branch: Branch }

// `topic` is the events that are about the same name as the outcomes.
pub fn draw(plan: Scenario, events: [Event], topic: [EventId], outcomes: [Outcome]) -> List<Text> {
  forest = trace_back(plan, events, copies_used(events, topic), outcomes)
  var lines = List<Text>(), rows = List<Row>()
  for root in reverse forest.roots.sorted() {
    Event { at, node, what, .. } = events[root]
    :sent(_, :answer(answer)) = what else panic("a root is the sending of an answer")
    content = if answer.content.is_empty() { "it" } else { "\"{answer.content}\"" }
    text = "{plan.label(node)} sent {content} at {at}"
    rows.push(Row { lead: "", indent: "", branch: Branch { text, onward: root } })
  }

  while rows.pop() is some(row) {
    var line = row.lead + row.branch.text, next = forest.branches(plan, events, row.branch)
    while next.size == 1 {
      line.add(" → {next[0].text}")
      next = forest.branches(plan, events, next[0])
    }

    lines.push(line)
    for index, branch in reverse next {
      (lead, indent) = if index == next.size - 1 { ("└→ ", "   ") } else { ("├→ ", "│  ") }
      rows.push(Row { lead: row.indent + lead, indent: row.indent + indent, branch })
    }
  }

  lines
}

// For the arrival of each request that was answered from a copy, the arrival that had been kept.
fn copies_used(events: [Event], topic: [EventId]) -> Map<EventId, EventId> {
  var used = Map<EventId, EventId>(), last_kept = Map<Node, EventId>()
  for id in topic {
    Event { node, cause, what, .. } = events[id]
    :cache(note) = what else continue
    arrival = cause else panic("only a message prompts a note about a cache")
    match note {
      :kept(_) => last_kept[node] = arrival
      :hit(_) => used[arrival] = last_kept[node]
      :miss(_) | :evicted(_) => {}
    }
  }

  used
}

fn trace_back(
  plan: Scenario,
  events: [Event],
  copies: Map<EventId, EventId>,
  outcomes: [Outcome],
) -> Forest {
  var forest = Forest {}, visited = Set<EventId>()
  for outcome in outcomes {
    :answered(last) = outcome.ending else continue
    var arrival = last
    while visited.add(arrival) {
      sending = events[arrival].cause else panic("what arrives was sent")
      if plan.member(events[sending].node).role is :publisher(_) {
        forest.roots.push(sending)
        forest.children[sending] = [arrival]
        break
      }

      prompt = events[sending].cause else panic("only a message prompts a router to answer")
      if copies.get(prompt) is some(kept) {
        forest.from_copy.get_or_insert(kept, []).push(arrival)
        arrival = kept
      } else {
        forest.children.get_or_insert(prompt, []).push(arrival)
        arrival = prompt
      }
    }
  }

  forest
}

fn Forest.branches(self, plan: Scenario, events: [Event], from: Branch) -> List<Branch> {
  parent = from.onward else return []
  relayed_branches(plan, events, @children.get(parent) else [])
    + copy_branches(plan, events, @from_copy.get(parent) else [])
}

// Where an answer went next: first to readers, grouped by when they got it, and then to routers.
fn relayed_branches(plan: Scenario, events: [Event], arrivals: [EventId]) -> List<Branch> {
  var readers = Map<Duration, List<Node>>(), routers = List<Branch>()
  for arrival in arrivals.sorted() {
    Event { at, node, .. } = events[arrival]
    if plan.member(node).role is :reader(_) {
      readers.get_or_insert(at, []).push(node)
    } else {
      routers.push(Branch { text: plan.label(node), onward: arrival })
    }
  }

  readers.map((at, nodes) => Branch { text: "{plan.labels(nodes)} at {at}", onward: none })
    + routers
}

// Where answers from a copy went: first to all of the router's own readers, and then to routers.
fn copy_branches(plan: Scenario, events: [Event], arrivals: [EventId]) -> List<Branch> {
  var readers = List<Node>(), times = List<Duration>(), branches = List<Branch>()
  for arrival in arrivals.sorted() {
    Event { at, node, .. } = events[arrival]
    if plan.member(node).role is :reader(_) {
      readers.push(node)
      times.push(at)
    } else {
      branches.push(Branch { text: "its copy → {plan.label(node)}", onward: arrival })
    }
  }

  if not readers.is_empty() {
    text = "its copy → {plan.labels(readers)} {span(times)}"
    branches.insert(0, Branch { text, onward: none })
  }

  branches
}
