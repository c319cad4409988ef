// Draws the paths by which answers reached readers, as a tree for each answer that was published.
import ./history { Event, EventId, Outcome }
import ./messages { Node }
import ./scenario { Scenario }

// A tree's root is a publisher's sending of an answer, and its other events are that answer's
// arrivals. An arrival that led to no reader is left out.
type Forest { roots: List<EventId> = [], children: Map<EventId, List<EventId>> = Map() }

// The next thing on a path. Readers end it, and a router has an arrival to go on from.
data Branch { text: Text, onward: EventId? }

// A line that's yet to be drawn, with what goes before it and before the lines below it.
data Row { lead: Text, indent: Text, branch: Branch }

pub fn draw(plan: Scenario, events: [Event], outcomes: [Outcome]) -> List<Text> {
  forest = trace_back(plan, events, outcomes)
  var lines = List<Text>(), rows = List<Row>()
  for root in reverse forest.roots.sorted() {
    Event { at, node, what, .. } = events[root]
    :sent(_, :answer(answer)) = what else panic("a root is the sending of an answer")
    content = if answer.content.is_empty() { "it" } else { "\"{answer.content}\"" }
    text = "{plan.label(node)} sent {content} at {at}"
    rows.push(Row { lead: "", indent: "", branch: Branch { text, onward: root } })
  }

  while rows.pop() is some(row) {
    var line = row.lead + row.branch.text, next = forest.branches(plan, events, row.branch)
    while next.size == 1 {
      line.add(" → {next[0].text}")
      next = forest.branches(plan, events, next[0])
    }

    lines.push(line)
    for index, branch in reverse next {
      (lead, indent) = if index == next.size - 1 { ("└→ ", "   ") } else { ("├→ ", "│  ") }
      rows.push(Row { lead: row.indent + lead, indent: row.indent + indent, branch })
    }
  }

  lines
}

fn trace_back(plan: Scenario, events: [Event], outcomes: [Outcome]) -> Forest {
  var forest = Forest {}, visited = Set<EventId>()
  for outcome in outcomes {
    :answered(last) = outcome.ending else continue
    var arrival = last
    while visited.add(arrival) {
      sending = events[arrival].cause else panic("what arrives was sent")
      if plan.member(events[sending].node).role is :publisher(_) {
        forest.roots.push(sending)
        forest.children[sending] = [arrival]
        break
      }

      parent = events[sending].cause else panic("a router sends only an answer that it received")
      forest.children.get_or_insert(parent, []).push(arrival)
      arrival = parent
    }
  }

  forest
}

// Where an answer went next: first to readers, grouped by when they got it, and then to routers.
fn Forest.branches(self, plan: Scenario, events: [Event], from: Branch) -> List<Branch> {
  parent = from.onward else return []
  var readers = Map<Duration, List<Node>>(), routers = List<Branch>()
  for arrival in @children[parent].sorted() {
    Event { at, node, .. } = events[arrival]
    if plan.member(node).role is :reader(_) {
      readers.get_or_insert(at, []).push(node)
    } else {
      routers.push(Branch { text: plan.label(node), onward: arrival })
    }
  }

  readers.map((at, nodes) => Branch { text: "{plan.labels(nodes)} at {at}", onward: none })
    + routers
}
