// Says what became of the requests for each name.
import ./history { EventId, History, Outcome }
import ./messages { Node }
import ./names { Name }
import ./return_paths
import ./scenario { Scenario }

// The part of a history that's about one name.
data Topic { outcomes: List<Outcome> = [], events: List<EventId> = [] }

pub fn write(plan: Scenario, past: History) -> Text {
  if past.outcomes.is_empty() { return "Nobody asked for anything.\n" }

  var topics = Map<Name, Topic>()
  for outcome in past.outcomes {
    topics.get_or_insert(outcome.ask.name, Topic {}).outcomes.push(outcome)
  }

  for id, event in past.events { topics[event.name].events.push(id) }

  topics
    .map((name, topic) => {
      "{name.text()}: {summary(plan, past, topic)}\n"
        + section("Return paths", return_paths.draw(plan, past.events, topic.outcomes))
    })
    .join("\n")
}

fn section(title: Str, lines: [Text]) -> Text {
  if lines.is_empty() { return "" }
  "  {title}\n" + lines.map(line => "    {line}\n").join("")
}

fn summary(plan: Scenario, past: History, topic: Topic) -> Text {
  var heard = Map<Node, Int>()
  for id in topic.events {
    event = past.events[id]
    if event.what is :received(_, :request(_)) and plan.member(event.node).role is :publisher(_) {
      heard.increment(event.node)
    }
  }

  asked = topic.outcomes.size.with_noun("request", "requests")
  answered = topic.outcomes.count(outcome => outcome.ending is :answered(_))
  loads = heard.map((node, count) => "{plan.label(node)} heard {count.with_commas()}")
  load: Text = if loads.is_empty() { "no publisher heard any" } else { loads.join(", ") }
  "{asked}, {answered.with_commas()} answered; {load}"
}
