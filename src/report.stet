// Says what became of the requests for each name.
import ./history { EventId, History, Outcome }
import ./messages { Node, Tag }
import ./names { Name }
import ./reasons { Reasons }
import ./return_paths
import ./scenario { AskId, Scenario }
import ./wording { span, try_text }

// The part of a history that's about one name.
data Topic { outcomes: List<Outcome> = [], events: List<EventId> = [] }

data Counts { hits: Int = 0, misses: Int = 0, evictions: Int = 0 }

pub fn write(plan: Scenario, past: History) -> Text {
  if past.outcomes.is_empty() { return "Nobody asked for anything.\n" }

  var topics = Map<Name, Topic>()
  for outcome in past.outcomes {
    topics.get_or_insert(outcome.ask.name, Topic {}).outcomes.push(outcome)
  }

  for id, event in past.events { topics[event.name].events.push(id) }

  why = Reasons(plan, past)
  var reports = topics.map((name, topic) => {
    "{name.text()}: {summary(plan, past, topic)}\n"
      + section("Return paths", return_paths.draw(plan, past.events, topic.events, topic.outcomes))
      + section("Combined", combined(plan, past, topic))
      + section("Unanswered", unanswered(plan, topic, why))
  })

  if not plan.caches.is_empty() { reports.push(cache_counts(plan, past)) }

  reports.join("\n")
}

fn section(title: Str, lines: [Text]) -> Text {
  if lines.is_empty() { return "" }
  "  {title}\n" + lines.map(line => "    {line}\n").join("")
}

fn summary(plan: Scenario, past: History, topic: Topic) -> Text {
  var heard = Map<Node, Int>()
  for id in topic.events {
    event = past.events[id]
    if event.what is :received(_, :request(_)) and plan.member(event.node).role is :publisher(_) {
      heard.increment(event.node)
    }
  }

  asked = topic.outcomes.size.with_noun("request", "requests")
  answered = topic.outcomes.count(outcome => outcome.ending is :answered(_))
  retries = topic.outcomes.sum(outcome => outcome.retries)
  retried: Text = if retries == 0 { "" } else { ", {retries.with_noun("retry", "retries")}" }
  loads = heard.map((node, count) => "{plan.label(node)} heard {count.with_commas()}")
  load: Text = if loads.is_empty() { "no publisher heard any" } else { loads.join(", ") }
  "{asked}, {answered.with_commas()} answered{retried}; {load}"
}

// A line for each try that other requests joined, at each router where they did. A request counts
// once on a line, though it may join with several tries, or again after the router has crashed.
fn combined(plan: Scenario, past: History, topic: Topic) -> List<Text> {
  var groups = Map<(Node, Tag), Set<AskId>>()
  for id in topic.events {
    event = past.events[id]
    :combined(tag, behind) = event.what else continue
    joiner = past.tries[tag].ask_id
    if joiner == past.tries[behind].ask_id { continue }

    _ = groups.get_or_insert((event.node, behind), Set()).add(joiner)
  }

  var lines = List<Text>()
  for (router, behind), joiners in groups {
    joined = "{joiners.size.with_commas()} joined {try_text(plan, past, behind)}"
    readers = joiners.map(joiner => past.outcome(joiner).ask.reader)
    lines.push("at {plan.label(router)}, {joined}: {plan.labels(readers)}")
  }

  lines
}

// Requests that ended in the same way, for the same reasons, are listed together.
fn unanswered(plan: Scenario, topic: Topic, why: Reasons) -> List<Text> {
  var groups = Map<(Text, List<Text>), List<(Node, Duration)>>()
  for outcome in topic.outcomes {
    (verb, at) = match outcome.ending {
      :answered(_) => continue
      :refused(refused_at, _) => ("refused", refused_at)
      :expired => ("expired", outcome.ask.expires)
    }

    groups.get_or_insert((verb, why.of(outcome)), []).push((outcome.ask.reader, at))
  }

  var lines = List<Text>()
  for (verb, causes), members in groups {
    readers = plan.labels(members.map(member => member.0))
    lines.push("{readers} {verb} {span(members.map(member => member.1))}")
    for cause in causes { lines.push("  {cause}") }
  }

  lines
}

// A line for each router that has a cache, in the order that the routers were declared.
fn cache_counts(plan: Scenario, past: History) -> Text {
  routers = plan.caches.keys().sorted_by(router => Int(router))
  var by_router = Map.of(routers, router => (router, Counts {}))
  for event in past.events {
    :cache(note) = event.what else continue
    edit counts = by_router[event.node]
    match note {
      :hit(_) => counts.hits += 1
      :miss(_) => counts.misses += 1
      :evicted(_) => counts.evictions += 1
      :kept(_) => {}
    }
  }

  var text = "Caches\n"
  for router, Counts { hits, misses, evictions } in by_router {
    text.add("  {plan.label(router)}: hits {hits.with_commas()}, misses {misses.with_commas()}, ")
    text.add("evictions {evictions.with_commas()}\n")
  }

  text
}
