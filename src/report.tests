import random
import ./messages { Request }
import ./parser
import ./simulation
import ./tangles { lapsing_tangle, tangle }

const town = """
  router core east west hill
  link core east 10ms
  link core west 20ms
  link west hill 1ms
  publisher paper takes 30ms
  link paper core 5ms
  advertise paper /news
  item paper /news/today Rain
  reader ann at east delay 2ms
  reader fans at east count 200
  reader bo at hill
  """

// The report on the town, with these lines added.
fn report(lines: Str) -> Text {
  plan = parser.parse("{town}\n{lines}")
  write(plan, simulation.run(plan))
}

expect report("") == "Nobody asked for anything.\n"

test "an answer's paths branch where the requests met" {
  expect report("ask bo /news/today\nask ann /news/today\nask fans /news/today") == """
    /news/today: 202 requests, 202 answered; paper heard 1
      Return paths
        paper sent "Rain" at 46ms → core
        ├→ east
        │  ├→ fans[1-200] at 62ms
        │  └→ ann at 63ms
        └→ west → hill → bo at 73ms
      Combined
        at east, 200 joined fans[1]'s request of 0s: ann, fans[2-200]
        at core, 1 joined fans[1]'s request of 0s: bo

    """
}

test "each name has its own report, and each answer its own path" {
  expect report("item paper /news\nask ann /news/today\nask ann /news at 1s\nask ann /news") == """
    /news/today: 1 request, 1 answered; paper heard 1
      Return paths
        paper sent "Rain" at 47ms → core → east → ann at 64ms

    /news: 2 requests, 2 answered; paper heard 2
      Return paths
        paper sent it at 47ms → core → east → ann at 64ms
        paper sent it at 1.047s → core → east → ann at 1.064s

    """
}

// The return paths of /news/today, which stays fresh for a minute.
fn paths_with(lines: Str) -> List<Text> {
  text = report("fresh paper /news 1m\n{lines}")
  section_lines(text, Name { parts: ["news", "today"] }, "Return paths")
}

// The request from west reaches core first, but east is the first to get its answer.
test "a copy's branches come last: its own readers, and then routers in order of arrival" {
  expect paths_with("""
    cache 1 core
    reader cy at core count 3
    ask ann /news/today
    ask bo /news/today at 100ms
    ask fans /news/today at 115ms
    ask cy /news/today at 200ms every 100ms
    ask bo /news/today at 500ms
    """)
    == [
      "paper sent \"Rain\" at 47ms → core",
      "├→ east → ann at 64ms",
      "├→ its copy → cy[1-3] from 202ms to 402ms",
      "├→ its copy → east → fans[1-200] at 137ms",
      "├→ its copy → west → hill → bo at 144ms",
      "└→ its copy → west → hill → bo at 544ms",
    ]
}

test "a path runs through copies whose own arrivals reached no reader" {
  expect paths_with("""
    cache 1 core hill
    cut ann east from 10ms
    cut bo hill from 110ms until 200ms
    ask ann /news/today
    ask bo /news/today at 100ms lifetime 100ms
    ask bo /news/today at 300ms
    """)
    == ["paper sent \"Rain\" at 47ms → core → its copy → west → hill → its copy → bo at 302ms"]
}

// The answer to ann's second request settles her third too.
test "an answer from a copy that settled nothing is left out" {
  asks = "ask ann /news/today\nask ann /news/today at 100ms\nask ann /news/today at 101ms"
  expect paths_with("cache 1 east\n{asks}")
    == ["paper sent \"Rain\" at 47ms → core → east", "├→ ann at 64ms", "└→ its copy → ann at 104ms"]
}

test "readers are named in ranges" {
  nodes = [12, 7, 6, 5, 8, 8, 206].map(index => Node(index))
  expect parser.parse(town).labels(nodes) == "ann, fans[1-3,7], bo"
}

test "a crowd's loss is traced to the request that it joined" {
  expect report("cut core paper from 30ms\nask fans /news/today every 1ms lifetime 300ms") == """
    /news/today: 200 requests, 0 answered; paper heard 1
      Combined
        at east, 199 joined fans[1]'s request of 0s: fans[2-200]
      Unanswered
        fans[1] expired at 300ms
          the answer from paper to core was lost: the link was cut
        fans[2-199] expired from 301ms to 498ms
          it waited at east behind fans[1]'s request of 0s
        fans[200] expired at 499ms
          it waited at east behind fans[1]'s request of 0s
          the request from core to paper was lost: the link was cut

    """
}

// The last section of the report, on one line.
fn fate(lines: Str) -> Text {
  (_, rest) = report(lines).cut_text("Unanswered")
  (rest else "answered").words().list().join(" ")
}

test "each way to be refused is explained" {
  expect fate("ask ann /sport") == "ann refused at 4ms east has no route onward"
  expect fate("ask ann /news/no") == "ann refused at 34ms paper has no such item"
  mirror = "publisher mirror\nlink mirror east 1ms\nadvertise mirror /"
  expect fate("{mirror}\nask ann /news/no") == "ann refused at 36ms paper, mirror have no such item"
  ring =
    "link hill east 1ms\nroute east / core\nroute core / west\nroute west / hill\nroute hill / east"
  expect fate("{ring}\nask ann /x")
    == "ann refused at 68ms east had seen its tag before, and took it for a loop"
  expect fate("{ring}\nask ann /news/no")
    .ends_with("paper has no such item, and another direction took it for a loop")
}

test "each way to expire is explained" {
  (fault, reason) = each(
    ("lose ann east 100%", "the request from the reader to east was lost: the link dropped it"),
    ("crash core", "the request from east to core was lost: the receiver was down"),
    ("crash paper from 20ms", "paper crashed, and forgot it"),
    ("slow core paper 100ms", "the request reached paper too late"),
    ("slow core paper 60ms", "paper had the answer ready too late"),
    ("slow core east 60ms from 20ms", "the answer reached east too late"),
  )
  expect fate("{fault}\nask ann /news/today lifetime 100ms") == "ann expired at 100ms {reason}"
}

// The answer is lost, so east tries the other way to core. The request never passes a router twice.
test "a request that reaches a router by a second way isn't said to have looped" {
  expect fate("link east west 15ms\ncut core east from 20ms\nask ann /news/today")
    == "ann expired at 4s the answer from core to east was lost: the link was cut "
      + "core had seen its tag before, and took it for a loop"
}

test "a fault that begins after a request has expired isn't its reason" {
  (faults, reason) = each(
    ("crash paper from 40ms", "paper still had no answer when it expired"),
    (
      "slow core paper 10s\ncut core paper from 9s",
      "the request would have reached paper too late",
    ),
  )
  expect fate("{faults}\nask ann /news/today lifetime 20ms") == "ann expired at 20ms {reason}"
}

// The lines of one section of the report on a name, without the section's indent.
fn section_lines(text: Str, name: Name, title: Str) -> List<Text> {
  var lines = List<Text>(), is_in_topic = false, is_in_section = false
  for line in text.lines() {
    if line.strip_prefix("    ") is some(content) {
      if is_in_topic and is_in_section { lines.push(content) }
    } else if line.starts_with("/") {
      is_in_topic = line.starts_with("{name.text()}: ")
    } else {
      is_in_section = line == "  {title}"
    }
  }

  lines
}

// Reads the trees of return paths back, as a line such as "p0 r2 r1 u3 at 9ms" for each reader.
fn drawn_paths(lines: [Text]) -> Set<Text> {
  var paths = Set<Text>(), trunks = List<Text>()
  for line in lines {
    // Each level is indented by three characters, the last two of which are the arrow and a space.
    lead = if line.cut_text("├→ ").1 is none { line.cut_text("└→ ") } else { line.cut_text("├→ ") }
    trunks.truncate(if lead.1 is none { 0 } else { lead.0.char_count() / 3 + 1 })
    var path: Text = trunks.last() else ""
    for hop in (lead.1 else line).split_text(" → ") {
      if hop.starts_with("u") and hop.cut_text(" at ") is (readers, some(time)) {
        for reader in readers.split_text(", ") { _ = paths.add("{path}{reader} at {time}") }
      } else {
        path.add("{hop.cut(' ').0} ")
      }
    }

    trunks.push(path)
  }

  paths
}

// The way that an answer came, in the same form.
fn true_path(plan: Scenario, past: History, arrival: EventId) -> Text {
  last = past.events[arrival]
  var path = "{plan.label(last.node)} at {last.at}", id = arrival
  while past.events[id].what is :received(from, :answer(_)) {
    path = "{plan.label(from)} {path}"
    id = past.events[past.events[id].cause else panic("it was sent")].cause else break
  }

  path
}

// Reads back who is listed as unanswered with at least one reason, as in "u3 expired".
fn explained(lines: [Text]) -> Set<Text> {
  var found = Set<Text>()
  for index, line in lines {
    if line.starts_with(" ") { continue }
    expect lines.get(index + 1) is some(reason) and reason.starts_with("  ")
    verb = if line.contains(" refused ") { "refused" } else { "expired" }
    for reader in line.cut_text(" {verb} ").0.split_text(", ") { _ = found.add("{reader} {verb}") }
  }

  found
}

test "whatever fails, the report shows each request's true path, or a reason" (seed: Int) {
  var rng = random.new(seed)
  for network in [tangle(edit rng, is_troubled: true), lapsing_tangle(edit rng)] {
    plan = parser.parse(network.text)
    past = simulation.run(plan)
    text = write(plan, past)
    for name, outcomes in past.outcomes.group_by(outcome => outcome.ask.name) {
      var paths = Set<Text>(), unanswered = Set<Text>()
      for Outcome { ask, ending, .. } in outcomes {
        _ = match ending {
          :answered(arrival) => paths.add(true_path(plan, past, arrival))
          :refused(_, _) => unanswered.add("{plan.label(ask.reader)} refused")
          :expired => unanswered.add("{plan.label(ask.reader)} expired")
        }
      }

      expect drawn_paths(section_lines(text, name, "Return paths")) == paths
      expect explained(section_lines(text, name, "Unanswered")) == unanswered
      expect paths.all(path => path.starts_with("p"))
    }
  }
}

// The lines on combined requests, going only by the messages. A request was combined if a router
// got it in time, and neither refused it nor sent it on. It joined the last that the router sent.
fn true_combinations(plan: Scenario, past: History, name: Name) -> List<Text> {
  asks = Map.of(past.outcomes, outcome => (outcome.tag, outcome.ask))
  var last_sent = Map<Node, Tag>(), groups = Map<(Node, Tag), List<Node>>()
  for id, event in past.events {
    if event.name != name or plan.member(event.node).role is not :router { continue }
    if event.what is :sent(_, :request(request)) { last_sent[event.node] = request.tag }
    :received(_, :request(Request { tag, expires, .. })) = event.what else continue
    if expires <= event.at { continue }

    sent = past.events[id..].filter_map(later => {
      :sent(_, message) = later.what else return none
      if later.cause == id { message } else { none }
    })

    if sent.any(message => message.tags() == [tag]) { continue }
    behind = sent.first_where(message => message is :request(_))?.tags().first()
    groups.get_or_insert((event.node, behind else last_sent[event.node]), []).push(asks[tag].reader)
  }

  groups.map((key, readers) => {
    (router, leader) = (plan.label(key.0), asks[key.1])
    request = "{plan.label(leader.reader)}'s request of {leader.at}"
    "at {router}, {readers.size} joined {request}: {plan.labels(readers)}"
  })
}

test "whatever fails, the report lists just the requests that were combined" (seed: Int) {
  var rng = random.new(seed)
  for network in [tangle(edit rng, is_troubled: true), lapsing_tangle(edit rng)] {
    plan = parser.parse(network.text)
    past = simulation.run(plan)
    text = write(plan, past)
    for name in Set.of(past.outcomes.map(outcome => outcome.ask.name)) {
      expect section_lines(text, name, "Combined") == true_combinations(plan, past, name)
    }
  }
}
