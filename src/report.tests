import random
import ./parser
import ./simulation
import ./testing/models { true_combinations, true_path }
import ./testing/networks { chain, town }
import ./testing/printed { drawn_paths, explained, section_lines }
import ./testing/runs { fate, report, report_on }
import ./testing/tangles { forgetful_tangle, troubled_tangles }

expect report("") == "Nobody asked for anything.\n"

test "an answer's paths branch where the requests met" {
  expect report("ask bo /news/today\nask amy /news/today\nask fans /news/today") == """
    /news/today: 202 requests, 202 answered; paper heard 1
      Return paths
        paper sent "Rain" at 46ms → core
        ├→ east
        │  ├→ fans[1-200] at 62ms
        │  └→ amy at 63ms
        └→ west → hill → bo at 73ms
      Combined
        at east, 200 joined fans[1]'s request of 0s: amy, fans[2-200]
        at core, 1 joined fans[1]'s request of 0s: bo

    """
}

test "each name has its own report, and each answer its own path" {
  expect report("item paper /news\nask amy /news/today\nask amy /news at 1s\nask amy /news") == """
    /news/today: 1 request, 1 answered; paper heard 1
      Return paths
        paper sent "Rain" at 47ms → core → east → amy at 64ms

    /news: 2 requests, 2 answered; paper heard 2
      Return paths
        paper sent it at 47ms → core → east → amy at 64ms
        paper sent it at 1.047s → core → east → amy at 1.064s

    """
}

// The return paths of /news/today, which stays fresh for a minute.
fn paths_with(lines: Str) -> List<Text> {
  text = report("fresh paper /news 1m\n{lines}")
  section_lines(text, Name { parts: ["news", "today"] }, "Return paths")
}

// The request from west reaches core first, but east is the first to get its answer.
test "a copy's branches come last: its own readers, and then routers in order of arrival" {
  expect paths_with("""
    cache 1 core
    reader cy at core count 3
    ask amy /news/today
    ask bo /news/today at 100ms
    ask fans /news/today at 115ms
    ask cy /news/today at 200ms every 100ms
    ask bo /news/today at 500ms
    """)
    == [
      "paper sent \"Rain\" at 47ms → core",
      "├→ east → amy at 64ms",
      "├→ its copy → cy[1-3] from 202ms to 402ms",
      "├→ its copy → east → fans[1-200] at 137ms",
      "├→ its copy → west → hill → bo at 144ms",
      "└→ its copy → west → hill → bo at 544ms",
    ]
}

test "a path runs through copies whose own arrivals reached no reader" {
  expect paths_with("""
    cache 1 core hill
    cut amy east from 10ms
    cut bo hill from 110ms until 200ms
    ask amy /news/today
    ask bo /news/today at 100ms lifetime 100ms
    ask bo /news/today at 300ms
    """)
    == ["paper sent \"Rain\" at 47ms → core → its copy → west → hill → its copy → bo at 302ms"]
}

// The answer to amy's second request settles her third too.
test "an answer from a copy that settled nothing is left out" {
  asks = "ask amy /news/today\nask amy /news/today at 100ms\nask amy /news/today at 101ms"
  expect paths_with("cache 1 east\n{asks}")
    == ["paper sent \"Rain\" at 47ms → core → east", "├→ amy at 64ms", "└→ its copy → amy at 104ms"]
}

test "readers are named in ranges" {
  nodes = [13, 8, 7, 6, 9, 9, 307].map(index => Node(index))
  expect parser.parse(town).labels(nodes) == "amy, fans[1-3,7], bo"
}

test "a crowd's loss is traced to the request that it joined" {
  expect report("cut core paper from 30ms\nask fans /news/today every 1ms lifetime 300ms") == """
    /news/today: 200 requests, 0 answered; paper heard 1
      Combined
        at east, 199 joined fans[1]'s request of 0s: fans[2-200]
      Unanswered
        fans[1] expired at 300ms
          the answer from paper to core was lost: the link was cut
        fans[2-199] expired from 301ms to 498ms
          it waited at east behind fans[1]'s request of 0s
        fans[200] expired at 499ms
          it waited at east behind fans[1]'s request of 0s
          the request from core to paper was lost: the link was cut

    """
}

test "each way to be refused is explained" {
  expect fate("ask amy /sport") == "amy refused at 4ms east has no route onward"
  expect fate("ask amy /news/no") == "amy refused at 34ms paper has no such item"
  mirror = "publisher mirror\nlink mirror east 1ms\nadvertise mirror /"
  expect fate("{mirror}\nask amy /news/no") == "amy refused at 36ms paper, mirror have no such item"
  ring =
    "link hill east 1ms\nroute east / core\nroute core / west\nroute west / hill\nroute hill / east"
  expect fate("{ring}\nask amy /x")
    == "amy refused at 68ms east had seen its tag before, and took it for a loop"
  expect fate("{ring}\nask amy /news/no")
    .ends_with("paper has no such item, and another direction took it for a loop")
}

test "each way to expire is explained" {
  (fault, reason) = each(
    ("lose amy east 100%", "the request from the reader to east was lost: the link dropped it"),
    ("crash core", "the request from east to core was lost: the receiver was down"),
    ("crash paper from 20ms", "paper crashed, and forgot it"),
    ("slow core paper 100ms", "the request reached paper too late"),
    ("slow core paper 60ms", "paper had the answer ready too late"),
    ("slow core east 60ms from 20ms", "the answer reached east too late"),
  )
  expect fate("{fault}\nask amy /news/today lifetime 100ms") == "amy expired at 100ms {reason}"
}

// The answer is lost, so east tries the other way to core. The request never passes a router twice.
test "a request that reaches a router by a second way isn't said to have looped" {
  expect fate("link east west 15ms\ncut core east from 20ms\nask amy /news/today")
    == "amy expired at 4s the answer from core to east was lost: the link was cut "
      + "core had seen its tag before, and took it for a loop"
}

test "a fault that begins after a request has expired isn't its reason" {
  (faults, reason) = each(
    ("crash paper from 40ms", "paper still had no answer when it expired"),
    (
      "slow core paper 10s\ncut core paper from 9s",
      "the request would have reached paper too late",
    ),
  )
  expect fate("{faults}\nask amy /news/today lifetime 20ms") == "amy expired at 20ms {reason}"
}

test "whatever fails, the report shows each request's true path, or a reason" (seed: Int) {
  var rng = random.new(seed)
  for network in troubled_tangles(edit rng) {
    plan = parser.parse(network.text)
    past = simulation.run(plan)
    text = write(plan, past)
    for name, outcomes in past.outcomes.group_by(outcome => outcome.ask.name) {
      var paths = Set<Text>(), unanswered = Set<Text>()
      for Outcome { ask, ending, .. } in outcomes {
        _ = match ending {
          :answered(arrival) => paths.add(true_path(plan, past, arrival))
          :refused(_, _) => unanswered.add("{plan.label(ask.reader)} refused")
          :expired => unanswered.add("{plan.label(ask.reader)} expired")
        }
      }

      expect drawn_paths(section_lines(text, name, "Return paths")) == paths
      expect explained(section_lines(text, name, "Unanswered")) == unanswered
      expect paths.all(path => path.starts_with("p"))
    }
  }
}

test "whatever fails, the report lists just the requests that were combined" (seed: Int) {
  var rng = random.new(seed)
  for network in troubled_tangles(edit rng) {
    plan = parser.parse(network.text)
    past = simulation.run(plan)
    text = write(plan, past)
    for name in Set.of(past.outcomes.map(outcome => outcome.ask.name)) {
      expect section_lines(text, name, "Combined") == true_combinations(plan, past, name)
    }
  }
}

// Each reader here makes one request, so a line has to count just the readers that it names.
test "no line of Combined counts a request twice, or as joining itself" (seed: Int) {
  var rng = random.new(seed)
  for _ in 0..5 {
    network = forgetful_tangle(edit rng)
    for text in [network.text, network.with_retries(edit rng, least: 20).text] {
      for line in section_lines(report_on(text), Name { parts: ["a"] }, "Combined") {
        ["at", _, count, "joined", leader, ..] = line.words().list() else panic("it's misworded")
        joiners = (line.cut_text(": ").1 else panic("it names nobody")).split_text(", ").list()
        expect count.to_int() == Set.of(joiners).size
        expect joiners.all(joiner => "{joiner}'s" != leader)
      }
    }
  }
}

expect report("cache 1 core") == "Nobody asked for anything.\n"

test "a cache's counts have commas" {
  crowd = "reader crowd at core count 1200\nask crowd /news/today at 100ms"
  expect report("cache 1 core\nfresh paper / 1s\nask amy /news/today\n{crowd}")
    .ends_with("\n\nCaches\n  core: hits 1,200, misses 1, evictions 0\n")
}

test "an expired request is listed once, with the reasons of all its tries" {
  text = report_on("""
    {chain}
    reader ann at a
    crash b until 700ms
    cut b paper
    ask ann /news/today retry 600ms lifetime 1.8s
    """)

  expect text == """
    /news/today: 1 request, 0 answered, 2 retries; no publisher heard any
      Unanswered
        ann expired at 1.8s
          the request from a to b was lost: the receiver was down
          the request from b to paper was lost: the link was cut

    """
}

test "a request that joins a retry is said to have" {
  text = report_on("""
    router a b
    publisher paper takes 700ms
    link a b 5ms
    link b paper 5ms
    advertise paper /news
    item paper /news/today Rain
    reader ann at a
    reader bob at a
    ask ann /news/today retry 600ms
    ask bob /news/today at 650ms
    """)

  expect text == """
    /news/today: 2 requests, 2 answered, 1 retry; paper heard 2
      Return paths
        paper sent "Rain" at 711ms → b → a → ann, bob at 722ms
      Combined
        at a, 1 joined ann's retry of 600ms: bob

    """
}

test "a refused request gives just that refusal" {
  text = report_on("""
    {chain}
    reader ann at a
    cut a b until 100ms
    ask ann /news/never retry 600ms
    """)

  expect text == """
    /news/never: 1 request, 0 answered, 1 retry; paper heard 1
      Unanswered
        ann refused at 622ms
          paper has no such item

    """
}

// Every retry before 500ms waits at east, behind the first request.
test "a request is combined once, however many of its tries joined, and never with itself" {
  expect report("cut east core until 100ms\nask fans /news/today retry 110ms") == """
    /news/today: 200 requests, 200 answered, 1,000 retries; paper heard 1
      Return paths
        paper sent "Rain" at 546ms → core → east → fans[1-200] at 562ms
      Combined
        at east, 199 joined fans[1]'s request of 0s: fans[2-200]
        at east, 199 joined fans[2]'s request of 0s: fans[1,3-200]

    """
}

// Core forgets both tags, and after the timeouts they come to it again by other ways.
test "a request that joins again after a crash is counted once" {
  text = report_on("""
    router core east west north south
    link east core 1ms
    link west core 2ms
    link east north 5ms
    link north core 4ms
    link west south 5ms
    link south core 5ms
    publisher paper takes 30ms
    link paper core 1ms
    advertise paper /
    item paper /x
    reader ann at east
    reader bo at west
    crash core from 10ms until 20ms
    ask ann /x
    ask bo /x
    """)

  expect text == """
    /x: 2 requests, 2 answered; paper heard 2
      Return paths
        paper sent it at 541ms → core
        ├→ north → east → ann at 552ms
        └→ south → west → bo at 553ms
      Combined
        at core, 1 joined ann's request of 0s: bo

    """
}

test "retries that waited behind their request's own tries give that as a reason" {
  expect report("cut east core\nask amy /news/today retry 100ms lifetime 700ms") == """
    /news/today: 1 request, 0 answered, 6 retries; no publisher heard any
      Unanswered
        amy expired at 700ms
          the request from east to core was lost: the link was cut
          it waited at east behind amy's request of 0s
          it waited at east behind amy's retry of 100ms

    """
}

// The first try is slow, so the retry's setback comes first.
test "reasons are in the order that they arose, and not the order of the tries" {
  faults = "slow amy east 1s until 1ms\nlose amy east 100% from 1ms\ncrash east"
  expect fate("{faults}\nask amy /news/today retry 600ms")
    == "amy expired at 4s the request from the reader to east was lost: the link dropped it "
      + "the request from the reader to east was lost: the receiver was down"
}
