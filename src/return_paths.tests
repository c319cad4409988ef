import random
import ./names { Name }
import ./parser
import ./report { write }
import ./simulation
import ./testing/models { true_path }
import ./testing/printed { drawn_paths, section_lines }
import ./testing/runs { town_report }
import ./testing/tangles { troubled_tangles }

// The return paths of /news/today, which stays fresh for a minute.
fn paths_with(lines: Str) -> List<Text> {
  text = town_report("fresh paper /news 1m\n{lines}")
  section_lines(text, Name { parts: ["news", "today"] }, "Return paths")
}

test "an answer's paths branch where the requests met" {
  expect town_report("ask bo /news/today\nask amy /news/today\nask fans /news/today") == """
    /news/today: 202 requests, 202 answered; paper heard 1
      Return paths
        paper sent "Rain" at 46ms → core
        ├→ east
        │  ├→ fans[1-200] at 62ms
        │  └→ amy at 63ms
        └→ west → hill → bo at 73ms
      Combined
        at east, 200 joined fans[1]'s request of 0s: amy, fans[2-200]
        at core, 1 joined fans[1]'s request of 0s: bo

    """
}

// The request from west reaches core first, but east is the first to get its answer.
test "a copy's branches come last: its own readers, and then routers in order of arrival" {
  expect paths_with("""
    cache 1 core
    reader cy at core count 3
    ask amy /news/today
    ask bo /news/today at 100ms
    ask fans /news/today at 115ms
    ask cy /news/today at 200ms every 100ms
    ask bo /news/today at 500ms
    """)
    == [
      "paper sent \"Rain\" at 47ms → core",
      "├→ east → amy at 64ms",
      "├→ its copy → cy[1-3] from 202ms to 402ms",
      "├→ its copy → east → fans[1-200] at 137ms",
      "├→ its copy → west → hill → bo at 144ms",
      "└→ its copy → west → hill → bo at 544ms",
    ]
}

test "a path runs through copies whose own arrivals reached no reader" {
  expect paths_with("""
    cache 1 core hill
    cut amy east from 10ms
    cut bo hill from 110ms until 200ms
    ask amy /news/today
    ask bo /news/today at 100ms lifetime 100ms
    ask bo /news/today at 300ms
    """)
    == ["paper sent \"Rain\" at 47ms → core → its copy → west → hill → its copy → bo at 302ms"]
}

// The answer to amy's second request settles her third too.
test "an answer from a copy that settled nothing is left out" {
  asks = "ask amy /news/today\nask amy /news/today at 100ms\nask amy /news/today at 101ms"
  expect paths_with("cache 1 east\n{asks}")
    == ["paper sent \"Rain\" at 47ms → core → east", "├→ amy at 64ms", "└→ its copy → amy at 104ms"]
}

test "whatever fails, the report shows each answer's true path" (seed: Int) {
  var rng = random.new(seed)
  for network in troubled_tangles(edit rng) {
    plan = parser.parse(network.text)
    past = simulation.run(plan)
    text = write(plan, past)
    for name, outcomes in past.outcomes.group_by(outcome => outcome.ask.name) {
      var paths = Set<Text>()
      for outcome in outcomes {
        if outcome.ending is :answered(arrival) { _ = paths.add(true_path(plan, past, arrival)) }
      }

      expect drawn_paths(section_lines(text, name, "Return paths")) == paths
      expect paths.all(path => path.starts_with("p"))
    }
  }
}
