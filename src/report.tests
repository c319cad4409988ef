import random
import ./parser
import ./simulation
import ./testing/models { true_combinations }
import ./testing/networks { town }
import ./testing/printed { section_lines }
import ./testing/runs { report_on, town_report }
import ./testing/tangles { forgetful_tangle, troubled_tangles }

expect town_report("") == "Nobody asked for anything.\n"
expect town_report("cache 1 core") == "Nobody asked for anything.\n"

test "each name has its own report, and each answer its own path" {
  expect town_report("item paper /news\nask amy /news/today\nask amy /news at 1s\nask amy /news")
    == """
      /news/today: 1 request, 1 answered; paper heard 1
        Return paths
          paper sent "Rain" at 47ms → core → east → amy at 64ms

      /news: 2 requests, 2 answered; paper heard 2
        Return paths
          paper sent it at 47ms → core → east → amy at 64ms
          paper sent it at 1.047s → core → east → amy at 1.064s

      """
}

test "readers are named in ranges" {
  nodes = [13, 8, 7, 6, 9, 9, 307].map(index => Node(index))
  expect parser.parse(town).labels(nodes) == "amy, fans[1-3,7], bo"
}

test "a cache's counts have commas" {
  crowd = "reader crowd at core count 1200\nask crowd /news/today at 100ms"
  expect town_report("cache 1 core\nfresh paper / 1s\nask amy /news/today\n{crowd}")
    .ends_with("\n\nCaches\n  core: hits 1,200, misses 1, evictions 0\n")
}

test "a request that joins a retry is said to have" {
  text = report_on("""
    router a b
    publisher paper takes 700ms
    link a b 5ms
    link b paper 5ms
    advertise paper /news
    item paper /news/today Rain
    reader ann at a
    reader bob at a
    ask ann /news/today retry 600ms
    ask bob /news/today at 650ms
    """)

  expect text == """
    /news/today: 2 requests, 2 answered, 1 retry; paper heard 2
      Return paths
        paper sent "Rain" at 711ms → b → a → ann, bob at 722ms
      Combined
        at a, 1 joined ann's retry of 600ms: bob

    """
}

// Every retry before 500ms waits at east, behind the first request.
test "a request is combined once, however many of its tries joined, and never with itself" {
  expect town_report("cut east core until 100ms\nask fans /news/today retry 110ms") == """
    /news/today: 200 requests, 200 answered, 1,000 retries; paper heard 1
      Return paths
        paper sent "Rain" at 546ms → core → east → fans[1-200] at 562ms
      Combined
        at east, 199 joined fans[1]'s request of 0s: fans[2-200]
        at east, 199 joined fans[2]'s request of 0s: fans[1,3-200]

    """
}

// Core forgets both tags, and after the timeouts they come to it again by other ways.
test "a request that joins again after a crash is counted once" {
  text = report_on("""
    router core east west north south
    link east core 1ms
    link west core 2ms
    link east north 5ms
    link north core 4ms
    link west south 5ms
    link south core 5ms
    publisher paper takes 30ms
    link paper core 1ms
    advertise paper /
    item paper /x
    reader ann at east
    reader bo at west
    crash core from 10ms until 20ms
    ask ann /x
    ask bo /x
    """)

  expect text == """
    /x: 2 requests, 2 answered; paper heard 2
      Return paths
        paper sent it at 541ms → core
        ├→ north → east → ann at 552ms
        └→ south → west → bo at 553ms
      Combined
        at core, 1 joined ann's request of 0s: bo

    """
}

test "whatever fails, the report lists just the requests that were combined" (seed: Int) {
  var rng = random.new(seed)
  for network in troubled_tangles(edit rng) {
    plan = parser.parse(network.text)
    past = simulation.run(plan)
    text = write(plan, past)
    for name in Set.of(past.outcomes.map(outcome => outcome.ask.name)) {
      expect section_lines(text, name, "Combined") == true_combinations(plan, past, name)
    }
  }
}

// Each reader here makes one request, so a line has to count just the readers that it names.
test "no line of Combined counts a request twice, or as joining itself" (seed: Int) {
  var rng = random.new(seed)
  for _ in 0..5 {
    network = forgetful_tangle(edit rng)
    for text in [network.text, network.with_retries(edit rng, least: 20).text] {
      for line in section_lines(report_on(text), Name { parts: ["a"] }, "Combined") {
        ["at", _, count, "joined", leader, ..] = line.words().list() else panic("it's misworded")
        joiners = (line.cut_text(": ").1 else panic("it names nobody")).split_text(", ").list()
        expect count.to_int() == Set.of(joiners).size
        expect joiners.all(joiner => "{joiner}'s" != leader)
      }
    }
  }
}
