// How whole networks keep and use copies. Examples come first, then generated networks.
import random
import ../history { Event }
import ../messages { Answer, Node }
import ../names { Name }
import ../parser
import ../simulation { run }
import ../testing/audits { audit_answers, audit_cache, audit_combining, first_reply }
import ../testing/models { expect_what_can_be_had }
import ../testing/networks { town }
import ../testing/runs { report_on }
import ../testing/tangles { cached_tangle }

const one_router = """
  router a
  publisher paper takes 12ms
  link paper a 5ms
  advertise paper /
  """

// When the answer that ann gets goes stale. Paper sends it at 46ms.
fn stale_at(lines: Str) -> Duration {
  past = run(parser.parse("{town}\nask ann /news/today\n{lines}"))
  :answered(arrival) = past.outcomes[0].ending else panic("nothing is broken")
  :received(_, :answer(answer)) = past.events[arrival].what else panic("an answer settled it")
  answer.stale_at
}

test stale_at {
  ""                                       => 46ms
  "fresh paper / 1s"                       => 1046ms
  "fresh paper /news/to 1s"                => 46ms
  "fresh paper /news/today/noon 1s"        => 46ms
  "fresh paper /news 2s\nfresh paper / 1s" => 2046ms
  "fresh paper /news 2s\nfresh paper /news/today 0s" => 46ms
  "publisher other\nfresh other / 1s"      => 46ms
}

test "a stream of readers costs the publisher one request each time that the copy goes stale" {
  text = report_on("""
    {one_router}
    item paper /news/today Rain
    fresh paper /news 1s
    cache 10 a
    reader fans at a count 300
    ask fans /news/today every 10ms
    """)

  expect text == """
    /news/today: 300 requests, 300 answered; paper heard 3
      Return paths
        paper sent "Rain" at 18ms → a
        ├→ fans[1-3] at 24ms
        └→ its copy → fans[4-102] from 32ms to 1.012s
        paper sent "Rain" at 1.038s → a
        ├→ fans[103-105] at 1.044s
        └→ its copy → fans[106-204] from 1.052s to 2.032s
        paper sent "Rain" at 2.058s → a
        ├→ fans[205-207] at 2.064s
        └→ its copy → fans[208-300] from 2.072s to 2.992s
      Combined
        at a, 2 joined fans[1]'s request of 0s: fans[2-3]
        at a, 2 joined fans[103]'s request of 1.02s: fans[104-105]
        at a, 2 joined fans[205]'s request of 2.04s: fans[206-207]

    Caches
      a: hits 291, misses 9, evictions 0

    """
}

test "a copy of a copy goes stale when the first does" {
  text = report_on("""
    router core east west spare
    link core east 10ms
    link core west 20ms
    publisher paper takes 30ms
    link paper core 5ms
    advertise paper /news
    item paper /news/today Rain
    fresh paper /news 500ms
    cache 1 spare west core
    reader ann at east
    reader bob at west
    reader cy at west
    reader dee at west
    reader eve at core
    ask ann /news/today
    ask bob /news/today at 200ms
    ask eve /news/today at 300ms
    ask cy /news/today at 544ms
    ask dee /news/today at 545ms
    """)

  expect text == """
    /news/today: 5 requests, 5 answered; paper heard 2
      Return paths
        paper sent "Rain" at 46ms → core
        ├→ east → ann at 62ms
        ├→ its copy → eve at 302ms
        └→ its copy → west
           ├→ bob at 242ms
           └→ its copy → cy at 546ms
        paper sent "Rain" at 601ms → core → west → dee at 627ms

    Caches
      core: hits 2, misses 2, evictions 0
      west: hits 1, misses 2, evictions 0
      spare: hits 0, misses 0, evictions 0

    """
}

test "the copy that was least recently used is evicted" {
  text = report_on("""
    {one_router}
    item paper /x X
    item paper /y Y
    item paper /z Z
    fresh paper / 10s
    cache 2 a
    reader ann at a
    reader bob at a
    ask ann /x
    ask ann /y at 100ms
    ask bob /x at 200ms
    ask ann /z at 300ms
    ask ann /x at 400ms
    ask bob /y at 500ms
    """)

  expect text == """
    /x: 3 requests, 3 answered; paper heard 1
      Return paths
        paper sent "X" at 18ms → a
        ├→ ann at 24ms
        └→ its copy → ann, bob from 202ms to 402ms

    /y: 2 requests, 2 answered; paper heard 2
      Return paths
        paper sent "Y" at 118ms → a → ann at 124ms
        paper sent "Y" at 518ms → a → bob at 524ms

    /z: 1 request, 1 answered; paper heard 1
      Return paths
        paper sent "Z" at 318ms → a → ann at 324ms

    Caches
      a: hits 2, misses 4, evictions 2

    """
}

test "the longest fresh prefix decides, and stale copies take no room" {
  text = report_on("""
    {one_router}
    item paper /news/today Rain
    item paper /news/flash Hail
    item paper /news/live Goal
    item paper /news/lives Born
    item paper /maps Paris
    fresh paper /news/live 0s
    fresh paper /news 10s
    fresh paper /news/flash 50ms
    cache 2 a
    reader ann at a
    reader bob at a
    ask ann /news/today
    ask ann /news/flash at 100ms
    ask ann /news/lives at 200ms
    ask ann /news/live at 300ms
    ask ann /maps at 400ms
    ask bob /news/today at 500ms
    ask bob /news/lives at 600ms
    ask bob /news/live at 700ms
    ask bob /maps at 800ms
    """)

  expect text == """
    /news/today: 2 requests, 2 answered; paper heard 1
      Return paths
        paper sent "Rain" at 18ms → a
        ├→ ann at 24ms
        └→ its copy → bob at 502ms

    /news/flash: 1 request, 1 answered; paper heard 1
      Return paths
        paper sent "Hail" at 118ms → a → ann at 124ms

    /news/lives: 2 requests, 2 answered; paper heard 1
      Return paths
        paper sent "Born" at 218ms → a
        ├→ ann at 224ms
        └→ its copy → bob at 602ms

    /news/live: 2 requests, 2 answered; paper heard 2
      Return paths
        paper sent "Goal" at 318ms → a → ann at 324ms
        paper sent "Goal" at 718ms → a → bob at 724ms

    /maps: 2 requests, 2 answered; paper heard 2
      Return paths
        paper sent "Paris" at 418ms → a → ann at 424ms
        paper sent "Paris" at 818ms → a → bob at 824ms

    Caches
      a: hits 2, misses 7, evictions 0

    """
}

test "a copy outlasts its publisher's crash but not its router's, and its answer can be late" {
  text = report_on("""
    {one_router}
    item paper /x X
    fresh paper / 10s
    cache 5 a
    reader ann at a
    reader bob at a
    reader cy at a
    reader dee at a delay 10ms
    crash paper from 50ms until 400ms
    crash a from 450ms until 460ms
    ask ann /x
    ask bob /x at 100ms
    ask dee /x at 200ms lifetime 15ms
    ask dee /x at 300ms lifetime 10ms
    ask cy /x at 500ms
    """)

  expect text == """
    /x: 5 requests, 3 answered; paper heard 2
      Return paths
        paper sent "X" at 18ms → a
        ├→ ann at 24ms
        └→ its copy → bob at 102ms
        paper sent "X" at 518ms → a → cy at 524ms
      Unanswered
        dee expired at 215ms
          the answer reached the reader too late
        dee expired at 310ms
          the request reached a too late

    Caches
      a: hits 2, misses 2, evictions 0

    """
}

test "neither a late answer nor a refusal is kept" {
  text = report_on("""
    {one_router}
    item paper /x X
    fresh paper / 10s
    cache 5 a
    reader ann at a
    reader bob at a
    ask ann /x lifetime 23ms
    ask bob /x at 100ms
    ask ann /y at 200ms lifetime 50ms
    ask bob /y at 300ms
    """)

  expect text == """
    /x: 2 requests, 1 answered; paper heard 2
      Return paths
        paper sent "X" at 118ms → a → bob at 124ms
      Unanswered
        ann expired at 23ms
          the answer reached a too late

    /y: 2 requests, 0 answered; paper heard 2
      Unanswered
        ann, bob refused from 212ms to 312ms
          paper has no such item

    Caches
      a: hits 0, misses 4, evictions 0

    """
}

test "a tag that's been seen is refused, even with a copy" {
  text = report_on("""
    router core east west
    link core east 10ms
    link core west 20ms
    link east west 15ms
    publisher paper takes 30ms
    link paper core 5ms
    advertise paper /news
    item paper /news/today Rain
    fresh paper /news 10s
    cache 1 core
    reader ann at east
    reader bob at west
    cut core east from 20ms
    ask ann /news/today
    ask bob /news/today at 5s
    """)

  expect text == """
    /news/today: 2 requests, 1 answered; paper heard 1
      Return paths
        paper sent "Rain" at 46ms → core → its copy → west → bob at 5.042s
      Unanswered
        ann expired at 4s
          the answer from core to east was lost: the link was cut
          core had seen its tag before, and took it for a loop

    Caches
      core: hits 1, misses 1, evictions 0

    """
}

test "with caches and no faults, what can be had arrives, and the rest is refused" (seed: Int) {
  var rng = random.new(seed)
  network = cached_tangle(edit rng, is_troubled: false)
  expect_what_can_be_had(network, run(parser.parse(network.text)))
}

test "with caches and faults, requests are still combined, and answers reach just who's waiting" (
  seed: Int,
) {
  var rng = random.new(seed)
  network = cached_tangle(edit rng, is_troubled: true)
  past = run(parser.parse(network.text))
  audit_combining(network.text)
  audit_answers(past)
  for outcome in past.outcomes { expect outcome.ending == first_reply(past, outcome) }
}

test "whatever fails, a router sends only what a publisher sent for that name" (seed: Int) {
  var rng = random.new(seed), published = Set<(Name, Text, Duration)>()
  plan = parser.parse(cached_tangle(edit rng, is_troubled: true).text)
  for Event { at, node, name, what, .. } in run(plan).events {
    :sent(_, :answer(Answer { content, stale_at, .. })) = what else continue
    if plan.member(node).role is :publisher(publisher) {
      expect content == publisher.items[name] and stale_at == at + publisher.fresh_time(name)
      _ = published.add((name, content, stale_at))
    } else {
      expect published.has((name, content, stale_at))
    }
  }
}

test "whatever fails, each router keeps, uses and evicts copies as a plain list would" (seed: Int) {
  var rng = random.new(seed)
  for _ in 0..3 {
    network = cached_tangle(edit rng, is_troubled: true)
    plan = parser.parse(network.text)
    past = run(plan)
    for router in 0..network.routers { audit_cache(plan, past, Node(router)) }
  }
}
