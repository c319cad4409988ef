// How readers retry in whole networks. Examples come first, then generated networks.
import random
import ../messages { Node }
import ../parser
import ../simulation { run }
import ../testing/audits {
  audit_answers, audit_cache, audit_combining, audit_retries, expect_heard_at_most,
}
import ../testing/models { can_be_had, expect_retried_to_an_end, expect_what_can_be_had }
import ../testing/networks { chain, ring, town }
import ../testing/runs { endings, report_on, retries }
import ../testing/tangles { crowded_tangle, healing_tangle, retrying_tangle, tangle }

test "a reader retries until it's answered, refused or out of time" {
  cut = "cut east core until 1s"
  expect retries("{cut}\nask ann /news/today retry 600ms")
    == "[600ms, 1.2s] 1 answered at 1.262s; heard 1"
  expect retries("{cut}\nask ann /news/no retry 600ms")
    == "[600ms, 1.2s] 1 no_item at paper; heard 1"
  expect retries("{cut}\nask ann /news/today retry 600ms lifetime 1.2s")
    == "[600ms] 1 expired; heard 0"
  expect retries("cut east core\nask ann /news/today at 20000y retry 20000y")
    == "[] 1 expired; heard 0"
}

test "a retry gets past the link that lost the first try" {
  text = report_on("""
    {chain}
    reader ann at a
    cut a b until 100ms
    ask ann /news/today retry 600ms
    """)

  expect text == """
    /news/today: 1 request, 1 answered, 1 retry; paper heard 1
      Return paths
        paper sent "Rain" at 611ms → b → a → ann at 622ms

    """
}

test "each reader of a group times its own retries" {
  text = report_on("""
    {chain}
    reader fans at a count 3
    lose fans a 100% until 1s
    ask fans /news/today every 100ms retry 700ms
    """)

  expect text == """
    /news/today: 3 requests, 3 answered, 6 retries; paper heard 3
      Return paths
        paper sent "Rain" at 1.411s → b → a → fans[1] at 1.422s
        paper sent "Rain" at 1.511s → b → a → fans[2] at 1.522s
        paper sent "Rain" at 1.611s → b → a → fans[3] at 1.622s

    """
}

test "a late reply to an earlier try ends the request" {
  faults = "slow ann east 100ms until 1ms\nlose ann east 100% from 1ms until 100ms"
  expect retries("{faults}\nask ann /sport retry 40ms")
    == "[40ms, 80ms] 1 no_route at east; heard 0"
  expect retries("{faults}\nask ann /news/today retry 60ms")
    == "[60ms, 120ms] 1 answered at 162ms; heard 1"
}

test "an answer to a reader's other request stops its retries, and a refusal of that doesn't" {
  lost = "lose ann east 100% until 1ms"
  expect retries("{lost}\nask ann /news/today retry 1s\nask ann /news/today at 500ms")
    == "[] 2 answered at 562ms; heard 1"
  expect retries("{lost}\nask ann /news/no retry 1s\nask ann /news/no at 500ms")
    == "[1s] 2 no_item at paper; heard 1"
}

test "a retry goes on at once if the router has no request out, and else after the timeout" {
  expect retries("cut ann east from 50ms until 70ms\nask ann /news/today retry 200ms")
    == "[200ms] 1 answered at 262ms; heard 2"
  expect retries("cut core paper until 20ms\nask ann /news/today retry 200ms")
    == "[200ms, 400ms] 1 answered at 562ms; heard 1"
}

test "a copy answers a retry, and the cache counts every try" {
  text = report_on("""
    {chain}
    fresh paper /news 2s
    cache 1 b
    reader ann at a
    cut a b from 10ms until 100ms
    ask ann /news/today retry 600ms
    """)

  expect text == """
    /news/today: 1 request, 1 answered, 1 retry; paper heard 1
      Return paths
        paper sent "Rain" at 11ms → b → its copy → a → ann at 612ms

    Caches
      b: hits 1, misses 1, evictions 0

    """
}

test "hundreds of readers who retry cost a slow publisher no more than if they didn't" {
  crowd = "{town}\nslow core paper 600ms\nask fans /news/today retry"
  expect endings("{crowd} {each("50ms", "300ms", "600ms", "1h")}")
    == "200 answered at 1.262s; heard 3"
}

// Each turn round the ring takes 60ms. If the readers ask one after another, the last one's tries
// have the most time left, so they take their turns first even once it has been refused.
test "retries that go round a loop hold up other readers' refusals" {
  circle = "{ring.replace("advertise paper /", "")}\nreader fans at a count 20\nask fans /x"
  expect endings("{circle} lifetime 1.5s") == "20 looped at a; heard 0"
  expect endings("{circle} lifetime 1.5s retry 20ms") == "20 looped at a; heard 0"
  expect endings("{circle} lifetime 1.5s every 1ms") == "20 looped at a; heard 0"
  expect endings("{circle} lifetime 1.5s every 1ms retry 20ms")
    == "3 looped at a, 17 expired; heard 0"
}

test "whatever fails, a reader retries on time, and only while its request is open" (seed: Int) {
  var rng = random.new(seed)
  audit_retries(run(parser.parse(retrying_tangle(edit rng).text)))
  audit_retries(run(parser.parse(tangle(edit rng, is_troubled: true).text)))
}

test "with retries, the routers' rules for combining, answers and copies still hold" (seed: Int) {
  var rng = random.new(seed)
  network = retrying_tangle(edit rng)
  plan = parser.parse(network.text)
  past = run(plan)
  audit_combining(network.text)
  audit_answers(past)
  for router in 0..network.routers { audit_cache(plan, past, Node(router)) }
}

test "with retries and no faults, what can be had arrives" (seed: Int) {
  var rng = random.new(seed)
  network = tangle(edit rng, is_troubled: false).with_retries(edit rng, least: 1)
  expect_retried_to_an_end(network, run(parser.parse(network.text)))
}

test "with retries, and neither faults nor routes set by hand, the rest is refused" (seed: Int) {
  var rng = random.new(seed)
  network = tangle(edit rng, is_troubled: false).with_retries(edit rng, least: 1)
  text = network.text.lines().filter(line => not line.starts_with("route ")).join("\n")
  expect_what_can_be_had(network, run(parser.parse(text)))
}

test "once faults pass, a reader who retries gets what can be had, but for a loop" (seed: Int) {
  var rng = random.new(seed)
  network = healing_tangle(edit rng)
  past = run(parser.parse(network.text))
  for index, (router, name) in network.asks {
    is_there = can_be_had(network, router, name)
    expect match past.outcomes[index].ending {
      :answered(_) => is_there
      :refused(_, refusal) => refusal.involves_loop or not is_there
      :expired => network.text.contains("\nroute ") and not is_there
    }
  }
}

// Retries that cross the answer on its way to the readers find their router idle, and cost a round.
test "a crowd that retries costs each publisher at most two requests for each router" (seed: Int) {
  var rng = random.new(seed)
  network = crowded_tangle(edit rng, group_size: 10).with_retries(edit rng, least: 20)
  plan = parser.parse("{network.text}patience 500ms")
  past = run(plan)
  expect_retried_to_an_end(network, past)
  expect_heard_at_most(plan, past, 2 * network.routers)
}
