// What faults do, and how timeouts get round them. Examples come first, then generated networks.
import random
import ../parser
import ../simulation { run }
import ../testing/models { can_be_had }
import ../testing/networks { town }
import ../testing/runs { endings, report_on }
import ../testing/tangles { severed_tangle }

// Without faults, ann's request is on the link from east to core from 1ms to 11ms. It waits at
// core until 51ms, and paper works on it from 16ms to 46ms.
fn with_fault(line: Str) -> Text { endings("{town}\nask ann /news/today\n{line}") }

test with_fault {
  "cut east core until 1ms"            => "1 answered at 62ms; heard 1"
  "cut east core from 5ms until 6ms"   => "1 expired; heard 0"
  "cut east core from 12ms until 51ms" => "1 answered at 62ms; heard 1"
  "cut east core from 61ms"            => "1 expired; heard 1"
  "lose ann east 0%"                   => "1 answered at 62ms; heard 1"
  "lose ann east 100%"                 => "1 expired; heard 0"
  "slow core paper 1s until 20ms"      => "1 answered at 1.062s; heard 1"
  "crash core until 11ms"              => "1 answered at 62ms; heard 1"
  "crash core from 11ms until 12ms"    => "1 expired; heard 0"
  "crash core from 20ms until 21ms"    => "1 expired; heard 1"
  "crash paper from 20ms until 21ms"   => "1 expired; heard 1"
  "crash paper from 47ms"              => "1 answered at 62ms; heard 1"
}

test "the seed decides what a lossy link drops" {
  lossy = "{town}\nask fans /news/today\nlose fans east 50%"
  expect endings(lossy) == endings(lossy)
  expect endings(lossy) != endings("{lossy}\nseed 2")
}

test "a timeout finds the way round a cut link" {
  expect with_fault("link east west 1ms\ncut east core") == "1 answered at 584ms; heard 1"
}

// The request that's out expires at or just after each timeout, so no one request gets round.
test "a stream of brief requests finds the way round a cut link" {
  lifetime = each("400ms", "500ms", "550ms")
  stream = "ask fans /news/today every 20ms lifetime {lifetime}"
  past = run(parser.parse("{town}\nlink east west 15ms\ncut east core\n{stream}"))
  expect past.outcomes.count(outcome => outcome.ending is :answered(_)) >= 50
}

test "one lost message doesn't lose a whole crowd's answer" {
  expect endings("{town}\nask fans /news/today\ncut core paper until 100ms")
    == "200 answered at 562ms; heard 1"
}

test "where the real ways round are broken too, each costs a patience" {
  neighbors = each(0..4)
  var text = "{town}\nask fans /news/today\ncut core paper until 100ms\n"
  for at in 0..neighbors {
    text.add("router r{at}\nlink r{at} core 1ms\nlink r{at} paper 9ms\ncut r{at} paper\n")
  }

  expect endings(text) == "200 answered at {562ms + 500ms * neighbors}; heard 1"
}

test "a late answer is still taken after a timeout" {
  text = report_on("""
    router a
    publisher paper
    publisher mirror takes 1s
    link a paper 5ms
    link a mirror 10ms
    advertise paper /x
    advertise mirror /x
    item paper /x X
    item mirror /x X
    reader ann at a
    slow a paper 300ms
    ask ann /x
    """)

  expect text == """
    /x: 1 request, 1 answered; paper heard 1, mirror heard 1
      Return paths
        paper sent "X" at 306ms → a → ann at 612ms

    """
}

test "timeouts find any way that's left round broken links and publishers" (seed: Int) {
  var rng = random.new(seed)
  for _ in 0..3 {
    network = severed_tangle(edit rng)
    past = run(parser.parse(network.text))
    for index, (router, name) in network.asks {
      expect (past.outcomes[index].ending is :answered(_)) == can_be_had(network, router, name)
    }
  }
}

// The router has up to five ways, each to its own publisher, and all but one are cut. Each reader
// has time for a round trip, but maybe not for even one timeout.
test "however brief its requests, a busy router tries every way in turn" (seed: Int) {
  var rng = random.new(seed)
  (ways, patience, lifetime) = (2 + rng.below(4), 30 + rng.below(100), 50 + rng.below(200))
  working = rng.below(ways)
  var text = "patience {patience}ms\nrouter r\n"
  for way in 0..ways {
    prefix = if rng.chance(0.5) { "/" } else { "/x" }
    text.add("publisher p{way}\nlink p{way} r {1 + rng.below(14)}ms\n")
    text.add("advertise p{way} {prefix}\nitem p{way} /x\n")
    if way != working { text.add("cut p{way} r\n") }
  }

  // A way is given up once its timeouts add up to the patience, which takes less than twice that.
  readers = (ways * 2 * patience).ceil_div(10)
  text.add("reader u at r count {readers}\nask u /x every 10ms lifetime {lifetime}ms")
  expect run(parser.parse(text)).outcomes.any(outcome => outcome.ending is :answered(_))
}
