import ./parser
import ./testing/audits { audit_answers, audit_combining, expect_heard_at_most, first_reply }
import ./testing/models { can_be_had, expect_what_can_be_had }
import ./testing/networks { ring, town }
import ./testing/runs { endings }
import ./testing/tangles { crowded_tangle, lapsing_tangle, severed_tangle, tangle }

test "hundreds of readers cost the publisher one request" {
  expect endings("{town}\nask fans /news/today\nask critics /news/today")
    == "200 answered at 62ms, 100 answered at 72ms; heard 1"
}

test "hundreds who want a missing item cost it one too" {
  expect endings("{town}\nask fans /news/no every 1ms\nask critics /news/no")
    == "300 no_item at paper; heard 1"
}

test "a ring doesn't send a crowd looking for other ways to publishers that have refused" {
  crowd = "{town}\nlink east west 15ms\nask fans /news/no\nask critics /news/no"
  expect endings(crowd) == "300 no_item at paper; heard 1"

  // Each side hears from its own publisher first, and then asks the other side.
  mirror = "publisher mirror takes 30ms\nlink mirror west 1ms\nadvertise mirror /news"
  expect endings("{crowd}\n{mirror}") == "300 no_item at paper; heard 2"
}

// Nothing is broken, and no route is set by hand. But each publisher is on a ring, so a request
// that one of them refuses comes round to the hub again as it looks for the other.
test "a crowd hears that an item is missing, even if the news comes back with a loop" {
  expect endings("""
    router hub a b c d
    link hub a 10ms
    link a b 10ms
    link b hub 10ms
    link hub c 1ms
    link c d 1ms
    link d hub 10ms
    publisher paper
    link paper a 1ms
    advertise paper /news
    publisher mirror
    link mirror d 20ms
    advertise mirror /
    reader fans at hub count 300
    ask fans /news/no
    """)
    == "300 no_item at mirror; heard 2"
}

// Each router asks the other: east for paper's longer prefix, and west once paper has refused. West
// doesn't refuse east's request, since it still has mirror to try.
test "a router stops waiting for a publisher once it hears that it has refused" {
  expect endings("""
    router east west
    link east west 10ms
    publisher paper
    link paper west 1ms
    advertise paper /news
    publisher archive
    link archive east 1ms
    advertise archive /
    item archive /news/old
    publisher mirror
    link mirror west 50ms
    advertise mirror /
    reader fans at east count 200
    reader critics at west count 100
    ask fans /news/old lifetime 400ms
    ask critics /news/old lifetime 400ms
    """)
    == "200 answered at 16ms, 100 answered at 26ms; heard 2"
}

test "an answer has to arrive before the request expires" {
  expect endings("{town}\nask ann /news/today lifetime 63ms") == "1 answered at 62ms; heard 1"
  expect endings("{town}\nask ann /news/today lifetime 62ms") == "1 expired; heard 1"
}

test "those behind a request that expires are asked for again" {
  expect endings("{town}\nask ann /news/today lifetime 20ms\nask fans /news/today at 1ms")
    == "1 expired, 200 answered at 81ms; heard 2"
}

test "a loop is refused, and those who joined it are still answered" {
  expect endings("{ring}\nask ann /x\nask cy /x at 25ms")
    == "1 answered at 64ms, 1 answered at 74ms; heard 1"
}

test "routers that are waiting for each other time out, and look elsewhere" {
  expect endings("{ring}\nask ann /x\nask cy /x")
    == "1 answered at 504ms, 1 answered at 514ms; heard 1"
}

// Without faults, ann's request is on the link from east to core from 1ms to 11ms. It waits at
// core until 51ms, and paper works on it from 16ms to 46ms.
fn with_fault(line: Str) -> Text { endings("{town}\nask ann /news/today\n{line}") }

test with_fault {
  "cut east core until 1ms"            => "1 answered at 62ms; heard 1"
  "cut east core from 5ms until 6ms"   => "1 expired; heard 0"
  "cut east core from 12ms until 51ms" => "1 answered at 62ms; heard 1"
  "cut east core from 61ms"            => "1 expired; heard 1"
  "lose ann east 0%"                   => "1 answered at 62ms; heard 1"
  "lose ann east 100%"                 => "1 expired; heard 0"
  "slow core paper 1s until 20ms"      => "1 answered at 1.062s; heard 1"
  "crash core until 11ms"              => "1 answered at 62ms; heard 1"
  "crash core from 11ms until 12ms"    => "1 expired; heard 0"
  "crash core from 20ms until 21ms"    => "1 expired; heard 1"
  "crash paper from 20ms until 21ms"   => "1 expired; heard 1"
  "crash paper from 47ms"              => "1 answered at 62ms; heard 1"
}

test "a timeout finds the way round a cut link" {
  expect with_fault("link east west 1ms\ncut east core") == "1 answered at 584ms; heard 1"
}

// The request that's out expires at or just after each timeout, so no one request gets round.
test "a stream of brief requests finds the way round a cut link" {
  lifetime = each("400ms", "500ms", "550ms")
  stream = "ask fans /news/today every 20ms lifetime {lifetime}"
  past = run(parser.parse("{town}\nlink east west 15ms\ncut east core\n{stream}"))
  expect past.outcomes.count(outcome => outcome.ending is :answered(_)) >= 50
}

test "one lost message doesn't lose a whole crowd's answer" {
  expect endings("{town}\nask fans /news/today\ncut core paper until 100ms")
    == "200 answered at 562ms; heard 1"
}

test "where the real ways round are broken too, each costs a patience" {
  neighbors = each(0..4)
  var text = "{town}\nask fans /news/today\ncut core paper until 100ms\n"
  for at in 0..neighbors {
    text.add("router r{at}\nlink r{at} core 1ms\nlink r{at} paper 9ms\ncut r{at} paper\n")
  }

  expect endings(text) == "200 answered at {562ms + 500ms * neighbors}; heard 1"
}

test "the seed decides what a lossy link drops" {
  lossy = "{town}\nask fans /news/today\nlose fans east 50%"
  expect endings(lossy) == endings(lossy)
  expect endings(lossy) != endings("{lossy}\nseed 2")
}

test "timeouts find any way that's left round broken links and publishers" (seed: Int) {
  var rng = random.new(seed)
  for _ in 0..3 {
    network = severed_tangle(edit rng)
    past = run(parser.parse(network.text))
    for index, (router, name) in network.asks {
      expect (past.outcomes[index].ending is :answered(_)) == can_be_had(network, router, name)
    }
  }
}

// The router has up to five ways, each to its own publisher, and all but one are cut. Each reader
// has time for a round trip, but maybe not for even one timeout.
test "however brief its requests, a busy router tries every way in turn" (seed: Int) {
  var rng = random.new(seed)
  (ways, patience, lifetime) = (2 + rng.below(4), 30 + rng.below(100), 50 + rng.below(200))
  working = rng.below(ways)
  var text = "patience {patience}ms\nrouter r\n"
  for way in 0..ways {
    prefix = if rng.chance(0.5) { "/" } else { "/x" }
    text.add("publisher p{way}\nlink p{way} r {1 + rng.below(14)}ms\n")
    text.add("advertise p{way} {prefix}\nitem p{way} /x\n")
    if way != working { text.add("cut p{way} r\n") }
  }

  // A way is given up once its timeouts add up to the patience, which takes less than twice that.
  readers = (ways * 2 * patience).ceil_div(10)
  text.add("reader u at r count {readers}\nask u /x every 10ms lifetime {lifetime}ms")
  expect run(parser.parse(text)).outcomes.any(outcome => outcome.ending is :answered(_))
}

// A reader that's refused stops hoping, so silence or a lapse must never pass for a refusal.
test "whatever fails, only a loop gets a request refused for an item that can be had" (seed: Int) {
  var rng = random.new(seed)
  for network in [tangle(edit rng, is_troubled: true), lapsing_tangle(edit rng)] {
    past = run(parser.parse(network.text))
    for index, (router, name) in network.asks {
      if past.outcomes[index].ending is :refused(_, refusal) {
        expect refusal.involves_loop or not can_be_had(network, router, name)
      }
    }
  }
}

// Requests from different routers may miss each other, so the limit isn't 1. The patience is longer
// than any round trip here, since each timeout would cost another request.
test "a crowd costs each publisher no more requests than there are routers" (seed: Int) {
  var rng = random.new(seed)
  network = crowded_tangle(edit rng, group_size: 30)
  plan = parser.parse("{network.text}patience 500ms")
  past = run(plan)
  expect_what_can_be_had(network, past)
  expect_heard_at_most(plan, past, network.routers)
}

test "whatever fails, each router has one request out at a time for a name" (seed: Int) {
  var rng = random.new(seed)
  audit_combining(tangle(edit rng, is_troubled: true).text)
  audit_combining(lapsing_tangle(edit rng).text)
  audit_combining(crowded_tangle(edit rng, group_size: 5).text)
}

test "whatever fails, answers go to all who are waiting, and to nobody else" (seed: Int) {
  var rng = random.new(seed)
  for _ in 0..5 {
    audit_answers(run(parser.parse(tangle(edit rng, is_troubled: true).text)))
  }
}

test "when readers ask again and again, each request ends with its first reply" (seed: Int) {
  var rng = random.new(seed)
  for _ in 0..2 {
    past = run(parser.parse(lapsing_tangle(edit rng).text))
    audit_answers(past)
    for outcome in past.outcomes { expect outcome.ending == first_reply(past, outcome) }
  }
}
