// Missing items and loops in whole networks. Examples come first, then generated networks.
import random
import ../parser
import ../simulation { run }
import ../testing/models { can_be_had }
import ../testing/networks { ring, town }
import ../testing/runs { endings, report_on }
import ../testing/tangles { lapsing_tangle, tangle }

test "hundreds who want a missing item cost it one too" {
  expect endings("{town}\nask fans /news/no every 1ms\nask critics /news/no")
    == "300 no_item at paper; heard 1"
}

test "a ring doesn't send a crowd looking for other ways to publishers that have refused" {
  crowd = "{town}\nlink east west 15ms\nask fans /news/no\nask critics /news/no"
  expect endings(crowd) == "300 no_item at paper; heard 1"

  // Each side hears from its own publisher first, and then asks the other side.
  mirror = "publisher mirror takes 30ms\nlink mirror west 1ms\nadvertise mirror /news"
  expect endings("{crowd}\n{mirror}") == "300 no_item at paper; heard 2"
}

// Nothing is broken, and no route is set by hand. But each publisher is on a ring, so a request
// that one of them refuses comes round to the hub again as it looks for the other.
test "a crowd hears that an item is missing, even if the news comes back with a loop" {
  expect endings("""
    router hub a b c d
    link hub a 10ms
    link a b 10ms
    link b hub 10ms
    link hub c 1ms
    link c d 1ms
    link d hub 10ms
    publisher paper
    link paper a 1ms
    advertise paper /news
    publisher mirror
    link mirror d 20ms
    advertise mirror /
    reader fans at hub count 300
    ask fans /news/no
    """)
    == "300 no_item at mirror; heard 2"
}

// Each router asks the other: east for paper's longer prefix, and west once paper has refused. West
// doesn't refuse east's request, since it still has mirror to try.
test "a router stops waiting for a publisher once it hears that it has refused" {
  expect endings("""
    router east west
    link east west 10ms
    publisher paper
    link paper west 1ms
    advertise paper /news
    publisher archive
    link archive east 1ms
    advertise archive /
    item archive /news/old
    publisher mirror
    link mirror west 50ms
    advertise mirror /
    reader fans at east count 200
    reader critics at west count 100
    ask fans /news/old lifetime 400ms
    ask critics /news/old lifetime 400ms
    """)
    == "200 answered at 16ms, 100 answered at 26ms; heard 2"
}

test "a loop is refused, and those who joined it are still answered" {
  expect endings("{ring}\nask ann /x\nask cy /x at 25ms")
    == "1 answered at 64ms, 1 answered at 74ms; heard 1"
}

test "routers that are waiting for each other time out, and look elsewhere" {
  expect endings("{ring}\nask ann /x\nask cy /x")
    == "1 answered at 504ms, 1 answered at 514ms; heard 1"
}

test "where routes only loop, each request goes round for itself" {
  text = report_on("""
    router a b c
    link a b 10ms
    link b c 10ms
    link c a 10ms
    route a /x b
    route b /x c
    route c /x a
    reader ann at a
    reader cy at c
    ask ann /x
    ask cy /x at 25ms
    """)

  expect text == """
    /x: 2 requests, 0 answered; no publisher heard any
      Combined
        at c, 1 joined ann's request of 0s: cy
        at a, 1 joined ann's request of 0s: cy
      Unanswered
        ann refused at 62ms
          a had seen its tag before, and took it for a loop
        cy refused at 112ms
          c had seen its tag before, and took it for a loop

    """
}

// A reader that's refused stops hoping, so silence or a lapse must never pass for a refusal.
test "whatever fails, only a loop gets a request refused for an item that can be had" (seed: Int) {
  var rng = random.new(seed)
  for network in [tangle(edit rng, is_troubled: true), lapsing_tangle(edit rng)] {
    past = run(parser.parse(network.text))
    for index, (router, name) in network.asks {
      if past.outcomes[index].ending is :refused(_, refusal) {
        expect refusal.involves_loop or not can_be_had(network, router, name)
      }
    }
  }
}
