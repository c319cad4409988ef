// Which way requests go in whole networks. Examples come first, then generated networks.
import random
import ../history { Outcome }
import ../parser
import ../simulation { run }
import ../testing/models { distances, expect_what_can_be_had }
import ../testing/networks { town }
import ../testing/runs { endings, report_on }
import ../testing/tangles { mesh, tangle }

test "half a name part matches nothing" {
  expect endings("{town}\nask ann /newsletter") == "1 no_route at east; heard 0"
}

test "a shorter prefix is tried when the longer one's publisher refuses" {
  mirror = "publisher mirror\nlink mirror east 1ms\nadvertise mirror /\nitem mirror /news/old"
  expect endings("{town}\n{mirror}\nask ann /news/old") == "1 answered at 34ms; heard 2"
}

// B can't send ann's request back to a, which sent it there for desk before it had tried paper.
test "a fallback may answer while a longer match elsewhere has the item" {
  text = report_on("""
    router a b
    link a b 5ms
    publisher desk
    publisher paper
    publisher archive
    link desk b 1ms
    link paper a 1ms
    link archive b 1ms
    advertise desk /news/sport
    advertise paper /news
    advertise archive /
    item paper /news/sport/score New
    item archive /news/sport/score Old
    reader ann at a
    reader bo at b
    ask ann /news/sport/score
    """)

  expect text == """
    /news/sport/score: 1 request, 1 answered; desk heard 1, archive heard 1
      Return paths
        archive sent "Old" at 9ms → b → a → ann at 16ms

    """
}

test "of two routes with equal delays, the one with fewer links is first" {
  text = report_on("""
    router a b c
    publisher paper
    link a b 5ms
    link b c 5ms
    link a c 10ms
    link c paper 5ms
    advertise paper /
    item paper /x X
    reader ann at a
    ask ann /x
    """)

  expect text == """
    /x: 1 request, 1 answered; paper heard 1
      Return paths
        paper sent "X" at 16ms → c → a → ann at 32ms

    """
}

test "a ring of links of 0s doesn't keep requests from the publisher" {
  text = report_on("""
    router c b a
    link a b 0s
    link b c 0s
    link c a 0s
    publisher paper
    link paper a 5ms
    advertise paper /
    item paper /x X
    reader ann at a
    reader bo at b
    reader cy at c
    ask ann /x lifetime 1s
    ask bo /x lifetime 1s
    ask cy /x lifetime 1s
    """)

  expect text == """
    /x: 3 requests, 3 answered; paper heard 1
      Return paths
        paper sent "X" at 6ms → a
        ├→ ann at 12ms
        ├→ b → bo at 12ms
        └→ c → cy at 12ms
      Combined
        at a, 2 joined ann's request of 0s: bo, cy

    """
}

test "a hub asks its publisher again after a loss, and not the ring round it" {
  var text = """
    router hub r1 r2 r3 r4 r5 r6 r7 r8 r9
    publisher paper
    link paper hub 5ms
    advertise paper /x
    item paper /x X
    cut paper hub until 20ms

    """

  for at in 1..=9 {
    text.add("link hub r{at} 5ms\nlink r{at} r{at % 9 + 1} 5ms\n")
    text.add("reader f{at} at r{at} count 50\nask f{at} /x retry 600ms\n")
  }

  expect report_on(text) == """
    /x: 450 requests, 450 answered; paper heard 1
      Return paths
        paper sent "X" at 511ms → hub
        ├→ r1 → f1[1-50] at 522ms
        ├→ r2 → f2[1-50] at 522ms
        ├→ r3 → f3[1-50] at 522ms
        ├→ r4 → f4[1-50] at 522ms
        ├→ r5 → f5[1-50] at 522ms
        ├→ r6 → f6[1-50] at 522ms
        ├→ r7 → f7[1-50] at 522ms
        ├→ r8 → f8[1-50] at 522ms
        └→ r9 → f9[1-50] at 522ms
      Combined
        at r1, 51 joined f1[1]'s request of 0s: f1[2-50], f2[1], f9[1]
        at r2, 51 joined f2[1]'s request of 0s: f1[1], f2[2-50], f3[1]
        at r3, 50 joined f3[1]'s request of 0s: f3[2-50], f4[1]
        at r4, 50 joined f4[1]'s request of 0s: f4[2-50], f5[1]
        at r5, 50 joined f5[1]'s request of 0s: f5[2-50], f6[1]
        at r6, 50 joined f6[1]'s request of 0s: f6[2-50], f7[1]
        at r7, 50 joined f7[1]'s request of 0s: f7[2-50], f8[1]
        at r8, 49 joined f8[1]'s request of 0s: f8[2-50]
        at r9, 49 joined f9[1]'s request of 0s: f9[2-50]
        at hub, 8 joined f1[1]'s request of 0s: f2[1], f3[1], f4[1], f5[1], f6[1], f7[1], f8[1], f9[1]

    """
}

test "a hub still takes a real way round, through its ring" {
  text = report_on("""
    router hub west east
    publisher paper
    link paper hub 5ms
    link hub east 5ms
    link hub west 5ms
    link east west 5ms
    link paper west 100ms
    advertise paper /x
    item paper /x X
    reader ann at hub
    cut paper hub
    ask ann /x
    """)

  expect text == """
    /x: 1 request, 1 answered; paper heard 1
      Return paths
        paper sent "X" at 626ms → west → hub → ann at 732ms

    """
}

test "a fallback answers each request that the longer match can't" {
  text = report_on("""
    router a
    publisher paper
    publisher archive
    link a paper 10ms
    link a archive 2ms
    advertise paper /news
    advertise archive /
    item archive /newsletter Monthly
    item archive /news/old Snow
    reader ann at a
    ask ann /newsletter
    ask ann /news/old lifetime 1s
    ask ann /news/old at 500ms
    ask ann /news/old at 2s
    """)

  expect text == """
    /newsletter: 1 request, 1 answered; archive heard 1
      Return paths
        archive sent "Monthly" at 3ms → a → ann at 6ms

    /news/old: 3 requests, 3 answered; paper heard 2, archive heard 3
      Return paths
        archive sent "Snow" at 23ms → a → ann at 26ms
        archive sent "Snow" at 503ms → a → ann at 506ms
        archive sent "Snow" at 2.023s → a → ann at 2.026s

    """
}

// The best way that a offers is by b and hub itself. So a is tried before c, though its real way is
// far longer.
test "a route is ranked by its neighbor's best way, even one that passes the router" {
  text = report_on("""
    router hub a b c
    publisher paper
    link hub paper 1ms
    link hub a 1ms
    link a b 1ms
    link b hub 1ms
    link a paper 100ms
    link hub c 1ms
    link c paper 20ms
    advertise paper /
    item paper /x X
    reader ann at hub
    cut hub paper
    ask ann /x
    """)

  expect text == """
    /x: 1 request, 1 answered; paper heard 1
      Return paths
        paper sent "X" at 606ms → a → hub → ann at 708ms

    """
}

test "with no faults, what can be had arrives, and the rest is refused" (seed: Int) {
  var rng = random.new(seed)
  for _ in 0..5 {
    network = tangle(edit rng, is_troubled: false)
    expect_what_can_be_had(network, run(parser.parse(network.text)))
  }
}

// It may be less, for a reader who joins a nearer one's request.
test "with nothing broken, nobody waits over a round trip to the nearest publisher" (seed: Int) {
  var rng = random.new(seed)
  routers = 1 + rng.below(8)
  var text = mesh(edit rng, routers, publishers: 1 + rng.below(2))
  for router in 0..routers {
    text.add("reader u{router} at r{router}\nask u{router} /x\n")
  }

  plan = parser.parse(text)
  (past, delays) = (run(plan), distances(plan))
  for Outcome { ask, ending, .. } in past.outcomes {
    if delays.get(ask.reader) is some(delay) {
      expect ending is :answered(arrival) and past.events[arrival].at <= delay * 2
    } else {
      expect ending is :refused(_, _)
    }
  }
}
