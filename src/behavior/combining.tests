// How whole networks combine and answer requests. Examples come first, then generated networks.
import random
import ../parser
import ../simulation { run }
import ../testing/audits { audit_answers, audit_combining, expect_heard_at_most, first_reply }
import ../testing/models { expect_what_can_be_had }
import ../testing/networks { town }
import ../testing/runs { endings, report_on }
import ../testing/tangles { crowded_tangle, lapsing_tangle, tangle }

test "hundreds of readers cost the publisher one request" {
  expect endings("{town}\nask fans /news/today\nask critics /news/today")
    == "200 answered at 62ms, 100 answered at 72ms; heard 1"
}

test "those behind a request that expires are asked for again" {
  expect endings("{town}\nask ann /news/today lifetime 20ms\nask fans /news/today at 1ms")
    == "1 expired, 200 answered at 81ms; heard 2"
}

test "an answer has to arrive before the request expires" {
  expect endings("{town}\nask ann /news/today lifetime 63ms") == "1 answered at 62ms; heard 1"
  expect endings("{town}\nask ann /news/today lifetime 62ms") == "1 expired; heard 1"
}

test "a newcomer joins the request that has taken over from a lost one" {
  text = report_on("""
    router a
    publisher paper
    link a paper 5ms
    advertise paper /
    item paper /x X
    reader ann at a
    reader bo at a delay 3ms
    reader cy at a delay 2ms
    reader dee at a
    cut a paper until 100ms
    ask ann /x
    ask bo /x
    ask cy /x
    ask dee /x at 505ms
    """)

  expect text == """
    /x: 4 requests, 4 answered; paper heard 1
      Return paths
        paper sent "X" at 506ms → a
        ├→ ann, dee at 512ms
        ├→ cy at 513ms
        └→ bo at 514ms
      Combined
        at a, 2 joined ann's request of 0s: bo, cy
        at a, 1 joined cy's request of 0s: dee

    """
}

// Requests from different routers may miss each other, so the limit isn't 1. The patience is longer
// than any round trip here, since each timeout would cost another request.
test "a crowd costs each publisher no more requests than there are routers" (seed: Int) {
  var rng = random.new(seed)
  network = crowded_tangle(edit rng, group_size: 30)
  plan = parser.parse("{network.text}patience 500ms")
  past = run(plan)
  expect_what_can_be_had(network, past)
  expect_heard_at_most(plan, past, network.routers)
}

test "whatever fails, each router has one request out at a time for a name" (seed: Int) {
  var rng = random.new(seed)
  audit_combining(tangle(edit rng, is_troubled: true).text)
  audit_combining(lapsing_tangle(edit rng).text)
  audit_combining(crowded_tangle(edit rng, group_size: 5).text)
}

test "whatever fails, answers go to all who are waiting, and to nobody else" (seed: Int) {
  var rng = random.new(seed)
  for _ in 0..5 {
    audit_answers(run(parser.parse(tangle(edit rng, is_troubled: true).text)))
  }
}

test "when readers ask again and again, each request ends with its first reply" (seed: Int) {
  var rng = random.new(seed)
  for _ in 0..2 {
    past = run(parser.parse(lapsing_tangle(edit rng).text))
    audit_answers(past)
    for outcome in past.outcomes { expect outcome.ending == first_reply(past, outcome) }
  }
}
