import random
import ./parser
import ./report { write }
import ./simulation
import ./testing/networks { chain }
import ./testing/printed { explained, section_lines }
import ./testing/runs { fate, report_on, town_report }
import ./testing/tangles { collapsing_tangle, troubled_tangles }

// The reasons that are given for each request that went unanswered.
fn explanations(text: Str) -> List<List<Text>> {
  plan = parser.parse(text)
  past = simulation.run(plan)
  why = Reasons(plan, past)
  past.outcomes.filter_map(outcome => {
    if outcome.ending is not :answered(_) { return why.of(outcome) }
    expect why.of(outcome).is_empty()
    none
  })
}

// The nearer publisher lacks the item, and the other never replies.
const unlucky = """
  patience 50ms
  router r
  publisher lacking
  publisher silent
  link lacking r 1ms
  link silent r 2ms
  advertise lacking /
  advertise silent /
  crash silent
  reader ann at r
  reader bo at r
  reader cy at r
  """

test "each way to be refused is explained" {
  expect fate("ask amy /sport") == "amy refused at 4ms east has no route onward"
  expect fate("ask amy /news/no") == "amy refused at 34ms paper has no such item"
  mirror = "publisher mirror\nlink mirror east 1ms\nadvertise mirror /"
  expect fate("{mirror}\nask amy /news/no") == "amy refused at 36ms paper, mirror have no such item"
  ring =
    "link hill east 1ms\nroute east / core\nroute core / west\nroute west / hill\nroute hill / east"
  expect fate("{ring}\nask amy /x")
    == "amy refused at 68ms east had seen its tag before, and took it for a loop"
  expect fate("{ring}\nask amy /news/no")
    .ends_with("paper has no such item, and another direction took it for a loop")
}

test "each way to expire is explained" {
  (fault, reason) = each(
    ("lose amy east 100%", "the request from the reader to east was lost: the link dropped it"),
    ("crash core", "the request from east to core was lost: the receiver was down"),
    ("crash paper from 20ms", "paper crashed, and forgot it"),
    ("slow core paper 100ms", "the request reached paper too late"),
    ("slow core paper 60ms", "paper had the answer ready too late"),
    ("slow core east 60ms from 20ms", "the answer reached east too late"),
  )
  expect fate("{fault}\nask amy /news/today lifetime 100ms") == "amy expired at 100ms {reason}"
}

// The answer is lost, so east tries the other way to core. The request never passes a router twice.
test "a request that reaches a router by a second way isn't said to have looped" {
  expect fate("link east west 15ms\ncut core east from 20ms\nask amy /news/today")
    == "amy expired at 4s the answer from core to east was lost: the link was cut "
      + "core had seen its tag before, and took it for a loop"
}

test "a fault that begins after a request has expired isn't its reason" {
  (faults, reason) = each(
    ("crash paper from 40ms", "paper still had no answer when it expired"),
    (
      "slow core paper 10s\ncut core paper from 9s",
      "the request would have reached paper too late",
    ),
  )
  expect fate("{faults}\nask amy /news/today lifetime 20ms") == "amy expired at 20ms {reason}"
}

test "a crowd's loss is traced to the request that it joined" {
  expect town_report("cut core paper from 30ms\nask fans /news/today every 1ms lifetime 300ms")
    == """
      /news/today: 200 requests, 0 answered; paper heard 1
        Combined
          at east, 199 joined fans[1]'s request of 0s: fans[2-200]
        Unanswered
          fans[1] expired at 300ms
            the answer from paper to core was lost: the link was cut
          fans[2-199] expired from 301ms to 498ms
            it waited at east behind fans[1]'s request of 0s
          fans[200] expired at 499ms
            it waited at east behind fans[1]'s request of 0s
            the request from core to paper was lost: the link was cut

      """
}

test "a brief request that arrives after a refusal has lapsed waited behind an older one" {
  asks = "ask ann /x lifetime 200ms\nask bo /x at 10ms\nask cy /x at 300ms lifetime 2ms"
  expect explanations("{unlucky}\n{asks}").last() == ["it waited at r behind bo's request of 10ms"]
}

// Because of dee, s remembers that far lacks the item, and refuses bo's request itself. By then
// near's refusal has lapsed, so bo has a direction left, but expires before it has a turn.
test "a refusal that a router gave from memory is a reason" {
  reasons = explanations("""
    patience 15ms
    router r s
    link r s 20ms
    publisher near
    publisher far
    link near r 5ms
    link far s 1ms
    route r / near
    route r / s
    route s / far
    reader ann at r
    reader bo at r
    reader cy at r
    reader dee at s
    ask bo /x at 26ms lifetime 42ms
    ask ann /x lifetime 50ms
    ask cy /x at 42ms
    ask dee /x
    """)

  expect reasons[0] == ["near, far have no such item"]  // The request itself told s about near.
}

test "a refusal isn't told again by the routers that pass it back" {
  reasons = explanations("""
    router r
    publisher near
    publisher far
    link near r 1ms
    link far r 2ms
    advertise near /
    advertise far /
    reader ann at r delay 10ms
    ask ann /x lifetime 20ms
    """)

  expect reasons == [
    ["near has no such item", "far has no such item", "the refusal reached the reader too late"],
  ]
}

test "an expired request is listed once, with the reasons of all its tries" {
  text = report_on("""
    {chain}
    reader ann at a
    crash b until 700ms
    cut b paper
    ask ann /news/today retry 600ms lifetime 1.8s
    """)

  expect text == """
    /news/today: 1 request, 0 answered, 2 retries; no publisher heard any
      Unanswered
        ann expired at 1.8s
          the request from a to b was lost: the receiver was down
          the request from b to paper was lost: the link was cut

    """
}

test "a refused request gives just that refusal" {
  text = report_on("""
    {chain}
    reader ann at a
    cut a b until 100ms
    ask ann /news/never retry 600ms
    """)

  expect text == """
    /news/never: 1 request, 0 answered, 1 retry; paper heard 1
      Unanswered
        ann refused at 622ms
          paper has no such item

    """
}

test "retries that waited behind their request's own tries give that as a reason" {
  expect town_report("cut east core\nask amy /news/today retry 100ms lifetime 700ms") == """
    /news/today: 1 request, 0 answered, 6 retries; no publisher heard any
      Unanswered
        amy expired at 700ms
          the request from east to core was lost: the link was cut
          it waited at east behind amy's request of 0s
          it waited at east behind amy's retry of 100ms

    """
}

// The first try is slow, so the retry's setback comes first.
test "reasons are in the order that they arose, and not the order of the tries" {
  faults = "slow amy east 1s until 1ms\nlose amy east 100% from 1ms\ncrash east"
  expect fate("{faults}\nask amy /news/today retry 600ms")
    == "amy expired at 4s the request from the reader to east was lost: the link dropped it "
      + "the request from the reader to east was lost: the receiver was down"
}

test "whatever fails, each unanswered request has a reason, which the report shows" (seed: Int) {
  var rng = random.new(seed)
  for _ in 0..5 {
    for network in troubled_tangles(edit rng) {
      plan = parser.parse(network.text)
      past = simulation.run(plan)
      (why, text) = (Reasons(plan, past), write(plan, past))
      for name, outcomes in past.outcomes.group_by(outcome => outcome.ask.name) {
        var unanswered = Set<Text>()
        for outcome in outcomes {
          expect why.of(outcome).is_empty() == (outcome.ending is :answered(_))
          reader = plan.label(outcome.ask.reader)
          _ = match outcome.ending {
            :answered(_) => continue
            :refused(_, _) => unanswered.add("{reader} refused")
            :expired => unanswered.add("{reader} expired")
          }
        }

        expect explained(section_lines(text, name, "Unanswered")) == unanswered
      }
    }
  }
}

test "no fault is blamed for a request that had expired before it began" (seed: Int) {
  var rng = random.new(seed)
  for _ in 0..5 {
    start = 1 + rng.below(60)
    plan = parser.parse(collapsing_tangle(edit rng, start).text)
    past = simulation.run(plan)
    why = Reasons(plan, past)
    for outcome in past.outcomes {
      if outcome.ending is not :expired or outcome.ask.expires > 1ms * start { continue }
      reasons = why.of(outcome)
      expect not reasons.is_empty()
      expect not reasons.any(reason => reason.contains("lost") or reason.contains("crashed"))
    }
  }
}
