import random
import ./parser
import ./simulation
import ./testing/tangles {
  cached_tangle, collapsing_tangle, lapsing_tangle, retrying_tangle, tangle,
}

// The reasons that are given for each request that went unanswered.
fn explanations(text: Str) -> List<List<Text>> {
  plan = parser.parse(text)
  past = simulation.run(plan)
  why = Reasons(plan, past)
  past.outcomes.filter_map(outcome => {
    if outcome.ending is not :answered(_) { return why.of(outcome) }
    expect why.of(outcome).is_empty()
    none
  })
}

test "whatever fails, each unanswered request has a reason" (seed: Int) {
  var rng = random.new(seed)
  for _ in 0..5 {
    expect not explanations(tangle(edit rng, is_troubled: true).text).has([])
  }
}

test "each unanswered request has a reason, as refusals lapse" (seed: Int) {
  var rng = random.new(seed)
  for _ in 0..5 {
    expect not explanations(lapsing_tangle(edit rng).text).has([])
  }
}

test "each unanswered request has a reason, with caches" (seed: Int) {
  var rng = random.new(seed)
  for _ in 0..3 {
    expect not explanations(cached_tangle(edit rng, is_troubled: true).text).has([])
  }
}

test "each unanswered request has a reason, with retries" (seed: Int) {
  var rng = random.new(seed)
  for _ in 0..3 {
    expect not explanations(retrying_tangle(edit rng).text).has([])
  }
}

test "no fault is blamed for a request that had expired before it began" (seed: Int) {
  var rng = random.new(seed)
  for _ in 0..5 {
    start = 1 + rng.below(60)
    plan = parser.parse(collapsing_tangle(edit rng, start).text)
    past = simulation.run(plan)
    why = Reasons(plan, past)
    for outcome in past.outcomes {
      if outcome.ending is not :expired or outcome.ask.expires > 1ms * start { continue }
      reasons = why.of(outcome)
      expect not reasons.is_empty()
      expect not reasons.any(reason => reason.contains("lost") or reason.contains("crashed"))
    }
  }
}

// The nearer publisher lacks the item, and the other never replies.
const unlucky = """
  patience 50ms
  router r
  publisher lacking
  publisher silent
  link lacking r 1ms
  link silent r 2ms
  advertise lacking /
  advertise silent /
  crash silent
  reader ann at r
  reader bo at r
  reader cy at r
  """

test "a brief request that arrives after a refusal has lapsed waited behind an older one" {
  asks = "ask ann /x lifetime 200ms\nask bo /x at 10ms\nask cy /x at 300ms lifetime 2ms"
  expect explanations("{unlucky}\n{asks}").last() == ["it waited at r behind bo's request of 10ms"]
}

// Because of dee, s remembers that far lacks the item, and refuses bo's request itself. By then
// near's refusal has lapsed, so bo has a direction left, but expires before it has a turn.
test "a refusal that a router gave from memory is a reason" {
  reasons = explanations("""
    patience 15ms
    router r s
    link r s 20ms
    publisher near
    publisher far
    link near r 5ms
    link far s 1ms
    route r / near
    route r / s
    route s / far
    reader ann at r
    reader bo at r
    reader cy at r
    reader dee at s
    ask bo /x at 26ms lifetime 42ms
    ask ann /x lifetime 50ms
    ask cy /x at 42ms
    ask dee /x
    """)

  expect reasons[0] == ["near, far have no such item"]  // The request itself told s about near.
}

test "a refusal isn't told again by the routers that pass it back" {
  reasons = explanations("""
    router r
    publisher near
    publisher far
    link near r 1ms
    link far r 2ms
    advertise near /
    advertise far /
    reader ann at r delay 10ms
    ask ann /x lifetime 20ms
    """)

  expect reasons == [
    ["near has no such item", "far has no such item", "the refusal reached the reader too late"],
  ]
}
