// What comes first when replies, first tries and retries are due at one instant.
import random
import ./testing/networks { chain }
import ./testing/runs { endings, report_on, retries }
import ./testing/tangles { mesh, wanting_at_once, without_delays }

test "a reply that arrives just when a retry is due comes first" {
  expect retries("ask ann /news/today retry 62ms") == "[] 1 answered at 62ms; heard 1"
  expect retries("ask ann /news/today retry 61999us") == "[61.999ms] 1 answered at 62ms; heard 2"
  expect retries("ask ann /sport retry 2ms") == "[] 1 no_route at east; heard 0"

  // This answer isn't even sent until the retry is due.
  expect retries("reader cy at east delay 0s\nask cy /news/today retry 60ms")
    == "[] 1 answered at 60ms; heard 1"
}

test "no retry is counted if the reply comes just when it's due" {
  text = report_on("""
    {chain}
    reader ann at a
    ask ann /news/today retry 22ms
    ask ann /sport at 1s retry 2ms
    """)

  expect text == """
    /news/today: 1 request, 1 answered; paper heard 1
      Return paths
        paper sent "Rain" at 11ms → b → a → ann at 22ms

    /sport: 1 request, 0 answered; no publisher heard any
      Unanswered
        ann refused at 1.002s
          a has no route onward

    """
}

test "with no delays, a reply to an earlier try still prevents a retry" {
  instant = """
    reader cy at core delay 0s
    reader di at core delay 0s
    publisher desk
    link desk core 0s
    advertise desk /desk
    item desk /desk
    ask cy /desk retry 600ms
    """

  expect retries("{instant}\nslow desk core 600ms until 1ms") == "[] 1 answered at 600ms; heard 1"

  // Di's request brings the answer that cy's first try is still waiting for.
  expect retries("{instant}\ncrash desk until 1ms\nask di /desk at 600ms")
    == "[] 2 answered at 600ms; heard 1"

  // If that try was lost on the way, the retry joins her request.
  expect retries("{instant}\nlose cy core 100% until 1ms\nask di /desk at 600ms")
    == "[600ms] 2 answered at 600ms; heard 1"
}

test "with no delays, readers who retry at once are combined" {
  text = report_on("""
    router a
    publisher paper
    link a paper 0s
    advertise paper /
    item paper /x X
    reader fans at a count 300 delay 0s
    crash a until 100ms
    ask fans /x retry 600ms
    """)

  expect text == """
    /x: 300 requests, 300 answered, 300 retries; paper heard 1
      Return paths
        paper sent "X" at 600ms → a → fans[1-300] at 600ms
      Combined
        at a, 299 joined fans[1]'s retry of 600ms: fans[2-300]

    """
}

test "with no delays, retries join a first try of the same time" {
  text = report_on("""
    router a
    publisher paper
    link a paper 0s
    advertise paper /
    item paper /x X
    reader ann at a delay 0s
    reader fans at a count 3 delay 0s
    lose fans a 100% until 1ms
    ask fans /x retry 600ms
    ask ann /x at 600ms
    """)

  expect text == """
    /x: 4 requests, 4 answered, 3 retries; paper heard 1
      Return paths
        paper sent "X" at 600ms → a → ann, fans[1-3] at 600ms
      Combined
        at a, 3 joined ann's request of 600ms: fans[1-3]

    """
}

test "readers who retry at once fare just as if they had first asked then" (seed: Int) {
  var rng = random.new(seed)
  routers = 1 + rng.below(5)
  network = mesh(edit rng, routers, publishers: 1 + rng.below(2))
  groups = List.filled_by(1 + rng.below(4), _ => (rng.below(routers), 1ms * (rng.below(4) / 3)))
  for text in [network, without_delays(network)] {
    expect endings(text + wanting_at_once(groups.map(group => (group.0, group.1, true))))
      == endings(text + wanting_at_once(groups.map(group => (group.0, group.1, false))))
  }
}

test "with no delays, first tries and retries that are due at once cost one request" (seed: Int) {
  var rng = random.new(seed)
  routers = 1 + rng.below(5)
  groups = List.filled_by(2 + rng.below(3), at => {
    (rng.below(routers), 0s, at == 0 or (at > 1 and rng.chance(0.5)))
  })

  var text = "publisher p\nadvertise p /\nitem p /x\nrouter r0\nlink p r0 0s\n"
  for router in 1..routers {
    text.add("router r{router}\nlink r{router} r{router - 1} 0s\n")
  }

  expect endings(text + wanting_at_once(groups)) == "{3 * groups.size} answered at 600ms; heard 1"
}
