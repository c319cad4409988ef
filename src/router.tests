import ./routes { Route }
import ./testing/inputs { answer, request }

const today = Name { parts: ["news", "today"] }
const archive = Name { parts: ["news", "archive"] }

// A router that sends /news to node 7, and /news/archive to node 8.
fn news_router(capacity: Capacity? = none) -> Router {
  var routes = Routes()
  routes.add(Name { parts: ["news"] }, Route { neighbor: Node(7) })
  routes.add(archive, Route { neighbor: Node(8) })
  Router(Node(0), 100ms, routes, capacity)
}

fn Router.recipients(edit self, now: Duration, name: Name, input: Input) -> List<Int> {
  @handle(now, name, input).actions.filter_map(action => {
    :send(to, _) = action else return none
    Int(to)
  })
}

test "different names are neither combined nor answered together" {
  var router = news_router()
  expect router.recipients(0ms, today, request(1, 10)) == [7]
  expect router.recipients(0ms, archive, request(2, 20)) == [8]
  expect router.recipients(5ms, today, answer(7)) == [1]
}

test "a name is forgotten once its requests have expired" {
  var router = news_router()
  _ = router.handle(0ms, today, request(1, 10, expires: 1s))
  _ = router.handle(1s, today, :alarm(:expiry(Tag(10))))
  _ = router.handle(1s, archive, answer(7))
  expect router.by_name.is_empty()
}

test "a crash loses the waits, and keeps the routes" {
  var router = news_router()
  _ = router.handle(0ms, today, request(1, 10))
  expect router.crash() == [(today, Tag(10))]
  expect router.recipients(5ms, today, answer(7)) == []
  expect router.recipients(6ms, today, request(1, 11)) == [7]
}

// A router with room for two copies, which keeps one of `today` at 5ms, fresh until 500ms.
fn stocked_router() -> Router {
  var router = news_router(capacity: 2)
  expect router.handle(0ms, today, request(1, 10)).notes == [:miss(Tag(10))]
  expect router.handle(5ms, today, answer(7, stale_at: 500ms)).notes == [:kept(500ms)]
  router
}

test "a copy answers just its own name, until it's stale" {
  var router = stocked_router()
  expect router.recipients(6ms, Name { parts: ["news"] }, request(2, 20)) == [7]
  expect router.recipients(6ms, Name { parts: ["news", "today", "noon"] }, request(2, 21)) == [7]
  expect router.recipients(499ms, today, request(2, 22)) == [2]
  expect router.recipients(500ms, today, request(2, 23)) == [7]
}

test "an answer that's stale on arrival is passed on, and not kept" {
  var router = news_router(capacity: 2)
  _ = router.handle(0ms, today, request(1, 10))
  Response { notes, actions } = router.handle(5ms, today, answer(7, stale_at: 5ms))
  expect notes == [] and actions is [:send(_, :answer(_))]
}

test "an answer isn't kept if nobody is waiting, even before the alarm rings" {
  var router = news_router(capacity: 2)
  expect router.handle(0ms, today, answer(7)).notes == []
  _ = router.handle(1ms, today, request(1, 10, expires: 5ms))
  expect router.handle(5ms, today, answer(7)).notes == []
  expect router.recipients(6ms, today, request(1, 11)) == [7]
}

test "a second answer doesn't renew a copy" {
  var router = stocked_router()
  expect router.handle(6ms, today, answer(7, stale_at: 900ms)).notes == []
  expect router.recipients(500ms, today, request(2, 20)) == [7]
}

test "a looping or expired request isn't a hit or a miss, and doesn't save a copy from eviction" {
  var router = stocked_router()
  _ = router.handle(6ms, archive, request(1, 11))
  _ = router.handle(7ms, archive, answer(7))
  expect router.handle(8ms, today, each(request(2, 10), request(2, 20, expires: 8ms))).notes == []

  sport = Name { parts: ["news", "sport"] }
  _ = router.handle(9ms, sport, request(1, 12))
  expect router.handle(10ms, sport, answer(7)).notes == [:evicted(today), :kept(1s)]
}

test "a copy outlives the requests for its name, but not a crash" {
  var router = news_router(capacity: 1)
  _ = router.handle(0ms, today, request(1, 10, expires: 1s))
  _ = router.handle(5ms, today, answer(7, stale_at: 9s))
  _ = router.handle(1s, today, :alarm(:expiry(Tag(10))))
  expect router.handle(2s, today, request(1, 11, expires: 9s)).notes == [:hit(Tag(11))]
  expect router.crash() == []
  expect router.handle(3s, today, request(1, 12, expires: 9s)).notes == [:miss(Tag(12))]
}
