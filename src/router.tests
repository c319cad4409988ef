import ./messages { Answer, Request }
import ./routes { Route }

const today = Name { parts: ["news", "today"] }
const archive = Name { parts: ["news", "archive"] }

// A router that sends /news to node 7, and /news/archive to node 8.
fn news_router() -> Router {
  var routes = Routes()
  routes.add(Name { parts: ["news"] }, Route { neighbor: Node(7) })
  routes.add(archive, Route { neighbor: Node(8) })
  Router(Node(0), 100ms, routes)
}

fn Router.recipients(edit self, now: Duration, name: Name, input: Input) -> List<Int> {
  @handle(now, name, input).filter_map(action => {
    :send(to, _) = action else return none
    Int(to)
  })
}

fn request(from: Int, tag: u32) -> Input {
  :message(Node(from), :request(Request { tag: Tag(tag), expires: 1s }))
}

fn answer() -> Input {
  :message(Node(7), :answer(Answer { content: "hi", stale_at: 1s, tags: [] }))
}

test "different names are neither combined nor answered together" {
  var router = news_router()
  expect router.recipients(0ms, today, request(1, 10)) == [7]
  expect router.recipients(0ms, archive, request(2, 20)) == [8]
  expect router.recipients(5ms, today, answer()) == [1]
}

test "a name is forgotten once its requests have expired" {
  var router = news_router()
  _ = router.handle(0ms, today, request(1, 10))
  _ = router.handle(1s, today, :alarm(:expiry(Tag(10))))
  _ = router.handle(1s, archive, answer())
  expect router.by_name.is_empty()
}

test "a crash loses the waits, and keeps the routes" {
  var router = news_router()
  _ = router.handle(0ms, today, request(1, 10))
  expect router.crash() == [(today, Tag(10))]
  expect router.recipients(5ms, today, answer()) == []
  expect router.recipients(6ms, today, request(1, 11)) == [7]
}
