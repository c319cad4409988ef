// In these tests, the router is node 0, nodes 1 to 3 ask, and nodes 7 to 9 are asked.
import random
import ./testing/inputs { answer, request }

fn toward(neighbors: [Int]) -> Pending {
  Pending(Node(0), 100ms, neighbors.map(neighbor => Direction {
    neighbor: Node(neighbor),
    matched: 1,
  }))
}

// Handles an input, and describes the messages that it causes.
fn Pending.sends(edit self, now: Duration, input: Input) -> List<Text> {
  @handle(now, input).filter_map(action => {
    :send(to, message) = action else return none
    match message {
      :request(request) => "ask {to} with {request.tag}"
      :answer(answer) => "answer {to} for {answer.tags}"
      :refusal(tag, refusal) => {
        scope = if refusal.involves_loop { " alone" } else { "" }
        "refuse {to} for {tag}{scope}: {refusal.reason.name} at {refusal.by}"
      }
    }
  })
}

fn refused(from: Int, tag: u32, reason: messages.Reason) -> Input {
  refusal = Refusal { reason, by: Node(from), involves_loop: reason == :looped }
  :message(Node(from), :refusal(Tag(tag), refusal))
}

test "requests are combined, and each neighbor gets one answer" {
  var pending = toward([7, 8])
  expect pending.sends(0ms, request(1, 10)) == ["ask 7 with 10"]
  expect pending.handle(1ms, request(2, 20)).has(:note_combined(Tag(20), Tag(10)))
  expect pending.sends(2ms, request(1, 11)) == []
  expect pending.sends(9ms, answer(7)) == ["answer 1 for [10, 11]", "answer 2 for [20]"]
  expect pending.sends(9ms, answer(8)) == []
}

test "a request has expired at its time, even before the alarm rings" {
  var pending = toward([7])
  _ = pending.sends(0ms, request(1, 10, expires: 10ms))
  _ = pending.sends(0ms, request(2, 20, expires: 11ms))
  expect pending.sends(10ms, answer(7)) == ["answer 2 for [20]"]
}

test "a request that arrives expired is ignored" {
  var pending = toward([7])
  expect pending.handle(10ms, request(1, 10, expires: 10ms)) == []
}

test "a request isn't sent back where it came from" {
  var pending = toward([7, 8])
  expect pending.sends(0ms, request(7, 10)) == ["ask 8 with 10"]
}

test "a request with nowhere to go is refused" {
  var pending = toward([7])
  expect pending.sends(0ms, request(7, 10)) == ["refuse 7 for 10: no_route at 0"]
}

test "each refusal moves on to the next direction, and the last is passed to everyone" {
  var pending = toward([7, 8])
  _ = pending.sends(0ms, request(1, 10))
  _ = pending.sends(0ms, request(2, 20))
  expect pending.sends(1ms, refused(7, 10, :no_item)) == ["ask 8 with 10"]
  expect pending.sends(2ms, refused(8, 10, :no_route))
    == ["refuse 1 for 10: no_item at 7", "refuse 2 for 20: no_item at 7"]
}

test "a refusal is remembered until the refused request expires" {
  var pending = toward([7])
  _ = pending.sends(0ms, request(1, 10, expires: 1s))
  _ = pending.sends(1ms, refused(7, 10, :no_item))
  expect pending.sends(999ms, request(2, 20)) == ["refuse 2 for 20: no_item at 7"]
  expect pending.sends(1s, request(3, 30)) == ["ask 7 with 30"]
}

test "a request that comes round again is refused, and its first wait stands" {
  var pending = toward([7])
  _ = pending.sends(0ms, request(1, 10))
  _ = pending.sends(0ms, request(2, 20))
  expect pending.sends(5ms, request(2, 10)) == ["refuse 2 for 10 alone: looped at 0"]
  expect pending.sends(9ms, answer(7)) == ["answer 1 for [10]", "answer 2 for [20]"]
  expect pending.sends(10ms, request(3, 10)) == ["refuse 3 for 10 alone: looped at 0"]
}

test "whoever was combined with a looping request gets a turn" {
  var pending = toward([7, 8])
  _ = pending.sends(0ms, request(1, 10))
  _ = pending.sends(0ms, request(2, 20))
  expect pending.sends(1ms, refused(7, 10, :looped)) == ["ask 8 with 10"]
  expect pending.sends(2ms, refused(8, 10, :no_item))
    == ["refuse 1 for 10 alone: no_item at 8", "ask 7 with 20"]
  expect pending.sends(3ms, answer(7)) == ["answer 2 for [20]"]
}

test "a timeout moves on to the next direction, and a late answer still counts" {
  var pending = toward([7, 8])
  expect pending.handle(0ms, request(1, 10)).has(:set_alarm(100ms, :patience))
  expect pending.sends(99ms, :alarm(:patience)) == []
  expect pending.sends(100ms, :alarm(:patience)) == ["ask 8 with 10"]
  expect pending.sends(101ms, refused(8, 10, :no_route)) == []
  expect pending.sends(300ms, answer(7)) == ["answer 1 for [10]"]
}

test "after a timeout, the request with the most time left has a turn" {
  var pending = toward([7])
  _ = pending.sends(0ms, request(1, 10, expires: 50ms))
  _ = pending.sends(1ms, request(2, 20, expires: 51ms))
  _ = pending.sends(2ms, request(3, 30, expires: 900ms))
  expect pending.sends(50ms, :alarm(:patience)) == ["ask 7 with 30"]
}

test "of those that expire together, the first to arrive has a turn, whoever has left" {
  var pending = toward([7])
  for tag in [u32(40), 30, 10, 20] { _ = pending.sends(0ms, request(1, tag)) }
  expect pending.sends(1ms, refused(7, 40, :looped)).last() == "ask 7 with 30"
  expect pending.sends(101ms, :alarm(:patience)) == ["ask 7 with 10"]
  expect pending.sends(201ms, :alarm(:patience)) == ["ask 7 with 20"]
  expect pending.sends(301ms, :alarm(:patience)) == []
}

test "newcomers don't keep a router on a silent direction" {
  var pending = toward([7, 8])
  _ = pending.sends(0ms, request(1, 10, expires: 1s))
  _ = pending.sends(90ms, request(2, 20, expires: 2s))
  expect pending.sends(100ms, :alarm(:patience)) == ["ask 8 with 10"]
}

test "a neighbor's silence adds up across requests that expire, until the next round" {
  var pending = toward([7, 8])
  expect pending.sends(0ms, request(1, 10, expires: 60ms)) == ["ask 7 with 10"]
  _ = pending.sends(50ms, request(1, 11, expires: 110ms))
  expect pending.sends(60ms, :alarm(:patience)) == ["ask 7 with 11"]
  _ = pending.sends(100ms, request(1, 12, expires: 210ms))
  expect pending.sends(110ms, :alarm(:patience)) == ["ask 8 with 12"]
  _ = pending.sends(200ms, request(1, 13, expires: 310ms))
  expect pending.sends(210ms, :alarm(:patience)) == ["ask 7 with 13"]
  _ = pending.sends(300ms, request(1, 14))
  expect pending.sends(310ms, :alarm(:patience)) == ["ask 8 with 14"]
}

test "a request that finds the router idle begins with the first direction" {
  var pending = toward([7, 8])
  _ = pending.sends(0ms, request(1, 10))
  expect pending.sends(100ms, :alarm(:patience)) == ["ask 8 with 10"]
  _ = pending.sends(110ms, answer(8))
  expect pending.sends(120ms, request(1, 11)) == ["ask 7 with 11"]
}

test "a late refusal of an earlier tag's loop doesn't end the current attempt" {
  var pending = toward([7])
  _ = pending.sends(0ms, request(1, 10))
  _ = pending.sends(0ms, request(2, 20))
  _ = pending.sends(0ms, request(3, 30, expires: 1s))
  expect pending.sends(100ms, :alarm(:patience)) == ["ask 7 with 20"]
  expect pending.sends(101ms, refused(7, 10, :looped)) == ["refuse 1 for 10 alone: looped at 7"]
}

test "directions to a publisher that lacks the item are skipped, until that news expires" {
  ways = [(7, 5), (8, 5), (9, 6)].map(((neighbor, publisher)) => Direction {
    neighbor: Node(neighbor),
    publisher: Node(publisher),
    matched: 1,
  })

  var pending = Pending(Node(0), 100ms, ways)
  lacks: List<Lack> = [Lack { publisher: Node(5), until: 1s }]
  informed = Request { tag: Tag(10), expires: 4s, lacks }
  expect pending.handle(0ms, :message(Node(1), :request(informed)))
    .has(:send(Node(9), :request(informed)))
  expect pending.sends(1s, :alarm(:patience)) == ["ask 7 with 10"]
}

test "a newcomer is combined with an older request that a lapsed refusal lets go first" {
  var pending = toward([7, 8])
  _ = pending.sends(0ms, request(1, 10, expires: 500ms))
  _ = pending.sends(0ms, request(2, 20))
  expect pending.sends(1ms, refused(7, 10, :no_item)) == ["ask 8 with 10"]
  expect pending.sends(101ms, :alarm(:patience)) == ["ask 8 with 20"]
  expect pending.sends(201ms, :alarm(:patience)) == []

  actions = pending.handle(600ms, request(3, 30, expires: 601ms))
  expect actions.has(:send(Node(7), :request(Request { tag: Tag(20), expires: 4s })))
  expect actions.has(:note_combined(Tag(30), Tag(20)))
}

test "a refusal of a brief request doesn't cut short the memory of an earlier one" {
  var pending = toward([7])
  _ = pending.sends(0ms, request(1, 10))
  _ = pending.sends(0ms, request(2, 20, expires: 1s))
  expect pending.sends(100ms, :alarm(:patience)) == ["ask 7 with 20"]
  _ = pending.sends(150ms, refused(7, 10, :no_item))
  _ = pending.sends(250ms, refused(7, 20, :no_item))
  expect pending.sends(2s, request(3, 30)) == ["refuse 3 for 30: no_item at 7"]
}

test "a refusal of a request that has expired is ignored, even before the alarm rings" {
  var pending = toward([7])
  _ = pending.sends(0ms, request(1, 10, expires: 10ms))
  _ = pending.sends(0ms, request(2, 20))
  expect pending.sends(10ms, refused(7, 10, :no_item)) == []
  expect pending.sends(10ms, :alarm(:patience)) == ["ask 7 with 20"]
}

// A router whose only route leads to publisher 5, by node 7.
fn toward_publisher() -> Pending {
  Pending(Node(0), 100ms, [Direction { neighbor: Node(7), publisher: Node(5), matched: 1 }])
}

// A request that brings news that publisher 5 lacks the item.
fn informed_request(from: Int, tag: u32, until: Duration) -> Input {
  lacks: List<Lack> = [Lack { publisher: Node(5), until }]
  :message(Node(from), :request(Request { tag: Tag(tag), expires: 4s, lacks }))
}

test "news of a lack lasts as long as the longest that was heard, in either order" {
  (first, second) = each((1s, 3s), (3s, 1s))
  var pending = toward_publisher()
  _ = pending.sends(0ms, informed_request(1, 10, first))
  _ = pending.sends(0ms, informed_request(1, 11, second))
  expect pending.sends(2s, request(2, 20)) == ["refuse 2 for 20: no_item at 5"]
  expect pending.sends(3s, request(2, 21)) == ["ask 7 with 21"]
}

test "news that comes back with a loop refuses only those with no other way" {
  to_five = Direction { neighbor: Node(7), publisher: Node(5), matched: 1 }
  to_six = Direction { neighbor: Node(8), publisher: Node(6), matched: 1 }
  var pending = Pending(Node(0), 100ms, [to_five, to_six])
  _ = pending.sends(0ms, request(1, 10))
  _ = pending.sends(0ms, request(2, 20))
  _ = pending.sends(0ms, request(8, 30))

  lacks: List<Lack> = [Lack { publisher: Node(5), until: 4s }]
  refusal = Refusal { reason: :no_item, by: Node(5), involves_loop: true, lacks }
  expect pending.sends(1ms, :message(Node(7), :refusal(Tag(10), refusal)))
    == ["refuse 8 for 30: no_item at 5", "ask 8 with 10"]
  expect pending.sends(2ms, answer(8)) == ["answer 1 for [10]", "answer 2 for [20]"]
}

const hello = Cached { content: "hello", stale_at: 2s }

test "a new request is answered from a copy, whatever the routes say, and goes no further" {
  var pending = toward(each([], [1], [7]))
  expect pending.handle(0ms, request(1, 10), hello) == [
    :set_alarm(4s, :expiry(Tag(10))),
    :send(Node(1), :answer(Answer { content: "hello", stale_at: 2s, tags: [Tag(10)] })),
  ]
  expect pending.sends(1ms, answer(7)) == []
}

test "a copy answers no request that has expired, and no tag that it has answered before" {
  var pending = toward([7])
  expect pending.handle(10ms, request(1, 10, expires: 10ms), hello) == []
  _ = pending.handle(10ms, request(1, 11), hello)
  expect pending.handle(11ms, request(2, 11), hello)
    == [:send(Node(2), :refusal(Tag(11), loop_at(Node(0))))]
}

test "news of a lack is kept, even from a request that a copy answers" {
  var pending = toward_publisher()
  _ = pending.handle(0ms, informed_request(1, 10, 3s), hello)
  expect pending.sends(2s, request(2, 20)) == ["refuse 2 for 20: no_item at 5"]
}

// The tag that should be sent next, found by going through all of the waits.
fn Pending.plain_turn(self, now: Duration) -> Tag? {
  @waits.by_tag
    .filter((_, wait) => wait.first_left(now, @blocks, @waits.directions) is not none)
    .entry_list()
    .max_by(
      entry => (not entry.value.asked.is_empty(), entry.value.expires, -entry.value.arrival)
    )?.key
}

// Refusals often lapse here, and expiry alarms ring late or never.
test "the next turn and the hopeless waits are those that a plain search finds" (seed: Int) {
  most_lifetime = each(4, 30)
  var rng = random.new(seed), now = 0s
  var pending = Pending(Node(0), 20ms, [(7, 5), (8, 5), (9, 6)].map(((to, by)) => Direction {
    neighbor: Node(to),
    publisher: Node(by),
    matched: 1,
  }))

  for step in 0..100 {
    now += 5ms * rng.below(3)
    (tag, earlier, neighbor) = (u32(step), u32(rng.below(step + 1)), 7 + rng.below(3))
    expires = now + 10ms * rng.below(most_lifetime)
    _ = pending.handle(now, match rng.below(20) {
      0 => answer(neighbor)
      1 => informed_request(1, tag, until: now + 30ms)
      2..=4 => refused(neighbor, earlier, :no_item)
      5..=6 => refused(neighbor, earlier, :looped)
      7..=8 => :alarm(:expiry(Tag(earlier)))
      9..=13 => :alarm(:patience)
      14 => request(neighbor, tag, expires)
      else => request(1, tag, expires)
    })

    var trial = copy pending.waits
    expect trial.next_turn(now, pending.blocks)?.0 == pending.plain_turn(now)
    expect trial.find_hopeless(now, pending.blocks)
      == pending.waits.by_tag.filter((_, wait) => pending.verdict(now, wait) is not none).keys()
  }
}
