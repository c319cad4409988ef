// In these tests, nodes 1 to 3 ask, and nodes 7 to 9 are asked.

fn toward(neighbors: [Int]) -> Pending {
  Pending(neighbors.map(neighbor => Direction { neighbor: Node(neighbor), matched: 1 }))
}

// Handles an input, and describes the messages that it causes.
fn Pending.sends(edit self, now: Duration, input: Input) -> List<Text> {
  @handle(now, input).filter_map(action => {
    :send(to, message) = action else return none
    match message {
      :request(request) => "ask {to} with {request.tag}"
      :answer(answer) => "answer {to} for {answer.tags}"
    }
  })
}

fn request(from: Int, tag: u32, expires: Duration = 4s) -> Input {
  :message(Node(from), :request(Request { tag: Tag(tag), expires }))
}

fn answer(from: Int) -> Input {
  :message(Node(from), :answer(Answer { content: "hi", tags: [] }))
}

test "requests are combined, and each neighbor gets one answer" {
  var pending = toward([7, 8])
  expect pending.sends(0ms, request(1, 10)) == ["ask 7 with 10"]
  expect pending.handle(1ms, request(2, 20)).has(:note_combined(Tag(20), Tag(10)))
  expect pending.sends(2ms, request(1, 11)) == []
  expect pending.sends(9ms, answer(7)) == ["answer 1 for [10, 11]", "answer 2 for [20]"]
  expect pending.sends(9ms, answer(8)) == []
}

test "a request has expired at its time, even before the alarm rings" {
  var pending = toward([7])
  _ = pending.sends(0ms, request(1, 10, expires: 10ms))
  _ = pending.sends(0ms, request(2, 20, expires: 11ms))
  expect pending.sends(10ms, answer(7)) == ["answer 2 for [20]"]
}

test "a request that arrives expired is ignored" {
  var pending = toward([7])
  expect pending.handle(10ms, request(1, 10, expires: 10ms)) == []
}

test "a request isn't sent back where it came from" {
  var pending = toward([7, 8])
  expect pending.sends(0ms, request(7, 10)) == ["ask 8 with 10"]
}
