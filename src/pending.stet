// What one router remembers about one name, and the rules that it follows for it. Nothing here
// sends a message or reads a clock: `handle` is told the time, and returns what to do.
import ./messages { Answer, Message, Node, Request, Tag }
import ./routes { Direction }

pub type Input = message(from: Node, Message) | alarm(Alarm)

pub type Alarm = expiry(Tag)

pub type Action =
  | send(to: Node, Message)
  | set_alarm(at: Duration, Alarm)
  | note_combined(Tag, behind: Tag)  // This one is only for whoever is watching.

// A neighbor's request, which hasn't been settled yet.
data Wait { neighbor: Node, expires: Duration }

// The request that's out, on behalf of everyone who's waiting.
data Attempt { neighbor: Node, tag: Tag }

pub type Pending {
  directions: List<Direction>,
  waits: Map<Tag, Wait> = Map(),
  attempt: Attempt? = none,
}

pub fn Pending.new(take directions: List<Direction>) -> Pending { Pending { directions } }

pub fn Pending.handle(edit self, now: Duration, input: Input) -> List<Action> {
  // An answer goes only to neighbors with an unexpired wait.
  claim every action in result {
    if action is :send(to, :answer(_)) {
      any _, wait in old @waits { wait.neighbor == to and now < wait.expires }
    }
  }

  // Each of them gets it, and then nobody is waiting.
  claim if input is :message(_, :answer(answer)) {
    @waits.is_empty() and every _, wait in old @waits {
      if now < wait.expires { answers(result, wait.neighbor, answer.content) }
    }
  }

  // Only a neighbor's own request makes it wait, and only until that request expires.
  claim every tag, wait in @waits {
    input == :message(wait.neighbor, :request(Request { tag, expires: wait.expires }))
      or (old @waits).get(tag) is some(was)
        and was.neighbor == wait.neighbor
        and was.expires == wait.expires
  }

  match input {
    :message(from, :request(request)) => @on_request(now, from, request)
    :message(_, :answer(answer)) => @on_answer(now, answer.content)
    :alarm(:expiry(tag)) => @on_expiry(now, tag)
  }
}

spec fn answers(actions: [Action], neighbor: Node, content: Str) -> Bool {
  any action in actions {
    action is :send(to, :answer(answer)) and to == neighbor and answer.content == content
  }
}

fn Pending.on_request(edit self, now: Duration, from: Node, request: Request) -> List<Action> {
  Request { tag, expires } = request
  if expires <= now { return [] }

  @waits[tag] = Wait { neighbor: from, expires }
  var actions: List<Action> = [:set_alarm(expires, :expiry(tag))]
  if @attempt is some(attempt) {
    actions.push(:note_combined(tag, attempt.tag))
  } else if @directions.first_where(direction => direction.neighbor != from) is some(direction) {
    @attempt = Attempt { neighbor: direction.neighbor, tag }
    actions.push(:send(direction.neighbor, :request(request)))
  }

  actions
}

fn Pending.on_answer(edit self, now: Duration, content: Str) -> List<Action> {
  var tags_by_neighbor = Map<Node, List<Tag>>()
  for tag, wait in @waits {
    if now < wait.expires { tags_by_neighbor.get_or_insert(wait.neighbor, []).push(tag) }
  }

  @waits.clear()
  @attempt = none
  tags_by_neighbor.map((neighbor, tags) => Action.send(neighbor, :answer(Answer { content, tags })))
}

fn Pending.on_expiry(edit self, now: Duration, tag: Tag) -> List<Action> {
  if @waits.get(tag) is some(wait) and wait.expires <= now { @waits.swap_remove(tag) }
  []
}
