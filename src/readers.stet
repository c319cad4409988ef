// The readers: the tries that they send, and which of their requests each reply ends.
import random
import ./history { Ending, Event, EventId, History, Outcome, Try }
import ./messages { Message, Node, Refusal, Request, Tag }
import ./names { Name }
import ./scenario { Ask, AskId }

pub type Reply = answer(arrival: EventId) | refusal(at: Duration, Refusal)

// How far a request has got. With no reply, it's open until it expires.
pub data Progress { first_tag: Tag, retries: Int = 0, reply: Reply? = none }

pub type Readers {
  pub readonly asks: [Ask],
  pub readonly progress: List<Progress> = [],  // There's one for each of `asks`.
  pub readonly tries: Map<Tag, Try> = Map(),
  tags: random.Rng,
  // The requests that a reader has made under a name, and had no reply to.
  awaiting: Map<(Node, Name), List<AskId>> = Map(),
}

pub fn Readers.new(asks: [Ask], take tags: random.Rng) -> Readers {
  var readers = Readers { asks, tags }
  for index, ask in asks {
    first_tag = readers.draw_tag(Try { ask_id: AskId(index), at: ask.at })
    readers.progress.push(Progress { first_tag })
  }

  readers
}

// A tag that's been drawn already is drawn again, so the history can tell tries apart by tag.
fn Readers.draw_tag(edit self, tried: Try) -> Tag {
  loop {
    tag = Tag(u32.wrap(@tags.next()))
    if not @tries.has(tag) {
      @tries[tag] = tried
      return tag
    }
  }
}

pub fn Readers.is_open(self, now: Duration, id: AskId) -> Bool {
  @progress[Int(id)].reply is none and now < @asks[Int(id)].expires
}

// Whether a request has been answered, been refused or expired.
pub spec fn Readers.is_over(self, now: Duration, id: AskId) -> Bool {
  (@progress.get(Int(id)) is some(progress) and progress.reply is not none)
    or (@asks.get(Int(id)) is some(ask) and ask.expires <= now)
}

pub fn Readers.first_try(edit self, id: AskId) -> Request {
  ask = @asks[Int(id)]
  @awaiting.get_or_insert((ask.reader, ask.name), []).push(id)
  Request { tag: @progress[Int(id)].first_tag, expires: ask.expires }
}

// The request's next try, if it's still open.
pub fn Readers.retry(edit self, now: Duration, id: AskId) -> Request? {
  if not @is_open(now, id) { return none }

  @progress[Int(id)].retries += 1
  Request { tag: @draw_tag(Try { ask_id: id, at: now }), expires: @asks[Int(id)].expires }
}

// An answer settles all of the reader's unexpired requests for the name, and a refusal just the one
// that it's a try of.
pub fn Readers.receive(
  edit self,
  now: Duration,
  reader: Node,
  name: Name,
  arrival: EventId,
  message: Message,
) {
  // An answer, or a refusal of any of its tries, ends a request that the reader has open.
  claim every id in (old @awaiting).get((reader, name)) else [] {
    if message is :answer(_)
        or message is :refusal(tag, _) and (old @tries).get(tag)?.ask_id == id {
      @is_over(now, id)
    }
  }

  // It reopens none.
  claim every index, was in old @progress {
    @progress.get(index) is some(progress) and (was.reply is none or progress.reply is not none)
  }

  refused: AskId? = if message is :refusal(tag, _) { @tries[tag].ask_id } else { none }
  edit ids = @awaiting[(reader, name)]
  ids.retain(id => {
    if @asks[Int(id)].expires <= now { return false }

    @progress[Int(id)].reply = match message {
      :answer(_) => Reply.answer(arrival)
      :refusal(_, refusal) if refused == id => :refusal(now, refusal)
      :refusal(_, _) => return true
      :request(_) => panic("no route leads to a reader")
    }

    false
  })
}

// The history of a run that's over, when each request that had no reply has expired.
pub fn Readers.into_history(take self, take events: List<Event>) -> History {
  var outcomes = List<Outcome>()
  for index, Progress { first_tag, retries, reply } in @progress {
    ask = @asks[index]
    outcomes.push(Outcome { id: AskId(index), ask, first_tag, retries, ending: ending(reply) })
  }

  History { events, outcomes, tries: take @tries }
}

fn ending(reply: Reply?) -> Ending {
  claim (result is :expired) == (reply is none)

  match reply {
    some(:answer(arrival)) => :answered(arrival)
    some(:refusal(at, refusal)) => :refused(at, refusal)
    none => :expired
  }
}
