// Checks that a whole run kept a rule, going by its events and not by what the nodes remember.
import ../adverts
import ../cache { CacheNote }
import ../history { Ending, Event, EventId, History, Outcome }
import ../messages { Answer, Lack, Message, Node, Refusal, Request, Tag }
import ../names { Name }
import ../parser
import ../scenario { AskId, Scenario }
import ../simulation { run }

// `hopes` are the publishers that the neighbor leads to, apart from those known to lack the item.
data Sending { to: Node, at: Duration, deadline: Duration, hopes: List<Node> }

fn names_publisher(lacks: [Lack], now: Duration, publisher: Node) -> Bool {
  lacks.any(lack => lack.publisher == publisher and now < lack.until)
}

// Whether it's refused by its neighbor, or by news from a publisher that it might have reached.
fn Sending.is_refused_by(self, now: Duration, from: Node, message: Message) -> Bool {
  match message {
    :refusal(_, _) if from == @to => true
    :refusal(_, Refusal { lacks, .. }) | :request(Request { lacks, .. }) =>
      @hopes.any(publisher => names_publisher(lacks, now, publisher))
    :answer(_) => false
  }
}

// Checks that a router asks for a name again only after an answer, a refusal, a timeout or a crash.
pub fn audit_combining(text: Str) {
  plan = parser.parse(text)
  tables = adverts.routes_for(plan)
  var out = Map<(Node, Name), Sending>()
  for Event { at, node, name, what, .. } in run(plan).events {
    router = plan.member(node)
    if router.role is not :router { continue }

    match what {
      :sent(to, :request(request)) => {
        if out.get((node, name)) is some(last) {
          expect last.deadline <= at or router.outages.any(outage => last.at < outage.from <= at)
        }

        hopes = tables[Int(node)].directions(name)
          .filter_map(direction => if direction.neighbor == to {
            direction.publisher
          } else {
            none
          })
          .filter(publisher => not names_publisher(request.lacks, at, publisher))
        deadline = min(at + plan.patience, request.expires)
        out[(node, name)] = Sending { to, at, deadline, hopes }
      }
      :received(_, :answer(_)) => out.swap_remove((node, name))
      :received(from, message) => if out.get((node, name)) is some(last)
          and last.is_refused_by(at, from, message) {
        out.swap_remove((node, name))
      }
      else => {}
    }
  }
}

// A request that has reached a node, and had no reply.
data Debt { node: Node, neighbor: Node, name: Name, request: Request, is_due: Bool = false }

// Checks the answers against the requests, going only by what crossed the links and the crashes.
pub fn audit_answers(past: History) {
  var debts = List<Debt>()
  for Event { at, node, name, what, .. } in past.events {
    match what {
      :received(neighbor, :request(request)) => debts.push(Debt { node, neighbor, name, request })
      :received(_, :answer(_)) => for edit debt in debts {
        if debt.node == node and debt.name == name and at < debt.request.expires {
          debt.is_due = true
        }
      }
      :sent(to, :answer(answer)) => {
        expect not answer.tags.is_empty()
        for tag in answer.tags {
          debt = pay(edit debts, node, to, tag)
          expect debt.name == name and at < debt.request.expires
        }
      }
      :sent(to, :refusal(tag, _)) => _ = pay(edit debts, node, to, tag)
      :forgot(tag) => debts.retain(debt => debt.node != node or debt.request.tag != tag)
      else => {}
    }
  }

  expect not debts.any(debt => debt.is_due)
}

fn pay(edit debts: List<Debt>, node: Node, neighbor: Node, tag: Tag) -> Debt {
  index =
    debts.find_where(debt => (debt.node, debt.neighbor, debt.request.tag) == (node, neighbor, tag))
  debts.remove(index else panic("a reply went to a neighbor that had no such request"))
}

// Checks one router's cache against a plain list of its fresh copies, in order of use. It goes only
// by what crossed the links and the crashes.
pub fn audit_cache(plan: Scenario, past: History, router: Node) {
  capacity = plan.caches.get(router)
  var copies = List<(Name, Answer)>(), seen = Set<Tag>(), last = 0s
  for id, Event { at, node, name, what, .. } in past.events {
    :received(from, message) = what else continue
    if node != router { continue }
    if plan.member(router).outages.any(outage => last < outage.from <= at) {
      copies.clear()
      seen.clear()
    }

    last = at
    copies.retain(held => at < held.1.stale_at)
    (answers, notes, is_forwarded) = reactions(past, id)
    var expected = List<CacheNote>()
    match message {
      :request(Request { tag, expires, .. }) => if expires <= at or not seen.add(tag) {
        expect answers.is_empty()
      } else if copies.find_where(held => held.0 == name) is some(index) {
        held = copies.remove(index)
        expect answers == [(from, Answer { ..held.1, tags: [tag] })] and not is_forwarded
        copies.push(held)
        expected.push(:hit(tag))
      } else {
        expect answers.is_empty()
        if capacity is not none { expected.push(:miss(tag)) }
      }
      // It's passed on just if somebody is waiting, as audit_answers checks.
      :answer(answer) => if capacity is not none
          and at < answer.stale_at
          and not answers.is_empty() {
        if copies.size == capacity { expected.push(:evicted(copies.remove(0).0)) }
        copies.push((name, answer))
        expected.push(:kept(answer.stale_at))
      }
      :refusal(_, _) => expect answers.is_empty()
    }

    expect notes == expected
  }
}

// The answers and notes that an arrival prompted, and whether it prompted a request.
fn reactions(past: History, arrival: EventId) -> (List<(Node, Answer)>, List<CacheNote>, Bool) {
  var answers = List<(Node, Answer)>(), notes = List<CacheNote>(), is_forwarded = false
  for event in past.events[arrival + 1..] {
    if event.cause != arrival { break }
    match event.what {
      :sent(to, :answer(answer)) => answers.push((to, answer))
      :sent(_, :request(_)) => is_forwarded = true
      :cache(note) => notes.push(note)
      else => {}
    }
  }

  (answers, notes, is_forwarded)
}

// Checks all that the readers sent against when each request's retries were due: from when it was
// made until its first reply or its expiry, and not at that time.
pub fn audit_retries(past: History) {
  var sent = Map<AskId, List<Duration>>(), tags = Set<Tag>()
  for Event { at, node, name, what, .. } in past.events {
    :sent(_, :request(request)) = what else continue
    Outcome { id, ask, .. } = past.outcome_of(request.tag)
    expect (name, request.expires) == (ask.name, ask.expires)
    expect tags.add(request.tag) == (node == ask.reader)  // Each try has a new tag.
    if node == ask.reader { sent.get_or_insert(id, []).push(at) }
  }

  for outcome in past.outcomes {
    expect outcome.ending == first_reply(past, outcome)
    end = match outcome.ending {
      :answered(arrival) => past.events[arrival].at
      :refused(at, _) => at
      :expired => outcome.ask.expires
    }

    var due: List<Duration> = [outcome.ask.at]
    while outcome.ask.retry is some(gap) and outcome.ask.at + gap * due.size < end {
      due.push(outcome.ask.at + gap * due.size)
    }

    expect sent[outcome.id] == due and outcome.retries == due.size - 1
  }
}

// How a request should have ended, going only by what reached its reader in its lifetime.
pub fn first_reply(past: History, outcome: Outcome) -> Ending {
  ask = outcome.ask
  for id, Event { at, node, name, what, .. } in past.events {
    if (node, name) != (ask.reader, ask.name) or not (ask.at <= at < ask.expires) { continue }
    match what {
      :received(_, :answer(_)) => return :answered(id)
      :received(_, :refusal(tag, refusal)) if past.outcome_of(tag) == outcome =>
        return :refused(at, refusal)
      else => {}
    }
  }

  :expired
}

pub fn expect_heard_at_most(plan: Scenario, past: History, limit: Int) {
  for index, member in plan.members {
    if member.role is not :publisher(_) { continue }
    heard = past.events.count(event => event.node == Node(index) and event.what is :received(_, _))
    expect heard <= limit
  }
}
