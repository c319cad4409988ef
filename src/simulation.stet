// Runs a scenario. It takes each job from the agenda, tells the router, publisher or reader that it
// concerns, and carries the messages that they send.
import graph
import random
import ./adverts
import ./agenda { Agenda, Job, Occasion }
import ./faults
import ./history { Event, EventId, History, What }
import ./messages { Answer, Message, Node, Request }
import ./names { Name }
import ./pending { Input }
import ./publishers
import ./readers { Readers }
import ./router { Response, Router }
import ./scenario { Ask, AskId, Scenario, link_key }

type Simulation {
  plan: read Scenario,
  routers: Map<Node, Router>,
  readers: Readers,
  agenda: Agenda,
  luck: random.Rng,  // This decides which messages a lossy link drops.
  now: Duration = 0s,
  events: List<Event> = [],
}

// This ends because every request expires, and nothing is sent for one that has.
pub fn run(plan: Scenario) -> History {
  var simulation = Simulation {
    plan,
    routers: start_routers(plan),
    readers: Readers(plan.asks, tags: random.stream(plan.seed, 0)),
    agenda: first_jobs(plan),
    luck: random.stream(plan.seed, 1),
  }

  while simulation.agenda.next() is some((at, job)) {
    simulation.now = at
    simulation.perform(job)
  }

  Simulation { readers, events, .. } = take simulation
  readers.into_history(events)
}

fn start_routers(plan: Scenario) -> Map<Node, Router> {
  var routers = Map<Node, Router>()
  for index, routes in take adverts.routes_for(plan) {
    node = Node(index)
    if plan.member(node).role is :router {
      routers[node] = Router(node, plan.patience, routes, plan.caches.get(node))
    }
  }

  routers
}

// A publisher's crash needs no job, since `publishers.react` sees it coming.
fn first_jobs(plan: Scenario) -> Agenda {
  var jobs = Agenda()
  for index, member in plan.members {
    if member.role is not :router { continue }
    for outage in member.outages { jobs.add(outage.from, :crash(Node(index))) }
  }

  for index, ask in plan.asks { jobs.add(ask.at, :ask(AskId(index))) }

  jobs
}

fn Simulation.perform(edit self, job: Job) {
  // Nothing reopens a request, or changes its expiry.
  claim identical(@readers.asks, old @readers.asks)
  claim every index, was in old @readers.progress {
    @readers.progress.get(index) is some(progress)
      and (was.reply is none or progress.reply is not none)
  }

  match job {
    :crash(node) => for (name, tag) in @routers[node].crash() {
      @record(Occasion { node, name }, :forgot(tag))
    }
    :ask(id) => @send_try(id, @readers.first_try(id))
    :deliver(occasion, from, message) => @deliver(occasion, from, message)
    :lose(occasion, from, message, loss) => @record(occasion, :lost(from, message, loss))
    :ring(occasion, alarm) => @tell_router(occasion, :alarm(alarm))
    :publish(occasion, to, request, answer) => @publish(occasion, to, request, answer)
    :forget(occasion, tag) => @record(occasion, :forgot(tag))
    :send_retries => for due in @agenda.take_retries(@now) { @retry(due.ask_id) }
    :send_held_answer(occasion, to, answer) => @send(occasion, to, :answer(answer))
  }
}

fn Simulation.record(edit self, occasion: Occasion, take what: What) -> ignorable EventId {
  Occasion { node, name, cause } = occasion
  @events.push(Event { at: @now, node, name, cause, what })
  @events.size - 1
}

fn Simulation.send(edit self, occasion: Occasion, to: Node, message: Message) {
  from = occasion.node
  sending = @record(occasion, :sent(to, message))
  link = @plan.links[link_key(from, to)]
  (arrives, loss) = faults.cross(link, @plan.member(to), @now, edit @luck)
  arrival = Occasion { node: to, name: occasion.name, cause: sending }
  if loss is some(how) {
    @agenda.add(arrives, :lose(arrival, from, message, how))
  } else {
    @agenda.add(arrives, :deliver(arrival, from, message))
  }
}

fn Simulation.deliver(edit self, occasion: Occasion, from: Node, message: Message) {
  arrival = @record(occasion, :received(from, message))
  prompted = Occasion { ..occasion, cause: arrival }
  match @plan.member(occasion.node).role {
    :router => @tell_router(prompted, :message(from, message))
    :publisher(_) => @tell_publisher(prompted, from, message)
    :reader(_) => @readers.receive(@now, occasion.node, occasion.name, arrival, message)
  }
}

fn Simulation.tell_router(edit self, occasion: Occasion, input: Input) {
  Occasion { node, name, .. } = occasion
  Response { notes, actions } = @routers[node].handle(@now, name, input)
  for note in notes { @record(occasion, :cache(note)) }

  for action in actions {
    match action {
      :send(to, message) => @send(occasion, to, message)
      :set_alarm(at, alarm) => @agenda.add(at, :ring(Occasion { node, name }, alarm))
      :note_combined(tag, behind) => @record(occasion, :combined(tag, behind))
      :note_timeout(tag, neighbor) => @record(occasion, :timed_out(tag, neighbor))
    }
  }
}

fn Simulation.tell_publisher(edit self, occasion: Occasion, from: Node, message: Message) {
  Occasion { node, name, .. } = occasion
  :request(request) = message else panic("a publisher asks for nothing, so it gets no replies")
  match publishers.react(@plan, node, @now, name, request) {
    :ignore => {}
    :refuse(refusal) => @send(occasion, from, :refusal(request.tag, refusal))
    :answer(ready, answer) => @agenda.add(ready, :publish(occasion, from, request, answer))
    :forget(at) => @agenda.add(at, :forget(Occasion { node, name }, request.tag))
  }
}

fn Simulation.publish(edit self, occasion: Occasion, to: Node, request: Request, answer: Answer) {
  if request.expires <= @now {
    @record(occasion, :finished_late(request.tag))
  } else if @should_hold_answer(occasion.name, to, request) {
    @agenda.add(@now, :send_held_answer(occasion, to, answer))
  } else {
    @send(occasion, to, :answer(answer))
  }
}

// With no delays, a try can reach its publisher before the retries of its own time have gone out.
// They should join it, so its answer is held if a reader is about to retry, and isn't among those
// that an answer to this router would reach.
fn Simulation.should_hold_answer(self, name: Name, router: Node, request: Request) -> Bool {
  due = @agenda.retries_for(@now, name)
  if due.is_empty() or @readers.tries[request.tag].at != @now { return false }

  reached =
    graph.reachable([router], node => { @routers.get(node)?.waiting_neighbors(@now, name) else [] })

  due.any(retry => {
    @readers.is_open(@now, retry.ask_id) and not reached.has(@plan.asks[Int(retry.ask_id)].reader)
  })
}

fn Simulation.retry(edit self, id: AskId) {
  // A request that has been answered, been refused or expired is never retried, and any other is.
  claim if (old @readers).is_over(old @now, id) {
    identical(self, old self)
  } else {
    @events.size == (old @events).size + 1
      and @events.last()?.what is some(:sent(_, :request(request)))
      and request.expires == (old @readers).asks.get(Int(id))?.expires
      and not (old @readers).tries.has(request.tag)
  }

  if @readers.retry(@now, id) is some(request) { @send_try(id, request) }
}

fn Simulation.send_try(edit self, id: AskId, request: Request) {
  Ask { reader, name, retry, .. } = @plan.asks[Int(id)]
  :reader(router) = @plan.member(reader).role else panic("only a reader asks")
  @send(Occasion { node: reader, name }, router, :request(request))
  if retry is some(gap) { @agenda.add_retry(@now + gap, name, id) }
}
