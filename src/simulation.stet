// Runs a scenario: it carries messages between the routers, and plays the readers and publishers.
import graph
import random
import ./adverts
import ./faults { Loss }
import ./history { Event, EventId, History, What }
import ./messages { Answer, Message, Node, Request, Tag }
import ./names { Name }
import ./pending { Alarm, Input }
import ./publishers
import ./readers { Readers }
import ./router { Response, Router }
import ./scenario { AskId, Scenario, link_key }

// Something that's due to happen at a node. `order` settles ties, so that runs repeat.
data Task { at: Duration, order: Int, node: Node, name: Name, cause: EventId?, job: Job }

type Job =
  | ask(AskId)
  | retry(AskId)
  | deliver(from: Node, Message)
  | lose(from: Node, Message, Loss)
  | ring(Alarm)
  | publish(to: Node, Request, Answer)
  | publish_after_retries(to: Node, Answer)
  | forget(Tag)
  | crash

type Simulation {
  plan: read Scenario,
  routers: Map<Node, Router>,
  readers: Readers,
  events: List<Event> = [],
  luck: random.Rng,  // This decides which messages a lossy link drops.
  queue: Heap<Task> = Heap(),
  scheduled: Int = 0,
  // The requests that have a retry scheduled, by its time and name.
  retries_due: Map<(Duration, Name), List<AskId>> = Map(),
}

// This ends because every request expires, and nothing is sent for one that has.
pub fn run(plan: Scenario) -> History {
  var simulation = Simulation {
    plan,
    routers: start_routers(plan),
    readers: Readers(plan.asks, tags: random.stream(plan.seed, 0)),
    luck: random.stream(plan.seed, 1),
  }

  simulation.schedule_crashes()

  for index, ask in plan.asks {
    simulation.schedule(ask.at, ask.reader, ask.name, none, :ask(AskId(index)))
  }

  while simulation.queue.pop(is_sooner) is some(task) {
    if task.job is :retry(_) { simulation.retry_together(task) } else { simulation.perform(task) }
  }

  Simulation { readers, events, .. } = take simulation
  readers.into_history(events)
}

fn start_routers(plan: Scenario) -> Map<Node, Router> {
  var routers = Map<Node, Router>()
  for index, routes in take adverts.routes_for(plan) {
    node = Node(index)
    if plan.member(node).role is :router {
      routers[node] = Router(node, plan.patience, routes, plan.caches.get(node))
    }
  }

  routers
}

fn is_sooner(a: Task, b: Task) -> Bool {
  (a.at, stage(a.job), a.order) < (b.at, stage(b.job), b.order)
}

// A retry comes after the other jobs that are due at the same time, so that a reply can prevent it.
table stage(job: Job) -> Int {
  :retry(_)                    => 1
  :publish_after_retries(_, _) => 2
  else                         => 0
}

fn Simulation.schedule(edit self, at: Duration, node: Node, name: Name, cause: EventId?, job: Job) {
  @queue.push(Task { at, order: @scheduled, node, name, cause, job }, is_sooner)
  @scheduled += 1
}

// These are scheduled first, so a crash comes before anything else that's due at the same time.
fn Simulation.schedule_crashes(edit self) {
  for index, member in @plan.members {
    if member.role is not :router { continue }
    for outage in member.outages {
      @schedule(outage.from, Node(index), Name { parts: [] }, none, :crash)
    }
  }
}

fn Simulation.record(edit self, task: Task, take what: What) -> ignorable EventId {
  @events.push(Event { at: task.at, node: task.node, name: task.name, cause: task.cause, what })

  @events.size - 1
}

fn Simulation.send(edit self, task: Task, to: Node, message: Message) {
  sending = @record(task, :sent(to, message))
  link = @plan.links[link_key(task.node, to)]
  (arrives, loss) = faults.cross(link, @plan.member(to), task.at, edit @luck)
  job: Job = if loss is some(how) {
    :lose(task.node, message, how)
  } else {
    :deliver(task.node, message)
  }

  @schedule(arrives, to, task.name, sending, job)
}

fn Simulation.perform(edit self, task: Task) {
  // Nothing reopens a request, or changes its expiry.
  claim identical(@readers.asks, old @readers.asks)
  claim every index, was in old @readers.progress {
    @readers.progress.get(index) is some(progress)
      and (was.reply is none or progress.reply is not none)
  }

  match task.job {
    :ask(id) => @send_try(task, id, @readers.first_try(id))
    :retry(id) => @retry(task, id)
    :deliver(from, message) => @deliver(task, from, message)
    :lose(from, message, loss) => @record(task, :lost(from, message, loss))
    :ring(alarm) => @tell_router(task, :alarm(alarm))
    :publish(to, request, answer) => @publish(task, to, request, answer)
    :publish_after_retries(to, answer) => @send(task, to, :answer(answer))
    :forget(tag) => @record(task, :forgot(tag))
    :crash => for (name, tag) in @routers[task.node].crash() {
      @record(Task { ..task, name }, :forgot(tag))
    }
  }
}

// All the retries that are due go out before any of them arrives. With no delays, one could
// otherwise be answered before the next had been sent, and they wouldn't be combined.
fn Simulation.retry_together(edit self, first: Task) {
  var due: List<Task> = [first]
  while @queue.peek() is some(next) and next.at == first.at and next.job is :retry(_) {
    due.push(@queue.pop(is_sooner) else panic("it was just there"))
  }

  for task in due {
    @retries_due.swap_remove((task.at, task.name))
    @perform(task)
  }
}

fn Simulation.deliver(edit self, task: Task, from: Node, message: Message) {
  arrival = @record(task, :received(from, message))
  reaction = Task { ..task, cause: arrival }
  match @plan.member(task.node).role {
    :router => @tell_router(reaction, :message(from, message))
    :publisher(_) => @tell_publisher(reaction, from, message)
    :reader(_) => @readers.receive(task.at, task.node, task.name, arrival, message)
  }
}

fn Simulation.tell_router(edit self, task: Task, input: Input) {
  Response { notes, actions } = @routers[task.node].handle(task.at, task.name, input)
  for note in notes { @record(task, :cache(note)) }

  for action in actions {
    match action {
      :send(to, message) => @send(task, to, message)
      :set_alarm(at, alarm) => @schedule(at, task.node, task.name, none, :ring(alarm))
      :note_combined(tag, behind) => @record(task, :combined(tag, behind))
      :note_timeout(tag, neighbor) => @record(task, :timed_out(tag, neighbor))
    }
  }
}

fn Simulation.tell_publisher(edit self, task: Task, from: Node, message: Message) {
  :request(request) = message else panic("a publisher asks for nothing, so it gets no replies")
  match publishers.react(@plan, task.node, task.at, task.name, request) {
    :ignore => {}
    :refuse(refusal) => @send(task, from, :refusal(request.tag, refusal))
    :answer(ready, answer) =>
      @schedule(ready, task.node, task.name, task.cause, :publish(from, request, answer))
    :forget(at) => @schedule(at, task.node, task.name, none, :forget(request.tag))
  }
}

fn Simulation.publish(edit self, task: Task, to: Node, request: Request, answer: Answer) {
  if request.expires <= task.at {
    @record(task, :finished_late(request.tag))
  } else if @readers.tries[request.tag].at == task.at and @would_miss_a_retry(task, to) {
    // With no delays, the try has outrun the retries of its own time, which should join it.
    @schedule(task.at, task.node, task.name, task.cause, :publish_after_retries(to, answer))
  } else {
    @send(task, to, :answer(answer))
  }
}

// Whether a reader is about to retry, and isn't among those that an answer to this router reaches.
fn Simulation.would_miss_a_retry(self, task: Task, router: Node) -> Bool {
  due = @retries_due.get((task.at, task.name)) else return false
  reached = graph.reachable([router], node => {
    @routers.get(node)?.waiting_neighbors(task.at, task.name) else []
  })

  due.any(id => @readers.is_open(task.at, id) and not reached.has(@readers.asks[Int(id)].reader))
}

fn Simulation.retry(edit self, task: Task, id: AskId) {
  // A request that has been answered, been refused or expired is never retried, and any other is.
  claim if (old @readers).is_over(task.at, id) {
    identical(self, old self)
  } else {
    @events.size == (old @events).size + 1
      and @events.last()?.what is some(:sent(_, :request(request)))
      and request.expires == (old @readers).asks.get(Int(id))?.expires
      and not (old @readers).tries.has(request.tag)
  }

  if @readers.retry(task.at, id) is some(request) { @send_try(task, id, request) }
}

fn Simulation.send_try(edit self, task: Task, id: AskId, request: Request) {
  :reader(router) = @plan.member(task.node).role else panic("only a reader asks")
  @send(task, router, :request(request))
  if @plan.asks[Int(id)].retry is some(gap) {
    @schedule(task.at + gap, task.node, task.name, none, :retry(id))
    @retries_due.get_or_insert((task.at + gap, task.name), []).push(id)
  }
}
