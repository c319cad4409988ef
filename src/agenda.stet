// What's due to happen in a simulation, and in what order. `stage` has the order within an instant.
import ./faults { Loss }
import ./history { EventId }
import ./messages { Answer, Message, Node, Request, Tag }
import ./names { Name }
import ./pending { Alarm }
import ./scenario { AskId }

// Where something happens, which name it's about, and the event that led to it.
pub data Occasion { node: Node, name: Name, cause: EventId? = none }

pub type Job =
  | crash(router: Node)
  | ask(AskId)
  | deliver(Occasion, from: Node, Message)
  | lose(Occasion, from: Node, Message, Loss)
  | ring(Occasion, Alarm)
  | publish(Occasion, to: Node, Request, Answer)
  | forget(Occasion, Tag)
  | send_retries  // `add_retry` adds this, and `take_retries` says which they are.
  | send_held_answer(Occasion, to: Node, Answer)

// Of the jobs that are due at one instant, those of the lowest stage are first, in the order that
// they were added. With no delays, a job can add one of a lower stage, which is then next.
table stage(job: Job) -> Int {
  // A router is down from the very start of its outage.
  :crash(_)                  => 0
  // Retries come after the ordinary jobs, so that a reply can prevent one. They're all one job, or
  // with no delays, one could be answered before the next was sent, and they wouldn't be combined.
  :send_retries              => 2
  // An answer that they would just miss is held until they have got as far as they can.
  :send_held_answer(_, _, _) => 3
  else                       => 1
}

// `order` counts what was added before, so that ties are settled alike on every run. The job is
// boxed because it's large, and the queue keeps moving its tasks.
data Task { at: Duration, stage: Int, order: Int, job: Box<Job> }

pub data Retry { order: Int, ask_id: AskId }

pub type Agenda {
  queue: Heap<Task> = Heap(),
  // The retries aren't in the queue, which has just one `send_retries` for each of these times.
  retries: Map<Duration, Map<Name, List<Retry>>> = Map(),
  added: Int = 0,
}

pub fn Agenda.new() -> Agenda { Agenda {} }

pub fn Agenda.add(edit self, at: Duration, take job: Job) {
  @queue.push(Task { at, stage: stage(job), order: @added, job: Box.of(job) }, is_sooner)
  @added += 1
}

// Takes out the next job, with its time.
pub fn Agenda.next(edit self) -> (Duration, Job)? {
  Task { at, job, .. } = try @queue.pop(is_sooner)
  (at, job)
}

fn is_sooner(a: Task, b: Task) -> Bool { (a.at, a.stage, a.order) < (b.at, b.stage, b.order) }

pub fn Agenda.add_retry(edit self, at: Duration, name: Name, ask_id: AskId) {
  if not @retries.has(at) { @add(at, :send_retries) }

  @retries.get_or_insert(at, Map()).get_or_insert(name, []).push(Retry { order: @added, ask_id })
  @added += 1
}

// The retries for a name that are due at this time, and have yet to be taken.
pub fn Agenda.retries_for(self, at: Duration, name: Name) -> [Retry] {
  @retries.get(at)?.get(name) else []
}

// Takes out all the retries that are due at this time, in the order that they were added.
pub fn Agenda.take_retries(edit self, at: Duration) -> List<Retry> {
  by_name = @retries.swap_remove(at) else panic("each `send_retries` has its retries")
  var due = List<Retry>()
  for _, retries in by_name { due.extend(retries) }
  due.sort_by(retry => retry.order)
  due
}
