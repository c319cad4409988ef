// What happened in a simulation that has finished.
import ./cache { CacheNote }
import ./faults { Loss }
import ./messages { Message, Node, Refusal, Tag }
import ./names { Name }
import ./scenario { Ask, AskId }

// The events are in order of time, and the outcomes in the order of the scenario's requests.
pub data History { events: List<Event>, outcomes: List<Outcome>, tries: Map<Tag, Try> }

// One sending of a request by its reader. Each try has its own tag.
pub data Try { ask_id: AskId, at: Duration }

pub fn History.outcome(self, id: AskId) -> read Outcome { @outcomes[Int(id)] }

// The request that a tag was drawn for.
pub fn History.outcome_of(self, tag: Tag) -> read Outcome { @outcome(@tries[tag].ask_id) }

pub fn History.is_retry(self, tag: Tag) -> Bool { tag != @outcome_of(tag).first_tag }

// A position in `History.events`.
pub type EventId = Int

// `cause` links a message's arrival to its sending, and that to the arrival that prompted it.
pub data Event { at: Duration, node: Node, name: Name, cause: EventId?, what: What }

pub type What =
  | sent(to: Node, Message)
  | received(from: Node, Message)
  | lost(from: Node, Message, Loss)  // This is recorded where and when it would have arrived.
  | forgot(Tag)                      // The node crashed while it held this request.
  | combined(Tag, behind: Tag)
  | timed_out(Tag, neighbor: Node)
  | finished_late(Tag)  // A publisher had the answer ready only after the request expired.
  | cache(CacheNote)

// What became of a request, by the end of the run.
pub data Outcome { id: AskId, ask: Ask, first_tag: Tag, retries: Int, ending: Ending }

pub type Ending = answered(arrival: EventId) | refused(at: Duration, Refusal) | expired
