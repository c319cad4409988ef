// What nodes say to each other. A message always travels with the name that it's about.
//
// Every time in this program is a Duration since the start, by a clock that all nodes share.

// A router, a publisher or a reader.
pub type Node = distinct Int

// A reader draws a random tag for each try of a request, and routers pass it on unchanged.
pub type Tag = distinct u32

pub type Message = request(Request) | answer(Answer) | refusal(Tag, Refusal)

pub data Request { tag: Tag, expires: Duration, lacks: List<Lack> = [] }

// News that a publisher doesn't have the item, which is good until the request that it refused
// expires. Requests and refusals carry it, so that routers don't look for other ways to get there.
pub data Lack { publisher: Node, until: Duration }

// One answer settles all that a neighbor has asked for, and `tags` says which requests those were.
// Only its publisher sets `stale_at`, from which time no router may answer from a copy of it.
pub data Answer { content: Text, stale_at: Duration, tags: List<Tag> }

pub fn Message.noun(self) -> Str {
  match self {
    :request(_) => "request"
    :answer(_) => "answer"
    :refusal(_, _) => "refusal"
  }
}

// The requests that a message is about.
pub fn Message.tags(self) -> List<Tag> {
  match self {
    :request(Request { tag, .. }) | :refusal(tag, _) => [tag]
    :answer(answer) => answer.tags
  }
}

// The reasons are in order, from the least telling to the most.
pub type Reason = no_route | looped | no_item

// `by` is the node that first gave the reason. If a loop had any part in a refusal, then it holds
// only for that one tag, and someone else's request might get through.
pub data Refusal { reason: Reason, by: Node, involves_loop: Bool, lacks: List<Lack> = [] }

// The reason to give when two directions have both refused.
pub fn Refusal.merged_with(self, other: Refusal) -> Refusal {
  telling = if Int(other.reason) >= Int(@reason) { other } else { self }
  involves_loop = @involves_loop or other.involves_loop
  Refusal { reason: telling.reason, by: telling.by, involves_loop }
}
