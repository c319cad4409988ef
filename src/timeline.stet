// Lists every event of a simulation, for following one request through the network.
import ./history { Event, History }
import ./messages { Message, Tag }
import ./scenario { Scenario }
import ./wording { refusal_text }

pub fn line(plan: Scenario, past: History, event: Event) -> Text {
  what = match event.what {
    :sent(to, message) =>
      "sends {message_text(past, message)} to {plan.label(to)}{details(plan, message)}"
    :received(from, message) => "gets {message_text(past, message)} from {plan.label(from)}"
    :lost(from, message, loss) =>
      "misses {message_text(past, message)} from {plan.label(from)}: {loss.text}"
    :forgot(tag) => "crashes, and forgets {tag_text(tag)}"
    :combined(tag, behind) => "combines {tag_text(tag)} with {tag_text(behind)}"
    :timed_out(tag, neighbor) => "times out on {plan.label(neighbor)} for {tag_text(tag)}"
    :finished_late(tag) => "is too late for {tag_text(tag)}"
    :cache(:hit(tag)) => "uses its copy for {tag_text(tag)}"
    :cache(:miss(tag)) => "has no fresh copy for {tag_text(tag)}"
    :cache(:kept(until)) => "keeps a copy, which goes stale at {until}"
    :cache(:evicted(name)) => "evicts its copy of {name.text()}"
  }

  at = "{event.at}"
  "{at.pad_start(8)}  {event.name.text()}  {plan.label(event.node)} {what}\n"
}

fn tag_text(tag: Tag) -> Text { "#{u32(tag).hex(8)}" }

fn message_text(past: History, message: Message) -> Text {
  if message is :request(request) and past.is_retry(request.tag) {
    return "retry {tag_text(request.tag)} of {tag_text(past.outcome_of(request.tag).first_tag)}"
  }

  "{message.noun()} {message.tags().map(tag_text).join(" ")}"
}

fn details(plan: Scenario, message: Message) -> Text {
  match message {
    :request(request) => ", which expires at {request.expires}"
    :answer(_) => ""
    :refusal(_, refusal) => ": {refusal_text(plan, refusal)}"
  }
}
