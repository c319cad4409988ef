// Explains why requests went unanswered. It sees the whole history, so it knows more than any
// router did, such as where a message was lost.
import ./history { Event, History, Outcome }
import ./messages { Node, Tag }
import ./scenario { AskId, Scenario }
import ./wording { refusal_text, try_text }

pub type Reasons {
  plan: read Scenario,
  past: read History,
  // For each request that expired, what got in the way of any of its tries.
  setbacks: Map<AskId, Set<Text>> = Map(),
}

pub fn Reasons.new(plan: Scenario, past: History) -> Reasons {
  var reasons = Reasons { plan, past }
  for outcome in past.outcomes {
    if outcome.ending is :expired { reasons.setbacks[outcome.id] = Set() }
  }

  for event in past.events {
    for tag in tags_in(event) {
      outcome = past.outcome_of(tag)
      if outcome.ending is not :expired or relays_refusal(past.events, event, tag) { continue }
      if reasons.setback(event, tag) is some(text) { _ = reasons.setbacks[outcome.id].add(text) }
    }
  }

  reasons
}

// The reasons hold no times, and don't name the request's own reader, so that readers who met the
// same fate get the same words.
pub fn Reasons.of(self, outcome: Outcome) -> List<Text> {
  match outcome.ending {
    :answered(_) => []
    :refused(_, refusal) => [refusal_text(@plan, refusal)]
    :expired => @setbacks[outcome.id].keys()
  }
}

fn tags_in(event: Event) -> List<Tag> {
  match event.what {
    :sent(_, message) | :received(_, message) | :lost(_, message, _) => message.tags()
    :forgot(tag) | :combined(tag, _) | :timed_out(tag, _) | :finished_late(tag) => [tag]
    :cache(_) => []
  }
}

// A refusal is a setback where it begins for a request, even if a router gives it from memory. It
// isn't one again at each router on the way back.
fn relays_refusal(events: [Event], event: Event, tag: Tag) -> Bool {
  event.what is :sent(_, :refusal(_, _))
    and event.cause is some(cause)
    and events[cause].what is :received(_, :refusal(received, _))
    and received == tag
}

// A timeout isn't a setback in itself, since whatever caused it further on is one. Nor is a fault
// that strikes when the request has expired, since by then it was lost anyway.
fn Reasons.setback(self, event: Event, tag: Tag) -> Text? {
  here = @place(event.node)
  is_late = event.at >= @past.outcome_of(tag).ask.expires
  match event.what {
    :sent(_, :refusal(_, refusal)) => refusal_text(@plan, refusal)
    :received(_, message) if is_late => "the {message.noun()} reached {here} too late"
    :lost(_, message, _) if is_late => "the {message.noun()} would have reached {here} too late"
    :lost(from, message, loss) =>
      "the {message.noun()} from {@place(from)} to {here} was lost: {loss.text}"
    :forgot(_) if is_late => "{here} still had no answer when it expired"
    :forgot(_) => "{here} crashed, and forgot it"
    :combined(_, behind) => "it waited at {here} behind {try_text(@plan, @past, behind)}"
    :finished_late(_) => "{here} had the answer ready too late"
    :sent(_, _) | :received(_, _) | :timed_out(_, _) | :cache(_) => none
  }
}

fn Reasons.place(self, node: Node) -> Text {
  if @plan.member(node).role is :reader(_) { "the reader" } else { @plan.label(node) }
}
