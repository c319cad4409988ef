// Phrases that the report, its reasons and the trace have in common.
import ./history { History }
import ./messages { Refusal, Tag }
import ./scenario { Scenario }

// Says when some things happened, by the first and the last.
pub fn span(times: [Duration]) -> Text {
  ordered = times.sorted()
  (first, last) = (ordered[0], ordered[ordered.size - 1])
  if first == last { "at {first}" } else { "from {first} to {last}" }
}

// Names the try that has this tag, as in "ann's retry of 600ms".
pub fn try_text(plan: Scenario, past: History, tag: Tag) -> Text {
  noun = if past.is_retry(tag) { "retry" } else { "request" }
  "{plan.label(past.outcome_of(tag).ask.reader)}'s {noun} of {past.tries[tag].at}"
}

// A router can't tell a loop from a second way to it, so these say only what it concluded.
pub fn refusal_text(plan: Scenario, refusal: Refusal) -> Text {
  by = plan.label(refusal.by)
  match refusal.reason {
    :no_route => "{by} has no route onward"
    :looped => "{by} had seen its tag before, and took it for a loop"
    :no_item => {
      publishers = refusal.lacks.map(lack => lack.publisher) + [refusal.by]
      verb = if publishers.all(publisher => publisher == refusal.by) { "has" } else { "have" }
      loop_note = if refusal.involves_loop {
        ", and another direction took it for a loop"
      } else {
        ""
      }

      "{plan.labels(publishers)} {verb} no such item{loop_note}"
    }
  }
}
