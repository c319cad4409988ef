// Runs a scenario, and gives what came of it as text for an example to compare.
import ../parser
import ../report { write }
import ../simulation { run }
import ./networks { town }

// How each request ended, with repeats counted, and how many requests the publishers heard.
pub fn endings(text: Str) -> Text {
  plan = parser.parse(text)
  past = run(plan)
  var counts = Map<Text, Int>()
  for outcome in past.outcomes {
    counts.increment(match outcome.ending {
      :answered(arrival) => "answered at {past.events[arrival].at}"
      :refused(_, refusal) => "{refusal.reason.name} at {plan.label(refusal.by)}"
      :expired => "expired"
    })
  }

  heard = past.events.count(event => {
    event.what is :received(_, _) and plan.member(event.node).role is :publisher(_)
  })

  "{counts.map((ending, count) => "{count} {ending}").join(", ")}; heard {heard}"
}

// When the readers sent retries, and then how their requests ended.
pub fn retries(lines: Str) -> Text {
  text = "{town}\n{lines}"
  past = run(parser.parse(text))
  times = past.tries.filter_map((tag, tried) => {
    if tag == past.outcome(tried.ask_id).first_tag { return none }
    tried.at
  })

  "{times} {endings(text)}"
}

pub fn report_on(text: Str) -> Text {
  plan = parser.parse(text)
  write(plan, run(plan))
}

// The report on the town, with these lines added.
pub fn town_report(lines: Str) -> Text { report_on("{town}\n{lines}") }

// The last section of the report, on one line.
pub fn fate(lines: Str) -> Text {
  (_, rest) = town_report(lines).cut_text("Unanswered")
  (rest else "answered").words().list().join(" ")
}
