import random
import ./parser
import ./simulation
import ./tangles { tangle }

test "whatever fails, each unanswered request has a reason" (seed: Int) {
  var rng = random.new(seed)
  for _ in 0..5 {
    plan = parser.parse(tangle(edit rng, is_troubled: true).text)
    past = simulation.run(plan)
    why = Reasons(plan, past.events, past.outcomes)
    for outcome in past.outcomes {
      expect why.of(outcome).is_empty() == (outcome.ending is :answered(_))
    }
  }
}
