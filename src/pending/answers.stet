// What `Pending.handle` claims about whom it answers, and with what.
part of pending

// An answer that arrives goes only to neighbors with an unexpired wait, and one from a copy only to
// the neighbor whose new, unexpired request has just come. Each says what its source said, and goes
// stale when that does. No other is sent.
spec fn Call.answers_only_those_who_asked(self, actions: [Action]) -> Bool {
  every action in actions {
    if action is :send(to, :answer(sent)) {
      match @input {
        :message(_, :answer(arrived)) => sent.content == arrived.content
          and sent.stale_at == arrived.stale_at
          and any _, wait in @before.waits.by_tag { wait.neighbor == to and @now < wait.expires }
        :message(from, :request(request)) => to == from
          and @cached == Cached { content: sent.content, stale_at: sent.stale_at }
          and @now < request.expires
          and not @before.seen.has(request.tag)
        else => false
      }
    }
  }
}

// Everyone who's waiting gets an answer that arrives. Then nobody is waiting, and no request is out
// for a newcomer to be held up behind.
spec fn Call.answers_all_who_wait(self, after: Pending, actions: [Action]) -> Bool {
  if @input is :message(_, :answer(answer)) {
    after.waits.by_tag.is_empty()
      and after.attempt is none
      and every _, wait in @before.waits.by_tag {
        if @now < wait.expires { answers(actions, wait.neighbor, answer.content) }
      }
  }
}

// An answer that arrives is passed to no neighbor twice, and a request gets at most one answer.
spec fn Call.answers_nobody_twice(self, actions: [Action]) -> Bool {
  when_relaying = if @input is :message(_, :answer(_)) {
    every neighbor: Node {
      actions.count(action => action is :send(to, _) and to == neighbor) <= 1
    }
  }

  when_asked = if @input is :message(_, :request(_)) {
    actions.count(action => action is :send(_, :answer(_))) <= 1
  }

  when_relaying and when_asked
}

pub spec fn answers(actions: [Action], neighbor: Node, content: Str) -> Bool {
  any action in actions {
    action is :send(to, :answer(answer)) and to == neighbor and answer.content == content
  }
}
