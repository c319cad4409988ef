// What `Pending.handle` claims about when a request waits, and when it counts as combined.
part of pending

// A new request in good time is never ignored, and its tag is remembered.
spec fn Call.takes_up_each_new_request(self, after: Pending, actions: [Action]) -> Bool {
  if @input is :message(from, :request(request))
      and @now < request.expires
      and not @before.seen.has(request.tag) {
    after.seen.get(request.tag) == request.expires
      and if @cached is some(held) {
        // It doesn't wait, so it's never sent on.
        answers(actions, from, held.content)
          and not after.waits.by_tag.has(request.tag)
          and not refuses(actions, from, request.tag)
      } else {
        after.waits.by_tag.has(request.tag) or refuses(actions, from, request.tag)
      }
  }
}

// Only a neighbor's own request makes it wait, and only until that request expires.
spec fn Call.waits_only_as_asked(self, after: Pending) -> Bool {
  every tag, wait in after.waits.by_tag {
    (@input is :message(from, :request(request))
        and (from, request.tag, request.expires) == (wait.neighbor, tag, wait.expires))
      or @before.waits.by_tag.get(tag) is some(was)
        and was.neighbor == wait.neighbor
        and was.expires == wait.expires
  }
}

// A new request that waits is either sent on or noted as combined with the one that's out, and not
// both. Nothing else is noted as combined.
spec fn Call.sends_on_or_combines(self, after: Pending, actions: [Action]) -> Bool {
  does_either = if @input is :message(_, :request(request))
      and not @before.seen.has(request.tag)
      and after.waits.by_tag.has(request.tag) {
    after.attempt is some(attempt)
      and if after.attempt != @before.attempt and attempt.tag == request.tag {
        asks(actions, attempt.neighbor, request.tag)
      } else {
        actions.has(:note_combined(request.tag, attempt.tag))
      }
  }

  notes_are_true = every action in actions {
    if action is :note_combined(tag, behind) {
      @input is :message(_, :request(request))
        and request.tag == tag
        and after.waits.by_tag.has(tag)
        and after.attempt is some(attempt)
        and attempt.tag == behind
        and not asks(actions, attempt.neighbor, tag)
    }
  }

  does_either and notes_are_true
}

// An unexpired wait ends only with an answer or a refusal to that neighbor.
spec fn Call.ends_waits_only_by_replying(self, after: Pending, actions: [Action]) -> Bool {
  every tag, wait in @before.waits.by_tag {
    if @now < wait.expires and not after.waits.by_tag.has(tag) {
      @input is :message(_, :answer(_)) or refuses(actions, wait.neighbor, tag)
    }
  }
}
