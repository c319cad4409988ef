// What `Pending.handle` claims about when it sends a request on, and where.
part of pending

// While a request is out, no other is sent until there's an answer, a refusal or a timeout. News
// that its publisher has refused counts as a refusal. At most one is sent at a time.
spec fn Call.has_one_request_out(self, after: Pending, actions: [Action]) -> Bool {
  holds_the_others = if @before.attempt is some(attempt)
      and @input is not :message(_, :answer(_))
      and not @before.gives_up(attempt, @now, @input)
      and not after.is_in_vain(@now, attempt) {
    after.attempt == attempt and every action in actions { action is not :send(_, :request(_)) }
  }

  sends_at_most_one = actions.count(action => action is :send(_, :request(_))) <= 1

  holds_the_others and sends_at_most_one
}

// The request that's sent is then the one that's out, for the router's whole patience unless it
// expires sooner. None counts as out until it's sent, with an alarm so that silence can't hold it
// up.
spec fn Call.times_the_request_that_is_out(self, after: Pending, actions: [Action]) -> Bool {
  sent_is_out = every action in actions {
    if action is :send(neighbor, :request(Request { tag, expires, .. })) {
      after.attempt is some(attempt)
        and (attempt.neighbor, attempt.tag) == (neighbor, tag)
        and (attempt.sent, attempt.deadline) == (@now, min(@now + after.patience, expires))
        and any direction in after.waits.directions {
          (direction.neighbor, direction.publisher) == (neighbor, attempt.publisher)
        }
    }
  }

  out_was_sent = if after.attempt is some(attempt) and after.attempt != @before.attempt {
    asks(actions, attempt.neighbor, attempt.tag)
      and actions.has(:set_alarm(attempt.deadline, :patience))
  }

  sent_is_out and out_was_sent
}

// Nobody is kept waiting for a publisher that's known to lack the item.
spec fn Call.waits_for_no_lacking_publisher(self, after: Pending) -> Bool {
  if after.attempt is some(attempt) and after.is_in_vain(@now, attempt) {
    @before.attempt == attempt and @before.is_in_vain(@now, attempt)
  }
}

// After a refusal or a timeout another is sent, unless no wait has a direction left. However the
// request that's out ends, the router goes idle only if none has.
spec fn Call.moves_on_while_it_can(self, after: Pending, actions: [Action]) -> Bool {
  sends_another = if @before.attempt is some(attempt) and @before.gives_up(attempt, @now, @input) {
    if after.attempt is some(next) {
      asks(actions, next.neighbor, next.tag)
    } else {
      every _, wait in after.waits.by_tag { not after.has_direction_left(@now, wait) }
    }
  }

  idles_only_when_done = if @before.attempt is not none and after.attempt is none {
    every _, wait in after.waits.by_tag { not after.has_direction_left(@now, wait) }
  }

  sends_another and idles_only_when_done
}

// What's sent on is an unexpired wait's own request. It never goes back where it came from, twice
// to one neighbor, or to a neighbor whose refusal still holds.
spec fn Call.sends_only_where_it_may(self, after: Pending, actions: [Action]) -> Bool {
  every action in actions {
    if action is :send(to, :request(request)) {
      after.waits.by_tag.get(request.tag) is some(wait)
        and @now < request.expires
        and request.expires == wait.expires
        and to != wait.neighbor
        and wait.asked.has(to)
        and not (@before.waits.by_tag.get(request.tag) is some(was) and was.asked.has(to))
        and any direction in after.waits.directions {
          direction.neighbor == to and not wait.is_closed(@now, after.blocks, direction)
        }
    }
  }
}

// A wait's record of where it has been sent is true, and loses nothing.
spec fn Call.remembers_just_where_it_sent(self, after: Pending, actions: [Action]) -> Bool {
  makes_none_up = every tag, wait in after.waits.by_tag {
    every neighbor in wait.asked {
      asks(actions, neighbor, tag)
        or @before.waits.by_tag.get(tag) is some(was) and was.asked.has(neighbor)
    }
  }

  forgets_none = every tag, was in @before.waits.by_tag {
    if after.waits.by_tag.get(tag) is some(wait) {
      every neighbor in was.asked { wait.asked.has(neighbor) }
    }
  }

  makes_none_up and forgets_none
}

// A request goes to a direction only if each one with a longer match has been tried, or is its
// source. Requests that it follows may have done the trying, if they met a whole patience of
// silence.
spec fn Call.tries_the_longest_match_first(self, after: Pending, actions: [Action]) -> Bool {
  every action in actions {
    if action is :send(to, :request(request)) { after.is_longest_left(@now, request.tag, to) }
  }
}

// A neighbor counts as silent only for the time that it left a request to time out, and a request
// that finds the router idle begins with a clean slate.
spec fn Call.counts_only_real_silence(self, after: Pending) -> Bool {
  is_from_timeouts = every neighbor, silence in after.silences {
    @before.silences.get(neighbor) == silence
      or @input is :alarm(:patience)
        and @before.attempt is some(attempt)
        and attempt.neighbor == neighbor
        and attempt.deadline <= @now
        and silence == (@before.silences.get(neighbor) else 0s) + (@now - attempt.sent)
  }

  starts_afresh = if @input is :message(_, :request(request))
      and @now < request.expires
      and not @before.seen.has(request.tag)
      and @before.attempt is none {
    after.silences.is_empty()
  }

  is_from_timeouts and starts_afresh
}

spec fn asks(actions: [Action], neighbor: Node, tag: Tag) -> Bool {
  any action in actions {
    action is :send(to, :request(request)) and to == neighbor and request.tag == tag
  }
}

spec fn Pending.has_direction_left(self, now: Duration, wait: Wait) -> Bool {
  wait.has_direction_left(now, @blocks, @waits.directions)
}

spec fn Pending.is_in_vain(self, now: Duration, attempt: Attempt) -> Bool {
  @blocks.lacks.any(lack => attempt.publisher == lack.publisher and now < lack.until)
}

// Whether the request that's out has timed out, or been refused before it expired.
spec fn Pending.gives_up(self, attempt: Attempt, now: Duration, input: Input) -> Bool {
  match input {
    :message(from, :refusal(tag, refusal)) => from == attempt.neighbor
      and (tag == attempt.tag or not refusal.involves_loop)
      and @seen.get(tag) is some(expires)
      and now < expires
    :alarm(:patience) => attempt.deadline <= now
    else => false
  }
}

spec fn Pending.is_longest_left(self, now: Duration, tag: Tag, neighbor: Node) -> Bool {
  @waits.by_tag.get(tag) is some(wait) and any chosen in @waits.directions {
    chosen.neighbor == neighbor and every other in @waits.directions {
      other.matched <= chosen.matched
        or other.neighbor == wait.neighbor
        or (other.neighbor != neighbor and wait.asked.has(other.neighbor))
        or (@silences.get(other.neighbor) is some(silence) and silence >= @patience)
        or wait.refusals.has(other.neighbor)
        or (@blocks.dead_ends.get(other.neighbor) is some(dead_end) and now < dead_end.until)
        or @blocks.lacks.any(lack => other.publisher == lack.publisher and now < lack.until)
    }
  }
}
