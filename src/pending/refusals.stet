// What `Pending.handle` claims about when it refuses, and what it remembers of refusals.
part of pending

// Unless its tag has been seen, a request is refused only when each way onward has refused, or
// leads to a publisher that has. If it rests on a refusal that involved a loop, it says so too.
spec fn Call.refuses_only_when_every_way_has(self, after: Pending, actions: [Action]) -> Bool {
  every action in actions {
    if action is :send(to, :refusal(tag, refusal)) {
      (@input is :message(_, :request(_)) and @before.seen.has(tag) and refusal.involves_loop)
        or every direction in after.waits.directions {
          direction.neighbor == to
            or after.blocks.lacks.any(
              lack => direction.publisher == lack.publisher and @now < lack.until
            )
            or @before.has_refused(@now, @input, direction.neighbor, tag, refusal.involves_loop)
        }
    }
  }
}

// A request that every direction has refused isn't left to expire. Nor is a new one that has no
// way, or one whose last way is closed by the news that a new one brings.
spec fn Call.refuses_the_hopeless_at_once(self, after: Pending) -> Bool {
  after_a_refusal = if @input is :message(_, :refusal(refused, refusal))
      and @before.seen.get(refused) is some(expires)
      and @now < expires {
    every tag, wait in after.waits.by_tag {
      if @now < wait.expires
          and (tag == refused
            or not refusal.involves_loop
            or @before.blocks.is_news(@now, refusal.lacks)) {
        after.has_hope(@now, wait)
      }
    }
  }

  after_a_request = if @input is :message(_, :request(request))
      and @now < request.expires
      and not @before.seen.has(request.tag) {
    every tag, wait in after.waits.by_tag {
      if @now < wait.expires
          and (tag == request.tag or @before.blocks.is_news(@now, request.lacks)) {
        after.has_hope(@now, wait)
      }
    }
  }

  after_a_refusal and after_a_request
}

// Each refusal that a router remembers is one that it heard.
spec fn Call.makes_up_no_refusal(self, after: Pending) -> Bool {
  for_everyone = every neighbor, dead_end in after.blocks.dead_ends {
    @before.blocks.dead_ends.get(neighbor) == dead_end
      or @input is :message(from, :refusal(tag, refusal))
        and (from, refusal) == (neighbor, dead_end.refusal)
        and @before.seen.get(tag) == dead_end.until
  }

  for_one_wait = every tag, wait in after.waits.by_tag {
    every neighbor, refusal in wait.refusals {
      @input == :message(neighbor, :refusal(tag, refusal))
        or @before.waits.by_tag.get(tag) is some(was) and was.refusals.get(neighbor) == refusal
    }
  }

  for_everyone and for_one_wait
}

// A refusal that involved no loop is remembered until the request that it refused expires, whatever
// is heard later.
spec fn Call.remembers_dead_ends(self, after: Pending) -> Bool {
  takes_it_in = if @input is :message(from, :refusal(tag, refusal))
      and not refusal.involves_loop
      and @before.seen.get(tag) is some(expires)
      and @now < expires {
    after.blocks.dead_ends.get(from) is some(dead_end) and dead_end.until >= expires
  }

  keeps_it = every neighbor, was in @before.blocks.dead_ends {
    after.blocks.dead_ends.get(neighbor) is some(dead_end) and dead_end.until >= was.until
  }

  takes_it_in and keeps_it
}

// A wait keeps every refusal of its own tag, even one that involved a loop.
spec fn Call.remembers_refusals_of_each_wait(self, after: Pending) -> Bool {
  takes_it_in = every tag, wait in after.waits.by_tag {
    if @input is :message(from, :refusal(refused, _)) and refused == tag and @now < wait.expires {
      wait.refusals.has(from)
    }
  }

  keeps_it = every tag, was in @before.waits.by_tag {
    if after.waits.by_tag.get(tag) is some(wait) {
      every neighbor, _ in was.refusals { wait.refusals.has(neighbor) }
    }
  }

  takes_it_in and keeps_it
}

// News that a publisher lacks the item is never made up, and what's passed on is what's known.
spec fn Call.makes_up_no_lack(self, after: Pending, actions: [Action]) -> Bool {
  was_told = every lack in after.blocks.lacks {
    @before.blocks.lacks.has(lack) or brings(@input, lack)
  }

  tells_what_it_knows = every action in actions {
    match action {
      :send(_, :request(request)) => request.lacks == after.blocks.lacks
      :send(_, :refusal(_, refusal)) =>
        refusal.lacks.is_empty() or refusal.lacks == after.blocks.lacks
      else => true
    }
  }

  was_told and tells_what_it_knows
}

// News that a publisher lacks the item is true for everyone, so it's kept however it came.
spec fn Call.remembers_lacks(self, after: Pending) -> Bool {
  from_a_refusal = if @input is :message(_, :refusal(tag, refusal))
      and @before.seen.get(tag) is some(expires)
      and @now < expires {
    every lack in refusal.lacks { after.blocks.remembers(@now, lack) }
  }

  from_a_request = if @input is :message(_, :request(request))
      and @now < request.expires
      and not @before.seen.has(request.tag) {
    every lack in request.lacks { after.blocks.remembers(@now, lack) }
  }

  from_before = every lack in @before.blocks.lacks { after.blocks.remembers(@now, lack) }

  from_a_refusal and from_a_request and from_before
}

spec fn refuses(actions: [Action], neighbor: Node, tag: Tag) -> Bool {
  any action in actions {
    action is :send(to, :refusal(refused, _)) and to == neighbor and refused == tag
  }
}

spec fn brings(input: Input, lack: Lack) -> Bool {
  match input {
    :message(_, :request(request)) => request.lacks.has(lack)
    :message(_, :refusal(_, refusal)) => refusal.lacks.has(lack)
    else => false
  }
}

spec fn Pending.has_hope(self, now: Duration, wait: Wait) -> Bool {
  wait.has_hope(now, @blocks, @waits.directions)
}

// Whether a neighbor has refused this tag, or everyone. A loop counts only if `counts_loops`.
spec fn Pending.has_refused(
  self,
  now: Duration,
  input: Input,
  neighbor: Node,
  tag: Tag,
  counts_loops: Bool,
) -> Bool {
  (@blocks.dead_ends.get(neighbor) is some(dead_end) and now < dead_end.until)
    or (@waits.by_tag.get(tag) is some(wait)
      and wait.refusals.get(neighbor) is some(earlier)
      and (counts_loops or not earlier.involves_loop))
    or (input is :message(from, :refusal(refused, latest))
      and from == neighbor
      and (not latest.involves_loop or (counts_loops and refused == tag)))
}
