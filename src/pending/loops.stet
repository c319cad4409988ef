// What `Pending.handle` claims about loops: tags expose them, and they cancel no other wait.
part of pending

// A tag is remembered until its request expires, and only if it has been here. So no request is
// taken for a loop on first sight.
spec fn Call.remembers_just_the_tags_it_saw(self, after: Pending) -> Bool {
  forgets_none = every tag, expires in @before.seen {
    if @now < expires { after.seen.get(tag) == expires }
  }

  makes_none_up = every tag, expires in after.seen {
    @before.seen.get(tag) == expires
      or @input is :message(_, :request(request))
        and (request.tag, request.expires) == (tag, expires)
  }

  forgets_none and makes_none_up
}

// A request whose tag has been here before is refused, and nothing else happens.
spec fn Call.refuses_a_tag_it_has_seen(self, after: Pending, actions: [Action]) -> Bool {
  if @input is :message(from, :request(request))
      and @now < request.expires
      and @before.seen.has(request.tag) {
    actions == [:send(from, :refusal(request.tag, loop_at(after.router)))]
      and identical(after, @before)
  }
}

// As that refusal travels back, it ends no other wait, and refuses nobody else. But it may have
// picked up news that a publisher lacks the item. That ends only the waits that have no way left
// regardless of the loop.
spec fn Call.lets_a_loop_end_no_other_wait(self, after: Pending, actions: [Action]) -> Bool {
  without_news = if @input is :message(_, :refusal(looping, refusal))
      and refusal.involves_loop
      and not @before.blocks.is_news(@now, refusal.lacks) {
    (every tag, _ in @before.waits.by_tag { tag == looping or after.waits.by_tag.has(tag) })
      and every action in actions {
        if action is :send(_, :refusal(tag, _)) { tag == looping }
      }
  }

  even_with_news = if @input is :message(_, :refusal(looping, refusal)) and refusal.involves_loop {
    identical(after.blocks.dead_ends, @before.blocks.dead_ends)
      and every tag, wait in @before.waits.by_tag {
        tag == looping or after.waits.by_tag.has(tag) or not after.has_hope(@now, wait)
      }
  }

  without_news and even_with_news
}
