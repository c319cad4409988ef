# Notes

## Open questions
- **Should a retry that takes a second way to a router count as a loop?** It does, since a tag can't
  tell them apart. So if a link is cut after a lone request has crossed it, and the way round meets
  the first way further on, the request is refused there and expires. A second reader's tag gets
  through. Forgetting a tag once it's answered would mostly cure that, but would let a real loop go
  round again. Having requests list the routers that they've passed would cure it all.
- **Should a router wait longer each time that it asks again?** It doesn't, so "only a few requests"
  needs a publisher that answers within a few times `patience`. With 300 readers at one router, one
  that takes 3s hears 6, and one that takes 30s hears 56. Doubling the wait would keep that small,
  but a crowd would then be slower to recover after a fault, and might expire.
- **Should a router remember silence once it's idle?** It doesn't, as the longest match comes first.
  So if no request lives longer than `patience`, a router that's fed one at a time by another never
  leaves a dead direction. Remembering would send later requests past their longest match.
- **Should routers that are waiting for each other notice?** Only by a timeout, or by news that a
  publisher has refused. So in a network with rings and several publishers, an answer can be late by
  a few times `patience` with nothing broken. Sending a combined request on would end that, at the
  cost of more requests.
- **Should a group's `count` have a limit?** SPEC.md gives none. Each million readers take 2.4 GB,
  so a mistyped count runs the machine out of memory.
- **Should routers keep answers?** SPEC.md doesn't mention a cache, so there is none. Requests are
  combined only while they overlap at a router, and one that arrives after the answer has passed
  goes to the publisher again.
- **May the nodes share a clock?** They do here. A request carries the time when it expires, so it
  expires everywhere at once, and can't outlive a router's memory of its tag.
- **Should a crowd be told of a loop all at once?** It isn't, as that would cancel the others'
  waits. Each request goes round for itself, in turn. So where routes set by hand only ever loop,
  much of a large crowd expires before its turn, and is reported as waiting behind the first.

## Rules that must always hold
1. An answer goes only to neighbors with an unexpired request for it, and each of them gets one.
2. A prefix matches whole name parts, and the longest match is tried first.
3. A looping request is refused without canceling anyone else's wait.
4. However many readers want an item at once, a router asks for it once, and asks again only after
   a refusal or a timeout. News that the publisher it was asking has refused counts as a refusal.
5. Unless it's looping, a request is refused only when every direction has refused, or leads to a
   publisher that has. So if nothing is broken, an advertised item arrives, given time.
6. Every request is accounted for: the report shows its answer's path, or why it had none.

## Other rules
- Times are kept in whole microseconds, and anything finer is dropped.
- A request has expired at its expiry time, so an answer that arrives just then is too late.
- Advertisements have spread before the run begins, and faults don't change routes.
- Among routes with equally long prefixes, the one with the least delay to its publisher is first.
- A request is never sent back to the neighbor that it came from, or twice to the same one.
- A timeout isn't a refusal. The router tries elsewhere, but still takes a late answer.
- While a router stays busy with a name, a neighbor's timeouts add up across requests. Once they
  come to `patience`, the next requests try their other directions first, even with a shorter
  prefix, until one has no other left. A request that finds the router idle starts afresh.
- When one request has tried every direction, the waiting one with the most time left has a turn.
  So a slow publisher hears a request from each neighbor about once per `patience`.
- A refusal that involved no loop holds for everyone, until the request that it refused expires.
  A later refusal never cuts that short. News that a publisher lacks the item lasts as long, unless
  every request that the router has seen for the name expires first. It holds for everyone even if
  the refusal that brought it involved a loop.
- A router doesn't wake when a refusal lapses. A waiting request tries that direction after the next
  request, refusal or timeout there, so a newcomer may be combined with it even at an idle router.
- An expired request's reasons include each refusal that it met, even one from a router's memory.
- A fault isn't given as a reason if the request had run out of time anyway.
- Readers don't retry. To retry, write another `ask`.
- An answer settles all of a reader's unexpired requests for that name.
- Publishers don't forward or combine requests, and they refuse at once, whatever `takes` says.
- A request that's combined at two routers is listed at both.
