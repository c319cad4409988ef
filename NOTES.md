# Notes

## Rules that must always hold
1. An answer goes only to neighbors with an unexpired request for it, and each of them gets one.
2. A prefix matches whole name parts, and at each router the longest match is tried first.
3. A looping request is refused without canceling anyone else's wait.
4. However many readers want an item at once, whether they're asking or retrying, a router asks for
   it once, and asks again only after a refusal or a timeout. News that the publisher it was asking
   has refused counts as a refusal.
5. Unless it's looping, a request is refused only when every direction has refused, or leads to a
   publisher that has. So if nothing is broken, an advertised item arrives, given time.
6. Every request is accounted for: the report shows its answer's path, or why it had none.
7. A router never answers from a stale copy, and a copy says just what a publisher sent for that
   name.
8. A router never holds more copies than its `cache` line allows.
9. A reader never retries a request that has been answered, been refused or expired.
10. A router never follows an advertised route that can only lead back through itself, and never
    lacks one that leads to the publisher another way.
11. No line of Combined counts a request twice, or as joining itself. A request is listed once for
    each try of another request that it joined, at each router where it did.

## Other rules

### Time
- The nodes share a clock, so a request expires everywhere at once, and an answer goes stale so too.
- Times are kept in whole microseconds, and anything finer is dropped.
- A request has expired at its expiry time, so an answer that arrives just then is too late.

### Routes
- Advertisements have spread before the run begins.
- Among routes with equally long prefixes, the one with the least delay to its publisher is first.
  Ties go to the one with fewer links, and then to the neighbor that was declared first.
- A route's delay and links are those of the neighbor's best way that doesn't go straight back, even
  if that passes the router further on. So a real way round can be longer than its place suggests.

### Turns and timeouts
- A timeout isn't a refusal. The router tries elsewhere, but still takes a late answer.
- Patience doesn't grow, however often a router asks.
- When one request has tried every direction, the waiting one with the most time left has a turn.
  So a slow publisher hears a request from each neighbor about once per `patience`. Of the tries
  that expire together, the first to have reached the router has the next turn.
- While a router stays busy with a name, a neighbor's timeouts add up across requests. Once they
  come to `patience`, the next requests try their other directions first, even with a shorter
  prefix, until one has no other left. A request that finds the router idle starts afresh. So
  if no request outlives `patience`, a router that's fed one at a time never leaves a dead
  direction.
- Routers that are waiting for each other notice only by a timeout, or by news that a publisher has
  refused. So an answer can be late by a few times `patience` with nothing broken.

### Refusals and loops
- Publishers don't forward or combine requests, and they refuse at once, whatever `takes` says.
- A refusal that involved no loop holds for everyone, until the request that it refused expires.
  A later refusal never cuts that short. News that a publisher lacks the item lasts as long, unless
  every request that the router has seen for the name expires first. It holds for everyone even if
  the refusal that brought it involved a loop.
- A router doesn't wake when a refusal lapses. A waiting request tries that direction after the next
  request, refusal or timeout there, so a newcomer may be combined with it even at an idle router.
- A crowd isn't told of a loop all at once. Each try goes round for itself, in turn, even a retry.
  So where routes only ever loop, much of a large crowd expires first, and requests can expire that
  would have been refused without `retry`.

### Readers and retries
- A group's `count` has no limit, and each of its readers times its own retries.
- An answer settles all of a reader's unexpired requests for that name. A refusal ends just the
  request that it's a try of, whose other tries still wait at the routers, and have their turns.
- A retry comes after all else that's due at the same time, so a reply that arrives just then
  prevents it. Retries that are due at the same time go out together, so a reply to one of them
  doesn't prevent another.
- With no delays, a first try can reach its publisher before the retries of the same time have gone
  out. The answer then follows them, so that they're combined with it, unless all of their readers
  are already waiting for it.
- A router treats a retry as any new request. So it may answer it from a fresh copy, refuse it
  because of a refusal that still holds, or hold it until it expires, even for a lone reader.

### Caches
- An answer is stale from exactly its `fresh` time after its publisher sent it. Nothing that a
  router does extends that. A stale answer still goes to those waiting for it.
- A router keeps an answer only if it's fresh on arrival, and an unexpired request is waiting there.
  It never keeps a refusal as a copy.
- A copy answers only its exact name, and does so whatever the routes say. The request's tag counts
  as seen, and the router still takes in any news that it brings of a publisher that lacks the item.
- A request whose tag has been seen, or that arrives expired, isn't a hit, a miss or a use of the
  copy.
- An answer from a copy travels like any other, so it can be lost, late or kept again.
- Stale copies take no room. A full router evicts the copy that it least recently kept or answered
  from.
- A crash wipes a router's copies. They don't count as evictions, and its counts go on.

### The report
- What publishers heard, and the caches' hits and misses, count every try.
- An expired request has the reasons of all its tries, each once, in the order that they arose. They
  include each refusal that it met, even one from a router's memory, and any wait behind a try of
  its own. A refused request has just the refusal that ended it.
- A fault isn't given as a reason if the request had run out of time anyway.
- Under Return paths, answers from a copy branch from the arrival that was kept, after its other
  branches: one for all of the router's own readers, and then one for each answer to a router, in
  order of arrival. An answer that settled no reader's request is left out, but still counts as a
  hit.
