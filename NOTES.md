# Notes

## Open questions
- **Should routers keep answers?** SPEC.md doesn't mention a cache, so there is none. Requests are
  combined only while they overlap at a router, and one that arrives after the answer has passed
  goes to the publisher again.
- **May the nodes share a clock?** They do here. A request carries the time when it expires, so it
  expires everywhere at once, and can't outlive a router's memory of its tag.

## Rules that must always hold
1. An answer goes only to neighbors with an unexpired request for it, and each of them gets one.
2. A prefix matches whole name parts, and the longest match is tried first.
3. A looping request is refused without canceling anyone else's wait.
4. However many readers want an item at once, a router asks for it once, and asks again only after
   a refusal or a timeout.
5. A router refuses a request only when every direction has refused. So if nothing is broken, an
   item that the routes lead to arrives, given time.
6. Every request is accounted for: the report shows its answer's path, or why it had none.
