# byname

Simulates routers that forward requests by name, combine those for the same item, and send one
answer back along their trail. They may also keep copies of answers for those who ask later. Given a
network, publishers, requests and faults, it shows the return paths, the requests that were
combined, and why any went unanswered.

    stet build
    tmp/main examples/crowd.txt
    tmp/main --trace examples/loop.txt    # lists every message first

In the first example, 300 readers want one story, and the link that 200 of them depend on is cut:

    /news/today: 301 requests, 300 answered; paper heard 2
      Return paths
        paper sent "Rain, then sun" at 536ms → core → west
        ├→ critics[1-100] at 562ms
        └→ east → fans[1-200] at 577ms
      Combined
        at east, 199 joined fans[1]'s request of 0s: fans[2-200]
        at west, 100 joined critics[1]'s request of 480ms: fans[1], critics[2-100]
      Unanswered
        ann expired at 1.06s
          the answer reached core too late

    /newsletter: 1 request, 0 answered; no publisher heard any
      Unanswered
        ann refused at 2ms
          west has no route onward

With no file, it reads standard input. It exits with 0 whatever became of the requests, 1 for a
mistake in the scenario, 2 for a wrong option or a file that can't be read, and 3 if the output
can't be written. The same scenario always gives the same output.

A million readers who share an answer take several seconds and 2.4 GB. 100,000 names through a cache
of 10,000 take a few seconds, and so can 400 publishers that all refuse one name. Time grows with
the square of one reader's separate requests for a name, where each needs its own refusal: 40,000
take several seconds. Each retry costs about as much as another request, however long the outage:
one reader who retries each second for 24 hours takes under a second.

## Scenarios

Each line says one thing, and a word that begins with `#` starts a comment. Declare a node before
using it. A time is written as `250us`, `10ms` or `1.5s`.

| Line | Meaning |
|-|-|
| `router NAME...` | Declares routers. |
| `publisher NAME [takes TIME]` | Declares a publisher, which takes that long to answer (0s). |
| `reader NAME at ROUTER [count N] [delay TIME]` | Declares a reader, or N of them, each with a link to the router (1ms). |
| `link NODE NODE TIME` | Links a router to a router or a publisher, with that delay each way. |
| `advertise PUBLISHER /PREFIX...` | Gives routers routes to the publisher. `/` matches every name. |
| `item PUBLISHER /NAME [TEXT...]` | Gives the publisher an item. It refuses any other name. |
| `route ROUTER /PREFIX NEIGHBOR` | Sets a route by hand, ahead of those advertised for that prefix. Use it to make a loop. |
| `cache NUMBER ROUTER...` | Lets each router hold that many copies of answers, from 1 up, one for each name. Other routers keep none. |
| `fresh PUBLISHER /PREFIX TIME` | How long its answers under that prefix stay fresh, from when it sends them. The longest prefix decides (0s). |
| `ask READER /NAME [at TIME] [every TIME] [lifetime TIME] [retry TIME]` | Makes a request (at 0s) that expires after its lifetime (4s). In a group, each reader asks, `every` apart (0s). With `retry`, which can't be 0s, it's tried again that long after each try, while it's open. |
| `patience TIME` | How long a router waits before it tries another direction (500ms). |
| `seed NUMBER` | Decides the tags, and what lossy links drop (1). |
| `crash NODE` | A router or a publisher forgets its requests, and receives nothing. |
| `cut NODE NODE` | The link loses everything, including what's already on it. |
| `lose NODE NODE 20%` | The link drops that share of messages. |
| `slow NODE NODE TIME` | The link takes that much longer. |

The last four are faults. Each lasts for the whole run, unless it ends with `from TIME`,
`until TIME` or both. It's a mistake to give a router two caches, or a publisher one `fresh` prefix
twice.

**Choose a `patience` that's longer than an answer takes, and shorter than a request's lifetime.**
If it's shorter than an answer takes, routers keep asking again: with 300 readers at one router and
the usual 500ms, a publisher that takes 3s hears 7 requests. If it's as long as the lifetime, a
request expires before it can try another direction.

**The longest match comes first at each router, not across the network.** A request isn't sent back
where it came from, so even with nothing broken, a publisher of `/` may answer while one of `/news`
elsewhere has the item and is never asked. Publishers who share a name should give it the same
content.

**Where a way round is broken too, recovery may take a `patience` for each neighbor.** A router has
an advertised route through every neighbor that can reach the publisher without it, and through no
other. Faults don't change routes, so it may try all of those before it asks the first again.

**Tags have a limit: they can't tell a loop from a second way to the same router.** A router refuses
any tag that it has seen, even if it has a copy of the answer. So if a link is cut after a lone
request has crossed it, and the way round meets the first way further on, the request is refused
there and expires. Another request has another tag, and gets through. So does a retry.

## Retries

A reader with `retry` sends its request again, with a new tag, until it's answered, refused or
expired. With 5% loss on each of three links, 730 of 1,000 lone readers are answered, and with
`retry 600ms` all of them are. The report counts a request once, and the retries apart:

    /news/today: 3 requests, 3 answered, 6 retries; paper heard 3

**A retry doesn't hurry a router.** One that has a request out for the name holds the retry until
that's refused or times out, and then gives one waiting try a turn. So a crowd's retries don't swamp
a publisher: the one above that takes 3s still hears 7 requests. But a `retry` shorter than
`patience` helps sooner only if the router isn't waiting, as when the loss was on the reader's own
link. Prefer a longer one, since each try also takes its own turn round a loop, which holds up other
readers' refusals.

`--trace` shows a retry as `retry #47364cea of #0fc710c5`, with its own tag and then the first
try's. NOTES.md has the exact rules.

## Caches

A router with a `cache` answers new requests from its copy until that goes stale. Answers are stale
at once unless a `fresh` line says otherwise, so a cache needs both lines. NOTES.md has the exact
rules. In examples/cache.txt, 500 readers arrive over one second:

    /news/today: 500 requests, 500 answered; paper heard 1
      Return paths
        paper sent "Rain, then sun" at 46ms → core → east
        ├→ fans[1-30] at 62ms
        └→ its copy → fans[31-500] from 62ms to 1s
      Combined
        at east, 29 joined fans[1]'s request of 0s: fans[2-30]

    Caches
      east: hits 470, misses 30, evictions 0

A hit is a request answered from a copy, a miss is any other new, unexpired request, and an eviction
is a fresh copy dropped for room. `--trace` shows each of those, and each copy that's kept.

## What's proved, and what's tested

The routers' rules are in src/pending.stet, src/router.stet, src/routes.stet and src/cache.stet, and
src/turns.stet and src/hopes.stet index the waiting requests. These are proved for one router, for
each name, whatever it's sent and whenever:

- An answer is sent only when one has arrived for that name, or from a fresh copy for that name. It
  has the same content, and goes stale at the same time. One that arrives goes only to neighbors
  with an unexpired request for it, and each of them gets it once.
- A new, unexpired request is answered once from a fresh copy, if there is one, and goes no further.
  No other request is answered from a copy.
- With no fresh copy, a new, unexpired request is refused, sent on, or combined with the request
  that's out, which is the one that the router last sent on and is still waiting for. It waits until
  it's answered, refused or expired, or the router crashes.
- A router with a cache keeps just the answers that arrive fresh while an unexpired request is
  waiting. A copy is never altered or filed under another name, and a crash leaves none.
- A cache never holds more copies than its number. To make room for a copy, it drops at most one
  fresh one, and only if it's full of fresh ones. That a router loses no fresh copy in any other
  way, short of a crash, is only tested.
- A name is split at its slashes. Its directions are exactly the routes whose prefix matches whole
  parts of it.
- The longest match comes first. A request skips a longer one only if it came from there, has tried
  it, or that neighbor or its publisher has refused. It may also skip one that has left earlier
  requests unanswered for a whole `patience`, unless a request has found the router idle since.
- A router remembers just the tags that have reached it, each until its request expires. A request
  whose tag it remembers is refused as a loop, and nobody's wait there changes. As that refusal
  travels back, it ends no other request's wait, unless it also brings news that a publisher lacks
  the item, and that was the wait's last way.
- Any other request is refused only when every way onward has refused, or leads to a publisher that
  has. When a refusal or news of one closes its last way, it's refused at once.
- While a request is out, no other is sent until an answer, a refusal or a timeout. News that its
  publisher lacks the item counts as a refusal, whoever brings it.
- When the request that's out is refused or times out, another is sent, unless no waiting request
  has a direction left. Each request that's sent on sets an alarm for its timeout.
- A request is never sent back where it came from, twice to one neighbor, or to a neighbor whose
  refusal still holds. A refusal that involved no loop holds until the request that it refused
  expires.
- What's said about one name changes nothing for another, apart from the cache that they share. A
  name's requests are forgotten only when they have all expired, or in a crash, which reports each
  one that was waiting.

It's also proved that a name's `fresh` time is that of its longest prefix of whole parts, or else
0s.

These are proved for readers:

- An answer, or a refusal of any of its tries, ends a reader's open request. Nothing reopens it.
- When a retry is due, none is sent if the request has been answered, been refused or expired.
  Otherwise one is sent, with a new tag and the same expiry.

Both rest on bookkeeping that's only tested: which requests a reader has open, which request each
try belongs to, and when a retry is due. It's also only tested that nothing else ends a request
early, such as the refusal of another one.

The proofs cover calls that return, so they don't rule out a panic. Overflows, indexes and the
simulation's own assumptions are checked at run time, wherever the compiler can't show them safe.

Within a router, these are only tested: which waiting request has the next turn, that a silent
neighbor is passed over, the order of routes with equally long prefixes, which tags an answer lists,
which reason a refusal gives, that it mentions a loop only if it met one, which copy is evicted, and
what counts as a hit or a miss. So is the rest of the program: reading scenarios, spreading routes,
carrying messages, ringing alarms, faults, all else that readers and publishers do, and the report.
Nothing is proved about a whole network, such as that an item arrives, or that its publisher hears
only a few requests.

On generated networks with rings and bad routes, the tests check that:

- with no faults and enough time, every item that's advertised and connected arrives, and every
  other request is refused
- with links and publishers broken from the start, it still arrives if any way is left. After a
  later break it may not, because of the limit of tags.
- when groups of 30 readers ask at once, with no faults and a patience longer than a round trip, no
  publisher hears more requests than there are routers, which is at most 7

With faults that come and go, and brief requests that arrive as refusals lapse, they check that:

- answers go to everyone who's waiting and to nobody else
- each router has one request out at a time for a name
- only a loop gets a request refused for an item that can be had
- the printed report shows each answer's true path, just the requests that were combined, each once
  on a line, and a reason for each unanswered request, which is never a fault that began after it
  expired. Otherwise the reasons' words are tested only on examples.

With small caches, they check again that items arrive when nothing is broken. With faults too, they
check that last list again, apart from which requests are refused and that no later fault is blamed,
and also that:

- every answer that a router sends is one that a publisher sent for that name, and is stale at the
  same time
- each router keeps, uses and evicts copies just as a plain list in order of use would

With retries, they check again that items arrive when nothing is broken, and that every other
request is refused if no route is set by hand. With faults too, they check answers, combining,
copies, and the report's paths and combined requests as above, and that each unanswered request has
a reason. They also check that:

- a reader retries just when that's due, and never once a reply has come or its time is up
- once the faults have passed, an item that can be had arrives, given enough time, unless a loop
  gets a try refused
- when groups of 10 readers ask at once and retry, with no faults and a patience longer than a round
  trip, no publisher hears more than twice as many requests as there are routers

On generated meshes with ties and links of 0s, declared in any order, they check that:

- a router has a route through just those neighbors that could reach the publisher without it
- its routes are in order of delay, and then of links
- with nothing broken, no reader waits longer than a round trip to the nearest publisher
- readers who retry at once fare just as if they had first asked then

On generated chains with no delays, they check that first tries and retries that are due at once
cost one request. On single routers, they check that a stream of brief requests finds the way that
works, and that each turn goes to the request that a plain search would choose.

test/run.sh runs the built program with up to 100,000 readers, with and without retries, and with
100,000 names. test/outages.sh checks that retrying through a long outage takes at most a few times
as long as separate requests do.
