# byname

byname simulates a network in which readers ask for data by its name, such as `/news/today`, and not
by where it's kept. Routers pass each request toward a publisher, combine the requests for the same
item, and send one answer back along the trail that they left. So when hundreds of readers want an
item at once, its publisher hears only a few requests.

You describe the network, the requests and any faults in a text file, called a scenario. The program
reports the path that each answer took, which requests were combined, and why any went unanswered.

## A first run

This is examples/first.txt. Two readers want the same story, and one also asks for a name that
nobody publishes.

    router hub
    publisher paper takes 30ms
    link hub paper 5ms
    advertise paper /news
    item paper /news/today Rain

    reader ann at hub
    reader bo at hub
    ask ann /news/today
    ask bo /news/today at 10ms
    ask bo /sport

Build the program with `stet build`, and give it the scenario:

    $ tmp/main examples/first.txt
    /news/today: 2 requests, 2 answered; paper heard 1
      Return paths
        paper sent "Rain" at 36ms → hub → ann, bo at 42ms
      Combined
        at hub, 1 joined ann's request of 0s: bo

    /sport: 1 request, 0 answered; no publisher heard any
      Unanswered
        bo refused at 2ms
          hub has no route onward

The request from bo reached hub while ann's was still out, so paper heard only one, and its answer
went to both. Add `--trace` to list every message before the report. For more, try
examples/crowd.txt, where 300 readers get round a cut link, and examples/loop.txt, which has a loop.

With no file, the program reads standard input. It exits with 0 whatever became of the requests, 1
for a mistake in the scenario, 2 for a wrong option or a file that can't be read, and 3 if the
output can't be written. The same scenario always gives the same output.

## How a request travels

A publisher advertises prefixes, such as `/news`, and each router learns which of its neighbors lead
there. A **direction** is a neighbor that a router can ask for a name, because it has a route
through that neighbor for a prefix of the name. The router tries the longest prefix first, and has
one request out at a time for each name. It moves on to another direction after a refusal, or when
it has waited for its `patience`.

A **tag** is a random number that a reader puts on each request that it sends. A trace shows it as
`#0fc710c5`. A router that sees the same tag twice takes it for a loop, and refuses the second.

## Scenarios

Each line says one thing, and a word that begins with `#` starts a comment. Declare a node before
using it. A time is written as `250us`, `10ms` or `1.5s`.

| Line | Meaning |
|-|-|
| `router NAME...` | Declares routers. |
| `publisher NAME [takes TIME]` | Declares a publisher, which takes that long to answer (0s). |
| `reader NAME at ROUTER [count N] [delay TIME]` | Declares a reader, or N of them, each with a link to the router (1ms). |
| `link NODE NODE TIME` | Links a router to a router or a publisher, with that delay each way. |
| `advertise PUBLISHER /PREFIX...` | Gives routers routes to the publisher. `/` matches every name. |
| `item PUBLISHER /NAME [TEXT...]` | Gives the publisher an item. It refuses any other name. |
| `route ROUTER /PREFIX NEIGHBOR` | Sets a route by hand, ahead of those advertised for that prefix. Use it to make a loop. |
| `cache NUMBER ROUTER...` | Lets each router hold that many copies of answers, from 1 up, one for each name. Other routers keep none. |
| `fresh PUBLISHER /PREFIX TIME` | How long its answers under that prefix stay fresh, from when it sends them. The longest prefix decides (0s). |
| `ask READER /NAME [at TIME] [every TIME] [lifetime TIME] [retry TIME]` | Makes a request (at 0s) that expires after its lifetime (4s). In a group, each reader asks, `every` apart (0s). With `retry`, which can't be 0s, it's tried again that long after each try, while it's open. |
| `patience TIME` | How long a router waits before it tries another direction (500ms). |
| `seed NUMBER` | Decides the tags, and what lossy links drop (1). |
| `crash NODE` | A router or a publisher forgets its requests, and receives nothing. |
| `cut NODE NODE` | The link loses everything, including what's already on it. |
| `lose NODE NODE 20%` | The link drops that share of messages. |
| `slow NODE NODE TIME` | The link takes that much longer. |

The last four are faults. Each lasts for the whole run, unless it ends with `from TIME`,
`until TIME` or both. It's a mistake to give a router two caches, or a publisher one `fresh` prefix
twice.

## Retries

A reader with `retry` sends its request again, with a new tag and the same expiry, until it's
answered, refused or expired. Each sending is called a try. In examples/retry.txt, a cut link loses
the first two:

    router hub
    publisher paper
    link hub paper 5ms
    advertise paper /news
    item paper /news/today Rain

    reader ann at hub
    cut hub paper until 1s
    ask ann /news/today retry 600ms

The report counts the request once, and the retries apart:

    $ tmp/main examples/retry.txt
    /news/today: 1 request, 1 answered, 2 retries; paper heard 1
      Return paths
        paper sent "Rain" at 1.206s → hub → ann at 1.212s

A trace shows a retry as `retry #47364cea of #0fc710c5`, with its own tag and then the first try's.

A retry doesn't hurry a router. One that has a request out for the name holds the retry until that's
refused or times out, and then gives one waiting try a turn. So a crowd's retries don't swamp a
publisher, but a `retry` shorter than `patience` helps sooner only if the router isn't waiting, as
when the loss was on the reader's own link. Prefer a longer one, since each try also takes its own
turn round a loop, which holds up other readers' refusals.

## Caches

A router with a `cache` keeps copies of answers, and answers new requests from a copy until it goes
stale. Answers are stale at once unless a `fresh` line says otherwise, so a cache needs both lines.
In examples/cache.txt, 500 readers arrive over one second:

    $ tmp/main examples/cache.txt
    /news/today: 500 requests, 500 answered; paper heard 1
      Return paths
        paper sent "Rain, then sun" at 46ms → core → east
        ├→ fans[1-30] at 62ms
        └→ its copy → fans[31-500] from 62ms to 1s
      Combined
        at east, 29 joined fans[1]'s request of 0s: fans[2-30]

    Caches
      east: hits 470, misses 30, evictions 0

A hit is a request answered from a copy, a miss is any other new, unexpired request, and an eviction
is a fresh copy dropped for room. A trace shows each of those, and each copy that's kept.

## Limits

**Choose a `patience` that's longer than an answer takes, and shorter than a request's lifetime.**
If it's shorter than an answer takes, routers keep asking again: with 300 readers at one router and
the usual 500ms, a publisher that takes 3s hears 7 requests. If it's as long as the lifetime, a
request expires before it can try another direction.

**The longest match comes first at each router, not across the network.** A request isn't sent back
where it came from, so even with nothing broken, a publisher of `/` may answer while one of `/news`
elsewhere has the item and is never asked. Publishers who share a name should give it the same
content.

**Where a way round is broken too, recovery may take a `patience` for each neighbor.** A router has
an advertised route through every neighbor that can reach the publisher without it, and through no
other. Faults don't change routes, so it may try all of those before it asks the first again.

**Tags have a limit: they can't tell a loop from a second way to the same router.** A router refuses
any tag that it has seen, even if it has a copy of the answer. So if a link is cut after a lone
request has crossed it, and the way round meets the first way further on, the request is refused
there and expires. Another request has another tag, and gets through. So does a retry.

**Very large scenarios take seconds.** A million readers who share an answer take several seconds
and 2.4 GB. 100,000 names through a cache of 10,000 can take a few seconds, and so can 400
publishers that all refuse one name. Time grows with the square of one reader's separate requests
for a name, where each needs its own refusal, so 100,000 take several seconds. Each retry costs
about as much as another request, however long the outage.

NOTES.md has the finer rules, such as how ties are broken.

## What's proved, and what's only tested

`stet prove` proves these of a single router, whatever it's sent and whenever:

- An answer that arrives goes once to each neighbor with an unexpired request for it, and to nobody
  else. The only other answers are from a fresh copy, to a neighbor that has just asked. Neither
  kind is altered on the way.
- A new, unexpired request is answered from a fresh copy if there is one. Otherwise it's refused,
  sent on or combined, and waits until it's answered, refused or expired, or the router crashes.
- While a request is out for a name, no other is sent until an answer, a refusal, a timeout or news
  that its publisher lacks the item. After a refusal or a timeout another is sent, if one has a
  direction left.
- Prefixes match whole parts of a name. A request skips a longer match only if it came from there or
  has tried it, if that neighbor or its publisher has refused, or if that neighbor has lately left
  requests unanswered for a whole `patience`.
- A waiting request is never sent back where it came from, or twice to one neighbor.
- A router remembers each tag until its request expires, unless it crashes, and refuses that tag as
  a loop if it comes again. That refusal ends no other wait, unless it also brings news that a
  publisher lacks the item, and that was the wait's last way.
- Any other request is refused only when every way onward has refused, or leads to a publisher that
  has. When a refusal or news of one closes its last way, it's refused at once.
- A cache never holds more copies than its number, and a copy is just what arrived for that name.

It also proves that a name's longest `fresh` prefix decides its time, that a reply ends a reader's
request, and that a request that has ended is never retried. Keeping track of which requests a reply
is for, and of when a retry is due, is only tested. The proofs cover calls that return, so they
don't rule out a panic.

Everything else is only tested, by `stet test --scripts`. That includes reading scenarios, spreading
routes, carrying messages, ringing alarms, faults, publishers, which waiting request has the next
turn, which copy is evicted, and the report. **Nothing is proved about a whole network.** The tests
run examples, and generate small networks with rings, bad routes, faults, caches and retries. On
those they check that an item arrives when nothing is broken, that a crowd costs its publisher only
a few requests, and that the report is true to what happened. Scripts run the built program with up
to 100,000 readers or names, and time it through long outages.

## Finding your way in the source

| To change | Start in src/ at |
|-|-|
| The lines of a scenario | parser.stet |
| Which routes a router has | adverts.stet |
| A router's rules | router.stet, and then pending.stet, whose claims are by subject in pending/ |
| What happens first at one instant | agenda.stet |
| Readers, publishers or links | readers.stet, publishers.stet or simulation.stet |
| The report or the trace | report.stet or timeline.stet |

A module's tests are beside it. Tests of whole networks are in src/behavior/, by subject, and the
networks, generators, models and audits that tests share are in src/testing/.
