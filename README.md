# byname

Simulates routers that forward requests by name, combine those for the same item, and send one
answer back along their trail. Given a network, publishers, requests and faults, it shows the return
paths, the requests that were combined, and why any went unanswered.

    stet build
    tmp/main examples/crowd.txt
    tmp/main --trace examples/loop.txt    # lists every message first

In the first example, 300 readers want one story, and the link that 200 of them depend on is cut:

    /news/today: 301 requests, 300 answered; paper heard 2
      Return paths
        paper sent "Rain, then sun" at 536ms → core → west
        ├→ critics[1-100] at 562ms
        └→ east → fans[1-200] at 577ms
      Combined
        at east, 199 joined fans[1]'s request of 0s: fans[2-200]
        at west, 100 joined critics[1]'s request of 480ms: fans[1], critics[2-100]
      Unanswered
        ann expired at 1.06s
          the answer reached core too late

    /newsletter: 1 request, 0 answered; no publisher heard any
      Unanswered
        ann refused at 2ms
          west has no route onward

With no file, it reads standard input. It exits with 0 whatever became of the requests, 1 for a
mistake in the scenario, and 2 for a wrong option or a file that can't be read. The same scenario
always gives the same output. A million readers take several seconds and 2.4 GB.

## Scenarios

Each line says one thing, and a word that begins with `#` starts a comment. Declare a node before
using it. A time is written as `250us`, `10ms` or `1.5s`.

| Line | Meaning |
|-|-|
| `router NAME...` | Declares routers. |
| `publisher NAME [takes TIME]` | Declares a publisher, which takes that long to answer (0s). |
| `reader NAME at ROUTER [count N] [delay TIME]` | Declares a reader, or N of them, each with a link to the router (1ms). |
| `link NODE NODE TIME` | Links a router to a router or a publisher, with that delay each way. |
| `advertise PUBLISHER /PREFIX...` | Gives routers routes to the publisher. `/` matches every name. |
| `item PUBLISHER /NAME [TEXT...]` | Gives the publisher an item. It refuses any other name. |
| `route ROUTER /PREFIX NEIGHBOR` | Sets a route by hand, ahead of those advertised for that prefix. Use it to make a loop. |
| `ask READER /NAME [at TIME] [every TIME] [lifetime TIME]` | Makes a request (at 0s) that expires after its lifetime (4s). In a group, each reader asks, `every` apart (0s). |
| `patience TIME` | How long a router waits before it tries another direction (500ms). |
| `seed NUMBER` | Decides the tags, and what lossy links drop (1). |
| `crash NODE` | A router or a publisher forgets its requests, and receives nothing. |
| `cut NODE NODE` | The link loses everything, including what's already on it. |
| `lose NODE NODE 20%` | The link drops that share of messages. |
| `slow NODE NODE TIME` | The link takes that much longer. |

The last four are faults. Each lasts for the whole run, unless it ends with `from TIME`,
`until TIME` or both.

## What's proved, and what's tested

The routers' rules are in src/pending.stet and src/routes.stet. These are proved for one router and
one name, whatever it's sent and whenever:

- An answer goes only to neighbors with an unexpired request for it, and each of them gets it once.
- A new, unexpired request is never ignored, and waits until it's answered, refused or expired.
- The directions for a name are exactly the routes whose prefix is whole parts of it. One is tried
  only when every longer match has been tried or has refused, leads to a publisher that has refused,
  or is where the request came from.
- A request whose tag is still remembered is refused, and changes nothing. As that refusal travels
  back, it ends no other request's wait.
- Any other request is refused only when every way onward has refused, or leads to a publisher that
  has.
- While a request is out, no other is sent until an answer, a refusal or a timeout.

All that involves more than one router is only tested: spreading routes, carrying messages, faults,
the readers and the publishers. So are a router's keeping of a record for each name, reading
scenarios and names, and writing the report. On generated networks with rings and bad routes, the
tests check that:

- with no faults and enough time, every item that's advertised and connected arrives, and every
  other request is refused
- with faults, answers go to everyone who's waiting and to nobody else, and every unanswered request
  has a reason

That a publisher hears only a few of a crowd's requests is tested on examples, with up to 100,000
readers.
