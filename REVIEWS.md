# Reviews

Bugs 1 to 5 below have been fixed, and the owner has settled the questions, as NOTES.md and
README.md now say.

## 2027-01-07, after retries were added (a62fce4)

I ran the built program on about 130,000 random scenarios, with rings, routes set by hand, several
publishers, caches, faults and retries. None panicked, refused an item that could be had, or left a
request without a reason. In 60,000 of them I checked the retry times and the report's first line
against the trace, and they agreed. I also tried grids and meshes with dead, empty and fallback
publishers, crowds of 100,000, long outages, delays of 0s, huge and tiny times, odd text, and
unreadable input and output. I found three bugs.

### Bugs, worst first

**1. Retrying through a long outage takes minutes.**

    router a
    publisher paper
    link a paper 5ms
    advertise paper /
    item paper /x X
    reader ann at a
    crash paper until 24h
    ask ann /x retry 1s lifetime 25h

- Right: a second or so. It's one reader and 86,400 retries, and README.md says that each costs
  about as much as another request. As many separate requests through the same outage take 0.7s
  (`count 86401`, `every 1s`, the usual lifetime). Here `retry` is longer than `patience`, as
  README.md advises, and no retry ever waits for a turn.
- Seen: the right report, after 75s. An outage of 6h takes 4s, and one of 12h takes 18s. With
  `count 300`, `until 1h` and `lifetime 2h`, it takes 143s. README.md does warn of the square, but
  its example for retries takes only seconds.

**2. With no delays, readers who retry at once aren't combined.**

    router a
    publisher paper
    link a paper 0s
    advertise paper /
    item paper /x X
    reader fans at a count 300 delay 0s
    crash a until 100ms
    ask fans /x retry 600ms

- Right: `paper heard 1`. All 300 retry at 600ms, and by SPEC.md and rule 4 of NOTES.md a router
  asks once for all who want an item at once. That's what happens with `ask fans /x at 600ms`, and
  with `delay 1us`.
- Seen: `300 requests, 300 answered, 300 retries; paper heard 300`, and 300 return paths, all at
  600ms. I saw it only where the whole round trip takes 0s.

**3. After a crash, Combined counts one request as two.**

    router core east west north south
    link east core 1ms
    link west core 2ms
    link east north 5ms
    link north core 4ms
    link west south 5ms
    link south core 5ms
    publisher paper takes 30ms
    link paper core 1ms
    advertise paper /
    item paper /x
    reader ann at east
    reader bo at west
    crash core from 10ms until 20ms
    ask ann /x
    ask bo /x

- Right: `at core, 1 joined ann's request of 0s: bo`. There are two requests in all, so only one can
  have joined ann's, and NOTES.md says that the report counts a request once.
- Seen: `at core, 2 joined ann's request of 0s: bo`. This is older than retries. A test pins it,
  since the ticket on retries said that output without `retry` mustn't change.

### For the owner to decide

Both are open questions in NOTES.md. This is what they cost when I tried them.

- **Should a retry go ahead of a router's `patience`?** The ticket has routers send a retry on, but
  they hold it while the lost try is still out. Take your own case of 1,000 lone readers and 5% loss
  on three links, with `lifetime 500ms`. Without retries 730 are answered, and with `retry 100ms`
  only 793. Adding `patience 90ms` makes it 999. A lone reader whose link between routers is cut for
  just the first 100ms sends four retries, and none gets past her own router. With `patience 5s`,
  the same happens to `retry 600ms` and the usual lifetime.
- **Should retries be able to turn refusals into expiries?** With 60 readers on a ring of three
  routers, 10ms apart, whose routes only loop, all 60 are refused. With `retry 600ms`, 6 expire
  instead, and with `retry 100ms`, 20 do.

The limit of tags, and the dead direction that brief requests never leave, are as the notes describe
them. You've ruled on both already.

## 2027-01-07, a second look at the same code (80bda0e)

I looked at which publisher answers, whether answers come within the usual lifetime, and whether
the reasons are true. I ran 20,000 random networks of up to 40 routers with nothing broken, where
no request expired, and 10,000 minute-long streams after an outage, where none stayed stuck. In
40,000 with faults, each loss, crash or missing item given as a reason agreed with the scenario.
10,000 routers, 1,000 publishers, 10,000 prefixes and 10,000 faults each took under a second. Other
ways of writing times, CRLF, a byte-order mark and joined emoji all worked. I found two more bugs.
The three above still stand, since no code has changed.

### Bugs, worst first

**4. At a hub with a ring round it, one lost message leaves everyone unanswered, even with retries.**

    {
      echo 'router hub r1 r2 r3 r4 r5 r6 r7 r8 r9
        publisher paper
        link paper hub 5ms
        advertise paper /x
        item paper /x X
        cut paper hub until 20ms'
      for i in 1 2 3 4 5 6 7 8 9; do
        echo "link hub r$i 5ms
          link r$i r$((i % 9 + 1)) 5ms
          reader f$i at r$i count 50
          ask f$i /x retry 600ms"
      done
    } | tmp/main

- Right: all 450 answered, in about a second. One message is lost, nothing is broken after 20ms, a
  round trip takes 22ms, and the times are as README.md advises. The ticket wants retries so that
  one lost message doesn't leave a reader with nothing. Without the ring's links, all are answered
  at 522ms.
- Seen: `450 requests, 0 answered, 2,700 retries; no publisher heard any`. No retry reaches the hub.
  It never asks paper again, and spends the 4s asking r1 to r9, whose only way to paper is through
  the hub. Nobody is answered without `retry` either.
- You've accepted that routers that wait for each other can be late "by a few times `patience`".
  This delay grows with the network: with 30 in the ring and `lifetime 1m`, it's 14.5s.

**5. With links of 0s in a ring, a working publisher is asked late or never, with nothing broken.**

    router a b c
    link a b 0s
    link b c 0s
    link c a 0s
    publisher paper
    link paper a 5ms
    advertise paper /
    item paper /x X
    reader ann at a
    reader bo at b
    reader cy at c
    ask ann /x lifetime 1s
    ask bo /x lifetime 1s
    ask cy /x lifetime 1s

- Right: all three answered at 12ms. There's no fault and no route set by hand. That's the report
  if `publisher paper` is moved to the first line, which describes the same network. Links of 1us
  work too.
- Seen: `3 requests, 0 answered; no publisher heard any`. With the usual lifetime, they're answered
  at 1.012s. With nine routers, all linked to each other at 0s, and 50 readers at each, all 450
  expire even with the usual lifetime.

### For the owner to decide

- **Should the longest match come first across the network, or only at each router?** README.md
  lets a request skip a longer match if it came from there. So with nothing broken, a fallback can
  answer although a longer match has the item, and is never asked. That happened in 156 of the
  20,000 networks.

      router a b
      link a b 5ms
      publisher desk
      publisher paper
      publisher archive
      link desk b 1ms
      link paper a 1ms
      link archive b 1ms
      advertise desk /news/sport
      advertise paper /news
      advertise archive /
      item paper /news/sport/score New
      item archive /news/sport/score Old
      reader ann at a
      reader bo at b
      ask ann /news/sport/score

  After desk refuses, ann gets "Old" from archive, though paper is at her own router. If bo asks
  alone, he gets "New". If he asks 8ms after ann, he's combined with her, and gets "Old". With
  `cache 1 b` and `fresh archive / 1h`, he still gets "Old" 10s later.
