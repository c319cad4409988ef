# Reviews

## 2027-01-07, after retries were added (a62fce4)

I ran the built program on about 130,000 random scenarios, with rings, routes set by hand, several
publishers, caches, faults and retries. None panicked, refused an item that could be had, or left a
request without a reason. In 60,000 of them I checked the retry times and the report's first line
against the trace, and they agreed. I also tried grids and meshes with dead, empty and fallback
publishers, crowds of 100,000, long outages, delays of 0s, huge and tiny times, odd text, and
unreadable input and output. I found three bugs.

### Bugs, worst first

**1. Retrying through a long outage takes minutes.**

    router a
    publisher paper
    link a paper 5ms
    advertise paper /
    item paper /x X
    reader ann at a
    crash paper until 24h
    ask ann /x retry 1s lifetime 25h

- Right: a second or so. It's one reader and 86,400 retries, and README.md says that each costs
  about as much as another request. As many separate requests through the same outage take 0.7s
  (`count 86401`, `every 1s`, the usual lifetime). Here `retry` is longer than `patience`, as
  README.md advises, and no retry ever waits for a turn.
- Seen: the right report, after 75s. An outage of 6h takes 4s, and one of 12h takes 18s. With
  `count 300`, `until 1h` and `lifetime 2h`, it takes 143s. README.md does warn of the square, but
  its example for retries takes only seconds.

**2. With no delays, readers who retry at once aren't combined.**

    router a
    publisher paper
    link a paper 0s
    advertise paper /
    item paper /x X
    reader fans at a count 300 delay 0s
    crash a until 100ms
    ask fans /x retry 600ms

- Right: `paper heard 1`. All 300 retry at 600ms, and by SPEC.md and rule 4 of NOTES.md a router
  asks once for all who want an item at once. That's what happens with `ask fans /x at 600ms`, and
  with `delay 1us`.
- Seen: `300 requests, 300 answered, 300 retries; paper heard 300`, and 300 return paths, all at
  600ms. I saw it only where the whole round trip takes 0s.

**3. After a crash, Combined counts one request as two.**

    router core east west north south
    link east core 1ms
    link west core 2ms
    link east north 5ms
    link north core 4ms
    link west south 5ms
    link south core 5ms
    publisher paper takes 30ms
    link paper core 1ms
    advertise paper /
    item paper /x
    reader ann at east
    reader bo at west
    crash core from 10ms until 20ms
    ask ann /x
    ask bo /x

- Right: `at core, 1 joined ann's request of 0s: bo`. There are two requests in all, so only one can
  have joined ann's, and NOTES.md says that the report counts a request once.
- Seen: `at core, 2 joined ann's request of 0s: bo`. This is older than retries. A test pins it,
  since the ticket on retries said that output without `retry` mustn't change.

### For the owner to decide

Both are open questions in NOTES.md. This is what they cost when I tried them.

- **Should a retry go ahead of a router's `patience`?** The ticket has routers send a retry on, but
  they hold it while the lost try is still out. Take your own case of 1,000 lone readers and 5% loss
  on three links, with `lifetime 500ms`. Without retries 730 are answered, and with `retry 100ms`
  only 793. Adding `patience 90ms` makes it 999. A lone reader whose link between routers is cut for
  just the first 100ms sends four retries, and none gets past her own router. With `patience 5s`,
  the same happens to `retry 600ms` and the usual lifetime.
- **Should retries be able to turn refusals into expiries?** With 60 readers on a ring of three
  routers, 10ms apart, whose routes only loop, all 60 are refused. With `retry 600ms`, 6 expire
  instead, and with `retry 100ms`, 20 do.

The limit of tags, and the dead direction that brief requests never leave, are as the notes describe
them. You've ruled on both already.
