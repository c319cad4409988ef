#!/bin/sh
# Runs the built program, $PROGRAM, on large networks. It starts in an empty folder.
set -e
. "$(dirname "$0")/helpers.sh"

# A 30 by 30 grid with ten readers at each router, who all want the same item at once.
awk 'BEGIN {
  for (x = 0; x < 30; x++) for (y = 0; y < 30; y++) {
    r = "r" x "." y
    print "router " r
    if (x > 0) print "link " r " r" (x - 1) "." y " " (1 + (x * 7 + y * 3) % 5) "ms"
    if (y > 0) print "link " r " r" x "." (y - 1) " " (1 + (x * 2 + y * 9) % 5) "ms"
    print "reader u" r " at " r " count 10"
    print "ask u" r " /news/today"
  }
  print "publisher paper takes 10ms\nlink paper r0.0 1ms"
  print "advertise paper /news\nitem paper /news/today Rain"
}' > grid
"$PROGRAM" grid > out
expect_line '9,000 requests, 9,000 answered; paper heard 1'

# They get round a cut beside the publisher, and are told promptly if the item doesn't exist.
{ cat grid; echo 'cut r0.0 r1.0'; } | "$PROGRAM" > out
expect_line '9,000 requests, 9,000 answered; paper heard 2'
grep -v '^item' grid | "$PROGRAM" > out
expect_line '9,000 requests, 0 answered; paper heard 1'
expect_line 'paper has no such item'
if grep -q expired out; then echo 'a request for a missing item expired'; exit 1; fi

# So are they when three publishers lack it, and routers ask each other on behalf of different ones.
{
  grep -v '^item' grid
  printf 'publisher %s\nlink %s %s 1ms\nadvertise %s /news\n' a a r0.9 a b b r12.25 b
} | "$PROGRAM" > out
expect_line 'paper, a, b have no such item'
if grep -q expired out; then echo 'a request that three publishers refused expired'; exit 1; fi

# A chain of 20,000 routers with 100,000 readers at its far end.
awk 'BEGIN {
  print "patience 1m\nrouter r0"
  for (i = 1; i < 20000; i++) print "router r" i "\nlink r" i " r" (i - 1) " 50us"
  print "publisher paper\nlink paper r0 1ms\nadvertise paper /\nitem paper /x"
  print "reader fans at r19999 count 100000\nask fans /x"
}' > chain
"$PROGRAM" < chain > out
expect_line '100,000 requests, 100,000 answered; paper heard 1'
expect_line 'r19999 → fans[1-100000] at 2.0039s'

# 100,000 names pass through a cache of 10,000. Then the last 10,000 are asked for again, and so is
# the one before them. The copies are either evicted, or go stale just in time to make room.
many_names() {
  awk -v fresh="$1" 'BEGIN {
    print "router a\npublisher paper\nlink paper a 0s\nadvertise paper /\nreader ann at a delay 0s"
    print "cache 10000 a\nfresh paper / " fresh
    for (i = 0; i < 100000; i++) print "item paper /n/" i "\nask ann /n/" i " at " i "ms"
    for (i = 99999; i >= 89999; i--) print "ask ann /n/" i " at 99999500us"
  }' | "$PROGRAM" > out
}
many_names 1h
expect_line 'a: hits 10,000, misses 100,001, evictions 90,001'
many_names 10s
expect_line 'a: hits 10,000, misses 100,001, evictions 1'

retrying() {
  printf '%s\n' 'router a b' "publisher paper takes $1" 'link a b 5ms' 'link b paper 5ms' \
    'advertise paper /news' 'item paper /news/today Rain' "$2" | "$PROGRAM" > out
}

# 100,000 readers who retry cost a slow publisher just one request for each timeout.
retrying 3s 'reader fans at a count 100000
ask fans /news/today retry 700ms'
expect_line '100,000 requests, 100,000 answered, 400,000 retries; paper heard 7'

# With 5% loss on each link, a quarter of lone readers go unanswered, unless they retry.
lone='reader lone at a count 1000
lose lone a 5%
lose a b 5%
lose b paper 5%
ask lone /news/today every 5s'
retrying 0s "$lone"
expect_line '1,000 requests, 730 answered;'
retrying 0s "$lone retry 600ms"
expect_line '1,000 requests, 1,000 answered, 370 retries;'
