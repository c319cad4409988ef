#!/bin/bash
# Times the built program, $PROGRAM, on readers who retry through long outages.
set -e
. "$(dirname "$0")/helpers.sh"

# Runs the scenario on standard input, and prints how many milliseconds of processor time it took.
cost() {
  local TIMEFORMAT='%3U %3S'
  { time "$PROGRAM" > out; } 2>&1 | awk '{ printf "%d", ($1 + $2) * 1000 }'
}

# Readers ask once a second through an outage, in separate requests and then by retrying. Retrying
# may take a few times as long, and a quarter of a second more is allowed for noise.
compare() {
  local title=$1 readers=$2 seconds=$3 network=$4 group='' separate retried
  separate=$(cost <<END
$network
reader ann at a count $((readers * seconds + 1))
ask ann /x every $((1000000 / readers))us
END
  )
  expect_line " requests, "

  [ "$readers" = 1 ] || group="count $readers"
  retried=$(cost <<END
$network
reader ann at a $group
ask ann /x retry 1s lifetime $((seconds + 3600))s
END
  )
  expect_line " retries; "

  echo "$title: ${retried}ms, against ${separate}ms"
  [ "$retried" -le $((4 * separate + 250)) ] || { echo '  too slow'; status=1; }
}

paper='router a
publisher paper
link a paper 5ms
advertise paper /
item paper /x X'

compare 'one reader' 1 86400 "$paper
crash paper until 24h"
diff out - <<END
/x: 1 request, 1 answered, 86,400 retries; paper heard 1
  Return paths
    paper sent "X" at 86400.006s → a → ann at 86400.012s
END

compare 'a crowd' 300 1800 "$paper
crash paper until 30m"
expect_line '300 requests, 300 answered, 540,000 retries; paper heard 1'

# A try may be kept waiting in many ways. Each network is tried with each end to the outage.
declare -A networks=(
  ['alone']=''
  ['slow turns']='patience 3s'
  ['a cache']=$'cache 1 a\nfresh paper / 1s'
  ['a refusal']=$'publisher empty\nlink empty a 1ms\nadvertise empty /x'
  ['a loop']=$'router b c\nlink a b 1ms\nlink b c 1ms\nlink c a 1ms
    route a /x b\nroute b /x c\nroute c /x a'
  ['a second way']=$'router b\nlink a b 1ms\nlink b paper 9ms'
  ['a second publisher']=$'router b\nlink a b 1ms\npublisher empty\nlink empty b 1ms
    advertise empty /x\ncrash empty until 11h'
  ['refusals that lapse']=$'router b\nlink a b 1ms\npublisher empty\nlink empty b 2ms
    advertise empty /\nreader brief at b count 43200\nask brief /x every 1s'
)

for title in "${!networks[@]}"; do
  for end in 'until 12h' ''; do
    compare "$title, ${end:-for good}" 1 43200 "$paper
${networks[$title]}
crash paper $end"
  done
done

# Here the tries wait at b, where brief requests keep closing a direction that's no use to them.
compare 'a direction that keeps closing' 1 43200 'router a b
link a b 6ms
route b /x a
publisher paper
link paper b 2ms
advertise paper /x
item paper /x X
crash paper until 12h
publisher empty
link empty a 2ms
advertise empty /
reader brief at b count 43200
ask brief /x every 930ms lifetime 2s'

exit "${status:-0}"
