#!/bin/sh
# Counts the instructions that the built program, $PROGRAM, spends on each packet. Unlike a time, a
# count doesn't depend on the machine's load, so its bounds can be tight.
set -eu
. "$(dirname "$0")/profiles.sh"

if ! command -v valgrind > /dev/null; then
  echo "counting instructions needs valgrind" > "$SKIP_FILE"
  exit 0
fi

cafe outage_every_us 3000000 outage_length_us 300000 > usual

# Prints how many instructions a command runs.
count() {
  timeout 120 valgrind --tool=callgrind --callgrind-out-file=counts --log-file=log \
    "$PROGRAM" "$@" > output || return 1
  awk '$1 == "totals:" { print $2 }' counts
}

idle=$(count run usual - < /dev/null)

# measure PACKETS GAP SIZE sets run, fit and compare to each command's instructions for a packet.
# Every send time has 16 digits, so that each line costs the same to read.
measure() {
  awk "BEGIN { for (i = 0; i < $1; i++) printf \"%.0f $3\\n\", 1e15 + i * $2 }" > packets
  run=$(count run link - < packets)
  mv output trace
  test "$(wc -l < trace)" -eq "$1"
  fit=$(count fit - < trace)
  compare=$(count compare link - < trace)
  run=$(((run - idle) / $1)) fit=$(((fit - idle) / $1)) compare=$(((compare - idle) / $1))
}

cp usual link
measure 5000 4000 1200
test "$run" -gt 0

# What the fit does depends a little on what it finds, so it gets more room.
most_run=$((run * 110 / 100)) most_fit=$((fit * 130 / 100)) most_compare=$((compare * 130 / 100))
echo "the most for a packet: run $most_run, fit $most_fit, compare $most_compare"

# check NAME GAP SIZE [FIELD VALUE]... tries 8 times as many packets, with those fields changed.
check() {
  name=$1 gap=$2 size=$3
  shift 3
  with_fields "$@" < usual > link
  measure 40000 "$gap" "$size"
  echo "$name: run $run, fit $fit, compare $compare"
  test "$run" -le "$most_run"
  test "$fit" -le "$most_fit"
  test "$compare" -le "$most_compare"
}

check "longer traffic" 4000 1200
check "a deep queue" 4000 1200 rate_bits_per_s 1000 queue_bytes 500000000000
check "long pauses" 100000000001 1200 outage_every_us 4 outage_length_us 1
check "large packets, all at once" 0 65535 queue_bytes 500000000000 outage_length_us 0
check "long bursts" 4000 1200 loss_end_ppm 1000
check "long holds" 4000 1200 reorder_ppm 500000 reorder_delay_us 1000000000
