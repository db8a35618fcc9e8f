#!/bin/sh
# Runs the built program, $PROGRAM, on a million packets, of which two minutes are bad.
set -eu
. "$(dirname "$0")/profiles.sh"

# Each command takes a second or two. One whose work for each packet could grow would take hours.
badnet() { timeout 60 "$PROGRAM" "$@"; }

# link DELAY JITTER RATE LOSS_START prints a profile.
link() {
  profile delay_us "$1" jitter_us "$2" rate_bits_per_s "$3" queue_bytes 64000 \
    loss_start_ppm "$4" loss_end_ppm 400000 reorder_ppm 0
}

# is_near ORIGINAL FITTED checks that each known field is within 10%.
is_near() {
  head -n "$(wc -l < "$1")" "$2" | paste "$1" - |
    awk '$2 != "unknown" && ($4 + 0 < 0.9 * $2 || $4 + 0 > 1.1 * $2) { print; exit 1 }'
}

link 20000 1000 10000000 0 > calm
link 60000 8000 2000000 50000 > rough
badnet traffic --seconds 12000 > traffic
badnet run calm traffic > calm.trace
badnet run rough traffic > rough.trace
paste calm.trace rough.trace |
  awk -F '\t' '{ print int($1 / 120000000) == 50 ? $2 : $1 }' > trace

# The stretch begins partway through a download.
bad="--from 6001003000 --until 6120000000"
badnet fit trace $bad -o fitted
is_near rough fitted

# The imitation loses as many of its packets, to within a tenth.
badnet compare fitted trace $bad > table
awk '$1 == "lost" { agrees = $2 + 0 > 10 && ($2 - $3) ^ 2 < ($2 / 10) ^ 2 } END { exit !agrees }' table

# A stretch of every packet changes nothing.
badnet fit trace > whole 2>&1
badnet fit trace --from 0 --until 12000000000 2>&1 | cmp - whole

# A flood keeps the queue full, so the last second's context is the whole trace.
link 60000 1000 2000000 0 | with_fields loss_end_ppm unknown > flooded
awk 'BEGIN { for (i = 0; i < 1000000; i++) printf "%.0f 1200\n", i * 4000 }' |
  badnet run flooded - > trace
badnet fit trace --from 3999000000 -o fitted
is_near flooded fitted

# So it is if 1 packet in 50 is then lost behind the bottleneck.
awk -v x=1 '(x = x * 16807 % 2147483647) % 50 == 0 { $3 = "lost" } 1' trace |
  badnet fit - --from 3999000000 -o fitted
with_fields loss_start_ppm unknown < flooded > lossy
is_near lossy fitted
