#!/bin/sh
# Runs the built program, $PROGRAM, on a million packets with a bad spell every five minutes.
set -eu
. "$(dirname "$0")/profiles.sh"

# Each command takes about a second. One whose work for each packet could grow would take hours.
badnet() { timeout 60 "$PROGRAM" "$@"; }

# link RATE JITTER LOSS_START prints a profile.
link() {
  profile delay_us 20000 rate_bits_per_s "$1" jitter_us "$2" loss_start_ppm "$3" loss_end_ppm 400000
}

badnet traffic --seconds 12000 > traffic
for rate in 2000000 unknown; do
  link $rate 1000 0 > calm
  link $rate 8000 50000 > rough
  badnet run calm traffic > calm.trace
  badnet run rough traffic > rough.trace
  paste calm.trace rough.trace |
    awk -F '\t' '{ print int($1 / 60000000) % 5 == 2 ? $2 : $1 }' > trace

  badnet fit trace -o fitted
  grep -qx 'queue_bytes unknown' fitted

  # The trace loses about 2.2%, and the imitation as much, to within a tenth of that.
  badnet compare fitted trace > table
  awk '$1 == "lost" { agrees = $2 + 0 > 2 && ($2 - $3) ^ 2 < 0.04 } END { exit !agrees }' table
  awk '/to a full queue/ { is_few = $5 + 0 < 0.02 } END { exit !is_few }' table
done
