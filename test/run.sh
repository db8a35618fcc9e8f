#!/bin/sh
# Runs the built program, $PROGRAM, on a million packets, through real files and pipes.
set -eu
. "$(dirname "$0")/profiles.sh"

# Each command takes under a second. One whose work for each packet could grow would take hours.
badnet() { timeout 30 "$PROGRAM" "$@"; }

cafe > original
badnet traffic --seconds 12000 > traffic
packets=$(wc -l < traffic)
test "$packets" -gt 1000000

# Separate runs give the same fates for the same seed, and others for another.
badnet run original traffic --seed 7 > trace
test "$(wc -l < trace)" -eq "$packets"
cat traffic | badnet run original - --seed 7 | cmp - trace
badnet run original traffic --seed 8 > other
if cmp -s other trace; then exit 1; fi

# The fitted profile is small, and each of its fields is within 5% of the truth.
badnet fit trace -o fitted
test "$(wc -c < fitted)" -le 400
is_near_original() {
  head -n "$(wc -l < original)" "$1" | paste original - |
    awk '$1 != $3 || $4 + 0 < 0.95 * $2 || $4 + 0 > 1.05 * $2 { print; exit 1 }'
}
is_near_original fitted
grep -qx 'stall_length_us unknown' fitted

# That's still so if the receiver's clock gains 400 ppm.
awk '$3 != "lost" { $3 = sprintf("%.0f", $3 * 1.0004) } { print }' trace | badnet fit - -o drifted
is_near_original drifted

# The imitation loses as many packets, to within half a percent of those sent.
badnet compare fitted trace > table
awk '$1 == "lost" { agrees = ($2 - $3) ^ 2 < 0.25 } END { exit !agrees }' table

# A queue that holds most of the million packets costs no more.
cafe rate_bits_per_s 1000 queue_bytes 500000000000 > deep
badnet run deep traffic > trace
badnet fit trace | grep -qx 'rate_bits_per_s 1000'

# Nor do pauses that each span a billion outages.
cafe outage_every_us 2 outage_length_us 1 > flickering
awk 'BEGIN { for (i = 1; i <= 1000000; i++) print 2 * i "000000000 100" }' > sparse
badnet run flickering sparse > trace
test "$(wc -l < trace)" -eq 1000000
badnet fit trace -o fitted

# Without downloads, there's one packet for each tick.
test "$(badnet traffic --seconds 10 --download 0 | wc -l)" -eq 600
