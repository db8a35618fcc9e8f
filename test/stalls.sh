#!/bin/sh
# Runs the built program, $PROGRAM, on a million packets that meet stalls.
set -eu
. "$(dirname "$0")/profiles.sh"

# Each command takes a few seconds at most. One whose work for each packet could grow takes hours.
badnet() { timeout 30 "$PROGRAM" "$@"; }

# link RATE QUEUE PERIOD LENGTH prints a profile.
link() {
  profile delay_us 20000 jitter_us 1000 rate_bits_per_s "$1" queue_bytes "$2" \
    stall_every_us "$3" stall_length_us "$4"
}

# Each field that's known is fitted to within 5%, and no loss is random or an outage.
badnet traffic --seconds 12000 > traffic
link 2000000 64000 10300000 300000 > scanning
badnet run scanning traffic > trace
badnet fit trace -o fitted
awk 'NR == FNR { truth[$1] = $2 + 0; next }
  truth[$1] && ($2 + 0 < 0.95 * truth[$1] || $2 + 0 > 1.05 * truth[$1]) { print; exit 1 }' \
  scanning fitted
grep -qx 'loss_start_ppm 0' fitted
grep -qx 'outage_every_us unknown' fitted

# The imitation has as many stalls, give or take those at the ends.
badnet compare fitted trace > table
awk '$1 == "stalls" { agrees = $2 > 1000 && ($2 - $3) ^ 2 <= 4 } END { exit !agrees }' table

# Packets that wait through thousands of stalls in a deep queue cost no more to fit.
link 200000 500000000000 500000 200000 > deep
badnet run deep traffic > trace
badnet fit trace | awk '$1 == "stall_length_us" { near = $2 > 190000 && $2 < 210000 } END { exit !near }'

# Nor do those that each wait through billions cost more to send.
link 1 500000000000 2 1 > flickering
test "$(badnet run flickering traffic | wc -l)" -eq "$(wc -l < traffic)"

if ! command -v valgrind > /dev/null; then exit 0; fi

# Prints how many instructions a profile's link takes. All the arrival times have 16 digits.
awk 'BEGIN { for (i = 0; i < 20000; i++) printf "%.0f 1200\n", 1e15 + i * 4000 }' > packets
count() {
  valgrind --tool=callgrind --callgrind-out-file=counts --log-file=log \
    "$PROGRAM" run "$1" packets > output
  awk '$1 == "totals:" { print $2 }' counts
}

link 4000000 64000 10300000 300000 > roomy
test "$(count flickering)" -le "$(($(count roomy) * 110 / 100))"
