# Reviews
The first review's bugs 1, 2 and 4, and the second's bugs 1 and 2, have since been fixed. README.md gives the rest as limits.

## 2027-01-08, at 98319bb
I fitted and compared stretches of 1,200 links from a simulator of my own, most with a bad minute, and 500 steady links from `run`, whole and in stretches. Most came back well, and the bugs below are what I narrowed down from the rest. I found nothing wrong with the options' edges, saving over the trace through a link, empty, doubled, cut or CR LF traces, piping `run` into itself, or a day's trace of 7 million packets. Stretches of 5,000 extreme traces gave no panic.

### Bugs, worst first

**1. A stretch of a busy link loses its delay, rate and queue, though the link never changes.**
```sh
sed -E 's/^(rate\S+) .*/\1 500000/; s/^(queue\S+) .*/\1 256000/; s/^((outage|loss|reorder)\S+) .*/\1 unknown/' examples/cafe.profile > tmp/busy.profile
printf 'stall_every_us 10300000\nstall_length_us 300000\n' | cat tmp/busy.profile - > tmp/stalls.profile
for link in busy stalls; do
  tmp/main traffic --seconds 300 --download 500 | tmp/main run tmp/$link.profile - > tmp/$link.trace
  tmp/main fit tmp/$link.trace --from 180000000 --until 240000000
done
tmp/main fit tmp/busy.trace --from 210000000 --until 212000000
```
Right: about 25 ms, 500 kbit/s and 256,000 bytes, as both whole traces give. Rule 6 asks for that, and README.md says so of a stretch that begins with a full queue. Its exception is for a rate that has changed.
- With stalls, the delay, jitter, rate and queue are all unknown. The minute loses 43% of its packets and delays the rest by seconds, and its imitation loses none and has a median delay of 0. `fit` does say that it leaves out the losses. Just `--from 10000000` does the same, and the delay was unknown in all 69 stretches of 2, 10 and 60 s that I tried.
- Without stalls, the delay and the queue are unknown, so the imitation loses nothing, and its least delay in `compare` is 275 s. The delay was unknown in 8 of 23 such minutes.
- The 2 s stretch gets `delay_us 2088345`, with no warning. NOTES.md says that the wait in a queue that earlier packets filled isn't a stretch's base delay.

**2. Choosing exactly the slow minutes calls overflows random, or gives many seconds of jitter.** This link has a delay of 25 ms, no jitter and no random loss. It runs at 10 Mbit/s, but for the fifth and sixth minutes.
```sh
slow() { awk -v slow=$1 -v room=$2 '{
  while (h < n && done[h+0] <= $1) held -= size[h++]
  if (held + $2 > room) { print $1, $2, "lost"; next }
  if (t < $1) t = $1
  t += $2 * 8e6 / (t >= 240e6 && t < 360e6 ? slow : 1e7)
  done[n+0] = t; size[n++] = $2; held += $2
  printf "%d %d %d\n", $1, $2, t + 25000 }'; }
for room in 64000 256000; do
  tmp/main traffic --seconds 600 --download 0 | slow 80000 $room | tmp/main fit - --from 240000000 --until 360000000
done
```
Right: 80 kbit/s, that queue, no jitter and no random loss, by rules 2 and 6. With `--until 330000000`, both get that.
- The smaller queue gets `loss_start_ppm 13055`, with no warning, though every loss was an overflow. So traffic that the link would carry whole loses over 1%.
- The larger gets no rate or queue, and `jitter_us 28389998`, so its imitation's least delay is 26 s. The only warning is of losses left out. The default traffic through `slow 250000 500000` gets 17 s of jitter.

**3. Two seconds to spare around the slow minutes give a delay far below any packet's.**
```sh
tmp/main traffic --seconds 600 | slow 500000 64000 | tmp/main fit - --from 238000000 --until 362000000
```
Right: about 25 ms, as with the exact minutes. The base delay never changes, no packet took less, and a customer can't give the time to the second. It gives `delay_us 6890`, with no warning, and the imitation delivers in as little as 7.8 ms. With `slow 250000 64000` the delay is unknown, and the imitation delivers in 2 ms.

**4. With a 30 Hz game's packets, the example link's outages are all called random loss.**
```sh
tmp/main traffic --seconds 600 --tick-rate 30 --download 0 | tmp/main run examples/cafe.profile - | tmp/main fit -
```
Right: an outage of 1 s every 30 s, and `loss_end_ppm` near 300000, by rule 6. The 20 outages lose 16 to 43 packets each, and the 69 bursts 1 to 10. That's 9 times as many on average, where README.md excuses "only a few times as many". Both outage fields are unknown and `loss_end_ppm` is 108242, so bursts are nearly 3 times too long, with no warning. It finds no outage for 18 of 20 seeds, and for all 20 if the trace is an hour long or the tick rate is 20. At 60 it finds them for every seed.

### Gaps for the owner to decide
README.md or NOTES.md names these, and each could hurt a user:
- **A little calm time in a stretch.** Two minutes with 9% random loss, and a delay of 100 ms in place of 25, fit well. With one more second at each end, the profile has no loss and 85 ms of jitter. `fit` warns of the losses only.
- **Someone else's queue that fills at once** (the open question in NOTES.md). A stretch inside it, with only overflows, got `loss_start_ppm 177778`. `fit` said that it left out 1200 of 1312 losses, yet the imitation lost 18%, against 22%.
- **`compare` sends the earlier, calm packets through the bad minutes' link.** If that's too slow for them, a right profile looks wrong. With bug 2's traffic and minutes and `slow 100000 500000`, the fit is exact, but the least delays are 31 ms and 24 s.
- **A clock that's reset** by 1 s gives 1.1 s of jitter, with no warning. So does a single arrival in 36,000 that's logged 1 s early.
- **A profile that's cut in its last number** loads. With no stall fields, `reorder_delay_us 25086` became 250.

Neither names these, and the jitter comes with no warning:
- **A whole trace whose rate changes.** Bug 3's trace gets no rate and 197 ms of jitter, so the median extra delay is 146 ms, against 0.2 ms.
- **A shaper that lets 16 kB through at once,** and then queues at 2 Mbit/s, gets 51 to 72 ms of jitter in place of 2 ms.

## 2027-01-08, at 64322b5
The last review was mostly of stretches, so I tried whole traces. I fitted 3,000 links from `run`, hour-long traces with stalls, and 13 other kinds of traffic, such as video, voice, pings and even streams like a speed test's. Most came back well, and the bugs below are what I narrowed down from the rest. The last review's bug 4 came up again, at 60 Hz too if the outages last half a second.

I found nothing wrong with queues that count packets, headers that the sizes leave out, uneven jitter, coarse clocks, Unix times, two sessions a day apart, repeated lines, or saving to a pipe, a link or a full device. Fitting and comparing the traces of 4,000 extreme profiles gave no panic, and five awkward traces of a million packets took under 3 s each.

### Bugs, worst first
The commands share these. The plain link has a delay of 25 ms, 3 ms of jitter, 2 Mbit/s and a queue of 64,000 bytes.
```sh
cafe() { sed -E "$1" examples/cafe.profile; }
stalls() { printf 'stall_every_us %d\nstall_length_us %d\n' $1 $2; }
even() { seq -f '%.0f 1200' 0 $1 299999999; }
cafe 's/^((outage|loss|reorder)\S+) .*/\1 unknown/' > tmp/plain.profile
```

**1. A little loss behind a busy bottleneck gives 20 times the jitter, or no rate or queue.** This sends 2.4 Mbit/s, and then loses 1 packet in 300, or 1 in 50, at random.
```sh
for n in 300 50; do
  even 4000 | tmp/main run tmp/plain.profile - |
    awk -v n=$n -v x=1 '(x = x * 16807 % 2147483647) % n == 0 { $3 = "lost" } 1' | tmp/main fit -
done
```
Right: about the plain link, which it gets if the 1 in 300 are lost before the bottleneck. Rule 6 asks for that, and README.md says so "on whichever side of the bottleneck its bursts strike". It warns that packets which the trace doesn't show can hide a queue, but this trace lists them all.
- With 1 in 300 it gives `jitter_us 60813` and `delay_us 15298`, with no warning. A game's light traffic then gets a median extra delay of 36 ms, against 2 ms. Ten seeds all gave 51 to 82 ms of jitter, and 4 of them an unknown delay.
- With 1 in 50 it gives 279 ms of jitter, no rate or queue, and `loss_start_ppm 0`. It warns only that all 13,720 losses are left out. The rate was lost for 8 of 10 seeds. Packets of mixed sizes, from `traffic --tick-rate 1300 --download 0`, go wrong in both ways too.

**2. With stalls, a queue that never overflowed is given a size, a hundredth of its real one.**
```sh
{ cafe 's/^(queue\S+) .*/\1 4000000/'; stalls 3100000 200000; } > tmp/deep.profile
tmp/main traffic --seconds 3600 --tick-rate 30 --download 10 | tmp/main run tmp/deep.profile - | tmp/main fit -
```
Right: `queue_bytes unknown`, since `run` marks no loss as the queue's. SPEC.md asks for that, and NOTES.md says "A queue that never overflowed has an unknown size". It gives `queue_bytes 41542`, with no warning, and 30 to 47 kB for 17 of 20 seeds. Ten minutes of the default traffic then lose 5,860 of 50,932 packets to that queue, and none to the real one. It also happens with only outages beside the stalls, with only bursts, at 60 Hz, and with README.md's stalls.

**3. Slight drift between the clocks turns a busy link's outages into overflows.**
```sh
cafe 's/^(rate\S+) .*/\1 100000/' > tmp/slow.profile
for ppm in 0 20; do
  tmp/main traffic --seconds 3600 | tmp/main run tmp/slow.profile - |
    awk -v ppm=$ppm '$3 != "lost" { $3 = sprintf("%.0f", $3 * (1 + ppm / 1e6)) } 1' | tmp/main fit -
done
```
Right: an outage of about 1 s every 30 s, as it gives with no drift, by rule 6. For a queue that's always busy, README.md says only that drift moves the rate and the queue's size. With 20 ppm both outage fields are unknown, though 120 outages lost 10,725 packets. So the imitation has none, and there's no warning, against rule 7. `compare` shows 0.00% in outages. With 5, 20, 50 and -50 ppm and 5 seeds, 19 of 20 fits found one outage or none. With 10 ppm they're found.

**4. An even stream just under the link's rate turns its stalls into 261 ms of jitter.**
```sh
{ cat tmp/plain.profile; stalls 10300000 300000; } > tmp/stalls.profile
even 4900 | tmp/main run tmp/stalls.profile - | tmp/main fit -
```
Right: the plain link with its stalls, as `even 4950` and `even 4700` give. The arrivals halt 30 times, and NOTES.md says that a stall's delay isn't counted again as jitter. The stalls, the rate and the queue are all unknown, for 5 of 5 seeds, and with `even 4800` too. The imitation's least delay is 148 ms, against 30 ms. It warns only that the losses are left out. README.md allows a link that's never idle a jitter that's "too high by half or more", but this is 87 times the real one.

### Gaps for the owner to decide
- **A path that drops every large packet,** as a wrong MTU does. NOTES.md calls losses that favor large packets random. With the default traffic, and every packet over 1,000 bytes lost, there's no warning, and the imitation loses 27% of a game's small packets. The real path loses none of them.
- **A link that's overloaded throughout can get `loss_start_ppm 0`,** though it loses 0.3% at random. NOTES.md says that this may be unknown, but also lets 20 tries rule it out.
- **A queue that drops its oldest packet, or drops by waiting time as CoDel does,** gets no size, so its imitation loses nothing and queues without limit. `fit` warns of the losses. Neither README.md nor NOTES.md names such queues.
