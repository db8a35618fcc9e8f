# Bad Network Imitator

`badnet` helps you reproduce a bug that appears on only one customer's connection. It reads a *trace* of when that customer's packets were sent and when they arrived, and fits a small *profile* of the link to it. The profile has the link's delay and jitter, its bottleneck's rate and queue, and its stalls, outages, bursts of random loss and reordering. `badnet` can then inflict those conditions on any other list of packets. It doesn't relay live traffic.

## Running it
Run `stet build`, which writes the program to tmp/main. These commands make up a customer's trace, and fit a profile to it:
```sh
tmp/main traffic --seconds 600 | tmp/main run examples/cafe.profile - > tmp/customer.trace
tmp/main fit tmp/customer.trace -o tmp/customer.profile
cat tmp/customer.profile
```
```text
badnet-profile 1
delay_us 25000
jitter_us 2994
rate_bits_per_s 2000000
queue_bytes 64001
outage_every_us 29999166
outage_length_us 984166
loss_start_ppm 5154
loss_end_ppm 291092
reorder_ppm 10565
reorder_delay_us 25086
stall_every_us unknown
stall_length_us unknown
```
A trace has a line for each packet, in sending order. The line gives the send time, the size in bytes, and the arrival time or `lost`. Times are whole microseconds, and `#` starts a comment.

A field that the trace gives no evidence for is `unknown`, and the imitation leaves that condition out. If that leaves out some of the trace's losses, `fit` says how many on standard error, and still exits with 0.

`run` sends other packets through the imitation, and prints when each arrives. It needs only the first two fields of each line, and `-` reads standard input. The same profile, seed and packets always give the same fates.
```sh
printf '0 1200\n100 1200\n16667 200\n' | tmp/main run tmp/customer.profile - --seed 7
```
```text
0 1200 31898
100 1200 37538
16667 200 42648
```
`compare` shows how good the imitation is. It sends the trace's own packets through it, and sets the statistics side by side:
```sh
tmp/main compare tmp/customer.profile tmp/customer.trace --seed 2
```
```text
                            trace     imitation
packets                     50932         50932
lost                       10.18%         9.69%
  to a full queue           5.45%         5.44%
  in outages                3.16%         2.96%
  at random                 1.57%         1.28%
runs of losses                396           368
longest run                   162           154
reordered                   1.04%         1.07%
least delay               25.3 ms       25.2 ms
extra delay, median        2.9 ms        2.9 ms
extra delay, 95%         202.7 ms      203.1 ms
extra delay, most        280.8 ms      283.3 ms
stalls                          0             0
longest stall              0.0 ms        0.0 ms
throughput           288.9 kbit/s  292.1 kbit/s
```
To imitate just the minutes in which a bug struck, give `fit` and `compare` a *stretch*. That's the packets sent at or after `--from`, and before `--until`, and either may be given alone. Don't cut the file instead, since the packets around a stretch show whether it begins or ends in a full queue, an outage or a stall. These commands take the fifth and sixth minutes:
```sh
tmp/main fit tmp/customer.trace --from 240000000 --until 360000000 -o tmp/bug.profile
tmp/main compare tmp/bug.profile tmp/customer.trace --from 240000000 --until 360000000
```
A *stall* is a freeze after which the waiting packets catch up, as when wifi scans for networks. The seed chooses where a profile's stalls fall, unless you give `run` or `compare` `--stall-at TIME`, which begins one at that microsecond.

The exit code is 1 if a file's contents are wrong, and 2 for a wrong option or a file that can't be read or written. NOTES.md has the finer rules.

## Limits
The likeliest come first. `fit` warns only of losses whose cause the profile never inflicts.

- The rate and the queue show only in traffic that fills the link, like the downloads that `traffic` makes. They can be off by half if the queue holds only about twice the jitter. A queue that's shallower, seldom overflows or holds other people's packets may not show at all, and its overflows are then called random.
- A profile has one set of conditions, so the imitation spreads the losses of a bad spell over the whole run. A trace whose rate or delay changes, or whose clock is reset, may get no rate and far too much jitter.
- Random losses may be put down to a queue if the delay stays up beside them. So choose a stretch that's all bad, since even a second of calm time with a shorter delay can cause this.
- Outages that lose under about 7 times as many packets as a burst does may be taken for bursts. A stall that's hidden by losses may be missed, and reordering comes out too rare if its delay is shorter than most gaps between packets.
- If a stretch is about twice as fast as the rest of the trace or more, with no longer a delay, the whole trace may show no rate. The stretch's random losses and outages may then all be put down to the queue, and left out of the imitation with no warning. A lossy minute in the middle of three lost its random loss on 21 of 60 made-up links at twice the rate, on 38 at three times, and on none at 1.5 times. A file of just that minute kept it on all of them.
- If the rate or the queue changes near either end of a stretch, its delay, jitter or queue may be wrong or unknown. A queue that someone else keeps full counts as its delay. Even on links that never change, about 1 stretch in 10,000 calls some overflows random.
- `compare` sends the packets before a stretch through its link too. If that's too slow for them, a right profile looks wrong.
- A link that's never idle, as in a speed test, can get twice its jitter or more, and may lose its rate, queue, stalls or random loss. Drift between the clocks can then turn its outages into overflows.
- The model has no rate limiter or shaper, no path that drops every large packet, and no queue that drops its oldest packet or drops by waiting time, so these are fitted badly.
- An arrival that's logged too early adds its error to the jitter, and a profile that's cut short in its last number still loads.
- `run` takes about 0.1 µs a packet, in fixed memory. `fit` holds the whole trace, and takes up to about 2 µs and 170 bytes a packet. `compare` takes twice as long, and a very long stretch up to 4 times as long and 1.7 times the memory.

## What's proved
These hold for every call that returns. The fit isn't proved never to panic, or to give back a link like the real one.

**The imitation**
- It uses no clock, file or outside randomness, and nor does the fit.
- A lost packet takes no room in the queue, and a delivered one takes exactly its size if the rate is known. The queue drains at exactly that rate, but not at all in a stall. Outside an outage, a packet is lost to the queue exactly when it doesn't fit.
- Stalls have exactly the profile's period and length, and in `run` one begins at `--stall-at`.
- No packet arrives sooner than the queue, the stalls and the delay allow, or later than the jitter, the packets ahead of it and one reordering delay allow.
- What the profile marks unknown is never inflicted.
- A packet is refused only if it could arrive after 10^16 microseconds, or would put over 500 GB in a queue of unknown size.
- Sending a packet ends, doesn't recurse, allocate or panic, and draws at most 5 random numbers.

**A full queue's losses**
- Each loss has one cause, unless nothing arrived, and that's the queue if the packet was found to have met a full one. The fit *replays* the deliveries through a queue at the fitted rate. A packet always counts as having met a full one if it needed more room there than every delivered packet, or more than the saved queue's depth.
- The chances of random loss are counted only from the random losses and the deliveries with room to spare. If no loss is random, the profile inflicts none.
- The saved queue has room for the largest delivered packet, and no delivery in the replay needed more than its depth, beyond the jitter and one such packet. That's checked on every call, and a size that fails is raised or left unknown.
- These proofs take the replay as right. The replay itself, and finding the other overflows, are only tested.

**What's unknown**
- If nothing arrived, every field is unknown. If nothing was lost, the queue, the outages and the length of bursts are unknown.
- A jitter needs 2 arrivals, a rate needs 4, and a queue needs a rate.
- The chance of reordering is above 0 exactly when a packet was overtaken. Reordering and random loss are each ruled out only after 20 tries.
- Both stall fields are unknown unless a whole stall was counted.
- A loss is put down to an outage only in a run of at least 5 losses and 200 ms. Outages are measured only if such a run lies between two deliveries.

**Stretches**
- A stretch is exactly the packets sent at or after `--from`, and before `--until`. Only those are given a cause of loss, or counted in the chances of loss.
- The rules above hold for a stretch too, and the arrivals that a field needs have to be its own. The replay, an outage's run of losses and the packets that overtake may take in its *context*, which is the stretch and some packets around it.
- A stretch that takes in every packet is fitted from the whole trace, with nothing added.

**Profiles**
- A saved profile is at most 400 bytes, and reads back exactly. The exception is one whose outages are longer than their period, or whose stalls aren't shorter than theirs. That never loads, and the fit never makes one.
- If `fit` counts no loss as left out, the profile has all that the link needs to inflict each loss's cause. If it counts any, it prints a message.

## What's only tested
`stet test --scripts` runs the tests. Most of the fit's use made-up links, whose real conditions are known.

- The same profile, seed and traffic give the same fates, from run to run and from version to version, and each condition strikes about as often as the profile says.
- Fitting a link's trace gives back about that link, and its overflows aren't called random, on whichever side of the bottleneck its bursts strike. Of 200 links, one has a queue that the fit misses, and none gets a rate that's off by more than a fifth. Of 300 that never overflow, none is given a queue's size.
- Outages are told from long bursts, and stalls from steps, pauses and heavy jitter. Their periods and lengths come out about right.
- Bad spells, drifting or coarse clocks and pauses in the traffic don't spoil the fit. Reordering spoils the jitter on 5 of 200 links.
- A stretch gets about its link, and keeps the overflows that the whole trace shows unless the link has plainly changed. That covers choosing its context. A stretch of every packet changes no answer, and in `compare` no stretch changes a packet's fate.
- Each packet costs constant work. The scripts in test/ run a million packets under a time limit, and count instructions if valgrind is installed.
- Reading the options and the files, writing the profile, and all that the commands print are only tested. Every number's range, and the order of the packets, are checked as they're read.
