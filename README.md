# Bad Network Imitator

`badnet` fits a small model of a bad connection to a packet trace, and inflicts it on other traffic. The model has a delay, jitter, a bottleneck with a queue, stalls, outages, two-state bursty loss and reordering. It works on lists of packets, and doesn't relay live traffic.

## Running it
`stet build` writes the program to tmp/main. This makes up a customer's trace, and fits a profile to it:
```sh
tmp/main traffic --seconds 600 | tmp/main run examples/cafe.profile - > tmp/customer.trace
tmp/main fit tmp/customer.trace -o tmp/customer.profile
cat tmp/customer.profile
```
```text
badnet-profile 1
delay_us 25000
jitter_us 2994
rate_bits_per_s 2000000
queue_bytes 64001
outage_every_us 29999166
outage_length_us 984166
loss_start_ppm 5154
loss_end_ppm 291092
reorder_ppm 10565
reorder_delay_us 25086
stall_every_us unknown
stall_length_us unknown
```
This sends the trace's packets through the imitation link, and compares the two:
```sh
tmp/main compare tmp/customer.profile tmp/customer.trace --seed 2
```
```text
                            trace     imitation
packets                     50932         50932
lost                       10.18%         9.69%
  to a full queue           5.45%         5.44%
  in outages                3.16%         2.96%
  at random                 1.57%         1.28%
runs of losses                396           368
longest run                   162           154
reordered                   1.04%         1.07%
least delay               25.3 ms       25.2 ms
extra delay, median        2.9 ms        2.9 ms
extra delay, 95%         202.7 ms      203.1 ms
extra delay, most        280.8 ms      283.3 ms
stalls                          0             0
longest stall              0.0 ms        0.0 ms
throughput           288.9 kbit/s  292.1 kbit/s
```
And this gives the fates of other packets:
```sh
printf '0 1200\n100 1200\n16667 200\n' | tmp/main run tmp/customer.profile - --seed 7
```
```text
0 1200 31898
100 1200 37538
16667 200 42648
```
A trace has a line for each packet, in sending order: the send time, the size in bytes, and the arrival time or `lost`. Times are whole microseconds, and `#` starts a comment. Traffic needs only the first two fields, and `-` reads standard input. The exit code is 1 if a file's contents are wrong, and 2 for a wrong option or a file that can't be read or written.

To imitate just the minutes in which a bug struck, give `fit` and `compare` a *stretch*: the packets sent at or after `--from`, and before `--until`, in microseconds on the trace's send clock. Either may be given alone. This takes the fifth and sixth minutes:
```sh
tmp/main fit tmp/customer.trace --from 240000000 --until 360000000 -o tmp/bug.profile
tmp/main compare tmp/bug.profile tmp/customer.trace --from 240000000 --until 360000000
```
The profile, the message about losses that are left out and both of `compare`'s columns then cover only the stretch. `compare` still sends the whole trace through the imitation, so no packet's fate changes. The whole file is still checked, and a stretch with no packets exits with 2. Use these options in place of cutting the file, since the packets around a stretch show whether it begins or ends in a full queue, an outage or a stall.

A field that the trace gives no evidence for is `unknown`, and the link leaves that condition out. If that leaves out some of the trace's losses, `fit` says so on standard error, and still exits with 0:
```text
badnet: the profile leaves out 11469 of 11469 losses
```
The first number counts each loss whose cause (queue, outage or random) the profile never inflicts, or all of them if nothing arrived. That happens with a rate limiter that drops without queueing, or an outage that the trace ends in.

To show the rate and the queue, a trace needs bursts that fill the link, like the downloads that `traffic` makes. The fit is rough if the queue holds only about twice the jitter, or 15 ticks of the trace's clock: the rate and the queue can then be off by half. A trace may not show its queue at all, and its overflows are then taken for random losses. That happens if it's short and noisy with just a few of them, if steady traffic floods a queue that holds little more than the jitter, or if the queue holds packets that the trace doesn't show. Long runs of losses are outages if there are far too many for the shorter bursts to explain. So outages that lose under about 7 times as many packets as a burst does may be taken for bursts, and so may somewhat longer ones if there are only a few. Where their lengths overlap, some of each are taken for the other: at 20 Hz, the example link's outages often come out too rare, most of all beside downloads. A hold that's shorter than most gaps between packets gets too low a chance of reordering, by as much as half or more.

A link that's never idle, as in a speed test, may lose packets behind its bottleneck. It still gets about its delay, jitter, rate and queue, though losses that close to a full queue may be put down to it. The jitter can come out up to twice too high. It can be far too high, and the rate unknown, if the queue holds under about 8 times the jitter, if the jitter swamps a stream that's only 2% too fast, or if the stream is so fast that hardly two packets in a row get through. With stalls too, the queue's size may be unknown.

In a *bad spell*, jitter and random loss rise together, as they often do on wifi. Its losses count as random, and the imitation loses about as much as the trace. But the profile has no spells, so the imitation spreads those losses over the whole run, with one jitter throughout.

Delay that jumps about from packet to packet, and keeps coming back near the base, is taken for jitter. Delay that stays up while packets are lost is taken for a full queue. A trace can't always tell the two apart:
- A spell's delay stays up too if its base rises by about half its jitter or more, or if the jitter is over about 4 times the gap between packets, so that they hold each other up. Some or all of its losses are then put down to a queue, and left out of the imitation. `fit` says so, unless real overflows give the queue a size. The same goes for the losses beside a spike far above the rest of the jitter, or while someone else's traffic keeps the delay up, and now and then those of a spell with only a few bursts.
- A queue's delay can jump about like jitter if someone else fills it, and it holds under about 10 packets or twice the jitter, or is full for only a few of the trace's packets at a time. Its overflows may then be called random.

A *stall* is a freeze after which the waiting packets catch up, as when wifi scans for networks. The imitation's stalls are regular, equal and at the bottleneck, whatever the trace's were. The seed chooses where they fall, or `--stall-at TIME` on `run` or `compare` begins one at that microsecond:
```sh
cp tmp/customer.profile tmp/wifi.profile
sed -i 's/^stall_every_us .*/stall_every_us 10300000/; s/^stall_length_us .*/stall_length_us 300000/' tmp/wifi.profile
printf '0 200\n16667 200\n' | tmp/main run tmp/wifi.profile - --stall-at 10000
```
```text
0 200 27905
16667 200 336972
```
`fit` and `compare` count a stall if it lasts at least 100 ms more than the jitter, and delays at least 3 packets. One that an outage or someone else's traffic hides may be missed, and its overflows with it. A wait in a stall doesn't by itself give the queue a size. But if losses hide every stall, that looks like a queue that someone else filled at once, so those losses may be put down to a queue of unknown size. On a link that's never idle, a step in the delay or a long burst behind the bottleneck can pass for a stall, and the jitter may come out too high by half or more. If such a trace also begins in a stall, it never shows an empty queue, so the delay comes out too long and the queue too small. A rate that shows only as packets catch up is rough unless that takes several times the jitter.

A trace's two clocks may drift apart steadily, by up to 500 ppm, and that's left out of the profile and of `compare`'s delays. A clock that's reset partway can't be told from a new route, so its step is taken for jitter. If the trace keeps the queue busy throughout, its drift can't be told from a slightly different rate, and the queue's size is then off by as much as the clocks drifted.

A stretch has a trace's limits, so choose one that's all bad: if it takes in calm time with a shorter delay, even a second of it, its losses may be put down to a queue, and the step taken for jitter. It has some of its own too:
- It keeps the overflows that the whole trace shows, unless the link has plainly changed: the stretch has another rate or more delay, or the queue is deeper somewhere. So with a smaller change, or none, it also keeps any losses that the whole trace wrongly puts down to the queue. And delay that the whole trace's fit can't explain looks like a change, as behind a missed stall or losses past the bottleneck. Some overflows may then be called random: in about 1 of 10,000 stretches of made-up links that never change, mostly slow and busy ones.
- If the queue shrinks while it's busy, just before the stretch, its size may be unknown, and its overflows called random.
- If it takes in a few seconds at a higher rate, the delay can come out far too short, or unknown.
- If someone else keeps a queue full throughout it, that wait counts as its delay. Its overflows are still the queue's if the delay climbed bit by bit beforehand. A queue that filled within a few packets looks like a new route, and they may then be called random.
- If the trace's own traffic has kept the queue busy since the rate was a different one, the delay and the queue's size are unknown. They're unknown too if it floods a queue that someone else shares. Otherwise the wait in a queue that earlier packets filled isn't the stretch's delay. The fit may miss that queue if only a few dozen deliveries show it, or if the wait is no longer than one packet took at the old rate. The delay then comes out too long and the queue too small.
- If the link speeds up as it ends, the packets that are still queued show no delay, jitter or rate. So a stretch that's shorter than the queue's wait then shows none. If the link slows down instead, their extra wait can be taken for jitter.
- `compare` sends the earlier, calm packets through the bad minutes' link too. If that's too slow for them, a right profile looks wrong.

The fit also gets these wrong, and warns at most of losses that it leaves out:
- A whole trace whose rate changes, or a shaper that lets a burst through at once, may get no rate and far too much jitter.
- On a link that's always busy, slight drift between the clocks can turn outages into overflows.
- An even stream at 98% to 100% of the link's rate can have its stalls taken for jitter, and lose the rate and the queue.
- A link that's overloaded throughout can get `loss_start_ppm 0`, though it loses a little at random.
- A path that drops every large packet may be imitated with random loss, which strikes small packets too.
- A queue that drops its oldest packet, or drops by waiting time as CoDel does, gets no size.
- A single arrival that's logged too early adds its error to the jitter.

A profile that's cut short in its last number still loads. NOTES.md has the finer rules.

`run` takes about 0.1 µs a packet, in fixed memory. `fit` and `compare` hold the whole trace, and take about 0.3 to 0.8 µs and 100 bytes a packet, or up to 1.5 µs and 120 bytes if the clocks drift. That was measured from a million packets to 40 million. With bad spells, `fit` takes about 0.7 µs and 130 bytes a packet, and `compare` 1.2 µs, measured at 20 million. With stalls, `fit` takes about 1 to 2 µs and 170 bytes a packet, and `compare` twice as long, measured up to 20 million. A short stretch costs about what the whole trace does. A very long one, or one in a flood, takes up to 4 times as long and 1.7 times the memory, measured at 20 million.

## What's proved
These hold for every call that returns. The fit isn't proved never to panic, or to give back a link like the real one. Reading the options and the packets, and all that `run` and `compare` print, are only tested.

**The link**
- It uses no clock, file or outside randomness, and nor does the fit.
- A lost packet takes no room in the queue. A delivered one takes exactly its size, if the rate is known, and the queue drains at exactly that rate outside stalls, and not at all in them.
- Nothing leaves the bottleneck during a stall, and a packet leaves as soon as the time outside stalls allows. Stalls have exactly the profile's period and length, and in `run` one begins at `--stall-at`. Where the seed puts them is only tested.
- Outside an outage, a packet is lost to the queue exactly when it doesn't fit, in a stall too.
- No packet arrives sooner than the queue, the stalls and the delay allow, or later than the jitter, the packets ahead of it and one reordering delay allow.
- What the profile marks unknown is never inflicted, whether it's a loss or a delay. How often a known condition strikes is only tested.
- A packet is refused only if it could arrive after 10^16 microseconds, or would put over 500 GB in a queue of unknown size.
- Sending a packet ends, doesn't recurse, allocate or panic, and draws at most 5 random numbers. No bound on its steps is proved.

**A full queue's losses**
- Each loss has one cause, unless nothing arrived. It's the queue if the packet was found to have met a full one. The fit *replays* the deliveries through a queue at the fitted rate. A packet always counts as having met a full one if it needed more room there than every delivered packet, or more than the saved queue's depth.
- `loss_start_ppm` and `loss_end_ppm` are exactly the shares, rounded up, that come from counting only the random losses and the deliveries with room to spare, or are unknown if those are too few. If no loss is random, the profile inflicts none.
- The saved queue has room for the largest packet that was delivered. In the fit's replay, no delivery needed more than its depth, beyond the fitted jitter and one such packet. That's checked on every call, and a size that fails is raised or left unknown. That a real queue still gets its size is only tested.
- These proofs take the replay as right, so if it's wrong, a real overflow can still be called random. The replay, the room that it gives to packets that were lost further on, and turning its depth into bytes are only tested. So are finding the other overflows, such as those that a burst or a stall caused, and not blaming the queue for too many losses.

**What's unknown**
- If nothing arrived, every field is unknown. If nothing was lost, the queue, the outages and the length of bursts are unknown.
- A jitter needs 2 arrivals, a rate needs 4, and a queue needs a rate. That the delays really show that rate is only tested.
- The chance of reordering is above 0 exactly when a packet was overtaken. Otherwise its delay is unknown, and the chance is 0 if 20 packets arrived less than 50 ms after another, and unknown if fewer did.
- Random loss is ruled out only after 20 deliveries that each followed another.
- Both stall fields are unknown unless a whole stall was counted. Finding stalls, and their period and length, are only tested.
- A loss is put down to an outage only in a run of at least 5 losses and 200 ms. Outages are measured only if such a run lies between two deliveries. Telling those runs from long bursts, and the period and length that are measured, are only tested.

**Stretches**
- A stretch is exactly the packets sent at or after `--from`, and before `--until`. Only those are given a cause of loss, or counted in the chances of loss. If it lost none, the profile inflicts no loss. That the message about losses left out counts only its own is only tested.
- The rules for a full queue's losses and for what's unknown hold for a stretch too. The arrivals and deliveries that a field needs have to be its own, including those on each side of a measured outage.
- It's fitted with its *context*, which is the stretch and some packets around it. The queue's replay, and the deliveries that the queue must hold, are the context's. An outage's run of losses may reach into the context, and a packet counts as overtaken only by one in it.
- Choosing the context is only tested, with the queue that it begins with and the last arrivals that it leaves out. So are finding the overflows that only the whole trace shows, and telling whether the link has changed. So a stretch isn't proved to get the delay, rate or queue that the whole trace does, even on a link that never changes.
- A stretch that takes in every packet is fitted from the whole trace, with nothing added. That every answer is then the same as without the options is only tested.

**Profiles**
- A saved profile is at most 400 bytes, and reads back exactly. The exception is one whose outages are longer than their period, or whose stalls aren't shorter than theirs, which never loads.
- The fit never makes one of those, so every fitted profile loads. Writing its bytes to the file is only tested, and so is reading a profile that has comments or omits the stall fields.
- If `fit` counts no loss as left out, the profile has all that the link needs to inflict each loss's cause. If it counts any, it prints a message. The message's words and numbers are only tested.

## What's only tested
- The same profile, seed and traffic give the same fates, from run to run and from version to version.
- Fitting a known link's trace gives back about that link, and its overflows aren't called random, on whichever side of the bottleneck its bursts strike. Of 200 made-up links, one has a queue that the fit misses, and none gets a rate that's off by more than a fifth.
- Of 200 links that never overflow, none is given a queue's size. Of 300 with room to spare, none gets a rate that's off by more than a fifth.
- Of 100 made-up links that are never idle and lose packets behind the bottleneck, all get about their delay, jitter, rate and queue.
- Outages that lose 7 to 12 times as many packets as a burst are found on at least 196 of 200 made-up links. At most 20 of 1,000 with only bursts are given any.
- Of 100 links with stalls and other losses that never overflow, none is given a queue's size.
- On 200 made-up links with bad spells, the extra jitter never turns more than 5% of the random losses into a queue's. Overflows in a spell or beside it are still the queue's, whether the trace's own traffic fills it or someone else's.
- If the clocks don't drift, a pause in the traffic gives the same fit whether it lasts a minute or a year.
- On 200 made-up links, drift moves neither the delay nor the jitter by more than about a quarter of the jitter. Noise, steps, partial ramps and a known bottleneck that fills slowly aren't taken for drift.
- Holds aren't counted again as jitter. Of 200 made-up links that hold back 5% to 40% of their packets, 5 show holds and still get a jitter that's off by over half, since the hold or the rate is missed.
- Stalls are found at the bottleneck or behind it, and their delay isn't counted again. With stalls added to 200 made-up links, the period is right to within 30% and the length to within 15%, and no overflow is called random or an outage. Without them, none is given any. Steps, pauses, losses, holds and heavy jitter aren't taken for stalls.
- A stretch that cuts an outage or a stall doesn't measure it, or take it for random loss or jitter. One that begins with a full queue gets about the link's delay, rate and queue, and the trace's drift is left out. On stretches of 200 made-up links, no overflow that the whole trace shows is called random or an outage. Bad minutes keep their random losses, even with a longer delay, more jitter or a lower rate.
- Stretches of 80 made-up links that stall and overflow get about the queue's size, and no other kind of loss, in whole milliseconds too. Three stretches of each of 280 links that never change keep every overflow that the whole trace rightly shows. Bad minutes with a larger queue, or a slightly longer delay, keep their random losses.
- Stretches of 120 made-up floods get about their link, with stalls or without, but no delay or queue if the rate has changed. So do 60 whose link speeds up as they end, and all their losses are the queue's.
- In `compare`, a stretch changes no packet's fate.
- Stalls change no other condition's luck.
- Jitter, drifting or coarse clocks and a receiver that polls aren't taken for a bottleneck.
- Each packet costs constant work. A test keeps loops out of src/link.stet and src/schedule.stet. test/work.sh counts instructions with 8 times the traffic, a very deep queue, and very long pauses, bursts and holds, and allows a packet 10% more in `run`, and 30% more in `fit` and `compare`. It's skipped without valgrind. test/run.sh runs a million packets under a time limit, test/spells.sh does so with bad spells, test/stretch.sh with stretches, and test/stalls.sh with stalls. That also allows `run` 10% more for a packet that waits through billions of them.
- The statistics that `compare` prints, the text of a trace, and refusing one that's cut short or has 0 for a lost packet.

## What's checked at run time
Every number's range, and the order of the packets, are checked as they're read. The link and the fit check that order again.
