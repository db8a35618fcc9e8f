# Notes

## Open questions
None.

## Rules that must always hold
README.md's limits say where the fit is known to fall short of these.

1. The same profile, seed and traffic always give the same fate for every packet, whatever stretch `compare` is given. A profile that an earlier version loaded still loads, and gives those same fates.
2. A loss that a full queue explains is never called random or an outage. That holds on whichever side of the bottleneck the bursts strike, in a stall, in a bad spell, and if the link speeds up as a stretch ends. On a link that never changes, every stretch keeps the overflows that the whole trace rightly shows.
3. Delay that passes for jitter explains no loss, so a spell of more jitter doesn't by itself turn random losses into a queue's.
4. Anything that the trace gives no evidence for is marked unknown, and what's unknown is never inflicted.
5. A saved profile is at most a few hundred bytes, and reads back as it was saved.
6. Each packet costs constant work, however long the traffic, its pauses or the queue, and however many stalls it waits through.
7. Fitting a known link's trace gives back about that link.
8. `fit` never leaves a kind of loss out of the profile without saying so.
9. Nothing leaves the bottleneck during a stall, and a stall loses no packet that the queue has room for.
10. A queue is never given a size that the trace's own deliveries plainly exceed, beyond noise, or one that comes only from a wait in a stall.
11. A stretch that takes in every packet gives the whole trace's answers.
12. A loss outside a stretch is never one of its losses, and the wait in a queue that the trace's earlier packets filled is never its base delay.

## Other rules

### Files and options
- Any file may begin with a byte-order mark.
- `fit` and `compare` refuse a trace that ends in an arrival time with no line break, if no earlier packet was as quick as that one. Other cuts that leave a valid line aren't noticed.
- They also refuse an arrival of 0 if its send time and an earlier line's arrival are both above 0. They name the line, and say to write `lost`. `run` accepts every 0.
- `fit` won't save over the file that it reads, even as standard input. It can't tell if that file comes through a pipe.
- `fit`'s warning counts each loss whose cause the profile never inflicts, or all of them if nothing arrived. That count, and both of `compare`'s columns, cover only the stretch if one is given.
- A profile may omit `stall_every_us` or `stall_length_us`, which means unknown. If either is unknown, or the length is 0, there are no stalls, and `--stall-at` is refused.
- `--from` has to be less than `--until`. A stretch of no packets exits with 2, even in an empty trace. The whole file is checked first.

### The imitation
- A packet is lost for the first of these reasons that applies: an outage, a full queue, a random burst.
- A burst lasts a number of packets, so it's shorter in time on denser traffic. Outages go by time. There's one in each period of `outage_every_us`, counted from time 0, and it lasts from half to one and a half times `outage_length_us`.
- Stalls are regular, equal and at the bottleneck, whatever the trace's were. They change no other condition's luck.
- A stall includes its first instant, and not its end. It stops a packet that's partly sent, but not one that's finished just as it begins. If the rate is unknown, a packet that's sent in a stall leaves at its end. Delay, jitter and holds are added after that.

### Delay, rate and reordering
- A base delay that's negative or over a minute is unknown, since the two clocks must differ.
- A steady rise or fall of the base delay, up to 500 ppm, is the clocks' drift, unless noise or the trace's own queueing explains it. That's so even if a link that's slightly too slow for equal, even packets would give the same trace. Drift is left out of the profile and of `compare`'s delays, and the base delay is the one when the trace's first packet was sent.
- Drift is judged by the deliveries that didn't queue, and needs 8 of them. It's steady if they come down to one line in the first and last eighths of their time, and in at least 4 of the other 6.
- A rate is stated only if at least 4 packets were delayed by more than jitter, drift and the clock's rounding can explain.
- The wait behind packets that were lost further on is queueing, and not jitter, even on a link that's never idle.
- A packet that's overtaken by just a microsecond counts as reordered. Its *hold* isn't counted again as jitter, and nor are the holds of packets that nothing overtook. But if no packet at all was overtaken, their delay is jitter.
- A chance of 0 is stated only after 20 tries in which the thing could have happened and didn't. For reordering, a try is a packet that arrived within 50 ms of the next.

### The queue
- A queue is counted in bytes, so its size is unknown whenever the rate is, even if losses are put down to it. It's unknown too if the queue never overflowed.
- A size is ruled out if a delivered packet was larger, or needed more room by over the jitter and the largest delivered packet. The size is then the most room that a delivery needed, if that's at most a quarter more. Otherwise it comes from the losses that needed more room than any delivery, or is unknown if those are too few. The other losses may still be a queue's.
- A loss is the queue's if it's within one packet and the trace's noise of a full queue. No packet that close counts for or against random loss, so a link that's overloaded throughout may have unknown random loss.
- A loss is also the queue's if it would have met a full one had the earlier random losses taken their room. Packets lost in an outage take none, so a burst that's long enough to pass for an outage keeps the overflows that it caused.
- One loss that needed more room than any delivery is enough to suspect a full queue. So on a few in 100 links that never overflow, `compare` blames the queue for some of the other losses, or even most.
- If the delays show no rate, losses that rise sharply when packets are sent densely are still the queue's. Losses that merely favor large packets are random, since radio noise favors them too.

### Bad spells
- A trace has a *bad spell* if more is lost where the delay jumps more, and the delay is near the base beside at least a fifth of those runs of losses. Without one, all of the delay can be a sign of a queue.
- With one, delay that jumps about from packet to packet, and keeps coming back near the base, is jitter. That holds even if someone else's traffic in a very shallow queue made it jump, so those overflows are random.
- Delay that *stays up* is still a sign of a queue. It stays up if one packet's is about 6 times the jitter of nearby packets, 4 in a row have twice that jitter, or 40 have over half of it. Packets within 8 ms count as one. Even a few losses are the queue's if the delay stays up beyond all of the trace's own queueing, unless calm times lose more than such times do.

### Outages and stalls
- An outage is a run of losses of at least 200 ms and 5 packets, and so long that the trace's bursts had only a 1% chance of producing one, or would explain only 0.2% of such runs. Shorter ones are outages too if there are at least 5 times as many as the still shorter bursts would give, and more than luck is likely to.
- A stall is a halt in arrivals, after which the packets that were due catch up. It delays at least 3 packets, beyond what jitter, queueing, holds and drift explain. It lasts at least 100 ms plus the jitter, and at least twice the jitter. Losses, pauses and lasting steps in delay aren't stalls.
- In judging a stall, the jitter is what nearby packets show, so a step elsewhere doesn't hide it. If most packets are overtaken, their usual hold counts as jitter too.
- A stall's length is the most that it delayed any packet. Any part of that delay that lasts is a step, and isn't in its length. If over half lasts, it isn't a stall. Its delay isn't counted again as jitter, a hold, a slower rate or a deeper queue.
- For outages and for stalls, the profile has the mean length, and the time watched over their count. A pause in the traffic isn't time watched, so a gap between packets counts for at most a second, or about as long as the longest outage or stall if that's more.
- An outage or a stall that a trace or a stretch begins or ends in isn't measured, though such a stall counts as time watched. However little of it is left, it isn't random loss or jitter. With no whole one, both of its fields are unknown.
- If a queue drains through several stalls during a pause in the traffic, the period comes out too short. If the length then isn't less than it, both fields are unknown.
- A loss in a stall is the queue's if more would have been waiting than any stall held, in bytes or in packets, or within one packet of that if some loss needed more. That holds with no known rate, and behind the bottleneck, though the queue's size is then left unknown.
- A halt of 100 ms that delays only one or two packets isn't counted as a stall. But if at least 3 more are lost, and the losses end as it does, they're the queue's. If a trace has stalls, shorter halts can explain losses too.
- A jump in the delay that's soon made up may be a stall that losses hid, if it comes to 100 ms with the gap before it. It isn't counted. If the trace has stalls, the losses beside it are judged as in any stall. If it has none, they may still be a queue's.

### Stretches
- A stretch's time watched runs from its first packet to its last. If nothing in it arrived, `compare` gives its losses the causes that the whole trace does.
- It shows a rate only if 4 of its own packets do, and a queue's size only if it has an overflow. Rule 10 goes by its deliveries and those in the queue that it begins with, since the queue may be another size elsewhere.
- If stalls delayed all of its deliveries, its delay and jitter are unknown, unless some were sent outside a stall and only queued at the bottleneck through it or after it.
- If it begins with a queue that has stood since the rate was a different one, or that can't be replayed because someone else's packets share it, the delay and the queue's size are unknown.
- If the link speeds up as it ends, the packets that were still queued take their room at the stretch's rate, but show nothing of its delay, jitter or rate. If its last loss is in its last tenth, that goes for all that were queued or sent from then on.
- A loss that the whole trace puts down to the queue is the queue's in a stretch too, unless the link has plainly changed. It has if the stretch and the whole trace both show a rate, and those differ by over a quarter. If over a tenth of the deliveries find the link idle, it also has if some delivery needed over a quarter more room than where the overflows begin, beyond noise, or if most of the stretch's have over twice the extra delay that any of the trace's calmest 32 in a row have.
- If the link has changed, a stretch that shows a queue's size goes by its own overflows. In one that shows none, the whole trace's still count, unless 20 or more of the deliveries there were as near a full queue, and such packets aren't plainly lossier than the rest. Even then they do, if no rate shows and the delay climbed to most of the losses by over 3 times its steepest step, or if the whole trace shows no rate either and the stretch's delay wanders far beyond its jitter. So in a stretch that's lossy and slow throughout, a delay that climbed bit by bit is a queue, and one that came in a step is a new route.
- Its packet counts as reordered if one after the stretch overtook it, unless that one was quicker than all of the stretch's, which is a drop in the delay.
- The whole trace's drift is left out of it. If the whole trace shows none, a steady rise or fall across the stretch is drift.
