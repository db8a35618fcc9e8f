# Notes

## Open questions
None.

## Rules that must always hold
1. The same profile, seed and traffic always give the same fate for every packet.
2. A loss that a full queue explains is never called random or an outage, on whichever side of the bottleneck the bursts strike, even if a stall filled the queue, in a bad spell too, and even if the link speeds up as a stretch ends. Delay that passes for jitter explains none.
3. Anything that the trace gives no evidence for is marked unknown, and what's unknown is never inflicted.
4. A saved profile is at most a few hundred bytes, and reads back as it was saved.
5. Each packet costs constant work, however long the traffic, its pauses or the queue, and however many stalls it waits through.
6. The imitation is like the original: fitting a known link's trace gives back about that link.
7. `fit` never leaves a kind of loss out of the profile without saying so.
8. A profile that an earlier version loaded still loads, and gives the same fates for the same seed and traffic.
9. Nothing leaves the bottleneck during a stall, and a stall loses no packet that the queue has room for.
10. A profile never gives a queue a size that the trace's own deliveries plainly exceed, beyond noise.
11. A spell of more jitter doesn't by itself turn random losses into a queue's.
12. Without `--from` and `--until`, or with a stretch that takes in every packet, every answer is the whole trace's.
13. A loss outside a stretch is never counted as one of its losses.
14. In `compare`, choosing a stretch never changes a packet's fate in the imitation.
15. A wait in a stall doesn't by itself give a queue a size.
16. The wait in a queue that the trace's earlier packets filled isn't a stretch's base delay.
17. On a link that never changes, a loss that the whole trace rightly puts down to a full queue is never called random or an outage in a stretch, wherever that ends.

## Other rules
- `fit` and `compare` refuse a trace that ends in an arrival time with no line break, if no earlier packet was as quick as that one. Other cuts that leave a valid line aren't noticed.
- A profile loads even if its last line has no line break, so a cut in its last number isn't noticed.
- A profile, a trace or traffic may begin with a byte-order mark.
- `fit` and `compare` refuse an arrival of 0 if its send time is above 0 and an earlier line's arrival is above 0. They name the line, and say to write `lost`. Other zeros are accepted, and `run` accepts them all.
- `fit` won't save over the file that it reads, even as standard input. It can't tell if that file comes through a pipe.
- In the imitation, a packet is lost for the first of these reasons that applies: an outage, a full queue, a random burst. A lost packet takes no room in the queue.
- A burst of loss lasts a number of packets, so it's shorter in time on denser traffic. Outages go by time.
- Outages are one to a period of `outage_every_us`, counted from time 0, and last from half to one and a half times `outage_length_us`.
- A steady rise or fall of the base delay across the whole trace, up to 500 ppm, is the clocks' drift. It's left out of the profile and of `compare`'s delays, and the base delay is the one when the first packet was sent. Nothing is removed where noise or the trace's own queueing explains the slope.
- A steady rise with no other sign of a bottleneck is drift, though a link that's up to 500 ppm too slow for equal, even packets would give the same trace.
- Drift is judged by the deliveries that didn't queue, and needs 8 of them. It's steady if they come down to one line in the first and last eighths of their time, and in at least 4 of the other 6.
- A base delay that's negative or over a minute is marked unknown, since the two clocks must differ.
- A rate is stated only if at least 4 packets were delayed by more than jitter, clock drift and the clock's rounding can explain.
- A chance of 0 is stated only after 20 tries in which the thing could have happened and didn't. With fewer it's unknown.
- A packet that's overtaken by just a microsecond counts as reordered.
- A hold isn't counted again as jitter, even in packets that nothing overtook. But if no packet at all was overtaken, the trace shows no holds, and their delay is jitter.
- If nothing was reordered, only packets that arrived within 50 ms of the next count as such tries.
- A queue is counted in bytes, so its size is unknown whenever the rate is, even if losses are put down to it. A queue that never overflowed has an unknown size.
- A size is ruled out if a delivered packet was larger, or needed more room by over the jitter and the largest delivered packet. The size is then the most room that a delivery needed, if that's at most a quarter more. Otherwise it comes from the losses that needed more room than any delivery, or is unknown if those are too few. The other losses may still be a queue's.
- A loss is the queue's if it would have met a full one had the earlier random losses taken their room. Packets lost in an outage take none, so a burst that's long enough to pass for an outage keeps the overflows that it caused.
- The wait behind packets that were lost further on is queueing, and not jitter, even on a link that's never idle.
- A loss that's within one packet and the trace's noise of a full queue is put down to the queue. No packet that close to a full queue counts for or against random loss, so a link that's overloaded throughout may have unknown random loss.
- One loss that needed more room than any delivery is enough to suspect a full queue. So on a few in 100 links that never overflow, `compare` blames the queue for some of the other losses, or even most.
- Delay that jumps about from packet to packet, and keeps coming back near the base, is jitter, and no sign of a full queue. Delay that stays up while packets are lost is a sign. Both are judged by the jitter of nearby packets. That holds even if someone else's traffic in a very shallow queue made it jump, so those overflows are random.
- Delay stays up if one packet's is about 6 times that jitter, 4 in a row have twice it, or 40 have over half of it. Packets within 8 ms count as one.
- A trace has a bad spell if more is lost where the delay jumps more, and it's near the base beside at least a fifth of those runs of losses. Without one, all of the delay can be a sign of a queue.
- In a trace with a bad spell, even a few losses are a queue's if the delay stays up beyond all of the trace's own queueing, unless calm times lose more than such times do.
- Losses that merely favor large packets are random, since radio noise favors them too.
- If the delays show no rate, losses that rise sharply when packets are sent densely are still put down to a queue. Its size is unknown, so the imitation leaves those losses out.
- A pause in the traffic, as between two sessions, isn't time in which the link was watched. In measuring outages, a gap between packets counts for at most a second, or about as long as the longest outage if that's more.
- An outage is a run of losses of at least 200 ms and 5 packets, and so long that the trace's bursts had only a 1% chance of producing one, or would explain only 0.2% of such runs. Shorter ones are outages too if there are far too many for the still shorter bursts to explain: at least 5 times as many as those would give, and more than luck is likely to. One with no delivery before it, or none after it, isn't random loss, but isn't measured either. With no whole outage, both outage fields are unknown.
- A profile may omit `stall_every_us` or `stall_length_us`, which means unknown. If either is unknown, or the length is 0, there are no stalls. A length that isn't less than the period is refused.
- In the imitation, stalls begin exactly a period apart, at all times. The seed chooses where, unless `--stall-at` does, and that option is refused if the profile has no stalls. They don't change any other condition's luck.
- A stall includes its first instant, and not its end. The bottleneck sends nothing in it, even partway through a packet, but one that's finished just as it begins isn't delayed. If the rate is unknown, a packet that's sent in a stall leaves at its end. Delay, jitter and holds are added after that.
- In a trace, a stall is a halt in arrivals, after which the packets that were due catch up. It lasts at least 100 ms and delays at least 3 packets, beyond what jitter, queueing, holds and drift explain. Losses, pauses and lasting steps in delay aren't stalls.
- To count, a stall has to last 100 ms plus the jitter, and at least twice the jitter. So one of just 100 ms is counted only on a link with no jitter.
- A stall's length is the most that it delayed any packet. The profile has the mean length, and the time watched over the count, and a gap between packets counts for at most a second, or as long as the longest stall if that's more. One that the trace begins or ends in counts as time watched, but isn't measured, and with no whole stall both fields are unknown.
- If a queue drains through several stalls during a pause in the traffic, the period comes out too short. If the length then isn't less than it, both fields are unknown.
- A stall's delay isn't counted again as jitter, a hold, a slower rate or a deeper queue.
- In judging a stall, the jitter is what nearby packets show, so a step elsewhere doesn't hide it. If most packets are overtaken, their usual hold counts as jitter too.
- If some of a stall's delay lasts, that part is a step, and isn't in its length. If over half lasts, it isn't a stall.
- A loss in a stall is the queue's if more would have been waiting than any stall held, in bytes or in packets, or within one packet of that if some loss needed more. That holds with no known rate, and behind the bottleneck, though the queue's size is then left unknown.
- A halt of 100 ms that delays only one or two packets isn't counted as a stall. But if at least 3 more are lost, and the losses end as it does, they're the queue's. If a trace has stalls, shorter halts can explain losses too.
- A jump in the delay that's soon made up may be a stall that losses hid, if it comes to 100 ms with the gap before it. It isn't counted, and gives the queue no size. If the trace has stalls, the losses beside it are judged as in any stall. If it has none, they may still be a queue's.
- A stretch is the packets sent at or after `--from`, and before `--until`. Its chances are counted among them, and its time watched runs from the first to the last. A field that it doesn't show is unknown.
- An outage or a stall that a stretch begins or ends in isn't measured. What's left of it in the stretch isn't random loss or jitter either, however little that is.
- A stretch may begin with a queue that earlier packets filled. Those overflows aren't random. If that queue has stood since the rate was a different one, or can't be replayed because someone else's packets share it, the delay and the queue's size are unknown.
- If the link speeds up as a stretch ends, the packets that were still queued take their room at the stretch's rate, but show nothing of its delay, jitter or rate. If its last loss is in its last tenth, that goes for all that were queued or sent from then on.
- A stretch shows a rate only if 4 of its own packets do, and a queue's size only if it has an overflow. Rule 10 goes by its deliveries and those in the queue that it begins with, since the queue may be another size elsewhere. If stalls delayed all of its deliveries, its delay and jitter are unknown, unless some were sent outside a stall and only queued at the bottleneck through it or after it.
- A loss that the whole trace puts down to the queue is the queue's in a stretch too, unless the link has plainly changed. It has if the stretch's rate and the whole trace's differ by over a quarter. If over a tenth of the deliveries find the link idle, it also has if some delivery needed over a quarter more room than where the overflows begin, beyond noise, or if most of the stretch's have over twice the extra delay that any of the trace's calmest 32 in a row have.
- If the link has changed, a stretch that shows a queue's size goes by its own overflows. In one that shows none, the whole trace's still count, unless 20 or more of the deliveries there were as near a full queue, and such packets aren't plainly lossier than the rest. Even then they do, if no rate shows and the delay climbed to most of the losses by over 3 times its steepest step, or if the whole trace shows no rate either and the stretch's delay wanders far beyond its jitter.
- In a stretch that's lossy and slow throughout, a delay that climbed bit by bit is a queue, and one that came in a step is a new route, though the whole trace's fit blames a queue for both.
- If nothing in a stretch arrived, every field is unknown, and `compare` gives its losses the causes that the whole trace does.
- A stretch's packet counts as reordered if one after the stretch overtook it, unless that one was quicker than all of the stretch's, which is a drop in the delay.
- The whole trace's drift is left out of a stretch, so its base delay is as of the trace's first packet. If the whole trace shows none, a steady rise or fall across the stretch is drift.
- With both options, `--from` has to be less than `--until`. With either, a stretch of no packets is refused, even in an empty trace. The whole file is checked first.
