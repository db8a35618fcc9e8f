# Bad Network Imitator

`badnet` fits a small model of a bad connection to a packet trace, and inflicts it on other traffic. The model has a delay, jitter, a bottleneck with a queue, outages, two-state bursty loss and reordering.

## Running it
`stet build` writes the program to tmp/main. This makes up a customer's trace, and fits a profile to it:
```sh
tmp/main traffic --seconds 600 | tmp/main run examples/cafe.profile - > tmp/customer.trace
tmp/main fit tmp/customer.trace -o tmp/customer.profile
cat tmp/customer.profile
```
```text
badnet-profile 1
delay_us 25000
jitter_us 2995
rate_bits_per_s 2000000
queue_bytes 64001
outage_every_us 29999166
outage_length_us 984166
loss_start_ppm 5112
loss_end_ppm 293018
reorder_ppm 10565
reorder_delay_us 25086
```
This sends the trace's packets through the imitation link, and compares the two:
```sh
tmp/main compare tmp/customer.profile tmp/customer.trace --seed 2
```
```text
                            trace     imitation
packets                     50932         50932
lost                       10.18%         9.68%
  to a full queue           5.45%         5.45%
  in outages                3.16%         2.96%
  at random                 1.58%         1.27%
runs of losses                396           365
longest run                   162           154
reordered                   1.04%         1.07%
least delay               25.3 ms       25.2 ms
extra delay, median        2.9 ms        2.9 ms
extra delay, 95%         202.7 ms      203.2 ms
extra delay, most        280.8 ms      283.3 ms
throughput           288.9 kbit/s  292.2 kbit/s
```
And this gives the fates of other packets:
```sh
printf '0 1200\n100 1200\n16667 200\n' | tmp/main run tmp/customer.profile - --seed 7
```
```text
0 1200 31898
100 1200 37539
16667 200 42649
```
A trace has a line for each packet, in sending order: the send time, the size in bytes, and the arrival time or `lost`. Times are whole microseconds, and `#` starts a comment. Traffic needs only the first two fields, and `-` reads standard input. The exit code is 1 if a file's contents are wrong, and 2 for a wrong option or a file that can't be read or written.

A field that the trace gives no evidence for is `unknown`, and the link leaves that condition out. To show the rate and the queue, a trace needs bursts that fill the link, like the downloads that `traffic` makes. The fit is rough if the queue holds only about twice the jitter, or 15 ticks of the trace's clock: the rate and the queue can then be off by half. A short, noisy trace with just a few overflows may not show its queue at all, and those losses are then taken for random ones. NOTES.md has the finer rules.

`run` takes about 0.1 µs a packet, in fixed memory. `fit` and `compare` hold the whole trace, and take up to about 0.3 µs and 100 bytes a packet. That was measured from a million packets to 100 million.

## What's proved
- A saved profile is at most 400 bytes.
- The link and the fit use no clock, file or outside randomness.
- Outside an outage, the link blames its queue exactly when the packet doesn't fit beside the backlog. That the backlog is kept correctly is only tested, against a plain queue.
- The link never loses a packet for a cause that the profile marks unknown, or delivers one sooner than its delay.
- The step that gives each loss its cause never calls one random if the packet was found to have met a full queue or an outage, and shows the two-state model only the random ones. Finding those packets is only tested.
- If nothing arrived, every field is unknown. If nothing was lost, the queue, the outages and the length of bursts are unknown.

## What's only tested
- The same profile, seed and traffic give the same fates, from run to run and from version to version.
- Fitting a known link's trace gives back about that link, and marks the other gaps in its evidence as unknown.
- A profile reads back as it was saved, and an unknown delay, jitter or reordering isn't inflicted.
- Each packet costs constant work. The link is checked never to allocate, and a script runs a million packets under a time limit, with a very deep queue and with very long pauses.

Every number's range, and the order of the packets, are checked as they're read.
