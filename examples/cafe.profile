badnet-profile 1
# A made-up connection: crowded wifi in front of a slow line.
delay_us 25000
jitter_us 3000
rate_bits_per_s 2000000
queue_bytes 64000
outage_every_us 30000000
outage_length_us 1000000
loss_start_ppm 5000
loss_end_ppm 300000
reorder_ppm 10000
reorder_delay_us 25000
