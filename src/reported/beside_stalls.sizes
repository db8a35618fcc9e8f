# The sizes in bytes of packets that were sent 20 ms apart.
# It floods 80 kbit/s, and sends only large packets during each stall.
320 330 210 280 350 320 290 350 310 260 240 290 240 230 280 240 290 230 220 300
350 230 310 330 300 260 350 340 280 210 200 220 320 200 350 300 270 300 220 260
270 270 240 340 220 220 300 350 230 290 290 230 300 260 290 340 220 320 300 270
290 250 260 250 210 280 350 220 220 240 240 210 220 320 280 270 260 330 280 340
350 310 220 300 230 350 300 260 270 200 280 230 270 310 250 300 330 210 1500 1500
1500 1500 1500 1500 1500 1500 1500 1500 1500 1500 1500 1500 1500 1500 1500 1500 1500 1500 230 240
270 210 220 200 230 260 230 320 220 310 230 210 200 260 250 230 350 260 210 200
330 230 280 220 270 220 290 310 330 250 210 340 210 230 320 260 280 310 350 250
260 210 250 250 300 280 230 340 250 200 350 330 290 310 320 280 240 200 340 220
300 210 280 240 270 350 310 290 310 240 290 320 330 220 200 260 300 250 270 270
340 320 330 210 320 330 210 250 340 220 280 250 340 350 200 210 350 300 290 340
210 330 260 220 240 200 320 330 300 200 260 200 200 230 260 230 260 290 280 250
230 350 320 220 200 280 340 230 280 240 310 230 240 280 200 210 210 260 280 300
310 210 350 340 330 310 250 260 320 290 200 240 240 280 300 300 310 220 300 210
210 280 250 240 290 310 320 240 290 230 350 270 210 290 250 220 290 320 1500 1500
1500 1500 1500 1500 1500 1500 1500 1500 1500 1500 1500 1500 1500 1500 1500 1500 1500 1500 300 290
330 230 230 350 350 300 300 230 350 230 350 330 210 290 300 240 250 320 220 220
220 260 270 210 320 200 230 320 290 340 350 260 330 220 310 270 280 250 330 260
310 230 220 200 340 260 230 350 320 280 260 210 260 240 230 260 340 320 310 240
230 350 240 320 330 350 300 350 350 260 270 200 300 300 300 210 240 280 240 320
290 340 220 220 210 220 270 240 210 290 200 340 290 250 240 340 310 320 210 220
220 330 260 290 330 350 320 270 200 200 250 290 280 300 220 350 280 290 330 320
320 210 250 240 270 290 300 210 210 350 330 240 350 220 240 310 330 210 340 320
340 210 230 350 240 200 210 240 300 230 310 260 320 350 230 210 340 300 230 290
240 320 290 230 260 210 320 340 310 260 340 310 220 210 210 350 280 200 1500 1500
1500 1500 1500 1500 1500 1500 1500 1500 1500 1500 1500 1500 1500 1500 1500 1500 1500 1500 260 270
220 330 290 230 240 330 330 220 230 330 220 230 330 240 200 340 330 330 200 350
300 280 220 310 220 230 310 200 310 310 250 200 270 310 220 240 260 200 260 230
200 290 310 200 270 240 250 340 230 350 310 280 240 200 260 310 300 350 290 290
300 250 220 230 290 250 320 240 240 270 300 270 270 250 290 310 330 210 240 200
320
