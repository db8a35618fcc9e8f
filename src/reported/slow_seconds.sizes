# The sizes in bytes of packets that were sent 20 ms apart.
# It's a quarter too much for 80 kbit/s.
170 190 130 330 220 250 140 120 120 100 220 270 390 190 350 340 110 170 260 270
210 180 340 150 360 130 180 160 400 390 100 360 300 350 180 350 180 160 150 190
190 300 370 330 400 370 370 380 210 120 370 290 200 310 220 260 170 150 170 250
180 120 400 390 360 370 400 270 360 190 100 390 190 280 320 380 190 370 340 260
160 230 230 290 190 230 240 150 170 190 180 360 350 110 120 110 240 300 180 260
270 300 250 320 200 140 310 160 120 230 390 160 300 300 240 180 150 210 230 330
280 200 300 270 160 380 200 130 360 110 320 170 180 340 280 290 370 170 130 200
390 150 190 240 100 110 210 320 120 380 400 400 190 330 310 400 200 100 200 190
200 400 140 340 300 230 370 400 370 290 310 360 120 190 290 160 380 240 190 140
180 220 290 400 150 200 280 100 210 110 240 150 210 350 350 210 190 280 130 240
160 230 390 160 130 110 110 110 330 150 290 310 140 290 110 270 250 280 170 200
110 130 360 260 190 340 230 300 160 250 160 170 240 230 250 110 170 230 240 170
300 380 230 360 160 250 160 110 110 180 180 170 260 160 340 170 230 370 180 140
200 110 380 390 200 280 130 280 220 400 380 300 300 370 350 320 330 110 250 220
120 230 160 390 370 280 380 400 390 150 200 190 310 250 350 380 300 200 360 230
260 160 300 320 310 350 180 200 390 220 400 250 120 370 180 400 300 200 160 110
220 380 290 140 340 400 180 310 370 110 370 150 320 300 240 280 250 330 220 390
220 160 350 100 160 390 150 100 290 380 180 130 220 350 340 350 220 380 170 270
110 380 400 160 150 310 290 200 360 380 270 340 350 250 390 260 240 100 120 110
320 290 130 250 270 370 180 290 340 140 110 210 120 340 380 260 380 100 190 360
210 360 120 120 400 270 240 220 160 350 190 220 170 340 250 370 400 220 130 120
130 390 290 350 380 210 260 230 230 370 320 340 240 120 300 380 400 160 300 190
390 360 250 230 130 350 270 150 210 370 150 150 320 140 200 250 370 200 180 270
380 100 320 150 100 300 190 130 270 130 250 350 320 290 250 260 120 260 170 230
370 190 210 170 340 150 370 300 100 310 110 290 390 200 270 390 390 240 350 390
280 190 390 370 260 350 240 290 290 240 220 140 180 340 290 210 310 200 140 230
120 290 140 310 350 290 150 190 380 400 210 160 280 350 210 310 290 380 120 120
220 300 390 380 150 200 300 210 200 150 190 380 100 290 100 260 400 340 360 120
350 210 350 360 400 130 150 150 280 250 310 280 400 120 340 390 400 130 150 300
250 310 380 330 170 290 350 360 310 190 370 390 320 220 380 290 170 380 250 320
