# The sizes in bytes of packets that were sent 20 ms apart.
# It floods 160 kbit/s.
380 660 340 460 370 610 580 600 540 430 360 610 310 540 570 680 300 580 470 440
670 360 500 310 310 310 640 300 540 430 570 310 630 440 580 610 650 440 520 440
440 590 480 310 560 650 360 410 700 480 370 510 620 570 620 420 490 480 670 610
620 550 670 320 600 450 550 560 410 530 650 530 350 580 620 360 400 630 550 530
610 310 600 320 490 690 670 670 550 400 400 620 440 300 420 640 650 440 550 620
520 660 520 590 470 650 680 300 540 620 380 630 650 430 570 330 600 530 660 650
420 620 560 610 520 560 520 300 640 640 690 690 510 590 680 310 440 700 410 650
670 410 350 650 460 320 340 350 310 580 300 470 450 470 370 690 410 520 480 340
400 400 460 630 400 470 480 590 500 610 600 370 310 490 540 510 560 420 460 360
460 620 430 680 570 310 440 310 550 390 320 400 580 620 570 640 440 700 630 580
440 630 310 550 660 500 700 570 330 490 380 430 330 490 340 340 490 490 400 560
660 460 380 300 650 320 670 430 660 590 400 690 620 320 540 420 520 360 430 660
570 670 420 610 360 540 480 620 610 310 500 690 550 480 310 400 420 500 660 380
510 570 430 470 360 540 650 520 640 610 640 450 340 320 350 380 400 400 640 430
470 510 680 620 460 530 510 510 370 480 450 680 610 380 670 650 360 500 320 560
340 540 390 380 510 370 690 670 540 340 660 650 440 660 350 470 530 480 660 640
370 590 470 360 320 480 300 690 300 350 560 370 320 420 450 670 560 400 370 580
400 450 400 360 570 540 640 480 650 460 600 500 360 430 500 320 310 300 480 680
500 580 550 500 550 340 340 500 680 590 370 460 430 690 640 600 520 460 410 640
430 490 420 450 530 350 470 350 580 350 660 510 440 540 490 320 500 410 500 670
490 450 510 360 640 690 670 680 350 450 440 310 450 550 340 470 650 340 340 310
700 300 480 520 610 600 390 360 620 500 340 620 410 410 390 390 500 490 360 620
680 480 380 430 390 640 320 500 690 650 430 410 490 570 640 400 330 450 460 340
580 570 650 460 640 580 640 590 300 550 510 400 460 610 310 560 660 310 330 520
670 380 670 380 380 460 470 550 660 550 410 690 350 440 610 300 410 630 500 620
580 700 440 450 500 610 600 440 560 510 650 690 470 440 330 340 620 530 400 620
430 490 490 490 650 530 400 590 680 350 370 680 620 660 540 410 390 460 570 430
660 330 610 550 700 520 540 620 400 640 320 630 350 460 700 360 470 350 380 690
350 580 450 540 570 550 400 500 580 380 690 610 430 370 570 680 640 560 370 480
470 450 540 650 300 420 630 580 670 310 310 700 680 450 460 430 410 480 390 640
