rate 16 kHz
budget 6 ms

