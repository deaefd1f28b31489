# Each notch is a pitch that arrives half
# a cycle late. Put the cursor on the delay
# and slide it, or add gain to fill them.
rate 16 kHz
budget 10 ms

split
  aid: delay 1 ms > gain 0 dB
  leak:
join
