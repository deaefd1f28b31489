# A two-band aid in an open ear. Sound
# also leaks in, ahead of the aid's own.
rate 16 kHz
budget 4 ms

split
  aid:
    delay 1 ms           # converters
    split
      low:
        lowpass 1.5 kHz lr4
        delay 3.5 ms     # compressor
      high:
        highpass 1.5 kHz lr4
        delay 2 ms       # compressor
        gain 18 dB
    join
  leak:
    lowpass 1.4 kHz      # vent
join
