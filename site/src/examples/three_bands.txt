# Three bands for a sloping hearing loss.
# With every gain at 0 dB they add up flat,
# since the allpass keeps the lows in step.
rate 24 kHz
budget 5 ms

delay 1 ms               # converters
split
  low:
    lowpass 700 Hz lr4
    allpass 2.5 kHz
    gain 3 dB
  upper:
    highpass 700 Hz lr4
    split
      mid:
        lowpass 2.5 kHz lr4
        gain 14 dB
      high:
        highpass 2.5 kHz lr4
        gain 25 dB
    join
join
