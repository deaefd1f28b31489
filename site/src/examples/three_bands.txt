# Three bands for a sloping hearing loss.
# With every gain at 0 dB they add up flat,
# since the allpass keeps the lows in step.
rate 24 kHz
budget 5 ms

# The prescription. One target is missed:
# try more gain in the middle band.
tolerance 3 dB
target 250 Hz 3 dB
target 500 Hz 6 dB
target 1 kHz 17 dB
target 2 kHz 20 dB
target 4 kHz 24 dB
target 8 kHz 25 dB

delay 1 ms               # converters
split
  low:
    lowpass 700 Hz lr4
    allpass 2.5 kHz
    gain 3 dB
  upper:
    highpass 700 Hz lr4
    split
      mid:
        lowpass 2.5 kHz lr4
        gain 14 dB
      high:
        highpass 2.5 kHz lr4
        gain 25 dB
    join
join
