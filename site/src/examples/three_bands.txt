# Three bands for a sloping hearing loss.
# With every gain at 0 dB they add up flat,
# since the allpass keeps the lows in step.
rate 24 kHz
budget 5 ms

# The prescription. One target is missed:
# try more gain in the middle band.
tolerance 3 dB
target 250 Hz 3 dB
target 500 Hz 6 dB
target 1 kHz 17 dB
target 2 kHz 20 dB
target 4 kHz 24 dB
target 8 kHz 25 dB

# The crossovers. Try sliding one.
let lower 700 Hz
let higher 2.5 kHz

delay 1 ms               # converters
split
  low:
    lowpass lower lr4
    allpass higher
    gain 3 dB
  upper:
    highpass lower lr4
    split
      mid:
        lowpass higher lr4
        gain 14 dB
      high:
        highpass higher lr4
        gain 25 dB
    join
join
