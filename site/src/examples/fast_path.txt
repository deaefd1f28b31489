# Where the leak is strong, a short path
# avoids the comb. Only the highs take the
# slow way. Try 5 ms on the fast branch.
rate 32 kHz
budget 6 ms

split
  fast:
    lowpass 2.5 kHz lr4
    delay 4 samples      # converters
    gain 3 dB
  slow:
    highpass 2.5 kHz lr8
    delay 5 ms           # filter bank
    gain 20 dB
  leak:
    lowpass 900 Hz       # vent
join
peak 2.7 kHz 8 dB q 2    # ear canal
