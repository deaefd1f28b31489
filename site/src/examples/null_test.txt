# Equal and opposite signals cancel. Nudge
# any number, and see how much comes back.
rate 48 kHz
budget 12 samples

split
  leak:
    lowpass 800 Hz > delay 3 samples
  anti-noise:
    delay 3 samples > lowpass 800 Hz
    invert
join
