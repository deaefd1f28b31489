import ../notation/reading { sketch_of }

expect delay_range(
  sketch_of("delay 1 ms > split > a: delay 2 ms > b: delay 1 sample > join").stages
) == (17, 48)
