// The words that a phrase can begin with. The reader and the page's guide both use this table.
import ./amounts { Measure }

pub table Word | example: Str             | meaning: Str {
  rate         | "rate 16 kHz"            | "The sample rate, which is 16 kHz if none is given."
  budget       | "budget 6 ms"            | "The most delay that a route may add, in ms or samples."
  target       | "target 2 kHz 22 dB"     | "Asks for that gain at the output, over the third of an octave round that pitch."
  tolerance    | "tolerance 3 dB"         | "How far each target may be missed by, which is 5 dB if none is given."
  split        | "split"                  | "Sends the signal down each branch that follows. A branch begins with its name, as in “leak:”."
  join         | "join"                   | "Adds the branches together, with their phase."
  gain         | "gain 12 dB"             | "Makes it stronger or weaker. A factor works too, as in “gain 0.5x”."
  invert       | "invert"                 | "Turns the signal upside down."
  mute         | "mute"                   | "Lets nothing through, to try the sketch without one branch."
  delay        | "delay 2 ms"             | "In ms or samples. A time goes to the nearest whole sample."
  lowpass      | "lowpass 1 kHz"          | "Keeps the lows. Add “q 2”, “order 3” (Butterworth) or “lr4” (Linkwitz-Riley)."
  highpass     | "highpass 300 Hz"        | "Keeps the highs, with the same choices."
  bandpass     | "bandpass 2 kHz q 1.4"   | "Keeps one band. A higher q makes it narrower."
  notch        | "notch 3 kHz q 8"        | "Takes out one band."
  allpass      | "allpass 1 kHz"          | "Shifts only the phase. It takes a q or an order."
  peak         | "peak 2.7 kHz 12 dB q 2" | "Lifts or cuts one band."
  lowshelf     | "lowshelf 500 Hz -6 dB"  | "Lifts or cuts all that's below."
  highshelf    | "highshelf 2 kHz 9 dB"   | "Lifts or cuts all that's above."
  let          | "let edge 750 Hz"        | "Names a pitch, which any filter can then take, as in “lowpass edge lr4”."
}

// An amount fills one of three slots, and a phrase can't fill a slot twice.
pub type Slot = size | height | slope

pub table slot_for(word: Word, measure: Measure) -> Slot? {
  :budget or :delay                   | :milliseconds or :samples => :size
  :gain                               | :decibels or :factor      => :size
  :rate or :let                       | :hertz                    => :size
  :target                             | :hertz                    => :size
  :target                             | :decibels                 => :height
  :tolerance                          | :decibels                 => :size
  :target or :tolerance or :let       | _                         => none
  :rate or :budget or :split or :join | _                         => none
  :gain or :invert or :mute or :delay | _                         => none
  _                                   | :hertz                    => :size
  _                                   | :quality                  => :slope
  :lowpass or :highpass or :allpass   | :order                    => :slope
  :lowpass or :highpass               | :crossover                => :slope
  :peak or :lowshelf or :highshelf    | :decibels                 => :height
  _                                   | _                         => none
}
