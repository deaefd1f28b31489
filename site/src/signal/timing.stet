// Sample rates, and how a length of time becomes a whole number of samples. It's all done in
// integers, so no rounding error can move a route across its budget.

// Time is counted in ticks. A tick is the last decimal that milliseconds may be typed with, which
// leaves room for all the digits of a calculator's answer.
pub const time_places = 24
pub const ticks_a_millisecond: i128 = 1_000_000_000_000_000_000_000_000
const ticks_a_second = 1000 * ticks_a_millisecond

pub const highest_rate = 192_000

// Samples a second. These are the rates that browsers can play.
pub type Rate = Int where 8_000 <= it <= highest_rate

// The length of one delay or budget. The most is ten seconds at the highest rate.
pub type Samples = Int where 0 <= it <= 1_920_000
pub type Ticks = i128 where 0 <= it <= 10 * ticks_a_second

// A length of time, as it was typed.
pub type Length = samples(Samples) | time(Ticks)

// A delay is the nearest whole number of samples, and a tie goes to the longer one.
pub fn Length.as_delay(self, rate: Rate) -> Samples {
  claim if self is :samples(count) { result == count }
  claim if self is :time(time) {
    -ticks_a_second < 2 * (result * ticks_a_second - time * rate) <= ticks_a_second
  }

  match self {
    :samples(count) => count
    :time(time) => Int((time * rate + ticks_a_second / 2) / ticks_a_second)
  }
}

// A budget is the most whole samples that fit in it. Rounding it up would pass a late route.
pub fn Length.as_budget(self, rate: Rate) -> Samples {
  claim every samples: Int { (samples > result) == takes_longer(samples, rate, self) }

  match self {
    :samples(count) => count
    :time(time) => Int(time * rate / ticks_a_second)
  }
}

// Whether these samples last longer than `length`, with no rounding at all.
pub spec fn takes_longer(samples: Int, rate: Rate, length: Length) -> Bool {
  match length {
    :samples(count) => samples > count
    :time(time) => samples * ticks_a_second > time * rate
  }
}

pub fn Length.is_whole_samples(self, rate: Rate) -> Bool {
  match self {
    :samples(_) => true
    :time(time) => time * rate % ticks_a_second == 0
  }
}

pub fn milliseconds(samples: Int, rate: Rate) -> F64 { F64(samples) * 1000.0 / F64(rate) }

// The highest frequency that this rate can carry, in hertz.
pub fn half_rate(rate: Rate) -> F64 { F64(rate) / 2.0 }
