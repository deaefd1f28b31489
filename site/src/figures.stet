// How numbers are written for people.
import ./signal/timing { Rate, Ticks, milliseconds, ticks_a_millisecond, time_places }

pub type Places = Int where 0 <= it <= 9

// At most `places` decimals, with no zeros at the end. The notation can read this back.
pub fn plain(number: F64, places: Places) -> Text {
  text = without_last_zeros(number.to_fixed(places))
  if text == "-0" { "0" } else { text }
}

fn without_last_zeros(take digits: Text) -> Text {
  var text = digits
  while text.has('.') and (text.ends_with("0") or text.ends_with(".")) {
    text.truncate(text.size - 1)
  }

  text
}

pub fn signed(number: F64, places: Places) -> Text {
  digits = plain(number.abs(), places)
  if digits == "0" { digits } else if number < 0.0 { "−{digits}" } else { "+{digits}" }
}

pub fn three_digits(number: F64) -> F64 {
  step = 10.0.pow(number.log10().floor() - 2.0)
  (number / step).round() * step
}

// The decimals of a hertz that a pitch is written to.
pub const hertz_places: Places = 3

pub fn hertz(frequency: F64) -> Text {
  if frequency < 1000.0 { return "{plain(frequency, hertz_places)} Hz" }
  "{plain(frequency / 1000.0, hertz_places + 3)} kHz"
}

// The same, unless that would leave out a digit.
pub fn exact_hertz(frequency: F64) -> Text {
  is_exact = plain(frequency, hertz_places).to_float() == frequency
  if is_exact { hertz(frequency) } else { "{frequency} Hz" }
}

pub fn decibels(level: F64) -> Text { "{signed(level, 1)} dB" }

pub fn samples(count: Int) -> Text { count.with_noun("sample", "samples") }

pub fn time(count: Int, rate: Rate) -> Text { "{plain(milliseconds(count, rate), 3)} ms" }

pub fn exact_time(ticks: Ticks) -> Text {
  decimals = "{ticks % ticks_a_millisecond}".pad_start(time_places, fill: '0')
  "{without_last_zeros("{ticks / ticks_a_millisecond}.{decimals}")} ms"
}

expect exact_time(0) == "0 ms" and exact_time(ticks_a_millisecond / 20 * 201) == "10.05 ms"
expect plain(100.0, 2) == "100" and plain(0.7071, 2) == "0.71" and plain(-0.001, 1) == "0"
expect decibels(6.02) == "+6 dB" and decibels(-3.25001) == "−3.3 dB" and decibels(-0.01) == "0 dB"
expect hertz(125.0) == "125 Hz" and hertz(22_050.0) == "22.05 kHz"
expect hertz(three_digits(1234.5)) == "1.23 kHz" and hertz(three_digits(62.54)) == "62.5 Hz"
expect samples(1) == "1 sample" and time(309, 44_100) == "7.007 ms"
