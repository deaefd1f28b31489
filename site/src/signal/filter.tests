import ../notation/reading { sketch_of }
import ./textbook { Complex, cookbook, from_poles }

const rate = 16_000

fn response(tuning: Tuning, hertz: F64) -> Phasor { Filter(tuning, rate).response(hertz) }

fn has_level(tuning: Tuning, hertz: F64, decibels: F64) -> Bool {
  response(tuning, hertz).decibels().is_near(decibels, 0.01)
}

test "a filter beyond half the rate is refused" {
  shape = each(Shape.all)
  expect Filter(Tuning { shape, hertz: 8000.001 }, rate) fails Mistuned.beyond_half_rate
  expect Filter(Tuning { shape, hertz: 0.0 }, rate) fails Mistuned.too_low
}

test "at exactly half the rate, a lowpass passes everything and a highpass nothing" {
  hertz = each(50.0, 7999.0, 8000.0)
  expect response(Tuning { shape: :lowpass, hertz: 8000.0 }, hertz) == phasor.unchanged
  expect response(Tuning { shape: :highpass, hertz: 8000.0 }, hertz) == phasor.silence
}

test "a filter just under half the rate still has its corner there" {
  expect has_level(
    Tuning { shape: each(Shape.lowpass, Shape.highpass), hertz: 7999.999 },
    7999.999,
    -3.01,
  )
}

test "Butterworth filters follow the textbook's curve" (order: Order) {
  hertz = each(100.0, 1000.0, 3000.0)
  ratio = ((pi * hertz / 16_000.0).tan() / (pi / 16.0).tan()).powi(2 * order)
  low = Tuning { shape: :lowpass, hertz: 1000.0, slope: :butterworth(order) }
  expect has_level(low, hertz, -10.0 * (1.0 + ratio).log10())
  expect has_level(Tuning { ..low, shape: :highpass }, hertz, -10.0 * (1.0 + 1.0 / ratio).log10())
  expect has_level(Tuning { ..low, shape: :allpass }, hertz, 0.0)
}

test "at its corner, a lowpass lags a quarter turn and is as strong as its Q" {
  corner = response(Tuning { shape: :lowpass, hertz: 1000.0, slope: :quality(4.0) }, 1000.0)
  expect corner.re.is_near(0.0, 1e-9) and corner.im.is_near(-4.0, 1e-9)
}

test "the halves of a fourth-order Linkwitz-Riley crossover add up to an allpass" {
  hertz = each(100.0, 900.0, 1500.0, 7000.0)
  low = Tuning { shape: :lowpass, hertz: 1500.0, slope: :linkwitz_riley(2) }
  sum = response(low, hertz).plus(response(Tuning { ..low, shape: :highpass }, hertz))
  allpass = response(Tuning { shape: :allpass, hertz: 1500.0 }, hertz)
  expect sum.plus(allpass.opposite()).strength() < 1e-12
}

test "a bandpass and a notch act at their own frequency" {
  band = Tuning { shape: :bandpass, hertz: 100.0, slope: :quality(2.0) }
  expect has_level(band, 100.0, 0.0) and has_level(band, 50.0, -10.0)
  notch = Tuning { ..band, shape: :notch }
  expect response(notch, 100.0).strength() < 1e-12 and has_level(notch, 50.0, -0.458)
}

test "peaks and shelves reach their height, and leave the far side alone" {
  height = each(12.0, -9.0)
  peak = Tuning { shape: :peak, hertz: 1000.0, decibels: height }
  expect has_level(peak, 1000.0, height) and has_level(peak, 1.0, 0.0)
  low = Tuning { ..peak, shape: :lowshelf }
  expect has_level(low, 1.0, height) and has_level(low, 8000.0, 0.0)
  high = Tuning { ..peak, shape: :highshelf }
  expect has_level(high, 1.0, 0.0) and has_level(high, 8000.0, height)
  expect has_level(low, 1000.0, height / 2.0) and has_level(high, 1000.0, height / 2.0)
}

// These go from the typed words to the curve, in level and in phase. `expected` is given the
// filter's frequency and the tone's, in cycles a sample.
fn expect_curve(shape: Shape, settings: Str, expected: fn(F64, F64) -> Complex) {
  for (per_second, hertz) in [(16_000.0, 1000.0), (44_100.0, 250.0), (11_025.0, 5400.0)] {
    text: Text = "rate {per_second} > {shape.name} {hertz} Hz {settings}"
    [:block(block)] = sketch_of(text).stages else panic("that isn't one block")
    :filter(tuned) = block.effect else panic("that isn't a filter")
    for tone in [50.0, 0.5 * hertz, 0.9 * hertz, hertz, 1.01 * hertz, 0.45 * per_second] {
      wanted = expected(hertz / per_second, tone / per_second)
      expect wanted.distance_to(tuned.response(tone)) <= 1e-7 * wanted.length() + 1e-10
    }
  }
}

test "a filter with a q follows the cookbook" {
  shape = each(Shape.lowpass, Shape.highpass, Shape.bandpass, Shape.notch, Shape.allpass)
  q = each(0.1, 0.5, 2.0, 100.0)
  expect_curve(shape, "q {q}", (tuned, tone) => cookbook(shape, tuned, q, 0.0, tone))
  expect_curve(shape, "", (tuned, tone) => cookbook(shape, tuned, 0.5.sqrt(), 0.0, tone))
}

test "a peak or a shelf follows the cookbook, at any height" {
  shape = each(Shape.peak, Shape.lowshelf, Shape.highshelf)
  (q, height) = (each(0.1, 0.5, 2.0, 100.0), each(-120.0, -9.0, 0.0, 12.5, 120.0))
  expect_curve(shape, "{height} dB q {q}", (tuned, tone) => cookbook(shape, tuned, q, height, tone))
  expect_curve(
    shape,
    "{height} dB",
    (tuned, tone) => cookbook(shape, tuned, 0.5.sqrt(), height, tone),
  )
}

test "a filter with an order has Butterworth's poles" {
  (shape, order) = (each(Shape.lowpass, Shape.highpass, Shape.allpass), each(1..=8))
  expect_curve(shape, "order {order}", (tuned, tone) => from_poles(shape, tuned, order, tone))
}

test "each Linkwitz-Riley filter is the square of a Butterworth filter of half its order" {
  (shape, order) = (each(Shape.lowpass, Shape.highpass), each(2, 4, 6, 8))
  expect_curve(shape, "lr{order}", (tuned, tone) => {
    half = from_poles(shape, tuned, order / 2, tone)
    half.times(half)
  })
}
