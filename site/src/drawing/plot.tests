import ../notation/reading { sketch_of }

fn plot_of(text: Str, aspect: Aspect = :level) -> Plot {
  sketch = sketch_of(text)
  plot_at(sketch, output_of(sketch), aspect)
}

test "the level's axis holds both the signal and 0 dB" {
  gain = each(-120, -35, 0, 7, 60, 120)
  up = plot_of("gain {gain} dB").up
  expect up.bottom < F64(min(gain, 0)) and F64(max(gain, 0)) < up.top
}

test "a low filter gets room on the axis" {
  expect plot_of("highpass 20").across.lowest == 10.0
  expect plot_of("split > a: b: split > c: d: highpass 20 > join > join").across.lowest == 10.0
  expect plot_of("highpass 200").across.lowest == 50.0
}

test "the phase of a millisecond's delay wraps eight times, with no line across the jump" {
  expect plot_of("delay 1 ms", aspect: :phase).curves[1].path.bytes.count(it => it == 'M') == 9
}

test "every wrap of a long delay's phase is drawn" {
  // The pen goes down at 50 Hz, and again at each of 75, 125 and so on to 7975.
  expect plot_of("delay 20 ms", aspect: :phase).curves[1].path.bytes.count(it => it == 'M') == 160
}

test "a point has only the notches that come before it, and shows the deepest" {
  sketch = sketch_of("peak 500 -12 dB q 20 > peak 3k -30 dB q 20 > peak 6k -12 dB q 20")
  plots = [Point.input, :after(0), :after(2)].map(point => plot_at(sketch, point, :level))
  expect plots.map(plot => plot.notches.size) == [0, 1, 3]
  expect plots.map(plot => plot.pitch_to_show(none)) == [1000.0, 500.0, 3000.0]
}

test "extreme sketches give plots with no NaN in them" (aspect: Aspect) {
  text: Text = each(
    "mute",
    "gain 120 dB\n".repeat(70) + "delay 1 ms",
    "gain -120 dB\n".repeat(70),
    "rate 8k > delay 1920000 samples",
    "notch 7999.9999999 q 100",
    "peak 1 Hz 120 dB q 100",
    "highpass 8k",
    "rate 192k > lowpass 1 lr8",
  )
  plot = plot_of(text, aspect: aspect)
  expect plot.up.bottom < plot.up.top
  expect plot.curves.all(curve => not curve.path.lower_ascii().contains("n"))
}

expect plot_of("split > a: invert > b: join").is_silent and not plot_of("lowpass 50 lr8").is_silent
expect plot_of("gain 120 dB\n".repeat(70)).is_too_strong

test "opposite branches with long delays are silent, and have no notches" {
  plot =
    plot_of("rate 48k > split > a: delay 300 ms > b: delay 100 ms > delay 200 ms > invert > join")
  expect plot.is_silent and plot.notches.is_empty()
}

test "a plot that stops short doesn't call the whole path silent" {
  expect not plot_of("highpass 7k lr8 > split > a: delay 1000 ms > b: join").is_silent
}

test "the group delay's axis has room for a weak, slow branch" {
  expect plot_of("split > a: delay 9 ms > gain -40 dB > b: join", aspect: :group_delay).up.top > 9.0
}

test "a leak's first notch is listed, though the plot starts partway down its side" {
  (delay, leak, first) = each((6, 0.5, 83.3), (8, 0.5, 62.5), (10, 1.0, 50.0))
  found = plot_of("split > aid: delay {delay} ms > leak: gain {leak}x > join").notches
  expect found[0].pitch() == first and found.size == 8 * delay
}

test "two notch filters that are 15 Hz apart are both listed" {
  first = each(3000.0, 3010.0, 3020.0, 3030.0)
  expect plot_of("notch {first} q 30 > notch {first + 15.0} q 30").notches.map(it => it.pitch())
    == [first, first + 15.0]
}

// How far down the main curve goes near this pitch, where 100 is the bottom of the plot.
fn lowest_drawn(plot: Plot, hertz: F64) -> F64? {
  corners = plot.curves[plot.curves.size - 1].path.words().list().map(it => it[1..].cut(','))
  corners
    .filter(((x, _)) => x.to_float()?.is_near(plot.across.position(hertz), 0.002) == true)
    .filter_map(((_, y)) => y?.to_float())
    .max()
}

test "notches just under half the rate are listed and drawn" {
  (text, listed) = each(
    ("split > aid: highpass 7.9 kHz order 8 > delay 1 ms > leak: join", "7.95"),
    ("rate 48k > split > aid: highpass 23.7 kHz order 8 > delay 16 samples > leak: join", "23.8"),
    ("split > a: allpass 7.77 kHz order 8 > b: join", "7.25 7.72 7.81 7.93"),
    ("split > a: allpass 7.95 kHz order 4 > b: invert > join", "7.95"),
  )
  plot = plot_of(text)
  expect plot.notches.map(it => figures.hertz(figures.three_digits(it.hertz)))
    == listed.words().list().map(digits => "{digits} kHz")
  for notch in plot.notches {
    expect lowest_drawn(plot, notch.hertz) is some(y) and y >= 100.0
  }
}

test "a notch is listed a hundredth of a hertz from half the rate, but a null at half isn't" {
  found = plot_of("split > a: allpass 7999.99 order 4 > b: invert > join").notches
  expect found.size == 1 and found[0].hertz.is_near(7999.99, 1e-6)
  expect plot_of(each("split > a: delay 1 sample > b: join", "lowpass 7.99k lr8")).notches == []
}

test "a muted branch's delay doesn't cut the plot short" {
  expect plot_of("split > aid: delay 100 ms > mute > leak: join").reach == 8000.0
}

test "muting a branch gives the same curve as deleting it" {
  (aspect, delay) = (each(Aspect.all), each("delay 3 ms", "delay 900 ms"))
  muted: Text = each("{delay} > mute", "mute > split > x: {delay} > y: join")
  text = each(
    "split > _ leak: lowpass 1k > join",
    "split > aid: split > _ low: delay 2 ms > join > leak: join",
  )
  plots =
    [Text("off: {muted} >"), ""].map(branch => plot_of(text.replace("_", branch), aspect: aspect))
  expect plots[0].curves.last()?.path == plots[1].curves.last()?.path
}
