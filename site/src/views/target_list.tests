import test_tabs { BrowserTab, css }
import ../examples { Example }
import ../notation/reading { six_bands }
import ../steps { heading, open_with, write }

with test_tabs

fn rows(tab: BrowserTab) -> List<Text> { tab.texts(css(".targets tbody tr")) }

fn verdict(tab: BrowserTab) -> Text { tab.texts(css(".target-verdict")).join("") }

const flat =
  "gain 15 dB\ntarget 4k 20.1 dB\ntarget 500 10 dB\ntarget 1 kHz 20 dB\ntarget 2000 Hz 9.9 dB"

test "the targets are listed by rising pitch, and the missed ones are named" {
  tab = open_with(flat)
  expect tab.texts(css(".targets thead tr")) == ["Target Wanted Level Difference Standing (±5 dB)"]
  expect rows(tab) == [
    "500 Hz +10 dB +15 dB +5 dB met",
    "1 kHz +20 dB +15 dB −5 dB met",
    "2 kHz +9.9 dB +15 dB +5.1 dB too strong",
    "4 kHz +20.1 dB +15 dB −5.1 dB too weak",
  ]
  expect verdict(tab) == "1 target is too weak: 4 kHz. 1 target is too strong: 2 kHz."
  write(tab, "{flat}\ntolerance 5.1 dB")
  expect verdict(tab) == "All targets are met." and rows(tab).all(row => row.ends_with("dB met"))
}

test "the table and the verdict are the same wherever the targets and the cursor are" {
  targets = "target 125 0 dB\ntarget 250 6 dB\ntarget 1125 3 dB\ntarget 4k 6 dB"
  ending: Text = each("join\n{targets}", "{targets}\njoin")
  tab = open_with("tolerance 2 dB\nsplit\naid: delay 4 ms\nleak:\n{ending}")
  var headings = Set<Text>()
  for _ in 0..9 {
    expect rows(tab) == [
      "125 Hz 0 dB −13.5 dB −13.5 dB too weak",
      "250 Hz +6 dB +5.8 dB −0.2 dB met",
      "1.125 kHz +3 dB +3.2 dB +0.2 dB met",
      "4 kHz +6 dB +2.8 dB −3.2 dB too weak",
    ]
    expect verdict(tab) == "2 targets are too weak: 125 Hz, 4 kHz."
    headings.add(heading(tab))
    for key in ["up", "home"] { tab.press(key) }
  }

  expect headings.has("Response at the start of aid") and headings.has("Response at the output")
}

test "a silent band is too weak, and one that's too fine isn't judged" {
  tab = open_with("mute > target 1k -120 dB > tolerance 40 dB")
  expect rows(tab) == ["1 kHz −120 dB silent none too weak"]
  expect verdict(tab) == "1 target is too weak: 1 kHz."
  write(
    tab,
    "rate 48k > split > aid: delay 10000 ms > leak: join > target 8k 3 dB > target 100 3 dB",
  )
  expect rows(tab)
    == ["100 Hz +3 dB +3 dB 0 dB met", "8 kHz +3 dB too fine or too large none not judged"]
  expect verdict(tab) == "1 target is not judged: 8 kHz."
}

test "with no targets, there's only a hint" {
  tab = open_with("tolerance 3 dB")
  expect verdict(tab) == "There are no targets yet. Add a line such as “target 2 kHz 22 dB”."
  expect tab.count(css(".targets")) == 0
}

test "all 32 targets are listed and named, however close their pitches are" {
  pitches: List<Text> = List.filled_by(32, i => "1000.000{101 + 2 * i} Hz")
  tab = open_with(pitches.map(pitch => Text("target {pitch} 9 dB")).join("\n"))
  expect tab.texts(css(".targets .row-link")) == pitches
  expect verdict(tab) == "32 targets are too weak: {pitches.join(", ")}."
}

test "choosing a row, by pointer or by key, moves the dial to its pitch" {
  tab = open_with(flat)
  tab.click(css(".targets tbody tr:last-child"))
  expect tab.value("Pitch in hertz") == "4000"
  tab.press_in("500 Hz", "enter")
  expect tab.value("Pitch in hertz") == "500"
}

test "during a mistake, the last table and verdict stay in gray" {
  tab = open_with(flat)
  (listed, said) = (rows(tab), verdict(tab))
  write(tab, "{flat}\ntarget 99 Hz 0 dB")
  expect tab.texts(css(".stale > section.targets tbody tr")) == listed
  expect tab.texts(css(".stale > section .target-verdict")) == [said]
}

test "a budget makes no difference to a six-band aid's targets" {
  tab = open_with(six_bands.replace("budget 6 ms", each("budget 6 ms", "budget 5 ms")))
  expect rows(tab) == [
    "250 Hz +2 dB −1.6 dB −3.6 dB met",
    "500 Hz +8 dB −0.5 dB −8.5 dB too weak",
    "1 kHz +16 dB +2.8 dB −13.2 dB too weak",
    "2 kHz +22 dB +12.3 dB −9.7 dB too weak",
    "4 kHz +27 dB +22.3 dB −4.7 dB met",
    "8 kHz +25 dB +25 dB 0 dB met",
  ]
  expect verdict(tab) == "3 targets are too weak: 500 Hz, 1 kHz, 2 kHz."
}

test "the three-band example misses one target, until it's mended as its comment says" {
  tab = open_with(Example.three_bands.source)
  expect rows(tab).size == 6 and verdict(tab) == "1 target is too weak: 1 kHz."
  write(tab, Example.three_bands.source.replace("gain 14 dB", "gain 16 dB"))
  expect verdict(tab) == "All targets are met."
}

fn levels(tab: BrowserTab) -> Text {
  tab.texts(css(".targets tbody tr > :nth-child(3)")).join(" ").replace(" dB", "")
}

test "the three-band example names its crossovers, and moving the lower makes 500 Hz too strong" {
  tab = open_with(Example.three_bands.source)
  expect tab.texts(css(".block.filter")) == [
    "lowpass lower 700 Hz lr4", "allpass higher 2.5 kHz", "highpass lower 700 Hz lr4",
    "lowpass higher 2.5 kHz lr4", "highpass higher 2.5 kHz lr4",
  ]
  expect levels(tab) == "+3.4 +6.8 +13.2 +18.7 +24.3 +25"
  write(tab, Example.three_bands.source.replace("let lower 700 Hz", "let lower 500 Hz"))
  expect levels(tab) == "+4.3 +10.2 +14.1 +18.8 +24.3 +25"
  expect verdict(tab) == "1 target is too strong: 500 Hz."
}
