import test_tabs { BrowserTab, css, open_tab, role }
import ../notation/reading { six_bands }
import ../steps { open_with, write }

with test_tabs

fn rows(tab: BrowserTab) -> List<Text> { tab.texts(css(".routes tbody tr")) }

fn verdict(tab: BrowserTab) -> Text { tab.texts(css(".verdict")).join("") }

test "the first sketch lists its routes, and names the late one" {
  tab = open_tab("/")
  expect rows(tab) == [
    "aid › low 16 + 56 = 72 4.5 ms 8 samples over",
    "aid › high 16 + 32 = 48 3 ms 16 to spare",
    "leak 0 0 ms 64 to spare",
  ]
  expect verdict(tab) == "1 route is over the budget of 4 ms (64 samples): aid › low"
  (bars, limit) = (tab.bounding_boxes(css(".used")), tab.bounding_box(css(".late .limit")))
  expect bars[1].width.is_near(bars[0].width * 48.0 / 72.0, 1.0)
  expect (limit.x - bars[0].x).is_near(bars[0].width * 64.0 / 72.0, 1.0)
}

test "each delay is rounded before they're added, and that can break the budget" {
  tab = open_with("budget 0.3 ms\n" + "delay 0.1 ms\n".repeat(3))
  expect rows(tab) == ["direct 2 + 2 + 2 = 6 0.375 ms 2 samples over"]
  expect verdict(tab) == "1 route is over the budget of 0.3 ms (4 samples): direct"
  write(tab, "rate 20k\nbudget 0.3 ms\n" + "delay 0.1 ms\n".repeat(3))
  expect rows(tab) == ["direct 2 + 2 + 2 = 6 0.3 ms just fits"] and tab.count(css(".late")) == 0
  expect verdict(tab) == "Every route is within the budget of 0.3 ms (6 samples)."
}

test "a time that no float holds exactly still gives its exact samples" {
  tab = open_with("rate 20k > budget 4.1 ms > split > a: delay 4.1 ms > b: delay 1.025 ms > join")
  expect rows(tab) == ["a 82 4.1 ms just fits", "b 21 1.05 ms 61 to spare"]
  expect verdict(tab) == "Every route is within the budget of 4.1 ms (82 samples)."
}

test "a budget from a calculator counts to its last digit" {
  // At this rate, 128 samples take 2.666… ms, and 64 take 1.333… ms.
  tab = open_with("rate 48k > budget 2.6666666 ms > delay 128 samples")
  expect verdict(tab) == "1 route is over the budget of 2.6666666 ms (127 samples): direct"
  write(tab, "rate 48k > budget 1.3333334 ms > delay 64 samples")
  expect verdict(tab) == "Every route is within the budget of 1.3333334 ms (64 samples)."
}

test "every late route is named, even one on a later page of the table" {
  tab = open_with("budget 3 samples\n" + "split > a: b: delay 1 sample > join\n".repeat(5))
  late = ["abbbb", "babbb", "bbabb", "bbbab", "bbbba", "bbbbb"]
  expect verdict(tab).replace(" › ", "")
    == "6 routes are over the budget of 3 samples: {late.join(", ")}"
  tab.click("Next page")
  expect rows(tab).last() == "b › b › b › b › b 1 + 1 + 1 + 1 + 1 = 5 0.313 ms 2 samples over"
  write(tab, "delay 1 ms")
  expect rows(tab) == ["direct 16 1 ms none"]
  expect verdict(tab) == "There's no budget yet. Add a line such as “budget 6 ms”."
}

test "a six-band aid's late routes are counted, and then named" {
  names = ["b250", "b500", "b1k", "b2k", "b4k", "b8k"].map(band => Text("aid › {band}"))
  tab = open_with(six_bands)
  expect rows(tab)[..6] == names.map(name => Text("{name} 29 + 128 + 19 = 176 5.5 ms 16 to spare"))
  expect verdict(tab) == "Every route is within the budget of 6 ms (192 samples)."
  write(tab, six_bands.replace("budget 6 ms", "budget 5 ms"))
  expect verdict(tab) == "6 routes are over the budget of 5 ms (160 samples): {names.join(", ")}"
}

test "no late route's name is split across two lines" {
  tab = open_with(six_bands.replace("budget 6 ms", "budget 5 ms"))
  for width in [1280, 1180, 1080, 360] {
    tab.resize(width, 800)
    boxes = tab.bounding_boxes(css(".verdict .route"))
    expect boxes.size == 6 and boxes.all(box => box.height < 24.0)
    expect boxes[5].y > tab.bounding_box(css(".verdict")).y + 12.0
  }
}

test "a late route's name that's longer than a line wraps, and doesn't overflow" {
  tab = open_with("budget 0 ms > split > {"very ".repeat(40)}late: delay 1 ms > join")
  expect tab.bounding_box(css(".verdict .route")).height > 24.0
  expect not tab.overflows_horizontally(css(".verdict"))
}

test "with as many routes as a sketch may have, every late one is named" {
  // A route's delay is its number, and its name spells that number in binary.
  weights = [512, 256, 128, 64, 32, 16, 8, 4, 2, 1]
  splits: List<Text> = weights.map(weight => "split > a: b: delay {weight} samples > join\n")
  names = List.filled_by(1024, number => {
    weights.map(weight => if number / weight % 2 == 0 { "a" } else { "b" }).join(" › ")
  })

  (allowed, count) = each((0, "1,023"), (1000, "23"))
  tab = open_with("{splits.join("")}budget {allowed} samples")
  expect verdict(tab)
    == "{count} routes are over the budget of {allowed.with_commas()} samples: {names[allowed + 1..].join(", ")}"
}

test "pointing at a route lights it in the diagram" {
  tab = open_with("split > aid: mute > leak: join")
  tab.hover(css(".routes tbody tr:last-child"))
  expect tab.count(css(".lit")) == 4
  tab.hover(css("h1"))
  expect tab.count(css(".lit")) == 7
}

test "reaching a route with Tab lights it in the diagram" {
  tab = open_with("split > aid: mute > leak: join")
  tab.focus(role(:button, "Samples"))
  for (keys, wires) in [("tab", 5), ("tab", 4), ("shift+tab", 5), ("shift+tab", 7)] {
    tab.press(keys)
    expect tab.count(css(".lit")) == wires
  }
}

test "a route is lit through each split that it crosses" {
  tab = open_with("split > a: b: split > c: d: mute > join > join")
  tab.hover(css(".routes tbody tr:last-child"))
  expect tab.count(css(".lit")) == 8
}

test "a late route isn't mistaken for others because of a comma or an arrow in its name" {
  (name, others) = each(("low, high", "low: high:"), ("aid › low", "aid: split > low: join >"))
  tab = open_with("budget 0 ms > split > {others} {name}: delay 1 ms > join")
  expect verdict(tab) == "1 route is over the budget of 0 ms (0 samples): “{name}”"
}

test "the pages stay in reach when a shorter sketch still needs them" {
  tab = open_with("split > a: b: join\n".repeat(5))
  tab.type(css(".routes select"), "10")
  write(tab, "split > a: b: join\n".repeat(4))
  expect tab.is_visible("Next page")
}

test "paging reaches every route, at any size of page and as the sketch changes" {
  set_time_limit(120s)
  tab = open_with("split > a: b: join\n".repeat(7))
  for size in tab.texts(css(".routes option")) {
    tab.type(css(".routes select"), size)
    for count in [26, 25, 11, 10, 1, 51] {
      names: List<Text> = List.filled_by(count, i => "r{i}")
      write(tab, "split > {names.join(": ")}: join")
      var listed = List<Text>()
      while tab.is_visible("Previous page") and not tab.is_disabled("Previous page") {
        tab.click("Previous page")
      }

      loop {
        listed += tab.texts(css(".routes tbody tr > :first-child"))
        if not tab.is_visible("Next page") or tab.is_disabled("Next page") { break }
        tab.click("Next page")
      }

      expect listed == names
    }
  }
}
