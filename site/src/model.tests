// Writes sketches at random, and compares the program with a plain model of the brief. The program
// follows one tone through a tree. The model has no tree: it keeps a list of the routes so far as
// it writes, and what a point hears is their sum.
import math { tau }
import random { Rng }
import unicode
import ./drawing/probe { traces_at }
import ./notation/cursor { command_at, output_of, point_at }
import ./notation/phrases { phrases }
import ./notation/reading { needs_gain, problems, sketch_of }
import ./notation/sketch { read_sketch }
import ./notation/sliders { slid }
import ./signal/chain { Effect, Stage }
import ./signal/filter { Shape }
import ./signal/ripple { delay_range }
import ./signal/routes { count_routes, find_routes }
import ./signal/textbook { Complex, cookbook, from_poles, turn }

type Way { names: List<Text> = [], samples: Int = 0, gain: Complex = Complex { re: 1.0 } }

fn Way.summary(self) -> Text {
  "{if @names.is_empty() { "direct" } else { @names.join(" › ") }} {@samples}"
}

// The routes that reach the end of a phrase. A join also has those of each of its branches.
type Stop { start: Size, cursor: Size, ways: List<Way>, branches: List<List<Way>> }

// Filters may use each of the `pitches`, by the name that has the same index.
type Draft {
  rng: Rng,
  rate: Int,
  hertz: F64,
  pitches: List<Int> = [],
  text: Text = "",
  stops: List<Stop> = [],
}

const pitch_names = ["edge", "Canal", "e"]

// Returns the routes that reach the output too.
fn drafted(seed: u32) -> (Draft, List<Way>) {
  var rng = random.new(seed)
  rate = [8000, 11_025, 20_000, 44_100, 192_000][rng.below(5)]
  hertz = F64(rate) * (0.01 + 0.48 * rng.float())
  var draft = Draft { rng, rate, hertz }
  draft.pitches = pitch_names.map(_ => draft.choose_pitch())
  draft.name_pitch(0)
  first = draft.chain([Way {}], 3)
  draft.text.add("rate {rate}\n")
  draft.name_pitch(1)
  ways = draft.chain(first, 3)
  draft.name_pitch(2)
  (draft, ways)
}

fn Draft.choose_pitch(edit self) -> Int { @rate / 50 + @rng.below(@rate * 45 / 100) }

fn Draft.name_pitch(edit self, index: Int) {
  @text.add("let {pitch_names[index].upper_ascii()} {@pitches[index]}\n")
}

fn Draft.write(edit self, phrase: Str, ways: [Way], branches: [List<Way>] = []) {
  start = @text.size
  @text.add(phrase)
  @stops.push(Stop { start, cursor: @text.size, ways, branches })
  @text.add(["\n", "\n\t ", " > ", "->", " # é: mute > join\n"][@rng.below(5)])
}

fn Draft.chain(edit self, take entering: List<Way>, depth: Int) -> List<Way> {
  var ways = entering
  for _ in 0..@rng.below(4) {
    has_room = depth > 0 and ways.size <= 8 and @stops.size < 40
    ways = if has_room and @rng.chance(0.4) { @split(ways, depth - 1) } else { @block(ways) }
  }

  ways
}

fn Draft.split(edit self, entering: [Way], depth: Int) -> List<Way> {
  @write("split", entering)
  var branches = List<List<Way>>()
  for name in ["aid", "Low band", "耳", "join"][..=@rng.below(4)] {
    inside = entering.map(way => Way { ..way, names: way.names + [name] })
    @write("{name}:", inside)
    branches.push(@chain(inside, depth))
  }

  joined = branches.flat_map(ways => ways)
  @write("join", joined, branches: branches)
  joined
}

fn Draft.block(edit self, entering: [Way]) -> List<Way> {
  (phrase, gain, samples) = @choose_block()
  delayed = gain.times(turn(-tau * @hertz * F64(samples) / F64(@rate)))
  ways = entering.map(way => Way {
    ..way,
    samples: way.samples + samples,
    gain: way.gain.times(delayed),
  })

  @write(phrase, ways)
  ways
}

// A block's phrase, its gain and its delay.
fn Draft.choose_block(edit self) -> (Text, Complex, Int) {
  one = Complex { re: 1.0 }
  (amount, count) = (F64(@rng.below(49) - 24) / 4.0, @rng.below(400))
  index = @rng.below(2 * pitch_names.size)
  name = pitch_names.get(index)
  pitch = if name is none { @choose_pitch() } else { @pitches[index] }
  (tuned, tone) = (F64(pitch) / F64(@rate), @hertz / F64(@rate))
  match @rng.below(16) {
    0 => ("mute", one * 0.0, 0)
    1..=2 => ("invert", -one, 0)
    3..=4 => ("gain {amount}x", one * amount, 0)
    5..=6 => ("gain {amount} dB", one * 10.0.pow(amount / 20.0), 0)
    7..=8 => ("delay {count} samples", one, count)
    9..=11 => ("delay {F64(count) / 40.0} ms", one, (count * @rate + 20_000) / 40_000)
    12 => (
      "highpass {name else "{pitch}"} order {count % 8 + 1}",
      from_poles(:highpass, tuned, count % 8 + 1, tone),
      0,
    )
    else => {
      (shape, has_q) = (Shape.all[@rng.below(Shape.all.size)], @rng.chance(0.7))
      q = if has_q { F64(count + 10) / 100.0 } else { 0.5.sqrt() }
      typed_q: Text = if has_q { " q {q}" } else { "" }
      height: Text = if needs_gain(shape) { " {amount} dB" } else { "" }
      (
        "{shape.name} {name else "{F64(pitch) / 1000.0} kHz"}{typed_q}{height}",
        cookbook(shape, tuned, q, amount, tone),
        0,
      )
    }
  }
}

fn sum_of(ways: [Way]) -> Complex {
  var sum = Complex { re: 0.0 }
  for way in ways { sum += way.gain }
  sum
}

test "wherever the cursor is, it hears the sum of the routes that reach it" (seed: u32) {
  (draft, _) = drafted(seed)
  sketch = sketch_of(draft.text)
  for stop in draft.stops {
    traces = traces_at(sketch, point_at(sketch, draft.text, stop.cursor))
    feed = traces[0].feed(draft.hertz)
    shown = if stop.branches.is_empty() { traces[traces.size - 1..] } else { traces[..] }
    heard = shown.map(trace => trace.at(feed))
    expect heard.size == stop.branches.size + 1
    for i, ways in stop.branches + [stop.ways] {
      expect sum_of(ways).distance_to(heard[i]) <= 1e-8 * ways.sum(way => way.gain.length())
    }
  }

  expect point_at(sketch, draft.text, draft.text.size) == output_of(sketch)
}

test "the routes, their delays and the late ones are the model's" (
  seed: u32,
  pick: u8,
  is_tight: Bool,
) {
  (draft, ways) = drafted(seed)
  delays = ways.map(way => way.samples)
  budget = max(delays[Int(pick) % ways.size] - Int(is_tight), 0)
  sketch = sketch_of("{draft.text}budget {budget} samples")
  routes = find_routes(sketch.stages, sketch.rate, sketch.budget)
  for (found, wanted) in [
    (routes.all, ways),
    (routes.late, ways.filter(way => way.samples > budget)),
  ] {
    expect found.map(route => "{route.name()} {route.samples}").sorted()
      == wanted.map(way => way.summary()).sorted()
  }

  expect count_routes(sketch.stages) == ways.size
  (least, most) = delay_range(sketch.stages)
  expect least == delays.min() and most == delays.max()
}

test "branches that are plotted together have different colors" (seed: u32) {
  (draft, _) = drafted(seed)
  sketch = sketch_of(draft.text)
  for stop in draft.stops {
    traces = traces_at(sketch, point_at(sketch, draft.text, stop.cursor))
    tints = traces.filter(trace => trace.role == :branch).map(trace => trace.tint)
    expect Set.of(tints).size == tints.size
  }
}

// A random sketch, cut before each branch's name, without the separator that was there.
pub fn cut_before_branch_names(seed: u32) -> List<(Text, Text)> {
  (draft, _) = drafted(seed)
  var cuts = List<(Text, Text)>()
  for i, stop in draft.stops {
    if draft.text[stop.cursor - 1] != ':' { continue }
    cuts.push((draft.text[..draft.stops[i - 1].cursor], draft.text[stop.start..]))
  }

  cuts
}

// Every character of Unicode's category Zs.
const spaces = List
  .filled_by(0x10000, code => u32(code))
  .filter_map(code => Char.of(code))
  .filter(it => unicode.category(it).label == "Zs")

expect spaces.size == 17

// The same text with spaces of any kind, and some true minus signs. Also returns each character's
// offset in both texts.
fn as_pasted(text: Str, edit rng: Rng) -> (Text, List<(Size, Size)>) {
  var pasted = "", offsets = List<(Size, Size)>(), at = 0
  for character in text.chars {
    offsets.push((at, pasted.size))
    pasted.push_char(match character {
      ' ' => spaces[rng.below(spaces.size)]
      '-' if not text[at..].starts_with("->") and rng.chance(0.5) => '−'
      else => character
    })

    at += character.utf8_size()
  }

  (pasted, offsets)
}

// Some of these are mistakes, such as a space in a word or in place of a ">".
fn Draft.with_slips(edit self) -> Text {
  var text = @with_prescription().0 + " budget 3 ms \n \n"
  for _ in 0..@rng.below(3) {
    head = text.first_bytes(@rng.below(text.size))
    (part, slip) = [(" > ", " "), (":", " : "), ("\n", " \n  "), ("a", "a ")][@rng.below(4)]
    text = head + text[head.size..].replace_first(part, slip)
  }

  text
}

test "the kind of space or minus sign changes nothing that's read, refused or plotted" (seed: u32) {
  var draft = drafted(seed).0
  text = draft.with_slips()
  (pasted, offsets) = as_pasted(text, edit draft.rng)
  expect problems(pasted) == problems(text)
  :accepted(plain) = read_sketch(text) else return
  found = sketch_of(pasted)
  expect found.stages == plain.stages and found.prescription == plain.prescription
  expect found.rate == plain.rate and found.budget == plain.budget
  for _ in 0..20 {
    (cursor, moved) = offsets[draft.rng.below(offsets.size)]
    expect point_at(found, pasted, moved) == point_at(plain, text, cursor)
  }
}

// Puts a tolerance and some targets between the draft's phrases. Also returns where each stop is
// now.
fn Draft.with_prescription(edit self) -> (Text, List<Size>) {
  var text = "", cursors = List<Size>(), copied = 0, added = 0
  for stop in copy @stops {
    text.add(@text[copied..stop.start])
    while added <= 32 and @rng.chance(0.3) {
      text.add(if added == 0 { "tolerance 2 dB" } else { "target {4000 - 99 * added} 3 dB" })
      text.add([" > ", "\n"][@rng.below(2)])
      added += 1
    }

    text.add(@text[stop.start..stop.cursor])
    cursors.push(text.size)
    copied = stop.cursor
  }

  (text + @text[copied..], cursors)
}

test "wherever a prescription is written, it changes no point's signal and no route" (seed: u32) {
  var draft = drafted(seed).0
  (text, cursors) = draft.with_prescription()
  (plain, prescribed) = (sketch_of(draft.text), sketch_of(text))
  expect prescribed.stages == plain.stages and prescribed.rate == plain.rate
  for i, stop in draft.stops {
    expect point_at(prescribed, text, cursors[i]) == point_at(plain, draft.text, stop.cursor)
  }

  for phrase in phrases(text).filter(it => it.text.starts_with("t")) {
    expect point_at(prescribed, text, phrase.span.end) == output_of(plain)
  }
}

// Each block's effect, in the order that they're written.
fn effects_in(stages: [Stage]) -> List<Effect> {
  stages.flat_map(stage => match stage {
    :block(block) => [block.effect]
    :split(_, branches, _) => branches.flat_map(branch => effects_in(branch.chain))
  })
}

// The draft with no lets, and with these numbers typed in place of the names.
fn Draft.with_numbers(self, pitches: [Int]) -> Text {
  var lines: List<Text> = ["rate {@rate}"]
  for stop in @stops {
    words = @text[stop.start..stop.cursor].split(' ').list()
    lines.push(
      words
        .map(word => if pitch_names.find(word) is some(index) {
          Text("{pitches[index]} Hz")
        } else {
          Text(word)
        })
        .join(" ")
    )
  }

  lines.join("\n")
}

test "sliding a name from its let or any of its filters is like retyping each of them" (seed: u32) {
  (draft, _) = drafted(seed)
  expect effects_in(sketch_of(draft.text).stages)
    == effects_in(sketch_of(draft.with_numbers(draft.pitches)).stages)
  for phrase in phrases(draft.text) {
    name = phrase.text.split(' ').list().get(1) else continue
    index = pitch_names.find_where(it => it.equals_no_case_ascii(name)) else continue
    (text, cursor) = slid(draft.text, phrase.span.end, :size, 1250.0) else panic("it didn't slide")
    head: Text = "let {name.upper_ascii()}"
    expect text == draft.text.replace("{head} {draft.pitches[index]}\n", "{head} 1.25 kHz\n")

    var pitches = copy draft.pitches
    pitches[index] = 1250
    (before, after) = (sketch_of(draft.text), sketch_of(text))
    expect effects_in(after.stages) == effects_in(sketch_of(draft.with_numbers(pitches)).stages)
    expect point_at(after, text, cursor) == point_at(before, draft.text, phrase.span.end)
    expect command_at(text, cursor)?.naming.pitch_name() == name.lower_ascii()
  }
}

test "the drafts have wide joins, deep splits and many routes" {
  drafts = List.filled_by(50, seed => drafted(u32(seed)))
  expect drafts.count(((draft, _)) => draft.stops.any(stop => stop.branches.size == 4)) >= 10
  expect drafts.count(((draft, _)) => draft.text.split_text(" Canal").list().size > 2) >= 5
  expect drafts.count(((_, ways)) => ways.size > 8 and ways.any(way => way.names.size >= 3)) >= 10
}
