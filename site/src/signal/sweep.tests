import ../notation/reading { sketch_of }
import ./ripple { delay_range }

pub fn sweep_of(stages: [Stage]) -> List<F64> {
  (least, most) = delay_range(stages)
  pitches(stages, 16_000, 50.0, most - least)
}

test "a sweep stops where a comb gets too fine, but a plain delay has no ripple" {
  expect sweep_of(sketch_of("split > a: delay 1000 ms > b: join").stages)
    .all(hertz => hertz < 400.0)
  expect sweep_of(sketch_of("delay 1000 ms").stages).last() == 8000.0
}
