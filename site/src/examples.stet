// Sketches to start from.

const open_fit_source: Str = embed "examples/open_fit.txt"
const comb_source: Str = embed "examples/comb.txt"
const three_bands_source: Str = embed "examples/three_bands.txt"
const fast_path_source: Str = embed "examples/fast_path.txt"
const null_test_source: Str = embed "examples/null_test.txt"
const blank_source: Str = embed "examples/blank.txt"

pub table Example | title: Str                 | source: Str {
  open_fit        | "Two bands and a leak"     | open_fit_source
  comb            | "The simplest comb"        | comb_source
  three_bands     | "Three bands in step"      | three_bands_source
  fast_path       | "A fast path for the lows" | fast_path_source
  null_test       | "Canceling the leak"       | null_test_source
  blank           | "A blank sketch"           | blank_source
}
