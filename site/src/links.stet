// A link holds the whole sketch in its fragment, which is what follows the "#".
import codec

pub type Link = sketch(Text) | damaged | unrelated

pub fn fragment_for(text: Str) -> Text { "sketch={codec.base64_url(text)}" }

pub fn read_fragment(fragment: Str) -> Link {
  packed = fragment.strip_prefix("sketch=") else return :unrelated
  :sketch(unpack(packed) else return :damaged)
}

fn unpack(packed: Str) -> Text? {
  bytes = try codec.from_base64(packed)
  try bytes.utf8()
}

pub proof fn a_whole_link_opens_its_text(text: Str) {
  claim read_fragment(fragment_for(text)) is :sketch(opened) and opened == text
}

pub proof fn a_cut_link_opens_nothing(text: Str, cut: Str) {
  require fragment_for(text).starts_with(cut) and cut.size < fragment_for(text).size
  claim read_fragment(cut) is not :sketch(_)
}
