// A link holds the whole sketch in its fragment, which is what follows the "#".
import codec
import crc

pub type Link = sketch(Text) | damaged | unrelated

// The size shows a cut, and the checksum shows a changed character. The key is far enough from the
// older "sketch=" that no such accident can turn this into an unchecked link.
pub fn fragment_for(text: Str) -> Text {
  checksum = codec.hex(crc.crc32(0, text).be_bytes())
  "checked-sketch={text.size}.{checksum}.{codec.base64_url(text)}"
}

pub fn read_fragment(fragment: Str) -> Link {
  // Older links have no check.
  if fragment.strip_prefix("sketch=") is some(packed) {
    return :sketch(unpack(packed) else return :damaged)
  }

  if fragment.cut_last('.').1 is some(packed)
      and unpack(packed) is some(text)
      and fragment_for(text) == fragment {
    return :sketch(text)
  }

  // Even if the damage is in the key, one end of the key is left.
  start = fragment.first_bytes("checked".size)
  has_key = "checked".starts_with(start) or fragment.contains("-sketch=")
  if has_key and not fragment.is_empty() { :damaged } else { :unrelated }
}

fn unpack(packed: Str) -> Text? {
  bytes = try codec.from_base64(packed)
  try bytes.utf8()
}

pub proof fn a_cut_link_opens_nothing(text: Str, cut: Str) {
  require fragment_for(text).starts_with(cut) and cut.size < fragment_for(text).size
  claim read_fragment(cut) is not :sketch(_)

  if read_fragment(cut) is :sketch(opened) {
    // It isn't an older link, so it passed the check.
    prove cut[0] == 'c'
    states_its_size(opened, fragment_for(text))
    states_its_size(text, fragment_for(text))

    // Texts of one size have links of one size, so nothing can have been cut off.
    prove opened.size == text.size
  }
}

proof fn states_its_size(text: Str, fragment: Str) {
  require fragment.starts_with(fragment_for(text))
  claim fragment["checked-sketch=".size..].cut('.').0.to_int() == text.size
}

pub proof fn a_whole_link_opens_its_text(text: Str) {
  claim read_fragment(fragment_for(text)) is :sketch(opened) and opened == text
}
