// Opening an example or a link, and making a link. A link holds the whole sketch after its "#".
import browser
import codec
import router
import widgets/dialog
import widgets/toasts
import ./examples { Example }
import ./pad

live has_own_work = not pad.text.is_blank() and Example.all.all(it => it.source != pad.text)

pub action open_sketch(text: Text) {
  skip if running

  if text == pad.text { return }
  if @has_own_work {
    detail = "This browser keeps one sketch. Undo can bring yours back until you leave this tab or edit in another. A copied link keeps it for good."
    if not await dialog.confirm("Replace your sketch?", detail: detail, accept: "Replace") {
      return
    }
  }

  pad.replace_text(text)
}

task open_links {
  restart on router.fragment()

  fragment = router.fragment()
  packed = fragment.strip_prefix("sketch=") else return
  if codec.from_base64(packed) is some(bytes) and bytes.utf8() is some(text) {
    // The field has no carriage returns, and its offsets have to match ours.
    open_sketch(text.replace("\r", ""))
  } else {
    toasts.show("That link is damaged, so its sketch can't be opened.", kind: :error)
  }

  // Otherwise a reload would offer the link again, over any changes that have been made since.
  router.replace("#")
}

pub action copy_link() {
  skip if running

  link: Text = "{window.origin}{router.url.cut('#').0}#sketch={codec.base64_url(pad.text)}"
  if await Clipboard.write(link) {
    toasts.show("Copied a link that holds this sketch.", kind: :success)
  } else {
    toasts.show("This browser wouldn't copy the link.", kind: :error)
  }
}
