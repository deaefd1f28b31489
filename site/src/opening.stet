// Opening an example or a link, and making a link.
import browser
import router
import widgets/dialog
import widgets/toasts
import ./examples { Example }
import ./links { fragment_for, read_fragment }
import ./pad

live has_own_work = not pad.text.is_blank() and Example.all.all(it => it.source != pad.text)

pub action open_sketch(text: Text) {
  skip if running

  if text == pad.text { return }
  if @has_own_work {
    detail = "This browser keeps one sketch for all its tabs. Undo can bring yours back in any tab that shows it now, until that tab is closed or reloaded. A copied link keeps it for good."
    if not await dialog.confirm("Replace your sketch?", detail: detail, accept: "Replace") {
      return
    }
  }

  pad.replace_text(text)
}

task open_links {
  restart on router.fragment()

  match read_fragment(router.fragment()) {
    // The field has no carriage returns, and its offsets have to match ours.
    :sketch(text) => open_sketch(text.replace("\r", ""))
    :damaged => toasts.show("That link is damaged, so its sketch can't be opened.", kind: :error)
    :unrelated => return
  }

  // Otherwise a reload would offer the link again, over any changes that have been made since.
  router.replace("#")
}

pub action copy_link() {
  skip if running

  link: Text = "{window.origin}{router.url.cut('#').0}#{fragment_for(pad.text)}"
  if await Clipboard.write(link) {
    toasts.show("Copied a link that holds this sketch.", kind: :success)
  } else {
    toasts.show("This browser wouldn't copy the link.", kind: :error)
  }
}
