// The buttons along the top of the page.
import icons { Icon }
import widgets/menus
import ../examples { Example }
import ../opening
import ../pad
import ./guide { Guide }

pub view Toolbar() {
  var shows_guide = false

  <div class="row toolbar">
    <button
      class="ghost icon"
      aria-label="Undo"
      data-tip="Undo"
      disabled={not pad.can_undo}
      on.click={pad.step(:undo)}
    >
      <Icon name={icons.undo_2}/>
    </button>
    <button
      class="ghost icon"
      aria-label="Redo"
      data-tip="Redo"
      disabled={not pad.can_redo}
      on.click={pad.step(:redo)}
    >
      <Icon name={icons.redo_2}/>
    </button>
    <menus.Menu class="ghost">
      view label() {
        <Icon name={icons.folder_open} class="wide-only"/>"Examples"
      }
      for example in Example.all {
        <menus.MenuItem on.click={opening.open_sketch(example.source)}>
          {example.title}
        </menus.MenuItem>
      }
    </menus.Menu>
    <button class="ghost" on.click={@shows_guide = true}>
      <Icon name={icons.book_open} class="wide-only"/>"Guide"
    </button>
    <button class="ghost" on.click={opening.copy_link()}>
      <Icon name={icons.link} class="wide-only"/>"Copy link"
    </button>
  </div>
  if @shows_guide { <Guide on.close={@shows_guide = false}/> }
}
