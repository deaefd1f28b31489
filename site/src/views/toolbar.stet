// The buttons along the top of the page.
import icons { Icon }
import ../pad

pub view Toolbar() {
  <div class="row toolbar">
    <button
      class="ghost icon"
      aria-label="Undo"
      data-tip="Undo"
      disabled={not pad.can_undo}
      on.click={pad.step(:undo)}
    >
      <Icon name={icons.undo_2}/>
    </button>
    <button
      class="ghost icon"
      aria-label="Redo"
      data-tip="Redo"
      disabled={not pad.can_redo}
      on.click={pad.step(:redo)}
    >
      <Icon name={icons.redo_2}/>
    </button>
  </div>
}
