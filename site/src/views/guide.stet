// The notation, on one sheet.
import extra/code_view
import widgets/dialog
import ../notation/words { Word }

const sample = """
  split
    aid: delay 4 ms > gain 6 dB
    leak: lowpass 1 kHz  # vent
  join
  """

pub view Guide(on.close) {
  <dialog.Sheet side={:right} class="guide" aria-labelledby="guide" on.close={on.close()}>
    <div class="stack">
      <div class="row">
        <h2 id="guide">"The notation"</h2>
        <button class="end" on.click={on.close()}>"Close"</button>
      </div>
      <p>
        "Sound goes through the blocks in the order that they're written. Put each on its own line, or put “>” between them. A comment after a block is its caption, and indents are only for the eye."
      </p>
      <code_view.Code text={sample} language="yaml" title="An aid and a leak" line_numbers={false}/>
      <dl>
        for word in Word.all {
          <div><dt>{word.example}</dt><dd>{word.meaning}</dd></div>
        }
      </dl>
      <p>
        "A branch's name can't begin like a block, or a forgotten “>” would hide that block. So a name is refused if its first word is one of the words above and it has a digit, as in “delay 4 ms leak:”. It's also refused if its first word is split, join, invert or mute, and another word follows after a space. Capitals make no difference."
      </p>
      <p>
        "A filter can't be tuned beyond half the sample rate. The budget counts only the delay blocks. Filters hold sound back too, by a time that depends on the pitch, which the Group delay tab includes."
      </p>
    </div>
  </dialog.Sheet>
}
