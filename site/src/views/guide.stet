// The notation, on one sheet.
import extra/code_view
import widgets/dialog
import ../notation/words { Word }

const sample = """
  split
    aid: delay 4 ms > gain 6 dB
    leak: lowpass 1 kHz  # vent
  join
  """

const crossover_sample = """
  let edge 750 Hz
  split
    low: lowpass edge lr4
    high: highpass edge lr4
  join
  """

pub view Guide(on.close) {
  <dialog.Sheet side={:right} class="guide" aria-labelledby="guide" on.close={on.close()}>
    <div class="stack">
      <div class="row">
        <h2 id="guide">"The notation"</h2>
        <button class="end" on.click={on.close()}>"Close"</button>
      </div>
      <p>
        "Sound goes through the blocks in the order that they're written. Put each on its own line, or put “>” between them. A comment after a block is its caption, and indents are only for the eye."
      </p>
      <code_view.Code text={sample} language="yaml" title="An aid and a leak" line_numbers={false}/>
      <dl>
        for word in Word.all {
          <div><dt>{word.example}</dt><dd>{word.meaning}</dd></div>
        }
      </dl>
      <p>
        "A branch's name can't begin like a block, or a forgotten “>” would hide that block. So a name is refused if its first word is one of the words above and it has a digit, as in “delay 4 ms leak:”. It's also refused if its first word is split, join, invert or mute, and another word follows after a space, or if it begins with a filter and a named pitch and goes on, as in “lowpass edge leak:”. Capitals make no difference. In this check a comma or a semicolon counts as a space, so neither can replace “>”, and “invert, leak:” is refused."
      </p>
      <p>
        "A filter can't be tuned beyond half the sample rate. At exactly half, it treats all pitches alike, and gets a warning. The budget counts only the delay blocks. Filters hold sound back too, by a time that depends on the pitch, which the Group delay tab includes."
      </p>
      <h3>"Naming a pitch"</h3>
      <p>
        "A crossover has its pitch in two filters. Name it once with “let”, and write the name straight after each filter's word, in place of the pitch. Only filters take a name."
      </p>
      <code_view.Code
        text={crossover_sample}
        language="yaml"
        title="A crossover"
        line_numbers={false}
      />
      <p>
        "A pitch's name is one to 20 letters from a to z, in either case, and can't be a word or a unit of the notation. Each name has one “let”, which may stand anywhere, even below its uses, and adds no block. Its pitch is from 1 Hz to half the sample rate, as a filter's is."
      </p>
      <p>
        "Slide the pitch from its “let”, where the plot is of the output, or from any filter that uses it. Either way only the “let” is rewritten, and all of its filters follow."
      </p>
      <h3>"Checking a prescription"</h3>
      <p>
        "Write a target for each pitch, from 100 Hz to half the sample rate. There can be up to 32, and no two at one pitch. One tolerance, from 0.1 to 40 dB, applies to them all. These lines may stand anywhere, add no block, and are always about the output, leak included."
      </p>
      <p>
        "One pitch could fall in a notch or on a crest, so a target is judged by its band, from a sixth of an octave below to a sixth above, or to half the rate. The band's level is its mean power. The target is met if the level minus the target, rounded to 0.1 dB, is within the tolerance. A silent band is too weak."
      </p>
      <p>
        "A band that's too fine or too large to measure is “not judged”, which never counts as met. That takes some 2,000 ripples in the band, or an absurd gain."
      </p>
      <p>
        "On the Level plot, each target is a box, and its mark is the output's level in that band, wherever the cursor is. A target that isn't met has a dashed box. Choose a row of the table to move the dial to its pitch."
      </p>
    </div>
  </dialog.Sheet>
}
