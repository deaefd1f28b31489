# Reviews

## 2027-01-08, after named pitches

**No bug was found.** This was tried on the built site, in Chromium only:

- The ticket's refusals, the three-band example's levels at both pitches, and the six-band verdict at widths from 320 to 1,280.
- 120 random nested sketches with names, against a separate model of the cookbook's filters. The late routes, 486 readings of level and phase, 240 targets' levels and 215 slides of a named pitch all agreed.
- Odd names and numbers (`nan`, `e`, 20 letters, tabs, no-break spaces, emoji in comments), and pitches at and just past 1 Hz and half the rate.
- Dragging with a mouse and with a finger, from a `let` and from its filters, while the text changed length.
- Replacing a sketch from a link while another tab slid it, and undoing that in both. A reload straight after a slide, a frozen tab, and a return by Back all showed the latest text. Every cut of one link, and every dropped character, left the sketch alone.
- Listen with huge gains, which never passed a quarter of full scale.
- Pasting 399 filters on one name, 200 names, 1,024 routes with 32 targets, and 5,000 lines (refused). Each took under a second.

### For the owner to decide

Each of these was seen, and none breaks a rule as README.md gives it.

1. **Should a comma in place of ">" be caught after a named pitch?** In a split, with `let edge 1k`, `low: lowpass edge, high: highpass edge` is accepted. The lowpass is lost in a branch called "lowpass edge, high", and the output at 1 kHz is +1.8 dB, with no warning. With `1k` in place of `edge`, it's refused. A misspelled name, as in `low: lowpass egde high:`, loses its filter in the same way, and so does `a: invert, b:`.
2. **Is the very start of the text on a `let` that's written there?** In `let edge 1k / lowpass edge`, it plots the input and has no slider, though the ticket says that a `let` plots the output. README.md chooses this.
3. **Should a slider reach a number that's outside its usual range?** On `delay 40 ms`, one press of the left arrow writes `delay 14.875 ms`, and the slider can't go back. On `let a 10`, the right arrow writes 20.3 Hz.
4. **Should the list of notches say that it leaves some out?** `split > aid: delay 12 ms > leak: > join` lists "95 notches" from 125 Hz, without the first, at 41.7 Hz. README.md says so, but the page doesn't.
