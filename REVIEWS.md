# Reviews

The bug below is fixed, and the owner has settled all nine questions. README.md gives the rules as they now stand.

## 2027-01-08, after named pitches

**No bug was found.** This was tried on the built site, in Chromium only:

- The ticket's refusals, the three-band example's levels at both pitches, and the six-band verdict at widths from 320 to 1,280.
- 120 random nested sketches with names, against a separate model of the cookbook's filters. The late routes, 486 readings of level and phase, 240 targets' levels and 215 slides of a named pitch all agreed.
- Odd names and numbers (`nan`, `e`, 20 letters, tabs, no-break spaces, emoji in comments), and pitches at and just past 1 Hz and half the rate.
- Dragging with a mouse and with a finger, from a `let` and from its filters, while the text changed length.
- Replacing a sketch from a link while another tab slid it, and undoing that in both. A reload straight after a slide, a frozen tab, and a return by Back all showed the latest text. Every cut of one link, and every dropped character, left the sketch alone.
- Listen with huge gains, which never passed a quarter of full scale.
- Pasting 399 filters on one name, 200 names, 1,024 routes with 32 targets, and 5,000 lines (refused). Each took under a second.

### For the owner to decide

Each of these was seen, and none breaks a rule as README.md gives it.

1. **Should a comma in place of ">" be caught after a named pitch?** In a split, with `let edge 1k`, `low: lowpass edge, high: highpass edge` is accepted. The lowpass is lost in a branch called "lowpass edge, high", and the output at 1 kHz is +1.8 dB, with no warning. With `1k` in place of `edge`, it's refused. A misspelled name, as in `low: lowpass egde high:`, loses its filter in the same way, and so does `a: invert, b:`.
2. **Is the very start of the text on a `let` that's written there?** In `let edge 1k / lowpass edge`, it plots the input and has no slider, though the ticket says that a `let` plots the output. README.md chooses this.
3. **Should a slider reach a number that's outside its usual range?** On `delay 40 ms`, one press of the left arrow writes `delay 14.875 ms`, and the slider can't go back. On `let a 10`, the right arrow writes 20.3 Hz.
4. **Should the list of notches say that it leaves some out?** `split > aid: delay 12 ms > leak: > join` lists "95 notches" from 125 Hz, without the first, at 41.7 Hz. README.md says so, but the page doesn't.

## 2027-01-08, a second look

This looked where the review above didn't, on the built site, in Chromium only. **One small bug was found.**

### Bug: a deep notch just under half the rate can be neither drawn nor listed

At the usual rate of 16 kHz, with the cursor at the end:

    split
      aid: highpass 7.9 kHz order 8 > delay 1 ms
      leak:
    join

- **The right answer** is one notch, at 7.95 kHz. The page's own dial reads the sum as +4.2 dB at 7900 Hz, −40.5 dB at 7947 Hz and +4.5 dB at 7980 Hz, and a separate model agrees. README.md calls a dip of 6 dB on both sides a notch, and none of its exceptions fits: this one has two sides and no neighbor, and the curve doesn't stop. SPEC.md asks for the notches that a leak makes with the delayed path.
- **The page** says "No notches in the plot", and the sum's curve never goes under −1.2 dB. There's no warning.

Two more inputs show it:
- `split > a: allpass 7.77 kHz order 8 > b: > join` has four nulls, and lists three. The dial reads −44.6 dB at 7811.2 Hz, where the curve is drawn above +3 dB. The slider stops at 7.77 kHz, so this needs no typed pitch.
- `split > a: allpass 7.95 kHz order 4 > b: invert > join` says "No notches in the plot". The dial reads "silent" at 7950 Hz, and +4.9 dB at 7980 Hz.

It was only seen with a filter of order 4 or more, tuned within 3% of half the rate, so few sketches will meet it.

### What else was tried

- 300 random nested sketches against a separate model. All 890 readings of level and group delay agreed. Of some 2,600 notches, one was lost to the bug. Five more differed only at the margin, being within 0.05 dB of the 6 dB limit, or having two bottoms of one depth.
- Some 1,000 sketches with a steep or narrow filter, most of them beside a leak. The bug was the only fault.
- Listen's samples for 60 random sketches, whose spectra had the model's shape to 0.01 dB. Stop worked after a mistake, a resize and ten quick presses.
- Sorting and paging 128 routes, and then shrinking the sketch. Odd and out-of-range pitches in the dial's field.
- Pasted Windows line ends, non-Latin names, typing through an input method, and numbers of 400 digits.
- 700 random edits, clicks, slides, undos and resizes, with no error on the page.
- A browser restart, which kept the text. With storage full or blocked, the page went on working, and said that it couldn't save.
- 360 steep filters with 32 targets and a fine comb, which took 4.5 s.

### For the owner to decide

Each of these was seen, and an owner could have wanted it. The four questions above are still open.

5. **Should a filter at exactly half the rate get a warning?** At the usual rate, `peak 8 kHz 12 dB q 2`, `highshelf 8 kHz 12 dB` and `notch 8 kHz` are accepted and do nothing, though the peak gives its +12 dB when it's tuned to 7.9 kHz. 8 kHz is a pitch on an audiogram. README.md gives the rule only for a lowpass and a highpass, and the page says nothing.
6. **Should the Group delay plot say when it cuts off a peak?** For `peak 2.7 kHz 12 dB q 8`, the axis ends at 1 ms, and the curve runs off the top. The dial gives the true 1.71 ms. The Guide sends people to this plot for the delay that the budget leaves out.
7. **Should a no-break space count as a space?** With one after `delay`, as pasted text may have, `budget 2 ms / split / aid: delay 4 ms leak: / join` is accepted. The delay is lost in a branch's name, and the page says "Every route is within the budget". With a plain space it's refused. README.md chooses this.
8. **Should an older link say that it isn't checked?** A `#sketch=` link to `budget 2 ms / gain 20 dB / delay 4 ms`, with its last line cut off, opens with no warning and is within its budget. README.md chooses this.
9. **Should Listen say when it has turned the sound down?** `gain 20 dB` and `gain 40 dB` play equally loud, at 11.7 dB above the input. Also, README.md's two extremes leave out a third, which is slight: a very narrow, low filter is weaker in the sound than in the plot. `peak 100 Hz 30 dB q 100` plays +28.3 dB, and `notch 50 Hz q 100` plays −35 dB in place of silence.
