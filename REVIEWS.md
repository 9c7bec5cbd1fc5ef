# Reviews

## 2027-01-08, at 63c16dd

I found no wrong figure, no lost input and no panic. There's one small bug, in what's drawn.

**What I tried,** all on the built page in Chromium:

- 5,600 generated calculations against a separate exact model, at widths from 320 to 1,280 pixels.
  They leaned toward ties, subnormals, both zeros, the edges of overflow and the fewest and most
  bits, with runs of up to 150 steps. I compared the answers, what's printed, the hidden error, the
  mark, the verdict, what's named, the errors, the bits, the chart, the list and the five sizes. For
  half of them I also compared the doubling, and the places of the line's pins and blue stretch.
- Odd text in the boxes and in the address, reloading, an example clicked twice, and Back and Forward
  after an example had replaced what was typed.
- Choosing steps by the chart, the slider and the keyboard. The chart never moved.
- The largest inputs. The slowest took 2.9 s, as README.md says.

### Bug

1. **A crowded second line can get the green gap marks.** No figure is wrong.
   - Input: 248 − 3.875, 128 times, with 4 bits of scale and 4 of precision, which is
     `/?a=248&op=subtract&b=3.875&times=128&scale=4&precision=4`.
   - Right: a plain band. README.md says that only the band of "Show all" has the marks, and that a
     second line that's too crowded for its ticks is plain.
   - Seen: the second line has eight green marks, and their caption. At 125 times it has the same 479
     numbers, and is plain.

### For the owner to decide

None of these breaks a rule, but each could trouble a student.

- **The list of steps can still be as tall as the one that the ticket mended,** since the computer's
  answers are written in full. As a double at 320 pixels, it's about 17,000 pixels tall for
  1e-300 × 1.1, 20 times, and 9,000 for 1 ÷ 3, 300 times.
- **A long true answer pushes the computer's far down.** For 1 ÷ 1.0001, 1,000 times, as a double at
  320 pixels, the computer's answer is 8,500 pixels from the top, with what's printed under it.
- **The second line is also missing when nothing overflows,** if the true answer is far past the
  largest number. README.md gives that limit only for a large overflow. In a byte, 0 + 1, 1,000 times,
  sticks at 16, and no line reaches its true answer of 1000.
- **A held arrow key builds up a backlog in a heavy run.** For 1 ÷ 1.0001, 1,000 times, as a double,
  90 presses sent to the step's slider in 3 s kept the page busy for 30 s. Dragging it keeps up.
- **A bad value in a link is replaced without a word.** `/?scale=11&precision=53` is a likely slip for
  a double. It gives 8 bits of precision, so 0.1 + 0.2 prints 0.301, while the address still says 53.
  The sliders do show the bits that were used.

## 2027-01-08, at 5d941c0

I looked where the review above didn't, and found one bug, on paper. I found no lost input and no
panic. The code hasn't changed since that review, so its bug and its points are still open.

**What I tried,** all on the built page in Chromium:

- Printing to PDF with backgrounds off, on Letter and A4: every example as it is, and at seven values
  of Times from 2 to 10. I searched each PDF for text drawn over text, and looked at several.
- About 10,000 random changes, in sessions that never reloaded, at 320 to 1,000 pixels: the boxes,
  bits, steps, examples, zoom, tabs, Back and Forward. After most of them I checked the line's ticks,
  pins, blue stretch and table at the current zoom, and the open tab's candidates and bits, against a
  separate exact model. After every sixth I compared the page with a fresh load of its address.
- Real keys, mouse and touch: quick presses and clicks, changing Times or the example while a heavy
  run is busy, dragging a slider away and back, editing in the middle of a number, and undo.
- Exponents and steps at the limits of 64 bits, and high-contrast colors.

Two mismatches weren't bugs. The address can lag by about half a second after many quick changes.
And the step's slider goes stale after a script's bare `input` event, but never did with real input.

### Bug

1. **On paper, the "True answer" row can be printed over the last row of the table of ticks.**
   - Input: click "The same in Python", set Times to 2, and print on A4 with the default margins.
     That's `/?a=0.1&op=add&b=0.2&times=2&scale=11&precision=52`.
   - Right: the rows under the line start below the table, as they do on the screen. Stored values
     are to be shown exactly, and rules 10 and 16 mean the page to be printed.
   - Seen: on page 3, "True answer", its note and its 0.5 are on top of tick D's exact value, and
     neither number can be read in full.
   - It happens on Letter too, as for `/?times=2`, where the heading runs into the letter D and a
     line strikes through the true answer. Text overlapped in 13 of the 154 PDFs with Times over 1,
     always with 2 or 3, and in none of the examples as they are. Other fonts may move the page
     breaks, and so change which inputs show it.

### For the owner to decide

- **On paper with backgrounds off, the chosen operation and size are the palest of their buttons,**
  so they look like the ones that are switched off. A page break can also cut a row of doublings in
  two, leaving "0.6 × 2" on one page and "= 1.2" on the next, as for `/?times=2` on Letter.
- **`/index.html` says "There's nothing at this address",** with a link to the calculator. That
  matters on a host whose links name the file.
- **At 320 pixels the third tab can be cut short,** as "Differe" for a subtraction. The tabs do scroll.
- **The top of the chart's axis can be a hair under the highest error,** without saying "about".
  README.md names this as only tested, and it takes a contrived input. For
  `/?a=0.100000000000000000000000000001&op=subtract&b=1e-30&times=5` it says +0.00009765625, which is
  step 1's error, while step 5's is +0.000097656250000000000000000004.
