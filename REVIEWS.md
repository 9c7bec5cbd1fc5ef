# Reviews

## 2027-01-08, at 63c16dd

I found no wrong figure, no lost input and no panic. There's one small bug, in what's drawn.

**What I tried,** all on the built page in Chromium:

- 5,600 generated calculations against a separate exact model, at widths from 320 to 1,280 pixels.
  They leaned toward ties, subnormals, both zeros, the edges of overflow and the fewest and most
  bits, with runs of up to 150 steps. I compared the answers, what's printed, the hidden error, the
  mark, the verdict, what's named, the errors, the bits, the chart, the list and the five sizes. For
  half of them I also compared the doubling, and the places of the line's pins and blue stretch.
- Odd text in the boxes and in the address, reloading, an example clicked twice, and Back and Forward
  after an example had replaced what was typed.
- Choosing steps by the chart, the slider and the keyboard. The chart never moved.
- The largest inputs. The slowest took 2.9 s, as README.md says.

### Bug

1. **A crowded second line can get the green gap marks.** No figure is wrong.
   - Input: 248 − 3.875, 128 times, with 4 bits of scale and 4 of precision, which is
     `/?a=248&op=subtract&b=3.875&times=128&scale=4&precision=4`.
   - Right: a plain band. README.md says that only the band of "Show all" has the marks, and that a
     second line that's too crowded for its ticks is plain.
   - Seen: the second line has eight green marks, and their caption. At 125 times it has the same 479
     numbers, and is plain.

### For the owner to decide

None of these breaks a rule, but each could trouble a student.

- **The list of steps can still be as tall as the one that the ticket mended,** since the computer's
  answers are written in full. As a double at 320 pixels, it's about 17,000 pixels tall for
  1e-300 × 1.1, 20 times, and 9,000 for 1 ÷ 3, 300 times.
- **A long true answer pushes the computer's far down.** For 1 ÷ 1.0001, 1,000 times, as a double at
  320 pixels, the computer's answer is 8,500 pixels from the top, with what's printed under it.
- **The second line is also missing when nothing overflows,** if the true answer is far past the
  largest number. README.md gives that limit only for a large overflow. In a byte, 0 + 1, 1,000 times,
  sticks at 16, and no line reaches its true answer of 1000.
- **A held arrow key builds up a backlog in a heavy run.** For 1 ÷ 1.0001, 1,000 times, as a double,
  90 presses sent to the step's slider in 3 s kept the page busy for 30 s. Dragging it keeps up.
- **A bad value in a link is replaced without a word.** `/?scale=11&precision=53` is a likely slip for
  a double. It gives 8 bits of precision, so 0.1 + 0.2 prints 0.301, while the address still says 53.
  The sliders do show the bits that were used.
