# What the Computer Stores

This page is a calculator for beginners that shows why a tenth plus two tenths isn't quite three
tenths. You type two decimals, pick an operation and how many times to do it, and choose how many
bits go to the scale and to the precision. For each input and for the result, the page shows the
doubling that gives its digits, the rounding decision, its bits and its stored value. A number line
shows exactly how much error the rounding causes, and a table has the same calculation in five
sizes, from a byte to a double.

The rounding and the errors are [proved](#whats-proved) right for every number and every choice of
bits. What the page draws from them is [only tested](#whats-only-tested).

## Running it

The page has no server. It's written in Stet, whose pages are experimental, and it has only been
tried in Chromium. You need Node 22.15 or later. From the top of the project, run:

    stet run --watch

Then open <http://127.0.0.1:8080/?a=0.1&op=add&b=0.2&scale=4&precision=8>. That address asks for
0.1 + 0.2, with 4 bits of scale and 8 of precision. The top of the page gives three answers:

    The true answer     0.3
    The computer's      0.30078125
    A program prints    0.301

The digits 78125 are marked, because that's where the error starts. The rows under the number line
say where it came from:

    True answer          0.3
    Input error         +0.00029296875
    Exact sum            0.10009765625 + 0.2001953125 = 0.30029296875
    Operation's error   +0.00048828125
    Computer's answer    0.30078125
    Total error         +0.00078125

Neither 0.1 nor 0.2 fits in these bits, and rounding them causes the input error. Their sum doesn't
fit either, and rounding it causes the operation's error. Click "Double" to use Python's bits, and a
program prints 0.30000000000000004. The links at the top of the page have more examples.

These are the other commands that you'll need:

    stet test --scripts # runs the tests, some of which need Chromium
    stet prove          # proves the claims
    stet release        # writes site/dist, which has to be served at the top of its site

## The rules

SPEC.md is the owner's brief. These rules include the choices that were made where it's silent.

### Storing a number

1. **Numbers are stored as in IEEE 754,** with subnormals, two zeros, infinities and NaN. The scale
   has 2 to 11 bits. The precision has 1 to 52, which doesn't count the leading digit that isn't
   stored. A typed number may have up to 1,100 digits, and an exponent from -999 to 999.
2. **Rounding picks the nearest storable number,** and a tie goes to the even one. Overflow starts
   half a gap past the largest number, and underflow at half of the smallest.

### Repeating the operation

3. **Times is a whole number from 1 to 1,000.** For × and ÷, Times multiplied by the digits in the
   second number is 5,000 at most. They're counted as the page would write it out, so 0.5 has two.
   Any other Times is refused, with the most allowed. It's read as the two numbers are, so 1e3 and
   10.0 will do, and so will 1,000 with its comma.
4. **Each step starts from exactly what the step before stored,** applies the operation to that and
   the stored second number, and rounds. Its answer never depends on how many steps follow. The true
   answer takes the same steps with the typed numbers, and is never rounded. Each of the five sizes
   makes its own run from the typed numbers.
5. **The results are all for the chosen step,** and the top of the page says which it is. Setting
   Times chooses the last step, but changing a number, the operation or the bits keeps the choice.
   Any step can be chosen by pointer or by keyboard, without the page jumping. To keep those
   controls still, the page leaves a gap under an answer that gets shorter, or scrolls by as much as
   the answer changes.
6. **When Times is over 1, a chart shows the total error at every step** that has a figure for it,
   and its caption says why any other has no point. The top of its axis gives the highest error
   whenever any is above zero, and the bottom gives the lowest whenever any is below. Up to ten
   steps are listed, with the chosen one among them. The chart and the list go on past the chosen
   step.

### The answer and its errors

7. **The two errors add up to the total, at every step.** The input error is the exact result of the
   stored numbers minus the true answer, so from step 2 on it includes what earlier steps left. The
   operation's error is the computer's answer minus that exact result.
8. **The mark starts at the decimal place of the total error's first nonzero digit,** and runs to
   the answer's end. An answer that ends before that place gets zeros out to it, with the last one
   marked, as in 100.[0], but only at the top of the page and in the list of steps. If that place is
   left of the answer's first digit, every digit is marked, though a minus sign never is. An exactly
   right answer has no mark, and nor has an infinity, a NaN or an answer with no true one to
   compare.
9. **Every verdict names the computer's answer as what it judges.** It says that everything fits
   only if no input, and no step so far, was rounded. Otherwise an exactly right answer says that
   there was rounding on the way.
10. **Overflow, underflow to zero, division by zero and NaN are each named when they happen,** so an
    infinity or a NaN never appears without its cause. Any divisor that's stored as zero is named as
    a division by zero, even in 0 ÷ 0. When Times is over 1, a step's event is named once, with the
    first step at which it happened, at that step and every later one. So is the first *stuck* step,
    whose exact result differs from the number that it started from but rounds back to it. An
    overflow after the chosen step is named by the chart's caption, so that the list's ∞ has its
    cause, and not at the top of the page.

### What a program prints

11. **"A program prints" gives the decimal with the fewest significant digits that these bits would
    store as the computer's answer.** If several are that short it's the nearest to the answer, and
    if two are as near, the one whose last digit is even. So a finite number that's printed, typed
    back with the same bits, is stored as exactly that answer, and no decimal with fewer digits
    is. Each of the five sizes has its own.
12. **What's printed has no zeros at the end after a point,** and a whole number has no point. If
    its size is 10¹⁶ or more, or under 0.0001, it has one digit before any point, and an exponent,
    as in 6.02e23 or 1.5e-7. That goes by the printed decimal, so a float's 0.0001, which is stored
    as a little less, prints as 0.0001. Zeros, infinities and NaN are written 0, −0, ∞, −∞ and NaN.
13. **One sentence at the top says that printing hides the error,** just when what's printed equals
    the true answer and the computer's answer doesn't. Another says that only the printing differs,
    and why, just when the computer's answer is exactly right and what's printed has another value.

### The number line

14. **The line shows the storable numbers near the answer,** with an arrow for each of the two
    errors, and zooms out as far as every storable number. A tie is named beside it, just when the
    exact result is halfway between two finite storable numbers.
15. **An input error that doesn't fit gets a second line, unless the true answer is far past the
    largest number.** Then only the rows under the line give it, even if nothing overflows. That's
    so for 200 × 3.3, which overflows, and for 0 + 1, 1,000 times, in a byte, which sticks at 16.
16. **A line with too many ticks to draw is a band.** If it runs from −∞ to ∞, as "Show all" does
    and a second line may, green marks show where the gap between neighbors doubles. They're at the
    four such places farthest from zero on each side, or at all if there are fewer, and the caption
    gives the smallest and the largest gap. Any other band is plain.

### Writing a number

17. **Stored values and errors are shown exactly,** however many digits that takes. Digits that
    repeat forever have a line over them, and if they take more than 24 places to repeat, the number
    is a fraction. In the rows under the line, a fraction is followed by its "about" size. Anything
    approximate says "about", except what a program prints.
18. **A number's length decides how it's shown in these places.** The characters that count are
    those that are seen: the digits, and any minus sign, point or slash. A line over repeating
    digits adds none, and nor does a hint in brackets after the number.
    - In the list of steps alone, a true answer of more than 30 characters says "about", and is
      rounded to 20 significant digits. It keeps all 20, even zeros at the end, and a tie goes to
      the even digit. It has a power of ten, as in 4.44 × 10⁻¹⁷, where that's shorter with its
      spaces counted. The top of the page has the chosen step's whole true answer.
    - In the table of sizes and the table of ticks, a decimal of 16 characters or fewer stays on one
      line, and so does whatever a program prints. An error's plus sign counts here. Longer numbers
      wrap, with all their digits.
    - In the band's caption, a number of more than 16 characters is shortened. A gap becomes its
      "about" size, and a mark's place becomes a power of 2.
    - On the chart's axis, an error of more than 16 characters becomes its "about" size. Here a line
      over repeating digits counts as two, and a plus sign doesn't count.

### Links

19. **The address holds the calculation,** so it can be shared as a link. An address without Times
    means 1. It leaves the step out until one is chosen, and a step that's left out or isn't in the
    run means the last. If a setting is given twice, the first counts.
20. **A link never gives another calculation without saying so.** If its scale, precision or
    operation isn't allowed, the usual one is used, and a notice above the answer names the setting,
    what's allowed and what's used. Bits are plain digits and an operation is in small letters, so
    5.0, Divide and an empty value each get the notice. A setting that's left out gets none, and
    Times and the step follow rules 3 and 19. The notice goes for good once the calculation is
    changed, but choosing a step, a tab or a zoom leaves it up.

### Small screens and paper

21. **The page fits from 320 pixels up.** Every label on the line stays inside its figure, and boxes
    that are side by side are level. The chart, the list, the step's controls and what a program
    prints all fit, the two tables keep to rule 18, and nothing scrolls sideways.
22. **The page prints with backgrounds off.** The paper keeps the line's ticks, arrows and blue
    stretch, and the chart and the list. On A4 and on Letter, no text is printed over other text, no
    part of the page runs into another, and a doubling that fits on a page stays whole.

## How fast it is

The slowest run takes about 3 seconds, in Chromium on the machine that this was written on. It's a
double's 1,000 products or quotients, from a first number with 1,100 digits and an exponent of -999.
Choosing another step of such a run takes up to a second. "Ten tenths" shows in 0.1 s, and "Stuck"
in 0.3 s. test/speed.mjs prints the time that each of these runs takes to show.

## What's proved

These hold for every number and every choice of bits, unless the page panics, which means that it
stops with an internal error. The claims are in site/src/rules, and they cover the arithmetic alone.
That the page gives it the right numbers, bits and step, and shows each result in the right place,
is only tested.

- **Reading.** Once the spaces around it are dropped and "−" is read as "-", every decimal within
  the limits of rule 1 is read at exactly its value, and anything else is refused. Which advice a
  refusal gives is only tested. (typed.stet)
- **Rounding.** Unless a number overflows, no storable number is nearer to it than the one chosen,
  and if another is as near, the chosen one is even. Overflow and underflow happen at exactly the
  limits of rule 2. Rounding never changes a sign, even that of an overflow or of a typed zero.
  (rounding.stet, run.stet)
- **The decision.** A number lies between its two neighbors or on one of them, unless it's beyond
  the largest scale, and nothing storable lies between the two. It's rightly judged to be before, at
  or past halfway, and that decides which neighbor is stored. (rounding.stet)
- **The doubling.** It's worked out for every number but zero and those beyond the largest scale.
  Each doubling or halving follows from the one before, and any that are left out are counted. The
  digits and the scale are those of the neighbor nearer to zero, and what's left over is exactly how
  far the number lies toward the other. Two doublings that are called the same really are, but that
  a repeat is always noticed is only tested. (doubling.stet)
- **The bits.** A stored number's size is its binary digits times 2 to its exponent. Writing those
  digits out is only tested. (float.stet)
- **The operation.** On two finite stored numbers, other than in a division by zero, it gives their
  exact result, rounded as above. A division by zero gives NaN if what's divided is zero or NaN, and
  otherwise an infinity. Unless the result is NaN, a product or a quotient has the usual sign, and
  an infinity that's added or subtracted points the right way. An infinite input never gives a
  finite answer, except that a finite number divided by an infinity is zero. (operation.stet)
- **The run.** Each step is that operation on exactly what the step before stored and the stored
  second number, and its outcome is the same however many steps follow. Its true answer is what that
  many exact steps give from the typed numbers. After a stuck step, the answer never changes.
  (run.stet, operation.stet, calculation.stet)
- **Times.** A number is accepted just when it's a whole one from 1 to the limit of rule 3. Getting
  that number from the box's text is only tested. (times.stet)
- **The chosen step.** It's the one that was asked for if that's in the run, and otherwise the last.
  The list has ten steps in a row, or all if there are fewer, with that one among them. (run.stet)
- **What's named.** An overflow, an underflow, a division by zero or a NaN is named just when it has
  happened by the chosen step, and so is a stuck step when Times is over 1. Each is named once, for
  the number that it happened to, with its first step. If the chosen step's answer is infinite or
  NaN, an overflow or a division by zero is named. (naming.stet, run.stet)
- **The chart.** A step has a point just when there's a true answer and the computer's is finite.
  Its error is the computer's answer minus the true one. After an infinity or a NaN, no answer is
  finite. The axis has a top just when some step's error is above zero, and it's exactly the highest
  of them. The same goes for the bottom and the lowest. Where the points go, and shortening those
  two labels, are only tested. (chart.stet, quick_compare.stet, errors.stet, run.stet)
- **The errors.** At any step that has a true answer and a finite computer's answer, the two errors
  and the total are the differences that rule 7 gives, and they add up. At any other step, no number
  is given for the total. If the stored numbers have no exact result, none is given for the two
  errors either. (errors.stet)
- **The verdict.** An answer is judged exactly right just when it is. A wrong, finite one is judged
  as near as these bits can get just when the true answer would be stored as the same value. A right
  one is judged to fit just when neither input, and no step so far, was rounded. (verdict.stet,
  run.stet)
- **The mark.** A finite answer that has a true one to compare is marked just when the two differ,
  and no other answer is. The mark starts at the place of the total error's first nonzero digit, or
  covers every digit if that place is further left. With any added zeros, the sign and the digits
  are still exactly the stored value, and zeros only go as far as the first marked place.
  (mark.stet, magnitude.stet)
- **The tie.** A result is called a tie just when it's halfway between two finite neighbors, and the
  answer is then the even one of the two. (rounding.stet)
- **The ticks.** A number line with up to 255 storable numbers has one tick for each, in order, and
  no others. A longer one has just its first and last. The first line is never that long until it's
  zoomed out, and at any zoom it includes the exact result's finite neighbors, or the result itself
  if that's storable. A number is judged off the line just when it's past an end. A finite answer on
  the line has a lettered tick, with its own bits. (number_line.stet)
- **The gaps.** A line has the marks of rule 16 just when it runs from −∞ to ∞, as "Show all" does,
  and has more than 255 storable numbers. The marks are at the four places farthest from zero on
  each side where the gap doubles, or at all of them if there are fewer. The smallest and the
  largest gap are the true ones. (gaps.stet, number_line.stet)
- **The other sizes.** Each starts again from the numbers as they were typed, with their signs, the
  same operation and the same Times, and follows the same rules. (run.stet)
- **The written digits.** The sign and the groups of digits that are written for a number are worth
  exactly that number. Joining them with a point, a line or a slash is only tested. (notation.stet)
- **What a program prints.** For any finite answer, the printed text can be typed back, and with the
  same bits it's stored as exactly that answer, even −0. Unless the answer is zero, no decimal with
  fewer significant digits is stored as it, none with as many is nearer, and any other that's as
  near ends in an odd digit. It has at most 17 significant digits, and is written as rule 12 says.
  Writing ∞ and NaN is only tested. (shortest.stet, printing.stet)
- **The hidden error.** Printing is judged to hide the error just when the printed decimal equals
  the true answer and the computer's answer doesn't. Storing the true answer directly would then
  give the computer's answer. (printing.stet)
- **When only the printing differs.** That's judged to be so just when the computer's answer equals
  the true one and the printed decimal doesn't. The answer is then always judged exactly right, and
  printing is never also judged to hide an error. (printing.stet)

Two things are checked on every call, and not proved. The library's greatest common divisor has to
divide both parts of a fraction, or the fraction is left unreduced. And the digits of a typed or
stored number have to end, or the page panics as it finds the limit on Times or the mark.
(ratio.stet, times.stet, mark.stet)

## What's only tested

Besides what's named above, these things are tested and not proved.

- **IEEE 754.** Tests check that the bits and their special cases follow it, such as when infinities
  give NaN, and the sign of a sum that's exactly zero. They compare halves, doubles, whole runs of
  doubles and the digits that a double prints with the machine's own.
- **Writing a number.** Tests check when digits are written as ending, as repeating or as a
  fraction, the sizes that say "about", and all of rule 18.
- **The number line.** Tests check where things go on it, including the blue stretch that rounds to
  the computer's answer. They also check when there's a second line, and which other ticks get a
  letter.
- **Links.** All of rule 20 is only tested, by comparing generated links with what the controls then
  show. So is what the address holds.
- **Everything that's drawn, and that the page doesn't panic.** Page tests read back the figures and
  the words beside them, and check on generated calculations that the figures shown add up. In
  Chromium they measure the arrows, the band's marks, the chart's points and the line over repeating
  digits. At several widths they check rule 21, and that the step's slider stays still.
- **Colors.** test/colors.mjs checks that the line over repeating digits, the mark and the parts of
  the number line and the chart stand out, in light, dark and high-contrast colors.
- **Paper.** test/paper_shapes.mjs prints to a PDF with backgrounds off, and finds the line's ticks,
  arrows and blue stretch there, and the chart's points and lines. test/page_breaks.mjs reads where
  the text lands in 110 PDFs, with breaks all down the page, and checks that none overlaps and no
  doubling is cut.

## The code

- site/src/rules has the arithmetic, with no vars or views, and its longer lemmas are in
  site/src/rules/proofs. `stet prove` keeps the proofs that took a long search in proofs/found.
- In the same folder, room.stet has every limit on the length of a number that's shown, and says how
  each is counted. shorten.stet chooses what replaces a number that's too long.
- site/src/views has a file for each part of the page, and site/src/app.stet puts them together.
  site/src/address.stet finds the slips in a link, and mends them.
- Tests are beside what they test, and share rules/helpers.tests and views/page_helpers.tests. The
  scripts in test/ check the built page for what a page test can't see.

In the code, a *step* is always a step of the run, and a *rounding* is how one number was stored.

The page uses Stet's look, widgets/tabs, extra/data_table and the buttons of extra/zoomable. It
leaves out `Zoomable` itself, which magnifies a fixed picture, since the number line spans hundreds
of powers of ten and has to be worked out again at each step. It leaves out
extra/data_table/pagination too, whose page numbers would take many clicks to cross 1,000 steps, and
uses the browser's slider. Stet has no part for charts.
