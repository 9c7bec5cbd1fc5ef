# What the Computer Stores

A calculator for beginners that shows why a tenth plus two tenths isn't quite three tenths.

Type two decimals, pick an operation, and choose how many bits go to the scale and to the
precision, or start from one of the examples. The page then shows:

- the computer's answer under the true one, marked from its first wrong digit;
- a number line of the storable numbers nearby, with one arrow for the error that the inputs brought
  and one for the error that the operation added. It zooms out as far as every storable number;
- for each input and for the result, the doubling that gives its digits, the rounding decision, its
  bits and its stored value;
- the same calculation in five sizes, from a byte to a double.

The address holds the calculation, so it can be shared as a link.

It's written in Stet, whose pages are experimental, and it has only been tried in Chromium. It has
no server. These commands need Node 22.15 or later, and some tests need Chromium.

    stet run --watch    # serves it at http://127.0.0.1:8080
    stet test           # runs the tests
    stet prove          # proves the claims
    stet release        # writes site/dist, which has to be served at the top of its site

## The rules

1. **Stored values and errors are shown exactly,** however many digits that takes. Digits that repeat
   forever have a line over them, and if they take more than 24 places to repeat, the number is a
   fraction. Anything approximate says "about".
2. **Rounding picks the nearest storable number,** and a tie goes to the even one.
3. **Overflow, underflow to zero and division by zero are each named** when they happen.
4. **The two errors add up to the total.** The input error is the exact result of the stored numbers
   minus the true answer. The operation's error is the computer's answer minus that exact result.

Where the brief is silent, these were the choices.

- Numbers are stored as in IEEE 754, with subnormals, two zeros, infinities and NaN. The scale has
  2 to 11 bits. The precision has 1 to 52, which doesn't count the leading digit that isn't stored.
- Overflow starts half a gap past the largest number, and underflow at half of the smallest.
- Any divisor that's stored as zero is named as a division by zero, even in 0 ÷ 0.
- A typed number may have up to 1,100 digits, and an exponent from -999 to 999.

## What's proved

These hold for every number and every choice of bits, in any call that doesn't panic. The claims are
in site/src/rules.

- Unless a number overflows, no storable number is nearer to it than the one chosen, and if another
  is as near, the chosen one is even. Overflow and underflow happen at exactly the limits above, and
  rounding never changes a sign. (rounding.stet)
- An operation on two finite stored numbers, other than a division by zero, gives their exact result
  rounded in that way. A division by zero never gives a finite number. (operation.stet)
- The list of things to name has an overflow, an underflow or a division by zero just when one
  happened, and an answer is never infinite or NaN without one. (calculation.stet)
- When there's a true answer and the computer's is a finite rounded result, the two errors and the
  total are the differences that rule 4 gives, and they add up. (errors.stet)
- The sign and the groups of digits that are written for a number are worth exactly that number.
  Joining them with a point, a line or a slash is only tested. (notation.stet)

## What's only tested

- That the bits mean what IEEE 754 says. Halves and doubles are compared with the machine's own
  arithmetic, including infinities, NaN and the sign of zero.
- Reading what's typed, and the sizes that say "about".
- The doubling. It's worked out separately from the rounding, and generated tests check that the two
  reach the same digits and the same decision.
- The marked digits, the sentence under the answer, and the positions on the number line.
- Everything that's drawn, and that the page doesn't panic. Page tests read the figures back, and
  measure the arrows in Chromium.

## The code

site/src/rules has the arithmetic, with no vars or views. site/src/views has a file for each part of
the page, and site/src/app.stet puts them together.

The page uses Stet's look, widgets/tabs, extra/data_table and the buttons of extra/zoomable. It
leaves out `Zoomable` itself, which magnifies a fixed picture, since the number line spans hundreds of
powers of ten and has to be worked out again at each step.
