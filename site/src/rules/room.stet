// Decides whether a number is too long for the place where it's shown.

// A number's length is measured on its plain text, which has any repeating digits in brackets.
// The three ways agree unless it repeats or is negative: −0.1(6) is 5, 7 and 9 long.
type Counting =
  // What's drawn, where repeating digits have a line over them in place of the brackets.
  | seen
  // The brackets add two.
  | with_brackets
  // The brackets add two, and a minus sign counts as three.
  | bytes

pub table Room | longest: Int | counting: Counting {
  // If either answer at the top is longer, they're set in smaller type.
  headline     | 26           | :bytes
  // A longer true answer is rounded in the list of steps.
  step_list    | 30           | :seen
  // A longer number may wrap in the tables of sizes and of ticks. An error's plus sign counts.
  table_cell   | 16           | :seen
  // A longer error gives way to its rough size. Unlike in a table, its plus sign doesn't count.
  chart_axis   | 16           | :with_brackets
  // If any tick's value is longer, the ticks have only their letters.
  under_tick   | 14           | :seen
  // A longer gap or mark is shortened in the number line's caption. A mark's ± doesn't count.
  line_caption | 16           | :seen
  // In a sentence, a longer number needs its rough size.
  sentence     | 11           | :seen
}

pub fn Room.fits(self, number: Str) -> Bool { length(number, @counting) <= @longest }

fn length(number: Str, counting: Counting) -> Int {
  match counting {
    :seen => number.char_count() - if number.ends_with(")") { "()".size } else { 0 }
    :with_brackets => number.char_count()
    :bytes => number.size
  }
}
