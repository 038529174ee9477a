// Why a diagram is refused.
part of timeline

// The line and the column count from 1, and the column is as it appears on a screen.
pub data ParseError { line: Int, column: Int, problem: ParseProblem }

pub type ParseProblem =
  | no_ruler
  | no_separator
  | stray_hash
  | not_one_column(Char)
  | bad_label(Text)
  | leading_zero(Text)
  | split_moment(Text, Text)  // A date, and the clock time that's one space after it.
  | bad_step(Text)
  | missing_step
  | uneven_step
  | off_scale(Text?)  // The time that the scale gives the label's column, if its type has one.
  | not_later(Text?)  // After a break, the time of the last column before it, if that has one.
  | stray_break
  | misaligned
  | missing_name
  | repeated_name(Text)
  | unknown_letter(Char)
  | no_time
  | misplaced(Char)
  | missing_letter
  | second_letter
  | unfinished_interval
  | unfinished_hold

ParseError is Shown {
  fn text(self) -> Text { "line {@line}, column {@column}: {@problem}" }
}

ParseProblem is Shown {
  fn text(self) -> Text {
    match self {
      :no_ruler => "a diagram has to begin with a ruler, such as `5 | 0   20`"
      :no_separator => "this line needs a `|` or a `=` after its name"
      :stray_hash => "a comment's `#` needs a space on each side, and `#` has no other meaning"
      :not_one_column(char) => "U+{Int(char).hex(4).upper_ascii()} isn't one column wide"
      :bad_label(label) => "can't read `{label}` as an exact time"
      :leading_zero(label) => "`{label}` has a leading zero. A label is one number, for one column"
      :split_moment(date, clock) =>
        "join this time to the date before it with a `T`, as in `{date}T{clock}`"
      :bad_step(step) => "can't read `{step}` as an exact step that's more than zero"
      :missing_step => "the ruler needs a step before its `|`, or two labels with no break between"
      :uneven_step => "the time since the last label doesn't divide evenly among the columns"
      :off_scale(some(expected)) => "this label contradicts the scale, which puts {expected} here"
      :off_scale(none) => "this label contradicts the scale, which has run out of times by here"
      :not_later(none) => "this label has to be later than every column to its left"
      :not_later(some(reached)) =>
        "this label has to be later than every column to its left, and those reach {reached}"
      :stray_break => "a break has to be between two labels"
      :misaligned => "this has to be directly below the ruler's `|`"
      :missing_name => "the first lane needs a name"
      :repeated_name(name) => "`{name}` is already a lane. To continue a lane, leave its name out"
      :unknown_letter(letter) => "`{letter}` isn't in the legend"
      :no_time => "this column has no time, since it's in a break or off the ruler"
      :misplaced('=') => "`=` has to follow a letter, in a row that has `=` after its name"
      :misplaced(char) => "`{char}` has no meaning here"
      :missing_letter => "this interval needs a letter, inside it or in the margin as in `room [a]`"
      :second_letter => "an interval has one letter. Put an event that's during it on another row"
      :unfinished_interval => "this interval has to end with `]` or `)`, or run on with `>`"
      :unfinished_hold => "a held value has to end with `-`, or run on with `>`"
    }
  }
}
