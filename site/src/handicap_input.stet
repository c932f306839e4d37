// The field for typing a handicap, in any form.

// A form would read "+2" as the number 2, but a golfer who writes that gives two strokes.
pub view HandicapInput(...input) {
  var typed = ""

  <input
    inputmode="numeric"
    required
    form-problem={if @typed.has('+') { "There are no plus handicaps. Enter one from 0 to 54." }}
    on.input={@typed = value}
    ...
  />
}
