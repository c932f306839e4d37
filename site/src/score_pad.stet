// Where a golfer enters their own score, with one tap.
import calls { Seen }
import widgets/dialog
import ../../share/score { Mark, max_strokes }
import ../../share/scorecard { Square }
import ../../src/scores

const usual_most = 10

pub view ScorePad(round_id: Text, par: Int, square: Square) {
  // The signal on a course is often poor, so a tap shows at once, and is saved in the background.
  live saving = Server.scores.enter.pending.filter(
    call => call.args.id == round_id and call.args.hole == square.hole
  )
  live shown = if @saving.last() is some(call) { call.args.mark } else { square.mark }

  var is_expanded = false
  live shows_all = @is_expanded or (@shown is some(:holed(strokes)) and strokes > usual_most)
  live most = if @shows_all { max_strokes } else { usual_most }

  action enter(mark: Mark?) {
    skip if running

    // A pick-up that's already there may be the organizer's, and entering it makes it the golfer's.
    if @saving.is_empty() and mark == square.mark and mark != :picked_up { return }
    var seen = @saving.map(call => call.args.mark)
    seen.push(square.mark)
    if @saving.is_empty() and mark != square.mark and square.voucher is some(voucher) {
      question = "Change your score on hole {square.hole}?"
      detail = "{voucher} has vouched for it. A new score needs vouching for again."
      if not await dialog.confirm(question, detail: detail, accept: "Change it") { return }
    }

    // allow(unchecked-edit): The score is the golfer's own, and a tap means to replace it.
    Server.scores.enter(round_id, square.hole, Seen.of(seen), mark)
  }

  <div class="pad" role="group" aria-label="Your score">
    <p>
      <b>
        if @saving.is_empty() { "Your score" } else { "Saving…" }
      </b>
      <span class="muted allowance">
        if square.deduction == 0 {
          "No handicap strokes here"
        } else {
          "We'll take off {square.deduction.with_noun("stroke", "strokes")}"
        }
      </span>
    </p>
    <div class="keys">
      for strokes in 1..=@most {
        <button
          aria-label="Score {strokes}"
          aria-pressed={@shown == :holed(strokes)}
          on.click={enter(:holed(strokes))}
        >
          <b>{strokes}</b>
          <small>
            {if strokes == 1 { "Ace" } else { nickname(strokes - par) }}
          </small>
        </button>
      }
    </div>
    <div class="row">
      <button class="small" aria-pressed={@shown == :picked_up} on.click={enter(:picked_up)}>
        "I picked up"
      </button>
      if not @shows_all {
        <button class="small" on.click={@is_expanded = true}>"Over {usual_most}"</button>
      }
      if @shown is not none {
        <button class="ghost small end" on.click={enter(none)}>"Erase"</button>
      }
    </div>
  </div>
}

table nickname(over_par: Int) -> Str {
  -2   => "Eagle"
  -1   => "Birdie"
  0    => "Par"
  1    => "Bogey"
  2    => "Double"
  else => ""
}
