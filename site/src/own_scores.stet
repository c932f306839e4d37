// What the reader scored before the round came back to setup. They can't leave while any is left.
import calls { Seen }
import ../../share/scorecard { Square }
import ../../src/scores
import ./words { mark_text }

pub view OwnScores(round_id: Text, squares: List<Square>) {
  if squares.all(square => square.mark is none) { return }
  <div class="card stack">
    <h2>"Your scores"</h2>
    <ul class="list wrapping own-scores">
      for square in squares {
        mark = square.mark else continue
        <li tabindex="-1">
          <div><span class="muted">"Hole {square.hole}: "</span><b>{mark_text(mark)}</b></div>
          <button
            class="ghost small"
            aria-label="Erase your score on hole {square.hole}"
            on.click={await erase(round_id, square)}
          >
            "Erase"
          </button>
        </li>
      }
    </ul>
    <small class="muted">
      "They're kept for when the round tees off again. To leave the round, erase them all first."
    </small>
  </div>
}

fn erase(round_id: Text, square: Square) {
  // allow(unchecked-edit): The score is the golfer's own, and can't change in setup.
  await Server.scores.enter(round_id, square.hole, Seen.of([square.mark]), none)
}
