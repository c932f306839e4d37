// Where a round's skins are, and who has them.
import avatar { Avatar }
import icons { Icon }
import locale
import ../../share/scorecard { PlayedHole, Scorecard }
import ./words { names_text, skins_text }

pub view SkinsBanner(scorecard: Scorecard, is_finished: Bool) {
  <div class="banner">
    <div class="news" role="status">
      if not is_finished and scorecard.next_to_decide() is some(at) {
        <h2>"Hole {scorecard.holes[at].number} is worth {skins_text(scorecard.carried + 1)}"</h2>
        <p>{holdup_text(scorecard, at)}</p>
      } else {
        <h2>{winners_text(scorecard)}</h2>
        <p>{ending_text(scorecard)}</p>
      }
    </div>
    <dl class="purse">
      <div><dt class="won">"Won"</dt><dd>{scorecard.won()}</dd></div>
      <div><dt class="carried">"Carried"</dt><dd>{scorecard.carried}</dd></div>
      <div>
        <dt>
          if is_finished { "Unplayed" } else { "To play" }
        </dt>
        <dd>{scorecard.to_play}</dd>
      </div>
    </dl>
    <ol class="coins" aria-label="Each hole's skin">
      // A win takes all the skins before it, so those that have been won always come first.
      for at, hole in scorecard.holes { <Coin hole={hole} is_taken={at < scorecard.won()}/> }
    </ol>
  </div>
}

view Coin(hole: PlayedHole, is_taken: Bool) {
  <li>
    match hole.result {
      :won(winner, skins) => <span
        class="coin won"
        role="img"
        aria-label="{winner.name} won {skins}"
        data-tip="{winner.name} won {skins_text(skins)}"
      >
        {skins}
      </span>
      :tied => <span
        class="coin tied"
        class.taken={is_taken}
        role="img"
        aria-label="Tied"
        data-tip="Tied"
      >
        <Icon name={icons.arrow_right}/>
      </span>
      :undecided => <span class="coin" role="img" aria-label="Undecided"></span>
    }
    <small>{hole.number}</small>
  </li>
}

// It names golfers in the reader's own group, and other groups by number.
fn holdup_text(scorecard: Scorecard, at: Size) -> Text {
  if scorecard.cards.all(card => card.squares[at].mark is none) {
    return "Waiting for everyone's scores."
  }

  groups = scorecard.groups()
  near = if groups.is_empty() {
    scorecard.cards
  } else {
    groups.first_where(it => it.is_mine())?.cards else []
  }

  blank = near.filter(card => card.squares[at].mark is none)
  unapproved = near.filter(card => card.squares[at].voucher is none)
  behind = groups.filter(it => not it.is_mine() and not it.has_approved(at))
  var awaited = List<Text>()
  if not blank.is_empty() {
    awaited.push("a score from {names_text(blank)}")
  } else if not unapproved.is_empty() {
    awaited.push("a partner to vouch for {names_text(unapproved)}")
  }

  if not behind.is_empty() {
    noun = if behind.size == 1 { "group" } else { "groups" }
    awaited.push("{noun} {locale.list(behind.map(it => "{it.number}"))}")
  }

  "Waiting for {awaited.join(", and for ")}."
}

fn winners_text(scorecard: Scorecard) -> Text {
  leaders = scorecard.leaders()
  match leaders {
    [] => "Nobody won a skin"
    [winner] => "{winner.name} wins with {skins_text(winner.skins)}"
    [first, ..] => "{names_text(leaders)} tie with {skins_text(first.skins)} each"
  }
}

fn ending_text(scorecard: Scorecard) -> Text {
  if scorecard.to_play > 0 {
    return "The round ended early, and its undecided skins go to nobody."
  }

  if scorecard.carried > 0 {
    return "The last hole was tied, so what it carried goes to nobody."
  }

  "Every hole is decided."
}

pub view Leaderboard(scorecard: Scorecard) {
  <div class="card stack">
    <h2>"Leaderboard"</h2>
    <ol class="list leaderboard">
      for card in scorecard.cards.sorted_by(it => -it.skins) {
        wins = card.squares.filter(square => square.skins > 0).map(square => "{square.hole}")
        <li>
          <Avatar name={card.name}/>
          <div>
            <span class="name">{card.name}</span>
            <small>
              match wins.size {
                0 => "No holes won"
                1 => "Won hole {wins[0]}"
                else => "Won holes {wins.join(", ")}"
              }
            </small>
          </div>
          <b class="coin" class.won={card.skins > 0} role="img" aria-label={skins_text(card.skins)}>
            {card.skins}
          </b>
        </li>
      }
    </ol>
  </div>
}
