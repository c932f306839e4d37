// The example in README.md, step by step.
import test_tabs { css, open_tab }
import server/scenarios { wait }
import ./account { join_by_form }
import ./main { play }

test "Ann and Bo make accounts and play three holes, as README.md shows" with scenarios, test_tabs {
  play(() => {
    (ann, bo) = (open_tab("/"), open_tab("/", browser: "private"))
    join_by_form(ann, "Ann")
    join_by_form(bo, "Bo")

    ann.click("New round")
    ann.type("Course", "Heath")
    ann.type("Holes, hardest first", "2 3 1")
    ann.click("Create round")
    ann.type("Ann's handicap", "0")
    for button in ["Add Ann", "Copy link"] { ann.click(button) }

    bo.visit("/join/{ann.copied()?.cut_last('/').1 else ""}")
    bo.type("Your handicap", "1")
    bo.click("Ask to play")
    wait(2s)
    for button in ["Add Bo", "Tee off"] { ann.click(button) }
    wait(2s)
    bo.click("Go to the round")

    for at, (anns, bos) in [(4, 4), (4, 4), (4, 5)] {
      if at > 0 {
        for tab in [ann, bo] { tab.click("Next hole") }
      }

      ann.click("Score {anns}")
      bo.click("Score {bos}")
      wait(2s)
      ann.click("Vouch for Bo")
      bo.click("Vouch for Ann")
      wait(2s)
    }

    for button in ["Finish round", "Finish"] { ann.click(button) }
    wait(2s)

    for tab in [ann, bo] {
      expect tab.texts(css(".news h2")) == ["Bo wins with 2 skins"] and tab.is_visible("Play again")
      expect tab.texts(css(".leaderboard :is(.name, small, .coin)"))
        == ["Bo", "Won hole 2", "2", "Ann", "Won hole 3", "1"]
      expect tab.texts(css(".coins .tied + small")) == ["1"]
    }
  })
}
