# Reviews

## 2027-01-08, at 30a7210
One small bug. I found no wrong skins, leak, lost saved data or panic.

I read the server, the page and the claims, and ran the built server, through its calls and in Chromium at a phone's size. I tried:
- Latecomers with and without groups, a group that fills after it's picked, double presses, and one request sent three times at once while another races it for a group's last place.
- Visitors, outsiders and ordinary golfers calling the organizer's exports, and joining with an address that's taken or invited.
- Scores tapped with no signal, or as the round is finished or the golfer is marked as gone home, and scores that change under a partner's thumb.
- Dates from year 0 to 9999, far time zones, odd names and orders of holes, and course drafts on several screens.
- Fields of 144 and 260 golfers, a season of 1,000 rounds, and random presses on four people's screens.
- A restart after `kill -9`, which kept the round that I compared. A second server on the same data, and a data file cut short, were both refused.

### Bugs
1. **Your own vouch gets your next one refused, as though the scores had changed.** It's minor, since a second press works.
   - Input: in a round in play, Ann enters 4 on holes 1 and 2. Bo then opens the round, and presses Vouch beside her hole 1. "Waiting for your word" now shows "Hole 2: 4". Ten seconds later he presses its "Vouch for 1 score". Nobody else does anything.
   - Right answer: hole 2 is approved. Its score is the one that he was shown, and has never changed. NOTES.md says that these buttons offer exactly what you may vouch for.
   - It did: hole 2 stayed unapproved, and the page said "That wasn't saved, because this has changed since you opened it. Please check it and try again."
   - From the same start, "Vouch for 2 scores", then Undo on hole 1, then Vouch on hole 1 gets the same refusal.

### For the owner to decide
Each of these follows NOTES.md or README.md, but could hurt someone. I saw each happen. The first two bear on the first open question in NOTES.md.
1. **After a latecomer is let in, a hole that was won can be rewritten with no line of history.** Ann has won holes 1 and 2, and Flo is let in. Bo changes his hole 2 from 4 to 2, Flo vouches for it, and her own pick-ups are vouched for. Bo now has hole 2's skin. The history only says that Flo was let in, so nothing shows Bo's change.
2. **A latecomer can be let in after the last hole, and wipe out or take the whole result.** Ann has won all four skins. The organizer lets Gus in and finishes, and everyone has 0, in the season too. That needs nobody's vouch, and the round isn't marked in the lists, though its history has a line. Or the organizer lets themselves in off 54, and wins all four with 9s once one golfer vouches for those.
3. **An organizer with a second account can now forfeit a rival in play.** In a round of two, marking the rival as gone home is refused. Once the organizer lets the second account in it's accepted, and that account vouches for the pick-ups and for the organizer's scores. The organizer won every skin, and the history was empty, since no hole had been decided.
4. **A request to play can't be taken back, and never lapses.** Flo asks, gets no answer, and the round is finished. At any later time the organizer can reopen it, let her in and finish it, and it then counts in her season. A latecomer can't drop out in play either.
5. **A line of history can be made to blame someone else.** Ren takes back a vouch on a decided hole, and then changes his name to the organizer's. The line now gives the organizer's name as its author. A request to play also shows only a name, and letting in the wrong namesake can only be undone by going back to setup.
6. **The notice for a lost score doesn't say which hole.** With no signal, Bo taps 5 on hole 1, and 20 seconds later 4 on hole 2. The signal returns 11 seconds after that. Hole 2 is saved and hole 1 isn't, and all that he's told, on hole 2's screen, is "The server can't be reached. Please try again."
