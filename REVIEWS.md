# Reviews

## 2027-01-08, at 30a7210
One small bug. I found no wrong skins, leak, lost saved data or panic.

I read the server, the page and the claims, and ran the built server, through its calls and in Chromium at a phone's size. I tried:
- Latecomers with and without groups, a group that fills after it's picked, double presses, and one request sent three times at once while another races it for a group's last place.
- Visitors, outsiders and ordinary golfers calling the organizer's exports, and joining with an address that's taken or invited.
- Scores tapped with no signal, or as the round is finished or the golfer is marked as gone home, and scores that change under a partner's thumb.
- Dates from year 0 to 9999, far time zones, odd names and orders of holes, and course drafts on several screens.
- Fields of 144 and 260 golfers, a season of 1,000 rounds, and random presses on four people's screens.
- A restart after `kill -9`, which kept the round that I compared. A second server on the same data, and a data file cut short, were both refused.

### Bugs
1. **Your own vouch gets your next one refused, as though the scores had changed.** It's minor, since a second press works.
   - Input: in a round in play, Ann enters 4 on holes 1 and 2. Bo then opens the round, and presses Vouch beside her hole 1. "Waiting for your word" now shows "Hole 2: 4". Ten seconds later he presses its "Vouch for 1 score". Nobody else does anything.
   - Right answer: hole 2 is approved. Its score is the one that he was shown, and has never changed. NOTES.md says that these buttons offer exactly what you may vouch for.
   - It did: hole 2 stayed unapproved, and the page said "That wasn't saved, because this has changed since you opened it. Please check it and try again."
   - From the same start, "Vouch for 2 scores", then Undo on hole 1, then Vouch on hole 1 gets the same refusal.

### For the owner to decide
Each of these follows NOTES.md or README.md, but could hurt someone. I saw each happen. The first two bear on the first open question in NOTES.md.
1. **After a latecomer is let in, a hole that was won can be rewritten with no line of history.** Ann has won holes 1 and 2, and Flo is let in. Bo changes his hole 2 from 4 to 2, Flo vouches for it, and her own pick-ups are vouched for. Bo now has hole 2's skin. The history only says that Flo was let in, so nothing shows Bo's change.
2. **A latecomer can be let in after the last hole, and wipe out or take the whole result.** Ann has won all four skins. The organizer lets Gus in and finishes, and everyone has 0, in the season too. That needs nobody's vouch, and the round isn't marked in the lists, though its history has a line. Or the organizer lets themselves in off 54, and wins all four with 9s once one golfer vouches for those.
3. **An organizer with a second account can now forfeit a rival in play.** In a round of two, marking the rival as gone home is refused. Once the organizer lets the second account in it's accepted, and that account vouches for the pick-ups and for the organizer's scores. The organizer won every skin, and the history was empty, since no hole had been decided.
4. **A request to play can't be taken back, and never lapses.** Flo asks, gets no answer, and the round is finished. At any later time the organizer can reopen it, let her in and finish it, and it then counts in her season. A latecomer can't drop out in play either.
5. **A line of history can be made to blame someone else.** Ren takes back a vouch on a decided hole, and then changes his name to the organizer's. The line now gives the organizer's name as its author. A request to play also shows only a name, and letting in the wrong namesake can only be undone by going back to setup.
6. **The notice for a lost score doesn't say which hole.** With no signal, Bo taps 5 on hole 1, and 20 seconds later 4 on hole 2. The signal returns 11 seconds after that. Hole 2 is saved and hole 1 isn't, and all that he's told, on hole 2's screen, is "The server can't be reached. Please try again."

## 2027-01-08, again, at d362f5d
One more bug, in the history. I found no wrong skins, leak, lost saved data or panic. The code hasn't changed since the review above, so its bug is still open.

I read the server, the page and the rules, and ran the built server, through its calls and in Chromium, where that review hadn't been. I tried:
- Data saved by each of four earlier versions, with rounds at every stage, opened by this one while an old page was still open. Scores, skins, seasons, histories and sessions were kept. Each earlier version then refused to start on the newer data.
- Mail through a local relay without TLS: bad addresses among good ones, and a restart while the relay was down. Password resets, used and outdated links, staff acting above their rank, and an ADMIN_EMAIL that's already a member's.
- A tap that's still unsaved at a reload, a closed or frozen tab, a change of screen, or a sign-in as someone else. Double taps, and plain HTTP by a local network's name.
- Odd handicaps in two locales, typed handicaps across a reload, two screens editing one course, and the pages of the season and the history.
- Looking for text that's cut off, on a phone and a desktop, with full names and long ones.
- A field of 144, all following the scorecard, with two scores a second. No save took over 10 ms.

I didn't try `stet release`, backups, a full disk, or a relay that needs TLS or a login.

### Bugs
1. **A line of history is cut off, so it doesn't show how the skins stood.** It happens to an ordinary foursome on a phone, and can hide the winner.
   - Input: Ann Baker, Bob Carter, Cyrus Davies and Diane Evans play four holes off 0, and Diane wins all four. Olga finishes the round, reopens it, and takes it back to setup. Diane opens it on a phone that's 390 pixels wide.
   - Right answer: both lines show all four golfers, with "Diane Evans 4". NOTES.md says that a line gives each golfer's skins just before, and that the golfers can read it. The history is now the only record of her win.
   - It did: both read "Skins before: Ann Baker 0, Bob Carter 0, Cyrus D…". They don't wrap or scroll, and a tap or a long press shows no more. The rest is saved and sent, but can't be seen.
   - A wider screen doesn't cure it for a larger field. With 16 golfers at 1,920 pixels, the line stopped at the eleventh, and left out the winner's 12 skins. Hovering shows no more.
   - The leaderboard's "Won holes 7, 8, 9, …" was cut off too, for a golfer with 12 wins. That matters less, since the scorecard has them.

### For the owner to decide
Each of these follows NOTES.md, but could hurt someone. I saw each happen.
1. **A plus handicap is taken as its opposite, with no warning.** A golfer who is better than scratch writes "+2", meaning that they give two strokes. NOTES.md says that there are no plus handicaps, but "+2" is accepted as 2, where "-2" is refused. Flo asked to play off "+2", Olga was shown 2, and Flo had a stroke taken off on each of the two hardest holes. The organizer's own fields accept it too.
2. **In a round of two, the loser can wipe out the result.** Ann has won all four holes. Bo takes back his vouch for her hole 1, and nobody else may give it, not even Olga, who organizes without playing. Finishing leaves both with 0 skins. The history does say that Bo did it.
3. **One score is enough to keep someone in a round for good.** Olga lets Gus in by mistake, and he enters a score. Back in setup, removing him and deleting the round are both refused, even once his account is disabled. Only he can erase it. And though the refusal tells him to, he can't until the round tees off again.
4. **A round can get stuck in setup.** Olga plays Bo, enters one score and goes back to setup, and Bo drops out. She now can't erase the score, delete the round, tee off or finish it, until someone else joins. It stays among her 20 unfinished rounds.
5. **Nobody can finish a round whose organizer has gone.** An admin disables Olga after the last hole is decided. Neither a golfer nor the admin can finish the round, so it stays "In play" on the golfers' first screens, and out of their seasons. They can't drop out either.
6. **Invitations can't be stopped.** Cy, who has shared a round with Ann, puts 20 invitations on her first screen, with any words he likes as the course's name. When she declines one, he can send it again at once.
