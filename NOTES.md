# Notes

## Open questions
None.

## Rules that always hold

### Who may see and do what
- A visitor can only sign in, create an account or reset a password.
- Only a round's organizer and golfers see its golfers, groups, handicaps, scores and skins.
- Someone with a round's link sees its course's name, its date and its organizer, and can ask to play until it's finished.
- Nobody becomes a golfer in someone else's round without having asked to play in it or accepted its invitation.
- Someone who is invited also sees the handicap that they're offered, and no more. Until they accept they aren't a golfer, so the round affects neither their season nor their suggested handicap.
- Only the organizer changes the course, invites golfers or lets them in, sets handicaps, groups and starting holes, and starts or finishes the round. They needn't play.
- Only the organizer lets anyone into a round in play, and only themselves or someone who has asked. Nobody is let into a finished round.
- Only the organizer can take someone else out of a round.
- Each score, handicap, request, invitation and line of history belongs to the round that it's filed under. Deleting a round deletes its golfers' places, its groups, its requests, its invitations and its history.
- Staff and admins look after accounts, and get no more of a round than anyone else.

### Scores
- At every stage, a score that a golfer entered is only ever changed or erased by that golfer.
- Only you write on your card, except that the organizer can mark your blank holes as picked up, in case you've gone home. Going back to setup erases those marks.
- Nobody vouches for their own score, or for a pick-up that they marked on another card.
- Only a golfer in the round vouches, and only in their own name.
- In a round with groups, a vouch is only accepted from the golfer's own group, with two exceptions. Any other golfer may vouch for a pick-up that the organizer marked, and for a golfer whose groupmates have all gone home.
- A vouch approves only scores that the voucher was shown.
- Editing a score removes its approval.
- Otherwise an approval only goes when whoever gave it takes it back, or the organizer takes the round back to setup. One partner's approval never replaces another's.
- Scores are only entered, changed or vouched for while the round is in play. A golfer can also erase their own in setup.

### Skins
- A golfer's deductions add up to their handicap. They go to the hardest holes first, and no hole gets a second before every hole has one.
- A hole is awarded only when everyone's scores through that hole are approved.
- A hole's skin goes to the sole lowest score after deductions. A tied hole carries its skins to the next.
- Skins won, carried and still to play always add up to the number of holes.
- The same course, handicaps, scores and approvals give the same skins, whatever the groups and starting holes.

### History
- No decided hole or finished round is undone without a lasting line that says who did it and how the skins stood.
- Once a hole has been decided, no golfer changes or erases their score on it without a lasting line that gives the old score. That holds while the hole is waiting again, and after a return to setup.
- A line is also added when an Undo, a return to setup or letting a latecomer in makes a decided hole undecided, and when a finished round is reopened. One action adds one line, and nothing else adds any, such as filling a blank or entering the same score again.
- Nobody can change or remove a line, except by deleting its round.
- The round's organizer and golfers can read its history at every stage, and nobody else can.
- A round that has been reopened stays marked "Reopened" in the lists of rounds.

### Fair terms
- A round begins in setup, and moves one stage at a time between setup, play and finished, in either direction. It's only deleted in setup.
- The course, the date, the golfers, the handicaps, the groups and the starting holes only change while a round is being set up, except that a latecomer can be let in during play, and put in one of its groups.
- Letting a latecomer in changes nobody else's scores, approvals, handicap or group.
- Taking a round back to setup removes every approval, so no skin changes hands unnoticed.
- A round in play has at least two golfers, and no unanswered invitations.
- In play, either there are no groups, or every golfer is in exactly one, of two to five golfers.
- No score is lost by removing its golfer, its hole or its round. Each is refused while it has a score.

## Other rules
- Anyone with an account can set up a round, and is then its organizer.
- Creating a round is refused while you organize 20 or more unfinished rounds, or 1,000 or more in all. Rounds that you only play in don't count, and nothing else is refused for this.
- In a round without groups, of any size, a playing partner is any other golfer.
- A handicap is the number of strokes to deduct in this round, from 0 to 54. It isn't halved for nine holes, or played off the lowest.
- There are no plus handicaps. Wherever one is typed with a plus sign, even "+0", it's refused and nothing is saved. One that an earlier release saved without its sign stays.
- Skins carry in order of hole number, whatever order the holes were played in.
- If the last hole is tied, its skins stay carried, and nobody wins them. There's no playoff, and they don't roll into another round.
- A course is a run of holes numbered within 1 to 18, such as 10 to 18. Par is only for show.
- A course that's half entered stays on that device, for that account, until it's saved or canceled.
- A score is 1 to 20 strokes, or "picked up". A pick-up needs vouching too, and never wins. If everyone picks up, the hole is tied.
- The organizer can only mark someone as gone home if another golfer is there to vouch for it.
- A golfer who enters "picked up" over the organizer's mark makes it their own, so going back to setup keeps it. It also keeps those that an organizer marked on their own card, and any saved before scores recorded their writer.
- In setup, a golfer sees their own scores on the round's screen, and can erase each one, so that they can leave or the round can be deleted. It doesn't ask first.
- A round that an earlier release took back to setup keeps the organizer's pick-ups until it next goes back.
- A score after deductions can be zero or less.
- In any round in play, an undecided hole shows its score to beat: the lowest approved net score so far, and who holds it, or that it's tied. Pick-ups don't count, and it awards nothing.
- A press of a Vouch button is stopped once if someone else has changed what it offers while it was showing, and a second press goes through. Your own vouch or Undo never stops it, even from another device.
- Entering the same score again keeps its approval. Editing an earlier hole reopens it and every hole after it, until it's vouched for again.
- The organizer, or someone who has asked to play, goes straight in when they're added. A regular, who is a golfer in another round that the organizer is in, is invited at the handicap that was typed. A golfer can drop out during setup.
- A request to play shows a name alone, which anyone with the link can copy. Email addresses stay private.
- An invitation shows on the first screen, below your own rounds, and at the round's link. Accept is refused if what it showed has since changed. While it stands you can't also ask to play, or be added again.
- Changed terms need no new agreement. After someone accepts, the organizer can still change their handicap, the course or the date.
- Only the organizer sees who is invited, and can withdraw an invitation. Someone whose invitation was declined, withdrawn or canceled can be invited again.
- Teeing off cancels unanswered invitations. If there are any, it first asks, naming who would be left out, and is refused if that list changes meanwhile.
- The handicap that's suggested beside Add or Invite is the one they asked for, or else theirs in the latest-dated round that the organizer is in. It doesn't change while its row is showing, but a regular who asks to play gets a new row.
- The organizer can finish a round early, as for rain, and its undecided skins go to nobody. A finished round can be reopened.
- A line of history says who did what and when, and each golfer's skins just before. It names the hole and golfer where there is one, and a changed score's old and new values. A tied hole counts as decided.
- A hole that has been decided counts as such for as long as its round lasts, for a latecomer's scores too, and even if it's taken off the course and put back.
- A line of history and the leaderboard's holes won wrap, so they show in full at any width.
- The history is at the foot of the round's screen, newest first and a page at a time. It has no limit. What was undone before rounds had one has no line, and no "Reopened" mark.
- People can change their own name, and it changes on their earlier scorecards and in histories too. Names needn't be unique.
- The first screen lists every unfinished round, and the six latest finished ones.
- A round's date is a label. It may be in the past, and nothing opens or closes by it.
- Your season is the finished rounds of one calendar year that you played in or organized, so two people's tables can differ.

### Groups
- The organizer can put golfers in numbered groups, move them, take one out of their group, or clear the groups. Going back to setup keeps them, and "Play again" doesn't copy them.
- "Draw groups" replaces any groups with the fewest of at most four. It deals from the lowest handicap, ties by name, back and forth: 1, 2, 3, 3, 2, 1, 1 and so on. Drawing and clearing ask first if there are groups to lose.
- A golfer who joins during setup has no group, and one who leaves loses their place.
- A group ends when its last golfer leaves it. The others keep their numbers, and a new group takes the lowest that's free.
- A group starts on the course's first hole until the organizer chooses another, which groups may share. The choice is forgotten when the group ends, the groups are drawn, or that hole is taken off the course.
- If anyone is in a group, Tee off is refused until everyone is, and each group has two to five golfers. The refusal names every golfer and group to fix.
- Someone counts as gone home while their card has a pick-up that the organizer marked, even if they're the organizer. They can still vouch. Someone who leaves with a full card doesn't count, since they can vouch from home.
- An approval stays when its exception ends, and its voucher can still undo it.
- The Vouch buttons, "Waiting for your word" and the first screen's count offer exactly what you may vouch for.
- Your screen opens on your first blank hole, counting from your group's starting hole and going round from the course's last hole to its first. The arrows follow that order, and stop at its ends.
- A hole shows your own group, with the others a tap away. An organizer who isn't playing sees them all.
- The scorecard is arranged by group, with each one's starting hole and the number of holes on which all its scores are approved.
- The banner names the golfers that it's waiting for in your own group, and other groups by number. Until a hole has a score, it's waiting for "everyone".

### Latecomers
- A request to play stands until it's answered, through tee off, finishing and reopening. While the round is finished it isn't shown and can't be answered, and the link tells anyone who isn't in the round "This round has finished."
- In play, the organizer sees the requests on the round's screen, and their count on the first screen. They can decline one, or let that person in with a handicap, or let themselves in. Someone who is declined can ask again.
- In a round with groups, the organizer picks one that has fewer than five golfers. A latecomer can't start a new group, or make one of six. If every group has five, the only way to let them in is to go back to setup.
- A latecomer starts with a blank card and their whole handicap, and is then a golfer like any other. They enter "picked up" themselves for any hole that they missed.
- Holes that were decided wait for a latecomer's approved scores, and can then go to someone else.
- If letting someone in adds a line to the history, the line names them, and its skins are those of the golfers who were already playing.
- Inviting, removing a golfer, dropping out, changing a handicap and moving between groups all need setup, for a latecomer too.
