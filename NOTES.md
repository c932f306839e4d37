# Notes

## Open questions
None.

## Rules that always hold

### Who may see and do what
- A visitor can only sign in, create an account or reset a password.
- Only a round's organizer and golfers see its golfers, groups, handicaps, scores, skins and history, which they do at every stage. Staff and admins get no more of a round than anyone else.
- Someone with a round's link sees its course's name, its date and its organizer, and can ask to play until it's finished. Someone who is invited also sees the handicap that they're offered, and no more.
- Nobody becomes a golfer in someone else's round without having asked to play in it or accepted its invitation. Until then, it affects neither their season nor their suggested handicap.
- Only the organizer changes the course, invites golfers, lets them in or takes someone else out, sets handicaps, groups and starting holes, and starts or finishes the round. They needn't play.
- Each score, handicap, group, request, invitation and line of history belongs to the round that it's filed under, and none outlives it.

### Fair terms
- A round begins in setup, and moves one stage at a time between setup, play and finished, in either direction. It's only deleted in setup.
- The course, the date, the golfers, the handicaps, the groups and the starting holes only change in setup. The one exception is a latecomer: in play, the organizer can let in themselves or someone who has asked, and put them in one of the round's groups. That changes nobody else's scores, approvals, handicap or group.
- A round in play has at least two golfers, and no unanswered invitations. Either it has no groups, or every golfer is in exactly one, of two to five golfers.

### Scores
- Only you enter, change or erase the scores on your card, except that the organizer can mark your blank holes as picked up, in case you've gone home. Going back to setup erases those marks.
- Scores only change or are vouched for in play, except that a golfer can erase their own in setup.
- No score is lost by removing its golfer, its hole or its round. Each is refused while it has a score.
- Only a golfer in the round vouches, in their own name, and for scores that they were shown. Nobody vouches for their own score, or for a pick-up that they marked.
- In a round with groups, a vouch is only accepted from the golfer's own group, with two exceptions. Any other golfer may vouch for a pick-up that the organizer marked, and for a golfer whose groupmates have all gone home.
- An approval goes when its score is edited, when whoever gave it takes it back, or when the round goes back to setup, and at no other time. One partner's approval never replaces another's.

### Skins
- A golfer's deductions add up to their handicap. They go to the hardest holes first, and no hole gets a second before every hole has one.
- A hole is awarded only when everyone's scores through that hole are approved. Its skin goes to the sole lowest score after deductions, and a tied hole carries its skins to the next.
- Skins won, carried and still to play always add up to the number of holes.
- Skins carry in order of hole number, so the same course, handicaps, scores and approvals give the same skins, whatever the groups and starting holes.

### History
- No decided hole or finished round is undone without a line that says who did it and how the skins stood. An Undo, a return to setup, letting a latecomer in and reopening can each do that.
- Once a hole has been decided, no golfer changes or erases their score on it without a line that gives the old score. That holds for as long as the round lasts: while the hole is waiting again, in setup, for a latecomer, and even if it's taken off the course and put back.
- One action adds one line, and nothing else adds any, such as filling a blank or entering the same score again. Nobody can change or remove a line, except by deleting its round.
- A round that has been reopened stays marked "Reopened" in the lists of rounds.

## Other rules

### Rounds
- Anyone with an account can set up a round, and is then its organizer.
- Rounds that you only play in don't count toward the limits on creating one, and nothing else is refused for those limits.
- A course is a run of holes with no gaps, such as 10 to 18. Par is only for show. A course that's half entered stays on that device, for that account, until it's saved or canceled.
- A round's date is a label. It may be in the past, and nothing opens or closes by it.
- The organizer can finish a round early, as for rain, and its undecided skins go to nobody. So do those that a tied last hole carries, since there's no playoff and nothing rolls into another round.
- The first screen lists every unfinished round, and the six latest finished ones.
- Your season is the finished rounds of one calendar year that you played in or organized, so two people's tables can differ.

### Golfers
- A handicap is the number of strokes to deduct in this round. It isn't halved for nine holes, or played off the lowest. One that's typed with a plus sign, even "+0", is refused.
- People can change their own name, and it changes on their earlier scorecards too. Other golfers never see their email address.
- In setup, the organizer, or someone who has asked to play, goes straight in when they're added. A regular, who is a golfer in another round that the organizer is in, is invited at the handicap that was typed.
- The handicap that's suggested beside Add, Invite or Let in is the one they asked for, or else a regular's in the latest-dated round that the organizer is in. It doesn't change while its row is showing, but a regular who asks to play gets a new row.
- A request to play stands until it's answered, and someone who is declined can ask again. The organizer sees the requests on the round's screen, and their count on the first screen. While the round is finished they aren't shown and can't be answered, and the link tells anyone who isn't in it "This round has finished."
- An invitation shows on the first screen, below your own rounds, and at the round's link. While it stands you can't also ask to play, or be added again. Accept is refused if what it showed has since changed, but once you've accepted, a new handicap, course or date needs no new agreement.
- Only the organizer sees who is invited, and can withdraw an invitation. Someone whose invitation has ended can be invited again.
- Teeing off cancels unanswered invitations. If there are any, it first asks, naming who would be left out, and is refused if that list changes meanwhile.
- In setup, a golfer can drop out. They see their own scores on the round's screen, and can erase each one without being asked to confirm.
- A latecomer starts with a blank card and their whole handicap, and enters "picked up" themselves for any hole that they missed. Holes that were decided wait for their approved scores, and can then go to someone else.
- In a round with groups, the organizer picks one for a latecomer that has one to four golfers. If every group has five, the only way to let them in is to go back to setup.

### Scores and vouching
- A score is a number of strokes, or "picked up", and after deductions it can be zero or less. A pick-up needs vouching too, and never wins. If everyone picks up, the hole is tied.
- Entering the same score again keeps its approval. In a round without groups, of any size, any other golfer may give one.
- The organizer can only mark someone as gone home if another golfer is there to vouch for it. They count as gone home while their card has such a mark, even if they're the organizer, and can still vouch. Someone who leaves with a full card doesn't count, since they can vouch from home.
- A golfer who enters "picked up" over the organizer's mark makes it their own, so going back to setup keeps it. It also keeps those that an organizer marked on their own card, and any saved before scores recorded their writer.
- An approval from another group stays when its exception ends, and its voucher can still undo it.
- The Vouch buttons, "Waiting for your word" and the first screen's count offer exactly what you may vouch for.
- A press of a Vouch button is stopped once if someone else has changed what it offers while it was showing, and a second press goes through. Your own vouch or Undo never stops it, even from another device.
- In play, an undecided hole shows its score to beat: the lowest approved net score so far, and who holds it, or that it's tied. Pick-ups don't count, and it awards nothing.

### Groups
- The organizer can put golfers in numbered groups, move them, take one out of their group, or clear the groups. Going back to setup keeps them, and "Play again" doesn't copy them.
- "Draw groups" replaces any groups with the fewest of at most four. It deals from the lowest handicap, ties by name, back and forth: 1, 2, 3, 3, 2, 1, 1 and so on. Drawing and clearing ask first if there are groups to lose.
- A golfer who joins during setup has no group, and one who leaves loses their place. A group ends with its last golfer. The others keep their numbers, and a new group takes the lowest that's free.
- A group starts on the course's first hole until the organizer chooses another, which groups may share. The choice is forgotten when the group ends, the groups are drawn, or that hole is taken off the course.
- If the groups aren't fit to play, Tee off's refusal names every golfer and group to fix.
- Your screen opens on your first blank hole, counting from your group's starting hole and going round from the course's last hole to its first. The arrows follow that order, and stop at its ends.
- A hole shows your own group, with the others a tap away, and an organizer who isn't playing sees them all. The scorecard is arranged by group, with each one's starting hole and the number of holes on which all its scores are approved.
- The banner names the golfers that it's waiting for in your own group, and other groups by number. Until a hole has a score, it's waiting for "everyone".

### History
- A line says who did what and when, and each golfer's skins just before, so a latecomer's line names them but has no skins of theirs. It names the hole and golfer where there is one, and a changed score's old and new values. A tied hole counts as decided.
- The history is at the foot of the round's screen, newest first and a page at a time, and has no limit. Its lines, like the leaderboard's holes won, wrap to show in full at any width.
