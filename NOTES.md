# Notes

## Open questions
The spec is silent on these, so each has an answer that the owner may want to change.
- **Should a history have a limit?** It has none. One golfer can vouch and undo over and over, and each Undo adds a line that the server keeps in memory.
- **Should a golfer have to agree again if the terms change?** They don't. After they accept, the organizer can still change their handicap, the course or the date, and tee off before they drop out.

## Rules that always hold

### Who may see and do what
- A visitor can only sign in, create an account or reset a password.
- Only a round's organizer and golfers see its golfers, handicaps, scores and skins.
- Someone with a round's link sees its course's name, its date and its organizer, and can ask to play.
- Nobody becomes a golfer in someone else's round without having asked to play in it or accepted its invitation.
- Someone who is invited also sees the handicap that they're offered, and no more. Until they accept they aren't a golfer, so the round affects neither their season nor their suggested handicap.
- Only the organizer changes the course, invites golfers or lets them in, sets handicaps, and starts or finishes the round. They needn't play.
- Only the organizer can take someone else out of a round.
- Each score, handicap, request, invitation and line of history belongs to the round that it's filed under. Deleting a round deletes its golfers' places, its requests, its invitations and its history.
- Staff and admins look after accounts, and get no more of a round than anyone else.

### Scores
- A score that a golfer entered is only ever changed or erased by that golfer.
- Only you write on your card, except that the organizer can mark your blank holes as picked up, in case you've gone home. Going back to setup erases those marks.
- Nobody vouches for their own score, or for a pick-up that they marked on another card.
- Only a golfer in the round vouches, and only in their own name.
- Editing a score removes its approval.
- Otherwise an approval only goes when whoever gave it takes it back, or the organizer takes the round back to setup. One partner's approval never replaces another's.
- Scores are only entered or vouched for while the round is in play.

### Skins
- A golfer's deductions add up to their handicap. They go to the hardest holes first, and no hole gets a second before every hole has one.
- A hole is awarded only when everyone's scores through that hole are approved.
- A hole's skin goes to the sole lowest score after deductions. A tied hole carries its skins to the next.
- Skins won, carried and still to play always add up to the number of holes.

### History
- No decided hole or finished round is undone without a lasting line that says who did it and how the skins stood.
- A line is added when an edit, an erasure, an Undo or a return to setup makes a decided hole undecided, and when a finished round is reopened. One action adds one line, and nothing else adds any.
- Nobody can change or remove a line, except by deleting its round.
- The round's organizer and golfers can read its history at every stage, and nobody else can.
- A round that has been reopened stays marked "Reopened" in the lists of rounds.

### Fair terms
- A round begins in setup, and moves one stage at a time between setup, play and finished, in either direction. It's only deleted in setup.
- The course, the date, the golfers and the handicaps only change while a round is being set up.
- Taking a round back to setup removes every approval, so no skin changes hands unnoticed.
- A round in play has at least two golfers, and no unanswered invitations.
- No score is lost by removing its golfer, its hole or its round. Each is refused while it has a score.

## Other rules
- Anyone with an account can set up a round, and is then its organizer.
- Creating a round is refused while you organize 20 or more unfinished rounds, or 1,000 or more in all. Rounds that you only play in don't count, and nothing else is refused for this.
- A playing partner is any other golfer in the round. There are no foursomes within a round.
- A handicap is the number of strokes to deduct in this round, from 0 to 54. It isn't halved for nine holes, or played off the lowest, and there are no plus handicaps.
- Skins carry in order of hole number, whatever order the holes were played in.
- If the last hole is tied, its skins stay carried, and nobody wins them. There's no playoff, and they don't roll into another round.
- A course is a run of holes numbered within 1 to 18, such as 10 to 18, and is played in order of number. Par is only for show.
- A course that's half entered stays on that device, for that account, until it's saved or canceled.
- A score is 1 to 20 strokes, or "picked up". A pick-up needs vouching too, and never wins. If everyone picks up, the hole is tied.
- The organizer can only mark someone as gone home if another golfer is there to vouch for it.
- A golfer who enters "picked up" over the organizer's mark makes it their own, so going back to setup keeps it. It also keeps those that an organizer marked on their own card, and any saved before scores recorded their writer.
- A round that an earlier release took back to setup keeps the organizer's pick-ups until it next goes back.
- A score after deductions can be zero or less.
- Entering the same score again keeps its approval. Editing an earlier hole reopens it and every hole after it, until it's vouched for again.
- The organizer, or someone who has asked to play, goes straight in when they're added. A regular, who is a golfer in another round that the organizer is in, is invited at the handicap that was typed. A golfer can drop out during setup.
- A request to play shows a name alone, which anyone with the link can copy. Email addresses stay private.
- An invitation shows on the first screen, below your own rounds, and at the round's link. Accept is refused if what it showed has since changed. While it stands you can't also ask to play, or be added again.
- Only the organizer sees who is invited, and can withdraw an invitation. Someone whose invitation was declined, withdrawn or canceled can be invited again.
- Teeing off cancels unanswered invitations. If there are any, it first asks, naming who would be left out, and is refused if that list changes meanwhile.
- The handicap that's suggested beside Add or Invite is the one they asked for, or else theirs in the latest-dated round that the organizer is in. It doesn't change while its row is showing, but a regular who asks to play gets a new row.
- The organizer can finish a round early, as for rain, and its undecided skins go to nobody. A finished round can be reopened.
- A line of history says who did what and when, and each golfer's skins just before. It names the hole and golfer where there is one, and a changed score's old and new values. A tied hole counts as decided.
- The history is at the foot of the round's screen, newest first and a page at a time. What was undone before rounds had one has no line, and no "Reopened" mark.
- People can change their own name, and it changes on their earlier scorecards and in histories too. Names needn't be unique.
- The first screen lists every unfinished round, and the six latest finished ones.
- A round's date is a label. It may be in the past, and nothing opens or closes by it.
- Your season is the finished rounds of one calendar year that you played in or organized, so two people's tables can differ.
