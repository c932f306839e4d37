# Notes

## Open questions
The brief is silent on these, so each has an answer that the owner may want to change.

These four let one person harm others, so they need an answer before a release:
- **Should you have to agree to be in a round?** You don't. Anyone who has been in a round with you can add you to theirs and tee off, and then you can't leave or hide it. So they can fill your first screen, put made-up results in your season, and set the handicaps that are suggested to you. Instead, an added golfer could have to accept.
- **Should a loser be able to void decided holes?** They can, by taking back a vouch on the first hole or editing their own score there, which reopens every skin. Another partner can vouch again, but a round of two has none. Undo could end once a hole is decided, though the brief itself allows the edit.
- **Should the organizer be able to undo a result?** They can, at any later date, by reopening a round and taking it back to setup. Finishing it again leaves everyone's season with no skins from it, and no record of why. Instead, reopening could need a second golfer.
- **How many rounds may one account create?** There's no limit, and anyone can join. One account with tens of thousands can slow everyone's saves to a second. A cap on rounds, or joining by invitation only, would stop that.

The rest:
- **What if the last hole is tied?** Its skins stay carried, and nobody wins them. There's no playoff, and they don't roll into another round.
- **Who is a playing partner?** Any other golfer in the round. There are no foursomes within a round.
- **Who is the organizer?** Whoever sets up a round organizes that one, and anyone with an account can.
- **Is a handicap halved for nine holes, or played off the lowest?** Neither. It's the number of strokes to deduct in this round, from 0 to 54. There are no plus handicaps.
- **Can a round start on the 10th and go on to the 1st?** No. Skins carry in order of hole number, whatever order the holes were played in.
- **How is a no-show taken out once they're marked as gone home?** Only by erasing those pick-ups themselves, in play. Until then they can't be removed, nor the round deleted. The organizer could be allowed to erase their own marks.
- **How does an organizer know who is asking to play?** Only by a name, which anyone with the link can copy. The link's id is also in the server's log. A request could show its email address.

## Rules that always hold

### Who may see and do what
- A visitor can only sign in, create an account or reset a password.
- Only a round's organizer and golfers see its golfers, handicaps, scores and skins.
- Someone with a round's link sees its course's name, its date and its organizer, and can ask to play.
- Only the organizer changes the course, lets golfers in, sets handicaps, and starts or finishes the round. They needn't play.
- Only the organizer can take someone else out of a round.
- Each score, handicap and request belongs to the round that it's filed under. Deleting a round deletes its golfers' places and its requests.
- Staff and admins look after accounts, and get no more of a round than anyone else.

### Scores
- Only you enter, change or erase your score. The one exception is that the organizer can mark your blank holes as picked up, in case you've gone home.
- Nobody vouches for their own score, or for a pick-up that they marked on another card.
- Only a golfer in the round vouches, and only in their own name.
- Editing a score removes its approval.
- Otherwise an approval only goes when whoever gave it takes it back, or the organizer takes the round back to setup. One partner's approval never replaces another's.
- Scores are only entered or vouched for while the round is in play.

### Skins
- A golfer's deductions add up to their handicap. They go to the hardest holes first, and no hole gets a second before every hole has one.
- A hole is awarded only when everyone's scores through that hole are approved.
- A hole's skin goes to the sole lowest score after deductions. A tied hole carries its skins to the next.
- Skins won, carried and still to play always add up to the number of holes.

### Fair terms
- A round begins in setup, and moves one stage at a time between setup, play and finished, in either direction. It's only deleted in setup.
- The course, the date, the golfers and the handicaps only change while a round is being set up.
- Taking a round back to setup removes every approval, so no skin changes hands unnoticed.
- A round in play has at least two golfers.
- No score is lost by removing its golfer, its hole or its round. Each is refused while it has a score.

## Other rules
- A course is a run of holes numbered within 1 to 18, such as 10 to 18, and is played in order of number. Par is only for show.
- A course that's half entered stays on that device, for that account, until it's saved or canceled.
- A score is 1 to 20 strokes, or "picked up". A pick-up needs vouching too, and never wins. If everyone picks up, the hole is tied.
- The organizer can only mark someone as gone home if another golfer is there to vouch for it.
- A score after deductions can be zero or less.
- Entering the same score again keeps its approval. Editing an earlier hole reopens it and every hole after it, until it's vouched for again.
- An organizer can add someone who has asked to play, or who is a golfer in another round that the organizer is in. A golfer can drop out during setup.
- The handicap that's suggested beside Add is the one they asked for, or else theirs in the latest-dated round that the organizer is in. It doesn't change while its row is showing, but a regular who asks to play gets a new row.
- The organizer can finish a round early, as for rain, and its undecided skins go to nobody. A finished round can be reopened.
- People can change their own name, and it changes on their earlier scorecards too. Names needn't be unique.
- The first screen lists every unfinished round, and the six latest finished ones.
- A round's date is a label. It may be in the past, and nothing opens or closes by it.
- Your season is the finished rounds of one calendar year that you played in or organized, so two people's tables can differ.
