# Saturday Skins

A golf scorecard for skins, written in Stet. An organizer enters a course's holes from hardest to easiest, shares the round's link, and lets golfers in with their handicaps, or invites regulars, who have to accept. A large field can be drawn into groups, which play for the same skins but vouch among themselves. A latecomer can ask to play after tee off, and be let in. On the course, each golfer taps in their own score and a partner vouches for it. Everyone's phone shows who has won what, what the next hole is worth, and who it's waiting for. Anything that undoes a result leaves a line in the round's history. Finished rounds add up to a season. NOTES.md has the rules.

    stet run --watch    # serves it at http://127.0.0.1:8081, and prints the mail that has a code to join
    stet test           # checks the code and runs its tests
    stet prove          # proves its claims
    stet accept         # records the stored types, after they change
    stet release        # writes a release of the server, with the page in it, to out/

It starts with no settings and no data. Its tests and `stet run --watch` need Node 22.15 or later, and a few tests need Chromium.

Once a hole has been decided, each change or erasure of a score on it adds a line to the history, even while the hole is waiting again. Earlier releases didn't record which holes had been decided, so a hole that was already waiting again when you upgraded counts as never decided, until it next is.

You can't create a round while you organize 20 or more unfinished rounds, or 1,000 or more in all.

Anyone can join, with a code that's mailed to them, unless share/joining.stet says otherwise. Staff can invite members and disable them. Admins give roles, and can demote or disable each other. There's no offline mode: a score that can't be sent for 30 seconds isn't saved, and the page says so.

## What's proved
These are about what the server saves and sends, for calls that don't panic. What the screens do with that is only tested. The proofs take Stet's store and its sign-in on trust, and count each account as a person, so someone with two accounts in a round could vouch for themselves.

Of every mutation, which is any call that saves a change (src/rules.stet):
- Nobody vouches for their own score, and editing a score removes its approval.
- The organizer never vouches for a pick-up that they marked, unless its golfer has since entered it too, or it was saved before scores recorded who wrote them.
- Only a golfer in the round vouches, and in their own name.
- In a round with groups, a new approval comes from the golfer's own group, unless it's for a pick-up that the organizer marked, or each of their groupmates has such a pick-up.
- Only the organizer changes the groups and starting holes, except that a golfer who drops out loses their own place. They only change in setup, except that a latecomer can be put in a group that's playing.
- An approval only goes when its voucher takes it back, its golfer edits or erases the score, or the organizer takes the round back to setup. It's never replaced by another partner's.
- Only you enter or erase your score, except that the organizer can mark a blank as picked up, and erase their own marks by going back to setup.
- Scores only change in play, except that a golfer can erase their own in setup. The course, date, golfers and handicaps only change in setup, except that the organizer can add a golfer in play: themselves, or someone who has asked.
- A round begins in setup, moves one stage at a time, and is only deleted in setup.
- Only the organizer changes a round, its golfers or their handicaps, except that a golfer can drop out, or accept an invitation at the handicap that it offers.
- Nobody becomes a golfer in someone else's round without having asked to play in it or accepted its invitation. Only the organizer invites, and only they or whoever is invited can end an invitation.
- No decided hole or finished round is undone without a new line of history, from the account that did it. A change adds at most one line to a round, and no line is changed, or removed while its round exists. But a line shows people's current names, which they can change.
- A golfer who changes or erases their score on a hole that's decided, or that the round's latest line remembers as once decided, adds a line with that hole and the old and new scores. Each new line remembers exactly the holes that were decided just before it, and those that the line before remembered. That these rules together never lose track of a hole is only tested.
- Reopening a round marks it "Reopened" for good, and nothing else does.
- A new round never takes its organizer beyond 20 unfinished rounds, or 1,000 in all.
- It takes two golfers to tee off, and nobody asks to play in another's name. No request is made or answered while its round is finished.

Of all the saved rows (src/invariants.stet). No mutation can break these, and a release won't start on older data that does:
- A round in setup has no approvals, and only a round in setup has invitations.
- In a round that's in play or finished, either there are no groups, or every golfer is in exactly one, of two to five golfers.
- Everyone in a group is one of the round's golfers, each chosen starting hole is on its course, and no group outlives its round.
- No score loses its golfer, hole or round, and no golfer, request or line of history outlives its round.
- Each score, handicap, group, request, invitation and line of history belongs to the round that it's filed under.

Of keeping score (src/scores.stet):
- A golfer in play whose screen is up to date can enter or erase their score on any hole of the course, and in setup can erase it. Just that score changes, to what they sent. A saved score that they haven't seen is never replaced.
- In play, a golfer's vouch for someone else is accepted exactly when the scores that they vouch for, as they saw them, are still the saved ones, they wrote none of them, and the rule about groups allows each. It approves those and no others. Whoever vouched can take that back in play, which changes no other score.
- Marking a golfer as gone home changes no score but their blanks in that round, which can only become unapproved pick-ups.

Of setting up groups (src/groups.stet): a move puts that golfer in the group that was asked for, and moves nobody else. Tee off's check of the groups passes exactly when there are none, or everyone is in a group of two to five.

Of letting a latecomer in (src/golfers.stet):
- The organizer of a round in play can let in themselves or someone who has asked, if that person isn't yet a golfer. If the round has groups, they have to pick one that has fewer than five. Any other attempt is refused.
- The latecomer gets a blank card, and the handicap and group that the organizer chose, and their request goes. The round stays in play, and nobody else's scores, approvals, handicap or group change. Skins can, since decided holes then wait for the latecomer.

Of undoing a result (src/history.stet, src/scores.stet, src/golfers.stet and src/rounds.stet):
- Editing or erasing a score adds a line exactly when its hole is decided, or is remembered as once decided. Taking back a vouch adds one exactly when its hole is decided at that moment.
- Going back to setup or letting a latecomer in adds a line exactly when any hole is decided. Reopening always adds one, and entering a new or unchanged score never does.
- Each line has who did it, when, what they did, and each golfer's skins on the scorecard just before.
- Going back to setup erases just what the organizer marked on other golfers' cards. The round's other scores only lose their approval.

Of the scorecard that's sent (src/scorecard_claims.stet and share/scorecard.stet):
- It has each of the round's golfers once, with their saved handicap, scores and approvals, the course's holes in order of number, and the saved groups.
- Deductions add up to the handicap. A harder hole gets as many as an easier one, or one more.
- A hole is decided exactly when there are golfers, and all their scores through that hole are approved.
- The golfer with the sole lowest net score is named as its winner, even among namesakes, and gets its skin and those of the ties just before it. Otherwise it's tied.
- Skins won, carried and still to play add up to the number of holes.
- Groups and starting holes make no difference to any hole's result, or anyone's skins.
- The scores that it offers you to vouch for are exactly the unapproved ones for which the server would accept your vouch in play. The first screen's count of them is only tested.
- A hole's score to beat is its lowest approved net score, and names its holder unless that's tied.

Of requests and invitations (src/access.stet and src/invitations.stet):
- The functions that list who has asked and who is invited give nothing to anyone but the organizer. That no reply shows those people to the other golfers is only tested.
- Accepting an invitation makes you a golfer at the handicap that you were shown.

Of the season's table (src/season.stet):
- It counts each finished round of its year that you played in or organized, once, and no other.
- Each golfer in those rounds has one row, whose skins, rounds, wins and best hole agree with the rounds' scorecards.

Of outsiders, including staff, admins and those who are only invited (src/privacy.stet):
- The golfers, groups, handicaps, scores, history and other people's invitations of a round that you aren't in make no difference to any reply or refusal from the eight queries that read rounds, or from asking to play or answering an invitation.
- Each of the 21 other mutations that change an existing round refuses you just as if it didn't exist.
- This covers only the calls that privacy.stet names. It leaves out the replies to creating a round or changing one that you're in, the calls about accounts, and how long a reply takes. It doesn't count people's names as secret, or a round's course, date, stage, organizer and "Reopened" mark, so keeping those from outsiders is only tested.

## What's checked or tested
- Checked by the compiler: apart from the rules, only `access.find_viewer` can open a private row, or `access.offered_handicap` your own invitation. No change skips its proof.
- Checked on every save, and not proved: only staff can set someone else's name.
- Only tested: every screen, the summaries in the lists of rounds, reading a history back in pages, which year the season opens on, reading a typed order of holes, and accounts. So are refusing a plus handicap, stopping a vouch when a score changes on the screen, the other checks for stale screens, and races, lost replies and crashes.
- Also only tested: how a draw deals the golfers out, which hole a group starts on, whom an organizer may invite, that a request to play is accepted in setup and in play, that no other mutation adds a line, and that a round's other mutations accept a fair request and save what it asks. src/model.tests compares those with a plain model.
- src/model.tests also checks that a round is never stuck, so long as its golfers erase their scores. src/lists.tests checks in Chromium that nothing in a list is cut off, on a phone or a desktop.
- src/access.tests looks for leaks in every export, including any that's added later.

## Finding your way
Start at src/state.stet for the data, src/rules.stet and src/invariants.stet for its rules, and src/access.stet for who may see and do what. Most other files in src/ export what the screens in site/src/ call, and share/ has what both sides use. You can skip the two files of lemmas. The .tests files open the real page for several people at once.

The page uses Stet's look, data_table and its pagination, sortable, dialog, menus, tabs, toasts, tooltips, avatar and icons. It leaves out combobox for adding golfers, since each needs a handicap beside their name. It leaves out data_table's grid for entering scores, since that's done with a thumb, one hole at a time. It leaves out sortable's board for groups, since order within one means nothing, and a menu in each golfer's row saves dragging down a long list on a phone. The scorecard draws its own group headings, since data_table's GroupedTable needs a list that scrolls in a box of fixed height. A history is a list of sentences in one order, so it only uses data_table's pagination.

## Putting it online
Stet's pages are experimental.

For a hosting service, run `stet release --verify --target x86_64-linux-gnu` and then `stet deploy docker`, which adds a Dockerfile and out/backup. Ship everything in out/, and give it these settings. `stet doc DEPLOY BACKUPS` has the rest.
- HOST=0.0.0.0 serves other machines, and PORT is 8080 by default. HOSTS lists the names that people call it by, separated by commas, such as notes.example.com or a router's nas.lan or nas.fritz.box. The server refuses any other, apart from an address or a local name such as localhost.
- STET_BEHIND_PROXY=https says that a proxy in front of it handles TLS. With no proxy, as on a local network, set it to `none`. Passwords and cookies then travel unencrypted.
- DATA is the folder that it saves in, which has to be on a disk that lasts. After the first start, set DATA_THERE=1, so that it won't start empty if that disk is missing. Back it up with `out/backup --from FOLDER --to NEW_FOLDER`, and never with cp.
- ADMIN_EMAIL and ADMIN_PASSWORD add an admin. Use an address that's yours, since its mail can reset the password. If no admin can sign in, a new address adds another.
- SMTP is the mail relay's HOST:PORT, and SMTP_LOGIN is user:password@HOST if it needs a login. MAIL_FROM is the sender's address, and SITE_URL is where a mail's links lead.
