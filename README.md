# Saturday Skins

Saturday Skins is a web app for golfers who play skins. In that game each hole is a prize, called a skin, which goes to the golfer with the sole lowest score after handicap strokes. If a hole is tied, its skins carry to the next.

An organizer sets up the course and shares a link. On the course, each golfer taps in their own score, and a partner vouches for it. Everyone's phone then shows who has won what, what the next hole is worth, and who it's waiting for. A large field can play in groups, and a latecomer can be let in after tee off. Anything that undoes a result leaves a line in the round's history, and finished rounds add up to a season. NOTES.md has the rules.

## Play a short round
You need Stet, and Node 22.15 or later. Start the app from this folder. It needs no settings, and it prints its mail in the terminal instead of sending it.

    stet run --watch

Ann and Bo will play three holes. Open http://127.0.0.1:8081 in an ordinary window for Ann, and in a private window for Bo.

1. In Ann's window, press **Create an account**. Enter the email `ann@example.com`, the name `Ann` and the password `a-password`, and press **Join**. Find "Your code to join" in the terminal, copy the code below it into **Code**, and press **Join** again.
2. In Bo's window, do the same with `bo@example.com` and `Bo`.
3. Ann presses **New round**. She enters `Heath` as the course and `2 3 1` as the holes, hardest first, and presses **Create round**.
4. Beside her own name, Ann enters a handicap of `0`, and presses **Add**. She presses **Copy link**.
5. Bo opens that link, enters a handicap of `1`, and presses **Ask to play**.
6. Ann presses **Add** beside Bo's name, and then **Tee off**. Bo presses **Go to the round**.
7. On hole 1, they each tap a score of **4**. Each then presses **Vouch** beside the other's name.
8. They use the right arrow to go on, and do the same on the other two holes. Both score 4 on hole 2. On hole 3, Ann scores 4 and Bo scores 5.
9. Ann presses **Finish round**, and then **Finish**.

Both windows now say "Bo wins with 2 skins", and the leaderboard gives Ann 1. Bo's one handicap stroke went to hole 2, since that's the hardest.

| Hole | Ann | Bo | Result |
|-|-|-|-|
| 1 | 4 | 4 | The hole is tied, so its skin carries. |
| 2 | 4 | 4, less 1 | Bo wins 2 skins. |
| 3 | 4 | 5 | Ann wins 1 skin. |

## Limits
The app relies on its users to play fair, since it can't stop these things.
- **Each account counts as a person.** Someone with two accounts in a round can vouch for themselves. An organizer with a second account can also forfeit a rival, by marking them as gone home and vouching for that.
- **A result can be wiped out,** though the history says who did it. The organizer can let in a latecomer after the last hole, and every hole then waits for them, or could go to them. In a round of two, the loser can undo a vouch that nobody else may give.
- **A name proves nothing.** Anyone can take another's name. A request to play shows only a name, and the history shows people's current names.
- **A request to play can't be taken back,** and never lapses.
- **Invitations can't be blocked.** Anyone who has shared a round with you can invite you again as soon as you decline.
- **Anyone can join,** with a code that's mailed to them, unless share/joining.stet says otherwise. Staff can invite members and disable them. Admins give roles, and can demote or disable each other.

There are also things that it can't do.
- Nobody can finish a round whose organizer has gone, not even an admin.
- Nobody can remove a golfer who won't erase their scores, or delete that round.
- There's no offline mode. A score that can't be sent for 30 seconds isn't saved. The page says so, but its notice names no hole.
- Holes are numbered from 1 to 18, and a score is from 1 to 20 strokes. A handicap is from 0 to 54, so there are no plus handicaps.
- You can't create a round while you organize 20 or more unfinished rounds, or 1,000 or more in all.
- Earlier releases didn't record which holes had been decided. So a hole that was waiting again when you upgraded counts as never decided until it next is, and changing it adds no line to the history.

## What's proved
The proofs are about what the server saves and sends, in calls that don't panic. They take Stet's store and its sign-in on trust, and count each account as a person. Each item names the files that have the exact claims.

- **Skins** (src/scorecard_claims.stet). The scorecard shows the saved golfers, handicaps, scores and groups. Deductions add up to the handicap, and go to the hardest holes first. A hole is decided exactly when there are golfers and all their scores through it are approved, and the sole lowest net score takes its skin and the carry, whatever the groups. Skins won, carried and still to play add up to the number of holes. The score to beat and the season's totals agree with the scorecards (share/scorecard.stet and src/season.stet).
- **Scores** (src/rules.stet and src/scores.stet). Only you change your score, and only in play, except that you can erase it in setup, and the organizer can mark your blanks as picked up and erase those marks by going back to setup. A score that you haven't seen is never replaced, and in play an entry from an up-to-date screen is accepted.
- **Vouching** (the same files). Only another golfer vouches, in their own name, and for scores that they saw. If there are groups, it's someone in the same one, unless the score is the organizer's pick-up or the golfer's groupmates have all gone home. The organizer never vouches for a pick-up that they marked, unless its golfer has since entered it too, or it was saved before scores recorded their writer. Any other vouch in play is accepted, and the scorecard offers exactly those that are still needed. An edit removes an approval, and otherwise only its voucher's Undo or a return to setup does.
- **Fair terms** (src/rules.stet, src/golfers.stet and src/groups.stet). A round moves one stage at a time, and is created within the limits above. Only its organizer changes its terms, and only in setup, except that a golfer can drop out or accept an invitation there, and a latecomer can be let in during play. That changes nobody else's scores, approvals, handicap or group, though it can change their skins. Nobody becomes a golfer without agreeing, and a round tees off with at least two.
- **History** (src/rules.stet and src/history.stet). No decided hole or finished round is undone without a lasting line that says who did it and how the skins stood. A golfer's change to a hole that's decided, or that the latest line remembers as once decided, adds a line with the old score, and each line passes those holes on. That these rules together never lose track of a hole is only tested.
- **Saved data** (src/invariants.stet). Nothing that's filed under a round outlives it, and no score loses its golfer or hole. A round in setup has no approvals. After tee off it has no invitations, and if it has groups, everyone is in one of two to five golfers. A release won't start on older data that breaks these.
- **Privacy** (src/privacy.stet). A round's golfers, groups, handicaps, scores, history and other people's invitations make no difference to any reply to an outsider, even an admin. This covers only the calls that the file names. It leaves out the replies to creating a round or changing one that you're in, the calls about accounts, and how long a reply takes. It doesn't count people's names as secret, or a round's course, date, stage, organizer and "Reopened" mark, so keeping those from outsiders is only tested.

The compiler also checks that no change skips its proof. Apart from the rules, only `access.find_viewer` can open a private row, or `access.offered_handicap` your own invitation.

## What's only tested
- Every screen is only tested, including the example above, refusing a plus handicap, and stopping a vouch when a score changes on the screen. So are the other checks for stale screens, and races, lost replies and crashes.
- So are accounts, reading a typed order of holes, reading a history in pages, which year the season opens on, and the summaries in the lists of rounds, with their count of scores to vouch for. That only staff can set someone else's name is checked on every save, and not proved.
- The functions that list who has asked and who is invited are proved to give nothing to anyone but the organizer. That no reply shows those people to the other golfers is only tested. src/access.tests looks for leaks in every export, including any that's added later.
- src/model.tests compares the server with a plain model. That covers how a draw deals the golfers out, which hole a group starts on, whom an organizer may invite, that nothing else adds a line to the history, and that a request to play and a round's other changes are accepted and saved as asked. It also checks that a round is never stuck, so long as its organizer is there and its golfers erase their scores.

## Working on it
    stet test      # checks the code and runs its tests, a few of which need Chromium
    stet prove     # proves its claims
    stet accept    # records the stored types, after they change
    stet release   # writes a release of the server, with the page in it, to out/

Start at src/state.stet for the data. src/rules.stet lists its rules, and src/rules/ has each subject's checks. src/access.stet says who may see and do what. Most other files in src/ export what the screens in site/src/ call, and share/ has what both sides use. You can skip the two files of lemmas. The .tests files open the real page for several people at once. AGENTS.md has advice for making a change.

The page uses Stet's look, data_table and its pagination, sortable, dialog, menus, tabs, toasts, tooltips, avatar and icons. It leaves out combobox for adding golfers, since each needs a handicap beside their name. It leaves out data_table's grid for entering scores, since that's done with a thumb, one hole at a time. It leaves out sortable's board for groups, since order within one means nothing, and a menu in each golfer's row saves dragging down a long list on a phone. The scorecard draws its own group headings, since data_table's GroupedTable needs a list that scrolls in a box of fixed height. A history is a list of sentences in one order, so it only uses data_table's pagination.

## Putting it online
Stet's pages are experimental.

For a hosting service, run `stet release --verify --target x86_64-linux-gnu` and then `stet deploy docker`, which adds a Dockerfile and out/backup. Ship everything in out/, and give it these settings. `stet doc DEPLOY BACKUPS` has the rest.
- HOST=0.0.0.0 serves other machines, and PORT is 8080 by default. HOSTS lists the names that people call it by, separated by commas, such as notes.example.com or a router's nas.lan or nas.fritz.box. The server refuses any other, apart from an address or a local name such as localhost.
- STET_BEHIND_PROXY=https says that a proxy in front of it handles TLS. With no proxy, as on a local network, set it to `none`. Passwords and cookies then travel unencrypted.
- DATA is the folder that it saves in, which has to be on a disk that lasts. After the first start, set DATA_THERE=1, so that it won't start empty if that disk is missing. Back it up with `out/backup --from FOLDER --to NEW_FOLDER`, and never with cp.
- ADMIN_EMAIL and ADMIN_PASSWORD add an admin. Use an address that's yours, since its mail can reset the password. If no admin can sign in, a new address adds another.
- SMTP is the mail relay's HOST:PORT, and SMTP_LOGIN is user:password@HOST if it needs a login. MAIL_FROM is the sender's address, and SITE_URL is where a mail's links lead.
