# Saturday Skins

A golf scorecard for skins, written in Stet. An organizer enters a course's holes from hardest to easiest, shares the round's link, and lets golfers in with their handicaps. On the course, each golfer taps in their own score and a partner vouches for it. Everyone's phone shows who has won what, what the next hole is worth, and who it's waiting for. Finished rounds add up to a season. NOTES.md has the rules.

    stet run --watch    # serves it at http://127.0.0.1:8081, and prints the mail that has a code to join
    stet test           # checks the code and runs its tests
    stet prove          # proves its claims
    stet accept         # records the stored types, after they change
    stet release        # writes a release of the server, with the page in it, to out/

It starts with no settings and no data. Its tests and `stet run --watch` need Node 22.15 or later, and a few tests need Chromium.

Anyone can join, with a code that's mailed to them, unless share/joining.stet says otherwise. Staff can invite members and disable them. Admins give roles, and can demote or disable each other. There's no offline mode: a score that can't be sent for 30 seconds isn't saved, and the page says so.

## What's proved
For every mutation (src/rules.stet):
- Nobody vouches for their own score, and editing a score removes its approval.
- Only a golfer in the round vouches, and in their own name.
- Only you enter or erase your score, except that the organizer can mark a blank as picked up.
- Scores only change in play. The course, golfers and handicaps only change in setup.
- Only the organizer changes a round, its golfers or their handicaps, except that a golfer can drop out.
- It takes two golfers to tee off, and nobody asks to play in another's name.

For the two functions that do the arithmetic (src/skins.stet and share/handicap.stet):
- Skins won, carried and still to play add up to the number of holes.
- A hole is decided exactly when there are golfers, and all their scores through that hole are approved.
- The sole lowest net score wins the hole's skin and those of the ties just before it. Otherwise it's tied.
- Deductions add up to the handicap. A harder hole gets as many as an easier one, or one more.

Handing those two functions the right scores and order of holes, and showing their answers, is only tested.

## What's checked or tested
- Checked on every save: a round that goes back to setup keeps no approval, and no score loses its golfer, hole or round.
- Scores and handicaps are private rows. Apart from the rules, only `access.find_viewer` can give access to them, and it's proved to do so just for a round's organizer and golfers. That no reply shows them to an outsider is tested.
- Only tested: every screen, the season's totals, who may take back an approval, whom an organizer may add, and accounts. So are stale screens, races, lost replies and crashes.

## Finding your way
Start at src/state.stet for the data, src/rules.stet for its rules, and src/access.stet for who may see and do what. The other files in src/ export what the screens in site/src/ call, and share/ has what both sides use. The .tests files open the real page for several people at once.

The page uses Stet's look, data_table, sortable, dialog, menus, tabs, toasts, tooltips, avatar and icons. It leaves out combobox for adding golfers, since each needs a handicap beside their name. It leaves out data_table's grid for entering scores, since that's done with a thumb, one hole at a time.

## Putting it online
Stet's pages are experimental.

For a hosting service, run `stet release --verify --target x86_64-linux-gnu` and then `stet deploy docker`, which adds a Dockerfile and out/backup. Ship everything in out/, and give it these settings. `stet doc DEPLOY BACKUPS` has the rest.
- HOST=0.0.0.0 serves other machines, and PORT is 8080 by default. HOSTS lists the names that people call it by, separated by commas, such as notes.example.com or a router's nas.lan or nas.fritz.box. The server refuses any other, apart from an address or a local name such as localhost.
- STET_BEHIND_PROXY=https says that a proxy in front of it handles TLS. With no proxy, as on a local network, set it to `none`. Passwords and cookies then travel unencrypted.
- DATA is the folder that it saves in, which has to be on a disk that lasts. After the first start, set DATA_THERE=1, so that it won't start empty if that disk is missing. Back it up with `out/backup --from FOLDER --to NEW_FOLDER`, and never with cp.
- ADMIN_EMAIL and ADMIN_PASSWORD add an admin. Use an address that's yours, since its mail can reset the password. If no admin can sign in, a new address adds another.
- SMTP is the mail relay's HOST:PORT, and SMTP_LOGIN is user:password@HOST if it needs a login. MAIL_FROM is the sender's address, and SITE_URL is where a mail's links lead.
