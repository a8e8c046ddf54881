# Skat League Tables

An evening planner for a Skat league. The secretary posts evenings, and members sign up or withdraw. The app proposes tables of three or four that avoid repeat opponents, with a waiting list that favors whoever is behind, and the secretary confirms them. Members see their table, get it by mail, and see how many of the season's required evenings they still have to play.

When a seated player drops out, the first on the waiting list takes their chair, and the tables stay as they are. That's also how a secretary puts in a stand-in on the night. The seating only lapses if a table would be left with two.

Each table hands in its score sheet on the evening's page, and the secretary accepts it there. The Season page ranks the players by their best results on the accepted sheets.

## Starting it
It needs Stet, and Node 22.15 or later.

    ADMIN_EMAIL=you@example.com ADMIN_PASSWORD=a-long-password stet run --watch

Open http://127.0.0.1:8081 and sign in. Start a season under Season, add or invite people under Players and Accounts, and post an evening. `stet run` prints each mail in place of sending it, including the code that someone needs to join. The server also starts without those two settings, but there's then nobody to let newcomers in.

Seat the evenings in the order that they start. Who sits goes by the earlier evenings alone, so seating them out of order can put the same people first twice.

An evening is over 12 hours after its start. It can still be seated then, but that seating can't be changed afterward, so the page asks first. Swap players until the tables are those that were played, or their sheets can't be entered. A swap can't change who waits, or the size of a table.

Two evenings can't start at the same moment unless one is canceled. That's the only limit: evenings at different times on one day are allowed, however close, and both count for a player who is seated at both.

The admin is a secretary, and can appoint more. Any admin can demote or disable any other. NOTES.md has the league's rules.

## What's proved
### Of every change that the server saves
`stet prove` shows that no change breaks these. They're also checked as each one is saved.

**Seatings**
- Every confirmed table has three or four players, counting any no-shows. An evening uses no more tables than it has, and no other choice of tables would seat more.
- A confirmed seating has just those who signed up, each seated or waiting.
- Those who owe the most evenings sit first, then those who have waited most often, and then those who signed up first. The waiting list is in that order too, and a swap changes neither.
- That order goes by the season's earlier evenings, as they stand when the seating is confirmed. It isn't worked out again if they change. An evening counts for those who had a seat and weren't marked as no-shows.
- A seating is only confirmed from a proposal, and not if the sign-ups have changed since, even if they changed back.
- While a seating stands, it only changes when someone withdraws. Their chair, if they had one, goes to the first on the waiting list, and to nobody else. Everyone else keeps their table and its number, or their order on the list, and what they're shown as owing there. That a seating is never taken back without cause is only tested.

**Sign-ups and evenings**
- Nobody is signed up twice, and sign-ups stay in the order that they were made. Only an open evening takes one.
- A member changes nobody's sign-up but their own, and only before the evening begins. Only a secretary changes the roster, a season or a proposal.
- A retired player is taken off the evenings that haven't begun, and can't be signed up. An evening isn't moved while they're on it. A player is never removed from the roster.
- Unlinking an account or giving it a record changes no evening, proposal or sheet, and so no sign-up, seat or score.
- Only someone who had a seat is marked as a no-show, and only once the evening has begun. No mark follows an evening to another time.
- Once a seated evening is over, only its no-shows and its sheets change. An evening is canceled before it's deleted.
- No change makes two evenings start at the same moment, unless one is canceled. A pair that an earlier release saved stays.
- No two seasons share a day, and an evening is on one of its season's days.

**Score sheets**
- A table only gets a sheet once its evening has begun, and if at least three came. The sheet has a line for each who came, and for nobody else.
- While a table has a sheet, it keeps its no-shows, and the evening keeps its start and all its tables.
- A member only hands in or replaces the sheet of a table that they came to, until it's accepted or the evening is over. Only a secretary accepts or removes a sheet, or changes an accepted one.
- A change to a sheet changes nothing that decides what anyone owes, who sits or who waits.

### Of one step at a time
Each of these is proved of the function that does the job. That the rest of the server gives it the right data and uses its answer is only tested, and so is all that the page shows and sends.

**Seatings**
- A proposal meets the rules above about tables and who sits first, and has at least one table if three have signed up.
- Nothing at a later evening puts a proposal out of date, or changes who waits in a new one, or in what order.
- The seating that's confirmed is the proposal that the secretary was sent, with the players under their own names. Proposals are told apart by a version, and that each change gets a new one is checked on every save.
- A seating for an evening that's over is only confirmed by a call that says that the secretary has agreed to its being final. That the page asks them before it says so is only tested.
- A withdrawal lapses a seating when it's from a table of three with nobody waiting, and at no other time.
- A player who is withdrawn from a confirmed seating loses their no-show mark, and nobody else's changes.
- A player who has a seat, and isn't a no-show, is given the number of their own table.
- Of the evenings that a player is expected at, their home page is given the one whose start is nearest to now, or the later of two that are equally near. Which evenings they're expected at is only tested.
- What a player has still to play is what the season requires, less the evenings that have begun and count for them.

**Scores**
- Saving, accepting or removing a sheet is refused unless the sheet, the seats and the no-shows are as the caller saw them. It changes no other sheet. Sheets have versions too, which are checked in the same way.
- A player's line is saved with the figures that were sent for them, and accepting changes none.
- A line's figures are taken if they're within the limits in NOTES.md, and refused if not. Points above zero need a game won, and points below zero a game lost. A result is worked out as NOTES.md says.
- A total is the sum of a player's best results, up to as many as the season requires. Of equal results, the later is dropped.
- The ranking has each player once, with the highest total first. A place is one more than the number of higher totals. Listing equal totals by name is only tested.

**Who is told what**
- A newcomer gets one fixed refusal from the schedule, the seasons, the standings, the sheets, the ranking, signing up and withdrawing. That covers the calls that src/privacy.stet lists.
- A proposal is only opened for a secretary. That members can't tell there is one is only tested.
- An unaccepted sheet's figures are only opened for a secretary or someone seated at that table, and never for the ranking.
- A mail that asks for a new seating is only written for someone who is a secretary at that moment.
- A player's mail says that they're no longer signed up just when their account has no record that's on the evening. Any other mail about an evening is only written for a player who is signed up for it.
- That mail is only written for a withdrawn player's own account, for one that was unlinked, or for one that has changed records since a mail that takes back a table was queued. For those last two, it's never left unwritten when its turn comes. Which mail is marked as taking back a table, and that unlinking and taking over a record start the right mail, are only tested.
- A withdrawal starts the mail to the player who left, and to whoever takes their chair. It starts the mail to the secretaries and the unseated players only if the seating lapses. Whether any mail then goes out, and which table it gives, are only tested.

### What the proofs leave out
- They trust Stet's store, and its sign-in to say who is calling and with what role.
- They go by an evening's saved start. Working that out from its date, time and zone is only tested.
- They say nothing of a call that panics, which saves nothing.
- A seating that an earlier release saved is only checked, at start-up. It has to have proper tables and the right players, and to seat those whom it lists as owing most. The order of its waiting list and its ties aren't checked, and nor is what a confirmed one says that they owed. If that list is out of order, a withdrawal could lapse the seating.

## What's only tested
- That a valid request is accepted. A server that refused everything would keep the rules above, so generated seasons are run on the server and on a plain model. The two have to agree on what's refused, who sits, who waits, who takes which chair, a member's next evening, everyone's standing, the sheets that a member sees, the ranking and the evenings that lack a sheet.
- That data from before there were scores still opens. src/before_scores/ has a small store that that release saved in a scene. In the same way, src/before_stand_ins/ has a seating that lapsed before chairs were passed on.
- Avoiding repeat opponents is a search, which may miss the best answer. Tests compare it with trying every seating, for up to ten players, and run 403 sign-ups through the built server, with 100 sheets an evening and players dropping out.
- Moving as few players as possible after a lapse is compared with trying every seating for up to ten players, and with a count of the fewest moves for up to 66.
- Who gets which record on the roster is compared with a plain model, for nine spellings of each name. That no player is given a name that reads like another's is also checked on every change.
- The mail is tested in generated runs where the relay goes down and comes back. For a player who stays signed up, the last mail says whether to come, and where. Whoever comes and goes, and whichever records an account is given, a player's last mail gives no table but their own, unless they withdrew themselves or missed a mail while unlinked. Each move is mailed with the old and the present time and place.
- That only secretaries learn email addresses, what visitors can see, who may change accounts and roles, the rest of the mail, and everything on the page. The tests include stale screens, races, lost replies and crashes, and Chromium's print styles at four widths.

To run it all, use `stet prove --thorough` and `stet test --thorough --scripts`. Run `stet accept` after changing a saved type.

## The code
- src/league/ has the league's rules, with no server in them. Start with seating.stet.
- share/scoring.stet has a sheet's lines and results, which the page needs too.
- src/state.stet is what's saved, src/rules.stet is what every change has to follow, and src/access.stet says who may see and do what. src/privacy.stet is the proof about newcomers. The other files in src/ export what the page calls.
- site/ is the page, which starts in site/src/app.stet.

The page uses Stet's data table, dialogs, menus, combobox and toasts. It leaves out extra/sortable, since dragging moves one player and would leave a table of two or five, so the secretary swaps two instead. The sheet's form leaves out the data table's grid, which is worked by a spreadsheet's keys, where a phone needs plain fields and a button for the minus sign. Accounts is the starter's own list.

## Putting it online
Stet's pages are experimental, and `stet doc KNOWN.pages` lists their known bugs.

Back up before the first start of a new release, since an earlier one may refuse the data that it saves.

For a hosting service, run `stet release --verify --target x86_64-linux-gnu` and then `stet deploy docker`, which adds a Dockerfile and out/backup. Ship everything in out/, and give it these settings. `stet doc DEPLOY BACKUPS` has the rest.
- HOST=0.0.0.0 serves other machines, and PORT is 8080 by default. HOSTS lists the names that people call it by, separated by commas, such as notes.example.com or a router's nas.lan or nas.fritz.box. The server refuses any other, apart from an address or a local name such as localhost.
- STET_BEHIND_PROXY=https says that a proxy in front of it handles TLS. With no proxy, as on a local network, set it to `none`. Passwords and cookies then travel unencrypted.
- DATA is the folder that it saves in, which has to be on a disk that lasts. After the first start, set DATA_THERE=1, so that it won't start empty if that disk is missing. Back it up with `out/backup --from FOLDER --to NEW_FOLDER`, and never with cp.
- ADMIN_EMAIL and ADMIN_PASSWORD add an admin. Use an address that's yours, since its mail can reset the password. If no admin can sign in, a new address adds another.
- SMTP is the mail relay's HOST:PORT, and SMTP_LOGIN is user:password@HOST if it needs a login. MAIL_FROM is the sender's address, and SITE_URL is where a mail's links lead.
